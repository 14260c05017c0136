// Starting and stopping.

with main

test "q quits, and the terminal is put back" {
  // If the q were lost, the program would rightly keep running.
  run_as_written()
  Stdin.after(2s, "q")
  expect main() == 0 and Terminal.mode is :normal
  expect Stdout.out.contains("web-1")
}

test "Ctrl-C isn't a success" {
  run_as_written()
  Stdin.after(1s, "\x03")
  expect main() == 130
}

test "the terminal is put back after SIGTERM" {
  run_as_written()  // If the signal were lost, the program would rightly keep running.
  Signals.after(1s, :term)
  _ = main()
  expect Terminal.mode is :normal and Signals.exit_signal == :term
}

test "it says so if there's no terminal" {
  Terminal.attached = false
  expect main() == 1 and Log.lines.any(line => line.contains("can't use the terminal"))
}

test "a file that isn't a room is left alone" {
  run_as_written()
  Fs.files["room.json"] = copy "shopping list".bytes
  expect main() == 1 and Fs.files["room.json"] == "shopping list"
  expect Log.lines.any(line => line.contains("doesn't hold a room"))
}

test "a file that it may not read isn't taken for a missing one" {
  run_as_written()
  Fs.files["room.json"] = copy "private".bytes
  Fs.denied = ["room.json"]
  expect main() == 1 and Fs.files["room.json"] == "private"
  expect Log.lines.any(line => line.contains("can't read"))
}
