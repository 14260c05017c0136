# Rack and Power Planner

This planner tells a data center operator what will go dark before a maintenance window. You arrange
servers, switches and power strips in racks, plug them in, and cut a feed to see which machines die
and which survive on one cord. It also checks each rack's weight and power, and each cable's reach.

## Running it

    stet build          # writes tmp/main
    tmp/main            # keeps the room in room.json
    tmp/main hall.json  # or in a file of your choice

It fills the terminal, and looks best at 80 by 24 or larger. If the file isn't there yet, you get a
made-up room. Try a failure test on that:

1. Press Tab, go down to A3 and press `c` to cut it. The title says `3 dark, 0 on one cord,
   1 overload`. The GPU servers' load has shifted to B3, which trips and takes `console` with it.
2. Press `v` to read all that the test found, and Esc to close that. Press Esc again to end the test.
3. Go up to UPS A and press `c`. `billing` dies although it has two cords, since both lead there.
4. Press Esc to end the test. Then press `N` and `y` to start a room of your own, or `q` to quit.

## Using it

| Key | What it does |
|-|-|
| arrows or `hjkl`, Tab | Move, and switch between the racks and the feeds |
| `c`, Esc | Cut a feed or a strip or take its cut out, and end the test |
| `w` | Survey what each cut, or one more, would do. Choose a row with the arrows or `j` and `k`, and press Enter to make that cut, or Esc to close the list |
| `v` | List the plan's problems, or all that a test found. The arrows, `j`, `k`, Page Up and Page Down scroll it |
| `p` | Write that report to a file, from the main screen or while it's open |
| Space | Pick a device up, and put it down after sliding it with the arrows |
| `1` `2` `3` | Take a cord or the network cable. Aim with the arrows or the same key, set its length with `+` and `-`, and plug it in with Space or leave it out with `x` |
| `a` `r` `f` `F` | Add equipment, a rack, a feed below this one, or a mains feed |
| `e` `E` `d` | Edit what's under the cursor, edit its rack, or delete it |
| `u` `U` | Undo and redo, for up to 200 steps, until you quit |
| `N` `s` `?` `q` | Start an empty room, save now, show help, and quit |

Each device shows the mains feed that each of its cords leads to, so `AB` is redundant and `AA`
isn't. In a test, a machine that dies says `DARK`, and one that survives on one cord turns yellow.

**To find the weak points without cutting anything,** press `w`. The survey tries each feed and strip
for you, and lists the worst first. During a test, it shows what one more failure would do. The plan
also tells you unasked: a feed's or a strip's details give its worst load in any single cut, one that
a single cut would trip counts as a problem, and a redundant machine that a single cut would darken
has a warning.

**The order of your cuts matters.** They're made in turn, and a breaker that has tripped stays
tripped. Cut A3 and then pdu-3b, and `console` is dark. Cut pdu-3b first, and B3 never trips. Press
`c` on a cut to take it out: the test is then what the other cuts give, in their order.

**To attach the findings to a change request,** press `p`. It writes the full report as plain text
beside the room's file, so `plans/hall.json` gets `plans/hall.txt`. It never replaces the room, or
text that doesn't begin as a report does. The bottom row says whether it was written, and if not, why.

**Each change is saved before you see it,** so it's kept if the terminal closes, though keys that are
still waiting then are dropped. If a save fails, the title and any report say `NOT SAVED`. Saving also
stops in that way if the file was changed elsewhere. `S` then overwrites it, if it still holds a room.

**To choose a mains feed's letter,** put that letter or digit by itself in the feed's name, set off by
spaces, hyphens or underscores. `Mains-A`, `A side` and `mains_a` all get `A`. If a name has several,
the last counts, so `Hall 1 feed B` gets `B`. Only A to Z and 0 to 9 will do. If two feeds ask for the
same one, the earlier has it, so `East A` and `West A` are `A` and `B`. Feeds that are left without
one then get a free letter, from the last word of their name if they can.

## Limits to know about

- **"Redundant" is about wiring, and not capacity.** It's said even of a machine whose other feed
  can't take the load, such as gpu-1.
- **A cord that's too short still carries power.** It stays red, but a test can say "Nothing goes
  dark", and only then warn of each survivor that depends on such a cord.
- **An unplugged network cable isn't counted as a problem.** Deleting a switch adds none to the list.
- **An unplugged strip is first offered the mains itself.** If you take that offer, it bypasses your
  UPS, and a cut of the UPS no longer affects it.
- **Some edits are easy to miss.** Setting "Power cords" to 1 drops cord 2, even if it's the only one
  that's plugged in. Alt-D deletes as `d` does, and `u` doesn't say what it undid.
- **Things can look alike.** Two racks can share a name, and at 80 columns the tree can shorten two
  feeds' names to the same text. If the letters run out, further mains feeds are all `#`.
- **`p` replaces the last report without asking,** along with any notes that you added to it.
  `hall.east` and `hall.west` share `hall.txt`. If `p` fails, the old report stays, and has no date.
- **A private room can get a public report,** since a new report doesn't take the room's permissions.
- **`N` keeps no copy of the old room.** Once you quit, it's gone.
- **Edits under `NOT SAVED` are easily lost.** Closing the terminal loses them. `q` doesn't ask, and
  prints the only copy of the room.
- **The planner looks at its file only when it saves.** If the file is deleted or replaced after your
  last edit, the title still says "saved".
- **A save replaces the file,** so a hard link to it keeps the old room. As root, a save or a report
  also replaces a file that's marked read-only. For any other user, such a save fails.

## What's proved

The compiler proves these for every room.

- **Redundancy.** Two cords that lead to the same feed are never called redundant, however far
  upstream they meet. If one cut darkens a redundant machine, the test lists a trip upstream of it.
- **What goes dark.** A machine counts as running exactly when one of its cords leads to the mains
  through nothing that's off. A feed's or a strip's load is the sum of what passes through it.
- **Overloads.** A test makes the cuts in their order, and comes to an end with no feed or strip over
  its limit. Each trip is listed once, with its real load, the machines that moved onto it and what
  took their other cords. A further cut never brings a machine back, or changes an earlier trip.
- **Testing leaves the plan alone.** No key or dialog changes it as a test starts, runs or ends.
- **The survey.** It has a row for each feed and strip that's neither cut nor tripped, with the worst
  first and the counts that making that cut would give. A worst load is the most that any single cut
  brings. If a single cut would trip anything, the list of problems isn't empty.
- **The findings.** They're always those of the present plan and cuts. Their counts are right, they
  cover every trip and every machine that's dark or on one cord, and they give the all clear exactly
  when nothing trips or dies.
- **The choice of marks.** Of all that had power, just the right things are `DARK`, `CUT`, `TRIP` or
  `dead`. A rack's outline is red exactly when it's over a limit, and a cable counts as short
  exactly when it's less than the route in NOTES.md. No two mains feeds share a letter, apart from
  `#`.
- **Edits.** In every plan, devices fit and don't overlap, cables lead to sockets of the right kind,
  no strip or switch has too many plugs, and power doesn't go in a loop. Moving, plugging, adding,
  renaming or deleting something changes only it and what depends on its name or its position.
- **Files.** The JSON for any plan opens as that plan, and the made-up room stands in only for a
  missing file. Once a key has been handled, a save has been tried if the plan changed. Writing the
  report answers `Wrote` only if a file was saved without an error.

The proofs share a few small lookups with the code, such as what a strip is plugged into, and those
are only tested. Apart from the failure test coming to an end, they don't rule out a crash or a hang.

## What's only tested

- **The list of problems.** That it's complete, and that the title counts it, are checked against a
  separate slow model on random rooms.
- **The screen.** The wording, and drawing each thing in its place, are checked by reading the
  screen back, often against the model. That takes in the letters such as `AB`, the order of ties in
  the survey, a test's lists of machines, and the warnings of short cords, of dark switches and of a
  cut that would darken a redundant machine.
- **The keys.** That a key or a form asks for the right cut or edit, that a fair edit is accepted, and
  that undo takes each one back, are tested by examples and with random keys.
- **What reaches the disk.** An edit is saved before it's drawn, a save leaves changes from
  elsewhere alone, and the report is whole, warns of a failed save and never replaces your room, or
  text that isn't a report. The tests of these include simulated crashes, disk errors and two
  planners on one file.
- **Speed.** Halls of 4,000 machines are run through the built program. An edit and `w` have to take
  under a second, a held key has to keep up during a test, and the file has to have each edit that
  was shown if the planner is stopped while keys are waiting.

To check all of this, run `stet prove --thorough` and `stet test --thorough --scripts`.
