import ./driver { Driver, red_text, screen_after }
import ./edits
import ./hall { twelve_racks }
import ./plan { Plan }
import ./room
import ./sample { made_up_room }

test "each rack shows its devices, and its weight and power against their limits" {
  text = screen_after("")
  expect text.contains(" Web ") and text.contains(" 7▌web-1")
  expect text.contains("86/200 kg ") and text.contains("2210/4000 W ")
}

test "a load is marked, in red, only once it's above its limit" {
  var built = made_up_room()
  (built.racks[0].limit_kg, built.racks[0].limit_watts) = (86, 2209)
  (built.racks[1].limit_kg, built.racks[1].limit_watts) = (145, 2550)
  var driver = Driver.new(built)
  expect driver.press().contains("86/86 kg ") and driver.press().contains("2550/2550 W ")
  expect red_text(driver.frame())
      .filter(text => text.contains("/"))
      .map(text => Text(text.cut('!').0))
    == ["146/145 kg", "2210/2209 W"]
}

test "the feeds are a tree, with their loads" {
  expect screen_after("").contains(" A Feed A")
    and screen_after("").contains("  └ B3       2550/4600")
  expect screen_after("\tj").contains("▶└ UPS A")
}

test "the tree tells two feeds apart whose names it has to shorten" {
  var driver = Driver.new(twelve_racks())
  expect driver.press().contains("A Ut…y A 39300/140000")
    and driver.press().contains("B Ut…y B 39300/140000")
}

test "the racks scroll to follow the cursor" {
  expect not screen_after("").contains("Spare") and screen_after("lll").contains("12▶pdu-4")

  var built = made_up_room()
  built.racks[0].units = 42
  var driver = Driver.new(built)
  expect driver.press().contains("42▶") and not driver.press().contains("▌billing")
  expect driver.press("j".repeat(41)).contains("▶billing")
}

test "it can be drawn at any size" {
  var driver = Driver.new(size: (each(1, 43, 44, 61, 200), each(1, 13, 14, 25, 70)))
  expect not driver.press("lj").is_empty()
}

test "on a screen that's too small to show the room, d deletes nothing" {
  var driver = Driver.new(size: each((43, 24), (80, 13)))
  expect driver.press("d").contains("Needs 44x14.")
  expect driver.state.work.plan.room.value == made_up_room()
}

test "a device's face has the letter of the mains feed that each cord leads to" {
  text = screen_after("")
  expect text.contains("web-1    AB•")
    and text.contains("billing  AA•")
    and text.contains("dns      B •")
}

test "a network cable to a switch that's unplugged is marked dead" {
  var built = made_up_room()
  built.devices["sw-web"].first_cord.to = none
  var driver = Driver.new(built)
  expect driver.press().contains("web-1    AB×") and driver.press().contains("web-3    AB•")
}

test "a face has its color right to its edge, even where it has no cable to mark" {
  var built = made_up_room()
  built.devices["pdu-1b"].watts = 1
  var driver = Driver.new(built)
  red = driver.frame().runs()[4].filter(run => run.style.background is :red)
  expect red.map(run => run.text).join("") == "▌pdu-1b   B  "
}

test "the details follow each cord upstream, and say where two meet" {
  text = screen_after("j".repeat(10))
  expect text.contains("NOT redundant: shares UPS A")
  expect text.contains("pdu-1a ← A1 ← UPS A ← Feed A")
    and text.contains("pdu-2a ← A2 ← UPS A ← Feed A")
  expect screen_after("").contains("1060/3600 W · 5/8 outlets")
  expect screen_after("\tjj").contains("feeds 5 machines")
}

test "v lists the problems" {
  expect screen_after("").contains("3 problems")
  expect screen_after("v").contains("Problems in the plan")
    and screen_after("v").contains("billing isn't redundant")
  expect not screen_after("v\x1b").contains("Problems in the plan")
}

test "the count of problems follows an edit, its undo and its redo" {
  var driver = Driver.new()
  driver.set_limit("B3", 4950)
  expect driver.press().contains("2 problems")
  expect driver.press("u").contains("3 problems") and driver.press("U").contains("2 problems")
}

test "a cable that's too short is red along its route, and no other is" {
  var built = made_up_room()
  var driver = Driver.new(built)
  red = red_text(driver.frame())
  expect red.has("•") and red.has("┃") and red.any(text => text.contains("━━━"))

  built.devices["gpu-2"].network = room.Cable { cm: 205, to: "sw-core" }
  driver = Driver.new(built)
  expect red_text(driver.frame("ll" + "j".repeat(5))).is_empty()
  expect driver.press().contains("▶gpu-2    AB•╶")
}

test "cutting a feed shows what dies, and what survives on one cord" {
  text = screen_after("\tjjc")
  expect text.contains("FAILURE TEST · 1 dark, 4 on one cord, 0 overloads · cut A1")
  expect text.contains("sw-web  DARK") and text.contains("pdu-1a  dead")
  expect text.contains("web-1    ×B×")
    and text.contains("web-3    ×B•")
    and text.contains("db-1     AB•")
  expect text.contains("On one cord: web-1, web-2, web-3, billing.")
}

test "the second outage and its cause are on the screen" {
  text = screen_after("\tjjjj ")
  expect text.contains("└ A3             CUT") and text.contains("└ B3            TRIP")
  expect text.contains("OVERLOAD: B3 trips at 4950 W")
    and text.contains("Cause: load shifted from\n A3 (cut) by gpu-1, gpu-2.")
  expect text.contains("gpu-1   DARK") and text.contains("DARK: console (lost B3).")
}

test "a list of machines that's longer than the screen can be read to its end" {
  var built = made_up_room()
  for strip in ["pdu-1a", "pdu-1b"] { built.devices[strip].sockets = 999 }
  (second_cord, headline, finding) = each(
    (none, "298 dark, 4 on", "DARK: 298 machines (lost pdu-1a)."),
    (built.devices["web-1"].second_cord, "1 dark, 301 on", "On one cord: 301 machines."),
  )
  names =
    List.filled_by(297, at => room.Name.of("a-long-named-machine-{at}") else panic("it's a name"))
  for at, name in names {
    if at % 99 == 0 { built.racks.push(room.Rack { ..built.racks[0], units: 99 }) }
    place = room.Place { rack: built.racks.size - 1, slot: at % 99 + 1 }
    built.devices[name] = room.Device { ..built.devices["sw-web"], place, second_cord, watts: 1 }
  }

  var driver = Driver.new(built)
  expect driver.press("c").contains(headline) and driver.press().contains(finding)
  var pages = driver.press("v")
  for _ in 0..40 { pages += driver.press("\x1b[6~") }
  for at, name in names {
    expect pages.contains("Rack Web, slot {at % 99 + 1}: {name} ")
  }

  expect pages.contains(if second_cord is none { "On one cord: web-1" } else { "slot 7: web-1" })
}

test "the hall's report begins with the overload and the count, and j goes on to each machine" {
  set_time_limit(120s)
  var driver = Driver.new(twelve_racks())
  expect driver.press().contains(" 2 problems")
  driver.cut(["UPS A"])
  top = driver.press("v")
  expect top.contains("│ OVERLOAD: UPS B trips at 78600 W, over its 70000 W limit. Cause: ")
  expect top.contains("shifted from UPS A (cut) by 228 machines.")
  expect top.contains("│ DARK: 228 machines (lost UPS A and UPS B).")
  expect driver.press("j") != top and driver.press("kk") == top

  var pages = ""
  for _ in 0..20 { pages += driver.press("j".repeat(12)) }
  for name, device in twelve_racks().devices {
    expect pages.contains("Rack R{device.place.rack + 1}, slot {device.place.slot}: {name} ")
      == device.is_machine()
  }
}

test "j and k scroll the report as the arrows do, and its foot names them" {
  var driver = Driver.new(size: (44, 14)), arrows = Driver.new(size: (44, 14))
  expect driver.press("\tcv").contains("↑↓ j k PgUp PgDn scroll  Esc close")
  top = arrows.press("\tcv")
  expect driver.press("jjjk") == arrows.press("\x1b[B\x1b[B") and driver.press() != top
}

test "the help tells of p, and so does the report's foot at any width" {
  expect screen_after("?").contains("p          Write that report to a .txt file")
  var driver = Driver.new(size: (each(44..=80), 14))
  report = driver.press("\tcv")
  expect report.contains("↑↓ j k PgUp PgDn scroll  Esc close")
    and report.contains("p write to a file")
}

test "cuts add up, and a strip can be cut too" {
  expect screen_after("cjc").contains("5 dark, 1 on one cord, 0 overloads · cut pdu-1a, pdu-1b")
  expect screen_after("jjc").contains("Point at a feed or a strip")
}

test "after a test, the screen is as it was" {
  expect screen_after("\tjjjjc" + each("c", "\x1b")) == screen_after("\tjjjj")
}

test "Enter cuts a feed and restores it, and then Delete deletes it" {
  var driver = Driver.new()
  expect driver.press("\tjjjj\r").contains("3 dark, 0 on one cord, 1 overload · cut A3")
  expect driver.press("\r") == screen_after("\tjjjj")
  text = driver.press("\x1b[3~")
  expect text.contains("\nDeleted A3. u undoes that.") and text.contains("· 6 problems")
}

test "as a device is carried, the racks' loads follow it and its cords turn red" {
  var driver = Driver.new()
  text = driver.press("jjjjj \x1b[C")
  expect text.contains("72/200 kg")
    and text.contains("160/200 kg")
    and text.contains("Space put down")
  expect red_text(driver.frame()).has("1 m TOO SHORT, needs 1.78 m")
}

test "while a cable is aimed, the screen shows where it would lead" {
  text = screen_after("jjjjj22")
  expect text.contains("web-1    AA•") and text.contains("NOT redundant: shares pdu-1a")
  expect text.contains("12▶pdu-1a")
}

test "= lengthens a cord in hand, and x leaves it out" {
  text = screen_after("jjjjj1=x")
  expect text.contains("1 cord 1.5 m, unplugged") and text.contains("web-1    -B•")
  expect text.contains("· 4 problems")
}

test "equipment is added from the catalog" {
  expect screen_after("a").contains("GPU server    4U  62 kg  2400 W 2 cords")
  expect screen_after("a\x1b[B\r ").contains(" 9▶srv-1    ---")
  expect screen_after("a\x1b[B\r ").contains("114/200 kg")
}

test "j stops at the catalog's last model, and Space adds the one that's chosen" {
  var driver = Driver.new()
  expect driver.press("a" + "j".repeat(12) + "k  ").contains("· 4 problems")
  strip = driver.state.work.plan.room.devices["pdu-1"]
  expect strip.model == "16 A strip" and strip.place == room.Place { rack: 0, slot: 9 }
}

test "an empty room is only started after a yes, and can be undone" {
  expect screen_after("N" + each("n", "\x1b")) == screen_after("")
  expect screen_after("Ny").contains("0/900 kg") and screen_after("Nyu").contains("web-1")
}

test "raising a circuit's limit in its form stops it from tripping" {
  var driver = Driver.new()
  expect driver.press("\t" + "j".repeat(9) + "e2\t\x15lots\r").contains("must be a whole number")
  expect driver.press("\x155000\r").contains("▶ └ B32      2550/5000")
  expect driver.press("kkkkkc").contains("0 dark, 2 on one cord, 0 overloads")
}

test "Esc leaves a form without applying it" { expect screen_after("Eq\x1b") == screen_after("") }

test "the help fits on a standard terminal" {
  expect screen_after("").contains("? help") and screen_after("").contains("q quit")
  expect screen_after("?").contains("a mains feed.")
    and screen_after("?").contains("A cable in red")
}

test "the racks widen to show long names whole" {
  var built = made_up_room()
  built.devices["prod-db-primary-01"] = built.devices.swap_remove("db-1") else panic("it has db-1")
  var driver = Driver.new(built)
  expect driver.press("l").contains("▌prod-db-primary-01        AB•")
}

test "a figure that the screen's edge cuts short doesn't pass for a smaller one" {
  var driver = Driver.new(size: (44, 24))
  expect driver.press().contains("─ pdu-1a · 16 A strip · 1U · 3 kg · 1060/36…")
}

test "a strip's load doesn't crowd out the end of its name" {
  var built = copy edits.rename(Plan.new(made_up_room()), "pdu-1a", "rack01-pdu-a").room.value
  built.devices["rack01-pdu-a"].watts = 17_300
  built.devices["web-1"].watts = 20_000
  var driver = Driver.new(built, (180, 24))
  expect driver.press().contains("12▶rack01-pdu-a ")
}

test "on the smallest screen, a rack's foot has both counts of racks out of view" {
  var driver = Driver.new(size: (44, 14))
  foot = driver.press("l").lines().first_where(row => row.contains("◀")) else panic("it scrolls")
  expect foot.contains("◀ 1 ─") and foot.contains("─ 2 ▶")
}
