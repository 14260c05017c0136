# Rack and Power Planner

This planner tells a data center operator what will go dark before a maintenance window. You arrange
servers, switches and power strips in racks, plug them in, and cut a feed to see which machines die
and which survive on one cord. It also checks each rack's weight and power, and each cable's reach.

## Running it

    stet build          # writes tmp/main
    tmp/main            # keeps the room in room.json
    tmp/main hall.json  # or in a file of your choice

It fills the terminal, and looks best at 80 by 24 or larger. If the file isn't there yet, you get a
made-up room. Try a failure test on that:

1. Press Tab, go down to A3 and press `c` to cut it. The title says `3 dark, 0 on one cord,
   1 overload`. The GPU servers' load has shifted to B3, which trips and takes `console` with it.
2. Press `v` to read all that the test found, and Esc to close that. Press Esc again to end the test.
3. Go up to UPS A and press `c`. `billing` dies although it has two cords, since both lead there.
4. Press Esc to end the test. Then press `N` and `y` to start a room of your own, or `q` to quit.

## Using it

| Key | What it does |
|-|-|
| arrows or `hjkl`, Tab | Move, and switch between the racks and the feeds |
| `c`, Esc | Cut a feed or a strip or take its cut out, and end the test |
| `w` | Survey what each cut, or one more, would do. Choose a row with the arrows or `j` and `k`, and press Enter to make that cut, or Esc to close the list |
| `v` | List the plan's problems, or all that a test found. The arrows, `j`, `k`, Page Up and Page Down scroll it |
| `p` | Write that report to a file, from the main screen or while it's open |
| Space | Pick a device up, and put it down after sliding it with the arrows |
| `1` `2` `3` | Take a cord or the network cable. Aim with the arrows or the same key, set its length with `+` and `-`, and plug it in with Space or leave it out with `x` |
| `a` `r` `f` `F` | Add equipment, a rack, a feed below this one, or a mains feed |
| `e` `E` `d` | Edit what's under the cursor, edit its rack, or delete it |
| `u` `U` | Undo and redo, for up to 200 steps, until you quit |
| `N` `s` `?` `q` | Start an empty room, save now, show help, and quit |

Each device shows the mains feed that each of its cords leads to, so `AB` is redundant and `AA`
isn't. In a test, a machine that dies says `DARK`, and one that survives on one cord turns yellow.

**To find the weak points without cutting anything,** press `w`. The survey tries each feed and strip
for you, and lists the worst first. During a test, it shows what one more failure would do. The plan
also tells you unasked: a feed's or a strip's details give its worst load in any single cut, one that
a single cut would trip counts as a problem, and a redundant machine that a single cut would darken
has a warning.

**The order of your cuts matters.** They're made in turn, and a breaker that has tripped stays
tripped. Cut A3 and then pdu-3b, and `console` is dark. Cut pdu-3b first, and B3 never trips. Press
`c` on a cut to take it out: the test is then what the other cuts give, in their order.

**To attach the findings to a change request,** press `p`. It writes the full report as plain text
beside the room's file, so `plans/hall.json` gets `plans/hall.txt`. It never replaces the room, or
text that doesn't begin as a report does. The bottom row says whether it was written, and if not, why.

**Each change is saved before you see it,** so it's kept if the terminal closes, though keys that are
still waiting then are dropped. If a save fails, the title and any report say `NOT SAVED`. Saving also
stops in that way if the file was changed elsewhere. `S` then overwrites it, if it still holds a room.

**To choose a mains feed's letter,** put that letter or digit by itself in the feed's name, set off by
spaces, hyphens or underscores. `Mains-A`, `A side` and `mains_a` all get `A`. If a name has several,
the last counts, so `Hall 1 feed B` gets `B`. Only A to Z and 0 to 9 will do. If two feeds ask for the
same one, the earlier has it, so `East A` and `West A` are `A` and `B`. Feeds that are left without
one then get a free letter, from the last word of their name if they can.

## Limits to know about

- **"Redundant" is about wiring, and not capacity.** It's said even of a machine whose other feed
  can't take the load, such as gpu-1.
- **A cord that's too short still carries power.** It stays red, but a test can say "Nothing goes
  dark", and only then warn of each survivor that depends on such a cord.
- **An unplugged network cable isn't counted as a problem.** Deleting a switch adds none to the list.
- **An unplugged strip is first offered the mains itself.** If you take that offer, it bypasses your
  UPS, and a cut of the UPS no longer affects it.
- **Some edits are easy to miss.** Setting "Power cords" to 1 drops cord 2, even if it's the only one
  that's plugged in. Alt-D deletes as `d` does, and `u` doesn't say what it undid.
- **Things can look alike.** Two racks can share a name, and at 80 columns the tree can shorten two
  feeds' names to the same text. If the letters run out, further mains feeds are all `#`.
- **`p` replaces the last report without asking,** along with any notes that you added to it.
  `hall.east` and `hall.west` share `hall.txt`. If `p` fails, the old report stays, and has no date.
- **A private room can get a public report,** since a new report doesn't take the room's permissions.
- **`N` keeps no copy of the old room.** Once you quit, it's gone.
- **Edits under `NOT SAVED` are easily lost.** Closing the terminal loses them. `q` doesn't ask, and
  prints the only copy of the room.
- **The planner looks at its file only when it saves.** If the file is deleted or replaced after your
  last edit, the title still says "saved".
- **A save replaces the file,** so a hard link to it keeps the old room. As root, a save or a report
  also replaces a file that's marked read-only. For any other user, that fails.

## How far it can be trusted

### Proved

**The failure test**
- Two cords that lead to the same feed are never called redundant, however far upstream they meet.
  The letters on a face, such as `AB`, are only tested.
- "Redundant" is about wiring, and not capacity. One cut can still darken such a machine, as A3 does
  gpu-1, but only by a trip upstream of it that the test lists.
- A machine counts as running exactly when one of its cords leads to the mains through nothing
  that's off.
- A feed's or a strip's load is the sum of what passes through it, and a running machine's whole
  draw is on its live cords.
- A test makes the cuts that were asked for in their order, and comes to an end. After each cut, no
  feed or strip is left over its limit. Whatever else goes off is listed as a trip, once.
- A trip gives the real load at that moment, which is over the limit. It names exactly the machines
  whose load moved there, and the cuts and trips that took their other cords. If it names none, the
  overload was there before the test.
- A further cut never brings a machine back, removes a trip, or changes its figures or causes.
- A new cut goes last, and taking one out leaves the others in their order. The findings depend on
  nothing but the plan and that list. That `c` acts on what's under the cursor is only tested.
- No key or dialog changes the plan as a test starts, runs or ends.

**The survey**
- It has a row for each feed and strip that's neither cut nor tripped, and for nothing else. A row's
  three counts are just what the test gives once that cut is made after yours.
- The most dark come first, then the most overloads, then the most on one cord. The order of ties is
  only tested.
- A feed's or a strip's worst load is the most that it carries after any single cut, or during the
  trips that follow. It names the first cut in the survey to bring that load. There's a worst load
  exactly when some cut raises the load.
- If a single cut would trip anything, the list of problems isn't empty.
- If any single cut would darken a machine, the survey finds such a cut, and otherwise it finds
  none. That a redundant machine's details then warn of the first one is only tested.
- Worst loads and warnings come from a survey of the room as it's shown, and never an outdated one.
- Opening the list, moving through it and closing it change neither the plan nor the cuts.

These proofs stop short of the keys. That `w` surveys your present plan and cuts, that the arrows and
Esc only move and close, and that Enter cuts the row you chose, are only tested.

**What's to be shown**
- During a test, the screen is worked out from the plan itself and your cuts. The findings are kept
  between frames, and are always those of the present plan and cuts.
- Each mains feed has a letter or `#`, and no two share a letter. Which one it gets is only tested.
- The headline's counts of dark machines, machines on one cord and overloads are right.
- A test's report covers every trip, every dark machine, every machine left on one cord and, if there
  are several cuts, all of them. It gives the all clear exactly when nothing trips or dies.
- A machine is marked `DARK` exactly when it dies, and yellow exactly when it's left on one cord. A
  network cable is marked live exactly when power reaches its switch.
- A feed or a strip is marked `TRIP` if it tripped, and otherwise `CUT` if it was cut. Any other that
  had power is marked `dead` if it lost that upstream, and otherwise shows its load.
- A rack's weight and power are the sums of what's in it, and its outline is red exactly when one is
  over its limit. A cable counts as short exactly when it's less than the route in NOTES.md.

These proofs stop at choosing a line, a mark or a color. Wording the lines, and drawing each thing in
its place, are only tested. So is the rest of the report: its lists of machines, its warnings of
short cords and dark switches, and that it has no stray lines. **That the list of problems is
complete is only tested,** as is the title's count of them.

**Edits and files**
- Every edit, and every file that's opened, goes through one check. It lets through exactly the
  rooms that have a rack and in which devices fit and don't overlap, each cable leads to a socket of
  the right kind, no strip or switch has too many plugs, feeds hang only from feeds, no feed has a
  device's name, and power doesn't go in a loop.
- Moving, plugging or adding changes nothing else in the room. Adding or deleting a rack leaves each
  device in the rack that it was in, with the same cables. Renaming or deleting a feed or a device
  changes only it and what led to it. That a fair edit is accepted, and that a key or a form asks
  for the right one, are only tested.
- The JSON that's written for any plan opens as that plan. The made-up room stands in only for a
  missing file.
- Only saving the room and writing the report change any file. Which files they pick is only tested.
- Once a key has been handled, the plan has been saved, or a save of that very plan has failed,
  unless it hasn't changed. That the screen is only drawn after that is only tested.
- The check before a save refuses to replace changes made elsewhere, unless you ask to overwrite and
  the file still holds a room. That every save makes this check, remembers what it wrote and puts
  the right text on the disk is only tested.
- Writing the report answers `Wrote` only if a file was saved without an error. That the file has the
  whole report, that it warns of a failed save, and that the answer reaches the bottom row, are only
  tested.
- The report is written only after two checks pass. One is for the room's own file, and the other
  for text that doesn't begin as a report does. **That they really keep `p` off your room and your
  other files is only tested.**

The proofs share a few small lookups with the code, such as what a strip is plugged into, and those
are only tested. Apart from the failure test coming to an end, they don't rule out a crash or a
hang. Indexes and overflow are checked at run time where the compiler can't rule them out.

### Only tested
- **Against a separate slow model, on random rooms:** the failure test again, and the screen as it's
  read back from its cells. That takes in the title, each face and its marks, the feed tree, the
  report, the list of problems, the survey, the details' word on redundancy, their worst loads and
  warnings, the gauges, and the red of racks and of cables along their routes. Cables are checked
  only with the whole room in view. The model also checks which strip a cord is offered first,
  and the letters of mains feeds with drawn names.
- **On random rooms or keys:** what keys and renaming change, undo and redo, and that keys do
  nothing on a screen that's too small. Also that faces keep their whole names from 80 columns up,
  that details which are cut short end in `…`, that the title keeps both of its warnings, and that
  the counts of racks out of view are whole. The report's file is compared with the full report on a
  screen that's large enough for all of it, and its `NOT SAVED` line with what the room's file holds.
  No key adds a mains feed unless it's meant to.
- **By examples and simulation:** the rest of the screen, the report's lists of machines and slots,
  the forms, and saving the room and writing the report, including crashes, disk errors and two
  planners on one file. A hall of 4,000 machines is run through the built program, with up to 40
  cuts, and its report is written. In another, where each cut trips circuits all round the hall, an
  edit and `w` have to take under a second. During a test, the first hall has to keep up with a held
  key on the main screen, in the survey and in the full report. It's also stopped while keys are
  waiting, by closing its terminal and by SIGTERM, and its file has to have each edit that was shown.
