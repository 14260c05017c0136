# Reviews

## 2027-01-06, at 44bc0fa

I drove the built program through a terminal, and found two bugs. Neither is a wrong finding, a
false `Wrote` or a lost room.

### Bugs, worst first
1. **During a test, scrolling a large hall's report takes minutes.**
   - Input: the 4,000 machines of `hall()` in test/large_room.py, at 80 by 24. Press Tab, `c` and `v`.
     Hold `j` for ten seconds (300 presses), and then press `p`.
   - Right: the list keeps up, and `p` answers at once. Scrolling changes neither the plan nor the
     findings, and README.md offers a hall of this size.
   - Seen: `Wrote` came 23 s after `j` was let go. Scrolling 1,000 of the 6,300 lines took 110 s. With
     `RACKS` at 1,000, the cut took 3 s, but `v` took 15 s, and ten Page Downs and `p` took 105 s.
2. **`s` doesn't clear the report's notice** (trivial).
   - Input: in the made-up room, cut Feed B, and press `p` and then `s`.
   - Right: the key hints come back. NOTES.md has the notice stay "until the next key on the main
     screen".
   - Seen: the bottom row still says `Wrote room.txt`, as if that were what `s` wrote.

### For the owner to decide
No rule forbids these, but each could hurt. I saw each one.
- **A feed can get the other side's letter.** Name the mains `Mains-A` and `Mains-B`, and they're `M`
  and `A`. Cut Mains-A, and every survivor's face says `×A`. The tree and the report are right.
- **`p` erases notes that you added to a report,** without asking, since it looks only at the first
  words. As root, it also replaces a report that's marked read-only.
- **Two rooms can share a report.** `p` in `hall.west` replaces the `hall.txt` of `hall.east`.
- **A report doesn't say that its plan wasn't saved.** Under `NOT SAVED`, it still begins "report on
  room.json", though that file holds another room. And if `p` fails, the old report stays, with no
  date to give it away.
- **A private room gets a public report.** With room.json at mode 400, a new room.txt has 644.
- **Edits under `NOT SAVED` are easily lost.** Closing the terminal loses them. `q` doesn't ask, and
  prints the only copy, which for the hall above is 100,000 lines.
- **`N`, `y`, `q` loses the old room for good,** as the question warns. No copy is kept.
- **On the open question in NOTES.md:** a report that an editor saved with a byte-order mark, or a
  file of one empty line, "isn't a report". `p` refuses until you remove it.

You've already chosen to keep these, and they're still so:
- Delete room.json after the last edit, and the title says "saved". `q` exits with 0 and no file.
- Make both GPU servers' first cords 0.5 m, and cut pdu-3b. The report says "Nothing goes dark", and
  only its next line warns of the cords.
- Beyond the letters, redundant web-1 and non-redundant billing both show `##`.
- As root, a save replaces a read-only room.

### Tried, with nothing found
- The report's file against a model of my own, on 200 random rooms with up to three cuts made from
  the survey: the counts, each trip's load, and who's dark or on one cord.
- 29 odd names for the room's file. A report's name that's taken by a link to the room, a hard link,
  a link loop, a pipe, a device, a folder or a longer report. A write that fails partway.
- `p` with a cut, `q` or Ctrl-C straight after it, signals just after an edit, and two planners on
  one file.
- Rooms that are cut short, doubled, misspelled or have a name twice, and wide or invisible names.
- Reading a line taller than the report's window at 44 by 14, and 30,000 random keys with resizes.

## 2027-01-06, a second review, at c692a54

I looked where the review above didn't: forms, edits, the list of problems, saving while busy, and
how the room's file is reached. I found one new bug, and more of an old one, but no wrong finding.
The halls are those of test/large_room.py, at 80 by 24, and a held key repeats 30 times a second.

### Bugs, worst first
1. **An edit that was shown is lost if the terminal closes while the planner is behind on its keys.**
   - Input: in `hall()`, press `jjjd`. As soon as `Deleted s0-39` shows, send Tab, `c`, `v` and 150
     `j`s in one write, as a stalled connection would. Two seconds later, close the terminal, or send
     SIGTERM.
   - Right: the file has no s0-39. README.md says "Changes are saved as you make them", and rule 7
     has the room come back as I left it. Nothing was wrong with the disk or the file.
   - Seen, four times out of four: the planner ended 5 s later, and the file still had s0-39. After
     SIGTERM, its last words were "stopped: the grace period after a signal ran out".
   - With 80 ms between those first keys, that edit was saved. But held keys can lose edits too. In
     `domino_hall()`, I sent `F` and Ctrl-L 150 times at a held key's pace, and closed the terminal.
     The screen had reached `Feed 21`, and the file had no new feed. That depends on timing: runs of
     100 and 200 kept all that they had shown. Ctrl-C kept the edit in `hall()`, but took 15 s.
2. **During a test, a large hall's main screen and survey lag too,** and not just its report (bug 1
   of the review above).
   - Input: in `hall()` with `RACKS` at 1,000, press Tab and `c`, and then `j` 20 times and `p`.
   - Right: a few seconds, since moving changes no finding. With no test on, ten moves and `p` took 3 s.
   - Seen: 70 s. At 4,000 machines it's mild. Holding a key for 10 s left the main screen 4 to 6 s
     behind and the survey 7 s behind. With no test on, both kept up.

### For the owner to decide
No rule forbids these, but each could hurt. I saw each one.
- **`f` adds a mains feed when the cursor is in the racks,** though the help says "a feed below this
  one". Plug pdu-2a into it, and billing is called redundant, by a supply that you never meant to add.
- **An unplugged strip is first offered the mains itself.** On pdu-1a, `1`, `x`, `1` and Space move it
  from A1 to Feed A, past the UPS. A cut of UPS A then leaves billing running.
- **An unplugged network cable is never a problem.** Mend the made-up room's three problems, and
  delete sw-core. Seven servers lose their network, and the report says "0 problems" and "None."
- **Two racks can share a name.** Rename Web to Data, and the report for Feed B has both web-2 and
  db-1 in slot 6 of "Rack Data".
- **At 80 columns, the tree may not tell feeds apart.** `Rack 1 feed A`, `Rack 2 feed A` and so on are
  all `Rac…ed A`. A 2 MW `Panel A`, three feeds down, is `…A`.
- **Setting "Power cords" to 1 always drops cord 2,** even if it's the only one plugged in.
- **Alt-D deletes** what's under the cursor, and **`u` doesn't say what it undid,** even if that's in
  a rack out of view.
- **A save parts a room's file from its hard link,** which keeps the old room.

### Tried, with nothing found
- The list of problems and its count against a model of my own, on 500 random rooms with chained
  strips, racks of 3 to 99 slots, and loads of 0 or at the limit. Also a test's lines for short cords,
  dark switches and machines that had no power.
- Forms: ten odd numbers, pasted lines, a feed fed from itself, and two forms in one burst of keys.
  The help, the catalog, a form and `N` at 44 by 14. A paste and function keys on the main screen.
- Getting the old room back after `N` and 199 more edits, and Ctrl-C with a device in hand.
- A room that's behind a link or a dangling one, empty, in a pipe, starts with a byte-order mark, or
  is moved or created while the planner is open. Piping the planner into itself. `S` typed in five
  dialogs after the file was changed elsewhere.
- Edits and `w` in halls that are overloaded beforehand, which NOTES.md leaves out of its promise, or
  have nearly every cable short: 0.15 s at most. An edit with feeds 500 deep took 0.5 s.
