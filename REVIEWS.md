# Reviews

## 2027-01-06, at 44bc0fa

I drove the built program through a terminal, and found two bugs. Neither is a wrong finding, a
false `Wrote` or a lost room.

### Bugs, worst first
1. **During a test, scrolling a large hall's report takes minutes.**
   - Input: the 4,000 machines of `hall()` in test/large_room.py, at 80 by 24. Press Tab, `c` and `v`.
     Hold `j` for ten seconds (300 presses), and then press `p`.
   - Right: the list keeps up, and `p` answers at once. Scrolling changes neither the plan nor the
     findings, and README.md offers a hall of this size.
   - Seen: `Wrote` came 23 s after `j` was let go. Scrolling 1,000 of the 6,300 lines took 110 s. With
     `RACKS` at 1,000, the cut took 3 s, but `v` took 15 s, and ten Page Downs and `p` took 105 s.
2. **`s` doesn't clear the report's notice** (trivial).
   - Input: in the made-up room, cut Feed B, and press `p` and then `s`.
   - Right: the key hints come back. NOTES.md has the notice stay "until the next key on the main
     screen".
   - Seen: the bottom row still says `Wrote room.txt`, as if that were what `s` wrote.

### For the owner to decide
No rule forbids these, but each could hurt. I saw each one.
- **A feed can get the other side's letter.** Name the mains `Mains-A` and `Mains-B`, and they're `M`
  and `A`. Cut Mains-A, and every survivor's face says `×A`. The tree and the report are right.
- **`p` erases notes that you added to a report,** without asking, since it looks only at the first
  words. As root, it also replaces a report that's marked read-only.
- **Two rooms can share a report.** `p` in `hall.west` replaces the `hall.txt` of `hall.east`.
- **A report doesn't say that its plan wasn't saved.** Under `NOT SAVED`, it still begins "report on
  room.json", though that file holds another room. And if `p` fails, the old report stays, with no
  date to give it away.
- **A private room gets a public report.** With room.json at mode 400, a new room.txt has 644.
- **Edits under `NOT SAVED` are easily lost.** Closing the terminal loses them. `q` doesn't ask, and
  prints the only copy, which for the hall above is 100,000 lines.
- **`N`, `y`, `q` loses the old room for good,** as the question warns. No copy is kept.
- **On the open question in NOTES.md:** a report that an editor saved with a byte-order mark, or a
  file of one empty line, "isn't a report". `p` refuses until you remove it.

You've already chosen to keep these, and they're still so:
- Delete room.json after the last edit, and the title says "saved". `q` exits with 0 and no file.
- Make both GPU servers' first cords 0.5 m, and cut pdu-3b. The report says "Nothing goes dark", and
  only its next line warns of the cords.
- Beyond the letters, redundant web-1 and non-redundant billing both show `##`.
- As root, a save replaces a read-only room.

### Tried, with nothing found
- The report's file against a model of my own, on 200 random rooms with up to three cuts made from
  the survey: the counts, each trip's load, and who's dark or on one cord.
- 29 odd names for the room's file. A report's name that's taken by a link to the room, a hard link,
  a link loop, a pipe, a device, a folder or a longer report. A write that fails partway.
- `p` with a cut, `q` or Ctrl-C straight after it, signals just after an edit, and two planners on
  one file.
- Rooms that are cut short, doubled, misspelled or have a name twice, and wide or invisible names.
- Reading a line taller than the report's window at 44 by 14, and 30,000 random keys with resizes.
