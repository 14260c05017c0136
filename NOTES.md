# Notes

## Rules that must always hold
1. A machine is never called redundant if its two cords lead to the same feed, however far upstream.
2. A machine that a cut would leave without power is never shown as running.
3. If shifted load overloads a feed or a strip, I'm told of that outage and what caused it.
4. Neither a test nor the survey changes my plan, on the screen or in its file. Opening and closing
   the survey doesn't change my cuts either.
5. Two devices never share a slot, nothing sticks out of its rack, and no cable leads to a socket
   that isn't there.
6. A rack that's over its weight or power limit is red, and so is a cable that's too short.
7. My room comes back as I left it, with every edit that I've seen, unless the save itself failed. A
   file that the planner can't read is never overwritten.
8. A further cut never brings a machine back, removes a reported overload, or changes its figures or
   cause.
9. What a test shows depends only on my present plan and my cuts in their order, however fast I type,
   and whatever I cut and took out on the way.
10. Each row of the survey says exactly what making that cut would show.
11. The plan never says "0 problems" if a single cut would trip something.
12. I'm never told that a report was written when it wasn't. Its file says what the full report says
    at that moment, with nothing cut short and nothing left from an earlier report.
13. No two mains feeds share a letter, apart from `#`.

## Other rules

### Power and cables
- A feed with nothing upstream is a mains feed. A machine is redundant only if its cords lead to different mains feeds.
- A mains feed that gets no letter by README.md's rule takes the first free letter or digit in the last word of its name, or else the first free letter from A to Z, or else `#`. Only spaces part words for that.
- A machine has one cord or two. Two live cords take half of its draw each, and cord 1 takes an odd watt.
- A load that's exactly at its limit is allowed. There's no derating, so enter the limit that you want kept. Gauges and worst loads turn yellow above 80%, and red over the limit.
- A rack's limits never trip anything or refuse an edit. Its power is the full draw of its machines, plugged in or not, and its weight leaves out the cabinet.
- A machine's cord goes to a strip, a strip's to a feed or another strip, and a server's network cable to a switch, in any rack.
- A machine's unplugged cord is first offered the nearest strip in its own rack that has a free outlet and makes it redundant, or else the nearest socket.
- A network cable is marked dead if its switch has no power. A test also lists the running servers whose own switch it darkened. Links between switches aren't modeled.
- A cable needs 40 cm of slack, 4.5 cm for each slot and 60 cm for each rack along the row. To leave a rack, it climbs to 30 cm above the tallest one on its way, where feeds have their taps.

### The failure test
- Feeds and strips trip only in a test. One that was overloaded beforehand trips after the first cut, unless that cut relieves it, and the report says so.
- All that a cut overloads trips, wave after wave, before the next cut is made. A strip and its feed that are overloaded at the same moment both trip.
- A cut that's taken out and made again goes last. Taking out the only cut ends the test. Cuts are never saved.
- Something that has tripped can be cut too. It's shown, reported and blamed as tripped, unless taking out an earlier cut means that it no longer trips.
- With two cuts or more, each trip says which cut it came after, and the findings end in a line that has all the cuts in order. For one cut, only the full report on the screen has that line, and only if its title is too long to show the cut.
- A dark machine's line lists all that's off upstream of it by the end of the test, even what was cut after it went dark.
- A finding with more than eight machines gives their count in place of their names. Below all the findings, the full report lists each such finding's machines, one to a row, rack by rack and top down, with their slots.

### The survey, worst loads and warnings
- The survey has the most dark first, then the most overloads, then the most on one cord. Ties keep the room's order: feeds as in their tree, then strips by rack, left to right and top down.
- During a test, the survey leaves out what's cut or tripped, but not what's dead because of something upstream. A row's counts are the totals, with my cuts included.
- Worst loads, warnings and problems are about single cuts of the plan, even during a test. Where several cuts qualify, they name the first in the survey with nothing cut. With a device or a cable in hand, they're about the room as it's shown. None of it is saved.
- A source's worst load is the most that it carries at any moment of any single cut's test: straight after the cut, or after any wave of trips.
- A source that's within its limit, but that a single cut would trip, is one problem, in yellow, which names the cut that brings its worst load. One that's overloaded already has only its line for that.

### Edits
- During a test, every edit is refused, and so are undo and redo. The bottom row says that the plan is locked.
- A device keeps its cables when it's moved. Deleting something unplugs what was in it.
- With the cursor in the racks and no test on, `f` says to point at a feed.
- A feed with feeds below it can't be deleted, nor can a rack that isn't empty, or the last rack.
- Names have 1 to 24 characters, and no two feeds or devices share one. A rack has up to 99 slots.

### The screen
- At 80 columns, a machine's warning of a cut that would darken it is in view whenever the word "redundant" is.
- During a test on a small screen, the details keep just their heading and the worst load or the warning, which share a row if they fit.
- A rack's foot counts the racks out of view to each side, and leaves out the word "more" if the counts would touch.
- A feed's name that's too long for the tree or the survey loses its middle, and keeps its end.
- On a narrow screen, the full report's foot takes a second row for `p`.
- Below 44 by 14, the room isn't shown, and keys do nothing but quit.
- In a hall of 4,000 machines and 400 sources, with nothing overloaded beforehand, an edit or `w` takes under a second. Aiming a cord at another socket counts as an edit.
- Moving and scrolling don't wait for the survey, and keep up as well during a test as with none on: on the main screen, in the survey and in the full report.

### Saving the room
- The made-up room isn't written to the file until it's changed, or `s` is pressed.
- A save that failed is tried again at each edit, about three times a second, and on quitting. If that last try fails, the exit code is 1.
- If a save has failed and a test is on, the title has `NOT SAVED`, `FAILURE TEST`, the counts, the cuts and why the save failed, in that order, as far as they fit. From 80 columns up, the counts do.

### The report's file
- It begins `Rack and Power Planner report on` and the room's file name, in which a control character becomes `�`. Then come the title's counts and all its cuts, an empty line, and the full report's lines, unwrapped.
- While the title says `NOT SAVED`, it has a third line before the empty one: `NOT SAVED: room.json may not hold this plan.`, with the name as in its first line. An edit just before `p` has had its save by then. `p` itself saves no room.
- `p` replaces only an empty file, or one that begins as a report does. A write that fails leaves a whole report or none, and doesn't count as a failed save.
- A room that's kept in a `.txt` file gets no report. While neither file exists, `p` also refuses if either is a link or their names differ only in case, since they could turn out to be one.
- After `p`, the bottom row names the report without its folder, until the full report closes, or until the next key on the main screen other than `s` or `S`.
