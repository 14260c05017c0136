# Notes

## Rules that must always hold
1. A machine is never called redundant if its two cords lead to the same feed, however far upstream.
2. A machine that a cut would leave without power is never shown as running.
3. If shifted load overloads a feed or a strip, I'm told of that outage and what caused it.
4. Testing never changes my plan, on the screen or in its file.
5. Two devices never share a slot, nothing sticks out of its rack, and no cable leads to a socket
   that isn't there.
6. A rack that's over its weight or power limit is red, and so is a cable that's too short.
7. My room comes back as I left it, and a file that the planner can't read is never overwritten.
8. A further cut never brings a machine back, removes a reported overload, or changes its figures or
   cause.
9. The same cuts in the same order give the same findings, whatever I cut and took out on the way.
10. Each row of the survey says exactly what making that cut would show.
11. The plan never says "0 problems" if a single cut would trip something.
12. Opening and closing the survey changes neither my plan nor my cuts.
13. The report's file says what the full report says at that moment, with nothing cut short and
    nothing left from an earlier report.
14. I'm never told that a report was written when it wasn't.
15. Every edit that I've seen is in my file when the planner ends, unless the save itself failed.
16. What a test shows is always about my present plan and cuts, however fast I type.
17. No two mains feeds share a letter, apart from `#`.

## Other rules
- A machine is redundant only if its cords lead to different mains feeds. A feed with nothing upstream is a mains feed.
- "Redundant" is about wiring, and not capacity, so it's said even of a machine whose other feed can't take the load. If a single cut would darken such a machine, its details warn of that cut. At 80 columns, the warning is in view whenever the word is.
- A mains feed that gets no letter by README.md's rule takes the first free letter or digit in the last word of its name, or else the first free letter from A to Z, or else `#`. Only spaces part words for that.
- A machine has one cord or two. Two live cords take half of its draw each, and cord 1 takes an odd watt.
- A load that's exactly at its limit is allowed. There's no derating, so enter the limit that you want kept. Gauges turn yellow above 80%.
- Feeds and strips trip only in a test. One that was overloaded beforehand trips after the first cut, unless that cut relieves it, and the report says so.
- A strip and its feed that are overloaded at the same moment both trip.
- Cuts are made in the order that they're pressed. All that one overloads trips, wave after wave, before the next is made.
- `c` on something that's cut takes its cut out, and the others are made again from the start. Cutting it again puts it last. Taking out the only cut ends the test.
- Something that has tripped can be cut too. It's shown, reported and blamed as tripped, unless taking out an earlier cut means that it no longer trips.
- With two cuts or more, each trip says which cut it came after, and the findings end in a line that has all the cuts in order. The full report has that line for one cut too, if its title is too long to show it.
- A dark machine's line lists all that's off upstream of it by the end of the test, even what was cut after it went dark.
- A finding with more than eight machines gives their count in place of their names. Below all the findings, the full report lists each such finding's machines, one to a row, rack by rack and top down, with their slots.
- The survey has the most dark first, then the most overloads, then the most on one cord. Ties keep the room's order: feeds as in their tree, then strips by rack, left to right and top down.
- During a test, the survey leaves out what's cut or tripped, but not what's dead because of something upstream. Each row is one further cut after mine, and its counts are the totals.
- Worst loads, warnings and problems are about single cuts of the plan, even during a test. Where several cuts qualify, they name the first in the survey with nothing cut. With a device or a cable in hand, they're about the room as it's shown. None of it is saved.
- A source's worst load is the most that it carries at any moment of any single cut's test: straight after the cut, or after any wave of trips. It's colored as a gauge is.
- A source that's within its limit, but that a single cut would trip, is one problem, in yellow, which names the cut that brings its worst load. One that's overloaded already has only its line for that.
- During a test on a small screen, the details keep just their heading and the worst load or the warning, which share a row if they fit.
- In a hall of 4,000 machines and 400 sources, with nothing overloaded beforehand, an edit or `w` takes under a second, and moving the cursor doesn't wait for the survey. Aiming a cord at another socket counts as an edit.
- Moving and scrolling keep up as well during a test as with none on: on the main screen, in the survey and in the full report.
- A rack's limits never trip anything or refuse an edit. Its power is the full draw of its machines, plugged in or not, and its weight leaves out the cabinet.
- A machine's cord goes to a strip, a strip's to a feed or another strip, and a server's network cable to a switch, in any rack.
- A machine's unplugged cord is first offered the nearest strip in its own rack that has a free outlet and makes it redundant, or else the nearest socket.
- A network cable is marked dead if its switch has no power. A test also lists the running servers whose own switch it darkened. Links between switches aren't modeled.
- A cable needs 40 cm of slack, 4.5 cm for each slot and 60 cm for each rack along the row. To leave a rack, it climbs to 30 cm above the tallest one on its way, where feeds have their taps.
- A cord that's too short carries power. It stays red, and the report warns about each survivor that depends on one.
- A device keeps its cables when it's moved. Deleting something unplugs what was in it.
- With the cursor in the racks, `f` changes nothing, and says to point at a feed. During a test it says that the plan is locked, as every edit does.
- A feed with feeds below it can't be deleted, nor can a rack that isn't empty, or the last rack.
- Edits and undo are refused during a test. Cuts are never saved.
- A rack's foot counts the racks out of view to each side, and leaves out the word "more" if the counts would touch.
- A feed's name that's too long for the tree or the survey loses its middle, and keeps its end.
- Below 44 by 14, the room isn't shown, and keys do nothing but quit.
- Undo goes back 200 steps, and isn't kept after quitting.
- Names have 1 to 24 characters, and no two feeds or devices share one. A rack has up to 99 slots.
- Each edit is saved before it's shown. A save that failed is tried again at each edit, about three times a second, and on quitting.
- The made-up room isn't written to the file until it's changed, or `s` is pressed.
- The planner looks at its file only when it saves. If the file is deleted or replaced after the last edit, the title still says "saved".
- If a save finds that the file was changed elsewhere, saving stops and the title says so. `S` overwrites it, if it still holds a room.
- If a save has failed and a test is on, the title has `NOT SAVED`, `FAILURE TEST`, the counts, the cuts and why the save failed, in that order, as far as they fit. From 80 columns up, the counts do.
- A room that can't be saved is printed on quitting, with exit code 1.
- The report's file begins `Rack and Power Planner report on` and the room's file name, in which a control character becomes `�`. Then come the title's counts and all its cuts, an empty line, and the full report's lines, unwrapped. It has "Cuts, in order" only with two cuts or more.
- While the title says `NOT SAVED`, the report's file has a third line before the empty one: `NOT SAVED: room.json may not hold this plan.`, with the name as in its first line. An edit just before `p` has had its save by then. `p` itself saves no room.
- `p` replaces only an empty file, or one that begins as a report does, even if it was edited further down. It leaves any other alone, and the bottom row says why. A write that fails leaves a whole report or none, and doesn't count as a failed save.
- `p` never writes to the room's own file, so a room that's kept in a `.txt` file gets no report. While neither file exists, it also refuses if either is a link or their names differ only in case, since they could turn out to be one.
- After `p`, the bottom row names the report without its folder, until the next key on the main screen or until the full report closes.
- On a narrow screen, the full report's foot takes a second row for `p`.
