# Rack and Power Planner

Arrange servers, switches and power strips in racks, plug them in, and cut a feed to see what goes
dark. It fills the terminal, and looks best at 80 by 24 or larger.

    stet build          # writes tmp/main
    tmp/main            # keeps the room in room.json
    tmp/main hall.json  # or in a file of your choice

If the file isn't there yet, you get a made-up room. Changes are saved as you make them.

**To try it,** press Tab, go down to A3 and press `c`. The GPU servers' load shifts to B3, which
trips and takes `console` with it. Press Esc, and then cut UPS A: `billing` dies although it has two
cords, since both lead there. Press Esc again, and `N` to start a room of your own.

| Key | What it does |
|-|-|
| arrows or `hjkl`, Tab | Move, and switch between the racks and the feeds |
| `c`, Esc | Cut or restore a feed or a strip, and end the test |
| `v` | List the plan's problems, or all that a test found |
| Space | Pick a device up, and put it down after sliding it with the arrows |
| `1` `2` `3` | Take a cord or the network cable. Aim with the arrows or the same key, set its length with `+` and `-`, and plug it in with Space or leave it out with `x` |
| `a` `r` `f` `F` | Add equipment, a rack, a feed below this one, or a mains feed |
| `e` `E` `d` | Edit what's under the cursor, edit its rack, or delete it |
| `u` `U` | Undo and redo |
| `N` `s` `?` `q` | Start an empty room, save now, show help, and quit |

Each device shows the mains feed that each of its cords leads to, so `AB` is redundant and `AA`
isn't. In a test, a machine that dies says `DARK`, and one that survives on one cord turns yellow.

## How far it can be trusted

**Proved,** of the answers that the screen is drawn from:
- Two cords that lead to the same feed are never called redundant, however far upstream they meet.
- "Redundant" is about wiring, and not capacity. One cut can still darken such a machine, as A3 does
  gpu-1, but only by a trip upstream of it that the test lists.
- A machine doesn't count as running if each of its cords leads to something that's off.
- A feed's or a strip's load is the sum of what passes through it, and a running machine's whole
  draw is on its live cords.
- A test leaves no feed or strip over its limit. Whatever goes off was cut, or is listed as a trip.
  Each trip was over its limit, and either was so before the cut or names something that went off.
  It has its real load, and names all the machines whose load moved onto it, all that's off upstream
  of their lost cords, and nothing else.
- The plan doesn't change as a test starts, runs or ends.
- The JSON that's written for a room decodes to that room.

**Checked on every edit, and on every file that's opened:** devices fit in their racks and don't
overlap, each cable leads to a socket of the right kind, no strip or switch has too many plugs, and
power doesn't go in a loop. It's proved that this check lets through no overlap, nothing that sticks
out and no cable to something that isn't there. The rest of it is tested.

**Only tested:** rack weight and power, cable lengths, the wording of reports, the keys, the screen,
and saving, including crashes and two planners on one file. The failure test is also compared with
a separate slow model on generated rooms, and a hall of 4,000 machines is run through the built
program.
