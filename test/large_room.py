#!/usr/bin/env python3
"""Opens a hall of 100 full racks in the built program, cuts half its power, edits it and quits."""
import fcntl, json, os, pty, select, struct, termios, time

RACKS, SERVERS_PER_RACK = 100, 39


def device(kind, rack, slot, watts, sockets, **plugs):
    cables = {jack: {"cm": 300, "to": target} for jack, target in plugs.items()}
    place = {"rack": rack, "slot": slot}
    return dict(kind=kind, model=kind, place=place, units=1, kg=10, watts=watts, sockets=sockets, **cables)


def hall():
    racks, devices = [], {}
    feeds = {side: {"limit_watts": 2_000_000} for side in "AB"}
    for rack in range(RACKS):
        racks.append({"name": f"R{rack}", "units": 42, "limit_kg": 900, "limit_watts": 12_000})
        for side, slot in ("A", 42), ("B", 41):
            # Every other rack's B circuit is too small to carry the rack alone.
            limit = 6000 if side == "B" and rack % 2 else 12_000
            feeds[f"{side}{rack}"] = {"limit_watts": limit, "upstream": side}
            devices[f"pdu-{side}{rack}"] = device("strip", rack, slot, 12_000, 48, first_cord=f"{side}{rack}")
        cords = {"first_cord": f"pdu-A{rack}", "second_cord": f"pdu-B{rack}"}
        devices[f"sw-{rack}"] = device("switch", rack, 40, 100, 48, **cords)
        for slot in range(1, SERVERS_PER_RACK + 1):
            devices[f"s{rack}-{slot}"] = device("server", rack, slot, 250, 0, network=f"sw-{rack}", **cords)
    return {"racks": racks, "feeds": feeds, "devices": devices}


def press(terminal, keys, expected):
    start, seen = time.monotonic(), b""
    os.write(terminal, keys.encode())
    while expected.encode() not in seen:
        assert select.select([terminal], [], [], 30)[0], f"{keys!r} didn't show {expected!r}: {seen[-2000:]}"
        seen += os.read(terminal, 1 << 16)
    print(f"{keys!r} showed {expected!r} in {time.monotonic() - start:.3f} s")


with open("hall.json", "w") as file:
    json.dump(hall(), file)

child, terminal = pty.fork()
if child == 0:
    fcntl.ioctl(0, termios.TIOCSWINSZ, struct.pack("HHHH", 60, 200, 0, 0))
    os.execv(os.environ["PROGRAM"], ["rackplan", "hall.json"])

press(terminal, "", " 50 problems")
press(terminal, "\tc", "2000 dark, 2000 on one cord, 50 overloads")
press(terminal, "v", "close")
press(terminal, "qc", " 50 problems")

# Cut 40 A circuits one by one, and take the last cut out. Ctrl-L has the whole title sent again.
for cuts in range(10, 41, 10):
    press(terminal, "jc" * 10 + "\x0c", f"{20 * cuts} dark, {20 * cuts} on one cord, {cuts // 2} overloads")
press(terminal, "c\x0c", "760 dark, 800 on one cord, 19 overloads")
press(terminal, "\x1b", " 50 problems")

press(terminal, "\t", "pick up")
press(terminal, "jjjd", "Deleted s0-39")
press(terminal, "j ", "slide")
press(terminal, "k ", "pick up")
os.write(terminal, b"q")

# Read to the end, since it can't exit while the terminal's buffer is full.
try:
    while os.read(terminal, 1 << 16):
        pass
except OSError:
    pass

assert os.waitpid(child, 0)[1] == 0
expected = hall()
del expected["devices"]["s0-39"]
expected["devices"]["s0-38"]["place"]["slot"] = 39
with open("hall.json") as file:
    assert json.load(file) == expected
