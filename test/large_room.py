#!/usr/bin/env python3
"""Opens halls of 100 full racks in the built program, and cuts, surveys, edits and reports on them."""
import fcntl, json, os, pty, select, struct, tempfile, termios, time

RACKS, SERVERS_PER_RACK = 100, 39


def device(kind, rack, slot, watts, sockets, **plugs):
    cables = {jack: {"cm": 300, "to": target} for jack, target in plugs.items()}
    place = {"rack": rack, "slot": slot}
    return dict(kind=kind, model=kind, place=place, units=1, kg=10, watts=watts, sockets=sockets, **cables)


def hall():
    racks, devices = [], {}
    feeds = {side: {"limit_watts": 2_000_000} for side in "AB"}
    for rack in range(RACKS):
        racks.append({"name": f"R{rack}", "units": 42, "limit_kg": 900, "limit_watts": 12_000})
        for side, slot in ("A", 42), ("B", 41):
            # Every other rack's B circuit is too small to carry the rack alone.
            limit = 6000 if side == "B" and rack % 2 else 12_000
            feeds[f"{side}{rack}"] = {"limit_watts": limit, "upstream": side}
            devices[f"pdu-{side}{rack}"] = device("strip", rack, slot, 12_000, 48, first_cord=f"{side}{rack}")
        cords = {"first_cord": f"pdu-A{rack}", "second_cord": f"pdu-B{rack}"}
        devices[f"sw-{rack}"] = device("switch", rack, 40, 100, 48, **cords)
        for slot in range(1, SERVERS_PER_RACK + 1):
            devices[f"s{rack}-{slot}"] = device("server", rack, slot, 250, 0, network=f"sw-{rack}", **cords)
    return {"racks": racks, "feeds": feeds, "devices": devices}


def domino_hall():
    """Half of each rack's second cords go next door, and no circuit has a watt to spare."""
    room = hall()
    for rack in range(RACKS):
        for slot in range(1, 21):
            room["devices"][f"s{rack}-{slot}"]["second_cord"]["to"] = f"pdu-B{(rack + 1) % RACKS}"
            room["devices"][f"s{rack}-{slot}"]["second_cord"]["cm"] = 10_000
        for side in "AB":
            room["feeds"][f"{side}{rack}"]["limit_watts"] = 4925
    return room


def press(terminal, keys, expected):
    start, seen = time.monotonic(), b""
    os.write(terminal, keys.encode())
    while expected.encode() not in seen:
        assert select.select([terminal], [], [], 30)[0], f"{keys!r} didn't show {expected!r}: {seen[-2000:]}"
        seen += os.read(terminal, 1 << 16)
    seconds = time.monotonic() - start
    print(f"{keys!r} showed {expected!r} in {seconds:.3f} s")
    return seconds


def launch(path, room):
    with open(path, "w") as file:
        json.dump(room, file)
    child, terminal = pty.fork()
    if child == 0:
        fcntl.ioctl(0, termios.TIOCSWINSZ, struct.pack("HHHH", 60, 200, 0, 0))
        os.execv(os.environ["PROGRAM"], ["rackplan", path])
    return child, terminal


def finish(child, terminal):
    os.write(terminal, b"q")

    # Read to the end, since it can't exit while the terminal's buffer is full.
    try:
        while os.read(terminal, 1 << 16):
            pass
    except OSError:
        pass

    assert os.waitpid(child, 0)[1] == 0


child, terminal = launch("hall.json", hall())
press(terminal, "", " 50 problems")
press(terminal, "w", "2000         2000         50")
press(terminal, "\r", "2000 dark, 2000 on one cord, 50 overloads")
press(terminal, "w", "your cuts included")
press(terminal, "qc\t", " 50 problems")
press(terminal, "\tc", "2000 dark, 2000 on one cord, 50 overloads")
press(terminal, "v", "close")
press(terminal, "qc", " 50 problems")

# Cut 40 A circuits one by one, and take the last cut out. Ctrl-L has the whole title sent again.
for cuts in range(10, 41, 10):
    press(terminal, "jc" * 10 + "\x0c", f"{20 * cuts} dark, {20 * cuts} on one cord, {cuts // 2} overloads")
press(terminal, "c\x0c", "760 dark, 800 on one cord, 19 overloads")
press(terminal, "\x1b", " 50 problems")

press(terminal, "\t", "pick up")
press(terminal, "jjjd", "Deleted s0-39")
press(terminal, "j ", "slide")
press(terminal, "k ", "pick up")
finish(child, terminal)

expected = hall()
del expected["devices"]["s0-39"]
expected["devices"]["s0-38"]["place"]["slot"] = 39
with open("hall.json") as file:
    assert json.load(file) == expected

# Here each cut goes round the whole hall, in dozens of waves. The best of three tries counts, so
# that a busy machine doesn't fail this.
child, terminal = launch("domino.json", domino_hall())
press(terminal, "", " 200 problems")
press(terminal, "jjj\x0c", "3 net ")
edits, surveys = [], []
for _ in range(3):
    edits.append(press(terminal, "d", "Deleted s0-39"))
    surveys.append(press(terminal, "w", "Weak points"))
    press(terminal, "qu\x0c", "s0-39")
assert min(edits) < 1 and min(surveys) < 1
finish(child, terminal)

# The limits in package.stet bind only the built program, so this room is outside its working folder.
with tempfile.TemporaryDirectory() as folder:
    child, terminal = launch(f"{folder}/hall.v2.json", hall())
    press(terminal, "", " 50 problems")
    press(terminal, "\tcp", "Wrote hall.v2.txt")
    finish(child, terminal)
    assert sorted(os.listdir(folder)) == ["hall.v2.json", "hall.v2.txt"]
    with open(f"{folder}/hall.v2.txt", encoding="utf-8") as file:
        lines = file.read().splitlines()

assert lines[0] == "Rack and Power Planner report on hall.v2.json"
assert lines[1] == "2000 dark, 2000 on one cord, 50 overloads · cut A"
listed = {line.split(": ")[1] for line in lines if line.startswith("  Rack ")}
assert listed == {name for name, device in hall()["devices"].items() if device["kind"] != "strip"}
