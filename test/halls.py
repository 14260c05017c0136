"""Halls of 100 full racks, and a terminal to open them on, for the scripts beside this file."""
import fcntl, json, os, pty, select, struct, termios, time

RACKS, SERVERS_PER_RACK = 100, 39


def device(kind, rack, slot, watts, sockets, **plugs):
    cables = {jack: {"cm": 300, "to": target} for jack, target in plugs.items()}
    place = {"rack": rack, "slot": slot}
    return dict(kind=kind, model=kind, place=place, units=1, kg=10, watts=watts, sockets=sockets, **cables)


def hall():
    racks, devices = [], {}
    feeds = {side: {"limit_watts": 2_000_000} for side in "AB"}
    for rack in range(RACKS):
        racks.append({"name": f"R{rack}", "units": 42, "limit_kg": 900, "limit_watts": 12_000})
        for side, slot in ("A", 42), ("B", 41):
            # Every other rack's B circuit is too small to carry the rack alone.
            limit = 6000 if side == "B" and rack % 2 else 12_000
            feeds[f"{side}{rack}"] = {"limit_watts": limit, "upstream": side}
            devices[f"pdu-{side}{rack}"] = device("strip", rack, slot, 12_000, 48, first_cord=f"{side}{rack}")
        cords = {"first_cord": f"pdu-A{rack}", "second_cord": f"pdu-B{rack}"}
        devices[f"sw-{rack}"] = device("switch", rack, 40, 100, 48, **cords)
        for slot in range(1, SERVERS_PER_RACK + 1):
            devices[f"s{rack}-{slot}"] = device("server", rack, slot, 250, 0, network=f"sw-{rack}", **cords)
    return {"racks": racks, "feeds": feeds, "devices": devices}


def domino_hall():
    """Half of each rack's second cords go next door, and no circuit has a watt to spare."""
    room = hall()
    for rack in range(RACKS):
        for slot in range(1, 21):
            room["devices"][f"s{rack}-{slot}"]["second_cord"]["to"] = f"pdu-B{(rack + 1) % RACKS}"
            room["devices"][f"s{rack}-{slot}"]["second_cord"]["cm"] = 10_000
        for side in "AB":
            room["feeds"][f"{side}{rack}"]["limit_watts"] = 4925
    return room


def press(terminal, keys, expected):
    start, seen = time.monotonic(), b""
    os.write(terminal, keys.encode())
    while expected.encode() not in seen:
        assert select.select([terminal], [], [], 30)[0], f"{keys!r} didn't show {expected!r}: {seen[-2000:]}"
        seen += os.read(terminal, 1 << 16)
    seconds = time.monotonic() - start
    print(f"{keys!r} showed {expected!r} in {seconds:.3f} s")
    return seconds


def launch(path, room, columns=200, rows=60):
    with open(path, "w") as file:
        json.dump(room, file)
    child, terminal = pty.fork()
    if child == 0:
        fcntl.ioctl(0, termios.TIOCSWINSZ, struct.pack("HHHH", rows, columns, 0, 0))
        os.execv(os.environ["PROGRAM"], ["rackplan", path])
    return child, terminal


def finish(child, terminal):
    os.write(terminal, b"q")
    drain(terminal)
    assert os.waitpid(child, 0)[1] == 0


def watch(terminal, seconds):
    """Returns all that's drawn in this time."""
    end, seen = time.monotonic() + seconds, b""
    while (left := end - time.monotonic()) > 0:
        if select.select([terminal], [], [], left)[0]:
            seen += os.read(terminal, 1 << 16)
    return seen


def hold(terminal, keys):
    """Sends keys 30 times a second, as a key that's held does, and returns all that's drawn."""
    start, seen = time.monotonic(), b""
    for at, key in enumerate(keys, 1):
        os.write(terminal, key.encode())
        seen += watch(terminal, start + at / 30 - time.monotonic())
    return seen


def drain(terminal):
    """Reads to the end, since the program can't exit while the terminal's buffer is full."""
    seen = b""
    try:
        while output := os.read(terminal, 1 << 16):
            seen += output
    except OSError:
        pass
    return seen
