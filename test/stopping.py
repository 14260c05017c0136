#!/usr/bin/env python3
"""Stops the built program while keys are waiting, and looks in the file for what it had shown."""
import json, os, re, signal, time
from halls import drain, hall, hold, launch, press, watch


def close(child, terminal):
    os.close(terminal)
    return b""


def terminate(child, terminal):
    os.kill(child, signal.SIGTERM)
    return drain(terminal)


def end(child, terminal, stop):
    """Returns the last that was drawn, and the room that's then in the file."""
    start = time.monotonic()
    seen = stop(child, terminal)
    status = os.waitpid(child, 0)[1]
    seconds = time.monotonic() - start
    print(f"{stop.__name__} ended it in {seconds:.3f} s")

    # It has 5 s to stop, and would then be killed, maybe in the middle of a save.
    assert seconds < 4 and os.listdir() == ["hall.json"]
    assert os.waitstatus_to_exitcode(status) == -(signal.SIGHUP if stop is close else signal.SIGTERM)
    with open("hall.json") as file:
        return seen, json.load(file)


for stop in close, terminate:
    for waiting in "\tcv" + "j" * 150, "\t" + "c" * 2000:
        child, terminal = launch("hall.json", hall(), 80, 24)
        press(terminal, "", " 50 problems")
        press(terminal, "jjjd", "Deleted s0-39")
        os.write(terminal, waiting.encode())
        watch(terminal, 2)
        expected = hall()
        del expected["devices"]["s0-39"]
        assert end(child, terminal, stop)[1] == expected, "the deleted server is still in the file"

    child, terminal = launch("hall.json", hall(), 80, 24)
    press(terminal, "", " 50 problems")
    press(terminal, "F", "Feed 1")
    seen = hold(terminal, "F" * 39)
    os.write(terminal, b"F" * 300)
    seen += watch(terminal, 1)
    last, saved = end(child, terminal, stop)
    shown = {"Feed 1", *re.findall(r"Feed \d+", (seen + last).decode())}
    assert shown <= set(saved["feeds"]), f"{shown - set(saved['feeds'])} weren't saved"
    assert saved["devices"] == hall()["devices"]
