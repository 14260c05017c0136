#!/usr/bin/env python3
"""Holds j in a large hall during a test, and checks that the built program keeps up."""
import os
from halls import finish, hall, hold, launch, press

child, terminal = launch("hall.json", hall(), 80, 24)
press(terminal, "", " 50 problems")


def written():
    with open("hall.txt", "rb") as file:
        report = file.read()
    os.remove("hall.txt")
    return report


press(terminal, "\tcp", "Wrote")
straight_after = written()

# The keys that open each place, and those that come just before and after p.
places = {"main screen": ("", "", ""), "full report": ("v", "", "q"), "survey": ("w", "q", "")}
for place, (opens, before, after) in places.items():
    # A move clears the last "Wrote".
    os.write(terminal, b"j" + opens.encode())
    hold(terminal, "j" * 300)
    assert press(terminal, before + "p", "Wrote") < 1, f"the {place} fell behind"
    assert written() == straight_after
    os.write(terminal, after.encode())

finish(child, terminal)
