#!/usr/bin/env python3
"""Opens halls of 100 full racks in the built program, and cuts, surveys, edits and reports on them."""
import json, os, tempfile
from halls import domino_hall, finish, hall, launch, press


def check_cuts_survey_and_edits():
    child, terminal = launch("hall.json", hall())
    press(terminal, "", " 50 problems")
    press(terminal, "w", "2000         2000         50")
    press(terminal, "\r", "2000 dark, 2000 on one cord, 50 overloads")
    press(terminal, "w", "your cuts included")
    press(terminal, "qc\t", " 50 problems")
    press(terminal, "\tc", "2000 dark, 2000 on one cord, 50 overloads")
    press(terminal, "v", "close")
    press(terminal, "qc", " 50 problems")

    # Cut 40 A circuits one by one, and take the last cut out. Ctrl-L has the whole title sent again.
    for cuts in range(10, 41, 10):
        press(terminal, "jc" * 10 + "\x0c", f"{20 * cuts} dark, {20 * cuts} on one cord, {cuts // 2} overloads")
    press(terminal, "c\x0c", "760 dark, 800 on one cord, 19 overloads")
    press(terminal, "\x1b", " 50 problems")

    press(terminal, "\t", "pick up")
    press(terminal, "jjjd", "Deleted s0-39")
    press(terminal, "j ", "slide")
    press(terminal, "k ", "pick up")
    finish(child, terminal)

    expected = hall()
    del expected["devices"]["s0-39"]
    expected["devices"]["s0-38"]["place"]["slot"] = 39
    with open("hall.json") as file:
        assert json.load(file) == expected


def check_edit_and_survey_take_under_a_second():
    # Here each cut goes round the whole hall, in dozens of waves. The best of three tries counts, so
    # that a busy machine doesn't fail this.
    child, terminal = launch("domino.json", domino_hall())
    press(terminal, "", " 200 problems")
    press(terminal, "jjj\x0c", "3 net ")
    edits, surveys = [], []
    for _ in range(3):
        edits.append(press(terminal, "d", "Deleted s0-39"))
        surveys.append(press(terminal, "w", "Weak points"))
        press(terminal, "qu\x0c", "s0-39")
    assert min(edits) < 1 and min(surveys) < 1
    finish(child, terminal)


def check_report_lists_every_machine():
    # The limits in package.stet bind only the built program, so this room is outside its working folder.
    with tempfile.TemporaryDirectory() as folder:
        child, terminal = launch(f"{folder}/hall.v2.json", hall())
        press(terminal, "", " 50 problems")
        press(terminal, "\tcp", "Wrote hall.v2.txt")
        finish(child, terminal)
        assert sorted(os.listdir(folder)) == ["hall.v2.json", "hall.v2.txt"]
        with open(f"{folder}/hall.v2.txt", encoding="utf-8") as file:
            lines = file.read().splitlines()

    assert lines[0] == "Rack and Power Planner report on hall.v2.json"
    assert lines[1] == "2000 dark, 2000 on one cord, 50 overloads · cut A"
    listed = {line.split(": ")[1] for line in lines if line.startswith("  Rack ")}
    assert listed == {name for name, device in hall()["devices"].items() if device["kind"] != "strip"}


check_cuts_survey_and_edits()
check_edit_and_survey_take_under_a_second()
check_report_lists_every_machine()
