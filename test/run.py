#!/usr/bin/env python3
"""Types into the built program, $PROGRAM, on a pseudo-terminal."""
import fcntl
import json
import os
import pty
import re
import select
import struct
import subprocess
import termios
import time
from pathlib import Path

ESCAPE_SEQUENCE = re.compile(rb"\x1b\[[0-9;?<>]*[A-Za-z]")


class Pond:
    def __init__(self, *arguments):
        self.keyboard, terminal = pty.openpty()
        fcntl.ioctl(terminal, termios.TIOCSWINSZ, struct.pack("4H", 24, 80, 0, 0))
        command = [os.environ["PROGRAM"], *arguments]
        self.process = subprocess.Popen(command, stdin=terminal, stdout=terminal, stderr=terminal)
        os.close(terminal)

    def __enter__(self):
        return self

    def __exit__(self, *_):
        self.process.kill()
        self.process.wait()
        os.close(self.keyboard)

    def press(self, keys, expected):
        """Types the keys, and waits for the program to draw the expected text."""
        os.write(self.keyboard, keys.encode())
        drawn, deadline = b"", time.monotonic() + 30
        while expected.encode() not in ESCAPE_SEQUENCE.sub(b"", drawn):
            assert time.monotonic() < deadline, f"{expected!r} isn't in {drawn!r}"
            if select.select([self.keyboard], [], [], 1)[0]:
                drawn += os.read(self.keyboard, 65536)

    def quit(self):
        os.write(self.keyboard, b"q")
        try:
            while os.read(self.keyboard, 65536):
                pass
        except OSError:
            pass  # On Linux, this is how a read says that the program has closed the terminal.
        assert self.process.wait() == 0
        assert termios.tcgetattr(self.keyboard)[3] & termios.ICANON, "the terminal wasn't put back"


def write_class(folder, children, instructors):
    Path(folder).mkdir()
    Path(folder, "children.csv").write_text("\n".join(["name,skill", *children]))
    Path(folder, "instructors.csv").write_text("\n".join(["name,limit", *instructors]))


def one_turn_with_a_crash():
    write_class("small", ["Ada,Float", "Ben,Float", "Cy,Kick"], ["Maria,2"])
    with Pond("small", "--places", "4") as pond:
        pond.press("", "HEAD COUNT")
        pond.press("3\r ", "Float, with Maria")
        pond.press("1i2i", "2 Ben  in the water")

    # The first copy has been killed.
    with Pond("small", "--places", "4") as pond:
        pond.press("", "2 Ben  in the water")
        pond.press("1o2o", "HEAD COUNT")
        pond.press("3\r", "All 3 are counted")
        pond.quit()

    rows = Path("small/minutes.csv").read_text().splitlines()[1:]
    assert [row.split(",")[1] for row in rows] == ["Ada", "Ben"], rows


def huge_class():
    children = [f"Child {number},Skill {number % 7}" for number in range(10_000)]
    write_class("huge", children, [f"Instructor {number},12" for number in range(100)])
    with Pond("huge", "--places", "9") as pond:
        pond.press("", "HEAD COUNT")
        pond.press("10000t", "Nobody has the number 10000.")
        pond.press("10000\r ", "9 Child 56  called")
        pond.press("9i", "9 Child 56  in the water")

    with Pond("huge", "--places", "9") as pond:
        pond.press("", "9 Child 56  in the water")
        pond.press("".join(f"{number}o" for number in range(1, 10)), "HEAD COUNT")
        pond.press("10000\r", "All 10000 are counted")
        pond.quit()


def huge_turn():
    children = [f"Child {number},Skill {number % 7}" for number in range(10_000)]
    write_class("crowd", children, [f"Instructor {number},12" for number in range(100)])
    with Pond("crowd", "--places", "10000", "--groups", "100") as pond:
        pond.press("", "HEAD COUNT")
        pond.press("10000\r ", "100 groups")
        pond.press("1201i", "Nobody has the number 1201.")
        pond.press("1200i1i", "1 Child 0  in the water")
        pond.press("e", "TIME!")
        pond.press("+", "Call these names")

    with Pond("crowd", "--places", "1199") as pond:
        pond.press("", "The fenced area is over its limit.")
        pond.press("+", "No extra minute: this turn is over a limit")

    saved = json.loads(Path("crowd/logbook.json").read_text())["lesson"]["children"]
    assert [child["group"] for child in saved if child["place"] == "water"] == [0, 99]


def group_of_twelve():
    write_class("twelve", [f"Child {number},Float" for number in range(1, 13)], ["Maria,12"])
    with Pond("twelve", "--places", "12") as pond:
        pond.press("", "HEAD COUNT")
        pond.press("12\r 12i", "12 Child 12  in the water")
        pond.press("13o", "Nobody has the number 13.")
        pond.press("".join(f"{number}o" for number in range(1, 13)), "HEAD COUNT")
        pond.press("10t", "10 Child 10  out, resting")
        pond.press("12\r", "All 12 are counted")
        pond.quit()


def long_history():
    write_class("history", [f"Child {number},Float" for number in range(1000)], ["Maria,3"])
    with Pond("history", "--places", "4") as pond:
        pond.press("", "HEAD COUNT")
        pond.quit()

    logbook, sheet = Path("history/logbook.json"), Path("history/minutes.csv")
    saved = json.loads(logbook.read_text())
    practice = saved["logbook"]["other_practice"] = [
        {"date": f"{year}-06-01", "name": f"Child {number}", "seconds": 297}
        for year in range(1901, 2001)
        for number in range(1000)
    ]
    logbook.write_text(json.dumps(saved))
    for _ in range(2):  # The first start writes the rows, and the second checks them.
        with Pond("history", "--places", "4") as pond:
            pond.press("", "HEAD COUNT")
            pond.quit()

    practice.pop()
    logbook.write_text(json.dumps(saved))
    before = logbook.read_bytes(), sheet.read_bytes()
    with Pond("history", "--places", "4") as pond:
        pond.press("", "line 100001 has more than the logbook: 2000-06-01,Child 999,5.0.")
        assert pond.process.wait() == 1
    assert (logbook.read_bytes(), sheet.read_bytes()) == before


one_turn_with_a_crash()
group_of_twelve()
huge_class()
huge_turn()
long_history()
