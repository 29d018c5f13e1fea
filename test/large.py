#!/usr/bin/env python3
"""Types a parcel of 2,000 courses into the built program, divides it into 64 lots, and checks the
descriptions that come out with arithmetic of its own. It does so once with straight courses, and
once with curves. Then it pastes each parent's calls back, worded as a deed."""
import fcntl
import json
import math
import os
import pty
import re
import select
import struct
import subprocess
import termios
import time


def star(corners, radius, is_curved=False):
    """The courses around a ragged circle, in hundredths of a foot and seconds of arc."""
    points = []
    for index in range(corners + 1):
        reach = radius * (1 + 0.002 * (index % corners % 3))
        angle = math.tau * index / corners
        points.append((reach * math.sin(angle), reach * math.cos(angle)))
    courses = []
    for (x, y), (next_x, next_y) in zip(points, points[1:]):
        east, north = next_x - x, next_y - y
        seconds = round(math.degrees(math.atan2(abs(east), abs(north))) * 3600)
        angle = f"{seconds // 3600} {seconds // 60 % 60} {seconds % 60}"
        chord = f"{'NS'[north < 0]} {angle} {'EW'[east < 0]} {math.hypot(east, north):.2f}"
        curve = f"curve {'right' if index % 4 else 'left'} radius 150 chord "
        courses.append(curve + chord if is_curved else chord)
    return "\x1b[200~" + "\r".join(courses) + "\x1b[201~"


def enclosed_area(description):
    x = y = doubled = 0
    pattern = r" (N|S) (\d+)°(\d+)'(\d+)\" (E|W) ([\d,.]+) feet along"
    for meridian, degrees, minutes, seconds, side, feet in re.findall(pattern, description):
        angle = math.radians(int(degrees) + int(minutes) / 60 + int(seconds) / 3600)
        length = float(feet.replace(",", ""))
        east = length * math.sin(angle) * (1 if side == "E" else -1)
        north = length * math.cos(angle) * (1 if meridian == "N" else -1)
        doubled += x * north - y * east
        x, y = x + east, y + north
    pattern = r"(left|right) having a radius of ([\d.]+) feet, an arc length of ([\d.]+)"
    for turn, radius, arc in re.findall(pattern, description):
        angle = float(arc) / float(radius)
        doubled += float(radius) ** 2 * (angle - math.sin(angle)) * (1 if turn == "left" else -1)
    return abs(doubled) / 2


def number_after(words, text):
    return int(re.search(words + r" ([\d,]+)", text)[1].replace(",", ""))


def type_until(terminal, keys, expected):
    """Output is read while the keys are written, so that neither side waits for the other."""
    pending, output, started = keys.encode(), b"", time.monotonic()
    while pending or expected.encode() not in output:
        assert time.monotonic() - started < 120, f"it didn't show {expected}: {output[-2000:]}"
        readable, writable, _ = select.select([terminal], [terminal] if pending else [], [], 1)
        if readable:
            output += os.read(terminal, 1 << 16)
        if writable:
            pending = pending[os.write(terminal, pending[:1024]) :]
    print(f"{time.monotonic() - started:.2f} s until {expected}")


def run(name, steps):
    """Each step is some keys and what they should show."""
    terminal, child_side = pty.openpty()
    fcntl.ioctl(child_side, termios.TIOCSWINSZ, struct.pack("HHHH", 50, 160, 0, 0))
    command = [os.environ["PROGRAM"], f"{name}.json"]
    program = subprocess.Popen(command, stdin=child_side, stdout=child_side, start_new_session=True)
    os.close(child_side)
    os.set_blocking(terminal, False)

    try:
        type_until(terminal, "", "Courses")
        for keys, expected in steps:
            type_until(terminal, keys, expected)
        type_until(terminal, "q", "\x1b[?1049l")
        assert program.wait(60) == 0
    finally:
        program.kill()


def saved_courses(name):
    return json.load(open(f"{name}.json", encoding="utf-8"))["courses"]


def descriptions(name, is_curved):
    steps = [
        (f"a{star(2000, 20_000, is_curved)}\r", "compass rule"),
        ("2rRing Road\r1\r2000\r\r\r", "of the boundary"),
        (f"wGreat Bog\r1\rS 5000\r{star(500, 12_000)}\r", "of the parcel"),
        ("3nt500,000,000 usable\r", "500,000,000"),
        ("\t" + "n\t" * 62 + "m1 acre\r150\r", "Needs"),
        ("4w", "The descriptions are in"),
    ]
    run(name, steps)
    return open(f"{name}-descriptions.txt", encoding="utf-8").read()


def as_deed(description):
    deed = "\r".join(re.findall(r"thence .*", description))
    for mark, word in [("°", "degrees,"), ("'", "minutes,"), ('"', "seconds")]:
        deed = deed.replace(mark, f" {word} ")
    deed = re.sub(r" ([EW]) (\S+ feet)", r" \1, a distance of \2 along Route 9 to a larch", deed)
    return f"\x1b[200~{deed}\x1b[201~"


for name, is_curved in [("straight", False), ("curved", True)]:
    parent, *lots = descriptions(name, is_curved).split("\nLOT ")
    assert len(lots) == 64, len(lots)
    assert sum(number_after("Area:", lot) for lot in lots) == number_after("containing", parent)
    for lot in lots:
        # Rounding a course to a second moves a far corner, but by less than this.
        assert math.isclose(enclosed_area(lot), number_after("Area:", lot), rel_tol=1e-4), lot

    run(f"{name}-deed", [(f"a{as_deed(parent)}\r", "compass rule")])
    assert saved_courses(f"{name}-deed") == saved_courses(name)
