#!/usr/bin/env python3
"""Previews thousands of slides and editions beside a running kiosk, and then the largest picture."""
import datetime, os, pathlib, shutil, subprocess
from helpers import kiosk, next_turns, png, put_largest_and_too_large, put_pair, write

SLIDES = 1000
EDITIONS = 1000


def preview(date):
    command = [os.environ["PROGRAM"], "--slides", "slides", "--preview", str(date)]
    return subprocess.run(command, capture_output=True, text=True)


def clock(minute):
    return f"{minute // 60:02}:{minute % 60:02}"


# Each slide has a minute of its own, and each edition begins a day after the last, far ahead.
first = datetime.date(2400, 1, 1)
for number in range(SLIDES):
    hours = [f"{clock(number)}-{clock(number + 1)}"]
    put_pair("slides", f"a{number}", png(str(number)), 3, hours=hours, first_day=str(first))
put_pair("slides", "standing", png("standing"), id="b")
for number in range(EDITIONS):
    day = first + datetime.timedelta(number)
    put_pair("slides", f"b{number}", png(str(day)), id="b", first_day=str(day))

write("sold-out.txt", "")
with kiosk("100ms"):
    next_turns(1)
    result = preview(first + datetime.timedelta(500))
    assert (result.returncode, result.stderr) == (0, "")
    assert result.stdout.splitlines() == [
        *(f'{clock(at)}-{clock(at + 1)} "a{at}" 75.0% "b500" 25.0%' for at in range(SLIDES)),
        f'{clock(SLIDES)}-24:00 "b500" 100.0%',
    ]
    assert {turn["name"] for turn in next_turns(5)} == {"standing"}

shutil.rmtree("slides")
put_largest_and_too_large()
files = sorted(pathlib.Path().rglob("*"))
result = preview(first)
assert (result.returncode, result.stdout) == (1, '00:00-24:00 "largest" 100.0%\n')
assert result.stderr.startswith('"too-large": held back')
assert sorted(pathlib.Path().rglob("*")) == files
