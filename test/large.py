#!/usr/bin/env python3
"""Runs far more slides than a kiosk would have, and then the largest picture that's allowed."""
import os, shutil
from helpers import (
    kiosk, next_turns, on_screen, png, put_largest_and_too_large, put_pair, stderr, wait_for,
    write,
)

SLIDES = 2000

write("sold-out.txt", "".join(f"dish {number}\n" for number in range(1, 2 * SLIDES, 2)))
for number in range(SLIDES):
    picture = png(str(number), 20_000)
    put_pair("slides", f"a{number}", picture, 1, [f"Dish {number}"])
    put_pair("next", f"b{number}", picture, 1, [f"Dish {number}"])

with kiosk("100ms"):
    wait_for(lambda: stderr().count("admitted") == SLIDES)
    before = next_turns(10)
    os.rename("slides", "old")
    os.rename("next", "slides")
    wait_for(lambda: stderr().count("admitted") == 2 * SLIDES)
    turns = before + next_turns(10)
    assert len({turn["slide"] for turn in turns}) == 20
    assert all(turn["slide"] <= SLIDES and int(turn["name"][1:]) % 2 == 0 for turn in turns)

    shutil.rmtree("slides")
    put_largest_and_too_large()
    wait_for(lambda: on_screen() == "largest" and '"too-large": held back' in stderr())
