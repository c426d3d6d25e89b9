#!/usr/bin/env python3
"""Has Linux refuse any file over 1 MB, beside the largest picture that's allowed."""
import os, resource
from helpers import (
    kiosk, largest_png, next_turns, on_screen, played, png, put_pair, stderr, wait_for, write,
)


def times_passed_over():
    return stderr().count('"big": passed over')


write("sold-out.txt", "")
for name in ["a", "b"]:
    put_pair("slides", name, png(name))

with kiosk("100ms") as process:
    resource.prlimit(process.pid, resource.RLIMIT_FSIZE, (1 << 20, 1 << 20))
    wait_for(on_screen)
    put_pair("slides", "big", largest_png())
    wait_for(times_passed_over)
    assert sorted(turn["name"] for turn in next_turns(10)) == ["a"] * 5 + ["b"] * 5
    assert times_passed_over() == 1 and len(os.listdir("state/pictures")) == 2
    assert {turn["name"] for turn in played()} == {"a", "b"}

    write("slides/big.png", png("small"))
    wait_for(lambda: any(turn["name"] == "big" and turn["slide"] == 3 for turn in played()))
