#!/usr/bin/env python3
"""Renames the log as fast as it can while turns end, and then removes and empties it."""
import contextlib, json, os, pathlib, time
from helpers import assert_adds_up, kiosk, next_turns, png, put_pair, write

LOG = "state/played.jsonl"


def keep_doing(seconds, act):
    deadline = time.monotonic() + seconds
    while time.monotonic() < deadline:
        with contextlib.suppress(FileNotFoundError):
            act()


def rename():
    os.rename(LOG, f"old/{len(renamed)}")
    renamed.append(f"old/{len(renamed)}")


def rename_and_create():
    rename()
    open(LOG, "a").close()
    time.sleep(0.001)


write("sold-out.txt", "")
os.mkdir("old")
renamed = []
for name in ["a", "b"]:
    put_pair("slides", name, png(name))

with kiosk("100ms") as process:
    next_turns(1)
    for act in [rename, rename_and_create]:
        keep_doing(3, act)
    next_turns(1)
    process.terminate()
    process.wait(30)

lines = "".join(pathlib.Path(log).read_text() for log in [*renamed, LOG]).splitlines()
turns = [json.loads(line) for line in lines]
assert_adds_up(turns)
assert all(turn["ending"] != "interrupted" for turn in turns)

with kiosk("100ms") as process:
    next_turns(1)
    for act in [lambda: os.remove(LOG), lambda: os.truncate(LOG, 0)]:
        keep_doing(3, act)
    next_turns(1)
    assert process.poll() is None
