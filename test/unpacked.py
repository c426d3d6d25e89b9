#!/usr/bin/env python3
"""Empties the folder and unpacks a new release in it, so that the disk uses its inodes again."""
import os, pathlib
from helpers import kiosk, next_turns, on_screen, png, wait_for, write


def unpack(pictures):
    """The notes are all alike, and have the archive's date."""
    folder = pathlib.Path("slides")
    freed = [note.stat().st_ino for note in sorted(folder.glob("*.json"))]
    for path in folder.glob("*"):
        path.unlink()

    # The notes get the old notes' inodes in order, if the disk hands those out again.
    files = [folder / f".{number}" for number in range(2000)]
    for file in files:
        write(file, '{"share": 1, "dishes": []}')
        os.utime(file, (1e9, 1e9))
    files.sort(key=lambda file: (freed + [file.stat().st_ino]).index(file.stat().st_ino))
    for name, picture in pictures.items():
        files.pop(0).rename(folder / f"{name}.json")
        write(folder / f"{name}.png", png(picture))
    for file in files:
        file.unlink()


def numbers_once_shown(name):
    wait_for(lambda: on_screen() == name)
    return {turn["name"]: turn["slide"] for turn in next_turns(6)}


write("sold-out.txt", "")
unpack({"a": "apple", "b": "bun", "c": "cake"})
with kiosk("100ms"):
    assert numbers_once_shown("a") == {"a": 1, "b": 2, "c": 3}
    unpack({"b": "new bun", "c": "cake", "d": "dumpling"})
    numbers = numbers_once_shown("d")
    assert numbers == {"b": 2, "c": 3, "d": 4}, numbers

    # A note that really has been renamed is still known.
    os.rename("slides/b.json", "slides/z.json")
    os.remove("slides/b.png")
    write("slides/z.png", png("newer bun"))
    assert numbers_once_shown("z") == {"z": 2, "c": 3, "d": 4}
