#!/usr/bin/env python3
"""Plays head office, the kitchen and the player at once, with real files, links and signals."""
import collections, hashlib, os, pathlib, shutil, signal, threading, time
from helpers import (
    assert_adds_up, kiosk, next_turns, on_screen, played, png, put_pair, showing, stderr, wait_for,
    write,
)

player_faults = []


def player():
    while True:
        now = showing()
        try:
            if now:
                picture = pathlib.Path("state", now["picture"])
                assert hashlib.sha256(picture.read_bytes()).hexdigest() == picture.stem
        except Exception as fault:
            if showing() == now:
                player_faults.append(fault)
        time.sleep(0.005)


def fill(folder, prefix):
    put_pair(folder, f"{prefix}burger", png("burger"), 3, ["Burger"])
    put_pair(folder, f"{prefix}soup", png("soup"), 1, ["Soup"])


def counts(turns):
    return collections.Counter(turn["slide"] for turn in turns)


def expect_fair(prefix):
    wait_for(lambda: on_screen() == f"{prefix}soup")
    assert counts(next_turns(8)) == {1: 6, 2: 2}


threading.Thread(target=player, daemon=True).start()

# Neither the folder nor the list is there at first.
with kiosk("100ms") as process:
    wait_for(lambda: "can't read the slides" in stderr())
    write("sold-out.txt", "")
    fill("slides", "")
    wait_for(on_screen)
    expect_fair("")

    # The folder is replaced by a rename, by a fresh copy, and by a link that's then repointed.
    fill("next", "a-")
    os.rename("slides", "old")
    os.rename("next", "slides")
    expect_fair("a-")
    shutil.rmtree("slides")
    fill("slides", "b-")
    expect_fair("b-")
    shutil.rmtree("slides")
    for prefix in ["c-", "d-"]:
        fill(f"release-{prefix}", prefix)
        os.symlink(f"release-{prefix}", "link")
        os.rename("link", "slides")
        expect_fair(prefix)

    # Neither a file that's still open nor a named pipe is read.
    os.mkfifo("slides/pipe.png")
    write("slides/pipe.json", '{"share": 1, "dishes": []}')
    with open("slides/pie.png", "wb", buffering=0) as upload:
        upload.write(png("pie"))
        write("slides/pie.json", '{"share": 1, "dishes": []}')
        assert counts(next_turns(32)) == {1: 24, 2: 8}
    wait_for(lambda: on_screen() == "pie")

    # A list that's emptied to be rewritten brings nothing back until it's closed.
    write("sold-out.txt", "burger\n")
    assert 1 not in counts(next_turns(5))
    with open("sold-out.txt", "w"):
        assert 1 not in counts(next_turns(30))
    wait_for(lambda: on_screen() == "d-burger")

    # Nor does one that's reached through a link.
    write("kitchen/list.txt", "burger\n")
    os.symlink("kitchen/list.txt", "link")
    os.rename("link", "sold-out.txt")
    assert 1 not in counts(next_turns(5))
    with open("kitchen/list.txt", "w"):
        assert 1 not in counts(next_turns(40))
    wait_for(lambda: on_screen() == "d-burger")

# That run was killed. In this one, only a sold-out dish or a signal can end a turn.
with kiosk("1h") as process:
    killed = showing()
    wait_for(lambda: showing() not in (killed, None))
    write("list.new", "Burger\nSoup\n")
    os.rename("list.new", "sold-out.txt")
    wait_for(lambda: on_screen() == "pie")
    process.terminate()
    assert process.wait(30) == -signal.SIGTERM and showing() is None

assert not player_faults, player_faults
assert_adds_up(played())
endings = [turn["ending"] for turn in played()]
assert endings.count("interrupted") == 1 and endings[-1] == "stopped"
