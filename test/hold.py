#!/usr/bin/env python3
"""Holds turns over with real files and signals, and watches now.json as the player would."""
import datetime, pathlib, shutil, signal, time
from helpers import kiosk, on_screen, played, png, put_pair, showing, stderr, wait_for, write


def ahead(now):
    until = datetime.datetime.fromisoformat(now["until"].replace("Z", "+00:00"))
    return until.timestamp() - time.time()


def holds():
    return stderr().count("held over")


def is_up(turn):
    now = showing()
    assert now, "the screen is blank"
    if now["started"] != turn["started"]:
        return False
    assert now == {**turn, "until": now["until"]} and 0 < ahead(now) <= 10
    assert pathlib.Path("state", now["picture"]).exists()
    return True


write("sold-out.txt", "")
put_pair("slides", "a", png("a"))

with kiosk("500ms") as process:
    wait_for(on_screen)

    # Opening a file changes nothing in the folder, so it's found only as the slide is chosen.
    with open("slides/a.png", "r+b"):
        wait_for(lambda: holds() == 1)
        turn = showing()
    wait_for(lambda: not is_up(turn))

    # This hold outlasts the turn's first `until`.
    shutil.rmtree("slides")
    wait_for(lambda: holds() == 2)
    turn = showing()
    for number in range(12):
        put_pair("slides", f"b{number}", png(str(number)))
        time.sleep(0.5)
        assert is_up(turn)
    wait_for(lambda: not is_up(turn))
    held = [line for line in played() if line["ending"] == "held_over"]
    assert [line["name"] for line in held] == ["a", "a"] and held[1]["ms"] > 6000

    # A watcher that has been stopped past `until` leaves the picture down.
    shutil.rmtree("slides")
    wait_for(lambda: holds() == 3)
    time.sleep(1)
    process.send_signal(signal.SIGSTOP)
    wait_for(lambda: ahead(showing()) < 0)
    process.send_signal(signal.SIGCONT)
    wait_for(lambda: showing() is None, 20)
    assert played()[-1]["ending"] == "held_over" and holds() == 3
