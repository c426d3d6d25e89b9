#!/usr/bin/env python3
"""Adds today's deal while a kiosk with 100 large pictures is off, and starts it again."""
import datetime
from helpers import kiosk, next_turns, on_screen, played, png, put_pair, wait_for, write

write("sold-out.txt", "")
put_pair("slides", "burger", png("burger"), id="b")
for number in range(100):
    put_pair("slides", f"c{number}", png(str(number), 5 << 20), hours=[])

with kiosk("100ms") as process:
    assert next_turns(1)[0]["name"] == "burger"
    process.terminate()
    process.wait(30)

turns_before = len(played())
put_pair("slides", "deal", png("deal"), id="b", first_day=str(datetime.date.today()))
with kiosk("100ms"):
    wait_for(lambda: on_screen() == "deal")
    next_turns(1)
assert {(turn["name"], turn["slide"]) for turn in played()[turns_before:]} == {("deal", 1)}
