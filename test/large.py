#!/usr/bin/env python3
"""Plans a fortnight for 200 targets with nine filters each and ten years of logs, in $PROGRAM.

Then it logs exposures and clouds on a night that already has 110 logs, and plans again with
slow gear and with one-second exposures, and puts two nights back.
"""
import collections
import datetime
import fcntl
import json
import os
import pty
import select
import struct
import subprocess
import termios
import time

FILTERS = "luminance red green blue color oxygen dual_band hydrogen sulfur".split()
TARGETS = 200

targets = [
    {
        "id": number,
        "name": f"Target {number}",
        "coordinates": {"right_ascension": number * 7.3 % 24, "declination": number * 37 % 150 - 60},
        "goals": [{"filter": name, "wanted": 50 * 3600, "exposure": 120} for name in FILTERS],
    }
    for number in range(1, TARGETS + 1)
]

logged = []
today = datetime.datetime.now(datetime.timezone.utc).replace(hour=0, minute=0, second=0, microsecond=0)
for count in range(3 * 3650):
    day = today - datetime.timedelta(days=3 + count // 3)
    start = int(day.timestamp()) + (22 + count % 3) * 3600
    row = {"target": 1 + count % TARGETS, "filter": FILTERS[count % len(FILTERS)]}
    logged.append({
        "cell": {"row": row, "night": day.date().isoformat()},
        "status": "spoiled" if count % 10 == 0 else "good",
        "exposure": 120,
        "span": {"start": start, "end": start + 3600},
    })

# Last night was a marathon.
marathon = []
day = (datetime.datetime.now(datetime.timezone.utc) - datetime.timedelta(hours=36)).replace(
    hour=0, minute=0, second=0, microsecond=0
)
for count in range(110):
    start = int(day.timestamp()) + 21 * 3600 + count * 180
    marathon.append({
        "cell": {"row": {"target": 1 + count, "filter": "sulfur"}, "night": day.date().isoformat()},
        "status": "good",
        "exposure": 60,
        "span": {"start": start, "end": start + 120},
    })

with open("plan.json", "w") as file:
    json.dump({
        "site": {"place": {"latitude": 30, "longitude": 0}},
        "obstacles": [{"name": "Tree", "from": at, "to": at + 9, "height": 15 + at % 40} for at in range(0, 360, 10)],
        "targets": targets,
        "schedule": {"bookings": logged + marathon},
    }, file)

keyboard, terminal = pty.openpty()
fcntl.ioctl(terminal, termios.TIOCSWINSZ, struct.pack("4H", 50, 160, 0, 0))
program = subprocess.Popen([os.environ["PROGRAM"], "plan.json"], stdin=terminal, stdout=terminal)
os.close(terminal)


def press(name, keys, expected):
    began, screen = time.monotonic(), b""
    os.write(keyboard, keys)
    while expected not in screen:
        assert time.monotonic() - began < 60, f"{name} didn't show {expected}"
        assert select.select([keyboard], [], [], 60)[0], f"{name} didn't show {expected}"
        screen += os.read(keyboard, 65536)
    print(f"{name}: {time.monotonic() - began:.2f} s")


def enter_gear(name, keys, expected):
    press("opening the gear form", b".g", b"Pause")
    press(name, keys, expected)


try:
    press("starting", b"", b"quit")
    press("moving down", b"\x1b[B", "›".encode())
    press("moving to another target", b"\x1b[6~", "›".encode())
    press("planning", b"P", b"Suggested")
    press("opening a form", b"c", b"dusk")
    press("logging clouds", b"\r\r", b"dropped")
    press("refusing a log on the marathon's night", b"\x1b[D\r99999\r\r1\r", b"Only")
    press("correcting it", b"\x150\r\r\r", b"Logged")
    press("logging its clouds", b"c\r1\r", b"dropped")
    with open("plan.json") as file:
        gearless = json.load(file)["schedule"]["bookings"]

    enter_gear("entering gear", b"20\r60\r300\r600\r", b"lost")
    press("planning with it", b"P", b"Suggested")
    enter_gear("entering quicker gear", b"1\r1\r1\r1\r", b"Your")
    press("opening the form for a target", b"n", b"Orion")
    press("adding one-second exposures", b"P\r1\r89.9\rHa\r999\r1\r", b"Press")
    press("clearing a night", b"\x1b[Cx", b"Removed")
    press("assigning a night of them", b" ", b"has")
    enter_gear("entering slower gear", b"2\r60\r300\r600\r", b"lost")
    press("opening the form to put their night back", b"\x1b[Cl", b"Minutes")
    press("putting it back", b"45\r", b"lost")
    press("opening the form for the next night", b"\x1b[Cl", b"Minutes")
    press("putting it back as far as it goes", b"720\r", b"lost")
    os.write(keyboard, b"q")
    try:
        while os.read(keyboard, 65536):
            pass
    except OSError:
        pass  # On Linux, this is how a read says that the program has closed the terminal.
    assert program.wait(60) == 0
finally:
    program.kill()

with open("plan.json") as file:
    geared = json.load(file)["schedule"]["bookings"]


def exposure_seconds(booking):
    pause, span = booking.get("pause", 0), booking["span"]
    return (span["end"] - span["start"] + pause) // (booking["exposure"] + pause) * booking["exposure"]


for bookings in gearless, geared:
    moved = [each for each in bookings if each["cell"]["night"] == marathon[0]["cell"]["night"]]
    assert [each for each in bookings if each["status"] in ("good", "spoiled") and each not in moved] == logged
    taken = collections.Counter()
    for each in moved:
        taken[each["cell"]["row"]["target"]] += each["span"]["end"] - each["span"]["start"]
    assert taken == {1 + count: 120 for count in range(110)}, taken
    spans = sorted((each["span"]["start"], each["span"]["end"]) for each in bookings)
    assert all(before[1] <= after[0] for before, after in zip(spans, spans[1:]))

    # With so many targets, most of the dark time of the clear nights is used.
    suggested = sum(exposure_seconds(each) for each in bookings if each["status"] == "suggested")
    assert suggested > (13 if bookings is gearless else 9) * 5 * 3600, suggested

assert not any(each["status"] == "assigned" for each in gearless)
assert sum(exposure_seconds(each) for each in geared if each["exposure"] == 1) > 3600
planned = sorted((each for each in geared if each["span"]["start"] > time.time()), key=lambda each: each["span"]["start"])
for before, after in zip(planned, planned[1:]):
    a, b = before["cell"]["row"], after["cell"]["row"]
    gap = 300 if a["target"] != b["target"] else 60 if a["filter"] != b["filter"] else 2
    assert after["span"]["start"] - before["span"]["end"] >= gap and after["pause"] >= 2, (before, after)
