#!/usr/bin/env python3
"""Plans a fortnight for 200 targets with nine filters each and ten years of logs, in $PROGRAM.

Then it logs exposures and clouds on a night that already has 110 logs, and plans again with
slow gear and with one-second exposures, and puts two nights back. It undoes the loss of a
target's logs, and weighs a changed file. Last, it puts back thousands of exposures that were missed.
"""
import collections
import datetime
import fcntl
import json
import os
import pty
import select
import struct
import subprocess
import termios
import time

FILTERS = "luminance red green blue color oxygen dual_band hydrogen sulfur".split()
TARGETS = 200

targets = [
    {
        "id": number,
        "name": f"Target {number}",
        "coordinates": {"right_ascension": number * 7.3 % 24, "declination": number * 37 % 150 - 60},
        "goals": [{"filter": name, "wanted": 50 * 3600, "exposure": 120} for name in FILTERS],
    }
    for number in range(1, TARGETS + 1)
]

logged = []
today = datetime.datetime.now(datetime.timezone.utc).replace(hour=0, minute=0, second=0, microsecond=0)
for count in range(3 * 3650):
    day = today - datetime.timedelta(days=3 + count // 3)
    start = int(day.timestamp()) + (22 + count % 3) * 3600
    row = {"target": 1 + count % TARGETS, "filter": FILTERS[count % len(FILTERS)]}
    logged.append({
        "cell": {"row": row, "night": day.date().isoformat()},
        "status": "spoiled" if count % 10 == 0 else "good",
        "exposure": 120,
        "span": {"start": start, "end": start + 3600},
    })

# Last night was a marathon.
marathon = []
day = (datetime.datetime.now(datetime.timezone.utc) - datetime.timedelta(hours=36)).replace(
    hour=0, minute=0, second=0, microsecond=0
)
for count in range(110):
    start = int(day.timestamp()) + 21 * 3600 + count * 180
    marathon.append({
        "cell": {"row": {"target": 1 + count, "filter": "sulfur"}, "night": day.date().isoformat()},
        "status": "good",
        "exposure": 60,
        "span": {"start": start, "end": start + 120},
    })

with open("plan.json", "w") as file:
    json.dump({
        "site": {"place": {"latitude": 30, "longitude": 0}},
        "obstacles": [{"name": "Tree", "from": at, "to": at + 9, "height": 15 + at % 40} for at in range(0, 360, 10)],
        "targets": targets,
        "schedule": {"bookings": logged + marathon},
    }, file)


def start(path):
    keyboard, terminal = pty.openpty()
    fcntl.ioctl(terminal, termios.TIOCSWINSZ, struct.pack("4H", 50, 160, 0, 0))
    program = subprocess.Popen([os.environ["PROGRAM"], path], stdin=terminal, stdout=terminal)
    os.close(terminal)
    return keyboard, program


def finish():
    os.write(keyboard, b"q")
    try:
        while os.read(keyboard, 65536):
            pass
    except OSError:
        pass  # On Linux, this is how a read says that the program has closed the terminal.
    assert program.wait(60) == 0


def press(name, keys, expected):
    began, screen = time.monotonic(), b""
    os.write(keyboard, keys)
    while expected not in screen:
        assert time.monotonic() - began < 60, f"{name} didn't show {expected}"
        assert select.select([keyboard], [], [], 60)[0], f"{name} didn't show {expected}"
        screen += os.read(keyboard, 65536)
    print(f"{name}: {time.monotonic() - began:.2f} s")


def enter_gear(name, keys, expected):
    press("opening the gear form", b".g", b"Pause")
    press(name, keys, expected)


keyboard, program = start("plan.json")
try:
    press("starting", b"", b"quit")
    press("moving down", b"\x1b[B", "›".encode())
    press("moving to another target", b"\x1b[6~", "›".encode())
    press("planning", b"P", b"Suggested")
    press("opening a form", b"c", b"dusk")
    press("logging clouds", b"\r\r", b"dropped")
    press("refusing a log on the marathon's night", b"\x1b[D\r99999\r\r1\r", b"Only")
    press("correcting it", b"\x150\r\r\r", b"Logged")
    press("logging its clouds", b"c\r1\r", b"dropped")
    with open("plan.json") as file:
        gearless = json.load(file)["schedule"]["bookings"]

    enter_gear("entering gear", b"20\r60\r300\r600\r", b"lost")
    press("planning with it", b"P", b"Suggested")
    enter_gear("entering quicker gear", b"1\r1\r1\r1\r", b"Your")
    press("opening the form for a target", b"n", b"Orion")
    press("adding one-second exposures", b"P\r1\r89.9\rHa\r999\r1\r", b"Press")
    press("clearing a night", b"\x1b[Cx", b"Removed")
    press("assigning a night of them", b" ", b"has")
    enter_gear("entering slower gear", b"2\r60\r300\r600\r", b"lost")
    press("opening the form to put their night back", b"\x1b[Cl", b"Minutes")
    press("putting it back", b"45\r", b"lost")
    press("opening the form for the next night", b"\x1b[Cl", b"Minutes")
    press("putting it back as far as it goes", b"720\r", b"lost")
    press("selecting a target with logs", b"\x1b[5~d", b"Delete")
    press("deleting it", b"y", b"deleted")
    press("undoing that", b"u", b"Undone")
    with open("plan.json", "a") as file:
        file.write("\n")

    press("weighing a changed file", b"dy", b"Overwriting")
    press("reading it", b"read\r", b"file.")
    finish()
finally:
    program.kill()

with open("plan.json") as file:
    geared = json.load(file)["schedule"]["bookings"]


def exposure_seconds(booking):
    pause, span = booking.get("pause", 0), booking["span"]
    return (span["end"] - span["start"] + pause) // (booking["exposure"] + pause) * booking["exposure"]


for bookings in gearless, geared:
    moved = [each for each in bookings if each["cell"]["night"] == marathon[0]["cell"]["night"]]
    assert [each for each in bookings if each["status"] in ("good", "spoiled") and each not in moved] == logged
    taken = collections.Counter()
    for each in moved:
        taken[each["cell"]["row"]["target"]] += each["span"]["end"] - each["span"]["start"]
    assert taken == {1 + count: 120 for count in range(110)}, taken
    spans = sorted((each["span"]["start"], each["span"]["end"]) for each in bookings)
    assert all(before[1] <= after[0] for before, after in zip(spans, spans[1:]))

    # With so many targets, most of the dark time of the clear nights is used.
    suggested = sum(exposure_seconds(each) for each in bookings if each["status"] == "suggested")
    assert suggested > (13 if bookings is gearless else 9) * 5 * 3600, suggested

assert not any(each["status"] == "assigned" for each in gearless)
assert sum(exposure_seconds(each) for each in geared if each["exposure"] == 1) > 3600
planned = sorted((each for each in geared if each["span"]["start"] > time.time()), key=lambda each: each["span"]["start"])
for before, after in zip(planned, planned[1:]):
    a, b = before["cell"]["row"], after["cell"]["row"]
    gap = 300 if a["target"] != b["target"] else 60 if a["filter"] != b["filter"] else 2
    assert after["span"]["start"] - before["span"]["end"] >= gap and after["pause"] >= 2, (before, after)

# It's 2 in the morning at this site, and each exposure since 10 is a booking of its own.
now = int(time.time())
longitude = ((2 * 3600 - now) / 240 + 180) % 360 - 180
night = datetime.datetime.fromtimestamp(now + longitude * 240 - 12 * 3600, datetime.timezone.utc).date()
cell = {"row": {"target": 1, "filter": "hydrogen"}, "night": night.isoformat()}
with open("dew.json", "w") as file:
    json.dump({
        "site": {"place": {"latitude": 10, "longitude": longitude}},
        "gear": {"pause": 2},
        "targets": [{
            "id": 1,
            "name": "Pole",
            "coordinates": {"right_ascension": 1, "declination": 89.9},
            "goals": [{"filter": "hydrogen", "wanted": 3600, "exposure": 1}],
        }],
        "schedule": {"bookings": [
            {"cell": cell, "status": "assigned", "exposure": 1, "pause": 2, "span": {"start": at, "end": at + 1}}
            for at in range(now - 4 * 3600, now, 3)
        ]},
    }, file)

keyboard, program = start("dew.json")
try:
    press("starting after dew", b"", b"quit")
    press("logging 10 of 4,800", b"\x1b[B\r10\r\r\r", b"4790")
    press("putting back what was missed", b"l120\r", b"minutes.")
    finish()
finally:
    program.kill()

with open("dew.json") as file:
    made_up = [each for each in json.load(file)["schedule"]["bookings"] if each["status"] == "assigned"]

# Those of the last two hours are left, less any that would have ended while this ran.
starts = sorted(each["span"]["start"] for each in made_up)
assert starts == list(range(starts[0], now + 2 * 3600, 3)) and now <= starts[0] <= time.time() + 3
