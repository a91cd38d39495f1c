#!/usr/bin/env python3
# Broadcasts all 800 pages, with ten editions each, to a crowd of viewers. It checks the rules
# against nothing but the script and what the built program prints.
import bisect
import os
import random
import re
import subprocess

PAGES = range(100, 900)
EDITIONS = 10
VIEWERS = 100
PRESSES = 100
COLORS = ["red", "green", "yellow", "blue"]
ROWS_PER_FRAME = 4
random.seed(1)


def row_text(page, edition, row):
    return f"page {page} edition {edition} row {row}"


def published(page, edition):
    return edition * 3000 + page if edition else 0


def run(*options):
    command = [os.environ["PROGRAM"], "station.txt", *options]
    return subprocess.run(command, check=True, capture_output=True, encoding="utf-8").stdout


def hundredths(seconds):
    return int(seconds.rstrip("s").replace(".", ""))


keys = {}  # For each viewer and time, the number that was typed or the link that was pressed.
links = {}  # For each page and edition, where each key leads.
with open("station.txt", "w") as script:
    for page in PAGES:
        for edition in range(EDITIONS):
            if edition == 0:
                print(f"page {page} popularity {10**6 // (page - 99) ** 3}", file=script)
            else:
                print(f"page {page} at {published(page, edition)}", file=script)
            targets = random.sample(PAGES, 4)
            print("links", *targets, file=script)
            up, down = PAGES[(page - 99) % 800], PAGES[page - 101]
            links[page, edition] = dict(zip(COLORS, targets), up=up, down=down)
            for row in range(1, 24):
                print("|{cyan}" + row_text(page, edition, row), file=script)

    for viewer in range(VIEWERS):
        print(f"viewer {viewer}", file=script)
        time = 0
        for _ in range(PRESSES):
            time += random.randrange(1, 60_000)
            key = random.choice([*random.sample(PAGES, 2), *COLORS, "up", "down"])
            keys[str(viewer), time] = key
            print(f"{time // 100}.{time % 100:02} {key}", file=script)

_, order, table = run("--show", "schedule").split("\n\n")
order = [int(page) for page in order.split()]
assert set(order) == set(PAGES), "a page is missing from the loop"
limits = {int(row[0]): hundredths(row[3]) for row in map(str.split, table.splitlines()[1:])}


# Times are in hundredths of a second. Each page has the start and the end of each of its turns,
# until two loops after the last press or edition.
turns = {page: [] for page in PAGES}
last_change = max(100 * published(899, EDITIONS - 1), *(time for _, time in keys))
for turn in range(last_change // 25 + 2 * len(order)):
    start, end = (4 * ((25 * turn + row) // ROWS_PER_FRAME) for row in (0, 24))
    turns[order[turn % len(order)]].append((start, end))


def next_turn(page, time):
    return turns[page][bisect.bisect_left(turns[page], (time, 0))]


def asked_for(viewer, time, seen):
    key = keys[viewer, time]
    if key in PAGES:
        return key
    reading = next(stamp for shown, stamp in reversed(seen) if shown < time)
    return links[reading][key]


lines = iter(run("--plain").splitlines())
screens = {}  # For each viewer, the time, page and edition of each screen.
for line in lines:
    if line.startswith("== "):
        viewer = line.split()[1]
        seen = screens[viewer] = []
    caption = re.match(r"(\S+)  (\d+) (arrived after|was ready|changed to edition) ?(\S+)", line)
    if not caption:
        continue

    time, page, how = hundredths(caption[1]), int(caption[2]), caption[3]
    header, *rows = [next(lines).strip("| ") for _ in range(24)]
    edition = int(rows[0].split()[3])
    assert header.startswith(f"P{page} "), line
    assert rows == [row_text(page, edition, row) for row in range(1, 24)], line
    if how == "changed to edition":
        _, reading = seen[-1]
        assert page == reading[0] and edition > reading[1], line
        assert int(caption[4]) == edition + 1, line
    else:
        wait = hundredths(caption[4]) if how == "arrived after" else 0
        assert wait <= limits[page], line
        assert page == asked_for(viewer, time - wait, seen), line
        assert time <= next_turn(page, time - wait)[1], line

    # A page that wasn't ready comes with the last row of a turn, in the edition of its start.
    if how != "was ready":
        start, end = next_turn(page, time - 24)
        assert end == time, line
        assert edition == max(e for e in range(EDITIONS) if 100 * published(page, e) <= start), line
    seen.append((time, (page, edition)))

for viewer, seen in screens.items():
    last_press = max(time for who, time in keys if who == viewer)
    assert seen[-1][1] == (asked_for(viewer, last_press, seen), EDITIONS - 1), viewer

count = sum(map(len, screens.values()))
assert len(screens) == VIEWERS and count > VIEWERS * PRESSES // 2, f"only {count} screens were shown"
