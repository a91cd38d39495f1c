#!/usr/bin/env python3
# Broadcasts all 800 pages, with ten editions each, to a crowd of viewers. It checks the rules
# against nothing but the script and what the built program prints.
import os
import random
import re
import subprocess

PAGES = range(100, 900)
EDITIONS = 10
VIEWERS = 100
PRESSES = 100
random.seed(1)


def row_text(page, edition, row):
    return f"page {page} edition {edition} row {row}"


def run(*options):
    command = [os.environ["PROGRAM"], "station.txt", *options]
    return subprocess.run(command, check=True, capture_output=True, encoding="utf-8").stdout


def hundredths(seconds):
    return int(seconds.rstrip("s").replace(".", ""))


dials = {}  # For each viewer and time, the number that was typed, if one was.
with open("station.txt", "w") as script:
    for page in PAGES:
        for edition in range(EDITIONS):
            if edition == 0:
                print(f"page {page} popularity {10**6 // (page - 99) ** 3}", file=script)
            else:
                print(f"page {page} at {edition * 3000 + page}", file=script)
            print("links", *random.sample(PAGES, 4), file=script)
            for row in range(1, 24):
                print("|{cyan}" + row_text(page, edition, row), file=script)

    for viewer in range(VIEWERS):
        print(f"viewer {viewer}", file=script)
        time = 0
        for _ in range(PRESSES):
            time += random.randrange(1, 60_000)
            key = random.choice([random.choice(PAGES), "red", "green", "blue", "up"])
            dials[str(viewer), time] = key if key in PAGES else None
            print(f"{time // 100}.{time % 100:02} {key}", file=script)

_, order, table = run("--show", "schedule").split("\n\n")
assert set(map(int, order.split())) == set(PAGES), "a page is missing from the loop"
limits = {int(row[0]): hundredths(row[3]) for row in map(str.split, table.splitlines()[1:])}

lines = iter(run("--plain").splitlines())
screens = 0
for line in lines:
    if line.startswith("== "):
        viewer, reading = line.split()[1], None
    caption = re.match(r"(\S+)  (\d+) (arrived after|was ready|changed to edition) ?(\S+)", line)
    if not caption:
        continue

    time, page, how = hundredths(caption[1]), int(caption[2]), caption[3]
    header, *rows = [next(lines).strip("| ") for _ in range(24)]
    edition = int(rows[0].split()[3])
    assert header.startswith(f"P{page} "), line
    assert rows == [row_text(page, edition, row) for row in range(1, 24)], line
    if how == "changed to edition":
        assert page == reading[0] and edition > reading[1], line
        assert int(caption[4]) == edition + 1, line
    else:
        wait = hundredths(caption[4]) if how == "arrived after" else 0
        assert wait <= limits[page], line
        assert dials[viewer, time - wait] in (page, None), line
    reading = (page, edition)
    screens += 1

assert screens > VIEWERS * PRESSES // 2, f"only {screens} screens were shown"
