#!/usr/bin/env python3
# Compares what the built program prints with a plain model of the broadcast and the receiver, which
# goes through every turn. The model has rotation, editions, waits, catching ahead, holds and
# reveals, and takes only the loop's order from the program.
#
# It tries many small stations, and then 800 rotating pages for 100 viewers at the end of the week.
# Times are in hundredths of a second.
import math
import os
import random
import subprocess
from collections import namedtuple

WEEK = 60_480_000
COLORS = ["red", "green", "yellow", "blue"]
LINKS = [*COLORS, "up", "down"]
REVEALS = [None, None, None, None, 100, 101, 104, 200, 251, 400, 1000, 6000]
random.seed(1)

Page = namedtuple("Page", "popularity every editions")
Edition = namedtuple("Edition", "time subpages links reveal")
Stamp = namedtuple("Stamp", "page edition subpage subpages")  # These count from 1.


def seconds(time):
    return f"{time // 100}.{time % 100:02}"


def write_script(pages, viewers):
    lines = []
    for number, page in pages.items():
        for count, edition in enumerate(page.editions, 1):
            first = f"popularity {page.popularity} every {seconds(page.every)}"
            later = f"at {seconds(edition.time)}"
            lines.append(f"page {number} {first if count == 1 else later}")
            for subpage in range(1, edition.subpages + 1):
                lines += ["next"] * (subpage > 1) + [f"|{number} {count} {subpage}"] * 2
                lines.append("|{conceal}answer")
            lines.append("links " + " ".join(map(str, edition.links)))
            if edition.reveal:
                lines.append(f"reveal {seconds(edition.reveal)}")
    for presses in viewers:
        lines += ["viewer V", *(f"{seconds(time)} {key}" for time, key in presses)]
    return "\n".join(lines)


def broadcast(pages, order, rows, since):
    """Yields the start, the end and the stamp of each turn, from this time on."""
    state = {number: [0, 0, 0, 0] for number in pages}
    turn = 0
    while True:
        for number in order:
            _, every, editions = pages[number]
            edition, subpage, subpages, began = state[number]
            start = 25 * turn // rows * 4
            while edition < len(editions) and editions[edition].time <= start:
                edition += 1
            if editions[edition - 1].subpages != subpages:
                subpage, subpages, began = 1, editions[edition - 1].subpages, start
            elif start >= began + every:
                subpage, began = subpage % subpages + 1, start
            state[number] = edition, subpage, subpages, began
            if start >= since:
                yield start, (25 * turn + 24) // rows * 4, Stamp(number, edition, subpage, subpages)
            turn += 1


class Viewer:
    """A viewer and their receiver, for a magazine whose pages run on from 100 with no gaps."""

    def __init__(self, pages, presses):
        self.pages, self.presses = pages, list(presses)
        self.slots = [None] * 4
        self.shown = self.incoming = self.dialed = self.wait = self.last_link = None
        self.holding = self.revealed = False
        self.seen, self.lines = set(), []
        self.now, self.due = 0, None

    def screen(self):
        return None if self.shown is None else self.slots[self.shown]

    def showing(self, page):
        return self.screen() and self.screen().page == page

    def slot_with(self, page):
        pages = [stamp and stamp.page for stamp in self.slots]
        return pages.index(page) if page in pages else None

    def link(self, key):
        page, edition, _, _ = self.screen()
        if key in COLORS:
            return self.pages[page].editions[edition - 1].links[COLORS.index(key)]
        return 100 + (page - 100 + (1 if key == "up" else -1)) % len(self.pages)

    def tell(self, time, caption, has_screen=False, has_subpage=False):
        stamp = self.screen()
        if has_subpage and stamp.subpages > 1:
            caption += f" (subpage {stamp.subpage} of {stamp.subpages})"
        self.lines.append(f"{seconds(time)}s  {caption}")
        if has_screen:
            self.lines += [f"{stamp.page} {stamp.edition} {stamp.subpage}"] * 2
            self.lines += ["answer"] * self.revealed

    def start_count(self, time):
        page, edition, _, _ = self.screen()
        delay = self.pages[page].editions[edition - 1].reveal
        self.due = delay and time + delay

    def run_until(self, time):
        """Plays the presses and any reveal, up to and including this instant."""
        while True:
            press = self.presses[0][0] if self.presses else math.inf
            reveal = max(self.due, self.now) if self.due and not self.holding else math.inf
            if min(press, reveal) > time:
                return
            self.now = min(press, reveal)
            if press <= reveal:
                self.press(*self.presses.pop(0))
                self.seen = {self.screen()}
            else:
                self.due, self.revealed = None, True
                self.tell(reveal, f"{self.screen().page} revealed itself", True)

    def press(self, time, key):
        if key == "reveal":
            self.revealed, self.due = not self.revealed, None
            if self.screen():
                self.tell(time, "revealed" if self.revealed else "concealed", True)
        elif key == "hold" and self.screen():
            self.holding = not self.holding
            self.tell(time, f"{self.screen().page} {'held' if self.holding else 'released'}")
            if self.incoming and self.showing(self.incoming[1].page):
                self.incoming = None
        elif key == "hold":
            self.tell(time, "nothing to hold")
        elif key in LINKS and not self.screen():
            self.tell(time, f"{key} leads nowhere")
        elif key in LINKS:
            self.last_link = key
            self.dial(time, self.link(key))
        else:
            self.dial(time, key)

    def dial(self, time, page):
        self.holding, self.dialed = False, page
        if self.wait and self.wait[0] == page:
            return
        if self.wait:
            self.tell(time, f"gave up on {self.wait[0]} after {seconds(time - self.wait[1])}s")
            self.wait = None
        if self.slot_with(page) is not None:
            self.shown, self.revealed = self.slot_with(page), False
            self.start_count(time)
            self.tell(time, f"{page} was ready, with no wait", True, True)
        elif page in self.pages:
            self.wait = page, time
        else:
            self.tell(time, f"{page} isn't in the magazine")

    def wishes(self):
        keys = [key for key in [self.last_link, *LINKS] if key and self.screen()]
        pages = dict.fromkeys([self.dialed, *map(self.link, keys)])
        return [page for page in pages if not self.showing(page)][:3]

    def has_stopped(self):
        stamp = self.screen()
        subpages = range(1, stamp.subpages + 1)
        return not self.presses and all(stamp._replace(subpage=n) in self.seen for n in subpages)

    def hear_header(self, stamp):
        if self.dialed is None or stamp in self.slots:
            return
        if self.showing(stamp.page):
            if self.holding or (stamp.edition == self.screen().edition and self.has_stopped()):
                return
        wishes = self.wishes()
        if self.slot_with(stamp.page) is None and stamp.page not in wishes:
            return

        def worth(slot):
            page = self.slots[slot] and self.slots[slot].page
            ranked = [None, stamp.page, "unwanted", *reversed(wishes)]
            return ranked.index(page if page in ranked else "unwanted")

        slot = min((slot for slot in range(4) if slot != self.shown), key=worth)
        self.slots[slot], self.incoming = None, (slot, stamp)

    def hear_last_row(self, time):
        (slot, stamp), self.incoming = self.incoming, None
        before = self.screen()
        is_shown = stamp.page == self.dialed or self.showing(stamp.page)
        self.slots = [None if other and other.page == stamp.page else other for other in self.slots]
        self.slots[slot] = stamp
        if not is_shown:
            return
        self.shown, self.revealed, self.holding = slot, False, False
        self.seen.add(stamp)
        self.start_count(time)
        if stamp.page != (before and before.page):
            waited = seconds(time - self.wait[1])
            self.tell(time, f"{stamp.page} arrived after {waited}s", True, True)
            self.wait = None
        elif stamp.edition != before.edition:
            self.tell(time, f"{stamp.page} changed to edition {stamp.edition}", True, True)
        else:
            caption = f"{stamp.page} turned to subpage {stamp.subpage} of {stamp.subpages}"
            self.tell(time, caption, True)

    def is_done(self):
        if self.presses or self.wait:
            return False
        stamp = self.screen()
        if not stamp or self.holding:
            return True
        is_latest = stamp.edition == len(self.pages[stamp.page].editions)
        return is_latest and self.has_stopped() and not self.due


def check(pages, viewers, rows, repeats):
    script = write_script(pages, viewers)

    def run(*options):
        command = [os.environ["PROGRAM"], "--rows", str(rows), "--repeats", str(repeats), *options]
        return subprocess.check_output(command, input=script, encoding="utf-8", timeout=60)

    order = [int(page) for page in run("--show", "schedule").split("\n\n")[1].split()]
    watching = models = [Viewer(pages, presses) for presses in viewers]
    first_press = min(presses[0][0] for presses in viewers)
    for start, end, stamp in broadcast(pages, order, rows, first_press):
        for model in watching:
            model.run_until(start)
            model.hear_header(stamp)
            model.run_until(end)
            if model.incoming:
                model.hear_last_row(end)
        watching = [model for model in watching if not model.is_done()]
        if not watching:
            break

    # This leaves out the headers, the blank rows and the summary.
    reports = run("--plain").split("\nviewer  ")[0].split("== V ==\n")[1:]
    assert len(reports) == len(models)
    for report, model in zip(reports, models):
        lines = [line.strip("| ") for line in report.splitlines() if not line.startswith("|P")]
        for got, expected in zip([*filter(None, lines), "the end"], [*model.lines, "the end"]):
            assert got == expected, f"expected {expected}, but got {got}, in:\n{script[:5000]}"


def random_page(numbers, times, subpages, every):
    editions = []
    for at in times:
        links, reveal = random.choices(numbers, k=4), random.choice(REVEALS)
        editions.append(Edition(at, random.choice(subpages), links, reveal))
    return Page(random.randrange(4), random.choice(every), editions)


def random_presses(numbers, start, gaps, count):
    presses, time = [], start
    for _ in range(count):
        time += random.choice(gaps)
        keys = [*random.choices(numbers, k=4), *LINKS, "reveal", "hold", "hold", "hold"]
        presses.append((time, random.choice(keys)))
    return presses


for _ in range(200):
    numbers = range(100, 102 + random.randrange(8))  # The last of these is missing.
    pages = {}
    for number in numbers[:-1]:
        times = [0, *sorted(random.sample(range(20, 6000, 20), random.randrange(8)))]
        pages[number] = random_page(numbers, times, [1, 2, 3, 3, 3], [100, 101, 200, 350, 800])
    gaps = [0, 1, 20, 50, 100, 100, 400, 1000]
    viewers = [random_presses(numbers, 0, gaps, random.randrange(1, 30)) for _ in range(5)]
    check(pages, viewers, rows=random.choice([1, 1, 2, 3, 5, 16]), repeats=random.randrange(10))

# Nearly every turn of the week carries a new subpage here, which is the most work there can be.
numbers = range(100, 900)
pages = {}
for number in numbers:
    times = [0, random.randrange(1, WEEK - 30_000), WEEK - random.randrange(30_000)]
    subpages = [99] if number == 100 else [2, 3, 3, 3, 7]
    pages[number] = random_page(numbers, times, subpages, every=[100, 800])
starts = [WEEK - 30_000 - random.randrange(10_000) for _ in range(100)]
viewers = [random_presses(numbers, start, [100, 1000, 3000], 10) for start in starts]
viewers[0].append((WEEK, 100))
check(pages, viewers, rows=16, repeats=0)
