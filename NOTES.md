# Notes

## Rules that must always hold
1. Every page is sent at least once in each full loop, however unpopular.
2. I never see rows from two subpages or two editions together, or half a page.
3. Catching pages ahead never discards the one that I'm reading.
4. If I dial a page that's in the magazine, I get that page within one loop and one turn, and the wait that's printed is the wait that I had.
5. A page is never sent less often than a less popular one, and its repeats are spread around the loop.
6. Nobody cheats: only the set number of rows goes between two frames, and a receiver stores at most four pages, counting the one that's being assembled.
7. If I leave the digits alone for more than 3 seconds, and then type a page's number with no gap over 3 seconds, that's the page I dial, whatever I typed before.
8. A key dials only the page that it asks for, and nothing else dials.
9. Subpages go out in order, each for at least its time, and none is skipped, however unpopular or often updated the page, unless an edition changes their number.
10. While a page that I've never held keeps turning, I see each of its subpages in order.
11. While I hold a page, only my own keys, or a page that I dialed, change my screen.
12. An answer never appears by itself until that subpage of that edition has been on my screen for its full time.
13. A page that reveals itself never changes which pages, subpages and editions I get, or when I get them.
14. If I leave the colon off one line of pixels, directly under its `picture` line or another line of pixels, I'm told which line, unless that leaves it blank.
15. If `every` is at least 0.04 seconds longer than `reveal`, and I dial a page and press nothing more, each subpage that it turns to shows its answer before it turns again, unless a new edition comes first. The subpage that a page catches up to after a hold is the exception: it counts as joined part way, and may miss its answer.

## Other rules that a user would notice

**The broadcast**
- Where equally popular pages can't share the spare turns evenly, the lower numbers get the odd ones.
- Every page is on the air from the start, and its first turn carries subpage 1. A subpage's time runs from the start of its first turn.
- Whether a new edition has as many subpages is judged against the page's previous turn. So an edition that's replaced before it's ever sent has no effect on the rotation or its timing.
- Each time in the schedule is rounded up to whole frames.

**The receiver**
- A receiver is off until its first page is dialed, and only starts to catch a page at its header. Whichever subpage comes first ends the wait.
- A page that's already in the receiver is shown at once, even if a newer edition or another subpage hasn't come around yet. Its header has the time that it was sent.
- Pages that are no longer wanted stay in the receiver, and are kept up to date, until their room is needed.
- Each slot has one subpage. Another subpage or a new edition is put together in an empty slot, if there's one. In a full receiver, a page that isn't on the screen gives up its own, so dialing it during that turn means waiting for the rest of it. The page being read takes another slot, which can cost a page that was caught ahead.
- A page that isn't in the magazine is reported at once, and leaves the old page on the screen. A link may lead to one, and a receiver, which can't know, keeps room for it. So after a viewer dials one, only two pages are caught ahead until they dial again.
- After a viewer's last press, of any key, the page stops turning once every subpage of its edition has been on the screen since that press, counting the one that the press left there. A later edition, or a page that arrives, turns by the same rule.

**The keys**
- A leading 0 or 9 is ignored, and any key but a digit abandons a half-typed number, even `hold` with nothing to hold. Nothing else changes when such a number is forgotten.
- The color keys, up, down and `hold` act on the page on the screen, even while another is being waited for. Up and down skip numbers that have no page, and wrap around.
- Dialing the page on the screen conceals it again, and counts as a page that was ready.
- During a hold, the receiver catches no other subpage or edition of that page, and drops one that's half assembled. Other pages are still caught, and the `reveal` key works. Afterwards, the page's next turn is caught if it's a different subpage or edition.
- Only the `hold` key prints that a hold has ended. Dialing the same page or a missing one ends it too, but a key that leads nowhere doesn't.
- A page reveals itself even if nothing was concealed, and that leaves a half-typed number alone. An answer that a hold kept back appears at the instant that a key ends the hold, unless that instant's presses cancel the count, restart it or hold the page again.

**The report**
- Viewers are printed one after another, in the script's order. Each `viewer` line has its own receiver, even if the name is repeated.
- If the subpage and the edition change together, the caption is "changed to edition".
- In the summary, a wait that was given up still counts toward "waited" and "longest". A missing page, a page's turning and its revealing itself count for nothing.

**The script**
- A second `station` line, or a second `links` or `reveal` line in an edition, replaces the first.
- `next` ends a picture, but `links` and `reveal` don't.
- Double height does nothing in the header or on the last row, and doesn't reach from one subpage into the next.
- A station's name that runs past 26 cells gets the message about those 26, however long it is. A bad tag or character within the 26 is reported first, as it is within a row's 40.
- In a script with a `next`, the first line with a time after a week is reported as soon as both have been read, so another mistake between the two is reported first.
