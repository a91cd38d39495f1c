# Notes

## Open question
Should the subpage that a page catches up to after a hold always show its answer? Rule 15 was asked for with no word about earlier holds, but so was that every report stays as it is. With `page 100 every 8`, `reveal 5`, two `next` lines and the presses `0 100`, `1 hold` and `12 100`, the page turns to subpage 2 at 12.24s, and on to 3 at 16.24s without the answer. The report is kept, and this counts as joining a subpage part way.

## Rules that must always hold
1. Every page is sent at least once in each full loop, however unpopular.
2. I never see rows from two subpages or two editions together, or half a page.
3. Catching pages ahead never discards the one that I'm reading.
4. If I dial a page that's in the magazine, I get that page within one loop and one turn, and the wait that's printed is the wait that I had.
5. A page is never sent less often than a less popular one, and its repeats are spread around the loop.
6. Nobody cheats: only the set number of rows goes between two frames, and a receiver stores at most four pages, counting the one that's being assembled.
7. If I leave the digits alone for more than 3 seconds, and then type a page's number with no gap over 3 seconds, that's the page I dial, whatever I typed before.
8. A key dials only the page that it asks for, and nothing else dials.
9. Subpages go out in order, each for at least its time, and none is skipped, however unpopular or often updated the page, unless an edition changes their number.
10. While a page that I've never held keeps turning, I see each of its subpages in order.
11. While I hold a page, only my own keys, or a page that I dialed, change my screen.
12. An answer never appears by itself until that subpage of that edition has been on my screen for its full time.
13. A page that reveals itself never changes which pages, subpages and editions I get, or when I get them.
14. If I leave the colon off one line of pixels, directly under its `picture` line or another line of pixels, I'm told which line, unless that leaves it blank.
15. If `every` is at least 0.04 seconds longer than `reveal`, and I dial a page and press nothing more, each subpage that it turns to shows its answer before it turns again, unless a new edition comes first. For now, this leaves out the subpage that a page catches up to after an earlier hold.

## Other rules that a user would notice
- Popularity shares out a fixed number of spare turns, so a very popular page can't stretch the loop.
- The loop's order is that of plain stride scheduling, even where that bunches up a long loop's repeats.
- If every page has popularity 0, the spare turns aren't used. Where equally popular pages can't share them evenly, the lower numbers get the odd ones.
- Every page is on the air from the start, and takes a whole turn, however few rows it has.
- An edition goes out from the first turn of its page that starts at or after its time. One that's replaced before then is never sent.
- Each turn carries one subpage, and a page's first turn carries subpage 1. A subpage's time runs from the start of its first turn, and the page's first turn that starts at or after the end of that time carries the next.
- If a new edition has as many subpages as the one in the page's previous turn, the rotation and its timing carry on. Otherwise it starts afresh at 1. So an edition that's never sent has no effect on it.
- A receiver is off until its first page is dialed. After its last press it stays on, so later editions of the page on its screen are still printed, and so is a page's own reveal, also on the subpage where it stops turning.
- After a viewer's last press, of any key, the page stops turning once every subpage of its edition has been on the screen since that press, counting the one that the press left there. A later edition, or a page that arrives, turns by the same rule.
- A receiver only starts to catch a page at its header.
- A wait runs from the press that dials the page to the frame with its last row. Whichever subpage comes first ends it.
- At the same instant, presses come first, then a page's own reveal, and then the rows.
- Rows only go out at frames, so a loop and a turn, like each time in the schedule, is rounded up to whole frames.
- Dialing the page that's being waited for doesn't restart the wait. Dialing another gives it up, and that time still counts toward "waited" and "longest".
- A page that's already in the receiver is shown at once, even if a newer edition or another subpage hasn't come around yet. Its header has the time that it was sent.
- Pages that are no longer wanted stay in the receiver, and are kept up to date, until their room is needed.
- A new edition is put together in an empty slot, if there's one. In a full receiver, a page that isn't on the screen gives up its own, so dialing it during that turn means waiting for the rest of it. A new edition of the page being read takes another slot, which can cost a page that was caught ahead.
- Each slot has one subpage. A different subpage is caught just as a new edition is, on the screen or off it.
- If the subpage and the edition change together, the caption is "changed to edition". Turning counts for nothing in the summary.
- `hold` acts on the page on the screen, even while another is being waited for. The receiver then catches no other subpage or edition of it, and drops one that's half assembled. Other pages are still caught, and the `reveal` key works.
- Any dial ends a hold silently, even of the same page or a missing one, and so does an awaited page's arrival. A key that leads nowhere doesn't. Afterwards, that page's next turn is caught if it's a different subpage or edition.
- The color keys, up and down follow the page on the screen, even while another is being waited for. Up and down skip numbers that have no page, and wrap around.
- A leading 0 or 9 is ignored, and any key but a digit abandons a half-typed number, even `hold` with nothing to hold.
- Forgetting a half-typed number prints nothing, and leaves the screen, any wait and the pages being caught as they were.
- A page that isn't in the magazine is reported at once, counts as no wait, and leaves the old page on the screen. A link may lead to one, and a receiver, which can't know, keeps room for it. So after a viewer dials one, only two pages are caught ahead until they dial again.
- A new page, subpage or edition starts out concealed. Dialing the page on the screen conceals it again, and counts as a page that was ready.
- The count toward a page's own reveal starts afresh with each arrived, ready, turned or changed caption, and any earlier count is dropped. The `reveal` key cancels it. Keys that print no screen don't stop or restart it, so it runs on while another page is being waited for.
- A page reveals itself to the hundredth, even if nothing was concealed. That counts for nothing in the summary, and isn't a press, so it leaves a half-typed number alone.
- The count runs on during a hold, but a held page doesn't reveal itself. If its time is up during the hold, it does so at the instant that a key ends the hold, unless that instant's presses cancel the count, restart it or hold the page again.
- A script isn't refused because some of it can't be seen.
- Double height does nothing in the header or on the last row.
- Viewers are printed one after another, in the script's order. Each `viewer` line has its own receiver, even if the name is repeated.
- A station's name that runs past 26 cells gets the message about those 26, however long it is. A bad tag or character within the 26 is reported first, as it is within a row's 40.
- `next` ends a picture, and double height doesn't reach from one subpage into the next.
- In a script with a `next`, the first line with a time after a week is reported as soon as both have been read, so another mistake between the two is reported first.
- A second `station` line, or a second `links` or `reveal` line in an edition, replaces the first. Neither `links` nor `reveal` ends a picture.
