# Notes

## Open questions
- **Does the page that's being assembled count as one of a receiver's four?** We assume that it does. So a new edition of the page being read is put together in another of the four, which can cost a page that was caught ahead.
- **How does popularity turn into repeats?** We assume a loop of fixed length: each page has one turn, and the spare turns are shared in proportion to popularity. So a very popular page can't stretch the loop, and keep the others' readers waiting.

## Rules that must always hold
1. Every page is sent at least once in each full loop, however unpopular.
2. I never see rows from two editions of a page together, or half a page.
3. Catching pages ahead never discards the one that I'm reading.
4. If I dial a page that's in the magazine, I get that page within one loop and one turn, and the wait that's printed is the wait that I had.
5. A page is never sent less often than a less popular one, and its repeats are spread around the loop.
6. Nobody cheats: only the set number of rows goes between two frames, and a receiver holds at most four pages.
