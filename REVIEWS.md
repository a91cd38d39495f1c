# Reviews

## 2027-01-07, at ee0051f
**No bug found.** Three things are left for the owner to decide, below.

### What I tried
- 4,000 random stations with five viewers each, at every `--rows`, with gaps in the page numbers, links to missing pages, many editions, stray digits, holds and ties. I checked each screen against a model of the broadcast, and checked the waits, the summary, the order of subpages and the time of each reveal. Each station gave the same pages at the same times without its `reveal` lines.
- 1,000 pages of random control bytes, concealed and revealed, against a separate decoder, and 1,000 random pictures against Unicode's names for the blocks.
- The edges of `reveal`, `every`, the week, the largest time and popularity, and the options. Also CRLF, names in other scripts, rows that look like commands, a script given twice, one reached through a link, the demo cut short in 1,198 places, the program piped into itself, and closed input and output.
- Large scripts, each of which took a second or less with `--show waits`: 800 pages of 99 full subpages, 200,000 editions, 200,000 viewers, and a million page requests.

### For the owner to decide
1. **Should a set that's left on for days be quick to simulate?** README.md gives the cost for one viewer, and it adds up. With `--show waits`, this takes 2.6 seconds. With its last three lines written 100 times, it takes 4½ minutes to print 601 lines, or 32 seconds at the default `every`. No page turns on a screen during the week. The answers that I checked were right, and the ticket only asked for speed where each viewer watches a few minutes.

       page 100
       links 200 300 400
       page 200 every 1
       next
       page 300 every 1
       next
       page 400 every 1
       next
       viewer V
       0 100
       604800 red

2. **Should every subpage of a quiz get to show its answer?** README.md advises an `every` that's longer than the `reveal`, but that isn't enough for a viewer who tunes in part way through a subpage. Here subpage 1 arrives at 4.24s, and turns at 8.24s without its answer. The page stops on subpage 3, so that answer is never seen. This follows the tickets' rules, but a shop window is where it would happen.

       page 100 every 8
       reveal 5
       next
       next
       viewer A
       4 100

3. **Should a held page reveal itself?** This is the open question in NOTES.md. With `reveal 2` under page 100, the presses `0 100` and `1 hold` never show the answer, though the ticket says that keys that print no screen don't stop the count. Adding `9 777` shows it at 9.00s, just after "777 isn't in the magazine".

### What's called proved
I made four slips in a scratch copy of src/viewing.stet, one at a time. Each left all 156 claims proved, and each failed some tests. README.md now names these gaps.
- `Session.listen` reveals the screen early, with no event.
- `watch` drops the count toward a reveal after the last press.
- `watch` ends a hold after the last press.
- `Session.tell` doesn't pass on the event for a wait that was given up.

## 2027-01-07, at 9358200
**No bug found.** This second review looked where the one above didn't. It leaves two more things for the owner to decide, and the three above are still open.

### What I tried
- Catching ahead. I played 4,000 random stations with five viewers each against a separate model of the four slots, which hears every row and skips no time. All 466,000 captions and the summaries matched, so the same pages were ready, dropped and caught again. In 2,000 more stations with no holds, no page turned out of order.
- The color output. For 500 pages of random bytes, concealed and revealed, I read the escape codes back into cells, and checked each one's glyph, colors, flashing and height.
- `--show schedule` for 1,500 magazines. Each page had its exact share of turns, and its printed wait was never under its real longest wait, or more than 0.05s over.
- The tickets' promise that older stations don't change. 400 stations each gave the same bytes as the builds from before subpages (c4fb6c7) and before `reveal` (b380045). A million page requests took 3.9 to 4.2 seconds in all three builds.
- Input from a terminal and a named pipe, non-blocking pipes that stall for 35 seconds, and stopping and continuing the program. Also UTF-16, lone CRs, tabs, a byte order mark in the middle, comments after a command, bad tags, emoji in names, and odd arguments.
- Speed with lopsided popularity and up to 100,000 spare turns at the end of the week, a hold that lasts a week, and times near a trillion seconds. Each took under a second. The slowest script took 7 seconds: 100 sets left on for a day, beside a page with a new edition every second.

### For the owner to decide
1. **How much longer than `reveal` should `every` be?** README.md only says longer, but a subpage can be on the screen for a frame less than its `every`. With `--rows 16`, subpage 5 here is shown from 20.56s to 25.60s, and its answer never appears, though the viewer was there from the start. This follows the tickets' rules. In my trials, a margin of 0.04s was always enough, so the advice could say that.

       page 100 every 5.08
       reveal 5.05
       next
       next
       next
       next
       next
       viewer A
       0 100

2. **Should a line of pixels that has lost its colon be reported?** If it starts with `#`, it's read as a comment, so the picture's later lines move up and there's no warning. This draws 🬎 where 🬴 was meant, and exits with 0. A line that starts with `.` is reported.

       page 100
       picture {red-blocks}
       :##
       #.
       :##
       viewer A
       0 100
