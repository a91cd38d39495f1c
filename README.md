# Broadcast Page Carousel

This is a toy television text service, for hobbyists who run a pretend station. You write a script with a magazine of pages, and with the keys that each viewer presses. The command broadcasts the pages around a loop, and prints every screen that each viewer sees, in blocky color, and how long they waited for it.

## A first broadcast
Save this script as `hello.txt`. It has one page, and a viewer who dials it at 0 seconds.

    station MY TV

    page 100
    picture {yellow-blocks}
    :.##.##.
    :#######
    :..###..
    |Good evening!

    viewer Ann
    0 100

Build the command, and run it on the script:

    stet build -o tmp/carousel
    tmp/carousel hello.txt --plain

It prints Ann's wait, her screen and a summary:

    == Ann ==
    0.24s  100 arrived after 0.24s
    |P100 MY TV                      00:00:00|
    | 🬍🬺🬝🬃                                   |
    |Good evening!                           |
    |                                        |
    |                                        |
    |                                        |
    |                                        |
    |                                        |
    |                                        |
    |                                        |
    |                                        |
    |                                        |
    |                                        |
    |                                        |
    |                                        |
    |                                        |
    |                                        |
    |                                        |
    |                                        |
    |                                        |
    |                                        |
    |                                        |
    |                                        |
    |                                        |


    viewer  pages  ready  gave up  waited  longest
    Ann         1      0        0   0.24s    0.24s

Leave out `--plain` to see it in color, or try `examples/gullfax.txt` for a whole station. Pictures need a terminal that can draw Unicode's 2 by 3 blocks, such as 🬕🬹🬨.

## Options
The command reads the file that you name, or standard input if there's none.

| Option | Effect |
|-|-|
| `--show screens` | Prints each viewer's screens and waits. This is the default. |
| `--show waits` | Leaves out the screens. |
| `--show schedule` | Prints the loop, and each page's longest wait. |
| `--plain` | Leaves out the color. |
| `--rows N` | Sets how many rows fit between two frames. That's from 1 to 16, and is 4 by default. |
| `--repeats N` | Sets how many spare turns the loop has for popular pages. That's up to 100,000, and is twice the number of pages by default. |

It exits with 1 for a mistake in the script, 2 for a bad option or a file that can't be read, and 3 if some of its report or its help was lost, as on a full disk. If the reader of a pipe goes away, it ends quietly with 141.

## A station's script
This one has a popular front page, and a link to a score that changes after 6.5 seconds.

    # Lines like this one are comments.
    station MY TV

    page 100 popularity 9
    links 200
    picture {blue}{background}{yellow-blocks}
    :.##.##.
    :#######
    :..###..
    |{cyan}Press{red}red{cyan}for the score

    page 200
    |Nil all

    page 200 at 6.5
    |{flash}One nil!

    viewer Ann
    0 100
    5 red

| Line | Meaning |
|-|-|
| `station NAME` | Goes in every page's header. It has 26 cells. |
| `page N popularity P` | Starts a page, from 100 to 899. Popularity is a whole number from 0 up, and is 1 if it's left out. |
| `page N popularity P every SECONDS` | The same, with the time for each of its subpages, in all its editions. That's from 1 to 600, and is 8 if it's left out. |
| `page N at SECONDS` | Starts a later edition of that page. It has its own rows and subpages, and keeps the links unless it gives new ones. |
| `next` | Ends one subpage and starts another, with its own 23 rows. An edition may have 99, and they share its links. |
| `links R G Y B` | Where the red, green, yellow and blue keys lead. Write `-` to skip one. |
| `reveal SECONDS` | Has each subpage of this edition reveal itself after that long on a screen, from 1 to 600. A later edition doesn't inherit it. |
| `\|TEXT` | The next row. A page has 23 rows of 40 cells, in ASCII and 2 by 3 blocks. |
| `picture TAGS`, then `:PIXELS` lines | Every three lines of `#` and `.` make a row of blocks, which begins with those tags. A picture skips any row that double height covers. |
| `viewer NAME`, then `SECONDS KEYS` lines | Presses, in order of time. The keys are digits, `red`, `green`, `yellow`, `blue`, `up`, `down`, `reveal` and `hold`. |

Each tag is a teletext control byte. It takes up one cell, and lasts to the end of its row.

| Tags | Effect |
|-|-|
| `{red}` `{green}` `{yellow}` `{blue}` `{magenta}` `{cyan}` `{white}` `{black}` | Letters in that color |
| `{red-blocks}` and so on | Blocks in that color. All other characters but `@A-Z[\]^_` turn into blocks too |
| `{background}` `{no-background}` | Make the current color the background, or go back to black |
| `{double}` `{normal}` | Double height, which covers the next row. Blocks are stretched, and letters are bold |
| `{flash}` `{steady}` | Flashing |
| `{conceal}` | Hidden up to the next color, until the viewer presses `reveal` or the page reveals itself |
| `{separated}` `{joined}` | Gaps between a block's pixels |
| `{hold}` `{release}` | Fill the cells that tags take up with the latest block |
| `{7b}` | Any byte below 80, in hex. This one is `{` |

### Slips to watch for
A script isn't refused because some of it can't be seen, which can happen in two ways:
- A `|` row under a double-height one is hidden. Leave an empty `|` there.
- The tags in a station's name run on into the clock. The clock is cyan, so a cyan background hides it, unless the name ends with `{no-background}`.

A line that has nothing but `#`, `.` and spaces, and isn't blank, is reported as pixels that have lost their colon if it comes directly after a `picture` line or a line of pixels. Blanks at its ends are ignored, as on any line. Every other comment stays a comment, such as `# the roof` inside a picture, or `#####` after a blank line. So a lost colon still goes unnoticed if that leaves the line blank, or if the line starts with `#` and comes after a blank line, a comment, `links` or `reveal`.

## Dialing
Three digits dial a page, and a color key, `up` or `down` dials the page that it leads to. The old page stays on the screen until the dialed one is whole. Dialing the page that's already being waited for doesn't restart the wait, and dialing another gives it up.

A half-typed number is forgotten when the next digit comes more than 3 seconds after the one before, and that digit starts a new number. Each gap counts by itself, so three digits may take 6 seconds. Digits that come sooner join up, even after a slip: `0 950` and then `1 100` dials 501.

## Rotating pages
A long story can rotate through subpages under one number, and a slow reader can hold one.

    page 200 every 12.5
    |The lifeboat was launched at dawn.
    next
    |It found the mayor on a sandbank.
    next
    |He says that he meant to be there.

    viewer Ann
    0 200
    15 hold
    30 hold

With `--show waits`, Ann's report is:

    0.24s  200 arrived after 0.24s (subpage 1 of 3)
    12.96s  200 turned to subpage 2 of 3
    15.00s  200 held
    30.00s  200 released
    30.24s  200 turned to subpage 3 of 3
    38.24s  200 turned to subpage 1 of 3

Each of a page's turns carries one subpage, and the first turn that starts once that subpage's time is up carries the next. A new edition carries the rotation on if it has as many subpages, and otherwise starts at 1. After a viewer's last press, their page goes once around and stops, until a later edition comes.

`hold` keeps any page as it is, until it's pressed again, a page is dialed or an awaited one arrives. The broadcast goes on meanwhile, so a held page may miss some subpages.

In a script that has any `next`, no press or edition can be later than 604800 seconds, which is a week.

## Quiz pages
Nobody presses `reveal` on a set in a shop window, so a page can give its own answer.

    page 300
    reveal 5
    |What has keys but no locks?
    |{conceal}A piano.

    viewer Ann
    0 300

With `--show waits`, Ann's report is:

    0.24s  300 arrived after 0.24s
    5.24s  300 revealed itself

The count starts afresh whenever a page, a subpage or an edition comes onto the screen, or the page is dialed again. The `reveal` key cancels it, or conceals an answer that has already appeared. Other keys leave it running, even while another page is being waited for.

A page doesn't put off turning for an answer, and a subpage can be on the screen for a frame less than its time. So give a rotating page an `every` that's at least 0.04 seconds longer than its `reveal`. Then, if a viewer dials the page and presses nothing more, each subpage that it turns to shows its answer before it turns again, except in these cases:
- A viewer who joins part way through a subpage can miss that answer. That can happen to the subpage that they first get, and to the one that a page catches up to after a hold, even if they ended the hold by dialing.
- A new edition can cost an answer. It drops the count for the old one, and may itself come part way through a subpage.

Keys can keep an answer from appearing too:
- Dialing the page again restarts the count, so the page may turn first.
- A held page doesn't change by itself. If the time is up during a hold, the answer waits until a key ends the hold.

## How it works
A transmitter sends the magazine around a loop, a few rows between frames, and there are 25 frames a second. A page's turn always takes 25 rows: a header, 23 rows of text, and one for its links and its time to reveal itself. Every page has one turn in the loop, and a fixed number of spare turns are shared in proportion to popularity. Plain stride scheduling spreads them out, even where that bunches up a long loop's repeats.

Each viewer's receiver has room for four pages. With the room that the screen and the dialed page don't need, it catches pages ahead by guessing the next key: the last link key that was used, and then red, green, yellow, blue, up and down. It stays on after the last press, so later editions of the page on its screen are still printed, and so are its answers.

At the same instant, presses come first, then a page's own reveal, and then the rows.

Time is simulated, and skips over the rows that a receiver would ignore. With 800 pages, a million page requests take about 4 seconds, or 7 with 1.4 GB of screens. A hundred viewers who each watch a few minutes of 800 rotating pages, at the end of the week, take about a second. A receiver catches every subpage of the pages that it has, so one that has four fast pages for a whole week between two presses takes a few seconds by itself. That cost is for each viewer whose set is left for days like this, so a hundred of them take minutes.

## What's proved
The proofs start from the magazine and the presses once they've been read. They end at what the receiver has on its screen, before that's drawn and printed.

The rules for holding, dialing and answers are proved of each step: a key is pressed, a row is heard, or a reveal falls due. What happens between those steps is among the things that are [only tested](#whats-only-tested).

**The loop**
- **Every page is in the loop,** whatever its popularity, and each turn sends all the rows of its page.
- **Repeats follow popularity.** A page is never sent less often than a less popular one. Each page is within one turn of its exact share of the spare turns, and they're all used, unless every page has popularity 0.
- **Repeats are spread out.** A page with n turns in a loop of N comes around at least every N / n + k turns, also from one loop into the next. To find k, group the pages by how many turns they have, and count the groups. In a long loop k can be in the hundreds, and a popular page can then have a gap that's ten times its usual one.
- **Only the set number of rows goes between two frames.** Every twenty-fifth of a second has exactly that many.

**Subpages**
- **Each turn carries the right subpage,** by the rule under "Rotating pages".
- **Subpages go out in order, each for at least its time, and none is skipped,** however unpopular or often updated the page, unless an edition changes how many there are. That's their time on the air, so a viewer who tunes in part way gets less.
- **A subpage loses at most 0.04 seconds of its time,** counting from the last row of its first turn to the last row of the next subpage's, unless an edition changes how many there are.

**The screen**
- **Subpages and editions are never mixed.** A turn sends the latest edition that had been published when it started. Below its header, every screen that a viewer gets has all the text of one subpage and the links of its edition in the magazine, with each row in its place. Up and down lead to the pages on either side.
- **A receiver shows only what it heard.** Whatever it hears, in any order, its screen has every row of one subpage of one edition, byte for byte as they came.
- **Catching ahead never discards the page being read.** That page stays exactly as it is, unless the page that the viewer dialed, or another subpage or a later edition of the same page, takes its place.
- **A held page stays.** Nothing that's broadcast changes the screen during a hold, except the page that the viewer is waiting for. Nor does a held page reveal itself. Only the awaited page's arrival, a dial or the hold key ends the hold.
- **Pages stay while there's room.** A receiver never lets a whole page go while one of its four slots is empty.
- **A key dials the page that it asks for, and nothing else dials.** That's the number that three digits spell, with no gap over 3 seconds, or the key's link in the edition on the screen.
- **A pause undoes any slip.** If a viewer leaves the digits alone for more than 3 seconds, and then types a page's number with no gap over 3 seconds, that page is dialed, whatever they typed before.

**Answers**
- **An answer never appears early.** Every page, subpage and edition comes onto the screen concealed. It only reveals itself if its edition has a `reveal` time, and it has been on the screen for that long.
- **While a count is running, the answer appears when its time is up,** to the hundredth, after that instant's presses and before its rows. A change of screen or dialing the page again restarts the count, and the `reveal` key cancels it. A hold puts the answer off until a key ends the hold.
- **Revealing changes nothing else in the receiver.**

**The wait**
- **A dialed page comes.** A page of the magazine is shown at once, or by the end of the first turn of it that starts after the press, unless the viewer dials another first. That's within a loop and a turn, rounded up to whole frames, and within the page's own longest wait, which `--show schedule` prints.
- **The wait is the one that the viewer had.** It runs from the press that first dialed the page to the frame with its last row, or to the press that gave it up by dialing another. No wait is left open, and a page is only called missing if it isn't in the magazine.

A receiver can't store a fifth page, since its memory is an array of four. The proofs don't say that the program finishes, or that it never panics.

## What's only tested
These things are tested, and aren't proved.

**The script and the report**
- The script and the options are read as this page says. A line of pixels that has lost its colon is reported, and other comments change nothing.
- The header is written, the control bytes are decoded and the screen is drawn correctly. That includes which text `{conceal}` hides.
- Everything that happens gets into the report. The events, the summary and the schedule are printed correctly, and the exit codes are right.
- The `reveal` key prints the right thing, and forgetting a half-typed number prints nothing.
- A page's printed longest wait is at most 0.05s over the real one.

**The receiver**
- Nothing happens between the steps that are proved. For example, no answer shows early, no count is lost and no hold ends.
- The right pages are caught ahead, and the right ones give up their room.
- A page in the receiver is kept up to date, also once a hold has ended. A viewer who comes back to a page doesn't get an earlier edition than before.
- A receiver hears each row at most once. Skipping ahead in time gives the same result as a frame-by-frame run. The proofs only say that it never misses the dialed page.

**Subpages and answers**
- A viewer sees each subpage of a page that they've never held, in order, and the page stops turning at the right time after their last press.
- If `every` is 0.04 seconds longer than `reveal`, a viewer gets each answer, with the exceptions under "Quiz pages".
- The count toward an answer carries on after a viewer's last press.
- A viewer gets the same pages at the same times as they would without the `reveal` line.

`stet prove` checks the proofs, and `stet test --scripts` runs the tests. One test plays 800 pages to 100 viewers on the built program. From what's printed, it checks each screen's rows and edition, where each key led, and when each page arrived. Another compares the captions, and the subpage and the answer on each screen, with a plain model of the broadcast and the receiver, for 200 small stations and for 800 rotating pages at the end of the week.

## What's checked as it runs
The program checks that the script's reader hands over pages, editions and presses in order, presses within the time limit, and from 1 to 99 subpages in each edition. It also checks any indexes and arithmetic that aren't proved safe.
