# Broadcast Page Carousel

A toy television text service. A transmitter sends a magazine of pages around a loop, a few rows between frames, and repeats the popular ones. Each viewer's receiver has room for four pages, and catches the likely next ones ahead. The command prints every screen that each viewer sees, in blocky color, and how long they waited for it.

    stet build -o tmp/carousel
    tmp/carousel examples/gullfax.txt                   # screens and waits
    tmp/carousel examples/gullfax.txt --show waits      # no screens
    tmp/carousel examples/gullfax.txt --show schedule   # the loop, and each page's longest wait
    tmp/carousel examples/gullfax.txt --plain --rows 1 --repeats 0

With no file, it reads standard input. `--plain` leaves out the color. `--rows` is how many rows fit between two frames (1 to 16, and 4 by default), and `--repeats` is how many spare turns the loop has for popular pages (up to 100,000, and twice the number of pages by default). Pictures need a terminal that can draw Unicode's 2 by 3 blocks, such as 🬕🬹🬨.

It exits with 1 for a mistake in the script, 2 for a bad option or a file that can't be read, and 3 if some of its report or its help was lost, as on a full disk. If the reader of a pipe goes away, it ends quietly with 141.

## A station's script

    # Lines like this one are comments.
    station MY TV

    page 100 popularity 9
    links 200
    picture {blue}{background}{yellow-blocks}
    :.##.##.
    :#######
    :..###..
    |{cyan}Press{red}red{cyan}for the score

    page 200
    |Nil all

    page 200 at 6.5
    |{flash}One nil!

    viewer Ann
    0 100
    5 red

| Line | Meaning |
|-|-|
| `station NAME` | Goes in every page's header. It has 26 cells. |
| `page N popularity P` | Starts a page, from 100 to 899. Popularity is a whole number from 0 up, and is 1 if it's left out. |
| `page N popularity P every SECONDS` | The same, with the time for each of its subpages, in all its editions. That's from 1 to 600, and is 8 if it's left out. |
| `page N at SECONDS` | Starts a later edition of that page. It has its own rows and subpages, and keeps the links unless it gives new ones. |
| `next` | Ends one subpage and starts another, with its own 23 rows. An edition may have 99, and they share its links. |
| `links R G Y B` | Where the red, green, yellow and blue keys lead. Write `-` to skip one. |
| `reveal SECONDS` | Has each subpage of this edition reveal itself after that long on a screen, from 1 to 600. A later edition doesn't inherit it. |
| `\|TEXT` | The next row. A page has 23 rows of 40 cells, in ASCII and 2 by 3 blocks. |
| `picture TAGS`, then `:PIXELS` lines | Every three lines of `#` and `.` make a row of blocks, which begins with those tags. A picture skips any row that double height covers. |
| `viewer NAME`, then `SECONDS KEYS` lines | Presses, in order of time. The keys are digits, `red`, `green`, `yellow`, `blue`, `up`, `down`, `reveal` and `hold`. |

A line that has nothing but `#`, `.` and spaces, and isn't blank, is reported as pixels that have lost their colon if it comes directly after a `picture` line or a line of pixels. Blanks at its ends are ignored, as on any line. Every other comment stays a comment, such as `# the roof` inside a picture, or `#####` after a blank line. So a lost colon still goes unnoticed if that leaves the line blank, or if the line starts with `#` and comes after a blank line, a comment, `links` or `reveal`.

A half-typed number is forgotten when the next digit comes more than 3 seconds after the one before, and that digit starts a new number. Each gap counts by itself, so three digits may take 6 seconds. Digits that come sooner join up, even after a slip: `0 950` and then `1 100` dials 501.

Each tag is a teletext control byte. It takes up one cell, and lasts to the end of its row.

| Tags | Effect |
|-|-|
| `{red}` `{green}` `{yellow}` `{blue}` `{magenta}` `{cyan}` `{white}` `{black}` | Letters in that color |
| `{red-blocks}` and so on | Blocks in that color. All other characters but `@A-Z[\]^_` turn into blocks too |
| `{background}` `{no-background}` | Make the current color the background, or go back to black |
| `{double}` `{normal}` | Double height, which covers the next row. Blocks are stretched, and letters are bold |
| `{flash}` `{steady}` | Flashing |
| `{conceal}` | Hidden up to the next color, until the viewer presses `reveal` or the page reveals itself |
| `{separated}` `{joined}` | Gaps between a block's pixels |
| `{hold}` `{release}` | Fill the cells that tags take up with the latest block |
| `{7b}` | Any byte below 80, in hex. This one is `{` |

A script isn't refused because some of it can't be seen, so watch for two things:
- A `|` row under a double-height one is hidden. Leave an empty `|` there.
- The tags in a station's name run on into the clock. The clock is cyan, so a cyan background hides it, unless the name ends with `{no-background}`.

## Rotating pages
A long story can rotate through subpages under one number, and a slow reader can hold one.

    page 200 every 12.5
    |The lifeboat was launched at dawn.
    next
    |It found the mayor on a sandbank.
    next
    |He says that he meant to be there.

    viewer Ann
    0 200
    15 hold
    30 hold

With `--show waits`, Ann's report is:

    0.24s  200 arrived after 0.24s (subpage 1 of 3)
    12.96s  200 turned to subpage 2 of 3
    15.00s  200 held
    30.00s  200 released
    30.24s  200 turned to subpage 3 of 3
    38.24s  200 turned to subpage 1 of 3

Each of a page's turns carries one subpage, and the first turn that starts once that subpage's time is up carries the next. A new edition carries the rotation on if it has as many subpages, and otherwise starts at 1. After a viewer's last press, their page goes once around and stops, until a later edition comes.

`hold` keeps any page as it is, until it's pressed again, a page is dialed or an awaited one arrives. The broadcast goes on meanwhile, so a held page may miss some subpages.

In a script that has any `next`, no press or edition can be later than 604800 seconds, which is a week.

## Quiz pages
Nobody presses `reveal` on a set in a shop window, so a page can give its own answer.

    page 300
    reveal 5
    |What has keys but no locks?
    |{conceal}A piano.

    viewer Ann
    0 300

With `--show waits`, Ann's report is:

    0.24s  300 arrived after 0.24s
    5.24s  300 revealed itself

The count starts afresh whenever a page, a subpage or an edition comes onto the screen, or the page is dialed again. The `reveal` key cancels it, or conceals an answer that has already appeared. Other keys leave it running.

A page doesn't put off turning for an answer, and a subpage can be on the screen for a frame less than its time. So give a rotating page an `every` that's at least 0.04 seconds longer than its `reveal`. Then, if a viewer dials the page and presses nothing more, each subpage that it turns to shows its answer before it turns again, except in these cases:
- A viewer who joins part way through a subpage can miss that answer. That can happen to the subpage that they first get, and to the one that a page catches up to after a hold, even if they ended the hold by dialing.
- A new edition can cost an answer. It drops the count for the old one, and may itself come part way through a subpage.

Keys can keep an answer from appearing too:
- Dialing the page again restarts the count, so the page may turn first.
- A held page doesn't change by itself. If the time is up during a hold, the answer waits until a key ends the hold.

## How it works
There are 25 frames a second, and a page's turn takes 25 rows: a header, 23 rows of text, and one for its links and its time to reveal itself. Every page has one turn in the loop, the spare turns are shared in proportion to popularity, and stride scheduling spreads them out.

The old page stays on the screen until the dialed one is whole. With its other room, a receiver guesses the next key: the last link key that was used, and then red, green, yellow, blue, up and down.

Time is simulated, and skips over the rows that a receiver would ignore. With 800 pages, a million page requests take about 4 seconds, or 7 with 1.4 GB of screens. A hundred viewers who each watch a few minutes of 800 rotating pages, at the end of the week, take about a second. A receiver catches every subpage of the pages that it has, so one that has four fast pages for a whole week between two presses takes a few seconds by itself. That cost is for each viewer whose set is left for days like this, so a hundred of them take minutes.

## What's proved
The proofs start from the magazine and the presses once they've been read. They end at what the receiver has on its screen, before that's drawn and printed.

The rules for holding, dialing and answers are proved of each step: a key is pressed, a row is heard, or a reveal falls due. It's only tested that nothing else happens between those steps, such as an answer showing early, a count being lost or a hold ending. It's also only tested that everything that happens gets into the report.

**The loop**
- **Every page is in the loop,** whatever its popularity, and each turn sends all the rows of its page.
- **Repeats follow popularity.** A page is never sent less often than a less popular one. Each page is within one turn of its exact share of the spare turns, and they're all used, unless every page has popularity 0.
- **Repeats are spread out.** A page with n turns in a loop of N comes around at least every N / n + k turns, also from one loop into the next. To find k, group the pages by how many turns they have, and count the groups. In a long loop k can be in the hundreds, and a popular page can then have a gap that's ten times its usual one.
- **Only the set number of rows goes between two frames.** Every twenty-fifth of a second has exactly that many.

**Subpages**
- **Each turn carries the right subpage,** by the rule under "Rotating pages".
- **Subpages go out in order, each for at least its time, and none is skipped,** however unpopular or often updated the page, unless an edition changes how many there are. That's their time on the air, so a viewer who tunes in part way gets less. That a viewer sees each of them is only tested.
- **A subpage loses at most 0.04 seconds of its time,** counting from the last row of its first turn to the last row of the next subpage's, unless an edition changes how many there are. That a viewer then gets each answer, if `every` is 0.04 seconds longer than `reveal`, is only tested.

**The screen**
- **Subpages and editions are never mixed.** A turn sends the latest edition that had been published when it started. Every screen that a viewer gets has all the text of one subpage and the links of its edition in the magazine, with each row in its place. Up and down lead to the pages on either side. What's in the header is only tested.
- **A receiver shows only what it heard.** Whatever it hears, in any order, its screen has every row of one subpage of one edition, byte for byte as they came.
- **Catching ahead never discards the page being read.** That page stays exactly as it is, unless the page that the viewer dialed, or another subpage or a later edition of the same page, takes its place.
- **A held page stays.** Nothing that's broadcast changes the screen during a hold, except the page that the viewer is waiting for. Nor does a held page reveal itself. Only the awaited page's arrival, a dial or the hold key ends the hold.
- **Pages stay while there's room.** A receiver never lets a whole page go while one of its four slots is empty.
- **A key dials the page that it asks for, and nothing else dials.** That's the number that three digits spell, with no gap over 3 seconds, or the key's link in the edition on the screen.
- **A pause undoes any slip.** If a viewer leaves the digits alone for more than 3 seconds, and then types a page's number with no gap over 3 seconds, that page is dialed, whatever they typed before.

**Answers**
- **An answer never appears early.** Every page, subpage and edition comes onto the screen concealed. It only reveals itself if its edition has a `reveal` time, and it has been on the screen for that long. Which text `{conceal}` hides is only tested.
- **An answer appears when its time is up,** to the hundredth, after that instant's presses and before its rows. A change of screen or dialing the page again restarts the count, and the `reveal` key cancels it. A hold puts the answer off until a key ends the hold. That the count carries on after a viewer's last press is only tested.
- **Revealing changes nothing else in the receiver.** That a viewer gets the same pages at the same times as they would without the `reveal` line is only tested.

**The wait**
- **A dialed page comes.** A page of the magazine is shown at once, or by the end of the first turn of it that starts after the press, unless the viewer dials another first. That's within a loop and a turn, rounded up to whole frames, and within the page's own longest wait, which `--show schedule` prints.
- **The wait is the one that the viewer had.** It runs from the press that first dialed the page to the frame with its last row, or to the press that gave it up by dialing another. No wait is left open, and a page is only called missing if it isn't in the magazine.

A receiver can't store a fifth page, since its memory is an array of four. The proofs don't say that the program finishes, or that it never panics.

## What's only tested
- Which pages are caught ahead and which give up their room, what the reveal key prints, and that forgetting a half-typed number prints nothing.
- That a viewer sees each subpage of a page that they've never held, in order, and when a page stops turning after their last press.
- That a page in the receiver is kept up to date, also once a hold has ended, and that a receiver hears each row at most once. Skipping ahead in time is proved never to miss the dialed page, and for the rest it's compared with a frame-by-frame run.
- That a viewer who comes back to a page doesn't get an earlier edition than before, and that a page's printed longest wait is at most 0.05s over the real one.
- That a line of pixels that has lost its colon is reported, and that other comments change nothing.
- Reading the script and the options, writing the header, decoding the control bytes, and drawing.
- Printing the events, the summary and the schedule, and the exit codes.

A script plays 800 pages to 100 viewers on the built program. From what's printed, it checks each screen's rows and edition, where each key led, and when each page arrived. Another compares the captions, and the subpage and the answer on each screen, with a plain model of the broadcast and the receiver, for 200 small stations and for 800 rotating pages at the end of the week.

## What's checked as it runs
- That the script's reader hands over pages, editions and presses in order, presses within the time limit, and from 1 to 99 subpages in each edition.
- Indexes and arithmetic that aren't proved safe.
