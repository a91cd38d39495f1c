# Broadcast Page Carousel

A toy television text service. A transmitter sends a magazine of pages around a loop, a few rows between frames, and repeats the popular ones. Each viewer's receiver has room for four pages, and catches the likely next ones ahead. The command prints every screen that each viewer sees, in blocky color, and how long they waited for it.

    stet build -o tmp/carousel
    tmp/carousel examples/gullfax.txt                   # screens and waits
    tmp/carousel examples/gullfax.txt --show waits      # no screens
    tmp/carousel examples/gullfax.txt --show schedule   # the loop, and each page's longest wait
    tmp/carousel examples/gullfax.txt --plain --rows 1 --repeats 0

With no file, it reads standard input. `--plain` leaves out the color. `--rows` is how many rows fit between two frames (1 to 16, and 4 by default), and `--repeats` is how many spare turns the loop has for popular pages (up to 100,000, and twice the number of pages by default). Pictures need a terminal that can draw Unicode's 2 by 3 blocks, such as 🬕🬹🬨.

It exits with 1 for a mistake in the script, 2 for a bad option or a file that can't be read, and 3 if output was lost.

## A station's script

    # Lines like this one are comments.
    station MY TV

    page 100 popularity 9
    links 200
    picture {blue}{background}{yellow-blocks}
    :.##.##.
    :#######
    :..###..
    |{cyan}Press{red}red{cyan}for the score

    page 200
    |Nil all

    page 200 at 6.5
    |{flash}One nil!

    viewer Ann
    0 100
    5 red

| Line | Meaning |
|-|-|
| `station NAME` | Goes in every page's header. It has 26 cells. |
| `page N popularity P` | Starts a page, from 100 to 899. Popularity is a whole number from 0 up, and is 1 if it's left out. |
| `page N at SECONDS` | Starts a later edition of that page. It has its own rows, and keeps the links unless it gives new ones. |
| `links R G Y B` | Where the red, green, yellow and blue keys lead. Write `-` to skip one. |
| `\|TEXT` | The next row. A page has 23 rows of 40 cells, in ASCII and 2 by 3 blocks. |
| `picture TAGS`, then `:PIXELS` lines | Every three lines of `#` and `.` make a row of blocks, which begins with those tags. |
| `viewer NAME`, then `SECONDS KEYS` lines | Presses, in order of time. The keys are digits, `red`, `green`, `yellow`, `blue`, `up`, `down` and `reveal`. |

Each tag is a teletext control byte. It takes up one cell, and lasts to the end of its row.

| Tags | Effect |
|-|-|
| `{red}` `{green}` `{yellow}` `{blue}` `{magenta}` `{cyan}` `{white}` `{black}` | Letters in that color |
| `{red-blocks}` and so on | Blocks in that color. All other characters but `@A-Z[\]^_` turn into blocks too |
| `{background}` `{no-background}` | Make the current color the background, or go back to black |
| `{double}` `{normal}` | Double height, which covers the next row. Blocks are stretched, and letters are bold |
| `{flash}` `{steady}` | Flashing |
| `{conceal}` | Hidden up to the next color, until the viewer presses `reveal` |
| `{separated}` `{joined}` | Gaps between a block's pixels |
| `{hold}` `{release}` | Fill the cells that tags take up with the latest block |
| `{7b}` | Any byte below 80, in hex. This one is `{` |

## How it works
There are 25 frames a second, and a page's turn takes 25 rows: a header, 23 rows of text and its links. Every page has one turn in the loop, the spare turns are shared in proportion to popularity, and stride scheduling spreads them out.

The old page stays on the screen until the dialed one is whole. With its other room, a receiver guesses the next key: the last link key that was used, and then red, green, yellow, blue, up and down.

Time is simulated, and skips over the rows that a receiver would ignore. With 800 pages, a million page requests take about 4 seconds, or 7 with 1.4 GB of screens.

## What's proved
- **Every page is in the loop,** whatever its popularity, and each turn of the loop sends all the rows of its page.
- **Editions are never mixed.** Each row of text that's sent comes from the edition that it's stamped with. Whatever a receiver hears, in any order, the page on its screen has all its rows, in their places, with the same stamp.
- **Catching ahead never discards the page being read.** That page stays exactly as it is, unless the page that the viewer dialed, or another edition of the same page, takes its place.

A receiver can't hold a fifth page, since its memory is an array of four.

## What's only tested
- That a dialed page does arrive, within a loop and a turn, that the printed waits are right, and that editions only go forward.
- That repeats follow popularity and are spread out, and that only the set number of rows goes between frames.
- Which pages are caught ahead, and that skipping ahead in time gives what a frame-by-frame run does.
- Reading the script, passing rows unchanged from the transmitter to the printed screen, decoding the control bytes, and drawing.

Indexes and arithmetic that aren't proved safe are checked as the program runs.
