// These tests run the real main on a simulated machine.
import server/scenarios { CommandResult, run_command, start_command }

const station = """
  station TV
  page 100 popularity 5
  links 101
  |Hello\{conceal}you
  page 101
  |Old news
  page 102
  page 101 at 4
  |New news

  viewer Ann
  0 100
  3 red
  9 green 777

  viewer Bob
  0.5 102
  1 101
  """

// With these options, the pages go in order, at the usual four rows a frame.
pub const in_order = "--repeats 0 --rows 4"

// With these, they go in order and take a second each.
pub const slowly = "--repeats 0 --rows 1"

// Runs the tool once, on a new machine. `input` is its standard input, and `file` is saved as "in".
pub fn run_tool(arguments: Str, input: [u8] = [], file: [u8] = []) -> CommandResult {
  var result = CommandResult {}
  scenarios.run(main, autostart: false, files: [("in", file)], () => {
    result = run_command(arguments, input: input)
  })

  result
}

pub fn expect_waits(input: Str, expected: Str, options: Str = slowly) {
  expect run_tool("--show waits {options}", input) == CommandResult { stdout: expected }
}

pub fn expect_mistake(input: Str, message: Str, options: Str = "") {
  expect run_tool(options, input) == CommandResult { exit_code: 1, stderr: "carousel: {message}\n" }
}

// What one viewer is told about these presses, without their name or the summary.
pub fn captions(pages: Str, presses: Str, options: Str = slowly) -> List<Text> {
  result = run_tool("--show waits {options}", "{pages}viewer Ann\n{presses}")
  expect result.exit_code == 0 and result.stderr == ""
  result.stdout.cut_text("\n\n").0.lines()[1..].map(line => "{line}")
}

pub fn blank_pages(numbers: [Int]) -> Text { numbers.map(number => "page {number}\n").join("") }

// A screen as `--plain` draws it, with blank rows under the ones that are given.
pub fn plain_screen(header: Str, rows: [Str]) -> Text {
  top = "|{header}|\n" + rows.map(row => "|{row.pad_end(40)}|\n").join("")
  top + "|{" ".repeat(40)}|\n".repeat(23 - rows.size) + "\n"
}

test "each viewer's waits, worked by hand" with scenarios {
  expected = """
    == Ann ==
    0.96s  100 arrived after 0.96s
    3.00s  101 was ready, with no wait
    4.96s  101 changed to edition 2
    9.00s  green leads nowhere
    9.00s  777 isn't in the magazine

    == Bob ==
    1.00s  gave up on 102 after 0.50s
    1.96s  101 arrived after 0.96s
    4.96s  101 changed to edition 2

    viewer  pages  ready  gave up  waited  longest
    Ann         2      1        0   0.96s    0.96s
    Bob         1      0        1   1.46s    0.96s

    """
  expect run_tool("in --show waits {slowly}", file: station) == CommandResult { stdout: expected }
  expect run_tool("--show waits {slowly}", station).stdout == expected
}

test "the schedule gives the popular page every other turn" with scenarios {
  expected = """
    The loop has 6 turns, and takes 1.20s.

    100 101 100 102 100 103

    page  popularity  turns  wait at most
    100           90      3         0.60s
    101            1      1         1.40s
    102            0      1         1.40s
    103            1      1         1.40s

    """
  input = "page 100 popularity 90\npage 101\npage 102 popularity 0\npage 103"
  expect run_tool("--show schedule --repeats 2 --rows 5", input)
    == CommandResult { stdout: expected }
}

test "a screen follows each change, and reveal shows what was concealed" with scenarios {
  header = "P100 TV                         00:00:03"
  expected = "== Cy ==\n3.96s  100 arrived after 2.96s\n"
    + plain_screen(header, ["Hello"])
    + "5.00s  revealed\n"
    + plain_screen(header, ["Hello you"])
    + "6.00s  concealed\n"
    + plain_screen(header, ["Hello"])
  input = station + "\nviewer Cy\n1 100\n5 reveal\n6 reveal"
  output = run_tool("--plain {slowly}", input).stdout
  expect output.contains(expected)
  expect output.contains(plain_screen("P101 TV                         00:00:04", ["New news"]))
}

test "a double-height picture is shown whole" with scenarios {
  input = "page 100\npicture \{double}\{red-blocks}\n:##\n:##\n:##\n:#\n:#\n:#\nviewer a\n0 100"
  expected = ["█", "█", "▌", "▌", " "].map(block => "|  {block}{" ".repeat(37)}|").join("\n")
  expect run_tool("--plain", input).stdout.lines()[3..8].join("\n") == expected
}

test "the longest name fills the header" with scenarios {
  name = "ABCDEFGHIJKLMNOPQRSTUVWXYZ"
  output = run_tool("--plain", "station {name}\npage 100\nviewer a\n0 100").stdout
  expect output.contains("|P100 {name} 00:00:00|")
}

test "a name that's too long for a row is told of its own 26 cells, and a row of its 40"
    with scenarios {
  wide = "x".repeat(41)
  expect_mistake("station {wide}\npage 100\n", "line 1: a station's name has room for 26 cells")

  expect_mistake(
    "station {wide[..26]}\npage 100\n|{wide}\n",
    "line 3: a row has only 40 cells, and each \{tag} takes one",
  )
}

test "the summary adds up every wait, including those that were given up" with scenarios {
  input = "page 100\npage 101\npage 102\nviewer Di\n0 102\n1.5 100\n1.6 101\n1.9 102"
  expected = """
    == Di ==
    1.50s  gave up on 102 after 1.50s
    1.60s  gave up on 100 after 0.10s
    1.90s  gave up on 101 after 0.30s
    2.96s  102 arrived after 1.06s

    viewer  pages  ready  gave up  waited  longest
    Di          1      0        3   2.96s    1.50s

    """
  expect_waits(input, expected)
}

test "screens are in color unless they're plain" with scenarios {
  expect run_tool("in", file: station).stdout.contains("P100 \x1b[0;38;5;226;48;5;16mTV")
  expect not run_tool("in --plain", file: station).stdout.contains("\x1b")
}

test "a press at the end of time is answered at once" with scenarios {
  result = run_tool("--rows 16", "page 100\nviewer a\n999999999999.99 100")
  expect result.stdout.contains("1000000000000.04s  100 arrived after 0.05s")
}

test "each kind of failure has its exit code" with scenarios {
  expect_mistake("page 100\npage 900", "line 2: a page number is from 100 to 899")

  expect_mistake("", "the magazine has no pages")
  expect run_tool("x")
    == CommandResult { exit_code: 2, stderr: "carousel: \"x\": no such file or folder\n" }
  expect run_tool("in --rows 0", file: station).exit_code == 2
  expect run_tool("--help").stdout.contains("usage")
}

test "a mistake in a script with subpages is reported with its line" with scenarios {
  expect_mistake(
    "page 100\nnext\npage 100 at 5 every 2\nnext\n",
    "line 3: `every` goes on a page's first line, for all its editions",
  )

  expect_mistake(
    "viewer Ann\n604800.01 100\npage 100\nnext\n",
    "line 2: with `next` in a script, no time can be over 604800 seconds",
  )
}

test "a mistake in a `reveal` line is reported with its line" with scenarios {
  expect_mistake(
    "page 300\n|\{conceal}Yes\nreveal 0.99\n",
    "line 3: `reveal` takes from 1 to 600 seconds, to two places at most",
    "--show waits",
  )

  expect_mistake(
    "page 300\nreveal 600\nviewer Ann\n0 300\nreveal 5\n",
    "line 5: `reveal SECONDS` belongs under a page",
    "--show waits",
  )
}

test "a line of pixels that has lost its colon is reported with its line" with scenarios {
  (input, line) = each(
    ("page 100\npicture \{red-blocks}\n:##\n#.\n:##\nviewer A\n0 100\n", 4),
    ("page 100\n|Our logo\npicture \{red-blocks}\n###.###\n#.....#\n###.###\nviewer A\n0 100\n", 4),
    ("page 100\r\npicture \{red-blocks}\r\n:###\r\n:\r\n  # #  \r\nviewer A\r\n0 100\r\n", 5),
    ("page 100\npicture \{red-blocks}\n:##\n.#\n:##\nviewer A\n0 100\n", 4),
  )
  message = "a line of pixels starts with a colon. If this is a comment, put a word in it"
  expect_mistake(input, "line {line}: {message}", "--plain")
}

test "other comments in and around a picture stay comments" with scenarios {
  input = """
    #####
    page 100
    picture \{red-blocks}
    :##
    # the roof
    #
    :#.
    :##

    #####
    |Home
    #.#.#
    viewer A
    0 100
    """
  expected = "== A ==\n0.24s  100 arrived after 0.24s\n"
    + plain_screen("P100 CAROUSEL                   00:00:00", [" 🬴", "Home"])
    + "\nviewer  pages  ready  gave up  waited  longest\n"
    + "A           1      0        0   0.24s    0.24s\n"
  expect run_tool("{in_order} --plain", input) == CommandResult { stdout: expected }
}

test "the help is printed whole, on standard output" with scenarios {
  result = run_tool(each("--help", "-h", "in --plain --help"), file: station)
  expect result.exit_code == 0 and result.stderr == ""
  expect result.stdout.starts_with("usage: carousel [options] [FILE]\nBroadcasts a magazine")
  expect result.stdout.ends_with("\n  -h, --help\n")
}

const demo: [u8] = embed "../examples/gullfax.txt"

test "by default, there are twice as many spare turns as pages" with scenarios {
  expected = """
    The loop has 9 turns, and takes 2.28s.

    100 200 100 200 300 100 200 100 200

    page  popularity  turns  wait at most
    100            1      4         1.00s
    200            1      4         1.00s
    300            0      1         2.52s

    """
  script = "page 100\npage 200\npage 300 popularity 0\n"
  expect run_tool("in --show schedule", file: script) == CommandResult { stdout: expected }
}

test "a second `station` line replaces the first, and `links` doesn't end a picture"
    with scenarios {
  input = """
    station OLD
    station TV
    page 100
    picture \{double}\{red-blocks}
    :#.
    links 100
    :#.
    :##
    :##
    |
    |Home
    viewer A
    0 100
    """
  expected = "== A ==\n0.24s  100 arrived after 0.24s\n"
    + plain_screen("P100 TV                         00:00:00", ["  ▌", "  🬺", "  🬎", "", "Home"])
    + "\nviewer  pages  ready  gave up  waited  longest\n"
    + "A           1      0        0   0.24s    0.24s\n"
  expect run_tool("{in_order} --plain", input) == CommandResult { stdout: expected }
}

test "a screen in color, byte for byte" with scenarios {
  input = """
    station TV
    page 100
    |\{blue}\{background}\{yellow}Hi\{flash}!
    |\{green-blocks}\{separated}#
    viewer A
    0 100
    """
  white = "\x1b[0;38;5;231;48;5;16m"
  yellow = "\x1b[0;38;5;226;48;5;16m"
  cyan = "\x1b[0;38;5;51;48;5;16m"
  green = "\x1b[0;38;5;46;48;5;16m"
  blue_on_blue = "\x1b[0;38;5;21;48;5;21m"
  yellow_on_blue = "\x1b[0;38;5;226;48;5;21m"
  flashing = "\x1b[0;38;5;226;48;5;21;5m"
  reset = "\x1b[0m"
  expected = "== A ==\n0.24s  100 arrived after 0.24s\n"
    + "{white}P100 {yellow}TV{" ".repeat(25)}{cyan}00:00:00{reset}\n"
    + "{white} {blue_on_blue}  {yellow_on_blue}Hi {flashing}!{" ".repeat(33)}{reset}\n"
    + "{white}  {green}⠉{" ".repeat(37)}{reset}\n"
    + "{white}{" ".repeat(40)}{reset}\n".repeat(21)
    + "\n\nviewer  pages  ready  gave up  waited  longest\n"
    + "A           1      0        0   0.24s    0.24s\n"
  expect run_tool("", input) == CommandResult { stdout: expected }
}

test "a mistake between a late line and the first `next` is reported first" with scenarios {
  expect_mistake(
    "viewer A\n604801 100\npage 99\npage 100\nnext\n",
    "line 3: a page number is from 100 to 899",
  )
}

test "a file that's missing, or an option that's out of range, is named" with scenarios {
  expect run_tool("nowhere.txt")
    == CommandResult { exit_code: 2, stderr: "carousel: \"nowhere.txt\": no such file or folder\n" }

  expect run_tool("--rows 17", "page 100\n")
    == CommandResult { exit_code: 2, stderr: "carousel: --rows must be 1 to 16 (see --help)\n" }
}

test "a reader that goes away ends the tool with 141" with scenarios {
  scenarios.run(main, autostart: false, files: [("in", station)], () => {
    process = start_command(each("in", "--help"))
    process.close_output()
    expect process.wait_for_exit(1m) == 141
  })
}

test "the demo station plays, and its quiz keeps its answers until they are revealed"
    with scenarios {
  expected = """
    == Ann ==
    0.24s  100 arrived after 0.24s
    8.00s  101 was ready, with no wait
    12.00s  200 was ready, with no wait
    15.72s  200 changed to edition 2
    20.00s  300 was ready, with no wait

    == Bob ==
    1.40s  gave up on 888 after 0.40s
    5.96s  400 arrived after 4.56s
    9.00s  revealed
    12.72s  888 arrived after 0.72s
    18.00s  777 isn't in the magazine

    viewer  pages  ready  gave up  waited  longest
    Ann         4      3        0   0.24s    0.24s
    Bob         2      0        1   5.68s    4.56s

    """
  expect run_tool("in --show waits", file: demo) == CommandResult { stdout: expected }
  expect run_tool("in --plain", file: demo).stdout.count("bagels") == 1
}
