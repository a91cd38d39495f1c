// These helpers run the real main on a simulated machine. The tests of its options and exit codes
// follow them, and those of what it prints are in scenes/.
import server/scenarios { CommandResult, run_command, start_command }

// A small station, for tests that need no particular one.
pub const station = """
  station TV
  page 100 popularity 5
  links 101
  |Hello\{conceal}you
  page 101
  |Old news
  page 102
  page 101 at 4
  |New news

  viewer Ann
  0 100
  3 red
  9 green 777

  viewer Bob
  0.5 102
  1 101
  """

// With these options, the pages go in order, at the usual four rows a frame.
pub const in_order = "--repeats 0 --rows 4"

// With these, they go in order and take a second each.
pub const slowly = "--repeats 0 --rows 1"

// Starts a machine whose file "in" has that station. Each test calls this once, and runs all its
// commands and helpers inside, since `--thorough` only damages input on a test's first machine.
pub fn with_tool(scene: fn()) {
  scenarios.run(main, autostart: false, files: [("in", station)], scene)
}

pub fn expect_waits(input: Str, expected: Str, options: Str = slowly) {
  expect run_command("--show waits {options}", input: input) == CommandResult { stdout: expected }
}

pub fn expect_mistake(input: Str, message: Str, options: Str = "") {
  expect run_command(options, input: input)
    == CommandResult { exit_code: 1, stderr: "carousel: {message}\n" }
}

// What one viewer is told about these presses, without their name or the summary.
pub fn captions(pages: Str, presses: Str, options: Str = slowly) -> List<Text> {
  result = run_command("--show waits {options}", input: "{pages}viewer Ann\n{presses}")
  expect result.exit_code == 0 and result.stderr == ""
  result.stdout.cut_text("\n\n").0.lines()[1..].map(line => "{line}")
}

pub fn blank_pages(numbers: [Int]) -> Text { numbers.map(number => "page {number}\n").join("") }

// A screen as `--plain` draws it, with blank rows under the ones that are given.
pub fn plain_screen(header: Str, rows: [Str]) -> Text {
  top = "|{header}|\n" + rows.map(row => "|{row.pad_end(40)}|\n").join("")
  top + "|{" ".repeat(40)}|\n".repeat(23 - rows.size) + "\n"
}

test "each kind of failure has its exit code" with scenarios {
  with_tool(() => {
    expect_mistake("page 100\npage 900", "line 2: a page number is from 100 to 899")
    expect_mistake("", "the magazine has no pages")
    expect run_command("x")
      == CommandResult { exit_code: 2, stderr: "carousel: \"x\": no such file or folder\n" }
    expect run_command("in --rows 0").exit_code == 2
    expect run_command("--help").stdout.contains("usage")
  })
}

test "the help is printed whole, on standard output" with scenarios {
  with_tool(() => {
    result = run_command(each("--help", "-h", "in --plain --help"))
    expect result.exit_code == 0 and result.stderr == ""
    expect result.stdout.starts_with("usage: carousel [options] [FILE]\nBroadcasts a magazine")
    expect result.stdout.ends_with("\n  -h, --help\n")
  })
}

test "a file that's missing, or an option that's out of range, is named" with scenarios {
  with_tool(() => {
    expect run_command("nowhere.txt") == CommandResult {
      exit_code: 2,
      stderr: "carousel: \"nowhere.txt\": no such file or folder\n",
    }

    expect run_command("--rows 17", input: "page 100\n")
      == CommandResult { exit_code: 2, stderr: "carousel: --rows must be 1 to 16 (see --help)\n" }
  })
}

test "a reader that goes away ends the tool with 141" with scenarios {
  with_tool(() => {
    process = start_command(each("in", "--help"))
    process.close_output()
    expect process.wait_for_exit(1m) == 141
  })
}
