// What the screens look like.
import server/scenarios { CommandResult, run_command }
import ../main { in_order, plain_screen, slowly, station, with_tool }

test "a screen follows each change, and reveal shows what was concealed" with scenarios {
  header = "P100 TV                         00:00:03"
  expected = "== Cy ==\n3.96s  100 arrived after 2.96s\n"
    + plain_screen(header, ["Hello"])
    + "5.00s  revealed\n"
    + plain_screen(header, ["Hello you"])
    + "6.00s  concealed\n"
    + plain_screen(header, ["Hello"])
  input = station + "\nviewer Cy\n1 100\n5 reveal\n6 reveal"
  with_tool(() => {
    output = run_command("--plain {slowly}", input: input).stdout
    expect output.contains(expected)
    expect output.contains(plain_screen("P101 TV                         00:00:04", ["New news"]))
  })
}

test "the longest name fills the header" with scenarios {
  name = "ABCDEFGHIJKLMNOPQRSTUVWXYZ"
  with_tool(() => {
    output = run_command("--plain", input: "station {name}\npage 100\nviewer a\n0 100").stdout
    expect output.contains("|P100 {name} 00:00:00|")
  })
}

test "a double-height picture is shown whole" with scenarios {
  input = "page 100\npicture \{double}\{red-blocks}\n:##\n:##\n:##\n:#\n:#\n:#\nviewer a\n0 100"
  expected = ["█", "█", "▌", "▌", " "].map(block => "|  {block}{" ".repeat(37)}|").join("\n")
  with_tool(() => {
    expect run_command("--plain", input: input).stdout.lines()[3..8].join("\n") == expected
  })
}

test "a second `station` line replaces the first, and `links` doesn't end a picture"
    with scenarios {
  input = """
    station OLD
    station TV
    page 100
    picture \{double}\{red-blocks}
    :#.
    links 100
    :#.
    :##
    :##
    |
    |Home
    viewer A
    0 100
    """
  expected = "== A ==\n0.24s  100 arrived after 0.24s\n"
    + plain_screen("P100 TV                         00:00:00", ["  ▌", "  🬺", "  🬎", "", "Home"])
    + "\nviewer  pages  ready  gave up  waited  longest\n"
    + "A           1      0        0   0.24s    0.24s\n"
  with_tool(() => {
    expect run_command("{in_order} --plain", input: input) == CommandResult { stdout: expected }
  })
}

test "other comments in and around a picture stay comments" with scenarios {
  input = """
    #####
    page 100
    picture \{red-blocks}
    :##
    # the roof
    #
    :#.
    :##

    #####
    |Home
    #.#.#
    viewer A
    0 100
    """
  expected = "== A ==\n0.24s  100 arrived after 0.24s\n"
    + plain_screen("P100 CAROUSEL                   00:00:00", [" 🬴", "Home"])
    + "\nviewer  pages  ready  gave up  waited  longest\n"
    + "A           1      0        0   0.24s    0.24s\n"
  with_tool(() => {
    expect run_command("{in_order} --plain", input: input) == CommandResult { stdout: expected }
  })
}

test "screens are in color unless they're plain" with scenarios {
  with_tool(() => {
    expect run_command("in").stdout.contains("P100 \x1b[0;38;5;226;48;5;16mTV")
    expect not run_command("in --plain").stdout.contains("\x1b")
  })
}

test "a screen in color, byte for byte" with scenarios {
  input = """
    station TV
    page 100
    |\{blue}\{background}\{yellow}Hi\{flash}!
    |\{green-blocks}\{separated}#
    viewer A
    0 100
    """
  white = "\x1b[0;38;5;231;48;5;16m"
  yellow = "\x1b[0;38;5;226;48;5;16m"
  cyan = "\x1b[0;38;5;51;48;5;16m"
  green = "\x1b[0;38;5;46;48;5;16m"
  blue_on_blue = "\x1b[0;38;5;21;48;5;21m"
  yellow_on_blue = "\x1b[0;38;5;226;48;5;21m"
  flashing = "\x1b[0;38;5;226;48;5;21;5m"
  reset = "\x1b[0m"
  expected = "== A ==\n0.24s  100 arrived after 0.24s\n"
    + "{white}P100 {yellow}TV{" ".repeat(25)}{cyan}00:00:00{reset}\n"
    + "{white} {blue_on_blue}  {yellow_on_blue}Hi {flashing}!{" ".repeat(33)}{reset}\n"
    + "{white}  {green}⠉{" ".repeat(37)}{reset}\n"
    + "{white}{" ".repeat(40)}{reset}\n".repeat(21)
    + "\n\nviewer  pages  ready  gave up  waited  longest\n"
    + "A           1      0        0   0.24s    0.24s\n"
  with_tool(() => {
    expect run_command("", input: input) == CommandResult { stdout: expected }
  })
}
