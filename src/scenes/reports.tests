// The waits, the summary and the schedule.
import server/scenarios { CommandResult, run_command, write_file }
import ../main { expect_waits, slowly, station, with_tool }

test "each viewer's waits, worked by hand" with scenarios {
  expected = """
    == Ann ==
    0.96s  100 arrived after 0.96s
    3.00s  101 was ready, with no wait
    4.96s  101 changed to edition 2
    9.00s  green leads nowhere
    9.00s  777 isn't in the magazine

    == Bob ==
    1.00s  gave up on 102 after 0.50s
    1.96s  101 arrived after 0.96s
    4.96s  101 changed to edition 2

    viewer  pages  ready  gave up  waited  longest
    Ann         2      1        0   0.96s    0.96s
    Bob         1      0        1   1.46s    0.96s

    """
  with_tool(() => {
    expect run_command("in --show waits {slowly}") == CommandResult { stdout: expected }
    expect run_command("--show waits {slowly}", input: station).stdout == expected
  })
}

test "the summary adds up every wait, including those that were given up" with scenarios {
  input = "page 100\npage 101\npage 102\nviewer Di\n0 102\n1.5 100\n1.6 101\n1.9 102"
  expected = """
    == Di ==
    1.50s  gave up on 102 after 1.50s
    1.60s  gave up on 100 after 0.10s
    1.90s  gave up on 101 after 0.30s
    2.96s  102 arrived after 1.06s

    viewer  pages  ready  gave up  waited  longest
    Di          1      0        3   2.96s    1.50s

    """
  with_tool(() => expect_waits(input, expected))
}

test "a press at the end of time is answered at once" with scenarios {
  with_tool(() => {
    result = run_command("--rows 16", input: "page 100\nviewer a\n999999999999.99 100")
    expect result.stdout.contains("1000000000000.04s  100 arrived after 0.05s")
  })
}

test "the schedule gives the popular page every other turn" with scenarios {
  expected = """
    The loop has 6 turns, and takes 1.20s.

    100 101 100 102 100 103

    page  popularity  turns  wait at most
    100           90      3         0.60s
    101            1      1         1.40s
    102            0      1         1.40s
    103            1      1         1.40s

    """
  input = "page 100 popularity 90\npage 101\npage 102 popularity 0\npage 103"
  with_tool(() => {
    expect run_command("--show schedule --repeats 2 --rows 5", input: input)
      == CommandResult { stdout: expected }
  })
}

test "by default, there are twice as many spare turns as pages" with scenarios {
  expected = """
    The loop has 9 turns, and takes 2.28s.

    100 200 100 200 300 100 200 100 200

    page  popularity  turns  wait at most
    100            1      4         1.00s
    200            1      4         1.00s
    300            0      1         2.52s

    """
  with_tool(() => {
    write_file("tv.txt", "page 100\npage 200\npage 300 popularity 0\n")
    expect run_command("tv.txt --show schedule") == CommandResult { stdout: expected }
  })
}

const demo: [u8] = embed "../../examples/gullfax.txt"

test "the demo station plays, and its quiz keeps its answers until they are revealed"
    with scenarios {
  expected = """
    == Ann ==
    0.24s  100 arrived after 0.24s
    8.00s  101 was ready, with no wait
    12.00s  200 was ready, with no wait
    15.72s  200 changed to edition 2
    20.00s  300 was ready, with no wait

    == Bob ==
    1.40s  gave up on 888 after 0.40s
    5.96s  400 arrived after 4.56s
    9.00s  revealed
    12.72s  888 arrived after 0.72s
    18.00s  777 isn't in the magazine

    viewer  pages  ready  gave up  waited  longest
    Ann         4      3        0   0.24s    0.24s
    Bob         2      0        1   5.68s    4.56s

    """
  with_tool(() => {
    write_file("demo", demo)
    expect run_command("demo --show waits") == CommandResult { stdout: expected }
    expect run_command("demo --plain").stdout.count("bagels") == 1
  })
}
