// Dialing pages, by their digits and by their links.
import server/scenarios
import ../main { blank_pages, captions, expect_waits, in_order, with_tool }

test "a slip on the keypad doesn't spoil the numbers that are typed later" with scenarios {
  with_tool(() => {
    expect captions(blank_pages([100, 123, 234]), "0 1001\n10 234\n20 123", in_order) == [
      "0.24s  100 arrived after 0.24s",
      "10.00s  234 was ready, with no wait",
      "20.00s  123 was ready, with no wait",
    ]

    expect captions(blank_pages([100, 501]), "0 950\n60 100", in_order)
      == ["60.24s  100 arrived after 0.24s"]
  })
}

test "each gap between digits may be 3 seconds, and no more" with scenarios {
  with_tool(() => {
    expect captions(blank_pages([100, 201]), "0 2\n3 0\n6 1", in_order)
      == ["6.48s  201 arrived after 0.48s"]
    expect captions(blank_pages([100, 210]), "0 2\n3.01 100", in_order)
      == ["3.72s  100 arrived after 0.71s"]
    expect captions(blank_pages([100, 201]), "0 2\n3 0\n6.01 1", in_order) == []
    expect captions(blank_pages([100, 501]), "0 950\n1 100", in_order)
      == ["1.48s  501 arrived after 0.48s"]
  })
}

test "a late digit starts a new number, unless it's 0 or 9" with scenarios {
  with_tool(() => {
    expect captions(blank_pages([100, 201]), "0 10\n4 {each(0, 9)}\n5 201", in_order)
      == ["5.48s  201 arrived after 0.48s"]
  })
}

test "a wait goes on while a half-typed number is forgotten" with scenarios {
  presses = "0 600\n0.5 3\n4 6\n4.5 00\n9 100"
  with_tool(() => {
    expect captions(blank_pages([100, 200, 300, 400, 500, 600]), presses)
      == ["5.96s  600 arrived after 5.96s", "9.00s  100 was ready, with no wait"]
  })
}

test "keys follow the last `links` line and wrap around, and each `viewer` line has its own set"
    with scenarios {
  input = """
    page 100
    links 200 200
    links - 300
    page 100 at 10
    page 200
    page 300
    page 899
    viewer Ann
    0 300
    0.5 899
    2 899
    5 up
    14 red
    15 green
    viewer Ann
    0 100
    1 down
    """
  expected = """
    == Ann ==
    0.50s  gave up on 300 after 0.50s
    3.96s  899 arrived after 3.46s
    5.00s  100 was ready, with no wait
    12.96s  100 changed to edition 2
    14.00s  red leads nowhere
    15.00s  300 was ready, with no wait

    == Ann ==
    0.96s  100 arrived after 0.96s
    3.96s  899 arrived after 2.96s

    viewer  pages  ready  gave up  waited  longest
    Ann         3      2        1   3.96s    3.46s
    Ann         2      0        0   3.92s    2.96s

    """
  with_tool(() => expect_waits(input, expected))
}
