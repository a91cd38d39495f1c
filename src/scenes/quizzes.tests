// Pages that reveal themselves.
import server/scenarios { CommandResult, run_command }
import ../main { blank_pages, captions, expect_waits, in_order, plain_screen, slowly, with_tool }

// The captions that follow page 300's arrival at 0.96s. It's due to reveal itself at 2.96s.
fn after_quiz_arrives(presses: Str) -> List<Text> {
  pages = "page 300\nreveal 2\n" + blank_pages([400, 500, 600, 700, 800])
  copy captions(pages, "0 300\n{presses}")[1..]
}

test "a quiz page reveals its own answer" with scenarios {
  input = """
    station QUIZ TV
    page 300
    reveal 5
    |What has keys but no locks?
    |\{conceal}A piano.
    viewer Ann
    0 300
    """
  header = "P300 QUIZ TV                    00:00:00"
  expected = "== Ann ==\n0.96s  300 arrived after 0.96s\n"
    + plain_screen(header, ["What has keys but no locks?"])
    + "5.96s  300 revealed itself\n"
    + plain_screen(header, ["What has keys but no locks?", " A piano."])
    + "\nviewer  pages  ready  gave up  waited  longest\n"
    + "Ann         1      0        0   0.96s    0.96s\n"
  with_tool(() => {
    expect run_command("--plain {slowly}", input: input) == CommandResult { stdout: expected }
  })
}

test "the reveal key cancels the count, and dialing the page again restarts it" with scenarios {
  input = """
    page 300
    reveal 2.51
    |\{conceal}Yes
    viewer Ann
    0 300
    2 reveal
    3 reveal
    viewer Bob
    0 300
    5 reveal
    viewer Cy
    0 300
    3.47 reveal
    viewer Di
    0 300
    3 300
    """
  expected = """
    == Ann ==
    0.96s  300 arrived after 0.96s
    2.00s  revealed
    3.00s  concealed

    == Bob ==
    0.96s  300 arrived after 0.96s
    3.47s  300 revealed itself
    5.00s  concealed

    == Cy ==
    0.96s  300 arrived after 0.96s
    3.47s  revealed

    == Di ==
    0.96s  300 arrived after 0.96s
    3.00s  300 was ready, with no wait
    5.51s  300 revealed itself

    viewer  pages  ready  gave up  waited  longest
    Ann         1      0        0   0.96s    0.96s
    Bob         1      0        0   0.96s    0.96s
    Cy          1      0        0   0.96s    0.96s
    Di          2      1        0   0.96s    0.96s

    """
  with_tool(() => expect_waits(input, expected))
}

test "each edition has its own count, or none" with scenarios {
  input = """
    page 300
    reveal 5
    page 300 at 3
    reveal 4
    page 300 at 10
    reveal 4
    page 300 at 12
    viewer Ann
    0 300
    """
  expected = """
    == Ann ==
    0.96s  300 arrived after 0.96s
    3.96s  300 changed to edition 2
    7.96s  300 revealed itself
    10.96s  300 changed to edition 3
    12.96s  300 changed to edition 4

    viewer  pages  ready  gave up  waited  longest
    Ann         1      0        0   0.96s    0.96s

    """
  with_tool(() => expect_waits(input, expected))
}

test "the count runs on through keys that print no screen, and only while the page is on it"
    with scenarios {
  input = """
    page 100
    links 300
    page 200
    page 300
    reveal 2
    page 400
    page 500
    page 600
    viewer Ann
    0 100
    20 red
    21 green
    21.5 777
    viewer Bob
    0 300
    3.5 100
    viewer Cy
    0 100
    20 red
    21 100
    30 red
    """
  expected = """
    == Ann ==
    0.96s  100 arrived after 0.96s
    20.00s  300 was ready, with no wait
    21.00s  green leads nowhere
    21.50s  777 isn't in the magazine
    22.00s  300 revealed itself

    == Bob ==
    2.96s  300 arrived after 2.96s
    4.96s  300 revealed itself
    6.96s  100 arrived after 3.46s

    == Cy ==
    0.96s  100 arrived after 0.96s
    20.00s  300 was ready, with no wait
    21.00s  100 was ready, with no wait
    30.00s  300 was ready, with no wait
    32.00s  300 revealed itself

    viewer  pages  ready  gave up  waited  longest
    Ann         2      1        0   0.96s    0.96s
    Bob         2      0        0   6.42s    3.46s
    Cy          4      3        0   0.96s    0.96s

    """
  with_tool(() => expect_waits(input, expected))
}

test "a page that reveals itself leaves a half-typed number alone" with scenarios {
  with_tool(() => {
    expect after_quiz_arrives("2 77\n3 7")
      == ["2.96s  300 revealed itself", "3.00s  777 isn't in the magazine"]
  })
}

test "each subpage reveals itself, also the one where the page stops turning" with scenarios {
  input = """
    page 300 every 4
    |One\{conceal}A
    next
    |Two\{conceal}B
    reveal 600
    next
    reveal 3
    |Three\{conceal}C
    viewer Ann
    0 300
    """
  expected = """
    == Ann ==
    0.96s  300 arrived after 0.96s (subpage 1 of 3)
    3.96s  300 revealed itself
    4.96s  300 turned to subpage 2 of 3
    7.96s  300 revealed itself
    8.96s  300 turned to subpage 3 of 3
    11.96s  300 revealed itself

    viewer  pages  ready  gave up  waited  longest
    Ann         1      0        0   0.96s    0.96s

    """
  with_tool(() => expect_waits(input, expected))
}

test "a reveal comes before the rows at the same instant, and is dropped if it's any later"
    with scenarios {
  input = """
    page 300 every 2
    reveal 2
    next
    page 301 every 2
    reveal 2.01
    next
    viewer Ann
    0 300
    viewer Bob
    0 301
    """
  expected = """
    == Ann ==
    0.96s  300 arrived after 0.96s (subpage 1 of 2)
    2.96s  300 revealed itself
    2.96s  300 turned to subpage 2 of 2
    4.96s  300 revealed itself

    == Bob ==
    1.96s  301 arrived after 1.96s (subpage 1 of 2)
    3.96s  301 turned to subpage 2 of 2
    5.97s  301 revealed itself

    viewer  pages  ready  gave up  waited  longest
    Ann         1      0        0   0.96s    0.96s
    Bob         1      0        0   1.96s    1.96s

    """
  with_tool(() => expect_waits(input, expected))
}

test "a subpage can be shown for a frame less than its time, so its answer needs that margin"
    with scenarios {
  nexts = "next\n".repeat(5)
  with_margin = """
    == A ==
    0.04s  100 arrived after 0.04s (subpage 1 of 6)
    5.08s  100 revealed itself
    5.16s  100 turned to subpage 2 of 6
    10.20s  100 revealed itself
    10.28s  100 turned to subpage 3 of 6
    15.32s  100 revealed itself
    15.40s  100 turned to subpage 4 of 6
    20.44s  100 revealed itself
    20.56s  100 turned to subpage 5 of 6
    25.60s  100 revealed itself
    25.60s  100 turned to subpage 6 of 6
    30.64s  100 revealed itself

    viewer  pages  ready  gave up  waited  longest
    A           1      0        0   0.04s    0.04s

    """
  without_margin = """
    == A ==
    0.04s  100 arrived after 0.04s (subpage 1 of 6)
    5.09s  100 revealed itself
    5.16s  100 turned to subpage 2 of 6
    10.21s  100 revealed itself
    10.28s  100 turned to subpage 3 of 6
    15.33s  100 revealed itself
    15.40s  100 turned to subpage 4 of 6
    20.45s  100 revealed itself
    20.56s  100 turned to subpage 5 of 6
    25.60s  100 turned to subpage 6 of 6
    30.65s  100 revealed itself

    viewer  pages  ready  gave up  waited  longest
    A           1      0        0   0.04s    0.04s

    """
  (delay, expected) = each(("5.04", with_margin), ("5.05", without_margin))
  input = "page 100 every 5.08\nreveal {delay}\n{nexts}viewer A\n0 100\n"
  with_tool(() => expect_waits(input, expected, "--repeats 0 --rows 16"))
}

test "a viewer who joins part way through a subpage can miss its answer" with scenarios {
  expected = """
    == A ==
    4.24s  100 arrived after 0.24s (subpage 1 of 3)
    8.24s  100 turned to subpage 2 of 3
    13.24s  100 revealed itself
    16.24s  100 turned to subpage 3 of 3
    21.24s  100 revealed itself

    viewer  pages  ready  gave up  waited  longest
    A           1      0        0   0.24s    0.24s

    """
  input = "page 100 every 8\nreveal 5\nnext\nnext\nviewer A\n4 100\n"
  with_tool(() => expect_waits(input, expected, in_order))
}

test "dialing a page again can cost an answer, and so can catching up after a hold" with scenarios {
  input = """
    page 100 every 8
    reveal 5
    next
    next
    viewer A
    0 100
    4 100
    viewer B
    0 100
    1 hold
    12 100
    """
  expected = """
    == A ==
    0.24s  100 arrived after 0.24s (subpage 1 of 3)
    4.00s  100 was ready, with no wait (subpage 1 of 3)
    8.24s  100 turned to subpage 2 of 3
    13.24s  100 revealed itself
    16.24s  100 turned to subpage 3 of 3
    21.24s  100 revealed itself

    == B ==
    0.24s  100 arrived after 0.24s (subpage 1 of 3)
    1.00s  100 held
    12.00s  100 was ready, with no wait (subpage 1 of 3)
    12.24s  100 turned to subpage 2 of 3
    16.24s  100 turned to subpage 3 of 3
    21.24s  100 revealed itself

    viewer  pages  ready  gave up  waited  longest
    A           2      1        0   0.24s    0.24s
    B           2      1        0   0.24s    0.24s

    """
  with_tool(() => expect_waits(input, expected, in_order))
}

test "a hold doesn't stop the count, but keeps the reveal back until it ends" with scenarios {
  held = "1.00s  300 held"
  with_tool(() => {
    expect after_quiz_arrives("1 hold") == [held]
    expect after_quiz_arrives("2.96 hold") == ["2.96s  300 held"]
    expect after_quiz_arrives("1 hold\n2 hold")
      == [held, "2.00s  300 released", "2.96s  300 revealed itself"]
    expect after_quiz_arrives("1 hold\n5 red\n9.01 hold")
      == [held, "5.00s  red leads nowhere", "9.01s  300 released", "9.01s  300 revealed itself"]
    expect after_quiz_arrives("1 hold\n9 777")
      == [held, "9.00s  777 isn't in the magazine", "9.00s  300 revealed itself"]
    expect after_quiz_arrives("1 hold\n9 700")
      == [held, "9.00s  300 revealed itself", "10.96s  700 arrived after 1.96s"]
  })
}

test "a page that's left on hold never reveals itself" with scenarios {
  input = "page 100\nreveal 2\nviewer A\n0 100\n1 hold\nviewer B\n0 100\n1 hold\n9 hold\n"
  expected = """
    == A ==
    0.24s  100 arrived after 0.24s
    1.00s  100 held

    == B ==
    0.24s  100 arrived after 0.24s
    1.00s  100 held
    9.00s  100 released
    9.00s  100 revealed itself

    viewer  pages  ready  gave up  waited  longest
    A           1      0        0   0.24s    0.24s
    B           1      0        0   0.24s    0.24s

    """
  with_tool(() => expect_waits(input, expected, in_order))
}

test "a reveal that a hold kept back gives way to presses, and to an awaited page" with scenarios {
  (held, released) = ("1.00s  300 held", "9.00s  300 released")
  with_tool(() => {
    expect after_quiz_arrives("1 hold\n9 hold hold") == [held, released, "9.00s  300 held"]
    expect after_quiz_arrives("1 hold\n5 reveal\n9 hold") == [held, "5.00s  revealed", released]
    expect after_quiz_arrives("1 hold\n9 300")
      == [held, "9.00s  300 was ready, with no wait", "11.00s  300 revealed itself"]
    expect after_quiz_arrives("1 700 hold") == [held, "4.96s  700 arrived after 3.96s"]
  })
}

test "a dial that ends a hold restarts the count, or lets the answer out if its page is missing"
    with scenarios {
  input = """
    page 100 every 8
    reveal 5
    next
    next
    viewer A
    0 100
    1 hold
    12 100
    viewer B
    0 100
    1 hold
    6 red
    7 777
    """
  expected = """
    == A ==
    0.24s  100 arrived after 0.24s (subpage 1 of 3)
    1.00s  100 held
    12.00s  100 was ready, with no wait (subpage 1 of 3)
    12.24s  100 turned to subpage 2 of 3
    16.24s  100 turned to subpage 3 of 3
    21.24s  100 revealed itself

    == B ==
    0.24s  100 arrived after 0.24s (subpage 1 of 3)
    1.00s  100 held
    6.00s  red leads nowhere
    7.00s  777 isn't in the magazine
    7.00s  100 revealed itself
    8.24s  100 turned to subpage 2 of 3
    13.24s  100 revealed itself
    16.24s  100 turned to subpage 3 of 3
    21.24s  100 revealed itself

    viewer  pages  ready  gave up  waited  longest
    A           2      1        0   0.24s    0.24s
    B           1      0        0   0.24s    0.24s

    """
  with_tool(() => expect_waits(input, expected, in_order))
}
