// The hold key. What it does to a page's own reveal is in quizzes.tests.
import server/scenarios { run_command }
import ../main { expect_waits, slowly, with_tool }

test "a held page stays put, and turns again once it's released" with scenarios {
  input = """
    page 100 every 3
    next
    next
    page 100 at 30
    next
    next
    viewer Ann
    0 hold
    0 100
    3.5 hold
    4 reveal
    5 red
    7.5 hold
    viewer Bob
    0 100
    1 hold
    9.5 hold
    13 hold
    """
  expected = """
    == Ann ==
    0.00s  nothing to hold
    0.96s  100 arrived after 0.96s (subpage 1 of 3)
    3.50s  100 held
    4.00s  revealed
    5.00s  red leads nowhere
    7.50s  100 released
    8.96s  100 turned to subpage 3 of 3
    9.96s  100 turned to subpage 1 of 3
    12.96s  100 turned to subpage 2 of 3
    30.96s  100 changed to edition 2 (subpage 2 of 3)
    33.96s  100 turned to subpage 3 of 3
    36.96s  100 turned to subpage 1 of 3

    == Bob ==
    0.96s  100 arrived after 0.96s (subpage 1 of 3)
    1.00s  100 held
    9.50s  100 released
    12.96s  100 turned to subpage 2 of 3
    13.00s  100 held

    viewer  pages  ready  gave up  waited  longest
    Ann         1      0        0   0.96s    0.96s
    Bob         1      0        0   0.96s    0.96s

    """
  with_tool(() => expect_waits(input, expected))
}

test "a dial or an arrival ends a hold, and hold abandons a half-typed number" with scenarios {
  input = """
    page 100 every 1
    next
    page 200
    page 300
    page 400
    page 500
    page 600
    viewer Ann
    0 100
    1 hold
    2 777
    8 hold
    9 100
    13.5 hold
    viewer Bob
    0 100
    5.5 600
    5.5 hold
    12 hold
    viewer Cy
    0 600
    6 1
    6 hold
    6 00
    7 hold
    """
  expected = """
    == Ann ==
    0.96s  100 arrived after 0.96s (subpage 1 of 2)
    1.00s  100 held
    2.00s  777 isn't in the magazine
    6.96s  100 turned to subpage 2 of 2
    8.00s  100 held
    9.00s  100 was ready, with no wait (subpage 2 of 2)
    12.96s  100 turned to subpage 1 of 2
    13.50s  100 held

    == Bob ==
    0.96s  100 arrived after 0.96s (subpage 1 of 2)
    5.50s  100 held
    5.96s  600 arrived after 0.46s
    12.00s  600 held

    == Cy ==
    5.96s  600 arrived after 5.96s
    6.00s  600 held
    7.00s  600 released

    viewer  pages  ready  gave up  waited  longest
    Ann         2      1        0   0.96s    0.96s
    Bob         2      0        0   1.42s    0.96s
    Cy          1      0        0   5.96s    5.96s

    """
  with_tool(() => expect_waits(input, expected))
}

test "holding and releasing print no screen" with scenarios {
  input = "page 100\nviewer Ann\n0 hold 100\n1 hold\n2 hold"
  with_tool(() => {
    output = run_command("--plain {slowly}", input: input).stdout
    expect output.starts_with("== Ann ==\n0.00s  nothing to hold\n0.96s  100 arrived")
    expect output.contains("|\n\n1.00s  100 held\n2.00s  100 released\n\nviewer")
  })
}
