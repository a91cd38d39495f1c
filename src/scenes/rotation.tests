// Pages that turn through their subpages.
import server/scenarios { CommandResult, run_command }
import ../main { expect_waits, plain_screen, slowly, with_tool }

test "a page turns to its next subpage, which is concealed again" with scenarios {
  input = """
    station TV
    page 100 every 2
    |First half
    |\{conceal}one
    next
    |Second half
    |\{conceal}two
    links 100
    viewer Ann
    0 100
    1 reveal
    """
  expected = "== Ann ==\n0.96s  100 arrived after 0.96s (subpage 1 of 2)\n"
    + plain_screen("P100 TV                         00:00:00", ["First half"])
    + "1.00s  revealed\n"
    + plain_screen("P100 TV                         00:00:00", ["First half", " one"])
    + "2.96s  100 turned to subpage 2 of 2\n"
    + plain_screen("P100 TV                         00:00:02", ["Second half"])
    + "\nviewer  pages  ready  gave up  waited  longest\n"
    + "Ann         1      0        0   0.96s    0.96s\n"
  with_tool(() => {
    expect run_command("--plain {slowly}", input: input) == CommandResult { stdout: expected }
  })
}

test "a viewer joins the rotation where it is, and sees it once around" with scenarios {
  input = """
    page 100
    page 200 popularity 0 every 1
    next
    next
    page 300
    page 400
    next
    page 500 every 600
    page 600
    viewer Ann
    0 200
    viewer Bob
    20 400
    viewer Cy
    604800 200
    """
  expected = """
    == Ann ==
    1.96s  200 arrived after 1.96s (subpage 1 of 3)
    7.96s  200 turned to subpage 2 of 3
    13.96s  200 turned to subpage 3 of 3

    == Bob ==
    21.96s  400 arrived after 1.96s (subpage 2 of 2)
    27.96s  400 turned to subpage 1 of 2

    == Cy ==
    604801.96s  200 arrived after 1.96s (subpage 1 of 3)
    604807.96s  200 turned to subpage 2 of 3
    604813.96s  200 turned to subpage 3 of 3

    viewer  pages  ready  gave up  waited  longest
    Ann         1      0        0   1.96s    1.96s
    Bob         1      0        0   1.96s    1.96s
    Cy          1      0        0   1.96s    1.96s

    """
  with_tool(() => expect_waits(input, expected))
}

test "each later edition is printed, and turns once around" with scenarios {
  input = """
    page 100 every 4
    next
    next
    page 100 at 2
    next
    next
    page 100 at 7.5
    next
    next
    page 100 at 21
    next
    page 100 at 40
    page 200
    viewer Ann
    0 100
    """
  expected = """
    == Ann ==
    0.96s  100 arrived after 0.96s (subpage 1 of 3)
    2.96s  100 changed to edition 2 (subpage 1 of 3)
    4.96s  100 turned to subpage 2 of 3
    8.96s  100 changed to edition 3 (subpage 3 of 3)
    12.96s  100 turned to subpage 1 of 3
    16.96s  100 turned to subpage 2 of 3
    22.96s  100 changed to edition 4 (subpage 1 of 2)
    26.96s  100 turned to subpage 2 of 2
    40.96s  100 changed to edition 5

    viewer  pages  ready  gave up  waited  longest
    Ann         1      0        0   0.96s    0.96s

    """
  with_tool(() => expect_waits(input, expected))
}

test "a page that was caught ahead keeps turning off the screen" with scenarios {
  input = """
    page 100
    page 200 every 5
    next
    links 300
    next
    page 300
    page 400
    page 500
    viewer Ann
    0 100
    11.5 up
    13 red
    viewer Bob
    0 100
    12 up
    """
  expected = """
    == Ann ==
    0.96s  100 arrived after 0.96s
    11.50s  200 was ready, with no wait (subpage 2 of 3)
    11.96s  200 turned to subpage 3 of 3
    13.00s  300 was ready, with no wait

    == Bob ==
    0.96s  100 arrived after 0.96s
    12.00s  200 was ready, with no wait (subpage 3 of 3)
    16.96s  200 turned to subpage 1 of 3
    21.96s  200 turned to subpage 2 of 3

    viewer  pages  ready  gave up  waited  longest
    Ann         3      2        0   0.96s    0.96s
    Bob         2      1        0   0.96s    0.96s

    """
  with_tool(() => expect_waits(input, expected))
}
