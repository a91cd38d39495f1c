// How a mistake in a script is reported.
import server/scenarios
import ../main { expect_mistake, with_tool }

test "a name that's too long for a row is told of its own 26 cells, and a row of its 40"
    with scenarios {
  wide = "x".repeat(41)
  with_tool(() => {
    expect_mistake("station {wide}\npage 100\n", "line 1: a station's name has room for 26 cells")

    expect_mistake(
      "station {wide[..26]}\npage 100\n|{wide}\n",
      "line 3: a row has only 40 cells, and each \{tag} takes one",
    )
  })
}

test "a mistake in a script with subpages is reported with its line" with scenarios {
  with_tool(() => {
    expect_mistake(
      "page 100\nnext\npage 100 at 5 every 2\nnext\n",
      "line 3: `every` goes on a page's first line, for all its editions",
    )

    expect_mistake(
      "viewer Ann\n604800.01 100\npage 100\nnext\n",
      "line 2: with `next` in a script, no time can be over 604800 seconds",
    )
  })
}

test "a mistake between a late line and the first `next` is reported first" with scenarios {
  with_tool(() => {
    expect_mistake(
      "viewer A\n604801 100\npage 99\npage 100\nnext\n",
      "line 3: a page number is from 100 to 899",
    )
  })
}

test "a mistake in a `reveal` line is reported with its line" with scenarios {
  with_tool(() => {
    expect_mistake(
      "page 300\n|\{conceal}Yes\nreveal 0.99\n",
      "line 3: `reveal` takes from 1 to 600 seconds, to two places at most",
      "--show waits",
    )

    expect_mistake(
      "page 300\nreveal 600\nviewer Ann\n0 300\nreveal 5\n",
      "line 5: `reveal SECONDS` belongs under a page",
      "--show waits",
    )
  })
}

test "a line of pixels that has lost its colon is reported with its line" with scenarios {
  (input, line) = each(
    ("page 100\npicture \{red-blocks}\n:##\n#.\n:##\nviewer A\n0 100\n", 4),
    ("page 100\n|Our logo\npicture \{red-blocks}\n###.###\n#.....#\n###.###\nviewer A\n0 100\n", 4),
    ("page 100\r\npicture \{red-blocks}\r\n:###\r\n:\r\n  # #  \r\nviewer A\r\n0 100\r\n", 5),
    ("page 100\npicture \{red-blocks}\n:##\n.#\n:##\nviewer A\n0 100\n", 4),
  )
  message = "a line of pixels starts with a colon. If this is a comment, put a word in it"
  with_tool(() => expect_mistake(input, "line {line}: {message}", "--plain"))
}
