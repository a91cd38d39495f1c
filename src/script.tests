const sample = """
  # Pages can come in any order.
  station \{red}TV

  page 300
  |plain
  page 100 popularity 7
    links 300 - 899
    picture \{red-blocks}
    :##
    :#.
    :#.
    :.#
    | after
  page 100 at 1.5
  |second

  viewer Ann Lee
  0 10
  0.05 0 up reveal
  """

fn row(text: Str) -> codes.Row { markup.to_row(markup.to_bytes(text)) }

test "a script with one of everything" {
  text = each(sample, "\u{feff}" + sample.replace("\n", "\r\n"))
  script = parse(text)
  [front, other] = script.magazine.pages else panic("expected two pages")
  expect script.magazine.name == [1, 'T', 'V']
  expect (front.number, front.popularity, other.number, other.popularity) == (100, 7, 300, 1)

  [first, second] = front.editions else panic("expected two editions")
  expect first.body[..4] == [row(`{red-blocks}🬕`), row(`{red-blocks}🬁`), row(" after"), row("")]
  expect Link.all[..4].map(link => packet.read_link(first.links, link)) == [300, none, 899, none]
  expect second.from == 150 and second.links == first.links
  expect second.body[..2] == [row("second"), row("")]

  [ann] = script.viewers else panic("expected one viewer")
  expect ann.name == "Ann Lee"
  expect ann.presses.map(press => press.time) == [0, 0, 5, 5, 5]
  expect ann.presses.map(press => press.key)
    == [:digit(1), :digit(0), :digit(0), :link(:up), :reveal_key]
}

test "a picture's lines of pixels go from top to bottom" {
  script = parse("page 100\npicture \{red-blocks}\n:#\n:..#\n:....#\n:#\n:..#")
  expect script.magazine.pages[0].editions[0].body[..2]
    == [row(`{red-blocks}🬀🬃🬏`), row(`{red-blocks}🬀🬃`)]
}

test "two lines of presses can have the same time" {
  script = parse("page 100\nviewer a\n1 up\n1 down")
  expect script.viewers[0].presses
    == [Press { time: 100, key: :link(:up) }, Press { time: 100, key: :link(:down) }]
}

// The mistake is on the last line.
fn expect_refused(lines: Str, problem: Problem) {
  text = "page 100\n{lines}"
  _ = parse(text) catch mistake {
    expect mistake == Mistake { line: text.lines().size, message: problem.message }
    return
  }

  panic("this was accepted: {lines}")
}

test "mistakes in pages" {
  expect_refused("pages 101", :unknown_line)
  expect_refused("0 100", :unknown_line)
  expect_refused("station " + "x".repeat(27), :long_name)
  expect_refused("station TV\n|row", :unknown_line)
  expect_refused("page", :bad_page_line)
  expect_refused("page 100 at 1 popularity 2", :bad_page_line)
  expect_refused("page 99", :bad_page_number)
  expect_refused("links 900", :bad_page_number)
  expect_refused("page 101 popularity -1", :bad_popularity)
  expect_refused("page 101 popularity 9223372036854775808", :bad_popularity)
  expect_refused("page 100", :repeated_page)
  expect_refused("page 101 at 1", :no_first_edition)
  expect_refused("page 100 at 0", :early_edition)
  expect_refused("page 100 at 2\npage 100 at 1.99", :early_edition)
  expect_refused("links - - - - 100", :bad_links)
  expect_refused("|\n".repeat(23) + "|", :too_many_rows)
  expect_refused("|\n".repeat(22) + "picture \{red-blocks}\n:\n:\n:\n:", :too_many_rows)
  expect_refused("picture \{red-blocks}\n|\n:#", :no_picture)
}

test "mistakes in viewers" {
  expect_refused("viewer", :bad_viewer_name)
  expect_refused("viewer \x1b[2J", :bad_viewer_name)
  expect_refused("viewer a\n|row", :unknown_line)
  expect_refused("viewer a\n1", :bad_key)
  expect_refused("viewer a\n1 100 pink", :bad_key)
  expect_refused("viewer a\n2 up\n1.99 up", :early_press)
  for time in ["1.", "1.234", "1s", "1.-2", "1000000000000"] {
    expect_refused("viewer a\n{time} up", :bad_time)
  }
}

test "other mistakes" {
  expect parse("") fails Mistake { line: none, .. }
  expect parse([0xff]) fails Mistake { line: 1, message: "the line isn't UTF-8" }
  expect parse("page 100\n|\{pink}") fails Mistake { line: 2, message: "there's no such \{tag}" }
}

test "damage never makes the parser panic" (damage: List<(u16, u8?)>) {
  var input = copy sample.bytes
  for (position, new_byte) in damage.first_items(3) {
    at = Int(position) % input.size
    if new_byte is some(byte) { input[at] = byte } else { _ = input.remove(at) }
  }

  _ = parse(input) catch _ { return }
}
