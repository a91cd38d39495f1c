import ./screen

const sample = """
  # Pages can come in any order.
  station \{red}TV

  page 300
  |plain
  page 100 popularity 7
    links 300 - 899
    picture \{red-blocks}
    :##
    :#.
    :#.
    reveal 2.5
    :.#
    | after
  page 100 at 1.5
  |second

  viewer Ann Lee
  0 10
  0.05 0 up reveal
  """

fn row(text: Str) -> codes.Row { markup.to_row(markup.to_bytes(text)) }

fn mistake_in(input: [u8]) -> Mistake? {
  _ = parse(input) catch mistake { return mistake }
  none
}

// The lines go under `page 100`, and the mistake is on the last of them.
fn expect_refused(lines: Str, problem: Problem) {
  text = "page 100\n{lines}"
  expect mistake_in(text) == Mistake { line: text.lines().size, message: problem.message }
}

test "a script with one of everything" {
  text = each(sample, "\u{feff}" + sample.replace("\n", "\r\n"))
  script = parse(text)
  [front, other] = script.magazine.pages else panic("expected two pages")
  expect script.magazine.name == [1, 'T', 'V']
  expect (front.number, front.popularity, other.number, other.popularity) == (100, 7, 300, 1)

  [first, second] = front.editions else panic("expected two editions")
  expect first.subpages[0][..4]
    == [row(`{red-blocks}🬕`), row(`{red-blocks}🬁`), row(" after"), row("")]
  expect Link.all[..4].map(link => packet.read_link(first.links, link)) == [300, none, 899, none]
  expect first.reveal_delay == 250
  expect second.from == 150 and second.links == first.links
  expect second.subpages[0][..2] == [row("second"), row("")]

  [ann] = script.viewers else panic("expected one viewer")
  expect ann.name == "Ann Lee"
  expect ann.presses.map(press => press.time) == [0, 0, 5, 5, 5]
  expect ann.presses.map(press => press.key)
    == [:digit(1), :digit(0), :digit(0), :link(:up), :reveal_key]
}

test "a picture's lines of pixels go from top to bottom" {
  script = parse("page 100\npicture \{red-blocks}\n:#\n:..#\n:....#\n:#\n:..#")
  expect script.magazine.pages[0].editions[0].subpages[0][..2]
    == [row(`{red-blocks}🬀🬃🬏`), row(`{red-blocks}🬀🬃`)]
}

fn picture_row_under(rows: Str) -> Int? {
  script = parse("page 100\n{rows}\npicture \{red-blocks}\n:#")
  script.magazine.pages[0].editions[0].subpages[0].find(row(`{red-blocks}🬀`))
}

test "a picture skips a row that's covered, and no other" {
  expect picture_row_under(`|{double}a`) == 2
  expect picture_row_under(`|{double}a` + each("\n|", "\n|\{double}a")) == 2
  expect picture_row_under(`|{double}{normal}a`) == 1
}

test "each subpage has its own rows, and they share their edition's links" {
  script = parse(
    """
      page 100
      \{rows}
      next
      links 200
      next
      \{rows}
      page 100 at 5
      |later
      """.replace("\{rows}", "|full\n".repeat(23))
  )
  [first, second] = script.magazine.pages[0].editions else panic("expected two editions")
  expect first.subpages == [[row("full"); 23], [row(""); 23], [row("full"); 23]]
  expect packet.read_link(first.links, :red) == 200
  expect second.subpages.size == 1 and second.links == first.links
}

test "a picture and double height end with their subpage" {
  script = parse("page 100\n|\{double}a\nnext\npicture \{red-blocks}\n:#")
  expect script.magazine.pages[0].editions[0].subpages[1][0] == row(`{red-blocks}🬀`)
  expect_refused("picture \{red-blocks}\n:#\nnext\n:#", :no_picture)
}

test "each edition can have 99 subpages" {
  nexts = "next\n".repeat(98)
  page = parse("page 100\n{nexts}page 100 at 1\n{nexts}").magazine.pages[0]
  expect page.editions.map(edition => edition.subpages.size) == [99, 99]
  expect_refused("{nexts}next", :too_many_nexts)
}

test "a subpage's time is 8 seconds, unless the page's first line gives another" {
  script = parse("page 100\npage 101 every 1\npage 102 every 600\npage 103 popularity 5 every 12.5")
  expect script.magazine.pages.map(page => (page.popularity, page.dwell))
    == [(1, 800), (1, 100), (1, 60_000), (5, 1250)]
}

test "mistakes in subpages" {
  expect_refused(each("viewer a", "station TV") + "\nnext", :stray_next)
  expect parse("next\npage 100") fails Mistake { line: 1, .. }
  expect_refused("next page", :unknown_line)
  expect_refused("page 101 every " + each("0", "0.99", "600.01", "1.234", "-1", "soon"), :bad_dwell)
  expect_refused("page 101 " + each("every", "every 2 popularity 1"), :bad_page_line)
  expect_refused("next\npage 100 at 5 every 2", :edition_dwell)
}

test "only a script with subpages has to end within a week" {
  expect parse("page 100\nnext\npage 100 at 604800\nviewer a\n604800 100") succeeds
  expect parse("page 100 every 5\npage 100 at 604801\nviewer a\n604801 100") succeeds
  expect_refused("next\n" + each("page 100 at 604800.01", "viewer a\n604800.01 100"), :after_week)
}

test "the first late line is the mistake, even if the `next` comes after it" {
  late = each("page 100\npage 100 at 604800.01", "viewer a\n604800.01 100")
  expect parse("{late}\nviewer b\n700000 100\npage 200\nnext") fails Mistake {
    line: 2,
    message: Problem.after_week.message,
  }
}

fn reveal_delays(lines: Str) -> List<RevealDelay?> {
  parse("page 100\n{lines}").magazine.pages[0].editions.map(edition => edition.reveal_delay)
}

test "an edition's last `reveal` line covers it, wherever that stands, and isn't inherited" {
  expect reveal_delays("|reveal 5") == [none]
  expect reveal_delays("reveal 600\nnext\n|row\nreveal\t1\nnext") == [100]
  expect reveal_delays("reveal 600\npage 100 at 1\npage 100 at 2\nreveal 2.51")
    == [60_000, none, 251]
}

test "mistakes in a `reveal` line" {
  expect_refused(
    "reveal " + each("", "0", "0.99", "600.01", "1.234", "-1", "5s", "5 6"),
    :bad_reveal,
  )
  expect_refused(each("viewer a", "station TV") + "\nreveal " + each("", "5"), :stray_reveal)
  expect parse("reveal 5\npage 100") fails Mistake { line: 1, .. }
}

// A line of pixels in a picture that's one cell wide. Its bits are the left and the right pixel.
type Stroke = u8 where 1 <= it <= 3

type SampleTag = double | normal | separated | hold | flash
type Part = text(List<SampleTag>) | picture(List<SampleTag>, rows: List<[Stroke; 3]>)

fn spelled(tags: [SampleTag]) -> Text { tags.first_items(3).map(tag => "\{{tag.name}}").join("") }

// The lines of pixels that a viewer sees, from the top, with the stretched ones counted once.
fn strokes_on_screen(edition: Edition) -> List<u8> {
  var strokes = List<u8>(), stretched = 0
  screen.decode(number => edition.subpages[0].get(number - 1) else codes.blank_row, false, line => {
    for cell in line {
      :joined(pattern) | :separated(pattern) = cell.glyph else continue
      if pattern == 0 { continue }
      for shift in [0, 2, 4] {
        if cell.style.is_tall { stretched += 1 }
        if stretched % 2 == 0 { strokes.push((pattern >> shift) & 3) }
      }
    }
  })

  strokes
}

// Five parts of two rows each fit on a page, even at double height.
test "every line of every picture is on the screen, in order" (parts: List<Part>) {
  var text = "page 100\n", drawn = List<u8>()
  for part in parts.first_items(5) {
    match part {
      :text(tags) => text.add("|{spelled(tags)}words\n")
      :picture(tags, rows) => {
        text.add("picture {spelled(tags)}\{red-blocks}\n")
        for row in rows.first_items(2) {
          for stroke in row { text.add([":#.\n", ":.#\n", ":##\n"][stroke - 1]) }
          drawn.extend(row)
        }
      }
    }
  }

  expect strokes_on_screen(parse(text).magazine.pages[0].editions[0]) == drawn
}

table SamplePixel | text: Str {
  on              | "#"
  off             | "."
  space           | " "
}

// What an editor may leave at either end of a line.
table Padding | text: Str {
  nothing     | ""
  spaces      | "  "
  tab         | "\t"
  line_end    | "\r"
}

data PixelLine { before: Padding, pixels: List<SamplePixel>, after: Padding }

fn PixelLine.text(self, prefix: Str) -> Text {
  pixels = @pixels.first_items(78).map(pixel => pixel.text).join("")
  "{@before.text}{prefix}{pixels}{@after.text}"
}

test "whichever line of a picture loses its colon is reported, unless that leaves it blank" (
  pictures: List<List<PixelLine>>,
) {
  var lines: List<Text> = ["page 100"], slips = List<(Int, Text)>()
  for picture in pictures.first_items(3) {
    lines.push(`picture {red-blocks}`)
    for line in picture.first_items(7) {
      if line.pixels.first_items(78).any(pixel => pixel != :space) {
        slips.push((lines.size, line.text("")))
      }

      lines.push(line.text(":"))
    }
  }

  expect parse(lines.join("\n")) succeeds
  for (at, slip) in slips {
    var damaged = copy lines
    damaged[at] = slip
    expect mistake_in(damaged.join("\n")) is some(mistake)
      and mistake.line == at + 1
      and mistake.message.contains("colon")
  }
}

test "a comment changes nothing, unless it's all pixels and directly under a line of a picture" {
  (comment, is_all_pixels) = each(
    ("#", true),
    (" #. .# ", true),
    ("#".repeat(100), true),
    ("# the roof", false),
    ("#:#", false),
    ("#\t#", false),
    ("# é", false),
    ("\n#####", false),
    (" \t\r\n#####", false),
    ("# the roof\n#####", false),
  )
  var lines = sample.lines().map(line => "{line}")
  under = each(0..=lines.size)
  line_above = if under == 0 { "" } else { lines[under - 1].trim() }
  is_under_picture = line_above.starts_with("picture") or line_above.starts_with(":")
  lines.insert(under, comment)
  text = lines.join("\n")
  if is_all_pixels and is_under_picture {
    expect parse(text) fails Mistake { line: under + 1, message: Problem.no_colon.message }
  } else {
    expect parse(text) == parse(sample)
  }
}

test "two lines of presses can have the same time" {
  script = parse("page 100\nviewer a\n1 up\n1 down")
  expect script.viewers[0].presses
    == [Press { time: 100, key: :link(:up) }, Press { time: 100, key: :link(:down) }]
}

test "mistakes in pages" {
  expect_refused("pages 101", :unknown_line)
  expect_refused("0 100", :unknown_line)
  expect_refused("station " + "x".repeat(27), :long_name)
  expect_refused("station TV\n|row", :unknown_line)
  expect_refused("page", :bad_page_line)
  expect_refused("page 100 at 1 popularity 2", :bad_page_line)
  expect_refused("page 99", :bad_page_number)
  expect_refused("links 900", :bad_page_number)
  expect_refused("page 101 popularity -1", :bad_popularity)
  expect_refused("page 101 popularity 9223372036854775808", :bad_popularity)
  expect_refused("page 100", :repeated_page)
  expect_refused("page 101 at 1", :no_first_edition)
  expect_refused("page 100 at 0", :early_edition)
  expect_refused("page 100 at 2\npage 100 at 1.99", :early_edition)
  expect_refused("links - - - - 100", :bad_links)
  expect_refused("|\n".repeat(23) + "|", :too_many_rows)
  expect_refused("|\n".repeat(22) + "picture \{red-blocks}\n:\n:\n:\n:", :too_many_rows)
  expect_refused("|\n".repeat(21) + "picture \{double}\{red-blocks}\n:\n:\n:\n:", :too_many_rows)
  expect_refused("picture \{red-blocks}\n|\n:#", :no_picture)
}

// Each of these takes one cell.
table SampleCell | text: Str {
  letter         | "x"
  tag            | `{red}`
  hex            | `{7b}`
  block          | "█"
}

type Width = Int where 0 <= it <= 100

test "a name or a row of any width fits, or is refused with its own limit" (
  cells: [SampleCell; 5],
  width: Width,
) {
  var text = ""
  for i in 0..width { text.add(cells[i % cells.size].text) }

  // A mistake that's past the limit is in a part that has to go anyway.
  too_long = text + each("", `{pink}`, "é", `{red`)
  if width <= 26 {
    expect parse("station {text}  \npage 100").magazine.name.size == width
  } else {
    expect_refused("station {too_long}", :long_name)
  }

  if width <= 40 {
    expect parse("page 100\n|{text}  ").magazine.pages[0].editions[0].subpages[0][0] == row(text)
  } else {
    expect parse("page 100\n|{too_long}") fails Mistake {
      line: 2,
      message: "a row has only 40 cells, and each \{tag} takes one",
    }
  }
}

test "mistakes in viewers" {
  expect_refused("viewer", :bad_viewer_name)
  expect_refused("viewer \x1b[2J", :bad_viewer_name)
  expect_refused("viewer a\n|row", :unknown_line)
  expect_refused("viewer a\n1", :bad_key)
  expect_refused("viewer a\n1 100 pink", :bad_key)
  expect_refused("viewer a\n2 up\n1.99 up", :early_press)
  for time in ["1.", "1.234", "1s", "1.-2", "1000000000000"] {
    expect_refused("viewer a\n{time} up", :bad_time)
  }
}

test "other mistakes" {
  expect parse("") fails Mistake { line: none, .. }
  expect parse([0xff]) fails Mistake { line: 1, message: "the line isn't UTF-8" }
  expect parse("page 100\n|\{pink}") fails Mistake { line: 2, message: "there's no such \{tag}" }
}

test "damage never makes the parser panic" (damage: List<(u16, u8?)>) {
  var input = copy sample.bytes
  for (position, new_byte) in damage.first_items(3) {
    at = Int(position) % input.size
    if new_byte is some(byte) { input[at] = byte } else { _ = input.remove(at) }
  }

  _ = mistake_in(input)
}
