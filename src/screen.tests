// These tests spell out the bytes, so that they check the constants in codes.stet too.

fn row_of(bytes: [u8]) -> Row {
  var row = codes.blank_row
  row[..bytes.size].copy_from(bytes)
  row
}

fn cells(bytes: [u8], is_revealed: Bool = false) -> List<Cell> {
  copy decode_row(row_of(bytes), is_revealed, may_be_tall: true)[..bytes.size]
}

fn glyphs(bytes: [u8]) -> List<Glyph> { cells(bytes).map(cell => cell.glyph) }

// Decodes a page that has `bytes` on one row, and an x at the start of every other.
fn page_with(bytes: [u8], at: Int) -> List<Line> {
  var lines = List<Line>()
  decode(number => row_of(if number == at { bytes } else { "x" }), false, line => lines.push(line))
  lines
}

test "a color takes up a cell, and starts in the next one" {
  expect glyphs(['a', 0x01, 'b']) == [:letter('a'), space, :letter('b')]
  expect cells(['a', 0x01, 'b', 0x16, 'c']).map(cell => cell.style.ink)
    == [:white, :white, :red, :red, :cyan]
}

test "a background starts in its own cell" {
  expect cells([0x04, 0x1d, 0x03, 'a', 0x1c]).map(cell => cell.style.paper)
    == [:black, :blue, :blue, :blue, :black]
}

test "flashing starts in the next cell, and stops in its own" {
  expect cells([0x08, 'a', 0x09]).map(cell => cell.style.is_flashing) == [false, true, false]
}

test "block mode draws patterns, but lets capitals through" {
  expect glyphs([0x12, 0x21, 0x60, 0x7f, 'A', 0x02, 0x21, 0x7f])
    == [space, :joined(1), :joined(32), :joined(63), :letter('A'), space, :letter('!'), :joined(63)]
  expect glyphs([0x12, 0x1a, 0x23, 0x19, 0x23]) == [space, space, :separated(3), space, :joined(3)]
}

test "a held block fills the gap at a change of color" {
  block = Glyph.joined(3)
  expect glyphs([0x11, 0x23, 0x1e, 0x12, 0x1f, 0x13]) == [space, block, block, block, block, space]
}

test "a held block keeps its look, and is forgotten when the mode or the height changes" {
  block = Glyph.joined(3)
  expect glyphs([0x11, 0x1e, 0x23, 0x1a, 'A', 0x09])[3..] == [block, :letter('A'), block]
  expect glyphs([0x11, 0x1e, 0x23, 0x01, 0x11, 0x09])[3..] == [block, space, space]
  expect glyphs([0x11, 0x1e, 0x23, 0x0c, 0x0d, 0x09])[3..] == [block, block, space]
}

test "a space among blocks is an empty block, and is held like any other" {
  expect glyphs([0x11, 0x1e, 0x23, ' ', 0x12])[2..] == [:joined(3), :joined(0), :joined(0)]
}

test "concealed text is hidden until the next color, unless it's revealed" {
  expect glyphs([0x18, 'a', 0x02, 'b']) == [space, space, space, :letter('b')]
  expect cells([0x18, 'a'], is_revealed: true)[1].glyph == :letter('a')
}

test "double height stretches blocks over the next row, and carries the background down" {
  lines = page_with(['n', 0x14, 0x1d, 0x0d, codes.block_byte(0b10_11_01), 'T', 0x0c, 0x23], at: 5)
  expect lines[5][..8].map(cell => cell.glyph)
    == [:letter('n'), space, space, space, :joined(0b11_01_01), :letter('T'), space, :joined(3)]
  expect lines[6][..8].map(cell => cell.glyph)
    == [space, space, space, space, :joined(0b10_10_11), space, space, space]
  expect lines[6][7].style.paper == :blue
  expect lines[7][0].glyph == :letter('x')
}

test "the header and the last row can't be double height" {
  at = each(0, 23)
  expect page_with([0x0d, 'a'], at) == page_with([' ', 'a'], at)
}

test "every other row can be double height" {
  at = each(1..23)
  lines = page_with([0x0d, 'a'], at)
  expect lines[at][1].style.is_tall and lines[at + 1][0].glyph == space
}

test "any bytes make 24 lines, and reach no further than the next row" (row: Row, place: u8) {
  at = Int(place) % 24
  lines = page_with(row, at)
  plain = page_with("x", at)
  expect lines.size == 24
  for number in 0..24 {
    if number != at and number != at + 1 { expect lines[number] == plain[number] }
  }
}
