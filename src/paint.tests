import ./screen { Cell }

fn painted(start: [Cell], look: Look) -> Text {
  var line = [Cell { glyph: :letter(' '), style: Style {} }; 40], out = ""
  line[..start.size].copy_from(start)
  add_line(edit out, line, look)
  out
}

test "a line changes style only where it would show, and ends with a reset" {
  start = [
    Cell { glyph: :letter('a'), style: Style {} },
    Cell { glyph: :letter(' '), style: Style { ink: :green } },
    Cell { glyph: :joined(63), style: Style { ink: :red, paper: :blue } },
    Cell { glyph: :separated(63), style: Style { ink: :cyan, is_tall: true, is_flashing: true } },
  ]
  rest = " ".repeat(36)
  expect painted(start, :plain) == "|a █⠿{rest}|\n"
  expect painted(start, :colored)
    == "\x1b[0;38;5;231;48;5;16ma \x1b[0;38;5;196;48;5;21m█\x1b[0;38;5;51;48;5;16;1;5m⠿{rest}\x1b[0m\n"
}

test "each pattern has Unicode's character" {
  pattern = each(0..64)
  block = match pattern {
    0 => 0x20
    21 => 0x258c
    42 => 0x2590
    63 => 0x2588
    else => 0x1fb00 + pattern - 1 - Int(pattern > 21) - Int(pattern > 42)
  }

  expect Int(blocks[pattern]) == block
  expect pattern_shown_by(blocks[pattern]) == Pattern(pattern)

  // Braille numbers its dots down the left, and then down the right.
  var braille = 0x2800
  for pixel in 0..6 {
    braille += ((pattern >> pixel) & 1) << (pixel % 2 * 3 + pixel / 2)
  }

  expect Int(dots[pattern]) == braille
}

test "without its escapes, a colored line is the plain one's 40 characters" (line: Line) {
  var bare = ""
  for piece in painted(line, :colored).split(0x1b) { bare.add(piece.cut('m').1 else "") }
  expect painted(line, :plain) == "|{bare.trim_suffix("\n")}|\n"
  expect bare.char_count() == 41
}
