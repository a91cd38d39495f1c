// Turns what a page's author writes into the bytes of a row. Each {tag} is one control byte.
import ./codes { Color, Pattern, Row, columns }
import ./paint

pub table Problem | message: Str {
  unclosed_tag    | "a \{ has no }. To show one, write \{7b}"
  unknown_tag     | "there's no such \{tag}"
  bad_character   | "a row can only have ASCII characters and 2 by 3 blocks"
  no_block_color  | "blocks need a color such as \{red-blocks} before them"
  too_wide        | "a row has only 40 cells, and each \{tag} takes one"
  bad_pixel       | "a picture's pixels are # for on, and . or a space for off"
}

table Tag       | byte: u8 {
  flash         | codes.flash
  steady        | codes.steady
  double        | codes.double_height
  normal        | codes.normal_height
  conceal       | codes.conceal
  joined        | codes.joined
  separated     | codes.separated
  background    | codes.new_background
  no_background | codes.black_background
  hold          | codes.hold
  release       | codes.release
}

// A caller that has less room than a row should catch `too_wide`, whose message is about rows.
pub fn to_bytes(text: Str, room: Size = columns) -> List<u8> {
  var bytes = List<u8>(), open_tag: Text? = none
  for char in text.trim_end().chars {
    if bytes.size == room { fail Problem.too_wide }
    if edit open_tag is some(tag) {
      if char != '}' {
        tag.push_char(char)
        continue
      }

      bytes.push(tag_byte(tag) else fail Problem.unknown_tag)
      open_tag = none
    } else if char == '{' {
      open_tag = ""
    } else if char is ' '..='~' {
      bytes.push(u8(Int(char)))
    } else {
      pattern = paint.pattern_shown_by(char) else fail Problem.bad_character

      // Among letters, any block but the solid one would come out as a digit or the like.
      if char != '█' and not ends_in_block_mode(bytes) { fail Problem.no_block_color }
      bytes.push(codes.block_byte(pattern))
    }
  }

  if open_tag is not none { fail Problem.unclosed_tag }
  bytes
}

pub fn to_row(bytes: [u8]) -> Row {
  require bytes.size <= columns

  var row = codes.blank_row
  row[..bytes.size].copy_from(bytes)
  row
}

// Returns the bytes that begin each row of a picture.
pub fn picture_margin(text: Str) -> List<u8> {
  margin = to_bytes(text)
  if not ends_in_block_mode(margin) { fail Problem.no_block_color }
  margin
}

pub fn is_pixel(byte: u8) -> Bool { byte is '#' | '.' | ' ' }

// Draws one of a row's three lines of pixels, two to a cell, starting after the margin.
pub fn draw_pixels(edit row: Row, margin: Size, line: Int, pixels: Str) {
  require 0 <= line < 3

  for x, pixel in pixels.trim_end().bytes {
    column = margin + x / 2
    if not is_pixel(pixel) { fail Problem.bad_pixel }
    if column >= columns { fail Problem.too_wide }
    if pixel == '#' {
      row[column] |= codes.block_byte(Pattern(1 << (2 * line + x % 2)))
    }
  }
}

fn tag_byte(name: Str) -> u8? {
  if Color.from_name(name) is some(color) { return codes.letters_in + u8(Int(color)) }
  if name.strip_suffix("-blocks") is some(color) {
    return codes.blocks_in + u8(Int(try Color.from_name(color)))
  }

  if name.size == 2 and name.parse_digits(16) is some(byte) and byte < 0x80 { return u8(byte) }
  Tag.from_name(name.replace("-", "_"))?.byte
}

fn ends_in_block_mode(bytes: [u8]) -> Bool {
  bytes.last_where(byte => byte is 0x00..=0x07 | 0x10..=0x17) is some(color)
    and color >= codes.blocks_in
}
