// Decodes rows of bytes into cells of color, as a television's character generator does.
import ./codes { Color, Pattern, Row, columns, screen_rows }

pub type Letter = u8 where 0x20 <= it < 0x7f
pub type Glyph = letter(Letter) | joined(Pattern) | separated(Pattern)

pub data Style {
  ink: Color = :white,
  paper: Color = :black,
  is_flashing: Bool = false,
  is_tall: Bool = false,
}

pub data Cell { glyph: Glyph, style: Style }
pub type Line = [Cell; columns]

const space = Glyph.letter(' ')
const solid: Pattern = 63

// All that the control bytes have set so far. Every row starts with a new one.
type Pen {
  style: Style = Style {},
  draws_blocks: Bool = false,
  is_separated: Bool = false,
  is_concealed: Bool = false,
  is_holding: Bool = false,
  held: Glyph = space,  // The latest block, which fills control bytes' cells while holding.
}

// Passes each line of the screen to `show`, from the top. `row_at` gives the page's rows.
pub fn decode<E>(row_at: fn(Size) -> Row, is_revealed: Bool, show: fn(Line) fails E) {
  var number = 0
  while number < screen_rows {
    // Double height covers the next row, so neither the header nor the last row may use it.
    line = decode_row(row_at(number), is_revealed, may_be_tall: 0 < number < screen_rows - 1)
    if has_tall_cell(line) {
      show(halved(line, top_half))
      show(halved(line, bottom_half))
      number += 2
    } else {
      show(line)
      number += 1
    }
  }
}

// True if this row is double height, when it's shown in a place that allows that.
pub fn is_tall(row: Row) -> Bool { has_tall_cell(decode_row(row, false, may_be_tall: true)) }

fn has_tall_cell(line: Line) -> Bool { line.any(cell => cell.style.is_tall) }

fn decode_row(row: Row, is_revealed: Bool, may_be_tall: Bool) -> Line {
  var line = [Cell { glyph: space, style: Style {} }; columns], pen = Pen {}
  for column in 0..columns {
    byte = row[column] & 0x7f  // The top bit is teletext's parity bit.
    if byte < 0x20 {
      pen.set_at(byte)
      line[column] = pen.cell(if pen.is_holding { pen.held } else { space }, is_revealed)
      pen.set_after(byte, may_be_tall)
    } else {
      glyph = pen.draw(byte)
      line[column] = pen.cell(glyph, is_revealed)
    }
  }

  line
}

fn Pen.cell(self, glyph: Glyph, is_revealed: Bool) -> Cell {
  Cell { glyph: if @is_concealed and not is_revealed { space } else { glyph }, style: @style }
}

fn Pen.draw(edit self, byte: u8) -> Glyph {
  require 0x20 <= byte < 0x80

  if @draws_blocks and codes.is_block(byte) {
    pattern = codes.pattern_of(byte)
    @held = if @is_separated { :separated(pattern) } else { :joined(pattern) }
    return @held
  }

  if byte == 0x7f { :joined(solid) } else { :letter(byte) }
}

// These control bytes take effect in their own cell.
fn Pen.set_at(edit self, byte: u8) {
  match byte {
    codes.steady => @style.is_flashing = false
    codes.normal_height => @set_height(is_tall: false)
    codes.conceal => @is_concealed = true
    codes.joined => @is_separated = false
    codes.separated => @is_separated = true
    codes.black_background => @style.paper = :black
    codes.new_background => @style.paper = @style.ink
    codes.hold => @is_holding = true
    else => {}
  }
}

// These take effect from the next cell.
fn Pen.set_after(edit self, byte: u8, may_be_tall: Bool) {
  match byte {
    0x00..=0x07 => @set_ink(Color.all[byte - codes.letters_in], draws_blocks: false)
    0x10..=0x17 => @set_ink(Color.all[byte - codes.blocks_in], draws_blocks: true)
    codes.flash => @style.is_flashing = true
    codes.double_height => @set_height(is_tall: may_be_tall)
    codes.release => @is_holding = false
    else => {}
  }
}

fn Pen.set_ink(edit self, ink: Color, draws_blocks: Bool) {
  if draws_blocks != @draws_blocks { @held = space }
  @style.ink = ink
  @draws_blocks = draws_blocks
  @is_concealed = false
}

fn Pen.set_height(edit self, is_tall: Bool) {
  if is_tall != @style.is_tall { @held = space }
  @style.is_tall = is_tall
}

fn halved(line: Line, half: fn(Cell) -> Cell) -> Line {
  var halves = line
  for edit cell in halves { cell = half(cell) }
  halves
}

// Blocks are stretched over both lines. A terminal can't stretch a letter, so it stays on top.
fn top_half(cell: Cell) -> Cell {
  if not cell.style.is_tall { return cell }
  glyph: Glyph = match cell.glyph {
    :letter(letter) => :letter(letter)
    :joined(pattern) => :joined(stretch_top(pattern))
    :separated(pattern) => :separated(stretch_top(pattern))
  }

  Cell { ..cell, glyph }
}

fn bottom_half(cell: Cell) -> Cell {
  glyph: Glyph = match cell.glyph {
    :joined(pattern) if cell.style.is_tall => :joined(stretch_bottom(pattern))
    :separated(pattern) if cell.style.is_tall => :separated(stretch_bottom(pattern))
    else => space
  }

  Cell { ..cell, glyph }
}

// Rows of pixels a, b, c become a, a, b on the top line, and b, c, c on the bottom one.
fn stretch_top(pattern: Pattern) -> Pattern { (pattern & 0b11) | ((pattern & 0b1111) << 2) }
fn stretch_bottom(pattern: Pattern) -> Pattern { (pattern >> 2) | (pattern & 0b110000) }
