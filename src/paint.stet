// Draws cells on a terminal, with Unicode's block characters and ANSI colors.
import ./codes { Color, Pattern }
import ./screen { Glyph, Line, Style }

pub type Look = colored | plain

// Unicode's 2 by 3 blocks are in pattern order, but skip the four that it already had.
const blocks: List<Char> =
  [' '] + "🬀🬁🬂🬃🬄🬅🬆🬇🬈🬉🬊🬋🬌🬍🬎🬏🬐🬑🬒🬓▌🬔🬕🬖🬗🬘🬙🬚🬛🬜🬝🬞🬟🬠🬡🬢🬣🬤🬥🬦🬧▐🬨🬩🬪🬫🬬🬭🬮🬯🬰🬱🬲🬳🬴🬵🬶🬷🬸🬹🬺🬻█".char_list()

// Few fonts have separated blocks, and braille has the same six dots.
const dots: List<Char> =
  "\u{2800}⠁⠈⠉⠂⠃⠊⠋⠐⠑⠘⠙⠒⠓⠚⠛⠄⠅⠌⠍⠆⠇⠎⠏⠔⠕⠜⠝⠖⠗⠞⠟⠠⠡⠨⠩⠢⠣⠪⠫⠰⠱⠸⠹⠲⠳⠺⠻⠤⠥⠬⠭⠦⠧⠮⠯⠴⠵⠼⠽⠶⠷⠾⠿".char_list()

// These are the corners of the 256-color cube, which a terminal's theme doesn't soften.
table palette(color: Color) -> Str {
  :black   => "16"
  :red     => "196"
  :green   => "46"
  :yellow  => "226"
  :blue    => "21"
  :magenta => "201"
  :cyan    => "51"
  :white   => "231"
}

// Returns the pattern that a block character shows.
pub fn pattern_shown_by(char: Char) -> Pattern? { Pattern(try blocks.find(char)) }

pub fn add_line(edit out: Text, line: Line, look: Look) {
  match look {
    :colored => add_colored(edit out, line)
    :plain => add_plain(edit out, line)
  }
}

// With no background to show where the screen ends, it gets a bar on each side.
fn add_plain(edit out: Text, line: Line) {
  out.push('|')
  for cell in line { add_glyph(edit out, cell.glyph) }
  out.add("|\n")
}

fn add_colored(edit out: Text, line: Line) {
  var style = line[0].style
  add_style(edit out, style)
  for cell in line {
    // An empty cell shows only its background.
    if cell.style.paper != style.paper or (cell.style != style and not is_empty(cell.glyph)) {
      style = cell.style
      add_style(edit out, style)
    }

    add_glyph(edit out, cell.glyph)
  }

  out.add("\x1b[0m\n")
}

fn is_empty(glyph: Glyph) -> Bool { glyph is :letter(' ') | :joined(0) | :separated(0) }

fn add_style(edit out: Text, style: Style) {
  out.add("\x1b[0;38;5;{palette(style.ink)};48;5;{palette(style.paper)}")
  if style.is_tall { out.add(";1") }
  if style.is_flashing { out.add(";5") }
  out.push('m')
}

inline fn add_glyph(edit out: Text, glyph: Glyph) {
  match glyph {
    :letter(letter) => out.push(letter)
    :joined(0) | :separated(0) => out.push(' ')
    :joined(pattern) => out.push_char(blocks[pattern])
    :separated(pattern) => out.push_char(dots[pattern])
  }
}
