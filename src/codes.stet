// What the bytes in a row mean. The values are those of level 1 teletext.
//
//   00 to 1f   control bytes, each of which takes up a cell and changes the rest of its row
//   20 to 7f   ASCII letters. In block mode, all but 40 to 5f are patterns of 2 by 3 pixels

pub const columns = 40
pub const screen_rows = 24

pub type Row = [u8; columns]

pub const blank_row: Row = [' '; columns]

pub type Color = black | red | green | yellow | blue | magenta | cyan | white

// Adding a color's position to one of these gives the byte that selects it.
pub const letters_in: u8 = 0x00
pub const blocks_in: u8 = 0x10

pub const flash: u8 = 0x08
pub const steady: u8 = 0x09
pub const normal_height: u8 = 0x0c
pub const double_height: u8 = 0x0d
pub const conceal: u8 = 0x18
pub const joined: u8 = 0x19
pub const separated: u8 = 0x1a
pub const black_background: u8 = 0x1c
pub const new_background: u8 = 0x1d
pub const hold: u8 = 0x1e
pub const release: u8 = 0x1f

// A bit for each pixel of a cell:   1   2
//                                   4   8
//                                  16  32
pub type Pattern = u8 where it < 64

pub fn is_block(byte: u8) -> Bool { (byte & 0x20) != 0 }

// Bit 5 is what marks a block, so the last pixel is kept in bit 6.
pub fn pattern_of(byte: u8) -> Pattern { (byte & 0x1f) | ((byte & 0x40) >> 1) }

pub fn block_byte(pattern: Pattern) -> u8 {
  claim is_block(result) and result < 0x80 and pattern_of(result) == pattern

  0x20 | (pattern & 0x1f) | ((pattern & 0x20) << 1)
}
