import ./screen

test "each tag is its teletext byte" {
  expect to_bytes(`{black}{red}{green}{yellow}{blue}{magenta}{cyan}{white}`)
    == [0, 1, 2, 3, 4, 5, 6, 7]
  expect to_bytes(`{red-blocks}{white-blocks}`) == [0x11, 0x17]
  expect to_bytes(`{flash}{steady}{normal}{double}{conceal}`) == [0x08, 0x09, 0x0c, 0x0d, 0x18]
  expect to_bytes(`{joined}{separated}{no-background}{background}{hold}{release}`)
    == [0x19, 0x1a, 0x1c, 0x1d, 0x1e, 0x1f]
  expect to_bytes(` a{7b}}{1B}  `) == [' ', 'a', '{', '}', 0x1b]
}

test "a row has 40 cells, not counting spaces at its end" {
  expect to_bytes(`{red}`.repeat(40) + "   ").size == 40
  expect to_bytes(`{red}`.repeat(40) + "x") fails :too_wide
}

test "mistakes in a row" {
  expect to_bytes(`{red`) fails :unclosed_tag
  expect to_bytes(each(`{}`, `{pink}`, `{pink-blocks}`, `{80}`, `{-1}`)) fails :unknown_tag
  expect to_bytes(each("é", "a\tb", "\x1b[0m")) fails :bad_character
  expect to_bytes(each("▌", `{red-blocks}{red}▌`)) fails :no_block_color
  expect picture_margin(`{red}`) fails :no_block_color
}

test "blocks can follow any block color" {
  color = each(Color.all)
  expect to_bytes("\{{color.name}-blocks}█▌") == [0x10 + u8(Int(color)), 0x7f, 0x35]
}

test "three lines of pixels make a row of blocks" {
  var row = to_row(picture_margin(`{red-blocks}`))
  for line, pixels in ["##.#", "#  #", "#..##"] { draw_pixels(edit row, 1, line, pixels) }
  expect row == to_row(to_bytes(`{red-blocks}🬕▐🬏`))
  expect draw_pixels(edit row, 1, 0, "#x") fails :bad_pixel
  expect draw_pixels(edit row, 1, 0, "#".repeat(79)) fails :too_wide
}

test "any letters that are written come out on the screen" (letters: List<screen.Letter>) {
  var text = "", shown = ""
  for letter in letters.first_items(40) { text.push(letter) }
  row = to_row(to_bytes(text.replace("\{", `{7b}`)))
  screen.decode(_ => row, false, line => paint.add_line(edit shown, line, :plain))
  expect shown == "|{text.pad_end(40)}|\n".repeat(24)
}

test "any text is refused, or fits in a row" (text: Text) {
  bytes = to_bytes(text) catch _ { return }
  expect bytes.size <= 40 and bytes.all(byte => byte < 0x80)
}
