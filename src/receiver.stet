// A television's text decoder. It has room for four pages, counting the one on the screen and the
// one that's being assembled, and it knows only what it has heard and what keys were pressed.
import ./packet { Link, Packet, PageNumber, header_row }
import ./sheet { Sheet }

const room = 4

type Slot = Int where 0 <= it < room

pub type Digit = Int where 0 <= it <= 9
pub type Key = digit(Digit) | link(Link) | reveal_key

pub type Response =
  | none_yet  // a digit that doesn't finish a page number
  | dialed(PageNumber)
  | no_link(Link)
  | toggled_reveal

// The digits of a page number that have been pressed so far.
type Typed = Int where 0 <= it <= 89

pub type Receiver {
  slots: [Sheet?; room] = [none; room],
  shown: Slot? = none,
  catching: Slot? = none,
  pub readonly dialed: PageNumber? = none,
  pub readonly is_revealed: Bool = false,
  typed: Typed = 0,
}
  // The screen only ever has a whole page on it.
  claim if @shown is some(slot) { @slots[slot] is some(sheet) and sheet.is_complete() }

  // Arriving rows go to an unfinished page, so never to the one on the screen.
  claim if @catching is some(slot) { @slots[slot] is some(sheet) and not sheet.is_complete() }

pub fn Receiver.new() -> Receiver { Receiver {} }

pub fn Receiver.screen(self) -> read Sheet? {
  // What's shown is every row of one edition of one page.
  claim if result is some(sheet) {
    every row in 0..packet.packets_per_page {
      sheet.packets[row].stamp == sheet.stamp and sheet.packets[row].row == row
    }
  }

  @slots[try @shown]
}

// Until the dialed page arrives, the old one stays on the screen.
pub fn Receiver.press(edit self, key: Key) -> Response {
  // A key leaves the screen alone, or turns it to the page that it dialed.
  claim identical(@screen(), old @screen())
    or (result is :dialed(page) and @screen() is some(sheet) and sheet.stamp.page == page)

  typed = replace(edit @typed, 0)
  match key {
    :digit(digit) => {
      number = typed * 10 + digit
      if PageNumber.of(number) is some(page) { return @dial(page) }
      if number != 9 { @typed = number }  // No page begins with 9, and a leading 0 adds nothing.
      :none_yet
    }
    :link(link) => {
      page = @screen()?.link(link) else return :no_link(link)
      @dial(page)
    }
    :reveal_key => {
      @is_revealed = not @is_revealed
      :toggled_reveal
    }
  }
}

// Takes in a packet, and returns true if that put a new page or edition on the screen.
pub fn Receiver.hear(edit self, heard: Packet) -> Bool {
  claim never allocates
  claim @dialed == old @dialed

  // The page being read stays exactly as it is, unless it gives way to the page that the viewer
  // dialed, or to another edition of itself.
  claim if not result { identical(@screen(), old @screen()) }
  claim if result {
    @screen() is some(now)
      and (now.stamp.page == old @dialed
        or (old @screen() is some(before) and now.stamp.page == before.stamp.page))
  }

  if heard.row == header_row {
    @hear_header(heard)
    return false
  }

  slot = @catching else return false
  edit sheet = @slots[slot] else panic("the slot being filled has a sheet")
  sheet.add(heard)
  if not sheet.is_complete() { return false }
  page = sheet.stamp.page
  @catching = none
  @finish(slot, page)
}

fn Receiver.dial(edit self, page: PageNumber) -> Response {
  @dialed = page
  @is_revealed = false
  if @slot_with(page) is some(slot) { @shown = slot }
  :dialed(page)
}

fn Receiver.hear_header(edit self, header: Packet) {
  // A page that's still unfinished has lost a row.
  if @catching.take() is some(slot) { @slots[slot] = none }

  page = header.stamp.page
  if @edition_held(page) is some(held) {
    if header.stamp.edition <= held { return }
  } else if page != @dialed {
    return
  }

  slot = @slot_for(page)
  @slots[slot] = Sheet(header)
  @catching = slot
}

fn Receiver.finish(edit self, finished: Slot, page: PageNumber) -> Bool {
  proved require @catching is none
  proved require @slots[finished] is some(sheet)
    and sheet.is_complete()
    and sheet.stamp.page == page

  is_shown = page == @dialed or page == @screen()?.stamp.page
  if is_shown {
    @shown = finished
    @is_revealed = false
  }

  // The edition before is only let go now, so that there's always a whole one to read.
  for slot in 0..room {
    if slot != finished and @slots[slot]?.stamp.page == page { @slots[slot] = none }
  }

  is_shown
}

fn Receiver.slot_with(self, page: PageNumber) -> Slot? {
  claim if result is some(slot) {
    @slots[slot] is some(sheet) and sheet.stamp.page == page and sheet.is_complete()
  }

  for slot in 0..room {
    if @slots[slot] is some(sheet) and sheet.stamp.page == page and sheet.is_complete() {
      return slot
    }
  }

  none
}

pub fn Receiver.edition_held(self, page: PageNumber) -> Size? {
  @slots[try @slot_with(page)]?.stamp.edition
}

// Chooses the slot to assemble a page in, which is the one whose contents would be missed least.
fn Receiver.slot_for(self, page: PageNumber) -> Slot {
  claim result != @shown

  var best: Slot = if @shown == 0 { 1 } else { 0 }
  for slot in 0..room {
    if slot != @shown and worth(@slots[slot], page) < worth(@slots[best], page) { best = slot }
  }

  best
}

fn worth(contents: Sheet?, incoming: PageNumber) -> Int {
  sheet = contents else return 0
  if sheet.stamp.page == incoming { -1 } else { 1 }
}
