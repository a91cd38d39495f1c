// A television's text decoder. It has room for four pages, counting the one on the screen and the
// one that's being assembled, and it knows only what it has heard and what keys were pressed.
import ./magazine { Time }
import ./packet { Link, Packet, PageNumber, Stamp, header_row }
import ./sheet { Sheet }

const room = 4

// A half-typed number is forgotten if its next digit takes longer than this, which is 3 seconds.
const max_digit_gap: Time = 300

type Slot = Int where 0 <= it < room

pub type Digit = Int where 0 <= it <= 9
pub type Key = digit(Digit) | link(Link) | reveal_key | hold

pub type Response =
  | none_yet  // a digit that doesn't finish a page number
  | dialed(PageNumber)
  | no_link(Link)
  | toggled_reveal
  | toggled_hold(PageNumber)
  | nothing_to_hold

// The digits of a page number that have been pressed so far.
type Typed = Int where 0 <= it <= 89

// The pages that a receiver wants beside the one on its screen, from most to least wanted.
type Wishes = [PageNumber?; room - 1]

pub type Receiver {
  slots: [Sheet?; room] = [none; room],
  shown: Slot? = none,
  catching: Slot? = none,
  pub readonly dialed: PageNumber? = none,
  pub readonly is_revealed: Bool = false,
  pub readonly is_holding: Bool = false,  // The viewer is holding the page on the screen.
  typed: Typed = 0,
  pub readonly digits: ProofOnly<List<Digit>> = proof_only([]),  // What `typed` stands for.
  pub readonly last_digit_at: Time = 0,
  last_link: Link? = none,
  pub readonly history: ProofOnly<List<Packet>> = proof_only([]),  // All that it has heard.
}
  // The screen only ever has a whole page on it.
  claim if @shown is some(slot) { @slots[slot] is some(sheet) and sheet.is_complete() }

  // Arriving rows go to an unfinished page, so never to the one on the screen.
  claim if @catching is some(slot) { @slots[slot] is some(sheet) and not sheet.is_complete() }

  // A page is only stored twice while another subpage or a later edition of it is arriving.
  claim every a in 0..room {
    every b in 0..room {
      if a != b
          and @slots[a] is some(one)
          and @slots[b] is some(other)
          and one.stamp.page == other.stamp.page {
        (a == @catching and one.stamp.replaces(other.stamp)) or b == @catching
      }
    }
  }

  // A hold is on the page on the screen, and no other subpage or edition of that is arriving.
  claim if @is_holding {
    @shown is some(shown)
      and if @catching is some(slot) { @slots[slot]?.stamp.page != @slots[shown]?.stamp.page }
  }

  // Only the page that's arriving is unfinished.
  claim every slot in 0..room {
    if @slots[slot] is some(sheet) and slot != @catching { sheet.is_complete() }
  }

  // The dialed page is on the screen as soon as it's whole.
  claim every slot in 0..room {
    if @slots[slot] is some(sheet) and slot != @catching and sheet.stamp.page == @dialed {
      slot == @shown
    }
  }

  // It stores no row that it hasn't heard.
  claim every slot in 0..room {
    if @slots[slot] is some(sheet) {
      every row in 0..sheet.filled { @history.has(sheet.packets[row]) }
    }
  }

  // No page is let go while there's an empty slot.
  claim every method {
    every page: PageNumber {
      if (old self).stores(page) and (old self).has_empty_slot() { @stores(page) }
    }
  }

  claim match @digits {
    [] => @typed == 0
    [first] => 1 <= first <= 8 and @typed == first
    [first, second] => 1 <= first <= 8 and @typed == 10 * first + second
    else => false
  }

pub fn Receiver.new() -> Receiver {
  claim result.dialed is none and result.digits == [] and result.screen() is none
  claim result.history == []

  Receiver {}
}

pub fn Receiver.screen(self) -> read Sheet? {
  // What's shown is every row of one subpage of one edition of one page.
  claim if result is some(sheet) {
    every row in 0..packet.packets_per_page {
      sheet.packets[row].stamp == sheet.stamp and sheet.packets[row].row == row
    }
  }

  // Each of those rows was heard, byte for byte.
  claim if result is some(sheet) {
    every row in 0..packet.packets_per_page { @history.has(sheet.packets[row]) }
  }

  @slots[try @shown]
}

// The page that has been dialed, until it's on the screen.
pub spec fn Receiver.awaited(self) -> PageNumber? {
  if @shown is some(slot) and @slots[slot]?.stamp.page == @dialed { none } else { @dialed }
}

// True if it has a whole subpage of this page.
spec fn Receiver.stores(self, page: PageNumber) -> Bool {
  any slot in 0..room {
    @slots[slot] is some(sheet) and sheet.stamp.page == page and sheet.is_complete()
  }
}

spec fn Receiver.has_empty_slot(self) -> Bool {
  any slot in 0..room { @slots[slot] is none }
}

// The page that's being assembled.
pub spec fn Receiver.incoming(self) -> Sheet? { @slots[try @catching] }

// The digits that one pressed at this time would join. There are none after more than 3 seconds.
pub spec fn Receiver.digits_at(self, time: Time) -> List<Digit> {
  if time - @last_digit_at <= 300 { @digits } else { [] }
}

// A third digit asks for the page that the three spell, and a link key for the page that it has in
// the links on the screen.
pub spec fn Receiver.asked_for(self, key: Key, time: Time) -> Int? {
  match key {
    :digit(third) => {
      [first, second] = @digits_at(time) else return none
      100 * first + 10 * second + third
    }
    :link(link) => {
      sheet = try @screen()
      Int(try packet.read_link(sheet.packets[packet.links_row].bytes, link))
    }
    :reveal_key | :hold => none
  }
}

// A leading 0 or 9 is ignored. A third digit or any other key ends the number.
pub spec fn digits_after(digits: [Digit], key: Key) -> List<Digit> {
  :digit(digit) = key else return []
  if digits.size == 2 or (digits.size == 0 and digit is 0 | 9) { [] } else { digits + [digit] }
}

// Until the dialed page arrives, the old one stays on the screen.
pub fn Receiver.press(edit self, key: Key, time: Time) -> Response {
  // A key leaves the screen alone, or turns it to another page, which is the one that it dialed.
  claim identical(@screen(), old @screen())
    or (result is :dialed(page)
      and @screen()?.stamp.page == page
      and (old @screen())?.stamp.page != page)

  // `dialed` only changes to the page that the key asked for, and such a key always dials it.
  claim (result is :dialed(_)) == ((old self).asked_for(key, time) is not none)
  claim if (old self).asked_for(key, time) is some(page) {
    result == :dialed(page) and @dialed == page
  } else {
    @dialed == old @dialed
  }

  claim @digits == digits_after((old self).digits_at(time), key) and @history == old @history
  claim if key is :digit(_) { @last_digit_at == time }

  // The hold key starts or ends a hold, if there's a page to hold. Only a dial ends it otherwise.
  claim @is_holding
    == if key is :hold {
      not old @is_holding and @screen() is not none
    } else {
      old @is_holding and result is not :dialed(_)
    }

  // Only the reveal key reveals, and a dialed page that's shown at once is concealed.
  claim @is_revealed
    == if key is :reveal_key {
      not old @is_revealed
    } else {
      old @is_revealed and not (result is :dialed(page) and @screen()?.stamp.page == page)
    }

  // Only a hold drops what's being assembled, and only if that's the page on the screen.
  claim if @is_holding and (old @incoming())?.stamp.page == @screen()?.stamp.page {
    @incoming() is none
  } else {
    identical(@incoming(), old @incoming())
  }

  @digits = proof_only([])
  typed = replace(edit @typed, 0)
  match key {
    :digit(digit) => {
      is_late = time - @last_digit_at > max_digit_gap
      @last_digit_at = time
      number = if is_late { digit } else { typed * 10 + digit }
      if PageNumber.of(number) is some(page) { return @dial(page) }
      if number != 9 { @typed = number }  // No page begins with 9, and a leading 0 adds nothing.
      @digits = proof_only(digits_after((old self).digits_at(time), key))
      :none_yet
    }
    :link(link) => {
      page = @screen()?.link(link) else return :no_link(link)
      @last_link = link
      @dial(page)
    }
    :reveal_key => {
      @is_revealed = not @is_revealed
      :toggled_reveal
    }
    :hold => {
      page = @screen()?.stamp.page else return :nothing_to_hold
      if @catching is some(slot) and @slots[slot]?.stamp.page == page {
        @slots[slot] = none
        @catching = none
      }

      @is_holding = not @is_holding
      :toggled_hold(page)
    }
  }
}

// Takes in a packet, and returns true if that put a new page, subpage or edition on the screen.
pub fn Receiver.hear(edit self, heard: Packet) -> Bool {
  claim never allocates
  claim @dialed == old @dialed and @digits == old @digits and @last_digit_at == old @last_digit_at
  claim @history == old @history + [heard]

  // The page being read stays exactly as it is, unless it gives way to the page that the viewer
  // dialed, or to another subpage or a later edition of itself.
  claim if not result { identical(@screen(), old @screen()) }
  claim if result {
    @screen() is some(now)
      and if old @screen() is some(before) and before.stamp.page == now.stamp.page {
        now.stamp.replaces(before.stamp)
      } else {
        now.stamp.page == old @dialed
      }
  }

  // A held page only gives way to another page, which the viewer dialed. That ends the hold.
  claim if result and old @is_holding { heard.stamp.page == old @awaited() }
  claim @is_holding == (old @is_holding and not result)

  // Whatever comes onto the screen is concealed, and nothing that's heard reveals it.
  claim @is_revealed == (old @is_revealed and not result)

  // The dialed page is always caught, and is shown with its last row.
  claim if heard.row == header_row and heard.stamp.page == old @awaited() {
    @incoming() is some(sheet) and sheet.stamp == heard.stamp and sheet.filled == 1
  }

  claim if old @incoming() is some(before)
      and heard.stamp == before.stamp
      and heard.row == before.filled {
    if heard.row < packet.links_row {
      not result
        and @incoming() is some(sheet)
        and sheet.stamp == heard.stamp
        and sheet.filled == heard.row + 1
    } else {
      result or heard.stamp.page != @dialed
    }
  }

  claim if result {
    heard.row == packet.links_row and @screen()?.stamp == heard.stamp
  }

  claim if result and heard.stamp.page != @dialed { @awaited() == old @awaited() }

  @history = proof_only(@history + [heard])
  if heard.row == header_row {
    @hear_header(heard)
    return false
  }

  slot = @catching else return false
  edit sheet = @slots[slot] else panic("the slot being filled has a sheet")
  sheet.add(heard)
  if not sheet.is_complete() { return false }
  page = sheet.stamp.page
  @catching = none

  is_shown = page == @dialed or (@shown is some(shown) and @slots[shown]?.stamp.page == page)
  if is_shown {
    @shown = slot
    @is_revealed = false
    @is_holding = false
  }

  // The subpage or edition before is only let go now, so that there's always a whole one to read.
  for other in 0..room {
    if other != slot and @slots[other]?.stamp.page == page { @slots[other] = none }
  }

  is_shown
}

// Unlike the key, this never conceals, and it leaves a half-typed number alone.
pub fn Receiver.reveal_itself(edit self) {
  claim @is_revealed and @differs_only_in_reveal(old self)

  @is_revealed = true
}

pub spec fn Receiver.differs_only_in_reveal(self, other: Receiver) -> Bool {
  identical(self, Receiver { ..other, is_revealed: @is_revealed })
}

pub fn Receiver.is_catching(self) -> Bool { @catching is not none }

// Calls `visit` with each page that the receiver is listening for, and the stamp of what it has of
// that page. Unless it's catching a page, it ignores all but the headers that would replace these.
pub fn Receiver.each_interest(self, visit: fn(PageNumber, Stamp?)) {
  for slot in @slots {
    if slot is some(sheet) and not @is_held(sheet.stamp.page) {
      visit(sheet.stamp.page, sheet.stamp)
    }
  }

  for wish in @wishes() {
    if wish is some(page) and @slot_with(page) is none { visit(page, none) }
  }
}

fn Receiver.is_held(self, page: PageNumber) -> Bool {
  @is_holding and @screen()?.stamp.page == page
}

fn Receiver.dial(edit self, page: PageNumber) -> Response {
  @is_holding = false
  if @slot_with(page) is some(slot) {
    @shown = slot
    @is_revealed = false
  }

  @dialed = page
  :dialed(page)
}

fn Receiver.hear_header(edit self, header: Packet) {
  proved require @history.has(header)

  // A page that's still unfinished has lost a row.
  if @catching.take() is some(slot) { @slots[slot] = none }

  page = header.stamp.page
  wishes = @wishes()
  if @stamp_stored(page) is some(stored) {
    if @is_held(page) or not header.stamp.replaces(stored) { return }
  } else if not wishes.has(page) {
    return
  }

  slot = @slot_for(page, wishes)
  @slots[slot] = Sheet(header)
  @catching = slot
}

fn Receiver.slot_with(self, page: PageNumber) -> Slot? {
  claim if result is some(slot) {
    @slots[slot] is some(sheet) and sheet.stamp.page == page and sheet.is_complete()
  } else {
    every slot in 0..room { slot == @catching or @slots[slot]?.stamp.page != page }
  }

  for slot in 0..room {
    if @slots[slot] is some(sheet) and sheet.stamp.page == page and sheet.is_complete() {
      return slot
    }
  }

  none
}

fn Receiver.stamp_stored(self, page: PageNumber) -> Stamp? { @slots[try @slot_with(page)]?.stamp }

// The dialed page comes first. The rest are guesses at the next key: the same one as last time,
// and then the links of the page on the screen in order.
fn Receiver.wishes(self) -> Wishes {
  claim if @awaited() is some(page) { result[0] == page }

  var wishes: Wishes = [none; room - 1]
  sheet = @screen() else {
    wishes[0] = @dialed
    return wishes
  }

  reading = sheet.stamp.page
  add_wish(edit wishes, @dialed, reading)
  if @last_link is some(link) { add_wish(edit wishes, sheet.link(link), reading) }
  for link in Link.all { add_wish(edit wishes, sheet.link(link), reading) }
  wishes
}

fn add_wish(edit wishes: Wishes, page: PageNumber?, reading: PageNumber) {
  if page is none or page == reading or wishes.has(page) { return }
  if wishes.find(none) is some(free) { wishes[free] = page }
}

// Chooses the slot to assemble a page in, which is the one whose contents would be missed least.
fn Receiver.slot_for(self, page: PageNumber, wishes: Wishes) -> Slot {
  claim result != @shown
  claim if @has_empty_slot() { @slots[result] is none }

  var best: Slot = if @shown == 0 { 1 } else { 0 }
  for slot in 0..room {
    if slot == @shown { continue }
    if worth(@slots[slot], page, wishes) < worth(@slots[best], page, wishes) { best = slot }
  }

  best
}

// From least to most: nothing, what the incoming page replaces, a page that's no longer
// wanted, and then the wishes.
fn worth(contents: Sheet?, incoming: PageNumber, wishes: Wishes) -> Int {
  sheet = contents else return 0
  if sheet.stamp.page == incoming { return 1 }
  rank = wishes.find(sheet.stamp.page) else return 2
  2 + wishes.size - rank
}
