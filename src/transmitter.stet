// Sends the loop around forever, a few packets between each frame and the next.
//
// Packets are numbered from 0 by ticks, and every turn takes the same number of them. So what's on
// the air at any tick can be worked out directly, without running through the ticks before it.
// Only the subpage depends on what came before, and rotation.stet works that out.
part rotation, proofs/rotation, proofs/transmitter

import ./codes { Color, Row }
import ./magazine { Edition, Magazine, Page, Time }
import ./packet { Link, Packet, PageNumber, Stamp, header_row, links_row, packets_per_page }
import ./schedule

// There are 25 frames a second.
const frame_time: Time = 4

// Teletext has 16 spare lines between two frames.
pub type RowsPerFrame = Int where 1 <= it <= 16

pub type Tick = Size

pub type Transmitter {
  pub readonly magazine: Magazine,
  pub readonly order: List<Size>,  // The position in the magazine of each turn's page.
  pub readonly rows_per_frame: RowsPerFrame,
  index: Map<PageNumber, Listing>,
  bookmarks: List<List<Spell>> = [],  // For each page of the magazine.
}
  // The loop has every page of the magazine in it.
  claim every position in 0..@magazine.pages.size { @order.has(position) }
  claim every position in @order { position < @magazine.pages.size }

  // A page is never sent less often than a less popular one.
  claim every a, one in @magazine.pages {
    every b, other in @magazine.pages {
      if one.popularity > other.popularity { @order.count_of(a) >= @order.count_of(b) }
    }
  }

  // A page's repeats are spread around the loop.
  claim schedule.is_spread(@order)

  claim is_index(@index, @magazine.pages, @order)

  // A page's bookmarks are in order, and each has what the rule of rotation gives.
  claim @bookmarks.size <= @magazine.pages.size and every position, spells in @bookmarks {
    are_spells(
      Timetable {
        order: @order,
        rows_per_frame: @rows_per_frame,
        position,
        page: @magazine.pages[position],
      },
      spells,
    )
  }

// A page's position in the magazine, and its turns in one loop, from first to last.
data Listing { position: Size, turns: List<Size> }

// True if `index` lists each of these turns under its page's number, in order, and nothing else.
spec fn is_index(index: Map<PageNumber, Listing>, pages: [Page], order: [Size]) -> Bool {
  (every number, listing in index {
    listing.position < pages.size
      and pages[listing.position].number == number
      and listing.turns.size > 0
      and (every turn in listing.turns { turn < order.size and order[turn] == listing.position })
      and every i in 1..listing.turns.size { listing.turns[i - 1] < listing.turns[i] }
  })
    and every turn, position in order {
      position < pages.size
        and index.get(pages[position].number) is some(listing)
        and listing.turns.has(turn)
    }
}

// `last_press` only affects speed. A subpage is quick to find until then, or until its page's last
// edition, and slower with each change after that.
pub fn Transmitter.new(
  take magazine: Magazine,
  spare: schedule.Spare,
  rows_per_frame: RowsPerFrame,
  last_press: Time,
) -> Transmitter {
  claim identical(result.magazine, old magazine) and result.rows_per_frame == rows_per_frame
  claim result.order == schedule.plan(result.magazine.pages.map(page => page.popularity), spare)

  prove every i, page in magazine.pages { page.number >= 100 + i }
  prove magazine.pages.size <= 800
  order = schedule.plan(magazine.pages.map(page => page.popularity), spare)
  var index = Map<PageNumber, Listing>()
  for turn, position in order {
    invariant is_index(index, magazine.pages, order[..turn])

    number = magazine.pages[position].number
    index.get_or_insert(number, Listing { position, turns: [] }).turns.push(turn)
  }

  var air = Transmitter { magazine, order, rows_per_frame, index }
  air.bookmarks =
    List.filled_by(air.magazine.pages.size, position => air.bookmark(position, last_press))
  air
}

pub fn Transmitter.time_of(self, tick: Tick) -> Time {
  claim result == @sent_at(tick)

  tick / @rows_per_frame * frame_time
}

// Returns the first tick at this time or after it.
pub fn Transmitter.tick_at(self, time: Time) -> Tick {
  claim every tick: Tick { (tick >= result) == (@sent_at(tick) >= time) }

  time.ceil_div(frame_time) * @rows_per_frame
}

// When a packet goes out, in hundredths of a second.
pub spec fn Transmitter.sent_at(self, tick: Int) -> Int { tick / @rows_per_frame * 4 }

// Wherever a twenty-fifth of a second starts, it has exactly the set number of packets.
pub proof fn rows_fit_between_frames(air: Transmitter, start: Time, tick: Tick) {
  spec first = start.ceil_div(4) * air.rows_per_frame
  claim (start <= air.sent_at(tick) < start + 100 / 25)
    == (first <= tick < first + air.rows_per_frame)
}

pub fn Transmitter.has_page(self, number: PageNumber) -> Bool {
  claim result == @magazine.pages.any(page => page.number == number)

  @index.has(number)
}

// Returns which turns of the loop send a page, from first to last.
pub fn Transmitter.turns_of(self, number: PageNumber) -> [Size] {
  listing = @index.get(number) else return []
  listing.turns
}

// Returns a time that no viewer of this page waits longer than. The worst case is to dial just
// after its header, at the start of its longest gap.
pub fn Transmitter.wait_limit(self, number: PageNumber) -> Time {
  require @has_page(number)
  claim result <= @loop_and_turn()
  claim every since: Time {
    every tick: Tick {
      if @sent_at(tick) - since > result { @has_gone_by(number, since, tick) }
    }
  }

  turns = @turns_of(number)
  var gap = turns[0] + @order.size - turns[turns.size - 1]
  for i in 1..turns.size { gap = max(gap, turns[i] - turns[i - 1]) }
  prove every since: Time {
    every tick: Tick {
      if @sent_at(tick) - since > @time_for(gap + 1) { @has_gone_by(number, since, tick) }
    }
  } by {
    comes_within_gap(self, number, gap, since, tick)
  }

  @duration_of(gap + 1)
}

// True if a whole turn of this page started at `since` or later, and was over before this tick.
pub spec fn Transmitter.has_gone_by(self, number: PageNumber, since: Int, tick: Int) -> Bool {
  any start in 0..tick - links_row { @starts_page(number, start) and @sent_at(start) >= since }
}

// One loop and one turn, rounded up to whole frames.
pub spec fn Transmitter.loop_and_turn(self) -> Int { @time_for(@order.size + 1) }

spec fn Transmitter.time_for(self, turn_count: Int) -> Int {
  (25 * turn_count).ceil_div(@rows_per_frame) * 4
}

// From any moment on, a loop and a turn is long enough for any page of the magazine to go by.
pub proof fn every_page_goes_by(air: Transmitter, number: PageNumber, since: Time, tick: Int) {
  require air.magazine.pages.any(page => page.number == number)
  claim air.sent_at(tick) - since <= air.loop_and_turn() or air.has_gone_by(number, since, tick)

  comes_within_gap(air, number, air.order.size, since, tick)
}

// This is rounded up to whole frames.
pub fn Transmitter.duration_of(self, turn_count: Size) -> Time {
  (turn_count * packets_per_page).ceil_div(@rows_per_frame) * frame_time
}

// The page whose turn this tick is in.
pub spec fn Transmitter.page_at(self, tick: Int) -> Page {
  @magazine.pages[@order[tick / packets_per_page % @order.size]]
}

// True if this page's header goes out at this tick.
pub spec fn Transmitter.starts_page(self, number: PageNumber, tick: Int) -> Bool {
  tick >= 0 and tick % packets_per_page == 0 and @page_at(tick).number == number
}

// True if this is the page of the turn that begins at `start`, in the latest edition that had been
// published by then, and in the subpage that the rotation has come to.
pub spec fn Transmitter.is_stamp_of_turn(self, start: Int, stamp: Stamp) -> Bool {
  page = @page_at(start)
  place = place_after(@timetable(@order[start / packets_per_page % @order.size]), start)
  stamp.page == page.number
    and stamp.subpage == place.subpage
    and stamp.subpages == place.subpages
    and stamp.edition < page.editions.size
    and every i, edition in page.editions {
      (edition.from <= @sent_at(start)) == (i <= stamp.edition)
    }
}

// True if the packet has what the magazine has for its page, edition, subpage and row. Up and down
// lead to the pages on either side. This doesn't say what's in a header.
pub spec fn is_from(magazine: Magazine, sent: Packet) -> Bool {
  pages = magazine.pages
  any position, page in pages {
    page.number == sent.stamp.page
      and page.editions.get(sent.stamp.edition) is some(edition)
      and sent.stamp.subpages == edition.subpages.size
      and edition.subpages.get(sent.stamp.subpage) is some(body)
      and (if header_row < sent.row < links_row { sent.bytes == body[sent.row - 1] })
      and (if sent.row == links_row {
        packet.read_reveal_delay(sent.bytes) == edition.reveal_delay
      })
      and if sent.row == links_row {
        every link: Link {
          packet.read_link(sent.bytes, link) == match link {
            :red | :green | :yellow | :blue => packet.read_link(edition.links, link)
            :up => pages[if position == pages.size - 1 { 0 } else { position + 1 }].number
            :down => pages[if position == 0 { pages.size - 1 } else { position - 1 }].number
          }
        }
      }
  }
}

// What a turn sends: the page at this position in the magazine, in this edition and subpage.
pub data Turn { position: Size, stamp: Stamp }

// True if this is what the turn that begins at `start` has to send.
pub spec fn Transmitter.is_turn(self, start: Int, turn: Turn) -> Bool {
  turn.position == @order[start / packets_per_page % @order.size]
    and @is_stamp_of_turn(start, turn.stamp)
    and turn.stamp.subpage < turn.stamp.subpages
    and turn.stamp.subpages == @page_at(start).editions[turn.stamp.edition].subpages.size
}

// The edition is chosen as the turn starts. One that's published part way waits for the next.
pub fn Transmitter.turn_at(self, start: Tick) -> Turn {
  proved require start % packets_per_page == 0
  claim @is_turn(start, result)

  position = @order[start / packets_per_page % @order.size]
  stamp = first_subpage(@magazine.pages[position], @time_of(start))
  if stamp.subpages == 1 { return Turn { position, stamp } }
  Turn { position, stamp: @spell_at(position, start).stamp }
}

pub fn Transmitter.packet_in(self, turn: Turn, tick: Tick) -> Packet {
  proved require @is_turn(tick - tick % packets_per_page, turn)

  // Each turn sends every row, in order.
  claim result.row == tick % packets_per_page

  // The whole turn is one subpage of one edition of the page that the loop has there.
  claim @is_stamp_of_turn(tick - result.row, result.stamp)

  // Its text and its links come from the subpage and edition that it's stamped with.
  claim is_from(@magazine, result)

  Turn { position, stamp } = turn
  row = tick % packets_per_page
  edition = @magazine.pages[position].editions[stamp.edition]
  bytes = match row {
    packet.header_row => header(stamp.page, @magazine.name, @time_of(tick))
    packet.links_row => @last_row(edition, position)
    else => edition.subpages[stamp.subpage][row - 1]
  }

  Packet { stamp, row, bytes }
}

// Returns the first tick, from `from` on, that has the header of this page. Returns none if the
// page isn't in the magazine.
pub fn Transmitter.next_header(self, number: PageNumber, from: Tick) -> Tick? {
  claim if result is some(tick) { tick >= from and @starts_page(number, tick) }

  // No header is passed over.
  claim every tick: Tick {
    if tick >= from and @starts_page(number, tick) { result is some(first) and first <= tick }
  }

  listing = try @index.get(number)
  @first_header_in(listing.turns, from)
}

// Returns the first tick, from `from` on, that has the header of a later edition than this stamp's.
// Returns none if that never comes.
pub fn Transmitter.next_edition(self, stamp: Stamp, from: Tick) -> Tick? {
  claim if result is some(tick) { tick >= from and @starts_page(stamp.page, tick) }

  listing = try @index.get(stamp.page)
  newer = try @magazine.pages[listing.position].editions.get(stamp.edition + 1)
  @first_header_in(listing.turns, max(from, @tick_at(newer.from)))
}

// Returns the first tick, from `from` on, that starts one of these turns of the loop.
fn Transmitter.first_header_in(self, turns: [Size], from: Tick) -> Tick {
  first_turn = from.ceil_div(packets_per_page)
  offset = first_turn % @order.size
  next = turns.get(turns.partition_point(turn => turn < offset)) else (turns[0] + @order.size)
  (first_turn - offset + next) * packets_per_page
}

// The up and down keys lead to the nearest pages that exist, and wrap around at the ends.
fn Transmitter.last_row(self, edition: Edition, position: Size) -> Row {
  pages = @magazine.pages
  var bytes = edition.links
  packet.write_link(edit bytes, :up, pages[(position + 1) % pages.size].number)
  packet.write_link(edit bytes, :down, pages[(position + pages.size - 1) % pages.size].number)
  packet.write_reveal_delay(edit bytes, edition.reveal_delay)
  bytes
}

fn header(number: PageNumber, name: [u8], sent: Time) -> Row {
  var bytes = codes.blank_row
  bytes[0] = 'P'
  write_digits(edit bytes[1..4], number)
  bytes[4] = codes.letters_in + u8(Int(Color.yellow))
  bytes[5..5 + name.size].copy_from(name)
  bytes[31] = codes.letters_in + u8(Int(Color.cyan))

  seconds = sent / 100
  bytes[32..].copy_from("hh:mm:ss")
  write_digits(edit bytes[32..34], seconds / 3600 % 24)
  write_digits(edit bytes[35..37], seconds / 60 % 60)
  write_digits(edit bytes[38..40], seconds % 60)
  bytes
}

fn write_digits(edit bytes: [u8], number: Size) {
  var rest = number
  for at in reverse 0..bytes.size {
    bytes[at] = '0' + u8(rest % 10)
    rest /= 10
  }
}
