import ./packet { Link }
import ./samples { SamplePage, Station, draft, sample_row }

fn on_air(take drafts: List<samples.Draft>) -> Transmitter {
  Station { drafts, spare: 0, rows_per_frame: 5 }.on_air()
}

fn Transmitter.packet_at(self, tick: Tick) -> Packet { @packet_in(@turn_at(tick / 25 * 25), tick) }

test "a header has the page's number, the station's name and the time of day" {
  expect header(205, "NEWS", ((24 + 13) * 3600 + 7 * 60 + 9) * 100 + 99)
    == "P205\x03NEWS                      \x0613:07:09".bytes
}

test "up and down lead to pages that exist, and wrap around" {
  air = on_air([draft(100, [107, none, none, 101]), draft(103), draft(107)])
  expect Link.all.map(link => packet.read_link(air.packet_at(24).bytes, link))
    == [107, none, none, 101, 103, 107]
  expect packet.read_link(air.packet_at(74).bytes, :up) == 100
}

test "each edition is sent with its own links" {
  air = on_air([draft(100, [101, 102, none, none]), draft(100, [103, none, none, 104])])
  expect Link.all.map(link => packet.read_link(air.packet_at(24).bytes, link))
    == [101, 102, none, none, 100, 100]
  expect Link.all.map(link => packet.read_link(air.packet_at(49).bytes, link))
    == [103, none, none, 104, 100, 100]
}

test "each edition is sent with its own time to reveal itself" {
  air = on_air([draft(100, reveal_delay: 251), draft(100)])
  expect [24, 49].map(tick => packet.read_reveal_delay(air.packet_at(tick).bytes)) == [251, none]
}

test "an edition that's published during a turn waits for the next" {
  // A turn takes 0.20 seconds, and the editions come at 0.01 and at 0.40.
  air = on_air([draft(100), draft(100, after: 0), draft(100, after: 38)])
  expect [0, 24, 25, 49, 50].map(tick => air.packet_at(tick).stamp.edition) == [0, 0, 1, 1, 2]
}

// The subpage of each of the first turns, counted from 1. A turn takes 0.20 seconds.
fn rotation_of(take drafts: List<samples.Draft>, turns: Int) -> Text {
  air = on_air(drafts)
  List.filled_by(turns, turn => "{air.packet_at(25 * turn).stamp.subpage + 1}").join("")
}

test "a subpage lasts until the first turn at or after the end of its time" {
  expect rotation_of([draft(100, subpages: 3)], 17) == "11111222223333311"
  expect rotation_of([draft(100, subpages: 2, dwell: 101)], 14) == "11111122222211"
}

test "a new edition carries on if it has as many subpages, and otherwise starts afresh" {
  first = draft(100, subpages: 3)
  expect rotation_of([first, draft(100, after: 139, subpages: 3)], 14) == "11111222223333"
  expect rotation_of([first, draft(100, after: 139, subpages: 2)], 14) == "11111221111122"
}

test "an edition that's never sent doesn't disturb the rotation" {
  unsent = draft(100, after: 129, subpages: 2)
  expect rotation_of([draft(100, subpages: 3), unsent, draft(100, subpages: 3)], 12)
    == "111112222233"
}

// The plain version goes through every turn, and keeps each page's last stamp and when it began.
test "the rotation is that of a turn-by-turn run" (station: Station) {
  air = station.on_air()
  var latest = Map<PageNumber, (Stamp, Int)>()
  for turn in 0..60 * station.rows_per_frame {
    page = air.magazine.pages[air.order[turn % air.order.size]]
    now = 25 * turn / station.rows_per_frame * 4
    edition = page.editions.count(one => one.from <= now) - 1
    subpages = page.editions[edition].subpages.size
    var subpage = 0, since = now
    if latest.get(page.number) is some((before, began)) and before.subpages == subpages {
      is_up = now >= began + page.dwell
      subpage = if is_up { (before.subpage + 1) % subpages } else { before.subpage }
      if not is_up { since = began }
    }

    stamp = Stamp { page: page.number, edition, subpage, subpages }
    expect air.packet_at(25 * turn).stamp == stamp and air.packet_at(25 * turn + 24).stamp == stamp
    latest[page.number] = (stamp, since)
  }
}

test "only the set number of rows goes between two frames" (station: Station, frame: u32) {
  air = station.on_air()
  first = air.tick_at(4 * Int(frame))
  expect air.tick_at(4 * Int(frame) + each(1..5)) == first + station.rows_per_frame
  for row in 0..station.rows_per_frame { expect air.time_of(first + row) == 4 * Int(frame) }
}

test "any loop's worth of ticks sends every row of every page" (station: Station, start: u32) {
  expect_every_row(station.on_air(), Int(start) % 5000)

  // Only a station without subpages can be watched for years.
  drafts = station.drafts.map(one => samples.Draft { ..one, subpages: 1 })
  expect_every_row(Station { ..station, drafts }.on_air(), start)
}

fn expect_every_row(air: Transmitter, start: Tick) {
  var sent = Set<(Int, Int)>()
  for offset in 0..air.order.size * 25 {
    heard = air.packet_at(start + offset)
    sent.add((heard.stamp.page, heard.row))
    if 0 < heard.row < 24 { expect heard.bytes == sample_row(heard.stamp, heard.row) }
  }

  expect sent.size == air.magazine.pages.size * 25
}

test "the next header, and the next of a later edition, are the ones that a search finds" (
  station: Station,
  page: SamplePage,
  stored: u8?,
  start: u16,
) {
  air = station.on_air()
  edition = stored.map(n => Size(n % 3))
  from = Int(start) % 2000

  // By the end, a whole loop has gone out since the third edition of any page.
  var expected: Tick? = none
  for tick in from..max(from, air.tick_at(3 * 401)) + 25 * (air.order.size + 1) {
    if tick % 25 != 0 { continue }
    stamp = air.packet_at(tick).stamp
    if stamp.page == page and stamp.edition > (edition else -1) {
      expected = tick
      break
    }
  }

  if edition is some(known) {
    expect air.next_edition(Stamp { page, edition: known }, from) == expected
  } else {
    expect air.next_header(page, from) == expected
  }
}
