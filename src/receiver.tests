import ./samples { SamplePage, sample_row }

fn packet_of(stamp: Stamp, row: Int, links: [PageNumber] = []) -> Packet {
  var bytes = if row == 24 { packet.no_links } else { sample_row(stamp, row) }
  if row == 24 {
    for key, target in links { packet.write_link(edit bytes, Link.all[key], target) }
  }

  Packet { stamp, row, bytes }
}

// Returns true if the screen changed.
fn Receiver.send(
  edit self,
  page: PageNumber,
  edition: Size = 0,
  links: [PageNumber] = [],
  from: Int = 0,
  to: Int = 25,
  subpage: packet.Subpage = 0,
) -> ignorable Bool {
  stamp = Stamp { page, edition, subpage, subpages: 3 }
  var has_changed = false
  for row in from..to {
    if @hear(packet_of(stamp, row, links)) { has_changed = true }
  }

  has_changed
}

fn Receiver.type_in(edit self, digits: Str, time: Time = 0) {
  for digit in digits.bytes { _ = @press(:digit(digit - '0'), time) }
}

// The page and the edition on the screen.
pub fn showing(set: Receiver) -> (Int, Int)? {
  stamp = try set.screen()?.stamp
  (stamp.page, stamp.edition)
}

fn Receiver.pages_stored(self) -> List<Int> {
  @slots.filter_map(slot => slot.map(sheet => Int(sheet.stamp.page))).sorted()
}

fn reading(page: PageNumber, links: [PageNumber] = []) -> Receiver {
  var set = Receiver()
  set.type_in("{page}")
  set.send(page, 0, links)
  set
}

test "three digits dial a page, and a leading 0 or 9 is ignored" {
  var set = Receiver()
  set.type_in("0989")
  expect set.dialed is none
  expect set.press(:digit(9), time: 0) == :dialed(899)
}

test "another key abandons a half-typed number" {
  var set = Receiver()
  set.type_in("12")
  expect set.press(:link(:red), time: 0) == :no_link(:red)
  set.type_in("300")
  expect set.dialed == 300
}

test "forgetting a half-typed number changes nothing else" {
  var set = reading(100, links: [101])
  _ = set.press(:reveal_key, time: 0)
  set.type_in("1075")
  set.send(101)
  set.send(107, to: 10)
  expect set.press(:digit(9), time: 301) == :none_yet
  expect set.dialed == 107 and showing(set) == (100, 0) and set.is_revealed
  expect set.pages_stored() == [100, 101, 107] and set.send(107, from: 10)
}

test "a page is shown with its last row, and the old one stays until then" {
  var set = reading(100, links: [101])
  expect set.press(:link(:red), time: 0) == :dialed(101)
  expect not set.send(102) and not set.send(101, to: 24)
  expect showing(set) == (100, 0)
  expect set.send(101, from: 24)
  expect showing(set) == (101, 0)
}

test "a page that was read is still there, and is kept up to date" {
  var set = reading(100)
  set.type_in("101")
  set.send(101)
  expect not set.send(100, edition: 1)
  set.type_in("100")
  expect showing(set) == (100, 1)
  expect set.pages_stored() == [100, 101]
}

test "a new edition replaces the old all at once, and is concealed again" {
  var set = reading(100)
  _ = set.press(:reveal_key, time: 0)
  expect not set.send(100) and not set.send(100, edition: 1, to: 24)
  expect showing(set) == (100, 0) and set.is_revealed
  expect set.send(100, edition: 1, from: 24)
  expect showing(set) == (100, 1) and not set.is_revealed
  expect set.pages_stored() == [100]
}

test "a revealed page stays revealed until another takes its place" {
  var set = reading(100)
  _ = set.press(:reveal_key, time: 0)
  set.type_in("101")
  expect set.is_revealed
  set.send(101)
  expect not set.is_revealed
  _ = set.press(:reveal_key, time: 0)
  set.type_in("100")
  expect not set.is_revealed
}

test "the halves of two editions don't make a page" {
  var set = reading(100)
  expect not set.send(100, edition: 1, to: 12) and not set.send(100, edition: 2, from: 12)
  expect showing(set) == (100, 0)
  expect set.send(100, edition: 2)
}

test "another subpage replaces the one on the screen all at once, and is concealed" {
  var set = reading(100)
  _ = set.press(:reveal_key, time: 0)
  expect not set.send(100, to: 12, subpage: 1) and not set.send(100, from: 12, subpage: 2)
  expect set.screen()?.stamp.subpage == 0 and set.is_revealed
  expect set.send(100, subpage: 2) and not set.is_revealed
  expect not set.send(100, subpage: 2) and set.send(100, subpage: 0)
  expect set.pages_stored() == [100]
}

fn Receiver.send_all(edit self) {
  for page in 100..=107 { @send(page) }
}

test "a hold drops what's half assembled of its page, and catches no more of it" {
  var set = reading(100)
  set.send(100, to: 12, subpage: 1)
  expect set.press(:hold, time: 0) == :toggled_hold(100) and set.pages_stored() == [100]
  expect not set.send(100, from: 12, subpage: 1)
  expect not set.send(100, subpage: 2) and not set.send(100, edition: 1)
  expect set.press(:hold, time: 0) == :toggled_hold(100) and set.send(100, edition: 1)
}

test "other pages are still caught during a hold, even one that's half assembled" {
  var set = reading(100, links: [101, 102])
  set.send(101, to: 12)
  _ = set.press(:hold, time: 0)
  set.send(101, from: 12)
  set.send(102)
  set.send(102, subpage: 1)
  expect set.pages_stored() == [100, 101, 102] and set.is_holding
  set.type_in("102")
  expect set.screen()?.stamp.subpage == 1 and not set.is_holding
}

test "the first three links are caught ahead, and turn at once" {
  var set = reading(100, links: [105, 103, 106, 101, 102, 107])
  set.send_all()
  expect set.pages_stored() == [100, 103, 105, 106] and showing(set) == (100, 0)
  expect set.press(:link(:green), time: 0) == :dialed(103)
  expect showing(set) == (103, 0)
}

test "no room is wasted on a repeated link, or a link to the page itself" {
  var set = reading(100, links: [101, 100, 101, 102, 103])
  set.send_all()
  expect set.pages_stored() == [100, 101, 102, 103]
}

test "someone who's paging up has the next page caught first" {
  var set = reading(100, links: [105, 105, 105, 105, 101])
  _ = set.press(:link(:up), time: 0)
  set.send(101, links: [105, 106, 107, 104, 102])
  set.send_all()
  expect set.pages_stored() == [101, 102, 105, 106]
}

test "the dialed page and a new edition each take the room of the least likely guess" {
  var set = reading(100, links: [101, 102, 103])
  set.send_all()
  set.send(100, edition: 1, links: [101, 102, 103], to: 24)
  expect set.pages_stored() == [100, 100, 101, 102] and showing(set) == (100, 0)
  set.send(100, edition: 1, links: [101, 102, 103], from: 24)
  set.send(103)
  expect set.pages_stored() == [100, 101, 102, 103]

  set.type_in("107")
  set.send(107, to: 24)
  expect set.pages_stored() == [100, 101, 102, 107] and showing(set) == (100, 1)
}

test "a new edition of a page that isn't on the screen costs no other page its room" {
  var set = reading(100, links: [101, 102, 103])
  set.send_all()
  set.send(101, edition: 1)
  expect set.pages_stored() == [100, 101, 102, 103]
}

test "a page that's cut short by a header gives its room back" {
  var set = reading(100, links: [101])
  set.send(101, to: 10)
  set.send(107, to: 1)
  expect set.pages_stored() == [100] and not set.is_catching()
}

test "a page that's dialed while it's being caught ahead isn't started again" {
  var set = reading(100, links: [101])
  set.send(101, to: 10)
  _ = set.press(:link(:red), time: 0)
  expect set.send(101, from: 10)
}

type Edition = Int where 0 <= it <= 2
type Subpage = Int where 0 <= it <= 2
type Cut = Int where 0 <= it <= 25

type Step =
  | dial(SamplePage)
  | key(Key)
  | whole(SamplePage, Edition, Subpage, links: [SamplePage; 4])
  | part(SamplePage, Edition, Subpage, from: Cut, to: Cut)

// A real transmitter is far kinder than this. Here pages are cut up, and editions go backward.
test "whatever is heard, the page being read is whole and stays put" (steps: List<Step>) {
  var set = Receiver()
  for step in steps {
    before = showing(set)
    match step {
      :dial(page) => set.type_in("{page}")
      :key(key) => _ = set.press(key, time: 0)
      :whole(page, edition, subpage, links) => {
        set.send(page, edition, links.map(link => PageNumber(link)), subpage: subpage)
        if page == set.dialed { expect showing(set) is some(now) and now.0 == page }
      }
      :part(page, edition, subpage, from, to) => set.send(page, edition, [], from, to, subpage)
    }

    (page, edition) = showing(set) else {
      expect before is none
      continue
    }

    if before is some(earlier) and earlier.0 == page {
      expect edition >= earlier.1
    } else {
      expect page == set.dialed
    }

    sheet = set.screen() else panic("a page is showing")
    for row in 0..24 {
      expect sheet.packets[row].bytes == sample_row(sheet.stamp, row)
    }
  }
}
