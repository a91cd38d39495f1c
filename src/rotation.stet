// Works out which subpage each of a page's turns carries.
//
// That depends on all of the page's turns before it. So the rotation is run through once, a change
// at a time, and bookmarks are kept along the way. Any later question starts from the nearest one.
part of transmitter

// A run of one page's turns that all carry the same subpage of the same edition. It begins with the
// header at `start`. The subpage's time runs from `since`, which may be in an earlier edition.
data Spell { start: Tick, stamp: Stamp, since: Time }

// A week can have nearly ten million spells, so only one in this many is kept.
const spells_per_bookmark = 16

// Returns the first tick, from `from` on, that has the header of this page in another subpage or a
// later edition. Returns none if that never comes. The stamp is one that has already been sent.
pub fn Transmitter.next_change(self, stamp: Stamp, from: Tick) -> Tick? {
  claim if result is some(tick) { tick >= from }

  if stamp.subpages == 1 { return @next_header(stamp.page, stamp.edition, from) }
  position = try @turns.get(stamp.page)?.page
  header = try @next_header(stamp.page, none, from)
  spell = @spell_at(position, header)
  if spell.stamp != stamp { header } else { @next_spell(@magazine.pages[position], spell)?.start }
}

// Returns a page's bookmarks, up to this time or to its last edition if that's later.
fn Transmitter.bookmark(self, page: Page, until: Time) -> List<Spell> {
  var bookmarks = List<Spell>()
  if page.editions.all(edition => edition.subpages.size == 1) { return bookmarks }

  end = @tick_at(max(until, page.editions[page.editions.size - 1].from))
  var spell = @first_spell(page), count = 0
  while spell.start < end {
    spell = @next_spell(page, spell) else break
    count += 1
    if count % spells_per_bookmark == 0 { bookmarks.push(spell) }
  }

  bookmarks
}

// Returns the spell that has the turn whose header goes out at this tick.
fn Transmitter.spell_at(self, position: Size, header: Tick) -> Spell {
  page = @magazine.pages[position]
  bookmarks = @bookmarks[position]
  passed = bookmarks.partition_point(bookmark => bookmark.start <= header)
  var spell = if passed == 0 { @first_spell(page) } else { bookmarks[passed - 1] }
  while @next_spell(page, spell) is some(next) and next.start <= header { spell = next }
  spell
}

fn Transmitter.first_spell(self, page: Page) -> Spell {
  start = @next_header(page.number, none, 0) else panic("every page is in the loop")
  now = @time_of(start)
  Spell { start, stamp: first_subpage(page, now), since: now }
}

// Returns none if the page never changes again.
fn Transmitter.next_spell(self, page: Page, spell: Spell) -> Spell? {
  Stamp { edition, subpage, subpages, .. } = spell.stamp
  time_up = spell.since + page.dwell
  published = page.editions.get(edition + 1)?.from
  due = if subpages == 1 { try published } else { min(time_up, published else time_up) }
  start = try @next_header(page.number, none, @tick_at(due))
  now = @time_of(start)

  fresh = first_subpage(page, now)
  if fresh.subpages != subpages or subpages == 1 {
    return Spell { start, stamp: fresh, since: now }
  }

  if now < time_up {
    return Spell { start, stamp: Stamp { ..fresh, subpage }, since: spell.since }
  }

  Spell { start, stamp: Stamp { ..fresh, subpage: (subpage + 1) % subpages }, since: now }
}

// The first subpage of the latest edition that has been published by this time.
fn first_subpage(page: Page, time: Time) -> Stamp {
  edition = page.edition_at(time)
  Stamp { page: page.number, edition, subpage: 0, subpages: page.editions[edition].subpages.size }
}
