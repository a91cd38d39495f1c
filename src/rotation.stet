// Works out which subpage each of a page's turns carries.
//
// That depends on all of the page's turns before it. So the rotation is run through once, a change
// at a time, and bookmarks are kept along the way. Any later question starts from the nearest one.
part of transmitter

// One page, and all that decides when its turns are.
spec data Timetable { order: List<Size>, rows_per_frame: RowsPerFrame, position: Int, page: Page }

spec fn Transmitter.timetable(self, position: Int) -> Timetable {
  Timetable {
    order: @order,
    rows_per_frame: @rows_per_frame,
    position,
    page: @magazine.pages[position],
  }
}

spec fn Timetable.has_header(self, tick: Int) -> Bool {
  tick >= 0 and tick % 25 == 0 and @order.size > 0 and @order[tick / 25 % @order.size] == @position
}

spec fn Timetable.sent_at(self, tick: Int) -> Int { tick / @rows_per_frame * 4 }

// Where a page is in its rotation, and when that subpage's first turn started.
spec data Place { subpage: Int, subpages: Int, since: Int }

// The rule of rotation, a tick at a time. Before its first turn, a page counts as having no
// subpages.
spec fn place_after(timetable: Timetable, tick: Int) -> Place {
  claim result.subpage == 0 or 0 < result.subpage < result.subpages

  if tick < 0 { return Place { subpage: 0, subpages: 0, since: 0 } }
  before = place_after(timetable, tick - 1)
  if not timetable.has_header(tick) { return before }

  now = timetable.sent_at(tick)
  subpages = subpages_at(timetable.page, now)
  if subpages != before.subpages { return Place { subpage: 0, subpages, since: now } }
  if subpages == 1 or now - before.since < timetable.page.dwell { return before }
  Place {
    subpage: if before.subpage + 1 == subpages { 0 } else { before.subpage + 1 },
    subpages,
    since: now,
  }
}

spec fn subpages_at(page: Page, time: Int) -> Int {
  page.editions[page.editions.find_last_where(edition => edition.from <= time) else 0].subpages.size
}

// A run of one page's turns that all carry the same subpage of the same edition. It begins with the
// header at `start`. The subpage's time runs from `since`, which may be in an earlier edition.
data Spell { start: Tick, stamp: Stamp, since: Time }

// True if the spell's edition and its subpage's time are both still running.
spec fn Spell.lasts_past(self, page: Page, time: Int) -> Bool {
  (@stamp.subpages == 1 or time - @since < page.dwell)
    and every i, edition in page.editions { (edition.from <= time) == (i <= @stamp.edition) }
}

// True if the page has a turn that starts at this tick, and the spell has what it should carry.
spec fn Spell.has_turn(self, timetable: Timetable, tick: Int) -> Bool {
  timetable.has_header(tick)
    and @stamp.page == timetable.page.number
    and @stamp.edition < timetable.page.editions.size
    and @stamp.subpages == timetable.page.editions[@stamp.edition].subpages.size
    and @lasts_past(timetable.page, timetable.sent_at(tick))
    and place_after(timetable, tick)
      == Place { subpage: @stamp.subpage, subpages: @stamp.subpages, since: @since }
}

spec fn are_spells(timetable: Timetable, spells: [Spell]) -> Bool {
  (every spell in spells { spell.has_turn(timetable, spell.start) })
    and every i in 1..spells.size { spells[i - 1].start < spells[i].start }
}

// A week can have nearly ten million spells, so only one in this many is kept.
const spells_per_bookmark = 16

// Returns the first tick, from `from` on, that has the header of this page in another subpage or a
// later edition. Returns none if that never comes. The stamp is one that has already been sent.
pub fn Transmitter.next_change(self, stamp: Stamp, from: Tick) -> Tick? {
  claim if result is some(tick) { tick >= from }

  if stamp.subpages == 1 { return @next_edition(stamp, from) }
  position = try @index.get(stamp.page)?.position
  header = try @next_header(stamp.page, from)
  spell = @spell_at(position, header)
  if spell.stamp != stamp { header } else { @next_spell(position, spell)?.start }
}

// Returns a page's bookmarks, up to this time or to its last edition if that's later.
fn Transmitter.bookmark(self, position: Size, until: Time) -> List<Spell> {
  claim are_spells(@timetable(position), result)

  page = @magazine.pages[position]
  var bookmarks = List<Spell>()
  if page.editions.all(edition => edition.subpages.size == 1) { return bookmarks }

  end = @tick_at(max(until, page.editions[page.editions.size - 1].from))
  var spell = @first_spell(position), count = 0
  while spell.start < end {
    invariant every earlier in bookmarks { earlier.start <= spell.start }

    spell = @next_spell(position, spell) else break
    count += 1
    if count % spells_per_bookmark == 0 { bookmarks.push(spell) }
  }

  bookmarks
}

// Returns the spell that has the turn whose header goes out at this tick.
fn Transmitter.spell_at(self, position: Size, header: Tick) -> Spell {
  proved require position < @magazine.pages.size and @timetable(position).has_header(header)
  claim result.start <= header and result.has_turn(@timetable(position), result.start)
  claim result.has_turn(@timetable(position), header)

  bookmarks = @bookmarks[position]
  passed = bookmarks.partition_point(bookmark => bookmark.start <= header)
  var spell = if passed == 0 { @first_spell(position) } else { bookmarks[passed - 1] }
  loop {
    next = @next_spell(position, spell) else return spell
    if next.start > header { return spell }
    spell = next
  }
}

fn Transmitter.first_spell(self, position: Size) -> Spell {
  claim result.has_turn(@timetable(position), result.start)
  claim every tick in 0..result.start { not @timetable(position).has_header(tick) }

  page = @magazine.pages[position]
  start = @next_header(page.number, 0) else panic("every page is in the loop")
  proof waits_for_turn(@timetable(position), -1, start - 1)
  now = @time_of(start)
  Spell { start, stamp: first_subpage(page, now), since: now }
}

// Returns none if the page never changes again.
fn Transmitter.next_spell(self, position: Size, spell: Spell) -> Spell? {
  proved require position < @magazine.pages.size
  proved require spell.has_turn(@timetable(position), spell.start)
  claim if result is some(next) {
    next.start > spell.start and next.has_turn(@timetable(position), next.start)
  }

  // Every turn until then is in this spell.
  claim every tick: Tick {
    if tick >= spell.start and @timetable(position).has_header(tick) {
      (result is some(next) and next.start <= tick) or spell.has_turn(@timetable(position), tick)
    }
  }

  page = @magazine.pages[position]
  spec timetable = @timetable(position)
  prove every tick: Tick {
    if tick >= spell.start
        and timetable.has_header(tick)
        and spell.lasts_past(page, timetable.sent_at(tick)) {
      spell.has_turn(timetable, tick)
    }
  } by {
    spell_goes_on(timetable, spell, tick)
  }

  Stamp { edition, subpage, subpages, .. } = spell.stamp
  time_up = spell.since + page.dwell
  published = page.editions.get(edition + 1)?.from
  due = if subpages == 1 { try published } else { min(time_up, published else time_up) }
  start = try @next_header(page.number, @tick_at(due))
  now = @time_of(start)
  prove every header in spell.start..start {
    if timetable.has_header(header) { spell.lasts_past(page, timetable.sent_at(header)) }
  } by {
    if timetable.has_header(header) {
      prove @starts_page(page.number, header)
      prove timetable.sent_at(spell.start) <= timetable.sent_at(header) < due
    }
  }

  // No turn before `start` was due for a change, so the rotation is where this spell left it.
  proof spell_goes_on(timetable, spell, start - 1)

  fresh = first_subpage(page, now)
  if fresh.subpages != subpages { return Spell { start, stamp: fresh, since: now } }

  if subpages == 1 or now < time_up {
    return Spell { start, stamp: Stamp { ..fresh, subpage }, since: spell.since }
  }

  Spell { start, stamp: Stamp { ..fresh, subpage: (subpage + 1) % subpages }, since: now }
}

// The first subpage of the latest edition that has been published by this time.
fn first_subpage(page: Page, time: Time) -> Stamp {
  claim result.subpages == subpages_at(page, time)

  edition = page.edition_at(time)
  Stamp { page: page.number, edition, subpage: 0, subpages: page.editions[edition].subpages.size }
}
