// What follows from the rule of rotation, and why skipping from one change to the next gives the
// same answer as going a tick at a time.
part of transmitter

// True if a turn of this page begins at this tick, and carries this stamp.
pub spec fn Transmitter.sends(self, stamp: Stamp, tick: Int) -> Bool {
  @starts_page(stamp.page, tick) and @is_stamp_of_turn(tick, stamp)
}

// From one of a page's turns to its next, no subpage is skipped, whatever the editions. If their
// number changes, the page goes back to its first.
pub proof fn subpages_go_in_order(
  air: Transmitter,
  one: Stamp,
  at: Tick,
  next: Stamp,
  next_at: Tick,
) {
  require air.sends(one, at) and air.sends(next, next_at) and one.page == next.page and at < next_at
  require every tick in at + 1..next_at { not air.starts_page(one.page, tick) }
  claim if next.subpages == one.subpages {
    next.subpage == one.subpage or next.subpage == (one.subpage + 1) % one.subpages
  } else {
    next.subpage == 0
  }

  timetable = air.timetable(air.order[at / 25 % air.order.size])
  waits_for_turn(timetable, at, next_at - 1)
}

// A subpage whose first turn begins at `first` is in every turn of its page until its time is up,
// unless an edition changes their number.
pub proof fn subpage_has_its_time(
  air: Transmitter,
  one: Stamp,
  first: Tick,
  later: Stamp,
  later_at: Tick,
) {
  require air.sends(one, first) and air.sends(later, later_at) and one.page == later.page
  require is_first_turn(air, one, first)
  require first <= later_at
    and air.sent_at(later_at) - air.sent_at(first) < air.page_at(first).dwell
  require every tick in first..later_at + 1 {
    if air.starts_page(one.page, tick) {
      subpages_at(air.page_at(first), air.sent_at(tick)) == one.subpages
    }
  }

  claim later.subpage == one.subpage

  timetable = air.timetable(air.order[first / 25 % air.order.size])
  prove air.order[later_at / 25 % air.order.size] == timetable.position
  time_starts(air, one, first)
  stays_in_time(timetable, first, later_at)
}

// A subpage comes onto a screen with its turn's last row. From then until the last row of any other
// subpage, it has all of its time but 0.04 seconds, which is the margin that an answer needs.
pub proof fn subpage_loses_a_frame_at_most(
  air: Transmitter,
  one: Stamp,
  first: Tick,
  other: Stamp,
  other_at: Tick,
) {
  require air.sends(one, first) and air.sends(other, other_at) and one.page == other.page
  require is_first_turn(air, one, first) and first <= other_at and other.subpage != one.subpage
  require every tick in first..other_at + 1 {
    if air.starts_page(one.page, tick) {
      subpages_at(air.page_at(first), air.sent_at(tick)) == one.subpages
    }
  }

  claim air.sent_at(other_at + links_row) - air.sent_at(first + links_row)
    >= air.page_at(first).dwell - 4

  if air.sent_at(other_at) - air.sent_at(first) < air.page_at(first).dwell {
    subpage_has_its_time(air, one, first, other, other_at)
  }
}

// True if the page has had no turn before this one, or its last had another subpage or another
// number of them.
spec fn is_first_turn(air: Transmitter, stamp: Stamp, start: Int) -> Bool {
  (every tick in 0..start { not air.starts_page(stamp.page, tick) }) or any before: Stamp {
    any at in 0..start {
      air.sends(before, at)
        and before.page == stamp.page
        and (before.subpage != stamp.subpage or before.subpages != stamp.subpages)
        and every tick in at + 1..start { not air.starts_page(stamp.page, tick) }
    }
  }
}

proof fn waits_for_turn(timetable: Timetable, from: Int, to: Int) {
  require from <= to, every tick in from + 1..to + 1 { not timetable.has_header(tick) }
  claim place_after(timetable, to) == place_after(timetable, from)
  decreases to - from

  if from < to { waits_for_turn(timetable, from, to - 1) }
}

proof fn spell_goes_on(timetable: Timetable, spell: Spell, tick: Int) {
  require spell.has_turn(timetable, spell.start) and tick >= spell.start
  require every header in spell.start..tick + 1 {
    if timetable.has_header(header) { spell.lasts_past(timetable.page, timetable.sent_at(header)) }
  }

  claim place_after(timetable, tick) == place_after(timetable, spell.start)

  if tick > spell.start { spell_goes_on(timetable, spell, tick - 1) }
}

proof fn time_starts(air: Transmitter, stamp: Stamp, first: Tick) {
  spec timetable = air.timetable(air.order[first / 25 % air.order.size])

  require air.sends(stamp, first) and is_first_turn(air, stamp, first)

  claim place_after(timetable, first).since == air.sent_at(first)

  prove every tick in 0..first {
    timetable.has_header(tick) == air.starts_page(stamp.page, tick)
  }

  prove every at in -1..first {
    if every tick in at + 1..first { not timetable.has_header(tick) } {
      place_after(timetable, first - 1) == place_after(timetable, at)
    }
  } by {
    if every tick in at + 1..first { not timetable.has_header(tick) } {
      waits_for_turn(timetable, at, first - 1)
    }
  }

  prove place_after(timetable, -1).subpages == 0
}

proof fn stays_in_time(timetable: Timetable, first: Int, tick: Int) {
  spec place = place_after(timetable, first)

  require 0 <= first <= tick and timetable.sent_at(tick) - place.since < timetable.page.dwell
  require every header in first..tick + 1 {
    if timetable.has_header(header) {
      subpages_at(timetable.page, timetable.sent_at(header)) == place.subpages
    }
  }

  claim place_after(timetable, tick) == place

  if tick > first { stays_in_time(timetable, first, tick - 1) }
}
