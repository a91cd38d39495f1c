// Why skipping from one change to the next gives the same rotation as going a tick at a time.
part of transmitter

proof fn has_not_begun(turns: Turnover, tick: Int) {
  require every earlier in 0..tick + 1 { not turns.has_header(earlier) }
  claim place_after(turns, tick).subpages == 0

  if tick >= 0 { has_not_begun(turns, tick - 1) }
}

proof fn spell_goes_on(turns: Turnover, spell: Spell, tick: Int) {
  require spell.has_turn(turns, spell.start) and tick >= spell.start
  require every header in spell.start..tick + 1 {
    if turns.has_header(header) { spell.lasts_past(turns.page, turns.sent_at(header)) }
  }

  claim place_after(turns, tick) == place_after(turns, spell.start)

  if tick > spell.start { spell_goes_on(turns, spell, tick - 1) }
}
