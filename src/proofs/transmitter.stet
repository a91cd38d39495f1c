// Why a page goes by within its longest gap and one turn.
part of transmitter

proof fn comes_within_gap(air: Transmitter, number: PageNumber, gap: Int, since: Time, tick: Int) {
  require air.index.get(number) is some(listing)
    and has_no_gap_over(listing.turns, air.order.size, gap)
  claim air.sent_at(tick) - since <= air.time_for(gap + 1) or air.has_gone_by(number, since, tick)

  if air.sent_at(tick) - since <= air.time_for(gap + 1) { return }
  listing = air.index[number]
  size = air.order.size
  from = since.ceil_div(4) * air.rows_per_frame
  first_turn = from.ceil_div(packets_per_page)
  turn = next_turn(listing.turns, size, gap, first_turn)
  start = turn * packets_per_page
  prove air.starts_page(number, start)
  prove air.sent_at(start) >= since
}

spec fn has_no_gap_over(turns: [Size], size: Int, gap: Int) -> Bool {
  turns.size > 0
    and turns[0] + size - turns[turns.size - 1] <= gap
    and every i in 1..turns.size { turns[i] - turns[i - 1] <= gap }
}

// Finds a page's next turn, counting turns on from one loop into the next.
spec fn next_turn(turns: [Size], size: Int, gap: Int, from: Int) -> Int {
  require from >= 0, has_no_gap_over(turns, size, gap), every turn in turns { turn < size }
  claim from <= result < from + gap
  claim turns.has(result % size)

  offset = from % size
  at = turns.find_where(turn => turn >= offset) else return from - offset + size + turns[0]
  from - offset + turns[at]
}
