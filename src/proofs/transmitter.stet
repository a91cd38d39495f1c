// Why a page goes by within its longest gap and one turn.
part of transmitter

proof fn comes_within_gap(air: Transmitter, number: PageNumber, gap: Int, since: Time, tick: Int) {
  require air.turns.get(number) is some(turns)
    and has_no_gap_over(turns.in_loop, air.order.size, gap)
  claim air.sent_at(tick) - since <= air.time_for(gap + 1) or air.has_gone_by(number, since, tick)

  if air.sent_at(tick) - since <= air.time_for(gap + 1) { return }
  turns = air.turns[number]
  size = air.order.size
  from = since.ceil_div(4) * air.rows_per_frame
  first_turn = from.ceil_div(packets_per_page)
  turn = next_turn(turns.in_loop, size, gap, first_turn)
  start = turn * packets_per_page
  prove air.starts_page(number, start)
  prove air.sent_at(start) >= since
}

spec fn has_no_gap_over(in_loop: [Size], size: Int, gap: Int) -> Bool {
  in_loop.size > 0
    and in_loop[0] + size - in_loop[in_loop.size - 1] <= gap
    and every i in 1..in_loop.size { in_loop[i] - in_loop[i - 1] <= gap }
}

// Finds a page's next turn, counting turns on from one loop into the next.
spec fn next_turn(in_loop: [Size], size: Int, gap: Int, from: Int) -> Int {
  require from >= 0, has_no_gap_over(in_loop, size, gap), every turn in in_loop { turn < size }
  claim from <= result < from + gap
  claim in_loop.has(result % size)

  offset = from % size
  at = in_loop.find_where(turn => turn >= offset) else return from - offset + size + in_loop[0]
  from - offset + in_loop[at]
}
