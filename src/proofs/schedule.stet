// Why stride scheduling spreads each page's turns around the loop.
//
// Pages with the same stride are peers, and between them their passes fall at even steps. So the
// number of a group's turns that are due before any mark is within a half of an even pace. A turn's
// place in the loop is the number that are due before it, which is within a half for each group.
part of schedule

// This has 800 pages, and all the spare turns that there can be.
const longest_loop = 100_800

// Each turn's stride is rounded down, which adds at most this, over `loop_span`, to a count.
const rounding = 1 << 17

spec fn count_for(turns: [PlannedTurn], page: Int) -> Int { turns.count(turn => turn.page == page) }

spec fn count_before(turns: [PlannedTurn], mark: Int) -> Int {
  turns.count(turn => turn.pass < mark)
}

spec fn stride_for(repeats: Size) -> Int { loop_span / (repeats + 1) }

spec fn peers_with(repeats: [Size], count: Int) -> Int { repeats.count(other => other == count) }

// The pass of a page's turn number `k`, counting from 0.
spec fn pass_of(repeats: [Size], page: Int, k: Int) -> Int {
  count = repeats.get(page) else return 0
  stride = stride_for(count)
  rank = peers_with(repeats[..page], count)
  stride * (2 * rank + 1) / (2 * max(peers_with(repeats, count), 1)) + k * stride
}

spec fn has_turn(turns: [PlannedTurn], page: Int, pass: Int) -> Bool {
  turns.any(turn => turn.page == page and turn.pass == pass)
}

spec fn has_turns_of(turns: [PlannedTurn], repeats: [Size], pages: Int) -> Bool {
  every page in 0..min(pages, repeats.size) {
    every k in 0..repeats[page] + 1 { has_turn(turns, page, pass_of(repeats, page, k)) }
  }
}

// How many of a page's first turns have passes before the mark.
spec fn due_of_page(repeats: [Size], page: Int, turns: Int, mark: Int) -> Int {
  if turns <= 0 { return 0 }
  due_of_page(repeats, page, turns - 1, mark) + Int(pass_of(repeats, page, turns - 1) < mark)
}

// The same for all the turns of the first pages.
spec fn due_of_pages(repeats: [Size], pages: Int, mark: Int) -> Int {
  count = repeats.get(pages - 1) else return 0
  due_of_pages(repeats, pages - 1, mark) + due_of_page(repeats, pages - 1, count + 1, mark)
}

// The same for just those with fewer repeats than `limit`.
spec fn due_of_groups(repeats: [Size], pages: Int, limit: Int, mark: Int) -> Int {
  count = repeats.get(pages - 1) else return 0
  due_of_groups(repeats, pages - 1, limit, mark)
    + if count < limit { due_of_page(repeats, pages - 1, count + 1, mark) } else { 0 }
}

spec fn turns_of_groups(repeats: [Size], limit: Int) -> Int {
  repeats.sum(count => if count < limit { count + 1 } else { 0 })
}

spec fn groups_under(repeats: [Size], limit: Int) -> Int {
  range_list(0, limit).count(count => peers_with(repeats, count) > 0)
}

// How many of a group's even steps are before the mark, if they went on forever.
spec fn steps_before(stride: Int, peers: Int, mark: Int) -> Int {
  (2 * peers * mark + stride - 1) / (2 * max(stride, 1))
}

spec fn due_of_group(count: Size, peers: Int, mark: Int) -> Int {
  min(steps_before(stride_for(count), peers, mark), (count + 1) * peers)
}

proof fn step_is_before(stride: Int, peers: Int, rank: Int, k: Int, mark: Int) {
  require stride > 0, 0 <= rank < peers, k >= 0, mark >= 0
  claim (stride * (2 * rank + 1) / (2 * peers) + k * stride < mark)
    == (k * peers + rank < steps_before(stride, peers, mark))
}

// Peers take their group's steps in rotation.
proof fn page_takes_its_steps(repeats: [Size], page: Int, turns: Int, mark: Int) {
  require 0 <= page < repeats.size, repeats[page] < longest_loop, turns >= 0, mark >= 0

  spec peers = peers_with(repeats, repeats[page])
  spec rank = peers_with(repeats[..page], repeats[page])
  spec steps = steps_before(stride_for(repeats[page]), peers, mark)
  claim 0 <= rank < peers
  claim due_of_page(repeats, page, turns, mark)
    == min(turns, steps / peers + Int(rank < steps % peers))

  if turns == 0 { return }
  page_takes_its_steps(repeats, page, turns - 1, mark)
  step_is_before(stride_for(repeats[page]), peers, rank, turns - 1, mark)
}

proof fn group_takes_all_steps(repeats: [Size], pages: Int, count: Size, mark: Int) {
  require 0 <= pages <= repeats.size,
    count < longest_loop,
    mark >= 0,
    peers_with(repeats, count) > 0

  spec peers = peers_with(repeats, count)
  spec seen = peers_with(repeats[..pages], count)
  spec due = due_of_group(count, peers, mark)
  claim due_of_groups(repeats, pages, count + 1, mark) - due_of_groups(repeats, pages, count, mark)
    == seen * (due / peers) + min(seen, due % peers)

  if pages == 0 { return }
  page = pages - 1
  group_takes_all_steps(repeats, page, count, mark)
  rank = peers_with(repeats[..page], count)
  prove seen == rank + Int(repeats[page] == count)
  if repeats[page] == count {
    page_takes_its_steps(repeats, page, count + 1, mark)
    prove due_of_page(repeats, page, count + 1, mark) == due / peers + Int(rank < due % peers)
  }
}

proof fn group_keeps_pace(count: Size, peers: Int, mark: Int) {
  require count < longest_loop, peers > 0, 0 <= mark <= loop_span

  spec turns = (count + 1) * peers
  spec ahead = due_of_group(count, peers, mark) * loop_span - mark * turns
  claim -loop_span / 2 <= ahead <= loop_span / 2 + turns * rounding

  stride = stride_for(count)
  steps = steps_before(stride, peers, mark)
  lost = loop_span - stride * (count + 1)
  prove 0 <= lost <= count and stride * rounding >= loop_span
  prove 2 * peers * mark - stride <= 2 * stride * steps <= 2 * peers * mark + stride
  error = steps * loop_span - mark * turns
  prove stride * error <= stride * (loop_span / 2 + turns * rounding)
}

proof fn groups_keep_pace(repeats: [Size], limit: Int, mark: Int) {
  require 0 <= limit <= longest_loop, 0 <= mark <= loop_span

  spec turns = turns_of_groups(repeats, limit)
  spec ahead = due_of_groups(repeats, repeats.size, limit, mark) * loop_span - mark * turns
  spec slack = groups_under(repeats, limit) * (loop_span / 2)
  claim -slack <= ahead <= slack + turns * rounding

  if limit == 0 { return }

  count = limit - 1
  peers = peers_with(repeats, count)
  groups_keep_pace(repeats, count, mark)
  group_adds_its_turns(repeats, count)
  if peers > 0 {
    group_takes_all_steps(repeats, repeats.size, count, mark)
    group_keeps_pace(count, peers, mark)
  } else {
    prove every pages in 0..repeats.size + 1 {
      due_of_groups(repeats, pages, limit, mark) == due_of_groups(repeats, pages, count, mark)
    }
  }
}

proof fn group_adds_its_turns(repeats: [Size], count: Int) {
  claim turns_of_groups(repeats, count + 1)
    == turns_of_groups(repeats, count) + (count + 1) * peers_with(repeats, count)

  if repeats.size > 0 { group_adds_its_turns(repeats[..repeats.size - 1], count) }
}

// True if these are all the pages' turns, in order of their passes.
spec fn is_loop_of(turns: [PlannedTurn], repeats: [Size]) -> Bool {
  turns.size == repeats.size + repeats.sum()
    and turns.size <= longest_loop
    and turns.sorted((a, b) => a.pass < b.pass)
    and has_turns_of(turns, repeats, repeats.size)
    and every mark in 0..loop_span + 1 {
      count_before(turns, mark) == due_of_pages(repeats, repeats.size, mark)
    }
}

proof fn loop_keeps_pace(repeats: [Size], turns: [PlannedTurn], mark: Int) {
  require is_loop_of(turns, repeats), 0 <= mark <= loop_span

  spec slack = groups_under(repeats, turns.size) * (loop_span / 2)
  claim -slack
    <= count_before(turns, mark) * loop_span - mark * turns.size
    <= slack + turns.size * rounding

  prove every count in repeats { count < turns.size }
  prove every pages in 0..repeats.size + 1 {
    due_of_groups(repeats, pages, turns.size, mark) == due_of_pages(repeats, pages, mark)
  }

  groups_keep_pace(repeats, turns.size, mark)
}

spec fn place_of(turns: [PlannedTurn], page: Int, pass: Int) -> Int {
  turns.find_where(turn => turn.page == page and turn.pass == pass) else 0
}

proof fn turn_keeps_pace(repeats: [Size], turns: [PlannedTurn], page: Int, k: Int) {
  require is_loop_of(turns, repeats), 0 <= page < repeats.size, 0 <= k <= repeats[page]

  spec pass = pass_of(repeats, page, k)
  spec place = place_of(turns, page, pass)
  spec slack = groups_under(repeats, turns.size) * (loop_span / 2)
  claim 0 <= place < turns.size and turns[place].page == page
  claim -slack <= place * loop_span - pass * turns.size <= slack - loop_span / 2

  prove repeats[page] < turns.size
  prove 0 <= pass_of(repeats, page, 0) < stride_for(repeats[page])
  prove has_turn(turns, page, pass)
  prove count_before(turns[place..], pass) == 0
  prove count_before(turns, pass) <= place
  prove count_before(turns[..place + 1], pass + 1) == place + 1
  loop_keeps_pace(repeats, turns, pass)
  loop_keeps_pace(repeats, turns, pass + 1)
}

proof fn page_is_spread(
  repeats: [Size],
  turns: [PlannedTurn],
  order: [Size],
  page: Size,
  from: Int,
) {
  require is_loop_of(turns, repeats), order == turns.map(turn => turn.page)
  require page < repeats.size, 0 <= from < order.size

  spec gap = order.size / (repeats[page] + 1) + groups_under(repeats, order.size)
  claim any turn in from..from + gap { order[turn % order.size] == page }

  size = order.size
  count = repeats[page]
  stride = stride_for(count)
  prove count < size
  prove stride * size < (size / (count + 1) + 1) * loop_span
  prove (loop_span - count * stride) * size < (size / (count + 1) + 1) * loop_span + loop_span / 2
  first = place_of(turns, page, pass_of(repeats, page, 0))
  last = place_of(turns, page, pass_of(repeats, page, count))
  turn_keeps_pace(repeats, turns, page, 0)
  turn_keeps_pace(repeats, turns, page, count)
  if from > last {
    prove order[(first + size) % size] == page
  } else if from <= first {
    prove order[first % size] == page
  } else {
    k = turn_across(repeats, turns, page, count, from)
    turn_keeps_pace(repeats, turns, page, k - 1)
    turn_keeps_pace(repeats, turns, page, k)
    next = place_of(turns, page, pass_of(repeats, page, k))
    prove order[next % size] == page
  }
}

// Finds the turn of a page that's at `from` or after it, where the one before it isn't.
spec fn turn_across(repeats: [Size], turns: [PlannedTurn], page: Int, k: Int, from: Int) -> Int {
  require k >= 0
  require place_of(turns, page, pass_of(repeats, page, 0))
    < from
    <= place_of(turns, page, pass_of(repeats, page, k))
  decreases k
  claim 0 < result <= k
  claim place_of(turns, page, pass_of(repeats, page, result - 1))
    < from
    <= place_of(turns, page, pass_of(repeats, page, result))

  if place_of(turns, page, pass_of(repeats, page, k - 1)) < from { return k }
  turn_across(repeats, turns, page, k - 1, from)
}

proof fn sorted_turns_are_spread(repeats: [Size], turns: [PlannedTurn], order: [Size]) {
  require is_loop_of(turns, repeats), order == turns.map(turn => turn.page)
  require every page in order { page < repeats.size }
  require every page in 0..repeats.size { order.count_of(page) == repeats[page] + 1 }
  claim is_spread(order)

  prove every count in 0..order.size {
    (peers_with(repeats, count) > 0) == order.any(page => order.count_of(page) == count + 1)
  }

  prove different_counts(order) == groups_under(repeats, order.size)
  prove every page in order {
    comes_every(order, page, order.size / (repeats[page] + 1) + groups_under(repeats, order.size))
  } by {
    prove every from in 0..order.size {
      any turn in from
          ..from + order.size / (repeats[page] + 1) + groups_under(repeats, order.size) {
        order[turn % order.size] == page
      }
    } by {
      page_is_spread(repeats, turns, order, page, from)
    }
  }
}
