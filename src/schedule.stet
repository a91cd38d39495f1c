// Plans the broadcast loop. Pages are known here by their positions in the magazine.
//
// A loop is a list of turns, and a turn sends one page. Every page has one turn, the spare turns
// are shared out by popularity, and stride scheduling spreads each page's turns around the loop.
part proofs/schedule

pub type Popularity = Int where it >= 0

// A loop with this many spare turns already takes hours to go around.
pub type Spare = Int where 0 <= it <= 100_000

// A page's pass goes from 0 to this in one loop.
const loop_span = 1 << 40

// A turn that's yet to get its place in the loop, which goes in order of pass.
data PlannedTurn { pass: Int, page: Size }

// Returns the page that each turn of the loop sends.
pub fn plan(popularity: [Popularity], spare: Spare) -> List<Size> {
  // Every page is sent, however unpopular, and nothing else is.
  claim every page in 0..popularity.size { result.has(page) }
  claim every page in result { page < popularity.size }

  // A page is never sent less often than a less popular one.
  claim every a in 0..popularity.size {
    every b in 0..popularity.size {
      if popularity[a] > popularity[b] { result.count_of(a) >= result.count_of(b) }
    }
  }

  // The spare turns are all used, unless no page is popular, and each page gets its share of them.
  claim result.size == popularity.size + if popularity.sum() == 0 { 0 } else { spare }
  claim every page, votes in popularity {
    is_near_share(result.count_of(page) - 1, votes, popularity.sum(), spare)
  }

  // A magazine has at most 800 pages.
  claim if popularity.size <= 800 { is_spread(result) }

  spread(share(popularity, spare))
}

// True if each page comes around evenly, also from the end of one loop into the next. A gap may be
// longer than an even one by a turn for each different number of turns that pages have.
pub spec fn is_spread(order: [Size]) -> Bool {
  every page in order {
    comes_every(order, page, order.size / max(order.count_of(page), 1) + different_counts(order))
  }
}

pub spec fn comes_every(order: [Size], page: Size, gap: Int) -> Bool {
  every from in 0..order.size {
    any turn in from..from + gap { order[turn % order.size] == page }
  }
}

pub spec fn different_counts(order: [Size]) -> Int {
  range_list(0, order.size).count(repeats => order.any(page => order.count_of(page) == repeats + 1))
}

// True if `repeats` is within one of `spare * votes / total`, worked out exactly.
pub spec fn is_near_share(repeats: Int, votes: Int, total: Int, spare: Int) -> Bool {
  (repeats - 1) * total <= spare * votes <= (repeats + 1) * total
}

// Returns how many spare turns each page gets. Each gets its exact share rounded down, and the
// turns left over go to those that the rounding cost most.
fn share(popularity: [Popularity], spare: Spare) -> List<Size> {
  claim result.size == popularity.size
  claim result.sum() == if popularity.sum() == 0 { 0 } else { spare }
  claim every page, votes in popularity {
    is_near_share(result[page], votes, popularity.sum(), spare)
  }

  claim every a in 0..popularity.size {
    every b in 0..popularity.size {
      if popularity[a] > popularity[b] { result[a] >= result[b] }
    }
  }

  var total = i128(0)
  for votes in popularity { total += votes }
  if total == 0 { return List.filled(popularity.size, 0) }

  var repeats: List<Size> = popularity.map(votes => Size(i128(votes) * spare / total))
  var by_loss = List.filled_by(popularity.size, page => page)
  by_loss.sort_by(page => -(i128(popularity[page]) * spare % total))
  spec rounded = repeats
  for at, page in by_loss[..spare - repeats.sum()] {
    invariant repeats.size == rounded.size and repeats.sum() == rounded.sum() + at
    invariant every i, one in by_loss { repeats[one] == rounded[one] + Int(i < at) }

    repeats[page] += 1
  }

  prove every page in 0..popularity.size { by_loss.has(page) }
  prove every a in 0..popularity.size {
    every b in 0..popularity.size {
      if popularity[a] > popularity[b] { repeats[a] >= repeats[b] }
    }
  }

  repeats
}

// A stride scheduler always sends the page with the lowest pass, and then adds that page's stride
// to its pass. No pass depends on another page's, so one sort makes all of those choices at once.
fn spread(repeats: [Size]) -> List<Size> {
  claim every page in 0..repeats.size { result.count_of(page) == repeats[page] + 1 }
  claim every page in result { page < repeats.size }
  claim result.size == repeats.size + repeats.sum()
  claim if result.size <= longest_loop { is_spread(result) }

  var turns = List<PlannedTurn>()
  for page in 0..repeats.size {
    invariant turns.size == page + repeats[..page].sum()
    invariant every turn in turns { turn.page < page }
    invariant every done in 0..page { count_for(turns, done) == repeats[done] + 1 }
    invariant has_turns_of(turns, repeats, page)
    invariant every mark in 0..loop_span + 1 {
      count_before(turns, mark) == due_of_pages(repeats, page, mark)
    }

    stride = loop_span / (repeats[page] + 1)
    var pass = first_pass(repeats, page, stride)
    turns.push(PlannedTurn { pass, page })
    for added in 0..repeats[page] {
      invariant turns.size == page + repeats[..page].sum() + added + 1
      invariant every turn in turns { turn.page <= page }
      invariant every done in 0..page { count_for(turns, done) == repeats[done] + 1 }
      invariant count_for(turns, page) == added + 1
      invariant pass == pass_of(repeats, page, added)
      invariant has_turns_of(turns, repeats, page)
      invariant every k in 0..added + 1 { has_turn(turns, page, pass_of(repeats, page, k)) }
      invariant every mark in 0..loop_span + 1 {
        count_before(turns, mark)
          == due_of_pages(repeats, page, mark) + due_of_page(repeats, page, added + 1, mark)
      }

      pass += stride
      turns.push(PlannedTurn { pass, page })
    }
  }

  spec unsorted = turns
  turns.sort_by_int(turn => turn.pass)
  prove every mark in 0..loop_span + 1 { count_before(turns, mark) == count_before(unsorted, mark) }
  prove has_turns_of(turns, repeats, repeats.size)
  order = turns.map(turn => turn.page)
  prove every page in 0..repeats.size { order.count_of(page) == repeats[page] + 1 }
  proof if order.size <= longest_loop { sorted_turns_are_spread(repeats, turns, order) }
  order
}

// Pages with the same stride start at even steps along it. If they started together, all the
// unpopular pages would go out in one clump, and hold up the popular ones.
fn first_pass(repeats: [Size], page: Size, stride: Int) -> Int {
  claim if stride == stride_for(repeats[page]) { result == pass_of(repeats, page, 0) }

  peers = repeats.count(other => other == repeats[page])
  earlier_peers = repeats[..page].count(other => other == repeats[page])
  stride * (2 * earlier_peers + 1) / (2 * peers)
}
