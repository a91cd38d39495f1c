// Plans the broadcast loop. Pages are known here by their positions in the magazine.
//
// A loop is a list of turns, and a turn sends one page. Every page has one turn, the spare turns
// are shared out by popularity, and stride scheduling spreads each page's turns around the loop.

pub type Popularity = Int where it >= 0

// A loop with this many spare turns already takes hours to go around.
pub type Spare = Int where 0 <= it <= 100_000

// A page's pass goes from 0 to this in one loop.
const loop_span = 1 << 40

data Turn { pass: Int, page: Size }

// Returns the page that each turn of the loop sends.
pub fn plan(popularity: [Popularity], spare: Spare) -> List<Size> {
  // Every page is sent, however unpopular, and nothing else is.
  claim every page in 0..popularity.size { result.has(page) }
  claim every page in result { page < popularity.size }

  // A page is never sent less often than a less popular one.
  claim every a in 0..popularity.size {
    every b in 0..popularity.size {
      if popularity[a] > popularity[b] { result.count_of(a) >= result.count_of(b) }
    }
  }

  // The spare turns are all used, unless no page is popular, and each page gets its share of them.
  claim result.size == popularity.size + if popularity.sum() == 0 { 0 } else { spare }
  claim every page, votes in popularity {
    is_near_share(result.count_of(page) - 1, votes, popularity.sum(), spare)
  }

  spread(share(popularity, spare))
}

// True if `repeats` is within one of `spare * votes / total`, worked out exactly.
pub spec fn is_near_share(repeats: Int, votes: Int, total: Int, spare: Int) -> Bool {
  (repeats - 1) * total <= spare * votes <= (repeats + 1) * total
}

// Returns how many spare turns each page gets. Each gets its exact share rounded down, and the
// turns left over go to those that the rounding cost most.
fn share(popularity: [Popularity], spare: Spare) -> List<Size> {
  claim result.size == popularity.size
  claim result.sum() == if popularity.sum() == 0 { 0 } else { spare }
  claim every page, votes in popularity {
    is_near_share(result[page], votes, popularity.sum(), spare)
  }

  claim every a in 0..popularity.size {
    every b in 0..popularity.size {
      if popularity[a] > popularity[b] { result[a] >= result[b] }
    }
  }

  var total = i128(0)
  for votes in popularity { total += votes }
  if total == 0 { return List.filled(popularity.size, 0) }

  var repeats: List<Size> = popularity.map(votes => Size(i128(votes) * spare / total))
  var by_loss = List.filled_by(popularity.size, page => page)
  by_loss.sort_by(page => -(i128(popularity[page]) * spare % total))
  spec rounded = repeats
  for at, page in by_loss[..spare - repeats.sum()] {
    invariant repeats.size == rounded.size and repeats.sum() == rounded.sum() + at
    invariant every i, one in by_loss { repeats[one] == rounded[one] + Int(i < at) }

    repeats[page] += 1
  }

  prove every page in 0..popularity.size { by_loss.has(page) }
  prove every a in 0..popularity.size {
    every b in 0..popularity.size {
      if popularity[a] > popularity[b] { repeats[a] >= repeats[b] }
    }
  }

  repeats
}

// A stride scheduler always sends the page with the lowest pass, and then adds that page's stride
// to its pass. No pass depends on another page's, so one sort makes all of those choices at once.
fn spread(repeats: [Size]) -> List<Size> {
  claim every page in 0..repeats.size { result.count_of(page) == repeats[page] + 1 }
  claim every page in result { page < repeats.size }
  claim result.size == repeats.size + repeats.sum()

  var turns = List<Turn>()
  for page in 0..repeats.size {
    invariant turns.size == page + repeats[..page].sum()
    invariant every turn in turns { turn.page < page }
    invariant every done in 0..page { count_for(turns, done) == repeats[done] + 1 }

    stride = loop_span / (repeats[page] + 1)
    var pass = first_pass(repeats, page, stride)
    turns.push(Turn { pass, page })
    for added in 0..repeats[page] {
      invariant turns.size == page + repeats[..page].sum() + added + 1
      invariant every turn in turns { turn.page <= page }
      invariant every done in 0..page { count_for(turns, done) == repeats[done] + 1 }
      invariant count_for(turns, page) == added + 1

      pass += stride
      turns.push(Turn { pass, page })
    }
  }

  turns.sort_by_int(turn => turn.pass)
  turns.map(turn => turn.page)
}

spec fn count_for(turns: [Turn], page: Int) -> Int { turns.count(turn => turn.page == page) }

// Pages with the same stride start at even steps along it. If they started together, all the
// unpopular pages would go out in one clump, and hold up the popular ones.
fn first_pass(repeats: [Size], page: Size, stride: Int) -> Int {
  peers = repeats.count(other => other == repeats[page])
  earlier_peers = repeats[..page].count(other => other == repeats[page])
  stride * (2 * earlier_peers + 1) / (2 * peers)
}
