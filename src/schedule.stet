// Plans the broadcast loop. Pages are known here by their positions in the magazine.
//
// A loop is a list of turns, and a turn sends one page. Every page has one turn, the spare turns
// are shared out by popularity, and stride scheduling spreads each page's turns around the loop.

pub type Popularity = Int where it >= 0

// A loop with this many spare turns already takes hours to go around.
pub type Spare = Int where 0 <= it <= 100_000

// A page's pass goes from 0 to this in one loop.
const loop_span = 1 << 40

data Turn { pass: Int, page: Size }

// Returns the page that each turn of the loop sends.
pub fn plan(popularity: [Popularity], spare: Spare) -> List<Size> {
  // Every page is sent, however unpopular, and nothing else is.
  claim every page in 0..popularity.size { result.has(page) }
  claim every page in result { page < popularity.size }

  spread(share(popularity, spare))
}

// Returns how many spare turns each page gets. Each gets its exact share rounded down, and the
// turns left over go to those that the rounding cost most.
fn share(popularity: [Popularity], spare: Spare) -> List<Size> {
  claim result.size == popularity.size

  var total = i128(0)
  for votes in popularity { total += votes }
  if total == 0 { return List.filled(popularity.size, 0) }

  var repeats: List<Size> = popularity.map(votes => Size(i128(votes) * spare / total))
  var by_loss = List.filled_by(popularity.size, page => page)
  by_loss.sort_by(page => -(i128(popularity[page]) * spare % total))
  for page in by_loss[..spare - repeats.sum()] { repeats[page] += 1 }
  repeats
}

// A stride scheduler always sends the page with the lowest pass, and then adds that page's stride
// to its pass. No pass depends on another page's, so one sort makes all of those choices at once.
fn spread(repeats: [Size]) -> List<Size> {
  claim every page in 0..repeats.size { result.has(page) }
  claim every page in result { page < repeats.size }

  var turns = List<Turn>()
  for page in 0..repeats.size {
    invariant every done in 0..page { turns.any(turn => turn.page == done) }

    stride = loop_span / (repeats[page] + 1)
    var pass = first_pass(repeats, page, stride)
    turns.push(Turn { pass, page })
    for _ in 0..repeats[page] {
      invariant every done in 0..page + 1 { turns.any(turn => turn.page == done) }

      pass += stride
      turns.push(Turn { pass, page })
    }
  }

  turns.sort_by_int(turn => turn.pass)
  turns.map(turn => turn.page)
}

// Pages with the same stride start at even steps along it. If they started together, all the
// unpopular pages would go out in one clump, and hold up the popular ones.
fn first_pass(repeats: [Size], page: Size, stride: Int) -> Int {
  peers = repeats.count(other => other == repeats[page])
  earlier_peers = repeats[..page].count(other => other == repeats[page])
  stride * (2 * earlier_peers + 1) / (2 * peers)
}
