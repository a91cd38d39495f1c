type FewSpare = Int where 0 <= it <= 300

fn turns_of(order: [Size], page: Int) -> Int { order.count(sent => sent == page) }

// The most turns from one sending of a page to the next, going around the end of the loop.
fn longest_gap(order: [Size], page: Int) -> Int {
  var longest = 0, last: Int? = none
  for turn in 0..2 * order.size {
    if order[turn % order.size] != page { continue }
    if last is some(before) { longest = max(longest, turn - before) }
    last = turn
  }

  longest
}

test "loops worked by hand" {
  expect plan([], 5) == []
  expect plan([7], 2) == [0, 0, 0]
  expect plan([9, 0, 0, 0], 2) == [0, 1, 0, 2, 0, 3]
  expect plan([2, 1, 0], 3) == [0, 1, 0, 2, 1, 0]
}

test "with no spare turns or no popularity, the pages go in order" {
  expect plan([1, 50, 3], 0) == [0, 1, 2]
  expect plan([0, 0, 0], 6) == [0, 1, 2]
}

test "the largest popularity doesn't crowd out the least" {
  order = plan([Int.max_value(), 0, Int.max_value(), 1], 100_000)
  expect [0, 1, 2, 3].map(page => turns_of(order, page)) == [50_001, 1, 50_001, 1]
}

test "a crowd of unpopular pages doesn't hold up a popular one" {
  order = plan(List.filled_by(800, page => if page == 0 { 1 } else { 0 }), 199)
  expect longest_gap(order, 0) == 5
}

test "each page is within a turn of its share" (popularity: List<Popularity>, spare: FewSpare) {
  order = plan(popularity, spare)
  var total = i128(0)
  for votes in popularity { total += votes }
  expect order.size == popularity.size + (if total == 0 { 0 } else { spare })
  if total == 0 { return }

  for page, votes in popularity {
    error = i128(turns_of(order, page) - 1) * total - i128(votes) * spare
    expect -total < error < total
  }
}

test "a page is never sent less often than a less popular one" (votes: List<u8>, spare: FewSpare) {
  order = plan(votes.map(n => Popularity(n)), spare)
  turns = List.filled_by(votes.size, page => turns_of(order, page))
  for a in 0..votes.size {
    for b in 0..votes.size {
      if votes[a] > votes[b] { expect turns[a] >= turns[b] }
    }
  }
}

// Each different stride can add one turn to a gap that would otherwise be even.
test "repeats are spread around the loop" (votes: List<u8>, spare: FewSpare) {
  order = plan(votes.map(n => Popularity(n)), spare)
  turns = List.filled_by(votes.size, page => turns_of(order, page))
  strides = Set.of(turns).size
  for page in 0..votes.size {
    expect longest_gap(order, page) <= order.size / turns[page] + strides
  }
}

test "the sort agrees with a stride scheduler that picks one turn at a time" (counts: List<u8>) {
  repeats = counts.map(count => Size(count % 8))
  strides = repeats.map(count => (1 << 40) / (count + 1))
  var passes = List.filled_by(repeats.size, page => first_pass(repeats, page, strides[page]))
  var expected = List<Size>()
  for _ in 0..repeats.size + repeats.sum() {
    lowest = passes.find_min_by(pass => pass) else panic("there's a page for every turn")
    expected.push(lowest)
    passes[lowest] += strides[lowest]
  }

  expect spread(repeats) == expected
}
