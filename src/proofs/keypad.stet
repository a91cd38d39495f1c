// Why a number that's typed after a pause is dialed, whatever was typed before.
part of viewing

// True if this press is the first of a viewer's digits for more than 3 seconds.
spec fn is_after_pause(presses: [Press], at: Int) -> Bool {
  0 <= at < presses.size and every i in 0..at {
    if presses[i].key is :digit(_) { presses[at].time - presses[i].time > 300 }
  }
}

// The page whose number ends at this press, if it was typed after a pause and with no gap over 3
// seconds.
spec fn page_typed_afresh(presses: [Press], last: Int) -> Int? {
  if last >= presses.size or not is_after_pause(presses, last - 2) { return none }
  (first, second, third) = (presses[last - 2], presses[last - 1], presses[last])
  if second.time - first.time > 300 or third.time - second.time > 300 { return none }
  (:digit(hundreds), :digit(tens), :digit(units)) =
    (first.key, second.key, third.key) else return none

  number = 100 * hundreds + 10 * tens + units
  if 100 <= number <= 899 { number } else { none }
}

// The digits that are half typed after this many presses.
spec fn half_typed(presses: [Press], count: Int) -> List<Digit> {
  if not (0 < count <= presses.size) { return [] }
  press = presses[count - 1]
  is_soon = count > 1 and press.time - presses[count - 2].time <= 300
  receiver.digits_after(if is_soon { half_typed(presses, count - 1) } else { [] }, press.key)
}

proof fn pause_starts_afresh(presses: [Press], last: Int) {
  claim if page_typed_afresh(presses, last) is some(page) {
    half_typed(presses, last) == [page / 100, page / 10 % 10]
  }
}
