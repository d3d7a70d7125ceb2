// How likely each of a node's items is to differ from a neighbor's.
//
// An estimate is given as odds. If a range of 40 items had a hash that didn't match, each of them
// has odds of 1 in 40, and that's also how many items the next message about them should cover.

pub type Odds = Size where it >= 1

// There's one estimate for each slot, which is none if nothing suggests that the slot differs.
pub type Estimates { pub readonly odds: List<Odds?> }

pub fn Estimates.new(slot_count: Size) -> Estimates {
  Estimates { odds: List.filled(slot_count, none) }
}

pub fn Estimates.is_clear(self) -> Bool { @odds.all(odds => odds is none) }

pub fn Estimates.suspects_any(self, start: Size, end: Size) -> Bool {
  require start <= end <= @odds.size

  @odds[start..end].any(odds => odds is not none)
}

pub fn Estimates.add_slot(edit self, at: Size) {
  require at <= @odds.size

  @odds.insert(at, none)
}

// Notes that at least one of these slots differs. Slots that were already likelier stay so.
pub fn Estimates.suspect(edit self, start: Size, end: Size) {
  require start < end <= @odds.size

  count = end - start
  for edit odds in @odds[start..end] { odds = min(odds else count, count) }
}

// Stops suspecting these slots.
pub fn Estimates.clear(edit self, start: Size, end: Size) {
  require start <= end <= @odds.size

  @odds[start..end].fill(none)
}

// Makes these slots less likely by a factor, so that they're next covered by a broader message. A
// suspicion that's as broad as all the slots is dropped, since routine summaries cover that.
pub fn Estimates.fade(edit self, start: Size, end: Size, factor: u16) {
  require start <= end <= @odds.size and factor >= 1

  slot_count = @odds.size
  for edit odds in @odds[start..end] {
    if odds is some(before) {
      odds = if before < slot_count / factor { before * factor } else { none }
    }
  }
}

// Returns the slots that the next message should cover, which begin with the likeliest. A few
// suspects that are close together share a message, if they're within `reach` slots of the start.
pub fn Estimates.next_search(self, reach: Size) -> (Size, Size)? {
  claim (result is none) == @is_clear()
  claim if result is some((start, end)) { start < end <= @odds.size }

  var best: (Size, Odds)? = none
  for at, estimate in @odds {
    if estimate is some(odds) and (best is not some((_, lowest)) or odds < lowest) {
      best = (at, odds)
    }
  }

  (start, count) = try best
  var end = start + min(count, @odds.size - start)
  for at in end..min(start + reach, @odds.size) {
    if @odds[at] is not none { end = at + 1 }
  }

  (start, end)
}
