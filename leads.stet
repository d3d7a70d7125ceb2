// The mismatches that a node has heard, and hasn't yet searched as closely itself.
//
// Estimates say where a search is likeliest to pay, but items that keep changing are always the
// likeliest. Leads are followed oldest first, and no neighbor or news takes one away, so each has
// its turn.

import ./estimates { Odds }

// The slots of one mismatch share a number, and an older mismatch has a lower one.
type Lead { number: u64, odds: Odds }

// Each slot has the narrowest mismatch that covered it.
pub type Leads { slots: List<Lead?>, next_number: u64 = 0 }

pub fn Leads.new(slot_count: Size) -> Leads { Leads { slots: List.filled(slot_count, none) } }

pub fn Leads.slot_count(self) -> Size { @slots.size }

// Splits a slot in two, either of which may have the difference.
pub fn Leads.split_slot(edit self, at: Size) {
  require at < @slots.size

  @slots.insert(at, @slots[at])
}

// Notes that at least one of these slots differs. A mismatch that's heard again keeps its place.
pub fn Leads.add(edit self, start: Size, end: Size) {
  require start < end <= @slots.size

  new = Lead { number: @next_number, odds: end - start }
  @next_number = @next_number +% 1
  for edit slot in @slots[start..end] {
    if slot is not some(lead) or lead.odds > new.odds { slot = new }
  }
}

// Drops the leads in these slots that are at least this broad.
pub fn Leads.drop(edit self, start: Size, end: Size, narrowest: Size) {
  require start <= end <= @slots.size

  for edit slot in @slots[start..end] {
    if slot is some(lead) and lead.odds >= narrowest { slot = none }
  }
}

// Drops the oldest lead, and returns its slots. Those with no lead then become the newest one, so
// that a difference which nothing has shown has a turn too.
pub fn Leads.take_oldest(edit self) -> (Size, Size) {
  require @slots.size > 0
  claim result.0 < result.1 <= @slots.size

  @add(0, @slots.size)
  start = @slots.find_min_by(slot => slot?.number else 0) else panic("there are slots")
  oldest = @slots[start]
  var end = start + 1
  for at in start..@slots.size {
    if @slots[at] == oldest {
      @slots[at] = none
      end = at + 1
    }
  }

  (start, end)
}
