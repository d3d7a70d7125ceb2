// Where a node's items may differ from a neighbor's.
//
// Each mismatch is recorded twice, over the same slots. Its estimate ranks it by how likely a
// search is to pay, and can be cleared by neighbors or by news. Its lead ranks it by age, and waits
// for the node's own search. Only the estimates keep a node from settling.

import ./estimates { Estimates }
import ./leads { Leads }

pub type Suspicions { pub readonly estimates: Estimates, leads: Leads }
  claim @estimates.odds.size == @leads.slot_count()

pub fn Suspicions.new(slot_count: Size) -> Suspicions {
  Suspicions { estimates: Estimates.new(slot_count), leads: Leads.new(slot_count) }
}

pub fn Suspicions.slot_count(self) -> Size { @estimates.odds.size }

pub fn Suspicions.is_clear(self) -> Bool { @estimates.is_clear() }

pub fn Suspicions.suspects_any(self, start: Size, end: Size) -> Bool {
  require start <= end <= @slot_count()

  @estimates.suspects_any(start, end)
}

// Splits the slot that a new key fell in. The half that's now the key's own isn't suspected, since
// its item has just arrived. Both halves keep the lead.
pub fn Suspicions.split_slot(edit self, at: Size, own_half: Size) {
  require at < @slot_count() and at <= own_half <= at + 1

  @estimates.add_slot(own_half)
  @leads.split_slot(at)
}

// Notes that at least one of these slots differs.
pub fn Suspicions.add(edit self, start: Size, end: Size) {
  require start < end <= @slot_count()

  @estimates.suspect(start, end)
  @leads.add(start, end)
}

// Stops suspecting these slots. Their leads stay.
pub fn Suspicions.clear(edit self, start: Size, end: Size) {
  require start <= end <= @slot_count()

  @estimates.clear(start, end)
}

// Makes these slots less likely by a factor. Their leads stay.
pub fn Suspicions.fade(edit self, start: Size, end: Size, factor: u16) {
  require start <= end <= @slot_count() and factor >= 1

  @estimates.fade(start, end, factor)
}

pub fn Suspicions.likeliest(self, reach: Size) -> (Size, Size)? { @estimates.next_search(reach) }

pub fn Suspicions.take_oldest_lead(edit self) -> (Size, Size) {
  require @slot_count() > 0

  @leads.take_oldest()
}

// Drops the leads in these slots that are at least this broad.
pub fn Suspicions.drop_leads(edit self, start: Size, end: Size, narrowest: Size) {
  require start <= end <= @slot_count()

  @leads.drop(start, end, narrowest)
}

pub fn Suspicions.forget_leads(edit self) { @leads = Leads.new(@slot_count()) }
