// How far a repair has got: when its closing search is due, when a lead is, and when it's over.

// How many turns a node lets pass after it has left something to a neighbor, before it makes its
// closing search. With fewer, a crowd would keep making sure in the gaps of a long repair. With
// more, it would spend them on routine summaries.
const closing_pause = 5

// After this many turns without following a lead, a node that isn't settled gives a spare turn to
// one. In a crowd that's only waiting, that's an extra message from each node, so it's kept rare.
pub const lead_pause = 31

// After this many settled turns in a row, a repair is taken to be over. A neighbor that's still
// behind has had time to search again by then, however busy it is.
const max_calm_streak = 8

pub type Progress {
  // The turns to go until the closing search, or none if there's no need for one.
  pub readonly closing_wait: u8?,

  // The turns that weren't calm, since the node last followed a lead.
  pub readonly turns_since_lead: u8,

  // The calm turns in a row. In one of those, the node is settled and sends no repair.
  calm_streak: u8,
}

pub fn Progress.new() -> Progress {
  Progress { closing_wait: none, turns_since_lead: 0, calm_streak: 0 }
}

// Has the node search all its keys before it settles. Call this when it turns a value away, or
// leaves something to a neighbor, which may be out of range of the node that differed. Routine
// summaries wouldn't do, since a crowd may skip the ones that would show the difference.
pub fn Progress.plan_closing_search(edit self, pause: u8 = closing_pause) { @closing_wait = pause }

pub fn Progress.needs_closing_search(self) -> Bool { @closing_wait is not none }

pub fn Progress.is_closing_search_due(self) -> Bool { @closing_wait == 0 }

pub fn Progress.note_closing_search(edit self) { @closing_wait = none }

pub fn Progress.is_lead_due(self) -> Bool { @turns_since_lead >= lead_pause }

pub fn Progress.note_lead_followed(edit self) { @turns_since_lead = 0 }

// Counts a turn, and returns whether it was the one that ends the repair.
pub fn Progress.end_turn(edit self, is_calm: Bool) -> Bool {
  if @closing_wait is some(turns) and turns > 0 { @closing_wait = turns - 1 }

  if not is_calm {
    @calm_streak = 0
    if not @is_lead_due() { @turns_since_lead += 1 }
    return false
  }

  ends_repair = @calm_streak == max_calm_streak - 1
  if @calm_streak < max_calm_streak { @calm_streak += 1 }
  if ends_repair { @turns_since_lead = 0 }
  ends_repair
}
