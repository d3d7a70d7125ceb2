// When a node asks for the rest of one unfinished value. The value starts out due, and then moves
// between three stages:
//
//     From       When                                                  To
//     due        the node asks                                         waiting
//     due        a piece comes or a neighbor asks, unless overdue      waiting
//     waiting    the pause ends, and there are requests left           due
//     waiting    the pause ends, and there are none                    given up
//     given up   a holder is heard                                     due
//
// What takes a value from due to waiting also starts its pause again. A piece counts as hearing a
// holder first.

// A node gives up on a value after this many requests that bring no answer.
const max_requests = 6

// How many turns a node lets pass after a request or a piece, before it asks again. One wouldn't
// do, since a holder spends some of its turns on searches.
const pause = 2

// After this many turns with no new bytes and no request of the node's own, a value is overdue, and
// what the node overhears no longer puts it off. A neighbor's request may not reach the holder, and
// pieces may be for another node.
const max_silence = 24

pub type Stage = due | waiting | given_up

// How the node's own requests have fared since new bytes last came. It has made none, or some, or
// so many that the value isn't coming. A holder that's still heard may be unable to hear this node.
pub type Outcome = unasked | unanswered | stalled

pub type Asking {
  // These two give the stage.
  pub readonly requests_left: u8,
  turns_to_wait: u8,

  // The turns since new bytes came, or since this node asked for any. This says if it's overdue.
  silence: u8,

  // This node's own requests since new bytes came. This gives their outcome, and no notice resets
  // it.
  misses: u8,
}

pub fn Asking.new() -> Asking {
  Asking { requests_left: max_requests, turns_to_wait: 0, silence: 0, misses: 0 }
}

pub fn Asking.overdue() -> Asking { Asking { ..Asking.new(), silence: max_silence } }

pub fn Asking.stage(self) -> Stage {
  if @turns_to_wait > 0 { :waiting } else if @requests_left > 0 { :due } else { :given_up }
}

pub fn Asking.is_overdue(self) -> Bool { @silence >= max_silence }

pub fn Asking.outcome(self) -> Outcome {
  if @misses == 0 { :unasked } else if @misses <= max_requests { :unanswered } else { :stalled }
}

// A notice or a piece shows that a holder is in range.
pub fn Asking.hear_holder(edit self) { @requests_left = max_requests }

pub fn Asking.hear_piece(edit self, has_new_bytes: Bool) {
  if has_new_bytes {
    @silence = 0
    @misses = 0
  }

  if not @is_overdue() { @turns_to_wait = pause }
}

// Whether a neighbor's request may count as this node's. Several between two turns count as one,
// and bytes that are in aren't given up without a last request of the node's own.
pub fn Asking.may_leave_request(self, has_bytes_in: Bool) -> Bool {
  kept_requests = if has_bytes_in { 1 } else { 0 }
  @requests_left > kept_requests and @turns_to_wait < pause and not @is_overdue()
}

// Counts a neighbor's request as this node's, and returns whether that was its last.
pub fn Asking.leave_request(edit self) -> Bool {
  proved require @requests_left > 0

  @requests_left -= 1
  @turns_to_wait = pause
  @requests_left == 0
}

pub fn Asking.note_own_request(edit self) {
  proved require @stage() == :due

  @requests_left -= 1
  @silence = 0
  if @outcome() != :stalled { @misses += 1 }

  // The turn that the request goes out in isn't part of the pause.
  @turns_to_wait = pause + 1
}

pub fn Asking.end_turn(edit self) {
  if @turns_to_wait > 0 { @turns_to_wait -= 1 }
  if not @is_overdue() { @silence += 1 }
}
