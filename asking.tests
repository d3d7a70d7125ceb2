// Has the node ask whenever a request is due, until it gives up. Returns how often it asked.
fn Asking.ask_in_vain(edit self) -> Int {
  var requests = 0
  while @stage() != :given_up {
    if @stage() == :due {
      @note_own_request()
      requests += 1
    }

    @end_turn()
  }

  requests
}

test "a holder's notice takes a value back from given up, but only new bytes end a stall" {
  var asking = Asking.new()
  expect asking.stage() == :due and asking.outcome() == :unasked
  expect asking.ask_in_vain() == 6 and asking.outcome() == :unanswered

  asking.hear_holder()
  expect asking.stage() == :due
  asking.note_own_request()
  expect asking.stage() == :waiting and asking.outcome() == :stalled

  has_new_bytes = each(false, true)
  asking.hear_holder()
  asking.hear_piece(has_new_bytes)
  expect asking.outcome() == if has_new_bytes { :unasked } else { :stalled }
}

test "only new bytes put off an overdue value's request" {
  is_overdue = each(false, true)
  has_new_bytes = each(false, true)
  var asking = if is_overdue { Asking.overdue() } else { Asking.new() }
  expect asking.may_leave_request(has_bytes_in: false) == not is_overdue
  asking.hear_piece(has_new_bytes)
  expect asking.stage() == if is_overdue and not has_new_bytes { :due } else { :waiting }
}
