// Returns a value of 100 bytes, of which the first so many are in.
fn unfinished(key: u32, version: u32, bytes_in: u16) -> Unfinished {
  var value = Unfinished.new(Label { key, version, size: 100, fingerprint: 0 })
  if bytes_in > 0 { value.missing.remove(Range { start: 0, end: bytes_in }) }
  value
}

fn given_up(take value: Unfinished) -> Unfinished {
  while value.stage() != :given_up {
    if value.stage() == :due { value.asking.note_own_request() }
    value.asking.end_turn()
  }

  value
}

test "a value that was given up makes way before an outdated one, even if it's fuller" {
  var inbox = Inbox { values: [unfinished(1, 1, 20), unfinished(1, 2, 10), unfinished(1, 3, 5)] }
  new = unfinished(9, 1, 0).label
  expect inbox.find_spare(new, :notice) == 1 and inbox.find_spare(new, :line) is none

  inbox.values.push(given_up(unfinished(2, 1, 50)))
  expect inbox.find_spare(new, each(Source.all)) == 3
}

test "the fullest value doesn't make way while another has no bytes in" {
  (least, most) = (each(0, 1), each(49, 50, 51))
  others = [unfinished(2, 1, u16(least)), unfinished(3, 1, u16(most))]
  inbox = Inbox { values: [given_up(unfinished(1, 1, 50))] + others }
  spare = inbox.find_spare(unfinished(9, 1, 0).label, :notice)
  expect spare == if least == 0 and most <= 50 { none } else { 0 }
}
