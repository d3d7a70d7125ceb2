test "a new key's half of a slot isn't suspected, and both halves keep the lead" {
  var suspicions = Suspicions.new(4)
  suspicions.add(3, 4)
  (own_half, other_half) = each((3, 4), (4, 3))
  suspicions.split_slot(3, own_half)
  expect suspicions.likeliest(8) == (other_half, other_half + 1)
  expect suspicions.take_oldest_lead() == (3, 5)
}

test "a lead outlasts its estimate, until leads are forgotten" {
  var suspicions = Suspicions.new(10)
  suspicions.add(3, 5)
  suspicions.clear(0, 10)
  expect suspicions.is_clear()

  is_forgotten = each(false, true)
  if is_forgotten { suspicions.forget_leads() }
  expect suspicions.take_oldest_lead() == if is_forgotten { (0, 10) } else { (3, 5) }
}
