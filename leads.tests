test "leads are followed oldest first, and one that's heard again keeps its place" {
  var leads = Leads.new(100)
  leads.add(60, 80)
  leads.add(0, 2)
  leads.add(60, 80)
  expect leads.take_oldest() == (60, 80)
  expect leads.take_oldest() == (0, 2)
}

test "a broad lead doesn't hide a narrow one inside it, whichever came first" {
  var leads = Leads.new(100)
  leads.add(40, 42)
  leads.add(30, 60)
  leads.add(50, 52)
  leads.drop(0, 100, narrowest: 100)
  for expected in [(40, 42), (30, 60), (50, 52)] { expect leads.take_oldest() == expected }
}

test "a lead that keeps coming back doesn't keep the other slots from their turn" {
  var leads = Leads.new(100)
  for expected in [(0, 2), (2, 100), (0, 2), (2, 100)] {
    leads.add(0, 2)
    expect leads.take_oldest() == expected
  }
}

test "a lead is followed in one turn, however many new keys it has gained" {
  var leads = Leads.new(10)
  leads.add(3, 4)
  leads.add(7, 8)
  for _ in 0..50 { leads.split_slot(3) }
  expect leads.take_oldest() == (3, 54)
  expect leads.take_oldest() == (57, 58)
}
