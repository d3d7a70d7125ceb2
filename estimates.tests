test "the narrowest mismatch gives an item its odds" {
  var estimates = Estimates.new(6)
  estimates.suspect(1, 3)
  estimates.suspect(0, 5)
  estimates.suspect(4, 5)
  expect estimates.odds == [5, 2, 2, 5, 1, none]
}

test "the likeliest slots are searched first" {
  var estimates = Estimates.new(100)
  expect estimates.next_search(8) is none
  estimates.suspect(0, 40)
  estimates.suspect(60, 80)
  expect estimates.next_search(8) == (60, 80)
}

test "nearby suspects share a search" {
  var estimates = Estimates.new(100)
  for at in [10, 17, 18] { estimates.suspect(at, at + 1) }
  expect estimates.next_search(8) == (10, 18)
}

test "a suspicion fades into broader searches, and then away" {
  var estimates = Estimates.new(100)
  estimates.suspect(10, 11)
  for end in [11, 14, 26, 74] {
    expect estimates.next_search(1) == (10, end)
    estimates.fade(10, end, 4)
  }

  expect estimates.is_clear()
}
