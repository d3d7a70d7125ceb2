test "the closing search is due five turns after it was last planned" {
  var progress = Progress.new()
  for turns in [3, 5] {
    progress.plan_closing_search()
    for _ in 0..turns {
      expect progress.needs_closing_search() and not progress.is_closing_search_due()
      _ = progress.end_turn(is_calm: false)
    }
  }

  expect progress.is_closing_search_due()
}

test "a repair ends once, at the eighth calm turn in a row, and no lead is due after it" {
  var progress = Progress.new()
  for _ in 0..7 { expect not progress.end_turn(is_calm: true) }
  for _ in 0..31 {
    expect not progress.is_lead_due() and not progress.end_turn(is_calm: false)
  }

  for turn in 1..=300 {
    expect progress.end_turn(is_calm: true) == (turn == 8)
    expect progress.is_lead_due() == (turn < 8)
  }
}
