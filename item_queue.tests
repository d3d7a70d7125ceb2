test "an item keeps its place, and is news if it has ever been queued as news" {
  var queue = ItemQueue.new()
  queue.add_answer(9)
  queue.add_news(3)
  queue.add_answer(5)
  queue.add_answer(3)
  queue.add_news(9)
  expect queue.reasons.keys() == [9, 3, 5]
  expect queue.reasons.values() == [:news, :news, :answer]
}

test "an answer can only be left to a neighbor once in a repair" {
  var queue = ItemQueue.new()
  queue.add_answer(7)
  expect queue.may_leave(7)
  queue.leave([7])
  expect queue.is_empty()

  is_new_repair = each(false, true)
  if is_new_repair { queue.start_afresh() }
  queue.add_answer(7)
  expect queue.has(7) and queue.may_leave(7) == is_new_repair
}
