// How a node sends the large values that it holds.
// spread.tests explains strings such as "rrrrrs".

import ../../spread {
  expect_to_close, interval_start, label_of, large, list_of, next_keys, next_kinds, next_turn,
  overhear, overhear_all, pieces_of, quiet_node, request_for, roomy_limits,
}
import ../helpers { item }

// Notices.

test "a value that fits in a message goes out as an item, and a larger one as a notice" {
  var node = quiet_node([item(7, 1, "old")], roomy_limits)
  _ = node.publish(7, "x".repeat(89), interval_start(node), 0)
  expect next_turn(edit node)?.encode()
    == concat([[4, 0, 0, 0, 7, 0, 0, 0, 2, 0, 89], "x".repeat(89)])
  _ = node.publish(7, "x".repeat(90), interval_start(node), 0)
  expect next_turn(edit node) == :notice(label_of(item(7, 3, "x".repeat(90))))
  expect next_kinds(edit node, 3) == "rrr"
}

test "a node sends its own notice of news, whatever it overhears" {
  news = large(7, 2)
  var node = quiet_node([], roomy_limits)
  _ = node.offer(news, interval_start(node), 0)
  for _ in 0..3 { _ = overhear(edit node, :notice(label_of(news))) }
  expect not node.is_settled()
  expect next_turn(edit node) == :notice(label_of(news))
  expect node.is_settled()
}

test "a neighbor that's behind is sent a notice, unless another node sends one" {
  held = large(7, 2)
  var node = quiet_node([held], roomy_limits)
  _ = overhear(
    edit node,
    each(list_of([]), :items([item(7, 1, "old")]), :notice(label_of(large(7, 1)))),
  )
  expect node.interval() == 1s
  if each(false, true) {
    _ = overhear(edit node, :notice(label_of(held)))
    expect_to_close(edit node)
  } else {
    expect next_turn(edit node) == :notice(label_of(held)) and node.is_settled()
  }
}

test "a notice of news keeps its place in the queue, and small items share a message around it" {
  var node = quiet_node([], roomy_limits)
  for news in [large(1, 1), item(2, 1, "a"), large(3, 1), item(4, 1, "a")] {
    _ = node.offer(news, interval_start(node), 0)
  }

  expect next_kinds(edit node, 1) == "n"
  expect next_keys(edit node) == [2, 4]
  _ = node.publish(2, "b", interval_start(node), 0)
  expect next_kinds(edit node, 3) == "nir"
}

// Which pieces are sent.

test "a node sends just the pieces that were asked for, once, unless another node does" {
  held = large(7, 2)
  pieces = pieces_of(held)
  var node = quiet_node([held], roomy_limits)
  _ = overhear(edit node, request_for(held, [(79, 316), (948, 1000)]))
  _ = overhear(edit node, request_for(held, [(237, 395)]))
  _ = overhear(edit node, pieces[2])
  for at in [1, 3, 4, 12] {
    expect not node.is_settled() and next_turn(edit node) == pieces[at]
  }

  expect next_kinds(edit node, 2) == "rs" and node.is_settled()
}

test "a node that's asked again for pieces that it left to a neighbor sends seven itself" {
  held = large(7, 2)
  pieces = pieces_of(held)
  var node = quiet_node([held], roomy_limits)
  _ = overhear_all(edit node, [request_for(held, [(0, 1000)])] + pieces)
  is_forgotten = each(false, true)
  _ = next_kinds(edit node, if is_forgotten { 14 } else { 13 })

  _ = overhear(edit node, request_for(held, [(0, 1000)]))
  for piece in pieces[..if is_forgotten { 0 } else { 7 }] {
    _ = overhear_all(edit node, pieces)
    expect next_turn(edit node) == piece
  }

  _ = overhear_all(edit node, pieces)
  expect_to_close(edit node)
}

test "a value that has been replaced is no longer sent, even if it's asked for again" {
  held = large(7, 2)
  var node = quiet_node([held], roomy_limits)
  _ = overhear(edit node, request_for(held, [(0, 1000)]))
  size = each(1, 500)
  _ = node.publish(7, "x".repeat(size), interval_start(node), 0)
  for _ in 0..2 {
    expect next_kinds(edit node, 2) == if size == 1 { "ir" } else { "nr" }
    _ = overhear(edit node, request_for(held, [(0, 1000)]))
  }
}

test "a request for pieces of a small value is answered with the item" {
  var node = quiet_node([item(7, 1, "old")])
  _ = overhear(edit node, request_for(item(7, 1, "old"), [(0, 1)]))
  expect next_kinds(edit node, 2) == "ir"
}

// Their order.

test "pieces count toward the search after seven, and small items and news go before them" {
  held = large(7, 2)
  var node = quiet_node([held, item(9, 1, "a")], roomy_limits)
  _ = overhear(edit node, request_for(held, [(0, 1000)]))
  expect next_kinds(edit node, 10) == "pppppppspp"
  _ = overhear(edit node, :items([item(9, 0, "a")]))
  _ = node.offer(large(8, 1), interval_start(node), 0)
  expect next_kinds(edit node, 8) == "inpppspr"
}

test "large values are served in the order that they were first needed, even after a loss" {
  first = large(9, 1, 100)
  second = large(8, 1, 100)
  third = large(7, 1, 100)
  var node = quiet_node([first, second, third], roomy_limits)
  for held in [first, second] { _ = overhear(edit node, request_for(held, [(0, 100)])) }
  _ = overhear(edit node, list_of([first, second]))
  for piece in pieces_of(first) + pieces_of(second)[..1] { expect next_turn(edit node) == piece }
  _ = overhear(edit node, request_for(first, [(0, 79)]))
  expect next_turn(edit node) == pieces_of(first)[0]
  expect next_turn(edit node) == pieces_of(second)[1]
  expect next_turn(edit node) == :notice(label_of(third))
}

test "pieces carry on from the last one, so those that are always asked for don't hold up the rest" {
  held = large(7, 2, 316)
  var node = quiet_node([held], roomy_limits)
  _ = overhear(edit node, request_for(held, [(0, 316)]))
  for at in [0, 1, 2, 3, 0] {
    expect next_turn(edit node) == pieces_of(held)[at]
    _ = overhear(edit node, request_for(held, [(0, 79)]))
  }
}

test "a value that's always asked for goes to the back once it could have been sent four times" {
  first = large(9, 1, 100)
  second = large(8, 1, 100)
  var node = quiet_node([first, second], roomy_limits), keys = List<u32>()
  for _ in 0..13 {
    for held in [first, second] { _ = overhear(edit node, request_for(held, [(0, 100)])) }
    if next_turn(edit node) is some(:piece(piece)) { keys.push(piece.label.key) }
  }

  expect keys == List.filled(8, u32(9)) + List.filled(4, u32(8))
}
