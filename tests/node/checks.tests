// What one node does when it's told to check, or hears a check.
// spread.tests explains strings such as "rrrrrs".

import ../../spread {
  Config, Item, Message, Node, first_keys, has_had_turn, interval_start, label_of, large, limits,
  list_of, next_kinds, next_search, next_turn, node_that_wants, node_with_queue, overhear,
  overhear_all, publish_full_messages, quiet_node, roomy_limits, routine_of,
}
import ../helpers { item, many_items }

// Asks for a check at the start of the current interval.
fn ask_to_check(edit node: Node) { node.check_now(interval_start(node), 4) }

fn check_of(items: [Item]) -> Message {
  var node = quiet_node(items, roomy_limits)
  ask_to_check(edit node)
  next_turn(edit node) else panic("a check is never skipped")
}

// Sending a check.

test "a check unsettles a node until it's sent, and then the interval grows as usual" {
  var node = quiet_node(many_items(each(0, 1, 200)))
  ask_to_check(edit node)
  expect not node.is_settled() and node.interval() == 1s
  expect next_kinds(edit node, 1) == "c" and node.is_settled()
  for interval in [2s, 4s, 8s, 8s] {
    expect next_kinds(edit node, 1) == "r" and node.interval() == interval
  }
}

test "a node sends its own check, whatever agreement it overhears" {
  items = many_items(5)
  var node = quiet_node(items)
  ask_to_check(edit node)
  _ = overhear_all(
    edit node,
    List.filled(3, each(routine_of(items), list_of(items), check_of(items))),
  )
  expect not node.is_settled() and next_kinds(edit node, 2) == "cr"
}

test "a check waits for earlier news, but a quiet node's goes ahead of later news" {
  var busy = node_with_queue([1]), quiet = quiet_node([])
  ask_to_check(edit busy)
  expect next_kinds(edit busy, 3) == "icr"

  ask_to_check(edit quiet)
  _ = overhear(edit quiet, :items([item(1, 1, "a")]))
  ask_to_check(edit quiet)
  expect next_kinds(edit quiet, 3) == "cir"
}

test "a busy node's check takes its eighth turn, and more calls don't put it off" {
  var node = quiet_node([]), kinds = ""
  publish_full_messages(edit node, first_keys(16))
  for _ in 0..22 {
    ask_to_check(edit node)
    kinds.add(next_kinds(edit node, 1))
  }

  expect kinds == "iiiiiiicsiiiiiicisiicc"
}

test "a node that's waiting for pieces checks in a spare turn, and still asks on time" {
  var node = quiet_node([], roomy_limits)
  _ = overhear(edit node, :notice(label_of(large(7, 2))))
  ask_to_check(edit node)
  expect next_kinds(edit node, 4) == "?cr?"
}

test "a check goes out within the shortest interval, even if the clock went back" {
  var node = Node.new(limits, 1000h, 0)
  for _ in 0..each(0, 1, 2) { _ = node.poll(node.next_poll(), 0) }
  node.check_now(5s, 0)
  expect 5.5s <= node.next_poll() < 6s and next_kinds(edit node, 1) == "c"
}

test "a check just after a quiet node's turn takes one interval, even if they're all one length" {
  shortest_interval = each(1us, 3us, 1s)
  config = Config { shortest_interval, longest_interval: shortest_interval * each(1, 2) }
  for entropy in 0..100 {
    var node = quiet_node([], config)
    now = node.next_poll()
    expect node.poll(now, 0) is some(:routine(_))
    node.check_now(now, u64(entropy))
    if has_had_turn(node) { _ = node.poll(node.next_poll(), u64(entropy)) }
    expect node.next_poll() <= now + shortest_interval and next_kinds(edit node, 1) == "c"
  }
}

// Hearing one.

test "a check wakes just the neighbors that differ, whichever is behind and under whatever key" {
  common = many_items(each(0, 1, 200))
  key: u32 = each(0, 5, 1990, 0xffff_ffff)
  holdings = [common, common + [item(key, 1, "b")], common + [large(key, 2)]]
  ours = holdings[each(0..3)]
  theirs = holdings[each(0..3)]
  var neighbor = quiet_node(theirs, roomy_limits)
  expect overhear(edit neighbor, check_of(ours)) == []
  expect neighbor.is_settled() == (ours == theirs)
  expect neighbor.interval() == if ours == theirs { 8s } else { 1s }
}

test "checks don't count toward skipping a routine summary" {
  var node = quiet_node([])
  _ = overhear_all(edit node, List.filled(3, check_of([])))
  expect next_kinds(edit node, 1) == "r"
}

test "a check from a neighbor that agrees doesn't call off a search, or a request" {
  var suspicious = quiet_node(many_items(1000)), wanting = node_that_wants([item(500, 2, "b")])
  _ = overhear_all(edit suspicious, [routine_of([]), check_of(many_items(1000))])
  _ = overhear(edit wanting, check_of(many_items(1000)))
  expect next_search(edit suspicious) == (0, 0xffff_ffff)
  expect next_search(edit wanting) == (491, 500)
}
