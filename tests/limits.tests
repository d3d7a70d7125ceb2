// What happens at the limits that README.md gives. Nothing is lost in these.

import spread { Node }
import ./helpers {
  all_hold_exactly, is_quiet, is_quiet_after, item, numbered_items, quiet_network, random_value,
  roomy,
}

test "news waits for a clock that has wrapped to catch up" {
  entropy = u64(each(0..20))
  var node = Node.new(roomy, 1000h, entropy)
  _ = node.publish(7, "x", 1000h, entropy)
  for now in [0h, 1h, 999h] { expect node.poll(now, entropy) is none }
  expect 1000h < node.next_poll() < 1000h + 1s
  expect node.poll(node.next_poll(), entropy) == :items([item(7, 1, "x")])
}

test "a publisher that restarts without its items loses to the network's copy" {
  before = item(7, 5, "before")
  var network = quiet_network(:room, 2, [before], each(0..50))
  network.restart(0, [])
  expect network.nodes[0].publish(7, "after", network.now, network.rng.next()) == 1
  network.run_for(10s)
  expect all_hold_exactly(network, [before])
}

test "a node that restarts after five pieces fetches the whole value again" {
  before = item(7, 1, "old")
  news = item(7, 2, random_value(4096))
  var network = quiet_network(:room, 2, [before], each(0..50))
  network.publish(0, news.key, news.value)
  while network.traffic.pieces < 5 { network.step() }
  network.restart(1, [before])
  network.run_for(2m)
  expect all_hold_exactly(network, [news])
  expect is_quiet_after(edit network, 2h)
  expect network.traffic.pieces == 57
}

// The first two nodes hear each other. The third is heard by the first, and hears only the second.
test "small items go first even if they can never be delivered, and hold a large value back" {
  items = numbered_items(200)
  news = item(7, 2, random_value(1000))
  var network = quiet_network(:heard_by([[1], [0, 2], [0]]), 3, items, each(0..10))
  network.restart(2, [])
  network.run_for(1m)
  network.publish(0, news.key, news.value)
  network.run_for(1h)
  expect network.nodes[1].get(7) == items[7]

  _ = network.nodes.pop()
  network.run_for(2m)
  expect network.nodes[1].get(7) == news
}

test "4,096 bytes that change every 70 s arrive, and those that change every 55 s don't" {
  period = each(70s, 55s)
  var network = quiet_network(:room, 2, [], each(0..4))
  for _ in 0..20 {
    network.publish(0, 7, random_value(4096, seed: 7))
    network.run_for(period)
  }

  expect network.nodes[1].get(7)?.version == if period == 70s { 20 } else { none }
}

test "a node that can't be heard gets small news but no large value, and its neighbor goes quiet" {
  var network = quiet_network(:heard_by([[1], []]), 2, [], each(0..4))
  network.publish(0, 1, "x".repeat(89))
  network.publish(0, 2, "x".repeat(90))
  network.run_for(24h)
  expect network.nodes[1].items() == [item(1, 1, "x".repeat(89))]
  expect is_quiet(network, ignored_node: 1)
}
