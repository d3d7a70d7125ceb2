// Repairs that have to run to their end, whatever else is on the air. Nothing is lost in these.

import random
import spread { Config, Item }
import ../demo/network { Layout, Network, Traffic }

const roomy = Config { max_value_size: 4096 }

fn item(key: Int, version: u32, value: [u8]) -> Item { Item { key: u32(key), version, value } }

fn many_items(count: Size) -> List<Item> { List.filled_by(count, key => item(key, 1, "8 bytes.")) }

// With an odd seed, the nodes' intervals are out of step.
fn quiet_network(layout: Layout, node_count: Size, items: List<Item>, seed: Int) -> Network {
  var network = Network.new(roomy, layout, List.filled(node_count, items), u64(seed))
  if seed % 2 == 1 {
    for at in 0..node_count {
      network.run_for(network.rng.below(600_000) * 1ms)
      network.restart(at, items)
    }
  }

  network.run_for(network.rng.below(3_600_000) * 1ms)
  expect_to_go_quiet(edit network)
  network.traffic = Traffic {}
  network
}

fn expect_to_go_quiet(edit network: Network) {
  network.run_for(2h)
  expect network.nodes.all(node => node.is_settled() and node.interval() == 1h)
}

fn all_hold(network: Network, items: [Item]) -> Bool {
  network.nodes.all(node => items.all(each => node.get(each.key) == each))
}

// Two rooms have spread some changes, each from the given node, while their link was down for five
// hours. It has just come back, and joins the nodes `size - 1` and `size`.
fn after_outage(size: Size, items: List<Item>, changes: [(Int, Item)], seed: Int) -> Network {
  var network = quiet_network(:rooms(size), 2 * size, items, seed)
  var rooms = network.nodes.chunks(size).map(nodes => Network { ..network, nodes })
  for (at, change) in changes {
    rooms[at / size].publish(at % size, change.key, change.value)
  }

  for edit room in rooms { room.run_for(5h) }
  network.nodes = rooms[0].nodes + rooms[1].nodes
  network.now += 5h
  network
}

test "a check's repair takes under three minutes, though 50 other items are published with it" {
  set_time_limit(120s)
  size = each(20, 8)
  missed = item(190, 2, "changed")
  outage = after_outage(size, many_items(200), [(1, missed)], each(0..100))
  news = List.filled_by(50, key => item(key, 2, "8 others"))
  ends: List<List<Size>> = [[size - 1, size], [size - 1], [size]]
  for checkers in ends {
    var network = copy outage
    for at in checkers { network.check_now(at) }
    for each in news { network.publish(0, each.key, each.value) }
    network.run_for(3m)
    expect all_hold(network, news + [missed])
    expect_to_go_quiet(edit network)
  }
}

test "one check merges 100 items that two empty rooms published apart, within three minutes" {
  set_time_limit(120s)

  // Few runs go wrong if a search can be lost. The last seed is one that does.
  seed = each(0, 1, 2, 3, 4, 5, 6, 7, 892)
  changes =
    List.filled_by(100, key => ((key * key + seed * key) / 7 % 40, item(key, 1, "8 bytes.")))
  var network = after_outage(20, [], changes, seed)
  network.check_now(each(19, 20))
  network.run_for(3m)
  expect all_hold(network, changes.map(change => change.1))
  expect_to_go_quiet(edit network)
}

test "a change costs a room of 30 few messages, and it's then as quiet as before" {
  set_time_limit(120s)
  seed = each(0..20)
  (size, most) = each((8, 70), (1000, 140))
  change = item(seed * 10, 2, "x".repeat(size))
  var network = quiet_network(:room, 30, many_items(200), seed)
  network.publish(seed, change.key, change.value)
  expect_to_go_quiet(edit network)
  expect all_hold(network, [change]) and network.traffic.messages() <= most

  network.traffic = Traffic {}
  network.run_for(24h)
  expect network.traffic.messages() <= 50
}

// An item is drawn as a key, which the nodes may not hold yet, and a small or a large value.
type Change { at: u8, key: u8, is_large: Bool }
type Changes = List<Change> where it.size <= 12
type Delay = u16 where it < 3000
type News = List<(Delay, Changes)> where it.size <= 6
type RoomSize = Int where 1 <= it <= 8

fn Change.item(self) -> Item {
  item(@key, 1, "{@at % 10}".repeat(if @is_large { 200 } else { 60 }))
}

test "after a check, the ends of a link are never both settled while they differ" (
  size: RoomSize,
  missed: Changes,
  news: News,
  is_left: Bool,
  seed: u16,
) {
  set_time_limit(120s)
  common = many_items(250).filter(each => each.key % 3 == 0)
  changes = missed.map(change => (change.at % (2 * size), change.item()))
  var network = after_outage(size, common, changes, seed)
  network.check_now(if is_left { size - 1 } else { size })
  for (delay, batch) in news + [(0, [])] {
    for change in batch {
      network.publish(change.at % (2 * size), change.key, change.item().value)
    }

    end = network.now + if batch.is_empty() { 1m } else { Int(delay) * 1ms }
    while network.now < end {
      network.step()
      ends = network.nodes[size - 1..size + 1]
      expect not ends.all(node => node.is_settled()) or ends[0].items() == ends[1].items()
    }
  }

  expect network.run_until_agreed(10m) is not none
  expect_to_go_quiet(edit network)
}

// A node publishes a value of this size under each of the keys, every so many seconds.
type Stream { at: Size, keys: List<Int>, size: Size, period: Int }

// Keeps publishing until every node holds the item, and returns whether that was within the limit.
fn arrives_during(edit network: Network, missed: Item, streams: [Stream], limit: Duration) -> Bool {
  for second in 0..limit / 1s {
    for stream in streams.filter(each => second % each.period == 0) {
      for key in stream.keys {
        network.publish(stream.at, u32(key), "h".repeat(stream.size))
      }
    }

    network.run_for(1s)
    if all_hold(network, [missed]) { return true }
  }

  false
}

test "a missed change arrives within five minutes of a check, while other items keep changing" {
  set_time_limit(120s)
  (count, stream) = each(
    (200, Stream { at: 0, keys: [1, 2], size: 80, period: 1 }),
    (200, Stream { at: 0, keys: [1, 50, 100], size: 80, period: 2 }),
    (200, Stream { at: 0, keys: [1], size: 100, period: 1 }),
    (200, Stream { at: 0, keys: [1, 50, 100], size: 1000, period: 10 }),
    (2000, Stream { at: 0, keys: [1], size: 8, period: 1 }),
  )

  missed = item(count - 10, 2, "changed")
  var network = after_outage(1, many_items(count), [(each(1, 0), missed)], each(0..20))
  network.check_now(1)
  expect arrives_during(edit network, missed, [stream], 5m)
  expect network.run_until_agreed(5m) is not none
  expect_to_go_quiet(edit network)
}

type Few = u8 where it < 3
type Keys = List<u8> where 1 <= it.size <= 4
type Streams = List<(u8, Keys, Few, Few)> where 1 <= it.size <= 3

// The missed key may be a new one, and next to one that keeps changing. Either room may publish.
test "whatever keeps changing, a missed small value arrives meanwhile, whatever its key" (
  size: RoomSize,
  holder: u8,
  key: u8,
  drawn: Streams,
  checker: Bool,
  seed: u16,
) {
  set_time_limit(120s)
  common = many_items(256).filter(each => each.key % 4 != 0)
  missed = item(key, if key % 4 == 0 { 1 } else { 2 }, "changed")
  streams = drawn.map(((at, keys, kind, pace)) => Stream {
    at: at % (2 * size),
    keys: keys.map(each => if each == key { Int(each) + 1 } else { each }),
    size: [80, 8, 1000][kind],
    period: [1, 2, 10][pace],
  })

  var network = after_outage(size, common, [(holder % (2 * size), missed)], seed)
  network.check_now(size - Int(checker))
  expect arrives_during(edit network, missed, streams, 30m)
}

// No two pieces of the value are alike, so one that's out of place will show.
fn large(key: Int, version: u32, size: Size) -> Item {
  var rng = random.new(u64(key))
  item(key, version, List.filled_by(size, _ => u8.wrap(rng.next())))
}

// The first three nodes hear each other, and the last three are in a line.
test "4,096 bytes reach five nodes within 15 minutes, despite three one-way links" {
  set_time_limit(120s)
  two_way = Layout.heard_by([[1, 2], [0, 2], [0, 1, 3], [2, 4], [3]])
  with_one_way = Layout.heard_by([[1, 2], [0, 2, 4], [0, 1, 3], [1, 2, 4], [2, 3]])
  (layout, limit) = each((with_one_way, 15m), (two_way, 4m))
  var network = quiet_network(layout, 5, many_items(each(50, 0)), each(0..30))
  value = large(70, 1, 4096)
  network.publish(0, value.key, value.value)
  network.run_for(limit)
  expect all_hold(network, [value])
  expect_to_go_quiet(edit network)
}
