// Whole networks, which use the package as a program would, and pass each other bytes.

import random
import spread { Config, Item }
import ../demo/network { Layout, Network, Traffic }
import ./helpers {
  Few, NodeCount, Setup, is_quiet, is_quiet_after, item, many_items, newest_of, quiet_network,
}

const limits = Config { shortest_interval: 1s, longest_interval: 64s, redundancy: 2 }

// These networks start in step. A crowd has the default Config, so it takes longer to go quiet.
const brisk = Setup { config: limits, may_stagger: false, run_time: 5m }
const crowd = Setup { config: Config {}, may_stagger: false, run_time: 3h }
const settings = many_items(200, "8 bytes.")

// The keys crowd at both ends of their range, and versions and values often clash.
type Drawn { key: u8, is_high: Bool, version: Few, value: Few }
type Holding = List<Drawn> where it.size <= 40
type Holdings = List<Holding> where 2 <= it.size <= 6

fn Drawn.item(self) -> Item {
  item(if @is_high { 0xffff_ffff - Int(@key) } else { @key }, @version, "x".repeat(@value * 10))
}

test "whatever nodes start with, they end up with the newest of it all, and go quiet" (
  holdings: Holdings,
  shape: Few,
  is_lossy: Bool,
  has_small_radio: Bool,
  seed: u64,
) {
  saved = holdings.map(holding => holding.map(drawn => drawn.item()))
  config = Config { ..limits, max_message_size: if has_small_radio { 31 } else { 100 } }
  var network = Network.new(config, [Layout.room, :line, :grid(2)][shape], saved, seed)
  network.loss = if is_lossy { 0.3 } else { 0.0 }
  expect network.run_until_agreed(24h) is not none
  expect network.nodes[0].items() == newest_of(saved.flat_map(items => items))

  expect is_quiet_after(edit network, 10m)
}

type Event =
  | publish(u8, Drawn)
  | restart(u8)
  | restart_with(u8, Holding)
  | check_now(u8)
  | set_loss(Few)
  | wait(u16)

type Events = List<Event> where it.size <= 30

// The test above starts its nodes together. Here they're out of step, and stopped in mid-repair.
test "after any publishing, restarts and outages, nodes end up with the newest that survived" (
  events: Events,
  node_count: NodeCount,
  shape: Few,
  redundancy: Few,
  radio: Few,
  seed: u64,
) {
  config = Config { ..limits, redundancy: 1 + redundancy, max_message_size: [31, 46, 1500][radio] }
  saved = List.filled(node_count, many_items(30))
  var network = Network.new(config, [Layout.room, :line, :grid(2)][shape], saved, seed)
  for event in events {
    match event {
      :publish(at, drawn) => network.publish(at % node_count, drawn.item().key, drawn.item().value)
      :restart(at) => network.restart(at % node_count, copy network.nodes[at % node_count].items())
      :restart_with(at, holding) =>
        network.restart(at % node_count, holding.map(drawn => drawn.item()))
      :check_now(at) => network.check_now(at % node_count)
      :set_loss(level) => network.loss = [0.0, 0.5, 1.0][level]
      :wait(ms) => network.run_for(Int(ms) * 1ms)
    }
  }

  newest = newest_of(network.nodes.flat_map(node => copy node.items()))

  // A link that lost nothing could keep a node suppressed for good. See rule 4 in NOTES.md.
  network.loss = 0.2
  expect network.run_until_agreed(24h) is not none
  expect network.nodes[0].items() == newest

  expect is_quiet_after(edit network, 10m)
}

test "two large sets with few keys in common are merged, even by the smallest messages" {
  var rng = random.new(each(0..4))
  saved = List.filled_by(2, _ => List.filled_by(150, _ => item(rng.below(1000), 1)))
  var network = Network.new(Config { ..limits, max_message_size: 31 }, :room, saved, rng.next())
  expect network.run_until_agreed(1h) is not none
  expect network.nodes[0].items() == newest_of(saved[0] + saved[1])
}

test "the largest radio carries the largest value, and the longest summaries and lists" {
  large = item(5, 1, "x".repeat(65_524))
  items = many_items(each(6551, 10_000))
  config = Config { ..limits, max_message_size: 65_535 }
  var network = Network.new(config, :room, [items + [large], items], 1)
  expect network.run_until_agreed(1m) is not none
  expect network.nodes[1].get(5) == large
  expect network.traffic.bytes > 2 * 65_000 and network.traffic.messages() <= 6
}

test "a crowd that agrees sends no more than a few nodes would" {
  var network = quiet_network(:room, each(3, 40), many_items(5), 1, brisk)
  network.run_for(64s * 50)

  // Two are needed in each interval, and the half that's spent listening at most doubles that.
  expect 2 * 49 <= network.traffic.routines <= 4 * 50
  expect network.traffic.messages() == network.traffic.routines
}

test "news crosses a sleepy line of nodes at one hop for each shortest interval" {
  var network = quiet_network(:line, 12, many_items(50), each(1, 2, 3), brisk)
  network.publish(0, 70, "b")
  expect network.run_until_agreed(11s) is not none
  expect network.nodes[11].get(70) == item(70, 2, "b")
}

test "news crosses the one link between two rooms of ten within three seconds" {
  seed = each(0..300)
  var network = quiet_network(:rooms(10), 20, settings, seed, crowd)
  network.publish(seed % 9, 70, "b")
  network.run_for(3s)
  expect network.nodes.all(node => node.get(70) == item(70, 2, "b"))
}

test "in a room of 30, a change costs one message of items from each node" {
  seed = each(0..30)
  var network = quiet_network(:room, 30, settings, seed, crowd)
  network.publish(seed, 70, "b")
  network.run_for(3h)
  expect network.nodes.all(node => node.get(70) == item(70, 2, "b"))
  expect network.traffic.items == 30
  expect is_quiet(network)
}

// The items fill 40 messages, and the newcomer passes them on in 40 more.
test "a room of 30 doesn't all answer a node that has lost everything" {
  seed = each(0..30)
  var network = quiet_network(:room, 30, settings, seed, crowd)
  items = copy network.nodes[seed].items()
  network.restart(seed, [])
  network.run_for(3h)
  expect network.nodes.all(node => node.items() == items)
  expect network.traffic.items <= 100
  expect is_quiet(network)
}

type Width = Int where 1 <= it <= 8
type Depth = Int where 1 <= it <= 4

test "in a quiet network that loses nothing, news takes at most a shortest interval for each hop" (
  width: Width,
  depth: Depth,
  shape: Few,
  redundancy: Few,
  publisher: u8,
  change: Drawn,
  wait_ms: u16,
  seed: u64,
) {
  count = width * depth
  config = Config { ..limits, redundancy: 1 + redundancy }
  layout = [Layout.rooms(width), :line, :grid(width)][shape]
  var network = Network.new(config, layout, List.filled(count, many_items(30)), seed)

  // Restarting them one at a time puts the nodes out of step.
  for at in 0..count {
    network.run_for(Int(wait_ms) * 1ms)
    network.restart(at, many_items(30))
  }

  expect is_quiet_after(edit network, 5m)

  source = publisher % count
  key = change.item().key
  network.traffic = Traffic {}
  network.publish(source, key, change.item().value)
  news = copy network.nodes[source].get(key)
  var reached: List<Int> = [source]
  while reached.size < count {
    network.run_for(config.shortest_interval)
    reached = List
      .filled_by(count, at => at)
      .filter(at => reached.any(near => near == at or layout.links(near, at)))
    expect reached.all(at => network.nodes[at].get(key) == news)
  }

  expect is_quiet_after(edit network, 5m)
  expect network.traffic.items == count
}

test "nodes that publish the same version at once agree on one value" {
  var network = quiet_network(:line, 5, many_items(20), each(1, 2, 3), brisk)
  network.publish(0, 70, "left")
  network.publish(4, 70, "right")
  expect network.run_until_agreed(1m) is not none
  expect network.nodes[0].get(70) == item(70, 2, "right")
}

test "one stale item in 2,000 is found in a few messages, where listing them would take 250" {
  items = many_items(2000)
  var network = quiet_network(:room, 2, items + [item(each(0, 7770, 19_990), 2)], 1, brisk)
  network.restart(0, items)
  expect network.run_until_agreed(1m) is not none
  expect network.traffic.messages() <= 10
}

test "a node that lost everything gets it back, though half of all messages are lost" {
  var network = quiet_network(:grid(3), 9, many_items(100), each(1, 2, 3), brisk)
  network.loss = 0.5
  network.restart(4, [])
  expect network.run_until_agreed(1h) is not none
  expect network.nodes[4].items() == many_items(100)
}

test "news that was published while a node was cut off reaches the others later" {
  var network = quiet_network(:room, 4, many_items(30), each(1, 2, 3), brisk)
  network.loss = 1.0
  network.publish(0, 5, "b")
  expect is_quiet_after(edit network, 10m)

  network.loss = 0.0
  expect network.run_until_agreed(5m) is not none
  expect network.nodes[3].get(5) == item(5, 1, "b")
}

test "an item that never stops changing doesn't keep a newcomer from the others" {
  var network = quiet_network(:room, 2, many_items(200), each(1, 2, 3), brisk)
  network.restart(1, many_items(199))
  for count in 0..400 {
    network.publish(0, 0, "{count}")
    network.run_for(250ms)
  }

  expect network.nodes[1].get(1990) == item(1990, 1)
}

// This is the limit of rule 4 in NOTES.md. The two in the middle disagree, but each is half an
// interval out of step with its outer neighbor, and so always hears that one before its own turn.
test "nodes that are always suppressed don't find a difference, until redundancy is raised" {
  redundancy = each(1, 2)
  var network = Network.new(Config { ..limits, redundancy }, :line, [[], [], [], []], 1)
  network.loss = 1.0
  network.restart(3, [item(1, 1)])
  network.run_for(32s)
  network.restart(1, [])
  network.restart(2, [item(1, 1)])

  // The radio comes back as those two begin their first interval of the longest kind.
  network.run_for(1s + 2s + 4s + 8s + 16s + 32s)
  network.loss = 0.0
  expect (network.run_until_agreed(24h) is none) == (redundancy == 1)
}

// The same, with the default redundancy, and with outer neighbors that hear each other.
test "nor do two rooms of three, if the nodes that link them are out of step with the rest" {
  redundancy = each(2, 3)
  saved = List.filled_by(6, at => if at < 3 { List<Item>() } else { [item(1, 1)] })
  var network = Network.new(Config { ..limits, redundancy }, :rooms(3), saved, 1)
  network.loss = 1.0
  network.run_for(32s)
  for at in 2..=3 { network.restart(at, saved[at]) }
  network.run_for(1s + 2s + 4s + 8s + 16s + 32s)
  network.loss = 0.0
  expect (network.run_until_agreed(24h) is none) == (redundancy == 2)

  // A check at either end finds it in any case.
  network.check_now(each(2, 3))
  expect network.run_until_agreed(15s) is not none
}
