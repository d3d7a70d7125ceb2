// The items, networks and checks that the tests in this folder share.

import random
import spread { Config, Item }
import ../demo/network { Layout, Network, Traffic }

pub const roomy = Config { max_value_size: 4096 }

// With so few choices, drawn steps often clash.
pub type Few = u8 where it < 3
pub type NodeCount = Int where 2 <= it <= 7

pub fn item(key: Int, version: u32, value: [u8] = "a") -> Item {
  Item { key: u32(key), version, value }
}

// Returns items with the keys 0, 10, 20 and so on.
pub fn many_items(count: Size, value: [u8] = "a") -> List<Item> {
  List.filled_by(count, at => item(at * 10, 1, value))
}

// Returns items with the keys 0, 1, 2 and so on.
pub fn numbered_items(count: Size) -> List<Item> {
  List.filled_by(count, key => item(key, 1, "8 bytes."))
}

// No two pieces of it are alike, so one that's out of place will show.
pub fn random_value(size: Size, seed: Int = 0) -> List<u8> {
  var rng = random.new(u64(seed))
  List.filled_by(size, _ => u8.wrap(rng.next()))
}

// What every node should end up with, worked out without the package.
pub fn newest_of(items: [Item]) -> List<Item> {
  ordered = items.sorted_by(each => (each.key, each.version, each.value))
  Map.of(ordered, each => (each.key, each)).values()
}

// How a network runs before its test begins.
pub data Setup {
  config: Config = roomy,

  // Whether an odd seed puts the nodes' intervals out of step.
  may_stagger: Bool = true,

  // How long the nodes then run. If it's none, that's drawn from two to three hours.
  run_time: Duration? = none,
}

// Returns a network whose nodes hold these items and have gone quiet, with no traffic counted yet.
pub fn quiet_network(
  layout: Layout,
  node_count: Size,
  items: List<Item>,
  seed: Int,
  setup: Setup = Setup {},
) -> Network {
  var network = Network.new(setup.config, layout, List.filled(node_count, items), u64(seed))
  if setup.may_stagger and seed % 2 == 1 {
    for at in 0..node_count {
      network.run_for(network.rng.below(600_000) * 1ms)
      network.restart(at, items)
    }
  }

  run_time = setup.run_time else (2h + network.rng.below(3_600_000) * 1ms)
  expect is_quiet_after(edit network, run_time)
  network.traffic = Traffic {}
  network
}

// Two rooms have spread some changes, each from the given node, while their link was down for five
// hours. It has just come back, and joins the nodes `size - 1` and `size`.
pub fn after_outage(size: Size, items: List<Item>, changes: [(Int, Item)], seed: Int) -> Network {
  var network = quiet_network(:rooms(size), 2 * size, items, seed)
  var rooms = network.nodes.chunks(size).map(nodes => Network { ..network, nodes })
  for (at, change) in changes {
    rooms[at / size].publish(at % size, change.key, change.value)
  }

  for edit room in rooms { expect is_quiet_after(edit room, 5h) }
  network.nodes = rooms[0].nodes + rooms[1].nodes
  network.now += 5h
  network
}

// Whether every node is settled, at the longest interval.
pub fn is_quiet(network: Network, ignored_node: Size? = none) -> Bool {
  every at, node in network.nodes {
    ignored_node == at or (node.is_settled() and node.interval() == network.config.longest_interval)
  }
}

pub fn is_quiet_after(edit network: Network, span: Duration) -> Bool {
  network.run_for(span)
  is_quiet(network)
}

// Whether every node holds these items and no others. They have to be in order of key.
pub fn all_hold_exactly(network: Network, items: [Item]) -> Bool {
  network.nodes.all(node => node.items() == items)
}

pub fn all_hold_at_least(network: Network, items: [Item]) -> Bool {
  network.nodes.all(node => items.all(each => node.get(each.key) == each))
}
