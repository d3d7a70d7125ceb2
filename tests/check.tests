// Nodes that are told to check, in whole networks that pass each other bytes.

import spread { Config, Item, Node }
import ../demo/network { Layout, Network, Traffic }

const roomy = Config { max_value_size: 4096 }
const common = List.filled_by(200, at => item(at * 10, 1, "8 bytes."))

fn item(key: Int, version: u32, value: [u8]) -> Item { Item { key: u32(key), version, value } }

// With an odd seed, the nodes' intervals are out of step.
fn quiet_network(layout: Layout, node_count: Size, seed: Int) -> Network {
  var network = Network.new(roomy, layout, List.filled(node_count, common), u64(seed))
  if seed % 2 == 1 {
    for at in 0..node_count {
      network.run_for(network.rng.below(600_000) * 1ms)
      network.restart(at, common)
    }
  }

  network.run_for(2h + network.rng.below(3_600_000) * 1ms)
  expect is_quiet(network.nodes)
  network.traffic = Traffic {}
  network
}

fn is_quiet(nodes: [Node]) -> Bool {
  nodes.all(node => node.is_settled() and node.interval() == 1h)
}

fn all_hold(network: Network, items: [Item]) -> Bool {
  network.nodes.all(node => items.all(each => node.get(each.key) == each))
}

// Two rooms of eight have each spread some changes, while the link from node 7 to node 8 was down
// for five hours. It has just come back.
fn after_outage(left: [Item], right: [Item], seed: Int) -> Network {
  var network = quiet_network(:rooms(8), 16, seed)
  var rooms = network.nodes.chunks(8).map(nodes => Network { ..network, nodes })
  for each in left { rooms[0].publish(seed % 8, each.key, each.value) }
  for each in right { rooms[1].publish(seed / 8 % 8, each.key, each.value) }
  for edit room in rooms { room.run_for(5h) }
  network.nodes = rooms[0].nodes + rooms[1].nodes
  network.now += 5h
  expect is_quiet(network.nodes)
  network
}

test "a check in a room of 30 that agrees wakes nobody, and costs at most 20 messages" {
  var network = quiet_network(:room, 30, each(0..50))
  network.check_now(0)
  end = network.now + 2h
  network.run_for(1s)
  expect network.traffic.summaries == 1

  // A node that was woken would take over an hour to go quiet again.
  while network.now < end {
    expect is_quiet(network.nodes[1..])
    network.run_for(min(1m, end - network.now))
  }

  expect network.traffic.messages() <= 20 and is_quiet(network.nodes)
  expect network.nodes.all(node => node.items() == common)
}

test "a missed change crosses a link within 15 s of a check at either end, or both" {
  seed = each(0..100)
  change = item(each(seed * 20, 1990), 2, "changed")
  var network = after_outage([change], [], seed)
  checkers: List<Size> = each([7], [8], [7, 8])
  for at in checkers { network.check_now(at) }
  network.run_for(15s)
  expect all_hold(network, [change])
}

test "it also crosses if every node checks at once" {
  seed = each(0..100)
  change = item(seed * 20, 2, "changed")
  var network = after_outage([change], [], seed)
  for at in 0..16 { network.check_now(at) }
  network.run_for(15s)
  expect all_hold(network, [change])
}

test "one check has a small change cross one way and a large one the other, within two minutes" {
  seed = each(0..50)
  small = item(each(seed * 40, 1990), 2, "changed")
  large = item(0xffff_ffff, 1, "x".repeat(1000))
  var network = after_outage([small], [large], seed)
  network.check_now(each(7, 8))
  network.run_for(2m)
  expect all_hold(network, [small, large])
  network.run_for(2h)
  expect is_quiet(network.nodes)
}

test "an empty node that's carried into a room of ten has its items within a minute of a check" {
  seed = each(0..50)
  var network = quiet_network(:room, 10, seed)
  var alone = Network.new(roomy, :room, [[]], u64(seed))
  alone.run_for(network.now)
  expect is_quiet(alone.nodes)

  network.nodes += alone.nodes
  network.check_now(10)
  network.run_for(1m)
  expect network.nodes[10].items() == common
}

test "three checks at once count as one, and a lone node then goes quiet" {
  var network = quiet_network(:room, 1, each(0..50))
  for _ in 0..3 { network.check_now(0) }
  network.run_for(2h)
  expect network.traffic.summaries == 1 and network.traffic.messages() <= 20
  expect is_quiet(network.nodes) and network.nodes[0].items() == common
}

test "a check every 100 ms doesn't put off the first message, or cause more than one a second" {
  var network = quiet_network(:room, 1, each(0..50))
  for tenths in 1..=100 {
    network.check_now(0)
    network.run_for(100ms)
    if tenths == 10 { expect network.traffic.summaries == 1 }
  }

  expect network.traffic.messages() <= 10
}

test "a check at either end of a large value's transfer costs no piece" {
  value = item(70, 2, "x".repeat(4096))
  var network = quiet_network(:room, 2, each(0..50))
  network.publish(0, value.key, value.value)
  while network.traffic.pieces < 5 { network.step() }
  network.check_now(each(0, 1))
  network.run_for(2m)
  expect all_hold(network, [value])
  network.run_for(2h)
  expect network.traffic.pieces == 52 and is_quiet(network.nodes)
}

test "checks that never stop don't keep differences from being repaired" {
  small = item(70, 2, "changed")
  large = item(0xffff_ffff, 1, "x".repeat(1000))
  var network = after_outage([small], [large], each(0..10))
  checkers: List<Size> = each([7], [8], [7, 8])
  for _ in 0..2m / 100ms {
    for at in checkers { network.check_now(at) }
    network.run_for(100ms)
  }

  expect all_hold(network, [small, large])
}
