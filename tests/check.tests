// Nodes that are told to check, in whole networks that pass each other bytes.

import ../demo/network { Network }
import ./helpers {
  after_outage, all_hold_at_least, is_quiet, is_quiet_after, item, many_items, quiet_network, roomy,
}

const common = many_items(200, "8 bytes.")

test "a check in a room of 30 that agrees wakes nobody, and costs at most 20 messages" {
  var network = quiet_network(:room, 30, common, each(0..50))
  network.check_now(0)
  end = network.now + 2h
  network.run_for(1s)
  expect network.traffic.summaries == 1

  // A node that was woken would take over an hour to go quiet again.
  while network.now < end {
    expect is_quiet(network, ignored_node: 0)
    network.run_for(min(1m, end - network.now))
  }

  expect network.traffic.messages() <= 20 and is_quiet(network)
  expect network.nodes.all(node => node.items() == common)
}

test "a missed change crosses a link within 15 s of a check at either end, or both" {
  seed = each(0..100)
  change = item(each(seed * 20, 1990), 2, "changed")
  var network = after_outage(8, common, [(seed % 8, change)], seed)
  checkers: List<Size> = each([7], [8], [7, 8])
  for at in checkers { network.check_now(at) }
  network.run_for(15s)
  expect all_hold_at_least(network, [change])
}

test "it also crosses if every node checks at once" {
  seed = each(0..100)
  change = item(seed * 20, 2, "changed")
  var network = after_outage(8, common, [(seed % 8, change)], seed)
  for at in 0..16 { network.check_now(at) }
  network.run_for(15s)
  expect all_hold_at_least(network, [change])
}

test "one check has a small change cross one way and a large one the other, within two minutes" {
  seed = each(0..50)
  small = item(each(seed * 40, 1990), 2, "changed")
  large = item(0xffff_ffff, 1, "x".repeat(1000))
  var network = after_outage(8, common, [(seed % 8, small), (8 + seed / 8, large)], seed)
  network.check_now(each(7, 8))
  network.run_for(2m)
  expect all_hold_at_least(network, [small, large])
  expect is_quiet_after(edit network, 2h)
}

test "an empty node that's carried into a room of ten has its items within a minute of a check" {
  seed = each(0..50)
  var network = quiet_network(:room, 10, common, seed)
  var alone = Network.new(roomy, :room, [[]], u64(seed))
  alone.run_for(network.now)
  expect is_quiet(alone)

  network.nodes += alone.nodes
  network.check_now(10)
  network.run_for(1m)
  expect network.nodes[10].items() == common
}

test "three checks at once count as one, and a lone node then goes quiet" {
  var network = quiet_network(:room, 1, common, each(0..50))
  for _ in 0..3 { network.check_now(0) }
  network.run_for(2h)
  expect network.traffic.summaries == 1 and network.traffic.messages() <= 20
  expect is_quiet(network) and network.nodes[0].items() == common
}

test "a check every 100 ms doesn't put off the first message, or cause more than one a second" {
  var network = quiet_network(:room, 1, common, each(0..50))
  for tenths in 1..=100 {
    network.check_now(0)
    network.run_for(100ms)
    if tenths == 10 { expect network.traffic.summaries == 1 }
  }

  expect network.traffic.messages() <= 10
}

test "a check at either end of a large value's transfer costs no piece" {
  value = item(70, 2, "x".repeat(4096))
  var network = quiet_network(:room, 2, common, each(0..50))
  network.publish(0, value.key, value.value)
  while network.traffic.pieces < 5 { network.step() }
  network.check_now(each(0, 1))
  network.run_for(2m)
  expect all_hold_at_least(network, [value])
  network.run_for(2h)
  expect network.traffic.pieces == 52 and is_quiet(network)
}

test "checks that never stop don't keep differences from being repaired" {
  seed = each(0..10)
  small = item(70, 2, "changed")
  large = item(0xffff_ffff, 1, "x".repeat(1000))
  var network = after_outage(8, common, [(seed % 8, small), (8 + seed / 8, large)], seed)
  checkers: List<Size> = each([7], [8], [7, 8])
  for _ in 0..2m / 100ms {
    for at in checkers { network.check_now(at) }
    network.run_for(100ms)
  }

  expect all_hold_at_least(network, [small, large])
}
