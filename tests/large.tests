// Values that are larger than one message, in whole networks that pass each other bytes.

import spread { Config, Item, Label, Piece }
import ../demo/network { Layout, Network }
import ./helpers {
  Few, NodeCount, Setup, all_hold_exactly, is_quiet_after, item, newest_of, quiet_network,
  random_value, roomy,
}

const setup = Setup { run_time: 3h }
const before = item(7, 1, "old")

// Two nodes, with a record of the pieces that they send and the news that they return.
type Pair {
  network: Network,
  lost_piece: Int? = none,
  pieces: List<Piece> = [],
  news: List<Item> = [],
}

fn Pair.next_poll(self) -> Duration {
  min(@network.nodes[0].next_poll(), @network.nodes[1].next_poll())
}

fn Pair.step(edit self) {
  now = @next_poll()
  @network.now = now
  sender = if @network.nodes[0].next_poll() == now { 0 } else { 1 }
  message = @network.nodes[sender].poll(now, @network.rng.next()) else return
  if message is :piece(piece) {
    @pieces.push(piece)
    if @lost_piece == @pieces.size { return }
  }

  @news += @network.nodes[1 - sender].hear(
    spread.decode(message.encode()),
    now,
    @network.rng.next(),
  )
}

fn Pair.run_for(edit self, span: Duration) {
  end = @network.now + span
  while @next_poll() <= end { @step() }
  @network.now = end
}

// The first node has published 4,096 bytes, and has just sent the fifth piece.
fn after_five_pieces(seed: Int) -> Pair {
  var pair = Pair { network: quiet_network(:room, 2, [before], seed, setup) }
  pair.network.publish(0, 7, random_value(4096))
  while pair.pieces.size < 5 { pair.step() }
  pair
}

test "the smallest and the largest of large values reach a neighbor whole, at any message size" {
  max_message_size: spread.MessageSize = each(31, 32, 100, 1500, 65_534, 65_535)
  value = random_value(each(max_message_size - 10, 65_535))
  config = Config { max_message_size, max_value_size: 65_535 }
  var network = quiet_network(:room, 2, [before], 0, Setup { ..setup, config })
  network.publish(0, 7, value)
  network.run_for(3h)
  expect all_hold_exactly(network, [item(7, 2, value)])
  expect network.traffic.pieces == value.size.ceil_div(max_message_size - 21)
  expect is_quiet_after(edit network, 3h)
}

test "a neighbor reads the old value until one message returns the new one, within 30 s" {
  var pair = Pair {
    network: quiet_network(:room, 2, [before], each(0..50), setup),
    lost_piece: each(none, 3),
  }

  start = pair.network.now
  pair.network.publish(0, 7, random_value(1000))
  while pair.news.is_empty() {
    expect pair.network.nodes[1].items() == [before]
    pair.step()
    expect pair.network.now - start <= 30s
  }

  pair.run_for(3h)
  expect pair.news == [item(7, 2, random_value(1000))]
  expect pair.pieces.size == if pair.lost_piece is none { 13 } else { 14 }
}

test "a large value that was restored still reaches a neighbor" {
  saved = item(7, 2, random_value(1000))
  var pair = Pair { network: quiet_network(:room, 2, [before], each(0..50), setup) }
  pair.network.restart(0, [saved])
  pair.run_for(30s)
  expect pair.news == [saved]
}

test "two values that are published at once are never blended, and the same one wins everywhere" {
  loser = item(7, 2, "a".repeat(1000))
  winner = item(7, 2, "b".repeat(1000))
  var network = quiet_network(:line, 5, [before], each(0..50), setup)
  end = network.now + 10m
  network.publish(0, 7, loser.value)
  network.publish(4, 7, winner.value)
  while network.now < end {
    network.step()
    for node in network.nodes {
      expect [before, loser, winner].any(each => node.items() == [each])
    }
  }

  expect all_hold_exactly(network, [winner])
  expect is_quiet_after(edit network, 3h)
}

test "a room of 30 has 1,000 bytes within a minute, for at most 200 messages and 6,000 bytes" {
  seed = each(0..30)
  var network = quiet_network(:room, 30, [before], seed, setup)
  network.publish(seed % 30, 7, random_value(1000))
  network.run_for(1m)
  expect all_hold_exactly(network, [item(7, 2, random_value(1000))])
  network.run_for(2h - 1m)
  expect network.traffic.messages() <= 200 and network.traffic.bytes <= 6000
}

test "1,000 bytes cross the one link between two rooms of ten within two minutes" {
  seed = each(0..50)
  var network = quiet_network(:rooms(10), 20, [before], seed, setup)
  network.publish(seed % 9, 7, random_value(1000))
  network.run_for(2m)
  expect all_hold_exactly(network, [item(7, 2, random_value(1000))])
}

test "4,096 bytes cross a lossy grid within an hour, and it goes quiet" {
  var network = quiet_network(:grid(6), 36, [before], each(0..10), setup)
  network.loss = 0.2
  network.publish(0, 7, random_value(4096))
  network.run_for(1h)
  expect all_hold_exactly(network, [item(7, 2, random_value(4096))])
  expect is_quiet_after(edit network, 3h)
}

test "a node goes quiet while the holder is out of range, and carries on when it's back" {
  var pair = after_five_pieces(each(0..50))
  var alone = pair.network.nodes.map(node => Network { ..pair.network, nodes: [node] })
  for edit network in alone { expect is_quiet_after(edit network, 3h) }
  expect alone[1].traffic.messages() <= 60 and all_hold_exactly(alone[1], [before])

  // The two minutes begin with the first message that either hears.
  pair.network.nodes = alone.map(network => network.nodes[0])
  while pair.network.nodes.all(node => node.is_settled()) { pair.step() }
  pair.run_for(2m)
  expect pair.news == [item(7, 2, random_value(4096))]
  expect not pair.pieces[5..].any(piece => pair.pieces[..5].has(piece))
}

test "a small item overtakes a large value that's on its way" {
  var pair = after_five_pieces(each(0..50))
  pair.network.publish(0, 8, "off")
  pair.run_for(3s)
  expect pair.news == [item(8, 1, "off")]
  pair.run_for(2m)
  expect pair.news == [item(8, 1, "off"), item(7, 2, random_value(4096))]
}

test "a later version calls off a large value that's on its way" {
  var pair = after_five_pieces(each(0..50))
  pair.network.publish(0, 7, "x")
  pair.run_for(3h)
  expect pair.pieces.size == 5 and pair.news == [item(7, 3, "x")]
}

test "a crowd asks no more often than one node would, when nobody answers" {
  var network = quiet_network(:room, 30, [before], each(0..10), setup)
  network.publish(0, 7, random_value(1000))
  while network.traffic.notices == 0 { network.step() }
  _ = network.nodes.remove(0)
  expect is_quiet_after(edit network, 3h)
  expect network.traffic.requests == 6
}

test "ten large values can spread at once, even after 10,000 others were abandoned" {
  var network = quiet_network(:room, 10, [before], each(0..6), setup)
  for other in 0..each(0, 10_000) {
    label = Label { key: u32(other), version: 9, size: 1000, fingerprint: network.rng.next() }
    piece = Piece { label, start: 0, bytes: random_value(79) }
    for edit node in network.nodes {
      _ = node.hear(:piece(piece), network.now, network.rng.next())
    }
  }

  expect is_quiet_after(edit network, 3h)
  values = List.filled_by(10, at => item(10 + at, 1, random_value(1000, at)))
  for at, each in values { network.publish(at, each.key, each.value) }
  network.run_for(10m)
  expect all_hold_exactly(network, [before] + values)
  expect is_quiet_after(edit network, 3h)
}

test "a small item whose news was lost is found long before large values have finished" {
  items = List.filled_by(each(5, 200, 2000), key => item(key, 1, "a"))
  config = Config { max_value_size: 65_535 }
  var network = Network.new(config, :room, [items, items], u64(each(0..10)))
  for key in 0..each(1, 2) {
    network.publish(0, u32(key * items.size / 2), random_value(65_535))
  }

  network.run_for(100s)

  small = u32(each(1, items.size - 1))
  network.loss = 1.0
  network.publish(0, small, "off")
  while network.traffic.items == 0 { network.step() }
  network.loss = 0.0
  network.run_for(90s)
  expect network.nodes[1].get(small) == item(small, 2, "off")
  expect network.nodes[1].get(0) == items[0]
}

test "a large value that never stops changing doesn't keep another from a neighbor" {
  saved = item(8, 1, random_value(4096))
  var network = quiet_network(:room, 2, [before], each(0..10), setup)
  network.restart(0, [saved])
  period = each(3s, 10s)
  for count in 0..10m / period {
    network.publish(0, 7, random_value(1000, count))
    network.run_for(period)
  }

  expect network.nodes[1].get(8) == saved
}

test "values that were turned away still cross the one link between two rooms" {
  var network = quiet_network(:rooms(10), 20, [before], each(0..20), setup)
  values = List.filled_by(20, at => item(10 + at, 1, random_value(300, at)))
  for at, each in values { network.publish(at, each.key, each.value) }
  network.run_for(5m)
  expect all_hold_exactly(network, [before] + values)
}

// There are more keys than a node has room for at once, and versions often tie.
type Key = u8 where it < 6

type Event =
  | publish(u8, Key, Few, u8)
  | restart(u8)
  | wipe(u8)
  | check_now(u8)
  | set_loss(Few)
  | wait(u16)

type Events = List<Event> where it.size <= 30

test "after any publishing, restarts and outages, all have the newest values, and never a blend" (
  events: Events,
  node_count: NodeCount,
  shape: Few,
  radio: Few,
  seed: u16,
) {
  config = Config { ..roomy, longest_interval: 5m, max_message_size: [31, 100, 300][radio] }
  layout = [Layout.room, :line, :grid(2)][shape]
  var network = quiet_network(layout, node_count, [before], seed, Setup { ..setup, config })
  var published: List<Item> = [before]
  for event in events {
    match event {
      :publish(at, key, size, content) => {
        value = random_value([3, 90, 400][size], content)
        version =
          network.nodes[at % node_count].publish(key, value, network.now, network.rng.next())
        published.push(item(key, version, value))
      }
      :restart(at) => network.restart(at % node_count, copy network.nodes[at % node_count].items())
      :wipe(at) => network.restart(at % node_count, [])
      :check_now(at) => network.check_now(at % node_count)
      :set_loss(level) => network.loss = [0.0, 0.5, 1.0][level]
      :wait(ms) => network.run_for(Int(ms) * 1ms)
    }

    for node in network.nodes { expect node.items().all(held => published.has(held)) }
  }

  survivors = network.nodes.flat_map(node => copy node.items())
  network.loss = 0.3
  expect network.run_until_agreed(24h) is not none
  expect all_hold_exactly(network, newest_of(survivors))
  expect is_quiet_after(edit network, 3h)
}

// If each fetched the loser again whenever it heard of it, the winners' turns might never come.
test "two ties are settled, though each side sends its losing value first" {
  var network = quiet_network(:room, 2, [before], each(0..20), setup)
  for at in 0..2 {
    network.publish(at, u32(8 + at), "a".repeat(4096))
    network.publish(at, u32(9 - at), "b".repeat(4096))
  }

  network.run_for(5m)
  expect all_hold_exactly(network, [
    before,
    item(8, 1, "b".repeat(4096)),
    item(9, 1, "b".repeat(4096)),
  ])
  expect network.traffic.pieces <= 4 * 52
}
