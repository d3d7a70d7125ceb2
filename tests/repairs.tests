// Repairs that have to run to their end, whatever else is on the air. Nothing is lost in these.

import spread { Item, Label, Message, Node, Piece, Range, Request, Routine }
import ../demo/network { Layout, Network, Traffic }
import ./helpers {
  Few, after_outage, all_hold_at_least, is_quiet_after, item, numbered_items, quiet_network,
  random_value, roomy,
}

test "a check's repair takes under three minutes, though 50 other items are published with it" {
  set_time_limit(120s)
  size = each(20, 8)
  missed = item(190, 2, "changed")
  outage = after_outage(size, numbered_items(200), [(1, missed)], each(0..100))
  news = List.filled_by(50, key => item(key, 2, "8 others"))
  ends: List<List<Size>> = [[size - 1, size], [size - 1], [size]]
  for checkers in ends {
    var network = copy outage
    for at in checkers { network.check_now(at) }
    for each in news { network.publish(0, each.key, each.value) }
    network.run_for(3m)
    expect all_hold_at_least(network, news + [missed])
    expect is_quiet_after(edit network, 2h)
  }
}

test "one check merges 100 items that two empty rooms published apart, within three minutes" {
  set_time_limit(120s)

  // Few runs go wrong if a search can be lost. The last seed is one that does.
  seed = each(0, 1, 2, 3, 4, 5, 6, 7, 892)
  changes =
    List.filled_by(100, key => ((key * key + seed * key) / 7 % 40, item(key, 1, "8 bytes.")))
  var network = after_outage(20, [], changes, seed)
  network.check_now(each(19, 20))
  network.run_for(3m)
  expect all_hold_at_least(network, changes.map(change => change.1))
  expect is_quiet_after(edit network, 2h)
}

test "a change costs a room of 30 few messages, and it's then as quiet as before" {
  set_time_limit(120s)
  seed = each(0..20)
  (size, most) = each((8, 70), (1000, 140))
  change = item(seed * 10, 2, "x".repeat(size))
  var network = quiet_network(:room, 30, numbered_items(200), seed)
  network.publish(seed, change.key, change.value)
  expect is_quiet_after(edit network, 2h)
  expect all_hold_at_least(network, [change]) and network.traffic.messages() <= most

  network.traffic = Traffic {}
  network.run_for(24h)
  expect network.traffic.messages() <= 50
}

// An item is drawn as a key, which the nodes may not hold yet, and a small or a large value.
type Change { at: u8, key: u8, is_large: Bool }
type Changes = List<Change> where it.size <= 12
type Delay = u16 where it < 3000
type News = List<(Delay, Changes)> where it.size <= 6
type RoomSize = Int where 1 <= it <= 8

fn Change.item(self) -> Item {
  item(@key, 1, "{@at % 10}".repeat(if @is_large { 200 } else { 60 }))
}

test "after a check, the ends of a link are never both settled while they differ" (
  size: RoomSize,
  missed: Changes,
  news: News,
  is_left: Bool,
  seed: u16,
) {
  set_time_limit(120s)
  common = numbered_items(250).filter(each => each.key % 3 == 0)
  changes = missed.map(change => (change.at % (2 * size), change.item()))
  var network = after_outage(size, common, changes, seed)
  network.check_now(if is_left { size - 1 } else { size })
  for (delay, batch) in news + [(0, [])] {
    for change in batch {
      network.publish(change.at % (2 * size), change.key, change.item().value)
    }

    end = network.now + if batch.is_empty() { 1m } else { Int(delay) * 1ms }
    while network.now < end {
      network.step()
      ends = network.nodes[size - 1..size + 1]
      expect not ends.all(node => node.is_settled()) or ends[0].items() == ends[1].items()
    }
  }

  expect network.run_until_agreed(10m) is not none
  expect is_quiet_after(edit network, 2h)
}

// A node publishes a value of this size under each of the keys, every so many seconds.
type Stream { at: Size, keys: List<Int>, size: Size, period: Int }

// Keeps publishing until every node holds the item, numbered_items, and returns whether that was
// within the limit.
fn arrives_during(edit network: Network, missed: Item, streams: [Stream], limit: Duration) -> Bool {
  for second in 0..limit / 1s {
    for stream in streams.filter(each => second % each.period == 0) {
      for key in stream.keys {
        network.publish(stream.at, u32(key), "h".repeat(stream.size))
      }
    }

    network.run_for(1s)
    if all_hold_at_least(network, [missed]) { return true }
  }

  false
}

test "a missed change arrives within five minutes of a check, while other items keep changing" {
  set_time_limit(120s)
  (count, stream) = each(
    (200, Stream { at: 0, keys: [1, 2], size: 80, period: 1 }),
    (200, Stream { at: 0, keys: [1, 50, 100], size: 80, period: 2 }),
    (200, Stream { at: 0, keys: [1], size: 100, period: 1 }),
    (200, Stream { at: 0, keys: [1, 50, 100], size: 1000, period: 10 }),
    (2000, Stream { at: 0, keys: [1], size: 8, period: 1 }),
  )

  missed = item(count - 10, 2, "changed")
  var network = after_outage(1, numbered_items(count), [(each(1, 0), missed)], each(0..20))
  network.check_now(1)
  expect arrives_during(edit network, missed, [stream], 5m)
  expect network.run_until_agreed(5m) is not none
  expect is_quiet_after(edit network, 2h)
}

type Keys = List<u8> where 1 <= it.size <= 4
type Streams = List<(u8, Keys, Few, Few)> where 1 <= it.size <= 3

// The missed key may be a new one, and next to one that keeps changing. Either room may publish.
test "whatever keeps changing, a missed small value arrives meanwhile, whatever its key" (
  size: RoomSize,
  holder: u8,
  key: u8,
  drawn: Streams,
  checker: Bool,
  seed: u16,
) {
  set_time_limit(120s)
  common = numbered_items(256).filter(each => each.key % 4 != 0)
  missed = item(key, if key % 4 == 0 { 1 } else { 2 }, "changed")
  streams = drawn.map(((at, keys, kind, pace)) => Stream {
    at: at % (2 * size),
    keys: keys.map(each => if each == key { Int(each) + 1 } else { each }),
    size: [80, 8, 1000][kind],
    period: [1, 2, 10][pace],
  })

  var network = after_outage(size, common, [(holder % (2 * size), missed)], seed)
  network.check_now(size - Int(checker))
  expect arrives_during(edit network, missed, streams, 30m)
}

// The first three nodes hear each other, and the last three are in a line.
test "4,096 bytes reach five nodes within 15 minutes, despite three one-way links" {
  set_time_limit(120s)
  two_way = Layout.heard_by([[1, 2], [0, 2], [0, 1, 3], [2, 4], [3]])
  with_one_way = Layout.heard_by([[1, 2], [0, 2, 4], [0, 1, 3], [1, 2, 4], [2, 3]])
  (layout, limit) = each((with_one_way, 15m), (two_way, 4m))
  var network = quiet_network(layout, 5, numbered_items(each(50, 0)), each(0..30))
  value = item(70, 1, random_value(4096, seed: 70))
  network.publish(0, value.key, value.value)
  network.run_for(limit)
  expect all_hold_at_least(network, [value])
  expect is_quiet_after(edit network, 2h)
}

// One node is heard by a whole room, but hears only the first node in it.
test "a large value crosses the one two-way link of a node that a room of 20 overhears" {
  set_time_limit(120s)
  room = List.filled_by(20, at => at)
  hearers = room.map(at => room.filter(other => other != at) + if at == 0 { [20] } else { [] })
  var network = quiet_network(:heard_by(hearers + [room]), 21, numbered_items(200), each(0..6))
  value = item(77, 2, random_value(4096, seed: 77))
  network.publish(each(20, 5), value.key, value.value)
  network.run_for(15m)
  expect all_hold_at_least(network, [value])
  expect is_quiet_after(edit network, 2h)
}

// What a node may keep hearing from others that can't hear it, or that its neighbor can't hear. The
// first number picks one of three values, and the second a piece.
type Noise =
  | request(Few, u8)
  | piece(Few, u8)
  | all_pieces(Few)
  | notice(Few)
  | other_notices
  | changing_notices
  | later_notice(Few)
  | empty_list
  | own_list

type Noises = List<Noise> where it.size <= 5

const values = List.filled_by(3, key => item(key, 1, random_value(790, seed: key)))

const labels = values.map(label_of)

fn label_of(value: Item) -> Label {
  var node = Node.new(roomy, 0s, 0)
  _ = node.offer(value, 0s, 0)
  some(:notice(label)) = node.poll(node.next_poll(), 0) else panic("news goes out at once")
  label
}

fn piece_of(value: Item, label: Label, at: Int) -> Message {
  :piece(Piece { label, start: u16(at * 79), bytes: value.value[at * 79..at * 79 + 79] })
}

// Returns the list that a node with these items answers a mismatch with.
fn list_of(items: [Item]) -> Message {
  var node = Node.restore(roomy, items, 0s, 0)
  _ = node.hear(:routine(Routine { salt: 0, hash: 1 }), 0s, 0)
  node.poll(node.next_poll(), 0) else panic("it has a suspicion")
}

fn Noise.messages(self, held: [Item], round: u32) -> List<Message> {
  match self {
    :request(which, at) => {
      ranges: List<Range> = [Range { start: 0, end: (u16(at) % 10 + 1) * 79 }]
      [:request(Request { label: labels[which], ranges })]
    }
    :piece(which, at) => [piece_of(values[which], labels[which], at % 10)]
    :all_pieces(which) => List.filled_by(10, at => piece_of(values[which], labels[which], at))
    :notice(which) => [:notice(labels[which])]
    :changing_notices => List.filled_by(4, at => Message.notice(Label {
      ..labels[0],
      key: u32(20 + at),
      version: round,
    }))
    :other_notices =>
      List.filled_by(4, at => Message.notice(Label { ..labels[0], key: u32(9 + at) }))
    :later_notice(which) => [:notice(Label { ..labels[which], version: 2 })]
    :empty_list => [list_of([])]
    :own_list => [list_of(held)]
  }
}

// One of two nodes holds the values. Each hears its noises again after every period.
fn expect_to_cross(at_holder: [Noise], at_neighbor: [Noise], period: Duration, seed: u64) {
  var network = Network.new(roomy, :room, [values, []], seed), round: u32 = 0
  network.check_now(0)
  while not all_hold_at_least(network, values) {
    round += 1
    for at, noises in [at_holder, at_neighbor] {
      for message in noises.flat_map(noise => noise.messages(network.nodes[at].items(), round)) {
        _ = network.nodes[at].hear(message, network.now, network.rng.next())
      }
    }

    network.run_for(period)
    expect network.now < 30m
  }
}

test "large values cross a two-way link, whatever its ends keep overhearing" (
  at_holder: Noises,
  at_neighbor: Noises,
  pace: Few,
  seed: u16,
) {
  set_time_limit(120s)
  expect_to_cross(at_holder, at_neighbor, [250ms, 1s, 5s][pace], seed)
}

// The test above found each of these, and seldom draws the later ones.
test "they cross while notices of unreachable values keep the neighbor's inbox full" {
  set_time_limit(120s)
  cases: List<(List<Noise>, List<Noise>)> = [
    ([], [:other_notices, :request(0, 0)]),
    ([], [:other_notices, :later_notice(0)]),
    ([:request(0, 0)], [:changing_notices, :later_notice(0)]),
    ([:all_pieces(0)], [:other_notices, :request(0, 7)]),
    ([:all_pieces(0), :empty_list], [:other_notices, :other_notices, :request(0, 8)]),
  ]

  (at_holder, at_neighbor) = each(cases)
  expect_to_cross(at_holder, at_neighbor, 250ms, u64(each(0..10)))
}

type Links = List<(u8, u8)> where it.size <= 24
type Parents = List<u8> where 2 <= it.size <= 8
type Publishers = List<u8> where 1 <= it.size <= 6

// Each node after the first has a two-way link to an earlier one.
test "large values reach every node that has a two-way path, whatever one-way links there are" (
  parents: Parents,
  one_way: Links,
  publishers: Publishers,
  seed: u16,
) {
  set_time_limit(120s)
  count = parents.size + 1
  var hearers = List.filled(count, List<Int>())
  for at, parent in parents {
    hearers[at + 1].push(parent % (at + 1))
    hearers[parent % (at + 1)].push(at + 1)
  }

  for (from, to) in one_way {
    if from % count != to % count { hearers[from % count].push(to % count) }
  }

  var network = quiet_network(:heard_by(hearers), count, numbered_items(50), seed)
  for key, at in publishers {
    network.publish(at % count, u32(key * 9), random_value(1000, seed: key))
  }

  expect network.run_until_agreed(30m) is not none
  expect is_quiet_after(edit network, 2h)
}
