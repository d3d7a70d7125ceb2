// The tests of a Node's timing, after the helpers that they share with tests/node/. Those are here
// because only this file can see inside a Node.
//
// Many tests spell out what a node says with one letter for each turn:
//
//     r  a routine summary      i  items
//     -  nothing                n  a notice
//     s  a search               ?  a request
//     c  a check                p  a piece
//
// So "rrrrrs" is five routine summaries and then a search.

import ./store { all_keys }
import ./tests/helpers { item, many_items, random_value }

pub const limits = Config { shortest_interval: 1s, longest_interval: 8s, redundancy: 2 }

// With this Config, a value of 90 bytes or more is large, and a full piece has 79.
pub const roomy_limits = Config { ..limits, max_value_size: 4096 }

// With only four keys and versions to draw from, steps often concern the same item.
pub type Choice = u8 where it < 4

pub fn large(key: u32, version: u32, size: Size = 1000, seed: Int = 0) -> Item {
  item(key, version, random_value(size, seed))
}

pub fn first_keys(count: Size) -> List<u32> { List.filled_by(count, key => u32(key)) }

// Looking inside a node.

pub fn interval_start(node: Node) -> Duration { node.timer.start }

pub fn has_had_turn(node: Node) -> Bool { node.timer.turn is none }

pub fn replica_of(node: Node) -> read Replica { node.replica }

// Driving a node.

// Returns a node that's at the start of its longest interval, with nothing to follow up.
pub fn quiet_node(items: [Item], config: Config = limits) -> Node fails TooLarge {
  var node = Node.restore(config, items, 0s, 0)
  while node.interval() < config.longest_interval { _ = node.poll(node.next_poll(), 0) }
  node
}

// Hears a message at the start of the current interval.
pub fn overhear(edit node: Node, message: Message) -> List<Item> fails TooLarge {
  node.hear(message, interval_start(node), 3)
}

// Returns all the news that the messages bring.
pub fn overhear_all(edit node: Node, heard: [Message]) -> List<Item> fails TooLarge {
  heard.flat_map(message => overhear(edit node, message))
}

// Publishes a value that fills a message under each of these keys.
pub fn publish_full_messages(edit node: Node, keys: [u32]) fails OutOfVersions | TooLarge {
  for key in keys {
    _ = node.publish(key, "x".repeat(89), interval_start(node), 0)
  }
}

// Polls up to the node's next turn, and returns what it said there.
pub fn next_turn(edit node: Node, entropy: u64 = 2) -> Message? {
  if has_had_turn(node) { expect node.poll(node.next_poll(), 1) is none }
  node.poll(node.next_poll(), entropy)
}

// Returns a letter for what the node says at each of its next turns. See the top of this file.
pub fn next_kinds(edit node: Node, turns: Size) -> Text {
  var kinds = ""
  for _ in 0..turns {
    kinds.add(match next_turn(edit node) {
      some(:items(_)) => "i"
      some(:notice(_)) => "n"
      some(:request(_)) => "?"
      some(:piece(_)) => "p"
      some(:summary(summary)) if summary.parts.size == 1 => "c"
      some(:summary(_)) | some(:versions(_)) => "s"
      some(:routine(_)) => "r"
      none => "-"
    })
  }

  kinds
}

pub fn next_keys(edit node: Node) -> List<u32> {
  some(:items(items)) = next_turn(edit node) else panic("it didn't send items")
  items.map(each => each.key)
}

// Returns the first and last keys that the node's next message asks about.
pub fn next_search(edit node: Node) -> (u32, u32) {
  match next_turn(edit node) {
    some(:versions(list)) => (list.span.first, list.span.last)
    some(:summary(summary)) => {
      (summary.parts[0].span.first, summary.parts[summary.parts.size - 1].span.last)
    }
    else => panic("it didn't search")
  }
}

// Expects that the node has nothing left but its closing search, and is settled after that.
pub fn expect_to_close(edit node: Node) {
  expect next_kinds(edit node, 5) == "rrrrr" and not node.is_settled()
  expect next_search(edit node) == (0, 0xffff_ffff) and node.is_settled()
}

// Messages for a node to hear.

pub fn routine_of(items: [Item]) -> Message fails TooLarge {
  var node = quiet_node(items)
  next_turn(edit node) else panic("a lone node always speaks")
}

// Returns the list that a node with these items would send for a span.
pub fn list_of(items: [Item], span: Span = all_keys) -> Message fails TooLarge {
  held = quiet_node(items, roomy_limits).replica.store
  (start, end) = held.positions(span)
  entries = List.filled_by(end - start, at => Entry {
    key: held.items[start + at].key,
    version: held.items[start + at].version,
    tag: held.tag(start + at, 9),
  })

  :versions(VersionList { salt: 9, span, entries })
}

pub fn label_of(held: Item) -> Label {
  var holder = Store.new()
  _ = holder.merge(held)
  holder.label(0)
}

pub fn pieces_of(whole: Item) -> List<Message> {
  label = label_of(whole)
  List.filled_by(whole.value.size.ceil_div(79), at => {
    Message.piece(Piece {
      label,
      start: u16(at * 79),
      bytes: whole.value[at * 79..].first_items(79),
    })
  })
}

pub fn request_for(whole: Item, wanted: [(u16, u16)]) -> Message {
  :request(Request {
    label: label_of(whole),
    ranges: wanted.map(((start, end)) => Range { start, end }),
  })
}

// Nodes that have something to follow up.

// Publishes a value of each size, under the keys 9, 8, 7 and so on, which is against their order.
pub fn node_with_queue(sizes: [Int]) -> Node fails OutOfVersions | TooLarge {
  var node = quiet_node([])
  for at, size in sizes {
    _ = node.publish(u32(9 - at), "x".repeat(size), interval_start(node), 0)
  }

  node
}

// Returns a node with many_items(1000), which has heard that a neighbor has these as well.
pub fn node_that_wants(news: [Item]) -> Node fails TooLarge {
  var node = quiet_node(many_items(1000))
  for each in news {
    _ = overhear(edit node, list_of([each], Span { first: each.key, last: each.key }))
  }

  node
}

// A model of what a node holds.

// Keeps the newest of each item, as plainly as it can, and returns those that were news.
pub fn model_hear(edit model: Map<u32, Item>, items: [Item]) -> List<Item> {
  var news = List<Item>()
  for each in items {
    if model.get(each.key) is some(held)
        and (each.version, each.value) <= (held.version, held.value) {
      continue
    }

    model[each.key] = each
    news.push(each)
  }

  news
}

// Intervals and routine summaries.

test "a lone node sends one routine summary in each of its lengthening intervals" {
  var node = Node.new(limits, 0s, 0)
  for interval in [1s, 2s, 4s, 8s, 8s] {
    expect next_turn(edit node) is some(:routine(_))
    expect node.interval() == interval
  }
}

test "a routine summary is skipped exactly when enough matching ones were heard" {
  redundancy = each(1..4)
  heard = each(0..5)
  items = [item(1, 1, "a")]
  var node = quiet_node(items, Config { ..limits, redundancy })
  for _ in 0..heard { _ = overhear(edit node, routine_of(items)) }
  expect (next_turn(edit node) is none) == (heard >= redundancy)
  expect node.interval() == 8s

  // They don't count in the next interval.
  expect next_turn(edit node) is some(:routine(_))
}

test "a summary counts for the interval that it's heard in, even if the poll is late" {
  var node = quiet_node([], Config { ..limits, redundancy: 1 })
  _ = next_turn(edit node)
  _ = node.hear(routine_of([]), node.next_poll() + 1ms, 0)
  expect next_turn(edit node) is none
}

test "summaries of what a node used to hold don't make it skip its new one" {
  stale = [item(1, 1, "a")]
  news = item(1, 2, "b")
  var node = Node.restore(limits, stale, 0s, 0)
  for _ in 0..2 { _ = overhear(edit node, routine_of(stale)) }
  match each("hear", "offer", "publish") {
    "hear" => _ = overhear(edit node, :items([news]))
    "offer" => _ = node.offer(news, 0s, 0)
    else => _ = node.publish(1, "b", 0s, 0)
  }

  expect node.timer.matches == 0

  // This interval's turn goes to the news, and the next one's to a routine summary.
  expect next_turn(edit node) == :items([news])
  expect node.poll(node.next_poll(), 0) is none
  heard = each(0..3)
  for _ in 0..heard { _ = overhear(edit node, routine_of([news])) }
  expect (next_turn(edit node) is none) == (heard >= 2)
}

test "matching items don't count as summaries" {
  var node = quiet_node([item(1, 1, "a")])
  for _ in 0..5 { _ = overhear(edit node, :items([item(1, 1, "a")])) }
  expect node.interval() == 8s and next_turn(edit node) is some(:routine(_))
}

test "a mismatch of any kind returns the interval to the shortest" {
  var node = quiet_node([item(1, 2, "m")])
  message: Message = each(
    routine_of([item(1, 3, "m")]),
    :versions(VersionList { salt: 0, span: all_keys, entries: [] }),
    :items([item(1, 1, "m")]),
    :items([item(1, 3, "m")]),
    :items([item(1, 2, "a")]),
    :items([item(2, 1, "m")]),
  )

  now = interval_start(node) + 3s
  _ = node.hear(message, now, 0)
  expect node.interval() == 1s and now + 500ms <= node.next_poll() < now + 1s
}

// The calls that can begin an interval.
type Cause = start | restore | poll | hear_match | hear_mismatch | offer | publish | check_now

// Returns a node in which the cause has just begun an interval, at the given time.
fn after(cause: Cause, before: Node, now: Duration, entropy: u64) -> Node {
  var node = copy before
  match cause {
    :start => node = Node.new(node.timer.config, now, entropy)
    :restore => node = Node.restore(node.timer.config, [item(1, 1, "a")], now, entropy)
    :poll => _ = node.poll(now, entropy)
    :hear_match => _ = node.hear(routine_of([]), now, entropy)
    :hear_mismatch => _ = node.hear(routine_of([item(1, 1, "a")]), now, entropy)
    :offer => _ = node.offer(item(1, 1, "a"), now, entropy)
    :publish => _ = node.publish(1, "a", now, entropy)
    :check_now => node.check_now(now, entropy)
  }

  node
}

test "neighbors that begin an interval together spread their turns over its second half" {
  cause = each(Cause.all)

  // With no longer interval to cut short, news begins one only because the last has run out.
  var before = quiet_node([], Config { ..limits, longest_interval: each(1s, 8s) })
  _ = next_turn(edit before)
  now = before.next_poll()

  // Even entropy that's only a counter has to do.
  var turns = Set<Int>(), tenths = List.filled(10, 0)
  for entropy in 0..200 {
    node = after(cause, before, now, u64(entropy))
    turn = node.next_poll() - now
    _ = turns.add(turn.micros())
    tenths[turn * 10 / node.interval()] += 1
  }

  expect turns.size >= 198
  expect tenths[..5].sum() == 0 and tenths[5..].all(count => count >= 20)
}

test "a mismatch or news is followed up within the shortest interval, even if the clock went back" {
  var before = Node.new(limits, 1000h, 0)

  // These leave it before its turn, after its turn, and in a longer interval.
  for _ in 0..each(0, 1, 2) { _ = before.poll(before.next_poll(), 0) }
  var node = after(each(Cause.hear_mismatch, :offer, :publish), before, 5s, 0)
  expect 5.5s <= node.next_poll() < 6s
  expect node.poll(node.next_poll(), 0) is not none
}
