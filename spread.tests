// The tests of a Node's timing, after the helpers that they share with tests/node/. Those are here
// because only this file can see inside a Node.
//
// Many tests spell out what a node says with one letter for each turn:
//
//     r  a routine summary      i  items
//     -  nothing                n  a notice
//     s  a search               ?  a request
//     c  a check                p  a piece
//
// So "rrrrrs" is five routine summaries and then a search.

import ./store { all_keys }
import ./tests/helpers { item, many_items, random_value }

pub const limits = Config { shortest_interval: 1s, longest_interval: 8s, redundancy: 2 }

// With this Config, a value of 90 bytes or more is large, and a full piece has 79.
pub const roomy_limits = Config { ..limits, max_value_size: 4096 }

// With only four keys and versions to draw from, steps often concern the same item.
pub type Choice = u8 where it < 4

pub fn large(key: u32, version: u32, size: Size = 1000, seed: Int = 0) -> Item {
  item(key, version, random_value(size, seed))
}

pub fn first_keys(count: Size) -> List<u32> { List.filled_by(count, key => u32(key)) }

// Looking inside a node.

pub fn interval_start(node: Node) -> Duration { node.timer.start }

pub fn has_had_turn(node: Node) -> Bool { node.timer.turn is none }

pub fn replica_of(node: Node) -> read Replica { node.replica }

// Driving a node.

// Returns a node that's at the start of its longest interval, with nothing to follow up.
pub fn quiet_node(items: [Item], config: Config = limits) -> Node fails TooLarge {
  var node = Node.restore(config, items, 0s, 0)
  while node.interval() < config.longest_interval { _ = node.poll(node.next_poll(), 0) }
  node
}

// Hears a message at the start of the current interval.
pub fn overhear(edit node: Node, message: Message) -> List<Item> fails TooLarge {
  node.hear(message, interval_start(node), 3)
}

// Returns all the news that the messages bring.
pub fn overhear_all(edit node: Node, heard: [Message]) -> List<Item> fails TooLarge {
  heard.flat_map(message => overhear(edit node, message))
}

// Publishes a value that fills a message under each of these keys.
pub fn publish_full_messages(edit node: Node, keys: [u32]) fails OutOfVersions | TooLarge {
  for key in keys {
    _ = node.publish(key, "x".repeat(89), interval_start(node), 0)
  }
}

// Polls up to the node's next turn, and returns what it said there.
pub fn next_turn(edit node: Node, entropy: u64 = 2) -> Message? {
  if has_had_turn(node) { expect node.poll(node.next_poll(), 1) is none }
  node.poll(node.next_poll(), entropy)
}

// Returns a letter for what the node says at each of its next turns. See the top of this file.
pub fn next_kinds(edit node: Node, turns: Size) -> Text {
  var kinds = ""
  for _ in 0..turns {
    kinds.add(match next_turn(edit node) {
      some(:items(_)) => "i"
      some(:notice(_)) => "n"
      some(:request(_)) => "?"
      some(:piece(_)) => "p"
      some(:summary(summary)) if summary.parts.size == 1 => "c"
      some(:summary(_)) | some(:versions(_)) => "s"
      some(:routine(_)) => "r"
      none => "-"
    })
  }

  kinds
}

pub fn next_keys(edit node: Node) -> List<u32> {
  some(:items(items)) = next_turn(edit node) else panic("it didn't send items")
  items.map(each => each.key)
}

// Returns the first and last keys that the node's next message asks about.
pub fn next_search(edit node: Node) -> (u32, u32) {
  match next_turn(edit node) {
    some(:versions(list)) => (list.span.first, list.span.last)
    some(:summary(summary)) => {
      (summary.parts[0].span.first, summary.parts[summary.parts.size - 1].span.last)
    }
    else => panic("it didn't search")
  }
}

// Expects that the node has nothing left but its closing search, and is settled after that.
pub fn expect_to_close(edit node: Node) {
  expect next_kinds(edit node, 5) == "rrrrr" and not node.is_settled()
  expect next_search(edit node) == (0, 0xffff_ffff) and node.is_settled()
}

// Messages for a node to hear.

pub fn routine_of(items: [Item]) -> Message fails TooLarge {
  var node = quiet_node(items)
  next_turn(edit node) else panic("a lone node always speaks")
}

// Returns the list that a node with these items would send for a span.
pub fn list_of(items: [Item], span: Span = all_keys) -> Message fails TooLarge {
  held = quiet_node(items, roomy_limits).replica.store
  (start, end) = held.positions(span)
  entries = List.filled_by(end - start, at => Entry {
    key: held.items[start + at].key,
    version: held.items[start + at].version,
    tag: held.tag(start + at, 9),
  })

  :versions(VersionList { salt: 9, span, entries })
}

pub fn label_of(held: Item) -> Label {
  var holder = Store.new()
  _ = holder.merge(held)
  holder.label(0)
}

pub fn pieces_of(whole: Item) -> List<Message> {
  label = label_of(whole)
  List.filled_by(whole.value.size.ceil_div(79), at => {
    Message.piece(Piece {
      label,
      start: u16(at * 79),
      bytes: whole.value[at * 79..].first_items(79),
    })
  })
}

pub fn request_for(whole: Item, wanted: [(u16, u16)]) -> Message {
  :request(Request {
    label: label_of(whole),
    ranges: wanted.map(((start, end)) => Range { start, end }),
  })
}

// Nodes that have something to follow up.

// Publishes a value of each size, under the keys 9, 8, 7 and so on, which is against their order.
pub fn node_with_queue(sizes: [Int]) -> Node fails OutOfVersions | TooLarge {
  var node = quiet_node([])
  for at, size in sizes {
    _ = node.publish(u32(9 - at), "x".repeat(size), interval_start(node), 0)
  }

  node
}

// Returns a node with many_items(1000), which has heard that a neighbor has these as well.
pub fn node_that_wants(news: [Item]) -> Node fails TooLarge {
  var node = quiet_node(many_items(1000))
  for each in news {
    _ = overhear(edit node, list_of([each], Span { first: each.key, last: each.key }))
  }

  node
}

// A model of what a node holds.

// Keeps the newest of each item, as plainly as it can, and returns those that were news.
pub fn model_hear(edit model: Map<u32, Item>, items: [Item]) -> List<Item> {
  var news = List<Item>()
  for each in items {
    if model.get(each.key) is some(held)
        and (each.version, each.value) <= (held.version, held.value) {
      continue
    }

    model[each.key] = each
    news.push(each)
  }

  news
}

// Intervals and routine summaries.

test "a lone node sends one routine summary in each of its lengthening intervals" {
  var node = Node.new(limits, 0s, 0)
  for interval in [1s, 2s, 4s, 8s, 8s] {
    expect next_turn(edit node) is some(:routine(_))
    expect node.interval() == interval
  }
}

test "a routine summary is skipped exactly when enough matching ones were heard" {
  redundancy = each(1..4)
  heard = each(0..5)
  items = [item(1, 1, "a")]
  var node = quiet_node(items, Config { ..limits, redundancy })
  for _ in 0..heard { _ = overhear(edit node, routine_of(items)) }
  expect (next_turn(edit node) is none) == (heard >= redundancy)
  expect node.interval() == 8s

  // They don't count in the next interval.
  expect next_turn(edit node) is some(:routine(_))
}

test "a summary counts for the interval that it's heard in, even if the poll is late" {
  var node = quiet_node([], Config { ..limits, redundancy: 1 })
  _ = next_turn(edit node)
  _ = node.hear(routine_of([]), node.next_poll() + 1ms, 0)
  expect next_turn(edit node) is none
}

test "summaries of what a node used to hold don't make it skip its new one" {
  stale = [item(1, 1, "a")]
  news = item(1, 2, "b")
  var node = Node.restore(limits, stale, 0s, 0)
  for _ in 0..2 { _ = overhear(edit node, routine_of(stale)) }
  match each("hear", "offer", "publish") {
    "hear" => _ = overhear(edit node, :items([news]))
    "offer" => _ = node.offer(news, 0s, 0)
    else => _ = node.publish(1, "b", 0s, 0)
  }

  expect node.timer.matches == 0

  // This interval's turn goes to the news, and the next one's to a routine summary.
  expect next_turn(edit node) == :items([news])
  expect node.poll(node.next_poll(), 0) is none
  heard = each(0..3)
  for _ in 0..heard { _ = overhear(edit node, routine_of([news])) }
  expect (next_turn(edit node) is none) == (heard >= 2)
}

test "matching items don't count as summaries" {
  var node = quiet_node([item(1, 1, "a")])
  for _ in 0..5 { _ = overhear(edit node, :items([item(1, 1, "a")])) }
  expect node.interval() == 8s and next_turn(edit node) is some(:routine(_))
}

test "a mismatch of any kind returns the interval to the shortest" {
  var node = quiet_node([item(1, 2, "m")])
  message: Message = each(
    routine_of([item(1, 3, "m")]),
    :versions(VersionList { salt: 0, span: all_keys, entries: [] }),
    :items([item(1, 1, "m")]),
    :items([item(1, 3, "m")]),
    :items([item(1, 2, "a")]),
    :items([item(2, 1, "m")]),
  )

  now = interval_start(node) + 3s
  _ = node.hear(message, now, 0)
  expect node.interval() == 1s and now + 500ms <= node.next_poll() < now + 1s
}

// The calls that can begin an interval.
type Cause = start | restore | poll | hear_match | hear_mismatch | offer | publish | check_now

// Returns a node in which the cause has just begun an interval, at the given time.
fn after(cause: Cause, before: Node, now: Duration, entropy: u64) -> Node {
  var node = copy before
  match cause {
    :start => node = Node.new(node.timer.config, now, entropy)
    :restore => node = Node.restore(node.timer.config, [item(1, 1, "a")], now, entropy)
    :poll => _ = node.poll(now, entropy)
    :hear_match => _ = node.hear(routine_of([]), now, entropy)
    :hear_mismatch => _ = node.hear(routine_of([item(1, 1, "a")]), now, entropy)
    :offer => _ = node.offer(item(1, 1, "a"), now, entropy)
    :publish => _ = node.publish(1, "a", now, entropy)
    :check_now => node.check_now(now, entropy)
  }

  node
}

test "neighbors that begin an interval together spread their turns over its second half" {
  cause = each(Cause.all)

  // With no longer interval to cut short, news begins one only because the last has run out.
  var before = quiet_node([], Config { ..limits, longest_interval: each(1s, 8s) })
  _ = next_turn(edit before)
  now = before.next_poll()

  // Even entropy that's only a counter has to do.
  var turns = Set<Int>(), tenths = List.filled(10, 0)
  for entropy in 0..200 {
    node = after(cause, before, now, u64(entropy))
    turn = node.next_poll() - now
    _ = turns.add(turn.micros())
    tenths[turn * 10 / node.interval()] += 1
  }

  expect turns.size >= 198
  expect tenths[..5].sum() == 0 and tenths[5..].all(count => count >= 20)
}

test "a mismatch or news is followed up within the shortest interval, even if the clock went back" {
  var before = Node.new(limits, 1000h, 0)

  // These leave it before its turn, after its turn, and in a longer interval.
  for _ in 0..each(0, 1, 2) { _ = before.poll(before.next_poll(), 0) }
  var node = after(each(Cause.hear_mismatch, :offer, :publish), before, 5s, 0)
  expect 5.5s <= node.next_poll() < 6s
  expect node.poll(node.next_poll(), 0) is not none
}

test "a value that fits in a message goes out as an item, and a larger one as a notice" {
  var node = quiet_node([item(7, 1, "old")], roomy_limits)
  _ = node.publish(7, "x".repeat(89), interval_start(node), 0)
  expect next_turn(edit node)?.encode()
    == concat([[4, 0, 0, 0, 7, 0, 0, 0, 2, 0, 89], "x".repeat(89)])
  _ = node.publish(7, "x".repeat(90), interval_start(node), 0)
  expect next_turn(edit node) == :notice(label_of(item(7, 3, "x".repeat(90))))
  expect next_kinds(edit node, 3) == "rrr"
}

test "a node sends its own notice of news, whatever it overhears" {
  news = large(7, 2)
  var node = quiet_node([], roomy_limits)
  _ = node.offer(news, interval_start(node), 0)
  for _ in 0..3 { _ = overhear(edit node, :notice(label_of(news))) }
  expect not node.is_settled()
  expect next_turn(edit node) == :notice(label_of(news))
  expect node.is_settled()
}

test "a neighbor that's behind is sent a notice, unless another node sends one" {
  held = large(7, 2)
  var node = quiet_node([held], roomy_limits)
  _ = overhear(
    edit node,
    each(list_of([]), :items([item(7, 1, "old")]), :notice(label_of(large(7, 1)))),
  )
  expect node.interval() == 1s
  if each(false, true) {
    _ = overhear(edit node, :notice(label_of(held)))
    expect_to_close(edit node)
  } else {
    expect next_turn(edit node) == :notice(label_of(held)) and node.is_settled()
  }
}

test "a notice of news keeps its place in the queue, and small items share a message around it" {
  var node = quiet_node([], roomy_limits)
  for news in [large(1, 1), item(2, 1, "a"), large(3, 1), item(4, 1, "a")] {
    _ = node.offer(news, interval_start(node), 0)
  }

  expect next_kinds(edit node, 1) == "n"
  expect next_keys(edit node) == [2, 4]
  _ = node.publish(2, "b", interval_start(node), 0)
  expect next_kinds(edit node, 3) == "nir"
}

test "a node sends just the pieces that were asked for, once, unless another node does" {
  held = large(7, 2)
  pieces = pieces_of(held)
  var node = quiet_node([held], roomy_limits)
  _ = overhear(edit node, request_for(held, [(79, 316), (948, 1000)]))
  _ = overhear(edit node, request_for(held, [(237, 395)]))
  _ = overhear(edit node, pieces[2])
  for at in [1, 3, 4, 12] {
    expect not node.is_settled() and next_turn(edit node) == pieces[at]
  }

  expect next_kinds(edit node, 2) == "rs" and node.is_settled()
}

test "pieces count toward the search after seven, and small items and news go before them" {
  held = large(7, 2)
  var node = quiet_node([held, item(9, 1, "a")], roomy_limits)
  _ = overhear(edit node, request_for(held, [(0, 1000)]))
  expect next_kinds(edit node, 10) == "pppppppspp"
  _ = overhear(edit node, :items([item(9, 0, "a")]))
  _ = node.offer(large(8, 1), interval_start(node), 0)
  expect next_kinds(edit node, 8) == "inpppspr"
}

test "large values are served in the order that they were first needed, even after a loss" {
  first = large(9, 1, 100)
  second = large(8, 1, 100)
  third = large(7, 1, 100)
  var node = quiet_node([first, second, third], roomy_limits)
  for held in [first, second] { _ = overhear(edit node, request_for(held, [(0, 100)])) }
  _ = overhear(edit node, list_of([first, second]))
  for piece in pieces_of(first) + pieces_of(second)[..1] { expect next_turn(edit node) == piece }
  _ = overhear(edit node, request_for(first, [(0, 79)]))
  expect next_turn(edit node) == pieces_of(first)[0]
  expect next_turn(edit node) == pieces_of(second)[1]
  expect next_turn(edit node) == :notice(label_of(third))
}

test "pieces carry on from the last one, so those that are always asked for don't hold up the rest" {
  held = large(7, 2, 316)
  var node = quiet_node([held], roomy_limits)
  _ = overhear(edit node, request_for(held, [(0, 316)]))
  for at in [0, 1, 2, 3, 0] {
    expect next_turn(edit node) == pieces_of(held)[at]
    _ = overhear(edit node, request_for(held, [(0, 79)]))
  }
}

test "a value that's always asked for goes to the back once it could have been sent four times" {
  first = large(9, 1, 100)
  second = large(8, 1, 100)
  var node = quiet_node([first, second], roomy_limits), keys = List<u32>()
  for _ in 0..13 {
    for held in [first, second] { _ = overhear(edit node, request_for(held, [(0, 100)])) }
    if next_turn(edit node) is some(:piece(piece)) { keys.push(piece.label.key) }
  }

  expect keys == List.filled(8, u32(9)) + List.filled(4, u32(8))
}

test "a node that's asked again for pieces that it left to a neighbor sends seven itself" {
  held = large(7, 2)
  pieces = pieces_of(held)
  var node = quiet_node([held], roomy_limits)
  _ = overhear_all(edit node, [request_for(held, [(0, 1000)])] + pieces)
  is_forgotten = each(false, true)
  _ = next_kinds(edit node, if is_forgotten { 14 } else { 13 })

  _ = overhear(edit node, request_for(held, [(0, 1000)]))
  for piece in pieces[..if is_forgotten { 0 } else { 7 }] {
    _ = overhear_all(edit node, pieces)
    expect next_turn(edit node) == piece
  }

  _ = overhear_all(edit node, pieces)
  expect_to_close(edit node)
}

test "a value that has been replaced is no longer sent, even if it's asked for again" {
  held = large(7, 2)
  var node = quiet_node([held], roomy_limits)
  _ = overhear(edit node, request_for(held, [(0, 1000)]))
  size = each(1, 500)
  _ = node.publish(7, "x".repeat(size), interval_start(node), 0)
  for _ in 0..2 {
    expect next_kinds(edit node, 2) == if size == 1 { "ir" } else { "nr" }
    _ = overhear(edit node, request_for(held, [(0, 1000)]))
  }
}

test "a request for pieces of a small value is answered with the item" {
  var node = quiet_node([item(7, 1, "old")])
  _ = overhear(edit node, request_for(item(7, 1, "old"), [(0, 1)]))
  expect next_kinds(edit node, 2) == "ir"
}

test "which notices, pieces and requests are mismatches" {
  held = large(7, 2)
  named = each(held, large(7, 1), large(7, 3), large(8, 2), large(7, 2, 999), large(7, 2, seed: 1))
  (message, differs) = each(
    (Message.notice(label_of(named)), named != held),
    (pieces_of(named)[0], named != held),
    (request_for(named, [(0, 79)]), named == held or named.version == 1),
  )

  var node = quiet_node([held], roomy_limits)
  expect overhear(edit node, message) == []
  expect node.interval() == if differs { 1s } else { 8s }
  expect node.is_settled() == not differs
}

test "a node holds what it had until the last piece is in, and that one returns the news" {
  before = item(7, 1, "old")
  news = large(7, 2, each(90, 158, 1000, 4096))
  pieces = pieces_of(news)
  var node = quiet_node([before], roomy_limits)
  for piece in pieces[1..] {
    expect overhear(edit node, piece) == [] and node.items() == [before]
  }

  expect overhear(edit node, pieces[0]) == [news] and node.items() == [news]
  expect overhear_all(edit node, pieces) == []
  expect next_turn(edit node) == :notice(label_of(news))
}

test "pieces may come in reverse order, and each twice" {
  news = each(item(7, 2, "a".repeat(1000)), large(7, 2))
  var node = quiet_node([], roomy_limits)
  expect overhear_all(edit node, pieces_of(news).reversed().flat_map(piece => [piece, piece]))
    == [news]
}

test "a value with a damaged piece isn't held, and can still arrive" {
  news = large(7, 2)
  damaged = Message.piece(Piece { label: label_of(news), start: 0, bytes: List.filled(79, 0) })
  var node = quiet_node([], roomy_limits)
  expect overhear_all(edit node, [damaged] + pieces_of(news)[1..]) == [] and node.items() == []
  expect overhear_all(edit node, pieces_of(news)) == [news]
}

test "a value that loses a tie is answered with the one that wins, and isn't fetched again" {
  winner = item(7, 2, "b".repeat(each(1, 1000)))
  loser = item(7, 2, "a".repeat(1000))
  answer: Message = if winner.value.size == 1 {
    :items([winner])
  } else {
    :notice(label_of(winner))
  }

  var node = quiet_node([winner], roomy_limits)
  expect overhear_all(edit node, pieces_of(loser)) == []
  expect next_turn(edit node) == answer
  _ = overhear(edit node, each(:notice(label_of(loser)), pieces_of(loser)[0]))
  expect next_turn(edit node) == answer and node.is_settled()
}

test "a node remembers the last four values that lost a tie under one key" {
  winner = item(7, 2, "z")
  losers = ["a", "b", "c", "d", "e"].map(letter => item(7, 2, letter.repeat(90)))
  var node = quiet_node([winner], Config { max_value_size: 4096 })
  for loser in losers {
    expect overhear_all(edit node, pieces_of(loser)) == []
    expect next_turn(edit node) == :items([winner])
  }

  at = each(0..5)
  _ = overhear(edit node, :notice(label_of(losers[at])))
  expected: Message = if at == 0 { request_for(losers[0], [(0, 90)]) } else { :items([winner]) }
  expect next_turn(edit node) == expected
}

test "a node drops its pieces once it holds that value or a later version, and not before" {
  var node = quiet_node([], roomy_limits)
  _ = overhear_all(edit node, pieces_of(large(7, 2))[..5])
  (offered, left) =
    each((large(7, 2), 0), (item(7, 3, "x"), 0), (item(7, 2, ""), 1), (item(8, 3, "x"), 1))
  _ = node.offer(offered, interval_start(node), 0)
  expect replica_of(node).inbox.values.size == left
}

// Three of the values share a key and a version, and two of those a size.
test "however pieces are mixed, each value is news just when all of its own are in" (
  heard: List<(Choice, Choice)>,
) {
  values = [large(7, 2, 150, 1), large(7, 2, 150, 2), large(7, 2, 200, 3), large(7, 3, 300, 4)]
  var node = quiet_node([], roomy_limits)
  var model = Map<u32, Item>()
  var seen = List.filled(4, Set<Int>())
  for (which, drawn) in heard {
    pieces = pieces_of(values[which])
    at = drawn % pieces.size
    _ = seen[which].add(at)
    arrived: List<Item> = if seen[which].size == pieces.size { [values[which]] } else { [] }
    expect overhear(edit node, pieces[at]) == model_hear(edit model, arrived)
    expect node.items() == model.values()
  }
}

test "a node asks for just the pieces that it lacks, once they stop coming" {
  news = large(7, 2)
  var node = quiet_node([], roomy_limits)
  _ = overhear(edit node, :notice(label_of(news)))
  expect next_turn(edit node) == request_for(news, [(0, 1000)])
  for at in [0, 1, 3, 12] {
    _ = overhear(edit node, pieces_of(news)[at])
    expect next_kinds(edit node, 2) == "rr"
  }

  expect next_turn(edit node) == request_for(news, [(158, 237), (316, 948)])
}

test "a request has as many of the gaps as fit in a message" {
  (max_message_size, count) = each((31, 3), (100, 20), (200, 26))
  var node = quiet_node([], Config { ..roomy_limits, max_message_size })
  for pair in pieces_of(large(7, 2, 4096)).chunks(2) { _ = overhear(edit node, pair[0]) }
  expect next_kinds(edit node, 2) == "rr"
  expect next_turn(edit node) is some(:request(request)) and request.ranges.size == count
}

test "a node that's waiting for pieces skips its summary by the usual rule" {
  var node = quiet_node([], roomy_limits)
  _ = overhear(edit node, pieces_of(large(7, 2))[0])
  heard = each(0..4)
  for _ in 0..heard { _ = overhear(edit node, routine_of([])) }
  expect next_kinds(edit node, 1) == if heard >= 2 { "-" } else { "r" }
  expect not node.is_settled()
}

test "a node doesn't ask for what a neighbor has just asked for" {
  news = large(7, 2)
  var node = quiet_node([], roomy_limits)
  _ = overhear(edit node, pieces_of(news)[0])
  expect next_kinds(edit node, 2) == "rr"
  (end, kinds) = each((79, "?rr"), (158, "rr?"), (1000, "rr?"))
  for _ in 0..each(1, 10) { _ = overhear(edit node, request_for(news, [(0, u16(end))])) }
  expect next_kinds(edit node, 3) == kinds
}

test "a node gives up after six requests, and asks again only when it hears a holder" {
  news = large(7, 2)
  var node = quiet_node([], roomy_limits)
  _ = overhear(edit node, pieces_of(news)[0])
  expect next_kinds(edit node, 25) == "rr" + "?rr".repeat(6) + "rrrrr"
  _ = overhear(edit node, request_for(news, [(0, 1000)]))
  expect node.is_settled() and node.interval() == 8s

  (holder, wait) = each((Message.notice(label_of(news)), 0), (pieces_of(news)[0], 2))
  _ = overhear(edit node, holder)
  _ = next_kinds(edit node, wait)
  expect next_turn(edit node) == request_for(news, [(79, 1000)])
}

test "a node that has left its requests to a neighbor searches before it settles" {
  news = large(7, 2)
  var node = quiet_node([], roomy_limits), kinds = ""
  _ = overhear(edit node, :notice(label_of(news)))
  for _ in 0..6 {
    _ = overhear(edit node, request_for(news, [(0, 1000)]))
    kinds.add(next_kinds(edit node, 1))
  }

  expect kinds + next_kinds(edit node, 6) == "r".repeat(10) + "sr"
}

test "a node asks for itself after 24 turns of pieces that it has, or of a neighbor's requests" {
  news = large(7, 2)
  var node = quiet_node([], roomy_limits), kinds = ""
  heard: List<Message> =
    each([pieces_of(news)[0]], [:notice(label_of(news)), request_for(news, [(0, 1000)])])
  _ = overhear(edit node, pieces_of(news)[0])
  for _ in 0..26 {
    _ = overhear_all(edit node, heard)
    kinds.add(next_kinds(edit node, 1))
  }

  expect kinds == "r".repeat(25) + "?"
}

test "a node doesn't give up the bytes that it has without a last request of its own" {
  news = large(7, 2)
  var node = quiet_node([], roomy_limits), kinds = ""
  _ = overhear(edit node, pieces_of(news)[0])
  for _ in 0..12 {
    _ = overhear(edit node, request_for(news, [(0, 1000)]))
    kinds.add(next_kinds(edit node, 1))
  }

  expect kinds == "rrrrrrr?rrrr" and node.is_settled()
}

test "a later version is asked for at once, while an earlier one is coming in or going out" {
  earlier = large(7, 2)
  later = large(7, 3)
  var node = quiet_node([], roomy_limits)
  if each(false, true) {
    node = quiet_node([earlier], roomy_limits)
    _ = overhear(edit node, request_for(earlier, [(0, 1000)]))
  }

  _ = overhear_all(edit node, [:notice(label_of(earlier)), :notice(label_of(later))])
  expect next_turn(edit node) == request_for(later, [(0, 1000)])
  expect overhear_all(edit node, pieces_of(later)) == [later]
  expect next_kinds(edit node, 5) == "nrrrr"
}

test "a node that always has something to ask for still sends pieces, and searches" {
  held = large(7, 2)
  var node = quiet_node([held], roomy_limits), kinds = ""
  _ = overhear(edit node, request_for(held, [(0, 1000)]))
  for version in 0..10 {
    _ = overhear(edit node, :notice(label_of(large(8, u32(version)))))
    kinds.add(next_kinds(edit node, 1))
  }

  expect kinds == "?p?p?p?s?p"
}

fn unfinished(node: Node) -> List<(u32, u32)> {
  replica_of(node).inbox.values.map(each => (each.label.key, each.label.version))
}

test "a fifth value is turned away, and searched for once the other four are in" {
  values = List.filled_by(5, key => large(u32(key), 1))
  var node = quiet_node([], roomy_limits)
  _ = overhear_all(edit node, values.map(each => pieces_of(each)[0]))
  expect unfinished(node) == [(0, 1), (1, 1), (2, 1), (3, 1)]
  expect overhear_all(edit node, values[..4].flat_map(each => copy pieces_of(each)[1..]))
    == values[..4]
  expect next_kinds(edit node, 4) == "nnnn" and not node.is_settled()
  expect next_kinds(edit node, 2) == "sr"
}

test "values that were given up make way for new ones, beginning with the emptiest" {
  var node = quiet_node([], roomy_limits)
  for key, count in [3, 1, 4, 2] {
    _ = overhear_all(edit node, pieces_of(large(u32(key), 1))[..count])
  }

  _ = next_kinds(edit node, 40)
  for key in 4..6 {
    _ = overhear(edit node, :notice(label_of(large(u32(key), 1))))
  }

  expect unfinished(node) == [(0, 1), (2, 1), (4, 1), (5, 1)]
}

test "a value that was turned away takes the place of one that has only been asked for" {
  values = List.filled_by(5, key => large(u32(key), 1))
  var node = quiet_node([], roomy_limits)
  _ = overhear_all(edit node, values.map(each => Message.notice(label_of(each))))
  for key in [0, 4] {
    expect next_turn(edit node) == request_for(values[key], [(0, 1000)])
  }

  // The first one's pieces still find room.
  expect overhear_all(edit node, pieces_of(values[0])) == [values[0]]
}

test "an earlier version makes way for a later one, and one key's versions don't keep others out" {
  var node = quiet_node([], roomy_limits)
  for version in 1..=5 {
    _ = overhear(edit node, :notice(label_of(large(7, u32(version)))))
  }

  for key in 1..=3 {
    _ = overhear(edit node, :notice(label_of(large(u32(key), 1))))
  }

  for version in [6, 5] {
    _ = overhear(edit node, :notice(label_of(large(7, u32(version)))))
  }

  expect unfinished(node) == [(1, 1), (2, 1), (3, 1), (7, 6)]
}

test "a new version of one key doesn't take the turn of a request that was due before it" {
  var node = quiet_node([], roomy_limits)
  _ = overhear_all(edit node, [:notice(label_of(large(8, 1))), :notice(label_of(large(7, 50)))])
  expect next_turn(edit node) == request_for(large(8, 1), [(0, 1000)])
}
