// How a node finds the items that differ.
// spread.tests explains strings such as "rrrrrs".

import ../../spread {
  Config, Item, Message, Node, Part, Span, Summary, expect_to_close, first_keys, limits, list_of,
  next_keys, next_kinds, next_search, next_turn, node_that_wants, overhear, overhear_all,
  publish_full_messages, quiet_node, replica_of, routine_of,
}
import ../helpers { item, many_items }

// Narrowing down a difference.

// Has two nodes take turns, the first one first, and returns what they say until one sends items.
fn dialogue(first: Node, second: Node) -> List<Message> {
  var speaker = copy first, listener = copy second, said = List<Message>()
  while said.last() is not some(:items(_)) and said.size < 20 {
    message = next_turn(edit speaker) else panic("nobody has agreed with it")
    _ = overhear(edit listener, message)
    said.push(message)
    swap(edit speaker, edit listener)
  }

  said
}

test "one difference in 1,000 items is narrowed down by summaries, then a list, then the item" {
  stale = quiet_node(many_items(1000))
  fresh = quiet_node(many_items(1000) + [item(7770, 2, "b")])
  said = dialogue(fresh, stale)

  // A summary has 11 parts, so the suspects go from 1,000 to 91 to 8.
  expect said is [:routine(_), :summary(_), :summary(_), :versions(_), _]
  expect said.last() == :items([item(7770, 2, "b")])
}

test "a few items are listed without any summary in between" {
  stale = quiet_node(many_items(8))
  fresh = quiet_node(many_items(8) + [item(30, 2, "b")])
  expect dialogue(fresh, stale) is [:routine(_), :versions(_), :items(_)]
}

test "a node asks for a key that it has never heard of, by a list that leaves it out" {
  news = item(each(5, 15, 0xffff_ffff), 1, "b")
  said = dialogue(quiet_node(many_items(3)), quiet_node(many_items(3) + [news]))
  expect said is [:routine(_), :versions(_), :versions(_), _]
  expect said.last() == :items([news])
}

test "an empty node is sent everything" {
  expect dialogue(quiet_node(many_items(3)), quiet_node([])).last() == :items(many_items(3))
}

test "each message that has hashes in it gets a new salt, from the entropy" {
  kind = each("routine", "summary", "versions")
  var node = quiet_node(many_items(if kind == "summary" { 200 } else { 5 })), salts = Set<u16>()
  for entropy in 0..100 {
    if kind != "routine" { _ = overhear(edit node, routine_of([])) }
    (sent, salt) = match next_turn(edit node, u64(entropy)) {
      some(:routine(routine)) => ("routine", routine.salt)
      some(:summary(summary)) => ("summary", summary.salt)
      some(:versions(list)) => ("versions", list.salt)
      else => panic("nobody has agreed with it, or asked for an item")
    }

    expect sent == kind
    _ = salts.add(salt)
  }

  // A few could repeat by chance. They differ in both their bytes.
  expect salts.size >= 98
  expect Set.of(salts.map(salt => salt >> 8)).size >= 64
  expect Set.of(salts.map(salt => salt & 0xff)).size >= 64
}

test "a difference whose hashes collide with one salt is repaired with another" {
  // These were found by a search.
  winner = item(1, 1, "66931")
  loser = item(1, 1, "51326")
  ours = quiet_node([winner])
  theirs = quiet_node([loser])
  expect replica_of(ours).routine_summary(0) == replica_of(theirs).routine_summary(0)
  expect replica_of(ours).store.tag(0, 0) == replica_of(theirs).store.tag(0, 0)

  expect dialogue(ours, theirs) is [:routine(_), :versions(_), _]
  expect dialogue(ours, theirs).last() == :items([winner])
}

// Asking for items by a list.

test "a node that's behind a list asks for just what it needs, and doesn't send its stale item" {
  var node = quiet_node(many_items(8))
  _ = overhear(edit node, list_of(many_items(8) + [item(30, 2, "b")]))
  expect next_search(edit node) == (21, 30)
}

test "a node that's ahead of a list sends the item, and has nothing more to ask" {
  var node = quiet_node(many_items(8) + [item(30, 2, "b")])
  _ = overhear(edit node, list_of(many_items(8)))
  expect next_keys(edit node) == [30]
  expect node.is_settled()
}

test "a request that nobody answers is followed by broader ones, and then by routine summaries" {
  var node = node_that_wants([item(500, 2, "b")])

  // These cover 1, 11 and 121 items, since a summary has 11 parts.
  for last in [500, 600, 1700] { expect next_search(edit node) == (491, u32(last)) }
  expect next_turn(edit node) is some(:routine(_))
}

test "items that are close together are asked for in one list" {
  var node = node_that_wants([item(500, 2, "b"), item(570, 2, "b"), item(580, 2, "b")])
  expect next_search(edit node) == (491, 570)
  expect next_search(edit node) == (571, 580)
}

test "an item that has arrived isn't asked for, and the others still are" {
  var node = node_that_wants([item(500, 2, "b"), item(7000, 2, "b")])
  _ = overhear(edit node, :items([item(500, 2, "b")]))
  expect next_keys(edit node) == [500]
  expect next_search(edit node) == (6991, 7000)
}

test "a new key, on either side of a suspect, doesn't move the suspicion" {
  var node = node_that_wants([item(7000, 2, "b")])
  key: u32 = each(505, 7005)
  _ = overhear(edit node, :items([item(key, 1, "b")]))
  expect next_keys(edit node) == [key]
  expect next_search(edit node) == (6991, 7000)
}

// Leaving a search to a neighbor, and the closing search.

test "a node doesn't repeat a search that a neighbor has just made" {
  var first = quiet_node(many_items(each(5, 200)))
  _ = overhear(edit first, routine_of([]))
  var second = copy first
  _ = overhear(edit second, next_turn(edit first) else panic("it has a suspicion"))
  expect_to_close(edit second)
}

test "nor does it repeat the later steps of that search" {
  var first = quiet_node(many_items(2000))
  var fresh = quiet_node(many_items(2000) + [item(70, 2, "b")])
  _ = overhear(edit fresh, routine_of(many_items(2000)))
  _ = overhear(edit first, next_turn(edit fresh) else panic("it has a suspicion"))
  var second = copy first
  _ = overhear(edit second, next_turn(edit first) else panic("it has a suspicion"))
  expect_to_close(edit second)
}

test "a node puts off its closing search for as long as a neighbor is making the search" {
  var first = quiet_node(many_items(200))
  _ = overhear(edit first, routine_of([]))
  var second = copy first
  search = next_turn(edit first) else panic("it has a suspicion")
  for _ in 0..2 {
    _ = overhear_all(edit second, [routine_of([]), search])
    expect next_kinds(edit second, 5) == "rrrrr"
  }

  expect next_kinds(edit second, 2) == "sr"
}

test "news under one key doesn't end the search for an unknown key just below it" {
  var node = node_that_wants([item(495, 1, "b")])
  news = item(each(497, 500), 2, "b")
  _ = overhear(edit node, :items([news]))
  expect next_keys(edit node) == [news.key]
  _ = next_kinds(edit node, 4)
  expect not node.is_settled() and next_search(edit node) == (0, 0xffff_ffff)
}

test "a routine summary from a neighbor that agrees doesn't call off a search, or a request" {
  var suspicious = quiet_node(many_items(1000)), wanting = node_that_wants([item(500, 2, "b")])
  _ = overhear(edit suspicious, routine_of([]))
  agreement = routine_of(many_items(1000))
  for _ in 0..each(1, 2) {
    _ = overhear(edit suspicious, agreement)
    _ = overhear(edit wanting, agreement)
  }

  expect next_search(edit suspicious) == (0, 0xffff_ffff)
  expect next_search(edit wanting) == (491, 500)
}

// Leads.

// Returns a node that has been shown a mismatch at key 7,000, and has left that search to a
// neighbor.
fn node_with_lead() -> Node {
  var node = node_that_wants([item(7000, 2, "b")])
  _ = overhear(edit node, list_of([item(7000, 1, "a")], Span { first: 6991, last: 7000 }))
  node
}

test "a busy node searches for its oldest lead, unless it has been settled for eight turns since" {
  var node = node_with_lead()
  calm = each(7, 8)
  expect next_kinds(edit node, 6 + calm) == "rrrrrs" + "r".repeat(calm)
  publish_full_messages(edit node, first_keys(8))
  expect next_kinds(edit node, 7) == "iiiiiii"
  expect next_search(edit node) == if calm == 7 { (6991, 7000) } else { (0, 0xffff_ffff) }
}

test "a node that always has a likelier search, or always waits, follows a lead every 32 turns" {
  span = Span { first: 1, last: 10 }
  ahead = list_of([item(10, 2, "b")], span)
  (heard, kind) = each(([ahead, ahead], "s"), ([ahead, list_of([item(10, 1, "a")], span)], "r"))
  var node = node_with_lead()
  for _ in 0..31 {
    _ = overhear_all(edit node, heard)
    expect next_kinds(edit node, 1) == kind
  }

  _ = overhear_all(edit node, heard)
  expect next_search(edit node) == (6991, 7000)
}

// Cost.

// Work in proportion to both the message and the items held would take more steps than a test is
// allowed. New keys are left out, since each of those does move the items after it.
test "a node that holds and owes many items keeps up with full messages of every kind" {
  items = many_items(200_000)
  var node = Node.restore(Config { ..limits, max_message_size: 65_535 }, items, 0s, 0)
  _ = overhear(edit node, list_of([]))
  kind = each("summary", "versions", "items")
  version: u32 = if kind == "summary" { 0 } else { each(0, 1, 2) }
  for ours in items.chunks(5957) {
    theirs = ours.map(each => Item { ..each, version })
    span = Span { first: ours[0].key, last: ours[ours.size - 1].key }
    _ = overhear(edit node, match kind {
      "summary" => :summary(Summary {
        salt: 0,
        parts: ours.map(each => Part {
          span: Span { first: each.key, last: each.key + 9 },
          hash: 0,
        }),
      })
      "versions" => list_of(theirs, span)
      else => :items(theirs)
    })
  }

  expect replica_of(node).owed.is_empty() == (kind == "items" and version == 1)
  expect not node.is_settled()
}
