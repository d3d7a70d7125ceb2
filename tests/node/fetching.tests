// How a node gets the large values that it lacks.
// spread.tests explains strings such as "rrrrrs".

import ../../spread {
  Choice, Config, Item, Message, Node, Piece, interval_start, label_of, large, model_hear,
  next_kinds, next_turn, overhear, overhear_all, pieces_of, quiet_node, replica_of, request_for,
  roomy_limits, routine_of,
}
import ../helpers { item }

test "which notices, pieces and requests are mismatches" {
  held = large(7, 2)
  named = each(held, large(7, 1), large(7, 3), large(8, 2), large(7, 2, 999), large(7, 2, seed: 1))
  (message, differs) = each(
    (Message.notice(label_of(named)), named != held),
    (pieces_of(named)[0], named != held),
    (request_for(named, [(0, 79)]), named == held or named.version == 1),
  )

  var node = quiet_node([held], roomy_limits)
  expect overhear(edit node, message) == []
  expect node.interval() == if differs { 1s } else { 8s }
  expect node.is_settled() == not differs
}

// Joining pieces.

test "a node holds what it had until the last piece is in, and that one returns the news" {
  before = item(7, 1, "old")
  news = large(7, 2, each(90, 158, 1000, 4096))
  pieces = pieces_of(news)
  var node = quiet_node([before], roomy_limits)
  for piece in pieces[1..] {
    expect overhear(edit node, piece) == [] and node.items() == [before]
  }

  expect overhear(edit node, pieces[0]) == [news] and node.items() == [news]
  expect overhear_all(edit node, pieces) == []
  expect next_turn(edit node) == :notice(label_of(news))
}

test "pieces may come in reverse order, and each twice" {
  news = each(item(7, 2, "a".repeat(1000)), large(7, 2))
  var node = quiet_node([], roomy_limits)
  expect overhear_all(edit node, pieces_of(news).reversed().flat_map(piece => [piece, piece]))
    == [news]
}

test "a value with a damaged piece isn't held, and can still arrive" {
  news = large(7, 2)
  damaged = Message.piece(Piece { label: label_of(news), start: 0, bytes: List.filled(79, 0) })
  var node = quiet_node([], roomy_limits)
  expect overhear_all(edit node, [damaged] + pieces_of(news)[1..]) == [] and node.items() == []
  expect overhear_all(edit node, pieces_of(news)) == [news]
}

test "a node drops its pieces once it holds that value or a later version, and not before" {
  var node = quiet_node([], roomy_limits)
  _ = overhear_all(edit node, pieces_of(large(7, 2))[..5])
  (offered, left) =
    each((large(7, 2), 0), (item(7, 3, "x"), 0), (item(7, 2, ""), 1), (item(8, 3, "x"), 1))
  _ = node.offer(offered, interval_start(node), 0)
  expect replica_of(node).inbox.values.size == left
}

// Three of the values share a key and a version, and two of those a size.
test "however pieces are mixed, each value is news just when all of its own are in" (
  heard: List<(Choice, Choice)>,
) {
  values = [large(7, 2, 150, 1), large(7, 2, 150, 2), large(7, 2, 200, 3), large(7, 3, 300, 4)]
  var node = quiet_node([], roomy_limits)
  var model = Map<u32, Item>()
  var seen = List.filled(4, Set<Int>())
  for (which, drawn) in heard {
    pieces = pieces_of(values[which])
    at = drawn % pieces.size
    _ = seen[which].add(at)
    arrived: List<Item> = if seen[which].size == pieces.size { [values[which]] } else { [] }
    expect overhear(edit node, pieces[at]) == model_hear(edit model, arrived)
    expect node.items() == model.values()
  }
}

// Ties.

test "a value that loses a tie is answered with the one that wins, and isn't fetched again" {
  winner = item(7, 2, "b".repeat(each(1, 1000)))
  loser = item(7, 2, "a".repeat(1000))
  answer: Message = if winner.value.size == 1 {
    :items([winner])
  } else {
    :notice(label_of(winner))
  }

  var node = quiet_node([winner], roomy_limits)
  expect overhear_all(edit node, pieces_of(loser)) == []
  expect next_turn(edit node) == answer
  _ = overhear(edit node, each(:notice(label_of(loser)), pieces_of(loser)[0]))
  expect next_turn(edit node) == answer and node.is_settled()
}

test "a node remembers the last four values that lost a tie under one key" {
  winner = item(7, 2, "z")
  losers = ["a", "b", "c", "d", "e"].map(letter => item(7, 2, letter.repeat(90)))
  var node = quiet_node([winner], Config { max_value_size: 4096 })
  for loser in losers {
    expect overhear_all(edit node, pieces_of(loser)) == []
    expect next_turn(edit node) == :items([winner])
  }

  at = each(0..5)
  _ = overhear(edit node, :notice(label_of(losers[at])))
  expected: Message = if at == 0 { request_for(losers[0], [(0, 90)]) } else { :items([winner]) }
  expect next_turn(edit node) == expected
}

// When a node asks.

test "a node asks for just the pieces that it lacks, once they stop coming" {
  news = large(7, 2)
  var node = quiet_node([], roomy_limits)
  _ = overhear(edit node, :notice(label_of(news)))
  expect next_turn(edit node) == request_for(news, [(0, 1000)])
  for at in [0, 1, 3, 12] {
    _ = overhear(edit node, pieces_of(news)[at])
    expect next_kinds(edit node, 2) == "rr"
  }

  expect next_turn(edit node) == request_for(news, [(158, 237), (316, 948)])
}

test "a request has as many of the gaps as fit in a message" {
  (max_message_size, count) = each((31, 3), (100, 20), (200, 26))
  var node = quiet_node([], Config { ..roomy_limits, max_message_size })
  for pair in pieces_of(large(7, 2, 4096)).chunks(2) { _ = overhear(edit node, pair[0]) }
  expect next_kinds(edit node, 2) == "rr"
  expect next_turn(edit node) is some(:request(request)) and request.ranges.size == count
}

test "a node that's waiting for pieces skips its summary by the usual rule" {
  var node = quiet_node([], roomy_limits)
  _ = overhear(edit node, pieces_of(large(7, 2))[0])
  heard = each(0..4)
  for _ in 0..heard { _ = overhear(edit node, routine_of([])) }
  expect next_kinds(edit node, 1) == if heard >= 2 { "-" } else { "r" }
  expect not node.is_settled()
}

test "a node doesn't ask for what a neighbor has just asked for" {
  news = large(7, 2)
  var node = quiet_node([], roomy_limits)
  _ = overhear(edit node, pieces_of(news)[0])
  expect next_kinds(edit node, 2) == "rr"
  (end, kinds) = each((79, "?rr"), (158, "rr?"), (1000, "rr?"))
  for _ in 0..each(1, 10) { _ = overhear(edit node, request_for(news, [(0, u16(end))])) }
  expect next_kinds(edit node, 3) == kinds
}

test "a node gives up after six requests, and asks again only when it hears a holder" {
  news = large(7, 2)
  var node = quiet_node([], roomy_limits)
  _ = overhear(edit node, pieces_of(news)[0])
  expect next_kinds(edit node, 25) == "rr" + "?rr".repeat(6) + "rrrrr"
  _ = overhear(edit node, request_for(news, [(0, 1000)]))
  expect node.is_settled() and node.interval() == 8s

  (holder, wait) = each((Message.notice(label_of(news)), 0), (pieces_of(news)[0], 2))
  _ = overhear(edit node, holder)
  _ = next_kinds(edit node, wait)
  expect next_turn(edit node) == request_for(news, [(79, 1000)])
}

test "a node that has left its requests to a neighbor searches before it settles" {
  news = large(7, 2)
  var node = quiet_node([], roomy_limits), kinds = ""
  _ = overhear(edit node, :notice(label_of(news)))
  for _ in 0..6 {
    _ = overhear(edit node, request_for(news, [(0, 1000)]))
    kinds.add(next_kinds(edit node, 1))
  }

  expect kinds + next_kinds(edit node, 6) == "r".repeat(10) + "sr"
}

test "a node asks for itself after 24 turns of pieces that it has, or of a neighbor's requests" {
  news = large(7, 2)
  var node = quiet_node([], roomy_limits), kinds = ""
  heard: List<Message> =
    each([pieces_of(news)[0]], [:notice(label_of(news)), request_for(news, [(0, 1000)])])
  _ = overhear(edit node, pieces_of(news)[0])
  for _ in 0..26 {
    _ = overhear_all(edit node, heard)
    kinds.add(next_kinds(edit node, 1))
  }

  expect kinds == "r".repeat(25) + "?"
}

test "a node doesn't give up the bytes that it has without a last request of its own" {
  news = large(7, 2)
  var node = quiet_node([], roomy_limits), kinds = ""
  _ = overhear(edit node, pieces_of(news)[0])
  for _ in 0..12 {
    _ = overhear(edit node, request_for(news, [(0, 1000)]))
    kinds.add(next_kinds(edit node, 1))
  }

  expect kinds == "rrrrrrr?rrrr" and node.is_settled()
}

test "a later version is asked for at once, while an earlier one is coming in or going out" {
  earlier = large(7, 2)
  later = large(7, 3)
  var node = quiet_node([], roomy_limits)
  if each(false, true) {
    node = quiet_node([earlier], roomy_limits)
    _ = overhear(edit node, request_for(earlier, [(0, 1000)]))
  }

  _ = overhear_all(edit node, [:notice(label_of(earlier)), :notice(label_of(later))])
  expect next_turn(edit node) == request_for(later, [(0, 1000)])
  expect overhear_all(edit node, pieces_of(later)) == [later]
  expect next_kinds(edit node, 5) == "nrrrr"
}

test "a node that always has something to ask for still sends pieces, and searches" {
  held = large(7, 2)
  var node = quiet_node([held], roomy_limits), kinds = ""
  _ = overhear(edit node, request_for(held, [(0, 1000)]))
  for version in 0..10 {
    _ = overhear(edit node, :notice(label_of(large(8, u32(version)))))
    kinds.add(next_kinds(edit node, 1))
  }

  expect kinds == "?p?p?p?s?p"
}

test "a new version of one key doesn't take the turn of a request that was due before it" {
  var node = quiet_node([], roomy_limits)
  _ = overhear_all(edit node, [:notice(label_of(large(8, 1))), :notice(label_of(large(7, 50)))])
  expect next_turn(edit node) == request_for(large(8, 1), [(0, 1000)])
}

// Which value makes way.

fn unfinished(node: Node) -> List<(u32, u32)> {
  replica_of(node).inbox.values.map(each => (each.label.key, each.label.version))
}

test "a fifth value is turned away, and searched for once the other four are in" {
  values = List.filled_by(5, key => large(u32(key), 1))
  var node = quiet_node([], roomy_limits)
  _ = overhear_all(edit node, values.map(each => pieces_of(each)[0]))
  expect unfinished(node) == [(0, 1), (1, 1), (2, 1), (3, 1)]
  expect overhear_all(edit node, values[..4].flat_map(each => copy pieces_of(each)[1..]))
    == values[..4]
  expect next_kinds(edit node, 4) == "nnnn" and not node.is_settled()
  expect next_kinds(edit node, 2) == "sr"
}

test "values that were given up make way for new ones, beginning with the emptiest" {
  var node = quiet_node([], roomy_limits)
  for key, count in [3, 1, 4, 2] {
    _ = overhear_all(edit node, pieces_of(large(u32(key), 1))[..count])
  }

  _ = next_kinds(edit node, 40)
  for key in 4..6 {
    _ = overhear(edit node, :notice(label_of(large(u32(key), 1))))
  }

  expect unfinished(node) == [(0, 1), (2, 1), (4, 1), (5, 1)]
}

test "a value that was turned away takes the place of one that has only been asked for" {
  values = List.filled_by(5, key => large(u32(key), 1))
  var node = quiet_node([], roomy_limits)
  _ = overhear_all(edit node, values.map(each => Message.notice(label_of(each))))
  for key in [0, 4] {
    expect next_turn(edit node) == request_for(values[key], [(0, 1000)])
  }

  // The first one's pieces still find room.
  expect overhear_all(edit node, pieces_of(values[0])) == [values[0]]
}

test "an earlier version makes way for a later one, and one key's versions don't keep others out" {
  var node = quiet_node([], roomy_limits)
  for version in 1..=5 {
    _ = overhear(edit node, :notice(label_of(large(7, u32(version)))))
  }

  for key in 1..=3 {
    _ = overhear(edit node, :notice(label_of(large(u32(key), 1))))
  }

  for version in [6, 5] {
    _ = overhear(edit node, :notice(label_of(large(7, u32(version)))))
  }

  expect unfinished(node) == [(1, 1), (2, 1), (3, 1), (7, 6)]
}
