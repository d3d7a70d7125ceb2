// Rules about several calls. This file is only here for its proofs, and nothing imports it.

import ./meaning { carries, casts_doubt, searches }
import ./spread { Config, Item, Message, Node, Piece }
import ./store { all_keys, is_newer }

// A message reads back as it was written.
pub proof fn reads_back(message: Message) { claim spread.decode(message.encode()) == message }

// Nodes that hold the same items match, however each came by them. Whatever one says, the other
// accepts, and is neither changed nor woken by.
pub fn equals_match(
  edit speaker: Node,
  edit listener: Node,
  spoken_at: Duration,
  heard_at: Duration,
  entropies: (u64, u64),
) {
  require speaker.items() == listener.items()
  claim succeeds
  claim listener.items() == (old listener).items()
  claim listener.interval() >= (old listener).interval()
  claim if (old listener).is_settled() { listener.is_settled() }

  message = speaker.poll(spoken_at, entropies.0) else return
  _ = listener.hear(spread.decode(message.encode()), heard_at, entropies.1)
}

// The calls that edit a node.
pub type Call = hear(Message) | offer(Item) | publish(u32, List<u8>) | check_now | poll

// A node that takes in news isn't settled until it has itself sent that item or a newer one,
// whatever calls follow, at whatever times. This returns whether that held.
pub fn news_is_passed_on(
  edit node: Node,
  first: (Call, Duration, u64),
  later: [(Call, Duration, u64)],
  key: u32,
) -> Bool {
  claim result

  before = copy node.get(key)
  _ = make_call(edit node, first)
  news = copy node.get(key) else return true
  if before == news { return true }

  for call in later {
    invariant node.owes_news(key) and node.get(key) is some(held) and not is_newer(news, held)

    is_sent = match make_call(edit node, call) {
      some(:items(sent)) => sent.any(item => item.key == key and not news.supersedes(item))
      some(:notice(label)) => {
        // A notice takes the place of an item that's at least as new.
        prove if label.key == key {
          node.get(key) is some(held) and label.names(held) and not is_newer(news, held)
        }

        label.key == key
      }
      else => false
    }

    if is_sent { return true }
  }

  not node.is_settled()
}

// A node that hears a check or any other summary that doesn't match isn't settled until it has
// itself searched each key that may differ, whatever calls follow. This returns what it sent.
pub fn mismatches_are_followed_up(
  edit node: Node,
  first: (Message, Duration, u64),
  later: [(Call, Duration, u64)],
) -> List<Message> {
  claim every key: u32 {
    if succeeds and casts_doubt((old node).items(), first.0, key) and node.is_settled() {
      any sent in result { searches(sent, key) }
    }
  }

  _ = node.hear(first.0, first.1, first.2)
  var said = List<Message>()
  for call in later {
    invariant every key: u32 {
      if casts_doubt((old node).items(), first.0, key) {
        node.will_search(key) or any sent in said { searches(sent, key) }
      }
    }

    if make_call(edit node, call) is some(sent) { said.push(sent) }
  }

  said
}

// A check goes out within one shortest interval if the node was settled, and otherwise within ten,
// whatever calls come before and after it. This returns whether that held for as long as the clock
// didn't go back and no poll was late.
pub fn checks_go_out_in_time(
  config: Config,
  saved: [Item],
  started: (Duration, u64),
  calls: [(Call, Duration, u64)],
) -> Bool {
  claim if succeeds { result }

  var node = Node.restore(config, saved, started.0, started.1)
  var now = started.0, due: i128? = none
  for call in calls {
    invariant node.config() == config and node.has_reached(now)
    invariant if due is some(time) { node.checks_by(time) }

    if not (now <= call.1 <= node.next_poll() and call.1 < spread.end_of_time) { return true }
    now = call.1
    if due is some(time) and (now.micros() > time or node.is_settled()) { return false }

    if call.0 is :check_now {
      intervals = if node.is_settled() { 1 } else { 10 }
      limit = now.micros() + i128(config.shortest_interval.micros()) * intervals
      due = min(due else limit, limit)
    }

    if make_call(edit node, call) is some(:summary(sent)) and sent.parts[0].span == all_keys {
      due = none
    }
  }

  true
}

// A node never makes part of a value, or a blend, out of an item's pieces. That holds whatever
// calls it has had since it started, so long as no other value's piece has had this item's label.
pub fn pieces_are_never_blended(
  config: Config,
  saved: [Item],
  started: (Duration, u64),
  calls: [(Call, Duration, u64)],
  last: (Piece, Duration, u64),
  whole: Item,
) -> List<Item> {
  spec are_true = last.0.is_true_to(whole) and every call in calls {
    if call.0 is :hear(:piece(piece)) { piece.is_true_to(whole) }
  }

  claim if succeeds and are_true and last.0.label.names(whole) {
    every item in result { item == whole }
  }

  var node = Node.restore(config, saved, started.0, started.1)
  for call in calls {
    invariant if are_true { node.is_true_to(whole) }

    _ = make_call(edit node, call)
  }

  node.hear(:piece(last.0), last.1, last.2)
}

// Returns what the node sends, if anything. The caller carries on after a call that's refused.
fn make_call(edit node: Node, call: (Call, Duration, u64)) -> Message? {
  claim every key: u32 {
    if (old node).owes_news(key) {
      node.owes_news(key)
        or (result is some(sent) and node.get(key) is some(held) and carries(sent, held))
    }
  }

  claim every key: u32 {
    if (old node).will_search(key) {
      node.will_search(key) or (result is some(sent) and searches(sent, key))
    }
  }

  (kind, now, entropy) = call
  match kind {
    :hear(message) => _ = node.hear(message, now, entropy) catch _ {}
    :offer(item) => _ = node.offer(item, now, entropy) catch _ {}
    :publish(key, value) => _ = node.publish(key, value, now, entropy) catch _ {}
    :check_now => node.check_now(now, entropy)
    :poll => return node.poll(now, entropy)
  }

  none
}

// Two different items with one key never leave nodes stuck, each keeping its own, or swapping them
// forever.
pub proof fn one_item_wins(ours: Item, theirs: Item) {
  require ours.key == theirs.key and ours != theirs
  claim ours.supersedes(theirs) != theirs.supersedes(ours)
}
