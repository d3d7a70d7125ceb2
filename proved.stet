// Rules about several calls. This file is only here for its proofs, and nothing imports it.

import ./spread { Item, Message, Node }

// A message reads back as it was written.
pub proof fn reads_back(message: Message) { claim spread.decode(message.encode()) == message }

// Nodes that hold the same items match, however each came by them. Whatever one says, the other
// accepts, and is neither changed nor woken by.
pub fn equals_match(
  edit speaker: Node,
  edit listener: Node,
  spoken_at: Duration,
  heard_at: Duration,
  entropies: (u64, u64),
) {
  require speaker.items() == listener.items()
  claim succeeds
  claim listener.items() == (old listener).items()
  claim listener.interval() >= (old listener).interval()
  claim if (old listener).is_settled() { listener.is_settled() }

  message = speaker.poll(spoken_at, entropies.0) else return
  _ = listener.hear(spread.decode(message.encode()), heard_at, entropies.1)
}

// Two different items with one key never leave nodes stuck, each keeping its own, or swapping them
// forever.
pub proof fn one_item_wins(ours: Item, theirs: Item) {
  require ours.key == theirs.key and ours != theirs
  claim ours.supersedes(theirs) != theirs.supersedes(ours)
}
