// The items that a node has to send, and why. A large one is sent by its notice.

// Why an item is waiting to be sent. News is for all of this node's neighbors, which no other node
// is sure to reach. An answer is for one that has shown a need, and any node's will do. An item
// that's both counts as news. A repeat is an answer that was left to a neighbor, and has been asked
// for again, so the node in need may only hear this one.
pub type Reason = news | answer | repeat

pub type ItemQueue {
  // The items' keys, with the longest wait first.
  pub readonly reasons: Map<u32, Reason>,

  // The keys of the answers that were left to a neighbor during this repair.
  left_answers: Set<u32>,
}

pub fn ItemQueue.new() -> ItemQueue { ItemQueue { reasons: Map(), left_answers: Set() } }

pub fn ItemQueue.is_empty(self) -> Bool { @reasons.is_empty() }

// This is inline because a turn may ask it of every place in the outbox.
pub inline fn ItemQueue.has(self, key: u32) -> Bool { @reasons.has(key) }

pub fn ItemQueue.get(self, key: u32) -> Reason? { @reasons.get(key) }

// Whether an item is queued, and another node's sending it would do.
pub fn ItemQueue.may_leave(self, key: u32) -> Bool { @reasons.get(key) == :answer }

// An item that's already queued keeps its place.
pub fn ItemQueue.add_news(edit self, key: u32) { @reasons[key] = :news }

// An item that's already queued keeps its place, and news stays news.
pub fn ItemQueue.add_answer(edit self, key: u32, may_repeat: Bool = true) {
  if not @has(key) { @reasons[key] = :answer }
  if may_repeat and @left_answers.has(key) and @may_leave(key) { @reasons[key] = :repeat }
}

// This goes through the whole queue, so call it once for a message and not for each item.
pub fn ItemQueue.remove(edit self, sent: [u32]) {
  claim identical(self, ItemQueue { ..old self, reasons: @reasons })
  claim every key: u32 {
    @reasons.get(key) == if sent.has(key) { none } else { (old @reasons).get(key) }
  }

  keys = Set.of(sent)
  @reasons.retain((key, _) => not keys.has(key))
}

// Removes answers that a neighbor has sent.
pub fn ItemQueue.leave(edit self, keys: [u32]) {
  @remove(keys)
  @left_answers.extend(keys)
}

// Keeps what's queued, and forgets what was left to neighbors.
pub fn ItemQueue.start_afresh(edit self) { @left_answers = Set() }
