// The bytes of a node's large values that its neighbors have asked for.
//
// A request may come from a node that can't hear the answer, and so keeps asking. And the node that
// asked may not hear a piece that this one overhears. Neither may keep bytes from other neighbors.

import ./ranges { Range, Ranges, covers, end_by }
import ./store { Store }

// A value goes to the back once it has had enough turns to be sent this many times. That leaves
// room to resend what a crowd has lost.
const max_rounds = 4

// How many pieces a node sends itself when it's asked again for bytes that it left to a neighbor.
// With no limit, a crowd would all send the whole value to the second of two newcomers.
const max_own_pieces = 7

pub type Queue {
  pub readonly bytes: Ranges = Ranges.new(),

  // Where the last piece ended. The next one carries on from there.
  position: u16 = 0,

  // The turns that the value has had since it took its place.
  turns: u32 = 0,

  // The bytes that were left to a neighbor, and the pieces to send before any more are.
  left: Ranges = Ranges.new(),
  own_pieces: u8 = 0,
}

// A value keeps its place after its last piece has gone. So pieces that were lost go out before the
// next value's, and a neighbor doesn't give up on a value that it has nearly finished.
pub type Outbox { pub readonly queues: Map<u32, Queue> }

pub fn Outbox.new() -> Outbox { Outbox { queues: Map() } }

pub fn Outbox.is_empty(self) -> Bool { @queues.all((_, queue) => queue.bytes.is_empty()) }

// Gives a value the last place, unless it has one.
pub fn Outbox.reserve(edit self, key: u32) {
  if not @queues.has(key) { @queues[key] = Queue {} }
}

pub fn Outbox.add(edit self, key: u32, ranges: [Range]) {
  edit queue = @queues.get_or_insert(key, Queue {})
  queue.bytes.add_all(ranges)
  if ranges.any(range => queue.left.overlaps(range)) { queue.own_pieces = max_own_pieces }
}

// Notes that this node has sent a piece.
pub fn Outbox.note_sent(edit self, key: u32, range: Range) {
  edit queue = @queues.get(key) else return
  queue.bytes.remove(range)
  queue.position = range.end
  if queue.own_pieces > 0 { queue.own_pieces -= 1 }
}

// Notes that a neighbor has sent a piece, and returns whether any bytes were left to it.
pub fn Outbox.leave(edit self, key: u32, range: Range) -> Bool {
  claim if result { not (old self).is_empty() } else { @has_same_bytes(old self) }
  claim every other: u32 { @queues.has(other) == (old @queues).has(other) }
  claim every held: Store {
    if (old self).is_within(held) { @is_within(held) }
  }

  claim if (old self).is_empty() { @is_empty() }
  claim every other: u32 {
    every at: Int {
      @has(other, at)
        == ((old self).has(other, at)
          and not (other == key and range.has(at) and not (old self).insists(key)))
    }
  }

  edit queue = @queues.get(key) else return false
  if queue.own_pieces > 0 { return false }

  before = copy queue.bytes.runs
  queue.bytes.remove(range)
  if queue.bytes.runs == before { return false }

  queue.left.add_all([range])
  true
}

// Counts a turn that a value of this many pieces has had.
pub fn Outbox.count_turn(edit self, key: u32, piece_count: u16) {
  claim every other: u32 { @queues.get(other)?.bytes == (old @queues).get(other)?.bytes }

  edit queue = @queues.get(key) else return
  if Int(queue.turns) + 1 < Int(piece_count) * max_rounds {
    queue.turns += 1
    return
  }

  moved = Queue { ..queue, turns: 0 }
  @forget(key)
  @queues[key] = moved
}

// Drops a value that has been replaced, along with its place.
pub fn Outbox.forget(edit self, key: u32) {
  if @queues.has(key) { @queues.retain((other, _) => other != key) }
}

// Keeps each value's place and bytes, and nothing of how they've been served.
pub fn Outbox.start_afresh(edit self) {
  claim every key: u32 { @queues.get(key)?.bytes == (old @queues).get(key)?.bytes }

  for _, edit queue in @queues { queue = Queue { bytes: queue.bytes } }
}

// Returns the first bytes that are queued after the last piece, or else the first of all.
pub fn Outbox.next_range(self, key: u32) -> Range? {
  claim if result is some(range) {
    @queues.get(key) is some(queue)
      and any run in queue.bytes.runs { run.start <= range.start and range.end == run.end }
  } else {
    @queues.get(key) is not some(queue) or queue.bytes.is_empty()
  }

  queue = try @queues.get(key)
  run = queue.bytes.runs.first_where(each => each.end > queue.position)
    else return queue.bytes.runs.first()
  Range { ..run, start: max(run.start, queue.position) }
}

// Whether all that's queued is part of a value that's held.
pub spec fn Outbox.is_within(self, held: Store) -> Bool {
  every key, queue in @queues {
    held.get(key) is some(item) and end_by(queue.bytes.runs, item.value.size)
  }
}

// Whether this byte of a value is waiting to be sent.
pub spec fn Outbox.has(self, key: u32, at: Int) -> Bool {
  @queues.get(key) is some(queue) and covers(queue.bytes.runs, at)
}

spec fn Outbox.has_same_bytes(self, earlier: Outbox) -> Bool {
  every key: u32 {
    every at: Int { @has(key, at) == earlier.has(key, at) }
  }
}

// Whether the node is sending this value's pieces itself, whoever else does.
pub spec fn Outbox.insists(self, key: u32) -> Bool {
  @queues.get(key) is some(queue) and queue.own_pieces > 0
}
