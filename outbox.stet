// The bytes of a node's large values that its neighbors have asked for.

import ./ranges { Range, Ranges, covers, end_by }
import ./store { Store }

// A value keeps its place after its last piece has gone. So pieces that were lost go out before the
// next value's, and a neighbor doesn't give up on a value that it has nearly finished.
pub type Outbox { pub readonly queues: Map<u32, Ranges> }

pub fn Outbox.new() -> Outbox { Outbox { queues: Map() } }

pub fn Outbox.is_empty(self) -> Bool { @queues.all((_, queue) => queue.is_empty()) }

// Gives a value the last place, unless it has one.
pub fn Outbox.reserve(edit self, key: u32) {
  if not @queues.has(key) { @queues[key] = Ranges.new() }
}

pub fn Outbox.add(edit self, key: u32, ranges: [Range]) {
  @queues.get_or_insert(key, Ranges.new()).add_all(ranges)
}

pub fn Outbox.has_any(self, key: u32, range: Range) -> Bool {
  @queues.get(key) is some(queue) and queue.overlaps(range)
}

pub fn Outbox.remove(edit self, key: u32, range: Range) {
  if edit @queues.get(key) is some(queue) { queue.remove(range) }
}

// Drops a value that has been replaced, along with its place.
pub fn Outbox.forget(edit self, key: u32) {
  if @queues.has(key) { @queues.retain((other, _) => other != key) }
}

pub fn Outbox.next_range(self, key: u32) -> Range? { (try @queues.get(key)).runs.first() }

// Whether all that's queued is part of a value that's held.
pub spec fn Outbox.is_within(self, held: Store) -> Bool {
  every key, queue in @queues {
    held.get(key) is some(item) and end_by(queue.runs, item.value.size)
  }
}

// Whether this byte of a value is waiting to be sent.
pub spec fn Outbox.has(self, key: u32, at: Int) -> Bool {
  @queues.get(key) is some(queue) and covers(queue.runs, at)
}
