// The order in which a node serves its large values, and the bytes that neighbors have asked for.
//
// A request may come from a node that can't hear the answer, and so keeps asking. And the node that
// asked may not hear a piece that this one overhears. Neither may keep bytes from other neighbors.

import ./ranges { Range, Ranges, covers, end_by }
import ./store { Store }

// A value goes to the back once it has had enough turns to be sent this many times. That leaves
// room to resend what a crowd has lost.
const max_rounds = 4

// How many pieces a node sends itself when it's asked again for bytes that it left to a neighbor.
// With no limit, a crowd would all send the whole value to the second of two newcomers.
const max_own_pieces = 7

// A value's place in the order. Having one doesn't mean that there's anything to send.
pub type Place {
  // The bytes that are waiting to be sent.
  pub readonly bytes: Ranges = Ranges.new(),

  // Where the last piece ended. The next one carries on from there.
  position: u16 = 0,

  // The turns that the value has had since it took its place.
  turns: u32 = 0,

  // The bytes that were left to a neighbor, and the pieces to send before any more are.
  left: Ranges = Ranges.new(),
  own_pieces: u8 = 0,
}

// A value keeps its place after its last piece has gone. So pieces that were lost go out before the
// next value's, and a neighbor doesn't give up on a value that it has nearly finished.
pub type Outbox { pub readonly places: Map<u32, Place> }

pub fn Outbox.new() -> Outbox { Outbox { places: Map() } }

pub fn Outbox.is_empty(self) -> Bool { @places.all((_, place) => place.bytes.is_empty()) }

// Gives a value the last place, unless it has one.
pub fn Outbox.give_place(edit self, key: u32) {
  if not @places.has(key) { @places[key] = Place {} }
}

pub fn Outbox.add(edit self, key: u32, ranges: [Range]) {
  edit place = @places.get_or_insert(key, Place {})
  place.bytes.add_all(ranges)
  if ranges.any(range => place.left.overlaps(range)) { place.own_pieces = max_own_pieces }
}

// Notes that this node has sent a piece.
pub fn Outbox.note_sent(edit self, key: u32, range: Range) {
  edit place = @places.get(key) else return
  place.bytes.remove(range)
  place.position = range.end
  if place.own_pieces > 0 { place.own_pieces -= 1 }
}

// Notes that a neighbor has sent a piece, and returns whether any bytes were left to it.
pub fn Outbox.leave(edit self, key: u32, range: Range) -> Bool {
  claim if result { not (old self).is_empty() } else { @has_same_bytes(old self) }
  claim every other: u32 { @places.has(other) == (old @places).has(other) }
  claim every held: Store {
    if (old self).is_within(held) { @is_within(held) }
  }

  claim if (old self).is_empty() { @is_empty() }
  claim every other: u32 {
    every at: Int {
      @has(other, at)
        == ((old self).has(other, at)
          and not (other == key and range.has(at) and not (old self).insists(key)))
    }
  }

  edit place = @places.get(key) else return false
  if place.own_pieces > 0 { return false }

  before = copy place.bytes.runs
  place.bytes.remove(range)
  if place.bytes.runs == before { return false }

  place.left.add_all([range])
  true
}

// Counts a turn for a value of this many pieces. Once it has had its share, it goes to the back.
pub fn Outbox.count_turn(edit self, key: u32, piece_count: u16) {
  claim every other: u32 { @places.get(other)?.bytes == (old @places).get(other)?.bytes }

  edit place = @places.get(key) else return
  if Int(place.turns) + 1 < Int(piece_count) * max_rounds {
    place.turns += 1
  } else {
    @move_to_back(key, Place { ..place, turns: 0 })
  }
}

// A Map keeps its keys in the order that they were added.
fn Outbox.move_to_back(edit self, key: u32, take place: Place) {
  @places.retain((other, _) => other != key)
  @places[key] = place
}

// Drops a value that has been replaced, along with its place.
pub fn Outbox.forget(edit self, key: u32) {
  if @places.has(key) { @places.retain((other, _) => other != key) }
}

// Keeps each value's place and bytes, and nothing of how they've been served.
pub fn Outbox.start_afresh(edit self) {
  claim every key: u32 { @places.get(key)?.bytes == (old @places).get(key)?.bytes }

  for _, edit place in @places { place = Place { bytes: place.bytes } }
}

// Returns the first bytes that are queued after the last piece, or else the first of all.
pub fn Outbox.next_range(self, key: u32) -> Range? {
  claim if result is some(range) {
    @places.get(key) is some(place)
      and any run in place.bytes.runs { run.start <= range.start and range.end == run.end }
  } else {
    @places.get(key) is not some(place) or place.bytes.is_empty()
  }

  place = try @places.get(key)
  run = place.bytes.runs.first_where(each => each.end > place.position)
    else return place.bytes.runs.first()
  Range { ..run, start: max(run.start, place.position) }
}

// Whether all that's queued is part of a value that's held.
pub spec fn Outbox.is_within(self, held: Store) -> Bool {
  every key, place in @places {
    held.get(key) is some(item) and end_by(place.bytes.runs, item.value.size)
  }
}

// Whether this byte of a value is waiting to be sent.
pub spec fn Outbox.has(self, key: u32, at: Int) -> Bool {
  @places.get(key) is some(place) and covers(place.bytes.runs, at)
}

spec fn Outbox.has_same_bytes(self, earlier: Outbox) -> Bool {
  every key: u32 {
    every at: Int { @has(key, at) == earlier.has(key, at) }
  }
}

// Whether the node is sending this value's pieces itself, whoever else does.
pub spec fn Outbox.insists(self, key: u32) -> Bool {
  @places.get(key) is some(place) and place.own_pieces > 0
}
