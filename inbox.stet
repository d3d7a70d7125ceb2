// The large values that a node has only part of. Nothing here is held, shown or summarized.

import ./messages { Piece }
import ./ranges { Range, Ranges }
import ./store { Item, Label, Store }

const max_unfinished = 4

// The bytes of `value` that are still missing mean nothing.
pub type Unfinished {
  pub readonly label: Label,
  pub readonly value: List<u8>,
  pub readonly missing: Ranges,
}

fn Unfinished.new(label: Label) -> Unfinished {
  missing = Ranges.of(Range { start: 0, end: label.size })
  Unfinished { label, value: List.filled(label.size, 0), missing }
}

// Returns the item, if this piece completes it.
fn Unfinished.add(edit self, piece: Piece) -> Item? {
  proved require piece.label == @label

  range = piece.range()
  @value[range.start..range.end].copy_from(piece.bytes)
  @missing.remove(range)
  if not @missing.is_empty() { return none }

  // If a piece was damaged, there's no telling which, so all of them have to come again.
  item = Item { key: @label.key, version: @label.version, value: @value }
  self = Unfinished.new(@label)
  if store.fingerprint(item) == @label.fingerprint { item } else { none }
}

pub type Inbox { pub readonly values: List<Unfinished> }

pub fn Inbox.new() -> Inbox { Inbox { values: [] } }

// Notes that a neighbor holds a value, and returns where that's kept, or none if there's no room.
pub fn Inbox.hear_holder(edit self, label: Label) -> Size? {
  if @values.find_where(each => each.label == label) is some(at) { return at }

  if @values.size == max_unfinished { return none }

  @values.push(Unfinished.new(label))
  @values.size - 1
}

// Keeps a piece if there's room, and returns the item if that completes it.
pub fn Inbox.hear_piece(edit self, piece: Piece) -> Item? {
  at = try @hear_holder(piece.label)
  item = try @values[at].add(piece)
  _ = @values.remove(at)
  item
}

// Drops the values that the store now has, or has a later version of.
pub fn Inbox.keep_wanted(edit self, held: Store) {
  @values.retain(each => held.standing(each.label) == :wanted)
}
