// The large values that a node has only part of. Nothing here is held, shown or summarized.

import ./messages { Piece, Request }
import ./ranges { Range, Ranges, covers, end_by }
import ./store { Item, Label, Store }

const max_unfinished = 4

// How many values that lost a tie are remembered for each key.
const max_losers = 4

// A node gives up on a value after this many requests that bring no answer.
const max_requests = 6

// How many turns a node lets pass after a request or a piece, before it asks again. One wouldn't
// do, since a holder spends some of its turns on searches.
const pause = 2

// The bytes of `value` that are still missing mean nothing.
pub type Unfinished {
  pub readonly label: Label,
  pub readonly value: List<u8>,
  pub readonly missing: Ranges,
  requests_left: u8 = max_requests,
  turns_to_wait: u8 = 0,
}
  claim @value.size == @label.size
  claim @missing.runs.size > 0 and end_by(@missing.runs, @label.size)

fn Unfinished.new(label: Label) -> Unfinished {
  missing = Ranges.of(Range { start: 0, end: label.size })
  Unfinished { label, value: List.filled(label.size, 0), missing }
}

fn Unfinished.is_due(self) -> Bool { @requests_left > 0 and @turns_to_wait == 0 }

fn Unfinished.is_given_up(self) -> Bool { @requests_left == 0 and @turns_to_wait == 0 }

fn Unfinished.bytes_in(self) -> i128 { @label.size - @missing.runs.sum(run => i128(run.size())) }

// Returns the item, if this piece completes it.
fn Unfinished.add(edit self, piece: Piece) -> Item? {
  proved require piece.label == @label
  claim @label == old @label and not @is_given_up()
  claim if result is some(item) { @label.names(item) }
  claim every whole: Item {
    if (old self).is_true_to(whole) and piece.is_true_to(whole) {
      @is_true_to(whole) and if result is some(item) and @label.names(whole) { item == whole }
    }
  }

  range = piece.range()
  @value[range.start..range.end].copy_from(piece.bytes)
  @missing.remove(range)
  @turns_to_wait = pause
  if not @missing.is_empty() { return none }

  // If a piece was damaged, there's no telling which, so all of them have to come again.
  item = Item { key: @label.key, version: @label.version, value: @value }
  self = Unfinished.new(@label)
  if store.fingerprint(item) == @label.fingerprint { item } else { none }
}

pub type Inbox {
  pub readonly values: List<Unfinished>,

  // Values that were fetched whole, and then lost a tie. Fetching them again could keep their
  // holders from ever sending anything else.
  pub readonly losers: Map<u32, List<Label>> = Map(),
}
  claim @values.size <= 4

pub fn Inbox.new() -> Inbox { Inbox { values: [] } }

// Whether the node is asking for pieces or waiting for them.
pub fn Inbox.is_fetching(self) -> Bool { @values.any(each => not each.is_given_up()) }

pub fn Inbox.has(self, label: Label) -> Bool { @values.any(each => each.label == label) }

pub fn Inbox.has_request_due(self) -> Bool { @values.any(each => each.is_due()) }

// Notes that a neighbor holds a value, and returns where that's kept, or none if there's no room.
pub fn Inbox.hear_holder(edit self, label: Label) -> Size? {
  claim if result is some(at) { at < @values.size and @values[at].label == label }
  claim every each in @values { each.label == label or (old self).has(each.label) }
  claim @is_fetching() and @stays_true(old self)

  if @values.find_where(each => each.label == label) is some(at) {
    @values[at].requests_left = max_requests
    return at
  }

  if @values.size == max_unfinished {
    spare = try @find_spare(label)
    _ = @values.remove(spare)
  }

  @values.push(Unfinished.new(label))
  @values.size - 1
}

// Returns the value that should make way for a new one. Those that are still on their way stay, or
// five values could keep pushing each other out. But one key's versions mustn't fill the inbox.
fn Inbox.find_spare(self, new: Label) -> Size? {
  @find_emptiest(each => each.is_given_up())
    else @find_emptiest(each => is_later(new, each.label) or @has_later(each.label))
}

fn Inbox.has_later(self, label: Label) -> Bool { @values.any(each => is_later(each.label, label)) }

fn is_later(label: Label, other: Label) -> Bool {
  label.key == other.key and label.version > other.version
}

fn Inbox.find_emptiest(self, may_go: fn(Unfinished) -> Bool) -> Size? {
  at = try @values.find_min_by(each => (not may_go(each), each.bytes_in()))
  if may_go(@values[at]) { at } else { none }
}

// Keeps a piece if there's room, and returns the item if that completes it.
pub fn Inbox.hear_piece(edit self, piece: Piece) -> Item? {
  claim if result is some(item) { piece.label.names(item) } else { @is_fetching() }
  claim every each in @values { each.label == piece.label or (old self).has(each.label) }
  claim every whole: Item {
    if (old self).is_true_to(whole) and piece.is_true_to(whole) {
      @is_true_to(whole) and if result is some(item) and piece.label.names(whole) { item == whole }
    }
  }

  at = try @hear_holder(piece.label)
  item = try @values[at].add(piece)
  _ = @values.remove(at)
  item
}

// A neighbor's request for anything that this node lacks counts as its own, so a crowd asks once.
// Several between two turns count as one. Returns whether that used up the node's last request.
pub fn Inbox.hear_request(edit self, request: Request) -> Bool {
  claim @stays_true(old self)
  claim every each in @values { (old self).has(each.label) }
  claim if result or @is_fetching() { (old self).is_fetching() }

  at = @values.find_where(each => each.label == request.label) else return false
  edit ours = @values[at]
  if ours.requests_left > 0
      and ours.turns_to_wait < pause
      and request.ranges.any(range => ours.missing.overlaps(range)) {
    ours.requests_left -= 1
    ours.turns_to_wait = pause
    return ours.requests_left == 0
  }

  false
}

// A key's latest version goes first, and then the value that has gone unanswered the fewest times.
pub fn Inbox.next_request(edit self, max_ranges: Size) -> Request {
  proved require @has_request_due() and max_ranges > 0
  claim (old self).has(result.label) and result.ranges.size <= max_ranges
  claim (old self).lacks(result) and @stays_true(old self)
  claim every each in @values { (old self).has(each.label) }

  at = @values.find_min_by(
    each => (not each.is_due(), @has_later(each.label), -Int(each.requests_left))
  ) else panic("a request is due")
  edit asked = @values[at]
  asked.requests_left -= 1

  // The turn that the request goes out in isn't part of the pause.
  asked.turns_to_wait = pause + 1

  // allow(slow-guard): the guard only reads one message's ranges.
  Request { label: asked.label, ranges: asked.missing.runs.first_items(max_ranges) }
}

pub fn Inbox.end_turn(edit self) {
  claim @stays_true(old self)
  claim every each in @values { (old self).has(each.label) }
  claim if @is_fetching() { (old self).is_fetching() }

  for edit each in @values {
    if each.turns_to_wait > 0 { each.turns_to_wait -= 1 }
  }
}

pub fn Inbox.note_loser(edit self, label: Label) {
  edit known = @losers.get_or_insert(label.key, [])
  known = known.last_items(max_losers - 1) + [label]
}

pub fn Inbox.is_loser(self, label: Label) -> Bool {
  @losers.get(label.key) is some(known) and known.has(label)
}

// Drops the values that the store now has, or has a later version of.
pub fn Inbox.keep_wanted(edit self, held: Store) {
  claim every each in @values { (old @values).has(each) and held.wants(each.label) }

  @values.retain(each => held.standing(each.label) == :wanted)
}

// Whether every byte that's in is this item's, if the value has this item's label.
pub spec fn Unfinished.is_true_to(self, whole: Item) -> Bool {
  if @label.names(whole) {
    every at in 0..@value.size { covers(@missing.runs, at) or @value[at] == whole.value[at] }
  }
}

pub spec fn Inbox.is_true_to(self, whole: Item) -> Bool {
  every each in @values { each.is_true_to(whole) }
}

pub spec fn Inbox.stays_true(self, earlier: Inbox) -> Bool {
  every whole: Item {
    if earlier.is_true_to(whole) { @is_true_to(whole) }
  }
}

// Whether all that a request asks for is missing.
pub spec fn Inbox.lacks(self, request: Request) -> Bool {
  any each in @values {
    each.label == request.label and every range in request.ranges { each.missing.runs.has(range) }
  }
}
