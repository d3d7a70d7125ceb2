// The large values that a node has only part of. Nothing here is held, shown or summarized.

import ./asking { Asking, Stage }
import ./messages { Piece, Request }
import ./ranges { Range, Ranges, covers, end_by }
import ./store { Item, Label, Store }

const max_unfinished = 4

// How many labels of values that were turned away are remembered. A search finds any others.
const max_line = 16

// How many values that lost a tie are remembered for each key.
const max_losers = 4

// The bytes of `value` that are still missing mean nothing.
pub type Unfinished {
  pub readonly label: Label,
  pub readonly value: List<u8>,
  pub readonly missing: Ranges,
  asking: Asking = Asking.new(),

  // Whether it stays until it's stalled, though it has no bytes in or has a later version. That's
  // so if it has waited in the line, or a neighbor still held it after that version was heard of.
  keeps_place: Bool = false,
}
  claim @value.size == @label.size
  claim @missing.runs.size > 0 and end_by(@missing.runs, @label.size)

fn Unfinished.new(label: Label) -> Unfinished {
  missing = Ranges.of(Range { start: 0, end: label.size })
  Unfinished { label, value: List.filled(label.size, 0), missing }
}

fn Unfinished.stage(self) -> Stage { @asking.stage() }

// Whether the value isn't coming, even if a holder is still heard. That one may not hear this node.
fn Unfinished.is_stalled(self) -> Bool { @stage() == :given_up or @asking.outcome() == :stalled }

fn Unfinished.is_only_asked_for(self) -> Bool {
  @asking.outcome() != :unasked and @bytes_in() == 0 and not @keeps_place
}

fn Unfinished.bytes_in(self) -> i128 { @label.size - @missing.runs.sum(run => i128(run.size())) }

// Returns the item, if this piece completes it.
fn Unfinished.add(edit self, piece: Piece) -> Item? {
  proved require piece.label == @label and @asking.requests_left > 0
  claim @label == old @label and @stage() != :given_up
  claim if result is some(item) { @label.names(item) }
  claim every whole: Item {
    if (old self).is_true_to(whole) and piece.is_true_to(whole) {
      @is_true_to(whole) and if result is some(item) and @label.names(whole) { item == whole }
    }
  }

  range = piece.range()
  @asking.hear_piece(has_new_bytes: @missing.overlaps(range))
  @value[range.start..range.end].copy_from(piece.bytes)
  @missing.remove(range)
  if not @missing.is_empty() { return none }

  // If a piece was damaged, there's no telling which, so all of them have to come again.
  item = Item { key: @label.key, version: @label.version, value: @value }
  self = Unfinished.new(@label)
  if store.fingerprint(item) == @label.fingerprint { item } else { none }
}

pub type Inbox {
  pub readonly values: List<Unfinished>,

  // The values that there was no room for, by key, with the longest wait first.
  pub readonly line: Map<u32, Label> = Map(),

  // Values that were fetched whole, and then lost a tie. Fetching them again could keep their
  // holders from ever sending anything else.
  pub readonly losers: Map<u32, List<Label>> = Map(),
}
  claim @values.size <= 4

pub fn Inbox.new() -> Inbox { Inbox { values: [] } }

// Whether the node is asking for pieces or waiting for them.
pub fn Inbox.is_fetching(self) -> Bool { @values.any(each => each.stage() != :given_up) }

pub fn Inbox.has_room_for(self, label: Label) -> Bool {
  @values.size < max_unfinished or @values.any(each => each.label == label)
}

pub fn Inbox.has_request_due(self) -> Bool { @values.any(each => each.stage() == :due) }

// Notes that a neighbor holds a value, and returns where that's kept, or none if there's no room.
pub fn Inbox.hear_holder(edit self, label: Label, has_piece: Bool = false) -> Size? {
  claim if result is some(at) {
    at < @values.size and @values[at].label == label and @values[at].asking.requests_left > 0
  } else {
    not (old self).has_room_for(label)
  }

  claim every each in @values { each.label == label or (old self).has(each.label) }
  claim every _, waiting in @line { waiting == label or (old self).is_in_line(waiting) }
  claim @stays_true(old self)

  if @values.find_where(each => each.label == label) is some(at) {
    @values[at].asking.hear_holder()
    return at
  }

  if @values.size < max_unfinished {
    @values.push(Unfinished.new(label))
  } else if @find_spare(label, has_piece) is some(spare) {
    @swap_in(spare, label, keeps_place: @has_later(label))
  } else {
    @join_line(label)
    return none
  }

  @values.size - 1
}

// Returns the value that should make way for a new one. Those that are still on their way stay, or
// five values could keep pushing each other out. But one key's versions mustn't fill the inbox.
fn Inbox.find_spare(self, new: Label, has_piece: Bool) -> Size? {
  @find_emptiest(each => each.stage() == :given_up or (has_piece and each.bytes_in() == 0))
    else @find_emptiest(
      each => not each.keeps_place and (is_later(new, each.label) or @has_later(each.label))
    )
}

// The new value is overdue, or it could lose its own place before this node had asked for it.
fn Inbox.swap_in(edit self, spare: Size, label: Label, keeps_place: Bool) {
  require spare < @values.size

  _ = @values.remove(spare)
  @values.push(Unfinished { ..Unfinished.new(label), asking: Asking.overdue(), keeps_place })
}

// A key's earliest version stands for it, since a later one may be out of this node's reach.
fn Inbox.join_line(edit self, label: Label) {
  may_join = if @line.get(label.key) is some(waiting) {
    is_later(waiting, label)
  } else {
    @line.size < max_line
  }

  if may_join { @line[label.key] = label }
}

// Lets the first value in the line take the place of one that isn't coming, or of one that has only
// been asked for, whose first piece can take a place again. So holders that can't hear this node
// can't keep the inbox full with their notices.
pub fn Inbox.move_line(edit self, held: Store) {
  claim @stays_true(old self) and if @is_fetching() { (old self).is_fetching() }
  claim every _, waiting in @line { (old self).is_in_line(waiting) }
  claim every each in @values {
    (old self).has(each.label) or ((old self).is_in_line(each.label) and held.wants(each.label))
  }

  if not @is_fetching() { @line.clear() }

  @line.retain((_, label) => held.standing(label) == :wanted)
  label = @line.values().first() else return
  spare = @find_emptiest(each => each.is_stalled() or each.is_only_asked_for()) else return
  @line.retain((key, _) => key != label.key)
  if not @has_room_for(label) and not @is_loser(label) { @swap_in(spare, label, keeps_place: true) }
}

fn Inbox.has_later(self, label: Label) -> Bool { @values.any(each => is_later(each.label, label)) }

fn is_later(label: Label, other: Label) -> Bool {
  label.key == other.key and label.version > other.version
}

// The fullest value never goes while another has no bytes in. Notices could otherwise undo all that
// a busy holder had sent, each time that it turned to something else.
fn Inbox.find_emptiest(self, may_go: fn(Unfinished) -> Bool) -> Size? {
  at = try @values.find_min_by(each => (not may_go(each), each.bytes_in()))
  bytes = @values[at].bytes_in()
  is_fullest = bytes > 0 and @values.all(each => each.bytes_in() <= bytes)
  if is_fullest and @values.any(each => each.bytes_in() == 0) { return none }
  if may_go(@values[at]) { at } else { none }
}

// Keeps a piece if there's room, and returns the item if that completes it.
pub fn Inbox.hear_piece(edit self, piece: Piece) -> Item? {
  claim if result is some(item) {
    piece.label.names(item)
  } else {
    @is_fetching() or not (old self).has_room_for(piece.label)
  }

  claim every _, waiting in @line { waiting == piece.label or (old self).is_in_line(waiting) }
  claim every each in @values { each.label == piece.label or (old self).has(each.label) }
  claim every whole: Item {
    if (old self).is_true_to(whole) and piece.is_true_to(whole) {
      @is_true_to(whole) and if result is some(item) and piece.label.names(whole) { item == whole }
    }
  }

  at = try @hear_holder(piece.label, has_piece: true)
  item = try @values[at].add(piece)
  _ = @values.remove(at)
  item
}

// A neighbor's request for anything that this node lacks counts as its own, so a crowd asks once.
// Returns whether that used up the node's last request.
pub fn Inbox.hear_request(edit self, request: Request) -> Bool {
  claim @stays_true(old self)
  claim every each in @values { (old self).has(each.label) }
  claim if result or @is_fetching() { (old self).is_fetching() }

  at = @values.find_where(each => each.label == request.label) else return false
  edit ours = @values[at]
  if not ours.asking.may_leave_request(has_bytes_in: ours.bytes_in() > 0) { return false }
  if not request.ranges.any(range => ours.missing.overlaps(range)) { return false }
  ours.asking.leave_request()
}

// An overdue value goes first, then a key's latest version, and then the value that has gone
// unanswered the fewest times.
pub fn Inbox.next_request(edit self, max_ranges: Size) -> Request {
  proved require @has_request_due() and max_ranges > 0
  claim (old self).has(result.label) and result.ranges.size <= max_ranges
  claim (old self).lacks(result) and @stays_true(old self)
  claim every each in @values { (old self).has(each.label) }

  at = @values.find_min_by(
    each => (
      each.stage() != :due,
      not each.asking.is_overdue(),
      @has_later(each.label),
      -Int(each.asking.requests_left),
    )
  ) else panic("a request is due")
  edit asked = @values[at]
  asked.asking.note_own_request()

  // allow(slow-guard): the guard only reads one message's ranges.
  Request { label: asked.label, ranges: asked.missing.runs.first_items(max_ranges) }
}

pub fn Inbox.end_turn(edit self) {
  claim @stays_true(old self)
  claim every each in @values { (old self).has(each.label) }
  claim if @is_fetching() { (old self).is_fetching() }

  for edit each in @values { each.asking.end_turn() }
}

pub fn Inbox.note_loser(edit self, label: Label) {
  edit known = @losers.get_or_insert(label.key, [])
  known = known.last_items(max_losers - 1) + [label]
}

pub fn Inbox.is_loser(self, label: Label) -> Bool {
  @losers.get(label.key) is some(known) and known.has(label)
}

// Drops the values that the store now has, or has a later version of.
pub fn Inbox.keep_wanted(edit self, held: Store) {
  claim every each in @values { (old @values).has(each) and held.wants(each.label) }

  @values.retain(each => held.standing(each.label) == :wanted)
}

pub spec fn Inbox.has(self, label: Label) -> Bool {
  any each in @values { each.label == label }
}

pub spec fn Inbox.is_in_line(self, label: Label) -> Bool {
  any _, waiting in @line { waiting == label }
}

// Whether every byte that's in is this item's, if the value has this item's label.
pub spec fn Unfinished.is_true_to(self, whole: Item) -> Bool {
  if @label.names(whole) {
    every at in 0..@value.size { covers(@missing.runs, at) or @value[at] == whole.value[at] }
  }
}

pub spec fn Inbox.is_true_to(self, whole: Item) -> Bool {
  every each in @values { each.is_true_to(whole) }
}

pub spec fn Inbox.stays_true(self, earlier: Inbox) -> Bool {
  every whole: Item {
    if earlier.is_true_to(whole) { @is_true_to(whole) }
  }
}

// Whether all that a request asks for is missing.
pub spec fn Inbox.lacks(self, request: Request) -> Bool {
  any each in @values {
    each.label == request.label and every range in request.ranges { each.missing.runs.has(range) }
  }
}
