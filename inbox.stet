// The large values that a node has only part of. Nothing here is held, shown or summarized.
//
// There's room for four. `hold_of` says which of them makes way for a fifth, and if none
// does, the fifth waits in a line. asking.stet says when the node asks for each.

import ./asking { Asking, Outcome, Stage }
import ./messages { Piece, Request }
import ./ranges { Range, Ranges, covers, end_by }
import ./store { Item, Label, Store }

const max_unfinished = 4

// How many labels of values that were turned away are remembered. A search finds any others.
const max_line = 16

// How many values that lost a tie are remembered for each key.
const max_losers = 4

// How a value got its place. One that waited in the line has earned a fair try. So has one that
// took another's place although its own later version had one, since that version may be out of
// reach. Only an ordinary one makes way for a later version, or after one request that brings
// nothing.
type Admission = ordinary | from_line | despite_later

// The bytes of `value` that are still missing mean nothing.
pub type Unfinished {
  pub readonly label: Label,
  pub readonly value: List<u8>,
  pub readonly missing: Ranges,
  asking: Asking = Asking.new(),
  admission: Admission = :ordinary,
}
  claim @value.size == @label.size
  claim @missing.runs.size > 0 and end_by(@missing.runs, @label.size)

fn Unfinished.new(label: Label) -> Unfinished {
  missing = Ranges.of(Range { start: 0, end: label.size })
  Unfinished { label, value: List.filled(label.size, 0), missing }
}

fn Unfinished.stage(self) -> Stage { @asking.stage() }

fn Unfinished.is_empty(self) -> Bool { @missing.runs[0].size() == @label.size }

fn Unfinished.bytes_in(self) -> i128 { @label.size - @missing.runs.sum(run => i128(run.size())) }

// Returns the item, if this piece completes it.
fn Unfinished.add(edit self, piece: Piece) -> Item? {
  proved require piece.label == @label and @asking.requests_left > 0
  claim @label == old @label and @stage() != :given_up
  claim if result is some(item) { @label.names(item) }
  claim every whole: Item {
    if (old self).is_true_to(whole) and piece.is_true_to(whole) {
      @is_true_to(whole) and if result is some(item) and @label.names(whole) { item == whole }
    }
  }

  range = piece.range()
  @asking.hear_piece(has_new_bytes: @missing.overlaps(range))
  @value[range.start..range.end].copy_from(piece.bytes)
  @missing.remove(range)
  if not @missing.is_empty() { return none }

  // If a piece was damaged, there's no telling which, so all of them have to come again.
  item = Item { key: @label.key, version: @label.version, value: @value }
  self = Unfinished.new(@label)
  if store.fingerprint(item) == @label.fingerprint { item } else { none }
}

pub type Inbox {
  pub readonly values: List<Unfinished>,

  // The values that there was no room for, by key, with the longest wait first.
  pub readonly line: Map<u32, Label> = Map(),

  // Values that were fetched whole, and then lost a tie. Fetching them again could keep their
  // holders from ever sending anything else.
  pub readonly losers: Map<u32, List<Label>> = Map(),
}
  claim @values.size <= 4

pub fn Inbox.new() -> Inbox { Inbox { values: [] } }

// Whether the node is asking for pieces or waiting for them.
pub fn Inbox.is_fetching(self) -> Bool { @values.any(each => each.stage() != :given_up) }

pub fn Inbox.has_room_for(self, label: Label) -> Bool {
  @values.size < max_unfinished or @values.any(each => each.label == label)
}

pub fn Inbox.has_request_due(self) -> Bool { @values.any(each => each.stage() == :due) }

pub fn Inbox.hear_notice(edit self, label: Label) { _ = @hear_holder(label, :notice) }

// Notes that a neighbor holds a value, and returns where that's kept, or none if there's no room.
fn Inbox.hear_holder(edit self, label: Label, source: Source) -> Size? {
  claim if result is some(at) {
    at < @values.size and @values[at].label == label and @values[at].asking.requests_left > 0
  } else {
    not (old self).has_room_for(label)
  }

  claim every each in @values { each.label == label or (old self).has(each.label) }
  claim every _, waiting in @line { waiting == label or (old self).is_in_line(waiting) }
  claim @stays_true(old self)

  if @values.find_where(each => each.label == label) is some(at) {
    @values[at].asking.hear_holder()
    return at
  }

  if @values.size < max_unfinished {
    @values.push(Unfinished.new(label))
  } else if @find_spare(label, source) is some(spare) {
    @swap_in(spare, label, if @has_later(label) { :despite_later } else { :ordinary })
  } else {
    @join_line(label)
    return none
  }

  @values.size - 1
}

// Keeps a piece if there's room, and returns the item if that completes it.
pub fn Inbox.hear_piece(edit self, piece: Piece) -> Item? {
  claim if result is some(item) {
    piece.label.names(item)
  } else {
    @is_fetching() or not (old self).has_room_for(piece.label)
  }

  claim every _, waiting in @line { waiting == piece.label or (old self).is_in_line(waiting) }
  claim every each in @values { each.label == piece.label or (old self).has(each.label) }
  claim every whole: Item {
    if (old self).is_true_to(whole) and piece.is_true_to(whole) {
      @is_true_to(whole) and if result is some(item) and piece.label.names(whole) { item == whole }
    }
  }

  at = try @hear_holder(piece.label, :piece)
  item = try @values[at].add(piece)
  _ = @values.remove(at)
  item
}

// A neighbor's request for anything that this node lacks counts as its own, so a crowd asks once.
// Returns whether that used up the node's last request.
pub fn Inbox.hear_request(edit self, request: Request) -> Bool {
  claim @stays_true(old self)
  claim every each in @values { (old self).has(each.label) }
  claim if result or @is_fetching() { (old self).is_fetching() }

  at = @values.find_where(each => each.label == request.label) else return false
  edit ours = @values[at]
  if not ours.asking.may_leave_request(has_bytes_in: not ours.is_empty()) { return false }
  if not request.ranges.any(range => ours.missing.overlaps(range)) { return false }
  ours.asking.leave_request()
}

// An overdue value goes first, then a key's latest version, and then the value that has gone
// unanswered the fewest times.
pub fn Inbox.next_request(edit self, max_ranges: Size) -> Request {
  proved require @has_request_due() and max_ranges > 0
  claim (old self).has(result.label) and result.ranges.size <= max_ranges
  claim (old self).lacks(result) and @stays_true(old self)
  claim every each in @values { (old self).has(each.label) }

  at = @values.find_min_by(
    each => (
      each.stage() != :due,
      not each.asking.is_overdue(),
      @has_later(each.label),
      -Int(each.asking.requests_left),
    )
  ) else panic("a request is due")
  edit asked = @values[at]
  asked.asking.note_own_request()

  // allow(slow-guard): the guard only reads one message's ranges.
  Request { label: asked.label, ranges: asked.missing.runs.first_items(max_ranges) }
}

pub fn Inbox.end_turn(edit self) {
  claim @stays_true(old self)
  claim every each in @values { (old self).has(each.label) }
  claim if @is_fetching() { (old self).is_fetching() }

  for edit each in @values { each.asking.end_turn() }
}

pub fn Inbox.note_loser(edit self, label: Label) {
  edit known = @losers.get_or_insert(label.key, [])
  known = known.last_items(max_losers - 1) + [label]
}

pub fn Inbox.is_loser(self, label: Label) -> Bool {
  @losers.get(label.key) is some(known) and known.has(label)
}

// Drops the values that the store now has, or has a later version of.
pub fn Inbox.keep_wanted(edit self, held: Store) {
  claim every each in @values { (old @values).has(each) and held.wants(each.label) }

  @values.retain(each => held.standing(each.label) == :wanted)
}

// Where a value that needs a place has come from.
type Source = notice | piece | line

// How a value holds its place against a new one. An idle one makes way first, and a firm one never.
type Hold = idle | outdated | firm

// Returns the value that makes way for a new one: the emptiest of those with the weakest hold.
fn Inbox.find_spare(self, new: Label, source: Source) -> Size? {
  var weakest: (Int, i128, Size)? = none
  for at, value in @values {
    hold = @hold_of(value, new, source)
    if hold == :firm { continue }

    rank = (Int(hold), value.bytes_in(), at)
    if weakest is not some(lowest) or rank < lowest { weakest = rank }
  }

  (_, _, spare) = try weakest
  spare
}

// A value that's still on its way is firm, or five values could keep pushing each other out.
fn Inbox.hold_of(self, value: Unfinished, new: Label, source: Source) -> Hold {
  outcome = value.asking.outcome()
  hold: Hold = if is_idle(source, value.stage(), outcome, value.is_empty(), value.admission) {
    :idle
  } else if source != :line and @is_outdated(value, new) {
    :outdated
  } else {
    return :firm
  }

  if @is_protected(value) { :firm } else { hold }
}

// The first column is about the new value, and the rest are about the one that has the place.
table is_idle(
  source: Source,
  stage: Stage,
  outcome: Outcome,
  is_empty: Bool,
  admission: Admission,
) -> Bool {
  _      | :given_up | _           | _    | _         => true

  // A piece shows that the new value is really on its way.
  :piece | _         | _           | true | _         => true

  // Holders that can't hear this node mustn't keep the inbox full with their notices. An empty
  // value loses nothing, since its first piece can take a place again.
  :line  | _         | :stalled    | _    | _         => true
  :line  | _         | :unanswered | true | :ordinary => true
  _      | _         | _           | _    | _         => false
}

// One key's versions mustn't fill the inbox.
fn Inbox.is_outdated(self, value: Unfinished, new: Label) -> Bool {
  value.admission == :ordinary and (is_later(new, value.label) or @has_later(value.label))
}

// The fullest value never goes while another has no bytes in. Notices could otherwise undo all that
// a busy holder had sent, each time that it turned to something else.
fn Inbox.is_protected(self, value: Unfinished) -> Bool {
  if value.is_empty() or not @values.any(each => each.is_empty()) { return false }

  bytes = value.bytes_in()
  @values.all(each => each.bytes_in() <= bytes)
}

fn Inbox.has_later(self, label: Label) -> Bool { @values.any(each => is_later(each.label, label)) }

fn is_later(label: Label, other: Label) -> Bool {
  label.key == other.key and label.version > other.version
}

// The new value is overdue, or it could lose its own place before this node had asked for it.
fn Inbox.swap_in(edit self, spare: Size, label: Label, admission: Admission) {
  require spare < @values.size

  _ = @values.remove(spare)
  @values.push(Unfinished { ..Unfinished.new(label), asking: Asking.overdue(), admission })
}

// A key's earliest version stands for it, since a later one may be out of this node's reach.
fn Inbox.join_line(edit self, label: Label) {
  may_join = if @line.get(label.key) is some(waiting) {
    is_later(waiting, label)
  } else {
    @line.size < max_line
  }

  if may_join { @line[label.key] = label }
}

// Lets the first value in the line take a place, if another makes way. Call this at each turn.
pub fn Inbox.move_line(edit self, held: Store) {
  claim @stays_true(old self) and if @is_fetching() { (old self).is_fetching() }
  claim every _, waiting in @line { (old self).is_in_line(waiting) }
  claim every each in @values {
    (old self).has(each.label) or ((old self).is_in_line(each.label) and held.wants(each.label))
  }

  if not @is_fetching() { @line.clear() }

  @line.retain((_, label) => held.standing(label) == :wanted)
  label = @line.values().first() else return
  spare = @find_spare(label, :line) else return
  @line.retain((key, _) => key != label.key)

  // If there's room, no value has to make way. Either this one has a place already, or its next
  // notice or piece will take the free one. The closing search, which was planned when it was
  // turned away, asks for that notice if none comes.
  if @has_room_for(label) or @is_loser(label) { return }
  @swap_in(spare, label, :from_line)
}

pub spec fn Inbox.has(self, label: Label) -> Bool {
  any each in @values { each.label == label }
}

pub spec fn Inbox.is_in_line(self, label: Label) -> Bool {
  any _, waiting in @line { waiting == label }
}

// Whether every byte that's in is this item's, if the value has this item's label.
pub spec fn Unfinished.is_true_to(self, whole: Item) -> Bool {
  if @label.names(whole) {
    every at in 0..@value.size { covers(@missing.runs, at) or @value[at] == whole.value[at] }
  }
}

pub spec fn Inbox.is_true_to(self, whole: Item) -> Bool {
  every each in @values { each.is_true_to(whole) }
}

pub spec fn Inbox.stays_true(self, earlier: Inbox) -> Bool {
  every whole: Item {
    if earlier.is_true_to(whole) { @is_true_to(whole) }
  }
}

// Whether all that a request asks for is missing.
pub spec fn Inbox.lacks(self, request: Request) -> Bool {
  any each in @values {
    each.label == request.label and every range in request.ranges { each.missing.runs.has(range) }
  }
}
