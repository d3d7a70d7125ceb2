// What nodes say to each other, and its form on the air.
//
// A message begins with a byte for its kind. Numbers are big-endian, and these are their sizes in
// bytes. What's in brackets repeats until the message ends.
//
//     1  routine    salt 2, hash 4
//     2  summary    salt 2, first key 4, [last key 4, hash 4]
//     3  versions   salt 2, first key 4, last key 4, [key 4, version 4, tag 2]
//     4  items      [key 4, version 4, size 2, value]
//     5  notice     label 18
//     6  request    label 18, [start 2, end 2]
//     7  piece      label 18, start 2, [byte 1]
//
// The last three are about a large value, which is one that doesn't fit in a message of items. Its
// label is its item's key 4, version 4, size 2 and fingerprint 8. A start or an end counts bytes
// from the beginning of the value, and a range stops short of its end. A request has at least one
// range. Each range and each piece has at least one byte, and lies inside the value.
//
// A check is a summary with one part, which covers all keys. A search always has more parts.
//
// The hashes are part of the format too, and tests/wire.tests fixes their values.
//
// - An item's fingerprint is the SipHash-1-3, with a key of zeros, of its version and its key, each
//   as 4 little-endian bytes, followed by its value.
// - Its salted hash is SplitMix64's output for the state `fingerprint + salt * 0x9e3779b97f4a7c15`.
// - A tag is the low 16 bits of that. A span's hash is the low 32 bits of the sum over its items.

import cursor { Cursor }
import ./config { MessageSize }
import ./ranges { Range }
import ./store { Item, Label, Span, all_keys }

pub type Message =
  | routine(Routine)
  | summary(Summary)
  | versions(VersionList)
  | items(List<Item>)
  | notice(Label)
  | request(Request)
  | piece(Piece)

// The routine summary, which is one hash of everything that the sender holds.
pub data Routine { salt: u16, hash: u32 }

// A range of keys, split into parts that each have a hash.
pub data Summary { salt: u16, parts: List<Part> } where are_consecutive(parts)
pub data Part { span: Span, hash: u32 }

// Whether this is a check, and not a step in a search.
internal fn Summary.is_check(self) -> Bool { @parts.size == 1 and @parts[0].span == all_keys }

// Every item that the sender holds in a span, so a key that's left out is one that it lacks.
pub data VersionList { salt: u16, span: Span, entries: List<Entry> }
  where are_in_order(entries, span)

pub data Entry { key: u32, version: u32, tag: u16 }

// Some of the bytes of a large value that the sender lacks.
pub data Request { label: Label, ranges: List<Range> } where are_inside(ranges, label)

// Some of the bytes of a large value that the sender holds.
pub data Piece { label: Label, start: u16, bytes: List<u8> }
  where 0 < bytes.size <= Int(label.size) - start

pub fn Piece.range(self) -> Range { Range { start: @start, end: u16(@start + @bytes.size) } }

// Whether a piece has this item's bytes, if it has this item's label.
pub spec fn Piece.is_true_to(self, whole: Item) -> Bool {
  if @label.names(whole) { @bytes == whole.value[@start..@start + @bytes.size] }
}

// The bytes weren't written by Message.encode, or were damaged on the way.
pub data Malformed {}

Malformed is Shown {
  fn text(self) -> Text { "the bytes aren't a valid message" }
}

pub const routine_size = 7
pub const summary_header_size = 7
pub const part_size = 8
pub const versions_header_size = 11
pub const entry_size = 10
pub const items_header_size = 1
pub const item_header_size = 10
pub const notice_size = 19
pub const request_header_size = 19
pub const range_size = 4
pub const piece_header_size = 21

// The largest value that fits in a message by itself.
pub fn max_small_size(message_size: MessageSize) -> Int {
  message_size - items_header_size - item_header_size
}

fn are_consecutive(parts: [Part]) -> Bool {
  parts.size > 0
    and every i in 1..parts.size { Int(parts[i].span.first) == Int(parts[i - 1].span.last) + 1 }
}

fn are_in_order(entries: [Entry], span: Span) -> Bool {
  (entries.all(entry => span.has(entry.key)))
    and every i in 1..entries.size { entries[i - 1].key < entries[i].key }
}

fn are_inside(ranges: [Range], label: Label) -> Bool {
  ranges.size > 0 and ranges.all(range => range.end <= label.size)
}

// Returns the bytes to broadcast.
pub fn Message.encode(self) -> List<u8> {
  claim result.size == @size()
  claim result == @bytes()

  var out = List<u8>()
  match self {
    :routine(routine) => {
      out.push(1)
      out.put_be16(routine.salt)
      out.put_be32(routine.hash)
    }
    :summary(summary) => {
      out.push(2)
      out.put_be16(summary.salt)
      out.put_be32(summary.parts[0].span.first)
      for at, part in summary.parts {
        invariant out == [2] + summary_header(summary) + summary.parts[..at].flat_map(part_bytes)

        out.put_be32(part.span.last)
        out.put_be32(part.hash)
      }
    }
    :versions(list) => {
      out.push(3)
      out.put_be16(list.salt)
      out.put_be32(list.span.first)
      out.put_be32(list.span.last)
      for at, entry in list.entries {
        invariant out == [3] + list_header(list) + list.entries[..at].flat_map(entry_bytes)

        out.put_be32(entry.key)
        out.put_be32(entry.version)
        out.put_be16(entry.tag)
      }
    }
    :items(items) => {
      out.push(4)
      for at, item in items {
        invariant out == [4] + items[..at].flat_map(item_bytes)

        out.put_be32(item.key)
        out.put_be32(item.version)
        out.put_be16(u16(item.value.size))
        out.extend(item.value)
      }
    }
    :notice(label) => {
      out.push(5)
      put_label(edit out, label)
    }
    :request(request) => {
      out.push(6)
      put_label(edit out, request.label)
      for at, range in request.ranges {
        invariant out
          == [6] + label_bytes(request.label) + request.ranges[..at].flat_map(range_bytes)

        out.put_be16(range.start)
        out.put_be16(range.end)
      }
    }
    :piece(piece) => {
      out.push(7)
      put_label(edit out, piece.label)
      out.put_be16(piece.start)
      out.extend(piece.bytes)
    }
  }

  out
}

fn put_label(edit out: List<u8>, label: Label) {
  claim out == old out + label_bytes(label)

  out.put_be32(label.key)
  out.put_be32(label.version)
  out.put_be16(label.size)
  out.put_be64(label.fingerprint)
}

// The number of bytes that a message takes on the air.
pub spec fn Message.size(self) -> Int {
  match self {
    :routine(_) => routine_size
    :summary(summary) => summary_header_size + summary.parts.size * part_size
    :versions(list) => versions_header_size + list.entries.size * entry_size
    :items(items) => items_header_size + items.sum(item => item_header_size + item.value.size)
    :notice(_) => notice_size
    :request(request) => request_header_size + request.ranges.size * range_size
    :piece(piece) => piece_header_size + piece.bytes.size
  }
}

// Reads a message that was overheard.
pub fn decode(bytes: [u8]) -> Message fails Malformed {
  claim every message: Message {
    if bytes == message.bytes() { succeeds and result == message }
  }

  var input = cursor.new(bytes)
  message = read_message(edit input) catch _ { fail Malformed {} }
  if not input.is_at_end() { fail Malformed {} }
  message
}

fn read_message(edit input: Cursor) -> Message {
  claim every message: Message {
    if old input.rest == message.bytes() {
      succeeds and result == message and input.rest.is_empty()
    }
  }

  match input.u8() {
    1 => :routine(Routine { salt: input.be16(), hash: input.be32() })
    2 => :summary(read_summary(edit input))
    3 => :versions(read_versions(edit input))
    4 => :items(read_items(edit input))
    5 => :notice(read_label(edit input))
    6 => :request(read_request(edit input))
    7 => :piece(read_piece(edit input))
    else => fail Malformed {}
  }
}

fn read_summary(edit input: Cursor) -> Summary {
  claim every sent: Summary {
    if old input.rest == summary_bytes(sent) { succeeds and result == sent and input.is_at_end() }
  }

  salt = input.be16()
  var first = Int(input.be32()), parts = List<Part>()
  while not input.is_at_end() {
    invariant every sent: Summary {
      if old input.rest == summary_bytes(sent) {
        salt == sent.salt
          and has_read(parts, sent.parts, input.rest, part_bytes)
          and (parts.size == sent.parts.size or first == sent.parts[parts.size].span.first)
      }
    }

    prove every sent: Summary {
      if old input.rest == summary_bytes(sent) {
        parts.size < sent.parts.size
          and input.rest
            == part_bytes(sent.parts[parts.size])
              + sent.parts[parts.size + 1..].flat_map(part_bytes)
      }
    }

    part = read_part(edit input, first)
    parts.push(part)
    first = Int(part.span.last) + 1
  }

  if not are_consecutive(parts) { fail Malformed {} }
  Summary { salt, parts }
}

fn read_part(edit input: Cursor, first: Int) -> Part {
  claim every sent: Part {
    if (old input.rest).starts_with(part_bytes(sent)) and first == sent.span.first {
      succeeds and result == sent and old input.rest == part_bytes(sent) + input.rest
    }
  }

  span = checked_span(first, input.be32())
  Part { span, hash: input.be32() }
}

fn read_versions(edit input: Cursor) -> VersionList {
  claim every sent: VersionList {
    if old input.rest == list_bytes(sent) { succeeds and result == sent and input.is_at_end() }
  }

  salt = input.be16()
  span = checked_span(input.be32(), input.be32())
  var entries = List<Entry>()
  while not input.is_at_end() {
    invariant every sent: VersionList {
      if old input.rest == list_bytes(sent) {
        salt == sent.salt
          and span == sent.span
          and has_read(entries, sent.entries, input.rest, entry_bytes)
      }
    }

    prove every sent: VersionList {
      if old input.rest == list_bytes(sent) {
        entries.size < sent.entries.size
          and input.rest
            == entry_bytes(sent.entries[entries.size])
              + sent.entries[entries.size + 1..].flat_map(entry_bytes)
      }
    }

    entries.push(read_entry(edit input))
  }

  if not are_in_order(entries, span) { fail Malformed {} }
  VersionList { salt, span, entries }
}

fn read_entry(edit input: Cursor) -> Entry {
  claim every sent: Entry {
    if (old input.rest).starts_with(entry_bytes(sent)) {
      succeeds and result == sent and old input.rest == entry_bytes(sent) + input.rest
    }
  }

  Entry { key: input.be32(), version: input.be32(), tag: input.be16() }
}

fn read_items(edit input: Cursor) -> List<Item> {
  claim every sent: List<Item> {
    if old input.rest == sent.flat_map(item_bytes) {
      succeeds and result == sent and input.is_at_end()
    }
  }

  var items = List<Item>()
  while not input.is_at_end() {
    invariant every sent: List<Item> {
      if old input.rest == sent.flat_map(item_bytes) {
        has_read(items, sent, input.rest, item_bytes)
      }
    }

    prove every sent: List<Item> {
      if old input.rest == sent.flat_map(item_bytes) {
        items.size < sent.size
          and input.rest
            == item_bytes(sent[items.size]) + sent[items.size + 1..].flat_map(item_bytes)
      }
    }

    items.push(read_item(edit input))
  }

  items
}

fn read_item(edit input: Cursor) -> Item {
  claim every sent: Item {
    if (old input.rest).starts_with(item_bytes(sent)) {
      succeeds and result == sent and old input.rest == item_bytes(sent) + input.rest
    }
  }

  key = input.be32()
  version = input.be32()
  size = input.be16()
  Item { key, version, value: input.bytes(size) }
}

fn read_label(edit input: Cursor) -> Label {
  claim every sent: Label {
    if (old input.rest).starts_with(label_bytes(sent)) {
      succeeds and result == sent and old input.rest == label_bytes(sent) + input.rest
    }
  }

  key = input.be32()
  version = input.be32()
  size = input.be16()
  if size == 0 { fail Malformed {} }
  Label { key, version, size, fingerprint: input.be64() }
}

fn read_request(edit input: Cursor) -> Request {
  claim every sent: Request {
    if old input.rest == request_bytes(sent) { succeeds and result == sent and input.is_at_end() }
  }

  label = read_label(edit input)
  var ranges = List<Range>()
  while not input.is_at_end() {
    invariant every sent: Request {
      if old input.rest == request_bytes(sent) {
        label == sent.label and has_read(ranges, sent.ranges, input.rest, range_bytes)
      }
    }

    prove every sent: Request {
      if old input.rest == request_bytes(sent) {
        ranges.size < sent.ranges.size
          and input.rest
            == range_bytes(sent.ranges[ranges.size])
              + sent.ranges[ranges.size + 1..].flat_map(range_bytes)
      }
    }

    ranges.push(read_range(edit input))
  }

  if not are_inside(ranges, label) { fail Malformed {} }
  Request { label, ranges }
}

fn read_range(edit input: Cursor) -> Range {
  claim every sent: Range {
    if (old input.rest).starts_with(range_bytes(sent)) {
      succeeds and result == sent and old input.rest == range_bytes(sent) + input.rest
    }
  }

  start = input.be16()
  end = input.be16()
  if start >= end { fail Malformed {} }
  Range { start, end }
}

fn read_piece(edit input: Cursor) -> Piece {
  claim every sent: Piece {
    if old input.rest == piece_bytes(sent) { succeeds and result == sent and input.is_at_end() }
  }

  label = read_label(edit input)
  start = input.be16()
  bytes = input.bytes(input.remaining())
  if not (0 < bytes.size <= Int(label.size) - start) { fail Malformed {} }
  Piece { label, start, bytes }
}

fn checked_span(first: Int, last: u32) -> Span {
  if not (0 <= first <= last) { fail Malformed {} }
  Span { first: u32(first), last }
}

// The format at the top of this file, as the claims see it.
pub spec fn Message.bytes(self) -> List<u8> {
  match self {
    :routine(routine) => [1] + be16(routine.salt) + be32(routine.hash)
    :summary(summary) => [2] + summary_bytes(summary)
    :versions(list) => [3] + list_bytes(list)
    :items(items) => [4] + items.flat_map(item_bytes)
    :notice(label) => [5] + label_bytes(label)
    :request(request) => [6] + request_bytes(request)
    :piece(piece) => [7] + piece_bytes(piece)
  }
}

spec fn summary_header(summary: Summary) -> List<u8> {
  be16(summary.salt) + be32(summary.parts[0].span.first)
}

spec fn list_header(list: VersionList) -> List<u8> {
  be16(list.salt) + be32(list.span.first) + be32(list.span.last)
}

spec fn part_bytes(part: Part) -> List<u8> { be32(part.span.last) + be32(part.hash) }

spec fn entry_bytes(entry: Entry) -> List<u8> {
  be32(entry.key) + be32(entry.version) + be16(entry.tag)
}

spec fn item_bytes(item: Item) -> List<u8> {
  be32(item.key) + be32(item.version) + be16(item.value.size) + item.value
}

spec fn label_bytes(label: Label) -> List<u8> {
  be32(label.key) + be32(label.version) + be16(label.size) + big_endian_bytes(label.fingerprint, 8)
}

spec fn range_bytes(range: Range) -> List<u8> { be16(range.start) + be16(range.end) }

spec fn request_bytes(request: Request) -> List<u8> {
  label_bytes(request.label) + request.ranges.flat_map(range_bytes)
}

spec fn piece_bytes(piece: Piece) -> List<u8> {
  label_bytes(piece.label) + be16(piece.start) + piece.bytes
}

spec fn be16(number: Int) -> List<u8> { big_endian_bytes(number, 2) }
spec fn be32(number: Int) -> List<u8> { big_endian_bytes(number, 4) }

spec fn summary_bytes(summary: Summary) -> List<u8> {
  summary_header(summary) + summary.parts.flat_map(part_bytes)
}

spec fn list_bytes(list: VersionList) -> List<u8> {
  list_header(list) + list.entries.flat_map(entry_bytes)
}

// Whether a reader has found the first of the records that were sent, and has the others left.
spec fn has_read<T: Exact>(found: [T], sent: [T], rest: [u8], bytes_of: fn(T) -> List<u8>) -> Bool {
  found.size <= sent.size
    and identical(found, sent[..found.size])
    and rest == sent[found.size..].flat_map(bytes_of)
}
