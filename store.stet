// The items that a node holds, in order of key, and the hashes that nodes compare them by.

import siphash

// A message has two bytes for a value's size.
pub data Item { key: u32, version: u32, value: List<u8> } where value.size <= 0xffff

// Whether this item should replace another with the same key. Two nodes may publish the same
// version at once, so a tie goes to the value that sorts later.
pub fn Item.supersedes(self, other: Item) -> Bool {
  claim result == is_newer(self, other)

  @version > other.version or (@version == other.version and @value > other.value)
}

// The claims use this, so that a slip in `supersedes` can't change them too.
pub spec fn is_newer(item: Item, other: Item) -> Bool {
  if item.version == other.version {
    item.value > other.value
  } else {
    item.version > other.version
  }
}

// Whether an item is newer than each of the known ones that has its key.
pub spec fn is_news(item: Item, known: [Item]) -> Bool {
  every other in known { other.key != item.key or is_newer(item, other) }
}

// The items that were news when their turn came, in the order that they arrived.
pub spec fn news_in(arrived: [Item], held: [Item]) -> [Item] {
  last = arrived.last() else return []
  before = arrived[..arrived.size - 1]
  if is_news(last, held) and is_news(last, before) {
    news_in(before, held) + [last]
  } else {
    news_in(before, held)
  }
}

// What stands for an item whose value is too large to send at once. The fingerprint tells apart
// values that share a key, a version and a size.
pub data Label { key: u32, version: u32, size: u16, fingerprint: u64 } where size > 0

pub spec fn Label.names(self, item: Item) -> Bool {
  @key == item.key
    and @version == item.version
    and @size == item.value.size
    and @fingerprint == fingerprint(item)
}

// Whether a label is of an earlier version of this item.
pub spec fn Label.is_before(self, item: Item) -> Bool {
  @key == item.key and @version < item.version
}

// The keys from first to last, including both.
pub data Span { first: u32, last: u32 } where first <= last

pub const last_key: u32 = 0xffff_ffff
pub const all_keys = Span { first: 0, last: last_key }

pub fn Span.has(self, key: u32) -> Bool { @first <= key <= @last }

// Each item's fingerprint is kept, so that hashing a span doesn't have to read the values.
pub type Store { pub readonly items: List<Item>, fingerprints: List<u64> }
  claim every i in 0..@items.size {
    every j in 0..i { @items[j].key < @items[i].key }
  }
  claim @fingerprints.size == @items.size
  claim every i, item in @items { @fingerprints[i] == fingerprint(item) }

pub fn Store.new() -> Store { Store { items: [], fingerprints: [] } }

// Returns where the item with this key is, or where it would go.
pub fn Store.position(self, key: u32) -> Size {
  claim result <= @items.size
  claim every i, item in @items { (i < result) == (item.key < key) }

  @items.partition_point(item => item.key < key)
}

// Returns the positions of the items in a span, from the first to one past the last.
pub fn Store.positions(self, span: Span) -> (Size, Size) {
  claim result.0 <= result.1 <= @items.size
  claim every i, item in @items { (result.0 <= i < result.1) == span.has(item.key) }
  claim @items[result.0..result.1] == within(@items, span) by {
    run_is_within(@items, span, result.0, result.1)
  }

  (@position(span.first), @items.partition_point(item => item.key <= span.last))
}

proof fn run_is_within(items: [Item], span: Span, start: Int, end: Int) {
  require 0 <= start <= end <= items.size
  require every i, item in items { (start <= i < end) == span.has(item.key) }
  claim items[start..end] == within(items, span)

  if items.size > 0 {
    last = items.size - 1
    run_is_within(items[..last], span, min(start, last), min(end, last))
  }
}

pub fn Store.find(self, key: u32) -> Size? {
  claim if result is some(at) {
    at < @items.size and @items[at].key == key
  } else {
    every item in @items { item.key != key }
  }

  at = @position(key)
  if at < @items.size and @items[at].key == key { at } else { none }
}

pub fn Store.get(self, key: u32) -> read Item? {
  claim if result is some(item) {
    item.key == key and @items.has(item)
  } else {
    every item in @items { item.key != key }
  }

  @items[try @find(key)]
}

pub fn Store.label(self, at: Size) -> Label {
  require at < @items.size and @items[at].value.size > 0
  claim result.names(@items[at])

  item = @items[at]
  size = u16(item.value.size)
  Label { key: item.key, version: item.version, size, fingerprint: @fingerprints[at] }
}

// How a label's item compares with the one that's held. One that ties is wanted, since only its
// bytes can say whether it wins.
pub type Standing = stale | held | wanted

pub fn Store.standing(self, label: Label) -> Standing {
  claim (result == :stale) == any item in @items { label.is_before(item) }
  claim (result == :held) == any item in @items { label.names(item) }
  claim (result == :wanted) == @wants(label)

  at = @find(label.key) else return :wanted
  if label.version < @items[at].version { return :stale }
  if @items[at].value.size == label.size and @label(at) == label { :held } else { :wanted }
}

pub spec fn Store.wants(self, label: Label) -> Bool {
  every item in @items { not label.names(item) and not label.is_before(item) }
}

// Keeps the item if its key is new or it supersedes the one that's held, and says whether it did.
pub fn Store.merge(edit self, item: Item) -> Bool {
  claim result == is_news(item, old @items)
  claim if result { @get(item.key) == item } else { identical(self, old self) }
  claim every other: u32 { other == item.key or @get(other) == (old self).get(other) }
  claim @is_as_new_as(old self)

  // A new key moves up those after it.
  spec is_new = result and (old self).get(item.key) is none
  claim @items.size == (old @items).size + Int(is_new)
  claim every key: u32 {
    @position(key) == (old self).position(key) + Int(is_new and item.key < key)
  }

  if @find(item.key) is some(at) {
    if not item.supersedes(@items[at]) { return false }
    @items[at] = item
    @fingerprints[at] = fingerprint(item)
  } else {
    place = @position(item.key)
    @items.insert(place, item)
    @fingerprints.insert(place, fingerprint(item))
  }

  true
}

// Whether each item of an earlier store is still here, at the same version or a later one, and
// hasn't given way to a value that loses a tie with it.
pub spec fn Store.is_as_new_as(self, earlier: Store) -> Bool {
  every key: u32 {
    if earlier.get(key) is some(was) {
      @get(key) is some(held) and held.version >= was.version and not is_newer(was, held)
    }
  }
}

// Whether every item is either as it was in an earlier store, or one of those that have arrived.
pub spec fn Store.only_gained(self, arrived: [Item], earlier: Store) -> Bool {
  every key: u32 {
    @get(key) == earlier.get(key) or any item in arrived { @get(key) == item }
  }
}

// Whether the store has these items, and is otherwise as it was earlier.
pub spec fn Store.has_just_added(self, added: [Item], earlier: Store) -> Bool {
  @only_gained(added, earlier) and every item in added { @get(item.key) == item }
}

// Whether the store has each of these items, or a newer one with its key.
pub spec fn Store.has_caught_up_with(self, arrived: [Item]) -> Bool {
  every item in arrived {
    @get(item.key) is some(held) and held.version >= item.version and not is_newer(item, held)
  }
}

// The keys are divided into slots, so that a node can also suspect the keys that it lacks. An
// item's slot has its key and the unused keys below it, and the last slot runs on to the last key.
// An empty store has one slot.
pub fn Store.slot_count(self) -> Size { max(@items.size, 1) }

pub fn Store.slot_of(self, key: u32) -> Size { min(@position(key), @slot_count() - 1) }

// Returns the keys of the slots from start up to end.
pub fn Store.span_of(self, start: Size, end: Size) -> Span {
  require start < end <= @slot_count()

  Span {
    first: if start == 0 { 0 } else { @items[start - 1].key + 1 },
    last: if end == @slot_count() { last_key } else { @items[end - 1].key },
  }
}

// Returns the slots that have any key in a span.
pub fn Store.slots_touching(self, span: Span) -> (Size, Size) {
  (@slot_of(span.first), @slot_of(span.last) + 1)
}

// Returns the slots that have all their keys in a span, which may be none.
pub fn Store.slots_within(self, span: Span) -> (Size, Size) {
  (start, end) = @slots_touching(span)
  outer = @span_of(start, end)
  inner_start = if outer.first < span.first { start + 1 } else { start }
  inner_end = if outer.last > span.last { end - 1 } else { end }
  (inner_start, max(inner_start, inner_end))
}

// Hashes the items in a span. Each message has a salt of its own, so two hashes that collide by
// chance won't hide a difference for long.
pub fn Store.hash(self, span: Span, salt: u16) -> u32 {
  claim result == hash_of(within(@items, span), salt)

  (start, end) = @positions(span)
  var sum: u32 = 0
  for at, each in @fingerprints[start..end] {
    invariant sum == hash_of(@items[start..start + at], salt)

    sum = sum +% salted(each, salt)
  }

  sum
}

pub spec fn within(items: [Item], span: Span) -> [Item] { items.filter(item => span.has(item.key)) }

// The hash and the tag that the format gives, which depend on nothing but the items and the salt.
pub spec fn hash_of(items: [Item], salt: u16) -> Int {
  items.sum(item => Int(salted(fingerprint(item), salt))) % 0x1_0000_0000
}

pub spec fn tag_of(item: Item, salt: u16) -> Int { Int(salted(fingerprint(item), salt)) % 0x1_0000 }

// A short hash of the item at a position, which tells apart two values that share a version.
pub fn Store.tag(self, at: Size, salt: u16) -> u16 {
  require at < @items.size
  claim result == tag_of(@items[at], salt)

  u16.wrap(salted(@fingerprints[at], salt))
}

// Every node has to get the same answer, so SipHash's key isn't a secret here.
pub fn fingerprint(item: Item) -> u64 {
  siphash.siphash13([0; 16], (u64(item.key) << 32) | u64(item.version), item.value)
}

// This is SplitMix64, started at the fingerprint and run for as many steps as the salt says.
fn salted(fingerprint: u64, salt: u16) -> u32 {
  var mixed = fingerprint +% u64(salt) *% 0x9e37_79b9_7f4a_7c15
  mixed = (mixed ^ (mixed >> 30)) *% 0xbf58_476d_1ce4_e5b9
  mixed = (mixed ^ (mixed >> 27)) *% 0x94d0_49bb_1331_11eb
  u32.wrap(mixed ^ (mixed >> 31))
}
