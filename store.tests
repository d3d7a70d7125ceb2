fn item(key: u32, version: u32, value: Str) -> Item {
  Item { key, version, value: copy value.bytes }
}

fn store_of(items: [Item]) -> Store {
  var store = Store.new()
  for each in items { _ = store.merge(each) }
  store
}

test "only a newer item replaces the one that's held" {
  var store = store_of([item(7, 2, "m")])
  expect not store.merge(item(7, 1, "z"))
  expect not store.merge(item(7, 2, "m"))
  expect store.merge(item(7, 3, "a"))
  expect store.items == [item(7, 3, "a")]
}

test "a tie between versions goes to the value that sorts later" {
  var store = store_of([item(7, 2, "m")])
  expect not store.merge(item(7, 2, "az"))
  expect store.merge(item(7, 2, "ma"))
}

test "a span includes both its ends" {
  store = store_of([item(last_key, 1, ""), item(5, 1, ""), item(0, 1, ""), item(9, 1, "")])
  expect store.positions(all_keys) == (0, 4)
  expect store.positions(Span { first: 5, last: 9 }) == (1, 3)
  expect store.positions(Span { first: 6, last: 8 }) == (2, 2)
}

test "slots cover every key" {
  expect Store.new().span_of(0, 1) == all_keys
  store = store_of([item(10, 1, ""), item(20, 1, ""), item(30, 1, "")])
  expect store.span_of(0, 1) == Span { first: 0, last: 10 }
  expect store.span_of(1, 2) == Span { first: 11, last: 20 }
  expect store.span_of(2, 3) == Span { first: 21, last: last_key }
  expect store.slots_touching(Span { first: 10, last: 21 }) == (0, 3)
  expect store.slots_within(Span { first: 10, last: 21 }) == (1, 2)
  expect store.slots_within(Span { first: 12, last: 15 }) == (2, 2)
  expect store.slots_within(all_keys) == (0, 3)
}

// There are few of each, so that keys and versions often clash.
type Few = u8 where it < 3

test "the order that items arrive in doesn't matter" (drawn: List<(Few, Few, Few)>, salt: u16) {
  items = drawn.map(((key, version, value)) => item(key, version, "{value}"))
  forward = store_of(items)
  backward = store_of(items.reversed())
  expect forward.items == backward.items
  expect forward.hash(all_keys, salt) == backward.hash(all_keys, salt)
}

test "a change of key, version or value shows in the hash of its span, and no other" {
  common = item(1, 1, "a")
  before = store_of([common, item(20, 1, "a")])
  after = store_of([common, each(item(21, 1, "a"), item(20, 2, "a"), item(20, 1, "b"))])
  low = Span { first: 0, last: 19 }
  high = Span { first: 20, last: 29 }
  expect before.hash(low, 0) == after.hash(low, 0)
  expect before.hash(high, 0) != after.hash(high, 0)
  expect before.tag(1, 0) != after.tag(1, 0)
}

test "tags that collide with one salt don't with another" {
  ours = store_of([item(1, 1, "a")])
  theirs = store_of([item(1, 1, "b")])
  var collisions = 0
  for salt in 0..=0xffff {
    if ours.tag(0, u16(salt)) == theirs.tag(0, u16(salt)) { collisions += 1 }
  }

  expect collisions < 8
}
