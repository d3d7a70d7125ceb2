// A node's items, and what it knows of how its neighbors' differ. This decides what the node says,
// and the timer decides when.

import ./config { MessageSize }
import ./messages { Entry, Message, Routine, VersionList }
import ./store { Item, Span, Store, all_keys }

pub type Replica {
  pub readonly max_message_size: MessageSize,
  pub readonly store: Store = Store.new(),

  // The keys of the items that a neighbor may be waiting for, with the longest wait first.
  owed: Set<u32> = Set(),
}

pub fn Replica.new(max_message_size: MessageSize) -> Replica { Replica { max_message_size } }

pub fn Replica.max_value_size(self) -> Int {
  @max_message_size - messages.items_header_size - messages.item_header_size
}

// Whether there's no difference to follow up.
pub fn Replica.is_settled(self) -> Bool { @owed.is_empty() }

// Keeps an item if it's news, and says whether it was. News is passed on.
pub fn Replica.adopt(edit self, item: Item) -> Bool {
  require item.value.size <= @max_value_size()

  if not @store.merge(item) { return false }
  _ = @owed.add(item.key)
  true
}

// Learns from a neighbor's message, and returns whether it showed a difference. Items that were
// news are added to `adopted`.
pub fn Replica.hear(edit self, message: Message, edit adopted: List<Item>) -> Bool {
  match message {
    :routine(routine) => @hear_hash(all_keys, routine.salt, routine.hash)
    :summary(summary) => {
      var differs = false
      for part in summary.parts {
        if @hear_hash(part.span, summary.salt, part.hash) { differs = true }
      }

      differs
    }
    :versions(list) => @hear_versions(list)
    :items(items) => @hear_items(items, edit adopted)
  }
}

fn Replica.hear_hash(self, span: Span, salt: u16, hash: u32) -> Bool {
  @store.hash(span, salt) != hash
}

fn Replica.hear_versions(edit self, list: VersionList) -> Bool {
  ours = @entries(list.span, list.salt)
  theirs = Map.of(list.entries, entry => (entry.key, entry))
  for entry in ours {
    if is_needed(entry, theirs.get(entry.key)) { _ = @owed.add(entry.key) }
  }

  ours != list.entries
}

// Whether a node that holds `theirs` should be sent `ours`. A tag doesn't say which of two values
// wins a tie, so that's settled by sending one.
fn is_needed(ours: Entry, theirs: Entry?) -> Bool {
  held = theirs else return true
  held.version < ours.version or (held.version == ours.version and held.tag != ours.tag)
}

fn Replica.hear_items(edit self, items: [Item], edit adopted: List<Item>) -> Bool {
  var differs = false
  for item in items {
    if @store.get(item.key) == item {
      // Someone else has just said what this node would have.
      if @owed.has(item.key) { @owed.retain(key => key != item.key) }
      continue
    }

    differs = true
    if @adopt(item) { adopted.push(item) } else { _ = @owed.add(item.key) }
  }

  differs
}

// Returns the next message about a difference, or none if there's none to follow up.
pub fn Replica.next_repair(edit self) -> Message? {
  if @owed.is_empty() { none } else { @send_owed() }
}

pub fn Replica.routine_summary(self, salt: u16) -> Routine {
  Routine { salt, hash: @store.hash(all_keys, salt) }
}

// Takes items from the front of the queue until the message is full.
fn Replica.send_owed(edit self) -> Message {
  var items = List<Item>(), room = @max_message_size - messages.items_header_size
  for key in @owed {
    item = @store.get(key) else panic("only an item that's held is owed")
    size = messages.item_header_size + item.value.size
    if size > room { break }
    room -= size
    items.push(item)
  }

  sent = Set.of(items.map(item => item.key))
  @owed.retain(key => not sent.has(key))
  :items(items)
}

fn Replica.entries(self, span: Span, salt: u16) -> List<Entry> {
  (start, end) = @store.positions(span)
  var entries = List<Entry>()
  for at in start..end {
    item = @store.items[at]
    entries.push(Entry { key: item.key, version: item.version, tag: @store.tag(at, salt) })
  }

  entries
}
