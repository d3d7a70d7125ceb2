// Spreads versioned items through a broadcast network, and stays nearly silent while neighbors
// agree.
//
// A Node has no radio, clock or source of randomness of its own. Pass what you overhear to `hear`,
// call `poll` at the time that `next_poll` gives, and broadcast what it returns. In each call,
// `now` is the time since any fixed point, such as the last boot, and `entropy` is a fresh random
// number.

pub module

import random
import ./config as configs
import ./messages
import ./replica { Replica }
import ./store { Store }
import ./timer { Timer }

pub type Config = configs.Config
pub type MessageSize = configs.MessageSize
pub type Item = store.Item
pub type Message = messages.Message
pub type Malformed = messages.Malformed

// These are what messages are made of. You only need them to look inside one.
pub type Routine = messages.Routine
pub type Summary = messages.Summary
pub type Part = messages.Part
pub type VersionList = messages.VersionList
pub type Entry = messages.Entry
pub type Span = store.Span

// An item's value wouldn't fit in a message of the Config's max_message_size.
pub data TooLarge { key: u32, size: Int, limit: Int }

TooLarge is Shown {
  fn text(self) -> Text {
    "item {@key} has {@size} bytes, but max_message_size only leaves room for {@limit}"
  }
}

// An item is at the last version that 32 bits can count.
pub data OutOfVersions { key: u32 }

OutOfVersions is Shown {
  fn text(self) -> Text { "item {@key} has no versions left" }
}

pub type Node { replica: Replica, timer: Timer }
  // No item is ever lost, and no version ever decreases.
  claim every method { @replica.store.is_as_new_as(old @replica.store) }

  // The limits stay as they were given, and the Timer keeps the interval within them.
  claim every method { @timer.config == old @timer.config }

// Reads the bytes that another node made with `message.encode()`.
pub fn decode(bytes: [u8]) -> Message fails Malformed { messages.decode(bytes) }

// Starts a node that holds nothing.
pub fn Node.new(config: Config, now: Duration, entropy: u64) -> Node {
  claim result.timer.config == config and result.interval() == config.shortest_interval

  start(config, Store.new(), now, entropy)
}

// Starts a node with the items that it saved before a restart, in any order. They aren't news, so
// they're only sent to a neighbor that turns out to need them.
pub fn Node.restore(config: Config, saved: [Item], now: Duration, entropy: u64) -> Node
    fails TooLarge {
  claim if succeeds {
    result.timer.config == config and result.interval() == config.shortest_interval
  }

  var held = Store.new()
  for item in saved {
    check_size(config, item.key, item.value)
    _ = held.merge(item)
  }

  start(config, held, now, entropy)
}

fn start(config: Config, take held: Store, now: Duration, entropy: u64) -> Node {
  var rng = random.new(entropy)
  timer = Timer.new(config, now, rng.next())
  Node { replica: Replica.new(config.max_message_size, held), timer }
}

pub fn Node.get(self, key: u32) -> read Item? { @replica.store.get(key) }

// Returns all the items, in order of key.
pub fn Node.items(self) -> [Item] { @replica.store.items }

// Returns the length of the current interval.
pub fn Node.interval(self) -> Duration {
  claim @timer.config.shortest_interval <= result <= @timer.config.longest_interval

  @timer.interval
}

// Whether the node neither knows of a difference from its neighbors, nor suspects one.
pub fn Node.is_settled(self) -> Bool { @replica.is_settled() }

// Returns when to call `poll`. Any call that edits the node may change that, so ask after each.
pub fn Node.next_poll(self) -> Duration { @timer.next_event() }

// Gives an item a new value, and returns its version, which is 1 more than the one that was held.
pub fn Node.publish(edit self, key: u32, value: [u8], now: Duration, entropy: u64) -> u32
    fails OutOfVersions | TooLarge {
  check_size(@timer.config, key, value)
  version = (@get(key)?.version else 0).checked_add(1) else fail OutOfVersions { key }
  _ = @offer(Item { key, version, value }, now, entropy)
  version
}

// Spreads an item whose version you chose. Returns false, and does nothing, if the node already
// holds that item or a newer one.
pub fn Node.offer(edit self, item: Item, now: Duration, entropy: u64) -> Bool fails TooLarge {
  check_size(@timer.config, item.key, item.value)
  if not @replica.adopt(item) { return false }

  var rng = random.new(entropy)
  @timer.advance(now, rng.next(), is_busy: true)
  @timer.reset(now, rng.next())
  true
}

// Takes in a neighbor's message, and returns the items that were news, for you to apply and save.
pub fn Node.hear(edit self, message: Message, now: Duration, entropy: u64) -> List<Item>
    fails TooLarge {
  // The node couldn't pass such an item on.
  if message is :items(items) {
    for item in items { check_size(@timer.config, item.key, item.value) }
  }

  var rng = random.new(entropy), adopted = List<Item>()
  @timer.advance(now, rng.next(), is_busy: not @is_settled())
  if @replica.hear(message, edit adopted) {
    @timer.reset(now, rng.next())
  } else if message is :routine(_) {
    @timer.count_match(now)
  }

  adopted
}

// Lets time pass, and returns the message to broadcast now, if there is one.
pub fn Node.poll(edit self, now: Duration, entropy: u64) -> Message? {
  var rng = random.new(entropy)
  message = if @timer.take_turn(now) { @speak(u16.wrap(rng.next())) } else { none }
  @timer.advance(now, rng.next(), is_busy: not @is_settled())
  message
}

fn Node.speak(edit self, salt: u16) -> Message? {
  if @replica.next_repair(salt) is some(repair) { return repair }
  if @timer.has_heard_enough() { none } else { :routine(@replica.routine_summary(salt)) }
}

fn check_size(config: Config, key: u32, value: [u8]) {
  limit = messages.max_value_size(config.max_message_size)
  if value.size > limit { fail TooLarge { key, size: value.size, limit } }
}
