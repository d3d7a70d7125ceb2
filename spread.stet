// Spreads versioned items through a broadcast network, and stays nearly silent while neighbors
// agree.
//
// A Node has no radio, clock or source of randomness of its own. Pass what you overhear to `hear`,
// call `poll` at the time that `next_poll` gives, and broadcast what it returns. In each call,
// `now` is the time since any fixed point, such as the last boot, and `entropy` is a fresh random
// number.

pub module

must not panic

import random
import ./config as configs
import ./meaning {
  carries, carries_only, casts_doubt, is_check, is_mismatch, is_news_of, searches, shows_need,
}
import ./messages
import ./ranges
import ./replica { Replica, all_fit, is_refused, is_too_large }
import ./store { Store, hash_of, is_news }
import ./timer { Timer }

pub type Config = configs.Config
pub type MessageSize = configs.MessageSize
pub type ValueSize = configs.ValueSize
pub type Item = store.Item
pub type Message = messages.Message
pub type Malformed = messages.Malformed

// These are what messages are made of. You only need them to look inside one.
pub type Routine = messages.Routine
pub type Summary = messages.Summary
pub type Part = messages.Part
pub type VersionList = messages.VersionList
pub type Entry = messages.Entry
pub type Span = store.Span
pub type Label = store.Label
pub type Request = messages.Request
pub type Piece = messages.Piece
pub type Range = ranges.Range

// An item's value is over the Config's max_value_size, or if that's unset, won't fit in a message.
pub data TooLarge { key: u32, size: Int, limit: Int }

TooLarge is Shown {
  fn text(self) -> Text {
    "item {@key} has {@size} bytes, but the Config only leaves room for {@limit}"
  }
}

// An item is at the last version that 32 bits can count.
pub data OutOfVersions { key: u32 }

OutOfVersions is Shown {
  fn text(self) -> Text { "item {@key} has no versions left" }
}

// How many turns a busy node may spend on other messages before its check. If checks always went
// first, a caller that kept asking for them would stop every repair.
const max_check_wait = 7

pub type Node {
  replica: Replica,
  timer: Timer,

  // How many more turns a check may be kept waiting, or none if there's no check to send.
  check_wait: u8? = none,
}
  claim @replica.config == @timer.config

  // No item is ever lost, and no version ever decreases.
  claim every method { @replica.store.is_as_new_as(old @replica.store) }

  // It keeps at most four unfinished values. Each is within the limit, and none is one that it
  // holds, or an earlier version of one.
  claim @replica.inbox.values.size <= 4 and every each in @replica.inbox.values {
    not is_too_large(each.label.size, @timer.config) and @replica.store.wants(each.label)
  }

  // Only a neighbor's message can put bytes in an unfinished value, or queue any to be sent.
  claim every method except [hear] { @replica.inbox.stays_true(old @replica.inbox) }
  claim every method except [hear] {
    every key: u32 {
      every at: Int {
        if @owes_byte(key, at) {
          (old self).owes_byte(key, at) and @get(key) == (old self).get(key)
        }
      }
    }
  }

  // A summary only counts while the node holds the items that it matched.
  claim every method {
    if @items() != (old self).items() { @timer.matches == 0 }
  }

  // A check waits for only a few turns, and the interval stays at the shortest until it has gone.
  claim if @check_wait is some(turns) {
    turns <= 7 and @timer.interval == @timer.config.shortest_interval
  }

  // Nothing that a node hears or is given can add a check, drop one or keep it waiting longer.
  claim every pub method except [check_now, poll] { @check_wait == old @check_wait }

  // Whoever else is heard to search, a suspicion lasts until this node has searched for itself.
  claim every pub method except [poll] {
    every key: u32 {
      if (old self).will_search(key) { @will_search(key) }
    }
  }

  // The limits stay as they were given, and the Timer keeps the interval within them.
  claim every method { @timer.config == old @timer.config }

// Reads the bytes that another node made with `message.encode()`.
pub fn decode(bytes: [u8]) -> Message fails Malformed {
  claim terminates

  messages.decode(bytes)
}

// Starts a node that holds nothing.
pub fn Node.new(config: Config, now: Duration, entropy: u64) -> Node {
  claim result.has_just_started(config, now) and result.items().is_empty()

  start(config, Store.new(), now, entropy)
}

// Starts a node with the items that it saved before a restart, in any order. They aren't news, so
// they're only sent to a neighbor that turns out to need them.
pub fn Node.restore(config: Config, saved: [Item], now: Duration, entropy: u64) -> Node
    fails TooLarge {
  claim fails == any item in saved { is_too_large(item.value.size, config) }
  claim if succeeds {
    result.has_just_started(config, now)
      and result.replica.store.has_caught_up_with(saved)
      and every item in result.items() { saved.has(item) }
  }

  // In order of key, each item goes at the end of the store, and none has to be moved.
  ordered = saved.sorted_by(item => item.key)
  var held = Store.new()
  for at, item in ordered {
    invariant all_fit(held.items, config) and held.has_caught_up_with(ordered[..at])
    invariant every kept in held.items { ordered.has(kept) }

    refuse_if_too_large(config, item.key, item.value.size)
    _ = held.merge(item)
  }

  start(config, held, now, entropy)
}

fn start(config: Config, take held: Store, now: Duration, entropy: u64) -> Node {
  proved require all_fit(held.items, config)

  var rng = random.new(entropy)
  timer = Timer.new(config, now, rng.next())
  Node { replica: Replica.new(config, held), timer }
}

pub fn Node.get(self, key: u32) -> read Item? {
  claim if result is some(item) {
    item.key == key and @items().has(item)
  } else {
    every item in @items() { item.key != key }
  }

  @replica.store.get(key)
}

// Returns all the items, in order of key.
pub fn Node.items(self) -> [Item] { @replica.store.items }

// Returns the length of the current interval.
pub fn Node.interval(self) -> Duration {
  claim @timer.config.shortest_interval <= result <= @timer.config.longest_interval

  @timer.interval
}

// Whether the node has nothing to follow up: no difference from its neighbors that it knows of or
// suspects, no closing search to make, and no check to send. A closing search is one last look at
// all its keys, as after it has left part of a repair to a neighbor.
pub fn Node.is_settled(self) -> Bool { @check_wait is none and @replica.is_settled() }

// Returns when to call `poll`. Any call that edits the node may change that, so ask after each.
pub fn Node.next_poll(self) -> Duration { @timer.next_event() }

// Gives an item a new value, and returns its version, which is 1 more than the one that was held.
pub fn Node.publish(edit self, key: u32, value: [u8], now: Duration, entropy: u64) -> u32
    fails OutOfVersions | TooLarge {
  spec held_version = (old self).get(key)?.version else 0
  claim fails == (is_too_large(value.size, @timer.config) or held_version == 0xffff_ffff)
  claim if succeeds {
    result == held_version + 1
      and @get(key) is some(item)
      and item.version == result
      and item.value == value
      and not @is_settled()
      and @timer.has_been_reset(old @timer, now)
  } else {
    identical(self, old self)
  }

  claim every other: u32 { other == key or @get(other) == (old self).get(other) }
  claim if succeeds { @next_poll() <= now + @timer.config.shortest_interval }
  claim if succeeds { @owes_news(key) }
  claim @replica.still_owes(old @replica)
  claim if (old self).is_on_time(now) { @has_reached(now) and @checks_as_soon_as(old self) }

  refuse_if_too_large(@timer.config, key, value.size)
  version = (@get(key)?.version else 0).checked_add(1) else fail OutOfVersions { key }
  _ = @offer(Item { key, version, value }, now, entropy)
  version
}

// Spreads an item whose version you chose. Returns false, and does nothing, if the node already
// holds that item or a newer one.
pub fn Node.offer(edit self, item: Item, now: Duration, entropy: u64) -> Bool fails TooLarge {
  claim fails == is_too_large(item.value.size, @timer.config)
  claim if succeeds { result == is_news(item, (old self).items()) }

  claim if succeeds and result {
    @get(item.key) == item and not @is_settled() and @timer.has_been_reset(old @timer, now)
  } else {
    identical(self, old self)
  }

  claim every other: u32 { other == item.key or @get(other) == (old self).get(other) }
  claim if succeeds and result { @next_poll() <= now + @timer.config.shortest_interval }
  claim if succeeds and result { @owes_news(item.key) }
  claim @replica.still_owes(old @replica)
  claim if (old self).is_on_time(now) { @has_reached(now) and @checks_as_soon_as(old self) }

  refuse_if_too_large(@timer.config, item.key, item.value.size)
  if not @replica.adopt(item) { return false }

  var rng = random.new(entropy)
  @timer.advance(now, rng.next(), is_busy: true)
  @timer.reset(now, rng.next())
  @timer.forget_matches()
  true
}

// Has the node send a summary of all its items, from which any neighbor that differs can tell. Call
// it when you know that a link is back, or that the node has new neighbors. The summary comes from
// `poll`, within one shortest interval if the node was settled, and otherwise within ten.
pub fn Node.check_now(edit self, now: Duration, entropy: u64) {
  spec shortest = (old @timer).config.shortest_interval
  claim not @is_settled() and @interval() == shortest and @next_poll() <= now + shortest

  // Its items stay as they were, and so does all that it's sending, fetching or searching for.
  claim identical(@replica, old @replica)

  // Several calls count as one.
  claim @check_wait == ((old @check_wait) else if (old self).is_settled() { 0 } else { 7 })

  // The check has a time limit, and an earlier one keeps its own.
  claim if (old self).is_on_time(now) {
    @has_reached(now)
      and @checks_by(
        now.micros() + shortest.micros() * if (old self).is_settled() { 1 } else { 10 }
      )
      and @checks_as_soon_as(old self)
  }

  var rng = random.new(entropy)
  @timer.advance(now, rng.next(), is_busy: true)
  @timer.reset(now, rng.next())
  if @is_settled() {
    @check_wait = 0
    @timer.hurry(now)
  } else if @check_wait is none {
    @check_wait = max_check_wait
  }
}

// Takes in a neighbor's message, and returns the items that were news, for you to apply and save.
pub fn Node.hear(edit self, message: Message, now: Duration, entropy: u64) -> List<Item>
    fails TooLarge {
  spec was = old @timer
  spec shortest = was.config.shortest_interval
  spec differs = is_mismatch((old self).items(), message)

  claim terminates

  // Only a value that's too large is refused, or a notice or a piece of one. Then nothing changes.
  claim fails == is_refused(message, was.config)
  claim if fails { identical(self, old self) }

  // The caller is told of all the news, and of nothing else.
  claim if succeeds { is_news_of(result, message, (old self).items()) }

  // So a caller that saves what's returned never misses a change.
  claim if succeeds { @replica.store.only_gained(result, old @replica.store) }

  // News is never ignored, even if it only wins a tie, and the node holds nothing that it wasn't
  // given.
  claim if succeeds and message is :items(items) {
    @replica.store.has_caught_up_with(items)
      and @replica.store.only_gained(items, old @replica.store)
  } else if succeeds and not result.is_empty() {
    @replica.store.has_just_added(result, old @replica.store)
  } else {
    identical(@replica.store, old @replica.store)
  }

  // Any other kind of message that doesn't match always leaves something to follow up.
  claim if succeeds and differs and message is not :items(_) { not @is_settled() }

  // The node has to search all the keys that a summary shows may differ, and those for which it
  // leaves an answer or a piece to a neighbor. That one may be out of range of the node in need.
  claim every key: u32 {
    if casts_doubt((old self).items(), message, key) or @replica.has_dropped(key, old @replica) {
      @will_search(key)
    }
  }

  // A suspicion only gives way to items that differ, to news, or to a neighbor's search of the same
  // keys. Mere agreement says nothing about the node that differed.
  claim if not (differs and message is :items(_)) and (fails or result.is_empty()) {
    every key: u32 {
      if (old @replica).suspects(key) { @replica.suspects(key) or searches(message, key) }
    }
  }

  // An item that a neighbor needs is queued, and stays so until someone is heard to send it.
  claim every item in @items() {
    if succeeds and ((old self).owes(item.key) or shows_need(message, item)) {
      @owes(item.key) or carries(message, item)
    }
  }

  // News stays queued as news, whatever is heard, and nothing else becomes news.
  claim every key: u32 {
    @owes_news(key) == ((old self).owes_news(key) or @get(key) != (old self).get(key))
  }

  // Any other item but a repeat is off the queue once another node has sent it, so a crowd only
  // answers once, and news isn't sent again.
  claim every item in (old self).items() {
    if succeeds and not (old @replica).must_send(item.key) and carries_only(message, item) {
      not @owes(item.key)
    }
  }

  // Pieces are never blended, and are queued only while they're needed.
  claim if succeeds { @replica.has_joined(message, result, old @replica) }
  claim if succeeds { @replica.has_queued(message, old @replica) }

  // A message that matches changes no item, and never sets a settled node talking.
  claim if not differs { succeeds and identical(@replica.store, old @replica.store) }
  claim if not differs and (old self).is_settled() { @is_settled() }
  claim if not differs and (old self).is_only_checking() { @is_only_checking() }

  // A mismatch returns the interval to the shortest, and nothing else shortens it.
  claim if succeeds and differs { @interval() == shortest } else { @interval() >= was.interval }

  // Any other message leaves the interval to run on, or if it's over, to grow as a poll would have
  // it.
  claim if not differs {
    @interval()
      == if was.is_finished(now) and (old self).is_settled() {
        min(was.interval * 2, was.config.longest_interval)
      } else {
        was.interval
      }
  }

  // So a node that has heard a mismatch never sleeps on for long, whatever the clock has done.
  claim if succeeds and differs { @next_poll() <= now + shortest }

  // The count starts again with each interval and with news, and goes up for a matching routine
  // summary alone.
  spec begins = was.is_finished(now) or (differs and (was.interval > shortest or now < was.start))
  spec counts =
    message is :routine(_) and not differs and (begins or now - was.start < was.interval)
  claim if succeeds {
    @timer.matches == min(
      (if begins or not result.is_empty() { 0 } else { was.matches }) + Int(counts),
      was.config.redundancy,
    )
  }

  claim if succeeds and begins { @timer.start == now and @timer.turn is not none }
  claim if not begins { @timer.start == was.start and @timer.turn == was.turn }
  claim if (old self).is_on_time(now) { @has_reached(now) and @checks_as_soon_as(old self) }

  match message {
    :items(items) => for item in items {
      refuse_if_too_large(@timer.config, item.key, item.value.size)
    }
    :notice(label) => refuse_if_too_large(@timer.config, label.key, label.size)
    :piece(piece) => refuse_if_too_large(@timer.config, piece.label.key, piece.label.size)
    :routine(_) | :summary(_) | :versions(_) | :request(_) => {}
  }

  var rng = random.new(entropy), adopted = List<Item>()
  @timer.advance(now, rng.next(), is_busy: not @is_settled())
  if @replica.hear(message, edit adopted) {
    @timer.reset(now, rng.next())
    if not adopted.is_empty() { @timer.forget_matches() }
  } else if message is :routine(_) {
    @timer.count_match(now)
  }

  adopted
}

// Lets time pass, and returns the message to broadcast now, if there is one.
pub fn Node.poll(edit self, now: Duration, entropy: u64) -> Message? {
  spec was = old @timer
  spec is_turn = was.turn is some(turn) and now - was.start >= turn
  spec is_check_due = (old @check_wait) is some(turns)
    and (turns == 0 or (old @replica).is_settled() or (old @replica).is_only_waiting())

  // A node only speaks at its turn. If it has no check to send, and is settled or only waiting for
  // pieces or for its closing search, that's a routine summary, which is skipped exactly when
  // enough matching ones were heard.
  claim if not is_turn {
    result is none
  } else if is_check_due {
    result is some(sent) and is_check(sent)
  } else if not (old self).is_settled() and not (old @replica).is_only_waiting() {
    result is some(repair) and repair is not :routine(_)
  } else if was.matches >= was.config.redundancy {
    result is none
  } else {
    result is some(:routine(routine)) and routine.hash == hash_of(@items(), routine.salt)
  }

  // No Config silences a node that nobody has agreed with.
  claim if is_turn and was.matches == 0 { result is not none }

  // An interval has one turn, and keeps its count until its time is up. A settled node's next one
  // is twice as long.
  claim if now - was.start < was.interval {
    @timer.start == was.start
      and @interval() == was.interval
      and @timer.matches == was.matches
      and @timer.turn == if is_turn { none } else { was.turn }
  } else if @is_settled() {
    @timer.has_just_begun(min(was.interval * 2, was.config.longest_interval), now)
  } else {
    @timer.has_just_begun(was.interval, now)
  }

  // A node that sleeps until next_poll() misses nothing, and doesn't wake for nothing. Only an
  // interval of 1 µs has its turn at its very start.
  claim if now < (old self).next_poll() { result is none and identical(self, old self) }
  claim if (old self).next_poll() <= now < end_of_time {
    is_turn or @timer.has_just_begun(@interval(), now)
  }

  claim if now < end_of_time and @interval() > 1us { @next_poll() > now }

  // A check stays until it's sent, and each turn brings it nearer.
  claim if not is_turn {
    @check_wait == old @check_wait
  } else if not is_check_due and (old @check_wait) is some(turns) {
    @check_wait is some(left) and left == turns - 1
  } else {
    @check_wait is none
  }

  claim if (old self).is_on_time(now) {
    @has_reached(now) and ((is_turn and is_check_due) or @checks_as_soon_as(old self))
  }

  claim if is_turn and (old self).is_only_checking() { @is_settled() }
  claim if (old self).is_settled() { @is_settled() }
  claim if result is some(sent) { sent.size() <= was.config.max_message_size }

  // An item leaves the queue exactly when it's sent, and the others stay there for the same reason.
  claim every item in @items() {
    @replica.owed.reasons.get(item.key)
      == if result is some(sent) and carries(sent, item) {
        none
      } else {
        (old @replica.owed.reasons).get(item.key)
      }
  }

  // Only the node's own search of a key takes away the need for one.
  claim every key: u32 {
    if (old self).will_search(key) {
      @will_search(key) or (result is some(sent) and searches(sent, key))
    }
  }

  // Notices, requests and pieces keep to their rules, and a byte leaves the queue when it's sent.
  claim if result is some(sent) { (old @replica).may_send(sent) }
  claim @replica.has_sent(result, old @replica)

  // Whatever a node says is true of its items.
  claim if result is some(sent) { not is_mismatch(@items(), sent) }
  claim identical(@replica.store, old @replica.store)

  var rng = random.new(entropy)
  message = if @timer.take_turn(now) { @speak(u16.wrap(rng.next())) } else { none }
  @timer.advance(now, rng.next(), is_busy: not @is_settled())
  message
}

fn Node.speak(edit self, salt: u16) -> Message? {
  repair = if @check_wait == 0 { none } else { @replica.next_repair(salt) }
  @replica.end_turn(sent_repair: repair is not none)
  if repair is not none {
    if @check_wait is some(turns) { @check_wait = turns - 1 }
    return repair
  }

  if @check_wait is not none {
    @check_wait = none
    return :summary(@replica.check_summary(salt))
  }

  if @timer.has_heard_enough() { none } else { :routine(@replica.routine_summary(salt)) }
}

fn refuse_if_too_large(config: Config, key: u32, size: Size) {
  limit: Int = config.max_value_size else messages.max_small_size(config.max_message_size)
  if size > limit { fail TooLarge { key, size, limit } }
}

// A Duration stops growing here, after about 36,000 years.
internal const end_of_time = (1 << 60) * 1us

internal spec fn Node.has_reached(self, now: Duration) -> Bool { @timer.has_reached(now) }

// Whether the clock hasn't gone back, and no poll is overdue.
internal spec fn Node.is_on_time(self, now: Duration) -> Bool {
  @has_reached(now) and now <= @next_poll() and now < end_of_time
}

// Whether a check will go out by this time, in microseconds, if the calls until then are on time.
internal spec fn Node.checks_by(self, time: Int) -> Bool {
  @check_wait is some(turns) and @timer.latest_turn(after: turns) <= time
}

internal spec fn Node.checks_as_soon_as(self, earlier: Node) -> Bool {
  if earlier.check_wait is some(turns) { @checks_by(earlier.timer.latest_turn(after: turns)) }
}

internal spec fn Node.config(self) -> Config { @timer.config }

spec fn Node.is_only_checking(self) -> Bool { @check_wait is not none and @replica.is_settled() }

internal spec fn Node.will_search(self, key: u32) -> Bool { @replica.will_search(key) }

spec fn Node.owes(self, key: u32) -> Bool { @replica.owed.reasons.has(key) }

internal spec fn Node.owes_news(self, key: u32) -> Bool { @replica.owes_news(key) }

spec fn Node.owes_byte(self, key: u32, at: Int) -> Bool { @replica.outbox.has(key, at) }

// Whether all the bytes that the node has kept under this item's label are this item's.
internal spec fn Node.is_true_to(self, whole: Item) -> Bool { @replica.inbox.is_true_to(whole) }

spec fn Node.has_just_started(self, config: Config, now: Duration) -> Bool {
  @timer.config == config
    and @timer.has_just_begun(config.shortest_interval, now)
    and @is_settled()
    and @replica.inbox.values.is_empty()
}
