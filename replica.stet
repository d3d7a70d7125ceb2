// A node's items, and what it knows of how its neighbors' differ. This decides what the node says,
// and the timer decides when.

part replica/hearing, replica/searching, replica/sending, replica/specs

import ./config { Config }
import ./inbox { Inbox }
import ./item_queue { ItemQueue }
import ./meaning {
  are_listed, asks_for_byte, carries, carries_byte, carries_only, casts_doubt, is_ahead, is_behind,
  is_check, is_mismatch, is_news_of, lists_agree, searches, shows_need,
}
import ./messages { Entry, Message, Part, Piece, Request, Routine, Summary, VersionList }
import ./outbox { Outbox }
import ./progress { Progress, lead_pause }
import ./ranges { Range }
import ./store { Item, Label, Span, Store, all_keys, hash_of, news_in, within }
import ./suspicions { Suspicions }

// A transfer is a message that moves a value: items, a notice, a request or a piece. After this
// many in a row, a turn goes to searching. Otherwise an item that keeps changing would take every
// turn, and other differences would never be found.
const max_transfer_streak = 7

pub type Replica {
  pub readonly config: Config,
  pub readonly store: Store,
  pub readonly owed: ItemQueue,
  pub readonly inbox: Inbox,
  pub readonly outbox: Outbox,
  suspicions: Suspicions,
  progress: Progress,

  // The transfers that the node has sent in a row. A check that cuts in doesn't end the streak.
  transfer_streak: Int,
}
  claim @suspicions.slot_count() == @store.slot_count()
  claim every key, _ in @owed.reasons { @store.get(key) is not none }
  claim all_fit(@store.items, @config)
  claim every each in @inbox.values {
    @store.wants(each.label) and not is_too_large(each.label.size, @config)
  }
  claim every _, label in @inbox.line { not is_too_large(label.size, @config) }
  claim every key, _ in @inbox.losers { @store.get(key) is not none }
  claim @outbox.is_within(@store)
  claim every key, _ in @outbox.places {
    @store.get(key) is some(item) and not is_small(item, @config)
  }
  claim every method { @store.is_as_new_as(old @store) }

pub fn Replica.new(config: Config, take store: Store) -> Replica {
  proved require all_fit(store.items, config)

  suspicions = Suspicions.new(store.slot_count())
  Replica {
    config,
    store,
    owed: ItemQueue.new(),
    inbox: Inbox.new(),
    outbox: Outbox.new(),
    suspicions,
    progress: Progress.new(),
    transfer_streak: 0,
  }
}

// Whether there's no difference to follow up, and no closing search to make.
pub fn Replica.is_settled(self) -> Bool {
  not @owes_anything()
    and @suspicions.is_clear()
    and not @inbox.is_fetching()
    and not @progress.needs_closing_search()
}

fn Replica.owes_anything(self) -> Bool { not @owed.is_empty() or not @outbox.is_empty() }

// Whether the node holds an item with this key that doesn't fit in a message.
fn Replica.is_large(self, key: u32) -> Bool {
  @store.get(key) is some(item)
    and item.value.size > messages.max_small_size(@config.max_message_size)
}

// Keeps an item if it's news, and says whether it was. News is passed on.
pub fn Replica.adopt(edit self, item: Item) -> Bool {
  proved require not is_too_large(item.value.size, @config)
  claim @has_kept_pieces(old self) and @has_kept_searches(old self)

  old_slot = @store.slot_of(item.key)
  was_suspect = @suspicions.suspects_any(old_slot, old_slot + 1)
  if not @store.merge(item) { return false }

  slot = @store.slot_of(item.key)
  if @store.slot_count() > @suspicions.slot_count() { @suspicions.split_slot(old_slot, slot) }
  @suspicions.clear(slot, slot + 1)
  @owed.add_news(item.key)
  @inbox.keep_wanted(@store)
  @outbox.forget(item.key)

  // The slot also had the unused keys below this one, and a neighbor may hold some of those.
  if was_suspect { @progress.plan_closing_search() }
  true
}

// Returns the next message about a difference, or none if there's nothing to say of any.
//
// The more that's known, the more exact the message is. It's the items themselves, or a step in
// moving a large one, if either side needs them. It's a list of versions if the suspects fit in
// one, and otherwise a summary that splits them into parts.
pub fn Replica.next_repair(edit self, salt: u16) -> Message? {
  claim (result is none) == ((old self).is_settled() or (old self).is_only_waiting())
  claim @has_sent(result, old self) and if result is some(sent) { (old self).may_send(sent) }
  claim if result is some(message) {
    message is not :routine(_)
      and message.size() <= @config.max_message_size
      and not is_mismatch(@store.items, message)
  }

  claim identical(@store, old @store)
  claim if (old self).is_settled() { @is_settled() }
  claim every item in @store.items {
    @owed.get(item.key)
      == if result is some(sent) and carries(sent, item) { none } else { (old @owed).get(item.key) }
  }

  claim every key: u32 {
    if (old self).will_search(key) {
      @will_search(key) or (result is some(sent) and searches(sent, key))
    }
  }

  is_busy = @owes_anything() or @inbox.has_request_due()
  if is_busy and @transfer_streak < max_transfer_streak {
    // Asking and serving take turns, so that neither can hold up the other. Asking has the first.
    prefers_asking = @transfer_streak % 2 == 0
    @transfer_streak += 1
    return @send_transfer(prefers_asking)
  }

  @transfer_streak = 0
  (start, end) = try @choose_search(is_busy)
  @send_search(start, end, salt)
}

// Call this after each turn, whatever was sent in it.
pub fn Replica.end_turn(edit self, sent_repair: Bool) {
  is_calm = not sent_repair and @is_settled()
  if @progress.end_turn(is_calm) { @forget_repair() }

  @inbox.end_turn()
  @inbox.move_line(@store)
}

// No neighbor has answered the node's last search, so the next repair starts afresh.
fn Replica.forget_repair(edit self) {
  @suspicions.forget_leads()
  @owed.start_afresh()
  @outbox.start_afresh()
}
