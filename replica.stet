// A node's items, and what it knows of how its neighbors' differ. This decides what the node says,
// and the timer decides when.

import ./config { Config }
import ./estimates { Estimates }
import ./inbox { Inbox }
import ./leads { Leads }
import ./meaning {
  are_listed, asks_for_byte, carries, carries_byte, carries_only, casts_doubt, is_ahead, is_behind,
  is_check, is_mismatch, is_news_of, lists_agree, searches, shows_need,
}
import ./messages { Entry, Message, Part, Piece, Request, Routine, Summary, VersionList }
import ./outbox { Outbox }
import ./ranges { Range }
import ./store { Item, Label, Span, Store, all_keys, hash_of, news_in, within }

// After this many messages of items in a row, a turn goes to searching. Otherwise an item that
// keeps changing would take every turn, and other differences would never be found. Notices,
// requests and pieces count too.
const max_item_streak = 7

// How many turns a node lets pass after it has left something to a neighbor, before it makes its
// closing search. With fewer, a crowd would keep making sure in the gaps of a long repair. With
// more, it would spend them on routine summaries.
const closing_pause = 5

// After this many turns without following a lead, a node that isn't settled gives a spare turn to
// one. In a crowd that's only waiting, that's an extra message from each node, so it's kept rare.
const lead_pause = 31

// After this many settled turns in a row, a repair is taken to be over. A neighbor that's still
// behind has had time to search again by then, however busy it is.
const max_calm_streak = 8

// Why an item is waiting to be sent. News is for all of this node's neighbors, which no other node
// is sure to reach. An answer is for one that has shown a need, and any node's will do. An item
// that's both counts as news. A repeat is an answer that was left to a neighbor, and has been asked
// for again, so the node in need may only hear this one.
pub type Reason = news | answer | repeat

pub type Replica {
  pub readonly config: Config,
  pub readonly store: Store,

  // The keys of the items that a neighbor may be waiting for, with the longest wait first.
  pub readonly owed: Map<u32, Reason>,

  // The keys of the answers that were left to a neighbor during this repair.
  left_answers: Set<u32> = Set(),

  pub readonly inbox: Inbox,
  pub readonly outbox: Outbox,
  estimates: Estimates,
  leads: Leads,
  item_streak: Int,
  calm_streak: u8 = 0,
  turns_since_lead: u8 = 0,

  // The turns to go until the closing search, or none if there's no need for one.
  closing_wait: u8? = none,
}
  claim @estimates.odds.size == @store.slot_count() == @leads.slot_count()
  claim every key, _ in @owed { @store.get(key) is not none }
  claim all_fit(@store.items, @config)
  claim every each in @inbox.values {
    @store.wants(each.label) and not is_too_large(each.label.size, @config)
  }
  claim every _, label in @inbox.line { not is_too_large(label.size, @config) }
  claim every key, _ in @inbox.losers { @store.get(key) is not none }
  claim @outbox.is_within(@store)
  claim every key, _ in @outbox.queues {
    @store.get(key) is some(item) and not is_small(item, @config)
  }
  claim every method { @store.is_as_new_as(old @store) }

pub fn Replica.new(config: Config, take store: Store) -> Replica {
  proved require all_fit(store.items, config)

  estimates = Estimates.new(store.slot_count())
  leads = Leads.new(store.slot_count())
  Replica {
    config,
    store,
    owed: Map(),
    inbox: Inbox.new(),
    outbox: Outbox.new(),
    estimates,
    leads,
    item_streak: 0,
  }
}

// Whether there's no difference to follow up.
pub fn Replica.is_settled(self) -> Bool {
  not @owes_anything()
    and @estimates.is_clear()
    and not @inbox.is_fetching()
    and @closing_wait is none
}

// Has the node search all its keys before it settles. Call this when it turns a value away, or
// leaves something to a neighbor, which may be out of range of the node that differed. Routine
// summaries wouldn't do, since a crowd may skip the ones that would show the difference.
fn Replica.plan_closing_search(edit self, pause: u8 = closing_pause) { @closing_wait = pause }

fn Replica.owes_anything(self) -> Bool { not @owed.is_empty() or not @outbox.is_empty() }

// Keeps an item if it's news, and says whether it was. News is passed on.
pub fn Replica.adopt(edit self, item: Item) -> Bool {
  proved require not is_too_large(item.value.size, @config)
  claim @has_kept_pieces(old self) and @has_kept_searches(old self)

  old_slot = @store.slot_of(item.key)
  was_suspect = @estimates.suspects_any(old_slot, old_slot + 1)
  if not @store.merge(item) { return false }

  slot = @store.slot_of(item.key)
  if @store.slot_count() > @estimates.odds.size {
    @estimates.add_slot(slot)
    @leads.split_slot(old_slot)
  }

  @estimates.clear(slot, slot + 1)
  @owed[item.key] = :news
  @inbox.keep_wanted(@store)
  @outbox.forget(item.key)

  // The slot also had the unused keys below this one, and a neighbor may hold some of those.
  if was_suspect { @plan_closing_search() }
  true
}

// Learns from a neighbor's message, and returns whether it showed a difference. Items that were
// news are added to `adopted`.
pub fn Replica.hear(edit self, message: Message, edit adopted: List<Item>) -> Bool {
  proved require not is_refused(message, @config)
  proved require adopted.is_empty()
  claim result == is_mismatch(old @store.items, message)
  claim is_news_of(adopted, message, old @store.items)
  claim if message is :piece(_) { @store.has_just_added(adopted, old @store) }
  claim @has_joined(message, adopted, old self) and @has_queued(message, old self)
  claim @store.only_gained(adopted, old @store)
  claim if message is :items(items) { @store.only_gained(items, old @store) }
  claim if not result { adopted == old adopted }
  claim if adopted == old adopted { identical(@store, old @store) }
  claim if not result and (old self).is_settled() { @is_settled() }
  claim if result and message is not :items(_) { not @is_settled() }
  claim if message is :items(items) { @store.has_caught_up_with(items) }
  claim if not (result and message is :items(_)) and adopted.is_empty() {
    every key: u32 {
      if (old self).suspects(key) { @suspects(key) or searches(message, key) }
    }
  }

  claim @owes_after(message, old self) and @has_kept_searches(old self)
  claim every key: u32 {
    if casts_doubt(old @store.items, message, key) or @has_dropped(key, old self) {
      @will_search(key)
    }
  }

  match message {
    :routine(routine) => {
      // One that matches clears no suspicion. Its sender is settled, so it isn't searching, and may
      // be out of range of the node that differed.
      differs = @store.hash(all_keys, routine.salt) != routine.hash
      if differs { @suspect(all_keys) }
      differs
    }
    :summary(summary) => @hear_summary(summary)
    :versions(list) => @hear_versions(list)
    :items(items) => @hear_items(items, edit adopted)
    :notice(label) => @hear_notice(label)
    :request(request) => @hear_request(request)
    :piece(piece) => @hear_piece(piece, edit adopted)
  }
}

fn Replica.hear_summary(edit self, summary: Summary) -> Bool {
  claim result == is_mismatch(@store.items, :summary(summary))
  claim if result { not @is_settled() } else if (old self).is_settled() { @is_settled() }
  claim every key: u32 {
    if (old self).suspects(key) { @suspects(key) or searches(:summary(summary), key) }
  }

  claim @has_kept_searches(old self)
  claim every key: u32 {
    if casts_doubt(@store.items, :summary(summary), key) { @will_search(key) }
  }

  var differs = false
  spec var suspected: u32 = 0
  for at, part in summary.parts {
    invariant if differs {
      at > 0 and suspected <= summary.parts[at - 1].span.last and @suspects(suspected)
    }

    // The prover can find this by itself, but only by a long search.
    invariant differs == any done in summary.parts[..at] {
      hash_of(within(@store.items, done.span), summary.salt) != done.hash
    }

    // The same goes for this.
    invariant every key: u32 {
      if (old self).suspects(key) { @suspects(key) or searches(:summary(summary), key) }
    }

    invariant @has_kept_searches(old self)
    invariant every key: u32 {
      every done in summary.parts[..at] {
        if done.span.has(key)
            and hash_of(within(@store.items, done.span), summary.salt) != done.hash {
          @will_search(key)
        }
      }
    }

    if @hear_hash(part.span, summary.salt, part.hash) {
      differs = true
      spec suspected = part.span.first
    }
  }

  differs
}

fn Replica.hear_hash(edit self, span: Span, salt: u16, hash: u32) -> Bool {
  claim if result { @suspects(span.first) }
  claim @has_kept_searches(old self)
  claim every key: u32 {
    if result and span.has(key) { @suspects(key) }
  }

  claim every key: u32 {
    if (old self).suspects(key) and not span.has(key) { @suspects(key) }
  }

  if @store.hash(span, salt) != hash {
    @suspect(span)
    return true
  }

  // The sender is making the search that this node would have, so a crowd only makes it once. But
  // one hash of all keys is a check, whose sender may be out of range of the node that differed.
  if span != all_keys { @clear_suspicion(span) }
  false
}

fn Replica.hear_versions(edit self, list: VersionList) -> Bool {
  claim result == not are_listed(within(@store.items, list.span), list.entries, list.salt)
  claim if not result and (old self).is_settled() { @is_settled() }
  claim identical(@store, old @store)
  claim every entry in list.entries {
    if is_ahead(entry, @store) { @suspects(entry.key) }
  }

  claim every key: u32 {
    if (old self).suspects(key) and not list.span.has(key) { @suspects(key) }
  }

  claim if result { not @is_settled() } by { lists_agree(@store, list) }
  claim identical(@inbox, old @inbox) and identical(@outbox, old @outbox)
  claim @still_owes(old self) and @has_kept_searches(old self)
  claim every key: u32 { @owes_news(key) == (old self).owes_news(key) }
  claim every item in @store.items {
    if is_behind(list, item) { @owed.has(item.key) }
  }

  ours = @entries(list.span, list.salt)
  theirs = Map.of(list.entries, entry => (entry.key, entry))
  spec held_here = within(@store.items, list.span)
  var needed = 0
  for at, entry in ours {
    invariant needed <= at
    invariant every item in held_here[..at] {
      if is_behind(list, item) { @owed.has(item.key) }
    }

    // With no limit on repeats, a crowd would all send everything to the second of two newcomers.
    if is_needed(entry, theirs.get(entry.key)) {
      @owe_answer(entry.key, may_repeat: needed < @entry_capacity())
      needed += 1
    }
  }

  prove every item in @store.items {
    if is_behind(list, item) { @owed.has(item.key) }
  }

  // The list has told every neighbor as much as this node's own would. All that's left to suspect
  // is what the sender has and this node needs, and listing those slots asks for it.
  @clear_suspicion(list.span)
  for entry in list.entries {
    if @store.get(entry.key) is not some(held) or held.version < entry.version {
      @suspect(Span { first: entry.key, last: entry.key })
    }
  }

  ours != list.entries
}

fn Replica.suspect(edit self, span: Span) {
  claim identical(@owed, old @owed) and identical(@store, old @store)
  claim every key: u32 {
    if (old self).suspects(key) or span.has(key) { @suspects(key) }
  }

  (start, end) = @store.slots_touching(span)
  @estimates.suspect(start, end)
  @leads.add(start, end)
}

fn Replica.clear_suspicion(edit self, span: Span) {
  claim @has_kept_searches(old self)
  claim identical(@owed, old @owed) and identical(@store, old @store)
  claim if (old self).is_settled() { @is_settled() }
  claim every key: u32 {
    if not span.has(key) { @suspects(key) == (old self).suspects(key) }
  }

  (start, end) = @store.slots_within(span)
  if @estimates.suspects_any(start, end) { @plan_closing_search() }
  @estimates.clear(start, end)
}

// Whether a node that holds `theirs` should be sent `ours`. A tag doesn't say which of two values
// wins a tie, so that's settled by sending one.
fn is_needed(ours: Entry, theirs: Entry?) -> Bool {
  held = theirs else return true
  held.version < ours.version or (held.version == ours.version and held.tag != ours.tag)
}

fn Replica.hear_items(edit self, items: [Item], edit adopted: List<Item>) -> Bool {
  proved require all_fit(items, @config)
  claim result == any item in items { (old @store).get(item.key) != item }
  claim if not result { adopted == old adopted }
  claim if adopted == old adopted { identical(@store, old @store) }
  claim adopted == old adopted + news_in(items, old @store.items)
  claim if not result {
    every key: u32 { @suspects(key) == (old self).suspects(key) }
  }

  claim @has_kept_pieces(old self) and @has_kept_searches(old self)
  claim every key: u32 {
    if (old @owed).has(key) and not @owed.has(key) { @closing_wait is not none }
  }

  claim @store.only_gained(adopted, old @store)
  claim @store.has_caught_up_with(items) and @store.only_gained(items, old @store)
  claim if not result and (old self).is_settled() { @is_settled() }
  claim every key: u32 {
    if (old @owed).has(key) or any item in items { item.key == key } {
      @owed.has(key) or any item in items { @store.get(key) == item }
    }
  }

  claim every key: u32 {
    @owes_news(key) == ((old self).owes_news(key) or @store.get(key) != (old @store).get(key))
  }

  claim every item in old @store.items {
    if not (old self).must_send(item.key) and carries_only(:items(items), item) {
      not @owed.has(item.key)
    }
  }

  // Someone else has just given the answer that this node would have.
  answered = items.filter(item => @store.get(item.key) == item and @owed.get(item.key) == :answer)
  @leave_answers(answered.map(item => item.key))

  var differs = false
  for at, item in items {
    invariant every key: u32 {
      if (old @owed).has(key) or any seen in items[..at] { seen.key == key } {
        @owed.has(key) or any sent in items { @store.get(key) == sent }
      }
    }

    invariant every key: u32 {
      @owes_news(key) == ((old self).owes_news(key) or @store.get(key) != (old @store).get(key))
    }

    invariant @store.has_caught_up_with(items[..at]) and @store.only_gained(items[..at], old @store)
    invariant @store.is_as_new_as(old @store) and @store.only_gained(adopted, old @store)
    invariant adopted == old adopted + news_in(items[..at], old @store.items)
    invariant @has_kept_pieces(old self) and @has_kept_searches(old self)
    invariant every key: u32 {
      if (old @owed).has(key) and not @owed.has(key) { @closing_wait is not none }
    }

    invariant differs or (adopted == old adopted and identical(@estimates, old @estimates))
    invariant adopted.size > (old adopted).size or identical(@store, old @store)
    invariant differs == any seen in items[..at] { (old @store).get(seen.key) != seen }

    if @store.get(item.key) == item { continue }

    differs = true
    if @adopt(item) { adopted.push(item) } else { @owe_answer(item.key) }
  }

  differs
}

fn Replica.hear_notice(edit self, label: Label) -> Bool {
  proved require not is_too_large(label.size, @config)
  claim result == is_mismatch(old @store.items, :notice(label))
  claim if result { not @is_settled() } else if (old self).is_settled() { @is_settled() }
  claim @owes_after(:notice(label), old self) and @has_kept_searches(old self)
  claim every key: u32 {
    if @has_dropped(key, old self) { @will_search(key) }
  }

  claim every key: u32 { @suspects(key) == (old self).suspects(key) }

  standing = @store.standing(label)
  match standing {
    :stale => @owe_answer(label.key)
    :held => if @owed.get(label.key) == :answer { @leave_answers([label.key]) }
    :wanted if @inbox.is_loser(label) => @owe_answer(label.key)
    :wanted => {
      @check_room(label)
      _ = @inbox.hear_holder(label)
    }
  }

  standing != :held
}

fn Replica.hear_request(edit self, request: Request) -> Bool {
  claim result == is_mismatch(old @store.items, :request(request))
  claim if result { not @is_settled() } else if (old self).is_settled() { @is_settled() }
  claim @owes_after(:request(request), old self) and @has_kept_searches(old self)
  claim @still_owes(old self)
  claim every key: u32 { @suspects(key) == (old self).suspects(key) }
  claim @has_queued(:request(request), old self)

  key = request.label.key
  standing = @store.standing(request.label)
  match standing {
    :held if @is_large(key) => @outbox.add(key, request.ranges)
    :held | :stale => @owe_answer(key)
    :wanted => if @inbox.hear_request(request) { @plan_closing_search() }
  }

  standing != :wanted
}

fn Replica.hear_piece(edit self, piece: Piece, edit adopted: List<Item>) -> Bool {
  proved require not is_too_large(piece.label.size, @config) and adopted.is_empty()
  claim result == is_mismatch(old @store.items, :piece(piece))
  claim if result { not @is_settled() } else if (old self).is_settled() { @is_settled() }
  claim @owes_after(:piece(piece), old self) and @has_kept_searches(old self)
  claim every key: u32 {
    if @has_dropped(key, old self) { @will_search(key) }
  }

  claim @has_joined(:piece(piece), adopted, old self) and @has_queued(:piece(piece), old self)
  claim if adopted.is_empty() {
    identical(@store, old @store) and every key: u32 { @suspects(key) == (old self).suspects(key) }
  }

  key = piece.label.key
  standing = @store.standing(piece.label)
  match standing {
    :stale => @owe_answer(key)
    :held => if @outbox.leave(key, piece.range()) { @plan_closing_search() }
    :wanted if @inbox.is_loser(piece.label) => @owe_answer(key)
    :wanted => {
      @check_room(piece.label)
      if @inbox.hear_piece(piece) is some(item) {
        if @adopt(item) {
          adopted.push(item)
        } else {
          @inbox.note_loser(piece.label)
          @owe_answer(key)
        }
      }
    }
  }

  standing != :held
}

// If there's no room for a value, it or another is about to be dropped, and has to be found again.
fn Replica.check_room(edit self, label: Label) {
  if not @inbox.has_room_for(label) { @plan_closing_search(pause: 0) }
}

// Returns the next message about a difference, or none if there's nothing to say of any.
//
// The more that's known, the more exact the message is. It's the items themselves, or a step in
// moving a large one, if either side needs them. It's a list of versions if the suspects fit in
// one, and otherwise a summary that splits them into parts.
pub fn Replica.next_repair(edit self, salt: u16) -> Message? {
  claim (result is none) == ((old self).is_settled() or (old self).is_only_waiting())
  claim @has_sent(result, old self) and if result is some(sent) { (old self).may_send(sent) }
  claim if result is some(message) {
    message is not :routine(_)
      and message.size() <= @config.max_message_size
      and not is_mismatch(@store.items, message)
  }

  claim identical(@store, old @store)
  claim if (old self).is_settled() { @is_settled() }
  claim every item in @store.items {
    @owed.get(item.key)
      == if result is some(sent) and carries(sent, item) { none } else { (old @owed).get(item.key) }
  }

  claim every key: u32 {
    if (old self).will_search(key) {
      @will_search(key) or (result is some(sent) and searches(sent, key))
    }
  }

  is_busy = @owes_anything() or @inbox.has_request_due()
  if is_busy and @item_streak < max_item_streak {
    @item_streak += 1
    return @send_next()
  }

  @item_streak = 0
  (start, end) = try @choose_search(is_busy)
  if end - start <= @entry_capacity() {
    span = @store.span_of(start, end)
    @leads.drop(start, end, narrowest: 1)

    // allow(slow-guard): the guard only reads one message's entries.
    :versions(VersionList { salt, span, entries: @entries(span, salt) })
  } else {
    @leads.drop(start, end, narrowest: end - start)
    :summary(@summarize(start, end, salt))
  }
}

// Returns the slots to search at this turn, if any. Those are usually the likeliest, but a busy
// node searches so seldom that it always follows its oldest lead.
fn Replica.choose_search(edit self, is_busy: Bool) -> (Size, Size)? {
  claim if result is some((start, end)) { start < end <= @store.slot_count() }
  claim every key: u32 {
    if (old self).will_search(key) {
      @will_search(key) or (result is some((start, end)) and start <= @store.slot_of(key) < end)
    }
  }

  if @closing_wait == 0 and not @inbox.is_fetching() {
    @closing_wait = none
    @suspect(all_keys)
  }

  likeliest = @estimates.next_search(@entry_capacity())
  if is_busy or (@turns_since_lead >= lead_pause and not @is_settled()) {
    @turns_since_lead = 0
    oldest = @leads.take_oldest()
    if likeliest != oldest { return oldest }
  }

  (start, end) = try likeliest

  // It's now a neighbor's move. If this message is lost, a broader one follows. But while pieces
  // are on their way, that would keep leading back to their value, and hide other differences.
  if @inbox.is_fetching() or not @outbox.is_empty() {
    @estimates.clear(start, end)
  } else {
    @estimates.fade(start, end, @part_capacity())
  }

  (start, end)
}

// Call this after each turn, whatever was sent in it.
pub fn Replica.end_turn(edit self, sent_repair: Bool) {
  if sent_repair or not @is_settled() {
    @calm_streak = 0
    if @turns_since_lead < lead_pause { @turns_since_lead += 1 }
  } else if @calm_streak < max_calm_streak {
    @calm_streak += 1
    if @calm_streak == max_calm_streak { @forget_repair() }
  }

  @inbox.end_turn()
  @inbox.move_line(@store)
  if @closing_wait is some(turns) and turns > 0 { @closing_wait = turns - 1 }
}

// No neighbor has answered the node's last search, so the next repair starts afresh.
fn Replica.forget_repair(edit self) {
  @leads = Leads.new(@store.slot_count())
  @turns_since_lead = 0
  @left_answers = Set()
  @outbox.start_afresh()
}

pub fn Replica.routine_summary(self, salt: u16) -> Routine {
  claim result.salt == salt and result.hash == hash_of(@store.items, salt)

  Routine { salt, hash: @store.hash(all_keys, salt) }
}

// A check says as much as a routine summary, but is of a kind that's never skipped.
pub fn Replica.check_summary(self, salt: u16) -> Summary {
  claim is_check(:summary(result)) and not is_mismatch(@store.items, :summary(result))

  // allow(slow-guard): the guard only reads one part.
  Summary { salt, parts: [Part { span: all_keys, hash: @store.hash(all_keys, salt) }] }
}

// Small items and news go first. A notice that's only an answer doesn't, or a neighbor that went on
// listing the values that it lacks would never be sent their pieces.
fn Replica.send_next(edit self) -> Message {
  proved require @owes_anything() or @inbox.has_request_due()
  claim (old self).may_send(result) and @has_sent(result, old self)
  claim result is not :routine(_) and result.size() <= @config.max_message_size
  claim not is_mismatch(@store.items, result)
  claim every item in @store.items {
    @owed.get(item.key) == if carries(result, item) { none } else { (old @owed).get(item.key) }
  }

  for key, reason in @owed {
    if not @is_large(key) { return @send_items() }
    if reason == :news { return @send_notice(key) }
  }

  // Asking and serving take turns, so that neither can hold up the other.
  if @inbox.has_request_due() and (@item_streak % 2 == 1 or not @owes_anything()) {
    return :request(@inbox.next_request(@range_capacity()))
  }

  @send_large()
}

// Large values are served one at a time, in the order that they were first needed, until one has
// had more than its share of turns.
fn Replica.send_large(edit self) -> Message {
  proved require @owes_anything()
    and every key, _ in @owed { @is_large(key) and not @owes_news(key) }
  claim (old self).may_send(result) and @has_sent(result, old self)

  for key, _ in @owed {
    invariant @has_sent(none, old self) and @owes_anything()
    invariant every other, _ in @owed { _rest.has(other) or @outbox.queues.has(other) }

    @outbox.reserve(key)
  }

  key = @next_large() else panic("all that's owed has a place in the outbox")
  item = @store.get(key) else panic("only a value that's held is queued")
  @outbox.count_turn(key, u16(item.value.size.ceil_div(@piece_capacity())))
  if @outbox.next_range(key) is some(range) { @send_piece(key, range) } else { @send_notice(key) }
}

fn Replica.next_large(self) -> u32? {
  claim if result is some(key) {
    @outbox.queues.get(key) is some(queue) and (not queue.bytes.is_empty() or @owed.has(key))
  } else {
    @outbox.is_empty() and every key, _ in @owed { not @outbox.queues.has(key) }
  }

  for key, queue in @outbox.queues {
    if not queue.bytes.is_empty() or @owed.has(key) { return key }
  }

  none
}

// Sends as much of a range as fits in a message.
fn Replica.send_piece(edit self, key: u32, range: Range) -> Message {
  proved require @store.get(key) is some(item) and range.end <= item.value.size
  claim @has_sent(result, old self)
  claim result is :piece(piece)
    and @store.get(key) is some(item)
    and piece.label.names(item)
    and piece.is_true_to(item)
    and piece.start == range.start
    and piece.bytes.size <= range.size()

  at = @store.find(key) else panic("only a value that's held is queued")
  end = min(Int(range.end), Int(range.start) + @piece_capacity())
  bytes = @store.items[at].value[range.start..end]
  piece = Piece { label: @store.label(at), start: range.start, bytes }
  @outbox.note_sent(key, piece.range())
  :piece(piece)
}

// Takes small items from the front of the queue until the message is full.
fn Replica.send_items(edit self) -> Message {
  claim result is :items(_) and result.size() <= @config.max_message_size
  claim not is_mismatch(@store.items, result)
  claim every item in @store.items {
    @owed.get(item.key) == if carries(result, item) { none } else { (old @owed).get(item.key) }
  }

  var items = List<Item>(), room = @config.max_message_size - messages.items_header_size
  for key, _ in @owed {
    invariant room >= 0
      and messages.items_header_size
          + items.sum(item => messages.item_header_size + item.value.size)
          + room
        == @config.max_message_size

    if @is_large(key) { continue }
    item = @store.get(key) else panic("only an item that's held is owed")
    size = messages.item_header_size + item.value.size
    if size > room { break }
    room -= size
    items.push(item)
  }

  @stop_owing(items.map(item => item.key))
  :items(items)
}

fn Replica.send_notice(edit self, key: u32) -> Message {
  proved require @is_large(key)

  at = @store.find(key) else panic("a large item is held")
  @stop_owing([key])
  :notice(@store.label(at))
}

// Whether the node holds an item with this key that doesn't fit in a message.
fn Replica.is_large(self, key: u32) -> Bool {
  @store.get(key) is some(item)
    and item.value.size > messages.max_small_size(@config.max_message_size)
}

// An item that's already queued keeps its place, and news stays news.
fn Replica.owe_answer(edit self, key: u32, may_repeat: Bool = true) {
  proved require @store.get(key) is not none

  if not @owed.has(key) { @owed[key] = :answer }
  if may_repeat and @left_answers.has(key) and @owed.get(key) == :answer { @owed[key] = :repeat }
}

fn Replica.leave_answers(edit self, keys: [u32]) {
  @stop_owing(keys)
  @left_answers.extend(keys)
  if not keys.is_empty() { @plan_closing_search() }
}

// This goes through the whole queue, so call it once for a message and not for each item.
fn Replica.stop_owing(edit self, sent: [u32]) {
  claim identical(self, Replica { ..old self, owed: @owed })
  claim every key: u32 {
    @owed.get(key) == if sent.has(key) { none } else { (old @owed).get(key) }
  }

  keys = Set.of(sent)
  @owed.retain((key, _) => not keys.has(key))
}

// Splits some slots as evenly as it can, into as many parts as fit in a message.
fn Replica.summarize(self, start: Size, end: Size, salt: u16) -> Summary {
  require start < end <= @store.slot_count()
  claim result.parts.size <= @part_capacity() and result.salt == salt
  claim result.parts.size == min(@part_capacity(), end - start)
  claim every key: u32 {
    if start <= @store.slot_of(key) < end {
      any part in result.parts { part.span.has(key) }
    }
  }

  claim every part in result.parts { part.hash == hash_of(within(@store.items, part.span), salt) }

  count = min(@part_capacity(), end - start)
  var parts = List<Part>(), at = start
  for done in 0..count {
    invariant parts.size == done and start <= at and count - done <= end - at
    invariant if done > 0 {
      at >= 1 and parts[done - 1].span.last == @store.span_of(at - 1, at).last
    }

    invariant every i in 1..done { Int(parts[i].span.first) == Int(parts[i - 1].span.last) + 1 }

    invariant done < count or at == end
    invariant every key: u32 {
      if start <= @store.slot_of(key) < at {
        any part in parts { part.span.has(key) }
      }
    }

    next = at + (end - at) / (count - done)
    span = @store.span_of(at, next)
    parts.push(Part { span, hash: @store.hash(span, salt) })
    at = next
  }

  // allow(slow-guard): the guard only reads one message's parts.
  Summary { salt, parts }
}

fn Replica.part_capacity(self) -> u16 {
  u16((@config.max_message_size - messages.summary_header_size) / messages.part_size)
}

fn Replica.entry_capacity(self) -> u16 {
  u16((@config.max_message_size - messages.versions_header_size) / messages.entry_size)
}

fn Replica.range_capacity(self) -> u16 {
  u16((@config.max_message_size - messages.request_header_size) / messages.range_size)
}

fn Replica.piece_capacity(self) -> u16 {
  u16(@config.max_message_size - messages.piece_header_size)
}

fn Replica.entries(self, span: Span, salt: u16) -> List<Entry> {
  claim are_listed(within(@store.items, span), result, salt)

  (start, end) = @store.positions(span)
  List.filled_by(end - start, offset => {
    at = start + offset
    Entry {
      key: @store.items[at].key,
      version: @store.items[at].version,
      tag: @store.tag(at, salt),
    }
  })
}

// Whether all that was queued earlier still is, and news is still news.
pub spec fn Replica.still_owes(self, earlier: Replica) -> Bool {
  every key: u32 {
    (if earlier.owed.has(key) { @owed.has(key) }) and if earlier.owes_news(key) { @owes_news(key) }
  }
}

// Whether each key that was to be searched earlier still is.
spec fn Replica.has_kept_searches(self, earlier: Replica) -> Bool {
  (if earlier.closing_wait is not none { @closing_wait is not none }) and every key: u32 {
    if earlier.suspects(key) { @will_search(key) }
  }
}

// Whether an item, or some of its bytes, has left the queue without being replaced.
pub spec fn Replica.has_dropped(self, key: u32, earlier: Replica) -> Bool {
  @store.get(key) == earlier.store.get(key)
    and ((earlier.owed.has(key) and not @owed.has(key))
      or any at: Int { earlier.outbox.has(key, at) and not @outbox.has(key, at) })
}

// Whether the queue is as this message should leave it. What's needed stays unless the message
// carries it, news stays in any case, and an answer that it carries goes.
pub spec fn Replica.owes_after(self, message: Message, earlier: Replica) -> Bool {
  needs_stay = every item in @store.items {
    if earlier.owed.has(item.key) or shows_need(message, item) {
      @owed.has(item.key) or carries(message, item)
    }
  }

  news_stays = every key: u32 {
    @owes_news(key) == (earlier.owes_news(key) or @store.get(key) != earlier.store.get(key))
  }

  answers_go = every item in earlier.store.items {
    if not earlier.must_send(item.key) and carries_only(message, item) { not @owed.has(item.key) }
  }

  needs_stay and news_stays and answers_go
}

// Whether, if the pieces with an item's label have all been that item's, they still are after this
// message, and have added up to nothing else.
pub spec fn Replica.has_joined(self, message: Message, news: [Item], earlier: Replica) -> Bool {
  every whole: Item {
    if earlier.inbox.is_true_to(whole) and if message is :piece(piece) { piece.is_true_to(whole) } {
      @inbox.is_true_to(whole)
        and if message is :piece(piece) and piece.label.names(whole) {
          every item in news { item == whole }
        }
    }
  }
}

// Whether the bytes that are queued are those that were, and those that this message asks for, less
// any that it replaces, or carries and may be left to its sender.
pub spec fn Replica.has_queued(self, message: Message, earlier: Replica) -> Bool {
  every item in @store.items {
    every at: Int {
      @outbox.has(item.key, at)
        == ((earlier.outbox.has(item.key, at)
            or (asks_for_byte(message, item, at) and not is_small(item, @config)))
          and (not carries_byte(message, item, at) or earlier.outbox.insists(item.key))
          and earlier.store.get(item.key) == item)
    }
  }
}

// Whether no unfinished value has gained a wrong byte, and only replaced values have left the
// outbox.
spec fn Replica.has_kept_pieces(self, earlier: Replica) -> Bool {
  @inbox.stays_true(earlier.inbox) and every key: u32 {
    every at: Int {
      @outbox.has(key, at)
        == (earlier.outbox.has(key, at) and @store.get(key) == earlier.store.get(key))
    }
  }
}

// Only a large value goes by a notice, and a node only asks for what it lacks. A piece has its
// value's own bytes, all of which were asked for, and no small item or news waits behind it.
pub spec fn Replica.may_send(self, message: Message) -> Bool {
  match message {
    :notice(label) => @store.get(label.key) is some(item) and not is_small(item, @config)
    :request(request) => @inbox.lacks(request)
    :piece(piece) => @store.get(piece.label.key) is some(item)
      and piece.is_true_to(item)
      and (every at in Int(piece.start)..piece.start + piece.bytes.size {
        @outbox.has(item.key, at)
      })
      and every other in @store.items {
        if @owed.has(other.key) { not is_small(other, @config) and not @owes_news(other.key) }
      }
    else => true
  }
}

// Whether just the bytes that were sent have left the outbox, and the inbox has gained none.
pub spec fn Replica.has_sent(self, sent: Message?, earlier: Replica) -> Bool {
  @inbox.stays_true(earlier.inbox) and every key: u32 {
    every at: Int {
      @outbox.has(key, at)
        == (earlier.outbox.has(key, at)
          and not (sent is some(:piece(piece))
            and piece.label.key == key
            and piece.start <= at < piece.start + piece.bytes.size))
    }
  }
}

spec fn is_small(item: Item, config: Config) -> Bool {
  item.value.size + 11 <= config.max_message_size
}

// Whether pieces are expected or a closing search isn't due yet, and there's nothing to send, ask
// for or search for meanwhile.
pub spec fn Replica.is_only_waiting(self) -> Bool {
  (@inbox.is_fetching() or (@closing_wait is some(turns) and turns > 0))
    and not @inbox.has_request_due()
    and @owed.is_empty()
    and @outbox.is_empty()
    and @estimates.is_clear()
    and @turns_since_lead < lead_pause
}

pub spec fn Replica.owes_news(self, key: u32) -> Bool { @owed.get(key) is some(:news) }

// Whether an item is queued, and no other node's will do.
pub spec fn Replica.must_send(self, key: u32) -> Bool { @owed.get(key) is some(:news | :repeat) }

pub spec fn Replica.suspects(self, key: u32) -> Bool {
  @estimates.odds[@store.slot_of(key)] is not none
}

// Whether the node can't settle until it has itself searched this key.
pub spec fn Replica.will_search(self, key: u32) -> Bool {
  @suspects(key) or @closing_wait is not none
}

// Whether each of these items is within the Config's limit.
pub spec fn all_fit(items: [Item], config: Config) -> Bool {
  every item in items { not is_too_large(item.value.size, config) }
}

// Whether a message has a value that's over the Config's limit, or a notice or a piece of one.
pub spec fn is_refused(message: Message, config: Config) -> Bool {
  match message {
    :items(items) => not all_fit(items, config)
    :notice(label) => is_too_large(label.size, config)
    :piece(piece) => is_too_large(piece.label.size, config)
    :routine(_) | :summary(_) | :versions(_) | :request(_) => false
  }
}

pub spec fn is_too_large(size: Int, config: Config) -> Bool {
  if config.max_value_size is some(limit) {
    size > limit
  } else {
    size + 11 > config.max_message_size
  }
}
