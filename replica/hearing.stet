// What a node learns from each kind of message.

part of replica

// Learns from a neighbor's message, and returns whether it showed a difference. Items that were
// news are added to `adopted`.
pub fn Replica.hear(edit self, message: Message, edit adopted: List<Item>) -> Bool {
  proved require not is_refused(message, @config)
  proved require adopted.is_empty()
  claim result == is_mismatch(old @store.items, message)
  claim is_news_of(adopted, message, old @store.items)
  claim if message is :piece(_) { @store.has_just_added(adopted, old @store) }
  claim @has_joined(message, adopted, old self) and @has_queued(message, old self)
  claim @store.only_gained(adopted, old @store)
  claim if message is :items(items) { @store.only_gained(items, old @store) }
  claim if not result { adopted == old adopted }
  claim if adopted == old adopted { identical(@store, old @store) }
  claim if not result and (old self).is_settled() { @is_settled() }
  claim if result and message is not :items(_) { not @is_settled() }
  claim if message is :items(items) { @store.has_caught_up_with(items) }
  claim if not (result and message is :items(_)) and adopted.is_empty() {
    every key: u32 {
      if (old self).suspects(key) { @suspects(key) or searches(message, key) }
    }
  }

  claim @owes_after(message, old self) and @has_kept_searches(old self)
  claim every key: u32 {
    if casts_doubt(old @store.items, message, key) or @has_dropped(key, old self) {
      @will_search(key)
    }
  }

  match message {
    :routine(routine) => {
      // One that matches clears no suspicion. Its sender is settled or only waiting, so it isn't
      // searching now, and may be out of range of the node that differed.
      differs = @store.hash(all_keys, routine.salt) != routine.hash
      if differs { @suspect(all_keys) }
      differs
    }
    :summary(summary) => @hear_summary(summary)
    :versions(list) => @hear_versions(list)
    :items(items) => @hear_items(items, edit adopted)
    :notice(label) => @hear_notice(label)
    :request(request) => @hear_request(request)
    :piece(piece) => @hear_piece(piece, edit adopted)
  }
}

fn Replica.hear_summary(edit self, summary: Summary) -> Bool {
  claim result == is_mismatch(@store.items, :summary(summary))
  claim if result { not @is_settled() } else if (old self).is_settled() { @is_settled() }
  claim every key: u32 {
    if (old self).suspects(key) { @suspects(key) or searches(:summary(summary), key) }
  }

  claim @has_kept_searches(old self)
  claim every key: u32 {
    if casts_doubt(@store.items, :summary(summary), key) { @will_search(key) }
  }

  var differs = false
  spec var suspected: u32 = 0
  for at, part in summary.parts {
    invariant if differs {
      at > 0 and suspected <= summary.parts[at - 1].span.last and @suspects(suspected)
    }

    // The prover can find this by itself, but only by a long search.
    invariant differs == any done in summary.parts[..at] {
      hash_of(within(@store.items, done.span), summary.salt) != done.hash
    }

    // The same goes for this.
    invariant every key: u32 {
      if (old self).suspects(key) { @suspects(key) or searches(:summary(summary), key) }
    }

    invariant every key: u32 {
      every done in summary.parts[..at] {
        if done.span.has(key)
            and hash_of(within(@store.items, done.span), summary.salt) != done.hash {
          @will_search(key)
        }
      }
    }

    if @hear_hash(part.span, summary.salt, part.hash, is_search: not summary.is_check()) {
      differs = true
      spec suspected = part.span.first
    }
  }

  differs
}

fn Replica.hear_hash(edit self, span: Span, salt: u16, hash: u32, is_search: Bool) -> Bool {
  claim if result { @suspects(span.first) }
  claim @has_kept_searches(old self)
  claim every key: u32 {
    if result and span.has(key) { @suspects(key) }
  }

  claim every key: u32 {
    if (old self).suspects(key) and not span.has(key) { @suspects(key) }
  }

  if @store.hash(span, salt) != hash {
    @suspect(span)
    return true
  }

  // A sender that's searching has done what this node would have, so a crowd only does it once. A
  // check's sender isn't searching, and may be out of range of the node that differed.
  if is_search { @clear_suspicion(span) }
  false
}

fn Replica.hear_versions(edit self, list: VersionList) -> Bool {
  claim result == not are_listed(within(@store.items, list.span), list.entries, list.salt)
  claim if not result and (old self).is_settled() { @is_settled() }
  claim identical(@store, old @store)
  claim every entry in list.entries {
    if is_ahead(entry, @store) { @suspects(entry.key) }
  }

  claim every key: u32 {
    if (old self).suspects(key) and not list.span.has(key) { @suspects(key) }
  }

  claim if result { not @is_settled() } by { lists_agree(@store, list) }
  claim identical(@inbox, old @inbox) and identical(@outbox, old @outbox)
  claim @still_owes(old self) and @has_kept_searches(old self)
  claim every key: u32 { @owes_news(key) == (old self).owes_news(key) }
  claim every item in @store.items {
    if is_behind(list, item) { @owed.has(item.key) }
  }

  ours = @entries(list.span, list.salt)
  theirs = Map.of(list.entries, entry => (entry.key, entry))
  spec held_here = within(@store.items, list.span)
  var needed = 0
  for at, entry in ours {
    invariant needed <= at
    invariant every item in held_here[..at] {
      if is_behind(list, item) { @owed.has(item.key) }
    }

    // With no limit on repeats, a crowd would all send everything to the second of two newcomers.
    if is_needed(entry, theirs.get(entry.key)) {
      @owe_answer(entry.key, may_repeat: needed < @entry_capacity())
      needed += 1
    }
  }

  prove every item in @store.items {
    if is_behind(list, item) { @owed.has(item.key) }
  }

  // The list has told every neighbor as much as this node's own would. All that's left to suspect
  // is what the sender has and this node needs, and listing those slots asks for it.
  @clear_suspicion(list.span)
  for entry in list.entries {
    if @store.get(entry.key) is not some(held) or held.version < entry.version {
      @suspect(Span { first: entry.key, last: entry.key })
    }
  }

  ours != list.entries
}

// Whether a node that holds `theirs` should be sent `ours`. A tag doesn't say which of two values
// wins a tie, so that's settled by sending one.
fn is_needed(ours: Entry, theirs: Entry?) -> Bool {
  held = theirs else return true
  held.version < ours.version or (held.version == ours.version and held.tag != ours.tag)
}

fn Replica.hear_items(edit self, items: [Item], edit adopted: List<Item>) -> Bool {
  proved require all_fit(items, @config)
  claim result == any item in items { (old @store).get(item.key) != item }
  claim if not result { adopted == old adopted }
  claim if adopted == old adopted { identical(@store, old @store) }
  claim adopted == old adopted + news_in(items, old @store.items)
  claim if not result {
    every key: u32 { @suspects(key) == (old self).suspects(key) }
  }

  claim @has_kept_pieces(old self) and @has_kept_searches(old self)
  claim every key: u32 {
    if (old @owed).has(key) and not @owed.has(key) { @progress.closing_wait is not none }
  }

  claim @store.only_gained(adopted, old @store)
  claim @store.has_caught_up_with(items) and @store.only_gained(items, old @store)
  claim if not result and (old self).is_settled() { @is_settled() }
  claim every key: u32 {
    if (old @owed).has(key) or any item in items { item.key == key } {
      @owed.has(key) or any item in items { @store.get(key) == item }
    }
  }

  claim every key: u32 {
    @owes_news(key) == ((old self).owes_news(key) or @store.get(key) != (old @store).get(key))
  }

  claim every item in old @store.items {
    if not (old self).must_send(item.key) and carries_only(:items(items), item) {
      not @owed.has(item.key)
    }
  }

  // Someone else has just given the answer that this node would have.
  answered = items.filter(item => @store.get(item.key) == item and @owed.may_leave(item.key))
  @leave_answers(answered.map(item => item.key))

  var differs = false
  for at, item in items {
    invariant every key: u32 {
      if (old @owed).has(key) or any seen in items[..at] { seen.key == key } {
        @owed.has(key) or any sent in items { @store.get(key) == sent }
      }
    }

    invariant every key: u32 {
      @owes_news(key) == ((old self).owes_news(key) or @store.get(key) != (old @store).get(key))
    }

    invariant @store.has_caught_up_with(items[..at]) and @store.only_gained(items[..at], old @store)
    invariant @store.is_as_new_as(old @store) and @store.only_gained(adopted, old @store)
    invariant adopted == old adopted + news_in(items[..at], old @store.items)
    invariant @has_kept_pieces(old self) and @has_kept_searches(old self)
    invariant every key: u32 {
      if (old @owed).has(key) and not @owed.has(key) { @progress.closing_wait is not none }
    }

    invariant differs or (adopted == old adopted and identical(@suspicions, old @suspicions))
    invariant adopted.size > (old adopted).size or identical(@store, old @store)
    invariant differs == any seen in items[..at] { (old @store).get(seen.key) != seen }

    if @store.get(item.key) == item { continue }

    differs = true
    if @adopt(item) { adopted.push(item) } else { @owe_answer(item.key) }
  }

  differs
}

fn Replica.hear_notice(edit self, label: Label) -> Bool {
  proved require not is_too_large(label.size, @config)
  claim result == is_mismatch(old @store.items, :notice(label))
  claim if result { not @is_settled() } else if (old self).is_settled() { @is_settled() }
  claim @owes_after(:notice(label), old self) and @has_kept_searches(old self)
  claim every key: u32 {
    if @has_dropped(key, old self) { @will_search(key) }
  }

  claim every key: u32 { @suspects(key) == (old self).suspects(key) }

  standing = @store.standing(label)
  match standing {
    :stale => @owe_answer(label.key)
    :held => if @owed.may_leave(label.key) { @leave_answers([label.key]) }
    :wanted if @inbox.is_loser(label) => @owe_answer(label.key)
    :wanted => {
      @plan_search_if_full(label)
      @inbox.hear_notice(label)
    }
  }

  standing != :held
}

fn Replica.hear_request(edit self, request: Request) -> Bool {
  claim result == is_mismatch(old @store.items, :request(request))
  claim if result { not @is_settled() } else if (old self).is_settled() { @is_settled() }
  claim @owes_after(:request(request), old self) and @has_kept_searches(old self)
  claim @still_owes(old self)
  claim every key: u32 { @suspects(key) == (old self).suspects(key) }
  claim @has_queued(:request(request), old self)

  key = request.label.key
  standing = @store.standing(request.label)
  match standing {
    :held if @is_large(key) => @outbox.add(key, request.ranges)
    :held | :stale => @owe_answer(key)
    :wanted => if @inbox.hear_request(request) { @progress.plan_closing_search() }
  }

  standing != :wanted
}

fn Replica.hear_piece(edit self, piece: Piece, edit adopted: List<Item>) -> Bool {
  proved require not is_too_large(piece.label.size, @config) and adopted.is_empty()
  claim result == is_mismatch(old @store.items, :piece(piece))
  claim if result { not @is_settled() } else if (old self).is_settled() { @is_settled() }
  claim @owes_after(:piece(piece), old self) and @has_kept_searches(old self)
  claim every key: u32 {
    if @has_dropped(key, old self) { @will_search(key) }
  }

  claim @has_joined(:piece(piece), adopted, old self) and @has_queued(:piece(piece), old self)
  claim if adopted.is_empty() {
    identical(@store, old @store) and every key: u32 { @suspects(key) == (old self).suspects(key) }
  }

  key = piece.label.key
  standing = @store.standing(piece.label)
  match standing {
    :stale => @owe_answer(key)
    :held => if @outbox.leave(key, piece.range()) { @progress.plan_closing_search() }
    :wanted if @inbox.is_loser(piece.label) => @owe_answer(key)
    :wanted => {
      @plan_search_if_full(piece.label)
      if @inbox.hear_piece(piece) is some(item) {
        if @adopt(item) {
          adopted.push(item)
        } else {
          @inbox.note_loser(piece.label)
          @owe_answer(key)
        }
      }
    }
  }

  standing != :held
}

// If there's no room for a value, it or another is about to be dropped, and has to be found again.
fn Replica.plan_search_if_full(edit self, label: Label) {
  if not @inbox.has_room_for(label) { @progress.plan_closing_search(pause: 0) }
}

// Only an item that's held may be queued.
fn Replica.owe_answer(edit self, key: u32, may_repeat: Bool = true) {
  proved require @store.get(key) is not none

  @owed.add_answer(key, may_repeat)
}

fn Replica.leave_answers(edit self, keys: [u32]) {
  @owed.leave(keys)
  if not keys.is_empty() { @progress.plan_closing_search() }
}
