// The terms that the claims about a Replica use. None of this runs.

part of replica

// Whether all that was queued earlier still is, and news is still news.
pub spec fn Replica.still_owes(self, earlier: Replica) -> Bool {
  every key: u32 {
    (if earlier.owed.reasons.has(key) { @owed.reasons.has(key) })
      and if earlier.owes_news(key) { @owes_news(key) }
  }
}

// Whether each key that was to be searched earlier still is.
spec fn Replica.has_kept_searches(self, earlier: Replica) -> Bool {
  (if earlier.progress.closing_wait is not none { @progress.closing_wait is not none })
    and every key: u32 {
      if earlier.suspects(key) { @will_search(key) }
    }
}

// Whether an item, or some of its bytes, has left the queue without being replaced.
pub spec fn Replica.has_dropped(self, key: u32, earlier: Replica) -> Bool {
  @store.get(key) == earlier.store.get(key)
    and ((earlier.owed.reasons.has(key) and not @owed.reasons.has(key))
      or any at: Int { earlier.outbox.has(key, at) and not @outbox.has(key, at) })
}

// Whether the queue is as this message should leave it. What's needed stays unless the message
// carries it, news stays in any case, and an answer that it carries goes.
pub spec fn Replica.owes_after(self, message: Message, earlier: Replica) -> Bool {
  needs_stay = every item in @store.items {
    if earlier.owed.reasons.has(item.key) or shows_need(message, item) {
      @owed.reasons.has(item.key) or carries(message, item)
    }
  }

  news_stays = every key: u32 {
    @owes_news(key) == (earlier.owes_news(key) or @store.get(key) != earlier.store.get(key))
  }

  answers_go = every item in earlier.store.items {
    if not earlier.must_send(item.key) and carries_only(message, item) {
      not @owed.reasons.has(item.key)
    }
  }

  needs_stay and news_stays and answers_go
}

// Whether, if the pieces with an item's label have all been that item's, they still are after this
// message, and have added up to nothing else.
pub spec fn Replica.has_joined(self, message: Message, news: [Item], earlier: Replica) -> Bool {
  every whole: Item {
    if earlier.inbox.is_true_to(whole) and if message is :piece(piece) { piece.is_true_to(whole) } {
      @inbox.is_true_to(whole)
        and if message is :piece(piece) and piece.label.names(whole) {
          every item in news { item == whole }
        }
    }
  }
}

// Whether the bytes that are queued are those that were, and those that this message asks for, less
// any that it replaces, or carries and may be left to its sender.
pub spec fn Replica.has_queued(self, message: Message, earlier: Replica) -> Bool {
  every item in @store.items {
    every at: Int {
      @outbox.has(item.key, at)
        == ((earlier.outbox.has(item.key, at)
            or (asks_for_byte(message, item, at) and not is_small(item, @config)))
          and (not carries_byte(message, item, at) or earlier.outbox.insists(item.key))
          and earlier.store.get(item.key) == item)
    }
  }
}

// Whether no unfinished value has gained a wrong byte, and only replaced values have left the
// outbox.
spec fn Replica.has_kept_pieces(self, earlier: Replica) -> Bool {
  @inbox.stays_true(earlier.inbox) and every key: u32 {
    every at: Int {
      @outbox.has(key, at)
        == (earlier.outbox.has(key, at) and @store.get(key) == earlier.store.get(key))
    }
  }
}

// Only a large value goes by a notice, and a node only asks for what it lacks. A piece has its
// value's own bytes, all of which were asked for, and no small item or news waits behind it.
pub spec fn Replica.may_send(self, message: Message) -> Bool {
  match message {
    :notice(label) => @store.get(label.key) is some(item) and not is_small(item, @config)
    :request(request) => @inbox.lacks(request)
    :piece(piece) => @store.get(piece.label.key) is some(item)
      and piece.is_true_to(item)
      and (every at in Int(piece.start)..piece.start + piece.bytes.size {
        @outbox.has(item.key, at)
      })
      and every other in @store.items {
        if @owed.reasons.has(other.key) {
          not is_small(other, @config) and not @owes_news(other.key)
        }
      }
    else => true
  }
}

// Whether just the bytes that were sent have left the outbox, and the inbox has gained none.
pub spec fn Replica.has_sent(self, sent: Message?, earlier: Replica) -> Bool {
  @inbox.stays_true(earlier.inbox) and every key: u32 {
    every at: Int {
      @outbox.has(key, at)
        == (earlier.outbox.has(key, at)
          and not (sent is some(:piece(piece))
            and piece.label.key == key
            and piece.start <= at < piece.start + piece.bytes.size))
    }
  }
}

spec fn is_small(item: Item, config: Config) -> Bool {
  item.value.size + 11 <= config.max_message_size
}

// Whether pieces are expected or a closing search isn't due yet, and there's nothing to send, ask
// for or search for meanwhile.
pub spec fn Replica.is_only_waiting(self) -> Bool {
  (@inbox.is_fetching() or (@progress.closing_wait is some(turns) and turns > 0))
    and not @inbox.has_request_due()
    and @owed.reasons.is_empty()
    and @outbox.is_empty()
    and @suspicions.estimates.is_clear()
    and @progress.turns_since_lead < lead_pause
}

pub spec fn Replica.owes_news(self, key: u32) -> Bool { @owed.reasons.get(key) is some(:news) }

// Whether an item is queued, and no other node's will do.
pub spec fn Replica.must_send(self, key: u32) -> Bool {
  @owed.reasons.get(key) is some(:news | :repeat)
}

pub spec fn Replica.suspects(self, key: u32) -> Bool {
  @suspicions.estimates.odds[@store.slot_of(key)] is not none
}

// Whether the node can't settle until it has itself searched this key.
pub spec fn Replica.will_search(self, key: u32) -> Bool {
  @suspects(key) or @progress.closing_wait is not none
}

// Whether each of these items is within the Config's limit.
pub spec fn all_fit(items: [Item], config: Config) -> Bool {
  every item in items { not is_too_large(item.value.size, config) }
}

// Whether a message has a value that's over the Config's limit, or a notice or a piece of one.
pub spec fn is_refused(message: Message, config: Config) -> Bool {
  match message {
    :items(items) => not all_fit(items, config)
    :notice(label) => is_too_large(label.size, config)
    :piece(piece) => is_too_large(piece.label.size, config)
    :routine(_) | :summary(_) | :versions(_) | :request(_) => false
  }
}

pub spec fn is_too_large(size: Int, config: Config) -> Bool {
  if config.max_value_size is some(limit) {
    size > limit
  } else {
    size + 11 > config.max_message_size
  }
}
