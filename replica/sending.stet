// Which item, notice, request or piece a node sends next.

part of replica

// Small items and news go first. A notice that's only an answer doesn't, or a neighbor that went on
// listing the values that it lacks would never be sent their pieces.
fn Replica.send_next(edit self) -> Message {
  proved require @owes_anything() or @inbox.has_request_due()
  claim (old self).may_send(result) and @has_sent(result, old self)
  claim result is not :routine(_) and result.size() <= @config.max_message_size
  claim not is_mismatch(@store.items, result)
  claim every item in @store.items {
    @owed.get(item.key) == if carries(result, item) { none } else { (old @owed).get(item.key) }
  }

  for key, reason in @owed.reasons {
    if not @is_large(key) { return @send_items() }
    if reason == :news { return @send_notice(key) }
  }

  // Asking and serving take turns, so that neither can hold up the other.
  if @inbox.has_request_due() and (@item_streak % 2 == 1 or not @owes_anything()) {
    return :request(@inbox.next_request(@range_capacity()))
  }

  @send_large()
}

// Takes small items from the front of the queue until the message is full.
fn Replica.send_items(edit self) -> Message {
  claim result is :items(_) and result.size() <= @config.max_message_size
  claim not is_mismatch(@store.items, result)
  claim every item in @store.items {
    @owed.get(item.key) == if carries(result, item) { none } else { (old @owed).get(item.key) }
  }

  var items = List<Item>(), room = @config.max_message_size - messages.items_header_size
  for key, _ in @owed.reasons {
    invariant room >= 0
      and messages.items_header_size
          + items.sum(item => messages.item_header_size + item.value.size)
          + room
        == @config.max_message_size

    if @is_large(key) { continue }
    item = @store.get(key) else panic("only an item that's held is owed")
    size = messages.item_header_size + item.value.size
    if size > room { break }
    room -= size
    items.push(item)
  }

  @owed.remove(items.map(item => item.key))
  :items(items)
}

fn Replica.send_notice(edit self, key: u32) -> Message {
  proved require @is_large(key)

  at = @store.find(key) else panic("a large item is held")
  @owed.remove([key])
  :notice(@store.label(at))
}

// Large values are served one at a time, in the order that they were first needed, until one has
// had more than its share of turns.
fn Replica.send_large(edit self) -> Message {
  proved require @owes_anything()
    and every key, _ in @owed.reasons { @is_large(key) and not @owes_news(key) }
  claim (old self).may_send(result) and @has_sent(result, old self)

  for key, _ in @owed.reasons {
    invariant @has_sent(none, old self) and @owes_anything()
    invariant every other, _ in @owed.reasons { _rest.has(other) or @outbox.queues.has(other) }

    @outbox.reserve(key)
  }

  key = @next_large() else panic("all that's owed has a place in the outbox")
  item = @store.get(key) else panic("only a value that's held is queued")
  @outbox.count_turn(key, u16(item.value.size.ceil_div(@piece_capacity())))
  if @outbox.next_range(key) is some(range) { @send_piece(key, range) } else { @send_notice(key) }
}

fn Replica.next_large(self) -> u32? {
  claim if result is some(key) {
    @outbox.queues.get(key) is some(queue) and (not queue.bytes.is_empty() or @owed.has(key))
  } else {
    @outbox.is_empty() and every key, _ in @owed.reasons { not @outbox.queues.has(key) }
  }

  for key, queue in @outbox.queues {
    if not queue.bytes.is_empty() or @owed.has(key) { return key }
  }

  none
}

// Sends as much of a range as fits in a message.
fn Replica.send_piece(edit self, key: u32, range: Range) -> Message {
  proved require @store.get(key) is some(item) and range.end <= item.value.size
  claim @has_sent(result, old self)
  claim result is :piece(piece)
    and @store.get(key) is some(item)
    and piece.label.names(item)
    and piece.is_true_to(item)
    and piece.start == range.start
    and piece.bytes.size <= range.size()

  at = @store.find(key) else panic("only a value that's held is queued")
  end = min(Int(range.end), Int(range.start) + @piece_capacity())
  bytes = @store.items[at].value[range.start..end]
  piece = Piece { label: @store.label(at), start: range.start, bytes }
  @outbox.note_sent(key, piece.range())
  :piece(piece)
}

fn Replica.range_capacity(self) -> u16 {
  u16((@config.max_message_size - messages.request_header_size) / messages.range_size)
}

fn Replica.piece_capacity(self) -> u16 {
  u16(@config.max_message_size - messages.piece_header_size)
}
