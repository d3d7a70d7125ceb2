// Which item, notice, request or piece a node sends next.

part of replica

// Small items and news go first. A notice that's only an answer doesn't, or a neighbor that went on
// listing the values that it lacks would never be sent their pieces.
fn Replica.send_transfer(edit self, prefers_asking: Bool) -> Message {
  proved require @owes_anything() or @inbox.has_request_due()
  claim (old self).may_send(result) and @has_sent(result, old self)
  claim result is not :routine(_) and result.size() <= @config.max_message_size
  claim not is_mismatch(@store.items, result)
  claim every item in @store.items {
    @owed.get(item.key) == if carries(result, item) { none } else { (old @owed).get(item.key) }
  }

  for key, reason in @owed.reasons {
    if not @is_large(key) { return @send_items() }
    if reason == :news { return @send_notice(key) }
  }

  if @inbox.has_request_due() and (prefers_asking or not @owes_anything()) {
    return :request(@inbox.next_request(@range_capacity()))
  }

  @serve_large()
}

// Takes small items from the front of the queue until the message is full.
fn Replica.send_items(edit self) -> Message {
  claim result is :items(_) and result.size() <= @config.max_message_size
  claim not is_mismatch(@store.items, result)
  claim every item in @store.items {
    @owed.get(item.key) == if carries(result, item) { none } else { (old @owed).get(item.key) }
  }

  var items = List<Item>(), room = @config.max_message_size - messages.items_header_size
  for key, _ in @owed.reasons {
    invariant room >= 0
      and messages.items_header_size
          + items.sum(item => messages.item_header_size + item.value.size)
          + room
        == @config.max_message_size

    if @is_large(key) { continue }
    item = @store.get(key) else panic("only an item that's held is owed")
    size = messages.item_header_size + item.value.size
    if size > room { break }
    room -= size
    items.push(item)
  }

  @owed.remove(items.map(item => item.key))
  :items(items)
}

fn Replica.send_notice(edit self, key: u32) -> Message {
  proved require @is_large(key)

  at = @store.find(key) else panic("a large item is held")
  @owed.remove([key])
  :notice(@store.label(at))
}

// Large values are served one at a time, in the order of their places in the outbox. A value's turn
// goes to a piece if any of its bytes are queued, and otherwise to the notice that it's owed.
fn Replica.serve_large(edit self) -> Message {
  proved require @owes_anything()
    and every key, _ in @owed.reasons { @is_large(key) and not @owes_news(key) }
  claim (old self).may_send(result) and @has_sent(result, old self)

  @give_notices_places()
  key = @next_to_serve() else panic("all that's owed has a place in the outbox")
  item = @store.get(key) else panic("only a value that's held is queued")
  @outbox.count_turn(key, u16(item.value.size.ceil_div(@piece_capacity())))
  if @outbox.next_range(key) is some(range) { @send_piece(key, range) } else { @send_notice(key) }
}

// Only `owed` says whether a notice is to be sent, but one that's an answer shares its value's
// turns with the pieces, so it needs a place too. It gets one once no small item or news is left to
// send, behind the values whose bytes have been asked for by then.
fn Replica.give_notices_places(edit self) {
  proved require every key, _ in @owed.reasons { @is_large(key) }
  claim @has_sent(none, old self) and @owes_anything() == (old self).owes_anything()
  claim every key, _ in @owed.reasons { @outbox.places.has(key) }

  for key, _ in @owed.reasons {
    invariant every other, _ in @owed.reasons { _rest.has(other) or @outbox.places.has(other) }

    @outbox.give_place(key)
  }
}

// Returns the key in the first place that has a piece or a notice to send.
fn Replica.next_to_serve(self) -> u32? {
  claim if result is some(key) {
    @outbox.places.get(key) is some(place) and (not place.bytes.is_empty() or @owed.has(key))
  } else {
    @outbox.is_empty() and every key, _ in @owed.reasons { not @outbox.places.has(key) }
  }

  for key, place in @outbox.places {
    if not place.bytes.is_empty() or @owed.has(key) { return key }
  }

  none
}

// Sends as much of a range as fits in a message.
fn Replica.send_piece(edit self, key: u32, range: Range) -> Message {
  proved require @store.get(key) is some(item) and range.end <= item.value.size
  claim @has_sent(result, old self)
  claim result is :piece(piece)
    and @store.get(key) is some(item)
    and piece.label.names(item)
    and piece.is_true_to(item)
    and piece.start == range.start
    and piece.bytes.size <= range.size()

  at = @store.find(key) else panic("only a value that's held is queued")
  end = min(Int(range.end), Int(range.start) + @piece_capacity())
  bytes = @store.items[at].value[range.start..end]
  piece = Piece { label: @store.label(at), start: range.start, bytes }
  @outbox.note_sent(key, piece.range())
  :piece(piece)
}

fn Replica.range_capacity(self) -> u16 {
  u16((@config.max_message_size - messages.request_header_size) / messages.range_size)
}

fn Replica.piece_capacity(self) -> u16 {
  u16(@config.max_message_size - messages.piece_header_size)
}
