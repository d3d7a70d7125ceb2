// Which keys a node searches, and the summaries and lists that it describes its items by.

part of replica

fn Replica.suspect(edit self, span: Span) {
  claim identical(@owed, old @owed) and identical(@store, old @store)
  claim every key: u32 {
    if (old self).suspects(key) or span.has(key) { @suspects(key) }
  }

  (start, end) = @store.slots_touching(span)
  @suspicions.add(start, end)
}

fn Replica.clear_suspicion(edit self, span: Span) {
  claim @has_kept_searches(old self)
  claim identical(@owed, old @owed) and identical(@store, old @store)
  claim if (old self).is_settled() { @is_settled() }
  claim every key: u32 {
    if not span.has(key) { @suspects(key) == (old self).suspects(key) }
  }

  (start, end) = @store.slots_within(span)
  if @suspicions.suspects_any(start, end) { @progress.plan_closing_search() }
  @suspicions.clear(start, end)
}

// Returns the slots to search at this turn, if any. Those are usually the likeliest, but a busy
// node searches so seldom that it always follows its oldest lead.
fn Replica.choose_search(edit self, is_busy: Bool) -> (Size, Size)? {
  claim if result is some((start, end)) { start < end <= @store.slot_count() }
  claim every key: u32 {
    if (old self).will_search(key) {
      @will_search(key) or (result is some((start, end)) and start <= @store.slot_of(key) < end)
    }
  }

  if @progress.is_closing_search_due() and not @inbox.is_fetching() {
    @progress.note_closing_search()
    @suspect(all_keys)
  }

  likeliest = @suspicions.likeliest(@entry_capacity())
  if is_busy or (@progress.is_lead_due() and not @is_settled()) {
    @progress.note_lead_followed()
    oldest = @suspicions.take_oldest_lead()

    // Following a lead leaves the estimates alone, so that a narrower suspicion among its slots
    // still gets its own search. But if the lead is also the likeliest, this is that search too,
    // and its estimates have to fall or the next turn would repeat it.
    if likeliest != oldest { return oldest }
  }

  (start, end) = try likeliest

  // It's now a neighbor's move. If this message is lost, a broader one follows. But while pieces
  // are on their way, that would keep leading back to their value, and hide other differences.
  if @inbox.is_fetching() or not @outbox.is_empty() {
    @suspicions.clear(start, end)
  } else {
    @suspicions.fade(start, end, @part_capacity())
  }

  (start, end)
}

// A list shows each item, so it follows up every lead in its slots. A summary only follows up those
// that are as broad as it is.
fn Replica.send_search(edit self, start: Size, end: Size, salt: u16) -> Message {
  proved require start < end <= @store.slot_count()

  if end - start <= @entry_capacity() {
    span = @store.span_of(start, end)
    @suspicions.drop_leads(start, end, narrowest: 1)

    // allow(slow-guard): the guard only reads one message's entries.
    :versions(VersionList { salt, span, entries: @entries(span, salt) })
  } else {
    @suspicions.drop_leads(start, end, narrowest: end - start)
    :summary(@summarize(start, end, salt))
  }
}

pub fn Replica.routine_summary(self, salt: u16) -> Routine {
  claim result.salt == salt and result.hash == hash_of(@store.items, salt)

  Routine { salt, hash: @store.hash(all_keys, salt) }
}

// A check says as much as a routine summary, but is of a kind that's never skipped.
pub fn Replica.check_summary(self, salt: u16) -> Summary {
  claim is_check(:summary(result)) and not is_mismatch(@store.items, :summary(result))

  // allow(slow-guard): the guard only reads one part.
  Summary { salt, parts: [Part { span: all_keys, hash: @store.hash(all_keys, salt) }] }
}

// Splits some slots as evenly as it can, into as many parts as fit in a message.
fn Replica.summarize(self, start: Size, end: Size, salt: u16) -> Summary {
  require start < end <= @store.slot_count()
  claim result.parts.size <= @part_capacity() and result.salt == salt
  claim result.parts.size == min(@part_capacity(), end - start)
  claim every key: u32 {
    if start <= @store.slot_of(key) < end {
      any part in result.parts { part.span.has(key) }
    }
  }

  claim every part in result.parts { part.hash == hash_of(within(@store.items, part.span), salt) }

  count = min(@part_capacity(), end - start)
  var parts = List<Part>(), at = start
  for done in 0..count {
    invariant parts.size == done and start <= at and count - done <= end - at
    invariant if done > 0 {
      at >= 1 and parts[done - 1].span.last == @store.span_of(at - 1, at).last
    }

    invariant every i in 1..done { Int(parts[i].span.first) == Int(parts[i - 1].span.last) + 1 }

    invariant done < count or at == end
    invariant every key: u32 {
      if start <= @store.slot_of(key) < at {
        any part in parts { part.span.has(key) }
      }
    }

    next = at + (end - at) / (count - done)
    span = @store.span_of(at, next)
    parts.push(Part { span, hash: @store.hash(span, salt) })
    at = next
  }

  // allow(slow-guard): the guard only reads one message's parts.
  Summary { salt, parts }
}

fn Replica.entries(self, span: Span, salt: u16) -> List<Entry> {
  claim are_listed(within(@store.items, span), result, salt)

  (start, end) = @store.positions(span)
  List.filled_by(end - start, offset => {
    at = start + offset
    Entry {
      key: @store.items[at].key,
      version: @store.items[at].version,
      tag: @store.tag(at, salt),
    }
  })
}

fn Replica.part_capacity(self) -> u16 {
  u16((@config.max_message_size - messages.summary_header_size) / messages.part_size)
}

fn Replica.entry_capacity(self) -> u16 {
  u16((@config.max_message_size - messages.versions_header_size) / messages.entry_size)
}
