// What a message says about a node's items, in the terms that the claims use. None of this runs.

import ./messages { Entry, Message, VersionList }
import ./ranges { covers }
import ./store { Item, Store, hash_of, is_newer, is_news, news_in, tag_of, within }

// Whether a message says anything that isn't also true of these items.
pub spec fn is_mismatch(held: [Item], message: Message) -> Bool {
  match message {
    :routine(routine) => hash_of(held, routine.salt) != routine.hash
    :summary(summary) => any part in summary.parts {
      hash_of(within(held, part.span), summary.salt) != part.hash
    }
    :versions(list) => not are_listed(within(held, list.span), list.entries, list.salt)
    :items(items) => any item in items { not held.has(item) }
    :notice(label) => not any item in held { label.names(item) }
    :piece(piece) => not any item in held { piece.label.names(item) }
    :request(request) => any item in held {
      request.label.names(item) or request.label.is_before(item)
    }
  }
}

// Whether a message has a hash that covers this key, and isn't that of these items.
pub spec fn casts_doubt(held: [Item], message: Message, key: u32) -> Bool {
  match message {
    :routine(routine) => hash_of(held, routine.salt) != routine.hash
    :summary(summary) => any part in summary.parts {
      part.span.has(key) and hash_of(within(held, part.span), summary.salt) != part.hash
    }
    :versions(_) | :items(_) | :notice(_) | :request(_) | :piece(_) => false
  }
}

// Whether this can be the news that a message brings to a node with these items.
pub spec fn is_news_of(news: [Item], message: Message, held: [Item]) -> Bool {
  match message {
    :items(items) => news == news_in(items, held)
    :piece(piece) => news.size <= 1
      and every item in news { piece.label.names(item) and is_news(item, held) }
    else => news.size == 0
  }
}

// Whether there's an entry for each of these items, and no other.
pub spec fn are_listed(items: [Item], entries: [Entry], salt: u16) -> Bool {
  entries.size == items.size and every at, entry in entries {
    entry.key == items[at].key
      and entry.version == items[at].version
      and entry.tag == tag_of(items[at], salt)
  }
}

// Whether a message shows that its sender may not have this item, or a newer one.
pub spec fn shows_need(message: Message, item: Item) -> Bool {
  match message {
    :routine(_) | :summary(_) => false
    :versions(list) => is_behind(list, item)
    :items(items) => any theirs in items { theirs.key == item.key and is_newer(item, theirs) }
    :notice(label) => label.is_before(item)
    :request(request) => request.label.is_before(item)
    :piece(piece) => piece.label.is_before(item)
  }
}

// Whether a list leaves an item out, has an older version of it, or has another value.
pub spec fn is_behind(list: VersionList, item: Item) -> Bool {
  list.span.has(item.key) and every entry in list.entries {
    if entry.key == item.key {
      entry.version < item.version
        or (entry.version == item.version and entry.tag != tag_of(item, list.salt))
    }
  }
}

// Whether an entry is of a key that the store lacks, or of a later version.
pub spec fn is_ahead(entry: Entry, held: Store) -> Bool {
  every item in held.items { item.key != entry.key or item.version < entry.version }
}

// Whether a message has this item, or the notice that takes its place.
pub spec fn carries(message: Message, item: Item) -> Bool {
  (message is :items(items) and items.has(item))
    or (message is :notice(label) and label.names(item))
}

// Whether a message has this item, and no other with its key. No node sends one key twice.
pub spec fn carries_only(message: Message, item: Item) -> Bool {
  carries(message, item)
    and if message is :items(items) {
      every other in items { other.key != item.key or other == item }
    }
}

pub spec fn asks_for_byte(message: Message, item: Item, at: Int) -> Bool {
  message is :request(request) and request.label.names(item) and covers(request.ranges, at)
}

pub spec fn carries_byte(message: Message, item: Item, at: Int) -> Bool {
  message is :piece(piece)
    and piece.label.names(item)
    and piece.start <= at < piece.start + piece.bytes.size
}

// Whether a message is a step in a search that covers this key. A check isn't one.
pub spec fn searches(message: Message, key: u32) -> Bool {
  match message {
    :routine(_) | :items(_) | :notice(_) | :request(_) | :piece(_) => false
    :summary(summary) => not is_check(message) and any part in summary.parts { part.span.has(key) }
    :versions(list) => list.span.has(key)
  }
}

// Whether a message is a summary with one part, which covers every key.
pub spec fn is_check(message: Message) -> Bool {
  message is :summary(summary)
    and summary.parts.size == 1
    and summary.parts[0].span.first == 0
    and summary.parts[0].span.last == 0xffff_ffff
}

// If neither side of a list needs anything from the other, it matches.
pub proof fn lists_agree(held: Store, list: VersionList) {
  spec items = within(held.items, list.span)
  claim if (every item in held.items { not is_behind(list, item) })
      and (every entry in list.entries { not is_ahead(entry, held) }) {
    are_listed(items, list.entries, list.salt)
  }

  if (every item in held.items { not is_behind(list, item) })
      and (every entry in list.entries { not is_ahead(entry, held) }) {
    ours = items.map(item => item.key)
    theirs = list.entries.map(entry => entry.key)
    prove every i in 0..list.entries.size {
      every j in 0..i { list.entries[j].key < list.entries[i].key }
    }

    same_members_sorted(ours, theirs, (a, b) => a < b)
  }
}
