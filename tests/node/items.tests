// What a node holds, what it reports as news, and what it refuses.

import ../../spread {
  Choice, Config, Item, Label, Malformed, Message, Node, OutOfVersions, Piece, TooLarge, ValueSize,
  decode, interval_start, label_of, large, limits, model_hear, next_turn, overhear, quiet_node,
  request_for,
}
import ../helpers { item }

test "what's published is sent at once, with the next version" {
  var node = quiet_node([item(1, 4, "a")])
  now = interval_start(node)
  expect node.publish(1, "b", now, 0) == 5
  expect node.publish(2, "c", now, 0) == 1
  expect node.interval() == 1s
  expect next_turn(edit node) == :items([item(1, 5, "b"), item(2, 1, "c")])
  expect next_turn(edit node) is some(:routine(_))
}

test "a restored node keeps the newest of what it saved, and doesn't announce it" {
  var node = Node.restore(limits, [item(5, 1, "a"), item(2, 3, "c"), item(2, 2, "b")], 0s, 0)
  expect node.items() == [item(2, 3, "c"), item(5, 1, "a")]
  expect next_turn(edit node) is some(:routine(_))
}

test "an offer of old news changes nothing" {
  before = quiet_node([item(1, 4, "a")])
  var node = copy before
  expect not node.offer(each(item(1, 4, "a"), item(1, 3, "z")), 1h, 0)
  expect node == before
}

test "news is reported once, and passed on" {
  var node = quiet_node([item(1, 1, "a")])
  expect overhear(edit node, :items([item(1, 2, "b")])) == [item(1, 2, "b")]
  expect next_turn(edit node) == :items([item(1, 2, "b")])
  expect overhear(edit node, :items([item(1, 2, "b")])) == []
}

// What's refused.

test "a value that's too large for a message is refused, wherever it comes from" {
  before = quiet_node([])
  var node = copy before
  too_large = item(7, 1, "x".repeat(90))
  expect node.publish(7, too_large.value, 1h, 0) fails TooLarge { key: 7, size: 90, limit: 89 }
  expect Node.restore(limits, [too_large], 1h, 0) fails TooLarge { .. }
  expect node.offer(too_large, 1h, 0) fails TooLarge { .. }
  expect node.hear(:items([item(1, 1, "a"), too_large]), 1h, 0) fails TooLarge { .. }
  expect node == before
}

test "a value is refused exactly when it's over the limit, wherever it comes from" {
  max_value_size: ValueSize? = each(none, 0, 10, 89, 90, 4096)
  limit = max_value_size else 89
  size = limit + each(0, 1)
  config = Config { ..limits, max_value_size }
  before = quiet_node([], config)
  var node = copy before
  given = large(7, 1, u16(size))
  source = each("publish", "offer", "restore", "items", "notice", "piece")
  {
    match source {
      "publish" => _ = node.publish(7, given.value, 1h, 0)
      "offer" => _ = node.offer(given, 1h, 0)
      "restore" => node = Node.restore(config, [given], 1h, 0)
      "notice" if size > 0 => _ = node.hear(:notice(label_of(given)), 1h, 0)
      "piece" if size > 0 => {
        _ = node.hear(
          :piece(Piece { label: label_of(given), start: 0, bytes: given.value[..1] }),
          1h,
          0,
        )
      }
      else => _ = node.hear(:items([given]), 1h, 0)
    }
  } catch TooLarge(refusal) {
    expect size > limit and refusal == TooLarge { key: 7, size, limit } and node == before
    return
  }

  expect size == limit
}

test "a message of no items, and a request for a value that's over the limit, are just ignored" {
  var node = quiet_node([item(7, 1, "a")], Config { max_value_size: 4096 })
  next_poll = node.next_poll()
  for message in [decode([4]), request_for(large(8, 1, 65_535), [(0, 65_535)])] {
    expect overhear(edit node, message) == []
    expect node.is_settled() and node.next_poll() == next_poll
  }
}

test "a version doesn't wrap around" {
  var node = quiet_node([item(1, 0xffff_ffff, "a")])
  expect node.publish(1, "b", 1h, 0) fails OutOfVersions { key: 1 }
  expect node.get(1) == item(1, 0xffff_ffff, "a")
}

expect "{TooLarge { key: 7, size: 90, limit: 89 }}"
  == "item 7 has 90 bytes, but the Config only leaves room for 89"

expect "{OutOfVersions { key: 7 }}" == "item 7 has no versions left"
expect "{Malformed {}}" == "the bytes aren't a valid message"

// Against a model.

type Step =
  | publish(Choice, Choice)
  | hear_items(List<(Choice, Choice, Choice)>)
  | hear_anything(Message)
  | wait(u16)

type Steps = List<Step> where it.size <= 60

test "whatever a node hears, it reports just the news, and goes quiet once it's left alone" (
  steps: Steps,
) {
  var node = Node.new(limits, 0s, 0), model = Map<u32, Item>(), now = 0s
  for at, step in steps {
    match step {
      :publish(key, value) => {
        version = Int(model.get(key)?.version else 0) + 1
        if version <= 0xffff_ffff {
          expect node.publish(key, "{value}", now, u64(at)) == version
          model[key] = item(key, u32(version), "{value}")
        }
      }
      :hear_items(drawn) => {
        items = drawn.map(((key, version, value)) => item(key, version, "{value}"))
        expect node.hear(:items(items), now, u64(at)) == model_hear(edit model, items)
      }
      :hear_anything(message) => {
        items = if message is :items(carried) { copy carried } else { List<Item>() }
        label: Label? = match message {
          :notice(named) => named
          :piece(piece) => piece.label
          else => none
        }

        if items.any(each => each.value.size > 89) or (label is some(named) and named.size > 89) {
          expect node.hear(message, now, u64(at)) fails TooLarge { .. }
        } else {
          expect node.hear(message, now, u64(at)) == model_hear(edit model, items)
        }
      }
      :wait(ms) => {
        now += Int(ms) * 1ms
        if node.poll(now, u64(at)) is some(message) { expect decode(message.encode()) == message }
      }
    }

    expect node.items() == model.values().sorted_by(each => each.key)
  }

  // A notice or a piece may add six requests, and the pauses around them. Those that wait in the
  // line for room have theirs in each other's pauses.
  fetches = steps.count(step => step is :hear_anything(:notice(_) | :piece(_)))
  waiting = (fetches - 4).clamp(0, 16)
  for _ in 0..20 + 4 * model.size + 20 * min(fetches, 4) + 7 * waiting { _ = next_turn(edit node) }
  expect node.is_settled() and node.interval() == 8s
}
