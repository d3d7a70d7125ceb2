// Which items a node sends, and in what order.
// spread.tests explains strings such as "rrrrrs".

import ../../spread {
  Choice, Config, Item, Node, expect_to_close, first_keys, has_had_turn, interval_start, limits,
  list_of, model_hear, next_keys, next_kinds, next_search, next_turn, node_with_queue, overhear,
  overhear_all, publish_full_messages, quiet_node, routine_of,
}
import ../helpers { item, many_items }

// News.

test "news is passed on, though another node has sent it and enough neighbors agree" {
  news = item(1, 2, "b")
  var node = quiet_node([item(1, 1, "a")], Config {})
  for _ in 0..2 { _ = overhear(edit node, :items([news])) }
  for _ in 0..2 { _ = overhear(edit node, routine_of([news])) }
  expect next_turn(edit node) == :items([news])
  expect next_turn(edit node) is some(:routine(_))
}

test "what's published or offered is sent, though another node sends it first" {
  news = item(1, 1, "a")
  var node = quiet_node([], Config {})
  match each("publish", "offer") {
    "publish" => _ = node.publish(1, "a", interval_start(node), 0)
    else => _ = node.offer(news, interval_start(node), 0)
  }

  _ = overhear(edit node, :items([news]))
  expect next_turn(edit node) == :items([news])
}

test "only the newest news goes out, and once it has, another node's answer will do" {
  stale = item(1, 1, "a")
  newest = item(1, 3, "c")
  var node = quiet_node([], Config {})
  for heard in [item(1, 2, "b"), stale, newest, newest] { _ = overhear(edit node, :items([heard])) }
  expect next_turn(edit node) == :items([newest])

  _ = overhear(edit node, :items([newest]))
  expect node.is_settled()

  _ = overhear(edit node, :items([stale]))
  expect not node.is_settled()
  _ = overhear(edit node, :items([newest]))
  expect_to_close(edit node)
}

test "news that comes twice in one message is still passed on" {
  var node = quiet_node([])
  expect overhear(edit node, :items([item(1, 2, "b"), item(1, 2, "b")])) == [item(1, 2, "b")]
  expect next_keys(edit node) == [1]
}

// Answers.

test "a stale item is answered with the newer one, however many neighbors agree" {
  items = [item(1, 2, "b")]
  var node = quiet_node(items)
  expect overhear(edit node, :items([item(1, 1, "z")])) == []
  for _ in 0..5 { _ = overhear(edit node, routine_of(items)) }
  expect next_turn(edit node) == :items(copy items)
}

test "a version list is answered with the items that are stale, tied or missing in it" {
  var node = quiet_node([item(1, 2, "a"), item(2, 2, "b"), item(3, 2, "c"), item(4, 2, "d")])
  _ = overhear(edit node, list_of([item(1, 1, "a"), item(2, 2, "b"), item(3, 2, "x")]))
  expect next_turn(edit node) == :items([item(1, 2, "a"), item(3, 2, "c"), item(4, 2, "d")])
}

test "a restored item isn't news, so another node's answer will do" {
  var node = quiet_node([item(1, 2, "b")], Config {})
  _ = overhear(edit node, :items([item(1, 1, "a")]))
  _ = overhear(edit node, :items([item(1, 2, "b")]))
  expect_to_close(edit node)
}

test "an answer that another node sends leaves the queue, and the rest keep their order" {
  keys: List<u32> = [9, 8, 7, 6, 5]
  var node = quiet_node(keys.map(key => item(key, 1, "")))
  _ = overhear(edit node, :items(keys.map(key => item(key, 0, ""))))
  _ = overhear(edit node, :items([item(8, 1, "")]))
  expect next_keys(edit node) == [9, 7, 6, 5]
}

test "a node that's asked again for items that it left to a neighbor sends a list's worth itself" {
  items = many_items(20)
  var node = quiet_node(items)
  for _ in 0..2 { _ = overhear_all(edit node, [list_of([]), :items(items)]) }
  expect next_turn(edit node) == :items(items[..8])
  expect next_kinds(edit node, 6) == "rrrrsr"
}

// Going through the queue once for each item would take more steps than a test is allowed.
test "a node keeps up while a neighbor sends the whole of a long queue" {
  items = many_items(200_000)
  var node = Node.restore(Config { ..limits, max_message_size: 65_535 }, items, 0s, 0)
  _ = overhear(edit node, list_of([]))
  expect not node.is_settled()
  for sent in items.chunks(5957) { _ = overhear(edit node, :items(copy sent)) }
  expect_to_close(edit node)
}

// Order.

test "items that don't fit in one message wait their turn, at the shortest interval" {
  var node = quiet_node([])
  publish_full_messages(edit node, [9, 3, 5])
  for key in [9, 3, 5] {
    expect next_turn(edit node) == :items([item(u32(key), 1, "x".repeat(89))])
    expect node.interval() == 1s
  }
}

test "a message is filled to its last byte, and what it carried isn't sent again" {
  var node = node_with_queue([1, 1, 1, 1, 1, 1, 1, 1, 1, 0])
  expect next_keys(edit node) == [9, 8, 7, 6, 5, 4, 3, 2, 1]
  expect next_keys(edit node) == [0]
  expect node.is_settled()
}

test "a small item doesn't jump ahead of one that didn't fit" {
  var node = node_with_queue([50, 50, 1])
  expect next_keys(edit node) == [9]
  expect next_keys(edit node) == [8, 7]
}

test "news that's asked for, overheard or changed keeps its place in the queue" {
  var node = node_with_queue([0, 0, 0])
  _ = overhear(edit node, :items([item(9, each(0, 1, 2), "")]))
  expect next_keys(edit node) == [9, 8, 7]
}

test "after seven messages of items in a row, one turn goes to a search" {
  var node = quiet_node([])
  publish_full_messages(edit node, first_keys(16))
  expect next_kinds(edit node, 19) == "iiiiiiisiiiiiiisiir"
}

// This and the next test show the limits of rule 9 in NOTES.md.
test "a search only delays a quiet node's news if its interval can't more than double" {
  longest_interval = each(1s, 2s, 2s + 1us, 1h)
  var node = quiet_node([], Config { longest_interval })
  publish_full_messages(edit node, first_keys(7))
  for key in 0..7 { expect next_keys(edit node) == [u32(key)] }
  while node.interval() < longest_interval { _ = node.poll(node.next_poll(), 0) }
  expect node.is_settled()

  _ = node.publish(7, "a", interval_start(node), 0)
  if longest_interval <= 2s { expect next_search(edit node) == (0, 0xffff_ffff) }
  expect next_keys(edit node) == [7]
}

test "news just after a quiet node's turn only waits longer if the intervals are all one length" {
  longest_interval = each(1s, 1s + 1us, 1h)
  var node = quiet_node([], Config { longest_interval }), waits = List<Duration>()
  for round in 0..100 {
    while node.interval() < longest_interval or has_had_turn(node) {
      _ = node.poll(node.next_poll(), u64(2 * round))
    }

    now = node.next_poll()
    expect node.poll(now, 0) is some(:routine(_))
    _ = node.publish(1, "a", now, u64(2 * round + 1))
    if has_had_turn(node) { _ = node.poll(node.next_poll(), u64(2 * round + 1)) }
    waits.push(node.next_poll() - now)
    expect next_keys(edit node) == [1]
  }

  expect waits.all(wait => wait < 1.5s)
  expect waits.any(wait => wait > 1s) == (longest_interval == 1s)
}

// Against a model.

// What may happen to a node's queue. An item is drawn as its key, its version and its value.
type QueueStep =
  | publish(Choice, Choice)
  | offer(Choice, Choice, Choice)
  | hear_items(Map<Choice, (Choice, Choice)>)
  | hear_held(Choice)
  | hear_empty_list
  | hear_agreement
  | turn

type QueueSteps = List<QueueStep> where it.size <= 60

// The rules for what a node has to send, as plainly as they can be put.
type ModelQueue {
  held: Map<u32, Item> = Map(),
  waiting: List<u32> = [],
  unsent_news: Set<u32> = Set(),

  // The turn from which the closing search is due, if there's to be one.
  closing_turn: Int? = none,
  turns: Int = 0,

  // The answers that were left to a neighbor, and those of them that have been asked for again.
  left: Set<u32> = Set(),
  repeats: Set<u32> = Set(),
  settled_turns: Int = 0,
}

fn ModelQueue.offer(edit self, offered: Item) -> Bool {
  if model_hear(edit @held, [offered]).is_empty() { return false }
  @waiting.push_unique(offered.key)
  _ = @unsent_news.add(offered.key)
  true
}

fn ModelQueue.ask_for(edit self, key: u32) {
  @waiting.push_unique(key)
  if @left.has(key) { _ = @repeats.add(key) }
}

fn ModelQueue.is_settled(self) -> Bool { @waiting.is_empty() and @closing_turn is none }

fn ModelQueue.hear(edit self, heard: Item) {
  if @offer(heard) { return }
  if @held[heard.key] != heard {
    @ask_for(heard.key)
  } else if @waiting.has(heard.key)
      and not @unsent_news.has(heard.key)
      and not @repeats.has(heard.key) {
    _ = @left.add(heard.key)
    @waiting.retain(key => key != heard.key)
    @closing_turn = @turns + 5
  }
}

test "a node sends all its news itself, once, and what's asked for unless another node does" (
  steps: QueueSteps,
) {
  var node = quiet_node([]), model = ModelQueue {}, streak = 0
  for step in steps + [:turn] {
    if step is :turn {
      model.settled_turns = if model.is_settled() { model.settled_turns + 1 } else { 0 }
      if model.settled_turns == 8 { model.left.clear() }
    }

    match step {
      :publish(key, value) => {
        version = node.publish(key, "{value}", interval_start(node), 0)
        expect model.offer(item(key, version, "{value}"))
      }
      :offer(key, version, value) => {
        offered = item(key, version, "{value}")
        expect node.offer(offered, interval_start(node), 0) == model.offer(offered)
      }
      :hear_items(drawn) => {
        items = drawn.map((key, (version, value)) => item(key, version, "{value}"))
        _ = overhear(edit node, :items(items))
        for each in items { model.hear(each) }
      }
      :hear_held(key) => if node.get(key) is some(held) {
        model.hear(held)
        _ = overhear(edit node, :items([held]))
      }
      :hear_empty_list => {
        _ = overhear(edit node, list_of([]))
        for key in model.held.keys().sorted() { model.ask_for(key) }
      }
      :hear_agreement => _ = overhear(edit node, routine_of(node.items()))
      :turn => if model.waiting.is_empty() or streak == 7 {
        closes = model.closing_turn is some(due) and model.turns >= due
        sent = next_turn(edit node)
        expect sent is not some(:items(_))
        expect (sent is some(:versions(_))) == (closes or not model.waiting.is_empty())
        if closes { model.closing_turn = none }
        streak = 0
      } else {
        // With so few keys, the whole queue fits in one message.
        expect next_turn(edit node) == :items(model.waiting.map(key => model.held[key]))
        model.waiting.clear()
        model.unsent_news.clear()
        model.repeats.clear()
        streak += 1
      }
    }

    if step is :turn { model.turns += 1 }
    expect node.is_settled() == model.is_settled()
  }
}
