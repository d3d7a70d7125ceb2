# spread
Spreads versioned settings through a broadcast network of battery-powered nodes. While neighbors agree, a node sends at most one 7-byte summary in each of its lengthening intervals, and none if enough neighbors have said the same. On a mismatch it speeds up, estimates which items differ, and narrows them down by split summaries, then a list of versions, then the items themselves. Every node passes each change on once. A value that's too large for one message travels in pieces, and arrives whole. It's built on Trickle timers (RFC 6206) and the ideas of the DIP protocol, with a message format of its own.

A node has no radio, clock or source of randomness. You pass in what it overhears, the time and random numbers, and broadcast what it returns.

## Using it
Add this folder to a Stet program with `stet add DIR local/spread`.

```stet
import local/spread { Config, Node }

fn entropy() -> u64 { Random.bytes(8).load_le64(0) }

// Call this with each packet that the radio receives.
fn receive(edit node: Node, packet: [u8], now: Duration) {
  news = node.hear(spread.decode(packet), now, entropy()) catch e {
    Log.line("ignored a packet: {e}")
    return
  }

  // This is where to apply the new settings, and save them.
  for item in news {
    Console.print("setting {item.key}, version {item.version}: {item.value.utf8_lossy()}")
  }
}

fn main() {
  config = Config { shortest_interval: 1s, longest_interval: 1h, redundancy: 2 }
  var gateway = Node.new(config, 0s, entropy()), sensor = Node.new(config, 0s, entropy())
  _ = gateway.publish(7, "every 5 minutes", 0s, entropy())

  // A real node would sleep until next_poll(), or until a packet arrives.
  while sensor.get(7) is none {
    now = min(gateway.next_poll(), sensor.next_poll())
    if gateway.poll(now, entropy()) is some(message) { receive(edit sensor, message.encode(), now) }
    if sensor.poll(now, entropy()) is some(message) { receive(edit gateway, message.encode(), now) }
  }
}
```
That prints `setting 7, version 1: every 5 minutes`. demo/main.stet runs 25 sensors on a lossy grid, and counts what they send. Build it with `stet build demo/main.stet -o tmp/demo`.

An item has a 32-bit key, a 32-bit version and a value in bytes. Nodes don't have to know the keys beforehand. `now` is the time since any fixed point, such as the last boot, and `entropy` is a fresh random number.

| Call | What it does |
|-|-|
| `Node.new(config, now, entropy)` | Starts a node that holds nothing. |
| `Node.restore(config, saved, now, entropy)` | Starts a node with the items that it saved. |
| `publish(key, value, now, entropy)` | Gives an item a new value, at the next version. |
| `offer(item, now, entropy)` | Spreads an item whose version you chose, if it's news. |
| `hear(message, now, entropy)` | Takes in a neighbor's message, and returns the items that were news. |
| `check_now(now, entropy)` | Has the node compare its items with its neighbors' soon. See Checking now. |
| `poll(now, entropy)` | Returns the message to broadcast now, if there is one. |
| `next_poll()` | Says when to call `poll`. Ask again after each call that edits the node. |
| `get(key)`, `items()` | Read what the node holds. |
| `interval()`, `is_settled()` | Give the interval's length, and whether there's no difference to follow up or check to send. |
| `message.encode()`, `decode(bytes)` | Convert a message to and from bytes. messages.stet describes the format. |

| Config | Default | What it is |
|-|-|-|
| `shortest_interval` | `1s` | The interval after a mismatch. |
| `longest_interval` | `1h` | The interval that doubling stops at. |
| `redundancy` | `2` | How many matching summaries make a node skip its own. |
| `max_message_size` | `100` | What the radio can send, from 31 to 65,535 bytes. A value fits in one message if it's 11 bytes smaller. |
| `max_value_size` | `none` | The largest value, from 0 to 65,535 bytes. Left unset, it's what fits in one message. A value over it, or a notice or a piece of one, is refused with `TooLarge`. |

## Checking now
Call `node.check_now(now, entropy())` when you know something that the node doesn't: a link is back, or it has been carried into range of others. Left alone, it could take hours to notice a difference. Then ask `next_poll()` again, as after any edit.

The node sends one summary of all its items, which is never skipped. Any neighbor that differs can tell from it, whichever side is behind, and the usual repair follows. If nothing is lost, that runs to its end, whatever else is spreading. So one call at either end of the link will do. One further away won't, since neighbors that agree don't pass a check on. Nobody acknowledges a check, so on a lossy link, call again after a few seconds.

The summary goes out within one shortest interval if the node was settled, and within ten however busy it is. Calls until then count as one. The call can't fail, and whatever the node was sending or fetching carries on.

**Cost.** The summary takes 15 bytes and one turn. The node's interval then grows again from the shortest, which with the default Config means about a dozen more routine summaries, over 70 minutes. Neighbors that agree aren't woken. A node that's told to check all the time stays at the shortest interval, and sends a message in each, so call it on an event and not in a loop. These are the worst of thousands of simulated runs, with the default intervals, 200 small items and no loss:

| Who checks | Result |
|-|-|
| One of a room of 30 that agrees | The room sends 16 messages in the next two hours |
| One end of the link between two rooms of eight, one of which missed a small change | All hold it in 7 s |
| The same, while the other room missed a value of 1,000 bytes | All hold both in 40 s |
| An empty node that's carried into a room of ten | It holds everything in 7 s |

**While other items keep changing,** a busy node searches once in eight turns, and takes the mismatches that it has heard in order. So a missed small value still arrives, but more slowly, and the more keys change the longer it takes. Between two nodes with 200 items, it took up to about two minutes while one to three keys changed as fast as they could be sent, and nine minutes while 20 did.

**In a crowd,** a node leaves a search or an answer to a neighbor that gets there first. That one may be out of range of the node that differed, so each node makes one search of its own before it settles, and another every 32 turns while the repair lasts. So a repair or a large value costs a room at least one message from each node. If something that a node left to a neighbor is asked for again within a few minutes, it sends some of that itself.

## Large values
Set `max_value_size`, and publish as usual. This uses `entropy` and `receive` from above.

```stet
fn main() {
  config = Config { max_value_size: 4096 }
  var gateway = Node.new(config, 0s, entropy()), sensor = Node.new(config, 0s, entropy())
  _ = gateway.publish(7, "06:00 on; 22:00 off\n".repeat(50), 0s, entropy())

  while sensor.get(7) is none {
    now = min(gateway.next_poll(), sensor.next_poll())
    if gateway.poll(now, entropy()) is some(message) { receive(edit sensor, message.encode(), now) }
    if sensor.poll(now, entropy()) is some(message) { receive(edit gateway, message.encode(), now) }
  }
}
```
That prints all 1,000 bytes, once. The gateway sends a 19-byte notice in place of the item, the sensor asks for the bytes that it lacks, and they come in 13 pieces. Until the last one is in, the sensor holds what it had before. Then `hear` returns the item, and the sensor sends its own notice.

**Time.** A piece carries `max_message_size` less 21 bytes. A node sends one in each shortest interval, and spends every eighth turn on a search. It only passes a value on once it has all of it, so each hop takes the whole time again. These were simulated, with the default intervals and message size, and no other items:

| Value | Network | Time until all hold it | Most bytes sent in two hours |
|-|-|-|-|
| 1,000 bytes | Two nodes | 16 s | 1,800 |
| 1,000 bytes | A room of 30 | 16 s | 3,000 |
| 1,000 bytes | Two rooms of ten, with one link | 45 s | 5,900 |
| 4,096 bytes | Two nodes | 1 minute | 6,200 |
| 4,096 bytes | A 6 by 6 grid that loses a fifth | 12 minutes | 260,000 |
| 65,535 bytes | Two nodes | 16 minutes | 95,000 |

With messages of 31 bytes, that last one takes just over two hours.

**Memory.** A node sets aside a value's whole size when it first hears of it, for at most four values at once. So allow four times `max_value_size` beside the items that it holds, and two more copies while `hear` completes one. Each gap in an unfinished value, and each run of bytes that's queued to be sent or was left to a neighbor, takes another 4 bytes. It also keeps the labels of up to 16 values that it had no room for. For each key that it holds, a node may also keep a place in that queue, and the labels of four values that lost a tie.

## Limits
### Setting up
- **`now` mustn't wrap or go back.** If it does, the node sends nothing until the clock has caught up, even if it has news waiting. Only a mismatch, more news or a check wakes it sooner. So widen a tick counter that can wrap before you pass it in.
- **Every node needs the same Config.** A node refuses an item that's over its limit, along with the rest of that message, so it may never get the other items in it. It and its neighbor then talk at the shortest interval forever.
- **Set `redundancy` with your thinnest link in mind.** A node that always hears enough agreeing neighbors never sends a routine summary, so two such nodes may not notice that they differ. That doesn't hold up news, which every node passes on. It matters when the news was lost on the only link between two groups, or they were restored with different items. The difference can then stay hidden for hours, or for good. So make `redundancy` more than the number of other neighbors that one end of such a link has, or call `check_now` when the link comes back.
- **Save what you publish, as well as what you hear.** A publisher that restarts without its items begins again at version 1. Its `publish` succeeds, but the value loses to the network's copy. It can wait to catch up, or `offer` items with a time as their version.
- **Items can't be deleted, and versions don't wrap.** Publish an empty value in place of deleting one. At version 2^32 - 1, `publish` fails with `OutOfVersions`.
- **A field that's out of range panics,** when you build a Config, an Item or a message by hand.

### Trust
- **Messages have no checksum or signature.** Use a link that drops damaged packets, and authenticates them if strangers can transmit. Anyone whom a node hears can add or replace items, or use up a key's versions.
- **Values mustn't be chosen by anyone hostile.** Nodes compare values by a 64-bit fingerprint, and two values that share one can be found in seconds. Nodes that hold those under one key and version never notice that they differ. If the values are large and of one size, their pieces could be joined.

### Speed
- **A quiet node's check goes before later news.** If news comes between `check_now` and the node's turn, it waits one more interval.
- **A hop can take more than one shortest interval if `longest_interval` is at most twice `shortest_interval`.** A node is then quiet straight after its seventh message of items in a row, and its next turn still goes to a search. If the two are equal, news that comes after a node's turn also waits for the next one, up to one and a half intervals.
- **Most calls take time in proportion to the items held.** Hearing a routine summary took 2 µs with 1,000 items and 0.3 ms with 100,000, on a server's core. A message can take such time again for each key that's new to the node. With 100,000 items, one that was full of new keys took 6 ms at the default size, and 2 s at the largest.
- **A node that runs a release from before `check_now`** understands a check, but takes a matching one for a search, and drops the searches that it was going to make.

### Large values
A large value reaches every node that has a path of two-way links to a holder, whatever is overheard on one-way links. That promise has these limits:
- **Small items always go first, even if they can never be delivered.** A node that has one to send at every turn sends no pieces, and asks for none, until that stops. So if a node that lacks many small items can be heard by a holder, but hears only the holder's neighbor, it can keep a large value from that neighbor for as long as it's there.
- **A node fetches four values at once, and keeps only 16 more in line.** If more values than that are constantly announced by holders that can't hear the node, they may crowd out one that it could have fetched.
- **A large value that keeps changing faster than it travels may never arrive, in any version.** Between two nodes, 4,096 bytes every 55 s don't, and every 70 s do. If it's news at every turn, that node moves no other large value either.
- **A node that can hear but can't be heard can't count on a large value,** since pieces are only sent on request. It still gets small news.
- **Pieces don't survive a restart.** The node fetches the whole value again.

## What's proved
A node's *turn* is its chance to send in an interval. It's *quiet* when it's settled, at the longest interval. *News* is an item that beats the one that the node held, or has a new key. A node *suspects* keys that may differ from a neighbor's, and *searches* them by sending split summaries and lists of versions. It's *settled* when it has no difference to follow up and no check to send. It's *only waiting* when it has nothing to say until pieces come, or until it's time for the search that it makes before it settles.

**Items**
- No call loses an item, lowers its version, or replaces it with a value that loses a tie. Of two different items with one key, exactly one wins: the later version, or else the value whose bytes sort later.
- After a node accepts a message, it holds each item in it or one that beats it, and nothing else has changed among its items. `restore` keeps just the newest of what was saved, and `publish` and `offer` change only their own key.
- `hear` returns just the news, in the order that it came, and no item changes without being returned.

**Large values**
- Pieces never add up to part of a value, or a blend, however they're lost, repeated or mixed with other calls. That takes for granted that pieces aren't damaged, and that two values with one key, version and size have different fingerprints. Whatever the pieces were, the finished value's fingerprint is checked against theirs before it's held.
- A node keeps at most four unfinished values, each within the limit. None is a value that it holds, or an earlier version of one, and it asks only for bytes that are missing from them.
- A value, a notice or a piece is refused as too large exactly when the value is over the limit. A value that fits in a message is never sent by a notice or in pieces.
- A piece has the bytes of the value that its sender now holds, and only ones that a neighbor asked for. They stay queued at least until this node sends them, hears another do so, or replaces the value.
- A node sends no piece while it has a small item or any news queued.

**Timing**
- The interval is always within the Config's limits. When it runs out with no reset, a settled node's doubles, up to the longest, and an unsettled node's doesn't grow.
- A mismatch in any message that's accepted returns the interval to the shortest, as do publishing and a check. After any of those, the next poll is due within that time, even if the clock has gone back.
- A node speaks at most once in an interval. For one that's told to check during that interval, this is only tested.
- A routine summary is due at the turn of a node that's settled, or only waiting with no check to send. It's skipped exactly when the required number of matching ones was heard in that interval. Those from before the node's items last changed don't count, and a node that has heard none always speaks.
- A poll before `next_poll()` does nothing. One at or after it takes the turn or begins an interval, for any `now` under 36,000 years.

**Checks**
- After `check_now`, the node sends a summary with the hash of all the items that it then holds, and isn't settled until it has. That's within one shortest interval if it was settled, and otherwise within ten, whatever other calls are made. The times take for granted that no poll is late, and that the clock doesn't go back.
- Several calls before that summary count as one. The call can't fail, and leaves alone the node's items and all that it's sending, fetching or searching for.
- A neighbor with the same items stays settled, and its interval doesn't shorten. Hearing a check clears no suspicion.
- A settled node that checks, and meanwhile gets no news and hears no mismatch, is settled again once the summary has gone.

**Messages**
- Nodes that hold the same items match, however they came by them. Each accepts whatever the other sends, without shortening its interval or becoming unsettled.
- A summary or a list that doesn't match leaves a node unsettled. An unsettled node always speaks at its turn, unless it's only waiting.
- Only three things that a node hears can clear a suspicion: a neighbor's search of the same keys, items that differ from its own, or the last piece of a value that's news.
- After a node hears a check or any other summary that doesn't match, it isn't settled until it has itself searched every key that may differ, whatever calls follow. Nor does any other suspicion go without a search of its own still to come.
- A node that leaves an answer or a piece to a neighbor isn't settled until it has itself searched that key.
- News is queued, whether it was heard, published or offered. Whatever calls follow, the node isn't settled until it has itself sent that item or a newer one. Here and below, a large item is sent by its notice.
- An item is also queued when a list or an older item shows that a neighbor needs it. It stays queued until this node sends it, or hears another do so. Hearing it takes it off the queue, unless it's news that this node has yet to send, it's marked as asked for again, or the message has another item with that key.
- An item that a node sends leaves its queue, and hearing others pass it on doesn't put it back.
- Every message reads back as it was written.
- No call panics, and `decode` and `hear` always finish, whatever they're given. No message that a node sends is larger than `max_message_size`. A call that's refused changes nothing.

**Where the proofs stop**
- A summary or a list "matches" if it has the hashes of the node's items. The proofs would hold for any hash function, so they don't say that different items mismatch.
- They don't say that a change ever reaches another node: that a queued item's turn comes, that a search finds the difference, or that a large value is finished.

## What's only tested
- The hashes' exact values, against packets from a separate implementation, and that different items have different ones. A summary's hash has 32 bits, and a list has 16 for each value. Both are salted anew for each message, so a chance collision only delays a repair. They're made from a 64-bit fingerprint of each item, which isn't salted, so two values whose fingerprints collided wouldn't be told apart by them. Someone who chooses both values can find such a pair in seconds.
- That salts come from your entropy, and so do turns, which spread evenly over the second half of an interval. The turn for a check keeps to the part of that half that's soon enough.
- That nodes end up with the newest of every item and then go quiet, in simulated rooms, lines and grids, with lost messages, outages, restarts and ties. Two tests show networks where they don't, because `redundancy` is too low for them.
- That in a quiet network that loses nothing, a change to a small value takes at most one shortest interval for each hop, and costs one message of items from each node. A hop can take longer if `longest_interval` is at most twice `shortest_interval`, as Limits explains. A room of 30 gives a node its 200 items back in at most 100 such messages.
- That a repair follows a check, even if every node checks at once or the checks never stop.
- That with no loss, the two ends of a link are never both settled while they differ, once one has checked. That was tried with rooms on both sides, and with small and large news spreading.
- That a missed small value arrives while other items keep changing, whatever their keys and its own, and in which order mismatches are searched.
- What a check costs, and that constant checks cause no more than one message in each shortest interval.
- That a node keeps the pieces that it hears, and returns the value when the last one is in.
- That large values reach every node, which then goes quiet, in the same kinds of network. That includes 20 at once, and after 10,000 were abandoned.
- That large values cross two-way links whatever else is overheard: in drawn networks with one-way links, and while both ends of a link keep hearing other nodes' requests, pieces, notices and lists. That's with up to 11 unreachable values being announced, and a node only keeps 16 in line.
- Which piece goes next, and when a node that's asked again answers for itself.
- When a node asks, gives up and asks again, that a crowd doesn't all ask, and which unfinished value makes way for another.
- That queued items go out in order and fill their messages, and that every eighth turn in a run of them goes to a search.
- The estimates, the choice of message, and how few messages a repair takes. One stale item in 2,000 takes at most 10 between two nodes, if none is lost.
- That a node with 200,000 items keeps up with the largest messages about keys that it holds.
- That bytes which aren't a message are refused.
