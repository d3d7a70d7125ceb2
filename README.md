# spread
This package keeps settings the same on every node of a battery-powered radio network. Publish a value on any node, and it spreads to the rest, including nodes that missed it or were switched off at the time. While all nodes agree, they're nearly silent: a room of 30 sends about 48 messages a day between them, of 7 bytes each.

The package has no radio, clock or source of randomness. You pass in what a node overhears, the time and random numbers, and you broadcast what it returns.

It's proved that a node never loses a setting or goes back to an older one, and that no packet can make it panic. That a change reaches every node is only tested, in simulated networks. [What's proved](#whats-proved) and [What's only tested](#whats-only-tested) say more. Read [Limits](#limits) before you deploy it.

## Using it
In your own Stet project, run `stet add DIR local/spread`, where DIR is this folder. Put this program in src/main.stet, and run it with `stet run`. It has two nodes, and passes their packets by hand in place of a radio.

```stet
import local/spread { Config, Node }

fn entropy() -> u64 { Random.bytes(8).load_le64(0) }

// Call this with each packet that the radio receives.
fn receive(edit node: Node, packet: [u8], now: Duration) {
  news = node.hear(spread.decode(packet), now, entropy()) catch e {
    Log.line("ignored a packet: {e}")
    return
  }

  // This is where to apply the new settings, and save them.
  for item in news {
    Console.print("setting {item.key}, version {item.version}: {item.value.utf8_lossy()}")
  }
}

fn main() {
  config = Config { shortest_interval: 1s, longest_interval: 1h, redundancy: 2 }
  var gateway = Node.new(config, 0s, entropy()), sensor = Node.new(config, 0s, entropy())
  _ = gateway.publish(7, "every 5 minutes", 0s, entropy())

  // A real node would sleep until next_poll(), or until a packet arrives.
  while sensor.get(7) is none {
    now = min(gateway.next_poll(), sensor.next_poll())
    if gateway.poll(now, entropy()) is some(message) { receive(edit sensor, message.encode(), now) }
    if sensor.poll(now, entropy()) is some(message) { receive(edit gateway, message.encode(), now) }
  }
}
```
It prints `setting 7, version 1: every 5 minutes`. For a larger example, run `stet run demo/main.stet` in this folder. That simulates 25 sensors on a lossy grid, and counts what they send.

A setting is called an *item*. It has a 32-bit key, a 32-bit version and a value in bytes, and nodes don't have to know the keys beforehand. Of two items with one key, the later version wins, or in a tie, the value whose bytes sort later. An item is *news* to a node if it has a new key, or wins over the one that the node holds.

In each call, `now` is the time since any fixed point, such as the last boot, and `entropy` is a fresh random number.

| Call | What it does |
|-|-|
| `Node.new(config, now, entropy)` | Starts a node that holds nothing. |
| `Node.restore(config, saved, now, entropy)` | Starts a node with the items that it saved. |
| `publish(key, value, now, entropy)` | Gives an item a new value, at the next version. |
| `offer(item, now, entropy)` | Spreads an item whose version you chose, if it's news. |
| `hear(message, now, entropy)` | Takes in a neighbor's message, and returns the items that were news. |
| `check_now(now, entropy)` | Has the node compare its items with its neighbors' soon. See Checking now. |
| `poll(now, entropy)` | Returns the message to broadcast now, if there is one. |
| `next_poll()` | Says when to call `poll`. Ask again after each call that edits the node. |
| `get(key)`, `items()` | Read what the node holds. |
| `interval()`, `is_settled()` | Give the interval's length, and whether the node has nothing left to follow up. |
| `message.encode()`, `decode(bytes)` | Convert a message to and from bytes. messages.stet describes the format. |

| Config | Default | What it is |
|-|-|-|
| `shortest_interval` | `1s` | The interval after a mismatch. |
| `longest_interval` | `1h` | The interval that doubling stops at. |
| `redundancy` | `2` | How many matching summaries make a node skip its own. |
| `max_message_size` | `100` | What the radio can send, from 31 to 65,535 bytes. A value fits in one message if it's 11 bytes smaller. |
| `max_value_size` | `none` | The largest value, from 0 to 65,535 bytes. Left unset, it's what fits in one message. A value over it, or a notice or a piece of one, is refused with `TooLarge`. |

## How it works
A node divides time into *intervals*, and has one *turn* to send in each, at a random point in its second half. Usually it sends a *routine summary*, which is a hash of all its items. It skips that if enough neighbors have just sent the same one. Each interval is twice as long as the last, up to the longest.

A message that shows a difference is a *mismatch*, and returns the interval to the shortest. The node estimates which items differ, and *searches* for them by sending hashes of narrower ranges of keys, and then a list of versions. Whichever node has the newer item sends it, and every node passes its news on once. All of that is a *repair*. A node is *settled* when it has nothing left to follow up, and its interval doesn't grow until then. It's *quiet* when it's settled at the longest interval.

In a crowd, a node leaves a search or an answer to a neighbor that gets there first. That one may be out of range of the node that differed, so each node makes one *closing search* of its own before it settles, and another search every 32 turns while the repair lasts. So a repair or a large value costs a room at least one message from each node.

A node that's busy with items that keep changing still searches once in eight turns. So a small value that it missed still arrives, but more slowly. Between two nodes with 200 items, that took up to about two minutes while one to three keys changed as fast as they could be sent, and nine minutes while 20 did.

The timing is that of Trickle (RFC 6206), and the search follows the ideas of the DIP protocol. The message format is this package's own.

## Checking now
Call `node.check_now(now, entropy())` when you know something that the node doesn't: a link is back, or it has been carried into range of others. Left alone, it could take hours to notice a difference. Then ask `next_poll()` again, as after any edit.

The node sends one summary of all its items, which is never skipped. Any neighbor that differs can tell from it, whichever side is behind, and the usual repair follows. If nothing is lost, that runs to its end, whatever else is spreading. So one call at either end of the link will do. One further away won't, since neighbors that agree don't pass a check on. Nobody acknowledges a check, so on a lossy link, call again after a few seconds.

The summary goes out within one shortest interval if the node was settled, and within ten however busy it is. Calls until then count as one. The call can't fail, and whatever the node was sending or fetching carries on.

**Cost.** The summary takes 15 bytes and one turn. The node's interval then grows again from the shortest, which with the default Config means about a dozen more routine summaries, over 70 minutes. Neighbors that agree aren't woken. A node that's told to check all the time stays at the shortest interval, and sends a message in each, so call it on an event and not in a loop. These are the worst of thousands of simulated runs, with the default intervals, 200 small items and no loss:

| Who checks | Result |
|-|-|
| One of a room of 30 that agrees | The room sends 16 messages in the next two hours |
| One end of the link between two rooms of eight, one of which missed a small change | All hold it in 7 s |
| The same, while the other room missed a value of 1,000 bytes | All hold both in 40 s |
| An empty node that's carried into a room of ten | It holds everything in 7 s |

## Large values
A *small* value fits in one message, and a *large* one travels in pieces. To allow large values, set `max_value_size`, and publish as usual.

To try it, add `max_value_size: 4096` to the example's Config, and publish `"06:00 on; 22:00 off\n".repeat(50)`. It then prints all 1,000 bytes, once. The gateway sends a 19-byte *notice* in place of the item, the sensor asks for the bytes that it lacks, and they come in 13 pieces. Until the last one is in, the sensor holds what it had before. Then `hear` returns the item, and the sensor sends its own notice.

**Time.** A piece carries `max_message_size` less 21 bytes. A node sends one in each shortest interval, and spends every eighth turn on a search. It only passes a value on once it has all of it, so each hop takes the whole time again. These were simulated, with the default intervals and message size, and no other items:

| Value | Network | Time until all hold it | Most bytes sent in two hours |
|-|-|-|-|
| 1,000 bytes | Two nodes | 16 s | 1,800 |
| 1,000 bytes | A room of 30 | 16 s | 3,000 |
| 1,000 bytes | Two rooms of ten, with one link | 45 s | 5,900 |
| 4,096 bytes | Two nodes | 1 minute | 6,200 |
| 4,096 bytes | A 6 by 6 grid that loses a fifth | 12 minutes | 260,000 |
| 65,535 bytes | Two nodes | 16 minutes | 95,000 |

With messages of 31 bytes, that last one takes just over two hours.

**Memory.** A node sets aside a value's whole size when it first hears of it, for at most four values at once. So allow four times `max_value_size` beside the items that it holds, and two more copies while `hear` completes one. Each gap in an unfinished value, and each run of bytes that's queued to be sent or was left to a neighbor, takes another 4 bytes. It also remembers the notices of up to 16 values that it had no room for. For each key that it holds, a node may also keep a place in its order of sending, and the notices of four values that lost a tie.

## What's proved
`stet prove` shows that each node keeps these rules, whatever it hears and whatever calls you make.

- **A setting is never lost, and never goes back.** No call drops an item, or replaces it with one that loses to it. Of two different items with one key, exactly one wins. `restore` keeps just the newest of what you saved, and `publish` and `offer` change only their own key.
- **You're told of every change.** `hear` changes no item without returning it, and returns only news, in the order that it came. Once it accepts a message of items, the node holds each of them, or one that wins over it.
- **You never get part of a large value, or a blend of two,** however its pieces are lost, repeated or mixed. This assumes that pieces aren't damaged, and that two values with the same key, version and size don't share a fingerprint. In any case, each finished value's fingerprint is checked before the node holds it.
- **No packet can make a node panic,** and nor can any other call. `decode` and `hear` always finish, and a call that's refused changes nothing.
- **A node keeps to your Config.** No message that it sends is larger than `max_message_size`. It refuses a value as too large exactly when that's over your limit, and it keeps at most four unfinished ones. Its interval is always between the shortest and the longest.
- **A node that finds agreement saves its battery.** It's never woken by a neighbor that holds the same items, and while it's settled, its interval doubles up to the longest. It skips a routine summary exactly when it has heard `redundancy` matching ones in that interval, since its items last changed. It sends at most one message in an interval, though that's only tested for an interval in which you call `check_now`.
- **A node reacts promptly, and can sleep in between.** After a mismatch, news or a check, its interval is the shortest, and its next poll is due within that time. A poll before `next_poll()` does nothing. One at or after it takes a turn or begins an interval, for any `now` under 36,000 years.
- **A node doesn't settle with work undone.** After news, it isn't settled until it has itself sent that item, a newer one, or a notice of either. After a summary that doesn't match, it isn't settled until it has itself searched every key that may differ. The same goes for a key whose answer it has left to a neighbor.
- **A check goes out in time.** Its summary covers all the node's items, and is sent within one shortest interval if the node was settled, and otherwise within ten. This assumes that no poll is late, and that the clock doesn't go back. The call leaves alone all that the node holds, is sending or is fetching.
- **Pieces never hold up small items.** A node sends no piece while it has a small item or any news to send, and it only sends pieces that were asked for.
- **Every message reads back as it was written.**

## What's only tested
The proofs don't show that a change ever reaches another node. That, and all that follows, is only tested, by `stet test`.

- **Every node ends up with the newest of every item, and then goes quiet.** This is tested for small and large values, in simulated rooms, lines and grids, with lost messages, outages, restarts and ties. Large values are also tested with one-way links, and while up to 11 others that can't be fetched are being announced.
- **News travels fast.** In a quiet network that loses nothing, a change to a small value takes at most one shortest interval for each hop, and costs one message of items from each node.
- **One check is enough, if nothing is lost.** Once either end of a link has checked, the two are never both settled while they differ. A missed small value arrives even while other items keep changing.
- **Repairs are cheap.** Two nodes that lose nothing find one stale item among 2,000 in at most 10 messages. A room of 30 gives a node its 200 items back in at most 100 messages of items. A node with 200,000 items keeps up with the largest messages about keys that it holds. The times and costs in the sections above come from simulation too.
- **Nodes that differ notice it.** The proofs would hold for any hash function, so they don't say that different items have different hashes. A summary's hash has 32 bits, and a list has 16 for each item. Each message is salted from your entropy, so a chance collision only delays a repair. The hashes' exact values are tested against a separate implementation.
- **`decode` refuses bytes that aren't a message.**
- **A node makes the choices that NOTES.md describes,** such as what to send next, when to ask for pieces, and which unfinished value makes way for another. That it spreads its turns evenly is only tested too.

## Limits
### Setting up
- **`now` mustn't wrap or go back.** If it does, the node sends nothing until the clock has caught up, even if it has news waiting. Only a mismatch, more news or a check wakes it sooner. So widen a tick counter that can wrap before you pass it in.
- **Every node needs the same Config.** A node refuses an item that's over its limit, along with the rest of that message, so it may never get the other items in it. It and its neighbor then talk at the shortest interval forever.
- **A node that runs a release from before `check_now`** understands a check, but takes a matching one for a search, and drops the searches that it was going to make.
- **Set `redundancy` with your thinnest link in mind.** A node that always hears enough agreeing neighbors never sends a routine summary, so two such nodes may not notice that they differ. That doesn't hold up news, which every node passes on. It matters when the news was lost on the only link between two groups, or they were restored with different items. The difference can then stay hidden for hours, or for good. So make `redundancy` more than the number of other neighbors that one end of such a link has, or call `check_now` when the link comes back.
- **Save what you publish, as well as what you hear.** A publisher that restarts without its items begins again at version 1. Its `publish` succeeds, but the value loses to the network's copy. It can wait to catch up, or `offer` items with a time as their version.
- **Items can't be deleted, and versions don't wrap.** Publish an empty value in place of deleting one. At version 2^32 - 1, `publish` fails with `OutOfVersions`.
- **A field that's out of range panics,** when you build a Config, an Item or a message by hand.

### Trust
- **Messages have no checksum or signature.** Use a link that drops damaged packets, and authenticates them if strangers can transmit. Anyone whom a node hears can add or replace items, or use up a key's versions.
- **Values mustn't be chosen by anyone hostile.** Nodes compare values by a 64-bit fingerprint, and two values that share one can be found in seconds. Nodes that hold those under one key and version never notice that they differ. If the values are large and of one size, their pieces could be joined.

### Time
- **A quiet node's check goes before later news.** If news comes between `check_now` and the node's turn, it waits one more interval.
- **A hop can take more than one shortest interval if `longest_interval` is at most twice `shortest_interval`.** A node is then quiet straight after its seventh message of items in a row, and its next turn still goes to a search. If the two are equal, news that comes after a node's turn also waits for the next one, up to one and a half intervals.
- **Most calls take time in proportion to the items held.** Hearing a routine summary took 2 µs with 1,000 items and 0.3 ms with 100,000, on a server's core. A message can take such time again for each key that's new to the node. With 100,000 items, one that was full of new keys took 6 ms at the default size, and 2 s at the largest.

### Large values
A large value reaches every node that has a path of two-way links to a holder, whatever is overheard on one-way links. That promise has these limits:
- **Small items always go first, even if they can never be delivered.** A node that has one to send at every turn sends no pieces, and asks for none, until that stops. So if a node that lacks many small items can be heard by a holder, but hears only the holder's neighbor, it can keep a large value from that neighbor for as long as it's there.
- **A node fetches four values at once, and keeps only 16 more in line.** If more values than that are constantly announced by holders that can't hear the node, they may crowd out one that it could have fetched.
- **A large value that keeps changing faster than it travels may never arrive, in any version.** Between two nodes, 4,096 bytes every 55 s don't, and every 70 s do. If it's news at every turn, that node moves no other large value either.
- **A node that can hear but can't be heard can't count on a large value,** since pieces are only sent on request. It still gets small news.
- **Pieces don't survive a restart.** The node fetches the whole value again.
