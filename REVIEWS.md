# Reviews
The three bugs below have since been fixed, and tests/repairs.tests has their cases. The owner has accepted the gaps about large values that keep changing, and about a node that can't be heard, as limits.

## 2027-01-08, of ce6ce7e
Two more bugs were found. The code hasn't changed since the review below, so its bug is still open too. Unless a case says otherwise, the Config is the default with a largest value of 4,096 bytes, and nothing is lost.

### Bug 1: with a few one-way links nearby, a large value can take hours to cross a good link
**Input.** A, B and C all hear each other. So do C and D, and D and E. Three more links work one way only: E hears B, B hears D, and C hears E. A publishes 4,096 bytes, once. This test fails, from a file in tests/:

```stet
import random
import spread { Config, Node }

test "a large value crosses two-way links, whatever else is overheard" {
  heard_by: List<List<Int>> = [[1, 2], [0, 2, 4], [0, 1, 3], [1, 2, 4], [2, 3]]
  var rng = random.new(1), now = 0s
  var nodes = List.filled_by(5, _ => Node.new(Config { max_value_size: 4096 }, now, rng.next()))
  _ = nodes[0].publish(7, "a".repeat(4096), now, rng.next())
  while now < 1h {
    sender = nodes.find_min_by(node => node.next_poll()) else panic("there are five")
    now = nodes[sender].next_poll()
    message = nodes[sender].poll(now, rng.next()) else continue
    for at in heard_by[sender] { _ = nodes[at].hear(message, now, rng.next()) }
  }

  expect nodes.count(node => node.get(7) is not none) == 5
}
```

**The right answer.** All five hold the value in about three minutes, as they do without the extra links, and then go quiet. That's rule 12 in NOTES.md. Every node has a path to A that works both ways and loses nothing, and nothing says that its other links must too.

**What it did.** Only three held it after an hour. In 11 of 100 runs it still hadn't reached them all after a day, and the five had sent up to 358,000 messages. Each row is 100 runs, from a quiet network with 50 items:

| Value | The three extra links | Median time until all hold it | Runs over an hour | Most messages |
|-|-|-|-|-|
| 4,096 bytes | Absent | 3 minutes | 0 | 445 |
| 4,096 bytes | Two-way | 89 s | 0 | 313 |
| 4,096 bytes | One-way | 6.5 hours | 97 | 358,810 |
| 1,000 bytes | One-way | 13 minutes | 5 | 28,427 |
| 89 bytes | One-way | Under 2 s | 0 | 5 |

With any two of those links, it took under four minutes. Having every node check once a minute didn't help. The layout is rare: 4 of 3,000 generated networks with extra one-way links took over an hour, and 3 did with `redundancy` at 100. With only small values, none of 20,000 did.

### Bug 2: the repair after a check can stop short, and leave a missed change hidden for hours
**Input.** Two rooms of eight have one link, and one room has missed a change to key 190. Both ends of the link check. At that moment, a node away from the link publishes 50 other small items, once. Nothing is published after that. This test fails, from a file in tests/:

```stet
import spread { Config, Item }
import ../demo/network { Network }

test "a check repairs a missed change, though a batch of news is spreading" {
  common = List.filled_by(200, at => Item { key: u32(at), version: 1, value: copy "8 bytes.".bytes })
  var network = Network.new(Config {}, :rooms(8), List.filled_by(16, _ => common), seed: 4494)
  network.loss = 1.0
  for at in 0..8 { network.publish(at, 190, "changed") }
  network.run_for(5h)
  network.loss = 0.0
  network.check_now(7)
  network.check_now(8)
  for key in 0..50 { network.publish(0, u32(key), "8 others") }
  network.run_for(4h)

  expect network.nodes.all(node => node.is_settled() and node.interval() == 1h)
  expect network.nodes.count(node => node.get(190)?.version == 2) == 16
}
```

**The right answer.** All 16 hold the change within a minute, as they do with most seeds. The ticket says that the usual repair follows a check, and README.md offers a check in place of a higher `redundancy`. Rule 5 lets skipping hide a difference "unless one of them is told to check", and both were.

**What it did.** After four hours, all 16 were settled at the longest interval, and eight still had the old setting. They got it after 4.6 hours. Unlike the last review's bug, this needs no item that keeps changing, and the nodes go quiet. It depends on the random numbers, so each row has seeds 0 to 4,999:

| Nodes in a room | Who checks | Items published | Runs over 2 minutes | Runs over an hour | Worst |
|-|-|-|-|-|-|
| 8 or 20 | Both ends | 0 | 0 | 0 | Under 6 s |
| 8 | Both ends | 50 | 33 | 1 | 4.6 hours |
| 8 | The newer end | 50 | 20 | 0 | 54 minutes |
| 20 | Both ends | 50 | 236 | 79 | 25 hours |
| 20 | The newer end | 50 | 224 | 84 | 26 hours |
| 20 | The older end | 50 | 26 | 8 | 7.7 hours |

With both ends checking, no run took over two minutes if there was another check a minute later, or if `redundancy` was the size of a room.

It also happens, more rarely, when every node is quiet at the check and nothing is published after it. Two rooms of 20 began empty, and made 100 small changes between them while apart. After one check at the link, the repair paused for over a minute in 10 of 5,000 runs, and once for 8.6 hours.

### More gaps for the owner to decide
1. **A node that can hear but can't be heard gets small news, and never a large value.** Over one such link, 89 bytes arrived within a second, and 90 hadn't after a day, in 100 of 100 runs. That follows from sending pieces only on request. But rule 12 says that large values reach every node that small ones would, and README.md doesn't mention one-way links.
2. **Neighbors with poor links slow a large value for one with a perfect link.** That one had 4,096 bytes in 59 s alone. It took a median of 3.5 minutes when the publisher had five other neighbors that lost half of all messages, and 8.5 if they lost four fifths.
3. **If the clock goes back, news that's already queued waits for it to catch up.** A node published at 1,000 hours, and its clock then went to 0, as a counter does when it wraps. With nothing heard, it still sent nothing at 999 hours. NOTES.md gives the rule, but README.md doesn't warn that `now` mustn't wrap.

### What else was tried, with no bug found
- 1,500 generated networks whose messages were delayed by up to 8 s, reordered and repeated, and whose nodes only polled on a shared tick of up to 3 s. `redundancy` was set high.
- 10,000 generated stars, meshes and chains of rooms, with up to eight small or large changes close together. All agreed and went quiet.
- Up to 30 large values that tie, under each of five keys, in rooms, stars and lines.
- From 100 to 6,400 large values between two nodes. Time and messages grew in proportion.
- Restarting either end of the link between two rooms at 1,000 moments of a transfer, and cutting the link for 10 to 60 s during one. All held the value within a minute of the restart, or of the link's return.
- 1,200 checks between two rooms whose other nodes ran 9e764c2, from before checks were added. All were repaired within 36 s.

## 2027-01-07, of aac52af
One bug was found. Unless a case says otherwise, the Config is the default with a largest value of 4,096 bytes, and nothing is lost.

### Bug: items that keep changing can stop a missed change from ever being repaired, even after a check
**Input.** Two nodes hold the same 200 small items. B changes key 190 while the link is down. The link comes back, and B checks. From then on, A publishes keys 1 and 2 once a second. This test fails, from a file in tests/:

```stet
import spread { Config, Item }
import ../demo/network { Network }

test "a missed change is repaired while other items keep changing" {
  common = List.filled_by(200, at => Item { key: u32(at), version: 1, value: copy "8 bytes.".bytes })
  var network = Network.new(Config {}, :room, [common, common], seed: 1)
  network.loss = 1.0
  network.publish(1, 190, "changed")
  network.run_for(3h)
  network.loss = 0.0
  network.check_now(1)
  for _ in 0..1h / 1s {
    for key in 1..=2 { network.publish(0, u32(key), "h".repeat(80)) }
    network.run_for(1s)
  }

  expect network.nodes[0].get(190)?.version == 2
}
```

**The right answer.** A has the change within a minute or so. Rule 5 in NOTES.md says that nodes which can reach each other end up with the newest of every item, and the ticket says that the usual repair follows a check. Neither known limit applies: no summary is being skipped, and the missed value is small. NOTES.md keeps every eighth turn for "looking for other differences", and an existing test asks for just this, with one changing item. If the missed change is under key 0 instead, it arrives in 18 s.

**What it did.** A stays at version 1 for as long as it keeps publishing. In a day, the two sent over 21,000 split summaries without repairing it. The change arrives within seconds once A stops. In this table, both nodes were quiet at the check, and the missed change is eight bytes:

| Items, and the missed key | What A keeps publishing | Runs of 100 in which it's still missing after a day |
|-|-|-|
| 200, key 190 | Nothing | 0, and all took at most 5 s |
| 200, key 190 | 80 bytes under keys 1 and 2, every second | 100 |
| 200, key 190 | 80 bytes under keys 1, 50 and 100, every 2 s | 100 |
| 200, key 190 | 100 bytes under key 1, every second | 100 |
| 200, key 190 | 1,000 bytes under keys 1, 50 and 100, every 10 s | 100 |
| 200, key 0 | The same | 0, and all took at most 25 s |
| 200, key 190 | 8 bytes under key 1, every second | 0, but 4 took over 10 minutes, and one over two hours |
| 2,000, key 1,990 | 8 bytes under key 1, every second | 2, with seeds 46 and 71 |

It was only seen when A published about as fast as it can send, or faster. Missed large values get stuck in the same way. In the test above, another check every minute got the change across, in one to six minutes.

### Gaps for the owner to decide
Each of these follows from something that README.md or NOTES.md says, so none is counted as a bug.

1. **A large value that keeps changing also stops every other large value.** You accepted that for small items, and the limit only names those. But with 100 bytes published every second, and no small item to send, a new value of 1,000 bytes hadn't moved after an hour: 3,150 notices, 3,150 requests and no piece.
2. **A large value that changes faster than it travels never arrives, in any version.** With 4,096 bytes published every 55 s, the neighbor still had its first value after a day and 74,000 pieces. At every 70 s, it kept up. README.md doesn't warn of this.
3. **A publisher that restarts without its items loses what it publishes next, and the call succeeds.** It published "after", and both nodes ended with the earlier "before".
4. **One damaged or forged packet can freeze a key for good.** After a node heard key 7 at version 2^32 - 1, its neighbor's `publish` failed with `OutOfVersions`.
5. **Nodes with different limits never go quiet.** Two of them sent 106,000 messages in a day, over one value of 1,000 bytes. Raising `max_value_size` a node at a time would do this, if a large value were published before the last one had it.
6. **Without a check at the link, a missed change still takes hours.** Between two rooms of eight, the median of 300 runs was 35 minutes and the worst six hours. A check by a node away from the link made no difference. If the first second's messages were lost, a check at one end still worked within 7 s, but checks by all 16 at once took up to four hours.
7. **Two values with one fingerprint are never reconciled.** One core found a pair in 27 s: the bytes `0fd2c9852ec6166e` and `246da31b46b25fd8`, under key 7 at version 1. Two nodes that held one each stayed settled and apart for ten days, despite a check.

### What else was tried, with no bug found
- 72,000 generated rooms, lines, grids and linked rooms, with ties, large and small values, checks, and messages of 31 to 250 bytes. All agreed and calmed down once publishing stopped. Those with loss, of up to half, had `redundancy` set high.
- One check after an outage in which two rooms missed up to 60 changes, small or large. All were repaired within 90 s.
- Filling empty nodes with 20,000 small items, 200 values of 1,000 bytes, or eight of 65,535, with up to half of all messages lost. With no loss, two nodes sent each piece once.
- 590,000 packets, about a third of them damaged or cut short, with clocks that jump either way and intervals from 1 µs up. Nothing panicked.
- Both of README.md's examples, from a new project that added the package.
- A slip in a scratch copy, which let a check give a node a second turn in one interval. All 280 claims were still proved, and two tests failed. So that part of "once in an interval" is only tested.
