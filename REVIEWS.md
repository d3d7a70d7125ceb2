# Reviews

## 2027-01-07, of aac52af
One bug was found. Unless a case says otherwise, the Config is the default with a largest value of 4,096 bytes, and nothing is lost.

### Bug: items that keep changing can stop a missed change from ever being repaired, even after a check
**Input.** Two nodes hold the same 200 small items. B changes key 190 while the link is down. The link comes back, and B checks. From then on, A publishes keys 1 and 2 once a second. This test fails, from a file in tests/:

```stet
import spread { Config, Item }
import ../demo/network { Network }

test "a missed change is repaired while other items keep changing" {
  common = List.filled_by(200, at => Item { key: u32(at), version: 1, value: copy "8 bytes.".bytes })
  var network = Network.new(Config {}, :room, [common, common], seed: 1)
  network.loss = 1.0
  network.publish(1, 190, "changed")
  network.run_for(3h)
  network.loss = 0.0
  network.check_now(1)
  for _ in 0..1h / 1s {
    for key in 1..=2 { network.publish(0, u32(key), "h".repeat(80)) }
    network.run_for(1s)
  }

  expect network.nodes[0].get(190)?.version == 2
}
```

**The right answer.** A has the change within a minute or so. Rule 5 in NOTES.md says that nodes which can reach each other end up with the newest of every item, and the ticket says that the usual repair follows a check. Neither known limit applies: no summary is being skipped, and the missed value is small. NOTES.md keeps every eighth turn for "looking for other differences", and an existing test asks for just this, with one changing item. If the missed change is under key 0 instead, it arrives in 18 s.

**What it did.** A stays at version 1 for as long as it keeps publishing. In a day, the two sent over 21,000 split summaries without repairing it. The change arrives within seconds once A stops. In this table, both nodes were quiet at the check, and the missed change is eight bytes:

| Items, and the missed key | What A keeps publishing | Runs of 100 in which it's still missing after a day |
|-|-|-|
| 200, key 190 | Nothing | 0, and all took at most 5 s |
| 200, key 190 | 80 bytes under keys 1 and 2, every second | 100 |
| 200, key 190 | 80 bytes under keys 1, 50 and 100, every 2 s | 100 |
| 200, key 190 | 100 bytes under key 1, every second | 100 |
| 200, key 190 | 1,000 bytes under keys 1, 50 and 100, every 10 s | 100 |
| 200, key 0 | The same | 0, and all took at most 25 s |
| 200, key 190 | 8 bytes under key 1, every second | 0, but 4 took over 10 minutes, and one over two hours |
| 2,000, key 1,990 | 8 bytes under key 1, every second | 2, with seeds 46 and 71 |

It was only seen when A published about as fast as it can send, or faster. Missed large values get stuck in the same way. In the test above, another check every minute got the change across, in one to six minutes.

### Gaps for the owner to decide
Each of these follows from something that README.md or NOTES.md says, so none is counted as a bug.

1. **A large value that keeps changing also stops every other large value.** You accepted that for small items, and the limit only names those. But with 100 bytes published every second, and no small item to send, a new value of 1,000 bytes hadn't moved after an hour: 3,150 notices, 3,150 requests and no piece.
2. **A large value that changes faster than it travels never arrives, in any version.** With 4,096 bytes published every 55 s, the neighbor still had its first value after a day and 74,000 pieces. At every 70 s, it kept up. README.md doesn't warn of this.
3. **A publisher that restarts without its items loses what it publishes next, and the call succeeds.** It published "after", and both nodes ended with the earlier "before".
4. **One damaged or forged packet can freeze a key for good.** After a node heard key 7 at version 2^32 - 1, its neighbor's `publish` failed with `OutOfVersions`.
5. **Nodes with different limits never go quiet.** Two of them sent 106,000 messages in a day, over one value of 1,000 bytes. Raising `max_value_size` a node at a time would do this, if a large value were published before the last one had it.
6. **Without a check at the link, a missed change still takes hours.** Between two rooms of eight, the median of 300 runs was 35 minutes and the worst six hours. A check by a node away from the link made no difference. If the first second's messages were lost, a check at one end still worked within 7 s, but checks by all 16 at once took up to four hours.
7. **Two values with one fingerprint are never reconciled.** One core found a pair in 27 s: the bytes `0fd2c9852ec6166e` and `246da31b46b25fd8`, under key 7 at version 1. Two nodes that held one each stayed settled and apart for ten days, despite a check.

### What else was tried, with no bug found
- 72,000 generated rooms, lines, grids and linked rooms, with ties, large and small values, checks, and messages of 31 to 250 bytes. All agreed and calmed down once publishing stopped. Those with loss, of up to half, had `redundancy` set high.
- One check after an outage in which two rooms missed up to 60 changes, small or large. All were repaired within 90 s.
- Filling empty nodes with 20,000 small items, 200 values of 1,000 bytes, or eight of 65,535, with up to half of all messages lost. With no loss, two nodes sent each piece once.
- 590,000 packets, about a third of them damaged or cut short, with clocks that jump either way and intervals from 1 µs up. Nothing panicked.
- Both of README.md's examples, from a new project that added the package.
- A slip in a scratch copy, which let a check give a node a second turn in one interval. All 280 claims were still proved, and two tests failed. So that part of "once in an interval" is only tested.
