# Notes

## Open questions
- **Which gives way when rules 4 and 5 conflict?** A node that hears enough matching summaries before every turn never speaks. If that's so at both ends of the only link between two groups, and the news itself was lost there, the groups go on disagreeing until a summary is missed, or something new is published. It takes at least `redundancy` agreeing neighbors at each end, which are out of step with it. At exactly half an interval, with no loss, it never ends, and tests/network.tests shows that for two rooms of three with the default `redundancy`. SPEC.md says "exactly when", so we keep rule 4. Letting a node speak after some number of skips in a row would mend it, at the cost of more traffic in a crowd.
- **Should a node get along with a neighbor whose items are too large for it?** We ask for the same Config everywhere, and refuse such a message whole. Otherwise the two never go quiet: one pair sent 106,000 messages in a simulated day, and a small item that was packed with the large one never arrived. `hear` could keep the items that fit, but going quiet would also need a way to match an item that isn't held.
- **Is a turn that's spent on a difference a skipped routine summary?** We say no. A node sends at most one message in an interval. While it knows of a difference, or suspects one, that message is about the difference, however many matching routine summaries it has heard. The rule for skipping covers all its other turns.
- **What if two nodes give an item the same version and different values?** SPEC.md doesn't say, and they would disagree forever. We let the value whose bytes sort later win everywhere.
- **Can someone hostile choose an item's value?** We assume not. Two values with one fingerprint took 7 s to find, and nodes that hold them under one key and version never notice. Salting the fingerprint would mend it, but changes the format (rule 7), and reads every value for each hash.
- **Are "enough neighbors" different neighbors?** Messages don't name their sender, so we count summaries, as Trickle does. A caller shouldn't pass a node its own broadcasts.

## Rules that must always hold
1. An item's version never decreases, and an item is never lost.
2. The interval is never shorter or longer than the limits that I set.
3. A mismatch returns the interval to the shortest.
4. A routine summary is skipped exactly when the required number of matching ones was heard in that interval.
5. Nodes that can reach each other end up with the newest of every item, even if messages are lost, and then go quiet. The open questions have the exceptions.
6. Nothing that a node overhears can crash it, and it never sends more than my radio can carry.
7. The bytes on the air, with their hashes, stay as messages.stet describes them, so that a newer node matches an older one.
8. A node that takes in news, whether heard, published or offered, isn't settled until it has itself sent that item or a newer one, whatever it overhears.
9. In a quiet network that loses nothing, one change reaches every node within one shortest interval for each hop. Quiet means that every node is settled, at the longest interval.

## Other rules
- A mismatch at the shortest interval lets that interval run on, as in RFC 6206. The interval doesn't grow while the node has a difference to follow up.
- Only routine summaries count toward skipping one. Matching lists, split summaries and items don't. A summary counts if it matches when it's heard, and stops counting if the node's items change.
- A node drops a suspicion when a neighbor sends a matching list or split summary for those keys, since that one is already searching. A matching routine summary leaves it.
- A late `poll` takes the one turn that was due, and the next interval begins at that call. A summary that's heard after an interval's time is up, while its turn is still untaken, counts for no interval.
- If the clock goes back, nothing is due until it catches up, or there's a mismatch or news. Those are followed by a poll within the shortest interval.
- A node passes news on once, so news costs a message from every node. If a newer item with that key arrives first, only the newer one goes out. Restored items aren't news.
- An item that's queued only because a neighbor needs it leaves the queue when another node is heard to send it. One that's also unsent news waits for this node.
- News and the items that neighbors need go out in the order they were first queued, as many as fit in a message. After seven such messages in a row, one turn goes to looking for other differences.
- A message with one item that's too large is refused whole, and doesn't count as a mismatch.
- Versions don't wrap around. `publish` fails with `OutOfVersions` at 2^32 - 1.
- Items can't be deleted. Publish an empty value instead.
