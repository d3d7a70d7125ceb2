# Notes

## Open questions
- **Which gives way when rules 4 and 5 conflict?** A node that hears enough matching summaries before every turn never speaks. If that's so at both ends of the only link between two groups, and the news itself was lost there, the groups go on disagreeing until a summary is missed, or something new is published. It takes at least `redundancy` agreeing neighbors at each end, which can't hear each other and are out of step with it. A line of four with `redundancy: 1` and no loss still disagreed after a simulated year. SPEC.md says "exactly when", so we keep rule 4. Letting a node speak after some number of skips in a row would mend it, at the cost of more traffic in a crowd.
- **Is a turn that's spent on a difference a skipped routine summary?** We say no. A node sends at most one message in an interval. While it knows of a difference, or suspects one, that message is about the difference, however many matching summaries it has heard. The rule for skipping covers all its other turns.
- **What if two nodes give an item the same version and different values?** SPEC.md doesn't say, and they would disagree forever. We let the value whose bytes sort later win everywhere.
- **Are "enough neighbors" different neighbors?** Messages don't name their sender, so we count summaries, as Trickle does. A caller shouldn't pass a node its own broadcasts.

## Rules that must always hold
1. An item's version never decreases, and an item is never lost.
2. The interval is never shorter or longer than the limits that I set.
3. A mismatch returns the interval to the shortest.
4. A routine summary is skipped exactly when the required number of matching ones was heard in that interval.
5. Nodes that can reach each other end up with the newest of every item, even if messages are lost, and then go quiet.
6. Nothing that a node overhears can crash it, and it never sends more than my radio can carry.
7. The bytes on the air, with their hashes, stay as messages.stet describes them, so that a newer node matches an older one.

## Other rules
- A mismatch at the shortest interval lets that interval run on, as in RFC 6206. The interval doesn't grow while the node has a difference to follow up.
- Only routine summaries count toward skipping one. Matching lists, split summaries and items don't.
- A late `poll` takes the one turn that was due, and the next interval begins at that call. A summary that's heard after an interval's time is up, while its turn is still untaken, counts for no interval.
- If the clock goes back, nothing is due until it catches up, or the interval is reset.
- A node passes news on once, unless it first hears another node send the same item.
- Items that neighbors need go out in the order they were asked for, as many as fit in a message. After seven such messages in a row, one turn goes to looking for other differences.
- A message with one item that's too large is refused whole, and doesn't count as a mismatch.
- Versions don't wrap around. `publish` fails with `OutOfVersions` at 2^32 - 1.
- Items can't be deleted. Publish an empty value instead.
