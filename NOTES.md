# Notes
README.md explains the terms, and gives the limits that some of these rules have.

## Rules that must always hold
1. An item's version never decreases, and an item is never lost.
2. The interval is never shorter or longer than the limits that I set, and a mismatch returns it to the shortest.
3. A routine summary is skipped exactly when the required number of matching ones was heard in that interval.
4. Nodes that can reach each other end up with the newest of every item, even if messages are lost. Items that keep changing never keep a missed small value from a neighbor, whatever its key. But rule 3 comes first, so a difference stays hidden for as long as the nodes at both ends of a link skip every summary, and neither is told to check.
5. Nodes that agree go quiet, and then send only routine summaries and the checks that I ask for. A check among them wakes no other node, and the one that checked goes quiet again.
6. Nothing that a node overhears can crash it, or make it keep more than four unfinished values, each within my limit. It never sends more than my radio can carry.
7. The bytes on the air, with their hashes, are as messages.stet describes them, so that nodes of different releases match.
8. A node that takes in news, whether heard, published or offered, isn't settled until it has itself sent that item or a newer one, whatever it overhears. For a large value, it sends a notice in place of the item.
9. In a quiet network that loses nothing, one change to a small value reaches every node within one shortest interval for each hop. This takes a longest interval of more than twice the shortest. A node that has just been told to check isn't quiet.
10. A node never holds or reports part of a value, or a blend of two, however pieces are lost, repeated or interleaved.
11. A large value reaches every node that has a path of two-way links to a holder, despite loss and whatever else is overheard. But small items always go first, even if they can never be delivered, the line holds only 16 values, and a value has to last long enough to travel.
12. Each check is followed by a message from that node that covers all of its items, and the node isn't settled until then. If no poll is late and the clock doesn't go back, that's within one shortest interval if the node was quiet, and within ten however busy it is. Several calls before the message count as one, and don't put it off.
13. When nothing is lost, one check at either end of a two-way link is enough: its ends don't both go quiet while they differ, whatever else is spreading.

## Other rules
### Intervals and summaries
- A node sends at most one message in an interval. While it knows of a difference, or suspects one, that message is about the difference, however many matching summaries it has heard, and isn't a skipped summary. The exception is a node that's *only waiting*, for pieces or for its closing search, which isn't settled but has nothing to say. Rule 3 covers its turns, and all others that don't go to a check.
- Only routine summaries count toward skipping one. Matching lists, split summaries, checks and items don't. A summary counts if it matches when it's heard, and stops counting if the node's items change. Senders aren't counted, since messages don't name one, so a caller shouldn't pass a node its own broadcasts.
- A mismatch at the shortest interval lets that interval run on, as in RFC 6206.
- A late `poll` takes the one turn that was due, and the next interval begins at that call. A summary that's heard after an interval's time is up, while its turn is still untaken, counts for no interval.

### What's refused
- A message with one item that's too large is refused whole, and doesn't count as a mismatch. The limit may be less than what fits in a message.
- A request is never refused, and nor is a message of no items.

### What's sent next
- News and the items that neighbors need go out in the order that they were first queued, as many as fit in a message. If a newer item with that key arrives first, only the newer one goes out. Restored items aren't news.
- A notice of news keeps its item's place in that queue. Pieces, and notices that are only answers, wait for all small items and news. They go out a value at a time, in the order that each value was first needed, and take turns with the node's own requests. A value goes to the back once it has had four turns for each of its pieces. Each piece carries on from where the value's last one ended, and only then do they start again from the beginning.
- After seven messages of items, notices, requests or pieces in a row, one turn goes to a search. A check doesn't replace it.
- A check goes out as a summary with one part, for all keys. A node that's settled when it's told to check gives the check its next turn, which comes within one shortest interval even if it has just had one. Any other gives it the first turn that it has no other use for, or else the eighth. So constant checks can't stop a repair.
- An item is queued as an answer when a list or an older item shows that a neighbor needs it. A piece, a notice or a request for an earlier version shows that too. It leaves the queue when the node sends it, and hearing others pass it on doesn't put it back.
- A value that fits in a message is never sent by a notice or in pieces. Bytes that were asked for stay queued until they're sent, left to a neighbor, or their value is replaced.

### What's left to a neighbor
- A node drops a suspicion when a neighbor sends a list or a matching split summary for those keys, since that one is already searching, or when news arrives there. Nothing else that it hears does, not even a matching routine summary or check.
- An item that's queued only because a neighbor needs it leaves the queue when another node is heard to send it. One that's also unsent news waits for this node. So does one that it has already left to a neighbor during this repair, and is asked for again. Of the items that a list asks for, that goes for only as many as a list can hold.
- Bytes leave the queue when another node is heard to send them. But if a request asks again for any that were left to a neighbor during this repair, the node leaves none until it has sent seven pieces of that value itself.
- A node that leaves something to a neighbor isn't settled until it has made a *closing search* of all its keys. That goes for a search, an answer, a piece and its last request for a value, and for a suspicion that news has cleared. The closing search waits until five turns have passed since the last of those, and the node isn't fetching anything.

### Which keys are searched
- A search usually goes to the narrowest suspicion. But each mismatch is also a *lead*, which stays until the node has itself searched those keys as closely, whatever neighbors or news do. The search after seven messages goes to the oldest lead. So does the first spare turn of a node that isn't settled and has followed none for 31 turns, even if it's only waiting. The keys that have no lead then become the newest one.
- While a node is sending or fetching pieces, it doesn't follow a search with a broader one, so that the search moves on to other differences.
- Eight settled turns in a row end a repair. Its leads are then forgotten, along with what was left to neighbors.

### Fetching large values
- A node asks only for the bytes that it lacks, and drops an unfinished value once it holds that or a later version.
- A node asks for pieces again after two turns without one. A neighbor's request for any piece that it lacks counts as its own. It gives up after six requests with no piece or notice of that value since, and makes the last itself if it has any bytes in. After 24 turns with no new bytes and no request of its own, it's *overdue*: neighbors' requests and pieces that it already has no longer put it off, and that value is asked for first.
- A fifth unfinished value takes the place of one that was given up, or else of one whose key has a later version on its way. A piece may also take the place of a value with no bytes in. Of those, the one with the fewest bytes in goes, but the fullest never does while another has none. The new value starts overdue. If there's no place, the node turns it away. Either way, the node makes a closing search once it's done with the others.
- While a node is fetching, the values that it turned away wait in a *line*, with the earliest version of each key. At each turn, the first may take the place of a value that has had seven of the node's own requests with no new bytes, or that was given up, or that has been asked for and has no bytes in. A value from the line isn't dropped for that last reason, or for a later version. Nor is one that took a place while its later version had one.
- A notice doesn't say which value wins a tie, so a node fetches one that ties with its own. If that one loses, the node answers it as it would a stale item. It remembers the last four losers for each key, and doesn't fetch those again.
- If the pieces of a value don't add up to its fingerprint, the node drops them and asks again.
