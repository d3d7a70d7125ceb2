// Rules about several calls, each as a function that makes them. They use only what a caller can,
// and nothing imports this file.

import ./spread { Node }

// Nodes that hold the same items match, however each came by them. Whatever one says, the other
// accepts, and is neither changed nor woken by.
pub fn equals_match(
  edit speaker: Node,
  edit listener: Node,
  spoken_at: Duration,
  heard_at: Duration,
  entropies: (u64, u64),
) {
  require speaker.items() == listener.items()
  claim succeeds
  claim listener.items() == (old listener).items()
  claim listener.interval() >= (old listener).interval()
  claim if (old listener).is_settled() { listener.is_settled() }

  message = speaker.poll(spoken_at, entropies.0) else return
  _ = listener.hear(message, heard_at, entropies.1)
}
