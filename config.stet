// What a node's owner chooses. Every node of a network should be given the same.

pub data Config {
  // The interval after a mismatch. Make it long enough for several messages to be sent and heard.
  shortest_interval: Duration = 1s,

  // The interval that a node settles at while its neighbors agree with it.
  longest_interval: Duration = 1h,

  // How many matching summaries a node has to hear in an interval to skip its own.
  redundancy: Int = 2,
} where 0s < shortest_interval <= longest_interval and redundancy >= 1
