// What a node's owner chooses. Every node of a network should be given the same.

// A smaller message couldn't split a range three ways or list two versions, and a search could then
// go round in circles. The largest is what the format's two bytes for a size can count.
pub type MessageSize = Int where 31 <= it <= 0xffff

// A message has two bytes for a value's size.
pub type ValueSize = Int where 0 <= it <= 0xffff

pub data Config {
  // The interval after a mismatch. Make it long enough for several messages to be sent and heard.
  shortest_interval: Duration = 1s,

  // The interval that a node settles at while its neighbors agree with it.
  longest_interval: Duration = 1h,

  // How many matching summaries a node has to hear in an interval to skip its own.
  redundancy: Int = 2,

  // The most bytes that the radio can send at once. A value fits if it's 11 bytes smaller.
  max_message_size: MessageSize = 100,

  // The most bytes that a value may have. If it's none, that's what fits in one message. A value
  // that doesn't fit travels in pieces.
  max_value_size: ValueSize? = none,
} where 0s < shortest_interval <= longest_interval and redundancy >= 1
