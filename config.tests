test "the defaults are those in README.md" {
  expect Config {} == Config {
    shortest_interval: 1s,
    longest_interval: 1h,
    redundancy: 2,
    max_message_size: 100,
    max_value_size: none,
  }
}

test "a message's size is from 31 to 65,535 bytes" {
  size = each(30, 31, 65_535, 65_536)
  expect (MessageSize.of(size) is not none) == (size is 31 | 65_535)
}

test "the largest value's size is from 0 to 65,535 bytes" {
  size = each(-1, 0, 65_535, 65_536)
  expect (ValueSize.of(size) is not none) == (size is 0 | 65_535)
}
