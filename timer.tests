const limits = Config { shortest_interval: 1s, longest_interval: 10s, redundancy: 2 }

fn Timer.finish_interval(edit self, is_busy: Bool = false) {
  expect @take_turn(@next_event())
  @advance(@next_event(), 0, is_busy)
}

test "intervals double up to the longest, each starting where the last one ended" {
  var timer = Timer.new(limits, 0s, 0)
  for (start, interval) in [(0s, 1s), (1s, 2s), (3s, 4s), (7s, 8s), (15s, 10s), (25s, 10s)] {
    expect timer.start == start and timer.interval == interval
    timer.finish_interval()
  }
}

test "a busy node's interval doesn't grow" {
  var timer = Timer.new(limits, 0s, 0)
  timer.finish_interval(is_busy: true)
  expect timer.start == 1s and timer.interval == 1s
}

test "the turn can fall anywhere in the second half" {
  expect Timer.new(limits, 7s, 0).next_event() == 7.5s
  expect Timer.new(limits, 7s, 499_999).next_event() == 8s - 1us
  expect Timer.new(limits, 7s, 500_000).next_event() == 7.5s
}

test "so can that of a very long interval, or a very short one" {
  long = Config { shortest_interval: 24h * 1000, longest_interval: 24h * 1000 }
  expect Timer.new(long, 0s, u64((24h * 499).micros())).next_event() == 24h * 999
  short = Config { shortest_interval: 1us, longest_interval: 1us }
  expect Timer.new(short, 7s, each(0, 0xffff_ffff_ffff_ffff)).next_event() == 7s
}

test "there's one turn in an interval" {
  var timer = Timer.new(limits, 0s, 0)
  expect not timer.take_turn(499ms)
  expect timer.take_turn(500ms)
  expect not timer.take_turn(501ms)
}

test "only the matches of this interval count" {
  var timer = Timer.new(limits, 0s, 0)
  timer.count_match(100ms)
  timer.count_match(1s)
  expect not timer.has_heard_enough()
  timer.count_match(200ms)
  expect timer.has_heard_enough()
  timer.finish_interval()
  expect timer.matches == 0
}

test "a reset cuts a long interval short, and lets the shortest one run on" {
  var timer = Timer.new(limits, 0s, 0)
  timer.finish_interval()
  timer.reset(1.2s, 0)
  expect timer.interval == 1s and timer.next_event() == 1.7s
  timer.reset(1.6s, 0)
  expect timer.next_event() == 1.7s
}

test "a node that oversleeps takes one turn, and carries on from there" {
  var timer = Timer.new(limits, 0s, 0)
  timer.advance(1h, 0, false)
  expect timer.take_turn(1h)
  timer.advance(1h, 0, false)
  expect not timer.take_turn(1h)
  expect timer.start == 1h and timer.interval == 2s
}

test "nothing happens when the clock goes back" {
  var timer = Timer.new(limits, 1h, 0)
  timer.advance(0s, 0, false)
  expect not timer.take_turn(0s) and timer.start == 1h
}

test "a hurry just after a turn brings the next one forward, and no later one" {
  var timer = Timer.new(limits, 0s, 0)
  expect timer.take_turn(500ms)
  timer.hurry(600ms)
  (random, turn) = each((0, 1.5s), (100_000, 1.6s), (100_001, 1.5s))
  timer.advance(1s, u64(random), is_busy: true)
  expect timer.next_event() == turn and timer.take_turn(turn)
  timer.advance(2s, 499_999, is_busy: true)
  expect timer.next_event() == 3s - 1us
}
