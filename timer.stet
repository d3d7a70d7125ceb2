// A Trickle timer (RFC 6206). Time is divided into intervals, and a node gets one turn to speak in
// each. The turn comes at a random point in the second half, so that the node listens first.

import ./config { Config }

pub type Timer {
  pub readonly config: Config,
  pub readonly start: Duration,
  pub readonly interval: Duration,

  // How long after the start the turn comes, or none once it has been taken.
  pub readonly turn: Duration?,

  // The matching summaries that were heard in this interval. It stops at the required number.
  pub readonly matches: Int,

  // The time by which the next interval's turn has to come, if there's any hurry.
  pub readonly deadline: Duration? = none,
}
  claim @config.shortest_interval <= @interval <= @config.longest_interval
  claim if @turn is some(turn) { @interval / 2 <= turn < @interval }
  claim 0 <= @matches <= @config.redundancy

pub fn Timer.new(config: Config, now: Duration, random: u64) -> Timer {
  claim result.config == config and result.has_just_begun(config.shortest_interval, now)

  begin(config, config.shortest_interval, now, random)
}

// A deadline narrows the choice of turns, but never moves one into the first half.
fn begin(
  config: Config,
  interval: Duration,
  now: Duration,
  random: u64,
  deadline: Duration? = none,
) -> Timer {
  require config.shortest_interval <= interval <= config.longest_interval

  half = interval / 2
  end = if deadline is some(latest) {
    min(max(latest - now, half) + 1us, interval)
  } else {
    interval
  }

  delay = Int(random % u64((end - half).micros())) * 1us
  Timer { config, start: now, interval, turn: half + delay, matches: 0 }
}

// Returns the time of the turn, or of the interval's end once the turn has been taken.
pub fn Timer.next_event(self) -> Duration { @start + (@turn else @interval) }

pub fn Timer.is_turn_due(self, now: Duration) -> Bool {
  @turn is some(turn) and now - @start >= turn
}

pub fn Timer.has_run_out(self, now: Duration) -> Bool { now - @start >= @interval }

pub fn Timer.has_heard_enough(self) -> Bool { @matches >= @config.redundancy }

// Returns true once in each interval, the first time that it's called at or after the turn.
pub fn Timer.take_turn(edit self, now: Duration) -> Bool {
  if not @is_turn_due(now) { return false }
  @turn = none
  true
}

// Counts a matching summary, unless it came too late for this interval.
pub fn Timer.count_match(edit self, now: Duration) {
  if not @has_run_out(now) and not @has_heard_enough() { @matches += 1 }
}

// Starts the count again, for a node whose own summary has changed.
pub fn Timer.forget_matches(edit self) { @matches = 0 }

// Begins the next interval if this one is over. It's twice as long, unless the node is busy.
//
// An interval waits for its turn to be taken, and the next one begins at `now`. So a node that
// oversleeps loses no turn, and doesn't send a burst to catch up.
pub fn Timer.advance(edit self, now: Duration, random: u64, is_busy: Bool) {
  if @turn is not none or not @has_run_out(now) { return }

  interval = if is_busy { @interval } else { min(@interval * 2, @config.longest_interval) }
  self = begin(@config, interval, now, random, @deadline)
}

// Returns to the shortest interval. If it's there already, the interval runs on, or else a stream
// of mismatches could put off the turn forever. But one that hasn't begun, because the clock has
// gone back, isn't waited for.
pub fn Timer.reset(edit self, now: Duration, random: u64) {
  claim @interval == @config.shortest_interval

  if @interval > @config.shortest_interval or now < @start {
    self = Timer.new(@config, now, random)
  }
}

// Has the next turn come within one interval of now. If this interval's has been taken, the next
// one's could otherwise be up to half an interval later than that.
pub fn Timer.hurry(edit self, now: Duration) {
  if @turn is none { @deadline = now + @interval }
}

// Whether the turn has been taken and the interval's time is up.
pub spec fn Timer.is_finished(self, now: Duration) -> Bool {
  @turn is none and now - @start >= @interval
}

pub spec fn Timer.has_just_begun(self, interval: Duration, now: Duration) -> Bool {
  @interval == interval and @start == now and @matches == 0 and @turn is not none
}

// Whether this is what news at `now` should make of an earlier timer.
pub spec fn Timer.has_been_reset(self, was: Timer, now: Duration) -> Bool {
  if was.is_finished(now) or was.interval > was.config.shortest_interval or now < was.start {
    @has_just_begun(was.config.shortest_interval, now)
  } else {
    self == Timer { ..was, matches: 0 }
  }
}

// Whether this time could follow those that the timer has seen, on a clock that doesn't go back.
pub spec fn Timer.has_reached(self, now: Duration) -> Bool {
  now.micros() >= @start.micros() + if @turn is none { @interval.micros() / 2 } else { 0 }
}

// The latest that a turn can come after this many others, in microseconds, if polls are on time and
// the interval keeps its length.
pub spec fn Timer.latest_turn(self, after: Int) -> Int {
  start = @start.micros()
  length = @interval.micros()
  if after == 0 and @turn is some(turn) {
    start + turn.micros()
  } else if after == 0 and @deadline is some(latest) {
    min(max(latest.micros(), start + length + length / 2), start + 2 * length)
  } else {
    start + length * (after + if @turn is none { 2 } else { 1 })
  }
}
