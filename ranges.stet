// Sets of positions in a value, such as the bytes that a node lacks or has been asked for.

// The positions from start up to end, which isn't one of them.
pub data Range { start: u16, end: u16 } where start < end

pub fn Range.size(self) -> u16 { @end - @start }

// The runs are in order, and none touches the next. So a set's memory is limited by its value's
// size, however many ranges are added.
pub type Ranges { pub readonly runs: List<Range> }

pub fn Ranges.new() -> Ranges { Ranges { runs: [] } }

pub fn Ranges.of(range: Range) -> Ranges { Ranges { runs: [range] } }

pub fn Ranges.is_empty(self) -> Bool { @runs.is_empty() }

pub fn Ranges.overlaps(self, range: Range) -> Bool {
  at = @runs.partition_point(run => run.end <= range.start)
  at < @runs.size and @runs[at].start < range.end
}

// The ranges may overlap, and be in any order.
pub fn Ranges.add_all(edit self, ranges: [Range]) {
  claim if not ranges.is_empty() { not @is_empty() }
  claim every at: Int {
    covers(@runs, at) == (covers(old @runs, at) or covers(ranges, at))
  }

  claim every size: Int {
    if end_by(old @runs, size) and end_by(ranges, size) { end_by(@runs, size) }
  }

  ordered = (@runs + ranges).sorted_by(each => each.start)
  var joined = List<Range>()
  for done, range in ordered {
    invariant every at: Int { covers(joined, at) == covers(ordered[..done], at) }
    invariant if joined.last() is some(last) { done > 0 and last.start <= ordered[done - 1].start }

    if joined.last() is some(last) and range.start <= last.end {
      joined[joined.size - 1] = Range { start: last.start, end: max(last.end, range.end) }
    } else {
      joined.push(range)
    }
  }

  @runs = joined
}

pub fn Ranges.remove(edit self, range: Range) {
  claim if (old self).is_empty() { @is_empty() }
  claim every at: Int {
    covers(@runs, at) == (covers(old @runs, at) and not range.has(at))
  }

  claim every size: Int {
    if end_by(old @runs, size) { end_by(@runs, size) }
  }

  var kept = List<Range>()
  for run in @runs {
    if run.start < range.start { kept.push(Range { ..run, end: min(run.end, range.start) }) }
    if run.end > range.end { kept.push(Range { ..run, start: max(run.start, range.end) }) }
  }

  @runs = kept
}

pub spec fn Range.has(self, at: Int) -> Bool { @start <= at < @end }

pub spec fn covers(ranges: [Range], at: Int) -> Bool {
  any range in ranges { range.has(at) }
}

pub spec fn end_by(ranges: [Range], size: Int) -> Bool {
  every range in ranges { range.end <= size }
}
