// With so few positions, ranges often touch and overlap.
type Few = u8 where it < 8
type Drawn { start: Few, extra: Few }
type Step = add(List<Drawn>) | remove(Drawn)

fn Drawn.range(self) -> Range { Range { start: @start * 2, end: @start * 2 + @extra + 1 } }

fn positions(range: Range) -> List<Int> { List.filled_by(range.size(), at => range.start + at) }

test "a set of ranges agrees with a plain set of positions" (steps: List<Step>, probe: Drawn) {
  var set = Ranges.new(), model = Set<Int>()
  for step in steps {
    match step {
      :add(drawn) => {
        set.add_all(drawn.map(each => each.range()))
        for each in drawn { model.extend(positions(each.range())) }
      }
      :remove(drawn) => {
        set.remove(drawn.range())
        model.retain(at => not positions(drawn.range()).has(at))
      }
    }

    expect set.runs.flat_map(positions) == model.keys().sorted()
    expect set.is_empty() == model.is_empty()
    expect set.overlaps(probe.range()) == positions(probe.range()).any(at => model.has(at))
    for at in 1..set.runs.size { expect set.runs[at - 1].end < set.runs[at].start }
  }
}
