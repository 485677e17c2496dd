fn span(from: Millis, to: Millis) -> Period { Period { from, to } }

test "overlaps count once, and what's closed always wins" {
  scheduled: List<Period> = [span(30, 60), span(0, 15), span(35, 40), span(50, 70), span(90, 200)]
  working = WorkingTime.of(span(10, 100), scheduled, closed: [span(45, 55), span(80, 95)])
  expect working.spans == [span(10, 15), span(30, 45), span(55, 70), span(95, 100)]
  expect working.total_ms() == 40
  expect working.overlap_ms(12, 56) == 19 and working.overlap_ms(60, none) == 15
  expect [9, 10, 14, 15, 99, 100].map(at => working.has(at))
    == [false, true, true, false, true, false]
}

type Tick = Int where 0 <= it <= 40

fn spanning(ends: (Tick, Tick)) -> Period { span(min(ends.0, ends.1), max(ends.0, ends.1)) }

test "working time is what a count of its milliseconds finds" (
  edges: (Tick, Tick),
  shifts: List<(Tick, Tick)>,
  shut: List<(Tick, Tick)>,
  start: Tick,
  end: Tick?,
) {
  (period, scheduled, closed) =
    (spanning(edges), shifts.map(it => spanning(it)), shut.map(it => spanning(it)))
  working = WorkingTime.of(period, scheduled, closed)
  ticks = List.filled_by(41, at => at)
  worked = ticks.filter(at => {
    period.has(at) and scheduled.any(it => it.has(at)) and not closed.any(it => it.has(at))
  })

  expect ticks.filter(at => working.has(at)) == worked and working.total_ms() == worked.size
  expect working.overlap_ms(start, end) == worked.count(at => start <= at < (end else 41))
}
