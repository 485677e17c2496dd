// The part of a period in which a machine is meant to be working.
import ./period { Millis, Period }

// The spans lie in the period, in order, and don't overlap.
pub type WorkingTime { pub readonly period: Period, spans: List<Period> }

// What's in any of `open` and in none of `closed`. Those may overlap, be in any order and reach
// outside the period.
pub fn WorkingTime.of(period: Period, take open: List<Period>, closed: [Period]) -> WorkingTime {
  var idle = gaps_in(period, open)
  idle.extend(closed)
  WorkingTime { period, spans: gaps_in(period, idle) }
}

pub fn WorkingTime.all_of(period: Period) -> WorkingTime { WorkingTime { period, spans: [period] } }

// The parts of the period that are in none of the spans, in order.
fn gaps_in(period: Period, take spans: List<Period>) -> List<Period> {
  spans.sort_by(it => it.from)
  var gaps = List<Period>(), reached = period.from
  for span in spans {
    until = min(span.from, period.to)
    if reached < until { gaps.push(Period { from: reached, to: until }) }
    reached = max(reached, span.to)
  }

  if reached < period.to { gaps.push(Period { from: reached, to: period.to }) }
  gaps
}

// How much of the time from `start` up to `end` is working time. With no end, it goes on.
pub fn WorkingTime.overlap_ms(self, start: Millis, end: Millis?) -> Size {
  later = @spans[@spans.partition_point(it => it.to <= start)..]
  touched = later[..later.partition_point(it => it.from < (end else @period.to))]
  touched.sum(it => it.overlap_ms(start, end))
}

pub fn WorkingTime.total_ms(self) -> Size { @overlap_ms(@period.from, none) }

pub fn WorkingTime.has(self, at: Millis) -> Bool {
  @spans.get(@spans.partition_point(it => it.to <= at)) is some(span) and span.has(at)
}
