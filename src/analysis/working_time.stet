// The part of a period in which a machine is meant to be working.
import ./period { Millis, Period }

pub type WorkingTime { pub readonly period: Period, spans: List<Period> }
  claim are_in_order(@spans, @period)

// The spans lie in the period, one after another.
spec fn are_in_order(spans: [Period], period: Period) -> Bool {
  (every span in spans { period.from <= span.from and span.to <= period.to })
    and every j, later in spans {
      every earlier in spans[..j] { earlier.to <= later.from }
    }
}

pub spec fn is_in_any(spans: [Period], at: Int) -> Bool {
  any span in spans { span.has(at) }
}

pub spec fn WorkingTime.includes(self, at: Int) -> Bool { is_in_any(@spans, at) }

// The spans may overlap, be in any order and reach outside the period.
pub fn WorkingTime.of(
  period: Period,
  take scheduled: List<Period>,
  closed: [Period],
) -> WorkingTime {
  claim result.period == period
  claim every at: Int {
    result.includes(at)
      == (period.has(at) and is_in_any(old scheduled, at) and not is_in_any(closed, at))
  }

  var idle = gaps_in(period, scheduled)
  idle.extend(closed)
  WorkingTime { period, spans: gaps_in(period, idle) }
}

pub fn WorkingTime.all_of(period: Period) -> WorkingTime {
  claim result.period == period and every at: Int { result.includes(at) == period.has(at) }

  WorkingTime { period, spans: [period] }
}

// The parts of the period that are in none of the spans.
fn gaps_in(period: Period, take spans: List<Period>) -> List<Period> {
  claim are_in_order(result, period)
  claim every at: Int {
    is_in_any(result, at) == (period.has(at) and not is_in_any(old spans, at))
  }

  spans.sort_by(it => it.from)
  var gaps = List<Period>(), reached = period.from
  for done, span in spans {
    invariant period.from <= reached and are_in_order(gaps, period)
    invariant every it in gaps {
      it.to <= reached and every later in spans[done..] { it.to <= later.from }
    }

    invariant every it in spans[..done] { it.to <= reached }
    invariant every at: Int {
      is_in_any(gaps, at) == (period.has(at) and at < reached and not is_in_any(spans[..done], at))
    }

    until = min(span.from, period.to)
    if reached < until { gaps.push(Period { from: reached, to: until }) }
    reached = max(reached, span.to)
  }

  if reached < period.to { gaps.push(Period { from: reached, to: period.to }) }
  gaps
}

// How much of the time from `start` up to `end` is working time. With no end, it goes on.
pub fn WorkingTime.overlap_ms(self, start: Millis, end: Millis?) -> Size {
  claim result <= @period.overlap_ms(start, end)
  claim result == @period.times().count(at => start <= at < (end else @period.to) and @includes(at))

  until = end else @period.to
  first = @spans.partition_point(it => it.to <= start)
  later = @spans[first..]
  touched = later[..later.partition_point(it => it.from < until)]
  prove touched.sum(it => it.overlap_ms(start, end)) == @spans.sum(it => it.overlap_ms(start, end))

  proof overlaps_count_once(self, start, until, @period.to)
  touched.sum(it => it.overlap_ms(start, end))
}

// It's proved for the period up to `to`, a millisecond at a time.
proof fn overlaps_count_once(working: WorkingTime, start: Millis, end: Millis, to: Millis) {
  require working.period.from <= to
  decreases to - working.period.from

  spec total = working.spans.sum(it => it.overlap_ms(start, min(end, to)))
  claim total
    == range_list(working.period.from, to).count(at => start <= at < end and working.includes(at))
  claim total <= max(min(end, to) - max(start, working.period.from), 0)

  if working.period.from < to {
    overlaps_count_once(working, start, end, to - 1)
    one_ms_longer(working.spans, working.period, start, end, to - 1)
  }
}

proof fn one_ms_longer(spans: [Period], period: Period, start: Millis, end: Millis, at: Millis) {
  require are_in_order(spans, period), at < 1 << 50
  claim spans.sum(it => it.overlap_ms(start, min(end, at + 1)))
    == spans.sum(it => it.overlap_ms(start, min(end, at)))
      + if start <= at < end and is_in_any(spans, at) { 1 } else { 0 }

  if spans.size > 0 {
    one_ms_longer(spans[..spans.size - 1], period, start, end, at)
  }
}

pub fn WorkingTime.total_ms(self) -> Size {
  claim result == @period.times().count(at => @includes(at))

  @overlap_ms(@period.from, none)
}

pub fn WorkingTime.has(self, at: Millis) -> Bool {
  claim result == @includes(at)

  @spans.get(@spans.partition_point(it => it.to <= at)) is some(span) and span.has(at)
}
