// Facts about the definitions in signals.stet, and the terms that only they and other lemmas use.
part of signals

proof fn stays_off(signals: [Signal], code: Text, at: Int) {
  claim if last_of(signals, code) is some(last) {
    if last.at <= at { was_up(signals, code, at) == last.is_on }
  } else {
    not was_up(signals, code, at)
  }
}

proof fn was_off_before_since(signals: [Signal], code: Text, tick: Int, at: Int) {
  require is_in_order(signals)
  claim if since(signals, code, tick) is some(start) {
    signals.size > 0
      and start <= signals[signals.size - 1].at
      and if start - 10_000 - tick <= at < start { not was_up(signals, code, at) }
  }

  if signals.size > 0 {
    was_off_before_since(signals[..signals.size - 1], code, tick, at)
    stays_off(signals[..signals.size - 1], code, at)
  }
}

// An occurrence only begins once its alarm has been off for 10 seconds and a tick.
pub proof fn was_off_before_occurrence(signals: [Signal], tick: Int, raise: TracedRaise, at: Int) {
  require is_in_order(signals) and traced_raises(signals, tick).has(raise)
  claim signals.size > 0 and raise.at <= signals[signals.size - 1].at
  claim if raise.since is some(start) {
    start <= raise.at
      and if start - 10_000 - tick <= at < start { not was_up(signals, raise.code, at) }
  }

  if signals.size > 0 and traced_raises(signals[..signals.size - 1], tick).has(raise) {
    was_off_before_occurrence(signals[..signals.size - 1], tick, raise, at)
  } else {
    was_off_before_since(signals, raise.code, tick, at)
  }
}

pub proof fn was_off_if_raised_anew(
  signals: [Signal],
  code: Text,
  at: Int,
  tick: Int,
  stoppages: [Stoppage],
) {
  require is_in_order(signals)
  claim if is_raised_anew(signals, code, at, tick, stoppages) {
    signals.size > 0 and at <= signals[signals.size - 1].at and not was_up(signals, code, at - 1)
  }

  if signals.size > 0 {
    was_off_if_raised_anew(signals[..signals.size - 1], code, at, tick, stoppages)
    stays_off(signals[..signals.size - 1], code, at - 1)
  }
}

pub proof fn stays_up_from_one_raise(signals: [Signal], code: Text, from: Int, to: Int, tick: Int) {
  require is_in_order(signals) and from <= to
  claim stays_up(signals, code, from, to)
    == (raise_up_at(signals, code, to, tick) is some(raise) and raise.at < from)

  if signals.size > 0 {
    earlier = signals[..signals.size - 1]
    stays_up_from_one_raise(earlier, code, from, to, tick)
    stays_off(earlier, code, to)
  }
}

// The log so far shows that the alarm was up at this moment, and that it's in no lull.
pub spec fn stood_at(signals: [Signal], code: Text, at: Int, stoppages: [Stoppage]) -> Bool {
  (was_raised_at(signals, code, at) and not lies_in_lull(stoppages, at, at))
    or (signals.last() is some(last)
      and at < last.at
      and was_up(signals, code, at)
      and not lies_in_lull(stoppages, at, at + 1))
}

// What the code's last signal says of the others.
proof fn last_is_latest(signals: [Signal], code: Text, tick: Int, at: Int) {
  require is_in_order(signals)
  claim if last_of(signals, code) is some(last) {
    signals.size > 0
      and last.at <= signals[signals.size - 1].at
      and (since(signals, code, tick) else last.at) <= last.at
      and (not last.is_on or was_raised_at(signals, code, last.at))
      and (last.is_on or at <= last.at or not was_raised_at(signals, code, at))
  } else {
    since(signals, code, tick) is none and not was_raised_at(signals, code, at)
  }

  claim if was_raised_at(signals, code, at) {
    signals.size > 0 and at <= signals[signals.size - 1].at
  }

  claim every raise in traced_raises(signals, tick) {
    if raise.code == code { last_of(signals, code) is some(last) and raise.at <= last.at }
  }

  if signals.size > 0 { last_is_latest(signals[..signals.size - 1], code, tick, at) }
}

// An occurrence that hasn't stood was never up outside a lull, up to its last clearing.
proof fn was_only_up_in_lulls(
  signals: [Signal],
  code: Text,
  tick: Int,
  stoppages: [Stoppage],
  at: Int,
) {
  require is_in_order(signals)
  claim if last_of(signals, code) is some(last) and not has_stood(signals, code, tick, stoppages) {
    since(signals, code, tick) is some(start)
      and if start <= at and (at < last.at or not last.is_on) {
        not stood_at(signals, code, at, stoppages)
      }
  }

  if signals.size > 0 {
    earlier = signals[..signals.size - 1]
    was_only_up_in_lulls(earlier, code, tick, stoppages, at)
    stays_off(earlier, code, at)
  }
}

// Once an alarm has been raised anew since `off_at`, its occurrence hadn't stood before then.
pub proof fn had_not_stood_if_raised_anew(
  signals: [Signal],
  raise: TracedRaise,
  off_at: Int,
  tick: Int,
  stoppages: [Stoppage],
  at: Int,
) {
  require is_in_order(signals)

  spec code = raise.code
  claim if is_raised_anew(signals, code, off_at, tick, stoppages) {
    signals.size > 0
      and off_at <= signals[signals.size - 1].at
      and since(signals, code, tick) is some(start)
      and if start <= at < off_at { not stood_at(signals, code, at, stoppages) }
  }

  claim if is_raised_anew(signals, code, off_at, tick, stoppages)
      and traced_raises(signals, tick).has(raise)
      and off_at <= raise.at {
    raise.since is some(start)
      and if start <= at < off_at { not stood_at(signals, code, at, stoppages) }
  }

  if signals.size > 0 {
    earlier = signals[..signals.size - 1]
    had_not_stood_if_raised_anew(earlier, raise, off_at, tick, stoppages, at)
    was_only_up_in_lulls(signals, code, tick, stoppages, at)
    last_is_latest(earlier, code, tick, at)
  }
}

// After `from`, one lull never begins just where another ends.
pub spec fn are_apart(stoppages: [Stoppage], from: Int) -> Bool {
  every it in stoppages {
    it.normal_until <= from or not lies_in_lull(stoppages, it.normal_until - 1, it.normal_until)
  }
}

pub spec fn never_stood(
  signals: [Signal],
  code: Text,
  from: Int,
  to: Int,
  stoppages: [Stoppage],
) -> Bool {
  every at in from..to { not stood_at(signals, code, at, stoppages) }
}

// The converse of `was_only_up_in_lulls`.
proof fn has_not_stood(
  signals: [Signal],
  code: Text,
  tick: Int,
  stoppages: [Stoppage],
  start: Int,
  until: Int,
) {
  require is_in_order(signals) and are_apart(stoppages, start)
  require never_stood(signals, code, start, until, stoppages)
  claim if since(signals, code, tick) is some(began)
      and began == start
      and last_of(signals, code) is some(last)
      and last.at < until {
    not has_stood(signals, code, tick, stoppages)
  }

  if signals.last() is some(last) {
    earlier = signals[..signals.size - 1]
    has_not_stood(earlier, code, tick, stoppages, start, until)
    last_is_latest(earlier, code, tick, start)
    if last.code == code
        and not last.is_on
        and last_of(earlier, code) is some(raised)
        and raised.is_on
        and start <= raised.at
        and last.at < until {
      prove every at in raised.at..last.at { lies_in_lull(stoppages, at, at + 1) } by {
        stays_off(earlier, code, at)
      }
    }
  }
}

// An occurrence that hadn't stood by this time, and wasn't up just before it, is raised anew. It
// has to begin too soon after that time for another occurrence to come between.
pub proof fn is_raised_anew_unless_it_stood(
  signals: [Signal],
  raise: TracedRaise,
  start: Millis,
  at: Int,
  tick: Int,
  stoppages: [Stoppage],
) {
  require is_in_order(signals) and are_apart(stoppages, start) and start - at < 10_000 + tick
  require never_stood(signals, raise.code, start, at, stoppages)

  spec code = raise.code
  spec was_off = at <= start or not was_up(signals, code, at - 1)
  claim if was_off
      and since(signals, code, tick) == start
      and last_of(signals, code) is some(last)
      and at <= last.at {
    is_raised_anew(signals, code, at, tick, stoppages)
  }

  claim if was_off
      and traced_raises(signals, tick).has(raise)
      and raise.since == start
      and at <= raise.at {
    is_raised_anew(signals, code, at, tick, stoppages)
  }

  if signals.size > 0 {
    earlier = signals[..signals.size - 1]
    is_raised_anew_unless_it_stood(earlier, raise, start, at, tick, stoppages)
    has_not_stood(earlier, code, tick, stoppages, start, at)
    last_is_latest(earlier, code, tick, at)
    stays_off(earlier, code, at - 1)
  }
}
