// What a machine's raisings and clearings mean, as README.md and NOTES.md have it. Only claims use
// this: it never runs, and shares no code or constant with alarms.stet or history.stet, which are
// proved to agree with it. A reviewer has to trust these definitions, but not their lemmas.
part signals_lemmas

import ./period { Millis }
import ./stoppages { lies_in_lull, Stoppage }

// An alarm was raised, or else cleared.
pub data Signal { code: Text, at: Millis, is_on: Bool }

// An alarm went from off to on at `at`. Its occurrence began at `since`, or nobody knows when.
pub data TracedRaise { code: Text, at: Millis, since: Millis? }

// The code's last signal, leaving out those that repeat the one before.
pub spec fn last_of(signals: [Signal], code: Text) -> Signal? {
  last = signals.last() else return none
  before = last_of(signals[..signals.size - 1], code)
  if last.code == code and before?.is_on != last.is_on { last } else { before }
}

// The alarm is up, or may have cleared within the last 10 seconds for all that the clock can tell.
pub spec fn goes_on(signals: [Signal], code: Text, at: Int, tick: Int) -> Bool {
  last_of(signals, code) is some(last) and (last.is_on or at - last.at < 10_000 + tick)
}

// When the code's latest occurrence began, unless the first that was heard of it was a clearing.
pub spec fn since(signals: [Signal], code: Text, tick: Int) -> Millis? {
  claim if last_of(signals, code) is none { result is none }

  last = signals.last() else return none
  earlier = signals[..signals.size - 1]
  if last.code == code and last.is_on and not goes_on(earlier, code, last.at, tick) {
    last.at
  } else {
    since(earlier, code, tick)
  }
}

// Raising an alarm that's up changes nothing.
pub spec fn traced_raises(signals: [Signal], tick: Int) -> [TracedRaise] {
  last = signals.last() else return []
  earlier = signals[..signals.size - 1]
  if not last.is_on or last_of(earlier, last.code)?.is_on == true {
    return traced_raises(earlier, tick)
  }

  traced_raises(earlier, tick)
    + [TracedRaise { code: last.code, at: last.at, since: since(signals, last.code, tick) }]
}

// The alarm's last word, up to this time, was that it had been raised.
pub spec fn was_up(signals: [Signal], code: Text, at: Int) -> Bool {
  last = signals.last() else return false
  if last.code == code and last.at <= at {
    last.is_on
  } else {
    was_up(signals[..signals.size - 1], code, at)
  }
}

// The raising that the alarm had been up from, with no clearing, if it was up at this time.
pub spec fn raise_up_at(signals: [Signal], code: Text, at: Int, tick: Int) -> TracedRaise? {
  claim if result is some(raise) {
    raise.code == code and traced_raises(signals, tick).has(raise)
  }

  last = signals.last() else return none
  earlier = signals[..signals.size - 1]
  if last.code != code or at < last.at or (last.is_on and last_of(earlier, code)?.is_on == true) {
    return raise_up_at(earlier, code, at, tick)
  }

  if last.is_on {
    TracedRaise { code, at: last.at, since: since(signals, code, tick) }
  } else {
    none
  }
}

// It was up before `from`, and wasn't cleared at either of these times or between them.
pub spec fn stays_up(signals: [Signal], code: Text, from: Int, to: Int) -> Bool {
  was_up(signals, code, from - 1)
    and every it in signals { it.is_on or it.code != code or not from <= it.at <= to }
}

// The code's latest occurrence began with a clearing, or was up in normal production before one.
pub spec fn has_stood(signals: [Signal], code: Text, tick: Int, stoppages: [Stoppage]) -> Bool {
  last = signals.last() else return false
  earlier = signals[..signals.size - 1]
  had_stood = has_stood(earlier, code, tick, stoppages)
  if last.code != code { return had_stood }
  if last.is_on { return had_stood and goes_on(earlier, code, last.at, tick) }
  before = last_of(earlier, code) else return true
  had_stood or (before.is_on and not lies_in_lull(stoppages, before.at, last.at))
}

// The alarm was off just before this time. The next that was heard of it was a raising, and that
// wasn't the flicker of an occurrence that had stood.
pub spec fn is_raised_anew(
  signals: [Signal],
  code: Text,
  at: Int,
  tick: Int,
  stoppages: [Stoppage],
) -> Bool {
  last = signals.last() else return false
  earlier = signals[..signals.size - 1]
  is_raised_anew(earlier, code, at, tick, stoppages)
    or (last.code == code
      and last.is_on
      and at <= last.at
      and not (last_of(earlier, code) is some(before) and (before.is_on or at <= before.at))
      and not has_stood(signals, code, tick, stoppages))
}

pub spec fn is_in_order(signals: [Signal]) -> Bool {
  every j in 0..signals.size {
    every i in 0..j { signals[i].at <= signals[j].at }
  }
}

pub spec fn was_raised_at(signals: [Signal], code: Text, at: Int) -> Bool {
  last = signals.last() else return false
  (last.is_on and last.code == code and last.at == at)
    or was_raised_at(signals[..signals.size - 1], code, at)
}
