// What a machine's raisings and clearings mean, as NOTES.md has it. Only claims use this: it never
// runs, and shares no code or constant with episodes.stet, which is proved to agree with it.
import ./period { Millis }

// An alarm was raised, or else cleared.
pub data Signal { code: Text, at: Millis, is_on: Bool }

// An alarm went from off to on at `at`. Its occurrence began at `since`, or nobody knows when.
pub data TracedRaise { code: Text, at: Millis, since: Millis? }

pub spec fn last_of(signals: [Signal], code: Text) -> Signal? {
  last = signals.last() else return none
  if last.code == code { last } else { last_of(signals[..signals.size - 1], code) }
}

// The alarm is up, or may have cleared within the last 10 seconds for all that the clock can tell.
pub spec fn goes_on(signals: [Signal], code: Text, at: Int, tick: Int) -> Bool {
  last_of(signals, code) is some(last) and (last.is_on or at - last.at < 10_000 + tick)
}

// When the code's latest occurrence began, unless the first that was heard of it was a clearing.
pub spec fn since(signals: [Signal], code: Text, tick: Int) -> Millis? {
  last = signals.last() else return none
  earlier = signals[..signals.size - 1]
  if last.code != code or goes_on(earlier, code, last.at, tick) {
    return since(earlier, code, tick)
  }

  if last.is_on { last.at } else { none }
}

// Raising an alarm that's up changes nothing.
pub spec fn traced_raises(signals: [Signal], tick: Int) -> [TracedRaise] {
  last = signals.last() else return []
  earlier = signals[..signals.size - 1]
  if not last.is_on or last_of(earlier, last.code)?.is_on == true {
    return traced_raises(earlier, tick)
  }

  traced_raises(earlier, tick)
    + [TracedRaise { code: last.code, at: last.at, since: since(signals, last.code, tick) }]
}
