// The lemmas behind candidates_proofs.stet, in the order of the results that use them.
part of candidates

import ./signals { had_not_stood_if_raised_anew, is_raised_anew_unless_it_stood, stood_at }
import ./stoppages { lies_in_lull, lulls_are_the_abnormal_time }

// The real raising behind one that may only count as raised at a restart.
spec fn origin_of(raise: TracedRaise, stoppage: Stoppage, history: History) -> TracedRaise {
  if traced_raises(history.signals(), history.tick()).has(raise) { return raise }
  raise_up_at(history.signals(), raise.code, stoppage.start, history.tick()) else raise
}

proof fn has_an_origin(
  raise: TracedRaise,
  stoppage: Stoppage,
  handed_on: [Text],
  history: History,
) {
  require raises_near(stoppage, handed_on, history).has(raise)

  spec origin = origin_of(raise, stoppage, history)
  claim traced_raises(history.signals(), history.tick()).has(origin)
  claim origin.code == raise.code and origin.since == raise.since and origin.at <= raise.at
  claim is_near(raise, stoppage, history.tick())
}

proof fn suspect_is_new(
  switches: [Switch],
  halt_ms: HaltMs,
  history: History,
  stoppage: Stoppage,
  handed_on: [Text],
  raise: TracedRaise,
) {
  require is_stoppage_of(stoppage, history, switches, halt_ms)
  require raises_near(stoppage, handed_on, history).has(raise)
  claim if not is_standing(raise.code, stoppage, history) {
    is_new_occurrence(raise, stoppage, switches, halt_ms, history)
  }

  if not is_standing(raise.code, stoppage, history) {
    spec (signals, tick, until) = (history.signals(), history.tick(), stoppage.normal_until)
    has_an_origin(raise, stoppage, handed_on, history)
    origin = origin_of(raise, stoppage, history)
    was_off_if_raised_anew(signals, raise.code, until, tick, history.stoppages)
    stays_up_from_one_raise(signals, raise.code, until, stoppage.start, tick)
    had_not_stood_if_raised_anew(signals, origin, until, tick, history.stoppages, until)
    prove every at in (raise.since else until)..until {
      not stands_at(signals, raise.code, switches, halt_ms, at)
    } by {
      had_not_stood_if_raised_anew(signals, origin, until, tick, history.stoppages, at)
      lulls_are_the_abnormal_time(switches, halt_ms, at)
    }
  }
}

proof fn suspects_are_new(
  switches: [Switch],
  halt_ms: HaltMs,
  history: History,
  stoppage: Stoppage,
  handed_on: [Text],
) {
  require is_stoppage_of(stoppage, history, switches, halt_ms)
  claim every raise in raises_near(stoppage, handed_on, history) {
    is_standing(raise.code, stoppage, history)
      or is_new_occurrence(raise, stoppage, switches, halt_ms, history)
  }

  prove every raise in raises_near(stoppage, handed_on, history) {
    is_standing(raise.code, stoppage, history)
      or is_new_occurrence(raise, stoppage, switches, halt_ms, history)
  } by {
    suspect_is_new(switches, halt_ms, history, stoppage, handed_on, raise)
  }
}

proof fn named_alarm_is_a_suspect(
  history: History,
  ignored: [Text],
  stoppage: Stoppage,
  previous: Explained?,
  code: Text,
) {
  claim if candidates_for(stoppage, previous, history, ignored) returns named and named.has(code) {
    not is_standing(code, stoppage, history)
      and any raise in raises_behind(code, stoppage, previous, history) { raise.code == code }
  }

  prove if carried_over(code, stoppage, history) is some(raise) {
    raises_near(stoppage, [code], history).has(raise)
  }
}

proof fn later_occurrence_follows_a_break(
  raise: TracedRaise,
  stoppage: Stoppage,
  handed_on: [Text],
  history: History,
  at: Int,
) {
  require raises_near(stoppage, handed_on, history).has(raise)
  claim if was_up(history.signals(), raise.code, at) and raise.since is some(since) and at < since {
    at < stoppage.start - 8_000 and came_after_a_break(raise, at, history)
  }

  origin = origin_of(raise, stoppage, history)
  was_off_before_occurrence(history.signals(), history.tick(), origin, at)
  prove every off: Int {
    if raise.since is some(back) and back - 10_000 <= off < back {
      not was_up(history.signals(), raise.code, off)
    }
  } by {
    was_off_before_occurrence(history.signals(), history.tick(), origin, off)
  }
}

// An alarm that never stood in normal production isn't called standing.
proof fn new_alarm_is_a_suspect(
  switches: [Switch],
  halt_ms: HaltMs,
  history: History,
  stoppage: Stoppage,
  handed_on: [Text],
  raise: TracedRaise,
) {
  require is_stoppage_of(stoppage, history, switches, halt_ms)
  require raises_near(stoppage, handed_on, history).has(raise)
    and is_new_occurrence(raise, stoppage, switches, halt_ms, history)
    and not is_back_after_reset(raise, stoppage, history)
  require raise.since is some(since) and switches.first() is some(first) and first.at <= since
  claim not is_standing(raise.code, stoppage, history)

  if raise.since is some(since) and since - stoppage.normal_until < 10_000 + history.tick() {
    spec (signals, tick, until) = (history.signals(), history.tick(), stoppage.normal_until)
    origin = origin_of(raise, stoppage, history)
    prove until <= stoppage.halt_start
    prove every it in history.stoppages {
      it.normal_until <= since
        or not lies_in_lull(history.stoppages, it.normal_until - 1, it.normal_until)
    } by {
      if since < it.normal_until {
        lulls_are_the_abnormal_time(switches, halt_ms, it.normal_until - 1)
      }
    }

    prove every at in since..until { not stood_at(signals, raise.code, at, history.stoppages) } by {
      lulls_are_the_abnormal_time(switches, halt_ms, at)
    }

    was_off_before_occurrence(signals, tick, origin, until)
    stays_up_from_one_raise(signals, raise.code, until, stoppage.start, tick)
    is_raised_anew_unless_it_stood(signals, origin, since, until, tick, history.stoppages)
  }
}

proof fn is_handed_on(
  stoppage: Stoppage,
  handed_on: [Text],
  history: History,
  ignored: [Text],
  code: Text,
) {
  spec signals = history.signals()
  spec tick = history.tick()
  claim if handed_on.has(code)
      and not ignored.has(code)
      and not is_standing(code, stoppage, history)
      and stays_up(signals, code, stoppage.halt_start, stoppage.start)
      and usual_candidates(stoppage, handed_on, history, ignored) returns named {
    named.has(code)
  }

  stays_up_from_one_raise(signals, code, stoppage.halt_start, stoppage.start, tick)
  prove every it in suspects_for(stoppage, handed_on, history) { stoppage.halt_start <= it.at }
}

proof fn other_usual_candidates_stay(
  history: History,
  ignored: [Text],
  stoppage: Stoppage,
  handed_on: [Text],
) {
  claim if usual_candidates(stoppage, handed_on, history, []) returns plain
      and usual_candidates(stoppage, handed_on, history, ignored) returns named {
    every code in plain { ignored.has(code) or named.has(code) }
  }

  claim if usual_candidates(stoppage, handed_on, history, []) returns plain
      and usual_candidates(stoppage, handed_on, history, ignored) returns named
      and every code in plain { not ignored.has(code) } {
    every code in named { plain.has(code) }
  }
}
