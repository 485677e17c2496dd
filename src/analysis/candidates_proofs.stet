// Rules 2 and 3 of NOTES.md, from a machine's starts, stops, raisings and clearings to the codes
// that are named. They speak of normal production itself, and not of `normal_until`. They hold
// for every halt, whatever is ignored, and whatever the stoppage before hands on, so however many
// restarts have failed.
part of candidates

import ./period { HaltMs }
import ./signals {
  absent_alarm_was_off, Signal, stays_up, stays_up_from_one_raise, was_off_before_occurrence,
  was_up,
}
import ./stoppages { is_abnormal, is_normal, stoppages_of, Switch }

// The alarm was really up at this moment of normal production. One that's cleared as soon as it's
// raised counts too, unless that's at a restart.
spec fn stands_at(
  signals: [Signal],
  code: Text,
  switches: [Switch],
  halt_ms: Int,
  at: Int,
) -> Bool {
  is_normal(switches, halt_ms, at)
    and (was_up(signals, code, at)
      or (is_normal(switches, halt_ms, at - 1)
        and any it in signals { it.is_on and it.code == code and it.at == at }))
}

// The start of its occurrence is known, and from then to the stop it was never up in normal
// production.
spec fn is_new(
  raise: TracedRaise,
  stoppage: Stoppage,
  switches: [Switch],
  halt_ms: HaltMs,
  alarms: Alarms,
) -> Bool {
  raise.since is some(since) and every at in since..stoppage.start {
    not stands_at(alarms.signals, raise.code, switches, halt_ms, at)
  }
}

// The real raising behind one that may only count as raised at a restart.
spec fn origin_of(raise: TracedRaise, stoppage: Stoppage, alarms: Alarms) -> TracedRaise {
  if traced_raises(alarms.signals, alarms.resolution_ms).has(raise) { return raise }
  raise_up_at(alarms.signals, raise.code, stoppage.start, alarms.resolution_ms) else raise
}

proof fn has_an_origin(raise: TracedRaise, stoppage: Stoppage, earlier: [Text], alarms: Alarms) {
  require raises_near(stoppage, earlier, alarms).has(raise)

  spec origin = origin_of(raise, stoppage, alarms)
  claim traced_raises(alarms.signals, alarms.resolution_ms).has(origin)
  claim origin.code == raise.code and origin.since == raise.since and origin.at <= raise.at
  claim is_near(raise, stoppage, alarms.resolution_ms)
}

pub proof fn only_new_alarms_are_named(
  switches: [Switch],
  halt_ms: HaltMs,
  alarms: Alarms,
  ignored: [Text],
  stoppage: Stoppage,
  before: Stoppage?,
  earlier: [Text],
) {
  require every i in 1..switches.size { switches[i - 1].at <= switches[i].at }
  claim if stoppages_of(switches, halt_ms) returns all
      and alarms.stoppages == all
      and all.has(stoppage)
      and candidates_for(stoppage, before, earlier, alarms, ignored) returns named {
    every code in named {
      any raise in raises_near(stoppage, earlier, alarms) {
        raise.code == code and is_new(raise, stoppage, switches, halt_ms, alarms)
      }
    }
  }
}

// It's new, and isn't a standing alarm that's back after a reset. Only an occurrence that began 10
// seconds and a tick after normal production can be that, which takes a failed restart or a long
// halt.
spec fn is_fresh(
  raise: TracedRaise,
  stoppage: Stoppage,
  switches: [Switch],
  halt_ms: HaltMs,
  alarms: Alarms,
) -> Bool {
  is_new(raise, stoppage, switches, halt_ms, alarms)
    and ((raise.since is some(since)
        and since - stoppage.normal_until < 10_000 + alarms.resolution_ms)
      or not is_standing(raise.code, stoppage, alarms))
}

// Of the fresh alarms that aren't ignored, each is named unless another came a whole tick before
// it. It has to be new since the first start or stop, as nobody knows what the machine did before
// that.
pub proof fn every_tied_alarm_is_named(
  switches: [Switch],
  halt_ms: HaltMs,
  alarms: Alarms,
  ignored: [Text],
  stoppage: Stoppage,
  before: Stoppage?,
  earlier: [Text],
  raise: TracedRaise,
) {
  require every i in 1..switches.size { switches[i - 1].at <= switches[i].at }
  require raises_near(stoppage, earlier, alarms).has(raise)
    and is_fresh(raise, stoppage, switches, halt_ms, alarms)
    and not ignored.has(raise.code)
  require raise.since is some(since) and switches.first() is some(first) and first.at <= since
  require every other in raises_near(stoppage, earlier, alarms) {
    if is_fresh(other, stoppage, switches, halt_ms, alarms) and not ignored.has(other.code) {
      raise.at - other.at < alarms.resolution_ms
    }
  }

  claim if stoppages_of(switches, halt_ms) returns all
      and alarms.stoppages == all
      and all.has(stoppage)
      and candidates_for(stoppage, before, earlier, alarms, ignored) returns named {
    named.has(raise.code)
  }

  has_an_origin(raise, stoppage, earlier, alarms)
}

// The harm that rule 2 is there to prevent, with no word of occurrences: if an alarm was up at a
// moment of normal production, it's only named once it has then been off for 10 seconds. If that
// moment was shortly before the stop, it isn't named, whatever it does afterward.
pub proof fn alarm_up_in_production_is_never_named(
  switches: [Switch],
  halt_ms: HaltMs,
  alarms: Alarms,
  ignored: [Text],
  stoppage: Stoppage,
  before: Stoppage?,
  earlier: [Text],
  code: Text,
  at: Int,
) {
  require every i in 1..switches.size { switches[i - 1].at <= switches[i].at }
  require at < stoppage.start
  require is_normal(switches, halt_ms, at) and was_up(alarms.signals, code, at)
  claim if stoppages_of(switches, halt_ms) returns all
      and alarms.stoppages == all
      and all.has(stoppage)
      and candidates_for(stoppage, before, earlier, alarms, ignored) returns named {
    if named.has(code) {
      at < stoppage.start - 8_000 and any raise in raises_near(stoppage, earlier, alarms) {
        raise.code == code and came_after_a_break(raise, at, alarms)
      }
    }
  }

  prove every raise in raises_near(stoppage, earlier, alarms) {
    if raise.code == code and is_new(raise, stoppage, switches, halt_ms, alarms) {
      at < stoppage.start - 8_000 and came_after_a_break(raise, at, alarms)
    }
  } by {
    origin = origin_of(raise, stoppage, alarms)
    was_off_before_occurrence(alarms.signals, alarms.resolution_ms, origin, at)
    prove every off: Int {
      if raise.since is some(back) and back - 10_000 <= off < back {
        not was_up(alarms.signals, raise.code, off)
      }
    } by {
      was_off_before_occurrence(alarms.signals, alarms.resolution_ms, origin, off)
    }
  }
}

// Between `at` and this raise, its alarm was off for 10 seconds on end.
spec fn came_after_a_break(raise: TracedRaise, at: Int, alarms: Alarms) -> Bool {
  raise.since is some(back)
    and at + 10_000 < back <= raise.at
    and every off in back - 10_000..back { not was_up(alarms.signals, raise.code, off) }
}

// Nor is one that was up when normal production last ended, however long ago that was, and however
// many resets and failed restarts there have been since.
pub proof fn alarm_up_as_production_ended_is_never_named(
  switches: [Switch],
  halt_ms: HaltMs,
  alarms: Alarms,
  ignored: [Text],
  stoppage: Stoppage,
  before: Stoppage?,
  earlier: [Text],
  code: Text,
  at: Int,
) {
  require every i in 1..switches.size { switches[i - 1].at <= switches[i].at }
  require switches.first() is some(first) and first.at <= at < stoppage.start
  require is_normal(switches, halt_ms, at)
    and is_abnormal(switches, halt_ms, at + 1, stoppage.start)
  require was_up(alarms.signals, code, at)
  claim if stoppages_of(switches, halt_ms) returns all
      and alarms.stoppages == all
      and all.has(stoppage)
      and candidates_for(stoppage, before, earlier, alarms, ignored) returns named {
    not named.has(code)
  }

  absent_alarm_was_off(
    alarms.signals, code, stoppage.normal_until, alarms.resolution_ms, alarms.stoppages,
  )
}

// A fault that stays up through a failed restart doesn't lose its time, whatever else is raised.
pub proof fn fault_that_stays_up_is_named_again(
  switches: [Switch],
  halt_ms: HaltMs,
  alarms: Alarms,
  ignored: [Text],
  position: Size,
  earlier: [Text],
  code: Text,
) {
  require every i in 1..switches.size { switches[i - 1].at <= switches[i].at }
  claim if stoppages_of(switches, halt_ms) returns all
      and all.get(position) is some(before)
      and all.get(position + 1) is some(stoppage)
      and before.end is some(restart)
      and stoppage.start - restart <= halt_ms
      and stays_up(alarms.signals, code, restart, stoppage.start)
      and candidates_for(before, all.get(position - 1), earlier, alarms, ignored) returns first
      and candidates_for(stoppage, before, first, alarms, ignored) returns named {
    if first.has(code) { named.has(code) }
  }

  if stoppages_of(switches, halt_ms) returns all
      and all.get(position) is some(before)
      and all.get(position + 1) is some(stoppage)
      and candidates_for(before, all.get(position - 1), earlier, alarms, ignored) returns first {
    is_handed_on(stoppage, first, alarms, ignored, code)
  }
}

proof fn is_handed_on(
  stoppage: Stoppage,
  earlier: [Text],
  alarms: Alarms,
  ignored: [Text],
  code: Text,
) {
  spec signals = alarms.signals
  spec tick = alarms.resolution_ms
  claim if earlier.has(code)
      and not ignored.has(code)
      and not is_standing(code, stoppage, alarms)
      and stays_up(signals, code, stoppage.halt_start, stoppage.start)
      and usual_candidates(stoppage, earlier, alarms, ignored) returns named {
    named.has(code)
  }

  stays_up_from_one_raise(signals, code, stoppage.halt_start, stoppage.start, tick)
  prove every it in suspects_for(stoppage, earlier, alarms) { stoppage.halt_start <= it.at } by {
    has_an_origin(it, stoppage, earlier, alarms)
  }

  prove if earlier.has(code) and carried_over(code, stoppage, alarms) is some(raise) {
    raises_near(stoppage, earlier, alarms).has(raise)
  }
}

// Ignoring never hides a fault that isn't ignored, and changes nothing unless it takes a candidate
// away. Both compare stoppages that were handed the same candidates.
pub proof fn other_candidates_stay(
  alarms: Alarms,
  ignored: [Text],
  stoppage: Stoppage,
  earlier: [Text],
) {
  claim if usual_candidates(stoppage, earlier, alarms, []) returns usual
      and usual_candidates(stoppage, earlier, alarms, ignored) returns named {
    every code in usual { ignored.has(code) or named.has(code) }
  }

  claim if usual_candidates(stoppage, earlier, alarms, []) returns usual
      and usual_candidates(stoppage, earlier, alarms, ignored) returns named
      and every code in usual { not ignored.has(code) } {
    every code in named { usual.has(code) }
  }
}
