// Rules 2 and 3 of NOTES.md, from a machine's starts, stops, raisings and clearings to the codes
// that are named. They speak of normal production itself, and not of `normal_until`. They hold
// for every halt, whatever is ignored, and whatever the stoppage before hands on, so however many
// restarts have failed.
part of candidates

import ./period { HaltMs }
import ./signals {
  had_not_stood_if_raised_anew, was_off_if_raised_anew, are_apart, Signal, stays_up,
  stays_up_from_one_raise, stood_at, is_raised_anew_unless_it_stood, was_off_before_occurrence,
  was_raised_at, was_up,
}
import ./stoppages {
  is_abnormal, is_normal, lies_in_lull, lulls_are_the_abnormal_time, stoppages_of, Switch,
}

// The alarm was really up at this moment of normal production. One that's cleared as soon as it's
// raised counts too, unless that's at a restart.
spec fn stands_at(
  signals: [Signal],
  code: Text,
  switches: [Switch],
  halt_ms: Int,
  at: Int,
) -> Bool {
  is_normal(switches, halt_ms, at)
    and (was_up(signals, code, at)
      or (is_normal(switches, halt_ms, at - 1) and was_raised_at(signals, code, at)))
}

// The start of its occurrence is known, and from then to the stop it was never up in normal
// production.
spec fn is_new(
  raise: TracedRaise,
  stoppage: Stoppage,
  switches: [Switch],
  halt_ms: HaltMs,
  history: History,
) -> Bool {
  raise.since is some(since) and every at in since..stoppage.start {
    not stands_at(history.signals(), raise.code, switches, halt_ms, at)
  }
}

// The real raising behind one that may only count as raised at a restart.
spec fn origin_of(raise: TracedRaise, stoppage: Stoppage, history: History) -> TracedRaise {
  if traced_raises(history.signals(), history.tick()).has(raise) { return raise }
  raise_up_at(history.signals(), raise.code, stoppage.start, history.tick()) else raise
}

proof fn has_an_origin(
  raise: TracedRaise,
  stoppage: Stoppage,
  handed_on: [Text],
  history: History,
) {
  require raises_near(stoppage, handed_on, history).has(raise)

  spec origin = origin_of(raise, stoppage, history)
  claim traced_raises(history.signals(), history.tick()).has(origin)
  claim origin.code == raise.code and origin.since == raise.since and origin.at <= raise.at
  claim is_near(raise, stoppage, history.tick())
}

proof fn suspect_is_new(
  switches: [Switch],
  halt_ms: HaltMs,
  history: History,
  stoppage: Stoppage,
  handed_on: [Text],
  raise: TracedRaise,
) {
  require every i in 1..switches.size { switches[i - 1].at <= switches[i].at }
  require raises_near(stoppage, handed_on, history).has(raise)
  claim if stoppages_of(switches, halt_ms) returns all
      and history.stoppages == all
      and all.has(stoppage)
      and not is_standing(raise.code, stoppage, history) {
    is_new(raise, stoppage, switches, halt_ms, history)
  }

  if stoppages_of(switches, halt_ms) returns all
      and history.stoppages == all
      and all.has(stoppage)
      and not is_standing(raise.code, stoppage, history) {
    spec (signals, tick, until) = (history.signals(), history.tick(), stoppage.normal_until)
    has_an_origin(raise, stoppage, handed_on, history)
    origin = origin_of(raise, stoppage, history)
    was_off_if_raised_anew(signals, raise.code, until, tick, history.stoppages)
    stays_up_from_one_raise(signals, raise.code, until, stoppage.start, tick)
    had_not_stood_if_raised_anew(signals, origin, until, tick, history.stoppages, until)
    prove every at in (raise.since else until)..until {
      not stands_at(signals, raise.code, switches, halt_ms, at)
    } by {
      had_not_stood_if_raised_anew(signals, origin, until, tick, history.stoppages, at)
      lulls_are_the_abnormal_time(switches, halt_ms, at)
    }
  }
}

proof fn suspects_are_new(
  switches: [Switch],
  halt_ms: HaltMs,
  history: History,
  stoppage: Stoppage,
  handed_on: [Text],
) {
  require every i in 1..switches.size { switches[i - 1].at <= switches[i].at }
  claim if stoppages_of(switches, halt_ms) returns all
      and history.stoppages == all
      and all.has(stoppage) {
    every raise in raises_near(stoppage, handed_on, history) {
      is_standing(raise.code, stoppage, history)
        or is_new(raise, stoppage, switches, halt_ms, history)
    }
  }

  if stoppages_of(switches, halt_ms) returns all
      and history.stoppages == all
      and all.has(stoppage) {
    prove every raise in raises_near(stoppage, handed_on, history) {
      is_standing(raise.code, stoppage, history)
        or is_new(raise, stoppage, switches, halt_ms, history)
    } by {
      suspect_is_new(switches, halt_ms, history, stoppage, handed_on, raise)
    }
  }
}

// The raises that a code may be named for. A fault that arose in the stoppage before counts as
// raised at the restart, like one that's handed on.
spec fn raises_behind(
  code: Text,
  stoppage: Stoppage,
  previous: Explained?,
  history: History,
) -> [TracedRaise] {
  raises_near(
    stoppage,
    if is_idle_fault(code, previous?.stoppage, stoppage, history) {
      [code]
    } else {
      handed_on_by(previous)
    },
    history,
  )
}

proof fn named_alarm_is_a_suspect(
  history: History,
  ignored: [Text],
  stoppage: Stoppage,
  previous: Explained?,
  code: Text,
) {
  claim if candidates_for(stoppage, previous, history, ignored) returns named and named.has(code) {
    not is_standing(code, stoppage, history)
      and any raise in raises_behind(code, stoppage, previous, history) { raise.code == code }
  }

  prove if carried_over(code, stoppage, history) is some(raise) {
    raises_near(stoppage, [code], history).has(raise)
  }
}

pub proof fn only_new_alarms_are_named(
  switches: [Switch],
  halt_ms: HaltMs,
  history: History,
  ignored: [Text],
  stoppage: Stoppage,
  previous: Explained?,
  code: Text,
) {
  require every i in 1..switches.size { switches[i - 1].at <= switches[i].at }
  claim if stoppages_of(switches, halt_ms) returns all
      and history.stoppages == all
      and all.has(stoppage)
      and candidates_for(stoppage, previous, history, ignored) returns named
      and named.has(code) {
    any raise in raises_behind(code, stoppage, previous, history) {
      raise.code == code and is_new(raise, stoppage, switches, halt_ms, history)
    }
  }

  named_alarm_is_a_suspect(history, ignored, stoppage, previous, code)
  carried = if is_idle_fault(code, previous?.stoppage, stoppage, history) {
    [code]
  } else {
    handed_on_by(previous)
  }

  suspects_are_new(switches, halt_ms, history, stoppage, carried)
}

// It's new, and isn't a standing alarm that's back after a reset. Only an occurrence that began 10
// seconds and a tick after normal production can be that, which takes a failed restart or a long
// halt.
spec fn is_fresh(
  raise: TracedRaise,
  stoppage: Stoppage,
  switches: [Switch],
  halt_ms: HaltMs,
  history: History,
) -> Bool {
  is_new(raise, stoppage, switches, halt_ms, history)
    and ((raise.since is some(since) and since - stoppage.normal_until < 10_000 + history.tick())
      or not is_standing(raise.code, stoppage, history))
}

// An alarm that never stood in normal production isn't called standing.
proof fn fresh_alarm_is_a_suspect(
  switches: [Switch],
  halt_ms: HaltMs,
  history: History,
  stoppage: Stoppage,
  handed_on: [Text],
  raise: TracedRaise,
) {
  require every i in 1..switches.size { switches[i - 1].at <= switches[i].at }
  require raises_near(stoppage, handed_on, history).has(raise)
    and is_fresh(raise, stoppage, switches, halt_ms, history)
  require raise.since is some(since) and switches.first() is some(first) and first.at <= since
  claim if stoppages_of(switches, halt_ms) returns all
      and history.stoppages == all
      and all.has(stoppage) {
    not is_standing(raise.code, stoppage, history)
  }

  if stoppages_of(switches, halt_ms) returns all
      and history.stoppages == all
      and all.has(stoppage)
      and raise.since is some(since)
      and since - stoppage.normal_until < 10_000 + history.tick() {
    spec (signals, tick, until) = (history.signals(), history.tick(), stoppage.normal_until)
    has_an_origin(raise, stoppage, handed_on, history)
    origin = origin_of(raise, stoppage, history)
    prove until <= stoppage.halt_start
    prove every it in history.stoppages {
      it.normal_until <= since
        or not lies_in_lull(history.stoppages, it.normal_until - 1, it.normal_until)
    } by {
      if since < it.normal_until {
        lulls_are_the_abnormal_time(switches, halt_ms, it.normal_until - 1)
      }
    }

    prove every at in since..until { not stood_at(signals, raise.code, at, history.stoppages) } by {
      lulls_are_the_abnormal_time(switches, halt_ms, at)
    }

    was_off_before_occurrence(signals, tick, origin, until)
    stays_up_from_one_raise(signals, raise.code, until, stoppage.start, tick)
    is_raised_anew_unless_it_stood(signals, origin, since, until, tick, history.stoppages)
  }
}

// Of the fresh alarms that aren't ignored, each is named unless another came a whole tick before
// it. It has to be new since the first start or stop, as nobody knows what the machine did before
// that.
pub proof fn every_tied_alarm_is_named(
  switches: [Switch],
  halt_ms: HaltMs,
  history: History,
  ignored: [Text],
  stoppage: Stoppage,
  previous: Explained?,
  raise: TracedRaise,
) {
  require every i in 1..switches.size { switches[i - 1].at <= switches[i].at }
  require raises_near(stoppage, handed_on_by(previous), history).has(raise)
    and is_fresh(raise, stoppage, switches, halt_ms, history)
    and not ignored.has(raise.code)
  require raise.since is some(since) and switches.first() is some(first) and first.at <= since
  require every other in raises_near(stoppage, handed_on_by(previous), history) {
    if is_fresh(other, stoppage, switches, halt_ms, history) and not ignored.has(other.code) {
      raise.at - other.at < history.tick()
    }
  }

  claim if stoppages_of(switches, halt_ms) returns all
      and history.stoppages == all
      and all.has(stoppage)
      and candidates_for(stoppage, previous, history, ignored) returns named {
    named.has(raise.code)
  }

  fresh_alarm_is_a_suspect(switches, halt_ms, history, stoppage, handed_on_by(previous), raise)
  suspects_are_new(switches, halt_ms, history, stoppage, handed_on_by(previous))
  if stoppages_of(switches, halt_ms) returns all
      and history.stoppages == all
      and all.has(stoppage) {
    spec near = suspects_for(stoppage, handed_on_by(previous), history)
    prove near.has(raise)
    prove may_be_first(raise, near, ignored, history.tick())
  }
}

// The harm that rule 2 is there to prevent, with no word of occurrences: if an alarm was up at a
// moment of normal production, it's only named once it has then been off for 10 seconds. If that
// moment was shortly before the stop, it isn't named, whatever it does afterward.
pub proof fn alarm_up_in_production_is_never_named(
  switches: [Switch],
  halt_ms: HaltMs,
  history: History,
  ignored: [Text],
  stoppage: Stoppage,
  previous: Explained?,
  code: Text,
  at: Int,
) {
  require every i in 1..switches.size { switches[i - 1].at <= switches[i].at }
  require at < stoppage.start
  require is_normal(switches, halt_ms, at) and was_up(history.signals(), code, at)
  claim if stoppages_of(switches, halt_ms) returns all
      and history.stoppages == all
      and all.has(stoppage)
      and candidates_for(stoppage, previous, history, ignored) returns named {
    if named.has(code) {
      at < stoppage.start - 8_000
        and any raise in raises_behind(code, stoppage, previous, history) {
          raise.code == code and came_after_a_break(raise, at, history)
        }
    }
  }

  only_new_alarms_are_named(switches, halt_ms, history, ignored, stoppage, previous, code)
  carried = if is_idle_fault(code, previous?.stoppage, stoppage, history) {
    [code]
  } else {
    handed_on_by(previous)
  }

  prove stands_at(history.signals(), code, switches, halt_ms, at)
  if raises_near(stoppage, carried, history)
        .first_where(it => it.code == code and is_new(it, stoppage, switches, halt_ms, history))
      is some(raise) {
    later_occurrence_follows_a_break(raise, stoppage, carried, history, at)
  }
}

proof fn later_occurrence_follows_a_break(
  raise: TracedRaise,
  stoppage: Stoppage,
  handed_on: [Text],
  history: History,
  at: Int,
) {
  require raises_near(stoppage, handed_on, history).has(raise)
  claim if was_up(history.signals(), raise.code, at) and raise.since is some(since) and at < since {
    at < stoppage.start - 8_000 and came_after_a_break(raise, at, history)
  }

  origin = origin_of(raise, stoppage, history)
  was_off_before_occurrence(history.signals(), history.tick(), origin, at)
  prove every off: Int {
    if raise.since is some(back) and back - 10_000 <= off < back {
      not was_up(history.signals(), raise.code, off)
    }
  } by {
    was_off_before_occurrence(history.signals(), history.tick(), origin, off)
  }
}

// Between `at` and this raise, its alarm was off for 10 seconds on end.
spec fn came_after_a_break(raise: TracedRaise, at: Int, history: History) -> Bool {
  raise.since is some(back)
    and at + 10_000 < back <= raise.at
    and every off in back - 10_000..back { not was_up(history.signals(), raise.code, off) }
}

// Nor is one that was up when normal production last ended, however long ago that was, and however
// many resets and failed restarts there have been since.
pub proof fn alarm_up_as_production_ended_is_never_named(
  switches: [Switch],
  halt_ms: HaltMs,
  history: History,
  ignored: [Text],
  stoppage: Stoppage,
  previous: Explained?,
  code: Text,
  at: Int,
) {
  require every i in 1..switches.size { switches[i - 1].at <= switches[i].at }
  require switches.first() is some(first) and first.at <= at < stoppage.start
  require is_normal(switches, halt_ms, at)
    and is_abnormal(switches, halt_ms, at + 1, stoppage.start)
  require was_up(history.signals(), code, at)
  claim if stoppages_of(switches, halt_ms) returns all
      and history.stoppages == all
      and all.has(stoppage)
      and candidates_for(stoppage, previous, history, ignored) returns named {
    not named.has(code)
  }

  was_off_if_raised_anew(
    history.signals(),
    code,
    stoppage.normal_until,
    history.tick(),
    history.stoppages,
  )
}

// A fault that stays up through a failed restart doesn't lose its time, whatever else is raised.
pub proof fn fault_that_stays_up_is_named_again(
  switches: [Switch],
  halt_ms: HaltMs,
  history: History,
  ignored: [Text],
  position: Size,
  second_last: Explained?,
  previous: Explained,
  code: Text,
) {
  require every i in 1..switches.size { switches[i - 1].at <= switches[i].at }
  claim if stoppages_of(switches, halt_ms) returns all
      and all.get(position) == previous.stoppage
      and all.get(position + 1) is some(stoppage)
      and previous.stoppage.end is some(restart)
      and stoppage.start - restart <= halt_ms
      and stays_up(history.signals(), code, restart, stoppage.start)
      and candidates_for(previous.stoppage, second_last, history, ignored) returns first
      and previous.candidates == first
      and candidates_for(stoppage, previous, history, ignored) returns named {
    if first.has(code) { named.has(code) }
  }

  if stoppages_of(switches, halt_ms) returns all and all.get(position + 1) is some(stoppage) {
    is_handed_on(stoppage, previous.candidates, history, ignored, code)
  }
}

proof fn is_handed_on(
  stoppage: Stoppage,
  handed_on: [Text],
  history: History,
  ignored: [Text],
  code: Text,
) {
  spec signals = history.signals()
  spec tick = history.tick()
  claim if handed_on.has(code)
      and not ignored.has(code)
      and not is_standing(code, stoppage, history)
      and stays_up(signals, code, stoppage.halt_start, stoppage.start)
      and usual_candidates(stoppage, handed_on, history, ignored) returns named {
    named.has(code)
  }

  stays_up_from_one_raise(signals, code, stoppage.halt_start, stoppage.start, tick)
  prove every it in suspects_for(stoppage, handed_on, history) { stoppage.halt_start <= it.at }
}

// A fault that arises while the machine stands is shown if it stays up through a failed restart,
// unless it's standing or ignored, or a candidate of that stoppage is named again.
pub proof fn fault_that_arose_in_a_stoppage_is_shown(
  switches: [Switch],
  halt_ms: HaltMs,
  history: History,
  ignored: [Text],
  position: Size,
  previous: Explained,
  code: Text,
) {
  require every i in 1..switches.size { switches[i - 1].at <= switches[i].at }

  spec (signals, tick) = (history.signals(), history.tick())
  claim if stoppages_of(switches, halt_ms) returns all
      and all.get(position) == previous.stoppage
      and all.get(position + 1) is some(stoppage)
      and previous.stoppage.end is some(restart)
      and stoppage.start - restart <= halt_ms
      and stays_up(signals, code, restart, stoppage.start)
      and raise_up_at(signals, code, stoppage.start, tick)?.since is some(since)
      and since - previous.stoppage.start > 2_000
      and since - previous.stoppage.start >= tick
      and candidates_for(stoppage, previous, history, ignored) returns named {
    named.has(code)
      or is_standing(code, stoppage, history)
      or ignored.has(code)
      or any it in named { previous.candidates.has(it) }
  }

  if stoppages_of(switches, halt_ms) returns all and all.get(position + 1) is some(stoppage) {
    stays_up_from_one_raise(signals, code, stoppage.halt_start, stoppage.start, tick)
    if raise_up_at(signals, code, stoppage.start, tick) is some(raise) {
      was_off_before_occurrence(signals, tick, raise, 0)
    }
  }
}

// Ignoring changes nothing unless it takes a candidate away. It hides no fault that isn't ignored,
// but for one that was only added because no earlier candidate was named again, if now one is. Both
// compare stoppages that were handed the same candidates.
pub proof fn other_candidates_stay(
  history: History,
  ignored: [Text],
  stoppage: Stoppage,
  previous: Explained?,
) {
  claim if candidates_for(stoppage, previous, history, []) returns plain
      and candidates_for(stoppage, previous, history, ignored) returns named {
    every code in plain {
      ignored.has(code)
        or named.has(code)
        or (is_idle_fault(code, previous?.stoppage, stoppage, history)
          and any it in named { handed_on_by(previous).has(it) })
    }
  }

  claim if candidates_for(stoppage, previous, history, []) returns plain
      and candidates_for(stoppage, previous, history, ignored) returns named
      and every code in plain { not ignored.has(code) } {
    every code in named { plain.has(code) }
  }

  other_usual_candidates_stay(history, ignored, stoppage, handed_on_by(previous))
}

proof fn other_usual_candidates_stay(
  history: History,
  ignored: [Text],
  stoppage: Stoppage,
  handed_on: [Text],
) {
  claim if usual_candidates(stoppage, handed_on, history, []) returns plain
      and usual_candidates(stoppage, handed_on, history, ignored) returns named {
    every code in plain { ignored.has(code) or named.has(code) }
  }

  claim if usual_candidates(stoppage, handed_on, history, []) returns plain
      and usual_candidates(stoppage, handed_on, history, ignored) returns named
      and every code in plain { not ignored.has(code) } {
    every code in named { plain.has(code) }
  }
}
