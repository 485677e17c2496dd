// What's proved of a stoppage's candidates, from a machine's starts, stops, raisings and clearings
// to the codes that are named:
// - A standing alarm is never named (rule 2 of NOTES.md).
// - Every alarm that the clock can't put behind another is named (rule 3).
// - After a failed restart, a fault that stays up is handed on, and one that arose is added.
// - Ignoring a code hides no other fault.
//
// The results speak of normal production itself, and not of `normal_until`. They hold for every
// halt, whatever is ignored, and whatever the previous stoppage hands on, so however many restarts
// have failed. Their terms come first, and their lemmas are in candidates_lemmas.stet.
part of candidates

import ./period { HaltMs }
import ./signals {
  Signal, stays_up, stays_up_from_one_raise, was_off_before_occurrence, was_off_if_raised_anew,
  was_raised_at, was_up,
}
import ./stoppages { is_abnormal, is_normal, stoppages_of, Switch }

// ---- Terms

spec fn are_in_order(switches: [Switch]) -> Bool {
  every i in 1..switches.size { switches[i - 1].at <= switches[i].at }
}

// The history has just the stoppages that these starts and stops make, and this is one of them.
spec fn is_stoppage_of(
  stoppage: Stoppage,
  history: History,
  switches: [Switch],
  halt_ms: HaltMs,
) -> Bool {
  if are_in_order(switches) and stoppages_of(switches, halt_ms) returns all {
    return history.stoppages == all and all.has(stoppage)
  }

  false
}

// These starts and stops make the two stoppages one after the other, with a run between them that's
// no longer than the halt.
spec fn follows_failed_restart(
  stoppage: Stoppage,
  previous: Stoppage,
  switches: [Switch],
  halt_ms: HaltMs,
) -> Bool {
  if are_in_order(switches) and stoppages_of(switches, halt_ms) returns all {
    return previous.end is some(restart)
      and stoppage.start - restart <= halt_ms
      and any i in 1..all.size { all[i - 1] == previous and all[i] == stoppage }
  }

  false
}

// The alarm was really up at this moment of normal production. One that's cleared as soon as it's
// raised counts too, unless that's at a restart.
spec fn stands_at(
  signals: [Signal],
  code: Text,
  switches: [Switch],
  halt_ms: Int,
  at: Int,
) -> Bool {
  is_normal(switches, halt_ms, at)
    and (was_up(signals, code, at)
      or (is_normal(switches, halt_ms, at - 1) and was_raised_at(signals, code, at)))
}

// The start of its occurrence is known, and from then to the stop it was never up in normal
// production.
spec fn is_new_occurrence(
  raise: TracedRaise,
  stoppage: Stoppage,
  switches: [Switch],
  halt_ms: HaltMs,
  history: History,
) -> Bool {
  raise.since is some(since) and every at in since..stoppage.start {
    not stands_at(history.signals(), raise.code, switches, halt_ms, at)
  }
}

// Its occurrence may be new, but its code was standing when normal production ended. That takes an
// occurrence that began 10 seconds and a tick after then, and so a failed restart or a long halt.
spec fn is_back_after_reset(raise: TracedRaise, stoppage: Stoppage, history: History) -> Bool {
  raise.since is some(since)
    and since - stoppage.normal_until >= 10_000 + history.tick()
    and is_standing(raise.code, stoppage, history)
}

// A fault that arose in the previous stoppage counts as raised at the restart, like one that's
// handed on.
spec fn carried_with(
  code: Text,
  stoppage: Stoppage,
  previous: Explained?,
  history: History,
) -> [Text] {
  if is_idle_fault(code, previous?.stoppage, stoppage, history) {
    [code]
  } else {
    handed_on_by(previous)
  }
}

// The raises that a code may be named for.
spec fn raises_behind(
  code: Text,
  stoppage: Stoppage,
  previous: Explained?,
  history: History,
) -> [TracedRaise] {
  raises_near(stoppage, carried_with(code, stoppage, previous, history), history)
}

// Between `at` and this raise, its alarm was off for 10 seconds on end.
spec fn came_after_a_break(raise: TracedRaise, at: Int, history: History) -> Bool {
  raise.since is some(back)
    and at + 10_000 < back <= raise.at
    and every off in back - 10_000..back { not was_up(history.signals(), raise.code, off) }
}

// ---- A standing alarm is never named

// Only an alarm whose occurrence is new is named.
pub proof fn only_new_alarms_are_named(
  switches: [Switch],
  halt_ms: HaltMs,
  history: History,
  ignored: [Text],
  stoppage: Stoppage,
  previous: Explained?,
  code: Text,
) {
  require is_stoppage_of(stoppage, history, switches, halt_ms)
  claim if candidates_for(stoppage, previous, history, ignored) returns named and named.has(code) {
    any raise in raises_behind(code, stoppage, previous, history) {
      raise.code == code and is_new_occurrence(raise, stoppage, switches, halt_ms, history)
    }
  }

  named_alarm_is_a_suspect(history, ignored, stoppage, previous, code)
  carried = carried_with(code, stoppage, previous, history)
  suspects_are_new(switches, halt_ms, history, stoppage, carried)
}

// The harm that the rule is there to prevent, with no word of occurrences: if an alarm was up at a
// moment of normal production, it's only named once it has then been off for 10 seconds. If that
// moment was shortly before the stop, it isn't named, whatever it does afterward.
pub proof fn alarm_up_in_production_is_never_named(
  switches: [Switch],
  halt_ms: HaltMs,
  history: History,
  ignored: [Text],
  stoppage: Stoppage,
  previous: Explained?,
  code: Text,
  at: Int,
) {
  require is_stoppage_of(stoppage, history, switches, halt_ms)
  require at < stoppage.start
  require is_normal(switches, halt_ms, at) and was_up(history.signals(), code, at)
  claim if candidates_for(stoppage, previous, history, ignored) returns named {
    if named.has(code) {
      at < stoppage.start - 8_000
        and any raise in raises_behind(code, stoppage, previous, history) {
          raise.code == code and came_after_a_break(raise, at, history)
        }
    }
  }

  only_new_alarms_are_named(switches, halt_ms, history, ignored, stoppage, previous, code)
  carried = carried_with(code, stoppage, previous, history)
  prove stands_at(history.signals(), code, switches, halt_ms, at)
  if raises_near(stoppage, carried, history).first_where(
    it => it.code == code and is_new_occurrence(it, stoppage, switches, halt_ms, history)
  ) is some(raise) {
    later_occurrence_follows_a_break(raise, stoppage, carried, history, at)
  }
}

// Nor is one that was up when normal production last ended, however long ago that was, and however
// many resets and failed restarts there have been since.
pub proof fn alarm_up_as_production_ended_is_never_named(
  switches: [Switch],
  halt_ms: HaltMs,
  history: History,
  ignored: [Text],
  stoppage: Stoppage,
  previous: Explained?,
  code: Text,
  at: Int,
) {
  require is_stoppage_of(stoppage, history, switches, halt_ms)
  require switches.first() is some(first) and first.at <= at < stoppage.start
  require is_normal(switches, halt_ms, at)
    and is_abnormal(switches, halt_ms, at + 1, stoppage.start)
  require was_up(history.signals(), code, at)
  claim if candidates_for(stoppage, previous, history, ignored) returns named {
    not named.has(code)
  }

  was_off_if_raised_anew(
    history.signals(),
    code,
    stoppage.normal_until,
    history.tick(),
    history.stoppages,
  )
}

// ---- Tied alarms are all named

// Of the new occurrences that are neither back after a reset nor ignored, each is named unless
// another came a whole tick before it. It has to have begun since the first start or stop, as
// nobody knows what the machine did before that.
pub proof fn every_tied_alarm_is_named(
  switches: [Switch],
  halt_ms: HaltMs,
  history: History,
  ignored: [Text],
  stoppage: Stoppage,
  previous: Explained?,
  raise: TracedRaise,
) {
  require is_stoppage_of(stoppage, history, switches, halt_ms)
  require raises_near(stoppage, handed_on_by(previous), history).has(raise)
    and is_new_occurrence(raise, stoppage, switches, halt_ms, history)
    and not is_back_after_reset(raise, stoppage, history)
    and not ignored.has(raise.code)
  require raise.since is some(since) and switches.first() is some(first) and first.at <= since
  require every other in raises_near(stoppage, handed_on_by(previous), history) {
    if is_new_occurrence(other, stoppage, switches, halt_ms, history)
        and not is_back_after_reset(other, stoppage, history)
        and not ignored.has(other.code) {
      raise.at - other.at < history.tick()
    }
  }

  claim if candidates_for(stoppage, previous, history, ignored) returns named {
    named.has(raise.code)
  }

  new_alarm_is_a_suspect(switches, halt_ms, history, stoppage, handed_on_by(previous), raise)
  suspects_are_new(switches, halt_ms, history, stoppage, handed_on_by(previous))
  spec near = suspects_for(stoppage, handed_on_by(previous), history)
  prove near.has(raise)
  prove may_be_first(raise, near, ignored, history.tick())
}

// ---- Failed restarts

// A fault that stays up through a failed restart doesn't lose its time, whatever else is raised.
pub proof fn fault_that_stays_up_is_named_again(
  switches: [Switch],
  halt_ms: HaltMs,
  history: History,
  ignored: [Text],
  stoppage: Stoppage,
  second_last: Explained?,
  previous: Explained,
  code: Text,
) {
  require follows_failed_restart(stoppage, previous.stoppage, switches, halt_ms)
  claim if previous.stoppage.end is some(restart)
      and stays_up(history.signals(), code, restart, stoppage.start)
      and candidates_for(previous.stoppage, second_last, history, ignored) returns first
      and previous.candidates == first
      and candidates_for(stoppage, previous, history, ignored) returns named {
    if first.has(code) { named.has(code) }
  }

  is_handed_on(stoppage, previous.candidates, history, ignored, code)
}

// A fault that arises while the machine stands is shown if it stays up through a failed restart,
// unless it's standing or ignored, or a candidate of that stoppage is named again.
pub proof fn fault_that_arose_in_a_stoppage_is_shown(
  switches: [Switch],
  halt_ms: HaltMs,
  history: History,
  ignored: [Text],
  stoppage: Stoppage,
  previous: Explained,
  code: Text,
) {
  require follows_failed_restart(stoppage, previous.stoppage, switches, halt_ms)

  spec (signals, tick) = (history.signals(), history.tick())
  claim if previous.stoppage.end is some(restart)
      and stays_up(signals, code, restart, stoppage.start)
      and raise_up_at(signals, code, stoppage.start, tick)?.since is some(since)
      and since - previous.stoppage.start > 2_000
      and since - previous.stoppage.start >= tick
      and candidates_for(stoppage, previous, history, ignored) returns named {
    named.has(code)
      or is_standing(code, stoppage, history)
      or ignored.has(code)
      or any it in named { previous.candidates.has(it) }
  }

  stays_up_from_one_raise(signals, code, stoppage.halt_start, stoppage.start, tick)
  if raise_up_at(signals, code, stoppage.start, tick) is some(raise) {
    was_off_before_occurrence(signals, tick, raise, 0)
  }
}

// ---- Ignoring

// Ignoring changes nothing unless it takes a candidate away. It hides no fault that isn't ignored,
// but for one that was only added because no earlier candidate was named again, if now one is. Both
// compare stoppages that were handed the same candidates.
pub proof fn other_candidates_stay(
  history: History,
  ignored: [Text],
  stoppage: Stoppage,
  previous: Explained?,
) {
  claim if candidates_for(stoppage, previous, history, []) returns plain
      and candidates_for(stoppage, previous, history, ignored) returns named {
    every code in plain {
      ignored.has(code)
        or named.has(code)
        or (is_idle_fault(code, previous?.stoppage, stoppage, history)
          and any it in named { handed_on_by(previous).has(it) })
    }
  }

  claim if candidates_for(stoppage, previous, history, []) returns plain
      and candidates_for(stoppage, previous, history, ignored) returns named
      and every code in plain { not ignored.has(code) } {
    every code in named { plain.has(code) }
  }

  other_usual_candidates_stay(history, ignored, stoppage, handed_on_by(previous))
}
