// Finds the alarms that could have started a stoppage.
part candidates_proofs, candidates_lemmas

import ./history { History }
import ./period { Millis, ResolutionMs }
import ./signals { is_raised_anew, raise_up_at, traced_raises, TracedRaise }
import ./stoppages { Stoppage }

// A controller may log the stop first, and its reason a moment later.
const reason_ms = 2_000

// A stoppage and its candidates, which it hands on to the next.
pub data Explained { stoppage: Stoppage, candidates: List<Text> }

fn handed_on_by(previous: Explained?) -> [Text] {
  if previous is some(it) { it.candidates } else { [] }
}

// It came in the halt, or up to 2 seconds after the stop, or within a tick of the stop, but not
// once the machine had restarted.
spec fn is_near(raise: TracedRaise, stoppage: Stoppage, tick: Int) -> Bool {
  stoppage.halt_start <= raise.at
    and (raise.at <= stoppage.start
      or (stoppage.covers(raise.at)
        and (raise.at - stoppage.start <= 2_000 or raise.at - stoppage.start < tick)))
}

// A candidate of the stoppage before counts as raised when the halt began, if it's up from before
// that timestamp until after the stop's. After a failed restart, that's at the restart. After a
// longer run it was up in normal production, so it's ruled out like any other standing alarm.
spec fn carried_over(code: Text, stoppage: Stoppage, history: History) -> TracedRaise? {
  raise = try raise_up_at(history.signals(), code, stoppage.start, history.tick())
  if raise.at < stoppage.halt_start {
    TracedRaise { ..raise, at: stoppage.halt_start }
  } else {
    none
  }
}

spec fn raises_near(stoppage: Stoppage, handed_on: [Text], history: History) -> [TracedRaise] {
  handed_on.filter_map(code => carried_over(code, stoppage, history))
    + traced_raises(history.signals(), history.tick())
      .filter(it => is_near(it, stoppage, history.tick()))
}

// Between a stop and a restart that fails, a standing alarm can be reset for longer than any
// flicker. It's still the alarm that production ran with, so all that counts is whether it has been
// raised anew since normal production ended.
spec fn is_standing(code: Text, stoppage: Stoppage, history: History) -> Bool {
  not is_raised_anew(
    history.signals(),
    code,
    stoppage.normal_until,
    history.tick(),
    history.stoppages,
  )
}

spec fn suspects_for(stoppage: Stoppage, handed_on: [Text], history: History) -> [TracedRaise] {
  raises_near(stoppage, handed_on, history)
    .filter(it => not is_standing(it.code, stoppage, history))
}

// The restart after `idle` failed. This raise's occurrence began in `idle`, too late to be its
// candidate, and it's up from before the restart's timestamp until after the stop's.
spec fn arose_in(raise: TracedRaise, idle: Stoppage, stoppage: Stoppage, history: History) -> Bool {
  idle.end == stoppage.halt_start
    and raise.since is some(since)
    and since - idle.start > 2_000
    and since - idle.start >= history.tick()
    and since <= raise.at < stoppage.halt_start
    and raise_up_at(history.signals(), raise.code, stoppage.start, history.tick()) == raise
}

spec fn is_idle_fault(
  code: Text,
  previous: Stoppage?,
  stoppage: Stoppage,
  history: History,
) -> Bool {
  previous is some(idle)
    and raise_up_at(history.signals(), code, stoppage.start, history.tick()) is some(raise)
    and arose_in(raise, idle, stoppage, history)
    and not is_standing(code, stoppage, history)
}

// The codes that may have started the stoppage, sorted, or none if nothing explains it.
pub fn candidates_for(
  stoppage: Stoppage,
  previous: Explained?,
  history: History,
  ignored: [Text],
) -> List<Text> {
  spec usual = usual_candidates(stoppage, handed_on_by(previous), history, ignored)
  claim every code in result { not ignored.has(code) }
  claim every code in usual { result.has(code) }
  claim every code: Text {
    if not usual.has(code) {
      result.has(code)
        == (is_idle_fault(code, previous?.stoppage, stoppage, history)
          and not ignored.has(code)
          and every it in usual { not handed_on_by(previous).has(it) })
    }
  }

  handed_on = handed_on_by(previous)
  var codes = usual_candidates(stoppage, handed_on, history, ignored)
  added = idle_faults(previous?.stoppage, stoppage, history).filter(code => not ignored.has(code))
  if added.is_empty() or Set.of(handed_on).has_any(Set.of(codes)) { return codes }
  codes.append(added)
  codes.sort()
  codes.dedup()
  codes
}

// The faults that arose while the machine stood, and may have made its restart fail.
fn idle_faults(previous: Stoppage?, stoppage: Stoppage, history: History) -> List<Text> {
  claim every code: Text {
    result.has(code) == is_idle_fault(code, previous, stoppage, history)
  }

  idle = previous else return []
  if idle.end != stoppage.halt_start { return [] }
  too_late = deadline(idle, history.tick())
  prove every it in traced_raises(history.signals(), history.tick()) {
    (it.since else it.at) <= it.at
  } by {
    was_off_before_occurrence(history.signals(), history.tick(), it, it.at)
  }

  var faults = history.still_up(too_late, stoppage.halt_start, at: stoppage.start)
  faults.retain(it => {
    it.since is some(since) and since >= too_late and not history.is_standing(it.code, stoppage)
  })

  prove every it in faults { is_idle_fault(it.code, previous, stoppage, history) }
  faults.map(it => it.code)
}

// The codes that may have come first, sorted.
fn usual_candidates(
  stoppage: Stoppage,
  handed_on: [Text],
  history: History,
  ignored: [Text],
) -> List<Text> {
  spec near = suspects_for(stoppage, handed_on, history)
  claim every code in result { not ignored.has(code) }
  claim every code in result {
    any raise in near {
      raise.code == code and may_be_first(raise, near, ignored, history.tick())
    }
  }

  claim every raise in near {
    if not ignored.has(raise.code) and may_be_first(raise, near, ignored, history.tick()) {
      result.has(raise.code)
    }
  }

  // The blame passes no further than it has to.
  claim every raise in near {
    if not ignored.has(raise.code) {
      any first in near { result.has(first.code) and first.at <= raise.at }
    }
  }

  suspects = find_suspects(stoppage, handed_on, history)
  prove every it in suspects {
    may_be_first(it, suspects, ignored, history.tick())
      == may_be_first(it, near, ignored, history.tick())
  }

  first_of(suspects, ignored, history.tick())
}

fn find_suspects(stoppage: Stoppage, handed_on: [Text], history: History) -> List<TracedRaise> {
  claim every it in result { suspects_for(stoppage, handed_on, history).has(it) }
  claim every it in suspects_for(stoppage, handed_on, history) { result.has(it) }

  carried = handed_on.filter_map(code => carry_over(code, stoppage, history))
  raised = history.alarms.traced_between(stoppage.halt_start, deadline(stoppage, history.tick()))
  var suspects = carried + raised
  prove every it in suspects { raises_near(stoppage, handed_on, history).has(it) }
  prove every it in raises_near(stoppage, handed_on, history) { suspects.has(it) }
  suspects.retain(it => not history.is_standing(it.code, stoppage))
  suspects
}

fn carry_over(code: Str, stoppage: Stoppage, history: History) -> TracedRaise? {
  claim result == carried_over(code, stoppage, history)

  var raise = try history.raise_up_at(code, stoppage.start)
  if raise.at >= stoppage.halt_start { return none }
  raise.at = stoppage.halt_start
  raise
}

// An alarm that's raised at this time or later didn't cause the stop. It came too long after it, or
// once the machine was running again.
pub fn deadline(stoppage: Stoppage, resolution_ms: ResolutionMs) -> Int {
  latest = stoppage.start + max(reason_ms + 1, resolution_ms)
  end = stoppage.end else return latest
  min(latest, max(end, stoppage.start + 1))
}

// No suspect that isn't ignored came a whole tick of the clock before this one.
spec fn may_be_first(
  suspect: TracedRaise,
  suspects: [TracedRaise],
  ignored: [Text],
  tick: Int,
) -> Bool {
  every other in suspects { ignored.has(other.code) or other.at + tick > suspect.at }
}

// An ignored code is neither named, nor keeps another from being named.
fn first_of(suspects: [TracedRaise], ignored: [Text], tick: ResolutionMs) -> List<Text> {
  // Whatever is named wasn't clearly beaten by another suspect.
  claim every code in result { not ignored.has(code) }
  claim every code in result {
    any suspect in suspects {
      suspect.code == code and may_be_first(suspect, suspects, ignored, tick)
    }
  }

  // Every suspect that the clock can't put behind another is named, unless it's ignored.
  claim every suspect in suspects {
    if not ignored.has(suspect.code) and may_be_first(suspect, suspects, ignored, tick) {
      result.has(suspect.code)
    }
  }

  // An ignored alarm can't hide the cause: if anything else is suspected, something is named.
  claim result.is_empty() == every suspect in suspects { ignored.has(suspect.code) }

  heeded = suspects.filter(it => not ignored.has(it.code))
  earliest = heeded.min_by(it => it.at) else return []
  var codes = heeded.filter(it => it.at - earliest.at < tick).map(it => it.code)
  codes.sort()
  codes.dedup()
  codes
}
