// Finds the alarms that could have started a stoppage.
part candidates_proofs

import ./alarms { Alarms }
import ./period { Millis, ResolutionMs }
import ./signals { raise_up_at, traced_raises, TracedRaise, was_absent }
import ./stoppages { Stoppage }

// A controller may log the stop first, and its reason a moment later.
const reason_ms = 2_000

// It came in the halt, or up to 2 seconds after the stop, or within a tick of the stop, but not
// once the machine had restarted.
spec fn is_near(raise: TracedRaise, stoppage: Stoppage, tick: Int) -> Bool {
  stoppage.halt_start <= raise.at
    and (raise.at <= stoppage.start
      or (stoppage.covers(raise.at)
        and (raise.at - stoppage.start <= 2_000 or raise.at - stoppage.start < tick)))
}

// A candidate of the stoppage before counts as raised when the halt began, if it's up from before
// that timestamp until after the stop's. After a failed restart, that's at the restart. After a
// longer run it was up in normal production, so it's ruled out like any other standing alarm.
spec fn carried_over(code: Text, stoppage: Stoppage, alarms: Alarms) -> TracedRaise? {
  raise = try raise_up_at(alarms.signals, code, stoppage.start, alarms.resolution_ms)
  if raise.at < stoppage.halt_start {
    TracedRaise { ..raise, at: stoppage.halt_start }
  } else {
    none
  }
}

spec fn raises_near(stoppage: Stoppage, earlier: [Text], alarms: Alarms) -> [TracedRaise] {
  earlier.filter_map(code => carried_over(code, stoppage, alarms))
    + traced_raises(alarms.signals, alarms.resolution_ms)
      .filter(it => is_near(it, stoppage, alarms.resolution_ms))
}

// Between a stop and a restart that fails, a standing alarm can be reset for longer than any
// flicker. It's still the alarm that production ran with, so all that counts is whether it was
// absent as normal production ended.
spec fn is_standing(code: Text, stoppage: Stoppage, alarms: Alarms) -> Bool {
  not was_absent(
    alarms.signals, code, stoppage.normal_until, alarms.resolution_ms, alarms.stoppages,
  )
}

spec fn suspects_for(stoppage: Stoppage, earlier: [Text], alarms: Alarms) -> [TracedRaise] {
  raises_near(stoppage, earlier, alarms).filter(it => not is_standing(it.code, stoppage, alarms))
}

// The restart after `before` failed. This raise's occurrence began in `before`, too late to be its
// candidate, and it's up from before the restart's timestamp until after the stop's.
spec fn arose_in(raise: TracedRaise, before: Stoppage, stoppage: Stoppage, alarms: Alarms) -> Bool {
  before.end == stoppage.halt_start
    and raise.since is some(since)
    and since - before.start > 2_000
    and since - before.start >= alarms.resolution_ms
    and since <= raise.at < stoppage.halt_start
    and raise_up_at(alarms.signals, raise.code, stoppage.start, alarms.resolution_ms) == raise
}

spec fn is_idle_fault(code: Text, before: Stoppage?, stoppage: Stoppage, alarms: Alarms) -> Bool {
  before is some(idle)
    and raise_up_at(alarms.signals, code, stoppage.start, alarms.resolution_ms) is some(raise)
    and arose_in(raise, idle, stoppage, alarms)
    and not is_standing(code, stoppage, alarms)
}

// The codes that may have started the stoppage, sorted, or none if nothing explains it. `earlier`
// is the candidates of the stoppage `before`.
pub fn candidates_for(
  stoppage: Stoppage,
  before: Stoppage?,
  earlier: [Text],
  alarms: Alarms,
  ignored: [Text],
) -> List<Text> {
  spec usual = usual_candidates(stoppage, earlier, alarms, ignored)
  claim every code in result { not ignored.has(code) }
  claim every code in usual { result.has(code) }
  claim every code: Text {
    if not usual.has(code) {
      result.has(code)
        == (is_idle_fault(code, before, stoppage, alarms)
          and not ignored.has(code)
          and every it in usual { not earlier.has(it) })
    }
  }

  var codes = usual_candidates(stoppage, earlier, alarms, ignored)
  added = idle_faults(before, stoppage, alarms).filter(code => not ignored.has(code))
  if added.is_empty() or Set.of(earlier).has_any(Set.of(codes)) { return codes }
  codes.append(added)
  codes.sort()
  codes.dedup()
  codes
}

// The faults that arose while the machine stood, and may have made its restart fail.
fn idle_faults(before: Stoppage?, stoppage: Stoppage, alarms: Alarms) -> List<Text> {
  claim every code: Text {
    result.has(code) == is_idle_fault(code, before, stoppage, alarms)
  }

  idle = before else return []
  if idle.end != stoppage.halt_start { return [] }
  too_late = deadline(idle, alarms.resolution_ms)
  prove every it in traced_raises(alarms.signals, alarms.resolution_ms) {
    (it.since else it.at) <= it.at
  } by {
    was_off_before_occurrence(alarms.signals, alarms.resolution_ms, it, it.at)
  }

  var faults = alarms.still_up(too_late, stoppage.halt_start, at: stoppage.start)
  faults.retain(it => {
    it.since is some(since)
      and since >= too_late
      and alarms.was_absent(it.code, stoppage.normal_until)
  })

  prove every it in faults { is_idle_fault(it.code, before, stoppage, alarms) }
  faults.map(it => it.code)
}

// The codes that may have come first, sorted.
fn usual_candidates(
  stoppage: Stoppage,
  earlier: [Text],
  alarms: Alarms,
  ignored: [Text],
) -> List<Text> {
  spec near = suspects_for(stoppage, earlier, alarms)
  claim every code in result { not ignored.has(code) }
  claim every code in result {
    any raise in near {
      raise.code == code and may_be_first(raise, near, ignored, alarms.resolution_ms)
    }
  }

  claim every raise in near {
    if not ignored.has(raise.code) and may_be_first(raise, near, ignored, alarms.resolution_ms) {
      result.has(raise.code)
    }
  }

  // The blame passes no further than it has to.
  claim every raise in near {
    if not ignored.has(raise.code) {
      any first in near { result.has(first.code) and first.at <= raise.at }
    }
  }

  suspects = find_suspects(stoppage, earlier, alarms)
  prove every it in suspects {
    may_be_first(it, suspects, ignored, alarms.resolution_ms)
      == may_be_first(it, near, ignored, alarms.resolution_ms)
  }

  first_of(suspects, ignored, alarms.resolution_ms)
}

fn find_suspects(stoppage: Stoppage, earlier: [Text], alarms: Alarms) -> List<TracedRaise> {
  claim every it in result { suspects_for(stoppage, earlier, alarms).has(it) }
  claim every it in suspects_for(stoppage, earlier, alarms) { result.has(it) }

  carried = earlier.filter_map(code => carry_over(code, stoppage, alarms))
  raised = alarms.traced_between(stoppage.halt_start, deadline(stoppage, alarms.resolution_ms))
  var suspects = carried + raised
  prove every it in suspects { raises_near(stoppage, earlier, alarms).has(it) }
  prove every it in raises_near(stoppage, earlier, alarms) { suspects.has(it) }
  suspects.retain(it => alarms.was_absent(it.code, stoppage.normal_until))
  suspects
}

fn carry_over(code: Str, stoppage: Stoppage, alarms: Alarms) -> TracedRaise? {
  claim result == carried_over(code, stoppage, alarms)

  var raise = try alarms.raise_up_at(code, stoppage.start)
  if raise.at >= stoppage.halt_start { return none }
  raise.at = stoppage.halt_start
  raise
}

// The candidates of the last of these stoppages, when each has handed its own on to the next. They
// come in runs of those that a stuck clock has made alike, and all of a run share theirs.
pub spec fn candidates_of_last(runs: [[Stoppage]], alarms: Alarms, ignored: [Text]) -> List<Text> {
  stoppage = runs.last()?.first() else return []
  earlier = runs[..runs.size - 1]
  candidates_for(
    stoppage,
    earlier.last()?.first(),
    candidates_of_last(earlier, alarms, ignored),
    alarms,
    ignored,
  )
}

// An alarm that's raised at this time or later didn't cause the stop. It came too long after it, or
// once the machine was running again.
pub fn deadline(stoppage: Stoppage, resolution_ms: ResolutionMs) -> Int {
  latest = stoppage.start + max(reason_ms + 1, resolution_ms)
  end = stoppage.end else return latest
  min(latest, max(end, stoppage.start + 1))
}

// No suspect that isn't ignored came a whole tick of the clock before this one.
spec fn may_be_first(
  suspect: TracedRaise,
  suspects: [TracedRaise],
  ignored: [Text],
  tick: Int,
) -> Bool {
  every other in suspects { ignored.has(other.code) or other.at + tick > suspect.at }
}

// An ignored code is neither named, nor keeps another from being named.
fn first_of(suspects: [TracedRaise], ignored: [Text], tick: ResolutionMs) -> List<Text> {
  // Whatever is named wasn't clearly beaten by another suspect.
  claim every code in result { not ignored.has(code) }
  claim every code in result {
    any suspect in suspects {
      suspect.code == code and may_be_first(suspect, suspects, ignored, tick)
    }
  }

  // Every suspect that the clock can't put behind another is named, unless it's ignored.
  claim every suspect in suspects {
    if not ignored.has(suspect.code) and may_be_first(suspect, suspects, ignored, tick) {
      result.has(suspect.code)
    }
  }

  // An ignored alarm can't hide the cause: if anything else is suspected, something is named.
  claim result.is_empty() == every suspect in suspects { ignored.has(suspect.code) }

  heeded = suspects.filter(it => not ignored.has(it.code))
  earliest = heeded.min_by(it => it.at) else return []
  var codes = heeded.filter(it => it.at - earliest.at < tick).map(it => it.code)
  codes.sort()
  codes.dedup()
  codes
}
