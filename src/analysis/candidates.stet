// Finds the alarms that could have started a stoppage.
part candidates_proofs

import ./episodes { Alarms }
import ./period { Millis, ResolutionMs }
import ./signals { traced_raises, TracedRaise, was_absent }
import ./stoppages { Stoppage }

// A controller may log the stop first, and its reason a moment later.
const reason_ms = 2_000

// It came in the halt, or up to 2 seconds after the stop, or within a tick of the stop, but not
// once the machine had restarted.
spec fn is_near(raise: TracedRaise, stoppage: Stoppage, tick: Int) -> Bool {
  stoppage.halt_start <= raise.at
    and (raise.at <= stoppage.start
      or (stoppage.covers(raise.at)
        and (raise.at - stoppage.start <= 2_000 or raise.at - stoppage.start < tick)))
}

spec fn raises_near(stoppage: Stoppage, alarms: Alarms) -> [TracedRaise] {
  traced_raises(alarms.signals, alarms.resolution_ms)
    .filter(it => is_near(it, stoppage, alarms.resolution_ms))
}

// Between a stop and a restart that fails, a standing alarm can be reset for longer than any
// flicker. It's still the alarm that production ran with, so only those that were absent then are
// suspects.
spec fn suspects_for(stoppage: Stoppage, alarms: Alarms) -> [TracedRaise] {
  raises_near(stoppage, alarms)
    .filter(it => was_absent(alarms.signals, it.code, stoppage.normal_until, alarms.resolution_ms))
}

// The codes that may have come first, sorted, or none if nothing explains the stop.
pub fn candidates_for(stoppage: Stoppage, alarms: Alarms) -> List<Text> {
  spec near = suspects_for(stoppage, alarms)
  claim every code in result {
    any raise in near {
      raise.code == code
        and not was_standing(raise, stoppage.normal_until)
        and may_be_first(raise, near, stoppage.normal_until, alarms.resolution_ms)
    }
  }

  claim every raise in near {
    if not was_standing(raise, stoppage.normal_until)
        and may_be_first(raise, near, stoppage.normal_until, alarms.resolution_ms) {
      result.has(raise.code)
    }
  }

  suspects = alarms.traced_between(stoppage.halt_start, deadline(stoppage, alarms.resolution_ms))
    .filter(it => alarms.was_absent(it.code, stoppage.normal_until))
  prove every it in suspects { near.has(it) }
  prove every it in near { suspects.has(it) }
  first_of(suspects, stoppage.normal_until, alarms.resolution_ms)
}

// An alarm that's raised at this time or later didn't cause the stop. It came too long after it, or
// once the machine was running again.
pub fn deadline(stoppage: Stoppage, resolution_ms: ResolutionMs) -> Int {
  latest = stoppage.start + max(reason_ms + 1, resolution_ms)
  end = stoppage.end else return latest
  min(latest, max(end, stoppage.start + 1))
}

spec fn was_standing(suspect: TracedRaise, normal_until: Int) -> Bool {
  suspect.since is none or suspect.since is some(since) and since < normal_until
}

// No alarm that's new came a whole tick of the clock before this one.
spec fn may_be_first(
  suspect: TracedRaise,
  suspects: [TracedRaise],
  normal_until: Int,
  tick: Int,
) -> Bool {
  every other in suspects {
    was_standing(other, normal_until) or other.at + tick > suspect.at
  }
}

fn first_of(suspects: [TracedRaise], normal_until: Int, tick: ResolutionMs) -> List<Text> {
  // Whatever is named is new, and wasn't clearly beaten by another new alarm.
  claim every code in result {
    any suspect in suspects {
      suspect.code == code
        and not was_standing(suspect, normal_until)
        and may_be_first(suspect, suspects, normal_until, tick)
    }
  }

  // Every new alarm that the clock can't put behind another is named.
  claim every suspect in suspects {
    if not was_standing(suspect, normal_until)
        and may_be_first(suspect, suspects, normal_until, tick) {
      result.has(suspect.code)
    }
  }

  // A standing alarm can't hide the cause: if anything new was raised, something is named.
  claim result.is_empty() == every suspect in suspects { was_standing(suspect, normal_until) }

  new = suspects.filter(it => it.since is some(since) and since >= normal_until)
  earliest = new.min_by(it => it.at) else return []
  var codes = new.filter(it => it.at - earliest.at < tick).map(it => it.code)
  codes.sort()
  codes.dedup()
  codes
}
