// Finds the alarms that could have started a stoppage.
import ./episodes { Alarms }
import ./period { Millis, ResolutionMs }
import ./signals { TracedRaise }
import ./stoppages { Stoppage }

// A controller may log the stop first, and its reason a moment later.
const reason_ms = 2_000

// The codes that may have come first, sorted, or none if nothing explains the stop.
pub fn candidates_for(stoppage: Stoppage, alarms: Alarms) -> List<Text> {
  suspects = alarms.traced_between(stoppage.halt_start, deadline(stoppage, alarms.resolution_ms))
  first_of(suspects, stoppage.normal_until, alarms.resolution_ms)
}

// An alarm that's raised at this time or later didn't cause the stop. It came too long after it, or
// once the machine was running again.
fn deadline(stoppage: Stoppage, resolution_ms: ResolutionMs) -> Int {
  latest = stoppage.start + max(reason_ms + 1, resolution_ms)
  end = stoppage.end else return latest
  min(latest, max(end, stoppage.start + 1))
}

spec fn was_standing(suspect: TracedRaise, normal_until: Int) -> Bool {
  suspect.since is none or suspect.since is some(since) and since < normal_until
}

// No alarm that's new came a whole tick of the clock before this one.
spec fn may_be_first(
  suspect: TracedRaise,
  suspects: [TracedRaise],
  normal_until: Int,
  tick: Int,
) -> Bool {
  every other in suspects {
    was_standing(other, normal_until) or other.at + tick > suspect.at
  }
}

fn first_of(suspects: [TracedRaise], normal_until: Int, tick: ResolutionMs) -> List<Text> {
  // Whatever is named is new, and wasn't clearly beaten by another new alarm.
  claim every code in result {
    any suspect in suspects {
      suspect.code == code
        and not was_standing(suspect, normal_until)
        and may_be_first(suspect, suspects, normal_until, tick)
    }
  }

  // Every new alarm that the clock can't put behind another is named.
  claim every suspect in suspects {
    if not was_standing(suspect, normal_until)
        and may_be_first(suspect, suspects, normal_until, tick) {
      result.has(suspect.code)
    }
  }

  // A standing alarm can't hide the cause: if anything new was raised, something is named.
  claim result.is_empty() == every suspect in suspects { was_standing(suspect, normal_until) }

  new = suspects.filter(it => it.since is some(since) and since >= normal_until)
  earliest = new.min_by(it => it.at) else return []
  var codes = new.filter(it => it.at - earliest.at < tick).map(it => it.code)
  codes.sort()
  codes.dedup()
  codes
}
