// Ranks likely first causes by the time that they cost.
import ./lessons { Lessons }

// What some stoppages cost in a period.
pub data Cost {
  lost_ms: Size = 0,
  stoppages: Size = 0,

  // The part of `lost_ms` that's in stoppages with no end yet, and their machines, which may only
  // have gone silent. Replies call these `open_ms` and `open_machines`.
  unended_ms: Size = 0,
  unended_machines: Set<Text> = Set(),
}

pub fn Cost.add(edit self, other: Cost) {
  claim @lost_ms == old @lost_ms + other.lost_ms
    and @stoppages == old @stoppages + other.stoppages
    and @unended_ms == old @unended_ms + other.unended_ms

  @lost_ms += other.lost_ms
  @stoppages += other.stoppages
  @unended_ms += other.unended_ms
  @unended_machines.add_all(other.unended_machines)
}

// One machine's stoppages that have the same candidates.
pub data Loss { serial: Text, candidates: List<Text>, cost: Cost } where cost.stoppages >= 1

// Codes that tie share one place in the ranking. Giving each the whole stoppage would count its
// time twice, and splitting it would claim more than anyone knows.
pub data Cause {
  codes: List<Text>,
  tied_followers: Set<Text> = Set(),  // the other candidates of these stoppages
  machines: Set<Text> = Set(),
  cost: Cost = Cost {},
}

pub data Ranking { causes: List<Cause>, unexplained: Cost }

// A stoppage counts for the cause that's made up of just its likely candidates.
spec fn counts_for(loss: Loss, codes: [Text], lessons: Lessons) -> Bool {
  not loss.candidates.is_empty() and lessons.likely_among(loss.candidates) == codes
}

spec fn Cause.shows(self, loss: Loss) -> Bool {
  @machines.has(loss.serial)
    and every code in loss.candidates { @codes.has(code) or @tied_followers.has(code) }
}

spec fn is_candidate(code: Text, losses: [Loss]) -> Bool {
  any loss in losses { loss.candidates.has(code) }
}

spec fn Cause.shows_only_candidates(self, losses: [Loss]) -> Bool {
  every code: Text {
    if @codes.has(code) or @tied_followers.has(code) { is_candidate(code, losses) }
  }
}

// It's the cost of the losses that count for these codes, and of no others.
spec fn Cost.is_due_to(self, codes: [Text], losses: [Loss], lessons: Lessons) -> Bool {
  @lost_ms == losses.sum(it => if counts_for(it, codes, lessons) { it.cost.lost_ms } else { 0 })
    and @stoppages
      == losses.sum(it => if counts_for(it, codes, lessons) { it.cost.stoppages } else { 0 })
    and @unended_ms
      == losses.sum(it => if counts_for(it, codes, lessons) { it.cost.unended_ms } else { 0 })
}

// It's the cost of the losses that have no candidates, and of no others.
spec fn Cost.is_unexplained_in(self, losses: [Loss]) -> Bool {
  @lost_ms == losses.sum(it => if it.candidates.is_empty() { it.cost.lost_ms } else { 0 })
    and @stoppages == losses.sum(it => if it.candidates.is_empty() { it.cost.stoppages } else { 0 })
    and @unended_ms
      == losses.sum(it => if it.candidates.is_empty() { it.cost.unended_ms } else { 0 })
}

pub fn rank(losses: [Loss], lessons: Lessons) -> Ranking {
  // Each stoppage's time is counted exactly once.
  claim result.causes.sum(it => it.cost.lost_ms) + result.unexplained.lost_ms
    == losses.sum(it => it.cost.lost_ms)
  claim result.unexplained.is_unexplained_in(losses)
  claim every cause in result.causes {
    cause.cost.is_due_to(cause.codes, losses, lessons) and cause.cost.stoppages > 0
  }

  // Every candidate of a stoppage is shown in the cause that has its time.
  claim every loss in losses {
    loss.candidates.is_empty()
      or any cause in result.causes { counts_for(loss, cause.codes, lessons) and cause.shows(loss) }
  }

  // Nothing is shown that wasn't a candidate.
  claim every cause in result.causes { cause.shows_only_candidates(losses) }

  // The costliest cause comes first.
  claim every i in 1..result.causes.size {
    result.causes[i - 1].cost.lost_ms >= result.causes[i].cost.lost_ms
  }

  var by_codes = Map<List<Text>, Cause>(), unexplained = Cost {}
  for done, loss in losses {
    invariant by_codes.values().sum(it => it.cost.lost_ms) + unexplained.lost_ms
      == losses[..done].sum(it => it.cost.lost_ms)
    invariant unexplained.is_unexplained_in(losses[..done])
    invariant every codes, cause in by_codes { cause.codes == codes and cause.cost.stoppages > 0 }
    invariant every codes: List<Text> {
      (by_codes.get(codes)?.cost else Cost {}).is_due_to(codes, losses[..done], lessons)
    }

    invariant every _, cause in by_codes { cause.shows_only_candidates(losses) }
    invariant every it in losses[..done] {
      it.candidates.is_empty()
        or by_codes.get(lessons.likely_among(it.candidates)) is some(cause) and cause.shows(it)
    }

    if loss.candidates.is_empty() {
      unexplained.add(loss.cost)
    } else {
      codes = lessons.likely(loss.candidates)
      by_codes.get_or_insert(codes, Cause { codes }).add(loss)
    }
  }

  var causes = by_codes.values()
  causes.sort_by(it => it.codes[..])
  causes.sort_by(it => -it.cost.lost_ms)
  Ranking { causes, unexplained }
}

fn Cause.add(edit self, loss: Loss) {
  claim @codes == old @codes
    and @cost.lost_ms == old @cost.lost_ms + loss.cost.lost_ms
    and @cost.stoppages == old @cost.stoppages + loss.cost.stoppages
    and @cost.unended_ms == old @cost.unended_ms + loss.cost.unended_ms
  claim every serial: Text {
    @machines.has(serial) == ((old @machines).has(serial) or serial == loss.serial)
  }

  claim every code: Text {
    @tied_followers.has(code)
      == ((old @tied_followers).has(code) or loss.candidates.has(code) and not @codes.has(code))
  }

  @tied_followers.add_all(Set.of(loss.candidates).difference(Set.of(@codes)))
  @machines.add(loss.serial)
  @cost.add(loss.cost)
}
