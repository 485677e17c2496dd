// Ranks likely first causes by the time that they cost.
import ./lessons { Lessons }

// A period's part of one stoppage, or of several that have the same candidates.
pub data Loss {
  serial: Text,
  candidates: List<Text>,
  lost_ms: Size,
  open_ms: Size = 0,  // the part of that in a stoppage with no end yet
  stoppages: Count = 1,
}

pub type Count = Int where it >= 1

// Time that's lost in stoppages with no end yet. Their machines may only have gone silent.
pub data Open { ms: Int = 0, machines: Set<Text> = Set() }

// A stoppage with no end is only ranked if it loses time, so this leaves out no machine.
fn Open.add(edit self, loss: Loss) {
  @ms += loss.open_ms
  if loss.open_ms > 0 { @machines.add(loss.serial) }
}

// Codes that tie share one place in the ranking. Giving each the whole stoppage would count its
// time twice, and splitting it would claim more than anyone knows.
pub data Cause {
  codes: List<Text>,
  tied_followers: Set<Text> = Set(),  // the other candidates of these stoppages
  machines: Set<Text> = Set(),
  stoppages: Int = 0,
  lost_ms: Int = 0,
  open: Open = Open {},
}

pub data Ranking {
  causes: List<Cause>,
  unexplained_stoppages: Int,
  unexplained_ms: Int,
  unexplained_open: Open,
}

// A stoppage counts for the cause that's made up of just its likely candidates.
spec fn counts_for(loss: Loss, codes: [Text], lessons: Lessons) -> Bool {
  not loss.candidates.is_empty() and lessons.likely_among(loss.candidates) == codes
}

spec fn Cause.shows(self, loss: Loss) -> Bool {
  @machines.has(loss.serial)
    and every code in loss.candidates { @codes.has(code) or @tied_followers.has(code) }
}

spec fn is_candidate(code: Text, losses: [Loss]) -> Bool {
  any loss in losses { loss.candidates.has(code) }
}

spec fn Cause.shows_only_candidates(self, losses: [Loss]) -> Bool {
  every code: Text {
    if @codes.has(code) or @tied_followers.has(code) { is_candidate(code, losses) }
  }
}

spec fn ms_for(losses: [Loss], codes: [Text], lessons: Lessons) -> Int {
  losses.sum(it => if counts_for(it, codes, lessons) { it.lost_ms } else { 0 })
}

spec fn open_ms_for(losses: [Loss], codes: [Text], lessons: Lessons) -> Int {
  losses.sum(it => if counts_for(it, codes, lessons) { it.open_ms } else { 0 })
}

spec fn stoppages_for(losses: [Loss], codes: [Text], lessons: Lessons) -> Int {
  losses.sum(it => if counts_for(it, codes, lessons) { it.stoppages } else { 0 })
}

pub fn rank(losses: [Loss], lessons: Lessons) -> Ranking {
  // Each stoppage's time is counted exactly once.
  claim result.causes.sum(it => it.lost_ms) + result.unexplained_ms == losses.sum(it => it.lost_ms)
  claim result.unexplained_ms
    == losses.sum(it => if it.candidates.is_empty() { it.lost_ms } else { 0 })
  claim result.unexplained_stoppages
    == losses.sum(it => if it.candidates.is_empty() { it.stoppages } else { 0 })
  claim result.unexplained_open.ms
    == losses.sum(it => if it.candidates.is_empty() { it.open_ms } else { 0 })

  // A cause has the stoppages that count for it, and no others.
  claim every cause in result.causes {
    cause.lost_ms == ms_for(losses, cause.codes, lessons)
      and cause.open.ms == open_ms_for(losses, cause.codes, lessons)
      and cause.stoppages == stoppages_for(losses, cause.codes, lessons)
      and cause.stoppages > 0
  }

  // Every candidate of a stoppage is shown in the cause that has its time.
  claim every loss in losses {
    loss.candidates.is_empty()
      or any cause in result.causes { counts_for(loss, cause.codes, lessons) and cause.shows(loss) }
  }

  // Nothing is shown that wasn't a candidate.
  claim every cause in result.causes { cause.shows_only_candidates(losses) }

  // The costliest cause comes first.
  claim every i in 1..result.causes.size {
    result.causes[i - 1].lost_ms >= result.causes[i].lost_ms
  }

  var by_codes = Map<List<Text>, Cause>(), unexplained_stoppages = 0, unexplained_ms = 0
  var unexplained_open = Open {}
  for done, loss in losses {
    invariant by_codes.values().sum(it => it.lost_ms) + unexplained_ms
      == losses[..done].sum(it => it.lost_ms)
    invariant unexplained_ms
      == losses[..done].sum(it => if it.candidates.is_empty() { it.lost_ms } else { 0 })
    invariant unexplained_stoppages
      == losses[..done].sum(it => if it.candidates.is_empty() { it.stoppages } else { 0 })
    invariant unexplained_open.ms
      == losses[..done].sum(it => if it.candidates.is_empty() { it.open_ms } else { 0 })
    invariant every codes, cause in by_codes { cause.codes == codes and cause.stoppages > 0 }
    invariant every codes: List<Text> {
      (by_codes.get(codes)?.lost_ms else 0) == ms_for(losses[..done], codes, lessons)
    }

    invariant every codes: List<Text> {
      (by_codes.get(codes)?.stoppages else 0) == stoppages_for(losses[..done], codes, lessons)
    }

    invariant every codes: List<Text> {
      (by_codes.get(codes)?.open.ms else 0) == open_ms_for(losses[..done], codes, lessons)
    }

    invariant every _, cause in by_codes { cause.shows_only_candidates(losses) }
    invariant every it in losses[..done] {
      it.candidates.is_empty()
        or by_codes.get(lessons.likely_among(it.candidates)) is some(cause) and cause.shows(it)
    }

    if loss.candidates.is_empty() {
      unexplained_stoppages += loss.stoppages
      unexplained_ms += loss.lost_ms
      unexplained_open.add(loss)
    } else {
      codes = lessons.likely(loss.candidates)
      by_codes.get_or_insert(codes, Cause { codes }).add(loss)
    }
  }

  var causes = by_codes.values()
  causes.sort_by(it => it.codes[..])
  causes.sort_by(it => -it.lost_ms)
  Ranking { causes, unexplained_stoppages, unexplained_ms, unexplained_open }
}

fn Cause.add(edit self, loss: Loss) {
  claim @codes == old @codes
    and @stoppages == old @stoppages + loss.stoppages
    and @lost_ms == old @lost_ms + loss.lost_ms
    and @open.ms == old @open.ms + loss.open_ms
  claim every serial: Text {
    @machines.has(serial) == ((old @machines).has(serial) or serial == loss.serial)
  }

  claim every code: Text {
    @tied_followers.has(code)
      == ((old @tied_followers).has(code) or loss.candidates.has(code) and not @codes.has(code))
  }

  @tied_followers.add_all(Set.of(loss.candidates).difference(Set.of(@codes)))
  @machines.add(loss.serial)
  @stoppages += loss.stoppages
  @lost_ms += loss.lost_ms
  @open.add(loss)
}
