// Ranks likely first causes by the time that they cost.
import ./lessons { Lessons }

// One stoppage's part in a period.
pub data Loss { serial: Text, candidates: List<Text>, lost_ms: Size }

// Codes that tie share one place in the ranking. Giving each the whole stoppage would count its
// time twice, and splitting it would claim more than anyone knows.
pub data Cause {
  codes: List<Text>,
  tied_followers: Set<Text> = Set(),  // the other candidates of these stoppages
  machines: Set<Text> = Set(),
  stoppages: Int = 0,
  lost_ms: Int = 0,
}

pub data Ranking { causes: List<Cause>, unexplained_stoppages: Int, unexplained_ms: Int }

pub fn rank(losses: [Loss], lessons: Lessons) -> Ranking {
  // Each stoppage's time is counted exactly once.
  claim result.causes.sum(it => it.lost_ms) + result.unexplained_ms == losses.sum(it => it.lost_ms)
  claim result.unexplained_ms
    == losses.sum(it => if it.candidates.is_empty() { it.lost_ms } else { 0 })

  // The costliest cause comes first.
  claim every i in 1..result.causes.size {
    result.causes[i - 1].lost_ms >= result.causes[i].lost_ms
  }

  var by_codes = Map<List<Text>, Cause>(), unexplained_stoppages = 0, unexplained_ms = 0
  for loss in losses {
    if loss.candidates.is_empty() {
      unexplained_stoppages += 1
      unexplained_ms += loss.lost_ms
    } else {
      codes = lessons.likely(loss.candidates)
      by_codes.get_or_insert(codes, Cause { codes }).add(loss)
    }
  }

  var causes = by_codes.values()
  causes.sort_by(it => it.codes[..])
  causes.sort_by(it => -it.lost_ms)
  Ranking { causes, unexplained_stoppages, unexplained_ms }
}

fn Cause.add(edit self, loss: Loss) {
  @tied_followers.add_all(Set.of(loss.candidates).difference(Set.of(@codes)))
  @machines.add(loss.serial)
  @stoppages += 1
  @lost_ms += loss.lost_ms
}
