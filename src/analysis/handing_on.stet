// Goes through a history's stoppages in turn, since each hands its candidates on to the next.
import ./candidates { candidates_for, Explained }
import ./history { History }
import ./stoppages { Stoppage }

// A stuck clock can give many stoppages one timestamp. Those that are alike make a group, which
// shares its candidates, so that their alarms are gone through just once.
pub spec fn groups_of(history: History) -> [[Stoppage]] { history.to_explain().chunks_by(it => it) }

// The candidates of the last of these groups, when each has handed its own on to the next.
pub spec fn candidates_of_last(
  groups: [[Stoppage]],
  history: History,
  ignored: [Text],
) -> List<Text> {
  last = groups.last()?.first() else return []
  earlier = groups[..groups.size - 1]
  previous: Explained? = if earlier.last()?.first() is some(stoppage) {
    Explained { stoppage, candidates: candidates_of_last(earlier, history, ignored) }
  } else {
    none
  }

  candidates_for(last, previous, history, ignored)
}

// Calls `visit` with each group's position, its stoppages and their candidates, oldest first. It
// keeps only the latest candidates, since failed restarts can hand on thousands, over and over.
pub inline fn explain_each(history: History, ignored: [Text], visit: fn(Int, [Stoppage], [Text])) {
  spec groups = groups_of(history)
  var previous: Explained? = none
  for done, alike in history.to_explain().chunks_by(it => it) {
    invariant previous?.stoppage == groups[..done].last()?.first()
    invariant if previous is some(it) {
      it.candidates == candidates_of_last(groups[..done], history, ignored)
    }

    stoppage = alike[0]
    candidates = candidates_for(stoppage, previous, history, ignored)
    visit(done, alike, candidates)
    previous = Explained { stoppage, candidates }
  }
}
