// Describes each of a machine's stoppages, for its list.
import ./alarms { Alarms }
import ./handing_on { candidates_of_last, explain_each, groups_of }
import ./history { History }
import ./period { Millis, Period }
import ./stoppages { Stoppage }

pub data RaisedCode { code: Text, first_at: Millis, raises: Int }

pub data Diagnosis {
  stoppage: Stoppage,
  candidates: List<Text>,
  standing: List<Text>,      // up as the machine halted, but ruled out as older than that
  raised: List<RaisedCode>,  // from the halt until the restart, in the order that they first came
}

// The stoppages that are in the period, oldest first.
pub fn diagnoses_in(history: History, period: Period, ignored: [Text]) -> List<Diagnosis> {
  spec groups = groups_of(history)
  claim result.map(it => it.stoppage) == history.to_explain().filter(it => it.is_in(period))
  claim every it in result {
    every code in it.candidates { not ignored.has(code) }
  }

  claim every it in result {
    any i, alike in groups {
      alike.has(it.stoppage)
        and it.candidates == candidates_of_last(groups[..i + 1], history, ignored)
    }
  }

  occurrences = history.alarms.occurrences
  var found = List<Diagnosis>()
  var up = List<Size>(), begun = 0  // The occurrences that are up, among the first `begun`.
  explain_each(history, ignored, (done, alike, candidates) => {
    invariant found.map(it => it.stoppage)
      == groups[..done].flat_map(group => group).filter(it => it.is_in(period))

    stoppage = alike[0]
    prove groups.get(done) == alike
    prove groups[..done + 1] == groups[..done] + [alike]
    prove every it in alike { it == stoppage }
    prove groups[..done + 1].flat_map(group => group)
      == groups[..done].flat_map(group => group) + alike
    prove alike.filter(it => it.is_in(period)) == if stoppage.is_in(period) { alike } else { [] }
    if not stoppage.is_in(period) { return }

    while begun < occurrences.size and occurrences[begun].start <= stoppage.start {
      up.push(begun)
      begun += 1
    }

    up.retain(i => not (occurrences[i].cleared is some(cleared) and cleared < stoppage.halt_start))
    standing = up.filter(i => history.is_standing(occurrences[i].code, stoppage))

    // In a long halt a code may occur twice.
    ruled_out = Set.of(standing.map(i => occurrences[i].code))
    spec before = found
    found.grow_by(alike.size, Diagnosis {
      stoppage,
      candidates,
      standing: ruled_out.keys().sorted(),
      raised: raised_in(stoppage, history.alarms),
    })

    prove found.map(it => it.stoppage) == before.map(it => it.stoppage) + alike
    prove every it in found {
      before.has(it) or (it.stoppage == stoppage and it.candidates == candidates)
    }
  })

  found
}

fn raised_in(stoppage: Stoppage, alarms: Alarms) -> List<RaisedCode> {
  // A stoppage that's too short for the clock to measure still has the alarms of its own tick.
  until = if stoppage.end is some(end) { max(end, stoppage.start + 1) } else { Int.max_value() }
  var by_code = Map<Text, RaisedCode>()
  for raise in alarms.raises_between(stoppage.halt_start, until) {
    code = alarms.occurrences[raise.occurrence].code
    by_code.get_or_insert_by(code, () => RaisedCode {
      code,
      first_at: raise.at,
      raises: 0,
    }).raises += 1
  }

  by_code.values()
}
