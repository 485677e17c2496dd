// Adds up one machine's stopped time, for a ranking.
import ./handing_on { candidates_of_last, explain_each, groups_of }
import ./history { History }
import ./ranking { Cost, Loss }
import ./stoppages { Stoppage }
import ./working_time { WorkingTime }

// A period's stopped time. The losses have what was lost, and the rest was planned.
pub data Downtime { losses: List<Loss>, planned_ms: Int }

pub spec fn blames_none_of(losses: [Loss], ignored: [Text]) -> Bool {
  every loss in losses {
    every code in loss.candidates { not ignored.has(code) }
  }
}

// A stuck clock or failed restarts can give thousands of stoppages the same thousands of
// candidates. So stoppages with the same candidates share a Loss.
pub fn downtime_in(
  serial: Str,
  history: History,
  working: WorkingTime,
  ignored: [Text],
) -> Downtime {
  spec groups = groups_of(history)
  claim result.losses.sum(it => it.cost.lost_ms)
    == history.to_explain().sum(it => it.lost_ms(working))
  claim result.losses.sum(it => it.cost.lost_ms) + result.planned_ms
    == history.to_explain().sum(it => it.stopped_ms(working.period))
  claim result.losses.sum(it => it.cost.stoppages)
    == history.to_explain().count(it => it.is_ranked(working))
  claim blames_none_of(result.losses, ignored)
  claim every loss in result.losses {
    loss.serial == serial
      and (loss.cost.lost_ms, loss.cost.stoppages)
        == share_of(loss.candidates, groups, history, working, ignored)
  }

  var losses = Map<List<Text>, Loss>()
  explain_each(history, ignored, (done, alike, candidates) => {
    invariant every codes, loss in losses { loss.serial == serial and loss.candidates == codes }
    invariant every codes, _ in losses {
      every code in codes { not ignored.has(code) }
    }

    invariant every codes: List<Text> {
      (losses.get(codes)?.cost.lost_ms else 0, losses.get(codes)?.cost.stoppages else 0)
        == share_of(codes, groups[..done], history, working, ignored)
    }

    invariant losses.values().sum(it => it.cost.lost_ms)
      == groups[..done].sum(group => group.sum(it => it.lost_ms(working)))
    invariant losses.values().sum(it => it.cost.stoppages)
      == groups[..done].sum(group => group.sum(it => if it.is_ranked(working) { 1 } else { 0 }))

    stoppage = alike[0]
    proof alike_stoppages_add_up(alike, stoppage, working)
    if not stoppage.is_ranked(working) { return }
    cost = cost_of(serial, stoppage, alike.size, working)
    if edit losses.get(candidates) is some(loss) {
      loss.cost.add(cost)
    } else {
      losses[candidates] = Loss { serial, candidates, cost }
    }
  })

  proof sum_by_pieces(history.to_explain(), groups, it => it.lost_ms(working))
  proof sum_by_pieces(history.to_explain(), groups, it => if it.is_ranked(working) { 1 } else { 0 })
  Downtime {
    losses: losses.values(),
    planned_ms: history.to_explain().sum(it => it.planned_ms(working)),
  }
}

// The cost of so many stoppages that are all like this one.
fn cost_of(serial: Str, stoppage: Stoppage, count: Size, working: WorkingTime) -> Cost {
  lost_ms = count * stoppage.lost_ms(working)
  if stoppage.end is not none { return Cost { lost_ms, stoppages: count } }
  Cost { lost_ms, stoppages: count, unended_ms: lost_ms, unended_machines: Set.of([Text(serial)]) }
}

// The lost time and the number of the ranked stoppages that have just these candidates.
spec fn share_of(
  candidates: [Text],
  groups: [[Stoppage]],
  history: History,
  working: WorkingTime,
  ignored: [Text],
) -> (Int, Int) {
  alike = groups.last() else return (0, 0)
  (ms, count) = share_of(candidates, groups[..groups.size - 1], history, working, ignored)
  if candidates_of_last(groups, history, ignored) != candidates { return (ms, count) }
  (ms + alike.sum(it => it.lost_ms(working)), count + alike.count(it => it.is_ranked(working)))
}

proof fn alike_stoppages_add_up(alike: [Stoppage], stoppage: Stoppage, working: WorkingTime) {
  require every it in alike { it == stoppage }
  claim alike.sum(it => it.lost_ms(working)) == alike.size * stoppage.lost_ms(working)

  if alike.size > 0 {
    alike_stoppages_add_up(alike[..alike.size - 1], stoppage, working)
  }
}
