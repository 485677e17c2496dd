// Learns from the stored events of a model's machines.
import ./access { Visible }
import ./analysis/followers { Evidence, Link }
import ./analysis/lessons { Lessons }
import ./analysis/period { Period }
import ./state { State }

// A report on one shift would otherwise have too few floods to learn from.
const min_learning_ms = 30 * 24 * 3_600_000

// Only one machine's history is in memory at a time.
pub fn learn_links(state: State, machines: [Visible], period: Period) -> List<Link> {
  var evidence = Evidence()
  for machine in machines {
    evidence.add(state.log.history(machine, period).alarms, period)
  }

  evidence.links()
}

// What's known for a report on this period. Learning reads every machine of the model, and only
// ever settles ties, so it's skipped if the report has none.
pub fn lessons_for(state: State, machines: [Visible], period: Period, has_ties: Bool) -> Lessons {
  if not has_ties { return Lessons.of([]) }
  widened = Period { from: min(period.from, period.to - min_learning_ms), to: period.to }
  Lessons.of(learn_links(state, machines, widened))
}
