// Learns from the stored events of a model's machines.
import ./access { Visible }
import ./analysis/followers { Evidence, Link }
import ./analysis/lessons { Lessons }
import ./analysis/nuisances { Nuisance, Survey }
import ./analysis/period { Period }
import ./reading
import ./state { State }

// One shift has too few floods to learn from, and a large model's year has too many for memory.
const day_ms = 24 * 3_600_000
const min_learning_ms = 30 * day_ms
const max_learning_ms = 90 * day_ms

// Only one machine's alarms are in memory at a time.
pub fn learn_links(state: State, machines: [Visible], period: Period) -> List<Link> {
  var evidence = Evidence()
  for machine in machines {
    evidence.add(reading.alarms_in(state.log, machine, period), period)
  }

  evidence.links()
}

pub fn find_nuisances(state: State, machines: [Visible], period: Period) -> List<Nuisance> {
  var survey = Survey()
  for machine in machines {
    stoppages = reading.stoppages_with_aftermath(state.log, machine, period)
    alarms = reading.alarms_in(state.log, machine, period)
    survey.add(machine.serial, alarms, stoppages, period)
  }

  survey.nuisances()
}

// What's known for a report on this period. Learning reads every machine of the model, and only
// ever settles ties, so it's skipped if the report has none.
pub fn lessons_for(state: State, machines: [Visible], period: Period, has_ties: Bool) -> Lessons {
  if not has_ties { return Lessons.of([]) }
  length = (period.to - period.from).clamp(min_learning_ms, max_learning_ms)
  Lessons.of(learn_links(state, machines, Period { from: period.to - length, to: period.to }))
}
