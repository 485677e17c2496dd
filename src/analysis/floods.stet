// Groups alarms that come close together. It works on occurrences, so a flickering alarm counts
// once and can't hold a flood open.
import ./alarms { Alarms }
import ./period { Period }

const quiet_ms = 5_000

// Positions in `Alarms.occurrences`, oldest first. A lone alarm is a flood of one.
pub data Flood { occurrences: List<Size> }

// The floods of the occurrences that began in the period. A flood ends when the clock shows that no
// new alarm came for more than `quiet_ms`.
pub fn floods_in(alarms: Alarms, period: Period) -> List<Flood> {
  var floods = List<Flood>(), latest: Int? = none
  for position, occurrence in alarms.occurrences {
    if not (occurrence.is_start_known and period.has(occurrence.start)) { continue }
    if latest is some(before) and occurrence.start - before < quiet_ms + alarms.resolution_ms {
      floods[floods.size - 1].occurrences.push(position)
    } else {
      floods.push(Flood { occurrences: [position] })
    }

    latest = occurrence.start
  }

  floods
}
