// Groups alarms that come close together. It works on episodes, so a flickering alarm counts once
// and can't hold a flood open.
import ./episodes { Alarms }
import ./period { Period }

const quiet_ms = 5_000

// Positions in `Alarms.episodes`, oldest first. A lone alarm is a flood of one.
pub data Flood { episodes: List<Size> }

// The floods of the episodes that began in the period. A flood ends when the clock shows that no
// new alarm came for more than `quiet_ms`.
pub fn floods_in(alarms: Alarms, period: Period) -> List<Flood> {
  var floods = List<Flood>(), latest: Int? = none
  for position, episode in alarms.episodes {
    if not (episode.is_start_known and period.has(episode.start)) { continue }
    if latest is some(before) and episode.start - before < quiet_ms + alarms.resolution_ms {
      floods[floods.size - 1].episodes.push(position)
    } else {
      floods.push(Flood { episodes: [position] })
    }

    latest = episode.start
  }

  floods
}
