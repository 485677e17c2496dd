// Collapses flickering alarms. An alarm that comes back soon after it cleared never really left.
import ./period { Millis, Period, ResolutionMs }

pub const flicker_ms = 10_000

// One occurrence of an alarm, however often it flickered.
pub data Episode {
  code: Text,
  start: Millis,

  // False if the first that was heard of it was its clearing, at `start`. It had been up for some
  // time by then, and nobody knows how long.
  is_start_known: Bool,

  cleared: Millis?,  // none while it's up
}

// A time when an alarm went from off to on. `episode` is a position in `Alarms.episodes`.
pub data Raise { at: Millis, episode: Size }

// A machine's alarms. Feed it their raisings and clearings in the order that they happened.
pub type Alarms {
  pub readonly resolution_ms: ResolutionMs,
  pub readonly episodes: List<Episode> = [],  // in the order of their starts
  pub readonly raises: List<Raise> = [],      // in the order of their times
  latest_episode: Map<Text, Size> = Map(),
}

pub fn Alarms.new(resolution_ms: ResolutionMs) -> Alarms { Alarms { resolution_ms } }

// Raising an alarm that's already up changes nothing.
pub fn Alarms.raise(edit self, code: Str, at: Millis) {
  episode = match @ongoing(code, at) {
    some(ongoing) => if @episodes[ongoing].cleared is none { return } else { ongoing }
    none => @begin(code, at, is_start_known: true)
  }

  @episodes[episode].cleared = none
  @raises.push(Raise { at, episode })
}

pub fn Alarms.clear(edit self, code: Str, at: Millis) {
  episode = @ongoing(code, at) else @begin(code, at, is_start_known: false)
  @episodes[episode].cleared = at
}

// The raises from `from` up to `to`, which is left out.
pub fn Alarms.raises_between(self, from: Int, to: Int) -> [Raise] {
  later = @raises[@raises.partition_point(raise => raise.at < from)..]
  later[..later.partition_point(raise => raise.at < to)]
}

// How often each episode was raised in the period, by its position.
pub fn Alarms.raise_counts(self, period: Period) -> List<Int> {
  var counts = List.filled(@episodes.size, 0)
  for raise in @raises_between(period.from, period.to) { counts[raise.episode] += 1 }
  counts
}

// The code's episode that's still up, or may have cleared within `flicker_ms`, for all that the
// machine's clock can tell.
fn Alarms.ongoing(self, code: Str, at: Millis) -> Size? {
  latest = try @latest_episode.get(code)
  cleared = @episodes[latest].cleared else return latest
  if at - cleared < flicker_ms + @resolution_ms { latest } else { none }
}

fn Alarms.begin(edit self, code: Str, start: Millis, is_start_known: Bool) -> Size {
  episode = @episodes.size
  @episodes.push(Episode { code, start, is_start_known, cleared: none })
  @latest_episode[code] = episode
  episode
}
