// Collapses flickering alarms. An alarm that comes back soon after it cleared never really left.
import ./period { Millis, Period, ResolutionMs }
import ./signals { goes_on, is_in_order, last_of, Signal, since, traced_raises, TracedRaise }

const flicker_ms = 10_000

// An alarm flickers if it's back sooner than this, since it may then have been off for no more than
// `flicker_ms`, for all that the machine's clock can tell.
pub fn flicker_gap_ms(resolution_ms: ResolutionMs) -> Int { flicker_ms + resolution_ms }

// An alarm from its raising to its final clearing, however often it flickered.
pub data Occurrence {
  code: Text,
  start: Millis,

  // False if the first that was heard of it was its clearing, at `start`. It had been up for some
  // time by then, and nobody knows how long.
  is_start_known: Bool,

  cleared: Millis?,  // none while it's up
}

fn Occurrence.since(self) -> Millis? {
  if @is_start_known { @start } else { none }
}

// A time when an alarm went from off to on. `occurrence` is a position in `Alarms.occurrences`.
pub data Raise { at: Millis, occurrence: Size }

// A machine's alarms. Feed it their raisings and clearings in the order that they happened.
pub type Alarms {
  pub readonly resolution_ms: ResolutionMs,
  pub readonly occurrences: List<Occurrence> = [],  // in the order of their starts
  pub readonly raises: List<Raise> = [],            // in the order of their times
  pub readonly fed_until: Millis = -(1 << 50),
  latest_occurrence: Map<Text, Size> = Map(),

  // All that it has been fed. Only claims can read this, and it takes no memory.
  pub readonly signals: ProofOnly<List<Signal>> = proof_only([]),
}
  claim every it in @signals { it.at <= @fed_until }
  claim is_in_order(@signals)
  claim every it in @raises { it.at <= @fed_until }
  claim every j in 0..@raises.size {
    every i in 0..j { @raises[i].at <= @raises[j].at }
  }

  // It knows each code's latest occurrence.
  claim every code: Text {
    match (@latest_occurrence.get(code), last_of(@signals, code)) {
      (some(latest), some(last)) => latest < @occurrences.size
        and @occurrences[latest].code == code
        and @occurrences[latest].since() == since(@signals, code, @resolution_ms)
        and @occurrences[latest].cleared == if last.is_on { none } else { some(last.at) }
      (latest, last) => latest is none and last is none
    }
  }

  // It has every raise, each in the right occurrence.
  claim @raises.size == traced_raises(@signals, @resolution_ms).size
  claim every i, raise in @raises {
    raise.occurrence < @occurrences.size
      and traced_raises(@signals, @resolution_ms).get(i)
        == raise.traced(@occurrences[raise.occurrence])
  }

fn Raise.traced(self, occurrence: Occurrence) -> TracedRaise {
  TracedRaise { code: occurrence.code, at: @at, since: occurrence.since() }
}

pub fn Alarms.new(resolution_ms: ResolutionMs) -> Alarms {
  claim result.resolution_ms == resolution_ms and result.signals.is_empty()

  Alarms { resolution_ms }
}

// Raising an alarm that's already up changes nothing.
pub fn Alarms.raise(edit self, code: Str, at: Millis) {
  require at >= @fed_until
  claim @signals == old @signals + [Signal { code, at, is_on: true }]

  ongoing = @ongoing(code, at)
  @fed_until = at
  @signals = proof_only(@signals + [Signal { code, at, is_on: true }])
  if ongoing is some(latest) and @occurrences[latest].cleared is none { return }

  occurrence =
    ongoing else begin(edit @occurrences, edit @latest_occurrence, code, at, is_start_known: true)
  @occurrences[occurrence].cleared = none
  @raises.push(Raise { at, occurrence })
}

// Nor does clearing one that's already cleared.
pub fn Alarms.clear(edit self, code: Str, at: Millis) {
  require at >= @fed_until
  claim @signals == old @signals + [Signal { code, at, is_on: false }]
  claim if last_of(old @signals, code)?.is_on == false {
    identical(self, Alarms { ..old self, signals: @signals, fed_until: at })
  }

  occurrence = @latest_occurrence.get(code)
    else begin(edit @occurrences, edit @latest_occurrence, code, at, is_start_known: false)
  if @occurrences[occurrence].cleared is none { @occurrences[occurrence].cleared = at }
  @fed_until = at
  @signals = proof_only(@signals + [Signal { code, at, is_on: false }])
}

// The raises from `from` up to `to`, which is left out.
pub fn Alarms.raises_between(self, from: Int, to: Int) -> [Raise] {
  claim every raise in result { @raises.has(raise) and from <= raise.at < to }
  claim every raise in @raises {
    if from <= raise.at < to { result.has(raise) }
  }

  later = @raises[@raises.partition_point(raise => raise.at < from)..]
  later[..later.partition_point(raise => raise.at < to)]
}

// The same, each with its code and the start of its occurrence.
pub fn Alarms.traced_between(self, from: Int, to: Int) -> List<TracedRaise> {
  claim every raise in result {
    traced_raises(@signals, @resolution_ms).has(raise) and from <= raise.at < to
  }

  claim every raise in traced_raises(@signals, @resolution_ms) {
    if from <= raise.at < to { result.has(raise) }
  }

  @raises_between(from, to).map(raise => raise.traced(@occurrences[raise.occurrence]))
}

// How often each occurrence was raised in the period, by its position.
pub fn Alarms.raise_counts(self, period: Period) -> List<Int> {
  var counts = List.filled(@occurrences.size, 0)
  for raise in @raises_between(period.from, period.to) { counts[raise.occurrence] += 1 }
  counts
}

// When the code was last cleared, unless it's up or has never been heard of.
pub fn Alarms.cleared_at(self, code: Str) -> Millis? {
  claim result
    == if last_of(@signals, code) is some(last) and not last.is_on { some(last.at) } else { none }

  @occurrences[try @latest_occurrence.get(code)].cleared
}

// The code's occurrence that's still up, or would be flickering if it came back at this time.
pub fn Alarms.ongoing(self, code: Str, at: Millis) -> Size? {
  claim result
    == if goes_on(@signals, code, at, @resolution_ms) { @latest_occurrence.get(code) } else { none }

  latest = try @latest_occurrence.get(code)
  cleared = @occurrences[latest].cleared else return latest
  if at - cleared < flicker_gap_ms(@resolution_ms) { latest } else { none }
}

fn begin(
  edit occurrences: List<Occurrence>,
  edit latest_occurrence: Map<Text, Size>,
  code: Str,
  start: Millis,
  is_start_known: Bool,
) -> Size {
  occurrence = occurrences.size
  occurrences.push(Occurrence { code, start, is_start_known, cleared: none })
  latest_occurrence[code] = occurrence
  occurrence
}
