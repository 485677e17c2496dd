// Collapses flickering alarms. An alarm that comes back soon after it cleared never really left.
import ./period { Millis, Period, ResolutionMs }
import ./signals {
  goes_on, has_stood, is_in_order, last_of, raise_up_at, Signal, since, traced_raises, TracedRaise,
  was_absent,
}
import ./stoppages { are_in_turn, meets_normal_production, Stoppage }

pub const flicker_ms = 10_000

// An alarm from its raising to its final clearing, however often it flickered.
pub data Occurrence {
  code: Text,
  start: Millis,

  // False if the first that was heard of it was its clearing, at `start`. It had been up for some
  // time by then, and nobody knows how long.
  is_start_known: Bool,

  // Its start is unknown, or it was really up in normal production before one of its clearings.
  has_stood: Bool,

  cleared: Millis?,  // none while it's up
}

fn Occurrence.since(self) -> Millis? {
  if @is_start_known { @start } else { none }
}

// A time when an alarm went from off to on. `occurrence` is a position in `Alarms.occurrences`.
pub data Raise { at: Millis, occurrence: Size }

// The time between a code's last clearing, if it had one, and its next raising. A gap in the
// flicker of an occurrence that has stood isn't one.
data Absence { after: Millis?, until: Millis }

fn Absence.covers(self, at: Int) -> Bool {
  at <= @until and not (@after is some(cleared) and at <= cleared)
}

// The time from a raising up to the next clearing, even if the alarm then flickers back.
data Pulse { raised: Millis, since: Millis?, cleared: Millis? }

fn Pulse.covers(self, at: Int) -> Bool {
  @raised <= at and not (@cleared is some(cleared) and cleared <= at)
}

spec fn raise_covering(pulses: [Pulse], code: Text, at: Int) -> TracedRaise? {
  last = pulses.last() else return none
  if at < last.raised { return raise_covering(pulses[..pulses.size - 1], code, at) }
  if last.covers(at) { TracedRaise { code, at: last.raised, since: last.since } } else { none }
}

spec fn are_in_order(pulses: [Pulse], until: Int) -> Bool {
  every j in 0..pulses.size {
    pulses[j].raised <= until
      and (pulses[j].cleared else until) <= until
      and every i in 0..j { pulses[i].raised <= pulses[j].raised }
  }
}

proof fn is_covered_by_last_before(pulses: [Pulse], code: Text, at: Int, begun: Int) {
  require 0 <= begun <= pulses.size and every i in begun..pulses.size { at < pulses[i].raised }
  claim raise_covering(pulses, code, at) == raise_covering(pulses[..begun], code, at)

  if begun < pulses.size {
    is_covered_by_last_before(pulses[..pulses.size - 1], code, at, begun)
  }
}

// A machine's alarms. Feed it their raisings and clearings in the order that they happened.
pub type Alarms {
  pub readonly resolution_ms: ResolutionMs,
  pub readonly occurrences: List<Occurrence> = [],  // in the order of their starts
  pub readonly raises: List<Raise> = [],            // in the order of their times
  pub readonly stoppages: List<Stoppage>,           // These say when there was normal production.
  latest_occurrence: Map<Text, Size> = Map(),
  absences: Map<Text, List<Absence>> = Map(),
  pulses: Map<Text, List<Pulse>> = Map(),
  fed_until: Millis = -(1 << 50),

  // All that it has been fed. Only claims can read this, and it takes no memory.
  pub readonly signals: ProofOnly<List<Signal>> = proof_only([]),
}
  claim every it in @signals { it.at <= @fed_until }
  claim is_in_order(@signals) and are_in_turn(@stoppages)
  claim every it in @raises { it.at <= @fed_until }
  claim every j in 0..@raises.size {
    every i in 0..j { @raises[i].at <= @raises[j].at }
  }

  // It knows each code's latest occurrence.
  claim every code: Text {
    match (@latest_occurrence.get(code), last_of(@signals, code)) {
      (some(latest), some(last)) => latest < @occurrences.size
        and @occurrences[latest].code == code
        and @occurrences[latest].since() == since(@signals, code, @resolution_ms)
        and @occurrences[latest].has_stood == has_stood(@signals, code, @resolution_ms, @stoppages)
        and @occurrences[latest].cleared == if last.is_on { none } else { some(last.at) }
      (latest, last) => latest is none and last is none
    }
  }

  // It has every raise, each in the right occurrence.
  claim @raises.size == traced_raises(@signals, @resolution_ms).size
  claim every i, raise in @raises {
    raise.occurrence < @occurrences.size
      and traced_raises(@signals, @resolution_ms).get(i)
        == raise.traced(@occurrences[raise.occurrence])
  }

  // It has each code's absences, in order.
  claim every code: Text {
    every at: Int {
      was_absent(@signals, code, at, @resolution_ms, @stoppages)
        == (@absences.get(code) is some(own) and any it in own { it.covers(at) })
    }
  }

  claim every code, own in @absences {
    last_of(@signals, code) is some(last) and every j in 0..own.size {
      own[j].until <= last.at and every i in 0..j {
        own[j].after is some(cleared) and own[i].until <= cleared <= own[j].until
      }
    }
  }

  // It has each code's pulses, in order.
  claim every code: Text {
    every at: Int {
      raise_up_at(@signals, code, at, @resolution_ms)
        == if @pulses.get(code) is some(own) { raise_covering(own, code, at) } else { none }
    }
  }

  claim every _, own in @pulses { own.size > 0 and are_in_order(own, @fed_until) }

  claim every code: Text {
    (last_of(@signals, code)?.is_on == true)
      == (@pulses.get(code) is some(own) and own.last() is some(last) and last.cleared is none)
  }

  claim every code, own in @pulses {
    if last_of(@signals, code) is some(last) and last.is_on { own.last()?.raised == last.at }
  }

fn Raise.traced(self, occurrence: Occurrence) -> TracedRaise {
  TracedRaise { code: occurrence.code, at: @at, since: occurrence.since() }
}

// Only `was_absent` and `has_stood` depend on the stoppages.
pub fn Alarms.new(resolution_ms: ResolutionMs, take stoppages: List<Stoppage> = []) -> Alarms {
  require are_in_turn(stoppages)
  claim result.resolution_ms == resolution_ms and result.signals.is_empty()
  claim result.stoppages == old stoppages

  Alarms { resolution_ms, stoppages }
}

// Raising an alarm that's already up changes nothing.
pub fn Alarms.raise(edit self, code: Str, at: Millis) {
  require at >= @fed_until
  claim @signals == old @signals + [Signal { code, at, is_on: true }]

  ongoing = @ongoing(code, at)
  @fed_until = at
  @signals = proof_only(@signals + [Signal { code, at, is_on: true }])
  if ongoing is some(latest) and @occurrences[latest].cleared is none { return }

  if not (ongoing is some(current) and @occurrences[current].has_stood) {
    after = if @latest_occurrence.get(code) is some(latest) {
      @occurrences[latest].cleared
    } else {
      none
    }

    @absences.get_or_insert(code, []).push(Absence { after, until: at })
  }

  occurrence =
    ongoing else begin(edit @occurrences, edit @latest_occurrence, code, at, is_start_known: true)
  @occurrences[occurrence].cleared = none
  @raises.push(Raise { at, occurrence })
  pulse = Pulse { raised: at, since: @occurrences[occurrence].since(), cleared: none }
  @pulses.get_or_insert(code, []).push(pulse)
}

// Nor does clearing one that's already cleared.
pub fn Alarms.clear(edit self, code: Str, at: Millis) {
  require at >= @fed_until
  claim @signals == old @signals + [Signal { code, at, is_on: false }]
  claim if last_of(old @signals, code)?.is_on == false {
    identical(self, Alarms { ..old self, signals: @signals, fed_until: at })
  }

  occurrence = @latest_occurrence.get(code)
    else begin(edit @occurrences, edit @latest_occurrence, code, at, is_start_known: false)
  if @occurrences[occurrence].cleared is none { @occurrences[occurrence].cleared = at }
  if edit @pulses.get(code) is some(own) and own[own.size - 1].cleared is none {
    own[own.size - 1].cleared = at
    if meets_normal_production(@stoppages, own[own.size - 1].raised, at) {
      @occurrences[occurrence].has_stood = true
    }
  }

  @fed_until = at
  @signals = proof_only(@signals + [Signal { code, at, is_on: false }])
}

// The raises from `from` up to `to`, which is left out.
pub fn Alarms.raises_between(self, from: Int, to: Int) -> [Raise] {
  claim every raise in result { @raises.has(raise) and from <= raise.at < to }
  claim every raise in @raises {
    if from <= raise.at < to { result.has(raise) }
  }

  later = @raises[@raises.partition_point(raise => raise.at < from)..]
  later[..later.partition_point(raise => raise.at < to)]
}

// The same, each with its code and the start of its occurrence.
pub fn Alarms.traced_between(self, from: Int, to: Int) -> List<TracedRaise> {
  claim every raise in result {
    traced_raises(@signals, @resolution_ms).has(raise) and from <= raise.at < to
  }

  claim every raise in traced_raises(@signals, @resolution_ms) {
    if from <= raise.at < to { result.has(raise) }
  }

  @raises_between(from, to).map(raise => raise.traced(@occurrences[raise.occurrence]))
}

// Whether the code was yet to be raised at this time, rather than up, or flickering after it stood.
pub fn Alarms.was_absent(self, code: Str, at: Int) -> Bool {
  claim result == was_absent(@signals, code, at, @resolution_ms, @stoppages)

  own = @absences.get(code) else return false
  own.get(own.partition_point(it => it.until < at)) is some(next) and next.covers(at)
}

// The raising that the code had been up from, with no clearing, if it was up at this time.
pub fn Alarms.raise_up_at(self, code: Str, at: Int) -> TracedRaise? {
  claim result == raise_up_at(@signals, code, at, @resolution_ms)

  own = try @pulses.get(code)
  begun = own.partition_point(it => it.raised <= at)
  proof is_covered_by_last_before(own, code, at, begun)
  pulse = try own[..begun].last()
  if pulse.covers(at) { TracedRaise { code, at: pulse.raised, since: pulse.since } } else { none }
}

// The raises from `from` up to `to` that haven't been cleared by `at`.
pub fn Alarms.still_up(self, from: Int, to: Int, at: Int) -> List<TracedRaise> {
  claim every raise in result {
    raise_up_at(@signals, raise.code, at, @resolution_ms) == raise and from <= raise.at < to
  }

  claim every code: Text {
    if raise_up_at(@signals, code, at, @resolution_ms) is some(raise) and from <= raise.at < to {
      result.has(raise)
    }
  }

  @raises_between(from, to).filter_map(raise => {
    up = try @raise_up_at(@occurrences[raise.occurrence].code, at)
    if up.at == raise.at { up } else { none }
  })
}

// How often each occurrence was raised in the period, by its position.
pub fn Alarms.raise_counts(self, period: Period) -> List<Int> {
  var counts = List.filled(@occurrences.size, 0)
  for raise in @raises_between(period.from, period.to) { counts[raise.occurrence] += 1 }
  counts
}

// The code's occurrence that's still up, or may have cleared within `flicker_ms`, for all that the
// machine's clock can tell.
fn Alarms.ongoing(self, code: Str, at: Millis) -> Size? {
  claim result
    == if goes_on(@signals, code, at, @resolution_ms) { @latest_occurrence.get(code) } else { none }

  latest = try @latest_occurrence.get(code)
  cleared = @occurrences[latest].cleared else return latest
  if at - cleared < flicker_ms + @resolution_ms { latest } else { none }
}

fn begin(
  edit occurrences: List<Occurrence>,
  edit latest_occurrence: Map<Text, Size>,
  code: Str,
  start: Millis,
  is_start_known: Bool,
) -> Size {
  occurrence = occurrences.size
  occurrences.push(Occurrence {
    code,
    start,
    is_start_known,
    has_stood: not is_start_known,
    cleared: none,
  })

  latest_occurrence[code] = occurrence
  occurrence
}
