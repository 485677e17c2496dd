// A machine's alarms, set against its stoppages. It takes both to tell which alarms are standing.
import ./alarms { Alarms }
import ./period { Millis, ResolutionMs }
import ./signals { has_stood, is_raised_anew, last_of, raise_up_at, Signal, since, TracedRaise }
import ./stoppages { are_in_turn, meets_normal_production, Stoppage }

// The time between a code's last clearing, if it had one, and its next raising. A gap in the
// flicker of an occurrence that has stood isn't one.
data Absence { after: Millis?, until: Millis }

fn Absence.covers(self, at: Int) -> Bool {
  at <= @until and not (@after is some(cleared) and at <= cleared)
}

spec fn are_in_sequence(absences: [Absence], until: Int) -> Bool {
  every j in 0..absences.size {
    absences[j].until <= until and every i in 0..j {
      absences[j].after is some(cleared) and absences[i].until <= cleared <= absences[j].until
    }
  }
}

// The time from a raising up to the next clearing, even if the alarm then flickers back.
data Pulse { raised: Millis, since: Millis?, cleared: Millis? }

fn Pulse.covers(self, at: Int) -> Bool {
  @raised <= at and not (@cleared is some(cleared) and cleared <= at)
}

spec fn raise_covering(pulses: [Pulse], code: Text, at: Int) -> TracedRaise? {
  last = pulses.last() else return none
  if at < last.raised { return raise_covering(pulses[..pulses.size - 1], code, at) }
  if last.covers(at) { TracedRaise { code, at: last.raised, since: last.since } } else { none }
}

spec fn are_in_order(pulses: [Pulse], until: Int) -> Bool {
  every j in 0..pulses.size {
    pulses[j].raised <= until
      and (pulses[j].cleared else until) <= until
      and every i in 0..j { pulses[i].raised <= pulses[j].raised }
  }
}

proof fn is_covered_by_last_before(pulses: [Pulse], code: Text, at: Int, begun: Int) {
  require 0 <= begun <= pulses.size and every i in begun..pulses.size { at < pulses[i].raised }
  claim raise_covering(pulses, code, at) == raise_covering(pulses[..begun], code, at)

  if begun < pulses.size {
    is_covered_by_last_before(pulses[..pulses.size - 1], code, at, begun)
  }
}

// When one code was up, and when it was off. The first three fields are of its latest occurrence.
data Track {
  since: Millis? = none,  // none if the first that was heard of it was its clearing
  cleared: Millis?,       // none while it's up

  // Its start is unknown, or it was really up in normal production before one of its clearings.
  has_stood: Bool = true,

  pulses: List<Pulse> = [],
  absences: List<Absence> = [],
}

fn Track.is_up(self) -> Bool { @pulses.last() is some(last) and last.cleared is none }

// Feed it the raisings and clearings in the order that they happened.
pub type History {
  pub readonly alarms: Alarms,

  // These say when there was normal production. The first `lead_up` of them are there only for
  // that, since an alarm may have stood before the stoppages that a report has to explain.
  pub readonly stoppages: List<Stoppage>,
  lead_up: Size,

  // A reset may clear thousands of codes that were never raised, so only a raising begins a track.
  tracks: Map<Text, Track> = Map(),
}
  claim are_in_turn(@stoppages) and @lead_up <= @stoppages.size

  // It knows each code's latest occurrence.
  claim every code: Text {
    match (@tracks.get(code), last_of(@alarms.signals, code)) {
      (some(track), some(last)) => track.since
          == since(@alarms.signals, code, @alarms.resolution_ms)
        and track.has_stood == has_stood(@alarms.signals, code, @alarms.resolution_ms, @stoppages)
        and track.is_up() == last.is_on
        and track.cleared == if last.is_on { none } else { some(last.at) }
      (none, some(last)) => not last.is_on
        and since(@alarms.signals, code, @alarms.resolution_ms) is none
        and has_stood(@alarms.signals, code, @alarms.resolution_ms, @stoppages)
      (track, none) => track is none
    }
  }

  // It has each code's absences, in order.
  claim every code: Text {
    every at: Int {
      is_raised_anew(@alarms.signals, code, at, @alarms.resolution_ms, @stoppages)
        == (@tracks.get(code) is some(track) and any it in track.absences { it.covers(at) })
    }
  }

  claim every code, track in @tracks {
    last_of(@alarms.signals, code) is some(last) and are_in_sequence(track.absences, last.at)
  }

  // It has each code's pulses, in order.
  claim every code: Text {
    every at: Int {
      raise_up_at(@alarms.signals, code, at, @alarms.resolution_ms)
        == if @tracks.get(code) is some(track) {
          raise_covering(track.pulses, code, at)
        } else {
          none
        }
    }
  }

  claim every _, track in @tracks { are_in_order(track.pulses, @alarms.fed_until) }

  claim every code, track in @tracks {
    if last_of(@alarms.signals, code) is some(last) and last.is_on {
      track.pulses.last()?.raised == last.at
    }
  }

pub fn History.new(
  resolution_ms: ResolutionMs,
  take stoppages: List<Stoppage>,
  lead_up: Size = 0,
) -> History {
  require are_in_turn(stoppages), lead_up <= stoppages.size
  claim result.tick() == resolution_ms and result.signals().is_empty()
  claim result.stoppages == old stoppages and result.to_explain() == (old stoppages)[lead_up..]

  History { alarms: Alarms(resolution_ms), stoppages, lead_up }
}

pub fn History.to_explain(self) -> [Stoppage] { @stoppages[@lead_up..] }

pub fn History.tick(self) -> ResolutionMs { @alarms.resolution_ms }

pub spec fn History.signals(self) -> [Signal] { @alarms.signals }

// Raising an alarm that's already up changes nothing.
pub fn History.raise(edit self, code: Str, at: Millis) {
  require at >= @alarms.fed_until
  claim @signals() == (old self).signals() + [Signal { code, at, is_on: true }]

  edit track = @tracks.get_or_insert_by(code, () => Track { cleared: @alarms.cleared_at(code) })
  is_new_occurrence = @alarms.ongoing(code, at) is none
  @alarms.raise(code, at)
  if track.is_up() { return }
  prove track.absences.is_empty() or (track.cleared is some(cleared) and cleared <= at)
  if is_new_occurrence { (track.since, track.has_stood) = (at, false) }
  if not track.has_stood {
    track.absences.push(Absence { after: track.cleared, until: at })
  }

  prove are_in_sequence(track.absences, at)
  track.pulses.push(Pulse { raised: at, since: track.since, cleared: none })
  track.cleared = none
}

// Nor does clearing one that's already cleared.
pub fn History.clear(edit self, code: Str, at: Millis) {
  require at >= @alarms.fed_until
  claim @signals() == (old self).signals() + [Signal { code, at, is_on: false }]
  claim if last_of((old self).signals(), code)?.is_on == false {
    identical(@tracks, old @tracks)
      and @alarms.occurrences == old @alarms.occurrences
      and @alarms.raises == old @alarms.raises
  }

  @alarms.clear(code, at)
  edit track = @tracks.get(code) else return
  edit pulse = track.pulses.last() else return
  if pulse.cleared is not none { return }
  (pulse.cleared, track.cleared) = (at, at)
  if meets_normal_production(@stoppages, pulse.raised, at) { track.has_stood = true }
}

// Whether the code is ruled out for this stoppage, as one that was standing when normal production
// last ended. Only being raised anew since then lets it off, so this is also true of a code that
// has been off ever since, which is no suspect either.
pub fn History.is_standing(self, code: Str, stoppage: Stoppage) -> Bool {
  claim result == not is_raised_anew(@signals(), code, stoppage.normal_until, @tick(), @stoppages)

  track = @tracks.get(code) else return true
  next = track.absences.partition_point(it => it.until < stoppage.normal_until)
  not (track.absences.get(next) is some(absence) and absence.covers(stoppage.normal_until))
}

// The raising that the code had been up from, with no clearing, if it was up at this time.
pub fn History.raise_up_at(self, code: Str, at: Int) -> TracedRaise? {
  claim result == raise_up_at(@signals(), code, at, @tick())

  track = try @tracks.get(code)
  begun = track.pulses.partition_point(it => it.raised <= at)
  proof is_covered_by_last_before(track.pulses, code, at, begun)
  pulse = try track.pulses[..begun].last()
  if pulse.covers(at) { TracedRaise { code, at: pulse.raised, since: pulse.since } } else { none }
}

// The raises from `from` up to `to` that haven't been cleared by `at`.
pub fn History.still_up(self, from: Int, to: Int, at: Int) -> List<TracedRaise> {
  claim every raise in result {
    raise_up_at(@signals(), raise.code, at, @tick()) == raise and from <= raise.at < to
  }

  claim every code: Text {
    if raise_up_at(@signals(), code, at, @tick()) is some(raise) and from <= raise.at < to {
      result.has(raise)
    }
  }

  @alarms.raises_between(from, to).filter_map(raise => {
    up = try @raise_up_at(@alarms.occurrences[raise.occurrence].code, at)
    if up.at == raise.at { up } else { none }
  })
}
