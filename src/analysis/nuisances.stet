// Finds the codes that make noise without telling anyone much.
import ./alarms { Alarms }
import ./candidates { deadline }
import ./period { Millis, Period, ResolutionMs }
import ./stoppages { Stoppage }

// Fewer repeats or harmless occurrences than this may be chance.
const min_count = 10
const long_standing_ms = 3_600_000

// An alarm may have had a part in any stop that follows within this time.
pub const aftermath_ms = 120_000

pub type Reason = flickering | harmless | standing

// How a code behaved in a period, on all the machines that were surveyed.
pub data Conduct {
  raises: Int = 0,
  occurrences: Int = 0,           // The rest of its raises are flicker.
  in_normal_production: Int = 0,  // Of the occurrences, those that began in it.
  harmless: Int = 0,              // Those that the machine ran on after, for all of `aftermath_ms`.
  too_late: Int = 0,              // Those that began in a stoppage, too late to be its candidate.
  longest_standing_ms: Int = 0,   // The most production that one occurrence stood through.
  machines: Set<Text> = Set(),
}

fn Conduct.shows(self, reason: Reason) -> Bool {
  match reason {
    :flickering => @raises - @occurrences >= max(min_count, @occurrences)
    :harmless => @harmless >= min_count and @harmless * 10 >= (@occurrences - @too_late) * 9
    :standing => @longest_standing_ms >= long_standing_ms
  }
}

pub data Nuisance { code: Text, reasons: List<Reason>, conduct: Conduct }

pub type Survey { by_code: Map<Text, Conduct> = Map() }

pub fn Survey.new() -> Survey { Survey {} }

// It needs the stoppages up to `aftermath_ms` after the period.
pub fn Survey.add(edit self, serial: Str, alarms: Alarms, stoppages: [Stoppage], period: Period) {
  raise_counts = alarms.raise_counts(period)
  meter = ProductionMeter(stoppages, period)
  for position, occurrence in alarms.occurrences {
    raises = raise_counts[position]
    standing_ms = meter.reading(occurrence.cleared else period.to) - meter.reading(occurrence.start)
    if raises == 0 and standing_ms == 0 { continue }

    edit conduct = @by_code.get_or_insert(occurrence.code, Conduct {})
    conduct.raises += raises
    conduct.longest_standing_ms = max(conduct.longest_standing_ms, standing_ms)
    conduct.machines.add(serial)
    if occurrence.is_start_known and period.has(occurrence.start) {
      conduct.occurrences += 1
      if is_normal_production(stoppages, occurrence.start) { conduct.in_normal_production += 1 }
      if ran_on_after(stoppages, occurrence.start) { conduct.harmless += 1 }
      if is_too_late(stoppages, occurrence.start, alarms.resolution_ms) { conduct.too_late += 1 }
    }
  }
}

// The most often raised come first.
pub fn Survey.nuisances(self) -> List<Nuisance> {
  var found = @by_code.filter_map((code, conduct) => {
    reasons = Reason.all.filter(reason => conduct.shows(reason))
    if reasons.is_empty() { none } else { Nuisance { code, reasons, conduct } }
  })

  found.sort_by(it => (-it.conduct.raises, it.code[..]))
  found
}

fn is_normal_production(stoppages: [Stoppage], at: Millis) -> Bool {
  begun = stoppages.partition_point(it => it.halt_start <= at)
  latest = stoppages[..begun].last() else return true
  latest.end is some(end) and end <= at
}

// The machine was running, and had no stop from this very timestamp to the end of its aftermath.
fn ran_on_after(stoppages: [Stoppage], at: Millis) -> Bool {
  begun = stoppages.partition_point(it => it.start <= at + aftermath_ms)
  latest = stoppages[..begun].last() else return true
  latest.start < at and not latest.covers(at)
}

fn is_too_late(stoppages: [Stoppage], at: Millis, resolution_ms: ResolutionMs) -> Bool {
  begun = stoppages.partition_point(it => it.start <= at)
  latest = stoppages[..begun].last() else return false
  latest.covers(at) and at >= deadline(latest, resolution_ms)
}

// Counts a period's production time, as an hour meter does.
type ProductionMeter {
  stoppages: [Stoppage],
  period: Period,
  stopped_before: List<Int>,  // for each stoppage
}

fn ProductionMeter.new(stoppages: [Stoppage], period: Period) -> ProductionMeter {
  var stopped_before = List<Int>(), stopped = 0
  for stoppage in stoppages {
    stopped_before.push(stopped)
    stopped += stoppage.stopped_ms(period)
  }

  ProductionMeter { stoppages, period, stopped_before }
}

// The meter stands still outside the period.
fn ProductionMeter.reading(self, at: Millis) -> Int {
  so_far = Period { ..@period, to: at.clamp(@period.from, @period.to) }
  begun = @stoppages.partition_point(it => it.start < so_far.to)
  stopped = if begun == 0 {
    0
  } else {
    @stopped_before[begun - 1] + @stoppages[begun - 1].stopped_ms(so_far)
  }

  so_far.to - so_far.from - stopped
}
