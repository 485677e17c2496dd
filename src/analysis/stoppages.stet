// Cuts a machine's time into stoppages. Only production's starts and stops decide that, so no
// number of alarms can split a stoppage or count it twice.
import ./period { HaltMs, Millis, Period }
import ./working_time { WorkingTime }

// Production stopped, or else started.
pub data Switch { at: Millis, is_stop: Bool }

pub data Stoppage {
  start: Millis,
  end: Millis?,  // none while the machine is still stopped

  // When the machine may have begun to halt: `halt_ms` before the stop, or at the start of a run
  // that was shorter than that.
  halt_start: Int,

  // When normal production last ended. That's `halt_start`, unless a restart failed at once. Then
  // it's the same as for the stoppage before.
  normal_until: Int,
} where halt_start <= start

pub fn Stoppage.covers(self, at: Int) -> Bool {
  @start <= at and (@end is none or @end is some(end) and at < end)
}

pub fn Stoppage.stopped_ms(self, period: Period) -> Size { period.overlap_ms(@start, @end) }

// A stoppage that's too short for the clock to measure is in the period that it starts in.
pub fn Stoppage.is_in(self, period: Period) -> Bool {
  period.has(@start) or @stopped_ms(period) > 0
}

// How many of these milliseconds it covers that are working time, or else that aren't.
spec fn Stoppage.ms_among(self, times: [Int], working: WorkingTime, is_working: Bool) -> Int {
  times.count(at => @covers(at) and working.includes(at) == is_working)
}

// Stopped time is lost if it's working time, and otherwise it's planned.
pub fn Stoppage.lost_ms(self, working: WorkingTime) -> Size {
  claim result == @ms_among(working.period.times(), working, true)

  working.overlap_ms(@start, @end)
}

pub fn Stoppage.planned_ms(self, working: WorkingTime) -> Size {
  claim result == @ms_among(working.period.times(), working, false)

  proof stopped_time_is_counted(self, working.period)
  @stopped_ms(working.period) - @lost_ms(working)
}

// A ranking leaves out a stoppage that's wholly outside working time, such as a night.
pub fn Stoppage.is_ranked(self, working: WorkingTime) -> Bool {
  claim result == (working.includes(@start) or any at: Int { @covers(at) and working.includes(at) })

  @lost_ms(working) > 0 or working.has(@start)
}

// The machine's last word, up to this time, was that it had stopped.
spec fn is_stopped(switches: [Switch], at: Int) -> Bool {
  last = switches.last() else return false
  if last.at <= at { last.is_stop } else { is_stopped(switches[..switches.size - 1], at) }
}

spec fn is_about_to_stop(switches: [Switch], halt_ms: Int, at: Int) -> Bool {
  any switch in switches { switch.is_stop and at < switch.at <= at + halt_ms }
}

pub spec fn is_normal(switches: [Switch], halt_ms: Int, at: Int) -> Bool {
  not is_stopped(switches, at) and not is_about_to_stop(switches, halt_ms, at)
}

// There's no normal production from `from` up to `to`.
pub spec fn is_abnormal(switches: [Switch], halt_ms: Int, from: Int, to: Int) -> Bool {
  every at in from..to { not is_normal(switches, halt_ms, at) }
}

// Normal production went on right up to `normal_until`, unless nothing is known of the time before.
spec fn Stoppage.was_normal_until(self, switches: [Switch], halt_ms: Int) -> Bool {
  switches.first()?.at == @normal_until
    or (@normal_until + halt_ms <= @start and is_normal(switches, halt_ms, @normal_until - 1))
}

// The halt is the last `halt_ms` of the run that began at `run_start`, or all of a shorter one.
spec fn Stoppage.ends_run(self, run_start: Millis?, halt_ms: Int) -> Bool {
  @halt_start == if run_start is some(at) { max(at, @start - halt_ms) } else { @start - halt_ms }
    and @normal_until <= @halt_start <= @start
}

spec fn Stoppage.follows(self, before: Stoppage, halt_ms: Int) -> Bool {
  before.end is some(restart)
    and @normal_until == if @start - restart <= halt_ms { before.normal_until } else { @halt_start }
}

spec fn has_stop_at(switches: [Switch], at: Int) -> Bool {
  any switch in switches { switch.is_stop and switch.at == at }
}

spec fn Stoppage.takes_in(self, at: Int) -> Bool { @start <= at <= (@end else at) }

// When the run began that comes before the stoppage at this position, if that's known.
spec fn run_start_before(stoppages: [Stoppage], position: Int, switches: [Switch]) -> Millis? {
  if stoppages.get(position - 1) is some(before) { return before.end }
  if switches.first() is some(first) and not first.is_stop { first.at } else { none }
}

// A repeated stop or start changes nothing.
pub fn stoppages_of(switches: [Switch], halt_ms: HaltMs) -> List<Stoppage> {
  require every i in 1..switches.size { switches[i - 1].at <= switches[i].at }

  // Every stopped millisecond is in exactly one stoppage, and no other is in any.
  claim every at: Int {
    result.count(stoppage => stoppage.covers(at)) == if is_stopped(switches, at) { 1 } else { 0 }
  }

  // Each begins at a stop, and no stop is left out, even if the machine restarted at once.
  claim every stoppage in result { has_stop_at(switches, stoppage.start) }
  claim every switch in switches {
    if switch.is_stop {
      any it in result { it.takes_in(switch.at) }
    }
  }

  // There's no normal production between `normal_until` and the stop.
  claim every stoppage in result {
    is_abnormal(switches, halt_ms, stoppage.normal_until, stoppage.start)
  }

  claim every stoppage in result { stoppage.was_normal_until(switches, halt_ms) }
  claim every i, stoppage in result {
    stoppage.ends_run(run_start_before(result, i, switches), halt_ms)
  }

  // A run that's no longer than the halt adds no normal production.
  claim every i in 1..result.size { result[i].follows(result[i - 1], halt_ms) }

  var ended = List<Stoppage>(), unended: Stoppage? = none, run_start: Millis? = none
  for done, switch in switches {
    invariant if unended is some(it) { it.end is none and it.start <= switches[done - 1].at }
    invariant every it in ended {
      done > 0 and it.end is some(end) and it.start <= end <= switches[done - 1].at
    }

    invariant every at: Int {
      ended.count(it => it.covers(at)) + (if unended is some(it) and it.covers(at) { 1 } else { 0 })
        == if is_stopped(switches[..done], at) { 1 } else { 0 }
    }

    invariant every it in ended { has_stop_at(switches, it.start) }
    invariant if unended is some(it) { has_stop_at(switches, it.start) }
    invariant every stop in switches[..done] {
      if stop.is_stop {
        (unended is some(it) and it.takes_in(stop.at)) or any it in ended { it.takes_in(stop.at) }
      }
    }

    invariant every it in ended {
      is_abnormal(switches[..done], halt_ms, it.normal_until, it.start)
    }

    invariant if unended is some(it) {
      is_abnormal(switches[..done], halt_ms, it.normal_until, it.start)
    }

    invariant every it in ended { it.was_normal_until(switches[..done], halt_ms) }
    invariant if unended is some(it) { it.was_normal_until(switches[..done], halt_ms) }
    invariant if unended is none {
      every it in switches[..done] {
        if it.is_stop { run_start is some(at) and it.at <= at }
      }
    }

    invariant (done == 0) == (unended is none and run_start is none)
    invariant if done > 0 { run_start == run_start_before(ended, ended.size, switches) }
    invariant every i, it in ended { it.ends_run(run_start_before(ended, i, switches), halt_ms) }
    invariant if unended is some(it) { it.ends_run(run_start, halt_ms) }
    invariant if unended is some(it) and ended.last() is some(before) {
      it.follows(before, halt_ms)
    }

    if unended is some(stoppage) {
      if switch.is_stop { continue }
      ended.push(Stoppage { ..stoppage, end: switch.at })
      unended = none
      run_start = switch.at
    } else if switch.is_stop {
      // The moment before the halt is normal production, if the run had begun by then.
      spec before_halt = switch.at - halt_ms - 1
      prove if (run_start else before_halt) <= before_halt {
        not is_stopped(switches[..done + 1], before_halt)
      }

      unended = begin(switch.at, halt_ms, run_start, ended.last()?.normal_until)
    } else if run_start is none {
      run_start = switch.at
    }
  }

  if unended is some(stoppage) { ended.push(stoppage) }
  ended
}

fn begin(
  start: Millis,
  halt_ms: HaltMs,
  run_start: Millis?,
  normal_until_before: Int?,
) -> Stoppage {
  if run_start is some(restart) and start - restart <= halt_ms {
    return Stoppage {
      start,
      end: none,
      halt_start: restart,
      normal_until: normal_until_before else restart,
    }
  }

  Stoppage { start, end: none, halt_start: start - halt_ms, normal_until: start - halt_ms }
}

// It has ended, and neither it nor the normal production before it ended later than the other's.
fn Stoppage.comes_before(self, other: Stoppage) -> Bool {
  @normal_until <= other.normal_until
    and @end is some(restart)
    and restart <= (other.end else restart)
}

pub fn are_in_turn(stoppages: [Stoppage]) -> Bool {
  every i in 1..stoppages.size { stoppages[i - 1].comes_before(stoppages[i]) }
}

// All the time from `from` to `to` lies between an end of normal production and a restart.
pub spec fn lies_in_lull(stoppages: [Stoppage], from: Int, to: Int) -> Bool {
  any it in stoppages { it.normal_until <= from and to <= (it.end else to) }
}

// Whether an alarm that's raised and cleared at these times was up in normal production. One that's
// cleared at once was up for that moment, unless it's the moment of a restart.
pub fn meets_normal_production(stoppages: [Stoppage], raised: Millis, cleared: Millis) -> Bool {
  claim if are_in_turn(stoppages) { result == not lies_in_lull(stoppages, raised, cleared) }

  prove if are_in_turn(stoppages) {
    every j in 0..stoppages.size {
      every i in 0..j { stoppages[i].comes_before(stoppages[j]) }
    }
  }

  begun = stoppages.partition_point(it => it.normal_until <= raised)
  latest = stoppages[..begun].last() else return true
  latest.end is some(restart) and restart < cleared
}

// From the first start or stop on, the lulls are just the time that isn't normal production. An
// instant is in one if the millisecond on either side of it is.
pub proof fn lulls_are_the_abnormal_time(switches: [Switch], halt_ms: HaltMs, at: Millis) {
  require every i in 1..switches.size { switches[i - 1].at <= switches[i].at }

  spec is_known = switches.first() is some(first) and first.at <= at
  spec is_amid_normal = is_normal(switches, halt_ms, at - 1) and is_normal(switches, halt_ms, at)
  claim if stoppages_of(switches, halt_ms) returns all {
    if lies_in_lull(all, at, at + 1) {
      not is_normal(switches, halt_ms, at)
    } else {
      is_normal(switches, halt_ms, at) or not is_known
    }
  }

  claim if stoppages_of(switches, halt_ms) returns all {
    if lies_in_lull(all, at, at) { not is_amid_normal } else { is_amid_normal or not is_known }
  }

  if stoppages_of(switches, halt_ms) returns all {
    prove is_stopped(switches, at) == any it in all { it.covers(at) }
    prove is_stopped(switches, at - 1) == any it in all { it.covers(at - 1) }
  }
}

// A period's stoppages take up exactly as much of it as the machine was stopped for.
pub proof fn stoppages_take_the_stopped_time(switches: [Switch], halt_ms: HaltMs, period: Period) {
  require every i in 1..switches.size { switches[i - 1].at <= switches[i].at }
  decreases period.to - period.from
  claim if stoppages_of(switches, halt_ms) returns all {
    all.sum(it => it.stopped_ms(period))
      == range_list(period.from, period.to).count(at => is_stopped(switches, at))
  }

  if period.from < period.to {
    shorter = Period { from: period.from, to: period.to - 1 }
    stoppages_take_the_stopped_time(switches, halt_ms, shorter)
    if stoppages_of(switches, halt_ms) returns all { one_ms_longer(all, shorter, period) }
  }
}

proof fn one_ms_longer(all: [Stoppage], shorter: Period, period: Period) {
  require shorter.from == period.from and shorter.to + 1 == period.to
  claim all.sum(it => it.stopped_ms(period))
    == all.sum(it => it.stopped_ms(shorter)) + all.count(it => it.covers(shorter.to))
}

proof fn stopped_time_is_counted(stoppage: Stoppage, period: Period) {
  decreases period.to - period.from
  claim stoppage.stopped_ms(period) == period.times().count(at => stoppage.covers(at))

  if period.from < period.to {
    stopped_time_is_counted(stoppage, Period { from: period.from, to: period.to - 1 })
  }
}

// Each stopped millisecond counts exactly once: as lost if it's working time, and otherwise as
// planned. `lost_ms` and `planned_ms` are the two cases of `ms_among`.
pub proof fn stopped_time_is_lost_or_planned(
  switches: [Switch],
  halt_ms: HaltMs,
  times: [Int],
  working: WorkingTime,
  is_working: Bool,
) {
  require every i in 1..switches.size { switches[i - 1].at <= switches[i].at }
  claim if stoppages_of(switches, halt_ms) returns all {
    all.sum(it => it.ms_among(times, working, is_working))
      == times.count(at => is_stopped(switches, at) and working.includes(at) == is_working)
  }

  if stoppages_of(switches, halt_ms) returns all {
    if times.size > 0 {
      stopped_time_is_lost_or_planned(
        switches,
        halt_ms,
        times[..times.size - 1],
        working,
        is_working,
      )
      one_more_time(all, times, working, is_working)
    }
  }
}

proof fn one_more_time(all: [Stoppage], times: [Int], working: WorkingTime, is_working: Bool) {
  require times.size > 0

  spec (earlier, last) = (times[..times.size - 1], times[times.size - 1])
  claim all.sum(it => it.ms_among(times, working, is_working))
    == all.sum(it => it.ms_among(earlier, working, is_working))
      + if working.includes(last) == is_working { all.count(it => it.covers(last)) } else { 0 }

  if all.size > 0 {
    one_more_time(all[..all.size - 1], times, working, is_working)
  }
}

// Cutting a period in two changes neither a stoppage's lost time nor its planned time, so long as
// the parts have the same working time as the whole.
pub proof fn cutting_changes_no_sum(
  stoppage: Stoppage,
  whole: WorkingTime,
  first: WorkingTime,
  second: WorkingTime,
) {
  require first.period.from == whole.period.from
    and first.period.to == second.period.from
    and second.period.to == whole.period.to
  require every at: Int {
    whole.includes(at) == (first.includes(at) or second.includes(at))
  }

  claim stoppage.lost_ms(whole) == stoppage.lost_ms(first) + stoppage.lost_ms(second)
  claim stoppage.planned_ms(whole) == stoppage.planned_ms(first) + stoppage.planned_ms(second)

  range_list_join(whole.period.from, first.period.to, whole.period.to)
}
