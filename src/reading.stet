// Decides how much of a machine's log each report reads. A report has to give the answer that the
// whole log would, at a cost that doesn't grow with other days' events. Nothing here is proved:
// scenes/random_reports.tests checks the first, and cause_reports.tests the second.
//
// Nothing that's worked out is ever stored, so an event that arrives late counts just as if it had
// been on time. A period depends on the time outside it in these ways:
//
// 1. A stoppage that reaches into the period is described whole, and failed restarts hand
//    candidates on. So the starts and stops are read back to the last run that had normal
//    production, and on to the first start that's at least a halt after the period.
// 2. What's standing is settled when normal production ends. So a stoppage's alarms are read from
//    then. The list shows all its alarms, and reads on to its end. A ranking needs only its cause,
//    and reads on to its deadline. Floods, followers and nuisances read just the period's alarms.
// 3. An alarm may have been up for years, or may flicker across either edge of what's read. So each
//    edge is moved out by the flicker's gap, and each code's last event before that is read too.
// 4. An alarm that was off for all of a short spell of normal production, but only as flicker, is
//    standing if it was up in an earlier spell. So step 2 begins earlier by as many spells as one
//    alarm has flickered across. The stoppages between those are the history's lead-up.
// 5. An alarm isn't harmless if a stop soon follows. So nuisances need the stops of the period's
//    aftermath too.
import ./access { Visible }
import ./analysis/alarms { Alarms, flicker_gap_ms }
import ./analysis/candidates { deadline }
import ./analysis/history { History }
import ./analysis/nuisances { aftermath_ms }
import ./analysis/period { Millis, Period }
import ./analysis/stoppages { Stoppage, stoppages_of, Switch }
import ./event_log { EventLog }

// For the list of stoppages. It's none if the period has no stoppage.
pub fn history_to_list(log: EventLog, visible: Visible, period: Period) -> History? {
  stoppages = stoppages_to_explain(log, visible, period)
  last = try stoppages.last()
  history_of(log, visible, stoppages, last.end)
}

// For a ranking. The first stoppage may have begun long before the period, and its alarms since its
// deadline bear on no cause. To skip those, it's given a history of its own, along with the failed
// restarts on either side of it. Only one history is in memory at a time.
pub inline fn map_histories_to_rank<T: Owned>(
  log: EventLog,
  visible: Visible,
  period: Period,
  summarize: fn(History) -> T,
) -> List<T> {
  all = stoppages_to_explain(log, visible, period)
  all.chunks_by(it => it.normal_until < period.from).map(stoppages => {
    until = deadline(stoppages[stoppages.size - 1], visible.machine.resolution_ms)
    summarize(history_of(log, visible, stoppages, until))
  })
}

// For floods, followers and nuisances.
pub fn alarms_in(log: EventLog, visible: Visible, period: Period) -> Alarms {
  var alarms = Alarms(visible.machine.resolution_ms)
  replay_alarms(log, visible, period.from, period.to, (code, at, is_raised) => {
    if is_raised { alarms.raise(code, at) } else { alarms.clear(code, at) }
  })

  alarms
}

// For nuisances (step 5).
pub fn stoppages_with_aftermath(log: EventLog, visible: Visible, period: Period) -> List<Stoppage> {
  stoppages_around(log, visible, Period { ..period, to: period.to + aftermath_ms })
}

// Each stoppage of the period in full, and perhaps a few more on either side (step 1).
fn stoppages_around(log: EventLog, visible: Visible, period: Period) -> List<Stoppage> {
  halt_ms = visible.machine.halt_ms
  var switches = List<Switch>(), run_end = period.from
  for switch in log.switches_before(visible, period.from) {
    switches.push(switch)
    if switch.is_stop { run_end = switch.at } else if run_end - switch.at > halt_ms { break }
  }

  switches.reverse()

  // A stop that's soon after the period is kept, since its halt began inside it.
  for switch in log.switches_from(visible, period.from) {
    is_late = switch.at >= period.to + halt_ms
    if is_late and switch.is_stop { continue }
    switches.push(switch)
    if is_late { break }
  }

  stoppages_of(switches, halt_ms)
}

// The period's stoppages, after any that hand their candidates on to the first of them.
fn stoppages_to_explain(log: EventLog, visible: Visible, period: Period) -> List<Stoppage> {
  all = stoppages_around(log, visible, period)
  first = all.first_where(it => it.is_in(period)) else return []
  all.filter(it => it.normal_until >= first.normal_until and it.start < period.to)
}

// These stoppages, with their alarms up to `to`, or to the end of the log (step 2).
fn history_of(log: EventLog, visible: Visible, stoppages: [Stoppage], to: Int?) -> History {
  require not stoppages.is_empty()

  lead_up = lead_up_to(log, visible, stoppages[0])
  var history = History(visible.machine.resolution_ms, lead_up + stoppages, lead_up.size)
  replay_alarms(log, visible, history.stoppages[0].normal_until, to, (code, at, is_raised) => {
    if is_raised { history.raise(code, at) } else { history.clear(code, at) }
  })

  history
}

// Of an occurrence that began before `from`, this only tells that it did (step 3).
fn replay_alarms(
  log: EventLog,
  visible: Visible,
  from: Int,
  to: Int?,
  record: fn(Str, Millis, Bool),
) {
  gap = flicker_gap_ms(visible.machine.resolution_ms)
  log.each_last_alarm(visible, before: from - gap, record)
  log.each_alarm_between(visible, from - gap, to.map(end => end + gap), record)
}

// Goes back for as long as one alarm has flickered across every spell of normal production, and
// returns the stoppage before each of those spells, oldest first (step 4).
fn lead_up_to(log: EventLog, visible: Visible, first: Stoppage) -> List<Stoppage> {
  gap = flicker_gap_ms(visible.machine.resolution_ms)
  var found = List<Stoppage>(), until = first.normal_until, unsettled = Set<Text>()
  loop {
    nearby = stoppages_around(log, visible, Period { from: until - gap, to: until })
    before = nearby.last_where(it => it.start < until) else break
    restart = before.end else panic("there was normal production after it")
    missing = flickering_across(log, visible, Period { from: restart, to: until }, gap)
    unsettled = if found.is_empty() { missing } else { unsettled.intersection(missing) }
    if unsettled.is_empty() { break }
    found.push(before)
    until = before.normal_until
  }

  found.reversed()
}

// The codes that were off for all of this spell, and may have been back in less than `gap`.
fn flickering_across(log: EventLog, visible: Visible, spell: Period, gap: Int) -> Set<Text> {
  var off = Set<Text>(), back = Set<Text>()
  if spell.to - spell.from >= gap { return back }
  log.each_alarm_between(visible, spell.to - gap, spell.from + gap, (code, at, is_raised) => {
    if not is_raised {
      if at <= spell.from { off.add(code) }
    } else if at < spell.to {
      _ = off.swap_remove(code)
    } else if off.has(code) {
      back.add(code)
    }
  })

  back
}
