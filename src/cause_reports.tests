// A model's ranking reads every customer's machines, and events are never removed. So if one odd
// log takes it over its memory limit, every engineer loses it.
import random
import tasks
import server/saved_state
import ./event_log { Event, Happening }
import ./learning { find_nuisances, learn_links }
import ./names { Code }
import ./state { ApiKey, Machine }

const mill = Machine { customer: "adler", model: "FZ-500", resolution_ms: 1000 }

fn state_with(steps: [(Int, Happening)]) -> State {
  var state = State {}, events = List<Event>()
  state.machines.insert("m1", mill)
  state.keys.insert("k1", ApiKey { hash: "1", holder: :machine("m1"), label: "a key" })
  for seq, (at, what) in steps { events.push(Event { at, seq, what }) }
  tx = saved_state.fake_tx("k1", Moment.epoch())
  _ = state.log.add(access.reporter_for(state, tx, "m1"), events, tx.now)
  state
}

// The test fails if the ranking needs more than `memory` bytes.
fn ranked_within(memory: Int, steps: [(Int, Happening)], period: Period) -> CausesReply {
  state = state_with(steps)
  machines = access.engineer().machines(state)
  tasks.isolated(
    limits: tasks.Limits { memory },
    () => ranked(state, machines, machines, period, ignored: []),
  )
}

fn code(number: Int) -> Code { number.zero_pad(64) }

test "a clock that's stuck doesn't take the ranking over its memory limit" {
  var steps = List.filled_by(500, i => (0, Happening.raised(code(i))))
  for _ in 0..500 { steps.append([(0, :stopped), (0, :started)]) }
  ranking = ranked_within(2 << 20, steps, Period { from: 0, to: 1 })
  expect ranking.causes.map(it => (it.codes.size, it.stoppages)) == [(500, 500)]
}

test "a ranking keeps one copy of the candidates that failed restarts hand on" {
  var steps = List.filled_by(500, i => (0, Happening.raised(code(i))))
  for at in 0..500_000 by 2_000 {
    steps.append([(at, :stopped), (at + 1, :started), (at + 1, :raised("AIR")), (at + 2, :stopped)])
    steps.append([(at + 3, :cleared("AIR")), (at + 1_900, :started)])
  }

  ranking = ranked_within(2 << 20, steps, Period { from: 0, to: 500_000 })
  expect ranking.causes.map(it => (it.codes.size, it.stoppages)) == [(501, 250), (500, 250)]
}

// Failed restarts can put one code in many causes, and the reply itself then outgrows the events.
fn codes_shown_again(steps: [(Int, Happening)], period: Period) -> Int {
  shown = ranked_within(1 << 30, steps, period).causes.flat_map(it => it.codes)
  shown.size - Set.of(shown).size
}

test "a ranking needs under a kilobyte for each event, and half of one for each code that it repeats" (
  seed: u64,
) {
  var rng = random.new(seed), steps = List<(Int, Happening)>(), at = 0
  (codes, events_a_timestamp) = (each(1, 2_000), each(1, 30, 1_000))
  longest_gap = 1 << rng.below(15)
  for _ in 0..2_000 {
    if rng.below(events_a_timestamp) == 0 { at += rng.between(1, longest_gap) }
    alarm = code(rng.below(codes))
    whats: [Happening; 4] = [:stopped, :started, :raised(alarm), :cleared(alarm)]
    steps.push((at, whats[rng.below(4)]))
  }

  period = Period { from: 0, to: at + 1 }
  ranking =
    ranked_within(steps.size * 1_000 + codes_shown_again(steps, period) * 500, steps, period)
  var switches = steps.map(it => it.1).filter(it => it is :stopped | :started)
  switches.dedup()
  expect ranking.causes.sum(it => it.stoppages) + ranking.unexplained.stoppages
    == switches.count(it => it is :stopped)
}

test "a ranking doesn't read all that a stopped machine has said since its period" {
  var steps: List<(Int, Happening)> = [(0, :started), (59_000, :raised("PUMP")), (60_000, :stopped)]
  for minute in 100..5_000 {
    steps.append([(minute * 60_000, :raised("DOOR")), (minute * 60_000 + 1, :cleared("DOOR"))])
  }

  ranking = ranked_within(200_000, steps, Period { from: 0, to: 61_000 })
  expect ranking.causes.map(it => "{it.codes.join(" ")} {it.lost_ms}") == ["PUMP 1000"]
}

test "a ranking only reads back through the short runs that one alarm has flickered across" {
  var steps = List<(Int, Happening)>()
  for run in 0..3_000 {
    (at, alarm) = (run * 20_000, code(run / 2 % 2))
    steps.append([(at, :cleared(alarm)), (at, :started), (at + 6_000, :raised(alarm))])
    steps.append([(at + 8_000, :stopped), (at + 9_000, :cleared(alarm))])
    steps.push((at + 19_999, :raised(code((run + 1) / 2 % 2))))
  }

  ranking = ranked_within(200_000, steps, Period { from: 59_988_000, to: 60_000_000 })
  expect ranking.causes.map(it => (it.codes, it.lost_ms)) == [([code(1)], 12_000)]
}

test "whenever a machine stops and starts, a report on its model doesn't grow with other days' alarms" {
  (minute, day) = (60_000, 24 * 3_600_000)
  period = Period { from: 4 * day, to: 4 * day + 10 * minute }
  times = [0, period.from - minute, period.from + minute, period.to + 1, 8 * day]
  var steps: List<(Int, Happening)> = [(times[each(0..5)], :stopped), (times[each(0..5)], :started)]
  for at in minute..8 * day by 4 * minute {
    steps.append([(at, :raised("DOOR")), (at + 1, :cleared("DOOR"))])
  }

  state = state_with(steps)
  machines = access.engineer().machines(state)
  (ranking, links, nuisances) = tasks.isolated(limits: tasks.Limits { memory: 100_000 }, () => {
    (
      ranked(state, machines, machines, period, ignored: []),
      learn_links(state, machines, period),
      find_nuisances(state, machines, period),
    )
  })

  (stop, restart) = (steps[0].0, steps[1].0)
  expect ranking.lost_ms == period.overlap_ms(stop, if restart < stop { none } else { restart })
  expect links.is_empty() and nuisances.is_empty()
}
