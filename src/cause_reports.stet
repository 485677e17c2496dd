// The rankings of likely first causes, for a model or for one machine.
import json { Json }
import server/http { Request, SignedIn }
import server/verbs { Verbs }
import ./access { Visible }
import ./analysis/candidates { candidates_for, candidates_of_last, deadline }
import ./analysis/history { History }
import ./analysis/period { Period }
import ./analysis/ranking { Cause, Loss, rank }
import ./analysis/stoppages { Stoppage }
import ./learning { lessons_for }
import ./names { Name }
import ./report_period { Asked }
import ./state { database, State }

pub fn add_routes(edit router: http.Router<Text>) {
  router.read("GET /models/:model/causes", rank_for_model)
  router.read("GET /machines/:serial/causes", rank_for_machine)
}

data CauseReply {
  codes: List<Text>,
  tied_followers: List<Text>,
  lost_ms: Int,
  stoppages: Int,
  machines: List<Text>,
}

data Unexplained { lost_ms: Int, stoppages: Int }

data CausesReply is Json {
  from: Moment,
  to: Moment,
  lost_ms: Int,
  causes: List<CauseReply>,
  unexplained: Unexplained,
}

fn cause_reply(cause: Cause) -> CauseReply {
  claim result.codes == cause.codes and result.lost_ms == cause.lost_ms
  claim every code: Text {
    result.tied_followers.has(code) == cause.tied_followers.has(code)
  }

  CauseReply {
    codes: cause.codes,
    tied_followers: cause.tied_followers.keys().sorted(),
    lost_ms: cause.lost_ms,
    stoppages: cause.stoppages,
    machines: cause.machines.keys().sorted(),
  }
}

// A stuck clock or failed restarts can give thousands of stoppages the same thousands of
// candidates. So stoppages with the same candidates share a Loss.
fn losses_in(serial: Str, history: History) -> List<Loss> {
  spec runs = history.stoppages.chunks_by(it => it)
  claim result.sum(it => it.lost_ms) == history.stoppages.sum(it => it.stopped_ms(history.period))
  claim result.sum(it => it.stoppages) == history.stoppages.count(it => it.is_in(history.period))
  claim every loss in result {
    loss.serial == serial
      and (loss.lost_ms, loss.stoppages) == share_of(loss.candidates, runs, history)
  }

  var losses = Map<List<Text>, Loss>(), candidates = List<Text>()
  for done, alike in history.stoppages.chunks_by(it => it) {
    invariant candidates == candidates_of_last(runs[..done], history.alarms)
    invariant every codes, loss in losses { loss.serial == serial and loss.candidates == codes }
    invariant every codes: List<Text> {
      (losses.get(codes)?.lost_ms else 0, losses.get(codes)?.stoppages else 0)
        == share_of(codes, runs[..done], history)
    }

    invariant losses.values().sum(it => it.lost_ms)
      == runs[..done].sum(run => run.sum(it => it.stopped_ms(history.period)))
    invariant losses.values().sum(it => it.stoppages)
      == runs[..done].sum(run => run.sum(it => if it.is_in(history.period) { 1 } else { 0 }))

    stoppage = alike[0]
    proof alike_stoppages_add_up(alike, stoppage, history.period)
    candidates = candidates_for(stoppage, candidates, history.alarms)
    if not stoppage.is_in(history.period) { continue }
    lost_ms = alike.size * stoppage.stopped_ms(history.period)
    if edit losses.get(candidates) is some(loss) {
      loss.lost_ms += lost_ms
      loss.stoppages += alike.size
    } else {
      losses[candidates] = Loss { serial, candidates, lost_ms, stoppages: alike.size }
    }
  }

  proof sum_by_pieces(history.stoppages, runs, it => it.stopped_ms(history.period))
  proof sum_by_pieces(history.stoppages, runs, it => if it.is_in(history.period) { 1 } else { 0 })
  losses.values()
}

// The lost time and the number of the period's stoppages that have just these candidates.
spec fn share_of(candidates: [Text], runs: [[Stoppage]], history: History) -> (Int, Int) {
  alike = runs.last() else return (0, 0)
  (ms, count) = share_of(candidates, runs[..runs.size - 1], history)
  if candidates_of_last(runs, history.alarms) != candidates { return (ms, count) }
  (
    ms + alike.sum(it => it.stopped_ms(history.period)),
    count + alike.count(it => it.is_in(history.period)),
  )
}

proof fn alike_stoppages_add_up(alike: [Stoppage], stoppage: Stoppage, period: Period) {
  require every it in alike { it == stoppage }
  claim alike.sum(it => it.stopped_ms(period)) == alike.size * stoppage.stopped_ms(period)

  if alike.size > 0 {
    alike_stoppages_add_up(alike[..alike.size - 1], stoppage, period)
  }
}

// A stoppage may have begun long before the period, and may go on long after it. Only the alarms up
// to its deadline bear on its cause, so one that began earlier is read apart from the rest, along
// with the failed restarts on either side of it.
fn losses_of(state: State, machine: Visible, period: Period) -> List<Loss> {
  all = state.log.stoppages_to_explain(machine, period)
  all.chunks_by(it => it.normal_until < period.from).flat_map(stoppages => {
    until = deadline(stoppages[stoppages.size - 1], machine.machine.resolution_ms)
    alarms = state.log.alarms(machine, stoppages[0].normal_until, until)
    losses_in(machine.serial, History { period, stoppages, alarms })
  })
}

// Ranks the stoppages of `machines`, by what `teachers` have taught.
fn ranked(state: State, machines: [Visible], teachers: [Visible], period: Period) -> CausesReply {
  claim result.causes.sum(it => it.lost_ms) + result.unexplained.lost_ms == result.lost_ms

  losses = machines.flat_map(machine => losses_of(state, machine, period))
  has_ties = losses.any(it => it.candidates.size > 1)
  ranking = rank(losses, lessons_for(state, teachers, period, has_ties))
  CausesReply {
    from: Moment.from_ms(period.from),
    to: Moment.from_ms(period.to),
    lost_ms: losses.sum(it => it.lost_ms),
    causes: ranking.causes.map(cause => cause_reply(cause)),
    unexplained: Unexplained {
      lost_ms: ranking.unexplained_ms,
      stoppages: ranking.unexplained_stoppages,
    },
  }
}

fn rank_for_model(
  caller: SignedIn<Text>,
  request: Request,
  model: Name,
  asked: Asked,
) -> CausesReply {
  period = asked.period(Clock.now())
  database.read(request, state => {
    machines = access.viewer_for(state, caller).machines_of(state, model)
    ranked(state, machines, teachers: machines, period)
  })
}

fn rank_for_machine(
  caller: SignedIn<Text>,
  request: Request,
  serial: Name,
  asked: Asked,
) -> CausesReply {
  period = asked.period(Clock.now())
  database.read(request, state => {
    viewer = access.viewer_for(state, caller)
    machine = viewer.machine(state, serial)
    teachers = viewer.machines_of(state, machine.machine.model)
    ranked(state, [machine], teachers, period)
  })
}
