// The rankings of likely first causes, for a model or for one machine.
import json { Json }
import server/http { Request, SignedIn }
import server/verbs { Verbs }
import ./access { Visible }
import ./analysis/downtime { blames_none_of, Downtime, downtime_in }
import ./analysis/period { Period }
import ./analysis/ranking { Cause, Cost, Loss, rank }
import ./analysis/working_time { WorkingTime }
import ./ignoring { Ignoring }
import ./learning { lessons_for }
import ./names { Name }
import ./reading
import ./report_period { Asked }
import ./state { database, State }

pub fn add_routes(edit router: http.Router<Text>) {
  router.read("GET /models/:model/causes", rank_for_model)
  router.read("GET /machines/:serial/causes", rank_for_machine)
}

data CauseReply {
  codes: List<Text>,
  tied_followers: List<Text>,
  lost_ms: Int,
  stoppages: Int,
  machines: List<Text>,
  open_ms: Int,
  open_machines: List<Text>,
}

data Unexplained { lost_ms: Int, stoppages: Int, open_ms: Int, open_machines: List<Text> }

data CausesReply is Json {
  from: Moment,
  to: Moment,
  ignored: List<Text>,
  lost_ms: Int,
  planned_ms: Int,
  working_ms: Int,
  causes: List<CauseReply>,
  unexplained: Unexplained,
}

fn cause_reply(cause: Cause) -> CauseReply {
  claim result.codes == cause.codes and result.lost_ms == cause.cost.lost_ms
  claim result.open_ms == cause.cost.unended_ms
  claim every code: Text {
    result.tied_followers.has(code) == cause.tied_followers.has(code)
  }

  CauseReply {
    codes: cause.codes,
    tied_followers: cause.tied_followers.keys().sorted(),
    lost_ms: cause.cost.lost_ms,
    stoppages: cause.cost.stoppages,
    machines: cause.machines.keys().sorted(),
    open_ms: cause.cost.unended_ms,
    open_machines: cause.cost.unended_machines.keys().sorted(),
  }
}

fn unexplained_reply(cost: Cost) -> Unexplained {
  Unexplained {
    lost_ms: cost.lost_ms,
    stoppages: cost.stoppages,
    open_ms: cost.unended_ms,
    open_machines: cost.unended_machines.keys().sorted(),
  }
}

fn downtimes_of(
  state: State,
  machine: Visible,
  working: WorkingTime,
  ignored: [Text],
) -> List<Downtime> {
  claim every it in result { blames_none_of(it.losses, ignored) }

  reading.map_histories_to_rank(state.log, machine, working.period, history => {
    downtime_in(machine.serial, history, working, ignored)
  })
}

// Ranks the stoppages of `machines`, by what `teachers` have taught.
fn ranked(
  state: State,
  machines: [Visible],
  teachers: [Visible],
  period: Period,
  ignored: [Text],
) -> CausesReply {
  claim result.causes.sum(it => it.lost_ms) + result.unexplained.lost_ms == result.lost_ms
  claim every cause in result.causes {
    every code in ignored {
      not cause.codes.has(code) and not cause.tied_followers.has(code)
    }
  }

  var losses = List<Loss>(), planned_ms = 0, working_ms = 0
  for machine in machines {
    invariant blames_none_of(losses, ignored)

    working = state.calendars.working_time(machine, period)
    working_ms += working.total_ms()
    for downtime in take downtimes_of(state, machine, working, ignored) {
      planned_ms += downtime.planned_ms
      losses.append(downtime.losses)
    }
  }

  has_ties = losses.any(it => it.candidates.size > 1)
  ranking = rank(losses, lessons_for(state, teachers, period, has_ties))
  prove every cause in ranking.causes {
    every code in ignored {
      not cause.codes.has(code) and not cause.tied_followers.has(code)
    }
  }

  CausesReply {
    from: Moment.from_ms(period.from),
    to: Moment.from_ms(period.to),
    ignored,
    lost_ms: losses.sum(it => it.cost.lost_ms),
    planned_ms,
    working_ms,
    causes: ranking.causes.map(cause => cause_reply(cause)),
    unexplained: unexplained_reply(ranking.unexplained),
  }
}

fn rank_for_model(
  caller: SignedIn<Text>,
  request: Request,
  model: Name,
  asked: Asked,
  ignoring: Ignoring,
) -> CausesReply {
  period = asked.period(Clock.now())
  database.read(request, state => {
    machines = access.viewer_for(state, caller).machines_of(state, model)
    ranked(state, machines, teachers: machines, period, ignoring.codes())
  })
}

fn rank_for_machine(
  caller: SignedIn<Text>,
  request: Request,
  serial: Name,
  asked: Asked,
  ignoring: Ignoring,
) -> CausesReply {
  period = asked.period(Clock.now())
  database.read(request, state => {
    viewer = access.viewer_for(state, caller)
    machine = viewer.machine(state, serial)
    teachers = viewer.machines_of(state, machine.machine.model)
    ranked(state, [machine], teachers, period, ignoring.codes())
  })
}
