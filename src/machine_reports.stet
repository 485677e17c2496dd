// The reports on one machine.
import json { Json }
import server/http { Request, SignedIn }
import server/verbs { Verbs }
import ./access { Visible }
import ./analysis/alarms { Occurrence }
import ./analysis/diagnoses { diagnoses_in, Diagnosis }
import ./analysis/floods { floods_in }
import ./analysis/lessons { Lessons }
import ./analysis/period { Period }
import ./analysis/working_time { WorkingTime }
import ./ignoring { Ignoring }
import ./learning { lessons_for }
import ./names { Name }
import ./reading
import ./report_period { Asked }
import ./state { database, State }

pub fn add_routes(edit router: http.Router<Text>) {
  router.read("GET /machines/:serial/stoppages", list_stoppages)
  router.read("GET /machines/:serial/floods", list_floods)
}

data RaisedReply { code: Text, first_raised_at: Moment, raises: Int }

data StoppageReply {
  start: Moment,
  end: Moment?,
  lost_ms: Int,
  planned_ms: Int,
  candidates: List<Text>,
  likely: List<Text>,
  standing: List<Text>,
  alarms: List<RaisedReply>,
}

StoppageReply is Json { writes_null = true }

data StoppagesReply is Json {
  from: Moment,
  to: Moment,
  ignored: List<Text>,
  lost_ms: Int,
  planned_ms: Int,
  working_ms: Int,
  stoppages: List<StoppageReply>,
}

fn stoppage_reply(diagnosis: Diagnosis, lessons: Lessons, working: WorkingTime) -> StoppageReply {
  // It describes all of the stoppage, whatever the period and the calendar, and hides no candidate.
  claim result.start.ms() == diagnosis.stoppage.start
  claim result.end.map(end => end.ms()) == diagnosis.stoppage.end
  claim result.lost_ms == diagnosis.stoppage.lost_ms(working)
  claim result.lost_ms + result.planned_ms == diagnosis.stoppage.stopped_ms(working.period)
  claim result.candidates == diagnosis.candidates
  claim result.likely == lessons.likely_among(diagnosis.candidates)

  Diagnosis { stoppage, candidates, standing, raised } = diagnosis
  StoppageReply {
    start: Moment.from_ms(stoppage.start),
    end: stoppage.end.map(end => Moment.from_ms(end)),
    lost_ms: stoppage.lost_ms(working),
    planned_ms: stoppage.planned_ms(working),
    candidates,
    likely: lessons.likely(candidates),
    standing,
    alarms: raised.map(it => RaisedReply {
      code: it.code,
      first_raised_at: Moment.from_ms(it.first_at),
      raises: it.raises,
    }),
  }
}

fn diagnose(state: State, machine: Visible, period: Period, ignored: [Text]) -> List<Diagnosis> {
  history = reading.history_to_list(state.log, machine, period) else return []
  diagnoses_in(history, period, ignored)
}

fn list_stoppages(
  caller: SignedIn<Text>,
  request: Request,
  serial: Name,
  asked: Asked,
  ignoring: Ignoring,
) -> StoppagesReply {
  period = asked.period(Clock.now())
  ignored = ignoring.codes()
  database.read(request, state => {
    viewer = access.viewer_for(state, caller)
    machine = viewer.machine(state, serial)
    diagnoses = diagnose(state, machine, period, ignored)
    has_ties = diagnoses.any(it => it.candidates.size > 1)
    lessons = lessons_for(state, viewer.machines_of(state, machine.machine.model), period, has_ties)
    working = state.calendars.working_time(machine, period)
    stoppages = diagnoses.map(it => stoppage_reply(it, lessons, working))
    StoppagesReply {
      from: Moment.from_ms(period.from),
      to: Moment.from_ms(period.to),
      ignored,
      lost_ms: stoppages.sum(it => it.lost_ms),
      planned_ms: stoppages.sum(it => it.planned_ms),
      working_ms: working.total_ms(),
      stoppages,
    }
  })
}

data OccurrenceReply { code: Text, raised_at: Moment, cleared_at: Moment?, raises: Int }
OccurrenceReply is Json { writes_null = true }

data FloodReply { alarms: List<OccurrenceReply> }
data FloodsReply is Json { from: Moment, to: Moment, floods: List<FloodReply> }

// An occurrence as it was at the end of the period.
fn occurrence_reply(occurrence: Occurrence, raises: Int, period: Period) -> OccurrenceReply {
  cleared_at: Moment? = if occurrence.cleared is some(at) and at < period.to {
    Moment.from_ms(at)
  } else {
    none
  }

  OccurrenceReply {
    code: occurrence.code,
    raised_at: Moment.from_ms(occurrence.start),
    cleared_at,
    raises,
  }
}

fn list_floods(
  caller: SignedIn<Text>,
  request: Request,
  serial: Name,
  asked: Asked,
) -> FloodsReply {
  period = asked.period(Clock.now())
  database.read(request, state => {
    machine = access.viewer_for(state, caller).machine(state, serial)
    alarms = reading.alarms_in(state.log, machine, period)
    raises = alarms.raise_counts(period)
    floods = floods_in(alarms, period).map(flood => {
      FloodReply {
        alarms: flood.occurrences.map(
          i => occurrence_reply(alarms.occurrences[i], raises[i], period)
        ),
      }
    })

    FloodsReply { from: Moment.from_ms(period.from), to: Moment.from_ms(period.to), floods }
  })
}
