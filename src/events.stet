// The route that machines post their events to.
import error
import json { Json }
import server/http { Request, Response, SignedIn }
import server/verbs { Verbs }
import ./access
import ./event_log { Event, Happening }
import ./names { Code, Name }
import ./state { database }

// A clock that's in the wrong time zone is let through, but not one that's days ahead.
const max_clock_lead = 24h

// 2015-01-01T00:00:00Z. An earlier time is from a clock that was reset, and would invent lost time.
const earliest_time = Moment.from_seconds(1_420_070_400)

pub fn add_routes(edit router: http.Router<Text>) {
  // A post that has arrived is saved even if the machine has lost its connection since.
  router.with(http.Options { max_body: 1 << 20, slow: :finish }, group => {
    group.write("POST /machines/:serial/events", post)
  })
}

type Kind = alarm_raised | alarm_cleared | production_stopped | production_started
type Seq = Int where it >= 0
data SentEvent { at: Moment, seq: Seq, kind: Kind, code: Code? }

type SentEvents = List<SentEvent> where it.size <= 5_000
data Batch is Json { events: SentEvents }
data Receipt is Json { added: Int, already_known: Int }

// `position` is for the error's message.
fn SentEvent.checked(self, position: Int, now: Moment) -> Event {
  // An event's time is from 2015 on, and a day ahead at most. No such time is a reason to refuse
  // it.
  spec is_plausible = 1_420_070_400_000 <= @at.ms() and @at <= now + 24h
  claim succeeds
    == (is_plausible and (@kind is :alarm_raised | :alarm_cleared) == (@code is not none))
  claim if succeeds { result.at == @at.ms() }

  if @at < earliest_time {
    fail error.bad_request("events[{position}] is before 2015.", code: "clock_behind")
  }

  if @at > now + max_clock_lead {
    fail error.bad_request(
      "events[{position}] is more than a day in the future.",
      code: "clock_ahead",
    )
  }

  what: Happening = match (@kind, @code) {
    (:alarm_raised, some(code)) => :raised(code)
    (:alarm_cleared, some(code)) => :cleared(code)
    (:production_stopped, none) => :stopped
    (:production_started, none) => :started
    (_, none) => fail error.bad_request("events[{position}] is an alarm, and needs a code.")
    (_, some(_)) => fail error.bad_request("events[{position}] isn't an alarm, and takes no code.")
  }

  Event { at: @at.ms(), seq: @seq, what }
}

fn post(caller: SignedIn<Text>, request: Request, serial: Name, batch: Batch) -> Response {
  database.write(request, caller, (state, tx) => {
    reporter = access.reporter_for(state, tx, serial)
    var events = List<Event>()
    for position, sent in batch.events { events.push(sent.checked(position, tx.now)) }
    added = state.log.add(reporter, events, tx.now)
    http.json_of(200, Receipt { added, already_known: events.size - added })
  })
}
