// A story is a machine's log, such as "0 start, 59.5 +A, 60 stop, 70 -A". `+A` raises A and `-A`
// clears it. A time is in seconds from `story_start`, or else is one that `november` takes.
import json
import time
import server/scenarios { Reply, TestClient }
import ../slow_model { Step }
import ./server { install }

// Scenes begin on 1 March 2027, and stories on the day before.
pub const story_start = Moment.from_seconds(1_803_772_800)

pub fn at(seconds: F64) -> Moment {
  story_start + Duration.from_ms((seconds * 1000.0).round().to_int() else panic("too late"))
}

// A day and a time in Berlin in November 2026, such as "05T06:00:00".
fn november(local: Str) -> Moment { time.parse("2026-11-{local}+01:00") else panic("not a time") }

pub fn steps_of(story: Str) -> List<Step> {
  story.split_text(", ").map(step => {
    [time, what] = step.words().list() else panic("a step is a time and what happened")
    moment = if time.to_float() is some(seconds) { at(seconds) } else { november(time) }
    Step { at: moment.ms(), what }
  })
}

pub fn event_of(step: Step, seq: Int) -> Text {
  event = json.object().put("at", "{Moment.from_ms(step.at)}").put("seq", seq)
  match step.what[0] {
    '+' => event.put("kind", "alarm_raised").put("code", step.what[1..]).finish()
    '-' => event.put("kind", "alarm_cleared").put("code", step.what[1..]).finish()
    else => event.put(
      "kind",
      if step.what == "stop" { "production_stopped" } else { "production_started" },
    ).finish()
  }
}

// Their `seq` goes in the order of the steps.
pub fn events_of(steps: [Step]) -> List<Text> {
  List.filled_by(steps.size, seq => event_of(steps[seq], seq))
}

pub fn batch_of(events: [Text]) -> Text { `{"events":[` + events.join(",") + "]}" }

// A machine's client is named after its serial number.
pub fn post_events(machine: TestClient, events: [Text]) -> Reply {
  machine.post("/machines/{machine.name}/events", batch_of(events))
}

pub fn post_story(machine: TestClient, story: Str) -> Reply {
  post_events(machine, events_of(steps_of(story)))
}

// Posts a story that has to be accepted.
pub fn tell(machine: TestClient, story: Str) { expect post_story(machine, story).status() == 200 }

// Installs a machine of a model that's named after it, and tells its story.
pub fn install_alone(serial: Str, story: Str) { tell(install(serial, "adler", serial), story) }

// Five times, PUMP is followed by FLOW and stops the machine for a minute.
pub fn teach(machine: TestClient) -> Reply {
  stops = [1000, 2000, 3000, 4000, 5000].map(t => {
    "{t} +PUMP, {t}.2 +FLOW, {t + 1} stop, {t + 30} -PUMP, {t + 30} -FLOW, {t + 61} start"
  })

  reply = post_story(machine, stops.join(", "))
  expect reply.status() == 200
  reply
}

// A query for the period between these seconds of a story.
pub fn between(from: F64, to: F64) -> Text { "from={at(from)}&to={at(to)}" }

pub fn in_november(from: Str, to: Str) -> Text { "from={november(from)}&to={november(to)}" }

pub const first_2000_seconds = between(0.0, 2000.0)

// The query for this period, with each of these words ignored.
pub fn ignoring(codes: Str, period: Str = first_2000_seconds) -> Text {
  period + codes.words().map(code => "&ignore={code}").join("")
}
