import ./stoppages { stoppages_of, Switch }

// Reads a story such as "0 start, 59000 +A, 59100 -A, 60000 stop", and returns the candidates for
// its last stoppage. `ignoring` has codes with spaces between them.
fn named(
  story: Str,
  resolution_ms: ResolutionMs = 1,
  halt_ms: HaltMs = 5_000,
  ignoring: Str = "",
) -> Text {
  steps = story.split_text(", ").map(step => {
    [time, what] = step.words().list() else panic("a step is a time and what happened")
    (time.to_int() else panic("a time is a number"), Text(what))
  })

  switches = steps
    .filter(it => it.1 is "start" | "stop")
    .map(((at, what)) => Switch { at, is_stop: what == "stop" })
  var history = History(resolution_ms, stoppages_of(switches, halt_ms))
  for (at, what) in steps {
    if what.strip_prefix("+") is some(code) { history.raise(code, at) }
    if what.strip_prefix("-") is some(code) { history.clear(code, at) }
  }

  ignored = ignoring.words().map(code => Text(code))
  var previous: Explained? = none
  for stoppage in history.stoppages {
    previous = Explained {
      stoppage,
      candidates: candidates_for(stoppage, previous, history, ignored),
    }
  }

  handed_on_by(previous).join(" ")
}

test "the first new alarm is named" {
  expect named("0 start, 59000 +B, 59001 +A, 60000 stop") == "B"
  expect named("0 start, 55000 +A, 55010 -A, 59000 +B, 60000 stop") == "A"
}

test "an alarm that stood during normal production is never named" {
  expect named("0 start, 54999 +W, 59000 +A, 60000 stop") == "A"
  expect named("0 start, 100 +W, 60000 stop") == ""
  expect named("0 start, 100 +W, 58000 -W, 58500 +W, 59000 +A, 60000 stop") == "A"
  expect named("0 start, 100 +W, 58500 +W, 59000 +A, 60000 stop") == "A"
  expect named("0 start, 58000 -W, 58500 +W, 59000 +A, 60000 stop") == "A"
}

test "a longer halt reaches an earlier tick, and names a bystander too" {
  expect named("0 start, 60000 +A, 120000 +B, 120000 stop", 60_000) == "B"
  expect named("0 start, 60000 +A, 120000 +B, 120000 stop", 60_000, halt_ms: 60_000) == "A"
  expect named("0 start, 70000 +DOOR, 119000 +A, 120000 stop", halt_ms: 60_000) == "DOOR"
}

test "alarms that the clock can't order are all named" {
  expect named("0 start, 59000 +C, 59000 +A, 59000 +B, 60000 +D, 60000 stop", 1000) == "A B C"
  expect named("0 start, 59000 +B, 59099 +A, 59100 +C, 60000 stop", 100) == "A B"
  expect named("0 start, 59000 +A, 59000 -A, 59000 +A, 60000 stop", 1000) == "A"
}

test "the reason may be logged just after the stop, but not after the restart" {
  expect named("0 start, 60000 stop, 62000 +A") == "A"
  expect named("0 start, 60000 stop, 62001 +A") == ""
  expect named("0 start, 60000 stop, 69999 +A", 10_000) == "A"
  expect named("0 start, 60000 stop, 61000 start, 61000 +A") == ""
  expect named("0 start, 60000 +A, 60000 stop, 60000 start", 1000) == "A"
}

test "a fault that comes straight back after a restart is named again" {
  first = "0 start, 100 +W, 59000 +A, 60000 stop, 70000 +DOOR, 90000 -A, 90000 -DOOR, 90000 -W"
  expect named("{first}, 91000 start, 91500 +W, 92000 +A, 92500 +B, 93000 stop") == "A"
}

test "a fault is named for a failed restart if it's up from before its start until after its stop" {
  first = "0 start, 59000 +A, 60000 stop"
  expect named("{first}, 90000 start, 90001 +B, 95000 stop, 95001 -A") == "A"
  expect named("{first}, 90000 start, 90001 +B, 95000 stop, 95000 -A") == "B"
  expect named("{first}, 90000 start, 90001 +B, 95001 stop") == "B"
  expect named("{first}, 90000 start, 90000 -A, 90001 +B, 95000 stop") == "B"
  expect named("{first}, 90000 start, 90001 +B, 91000 -A, 91000 +A, 95000 stop") == "B"
  expect named("{first}, 70000 -A, 89999 +A, 90000 start, 90001 +B, 95000 stop") == "A"
  expect named("{first}, 90000 start, 90000 +B, 95000 stop") == "A B"
}

test "only the candidates of the stoppage just before are handed on" {
  // DOOR is added, as a fault that arose in the stoppage, but neither F nor A is handed on.
  first = "0 start, 59000 +A, 59500 +F, 60000 stop, 70000 +DOOR, 80000 -A"
  expect named("{first}, 90000 start, 92000 stop") == "DOOR"
  expect named("{first}, 90000 start, 92000 stop, 99000 +A, 100000 start, 102000 stop") == "DOOR"

  shut = "{first}, 81000 -DOOR, 90000 start, 92000 stop"
  expect named(shut) == ""
  expect named("{shut}, 94000 +B, 94001 +A, 100000 start, 102000 stop") == "B"
}

test "a fault that arose in a stoppage is added if it was too late for it, and stays up" {
  (first, retry) = ("0 start, 59000 +A, 60000 stop, 60001 -A", "90000 start, 91000 +B, 93000 stop")
  expect named("{first}, 62000 +X, {retry}") == "B"
  expect named("{first}, 62001 +X, {retry}") == "B X"
  expect named("{first}, 62000 +X, 63000 -X, 73000 +X, {retry}") == "B"
  expect named("{first}, 62000 +X, 63000 -X, 73001 +X, {retry}") == "B X"
  expect named("{first}, 62001 +X, {retry}, 93000 -X") == "B"
  expect named("{first}, 62001 -X, 62002 +X, {retry}") == "B"
  expect named("{first}, 62001 +X, 90000 start, 91000 +B, 95001 stop") == "B"
}

test "an added fault is handed on like any other candidate" {
  first = "0 start, 60000 stop, 70000 +X, 90000 start, 91000 +B, 93000 stop"
  expect named("{first}, 100000 start, 101000 +C, 103000 stop") == "B X"
  expect named("{first}, 99000 -B, 100000 start, 101000 +B, 103000 stop") == "X"
}

test "a fault is handed on however soon after a repeated clearing it came back" {
  first = "0 start, 59000 +A, 60000 stop, 61000 -A, 80000 -A"
  expect named("{first}, 90000 +A, 100000 start, 102000 stop") == "A"
  expect named("{first}, 90001 +A, 100000 start, 102000 stop") == "A"
}

test "a standing alarm stays ruled out through any resets, until production runs without it" {
  reset = "0 start, 100 +W, 59000 +A, 60000 stop, 70000 -W, 70000 -A, 85000 -A"
  retry = "100000 start, 100500 +W, 101000 +A, 102000 stop, 110000 -W, 110000 -A"
  expect named("{reset}, {retry}") == "A"
  expect named("{reset}, {retry}, 200000 start, 204000 +W, 204500 +A, 205000 stop") == "A"
  expect named("{reset}, {retry}, 200000 start, 204000 +W, 204500 +A, 205001 stop") == "W"
}

test "a fault that flickers across short runs is standing once it has been up in one" {
  again = "59000 +A, 60000 stop, 69000 -A, 70000 start, 76000 +A, 78000 stop"
  third = "90000 start, 96000 +A, 97000 +B, 98000 stop"
  expect named("0 start, {again}, 90000 -A, {third}") == "A"
  expect named("0 start, 100 +A, {again}, 90000 -A, {third}") == "B"
  expect named("0 start, 58000 -A, {again}, 90000 -A, {third}") == "B"
}

test "an alarm that's cleared at once was up for that moment, unless it's the restart's" {
  first = "0 start, 60000 stop, 70000 start"
  expect named("{first}, 70000 +A, 70000 -A, 76000 +A, 77000 +B, 78000 stop") == "A"
  expect named("{first}, 70001 +A, 70001 -A, 76000 +A, 77000 +B, 78000 stop") == "B"
}

test "on a clock that ticks in minutes, timestamps are still taken at their word" {
  expect named("0 start, 120000 +B, 120000 +A, 120000 stop, 180000 +C", 60_000) == "A B"
  expect named("0 start, 60000 +W, 120000 stop", 60_000) == ""
  expect named("0 start, 60000 +W, 60000 -W, 120000 +W, 120000 +A, 120000 stop", 60_000) == "A"
}

test "an ignored code's blame passes to the next alarm, if that came in time" {
  story = "0 start, 57000 +M, 58000 +A, 60000 stop, 62000 +B, 62001 +C"
  expect named(story, ignoring: "A") == "M"
  expect named(story, ignoring: "M") == "A"
  expect named(story, ignoring: "M A") == "B"
  expect named(story, ignoring: "M A B") == ""
}

test "an ignored code's blame never passes to a standing alarm" {
  flicker = "0 start, 100 +W, 57000 +M, 58000 -W, 58500 +W"
  expect named("{flicker}, 59000 +A, 60000 stop", ignoring: "M") == "A"
  expect named("{flicker}, 60000 stop", ignoring: "M") == ""

  reset = "0 start, 100 +W, 60000 stop, 70000 -W, 100000 start"
  expect named("{reset}, 100100 +M, 100500 +W, 101000 +A, 102000 stop", ignoring: "M") == "A"
}

test "with a code ignored, the other alarms that the clock can't order are all named" {
  expect named("0 start, 58000 +M, 59000 +B, 59000 +A, 60000 +C, 60000 stop", 1000, ignoring: "M")
    == "A B"

  // Only M clearly came before B.
  chain = "0 start, 58000 +M, 58600 +A, 59200 +B, 59600 +C, 60000 stop"
  expect named(chain, 1000) == "A M"
  expect named(chain, 1000, ignoring: "M") == "A B"
}

test "the alarm that takes an ignored code's blame is handed on like any other" {
  first = "0 start, 57000 +M, 58000 +A, 58500 -M, 60000 stop"
  expect named("{first}, 90000 start, 91000 +B, 93000 stop") == "B"
  expect named("{first}, 90000 start, 91000 +B, 93000 stop", ignoring: "M") == "A"
  expect named("{first}, 90000 start, 90000 +B, 93000 stop", ignoring: "M") == "A B"
  expect named("{first}, 80000 -A, 90000 start, 91000 +B, 93000 stop", ignoring: "M") == "B"
}
