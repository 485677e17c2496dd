test "an event may be a day in the future, and no more" {
  now = Moment.from_seconds(1_800_000_000)
  event = SentEvent { at: now + 24h, seq: 0, kind: :production_stopped, code: none }
  expect event.checked(0, now).at == (now + 24h).ms()
  expect event.checked(0, now - 1ms) fails error.Error { status: 400, .. }
}

test "a batch may have 5,000 events" {
  event = SentEvent { at: Moment.epoch(), seq: 0, kind: :production_stopped, code: none }
  expect SentEvents.of(List.filled(5_000, event)) is not none
  expect SentEvents.of(List.filled(5_001, event)) is none
}
