// Adds a machine that had this flood so many times. Each alarm comes so many ms into it.
fn Evidence.see(edit self, times: Int, flood: [(Str, Millis)], resolution_ms: ResolutionMs = 1) {
  var alarms = Alarms(resolution_ms)
  for minute in 0..times {
    for (code, offset) in flood { alarms.raise(code, minute * 60_000 + offset) }
    for (code, _) in flood { alarms.clear(code, minute * 60_000 + 30_000) }
  }

  @add(alarms, Period { from: 0, to: times * 60_000 })
}

fn Evidence.learned(self) -> Text { @links().map(it => "{it.leader}>{it.follower}").join(" ") }

test "it takes five sightings, on any of the machines" {
  var evidence = Evidence()
  evidence.see(4, [("B", 0), ("A", 10), ("C", 20)])
  expect evidence.learned() == ""
  evidence.see(1, [("B", 0), ("A", 10), ("C", 20)])
  expect evidence.learned() == "A>C B>A B>C"
}

test "a follower comes with 80% of its leader's floods, and may also come alone" {
  var evidence = Evidence()
  evidence.see(8, [("A", 0), ("B", 10)])
  evidence.see(2, [("A", 0)])
  evidence.see(50, [("B", 0)])
  expect evidence.learned() == "A>B"
  evidence.see(1, [("A", 0)])
  expect evidence.learned() == ""
}

test "ties neither teach an order nor unteach one, but the opposite order does" {
  var evidence = Evidence()
  evidence.see(100, [("A", 0), ("B", 999)], 1000)
  expect evidence.learned() == ""
  evidence.see(9, [("A", 0), ("B", 1000)], 1000)
  evidence.see(1, [("B", 0), ("A", 1000)], 1000)
  expect evidence.links()
    is [Link { leader_floods: 110, tally: Tally { after: 9, tied: 100, before: 1 }, .. }]
  evidence.see(1, [("B", 0), ("A", 10)])
  expect evidence.learned() == ""
}

test "a code counts once in a flood, and only the first 200 codes do" {
  var alarms = Alarms(1), evidence = Evidence()
  for i in 0..300 {
    alarms.raise("{i}", i * 1000)
    if i == 50 { alarms.clear("0", 50_000) }
    if i == 100 { alarms.raise("0", 100_000) }
  }

  evidence.add(alarms, Period { from: 0, to: 300_000 })
  expect evidence.codes.size == 200 and evidence.codes.all(it => it.sightings.size == 1)
}
