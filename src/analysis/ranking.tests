import ./followers { Link, Tally }

fn loss(candidates: Str, lost_ms: Size) -> Loss {
  Loss {
    serial: "m1",
    candidates: candidates.words().map(code => Text(code)),
    cost: Cost { lost_ms, stoppages: 1 },
  }
}

test "causes go by lost time and then by code, and a tie is a cause of its own" {
  losses = [loss("C", 5), loss("B", 2), loss("", 100), loss("A B", 9), loss("B", 3), loss("D", 0)]
  ranking = rank(losses, Lessons.of([]))
  expect ranking.causes.map(it => "{it.codes.join("+")} {it.cost.lost_ms} {it.cost.stoppages}")
    == ["A+B 9 1", "B 5 2", "C 5 1", "D 0 1"]
  expect ranking.unexplained.lost_ms == 100 and ranking.unexplained.stoppages == 1
}

test "a tie with a follower counts for its leader, and the follower is still shown" {
  lessons = Lessons.of([Link { leader: "A", follower: "B", leader_floods: 0, tally: Tally {} }])
  [cause] = rank([loss("A", 1), loss("A B", 9)], lessons).causes else panic("it's one cause")
  expect cause.codes == ["A"] and cause.cost.lost_ms == 10 and cause.tied_followers.keys() == ["B"]
}

test "a cause shows the tied followers of all its stoppages" {
  links =
    ["B", "C"].map(follower => Link { leader: "A", follower, leader_floods: 0, tally: Tally {} })
  [cause] = rank([loss("A B", 1), loss("A C", 2), loss("A", 4)], Lessons.of(links)).causes
    else panic("it's one cause")
  expect cause.cost.lost_ms == 7 and cause.tied_followers.keys().sorted() == ["B", "C"]
}
