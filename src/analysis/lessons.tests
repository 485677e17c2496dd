import ./followers { Tally }

// In `learned`, "A>B" says that B follows A.
fn likely(learned: Str, candidates: Str) -> Text {
  links = learned.words()
    .map(pair => Link { leader: pair[..1], follower: pair[2..], leader_floods: 0, tally: Tally {} })
  Lessons.of(links).likely(candidates.words().map(code => Text(code))).join(" ")
}

test "a follower gives way only to a leader that's also a candidate" {
  expect likely("A>B A>C B>C", "A B C D") == "A D"
  expect likely("A>B A>C", "B C") == "B C"
  expect likely("", "A B") == "A B"
}

test "a ring of followers leaves them all likely" {
  expect likely("A>B B>C C>A", "A B C") == "A B C"
  expect likely("A>B B>C C>A", "A B C D") == "A B C D"
}
