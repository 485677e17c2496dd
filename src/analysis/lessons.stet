// Uses what was learned to say which of a stoppage's tied candidates are likely.
import ./followers { Link }

pub type Lessons { leaders: Map<Text, List<Text>> }  // by follower

pub fn Lessons.of(links: [Link]) -> Lessons {
  claim every code: Text {
    every leader: Text {
      result.follows(code, leader)
        == any link in links { link.follower == code and link.leader == leader }
    }
  }

  var leaders = Map<Text, List<Text>>()
  for link in links { leaders.get_or_insert(link.follower, []).push(link.leader) }
  Lessons { leaders }
}

spec fn Lessons.follows(self, code: Text, leader: Text) -> Bool {
  @leaders.get(code) is some(leaders) and leaders.has(leader)
}

// The code follows a candidate that follows no other.
spec fn Lessons.is_passed_over(self, code: Text, candidates: [Text]) -> Bool {
  any leader in candidates {
    @follows(code, leader) and every other in candidates { not @follows(leader, other) }
  }
}

pub spec fn Lessons.likely_among(self, candidates: [Text]) -> [Text] {
  opaque
  candidates.filter(code => not @is_passed_over(code, candidates))
}

// The candidates, less those that merely follow one that follows no other. Codes that follow each
// other in a ring all stay.
pub fn Lessons.likely(self, candidates: [Text]) -> List<Text> {
  claim result == @likely_among(candidates)
  claim every code in result { candidates.has(code) }

  // A candidate is only passed over for one that it's known to follow, and that's named instead.
  claim every code in candidates {
    result.has(code) or any leader in result { @follows(code, leader) }
  }

  // Nothing is called likely if it follows a candidate that follows no other.
  claim every code in result {
    every leader in candidates {
      if @follows(code, leader) {
        any other in candidates { @follows(leader, other) }
      }
    }
  }

  leading = @following_none(candidates, of: candidates)
  prove every code in candidates {
    @is_passed_over(code, candidates) == not every other in leading { not @follows(code, other) }
  }

  @following_none(candidates, of: leading)
}

fn Lessons.following_none(self, codes: [Text], of: [Text]) -> List<Text> {
  claim result == codes.filter(code => every other in of { not @follows(code, other) })
  claim every code in result {
    codes.has(code) and every other in of { not @follows(code, other) }
  }

  claim every code in codes {
    result.has(code) or any other in of { @follows(code, other) }
  }

  others = Set.of(of)
  codes.filter(
    code => not (@leaders.get(code) is some(leaders) and leaders.any(it => others.has(it)))
  )
}
