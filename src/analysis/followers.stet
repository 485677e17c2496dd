// Learns which codes reliably follow which, from the floods of a model's machines. Machines with
// fine clocks thus teach what those with coarse ones can't show.
import ./alarms { Alarms }
import ./floods { floods_in }
import ./period { Millis, Period, ResolutionMs }

const min_sightings = 5

// Every pair of a flood's codes is compared, so only this many of its first ones count.
const max_codes_per_flood = 200

// Of a leader's floods, in how many another code came after it, too close to tell, or before it.
pub data Tally { after: u32 = 0, tied: u32 = 0, before: u32 = 0 }

// A follower was clearly seen after its leader, comes with it in 80% of the leader's floods, and is
// the later one in 90% of those where the clock could tell.
fn Tally.is_follower(self, leader_floods: u32) -> Bool {
  (after, tied, before) = (Int(@after), Int(@tied), Int(@before))
  after >= min_sightings and (after + tied) * 5 >= Int(leader_floods) * 4 and after >= before * 9
}

// Two codes never follow each other, and a clock that can't order them teaches nothing.
pub proof fn following_is_one_way(tally: Tally, floods: u32, other_floods: u32) {
  claim not (tally.is_follower(floods)
    and Tally { after: tally.before, tied: tally.tied, before: tally.after }.is_follower(
      other_floods
    ))
  claim if tally.after == 0 { not tally.is_follower(floods) }
}

pub data Link { follower: Text, leader: Text, leader_floods: Int, tally: Tally }

// `code` is a position in `Evidence.codes`.
data Onset { code: Size, at: Millis }

// The first onset of each of a flood's codes.
data Sample { tick: ResolutionMs, onsets: List<Onset> }

// `sample` is a position in `Evidence.samples`.
data Sighting { sample: Size, at: Millis }
data SeenCode { code: Text, sightings: List<Sighting> }

pub type Evidence {
  samples: List<Sample> = [],
  codes: List<SeenCode> = [],
  code_positions: Map<Text, Size> = Map(),
}

pub fn Evidence.new() -> Evidence { Evidence {} }

// Adds one machine's floods.
pub fn Evidence.add(edit self, alarms: Alarms, period: Period) {
  for flood in floods_in(alarms, period) {
    sample = @samples.size
    var onsets = List<Onset>()
    for position in flood.occurrences {
      if onsets.size == max_codes_per_flood { break }
      occurrence = alarms.occurrences[position]
      code = @position_of(occurrence.code)
      if @codes[code].sightings.last()?.sample == sample { continue }
      @codes[code].sightings.push(Sighting { sample, at: occurrence.start })
      onsets.push(Onset { code, at: occurrence.start })
    }

    @samples.push(Sample { tick: alarms.resolution_ms, onsets })
  }
}

fn Evidence.position_of(edit self, code: Str) -> Size {
  if @code_positions.get(code) is some(position) { return position }
  position = @codes.size
  @code_positions[code] = position
  @codes.push(SeenCode { code, sightings: [] })
  position
}

// Sorted by leader, and then by follower.
pub fn Evidence.links(self) -> List<Link> {
  var links = List<Link>()
  for leader in @codes {
    floods = u32(leader.sightings.size)
    for other, tally in @tally_others(leader) {
      if not tally.is_follower(floods) { continue }
      links.push(Link {
        follower: @codes[other].code,
        leader: leader.code,
        leader_floods: floods,
        tally,
      })
    }
  }

  links.sort_by(link => (link.leader[..], link.follower[..]))
  links
}

// The leader has a tally too. It only ever ties with itself, so it isn't its own follower.
fn Evidence.tally_others(self, leader: SeenCode) -> Map<Size, Tally> {
  var tallies = Map<Size, Tally>()
  for sighting in leader.sightings {
    sample = @samples[sighting.sample]
    for onset in sample.onsets {
      edit tally = tallies.get_or_insert(onset.code, Tally {})
      if onset.at - sighting.at >= sample.tick {
        tally.after += 1
      } else if sighting.at - onset.at >= sample.tick {
        tally.before += 1
      } else {
        tally.tied += 1
      }
    }
  }

  tallies
}
