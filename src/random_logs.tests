// Draws machines' logs and periods for the slow model. Most of their times lie on one of the rules'
// thresholds, or a millisecond to either side of it.
import random { Rng }
import ./slow_model { Log, Span, Step }

fn pick<T: Copy>(edit rng: Rng, choices: [T]) -> T { choices[rng.below(choices.size)] }

// A clock that's finer than every threshold, one that's between them, and one that's coarser than
// all.
pub fn resolutions(edit rng: Rng) -> List<Int> {
  [1, pick(edit rng, [100, 1000, 2000, 4000]), pick(edit rng, [5000, 7000, 15_000, 60_000, 60_000])]
}

fn gap(edit rng: Rng, tick: Int) -> Int {
  thresholds = [0, 2000, 5000, 5000, 10_000, tick, 5000 + tick, 10_000 + tick]
  match rng.below(10) {
    0..=1 => 0
    2..=3 => rng.below(3000)
    4 => rng.below(30_000 + 2 * tick)
    else => max(pick(edit rng, thresholds) + rng.between(-1, 1), 0)
  }
}

// A gap is often measured from an earlier step, since the rules relate steps that aren't neighbors.
fn add_any_step(edit rng: Rng, edit steps: List<Step>, tick: Int) {
  whats: List<Text> = ["start", "start", "stop", "stop", "+A", "-A", "+B", "-B", "+C", "-C"]
  earlier = pick(edit rng, steps.last_items(3))
  at = max(earlier.at + gap(edit rng, tick), steps[steps.size - 1].at)
  steps.push(Step { at, what: pick(edit rng, whats) })
}

pub fn random_log(edit rng: Rng, start: Moment, resolution_ms: Int) -> Log {
  firsts: List<Text> = ["start", "stop", "+A", "-A"]
  var steps: List<Step> = [Step { at: start.ms(), what: pick(edit rng, firsts) }]
  for _ in 0..rng.below(60) { add_any_step(edit rng, edit steps, resolution_ms) }

  // Some clocks give whole ticks, and others only can't be trusted to less than one.
  if rng.below(3) == 0 {
    for edit step in steps { step.at -= step.at % resolution_ms }
  }

  Log { steps, resolution_ms }
}

fn edge(edit rng: Rng, log: Log) -> Int {
  offset = gap(edit rng, log.resolution_ms)
  pick(edit rng, log.steps).at + pick(edit rng, [offset, -offset])
}

pub fn random_span(edit rng: Rng, log: Log) -> Span {
  (one, other) = (edge(edit rng, log), edge(edit rng, log))
  Span { from: min(one, other), to: max(one, other) }
}
