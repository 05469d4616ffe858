// Judges what new settings will do for the goals. It works in mm.
import math
import ./goals { Goal }

// The weighted rms miss is worse if it rises by more than this.
const allowed_rise = 0.001

// This stops rounding from deciding a rise of exactly `allowed_rise`.
const tie_margin = 1e-12

// A goal's positions. `change` is `after` less `now`, but keeps its digits when those are huge.
pub data Outcome { label: Text, weight: F64, now: F64, want: F64, after: F64, change: F64 }

// The two rms misses are unweighted, but `is_worse` goes by the weighted ones.
pub data Assessment { outcomes: List<Outcome>, rms_now: F64, rms_after: F64, is_worse: Bool }

// `before` and `after` have the predicted position at each goal. Returns none for an overflow.
pub fn assess(wanted: [Goal], before: [F64], after: [F64]) -> Assessment? {
  outcomes = List.filled_by(wanted.size, i => outcome(wanted[i], before[i], after[i]))
  Assessment {
    rms_now: try root_mean_square(outcomes.map(row => row.now - row.want)),
    rms_after: try root_mean_square(outcomes.map(row => row.after - row.want)),
    is_worse: weighted_rms_rise(outcomes) > allowed_rise + tie_margin,
    outcomes,
  }
}

fn outcome(goal: Goal, before: F64, after: F64) -> Outcome {
  now = goal.now_millimeters(before)
  change = after - before
  Outcome {
    label: goal.label,
    weight: goal.weight,
    now,
    want: goal.want_millimeters(),
    after: if goal.seen is none { after } else { now + change },
    change,
  }
}

// There's an answer only if every miss is finite, and so every position.
fn root_mean_square(misses: [F64]) -> F64? {
  mean = math.dot(misses, misses) / F64(misses.size)
  if mean.is_finite() { mean.sqrt() } else { none }
}

// Subtracting one rms from the other would lose a small rise in a large miss. So this takes the
// difference of their squares, goal by goal, and divides it by their sum.
fn weighted_rms_rise(outcomes: [Outcome]) -> F64 {
  // Weights count relative to the heaviest, since their own squares could underflow.
  heaviest = outcomes.max_by(row => row.weight) else panic("there's at least one goal")
  total = math.sum_of(outcomes, row => (row.weight / heaviest.weight).powi(2))
  var now_squared = 0.0, after_squared = 0.0, difference = 0.0
  for row in outcomes {
    share = (row.weight / heaviest.weight).powi(2) / total
    (now, after) = (row.now - row.want, row.after - row.want)
    now_squared += share * now * now
    after_squared += share * after * after
    difference += share * row.change * (now + after)
  }

  sum = now_squared.sqrt() + after_squared.sqrt()
  if sum == 0.0 { 0.0 } else { difference / sum }
}
