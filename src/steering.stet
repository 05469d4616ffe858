// Finds the settings that bring the beam closest to its goals. It works in mm and mrad.
import math
import ./goals { Goal }
import ./instructions { Instruction }
import ./kickers { Kicker, Proposal }
import ./least_squares { Bounds, Equation }
import ./magnet_settings { Settings }
import ./optics { Beam }
import ./responses
import ./rounding
import ./tracking
import ./wide { Wide }

// How many mm of miss are as bad as changing a setting by 1 mrad.
pub type Penalty = F64 where it >= 0.001

// A goal's positions. `change` is `after` less `now`, but keeps its digits when those are huge.
pub data Outcome { label: Text, weight: F64, now: F64, want: F64, after: F64, change: F64 }

pub data Plan { proposals: List<Proposal>, outcomes: List<Outcome>, rms_now: F64, rms_after: F64 }

// The weighted rms miss rises by more than 0.001 mm. The margin stops rounding from deciding a tie.
pub fn Plan.makes_miss_worse(self) -> Bool { weighted_rms_rise(@outcomes) > 0.001 + 1e-12 }

pub data Overflow {}

pub fn Overflow.message(self) -> Text { "the steering is too large to compute" }

// There's a proposal for each of these kickers, and for nothing else.
spec fn is_for(proposals: [Proposal], free: [Kicker]) -> Bool {
  proposals.size == free.size
    and every i in 0..free.size { identical(proposals[i].kicker, free[i]) }
}

pub fn steer(
  program: [Instruction],
  settings: Settings,
  incoming: Beam,
  free: [Kicker],
  wanted: [Goal],
  penalty: Penalty,
) -> Plan {
  claim if succeeds { is_for(result.proposals, free) }

  // Every other magnet stays as it is, in the predictions too.
  claim before tracking.predict(_, used, _) {
    every name: Text {
      identical(used.get(name), settings.get(name)) or any kicker in free { kicker.name == name }
    }
  }

  before = positions(program, settings, incoming, wanted)
  response = responses.of_kickers(
    program,
    settings,
    free.map(kicker => kicker.name),
    wanted.map(goal => goal.reading),
  )
  equations = List.filled_by(wanted.size, i => reaching(wanted[i], before[i], response[i]))
    + List.filled_by(free.size, i => staying(i, free.size, penalty))
  proposals = best_settings(free, equations)

  after = positions(program, applied(settings, proposals), incoming, wanted)
  outcomes = List.filled_by(wanted.size, i => outcome(wanted[i], before[i], after[i]))
  Plan {
    proposals,
    rms_now: root_mean_square(outcomes.map(row => row.now - row.want)),
    rms_after: root_mean_square(outcomes.map(row => row.after - row.want)),
    outcomes,
  }
}

// Returns the predicted position at each goal.
fn positions(
  program: [Instruction],
  settings: Settings,
  incoming: Beam,
  wanted: [Goal],
) -> List<F64> {
  readings = tracking.predict(program, settings, incoming)
  wanted.map(goal => readings[goal.reading].millimeters())
}

// The equation that a goal's miss after steering is 0. Its unknowns are the changes of setting.
fn reaching(goal: Goal, predicted: F64, response: [Wide]) -> Equation {
  unsteered = outcome(goal, predicted, predicted)
  weight = Wide(goal.weight)
  Equation {
    coefficients: response.map(effect => effect.times(weight)),
    target: Wide(unsteered.want - unsteered.now).times(weight),
  }
}

// The equation that one of `count` kickers doesn't change.
fn staying(kicker: Int, count: Size, penalty: Penalty) -> Equation {
  Equation {
    coefficients: List.filled_by(count, i => Wide(if i == kicker { penalty } else { 0.0 })),
    target: Wide(0.0),
  }
}

fn best_settings(free: [Kicker], equations: [Equation]) -> List<Proposal> {
  claim if succeeds { is_for(result, free) }

  changes = least_squares.solve(equations, free.map(kicker => room(kicker))) catch _ {
    fail Overflow {}
  }

  var proposals = List<Proposal>()
  for i, kicker in free {
    proposals.push(kicker.propose(kicker.milliradians() + changes[i]) else fail Overflow {})
  }

  proposals
}

// Returns how far a kicker's setting may change.
fn room(kicker: Kicker) -> Bounds {
  now = kicker.milliradians()
  if not now.is_finite() { fail Overflow {} }
  reach = rounding.reach_in_milliradians(kicker.limit)
  Bounds { low: -reach - now, high: reach - now }
}

fn applied(settings: Settings, proposals: [Proposal]) -> Settings {
  claim every name: Text {
    identical(result.get(name), settings.get(name))
      or any proposal in proposals { proposal.kicker.name == name }
  }

  var changed = copy settings
  for proposal in proposals { changed[proposal.kicker.name] = proposal.kick.radians }
  changed
}

// `before` and `after` are the goal's predicted positions.
fn outcome(goal: Goal, before: F64, after: F64) -> Outcome {
  predicted = Outcome {
    label: goal.label,
    weight: goal.weight,
    now: before,
    want: goal.want * 1000.0,
    after,
    change: after - before,
  }

  seen = (goal.seen else return predicted) * 1000.0
  Outcome { ..predicted, now: seen, after: seen + predicted.change }
}

// This is finite only if every miss is, and so every position.
fn root_mean_square(misses: [F64]) -> F64 {
  mean = math.dot(misses, misses) / F64(misses.size)
  if mean.is_finite() { mean.sqrt() } else { fail Overflow {} }
}

// Subtracting one rms from the other would lose a small rise in a large miss. So this takes the
// difference of their squares, goal by goal, and divides it by their sum.
fn weighted_rms_rise(outcomes: [Outcome]) -> F64 {
  // Weights count relative to the heaviest, since their own squares could underflow.
  heaviest = outcomes.max_by(row => row.weight) else panic("there's at least one goal")
  total = math.sum_of(outcomes, row => (row.weight / heaviest.weight).powi(2))
  var now_squared = 0.0, after_squared = 0.0, difference = 0.0
  for row in outcomes {
    share = (row.weight / heaviest.weight).powi(2) / total
    (now, after) = (row.now - row.want, row.after - row.want)
    now_squared += share * now * now
    after_squared += share * after * after
    difference += share * row.change * (now + after)
  }

  sum = now_squared.sqrt() + after_squared.sqrt()
  if sum == 0.0 { 0.0 } else { difference / sum }
}
