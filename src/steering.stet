// Finds the settings that bring the beam closest to its goals. It works in mm and mrad.
import ./goals { Goal }
import ./instructions { Instruction }
import ./kickers { Kicker, Proposal }
import ./least_squares { Bounds, Equation }
import ./magnet_settings { Settings }
import ./optics { Beam }
import ./outcomes { Assessment }
import ./responses
import ./rounding
import ./tracking
import ./wide { Wide }

// How many mm of miss are as bad as changing a setting by 1 mrad.
pub type Penalty = F64 where it >= 0.001

pub data Plan { proposals: List<Proposal>, assessment: Assessment }

pub data Overflow {}

pub fn Overflow.message(self) -> Text { "the steering is too large to compute" }

// There's a proposal for each of these kickers, and for nothing else.
spec fn is_for(proposals: [Proposal], free: [Kicker]) -> Bool {
  proposals.size == free.size
    and every i in 0..free.size { identical(proposals[i].kicker, free[i]) }
}

pub fn steer(
  program: [Instruction],
  settings: Settings,
  incoming: Beam,
  free: [Kicker],
  wanted: [Goal],
  penalty: Penalty,
) -> Plan {
  claim if succeeds { is_for(result.proposals, free) }

  // Every other magnet stays as it is, in the predictions too.
  claim before tracking.predict(_, used, _) {
    every name: Text {
      identical(used.get(name), settings.get(name)) or any kicker in free { kicker.name == name }
    }
  }

  before = positions(program, settings, incoming, wanted)
  response = responses.of_kickers(
    program,
    settings,
    free.map(kicker => kicker.name),
    wanted.map(goal => goal.reading),
  )
  equations = List.filled_by(wanted.size, i => reaching(wanted[i], before[i], response[i]))
    + List.filled_by(free.size, i => staying(i, free.size, penalty))
  proposals = best_settings(free, equations)

  after = positions(program, applied(settings, proposals), incoming, wanted)
  assessment = outcomes.assess(wanted, before, after) else fail Overflow {}
  Plan { proposals, assessment }
}

// Returns the predicted position at each goal.
fn positions(
  program: [Instruction],
  settings: Settings,
  incoming: Beam,
  wanted: [Goal],
) -> List<F64> {
  readings = tracking.predict(program, settings, incoming)
  wanted.map(goal => readings[goal.reading].millimeters())
}

// The equation that a goal's miss after steering is 0. Its unknowns are the changes of setting.
fn reaching(goal: Goal, predicted: F64, response: [Wide]) -> Equation {
  weight = Wide(goal.weight)
  Equation {
    coefficients: response.map(effect => effect.times(weight)),
    target: Wide(goal.want_millimeters() - goal.now_millimeters(predicted)).times(weight),
  }
}

// The equation that one of `count` kickers doesn't change.
fn staying(kicker: Int, count: Size, penalty: Penalty) -> Equation {
  Equation {
    coefficients: List.filled_by(count, i => Wide(if i == kicker { penalty } else { 0.0 })),
    target: Wide(0.0),
  }
}

fn best_settings(free: [Kicker], equations: [Equation]) -> List<Proposal> {
  claim if succeeds { is_for(result, free) }

  changes = least_squares.solve(equations, free.map(kicker => room(kicker))) catch _ {
    fail Overflow {}
  }

  var proposals = List<Proposal>()
  for i, kicker in free {
    proposals.push(kicker.propose(kicker.milliradians() + changes[i]) else fail Overflow {})
  }

  proposals
}

// Returns how far a kicker's setting may change.
fn room(kicker: Kicker) -> Bounds {
  now = kicker.milliradians()
  if not now.is_finite() { fail Overflow {} }
  reach = rounding.reach_in_milliradians(kicker.limit)
  Bounds { low: -reach - now, high: reach - now }
}

fn applied(settings: Settings, proposals: [Proposal]) -> Settings {
  claim every name: Text {
    identical(result.get(name), settings.get(name))
      or any proposal in proposals { proposal.kicker.name == name }
  }

  var changed = copy settings
  for proposal in proposals { changed[proposal.kicker.name] = proposal.kick.radians }
  changed
}
