// The kickers that steering may change, and the settings that it may propose for them.
import big { Integer }
import ./elements { Knob }
import ./instructions { Instruction }
import ./magnet_settings { Settings, knob_named }
import ./rounding { PrintedKick, equals_limit, is_within_limit }
import ./supply { StepSize }

const max_free = 300

// `now` is its setting. That and its limit are in radians.
pub data Kicker { name: Text, now: F64, limit: F64?, step: Frozen<StepSize>? = none }

pub fn Kicker.milliradians(self) -> F64 { @now * 1000.0 }

// A held name isn't a kicker's, or there are too few or too many free kickers.
pub data BadSelection { message: Text }

// Returns the adjustable kickers that aren't held, in the order that the beam first meets them.
pub fn free(program: [Instruction], settings: Settings, held: [Text]) -> List<Kicker> {
  claim if succeeds {
    every kicker in result {
      knob_named(program, kicker.name) is some(knob)
        and knob.family is :kicker
        and not held.has(kicker.name)
        and identical(kicker.limit, knob.limit)
        and identical(kicker.step, knob.step)
        and identical(
          kicker.now,
          if settings.has(kicker.name) { settings[kicker.name] } else { knob.nominal },
        )
    }
  }

  claim if succeeds {
    every name: Text {
      if knob_named(program, name) is some(knob) and knob.family is :kicker and not held.has(name) {
        any kicker in result { kicker.name == name }
      }
    }
  }

  claim if succeeds {
    every i in 0..result.size {
      every j in 0..i { result[j].name != result[i].name }
    }
  }

  adjustable = magnet_settings.knobs_by_name(program)
  for name in held {
    if adjustable.get(name) is not some(Knob { family: :kicker, .. }) {
      fail BadSelection { message: "--hold {name} isn't an adjustable kicker of this beamline" }
    }
  }

  held_names = Set.of(held)
  var found = List<Kicker>()
  for name, knob in adjustable {
    invariant every kicker in found { not _rest.has(kicker.name) }

    if knob.family is :kicker and not held_names.has(name) {
      now = settings.get(name) else knob.nominal
      found.push(Kicker { name, now, limit: knob.limit, step: knob.step })
    }
  }

  if found.is_empty() {
    fail BadSelection { message: "there are no free kickers to steer with" }
  }

  if found.size > max_free {
    fail BadSelection { message: "there are more than {max_free} free kickers, so --hold some" }
  }

  found
}

// A new setting. It's at its limit if it equals it, or the next whole step would be beyond it.
pub type Proposal {
  pub readonly kicker: Kicker,
  pub readonly kick: PrintedKick,
  pub readonly is_at_limit: Bool,
}
  claim is_within_limit(@kick.radians, @kicker.limit)
  claim if @kicker.step is some(step) { step.can_give(@kick.text) }

// Returns the nearest setting that the kicker can take, or none for an overflow.
pub fn Kicker.propose(self, milliradians: F64) -> Proposal? {
  claim if result is some(proposal) { identical(proposal.kicker, self) }

  nearest = try rounding.from_milliradians(milliradians, @limit)
  if @step is some(step) { return @on_whole_step(step.value, nearest) }
  Proposal { kicker: self, kick: nearest, is_at_limit: equals_limit(nearest.radians, @limit) }
}

// Moves a kick that's within the limit to the nearest whole step that's within it too.
fn Kicker.on_whole_step(self, step: StepSize, nearest: PrintedKick) -> Proposal? {
  proved require @step is some(own) and identical(own.value, step)

  claim if result is some(proposal) { identical(proposal.kicker, self) }

  var count = step.nearest_count(nearest.nanoradians())
  loop {
    kick = try step.kick(count)
    if is_within_limit(kick.radians, @limit) {
      is_at_limit = equals_limit(kick.radians, @limit) or is_last_step(step, count, @limit)
      return Proposal { kicker: self, kick, is_at_limit }
    }

    // The next step toward zero is no larger than `nearest`, so this happens at most once.
    count = count.sub_int(count.sign())
  }
}

// One more step away from zero would be beyond the limit.
fn is_last_step(step: StepSize, count: Integer, limit: F64?) -> Bool {
  if limit is none { return false }
  next = step.kick(count.abs().add_int(1)) else return true
  not is_within_limit(next.radians, limit)
}
