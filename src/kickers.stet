// The kickers that steering may change, and the settings that it may propose for them.
import ./elements { Knob, is_within }
import ./instructions { Instruction }
import ./magnet_settings { Settings, knob_named }
import ./supply { StepSize }
import ./units { Quantity, kick_text, rounded_size }

const max_free = 300

// `now` is its setting. That and its limit are in radians.
pub data Kicker { name: Text, now: F64, limit: F64?, step: Frozen<StepSize>? = none }

pub fn Kicker.milliradians(self) -> F64 { @now * 1000.0 }

// A held name isn't a kicker's, or there are too few or too many free kickers.
pub data BadSelection { message: Text }

// Returns the adjustable kickers that aren't held, in the order that the beam first meets them.
pub fn free(program: [Instruction], settings: Settings, held: [Text]) -> List<Kicker> {
  claim if succeeds {
    every kicker in result {
      knob_named(program, kicker.name) is some(knob)
        and knob.family is :kicker
        and not held.has(kicker.name)
        and identical(kicker.limit, knob.limit)
        and identical(kicker.step, knob.step)
        and identical(
          kicker.now,
          if settings.has(kicker.name) { settings[kicker.name] } else { knob.nominal },
        )
    }
  }

  claim if succeeds {
    every name: Text {
      if knob_named(program, name) is some(knob) and knob.family is :kicker and not held.has(name) {
        any kicker in result { kicker.name == name }
      }
    }
  }

  claim if succeeds {
    every i in 0..result.size {
      every j in 0..i { result[j].name != result[i].name }
    }
  }

  adjustable = magnet_settings.knobs_by_name(program)
  for name in held {
    if adjustable.get(name) is not some(Knob { family: :kicker, .. }) {
      fail BadSelection { message: "--hold {name} isn't an adjustable kicker of this beamline" }
    }
  }

  held_names = Set.of(held)
  var found = List<Kicker>()
  for name, knob in adjustable {
    invariant every kicker in found { not _rest.has(kicker.name) }

    if knob.family is :kicker and not held_names.has(name) {
      now = settings.get(name) else knob.nominal
      found.push(Kicker { name, now, limit: knob.limit, step: knob.step })
    }
  }

  if found.is_empty() {
    fail BadSelection { message: "there are no free kickers to steer with" }
  }

  if found.size > max_free {
    fail BadSelection { message: "there are more than {max_free} free kickers, so --hold some" }
  }

  found
}

// Returns the largest setting that can be proposed either way, in mrad.
pub fn Kicker.reach(self) -> F64 {
  if @limit is some(limit) { rounded_size(limit) * 1000.0 } else { F64.infinity() }
}

// A new setting, both as it's printed, in mrad, and as `--set` would read that.
pub type Proposal {
  pub readonly kicker: Kicker,
  pub readonly printed: Text,
  pub readonly kick: F64,
}
  claim identical(read_milliradians(@printed), some(@kick))
  claim is_within(@kick, @kicker.limit)
  claim if @kicker.step is some(step) { step.can_give(@printed) }

fn read_milliradians(number: Str) -> F64? { Quantity.angle.read("{number}mrad") }

// Returns the nearest setting that the kicker can take, or none for an overflow.
pub fn Kicker.propose(self, milliradians: F64) -> Proposal? {
  claim if result is some(proposal) { identical(proposal.kicker, self) }

  var printed = try @to_six_places(milliradians)
  if @step is some(step) { printed = try to_whole_steps(printed, step.value, @limit) }
  Proposal { kicker: self, printed, kick: try read_milliradians(printed) }
}

// Returns the nearest setting within the limit that has six places.
fn Kicker.to_six_places(self, milliradians: F64) -> Text? {
  var setting = milliradians.clamp(-@reach(), @reach())
  loop {
    printed = kick_text(setting)
    if is_within(try read_milliradians(printed), @limit) { return printed }

    // Past a million radians, converting to mrad and back can gain more than the last place.
    setting = setting.nextafter(0.0)
  }
}

// Moves a printed setting that's within the limit to the nearest whole step that's within it too.
fn to_whole_steps(setting: Str, step: StepSize, limit: F64?) -> Text? {
  claim if result is some(printed) {
    step.can_give(printed) and read_milliradians(printed) is some(kick) and is_within(kick, limit)
  }

  var count = step.nearest_count(supply.nanoradians_of(setting))
  loop {
    printed = supply.milliradians_text(step.times(count))
    if is_within(try read_milliradians(printed), limit) { return printed }

    // The next step toward zero is no larger than the setting, so this happens at most once.
    count = count.sub_int(count.sign())
  }
}

// The setting equals its limit, or its next whole step away from zero would be beyond that.
pub fn Proposal.is_at_limit(self) -> Bool {
  limit = @kicker.limit else return false
  if rounded_size(@kick) == rounded_size(limit) { return true }

  step = @kicker.step else return false
  count = step.nearest_count(supply.nanoradians_of(@printed)).abs()
  next = read_milliradians(supply.milliradians_text(step.times(count.add_int(1))))
  not (next is some(kick) and is_within(kick, limit))
}
