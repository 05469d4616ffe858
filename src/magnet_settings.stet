// The operator's settings, and how they're checked against a program's adjustable magnets.
import ./elements { Knob }
import ./instructions { Instruction }
import ./rounding
import ./units { Quantity }

// The strengths that the operator chose, by magnet. The other magnets keep their nominal ones.
pub type Settings = Map<Text, F64>

pub data BadSetting { message: Text }

// The program's adjustable magnet of this name. Its copies are all alike, so the last will do.
pub spec fn knob_named(program: [Instruction], name: Str) -> Knob? {
  last = try program.last()
  if last.action is :adjust(knob) and last.elements[0].name == name { return knob }
  knob_named(program[..program.size - 1], name)
}

// Returns the adjustable magnets, in the order that the beam first meets them.
pub fn knobs_by_name(program: [Instruction]) -> Map<Text, Knob> {
  claim every name: Text { identical(result.get(name), knob_named(program, name)) }

  var knobs = Map<Text, Knob>()
  for instruction in program {
    if instruction.action is :adjust(knob) { knobs[instruction.name()] = knob }
  }

  knobs
}

// What a setting means: a kicker's is an angle within its limit, and a quad's or a lens's is a
// plain number.
spec fn strength_of(program: [Instruction], setting: (Text, Text)) -> F64? {
  (name, value) = setting
  knob = try knob_named(program, name)
  match knob.family {
    :kicker => {
      kick = try Quantity.angle.read(value)
      if rounding.is_within_limit(kick, knob.limit) { kick } else { none }
    }
    :quad | :lens => Quantity.number.read(value)
  }
}

// Every setting has a meaning, and no magnet is set twice.
spec fn are_usable(program: [Instruction], given: [(Text, Text)]) -> Bool {
  every i in 0..given.size {
    strength_of(program, given[i]) is not none and every j in 0..i { given[j].0 != given[i].0 }
  }
}

// Reads pairs of a magnet's name and its strength, as they were typed.
pub fn read(program: [Instruction], given: [(Text, Text)]) -> Settings {
  claim succeeds == are_usable(program, given)

  // Every setting takes effect, and no other magnet is set.
  claim if succeeds {
    every setting in given {
      identical(result.get(setting.0), strength_of(program, setting))
    }
  }

  claim if succeeds {
    every name, _ in result {
      any setting in given { setting.0 == name }
    }
  }

  // No magnet is asked for more than it can give.
  claim if succeeds {
    every name, strength in result {
      knob_named(program, name) is some(knob) and rounding.is_within_limit(strength, knob.limit)
    }
  }

  knobs = knobs_by_name(program)
  var settings: Settings = Map()
  for index, (name, value) in given {
    invariant are_usable(program, given[..index])
    invariant every setting in given[..index] {
      identical(settings.get(setting.0), strength_of(program, setting))
    }

    invariant every other, _ in settings {
      any setting in given[..index] { setting.0 == other }
    }

    knob = knobs.get(name)
      else fail BadSetting { message: "{name} isn't an adjustable magnet of this beamline" }
    if settings.has(name) { fail BadSetting { message: "{name} is set twice" } }

    quantity = knob.family.quantity
    strength = quantity.read(value)
      else fail BadSetting { message: "{name} must be set to {quantity.description}" }
    if knob.limit is some(limit) and not rounding.is_within_limit(strength, limit) {
      fail BadSetting { message: "{name} is set beyond its limit of {quantity.show(limit)}" }
    }

    settings[name] = strength
  }

  settings
}
