// Checks the operator's settings against a program's adjustable magnets.
import ./elements { Knob }
import ./steps { Step }
import ./tracking { Settings }

pub data BadSetting { message: Text }

// Reads pairs of a magnet's name and its strength, as they were typed.
pub fn read_settings(program: [Step], given: [(Text, Text)]) -> Settings {
  var knobs = Map<Text, Knob>()
  for step in program {
    if step.action is :adjust(knob) { knobs[step.name()] = knob }
  }

  var settings: Settings = Map()
  for (name, value) in given {
    knob = knobs.get(name)
      else fail BadSetting { message: "{name} isn't an adjustable magnet of this beamline" }
    if settings.has(name) { fail BadSetting { message: "{name} is set twice" } }

    quantity = knob.family.quantity
    settings[name] = quantity.read(value)
      else fail BadSetting { message: "{name} must be set to {quantity.description}" }
  }

  settings
}
