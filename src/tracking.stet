// Runs a reduced program, to predict what the monitors read.
import ./elements { Element, Knob, total_length }
import ./instructions { Instruction, covered }
import ./magnet_settings { Settings }
import ./optics { Beam, Transfer }
import ./units { Micrometers, meters_text }

pub data Reading { monitor: Text, at: Micrometers, beam: Beam }

pub fn Reading.millimeters(self) -> F64 { @beam.position * 1000.0 }
pub fn Reading.milliradians(self) -> F64 { @beam.angle * 1000.0 }

// A reading doesn't fit in floats.
pub data Overflow { monitor: Text, at: Micrometers }

pub fn Overflow.message(self) -> Text {
  "the reading of {@monitor} at {meters_text(@at)} m is too large to compute"
}

pub fn predict(program: [Instruction], settings: Settings, incoming: Beam) -> List<Reading> {
  claim if succeeds {
    identical(result.map(reading => reading.beam), monitored(program, settings, incoming))
  }

  // Each monitor gives one reading, in order, with its name and its distance.
  claim if succeeds {
    result.map(reading => reading.monitor) == monitor_names(program)
  }

  claim if succeeds {
    result.map(reading => Int(reading.at)) == monitor_distances(program)
  }

  claim succeeds == every beam in monitored(program, settings, incoming) { is_printable(beam) }

  var readings = List<Reading>(), beam = incoming, at: Micrometers = 0
  for index, instruction in program {
    invariant identical(beam, beam_after(program[..index], settings, incoming))
    invariant identical(
      readings.map(reading => reading.beam),
      monitored(program[..index], settings, incoming),
    )
    invariant readings.map(reading => reading.monitor) == monitor_names(program[..index])
    invariant at == total_length(covered(program[..index]))
    invariant readings.map(reading => Int(reading.at)) == monitor_distances(program[..index])
    invariant every seen in monitored(program[..index], settings, incoming) { is_printable(seen) }

    beam = advance(beam, instruction, settings)
    at += instruction.length()
    if instruction.action is :read {
      reading = Reading { monitor: instruction.name(), at, beam }
      if not (reading.millimeters().is_finite() and reading.milliradians().is_finite()) {
        proof stays_monitored(program, index, settings, incoming)
        fail Overflow { monitor: instruction.name(), at }
      }

      readings.push(reading)
    }
  }

  readings
}

fn advance(beam: Beam, instruction: Instruction, settings: Settings) -> Beam {
  match instruction.action {
    :map(transfer) => transfer.apply(beam)
    :adjust(knob) => {
      strength = settings.get(instruction.name()) else knob.nominal
      knob.family.transfer(instruction.length(), strength).apply(beam)
    }
    :read => beam
  }
}

// What a program does to the beam. It mustn't call `advance`, or a slip there would change both.
spec fn beam_after(program: [Instruction], settings: Settings, incoming: Beam) -> Beam {
  last = program.last() else return incoming
  arriving = beam_after(program[..program.size - 1], settings, incoming)
  match last.action {
    :map(transfer) => transfer.apply(arriving)
    :adjust(knob) => as_if_fixed(last.elements[0], knob, settings).apply(arriving)
    :read => arriving
  }
}

// The matrix of a fixed magnet with this one's family and length, at the strength that it's set to.
spec fn as_if_fixed(magnet: Element, knob: Knob, settings: Settings) -> Transfer {
  strength = if settings.has(magnet.name) { settings[magnet.name] } else { knob.nominal }
  knob.family.transfer(magnet.length, strength)
}

// The beam at each monitor, which has been through all the instructions before it and no others.
spec fn monitored(program: [Instruction], settings: Settings, incoming: Beam) -> [Beam] {
  last = program.last() else return []
  before = program[..program.size - 1]
  monitored(before, settings, incoming)
    + if last.action is :read { [beam_after(before, settings, incoming)] } else { [] }
}

spec fn monitor_names(program: [Instruction]) -> [Text] {
  program
    .filter(instruction => instruction.action is :read)
    .map(instruction => instruction.elements[0].name)
}

spec fn monitor_distances(program: [Instruction]) -> [Int] {
  last = program.last() else return []
  before = program[..program.size - 1]
  monitor_distances(before)
    + if last.action is :read { [total_length(covered(before))] } else { [] }
}

// The beam is still finite in millimeters and milliradians.
spec fn is_printable(beam: Beam) -> Bool {
  (beam.position * 1000.0).is_finite() and (beam.angle * 1000.0).is_finite()
}

proof fn stays_monitored(program: [Instruction], index: Int, settings: Settings, incoming: Beam) {
  require 0 <= index < program.size, program[index].action is :read

  claim any beam in monitored(program, settings, incoming) {
    identical(beam, beam_after(program[..index], settings, incoming))
  }
}

// Only the settings of magnets that the beam has already passed can change it.
pub proof fn only_upstream_settings_matter(
  upstream: [Instruction],
  a: Settings,
  b: Settings,
  incoming: Beam,
) {
  require every instruction in upstream {
    if instruction.action is :adjust(_) {
      identical(a.get(instruction.name()), b.get(instruction.name()))
    }
  }

  claim identical(beam_after(upstream, a, incoming), beam_after(upstream, b, incoming))
}
