// The compiler's passes, put together.
import ./elements { Element, total_length }
import ./instructions { Instruction, covered }
import ./monitors
import ./optics { Transfer }
import ./parser { Beamline }
import ./units { Micrometers, meters_text }

// Expands the beamline and places its monitors.
pub fn lay_out(beamline: Beamline) -> List<Element> {
  spec line = beamline.section.expand()
  claim succeeds == every request in beamline.requests { monitors.has_room(line, request.at) }
  claim if succeeds { total_length(result) == beamline.section.length }
  claim if succeeds { monitors.is_placement(result, line, beamline.requests) }
  claim if succeeds { monitors.keeps_drifts(result, line, beamline.requests) }
  claim if succeeds {
    monitors.keeps_order(result, line, monitors.by_distance(beamline.requests))
  }

  monitors.place(beamline.section.expand(), beamline.requests)
}

pub fn compile(beamline: Beamline) -> List<Instruction> {
  claim if succeeds { identical(covered(result), lay_out(beamline)) }
  claim if succeeds { total_length(covered(result)) == beamline.section.length }
  claim if succeeds { instructions.is_shortest(result) }

  // A line that can be laid out is refused only if one of its maps overflows.
  claim if lay_out(beamline) returns line { succeeds == has_finite_maps(instructions.reduce(line)) }

  program = instructions.reduce(lay_out(beamline))
  check_finite(program)
  program
}

// A stretch's matrix doesn't fit in floats, as happens when an unstable cell is repeated enough.
pub data Overflow { start: Micrometers, end: Micrometers }

pub fn Overflow.message(self) -> Text {
  "the matrix from {meters_text(@start)} to {meters_text(@end)} m is too large to compute"
}

spec fn has_finite_maps(program: [Instruction]) -> Bool {
  every instruction in program {
    if instruction.action is :map(Transfer { r11, r12, r21, r22, shift }) {
      every entry in [r11, r12, r21, r22, shift.position, shift.angle] { entry.is_finite() }
    }
  }
}

fn check_finite(program: [Instruction]) {
  claim succeeds == has_finite_maps(program)

  var start: Micrometers = 0
  for instruction in program {
    end = start + instruction.length()
    if instruction.action is :map(transfer) and not transfer.is_finite() {
      fail Overflow { start, end }
    }

    start = end
  }
}
