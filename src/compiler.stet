// The compiler's passes, put together.
import ./elements { Element, total_length }
import ./monitors
import ./parser { Beamline }
import ./steps { Step, covered }
import ./units { Micrometers, meters_text }

// Expands the beamline and places its monitors.
pub fn lay_out(beamline: Beamline) -> List<Element> {
  claim if succeeds { total_length(result) == beamline.section.length }

  monitors.place(beamline.section.expand(), beamline.requests)
}

pub fn compile(beamline: Beamline) -> List<Step> {
  claim if succeeds { identical(covered(result), lay_out(beamline)) }
  claim if succeeds { total_length(covered(result)) == beamline.section.length }
  claim if succeeds { steps.is_shortest(result) }

  program = steps.reduce(lay_out(beamline))
  check_finite(program)
  program
}

// A stretch's matrix doesn't fit in floats, as happens when an unstable cell is repeated enough.
pub data Overflow { start: Micrometers, end: Micrometers }

pub fn Overflow.message(self) -> Text {
  "the matrix from {meters_text(@start)} to {meters_text(@end)} m is too large to compute"
}

fn check_finite(program: [Step]) {
  var start: Micrometers = 0
  for step in program {
    end = start + step.length()
    if step.action is :map(transfer) and not transfer.is_finite() { fail Overflow { start, end } }
    start = end
  }
}
