// The compiler's passes, put together.
import ./elements { Element, total_length }
import ./monitors
import ./parser { Beamline }

// Expands the beamline and places its monitors.
pub fn lay_out(beamline: Beamline) -> List<Element> {
  claim if succeeds { total_length(result) == beamline.section.length }

  monitors.place(beamline.section.expand(), beamline.requests)
}
