// Finds how far each kicker moves the beam at each monitor, in one pass over the program.
//
// It computes with Wide numbers, so that rounding doesn't make kickers that can only cancel each
// other look as if they could move the beam together.
import ./elements { Family }
import ./optics { Transfer }
import ./steps { Step }
import ./tracking { Settings }
import ./wide { Wide }

// Returns a row for each of `readings`, which are rising places among a prediction's. It has the
// change in position for a change in each kicker's setting, in meters per radian or mm per mrad.
pub fn of_kickers(
  program: [Step],
  settings: Settings,
  kickers: [Text],
  readings: [Size],
) -> List<List<Wide>> {
  var effects = Map.of(kickers, name => (name, ray(0.0, 0.0)))
  var rows = List<List<Wide>>(), start = 0, reading = 0
  for index, step in program {
    if step.action is not :read { continue }
    if readings.get(rows.size) == reading {
      carry(edit effects, program[start..index], settings)
      rows.push(kickers.map(name => effects[name].position))
      start = index
    }

    reading += 1
  }

  rows
}

// Takes each kicker's effect from the start of a stretch to its end. Walking backward finds the
// matrix from each of its copies to the end, without inverting any.
fn carry(edit effects: Map<Text, Ray>, stretch: [Step], settings: Settings) {
  var onward = Matrix { of_position: ray(1.0, 0.0), of_angle: ray(0.0, 1.0) }
  var added = Map<Text, Ray>()
  for step in reverse stretch {
    if step.action is :adjust(_) and effects.has(step.name()) {
      kick = Family.kicker.transfer(step.length(), 1.0).shift
      edit total = added.get_or_insert(step.name(), ray(0.0, 0.0))
      total = total.plus(onward.apply(ray(kick.position, kick.angle)))
    }

    if tracking.transfer_of(step, settings) is some(transfer) { onward = onward.after(transfer) }
  }

  // A kicker that the beam hasn't met has no effect, however much this stretch would magnify one.
  for _, edit effect in effects {
    if effect != ray(0.0, 0.0) { effect = onward.apply(effect) }
  }

  for name, total in added { effects[name] = effects[name].plus(total) }
}

// A change to the beam.
data Ray { position: Wide, angle: Wide }

fn ray(position: F64, angle: F64) -> Ray { Ray { position: Wide(position), angle: Wide(angle) } }

fn Ray.plus(self, other: Ray) -> Ray {
  Ray { position: @position.plus(other.position), angle: @angle.plus(other.angle) }
}

fn Ray.times(self, factor: Wide) -> Ray {
  Ray { position: @position.times(factor), angle: @angle.times(factor) }
}

// What becomes of a change of 1 in position, and of one in angle. Fixed kicks don't affect that.
data Matrix { of_position: Ray, of_angle: Ray }

fn Matrix.apply(self, change: Ray) -> Ray {
  @of_position.times(change.position).plus(@of_angle.times(change.angle))
}

fn Matrix.after(self, earlier: Transfer) -> Matrix {
  Matrix {
    of_position: @apply(ray(earlier.r11, earlier.r21)),
    of_angle: @apply(ray(earlier.r12, earlier.r22)),
  }
}
