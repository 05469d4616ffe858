// Finds how far each kicker moves the beam at each monitor, in one pass over the program.
//
// It computes with Wide numbers, so that rounding doesn't make kickers that can only cancel each
// other look as if they could move the beam together.
import ./elements { Element }
import ./instructions { Instruction }
import ./magnet_settings { Settings }
import ./wide { Wide }
import ./wide_optics { Matrix, Ray, ray }

// A kicker can't move the beam if its effect is less than this at every reading. That's about
// what's left of an image when a strength such as 1/3 has to be cut short.
const least_effect = 1e-12

// Returns a row for each of `readings`, which are rising places among a prediction's. It has the
// change in position for a change in each kicker's setting, in meters per radian or mm per mrad.
pub fn of_kickers(
  program: [Instruction],
  settings: Settings,
  kickers: [Text],
  readings: [Size],
) -> List<List<Wide>> {
  var matrices = Matrices { settings }
  var effects = Map.of(kickers, name => (name, ray(0.0, 0.0)))
  var rows = List<List<Wide>>(), start = 0, reading = 0
  for index, instruction in program {
    if instruction.action is not :read { continue }
    if readings.get(rows.size) == reading {
      carry(edit effects, program[start..index], edit matrices)
      rows.push(kickers.map(name => effects[name].position))
      start = index
    }

    reading += 1
  }

  for column in 0..kickers.size {
    if rows.all(row => row[column].float().abs() < least_effect) {
      for edit row in rows { row[column] = Wide(0.0) }
    }
  }

  rows
}

// Takes each kicker's effect from the start of a stretch to its end. Walking backward finds the
// matrix from each of its copies to the end, without inverting any.
simd fn carry(edit effects: Map<Text, Ray>, stretch: [Instruction], edit matrices: Matrices) {
  var onward = Matrix {}
  var added = Map<Text, Ray>()
  for instruction in reverse stretch {
    if instruction.action is :adjust(_) and effects.has(instruction.name()) {
      kick = wide_optics.unit_kick(wide_optics.in_meters(instruction.length()))
      edit total = added.get_or_insert(instruction.name(), ray(0.0, 0.0))
      total = total.plus(onward.apply(kick))
    }

    if instruction.action is not :read {
      onward = matrices.product(instruction.elements).then(onward)
    }
  }

  // A kicker that the beam hasn't met has no effect, however much this stretch would magnify one.
  for _, edit effect in effects {
    if effect != ray(0.0, 0.0) { effect = onward.apply(effect) }
  }

  for name, total in added { effects[name] = effects[name].plus(total) }
}

// The elements' matrices with these settings. A magnet's is slow to make, so its copies share it.
type Matrices { settings: Settings, known: Map<Text, Matrix> = Map() }

// Multiplies an instruction's elements again, since its map has only a float's digits.
simd fn Matrices.product(edit self, run: [Element]) -> Matrix {
  var total = @get(run[0])
  for item in run[1..] { total = total.then(@get(item)) }
  total
}

inline fn Matrices.get(edit self, item: Element) -> Matrix {
  // The pieces of a split drift share a name, so they can't be remembered by it.
  if item.kind is :drift { return item.wide_matrix() }
  @known.get_or_insert_by(item.name, () => item.wide_matrix(@settings.get(item.name)))
}
