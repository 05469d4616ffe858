// The matrices of optics.stet again, in Wide numbers, for steering. Predictions use the floats,
// which are quicker.
//
// A heavy goal can magnify an error in a kicker's effect by 1e18. So even the gap between 0.3 and
// the nearest float would make a kicker that can't move the beam look worth driving to its limit.
import ./units { Micrometers }
import ./wide { Wide }

// A change to the beam, in meters and radians.
pub data Ray { position: Wide, angle: Wide }

pub fn ray(position: F64, angle: F64) -> Ray {
  Ray { position: Wide(position), angle: Wide(angle) }
}

// The share of a number that may be rounding error, by the end of the longest line.
const line_error = 1e-24

pub inline fn Ray.plus(self, other: Ray) -> Ray {
  Ray {
    position: @position.plus_or_cancel(other.position, line_error),
    angle: @angle.plus_or_cancel(other.angle, line_error),
  }
}

inline fn Ray.times(self, factor: Wide) -> Ray {
  Ray { position: @position.times(factor), angle: @angle.times(factor) }
}

// What becomes of a change of 1 in position, and of one in angle. Fixed kicks don't affect that.
pub data Matrix { of_position: Ray = ray(1.0, 0.0), of_angle: Ray = ray(0.0, 1.0) }

pub fn Matrix.new(r11: Wide, r12: Wide, r21: Wide, r22: Wide) -> Matrix {
  Matrix {
    of_position: Ray { position: r11, angle: r21 },
    of_angle: Ray { position: r12, angle: r22 },
  }
}

pub inline fn Matrix.apply(self, change: Ray) -> Ray {
  @of_position.times(change.position).plus(@of_angle.times(change.angle))
}

// Combines two matrices, where the beam meets `self` first.
pub inline fn Matrix.then(self, next: Matrix) -> Matrix {
  Matrix { of_position: next.apply(@of_position), of_angle: next.apply(@of_angle) }
}

pub inline fn in_meters(length: Micrometers) -> Wide { Wide.from_int(length).over(Wide(1e6)) }

pub fn drift(length: Wide) -> Matrix { Matrix(Wide(1.0), length, Wide(0.0), Wide(1.0)) }

pub fn lens(power: Wide) -> Matrix { Matrix(Wide(1.0), Wide(0.0), power.negated(), Wide(1.0)) }

// The change that one more radian makes at a kicker's exit.
pub fn unit_kick(length: Wide) -> Ray {
  Ray { position: length.times(Wide(0.5)), angle: Wide(1.0) }
}

pub fn quadrupole(length: Wide, k: Wide) -> Matrix {
  // The series below need a small phase, so a stronger magnet is taken as its two halves.
  if k.float().abs().sqrt() * length.float().abs() > 1.0 {
    half = quadrupole(length.times(Wide(0.5)), k)
    return half.then(half)
  }

  // These are cos(phase) and sin(phase) / phase, which turn hyperbolic if k is negative.
  phase_squared = k.times(length).times(length)
  var cosine = Wide(1.0), sinc = Wide(1.0), term = Wide(1.0)
  for n in 1..=14 {
    term = term.times(phase_squared).over(Wide(F64(-2 * n)))
    cosine = cosine.plus(term)
    term = term.over(Wide(F64(2 * n + 1)))
    sinc = sinc.plus(term)
  }

  r12 = length.times(sinc)
  Matrix(cosine, r12, k.times(r12).negated(), cosine)
}

pub fn bend(length: Wide, angle: Wide, edge: Wide) -> Matrix {
  if angle.float() == 0.0 { return drift(length) }
  face = cos(edge)
  diagonal = cos(angle.minus(edge)).over(face)
  focusing = angle.over(length).times(sin(angle.minus(edge).minus(edge))).over(face.times(face))
  Matrix(diagonal, length.times(sin(angle).over(angle)), focusing.negated(), diagonal)
}

// With a k of 1, a quadrupole's matrix is a rotation by its length.
fn cos(angle: Wide) -> Wide { quadrupole(angle, Wide(1.0)).of_position.position }
fn sin(angle: Wide) -> Wide { quadrupole(angle, Wide(1.0)).of_angle.position }
