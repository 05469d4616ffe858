// Linear optics in one plane, in meters and radians.
import ./units { AcuteRadians }

// The beam's offset from the design path, and its angle to it.
pub data Beam { position: F64 = 0.0, angle: F64 = 0.0 }

// What a piece of the line does to the beam: it multiplies it by a 2x2 matrix, and then adds
// `shift`. The defaults leave the beam as it is.
pub data Transfer {
  r11: F64 = 1.0,
  r12: F64 = 0.0,
  r21: F64 = 0.0,
  r22: F64 = 1.0,
  shift: Beam = Beam {},
}

pub fn Beam.is_finite(self) -> Bool { @position.is_finite() and @angle.is_finite() }

pub fn Transfer.is_finite(self) -> Bool {
  [@r11, @r12, @r21, @r22].all(entry => entry.is_finite()) and @shift.is_finite()
}

pub fn Transfer.apply(self, beam: Beam) -> Beam {
  Beam {
    position: @r11 * beam.position + @r12 * beam.angle + @shift.position,
    angle: @r21 * beam.position + @r22 * beam.angle + @shift.angle,
  }
}

// Combines two transfers, where the beam meets `self` first. So `next` is the left factor.
pub fn Transfer.then(self, next: Transfer) -> Transfer {
  Transfer {
    r11: next.r11 * @r11 + next.r12 * @r21,
    r12: next.r11 * @r12 + next.r12 * @r22,
    r21: next.r21 * @r11 + next.r22 * @r21,
    r22: next.r21 * @r12 + next.r22 * @r22,
    shift: next.apply(@shift),
  }
}

pub fn drift(length: F64) -> Transfer { Transfer { r12: length } }

// A thin lens, whose power is one over its focal length.
pub fn lens(power: F64) -> Transfer { Transfer { r21: -power } }

// A steering magnet, which acts as if the whole kick came at its middle.
pub fn kicker(length: F64, kick: F64) -> Transfer {
  Transfer { r12: length, shift: Beam { position: kick * length / 2.0, angle: kick } }
}

// A thick quadrupole, which focuses if k is positive and defocuses if it's negative.
pub fn quadrupole(length: F64, k: F64) -> Transfer {
  if k == 0.0 { return drift(length) }
  root = k.abs().sqrt()
  phase = root * length
  (cosine, sine) = if k > 0.0 { (phase.cos(), phase.sin()) } else { (phase.cosh(), phase.sinh()) }
  Transfer { r11: cosine, r12: sine / root, r21: -k.sign() * root * sine, r22: cosine }
}

// A dipole that bends the design path by `angle`, in this plane. Both of its faces are turned by
// `edge`, which is 0 for a sector magnet and half of `angle` for a rectangular one. At 90 degrees
// a face would lie along the beam, which couldn't enter it. An element's Definition makes sure that
// `length` isn't 0.
pub fn bend(length: F64, angle: F64, edge: AcuteRadians) -> Transfer {
  if angle == 0.0 { return drift(length) }

  // This is a sector magnet between two thin lenses of power -tan(edge) / radius, multiplied out by
  // hand. As `edge` nears 90 degrees those lenses grow huge, and floats couldn't cancel them.
  diagonal = (angle - edge).cos() / edge.cos()
  Transfer {
    r11: diagonal,
    r12: length * (angle.sin() / angle),
    r21: -angle / length * (angle - 2.0 * edge).sin() / edge.cos().powi(2),
    r22: diagonal,
  }
}
