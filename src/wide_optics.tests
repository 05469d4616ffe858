import ./optics { Transfer }

// A strength and an edge are in 128ths, so that floats hold them and their differences exactly.
type Strength = Int where -900 <= it <= 900
type Length = Int where 1 <= it <= 3_000_000
type Edge = Int where -157 <= it <= 157

fn Matrix.entries(self) -> [Wide; 4] {
  [@of_position.position, @of_angle.position, @of_position.angle, @of_angle.angle]
}

fn Matrix.is_near(self, other: Matrix, tolerance: F64) -> Bool {
  (ours, theirs) = (@entries(), other.entries())
  [0, 1, 2, 3].all(i => {
    ours[i].minus(theirs[i]).float().abs() <= tolerance * (1.0 + theirs[i].float().abs())
  })
}

fn widened(transfer: Transfer) -> Matrix {
  Matrix(Wide(transfer.r11), Wide(transfer.r12), Wide(transfer.r21), Wide(transfer.r22))
}

test "each matrix is the one that predictions use" (length: Length, size: Strength, face: Edge) {
  (meters, strength, edge) = (units.in_meters(length), F64(size) / 128.0, F64(face) / 128.0)
  expect in_meters(length).float() == meters
  expect drift(Wide(meters)) == widened(optics.drift(meters))
  expect lens(Wide(strength)) == widened(optics.lens(strength))
  expect quadrupole(Wide(meters), Wide(strength))
    .is_near(widened(optics.quadrupole(meters, strength)), 1e-13)
  expect bend(Wide(meters), Wide(strength), Wide(edge))
    .is_near(widened(optics.bend(meters, strength, edge)), 1e-13)
}

test "two quadrupoles end to end make one, to 29 digits" (a: Length, b: Length, size: Strength) {
  k = Wide(F64(size) / 128.0)
  joined = quadrupole(in_meters(a), k).then(quadrupole(in_meters(b), k))
  expect joined.is_near(quadrupole(in_meters(a + b), k), 1e-29)
}
