import math { pi }

// Small whole numbers multiply and add without rounding.
fn whole_transfer(entries: [i8; 6]) -> Transfer {
  [r11, r12, r21, r22, position, angle] = entries
  shift = Beam { position: F64(position), angle: F64(angle) }
  Transfer { r11: F64(r11), r12: F64(r12), r21: F64(r21), r22: F64(r22), shift }
}

test "a combined transfer acts as the first and then the second" (
  a: [i8; 6],
  b: [i8; 6],
  position: i8,
  angle: i8,
) {
  (first, second) = (whole_transfer(a), whole_transfer(b))
  beam = Beam { position: F64(position), angle: F64(angle) }
  expect first.then(second).apply(beam) == second.apply(first.apply(beam))
}

fn Transfer.has_matrix(self, expected: [F64; 4]) -> Bool {
  entries = [@r11, @r12, @r21, @r22]
  [0, 1, 2, 3].all(i => entries[i].is_near(expected[i], 1e-12))
}

test "a lens brings a parallel beam to the axis at its focal length" {
  expect lens(0.25).then(drift(4.0)).apply(Beam { position: 1.0 }) == Beam { angle: -0.25 }
}

test "a kicker kicks at its middle" {
  expect kicker(2.0, 0.5) == drift(1.0).then(kicker(0.0, 0.5)).then(drift(1.0))
  expect kicker(2.0, 0.5).apply(Beam {}) == Beam { position: 0.5, angle: 0.5 }
}

test "a quadrupole solves x'' = -kx" {
  k = each(-2.0, -1e-30, 0.0, 1e-30, 0.3, 5.0)
  step = 1e-4
  var position = 1.0, angle = -0.5
  for _ in 0..10_000 {
    position += angle * step / 2.0
    angle -= k * position * step
    position += angle * step / 2.0
  }

  beam = quadrupole(1.0, k).apply(Beam { position: 1.0, angle: -0.5 })
  expect beam.position.is_near(position, 1e-7) and beam.angle.is_near(angle, 1e-7)
}

test "bends have their textbook matrices" {
  // A quarter of a circle of radius 2.
  expect bend(pi, pi / 2.0, 0.0).has_matrix([0.0, 2.0, -0.5, 0.0])

  // A rectangular magnet acts as a drift of its radius times the sine of its angle.
  expect bend(pi, pi / 6.0, pi / 12.0).has_matrix([1.0, 3.0, 0.0, 1.0])
  expect bend(pi, -pi / 6.0, -pi / 12.0).has_matrix([1.0, 3.0, 0.0, 1.0])
  expect bend(2.0, 0.0, 0.3) == drift(2.0)
}

test "a rectangular magnet of almost half a turn doesn't focus" {
  angle = pi - 1e-15
  expect bend(1.0, angle, angle / 2.0).has_matrix([1.0, 0.0, 0.0, 1.0])
}

test "any rectangular magnet acts as a drift" (centimeters: u8, degrees: i16) {
  length = (F64(centimeters) + 1.0) / 100.0

  // Near half a turn, the faces are almost along the beam, and each alone is a huge lens.
  near_half_turn = 180.0 - each(1e-12, 1e-8, 1e-4)
  drawn = F64(degrees % 180) + each(0.0, 1e-12, -1e-8, -1e-4)
  angle = each(drawn, near_half_turn, -near_half_turn).to_radians()
  span = if angle == 0.0 { length } else { length / angle * angle.sin() }
  expect bend(length, angle, angle / 2.0).has_matrix([1.0, span, 0.0, 1.0])
}

// Follows a real particle through a bend by plane geometry, with no matrices. It moves on a circle
// between the two faces, and in a straight line outside them.
fn trace_through_bend(length: F64, angle: F64, edge: F64, beam: Beam) -> Beam {
  radius = length / angle

  // The design path starts at the origin, runs along z, and turns toward -x if `angle` is positive.
  // Find where the particle crosses the first face, and from that the center of its circle.
  entry_x = beam.position / (1.0 - beam.angle.tan() * edge.tan())
  center_x = entry_x - radius * beam.angle.cos()
  center_z = entry_x * edge.tan() + radius * beam.angle.sin()

  // Measure that center from the design path's end, along the second face and out of it.
  x = center_x - radius * (angle.cos() - 1.0)
  z = center_z - radius * angle.sin()
  turn = angle - edge
  along = x * turn.cos() + z * turn.sin()
  outward = z * turn.cos() - x * turn.sin()

  // The particle leaves where its circle crosses that face.
  slant = (outward / radius).asin()
  crossing = along + radius * slant.cos()
  heading = slant + edge
  Beam { position: crossing * (edge.cos() + edge.sin() * heading.tan()), angle: heading }
}

test "a bend in either direction, with its faces turned either way, agrees with geometry" {
  length = each(0.5, 3.0)
  angle = each(-2.0, -0.5, -0.05, 0.05, 0.5, 2.0)
  edge = each(-0.4, 0.0, 0.4, angle / 2.0)

  // A matrix only describes a beam that's near the design path.
  beam = each(Beam { position: 1e-7 }, Beam { angle: 1e-7 })
  traced = trace_through_bend(length, angle, edge, beam)
  predicted = bend(length, angle, edge).apply(beam)
  expect predicted.position.is_near(traced.position, 1e-12)
  expect predicted.angle.is_near(traced.angle, 1e-12)
}
