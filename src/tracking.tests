import ./fixtures { program_of }

fn positions(text: Str, settings: [(Text, F64)], incoming: Beam = Beam {}) -> List<F64> {
  program = program_of("drift D length=2m monitor M {text}")
  predict(program, Map.of_pairs(settings), incoming).map(reading => reading.beam.position)
}

test "a setting replaces the nominal strength, and is only seen downstream" {
  line = "adjustable kicker K length=0m kick=1rad beamline x (D M K M D M)"
  expect positions(line, []) == [0.0, 0.0, 2.0]
  expect positions(line, [("K", -3.0)]) == [0.0, 0.0, -6.0]
}

// Sends a beam that's off the axis through two copies of the magnet X.
fn readings_behind(magnet: Str, settings: [(Text, F64)]) -> List<Reading> {
  text = "{magnet} drift D length=2m monitor M beamline x (X M D M X M)"
  incoming = Beam { position: 0.003, angle: -0.001 }
  predict(program_of(text), Map.of_pairs(settings), incoming)
}

test "an adjustable magnet reads just as a fixed one of the same strength" (eighths: i8) {
  magnet = each("quad X length=600mm k", "lens X power", "kicker X length=200mm kick")
  unit = if magnet.starts_with("kicker") { "rad" } else { "" }
  strength = F64(eighths) / 8.0
  fixed = readings_behind("{magnet}={strength}{unit}", [])
  expect readings_behind("adjustable {magnet}={strength}{unit}", []) == fixed
  expect readings_behind("adjustable {magnet}=0.3{unit}", [("X", strength)]) == fixed
  expect readings_behind("adjustable {magnet}=0.3{unit}", []) != fixed
}

test "the copies of a magnet share a setting, so two settings close a three-magnet bump" {
  line = """
    adjustable kicker A length=0m kick=0rad
    adjustable kicker B length=0m kick=0rad
    line half (A D M)
    beamline x (half B -half M D M)
    """
  expect positions(line, [("A", 1.0), ("B", -2.0)]) == [2.0, 2.0, 0.0, 0.0]
}

test "reversing a section changes which matrix comes first" {
  parallel = Beam { position: 1.0 }
  expect positions("lens L power=0.5 beamline x ((L D) M)", [], parallel) == [0.0]
  expect positions("lens L power=0.5 beamline x (-(L D) M)", [], parallel) == [1.0]
}

test "a reading that overflows is refused" {
  line = "adjustable quad Q length=1m k=0 beamline x (Q M)"
  expect positions(line, [("Q", each(-1e7, 1e300))]) fails Overflow { monitor: "M", at: 1_000_000 }
  expect positions(line, [], Beam { position: 1e308 }) fails Overflow { .. }
}
