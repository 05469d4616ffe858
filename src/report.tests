import ./fixtures { program_of }

// What `compile` prints for each instruction of a line that's under 10 m, without the distances.
fn rows_of(text: Str) -> List<Text> {
  printed = reduced("x", program_of(text))
  printed.lines()[2..].map(row => "{row["0.000000  0.000000  ".size..]}")
}

test "a nominal strength is printed just as a file or a setting would give it" {
  (family, length, strength) = each(
    ("quad", "length=1m", "k=-0.35"),
    ("quad", "length=1m", "k=1.23456789e+09"),
    ("lens", "", "power=2.5"),
    ("lens", "", "power=-1e-12"),
    ("kicker", "length=1m", "kick=-0.0005rad"),
  )
  expect rows_of("adjustable {family} A {length} {strength} beamline x (A)")
    == ["adjust  A  # {family}, nominal {strength}"]
}

test "a kicker's limit follows its nominal kick" {
  expect rows_of("adjustable kicker H1 length=0m kick=-0.9mrad limit=900urad beamline x (H1)")
    == ["adjust  H1  # kicker, nominal kick=-0.0009rad, limit=0.0009rad"]
}

test "a kicker's row ends with its step" {
  line = """
    drift D length=1m
    adjustable kicker H1 length=0m step=0.1mrad kick=0.03mrad limit=2mrad
    adjustable kicker H2 length=0m kick=0mrad step=250urad
    monitor M
    beamline L (H1 D H2 M)
    """
  expect rows_of(line) == [
    "adjust  H1  # kicker, nominal kick=3e-05rad, limit=0.002rad, step=0.0001rad",
    "map     [1 1; 0 1]  # D",
    "adjust  H2  # kicker, nominal kick=0rad, step=0.00025rad",
    "read    M",
  ]
}

test "fixed kicks are shown even if they change only the position, or only the angle" {
  parts = "kicker K length=0m kick=1mrad kicker C length=0m kick=-1mrad drift D length=2m"
  expect rows_of("{parts} beamline x (C)") == ["map     [1 0; 0 1] + [0; -0.001]  # C"]
  expect rows_of("{parts} beamline x (K D C)") == ["map     [1 2; 0 1] + [0.002; 0]  # K D C"]
  expect rows_of("{parts} beamline x (K C C K)") == ["map     [1 0; 0 1]  # K C C K"]
}

test "each repeated monitor has its own numbering" {
  expect rows_of("monitor A monitor B monitor C beamline x (A B A C B)")
    == ["read    A[1]", "read    B[1]", "read    A[2]", "read    C", "read    B[2]"]
}
