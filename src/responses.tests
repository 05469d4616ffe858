import ./fixtures { program_of }
import ./optics { Beam }
import ./tracking

const definitions = """
  drift gap length=700mm
  adjustable kicker thick length=200mm kick=1mrad
  adjustable kicker thin length=0m kick=0mrad
  adjustable kicker held length=100mm kick=3mrad
  adjustable quad squeeze length=300mm k=5
  kicker bump length=0m kick=2mrad
  matrix flatten length=0m r11=0.5 r12=1 r21=0.25 r22=0.5
  monitor screen
  """

type Part = gap | thick | thin | held | squeeze | bump | flatten | screen
type Parts = List<Part> where it.size <= 20

test "a response is what one more radian does to the prediction" (parts: Parts, skipped: Set<u8>) {
  items = parts.map(part => part.name).join(" ")
  program = program_of("{definitions} beamline x (2*({items} screen) thin)")
  settings: Settings = Map.of_pairs([("thick", -0.002), ("thin", 0.004), ("squeeze", 0.8)])
  incoming = Beam { position: 0.003, angle: -0.001 }
  before = tracking.predict(program, settings, incoming)
  readings = List.filled_by(before.size, i => Size(i)).filter(i => not skipped.has(u8(i)))

  kickers: List<Text> = ["thin", "thick"]
  rows = of_kickers(program, settings, kickers, readings)
  expect rows.size == readings.size
  for column, name in kickers {
    var kicked = copy settings
    kicked[name] += 1.0
    after = tracking.predict(program, kicked, incoming)
    for row, reading in readings {
      change = after[reading].beam.position - before[reading].beam.position
      expect rows[row][column].float().is_near(change, 1e-11 * (1.0 + change.abs()))
    }
  }
}

test "magnifying a centered beam before the first kicker isn't an overflow" {
  text = "{definitions} beamline x (9*squeeze thin gap screen)"
  settings: Settings = Map.of_pairs([("squeeze", -1e6)])
  expect of_kickers(program_of(text), settings, ["thin"], [0]) == [[Wide(7.0).over(Wide(10.0))]]
}

test "a kicker has no effect only if it's under 1e-12 mm per mrad at every reading" {
  (first, gain, expected) = each(
    ("-0.99e-12", "0.5", [0.0, 0.0]),
    ("-1e-12", "0.5", [-1e-12, -0.5e-12]),
    ("1e-20", "1e20", [1e-20, 1.0]),
  )
  program = program_of("""
    {definitions}
    matrix slight length=0m r11=1 r12={first} r21=0 r22=1
    matrix magnify length=0m r11={gain} r12=0 r21=0 r22=1
    beamline x (thin slight screen magnify screen)
    """)
  expect of_kickers(program, Map(), ["thin"], [0, 1]).map(row => row[0].float()) == expected
}

test "an image counts as one when its strength is rounded to a float's digits" {
  program = program_of("""
    {definitions}
    drift arm length=6m lens third power=0.3333333333333333 quad half length=1m k=9.869604401089358
    beamline x (thin {each("arm third arm", "half")} screen)
    """)
  expect of_kickers(program, Map(), ["thin"], [0]) == [[Wide(0.0)]]
}

test "each piece of a split drift has its own length" {
  text = "{definitions} monitor cut at=0.1m beamline x (thin gap screen gap screen)"
  rows = of_kickers(program_of(text), Map(), ["thin"], [0, 1, 2])
  expect rows.map(row => row[0].float()) == [0.1, 0.7, 1.4]
}
