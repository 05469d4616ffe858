import ./compiler
import ./optics { Beam }
import ./parser

const definitions = """
  drift gap length=700mm
  adjustable kicker thick length=200mm kick=1mrad
  adjustable kicker thin length=0m kick=0mrad
  adjustable kicker held length=100mm kick=3mrad
  adjustable quad squeeze length=300mm k=5
  kicker bump length=0m kick=2mrad
  matrix flatten length=0m r11=0.5 r12=1 r21=0.25 r22=0.5
  monitor screen
  """

type Part = gap | thick | thin | held | squeeze | bump | flatten | screen
type Parts = List<Part> where it.size <= 20

test "a response is what one more radian does to the prediction" (parts: Parts, skipped: Set<u8>) {
  items = parts.map(part => part.name).join(" ")
  program = compiler.compile(parser.parse("{definitions} beamline x (2*({items} screen) thin)"))
  settings: Settings = Map.of_pairs([("thick", -0.002), ("thin", 0.004), ("squeeze", 0.8)])
  incoming = Beam { position: 0.003, angle: -0.001 }
  before = tracking.predict(program, settings, incoming)
  readings = List.filled_by(before.size, i => Size(i)).filter(i => not skipped.has(u8(i)))

  kickers: List<Text> = ["thin", "thick"]
  rows = of_kickers(program, settings, kickers, readings)
  expect rows.size == readings.size
  for column, name in kickers {
    var kicked = copy settings
    kicked[name] += 1.0
    after = tracking.predict(program, kicked, incoming)
    for row, reading in readings {
      change = after[reading].beam.position - before[reading].beam.position
      expect rows[row][column].float().is_near(change, 1e-11 * (1.0 + change.abs()))
    }
  }
}

test "magnifying a centered beam before the first kicker isn't an overflow" {
  text = "{definitions} beamline x (9*squeeze thin gap screen)"
  settings: Settings = Map.of_pairs([("squeeze", -1e6)])
  expect of_kickers(compiler.compile(parser.parse(text)), settings, ["thin"], [0]) == [[Wide(0.7)]]
}
