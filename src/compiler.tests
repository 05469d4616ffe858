// Compares the whole compiler, from text to readings, with a model that shares no code with it. The
// model has no matrices: it walks the beam through the sections a millimeter at a time.
import tasks
import ./fixtures { program_of }
import ./magnet_settings
import ./optics { Beam }
import ./report
import ./tracking

const definitions = """
  drift gap length=3mm
  adjustable lens focus power=0.01
  adjustable kicker steer length=2mm kick=0rad
  adjustable quad squeeze length=2mm k=-3
  kicker bump length=0m kick=250mrad
  matrix twist length=0m r11=0 r12=1 r21=-1 r22=0
  monitor screen
  """

type Part = gap | focus | steer | squeeze | bump | twist | screen
type Repeats = Int where 1 <= it <= 3
type Tree = part(Part) | pair(Tree, Tree) | repeat(Repeats, Tree) | mirror(Tree)

fn source(tree: Tree) -> Text {
  match tree {
    :part(part) => part.name
    :pair(first, second) => "({source(first)} {source(second)})"
    :repeat(times, body) => "{times}*{source(body)}"
    :mirror(body) => "-{source(body)}"
  }
}

fn walk(tree: Tree, is_backward: Bool, edit met: List<Part>) {
  match tree {
    :part(part) => met.push(part)
    :pair(first, second) => {
      walk(if is_backward { second } else { first }, is_backward, edit met)
      walk(if is_backward { first } else { second }, is_backward, edit met)
    }
    :repeat(times, body) => for _ in 0..times { walk(body, is_backward, edit met) }
    :mirror(body) => walk(body, not is_backward, edit met)
  }
}

// The operator's settings. A lens or a quad that has none keeps its strength from `definitions`.
data Dials { kick_mrad: i8, power_dial: i8?, k_dial: i8? }

fn Dials.kick(self) -> F64 { F64(@kick_mrad) / 1000.0 }
fn Dials.power(self) -> F64 { @power_dial.map(count => F64(count) / 10_000.0) else 0.01 }
fn Dials.k(self) -> F64 { @k_dial.map(count => F64(count) / 20.0) else -3.0 }

// The settings as they'd be typed, for those magnets that are in the line.
fn Dials.typed(self, parts: [Part]) -> List<(Text, Text)> {
  var given = List<(Text, Text)>()
  if parts.has(:steer) { given.push(("steer", "{@kick_mrad}mrad")) }
  if parts.has(:focus) and @power_dial is not none { given.push(("focus", "{@power()}")) }
  if parts.has(:squeeze) and @k_dial is not none { given.push(("squeeze", "{@k()}")) }
  given
}

data Sighting { name: Text, millimeter: Int, position: F64, angle: F64, tolerance: F64 }

type Model {
  wanted: List<(Text, Int)>,
  millimeter: Int = 0,
  position: F64 = 1.0,
  angle: F64 = 0.5,
  largest: F64 = 1.0,  // The largest position or angle so far, which sets how much is rounded off.
  seen: List<Sighting> = [],
}

fn Model.meet(edit self, part: Part, dials: Dials) {
  match part {
    :gap => for _ in 0..3 {
      @look_for_wanted()
      @move_one_millimeter()
    }
    :steer => {
      @look_for_wanted()
      @move_one_millimeter()
      @angle += dials.kick()
      @move_one_millimeter()
    }
    :squeeze => {
      @look_for_wanted()
      for _ in 0..2 { @move_one_millimeter(dials.k()) }
    }
    :focus => @angle -= dials.power() * @position
    :bump => @angle += 0.25
    :twist => (@position, @angle) = (@angle, -@position)
    :screen => @look("screen")
  }

  @largest = max(@largest, max(@position.abs(), @angle.abs()))
}

// Solves x'' = -kx by its Taylor series. Over a millimeter, the terms after the fifth round to 0.
fn Model.move_one_millimeter(edit self, k: F64 = 0.0) {
  var term = (@position, @angle)
  for order in 1..=5 {
    step = 0.001 / F64(order)
    term = (term.1 * step, -k * term.0 * step)
    @position += term.0
    @angle += term.1
  }

  @millimeter += 1
}

fn Model.look_for_wanted(edit self) {
  for (name, at) in copy @wanted {
    if at == @millimeter { @look(name) }
  }
}

fn Model.look(edit self, name: Str) {
  tolerance = 1e-10 * @largest
  @seen.push(Sighting {
    name,
    millimeter: @millimeter,
    position: @position,
    angle: @angle,
    tolerance,
  })
}

test "the reduced program predicts what a walk through every element does" (
  first: Tree,
  others: List<Tree>,
  spots: [u8?; 3],
  dials: Dials,
) {
  trees = [first] + others
  var parts = List<Part>()
  for tree in trees { walk(tree, false, edit parts) }
  length =
    3 * parts.count(part => part is :gap) + 2 * parts.count(part => part is :steer | :squeeze)

  // A few of the monitors fall inside a magnet, or just past the end.
  var text = "{definitions}\nbeamline x length={length}mm ({trees.map(source).join(" ")})"
  var model = Model { wanted: [] }
  for index, spot in spots {
    at = Int(spot else continue) % (length + 2)
    name = ["m", "z", "a"][index]  // The file's order isn't that of the names.
    text.add("\nmonitor {name} at={at}mm")
    model.wanted.push((name, at))
  }

  for part in parts { model.meet(part, dials) }
  model.look_for_wanted()
  if not model.wanted.all(((name, _)) => model.seen.any(seen => seen.name == name)) {
    expect program_of(text) fails monitors.Misplaced(_)
    return
  }

  program = program_of(text)
  settings = magnet_settings.read(program, dials.typed(parts))
  readings = tracking.predict(program, settings, Beam { position: 1.0, angle: 0.5 })
  expect readings.size == model.seen.size
  for index, seen in model.seen {
    reading = readings[index]
    expect reading.monitor == seen.name and reading.at == seen.millimeter * 1000
    expect reading.beam.position.is_near(seen.position, seen.tolerance)
    expect reading.beam.angle.is_near(seen.angle, seen.tolerance)
  }
}

// Runs every pass, and returns none if one of them refuses the text.
fn all_output(text: Str) -> Text? {
  beamline = parser.parse(text) catch _ { return none }
  program = compile(beamline) catch _ { return none }
  readings = tracking.predict(program, Map(), Beam {}) catch _ { return none }
  report.reduced(beamline.name, program) + report.predicted(program, readings)
}

test "a damaged file never causes a panic or a hang" (damage: [(u16, u8?); 2]) {
  text = """
    {definitions}
    quad q length=1m k=-1e1 bend b length=1m angle=9deg edge=1deg # magnets
    line cell length=5mm (gap -(steer 2*focus)) monitor m at=1mm
    beamline x (3*cell q b twist screen)
    """
  var bytes = copy text.bytes
  for (offset, new_byte) in damage {
    index = Int(offset) % bytes.size
    if new_byte is some(byte) { bytes[index] = byte } else { _ = bytes.remove(index) }
  }

  expect all_output(text) is not none
  _ = tasks.isolated(
    limits: tasks.Limits { cpu: :total(5s), memory: 1 << 28 },
    () => all_output(bytes.utf8_lossy()),
  )
}
