// Compares steering with the model in steering_model.tests, and with lines whose answers are known.
import decimal
import ./fixtures { program_of }
import ./report
import ./steering_model { Dial, Model, Part, Positive, Small, Weight, Wish, distance_to_step }

// These are in the order of a Model's dials.
const names: List<Text> = ["h1", "h2", "h3"]
const off_axis = Beam { position: 0.002, angle: -0.001 }  // The model's beam comes in like this.

type Parts = List<Part> where it.size <= 10
type Exponent = Int where -40 <= it <= 40

// Steers the beamline in `line` toward the goals in `wanted`, which are the texts of two files.
fn plan_for(
  line: Str,
  wanted: Str,
  incoming: Beam = Beam {},
  settings: Settings = Map(),
  held: List<Text> = [],
  penalty: Penalty = 0.001,
) -> Plan {
  program = program_of(line)
  free = kickers.free(program, settings, held)
  steer(program, settings, incoming, free, goals.parse(wanted, program), penalty)
}

// These are the model's parts as a file would describe them.
const definitions = """
  drift gap length=1m kicker bump length=0m kick=0.3mrad monitor screen
  adjustable kicker held length=0m kick=0mrad adjustable lens focus power=3
  drift A length=1.3m drift B length=3.7m adjustable lens F power=0.2 lens G power=-0.2
  line cells (3*(B F A B G A))
  bend short length=0.333m angle=33.3deg bend long length=1.467m angle=146.7deg
  line arc (short long)
  quad Q length=0.3m k=1.7 adjustable quad thrice length=0.9m k=1.7
  matrix X length=0m r11=0.1 r12=0 r21=0 r22=-0.1 matrix Y length=0m r11=-10 r12=0 r21=0 r22=10
  line mirror (3*Q X thrice Y)
  """

fn beamline_text(parts: [Part], dials: [Dial; 3], step_sizes: [F64?]) -> Text {
  var text: Text = definitions
  for i, dial in dials {
    text.add("\nadjustable kicker {names[i]} length={200 * i}mm kick=0mrad")
    if dial.limit() is some(limit) { text.add(" limit={limit}mrad") }
    if step_sizes[i] is some(step) { text.add(" step={step}mrad") }
  }

  "{text} beamline x ({parts.map(part => part.name).join(" ")})"
}

fn warns(plan: Plan) -> Bool {
  report.steered(plan).ends_with("\nwarning: the new settings make the miss worse\n")
}

fn check_steering(
  parts: [Part],
  dials: [Dial; 3],
  earlier: [Wish?; 3],
  last: Wish,
  penalty: Penalty,
  step_sizes: List<F64?> = [none, none, none],
) {
  var line: List<Part> = [:held, :h1, :gap, :screen, :h2, :h3]
  line += parts + [:screen]
  var wishes = List.filled_by(parts.count(part => part is :screen) + 1, i => earlier[i % 3])
  wishes.push(last)
  var text = ""
  for i, drawn in wishes {
    wish = drawn else continue
    text.add("\nscreen[{i + 1}] want={wish.want}mm weight={wish.weight}")
    if wish.seen is some(seen) { text.add(" seen={seen}mm") }
  }

  model = Model { line, dials, wishes, penalty }
  var settings: Settings = Map.of_pairs([("held", 0.0004), ("focus", 0.25)])
  for i, name in names { settings[name] = F64(dials[i].now) / 1000.0 }
  plan =
    plan_for(beamline_text(line, dials, step_sizes), text, off_axis, settings, ["held"], penalty)
  expect plan.proposals.map(proposal => proposal.kicker.name) == names
  printed = plan.proposals.filter_map(proposal => proposal.kick.text.to_float())
  best = model.best()
  for i in 0..3 {
    if step_sizes[i] is some(step) {
      expect printed[i] == (printed[i] / step).round() * step
      least = distance_to_step(best[i], step, dials[i].limit())

      // Rounding to six places first can make a tie of two distances that are 1e-6 apart.
      expect (printed[i] - best[i]).abs().is_near(least, 1.2e-6)
    } else {
      expect printed[i].is_near(best[i], 6e-7)
    }
  }

  kicks = printed.map(kick => Wide(kick))
  expect warns(plan) == (model.weighted_rms(kicks) - model.weighted_rms(model.now()) > 0.001)

  misses = model.misses(kicks)
  expect plan.assessment.outcomes.size == misses.size
  for i, row in plan.assessment.outcomes {
    expect (row.after - row.want).is_near(misses[i].1.float(), 1e-9)
  }
}

test "steering finds the best settings within the limits, and says what they'll do" (
  parts: Parts,
  dials: [Dial; 3],
  earlier: [Wish?; 3],
  last: Wish,
  is_cautious: Bool,
) {
  set_time_limit(120s)
  check_steering(parts, dials, earlier, last, if is_cautious { 2.0 } else { 0.001 })
}

test "each best setting is put on a whole step by itself, and the positions follow" (
  parts: Parts,
  dials: [Dial; 3],
  earlier: [Wish?; 3],
  last: Wish,
  sizes: [Positive?; 3],
) {
  set_time_limit(120s)

  // Floats hold these exactly.
  step_sizes = sizes.map(size => size.map(count => F64(count) * 0.375))
  check_steering(parts, dials, earlier, last, 0.001, step_sizes)
}

test "goals that conflict at one place leave the sixth place right, which floats wouldn't" {
  off = Dial { now: 0, spare: none }
  check_steering(
    [:h3, :h3, :gap, :held, :gap, :screen],
    [off, off, Dial { now: -3, spare: none }],
    [Wish { seen: 2, want: 0, weight: 1 }, Wish { seen: 3, want: 3, weight: 3 }, none],
    Wish { seen: none, want: 2, weight: 2 },
    0.001,
  )
}

test "kickers or goals that are half an oscillation apart get the best settings at any weight" (
  dials: [Dial; 3],
  wishes: [Wish; 2],
) {
  set_time_limit(120s)
  half = each(Part.cells, :arc, :mirror)
  parts: List<Part> = [half, :h2, half, :h3, :gap, :screen, half]
  heavy = wishes.map(wish => Wish { ..wish, weight: 1_000_001 - wish.weight })
  check_steering(parts, dials, [none, heavy[0], none], heavy[1], 0.001)
}

test "heavy goals that can be met with every kicker at a limit still get the least change" {
  check_steering(
    [:cells, :h2, :cells, :h3, :gap, :screen, :cells],
    [Dial { now: -1, spare: 2 }, Dial { now: 3, spare: 1 }, Dial { now: 1, spare: 3 }],
    [none, Wish { seen: 3, want: -1, weight: 1_000_000 }, none],
    Wish { seen: -3, want: 1, weight: 1_000_000 },
    0.001,
  )
}

test "a kicker that can't move the beam at any goal keeps its setting" (
  now: Small,
  seen: i32,
  weight: Weight,
  gain: Exponent,
) {
  // In each of these, the kicker is imaged onto the end, or its copies cancel each other.
  items = each("h1 cells", "h1 arc", "h1 mirror", "h1 near image far", "h1 arc h1 gap")
  line = """
    {definitions}
    adjustable kicker h1 length=0m kick={now}mrad adjustable kicker h2 length=0m kick=0mrad
    drift near length=3000m lens image power=0.0005 drift far length=6000m
    matrix magnify length=0m r11=1e{gain} r12=0 r21=0 r22=1
    beamline x (h2 gap {items} magnify screen cells screen)
    """
  plan = plan_for(line, "screen[1] seen={seen}mm weight={weight}\nscreen[2] seen=1mm")
  expect plan.proposals[1].kick.text == "{now}.000000"
}

type UnstablePower = Int where 11 <= it <= 30  // This is in tenths.

test "an unstable line gets its best settings, however much it magnifies" (
  tenths: UnstablePower,
  pattern: [Small; 7],
) {
  set_time_limit(120s)
  power = F64(tenths) / 10.0
  wants = List.filled_by(40, i => F64(pattern[i % 7]))
  var text = "drift D length=2m monitor M lens F power={power} lens G power=-{power}"
  var cells = "", wishes = ""
  for i, want in wants {
    for twin in ["A", "B"] {
      text.add(" adjustable kicker {twin}{i} length=0m kick=0mrad limit=10mrad")
    }

    cells.add(" A{i} B{i} F D G D M")
    wishes.add("M[{i + 1}] want={want}mm weight=1000\n")
  }

  plan = plan_for("{text} beamline x ({cells})", wishes)

  // Every goal can be met. A cell's kick follows from three positions and two numbers from its
  // matrix, and its kickers share that equally.
  (trace, r12) = (2.0 - 4.0 * power * power, 4.0 + 4.0 * power)
  path = List.filled(2, 0.0) + wants
  for i, proposal in plan.proposals {
    kick = (path[i / 2 + 2] - trace * path[i / 2 + 1] + path[i / 2]) / r12
    expect (proposal.kick.radians * 1000.0).is_near(kick / 2.0, 6e-7)
  }
}

test "the warning is for a rise of more than 0.001 mm, at any size of miss or weight" (
  digits: u16,
  exponent: Exponent,
) {
  set_time_limit(120s)

  // Its step sends the kicker to 0, which adds this many mm to the miss.
  (rise, is_too_much) = each(("0.001", false), ("0.001000001", true))
  (sign, opposite, weight) = each(("", "-", "1e-300"), ("-", "", "1e6"))
  line = """
    adjustable kicker H length=0m kick={opposite}{rise}mrad limit=1mrad step=2mrad
    drift D length=0.1m monitor M beamline x (H 10*D M)
    """
  plan = plan_for(line, "M seen={sign}{digits}e{exponent}mm weight={weight}", off_axis)
  expect warns(plan) == is_too_much
}

type Nanoradians = Int where 0 <= it <= 1_000_000_000_000

test "a kick that's left alone is shown to the nearest sixth place, in any unit" (
  whole: Nanoradians,
  is_negative: Bool,
  is_limited: Bool,
) {
  set_time_limit(120s)
  (fraction, nearest) = each(("49", whole), ("5", whole + 1))
  size = "{whole}.{fraction}{each("e-9rad", "e-6mrad", "e-3urad")}"
  kick = if is_negative { "-{size}" } else { size }
  limit = if is_limited { "limit={size}" } else { "" }
  line = "adjustable kicker H length=0m kick={kick} {limit} monitor M beamline x (M H)"
  printed = report.steered(plan_for(line, "M"))
  expected = decimal.text(if is_negative { -nearest } else { nearest }, 6)
  expect printed.lines()[1].words().list().join(" ") == "H {expected} {expected}"
  expect printed.ends_with("at limit: H\n") == is_limited
}
