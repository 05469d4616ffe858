import ./fixtures { program_of }
import ./units { Quantity }

const line = """
  adjustable kicker A length=0m kick=1rad limit=4rad
  adjustable kicker B length=0m kick=2rad
  adjustable kicker C length=0m kick=3rad
  adjustable kicker spare length=0m kick=0rad
  adjustable lens L power=1
  kicker fixed length=0m kick=0rad
  beamline x (fixed -(A B) L C A B)
  """

fn free_in(text: Str, held: [Text]) -> List<Kicker> {
  free(program_of(text), Map.of_pairs([("A", -4.0)]), held)
}

test "the free kickers are listed once each, as the beam first meets them" {
  expect free_in(line, []).map(kicker => kicker.name) == ["B", "A", "C"]
  expect free_in(line, ["B", "B"])
    == [Kicker { name: "A", now: -4.0, limit: 4.0 }, Kicker { name: "C", now: 3.0, limit: none }]
}

test "only an adjustable kicker of the beamline can be held" {
  name = each("spare", "L", "fixed", "a")
  expect free_in(line, ["A", name]) fails BadSelection {
    message: "--hold {name} isn't an adjustable kicker of this beamline",
  }
}

test "there are 1 to 300 free kickers" {
  names = List.filled_by(301, i => "K{i}")
  definitions = names.map(name => "adjustable kicker {name} length=0m kick=0rad").join("\n")
  many = "{definitions} beamline x (2*({names.join(" ")}))"
  expect free_in(many, names[..1]).size == 300
  expect free_in(many, names[1..]).size == 1
  expect free_in(many, []) fails BadSelection {
    message: "there are more than 300 free kickers, so --hold some",
  }

  expect free_in(many, names) fails BadSelection {
    message: "there are no free kickers to steer with",
  }
}

fn proposed(limit: F64?, milliradians: F64) -> Proposal {
  Kicker { name: "K", now: 0.0, limit }.propose(milliradians) else panic("it overflowed")
}

test "a setting is at its limit if it's printed as the rounded limit" {
  (wanted, printed, is_at_limit) = each(
    (-0.8726644, "-0.872664", false),
    (-0.8726646, "-0.872665", true),
    (0.8726656, "0.872665", true),
    (-1e-9, "0.000000", false),
  )
  proposal = proposed(Quantity.angle.read("0.05deg"), wanted)
  expect proposal.kick.text == printed and proposal.is_at_limit == is_at_limit
  expect not proposed(none, wanted).is_at_limit
}

test "a limit of any size can be reached, and isn't passed" (digits: u32, exponent: i8) {
  limit = F64.from_decimal(Int(digits) + 1, each(Int(exponent), Int(exponent) % 20))
  proposal = proposed(limit, each(1e300, -1e300))
  expect is_within_limit(proposal.kick.radians, limit)
  expect proposal.is_at_limit
    or (limit > 1e6 and proposal.kick.radians.abs().is_near(limit, limit * 1e-14))
}

fn stepping(step: Str, limit: F64?) -> Kicker {
  size = supply.read_step(step) else panic("it's a bad step")
  Kicker { name: "K", now: 0.0, limit, step: Frozen.of(size) }
}

// These are small, and a step and a limit are in quarters of a nanoradian, so that ties are common.
type Nanoradians = Int where -40 <= it <= 40
type StepQuarters = Int where 4 <= it <= 40
type LimitQuarters = Int where 1 <= it <= 160

// Tries every number of steps, outward from zero, and returns the best setting in nanoradians.
fn model_setting(wanted: Nanoradians, step: StepQuarters, limit: LimitQuarters?) -> Int {
  reach = limit.map(quarters => (quarters + 2) / 4) else Int.max_value()
  target = 4 * min(wanted.abs(), reach)
  var best = 0
  for count in 1..=50 {
    angle = count * step
    if (angle + 2) / 4 <= reach and (angle - target).abs() <= (best - target).abs() { best = angle }
  }

  wanted.sign() * ((best + 2) / 4)
}

test "a kicker gets the nearest whole step that it can take, in any unit" (
  wanted: Nanoradians,
  step: StepQuarters,
  limit: LimitQuarters?,
) {
  set_time_limit(120s)
  kicker = stepping(
    "{step * 25}{each("e-11rad", "e-8mrad", "e-5urad")}",
    limit.map(quarters => F64(quarters) / 4e9),
  )
  seventh_place = each(-0.4, 0.4)  // This is rounded away first, so it never decides a tie.
  expect kicker.propose((F64(wanted) + seventh_place) / 1e6)?.kick.text
    == units.six_places(F64(model_setting(wanted, step, limit)) / 1e6)
}

test "a kicker is at its limit just when it can't be asked for any more" (
  wanted: Nanoradians,
  step: StepQuarters,
  limit: LimitQuarters?,
) {
  set_time_limit(120s)
  kicker = stepping("{step * 25}e-8mrad", limit.map(quarters => F64(quarters) / 4e9))
  proposal = kicker.propose(F64(wanted) / 1e6) else panic("it overflowed")
  furthest = kicker.propose(1.0) else panic("it overflowed")
  expect proposal.is_at_limit == (proposal.kick.radians.abs() == furthest.kick.radians)
}

test "a whole step never passes the limit, and is at it if the next one would" {
  (step, limit, wanted, printed, is_at_limit) = each(
    ("0.6mrad", "1mrad", 5.0, "0.600000", true),
    ("0.4mrad", "1mrad", -1.0, "-0.800000", true),
    ("0.1mrad", "0.3mrad", 0.26, "0.300000", true),
    ("0.01deg", "0.05deg", -5.0, "-0.872665", true),
    ("0.5000002mrad", "1mrad", 5.0, "1.000000", true),
    ("0.50000025mrad", "1mrad", 5.0, "0.500000", true),
    ("1.5mrad", "1mrad", -5.0, "0.000000", true),
    ("0.1mrad", "0.3mrad", -0.2, "-0.200000", false),
    ("0.01deg", "0.05deg", 0.7, "0.698132", false),
    ("0.5000002mrad", "1mrad", 0.5, "0.500000", false),
    ("1mrad", "1mrad", 0.0, "0.000000", false),
  )
  proposal = stepping(step, Quantity.angle.read(limit)).propose(wanted) else panic("it overflowed")
  expect proposal.kick.text == printed and proposal.is_at_limit == is_at_limit
}

test "every digit of a step counts, however large the setting" {
  (step, wanted, printed) = each(
    ("0.1mrad", 0.15, "0.200000"),
    ("0.10000000000000000000001mrad", 0.15, "0.100000"),
    ("0.3mrad", -1e20, "-99999999999999999999.900000"),
    ("180deg", 3141592653589793.0, "3141592653589793.238463"),
    ("1e308rad", 1e300, "0.000000"),
  )
  expect stepping(step, none).propose(wanted)?.kick.text == printed
}

test "a setting can overflow before or after it's put on a step" {
  expect stepping("2e305rad", none).propose(each(F64.infinity(), -1.5e308)) is none
}

test "a step of any size stops within a limit of any size" (digits: [u16; 2], exponents: [i8; 2]) {
  limit = F64.from_decimal(Int(digits[0]) + 1, Int(exponents[0]))
  step = F64.from_decimal(Int(digits[1]) + 1, Int(exponents[1]).abs() - 9)
  proposal = stepping("{step}rad", limit).propose(each(1e300, -1e300)) else panic("it overflowed")
  expect is_within_limit(proposal.kick.radians, limit)
  expect proposal.kick.radians.abs() + step >= limit * (1.0 - 1e-14) - 1e-9
  expect proposal.is_at_limit or limit > 1e6
}
