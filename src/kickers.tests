import ./compiler
import ./parser

const line = """
  adjustable kicker A length=0m kick=1rad limit=4rad
  adjustable kicker B length=0m kick=2rad
  adjustable kicker C length=0m kick=3rad
  adjustable kicker spare length=0m kick=0rad
  adjustable lens L power=1
  kicker fixed length=0m kick=0rad
  beamline x (fixed -(A B) L C A B)
  """

fn free_in(text: Str, held: [Text]) -> List<Kicker> {
  free(compiler.compile(parser.parse(text)), Map.of_pairs([("A", -4.0)]), held)
}

test "the free kickers are listed once each, as the beam first meets them" {
  expect free_in(line, []).map(kicker => kicker.name) == ["B", "A", "C"]
  expect free_in(line, ["B", "B"])
    == [Kicker { name: "A", now: -4.0, limit: 4.0 }, Kicker { name: "C", now: 3.0, limit: none }]
}

test "only an adjustable kicker of the beamline can be held" {
  name = each("spare", "L", "fixed", "a")
  expect free_in(line, ["A", name]) fails BadSetting {
    message: "--hold {name} isn't an adjustable kicker of this beamline",
  }
}

test "there are 1 to 300 free kickers" {
  names = List.filled_by(301, i => "K{i}")
  definitions = names.map(name => "adjustable kicker {name} length=0m kick=0rad").join("\n")
  many = "{definitions} beamline x (2*({names.join(" ")}))"
  expect free_in(many, names[..1]).size == 300
  expect free_in(many, names[1..]).size == 1
  expect free_in(many, []) fails BadSetting {
    message: "there are more than 300 free kickers, so --hold some",
  }

  expect free_in(many, names) fails BadSetting {
    message: "there are no free kickers to steer with",
  }
}

fn proposed(limit: F64?, milliradians: F64) -> Proposal {
  Kicker { name: "K", now: 0.0, limit }.propose(milliradians) else panic("it overflowed")
}

test "a setting is at its limit if it's printed as the rounded limit" {
  (wanted, printed, is_at_limit) = each(
    (-0.8726644, "-0.872664", false),
    (-0.8726646, "-0.872665", true),
    (0.8726656, "0.872665", true),
    (-1e-9, "0.000000", false),
  )
  proposal = proposed(Quantity.angle.read("0.05deg"), wanted)
  expect proposal.printed == printed and proposal.is_at_limit() == is_at_limit
  expect not proposed(none, wanted).is_at_limit()
}

test "a limit of any size can be reached, and isn't passed" (digits: u32, exponent: i8) {
  limit = F64.from_decimal(Int(digits) + 1, each(Int(exponent), Int(exponent) % 20))
  proposal = proposed(limit, each(1e300, -1e300))
  expect is_within(proposal.kick, limit)
  expect proposal.is_at_limit()
    or (limit > 1e6 and proposal.kick.abs().is_near(limit, limit * 1e-14))
}
