import ./optics { Transfer }
import ./wide { Wide }
import ./wide_optics

const abc = "drift a length=1m drift b length=2mm drift c length=3um\n"

fn spelled(text: Str) -> Text {
  parse(abc + text).section.expand().map(item => item.name).join("")
}

fn defined(statement: Str) -> Element { parse("{statement} beamline main (x)").section.expand()[0] }

fn refusal(text: Str) -> Text {
  _ = parse(abc + text) catch scan.ParseError(e) { return "{e.line}:{e.column}: {e.message}" }
  "accepted"
}

test "sections nest, repeat and reverse" {
  expect spelled("beamline main (a 2*b c)") == "abbc"
  expect spelled("line cell (a b) beamline main (2*cell -cell -2*(c -cell))") == "ababbaabcabc"
  expect spelled("beamline main ( # a comment\r\n --(a b)\r\n 2 * 2*c)") == "abcccc"
}

test "a comment ends at a lone CR" {
  expect spelled("beamline main (a # a comment\rb\nc)") == "abc"
  expect parse("{abc}beamline main (a) # a comment\rmonitor m at=1m\r").requests
    == [Request { name: "m", at: 1_000_000 }]
}

test "a form feed ends a value" {
  expect spelled("drift d length=1m\u{c}beamline main (d)") == "d"
}

table Gap      | text: Str        | line_breaks: Int {
  space        | " "              | 0
  tab          | "\t"             | 0
  form_feed    | "\u{c}"          | 0
  lf           | "\n"             | 1
  cr_lf        | "\r\n"           | 1
  cr           | "\r"             | 1
  lf_comment   | "# b)\n"         | 1
  crlf_comment | "# b)\r\n"       | 1
  cr_comment   | "# b)\r"         | 1
  blank_lines  | "\r\r\n\n\r #\r" | 5
}

test "any gap between tokens gives the same beamline, and its lines are counted" (gaps: [Gap; 7]) {
  plain = "adjustable quad q length = 1m k = -2 monitor e beamline x length = 3m "
    + "( q - ( 2 * q e ) ) monitor m at = 1m"
  var text = "", line = 2  // `refusal` puts a line of its own first.
  for index, token in plain.words().list() {
    gap = gaps[index % gaps.size]
    text.add("{token}{gap.text}")
    line += gap.line_breaks
  }

  expect parse(text).section.expand() == parse(plain).section.expand()
  expect parse(text).requests == parse(plain).requests
  expect refusal("{text} \nmonitor m") == "{line + 1}:9: m is already defined"
}

test "a statement can nest 1,000 levels deep, and no more" {
  nested = "(".repeat(1000) + "a" + ")".repeat(1000)
  expect spelled("beamline main {nested}") == "a"
  expect spelled("beamline main ({nested})") fails TooDeep {}
}

test "names are case-sensitive, and can hold digits, underscores and dots" {
  expect spelled("monitor A monitor line.B_2 beamline main (a A line.B_2)") == "aAline.B_2"
  expect refusal("line x (A)") == "2:9: A isn't defined above"
  expect refusal("monitor {each("_x", ".x")}") == "2:9: expected a name that starts with a letter"
}

fn expect_fixed(statement: Str, length: Micrometers, design: Design, transfer: Transfer) {
  found = defined(statement)
  expect found == element("x", length, :fixed(design))
  expect found.transfer == transfer
}

fn bend_of(angle: F64, edge: F64) -> Design {
  :bend(Angle { number: angle, unit: :rad }, Angle { number: edge, unit: :rad })
}

test "each kind of element is read" {
  expect defined("\u{feff}drift x length = 2m") == element("x", 2_000_000, :drift)
  expect defined("monitor x") == element("x", 0, :monitor)
  expect_fixed(
    "quad x k=-2 length=50cm",
    500_000,
    :magnet(:quad, -2.0),
    optics.quadrupole(0.5, -2.0),
  )
  expect_fixed("lens x power=2", 0, :magnet(:lens, 2.0), Transfer { r21: -2.0 })
  expect_fixed(
    "kicker x length=1m kick=2rad",
    1_000_000,
    :magnet(:kicker, 2.0),
    optics.kicker(1.0, 2.0),
  )
  expect_fixed(
    "bend x length=2m angle=1rad",
    2_000_000,
    bend_of(1.0, 0.0),
    optics.bend(2.0, 1.0, 0.0),
  )
  expect_fixed(
    "bend x length=2m angle=1rad edge=0.5rad",
    2_000_000,
    bend_of(1.0, 0.5),
    optics.bend(2.0, 1.0, 0.5),
  )
  expect_fixed(
    "matrix x length=5um r11=1 r12=2 r21=3 r22=4",
    5,
    :matrix(1.0, 2.0, 3.0, 4.0),
    Transfer { r11: 1.0, r12: 2.0, r21: 3.0, r22: 4.0 },
  )
  expect defined("adjustable quad x length=1mm k=3")
    == element("x", 1000, :adjustable(Knob { family: :quad, nominal: 3.0 }))
}

test "each strength and angle keeps its sign and its size" (first: i8, second: i8) {
  (a, b) = (F64(first) / 8.0, F64(second) / 8.0)
  expect_fixed("quad x length=2m k={a}", 2_000_000, :magnet(:quad, a), optics.quadrupole(2.0, a))
  expect_fixed("lens x power={a}", 0, :magnet(:lens, a), optics.lens(a))
  expect_fixed(
    "kicker x length=2m kick={a}rad",
    2_000_000,
    :magnet(:kicker, a),
    optics.kicker(2.0, a),
  )

  bend = "bend x edge={b}rad length=2m angle={a}rad"
  if b.abs() <= 1.5 {
    expect_fixed(bend, 2_000_000, bend_of(a, b), optics.bend(2.0, a, b))
    expect defined(bend).wide_matrix() == wide_optics.bend(Wide(2.0), Wide(a), Wide(b))
  } else {
    expect refusal(bend) == impossible_edge
  }
}

const impossible_edge = "2:8: edge must be less than 90 degrees either way"

test "a bend is refused just when its edge is 90 degrees or more" (angle: i16, drawn: i16) {
  set_time_limit(120s)
  degrees = each(drawn, drawn % 90, 89, 90, 91, -89, -90, -91, 180, 360)

  // These are rounded up, so that 90 of them make at least a right angle.
  (unit, one_degree) =
    each(("deg", 1.0), ("rad", 0.0174532926), ("mrad", 17.4532926), ("urad", 17453.2926))
  bend = "bend x edge={F64(degrees) * one_degree}{unit} length=1m angle={angle}deg"
  expect refusal("{bend} beamline main ({each("x", "a")})")
    == if -90 < degrees < 90 { "accepted" } else { impossible_edge }
}

test "converting an edge's unit doesn't carry it across 90 degrees" {
  (just_under, at_least) = each(
    ("89.99999999999999deg", "90deg"),
    ("1.5707963267948963rad", "1.57079632679489661924rad"),
    ("1570.7963267948963mrad", "1570.79632679489661924mrad"),
    ("1570796.3267948963urad", "1570796.32679489661924urad"),
  )
  sign = each("", "+", "-")
  rest = "length=1m angle={each("0deg", "6deg", "180deg")} beamline main (x)"
  expect refusal("bend x edge={sign}{just_under} {rest}") == "accepted"
  expect refusal("bend x edge={sign}{at_least} {rest}") == impossible_edge
}

fn accepts_kick(kick: Str, limit: Str) -> Bool {
  kicker = "adjustable kicker x limit={limit} length=0m kick={each("", "-")}{kick}"
  answer = refusal("{kicker} beamline main ({each("x", "a")})")
  expect answer is "accepted" | "2:21: kick is beyond this limit"
  answer == "accepted"
}

test "a kick is compared with its limit after rounding both, in any unit" (drawn: u32, off: i8) {
  set_time_limit(120s)

  // These are in tenths of 0.000001 mrad, so one in ten is a tie.
  limit = Int(drawn) + 1
  kick = (limit + Int(off) % 12).abs()
  (kick_unit, limit_unit) =
    each(("e-10rad", "e-7mrad"), ("e-7mrad", "e-4urad"), ("e-4urad", "e-10rad"))
  expect accepts_kick("{kick}{kick_unit}", "{limit}{limit_unit}")
    == ((kick + 5) / 10 <= (limit + 5) / 10)
}

test "a limit holds in degrees, and however small or large it is" {
  (limit, within_it, beyond_it) = each(
    ("0.05deg", "0.872665mrad", "0.872666mrad"),
    ("1e-300rad", "0.0004urad", "0.0005urad"),
    ("1e307rad", "1e307rad", "2e307rad"),
  )
  expect accepts_kick(within_it, limit) and not accepts_kick(beyond_it, limit)
}

test "a limit has to be a positive angle" {
  kicker = "adjustable kicker x length=0m kick=0rad"
  expect refusal("{kicker} limit={each("0mrad", "-0rad", "-1mrad")}")
    == "2:41: limit must be more than 0"
  expect refusal("{kicker} limit={each("", "2", "2mm")}")
    .starts_with("2:41: limit must be an angle")
}

test "nothing but an adjustable kicker has a limit" {
  magnet = each(
    "kicker x length=0m kick=0rad",
    "adjustable quad x length=1m k=0",
    "adjustable lens x power=0",
  )
  expect refusal("{magnet}\nlimit=1mrad") == "3:1: only an adjustable kicker can have a limit"
  expect refusal("drift x length=1m limit=1mrad") == "2:19: a drift has no limit"
}

test "nothing but an adjustable kicker has a step" {
  magnet = each(
    "kicker x length=0m kick=0.2mrad",
    "adjustable quad x length=1m k=0",
    "adjustable lens x power=0",
  )
  expect refusal("{magnet}\nstep=0.1mrad") == "3:1: only an adjustable kicker can have a step"
  expect refusal("drift x length=1m step=0.1mrad") == "2:19: a drift has no step"
}

test "a declared length has to be right to the micrometer" {
  expect refusal("beamline main length=2.004006m (2*(a b c))") == "accepted"
  expect refusal("{each("line", "beamline")} x length=2.004007m (2*(a b c))")
    == "2:1: x is declared as 2.004007 m, but its elements add up to 2.004006 m"
}

test "a beamline is refused just when it has more than 20,000,000 elements" (cells: u16, off: i8) {
  count = 20_000_000 + each(Int(off), 0, 1)
  times = Int(cells) + 1

  // A monitor in a line counts. One with `at`, the drift that it splits and a spare line add
  // nothing.
  text = """
    monitor m monitor s at=1um line cell (a -2*(m b)) line spare (100000000000*c)
    beamline x ({times}*-cell {count - 5 * times}*{each("c", "m")})
    """
  too_many = "3:1: x has {count.with_commas()} elements, but the limit is 20,000,000"
  expect refusal(text) == if count <= 20_000_000 { "accepted" } else { too_many }
}

test "a runaway count is reported before the declared length that it spoils" {
  expect refusal("beamline x length=3m (30000000*a)")
    == "2:1: x has 30,000,000 elements, but the limit is 20,000,000"
}

test "a beamline that's too large to count is refused as any such section is" {
  expect refusal("beamline x (10000000000000*a)")
    == "2:1: this section is too long to count in micrometers"
  expect refusal("beamline x ({each("281474976710657", "99999999999999999999")}*c)")
    == "2:1: this section has too many elements to expand"
}

test "a mistake in a definition is reported with its place" {
  expect refusal("sextupole x").starts_with("2:1: expected drift, quad")
  expect refusal("drift 1x") == "2:7: expected a name that starts with a letter"
  expect refusal("monitor a") == "2:9: a is already defined"
  expect refusal("quad x length=1m") == "2:7: k= is missing"
  expect refusal("lens x power=1 power=2") == "2:16: power is given twice"
  expect refusal("lens x power=1 length=1m") == "2:16: a lens has no length"
  expect refusal("drift x length=0.5um").starts_with("2:9: length must be 0 or more whole micro")
  expect refusal("kicker x length=0m kick=1").starts_with("2:20: kick must be an angle in rad")
  expect refusal("bend x edge=1 length=1m angle=1deg").starts_with("2:8: edge must be an angle in")
  expect refusal("bend x length=0m angle=1deg") == "2:1: a bend's length can't be 0"
  expect refusal("adjustable monitor x") == "2:1: only a quad, a lens or a kicker can be adjustable"
}

test "a mistake in a line is reported with its place" {
  expect refusal("line x (a x)") == "2:11: x isn't defined above"
  expect refusal("line x ()") == "2:9: expected a name, a repeat count, - or ("
  expect refusal("line x (a") == "2:10: a ) is missing"
  expect refusal("line x (0*a)") == "2:9: a repeat count must be 1 or more"
  expect refusal("line x (10000000000000*a)").contains("too long")
  expect refusal("line x (99999999999999999999*c)").contains("too many elements")
  expect refusal("line x (a)").starts_with("2:11: the file needs a beamline")
  expect refusal("beamline x (a)\nbeamline y (a)") == "3:1: a file can have only one beamline"
  expect parse("line x " + "(".repeat(5000)) fails TooDeep {}
}

test "a monitor with a distance is a request, and not a part of a line" {
  expect parse("{abc} beamline x (a) monitor m at=2mm").requests
    == [Request { name: "m", at: 2000 }]
  expect refusal("monitor m at=0m line x (m)").starts_with("2:25: m is placed by its at=")
  expect refusal("monitor m at=0m monitor m") == "2:25: m is already defined"
  expect refusal("monitor m at=0m k=1") == "2:17: a monitor has no k"
}
