// Reads a beamline file. A name has to be defined before it's used, so no line can contain itself.
//
//     statement = ["adjustable"] KIND NAME {KEY "=" VALUE}
//               | ("line" | "beamline") NAME ["length" "=" VALUE] group
//     group     = "(" item {item} ")"
//     item      = NAME | group | "-" item | COUNT "*" item
import scan { Scanner }
import ./attributes { Attributes }
import ./elements { Design, Element, Family, Knob, element }
import ./monitors { Request }
import ./rounding
import ./sections { Section, Times }
import ./source_text
import ./supply { StepSize }
import ./units { AcuteAngle, Angle, Micrometers }

const digits = ascii_set("0123456789")
const name_bytes = ascii_set_where(c => c is 'a'..='z' | 'A'..='Z' | '0'..='9' | '_' | '.')
const no_edge: AcuteAngle = Angle { number: 0.0, unit: :rad }

pub type Beamline { pub name: Text, pub readonly section: Section, pub requests: List<Request> }
  claim @section.is_within_limit()

type Parser {
  input: Scanner,
  defined: Map<Text, Section> = Map(),
  requests: Map<Text, Request> = Map(),
  beamline: (Text, Section)? = none,
}
  claim if @beamline is some((_, section)) { section.is_within_limit() }

pub fn parse(text: Str) -> Beamline {
  source = source_text.normalized(text)
  var parser = Parser { input: source_text.scanner(source) }
  while parser.input.skip_to_token() is not none { parser.statement() }

  (name, section) = parser.beamline
    else fail parser.input.error("the file needs a beamline, such as: beamline main (A B C)")
  Beamline { name, section, requests: parser.requests.values() }
}

fn Parser.statement(edit self) {
  start = @next_offset()
  is_adjustable = @input.eat_keyword("adjustable", name_bytes)
  keyword = @input.eat_word(name_bytes)
  subject = subject_of(keyword) else fail @input.error_at(
    start,
    "expected drift, quad, lens, kicker, bend, matrix, monitor, line or beamline",
  )

  if is_adjustable and subject is not :magnet(_) {
    fail @input.error_at(start, "only a quad, a lens or a kicker can be adjustable")
  }

  name = @new_name()
  var given = attributes.read(edit @input)
  section = match subject {
    :drift => sections.single(element(name, given.length("length"), :drift))
    :monitor if given.has("at") => {
      @requests[name] = Request { name, at: given.length("at") }
      return given.finish(keyword)
    }
    :monitor => sections.single(element(name, 0, :monitor))
    :magnet(family) => sections.single(@magnet(name, family, is_adjustable, edit given))
    :bend => sections.single(@bend(name, start, edit given))
    :matrix => sections.single(matrix(name, edit given))
    :line | :beamline => @line(subject, name, start, edit given)
  }

  given.finish(keyword)
  if subject is :beamline {
    if @beamline is not none {
      fail @input.error_at(start, "a file can have only one beamline")
    }

    @beamline = (name, section)
  }

  @defined[name] = section
}

// What a statement defines.
type Subject = drift | monitor | magnet(Family) | bend | matrix | line | beamline

fn subject_of(keyword: Str) -> Subject? {
  match keyword {
    "drift" => :drift
    "monitor" => :monitor
    "bend" => :bend
    "matrix" => :matrix
    "line" => :line
    "beamline" => :beamline
    else => :magnet(try Family.from_name(keyword))
  }
}

fn Parser.magnet(
  self,
  name: Str,
  family: Family,
  is_adjustable: Bool,
  edit given: Attributes,
) -> Element {
  length: Micrometers = if family is :lens { 0 } else { given.length("length") }
  strength = given.float(family.parameter, family.quantity)
  can_steer = is_adjustable and family is :kicker
  limit = @limit(can_steer, strength, edit given)
  step = @step(can_steer, edit given)
  if is_adjustable {
    return element(name, length, :adjustable(Knob { family, nominal: strength, limit, step }))
  }

  element(name, length, :fixed(:magnet(family, strength)))
}

fn Parser.limit(self, may_have_one: Bool, kick: F64, edit given: Attributes) -> F64? {
  if not given.has("limit") { return none }
  offset = given.offset_of("limit")
  if not may_have_one {
    fail @input.error_at(offset, "only an adjustable kicker can have a limit")
  }

  limit = given.positive("limit", :angle)
  if not rounding.is_within_limit(kick, limit) {
    fail @input.error_at(offset, "kick is beyond this limit")
  }

  limit
}

fn Parser.step(self, may_have_one: Bool, edit given: Attributes) -> Frozen<StepSize>? {
  if not given.has("step") { return none }
  if not may_have_one {
    fail @input.error_at(given.offset_of("step"), "only an adjustable kicker can have a step")
  }

  Frozen.of(given.step_size("step"))
}

fn Parser.bend(self, name: Str, start: Size, edit given: Attributes) -> Element {
  length = given.length("length")
  if length == 0 { fail @input.error_at(start, "a bend's length can't be 0") }
  angle = given.angle("angle")
  edge = if given.has("edge") { given.acute_angle("edge") } else { no_edge }
  element(name, length, :fixed(:bend(angle, edge)))
}

fn matrix(name: Str, edit given: Attributes) -> Element {
  length = given.length("length")
  design = Design.matrix(
    given.float("r11", :number),
    given.float("r12", :number),
    given.float("r21", :number),
    given.float("r22", :number),
  )
  element(name, length, :fixed(design))
}

fn Parser.line(
  edit self,
  subject: Subject,
  name: Str,
  start: Size,
  edit given: Attributes,
) -> Section {
  @input.expect_token("(")
  section = @group() catch sections.TooLarge(e) { fail @input.error_at(start, e.message) }
  if subject is :beamline and not section.can_expand() {
    fail @input.error_at(
      start,
      "{name} has {section.count.with_commas()} elements, "
        + "but the limit is {sections.max_elements.with_commas()}",
    )
  }

  if given.has("length") {
    declared = given.length("length")
    if declared != section.length {
      fail @input.error_at(
        start,
        "{name} is declared as {units.meters_text(declared)} m, "
          + "but its elements add up to {units.meters_text(section.length)} m",
      )
    }
  }

  section
}

// Reads what follows an opening parenthesis.
fn Parser.group(edit self) -> Section {
  var parts: List<Section> = [@item()]
  while not @input.eat_token(")") { parts.push(@item()) }
  sections.sequence(parts)
}

fn Parser.item(edit self) -> Section {
  max_depth 1000

  start = @next_offset()
  if @input.is_at_end() { fail @input.error("a ) is missing") }
  if @input.eat("(") { return @group() }
  if @input.eat("-") { return @item().reversed() }

  count = @input.eat_while(digits)
  if not count.is_empty() {
    number = count.to_int() else fail sections.TooLarge.count
    times = Times.of(number) else fail @input.error_at(start, "a repeat count must be 1 or more")
    @input.expect_token("*")
    return @item().repeated(times)
  }

  name = @input.eat_while(name_bytes)
  if name.is_empty() { fail @input.error("expected a name, a repeat count, - or (") }
  if @requests.has(name) {
    fail @input.error_at(start, "{name} is placed by its at=, so it can't also be in a line")
  }

  @defined.get(name) else fail @input.error_at(start, "{name} isn't defined above")
}

fn Parser.new_name(edit self) -> Text {
  start = @next_offset()
  name = @input.eat_while(name_bytes)
  if name.is_empty() or not name[0].is_letter() {
    fail @input.error_at(start, "expected a name that starts with a letter")
  }

  if @defined.has(name) or @requests.has(name) {
    fail @input.error_at(start, "{name} is already defined")
  }

  name
}

// Skips to the next token, and returns where it starts.
fn Parser.next_offset(edit self) -> Size {
  _ = @input.skip_to_token()
  @input.offset()
}
