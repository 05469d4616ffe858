// What the commands print.
import unicode
import ./elements { Element, Kind, Knob }
import ./instructions { Instruction }
import ./labels { Labeler }
import ./optics { Beam, Transfer }
import ./outcomes { Assessment }
import ./rounding
import ./steering { Plan }
import ./tracking { Reading }
import ./units { Micrometers, Quantity, meters_text, six_places }

// Lists every element, in the order that the beam meets them.
pub fn expanded(name: Str, line: [Element]) -> Text {
  listing(
    "{name}: {line.size.with_noun("element", "elements")}",
    line,
    item => item.length,
    item => "{role(item.kind).pad_end(10)}  {item.name}",
  )
}

table role(kind: Kind) -> Str {
  :drift         => "drift"
  :monitor       => "monitor"
  :fixed(_)      => "fixed"
  :adjustable(_) => "adjustable"
}

pub fn reduced(name: Str, program: [Instruction]) -> Text {
  element_count =
    program.sum(instruction => instruction.elements.size).with_noun("element", "elements")
  var labeler = Labeler(program)
  listing(
    "{name}: {element_count} in {program.size.with_noun("step", "steps")}",
    program,
    instruction => instruction.length(),
    instruction => match instruction.action {
      :map(transfer) => "map     {matrix_text(transfer)}  # {summary(instruction.elements)}"
      :adjust(knob) => "adjust  {instruction.name()}  # {knob_text(knob)}"
      :read => "read    {labeler.next(instruction.name())}"
    },
  )
}

fn knob_text(knob: Knob) -> Text {
  Knob { family, nominal, limit, step } = knob
  var text = "{family.name}, nominal {family.parameter}={family.quantity.show(nominal)}"
  if limit is some(largest) { text.add(", limit={Quantity.angle.show(largest)}") }
  if step is some(size) { text.add(", step={Quantity.angle.show(size.radians)}") }
  text
}

fn matrix_text(transfer: Transfer) -> Text {
  Transfer { r11, r12, r21, r22, shift } = transfer
  matrix = "[{number(r11)} {number(r12)}; {number(r21)} {number(r22)}]"
  if shift == Beam {} { return matrix }
  "{matrix} + [{number(shift.position)}; {number(shift.angle)}]"
}

fn number(value: F64) -> Text { Quantity.number.show(value) }

// Names the elements of a stretch, or just its ends if it's long.
fn summary(run: [Element]) -> Text {
  if run.size <= 4 { return run.map(item => item.name).join(" ") }
  "{run[0].name} ... {run[run.size - 1].name}, {run.size.with_commas()} elements"
}

pub fn predicted(program: [Instruction], readings: [Reading]) -> Text {
  var labeler = Labeler(program)
  var rows: List<List<Text>> = [["monitor", "at (m)", "position (mm)", "angle (mrad)"]]
  for reading in readings {
    rows.push([
      labeler.next(reading.monitor),
      meters_text(reading.at),
      six_places(reading.millimeters()),
      six_places(reading.milliradians()),
    ])
  }

  unicode.format_table(rows, [:left, :right, :right, :right])
}

pub fn steered(plan: Plan) -> Text {
  var settings: List<List<Text>> = [["kicker", "now (mrad)", "new (mrad)"]]
  for proposal in plan.proposals {
    kicker = proposal.kicker
    settings.push([
      kicker.name,
      rounding.print_milliradians(kicker.milliradians()),
      proposal.kick.text,
    ])
  }

  Assessment { outcomes, rms_now, rms_after, is_worse } = plan.assessment
  var positions: List<List<Text>> = [["monitor", "now (mm)", "want (mm)", "after (mm)"]]
  for goal in outcomes {
    positions.push([
      goal.label,
      six_places(goal.now),
      six_places(goal.want),
      six_places(goal.after),
    ])
  }

  var text = "{unicode.format_table(settings, [:left, :right, :right])}\n"
  text.add("{unicode.format_table(positions, [:left, :right, :right, :right])}\n")
  text.add("rms miss: {six_places(rms_now)} mm now, {six_places(rms_after)} mm after\n")
  at_limit = plan.proposals.filter(proposal => proposal.is_at_limit)
  if not at_limit.is_empty() {
    text.add("at limit: {at_limit.map(proposal => proposal.kicker.name).join(" ")}\n")
  }

  if is_worse { text.add("warning: the new settings make the miss worse\n") }
  text
}

// Prints a row for each of some items that lie end to end, with where it starts and ends.
fn listing<T>(
  title: Str,
  items: [T],
  length_of: fn(T) -> Micrometers,
  describe: fn(T) -> Text,
) -> Text {
  total = meters_text(items.sum(item => Int(length_of(item))))
  width = total.size
  var text = "{title}, {total} m\n{"from (m)".pad_start(width)}  {"to (m)".pad_start(width)}\n"
  var start: Micrometers = 0
  for item in items {
    end = start + length_of(item)
    text.add("{meters_text(start).pad_start(width)}  {meters_text(end).pad_start(width)}")
    text.add("  {describe(item)}\n")
    start = end
  }

  text
}
