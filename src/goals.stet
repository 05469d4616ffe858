// Reads a file of goals, which has one monitor on each line.
//
//     goal = LABEL {("seen" | "want" | "weight") "=" VALUE}
import scan { ParseError, Scanner }
import ./attributes { Attributes }
import ./instructions { Instruction }
import ./labels { LabelIndex }
import ./source_text

const max_goals = 1000
const max_weight = 1_000_000
const label_ends = ascii_set_where(c => c.is_space() or c == '#')

// `reading` is the monitor's place among a prediction's readings. Positions are in meters.
pub data Goal { label: Text, reading: Size, seen: F64? = none, want: F64 = 0.0, weight: F64 = 1.0 }

pub fn Goal.want_millimeters(self) -> F64 { @want * 1000.0 }

// The beam is where it was seen, or else where it's `predicted`, in mm.
pub fn Goal.now_millimeters(self, predicted: F64) -> F64 {
  if @seen is some(seen) { seen * 1000.0 } else { predicted }
}

// Returns the goals in beam order. A ParseError's offset is from the start of its line.
pub fn parse(text: Str, program: [Instruction]) -> List<Goal> {
  monitors = LabelIndex(program)
  source = source_text.normalized(text)
  var found = List<Goal>()
  for index, line in source.lines() {
    // A goal can't go on to the next line, so each line is scanned by itself.
    var input = source_text.scanner(line)
    if input.skip_to_token() is none { continue }
    goal = next_goal(edit input, monitors, found) catch e {
      fail ParseError { ..e, line: index + 1 }
    }

    found.push(goal)
  }

  if found.is_empty() {
    fail source_text.scanner(source).error("the file has no goals")
  }

  found.sorted_by(goal => goal.reading)
}

fn next_goal(edit input: Scanner, monitors: LabelIndex, earlier: [Goal]) -> Goal {
  if earlier.size >= max_goals {
    fail input.error("there are more than {max_goals.with_commas()} goals")
  }

  start = input.offset()
  label = input.eat_until_one_of(label_ends)
  reading = monitors.find(label)
    else fail input.error_at(start, "{label} isn't a monitor's name as predict prints it")
  if earlier.any(goal => goal.reading == reading) {
    fail input.error_at(start, "{label} already has a goal")
  }

  var given = attributes.read(edit input), goal = Goal { label, reading }
  if given.has("seen") { goal.seen = given.float("seen", :offset) }
  if given.has("want") { goal.want = given.float("want", :offset) }
  if given.has("weight") { goal.weight = read_weight(input, edit given) }
  given.finish("goal")
  if input.skip_to_token() is not none {
    fail input.error("expected seen=, want=, weight= or the end of the line")
  }

  goal
}

fn read_weight(input: Scanner, edit given: Attributes) -> F64 {
  offset = given.offset_of("weight")
  weight = given.positive("weight", :number)
  if weight > F64(max_weight) {
    fail input.error_at(offset, "weight must be at most {max_weight.with_commas()}")
  }

  weight
}
