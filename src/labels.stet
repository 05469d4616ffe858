// The labels that tell the copies of a repeated monitor apart, in what's printed and in goals.
import ./instructions { Instruction }

// A label is M if the monitor has one copy, and otherwise M[1], M[2] and so on, in beam order.
fn label_of(monitor: Str, number: Int, copies: Int) -> Text {
  if copies == 1 { monitor } else { "{monitor}[{number}]" }
}

// Labels a program's readings, one after another.
pub type Labeler { tallies: Map<Text, Tally> }

data Tally { copies: Int = 0, labeled: Int = 0 }

pub fn Labeler.new(program: [Instruction]) -> Labeler {
  var tallies = Map<Text, Tally>()
  for instruction in program {
    if instruction.action is :read {
      tallies.get_or_insert(instruction.name(), Tally {}).copies += 1
    }
  }

  Labeler { tallies }
}

pub fn Labeler.next(edit self, monitor: Str) -> Text {
  edit tally = @tallies[monitor]
  tally.labeled += 1
  label_of(monitor, tally.labeled, tally.copies)
}

// The places of each monitor's copies among a prediction's readings.
pub type LabelIndex { places: Map<Text, List<Size>> }

pub fn LabelIndex.new(program: [Instruction]) -> LabelIndex {
  var places = Map<Text, List<Size>>(), reading: Size = 0
  for instruction in program {
    if instruction.action is :read {
      places.get_or_insert(instruction.name(), []).push(reading)
      reading += 1
    }
  }

  LabelIndex { places }
}

// Returns the place of the reading with this label. Other spellings, such as M[01], give none.
pub fn LabelIndex.find(self, label: Str) -> Size? {
  (monitor, rest) = label.cut('[')
  places = try @places.get(monitor)
  number = if rest is some(digits) { try digits.trim_suffix("]").to_int() } else { 1 }
  if number < 1 or label != label_of(monitor, number, places.size) { return none }
  places.get(number - 1)
}
