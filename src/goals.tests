import ./fixtures { program_of }
import ./optics { Beam }
import ./report
import ./tracking

fn line_of(items: Str) -> List<Instruction> {
  program_of("drift D length=1m monitor M monitor N beamline x ({items})")
}

fn refusal(text: Str, items: Str = "M D N M") -> Text {
  program = line_of(items)
  _ = parse(text, program) catch e { return "{e.line}:{e.column}: {e.message}" }
  "accepted"
}

test "parameters are optional and in any order, and goals come out in beam order" {
  lines = ["\u{feff}# measured", "M[2] weight=10 want=-0.5m\tseen = 2mm # gap", " ", "  N# bare"]
  expect parse(lines.join(each("\n", "\r\n", "\r")), line_of("M D N M")) == [
    Goal { label: "N", reading: 1, seen: none, want: 0.0, weight: 1.0 },
    Goal { label: "M[2]", reading: 2, seen: 0.002, want: -0.5, weight: 10.0 },
  ]
}

test "each label that predict prints names that reading" (are_m: List<Bool>) {
  program = line_of("D M {are_m.map(is_m => if is_m { "M" } else { "D N" }).join(" ")}")
  printed = report.predicted(program, tracking.predict(program, Map(), Beam {}))
  for reading, row in printed.lines()[1..] {
    (label, _) = row.cut(' ')
    expect parse(label, program) == [Goal { label, reading }]
  }
}

test "no other spelling names a monitor" {
  label = each("M", "n", "D", "N[1]", "M[0]", "M[3]", "M[-1]", "M[01]", "M[+1]", "M[1", "M[1]]")
  expect refusal("\n {label}") == "2:2: {label} isn't a monitor's name as predict prints it"
}

test "a mistake is reported with its place" {
  expect refusal("N\rM[1]\r\nN want=1mm") == "3:1: N already has a goal"
  expect refusal("N weight={each("0", "-1")}") == "1:3: weight must be more than 0"
  expect refusal("N weight=1mm").starts_with("1:3: weight must be a plain number")
  expect refusal("N seen={each("1", "1mrad", "\n1mm")}").starts_with("1:3: seen must be a distance")
  expect refusal("N want=1mm want=1mm") == "1:12: want is given twice"
  expect refusal("N at=1m") == "1:3: a goal has no at"
  expect refusal("N M[1]") == "1:3: expected seen=, want=, weight= or the end of the line"
  expect refusal("N\nseen=1mm").starts_with("2:1: seen=1mm isn't a monitor")
}

test "there are 1 to 1,000 goals" {
  lines = List.filled_by(1001, i => "M[{i + 1}]\n")
  expect refusal(each("", "# none\n\n")) == "1:1: the file has no goals"
  expect refusal(lines[1..].join("") + "# end", "1001*M") == "accepted"
  expect refusal(lines.join(""), "1001*M") == "1001:1: there are more than 1,000 goals"
}

test "a weight is at most 1,000,000" {
  expect refusal("N weight={each("1000000", "1e6", "1e-300")}") == "accepted"
  expect refusal("N weight={each("1000000.5", "1000000.000001", "1e308")}")
    == "1:3: weight must be at most 1,000,000"
}
