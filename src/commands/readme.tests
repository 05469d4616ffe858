// Checks that README.md's examples run as they're shown.
import server/scenarios { run_command, write_file }
import /src/fixtures { measured_goals, transfer_beam }
import /src/main { prints, with_tool }

const readme: Str = embed "../../README.md"

// Returns the arguments of each command that README.md shows, and the output below it.
fn readme_sessions() -> List<(Text, Text)> {
  readme.split_text("\n    $ beamline ").list()[1..].map(session => {
    lines = session.lines()
    end = lines[1..].find_where(row => not row.is_empty() and not row.starts_with("    "))
      else lines.size - 1
    rows = lines[1..end + 1].map(row => row.trim_prefix("    "))
    ("{lines[0]}", "{rows.join("\n").trim_end()}")
  })
}

test "README.md's commands print what it shows" with scenarios {
  sessions = readme_sessions()
  expect sessions.size >= 3 and sessions.size == readme.count("$ beamline")
  with_tool(() => {
    write_file("examples/transfer.beam", transfer_beam)
    write_file("examples/measured.goals", measured_goals)
    for (arguments, output) in sessions { expect run_command(arguments) == prints(output) }
  })
}

test "README.md's listing is the example file" {
  (_, some(rest)) = readme.cut_text("This is examples/transfer.beam:") else panic("it's not listed")
  (listing, _) = rest.cut_text("\nA `drift` is")
  statements = transfer_beam.lines().filter(row => not row.starts_with("#")).join("\n")
  expect listing.replace("\n    ", "\n").trim() == statements.trim()
}

test "README.md lists the example's goals" {
  expect readme.replace("\n    ", "\n").contains(measured_goals)
}
