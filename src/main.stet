// The command itself. It's the only module that reads files or prints.
import cli
import io
import scan
import system
import ./compiler
import ./monitors
import ./parser
import ./report

// Compiles a beamline to transfer maps, and predicts what its monitors read. FILE may be -.
type Command =
  | expand(file: cli.FileOrDash)   // list the elements in the order that the beam meets them
  | compile(file: cli.FileOrDash)  // print the reduced program

Command is cli.Cli

fn run(command: Command) -> Text {
  match command {
    :expand(file) => {
      beamline = read_beamline(file)
      report.expanded(beamline.name, compiler.lay_out(beamline))
    }
    :compile(file) => {
      beamline = read_beamline(file)
      report.reduced(beamline.name, compiler.compile(beamline))
    }
  }
}

// Something is wrong with what the file says.
data InvalidFile { message: Text }

fn read_beamline(file: cli.FileOrDash) -> parser.Beamline {
  name = if file.path() is none { "<stdin>" } else { file.text() }
  text = io.reader_or_stdin(file.path()).read_all().into_text()
    else fail InvalidFile { message: "{name}: the file isn't UTF-8" }
  parser.parse(text) catch failure {
    message = match failure {
      scan.ParseError(e) => "{name}:{e.line}:{e.column}: {e.message}"
      TooDeep(_) => "{name}: sections are nested too deeply"
    }

    fail InvalidFile { message }
  }
}

fn report_error(exit_code: u8, message: Str) -> u8 {
  io.report(exit_code, "beamline: {system.unquoted_line(message)}")
}

fn main() -> u8 {
  command = cli.read<Command>("beamline") catch e { return cli.report(e) }
  output = run(command) catch failure {
    return match failure {
      InvalidFile(e) => report_error(1, e.message)
      monitors.Misplaced(e) => report_error(1, e.message())
      compiler.Overflow(e) => report_error(1, e.message())
      io.Error(e) => report_error(2, "{e}")
    }
  }

  io.with_stdout(add => add(output)) catch e {
    return report_error(3, "the output is incomplete: {e}")
  }

  0
}
