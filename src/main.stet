// The command itself. It's the only module that reads files or prints.
import cli
import io
import scan
import system
import ./compiler
import ./goals { Goal }
import ./instructions { Instruction }
import ./kickers
import ./magnet_settings
import ./monitors
import ./optics { Beam }
import ./parser
import ./report
import ./steering { Penalty }
import ./tracking
import ./units { Quantity }

// Compiles a beamline to transfer maps, and predicts what its monitors read. FILE may be -.
type Command =
  | expand(file: cli.FileOrDash)  // list the elements in the order that the beam meets them
  | compile(file: cli.FileOrDash)  // print the reduced program
  | predict(file: cli.FileOrDash, Conditions)  // print what each monitor will read
  // find kicker settings
  | steer(file: cli.FileOrDash, goals: cli.FileOrDash, Conditions, Steering)

data Conditions {
  set: List<(Text, Text)>,  // set an adjustable magnet, as in QF=0.8 or H1=0.5mrad
  position: Text = "0mm",   // the incoming beam's position
  angle: Text = "0mrad",    // the incoming beam's angle
}

data Steering {
  hold: List<Text>,         // leave a kicker as it is now
  penalty: Text = "0.001",  // the mm of miss that are as bad as 1 mrad of change
}

Command is cli.Cli
Conditions is cli.Cli { set as "-s --set NAME=VALUE" }
Steering is cli.Cli { hold as "--hold NAME" }

// The command line is wrong, whatever its files say.
data BadArgument { message: Text }

fn run(command: Command) -> Text {
  match command {
    :expand(file) => {
      beamline = read_beamline(file)
      report.expanded(beamline.name, compiler.lay_out(beamline))
    }
    :compile(file) => {
      beamline = read_beamline(file)
      report.reduced(beamline.name, compiler.compile(beamline))
    }
    :predict(file, conditions) => {
      incoming = conditions.incoming_beam()
      program = compiler.compile(read_beamline(file))
      settings = magnet_settings.read(program, conditions.set)
      report.predicted(program, tracking.predict(program, settings, incoming))
    }
    :steer(file, goals_file, conditions, options) => {
      if file.path() is none and goals_file.path() is none {
        fail BadArgument { message: "FILE and GOALS can't both be -" }
      }

      incoming = conditions.incoming_beam()
      penalty = read_penalty(options.penalty)
      program = compiler.compile(read_beamline(file))
      settings = magnet_settings.read(program, conditions.set)
      free = kickers.free(program, settings, options.hold)
      wanted = read_goals(goals_file, program)
      report.steered(steering.steer(program, settings, incoming, free, wanted, penalty))
    }
  }
}

fn Conditions.incoming_beam(self) -> Beam {
  Beam {
    position: read_option("--position", :offset, @position),
    angle: read_option("--angle", :angle, @angle),
  }
}

fn read_option(name: Str, quantity: Quantity, text: Str) -> F64 {
  quantity.read(text) else fail BadArgument { message: "{name} must be {quantity.description}" }
}

fn read_penalty(text: Str) -> Penalty {
  if Quantity.number.read(text) is some(number) and Penalty.of(number) is some(penalty) {
    return penalty
  }

  fail BadArgument { message: "--penalty must be a plain number of at least 0.001" }
}

fn read_beamline(file: cli.FileOrDash) -> parser.Beamline {
  parse_file(file, exit_code: 1, parse: text => parser.parse(text))
}

fn read_goals(file: cli.FileOrDash, program: [Instruction]) -> List<Goal> {
  parse_file(file, exit_code: 2, parse: text => goals.parse(text, program))
}

// Something is wrong with what a file says.
data InvalidFile { exit_code: u8, message: Text }

// `exit_code` is the one for a mistake in this kind of file.
fn parse_file<T: Owned>(
  file: cli.FileOrDash,
  exit_code: u8,
  parse: fn(Str) -> T fails scan.ParseError | TooDeep,
) -> T {
  name: Text = if file.path() is none { "<stdin>" } else { file.text() }
  text = io.reader_or_stdin(file.path()).read_all().into_text()
    else fail InvalidFile { exit_code, message: "{name}: the file isn't UTF-8" }
  parse(text) catch failure {
    message = match failure {
      scan.ParseError(e) => "{name}:{e.line}:{e.column}: {e.message}"
      TooDeep(_) => "{name}: sections are nested too deeply"
    }

    fail InvalidFile { exit_code, message }
  }
}

fn report_error(exit_code: u8, message: Str) -> u8 {
  io.report(exit_code, "beamline: {system.unquoted_line(message)}")
}

fn main() -> u8 {
  command = cli.read<Command>("beamline") catch e { return cli.report(e) }
  output = run(command) catch failure {
    return match failure {
      InvalidFile(e) => report_error(e.exit_code, e.message)
      monitors.Misplaced(e) => report_error(1, e.message())
      compiler.Overflow(e) => report_error(1, e.message())
      tracking.Overflow(e) => report_error(1, e.message())
      steering.Overflow(e) => report_error(1, e.message())
      BadArgument(e) => report_error(2, e.message)
      magnet_settings.BadSetting(e) => report_error(2, e.message)
      kickers.BadSelection(e) => report_error(2, e.message)
      io.Error(e) => report_error(2, "{e}")
    }
  }

  io.with_stdout(add => add(output)) catch e {
    return report_error(3, "the output is incomplete: {e}")
  }

  0
}
