// Runs the real main on a simulated machine, to test what the commands have in common. Each one's
// own tests are in commands/.
import server/scenarios { CommandResult, run_command, write_file }
import ./fixtures { demo }

// The machine starts with one file, which is named demo.
pub fn with_tool(scene: fn()) {
  scenarios.run(main, autostart: false, files: [("demo", demo)], scene)
}

pub fn prints(lines: Str) -> CommandResult { CommandResult { stdout: "{lines}\n" } }

pub fn refuses(exit_code: u8, message: Str) -> CommandResult {
  CommandResult { exit_code, stderr: "beamline: {message}\n" }
}

test "a file that's wrong exits with 1, and one that's missing with 2" with scenarios {
  with_tool(() => {
    expect run_command("expand -", input: "beamline x (\n  y)")
      == refuses(1, "<stdin>:2:3: y isn't defined above")
    write_file("binary", [u8(0xff)])
    expect run_command("expand binary") == refuses(1, "binary: the file isn't UTF-8")
    expect run_command("expand -", input: "beamline x " + "(".repeat(1001))
      == refuses(1, "<stdin>: sections are nested too deeply")
    expect run_command("expand x") == refuses(2, "\"x\": no such file or folder")
  })
}

test "a bend with an impossible face is refused, even if it isn't used" with scenarios {
  command = each("expand -", "compile -", "predict - --position 1mm")
  bend = "bend B length=1m angle=6deg edge={each("90deg", "3rad", "-3rad")}"
  line = "{bend}\nmonitor M\nbeamline L ({each("B M", "M")})"
  with_tool(() => {
    expect run_command(command, input: line)
      == refuses(1, "<stdin>:1:29: edge must be less than 90 degrees either way")
  })
}

test "a bend's angle is checked before its edge" with scenarios {
  line = "monitor M\nbend B length=1m angle=5 edge=95deg\nbeamline L (B M)\n"
  with_tool(() => {
    expect run_command("compile -", input: line) == refuses(
      1,
      "<stdin>:2:18: angle must be an angle in rad, mrad, urad or deg, such as 0.5mrad",
    )
  })
}

test "a bad step is a mistake in the file, even if it isn't used" with scenarios {
  step = each("0.0009urad", "0mrad", "-0.1mrad", "0.1", "1mm", "1e999rad")
  line = """
    drift D length=1m
    adjustable kicker K length=0m kick=0mrad step={step}
    beamline L ({each("D", "K D")})
    """
  with_tool(() => {
    expect run_command(each("expand -", "compile -", "predict -"), input: line) == refuses(
      1,
      "<stdin>:2:42: step must be an angle of at least 0.000001mrad, "
        + "written in rad, mrad, urad or deg",
    )
  })
}

test "a beamline with too many elements is refused by every command" with scenarios {
  command = each("expand -", "compile -", "predict -")
  definitions = "drift D length=1um\nmonitor M\nline half (10000*(1000*D))"
  (items, count) = each(("100000000000*D M", "100,000,000,001"), ("half M -half", "20,000,001"))
  with_tool(() => {
    expect run_command(command, input: "{definitions}\nbeamline L ({items})")
      == refuses(1, "<stdin>:4:1: L has {count} elements, but the limit is 20,000,000")
  })
}

test "a reader that goes away ends the tool with 141" with scenarios {
  with_tool(() => {
    process = scenarios.start_command("expand demo")
    process.close_output()
    expect process.wait_for_exit(1m) == 141
  })
}
