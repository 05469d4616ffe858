// These tests run the real main on a simulated machine.
import server/scenarios { CommandResult, run_command, write_file }

const example = """
  drift D length=2m
  lens L power=0.25
  adjustable kicker K length=0m kick=1mrad
  monitor M
  line cell (D L M)
  beamline demo length=6m (K 2*cell -cell)
  """

fn with_tool(scene: fn()) {
  scenarios.run(main, autostart: false, files: [("demo", example)], scene)
}

fn prints(lines: Str) -> CommandResult { CommandResult { stdout: "{lines}\n" } }

fn refuses(exit_code: u8, message: Str) -> CommandResult {
  CommandResult { exit_code, stderr: "beamline: {message}\n" }
}

test "expand lists the elements in beam order" with scenarios {
  expected = """
    demo: 10 elements, 6.000000 m
    from (m)    to (m)
    0.000000  0.000000  adjustable  K
    0.000000  2.000000  drift       D
    2.000000  2.000000  fixed       L
    2.000000  2.000000  monitor     M
    2.000000  4.000000  drift       D
    4.000000  4.000000  fixed       L
    4.000000  4.000000  monitor     M
    4.000000  4.000000  monitor     M
    4.000000  4.000000  fixed       L
    4.000000  6.000000  drift       D
    """
  with_tool(() => {
    expect run_command("expand demo") == prints(expected)
    expect run_command("expand -", input: example) == prints(expected)
  })
}

test "a file that's wrong exits with 1, and one that's missing with 2" with scenarios {
  with_tool(() => {
    expect run_command("expand -", input: "beamline x (\n  y)")
      == refuses(1, "<stdin>:2:3: y isn't defined above")
    write_file("binary", [u8(0xff)])
    expect run_command("expand binary") == refuses(1, "binary: the file isn't UTF-8")
    expect run_command("expand -", input: "beamline x " + "(".repeat(1001))
      == refuses(1, "<stdin>: sections are nested too deeply")
    expect run_command("expand x") == refuses(2, "\"x\": no such file or folder")
  })
}

test "a bend with an impossible face is refused, even if it isn't used" with scenarios {
  command = each("expand -", "compile -", "predict - --position 1mm")
  bend = "bend B length=1m angle=6deg edge={each("90deg", "3rad", "-3rad")}"
  line = "{bend}\nmonitor M\nbeamline L ({each("B M", "M")})"
  with_tool(() => {
    expect run_command(command, input: line)
      == refuses(1, "<stdin>:1:29: edge must be less than 90 degrees either way")
  })
}

test "a bend with a steep face is predicted" with scenarios {
  line = "bend B length=1m angle=6deg edge=89deg monitor M beamline L (B M)"
  expected = """
    monitor    at (m)  position (mm)  angle (mrad)
    M        1.000000       6.982954     47.849046
    """
  with_tool(() => {
    expect run_command("predict - --position 1mm", input: line) == prints(expected)
  })
}

test "a beamline with too many elements is refused by every command" with scenarios {
  command = each("expand -", "compile -", "predict -")
  definitions = "drift D length=1um\nmonitor M\nline half (10000*(1000*D))"
  (items, count) = each(("100000000000*D M", "100,000,000,001"), ("half M -half", "20,000,001"))
  with_tool(() => {
    expect run_command(command, input: "{definitions}\nbeamline L ({items})")
      == refuses(1, "<stdin>:4:1: L has {count} elements, but the limit is 20,000,000")
  })
}

test "a reader that goes away ends the tool with 141" with scenarios {
  with_tool(() => {
    process = scenarios.start_command("expand demo")
    process.close_output()
    expect process.wait_for_exit(1m) == 141
  })
}

test "a monitor is placed in a drift, or refused with the reason" with scenarios {
  line = "drift D length=1m quad Q length=1m k=1 beamline x (D Q) monitor S"
  expected = """
    x: 4 elements, 2.000000 m
    from (m)    to (m)
    0.000000  0.250001  drift       D
    0.250001  0.250001  monitor     S
    0.250001  1.000000  drift       D
    1.000000  2.000000  fixed       Q
    """
  with_tool(() => {
    expect run_command("expand -", input: "{line} at=250001um") == prints(expected)
    expect run_command("expand -", input: "{line} at=1.5m") == refuses(
      1,
      "monitor S at 1.500000 m is inside Q, which runs from 1.000000 to 2.000000 m "
        + "and can't be split",
    )
    expect run_command("expand -", input: "{line} at=3m")
      == refuses(1, "monitor S at 3.000000 m is past the line's end at 2.000000 m")
  })
}

test "monitors at one distance keep the file's order, whatever their names" with scenarios {
  (at, meters) = each(("0m", "0.000000"), ("25cm", "0.250000"), ("1m", "1.000000"))
  line = "monitor M at={at} monitor Z at={at} drift D length=1m beamline x (D) monitor A at={at}"
  expected = """
    monitor    at (m)  position (mm)  angle (mrad)
    M        {meters}       0.000000      0.000000
    Z        {meters}       0.000000      0.000000
    A        {meters}       0.000000      0.000000
    """
  with_tool(() => {
    expect run_command("predict -", input: line) == prints(expected)
  })
}

test "compile prints the reduced program" with scenarios {
  expected = """
    demo: 10 elements in 7 steps, 6.000000 m
    from (m)    to (m)
    0.000000  0.000000  adjust  K  # kicker, nominal kick=0.001rad
    0.000000  2.000000  map     [1 2; -0.25 0.5]  # D L
    2.000000  2.000000  read    M[1]
    2.000000  4.000000  map     [1 2; -0.25 0.5]  # D L
    4.000000  4.000000  read    M[2]
    4.000000  4.000000  read    M[3]
    4.000000  6.000000  map     [0.5 2; -0.25 1]  # L D
    """
  with_tool(() => { expect run_command("compile demo") == prints(expected) })
}

test "a fixed kick is combined into its stretch" with scenarios {
  line = "kicker K length=0m kick=1mrad drift D length=1m beamline x (K 4*D) monitor M at=4m"
  expected = """
    x: 6 elements in 2 steps, 4.000000 m
    from (m)    to (m)
    0.000000  4.000000  map     [1 4; 0 1] + [0.004; 0.001]  # K ... D, 5 elements
    4.000000  4.000000  read    M
    """
  with_tool(() => {
    expect run_command("compile -", input: line) == prints(expected)
  })
}

test "a matrix that overflows is refused" with scenarios {
  line = "quad Q length=1m k=-1 monitor M beamline x (Q M 1000*Q)"
  with_tool(() => {
    expect run_command("compile -", input: line)
      == refuses(1, "the matrix from 1.000000 to 1001.000000 m is too large to compute")
  })
}

test "a kick or a reading that overflows is refused" with scenarios {
  with_tool(() => {
    expect run_command("compile -", input: "kicker K length=4m kick=1e308rad beamline x (K)")
      == refuses(1, "the matrix from 0.000000 to 4.000000 m is too large to compute")
    for option in ["--position 1e306m", "--angle 1e306rad"] {
      expect run_command("predict - {option}", input: "monitor M beamline x (M)")
        == refuses(1, "the reading of M at 0.000000 m is too large to compute")
    }
  })
}

test "predict uses nominal strengths and a centered beam by default" with scenarios {
  expected = """
    monitor    at (m)  position (mm)  angle (mrad)
    M[1]     2.000000       2.000000      0.500000
    M[2]     4.000000       3.000000     -0.250000
    M[3]     4.000000       3.000000     -0.250000
    """
  with_tool(() => { expect run_command("predict demo") == prints(expected) })
}

test "the last --position or --angle counts" with scenarios {
  with_tool(() => {
    expect run_command("predict demo --position 1m --angle 1rad --position 0m --angle 0rad")
      == run_command("predict demo")
  })
}

test "reversing doesn't turn a matrix around, and swapping r11 and r22 does" with scenarios {
  definitions = """
    drift D length=1m lens F power=0.5 monitor M
    matrix X        length=1m r11=1   r12=1 r21=-0.5 r22=0.5
    matrix mirrored length=1m r11=0.5 r12=1 r21=-0.5 r22=1
    """
  (items, position) = each(("D F", "1.0"), ("-X", "1.0"), ("-(D F)", "0.5"), ("mirrored", "0.5"))
  line = "{definitions} beamline L ({items} M)"
  expected = """
    monitor    at (m)  position (mm)  angle (mrad)
    M        1.000000       {position}00000     -0.500000
    """
  with_tool(() => {
    expect run_command("predict - --position 5mm --position 1mm", input: line) == prints(expected)
  })
}

test "a line with no monitors predicts just the heading" with scenarios {
  with_tool(() => {
    expect run_command("predict -", input: "drift D length=1m beamline x (D)")
      == prints("monitor  at (m)  position (mm)  angle (mrad)")
  })
}

test "predict takes settings and an incoming beam" with scenarios {
  expected = """
    monitor    at (m)  position (mm)  angle (mrad)
    M[1]     2.000000       0.000000     -2.000000
    M[2]     4.000000      -4.000000     -1.000000
    M[3]     4.000000      -4.000000     -1.000000
    """
  position = each("4mm", "3.9999999999mm")  // A tiny negative reading prints as 0.
  with_tool(() => {
    expect run_command("predict demo --set K=-500urad --position {position} --angle -1.5mrad")
      == prints(expected)
  })
}

const three_knobs = """
  adjustable kicker K length=0m kick=7mrad
  adjustable quad Q length=2m k=-0.3
  adjustable lens L power=2.5
  monitor M
  beamline x (K Q L M)
  """

test "several settings all take effect, in any order, each in its own unit" with scenarios {
  // The quad is switched off, so the kick grows to 2 mm, and the lens then takes 0.5 mrad from it.
  expected = """
    monitor    at (m)  position (mm)  angle (mrad)
    M        2.000000       2.000000      0.500000
    """
  options = each("--set K=1mrad --set Q=0 --set L=0.25", "-s L=0.25 -s K=1mrad -s Q=0")
  with_tool(() => {
    expect run_command("predict - {options}", input: three_knobs) == prints(expected)
  })
}

test "one bad setting among good ones is refused" with scenarios {
  magnet = each("Q", "L")
  with_tool(() => {
    expect run_command("predict - -s {magnet}=1mrad -s K=1mrad", input: three_knobs)
      == refuses(2, "{magnet} must be set to a plain number, such as -0.8")
    expect run_command("predict - -s {magnet}=1 -s K=1mrad -s {magnet}=1", input: three_knobs)
      == refuses(2, "{magnet} is set twice")
    with_spare = "{three_knobs} adjustable lens spare power=1"
    expect run_command("predict - -s {magnet}=1 -s spare=1", input: with_spare)
      == refuses(2, "spare isn't an adjustable magnet of this beamline")
  })
}

test "a setting that can't be used is refused, and never ignored" with scenarios {
  with_tool(() => {
    expect run_command("predict demo -s L=1")
      == refuses(2, "L isn't an adjustable magnet of this beamline")
    expect run_command("predict demo -s K=0rad -s K=1rad") == refuses(2, "K is set twice")
    expect run_command("predict demo -s K=1")
      == refuses(2, "K must be set to an angle in rad, mrad, urad or deg, such as 0.5mrad")
    expect run_command("predict demo --position 1")
      == refuses(2, "--position must be a distance in m, cm, mm or um, such as 1.5mm")
    expect run_command("predict demo --angle 1mm")
      == refuses(2, "--angle must be an angle in rad, mrad, urad or deg, such as 0.5mrad")
    expect run_command("predict demo --set K") == refuses(2, "--set takes NAME=VALUE (see --help)")
    expect run_command("compile demo --set K=1rad")
      == refuses(2, "unknown option --set (see --help)")
  })
}

const two_kickers = """
  drift D length=1m
  adjustable kicker H1 length=0m kick=0mrad limit=1mrad
  adjustable kicker H2 length=0m kick=0mrad
  monitor M
  beamline L (H1 2*D M H2 2*D M)
  """

test "a setting may reach its kicker's limit, but not pass it" with scenarios {
  command = "predict - --set H2=5mrad --set H1={each("", "-")}"
  with_tool(() => {
    expect run_command("{command}1.0000004mrad", input: two_kickers).exit_code == 0
    expect run_command("{command}1.000001mrad", input: two_kickers)
      == refuses(2, "H1 is set beyond its limit of 0.001rad")
  })
}

fn steer(line: Str, wanted: Str, options: Str = "") -> CommandResult {
  write_file("line.beam", line)
  write_file("goals.txt", wanted)
  run_command("steer line.beam goals.txt {options}".trim())
}

test "when one kicker runs out, another makes up what it can" with scenarios {
  expected = """
    kicker  now (mrad)  new (mrad)
    H1        0.000000   -1.000000
    H2        0.000000   -0.500000

    monitor  now (mm)  want (mm)  after (mm)
    M[1]     5.000000   0.000000    3.000000
    M[2]     5.000000   0.000000    0.000000

    rms miss: 5.000000 mm now, 2.121320 mm after
    at limit: H1
    """
  wanted = "M[1]\nM[2]\n"
  with_tool(() => {
    expect steer(two_kickers, wanted, "--position 5mm") == prints(expected)
    expect run_command("steer line.beam - --position 5mm", input: wanted) == prints(expected)
    expect run_command("steer - goals.txt --position 5mm", input: two_kickers) == prints(expected)
    expect run_command("steer - -") == refuses(2, "FILE and GOALS can't both be -")
  })
}

test "a held kicker stays, and copies of a kicker pay the penalty once" with scenarios {
  line = """
    drift D length=1m
    lens F power=0.25
    kicker X length=0m kick=0.1mrad
    adjustable kicker KZ length=0m kick=0.3mrad
    adjustable kicker KA length=200mm kick=0mrad
    adjustable kicker KB length=0m kick=-0.2mrad
    adjustable kicker KH length=0m kick=0mrad
    adjustable kicker KU length=0m kick=0mrad
    monitor M
    line half (KA D KB D)
    beamline L (X KH -half F half M KZ D)
    """
  expected = """
    kicker  now (mrad)  new (mrad)
    KB       -0.200000   -0.590266
    KA        0.000000   -0.453397
    KZ        0.300000    0.300000

    monitor  now (mm)  want (mm)  after (mm)
    M        0.847000  -3.000000   -2.582605

    rms miss: 3.847000 mm now, 0.417395 mm after
    """
  with_tool(() => {
    expect steer(line, "M want=-3mm\n", "--hold KH --set KH=0.4mrad --penalty 2")
      == prints(expected)
  })
}

test "a goal that's out of reach leaves the kickers at their rounded limits" with scenarios {
  line = """
    drift D length=1m
    adjustable kicker H1 length=0m kick=0.5mrad limit=0.05deg
    adjustable kicker H2 length=0m kick=0mrad limit=700urad
    monitor M
    beamline L (H1 D H2 D M)
    """
  expected = """
    kicker  now (mrad)  new (mrad)
    H1        0.872665   -0.872665
    H2        0.000000   -0.700000

    monitor   now (mm)  want (mm)  after (mm)
    M        20.000000   0.000000   15.809340

    rms miss: 20.000000 mm now, 15.809340 mm after
    at limit: H1 H2
    """
  with_tool(() => {
    expect steer(line, "M seen=20mm\n", "--set H1=0.872665mrad") == prints(expected)
  })
}

test "a kicker that would pass its limit needn't end up at it" with scenarios {
  line = """
    drift D length=1m
    adjustable kicker H1 length=0m kick=0mrad limit=1mrad
    adjustable kicker H2 length=0m kick=0mrad limit=1mrad
    monitor M
    beamline L (H1 D H2 D M 2*D M)
    """
  expected = """
    kicker  now (mrad)  new (mrad)
    H1        0.000000    0.900000
    H2        0.000000   -1.000000

    monitor  now (mm)  want (mm)  after (mm)
    M[1]     0.000000   2.000000    0.800000
    M[2]     0.000000   0.000000    0.600000

    rms miss: 1.414214 mm now, 0.948683 mm after
    at limit: H2
    """
  with_tool(() => {
    expect steer(line, "M[1] want=2mm\nM[2]\n") == prints(expected)
  })
}

test "the last --penalty counts, and it's at least 0.001" with scenarios {
  with_tool(() => {
    expect steer(two_kickers, "M[2] seen=9mm", "--penalty 5 --penalty 0.001")
      == steer(two_kickers, "M[2] seen=9mm")
    expect steer(two_kickers, "M[2]", "--penalty {each("0.00099", "0", "-1", "1mm", "inf", "nan")}")
      == refuses(2, "--penalty must be a plain number of at least 0.001")
  })
}

test "steer exits with 2 for a mistake in its goals or its settings" with scenarios {
  with_tool(() => {
    expect steer(two_kickers, "M[1] seen=1mm\nM seen=2mm\n")
      == refuses(2, "goals.txt:2:1: M isn't a monitor's name as predict prints it")
    expect steer(half_apart, "M[1] seen=3mm\nM[2] seen=-1mm weight=1000000.5\n")
      == refuses(2, "goals.txt:2:16: weight must be at most 1,000,000")
    expect run_command("steer line.beam -") == refuses(2, "<stdin>:1:1: the file has no goals")
    write_file("binary", [u8(0xff)])
    expect run_command("steer line.beam binary") == refuses(2, "binary: the file isn't UTF-8")
    expect steer(two_kickers, "M[1]", "--set H1=2mrad")
      == refuses(2, "H1 is set beyond its limit of 0.001rad")
    expect steer(two_kickers, "M[1]", "--hold H1 --hold H2")
      == refuses(2, "there are no free kickers to steer with")
  })
}

test "an overflow refuses the whole of steer's answer" with scenarios {
  goal = each("seen=1e306m", "want=1e306m", "seen=1e200m", "seen=1e300m weight=1e6")
  with_tool(() => {
    expect steer(two_kickers, "M[1] {goal}") == refuses(1, "the steering is too large to compute")
  })
}

test "steer proposes nothing that predict would refuse, even past the last goal" with scenarios {
  line = """
    adjustable kicker K length=2m kick=0mrad monitor M
    matrix X length=0m r11=1e308 r12=0 r21=0 r22=1
    beamline L (K M X M)
    """
  with_tool(() => {
    expect steer(line, "M[1] want=5mm")
      == refuses(1, "the reading of M at 2.000000 m is too large to compute")
  })
}

test "a bad step is a mistake in the file, even if it isn't used" with scenarios {
  step = each("0.0009urad", "0mrad", "-0.1mrad", "0.1", "1mm", "1e999rad")
  line = """
    drift D length=1m
    adjustable kicker K length=0m kick=0mrad step={step}
    beamline L ({each("D", "K D")})
    """
  with_tool(() => {
    expect run_command(each("expand -", "compile -", "predict -"), input: line) == refuses(
      1,
      "<stdin>:2:42: step must be an angle of at least 0.000001mrad, "
        + "written in rad, mrad, urad or deg",
    )
  })
}

// A line whose first kicker has these parameters.
fn line_with(parameters: Str) -> Text {
  """
    drift D length=1m
    adjustable kicker H1 length=0m {parameters}
    adjustable kicker H2 length=0m kick=0mrad
    monitor M
    beamline L (H1 3*D M H2 3*D M)
    """
}

test "a step never changes a prediction" with scenarios {
  step = each("", "step=0.05mrad", "step=0.01deg", "step=1rad limit=0.123mrad")
  (kick, command) = each(("0mrad", "predict - --set H1=0.123mrad"), ("0.123mrad", "predict -"))
  expected = """
    monitor    at (m)  position (mm)  angle (mrad)
    M[1]     3.000000       0.369000      0.123000
    M[2]     6.000000       0.738000      0.123000
    """
  with_tool(() => {
    expect run_command(command, input: line_with("kick={kick} {step}")) == prints(expected)
  })
}

test "a kicker is put on a whole step, and no other makes up the difference" with scenarios {
  line = line_with("kick=0mrad step=0.05mrad")
  expected = """
    kicker  now (mrad)  new (mrad)
    H1        0.000000   -0.650000
    H2        0.000000    0.666666

    monitor  now (mm)  want (mm)  after (mm)
    M[1]     2.000000   0.000000    0.050000
    M[2]     2.000000   0.000000    0.099998

    rms miss: 2.000000 mm now, 0.079056 mm after
    """
  with_tool(() => {
    expect steer(line, "M[1]\nM[2]\n", "--position 2mm") == prints(expected)
  })
}

test "a step needn't have six places" with scenarios {
  line = transfer_beam
    .replace("kicker H1", "kicker H1 step=0.01mrad")
    .replace("kicker H2", "kicker H2 step=0.9765625urad")
  expected = """
    kicker  now (mrad)  new (mrad)
    H1        0.000000   -0.770000
    H2        0.000000    0.472656

    monitor   now (mm)  want (mm)  after (mm)
    BPM[1]    3.300000   0.000000    0.003118
    BPM[2]   -1.700000   0.000000    0.012139
    BPM[3]   -0.200000   0.000000   -0.010967

    rms miss: 2.146315 mm now, 0.009615 mm after
    """
  with_tool(() => { expect steer(line, measured_goals) == prints(expected) })
}

test "a tie between two steps goes away from zero, in any unit" with scenarios {
  line = """
    drift D length=10m
    adjustable kicker A length=0m kick=0mrad step=0.1mrad
    adjustable kicker B step=100urad length=0m kick=0mrad
    adjustable kicker C length=0m kick=0mrad step=0.0001rad
    monitor M
    beamline L (A D M B D M C D M)
    """
  expected = """
    kicker  now (mrad)  new (mrad)
    A         0.000000    0.200000
    B         0.000000   -0.500000
    C         0.000000    0.000000

    monitor  now (mm)  want (mm)  after (mm)
    M[1]     0.000000   1.500000    2.000000
    M[2]     0.000000  -1.500000   -1.000000
    M[3]     0.000000  -4.900000   -4.000000

    rms miss: 3.082748 mm now, 0.660808 mm after
    """
  with_tool(() => {
    expect steer(line, "M[1] want=1.5mm\nM[2] want=-1.5mm\nM[3] want=-4.9mm\n") == prints(expected)
  })
}

test "steps count from 0, and move every free kicker but no held one" with scenarios {
  line = """
    drift D length=1m
    adjustable kicker H length=0m kick=0.13mrad step=0.1mrad
    adjustable kicker A length=0m kick=0mrad step=0.01deg
    adjustable kicker Z length=0m kick=0.27mrad step=0.1mrad
    monitor M
    beamline L (H D 2*(A D) M Z D)
    """
  expected = """
    kicker  now (mrad)  new (mrad)
    A         0.100000   -0.523599
    Z         0.270000    0.300000

    monitor  now (mm)  want (mm)  after (mm)
    M        2.000000   0.000000    0.129203

    rms miss: 2.000000 mm now, 0.129203 mm after
    """
  with_tool(() => {
    expect steer(line, "M seen=2mm\n", "--hold H --set A=0.1mrad") == prints(expected)
  })
}

test "steer stops at the last step within a limit, which predict accepts" with scenarios {
  line = line_with("kick=0mrad limit=1mrad step=0.6mrad")
  expected = """
    kicker  now (mrad)  new (mrad)
    H1        0.000000   -0.600000
    H2        0.000000    0.000000

    monitor  now (mm)  want (mm)  after (mm)
    M[1]     5.000000   0.000000    3.200000

    rms miss: 5.000000 mm now, 3.200000 mm after
    at limit: H1
    """
  with_tool(() => {
    expect steer(line, "M[1]\n", "--position 5mm") == prints(expected)
    expect run_command("predict line.beam --set H1=-0.600000mrad").exit_code == 0
  })
}

test "a kicker that's imaged onto its monitor stays where it is" with scenarios {
  line = """
    adjustable kicker H length=0m kick=0mrad limit=2mrad
    drift A length=6m  lens F power=0.3  drift B length=7.5m  monitor M
    beamline L (H A F B M)
    """
  expected = """
    kicker  now (mrad)  new (mrad)
    H         0.000000    0.000000

    monitor  now (mm)  want (mm)  after (mm)
    M        5.000000   0.000000    5.000000

    rms miss: 5.000000 mm now, 5.000000 mm after
    """
  with_tool(() => {
    expect steer(line, "M seen=5mm weight={each(1, 1000, 20000, 1000000)}\n") == prints(expected)
  })
}

const half_apart = """
  adjustable kicker H1 length=0m kick=0mrad limit=2mrad
  adjustable kicker H2 length=0m kick=0mrad limit=2mrad
  drift A length=1.3m  drift B length=3.7m  lens F power=0.2  lens G power=-0.2  monitor M
  line cell (B F A B G A)
  beamline L (H1 3*cell H2 cell M cell M)
  """

test "kickers whose equal kicks cancel share the work" with scenarios {
  weight = each("1", "100000", "1000000", "1e6")
  expected = """
    kicker  now (mrad)  new (mrad)
    H1        0.000000    0.075324
    H2        0.000000   -0.075324

    monitor   now (mm)  want (mm)  after (mm)
    M[1]      3.000000   0.000000    1.999999
    M[2]     -1.000000   0.000000   -2.000001

    rms miss: 2.236068 mm now, 2.000000 mm after
    """
  with_tool(() => {
    expect steer(half_apart, "M[1] seen=3mm weight={weight}\nM[2] seen=-1mm weight={weight}\n")
      == prints(expected)
  })
}

test "steer warns when whole steps make the miss worse" with scenarios {
  line = transfer_beam.replace("limit=2mrad", "limit=2mrad step=0.01mrad")
  expected = """
    kicker  now (mrad)  new (mrad)
    H1        0.000000    0.010000
    H2        0.000000    0.000000

    monitor   now (mm)  want (mm)  after (mm)
    BPM[1]   -0.020000   0.000000    0.012176
    BPM[2]    0.010000   0.000000    0.027638
    BPM[3]   -0.010000   0.000000    0.020822

    rms miss: 0.014142 mm now, 0.021179 mm after
    warning: the new settings make the miss worse
    """
  with_tool(() => {
    expect steer(line, "BPM[1] seen=-0.02mm\nBPM[2] seen=0.01mm\nBPM[3] seen=-0.01mm\n")
      == prints(expected)
  })
}

test "there's no warning if only the unweighted miss is worse" with scenarios {
  line = """
    drift D length=1m
    adjustable kicker H length=0m kick=0mrad
    monitor M
    beamline L (H D M 4*D M)
    """
  expected = """
    kicker  now (mrad)  new (mrad)
    H         0.000000   -0.800000

    monitor  now (mm)  want (mm)  after (mm)
    M[1]     1.000000   0.000000    0.200000
    M[2]     0.000000   0.000000   -4.000000

    rms miss: 0.707107 mm now, 2.831960 mm after
    """
  with_tool(() => {
    expect steer(line, "M[1] seen=1mm weight=10\nM[2] seen=0mm\n") == prints(expected)
  })
}

test "a kicker that has run out of steps is named, and one with a step left isn't" with scenarios {
  line = """
    drift D length=1m
    adjustable kicker H1 length=0m kick=0mrad limit=1mrad step=0.3mrad
    adjustable kicker H2 length=0m kick=0mrad limit=900urad step=0.3mrad
    monitor M
    beamline L (H1 D M H2 D M)
    """
  expected = """
    kicker  now (mrad)  new (mrad)
    H1        0.000000   -0.900000
    H2        0.000000    0.600000

    monitor  now (mm)  want (mm)  after (mm)
    M[1]     5.000000   0.000000    4.100000
    M[2]     1.400000   0.000000    0.200000

    rms miss: 3.671512 mm now, 2.902585 mm after
    at limit: H1
    """
  with_tool(() => {
    expect steer(line, "M[1] seen=5mm\nM[2] seen=1.4mm\n") == prints(expected)
  })
}

test "a kicker whose step is larger than its limit is named, before any warning" with scenarios {
  line = """
    drift D length=1m
    adjustable kicker H length=0m kick=0.8mrad limit=1mrad step=0.01rad
    monitor M
    beamline L (H D M)
    """
  expected = """
    kicker  now (mrad)  new (mrad)
    H         0.800000    0.000000

    monitor  now (mm)  want (mm)  after (mm)
    M        0.000000   0.000000   -0.800000

    rms miss: 0.000000 mm now, 0.800000 mm after
    at limit: H
    warning: the new settings make the miss worse
    """
  with_tool(() => { expect steer(line, "M seen=0mm\n") == prints(expected) })
}

test "a half in the seventh place goes away from zero, both now and new" with scenarios {
  line = """
    adjustable kicker A length=0m kick=0.1234565mrad limit=0.1234565mrad
    adjustable kicker B length=0m kick=0.0049995mrad step=0.01mrad
    adjustable kicker C length=0m kick=4.9995urad step=0.01mrad
    adjustable kicker E length=0m kick=0mrad
    monitor M
    beamline L (M A B C E)
    """
  expected = """
    kicker  now (mrad)  new (mrad)
    A         0.123457    0.123457
    B         0.005000    0.010000
    C         0.005000    0.010000
    E        -0.123457   -0.123457

    monitor  now (mm)  want (mm)  after (mm)
    M        0.000000   0.000000    0.000000

    rms miss: 0.000000 mm now, 0.000000 mm after
    at limit: A
    """
  with_tool(() => {
    expect steer(line, "M\n", "--set E=-0.0001234565rad") == prints(expected)
  })
}

const readme: Str = embed "../README.md"
const transfer_beam: Str = embed "../examples/transfer.beam"
const measured_goals: Str = embed "../examples/measured.goals"

// Returns the arguments of each command that README.md shows, and the output below it.
fn readme_sessions() -> List<(Text, Text)> {
  readme.split_text("\n    $ beamline ").list()[1..].map(session => {
    lines = session.lines()
    end = lines[1..].find_where(row => not row.is_empty() and not row.starts_with("    "))
      else lines.size - 1
    rows = lines[1..end + 1].map(row => row.trim_prefix("    "))
    ("{lines[0]}", "{rows.join("\n").trim_end()}")
  })
}

test "README.md's commands print what it shows" with scenarios {
  sessions = readme_sessions()
  expect sessions.size >= 3 and sessions.size == readme.count("$ beamline")
  examples = [
    ("examples/transfer.beam", transfer_beam),
    ("examples/measured.goals", measured_goals),
  ]
  scenarios.run(main, autostart: false, files: examples.map(x => (x.0, x.1.bytes)), () => {
    for (arguments, output) in sessions { expect run_command(arguments) == prints(output) }
  })
}

test "README.md's listing is the example file" {
  (_, some(rest)) = readme.cut_text("This is examples/transfer.beam:") else panic("it's not listed")
  (listing, _) = rest.cut_text("\n| Statement")
  statements = transfer_beam.lines().filter(row => not row.starts_with("#")).join("\n")
  expect listing.replace("\n    ", "\n").trim() == statements.trim()
}

test "README.md lists the example's goals" {
  expect readme.replace("\n    ", "\n").contains(measured_goals)
}

test "measured and predicted goals are weighed together, on the machine as it's set"
    with scenarios {
  wanted = """
    # measured
    BPM[3] seen=-1.2mm
    BPM[1] weight=3 seen=6.4mm  # the narrow gap

    SCREEN want=250um
    """
  expected = """
    kicker  now (mrad)  new (mrad)
    H1        0.500000   -0.532222
    H2        0.000000    0.349008

    monitor   now (mm)  want (mm)  after (mm)
    SCREEN    2.700000   0.250000   -0.390745
    BPM[1]    6.400000   0.000000    0.040284
    BPM[3]   -1.200000   0.000000    0.227772

    rms miss: 4.016736 mm now, 0.393301 mm after
    """
  with_tool(() => {
    expect steer(transfer_beam, wanted, "--set H1=0.5mrad --set QM=0.35 --position 1mm")
      == prints(expected)
  })
}
