import server/scenarios { run_command }
import /src/fixtures { two_kickers }
import /src/main { prints, refuses, with_tool }

const three_knobs = """
  adjustable kicker K length=0m kick=7mrad
  adjustable quad Q length=2m k=-0.3
  adjustable lens L power=2.5
  monitor M
  beamline x (K Q L M)
  """

test "predict uses nominal strengths and a centered beam by default" with scenarios {
  expected = """
    monitor    at (m)  position (mm)  angle (mrad)
    M[1]     2.000000       2.000000      0.500000
    M[2]     4.000000       3.000000     -0.250000
    M[3]     4.000000       3.000000     -0.250000
    """
  with_tool(() => { expect run_command("predict demo") == prints(expected) })
}

test "a line with no monitors predicts just the heading" with scenarios {
  with_tool(() => {
    expect run_command("predict -", input: "drift D length=1m beamline x (D)")
      == prints("monitor  at (m)  position (mm)  angle (mrad)")
  })
}

test "monitors at one distance keep the file's order, whatever their names" with scenarios {
  (at, meters) = each(("0m", "0.000000"), ("25cm", "0.250000"), ("1m", "1.000000"))
  line = "monitor M at={at} monitor Z at={at} drift D length=1m beamline x (D) monitor A at={at}"
  expected = """
    monitor    at (m)  position (mm)  angle (mrad)
    M        {meters}       0.000000      0.000000
    Z        {meters}       0.000000      0.000000
    A        {meters}       0.000000      0.000000
    """
  with_tool(() => {
    expect run_command("predict -", input: line) == prints(expected)
  })
}

test "a monitor that's a micrometer inside a magnet is refused" with scenarios {
  line = "drift D length=1m\nquad Q length=1m k=1\nmonitor S at=1000001um\nbeamline L (D Q D)\n"
  with_tool(() => {
    expect run_command("predict -", input: line) == refuses(
      1,
      "monitor S at 1.000001 m is inside Q, which runs from 1.000000 to 2.000000 m "
        + "and can't be split",
    )
  })
}

test "a bend with a steep face is predicted" with scenarios {
  line = "bend B length=1m angle=6deg edge=89deg monitor M beamline L (B M)"
  expected = """
    monitor    at (m)  position (mm)  angle (mrad)
    M        1.000000       6.982954     47.849046
    """
  with_tool(() => {
    expect run_command("predict - --position 1mm", input: line) == prints(expected)
  })
}

test "reversing doesn't turn a matrix around, and swapping r11 and r22 does" with scenarios {
  definitions = """
    drift D length=1m lens F power=0.5 monitor M
    matrix X        length=1m r11=1   r12=1 r21=-0.5 r22=0.5
    matrix mirrored length=1m r11=0.5 r12=1 r21=-0.5 r22=1
    """
  (items, position) = each(("D F", "1.0"), ("-X", "1.0"), ("-(D F)", "0.5"), ("mirrored", "0.5"))
  line = "{definitions} beamline L ({items} M)"
  expected = """
    monitor    at (m)  position (mm)  angle (mrad)
    M        1.000000       {position}00000     -0.500000
    """
  with_tool(() => {
    expect run_command("predict - --position 5mm --position 1mm", input: line) == prints(expected)
  })
}

test "predict takes settings and an incoming beam" with scenarios {
  expected = """
    monitor    at (m)  position (mm)  angle (mrad)
    M[1]     2.000000       0.000000     -2.000000
    M[2]     4.000000      -4.000000     -1.000000
    M[3]     4.000000      -4.000000     -1.000000
    """
  position = each("4mm", "3.9999999999mm")  // A tiny negative reading prints as 0.
  with_tool(() => {
    expect run_command("predict demo --set K=-500urad --position {position} --angle -1.5mrad")
      == prints(expected)
  })
}

test "the last --position or --angle counts" with scenarios {
  with_tool(() => {
    expect run_command("predict demo --position 1m --angle 1rad --position 0m --angle 0rad")
      == run_command("predict demo")
  })
}

test "several settings all take effect, in any order, each in its own unit" with scenarios {
  // The quad is switched off, so the kick grows to 2 mm, and the lens then takes 0.5 mrad from it.
  expected = """
    monitor    at (m)  position (mm)  angle (mrad)
    M        2.000000       2.000000      0.500000
    """
  options = each("--set K=1mrad --set Q=0 --set L=0.25", "-s L=0.25 -s K=1mrad -s Q=0")
  with_tool(() => {
    expect run_command("predict - {options}", input: three_knobs) == prints(expected)
  })
}

test "one bad setting among good ones is refused" with scenarios {
  magnet = each("Q", "L")
  with_tool(() => {
    expect run_command("predict - -s {magnet}=1mrad -s K=1mrad", input: three_knobs)
      == refuses(2, "{magnet} must be set to a plain number, such as -0.8")
    expect run_command("predict - -s {magnet}=1 -s K=1mrad -s {magnet}=1", input: three_knobs)
      == refuses(2, "{magnet} is set twice")
    with_spare = "{three_knobs} adjustable lens spare power=1"
    expect run_command("predict - -s {magnet}=1 -s spare=1", input: with_spare)
      == refuses(2, "spare isn't an adjustable magnet of this beamline")
  })
}

test "a setting that can't be used is refused, and never ignored" with scenarios {
  with_tool(() => {
    expect run_command("predict demo -s L=1")
      == refuses(2, "L isn't an adjustable magnet of this beamline")
    expect run_command("predict demo -s K=0rad -s K=1rad") == refuses(2, "K is set twice")
    expect run_command("predict demo -s K=1")
      == refuses(2, "K must be set to an angle in rad, mrad, urad or deg, such as 0.5mrad")
    expect run_command("predict demo --position 1")
      == refuses(2, "--position must be a distance in m, cm, mm or um, such as 1.5mm")
    expect run_command("predict demo --angle 1mm")
      == refuses(2, "--angle must be an angle in rad, mrad, urad or deg, such as 0.5mrad")
    expect run_command("predict demo --set K") == refuses(2, "--set takes NAME=VALUE (see --help)")
    expect run_command("compile demo --set K=1rad")
      == refuses(2, "unknown option --set (see --help)")
  })
}

test "a setting may reach its kicker's limit, but not pass it" with scenarios {
  command = "predict - --set H2=5mrad --set H1={each("", "-")}"
  with_tool(() => {
    expect run_command("{command}1.0000004mrad", input: two_kickers()).exit_code == 0
    expect run_command("{command}1.000001mrad", input: two_kickers())
      == refuses(2, "H1 is set beyond its limit of 0.001rad")
  })
}

test "a step never changes a prediction" with scenarios {
  step = each("", "step=0.05mrad", "step=0.01deg", "step=1rad limit=0.123mrad")
  (kick, command) = each(("0mrad", "predict - --set H1=0.123mrad"), ("0.123mrad", "predict -"))
  expected = """
    monitor    at (m)  position (mm)  angle (mrad)
    M[1]     3.000000       0.369000      0.123000
    M[2]     6.000000       0.738000      0.123000
    """
  with_tool(() => {
    expect run_command(command, input: two_kickers("kick={kick} {step}", meters: 3))
      == prints(expected)
  })
}

test "a reading that overflows is refused" with scenarios {
  with_tool(() => {
    for option in ["--position 1e306m", "--angle 1e306rad"] {
      expect run_command("predict - {option}", input: "monitor M beamline x (M)")
        == refuses(1, "the reading of M at 0.000000 m is too large to compute")
    }
  })
}
