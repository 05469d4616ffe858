// Tests `steer` on kickers that have no steps. Those that do are in steer_in_steps.tests.
import server/scenarios { CommandResult, run_command, write_file }
import /src/fixtures { transfer_beam, two_kickers }
import /src/main { prints, refuses, with_tool }

const half_apart = """
  adjustable kicker H1 length=0m kick=0mrad limit=2mrad
  adjustable kicker H2 length=0m kick=0mrad limit=2mrad
  drift A length=1.3m  drift B length=3.7m  lens F power=0.2  lens G power=-0.2  monitor M
  line cell (B F A B G A)
  beamline L (H1 3*cell H2 cell M cell M)
  """

pub fn steer(line: Str, wanted: Str, options: Str = "") -> CommandResult {
  write_file("line.beam", line)
  write_file("goals.txt", wanted)
  run_command("steer line.beam goals.txt {options}".trim())
}

test "measured and predicted goals are weighed together, on the machine as it's set"
    with scenarios {
  wanted = """
    # measured
    BPM[3] seen=-1.2mm
    BPM[1] weight=3 seen=6.4mm  # the narrow gap

    SCREEN want=250um
    """
  expected = """
    kicker  now (mrad)  new (mrad)
    H1        0.500000   -0.532222
    H2        0.000000    0.349008

    monitor   now (mm)  want (mm)  after (mm)
    SCREEN    2.700000   0.250000   -0.390745
    BPM[1]    6.400000   0.000000    0.040284
    BPM[3]   -1.200000   0.000000    0.227772

    rms miss: 4.016736 mm now, 0.393301 mm after
    """
  with_tool(() => {
    expect steer(transfer_beam, wanted, "--set H1=0.5mrad --set QM=0.35 --position 1mm")
      == prints(expected)
  })
}

test "steering sees through every kind of element" with scenarios {
  line = """
    drift D length=1.2m
    adjustable kicker H1 length=200mm kick=0.1mrad
    adjustable kicker H2 length=0m kick=0mrad
    adjustable quad QA length=0.5m k=0.2
    quad Q length=2m k=-0.3
    bend B length=1.5m edge=-7deg angle=-250mrad
    matrix X length=40cm r11=0.9 r12=0.3 r21=-0.1 r22=1.1
    lens F power=0.35
    kicker K length=0.3m kick=0.2mrad
    monitor M
    monitor S at=0.7m
    line arc (Q D B X F K)
    beamline L (H1 D H2 QA arc M -arc M)
    """
  expected = """
    kicker  now (mrad)  new (mrad)
    H1        0.100000    0.201376
    H2        0.000000   -0.212013

    monitor   now (mm)  want (mm)  after (mm)
    S         0.060000   0.100000    0.120826
    M[1]      1.500000   0.000000    0.827705
    M[2]     -2.000000   0.000000    0.234832

    rms miss: 1.443560 mm now, 0.496882 mm after
    """
  with_tool(() => {
    expect steer(line, "M[2] seen=-2mm\rS want=0.1mm weight=5\r\nM[1] seen=1.5mm", "--set QA=0.6")
      == prints(expected)
  })
}

test "a held kicker stays, and copies of a kicker pay the penalty once" with scenarios {
  line = """
    drift D length=1m
    lens F power=0.25
    kicker X length=0m kick=0.1mrad
    adjustable kicker KZ length=0m kick=0.3mrad
    adjustable kicker KA length=200mm kick=0mrad
    adjustable kicker KB length=0m kick=-0.2mrad
    adjustable kicker KH length=0m kick=0mrad
    adjustable kicker KU length=0m kick=0mrad
    monitor M
    line half (KA D KB D)
    beamline L (X KH -half F half M KZ D)
    """
  expected = """
    kicker  now (mrad)  new (mrad)
    KB       -0.200000   -0.590266
    KA        0.000000   -0.453397
    KZ        0.300000    0.300000

    monitor  now (mm)  want (mm)  after (mm)
    M        0.847000  -3.000000   -2.582605

    rms miss: 3.847000 mm now, 0.417395 mm after
    """
  with_tool(() => {
    expect steer(line, "M want=-3mm\n", "--hold KH --set KH=0.4mrad --penalty 2")
      == prints(expected)
  })
}

test "when one kicker runs out, another makes up what it can" with scenarios {
  expected = """
    kicker  now (mrad)  new (mrad)
    H1        0.000000   -1.000000
    H2        0.000000   -0.500000

    monitor  now (mm)  want (mm)  after (mm)
    M[1]     5.000000   0.000000    3.000000
    M[2]     5.000000   0.000000    0.000000

    rms miss: 5.000000 mm now, 2.121320 mm after
    at limit: H1
    """
  wanted = "M[1]\nM[2]\n"
  with_tool(() => {
    expect steer(two_kickers(), wanted, "--position 5mm") == prints(expected)
    expect run_command("steer line.beam - --position 5mm", input: wanted) == prints(expected)
    expect run_command("steer - goals.txt --position 5mm", input: two_kickers()) == prints(expected)
    expect run_command("steer - -") == refuses(2, "FILE and GOALS can't both be -")
  })
}

test "a goal that's out of reach leaves the kickers at their rounded limits" with scenarios {
  line = """
    drift D length=1m
    adjustable kicker H1 length=0m kick=0.5mrad limit=0.05deg
    adjustable kicker H2 length=0m kick=0mrad limit=700urad
    monitor M
    beamline L (H1 D H2 D M)
    """
  expected = """
    kicker  now (mrad)  new (mrad)
    H1        0.872665   -0.872665
    H2        0.000000   -0.700000

    monitor   now (mm)  want (mm)  after (mm)
    M        20.000000   0.000000   15.809340

    rms miss: 20.000000 mm now, 15.809340 mm after
    at limit: H1 H2
    """
  with_tool(() => {
    expect steer(line, "M seen=20mm\n", "--set H1=0.872665mrad") == prints(expected)
  })
}

test "a kicker that would pass its limit needn't end up at it" with scenarios {
  line = """
    drift D length=1m
    adjustable kicker H1 length=0m kick=0mrad limit=1mrad
    adjustable kicker H2 length=0m kick=0mrad limit=1mrad
    monitor M
    beamline L (H1 D H2 D M 2*D M)
    """
  expected = """
    kicker  now (mrad)  new (mrad)
    H1        0.000000    0.900000
    H2        0.000000   -1.000000

    monitor  now (mm)  want (mm)  after (mm)
    M[1]     0.000000   2.000000    0.800000
    M[2]     0.000000   0.000000    0.600000

    rms miss: 1.414214 mm now, 0.948683 mm after
    at limit: H2
    """
  with_tool(() => {
    expect steer(line, "M[1] want=2mm\nM[2]\n") == prints(expected)
  })
}

test "a kicker that's imaged onto its monitor stays where it is" with scenarios {
  line = """
    adjustable kicker H length=0m kick=0mrad limit=2mrad
    drift A length=6m  lens F power=0.3  drift B length=7.5m  monitor M
    beamline L (H A F B M)
    """
  expected = """
    kicker  now (mrad)  new (mrad)
    H         0.000000    0.000000

    monitor  now (mm)  want (mm)  after (mm)
    M        5.000000   0.000000    5.000000

    rms miss: 5.000000 mm now, 5.000000 mm after
    """
  with_tool(() => {
    expect steer(line, "M seen=5mm weight={each(1, 1000, 20000, 1000000)}\n") == prints(expected)
  })
}

test "bends image one kicker exactly, and another that's a micrometer away can help"
    with scenarios {
  line = """
    adjustable kicker H1 length=0m kick=0.4mrad limit=2mrad
    adjustable kicker H2 length=0m kick=0mrad limit=2mrad
    bend B length=1m angle=60deg
    drift U length=1um
    monitor M
    beamline L (H2 U H1 3*B M)
    """
  expected = """
    kicker  now (mrad)  new (mrad)
    H2        0.000000    2.000000
    H1        0.400000    0.400000

    monitor  now (mm)  want (mm)  after (mm)
    M        5.000000   0.000000    4.999998

    rms miss: 5.000000 mm now, 4.999998 mm after
    at limit: H2
    """
  with_tool(() => {
    expect steer(line, "M seen=5mm weight=1e6\n") == prints(expected)
  })
}

test "kickers whose equal kicks cancel share the work" with scenarios {
  weight = each("1", "100000", "1000000", "1e6")
  expected = """
    kicker  now (mrad)  new (mrad)
    H1        0.000000    0.075324
    H2        0.000000   -0.075324

    monitor   now (mm)  want (mm)  after (mm)
    M[1]      3.000000   0.000000    1.999999
    M[2]     -1.000000   0.000000   -2.000001

    rms miss: 2.236068 mm now, 2.000000 mm after
    """
  with_tool(() => {
    expect steer(half_apart, "M[1] seen=3mm weight={weight}\nM[2] seen=-1mm weight={weight}\n")
      == prints(expected)
  })
}

test "there's no warning if only the unweighted miss is worse" with scenarios {
  line = """
    drift D length=1m
    adjustable kicker H length=0m kick=0mrad
    monitor M
    beamline L (H D M 4*D M)
    """
  expected = """
    kicker  now (mrad)  new (mrad)
    H         0.000000   -0.800000

    monitor  now (mm)  want (mm)  after (mm)
    M[1]     1.000000   0.000000    0.200000
    M[2]     0.000000   0.000000   -4.000000

    rms miss: 0.707107 mm now, 2.831960 mm after
    """
  with_tool(() => {
    expect steer(line, "M[1] seen=1mm weight=10\nM[2] seen=0mm\n") == prints(expected)
  })
}

test "the last --penalty counts, and it's at least 0.001" with scenarios {
  with_tool(() => {
    expect steer(two_kickers(), "M[2] seen=9mm", "--penalty 5 --penalty 0.001")
      == steer(two_kickers(), "M[2] seen=9mm")
    expect steer(
      two_kickers(),
      "M[2]",
      "--penalty {each("0.00099", "0", "-1", "1mm", "inf", "nan")}",
    ) == refuses(2, "--penalty must be a plain number of at least 0.001")
  })
}

test "steer exits with 2 for a mistake in its goals or its settings" with scenarios {
  with_tool(() => {
    expect steer(two_kickers(), "M[1] seen=1mm\nM seen=2mm\n")
      == refuses(2, "goals.txt:2:1: M isn't a monitor's name as predict prints it")
    expect steer(half_apart, "M[1] seen=3mm\nM[2] seen=-1mm weight=1000000.5\n")
      == refuses(2, "goals.txt:2:16: weight must be at most 1,000,000")
    expect run_command("steer line.beam -") == refuses(2, "<stdin>:1:1: the file has no goals")
    write_file("binary", [u8(0xff)])
    expect run_command("steer line.beam binary") == refuses(2, "binary: the file isn't UTF-8")
    expect steer(two_kickers(), "M[1]", "--set H1=2mrad")
      == refuses(2, "H1 is set beyond its limit of 0.001rad")
    expect steer(two_kickers(), "M[1]", "--hold H1 --hold H2")
      == refuses(2, "there are no free kickers to steer with")
  })
}

test "a mistake in goals from standard input has its line, however lines end" with scenarios {
  line = """
    adjustable kicker H length=0m kick=0mrad
    drift D length=1m
    monitor M
    beamline L (H 2*(D M))
    """
  with_tool(() => {
    write_file("line.beam", line)
    expect run_command(
      "steer line.beam -",
      input: "M[2] seen=1mm\r# again\r\n  M[2] want=1mm\nM[3]\n",
    ) == refuses(2, "<stdin>:3:3: M[2] already has a goal")
  })
}

test "an overflow refuses the whole of steer's answer" with scenarios {
  goal = each("seen=1e306m", "want=1e306m", "seen=1e200m", "seen=1e300m weight=1e6")
  with_tool(() => {
    expect steer(two_kickers(), "M[1] {goal}") == refuses(1, "the steering is too large to compute")
  })
}

test "steer proposes nothing that predict would refuse, even past the last goal" with scenarios {
  line = """
    adjustable kicker K length=2m kick=0mrad monitor M
    matrix X length=0m r11=1e308 r12=0 r21=0 r22=1
    beamline L (K M X M)
    """
  with_tool(() => {
    expect steer(line, "M[1] want=5mm")
      == refuses(1, "the reading of M at 2.000000 m is too large to compute")
  })
}
