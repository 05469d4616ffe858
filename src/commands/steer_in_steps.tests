// Tests `steer` on kickers whose supplies move in steps.
import server/scenarios { run_command }
import /src/fixtures { measured_goals, transfer_beam, two_kickers }
import /src/main { prints, with_tool }
import ./steer { steer }

test "a kicker is put on a whole step, and no other makes up the difference" with scenarios {
  line = two_kickers("kick=0mrad step=0.05mrad", meters: 3)
  expected = """
    kicker  now (mrad)  new (mrad)
    H1        0.000000   -0.650000
    H2        0.000000    0.666666

    monitor  now (mm)  want (mm)  after (mm)
    M[1]     2.000000   0.000000    0.050000
    M[2]     2.000000   0.000000    0.099998

    rms miss: 2.000000 mm now, 0.079056 mm after
    """
  with_tool(() => {
    expect steer(line, "M[1]\nM[2]\n", "--position 2mm") == prints(expected)
  })
}

test "a step needn't have six places" with scenarios {
  line = transfer_beam
    .replace("kicker H1", "kicker H1 step=0.01mrad")
    .replace("kicker H2", "kicker H2 step=0.9765625urad")
  expected = """
    kicker  now (mrad)  new (mrad)
    H1        0.000000   -0.770000
    H2        0.000000    0.472656

    monitor   now (mm)  want (mm)  after (mm)
    BPM[1]    3.300000   0.000000    0.003118
    BPM[2]   -1.700000   0.000000    0.012139
    BPM[3]   -0.200000   0.000000   -0.010967

    rms miss: 2.146315 mm now, 0.009615 mm after
    """
  with_tool(() => { expect steer(line, measured_goals) == prints(expected) })
}

test "steps count from 0, and move every free kicker but no held one" with scenarios {
  line = """
    drift D length=1m
    adjustable kicker H length=0m kick=0.13mrad step=0.1mrad
    adjustable kicker A length=0m kick=0mrad step=0.01deg
    adjustable kicker Z length=0m kick=0.27mrad step=0.1mrad
    monitor M
    beamline L (H D 2*(A D) M Z D)
    """
  expected = """
    kicker  now (mrad)  new (mrad)
    A         0.100000   -0.523599
    Z         0.270000    0.300000

    monitor  now (mm)  want (mm)  after (mm)
    M        2.000000   0.000000    0.129203

    rms miss: 2.000000 mm now, 0.129203 mm after
    """
  with_tool(() => {
    expect steer(line, "M seen=2mm\n", "--hold H --set A=0.1mrad") == prints(expected)
  })
}

test "a tie between two steps goes away from zero, in any unit" with scenarios {
  line = """
    drift D length=10m
    adjustable kicker A length=0m kick=0mrad step=0.1mrad
    adjustable kicker B step=100urad length=0m kick=0mrad
    adjustable kicker C length=0m kick=0mrad step=0.0001rad
    monitor M
    beamline L (A D M B D M C D M)
    """
  expected = """
    kicker  now (mrad)  new (mrad)
    A         0.000000    0.200000
    B         0.000000   -0.500000
    C         0.000000    0.000000

    monitor  now (mm)  want (mm)  after (mm)
    M[1]     0.000000   1.500000    2.000000
    M[2]     0.000000  -1.500000   -1.000000
    M[3]     0.000000  -4.900000   -4.000000

    rms miss: 3.082748 mm now, 0.660808 mm after
    """
  with_tool(() => {
    expect steer(line, "M[1] want=1.5mm\nM[2] want=-1.5mm\nM[3] want=-4.9mm\n") == prints(expected)
  })
}

test "a half in the seventh place goes away from zero, both now and new" with scenarios {
  line = """
    adjustable kicker A length=0m kick=0.1234565mrad limit=0.1234565mrad
    adjustable kicker B length=0m kick=0.0049995mrad step=0.01mrad
    adjustable kicker C length=0m kick=4.9995urad step=0.01mrad
    adjustable kicker E length=0m kick=0mrad
    monitor M
    beamline L (M A B C E)
    """
  expected = """
    kicker  now (mrad)  new (mrad)
    A         0.123457    0.123457
    B         0.005000    0.010000
    C         0.005000    0.010000
    E        -0.123457   -0.123457

    monitor  now (mm)  want (mm)  after (mm)
    M        0.000000   0.000000    0.000000

    rms miss: 0.000000 mm now, 0.000000 mm after
    at limit: A
    """
  with_tool(() => {
    expect steer(line, "M\n", "--set E=-0.0001234565rad") == prints(expected)
  })
}

test "steer stops at the last step within a limit, which predict accepts" with scenarios {
  line = two_kickers("kick=0mrad limit=1mrad step=0.6mrad", meters: 3)
  expected = """
    kicker  now (mrad)  new (mrad)
    H1        0.000000   -0.600000
    H2        0.000000    0.000000

    monitor  now (mm)  want (mm)  after (mm)
    M[1]     5.000000   0.000000    3.200000

    rms miss: 5.000000 mm now, 3.200000 mm after
    at limit: H1
    """
  with_tool(() => {
    expect steer(line, "M[1]\n", "--position 5mm") == prints(expected)
    expect run_command("predict line.beam --set H1=-0.600000mrad").exit_code == 0
  })
}

test "a kicker that has run out of steps is named, and one with a step left isn't" with scenarios {
  line = """
    drift D length=1m
    adjustable kicker H1 length=0m kick=0mrad limit=1mrad step=0.3mrad
    adjustable kicker H2 length=0m kick=0mrad limit=900urad step=0.3mrad
    monitor M
    beamline L (H1 D M H2 D M)
    """
  expected = """
    kicker  now (mrad)  new (mrad)
    H1        0.000000   -0.900000
    H2        0.000000    0.600000

    monitor  now (mm)  want (mm)  after (mm)
    M[1]     5.000000   0.000000    4.100000
    M[2]     1.400000   0.000000    0.200000

    rms miss: 3.671512 mm now, 2.902585 mm after
    at limit: H1
    """
  with_tool(() => {
    expect steer(line, "M[1] seen=5mm\nM[2] seen=1.4mm\n") == prints(expected)
  })
}

test "a limit that rounds to 0 is reached, and so is the last step in degrees" with scenarios {
  line = """
    drift D length=1m
    adjustable kicker A length=0m kick=0rad limit=0.0004urad
    adjustable kicker B length=0m kick=0deg limit=900urad step=0.02deg
    adjustable kicker C length=0m kick=0.3mrad
    monitor M
    beamline L (A D B D C D M)
    """
  expected = """
    kicker  now (mrad)  new (mrad)
    A         0.000000    0.000000
    B         0.000000   -0.698132

    monitor  now (mm)  want (mm)  after (mm)
    M        4.000000   0.000000    2.603736

    rms miss: 4.000000 mm now, 2.603736 mm after
    at limit: A B
    """
  with_tool(() => {
    expect steer(line, "M seen=4mm\n", "--hold C --hold C") == prints(expected)
  })
}

test "a kicker whose step is larger than its limit is named, before any warning" with scenarios {
  line = """
    drift D length=1m
    adjustable kicker H length=0m kick=0.8mrad limit=1mrad step=0.01rad
    monitor M
    beamline L (H D M)
    """
  expected = """
    kicker  now (mrad)  new (mrad)
    H         0.800000    0.000000

    monitor  now (mm)  want (mm)  after (mm)
    M        0.000000   0.000000   -0.800000

    rms miss: 0.000000 mm now, 0.800000 mm after
    at limit: H
    warning: the new settings make the miss worse
    """
  with_tool(() => { expect steer(line, "M seen=0mm\n") == prints(expected) })
}

test "steer warns when whole steps make the miss worse" with scenarios {
  line = transfer_beam.replace("limit=2mrad", "limit=2mrad step=0.01mrad")
  expected = """
    kicker  now (mrad)  new (mrad)
    H1        0.000000    0.010000
    H2        0.000000    0.000000

    monitor   now (mm)  want (mm)  after (mm)
    BPM[1]   -0.020000   0.000000    0.012176
    BPM[2]    0.010000   0.000000    0.027638
    BPM[3]   -0.010000   0.000000    0.020822

    rms miss: 0.014142 mm now, 0.021179 mm after
    warning: the new settings make the miss worse
    """
  with_tool(() => {
    expect steer(line, "BPM[1] seen=-0.02mm\nBPM[2] seen=0.01mm\nBPM[3] seen=-0.01mm\n")
      == prints(expected)
  })
}
