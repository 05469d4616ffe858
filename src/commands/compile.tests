import server/scenarios { run_command }
import /src/main { prints, refuses, with_tool }

test "compile prints the reduced program" with scenarios {
  expected = """
    demo: 10 elements in 7 steps, 6.000000 m
    from (m)    to (m)
    0.000000  0.000000  adjust  K  # kicker, nominal kick=0.001rad
    0.000000  2.000000  map     [1 2; -0.25 0.5]  # D L
    2.000000  2.000000  read    M[1]
    2.000000  4.000000  map     [1 2; -0.25 0.5]  # D L
    4.000000  4.000000  read    M[2]
    4.000000  4.000000  read    M[3]
    4.000000  6.000000  map     [0.5 2; -0.25 1]  # L D
    """
  with_tool(() => { expect run_command("compile demo") == prints(expected) })
}

test "a fixed kick is combined into its stretch" with scenarios {
  line = "kicker K length=0m kick=1mrad drift D length=1m beamline x (K 4*D) monitor M at=4m"
  expected = """
    x: 6 elements in 2 steps, 4.000000 m
    from (m)    to (m)
    0.000000  4.000000  map     [1 4; 0 1] + [0.004; 0.001]  # K ... D, 5 elements
    4.000000  4.000000  read    M
    """
  with_tool(() => {
    expect run_command("compile -", input: line) == prints(expected)
  })
}

test "a reversed section's kick is combined in its new place" with scenarios {
  line = """
    kicker K length=0m kick=1mrad
    drift D length=2m
    lens F power=0.25
    adjustable lens G power=-0.5
    monitor M
    line half (K D F M)
    beamline L (half G -half 5*D)
    """
  expected = """
    L: 14 elements in 5 steps, 14.000000 m
     from (m)     to (m)
     0.000000   2.000000  map     [1 2; -0.25 0.5] + [0.002; 0.0005]  # K D F
     2.000000   2.000000  read    M[1]
     2.000000   2.000000  adjust  G  # lens, nominal power=-0.5
     2.000000   2.000000  read    M[2]
     2.000000  14.000000  map     [-2 12; -0.25 1] + [0.01; 0.001]  # F ... D, 8 elements
    """
  with_tool(() => {
    expect run_command("compile -", input: line) == prints(expected)
  })
}

test "a matrix that overflows is refused" with scenarios {
  line = "quad Q length=1m k=-1 monitor M beamline x (Q M 1000*Q)"
  with_tool(() => {
    expect run_command("compile -", input: line)
      == refuses(1, "the matrix from 1.000000 to 1001.000000 m is too large to compute")
  })
}

test "a kick that overflows is refused" with scenarios {
  with_tool(() => {
    expect run_command("compile -", input: "kicker K length=4m kick=1e308rad beamline x (K)")
      == refuses(1, "the matrix from 0.000000 to 4.000000 m is too large to compute")
  })
}
