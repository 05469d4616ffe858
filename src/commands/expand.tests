import server/scenarios { run_command }
import /src/fixtures { demo }
import /src/main { prints, refuses, with_tool }

test "expand lists the elements in beam order" with scenarios {
  expected = """
    demo: 10 elements, 6.000000 m
    from (m)    to (m)
    0.000000  0.000000  adjustable  K
    0.000000  2.000000  drift       D
    2.000000  2.000000  fixed       L
    2.000000  2.000000  monitor     M
    2.000000  4.000000  drift       D
    4.000000  4.000000  fixed       L
    4.000000  4.000000  monitor     M
    4.000000  4.000000  monitor     M
    4.000000  4.000000  fixed       L
    4.000000  6.000000  drift       D
    """
  with_tool(() => {
    expect run_command("expand demo") == prints(expected)
    expect run_command("expand -", input: demo) == prints(expected)
  })
}

test "a monitor is placed in a drift, or refused with the reason" with scenarios {
  line = "drift D length=1m quad Q length=1m k=1 beamline x (D Q) monitor S"
  expected = """
    x: 4 elements, 2.000000 m
    from (m)    to (m)
    0.000000  0.250001  drift       D
    0.250001  0.250001  monitor     S
    0.250001  1.000000  drift       D
    1.000000  2.000000  fixed       Q
    """
  with_tool(() => {
    expect run_command("expand -", input: "{line} at=250001um") == prints(expected)
    expect run_command("expand -", input: "{line} at=1.5m") == refuses(
      1,
      "monitor S at 1.500000 m is inside Q, which runs from 1.000000 to 2.000000 m "
        + "and can't be split",
    )
    expect run_command("expand -", input: "{line} at=3m")
      == refuses(1, "monitor S at 3.000000 m is past the line's end at 2.000000 m")
  })
}

test "monitors are placed in and between a section and its mirror image" with scenarios {
  line = """
    drift D length=1m
    quad Q length=50cm k=0.4
    adjustable kicker H length=0m kick=0mrad
    monitor M
    monitor Z at=1.5m
    monitor A at=1500mm
    monitor S at=2250001um
    line cell (H D Q M)
    beamline L length=3m (-cell cell)
    """
  expected = """
    L: 12 elements, 3.000000 m
    from (m)    to (m)
    0.000000  0.000000  monitor     M
    0.000000  0.500000  fixed       Q
    0.500000  1.500000  drift       D
    1.500000  1.500000  adjustable  H
    1.500000  1.500000  adjustable  H
    1.500000  1.500000  monitor     Z
    1.500000  1.500000  monitor     A
    1.500000  2.250001  drift       D
    2.250001  2.250001  monitor     S
    2.250001  2.500000  drift       D
    2.500000  3.000000  fixed       Q
    3.000000  3.000000  monitor     M
    """
  with_tool(() => {
    expect run_command("expand -", input: line) == prints(expected)
  })
}
