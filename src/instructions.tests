fn drift() -> Element { elements.element("D", 2_000_000, :drift) }

fn lens() -> Element { elements.element("L", 0, :fixed(:magnet(:lens, 0.25))) }

test "a stretch is multiplied in beam order" {
  expect reduce([drift(), lens()]).map(instruction => instruction.action)
    == [:map(Transfer { r11: 1.0, r12: 2.0, r21: -0.25, r22: 0.5 })]
  expect reduce([lens(), drift()]).map(instruction => instruction.action)
    == [:map(Transfer { r11: 0.5, r12: 2.0, r21: -0.25, r22: 1.0 })]
}

test "a monitor or an adjustable magnet ends a stretch, even if it's switched off" {
  off = Knob { family: :kicker, nominal: 0.0 }
  stop = elements.element("S", 0, each(:monitor, :adjustable(off)))
  program = reduce([stop, drift(), lens(), stop, stop, lens(), drift(), drift(), stop])
  expect program.map(instruction => instruction.elements.size) == [1, 2, 1, 1, 3, 1]
}

test "an empty line needs no instructions" { expect reduce([]).is_empty() }
