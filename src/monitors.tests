// Places monitors m0, m1 and so on. The line has a drift from 0 to 10, a thin lens at 10, a
// quadrupole from 10 to 14, a drift to 20, and a monitor there.
fn placed_at(distances: [Micrometers]) -> Text {
  line = [
    element("D", 10, :drift),
    element("L", 0, :fixed(:magnet(:lens, 0.0))),
    element("Q", 4, :fixed(:magnet(:quad, 0.0))),
    element("E", 6, :drift),
    element("M", 0, :monitor),
  ]
  requests = List.filled_by(distances.size, i => Request { name: "m{i}", at: distances[i] })
  place(line, requests)
    .map(item => if item.length > 0 { "{item.name}{item.length}" } else { item.name })
    .join(" ")
}

test "a drift is split around each monitor inside it, whatever order they're asked for in" {
  expect placed_at([]) == "D10 L Q4 E6 M"
  expect placed_at([19, 9, 1]) == "D1 m2 D8 m1 D1 L Q4 E5 m0 E1 M"
}

test "a monitor at a boundary splits nothing, and follows the thin elements there" {
  expect placed_at([0, 10, 14, 20]) == "m0 D10 L m1 Q4 m2 E6 M m3"
}

test "monitors at one distance keep their order" {
  expect placed_at([3, 20, 3, 20]) == "D3 m0 m2 D7 L Q4 E6 M m1 m3"
}

test "a monitor can't be inside a magnet or past the end" {
  expect placed_at([each(11, 13)]) fails :inside(_, _, 10)
  expect placed_at([21]) fails :past_end(_, 20)
}
