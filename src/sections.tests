fn space(name: Str, length: Micrometers = 1) -> Section {
  single(elements.element(name, length, :drift))
}

fn Section.spelled(self) -> Text { @expand().map(element => element.name).join("") }

test "a repeat copies the whole section" {
  expect sequence([space("a"), space("b")]).repeated(3).spelled() == "ababab"
}

test "reversing reaches into nested and repeated sections, and no further" {
  inner = sequence([space("a"), sequence([space("b"), space("c")]).repeated(2)])
  expect sequence([space("x"), inner.reversed(), space("y")]).spelled() == "xcbcbay"
}

test "a reversed section inside a reversed section runs forward" {
  pair = sequence([space("a"), space("b")])
  expect sequence([pair.reversed(), space("c")]).reversed().spelled() == "cab"
}

test "lengths add up exactly, even where a float couldn't hold them" {
  expect sequence([space("a", 1 << 60), space("b", 1)]).repeated(3).length == (3 << 60) + 3
}

test "a section that's too large is refused" {
  longest = space("a", Int.max_value())
  expect sequence([longest, space("b")]) fails :length
  expect longest.repeated(2) fails :length

  fullest = space("a", 0).repeated(1 << 48)
  expect sequence([fullest, space("b")]) fails :count
  expect fullest.repeated(each(2, Int.max_value())) fails :count
}
