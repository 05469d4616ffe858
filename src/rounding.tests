import decimal

test "nanoradians are printed and read as mrad to six places" (nanoradians: Int) {
  kick = from_nanoradians(Integer.from_int(nanoradians)) else panic("it overflowed")
  expect kick.text == decimal.text(nanoradians, 6)
  expect kick.nanoradians() == Integer.from_int(nanoradians)
}
