test "the first twelve fibers follow TIA-598" {
  expect List.filled_by(12, at => "{Color.standard(at + 1)}").join(" ")
    == "blue orange green brown slate white red black yellow violet rose aqua"
}

test "later fibers repeat the hues with stripes" {
  expect "{Color.standard(13)}" == "blue (1 stripe)"
  expect "{Color.standard(24)}" == "aqua (1 stripe)"
  expect "{Color.standard(26)}" == "orange (2 stripes)"
}
