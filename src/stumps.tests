test "the start of a separator is told from other text" {
  expect could_begin(each("F", "From", "Fr\n", "From ann@exa", "FrFroFrom a", "\0\0"))
  expect not could_begin(each("", "Friday", "From: ann", "Saturn"))
}
