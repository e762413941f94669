test "a ratio's terms are from 1 to 1,000" {
  expect Term.of(each(-1, 0, 1001)) is none
  expect Term.of(each(1, 1000)) is not none
}
