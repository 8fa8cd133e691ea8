test "a tally counts each waiver's findings, and has none for the rest" {
  var tally = Tally([7, none, 7, 2])
  expect tally.of(7) == 2 and tally.of(2) == 1 and tally.of(0) == 0

  tally.set(2, 5)
  expect tally.of(7) == 2 and tally.of(2) == 5
}
