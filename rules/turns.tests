test "turns come out by their laps, and then in the order that they went in" {
  var turns = Turns(), order = List<Turn>()
  for at, laps in [u64(2), 0, 1, 0, 2, 0] { turns.push(:step(at), laps) }
  while turns.pop() is some(turn) { order.push(turn) }
  expect order == [:step(1), :step(3), :step(5), :step(2), :step(0), :step(4)]
}
