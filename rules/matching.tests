test "earlier takers move along a chain to make room" {
  var matching = Matching([[0, 1], [1, 2], [2, 3], [0]], [1, 1, 1, 1])
  for taker in 0..4 { expect matching.serve(taker) }
  expect matching.holders == [[3], [0], [1], [2]]
}

test "an earlier taker is never left with less" {
  var matching = Matching([[0], [0], [0], [0, 1]], [2, 1])
  expect matching.serve(1) and matching.serve(2)
  expect not matching.serve(0)
  expect matching.serve(3)
  expect matching.holders == [[1, 2], [3]]
}

test "one taker can be served several times" {
  var matching = Matching([[0, 1, 2], [0, 1]], [1, 1, 1])
  expect matching.serve(0) and matching.serve(1) and matching.serve(1)
  expect not matching.serve(1) and not matching.serve(0)
  expect matching.holders == [[1], [1], [0]]
}

// Whether all of these takers can have a resource, found by trying every way.
fn can_serve_all(takers: [Size], choices: [List<Size>], room: [Size]) -> Bool {
  first = takers.first() else return true
  for resource in choices[first] {
    if room[resource] == 0 { continue }
    var left = copy room
    left[resource] -= 1
    if can_serve_all(takers[1..], choices, left) { return true }
  }

  false
}

type Room = Int where 0 <= it <= 2

test "a taker is served exactly when there's a way" (wants: [[Bool; 5]; 7], rooms: [Room; 5]) {
  var choices = List.filled(wants.size, List<Size>())
  for taker, row in wants {
    for resource, is_wanted in row {
      if is_wanted { choices[taker].push(resource) }
    }
  }

  room = rooms.map(size => Size(size))
  var matching = Matching(choices, room), served = List<Size>()
  for taker in 0..choices.size {
    served.push(taker)
    is_possible = can_serve_all(served, choices, room)
    expect matching.serve(taker) == is_possible
    if not is_possible { _ = served.pop() }
  }

  expect matching.holders.flat_map(takers => takers).sorted() == served
  for resource, takers in matching.holders {
    expect takers.size <= room[resource] and takers.all(taker => choices[taker].has(resource))
  }
}
