// Says how a world's waivers should be shared out, where there are too many ways to try them all.

import ./model { World, positions, uses }

// A waiver has a seat for each finding that it may excuse. The findings take seats in turn, which
// says which are excused. Then the seats take findings in turn, which says how many each waiver
// has.
pub fn compare_with_plain_search(world: World, sharing: [Size?]) {
  seats = world.by_priority().flat_map(at => List.filled(world.limit(at), at))
  findings = world.by_need()
  fits = findings.map(at => seats.map(waiver => world.may_excuse(waiver, world.seen[at])))
  expect findings.map(at => sharing[at] is not none) == pair_in_turn(fits, seats.size)

  is_taken = pair_in_turn(positions(seats.size).map(seat => fits.map(row => row[seat])), fits.size)
  for waiver in 0..world.waivers.size {
    expect uses(sharing, waiver)
      == positions(seats.size).count(seat => seats[seat] == waiver and is_taken[seat])
  }
}

// Gives each row a column of its own that fits it, if that leaves every earlier row with one.
fn pair_in_turn(fits: [List<Bool>], columns: Size) -> List<Bool> {
  var row_of: List<Size?> = List.filled(columns, none), is_paired = List<Bool>()
  for row in 0..fits.size {
    var is_tried = List.filled(columns, false)
    is_paired.push(pair(row, fits, edit row_of, edit is_tried))
  }

  is_paired
}

fn pair(
  row: Size,
  fits: [List<Bool>],
  edit row_of: List<Size?>,
  edit is_tried: List<Bool>,
) -> Bool {
  for column, is_fit in fits[row] {
    if not is_fit or is_tried[column] { continue }
    is_tried[column] = true
    if row_of[column] is some(other) and not pair(other, fits, edit row_of, edit is_tried) {
      continue
    }

    row_of[column] = row
    return true
  }

  false
}
