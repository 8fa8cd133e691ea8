test "a value keeps the number that it got when it was first seen" {
  var numbering = Numbering(), first: List<Size> = [70, 5, 70], second: List<Size> = [9, 5]
  numbering.renumber(edit first)
  numbering.renumber(edit second)
  expect first == [0, 1, 0] and second == [2, 1] and numbering.values == [70, 5, 9]
}
