// Numbers some values from 0, in the order that they're first seen.

pub type Numbering { pub readonly values: List<Size>, number_of: Map<Size, Size> }
  claim every number, value in @values { @number_of.get(value) == number }
  claim every value, number in @number_of { @values.get(number) == value }

pub fn Numbering.new() -> Numbering { Numbering { values: [], number_of: Map() } }

// Replaces each value in a list with its number.
pub fn Numbering.renumber(edit self, edit list: List<Size>) {
  claim (old @values).is_prefix_of(@values) and are_numbers_of(old list, list, @values)
  claim every value in @values { (old @values).has(value) or (old list).has(value) }

  for at in 0..list.size { list[at] = @number(list[at]) }
}

fn Numbering.number(edit self, value: Size) -> Size {
  claim @values.get(result) == value
  claim @values == old @values or @values == old @values + [value]

  if @number_of.get(value) is some(number) { return number }
  @number_of[value] = @values.size
  @values.push(value)
  @values.size - 1
}

pub spec fn are_numbers_of(list: [Size], numbers: [Size], values: [Size]) -> Bool {
  numbers.size == list.size and every at, number in numbers { values.get(number) == list[at] }
}
