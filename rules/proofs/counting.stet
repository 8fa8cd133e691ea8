// Why no other way of sharing does better for the takers that are stuck. Any way has to fit them
// into the marked resources, and they fill those already (Hall's theorem).

part of matching

// `other` gives each taker one of its choices or none, and no resource more than it has room for.
pub spec fn Matching.could_be(self, other: [Size?]) -> Bool {
  other.size == @choices.size
    and (every taker, pick in other {
      if pick is some(resource) { @choices[taker].has(resource) }
    })
    and every resource, capacity in @capacity { uses(other, resource) <= capacity }
}

// If another way serves all who have been served, it can't serve a stuck taker too.
pub proof fn no_way_serves_another(matching: Matching, other: [Size?], stuck: Size) {
  require matching.is_at_rest() and matching.could_be(other)
  require every taker, pick in other { share(matching.holders, taker) <= Int(pick is not none) }
  require matching.is_stuck(stuck) and share(matching.holders, stuck) == 0
  claim other[stuck] is none

  shares = range_list(0, other.size).map(taker => share(matching.holders, taker))
  wanted = other.map(pick => Int(pick is not none))
  stuck_takers_get_no_more(matching, other, wanted, shares)
  if other[stuck] is not none {
    marked_sum_less(matching.is_taker_reached, shares, wanted, stuck)
  }
}

// `served` has a resource for the takers that have one. If another way adds only stuck takers to
// those, it serves no more in all.
pub proof fn no_way_serves_more(matching: Matching, other: [Size?], served: [Size?]) {
  require matching.is_at_rest() and matching.could_be(other) and served.size == other.size
  require every taker, pick in served {
    share(matching.holders, taker) == Int(pick is not none)
      and (pick is not none or other[taker] is none or matching.is_stuck(taker))
  }

  claim number_picked(other) <= number_picked(served)

  shares = served.map(pick => Int(pick is not none))
  wanted = other.map(pick => Int(pick is not none))
  stuck_takers_get_no_more(matching, other, wanted, shares)
  unmarked_picks(matching.is_taker_reached, other, wanted, served, shares)
}

// `other` gives each resource to a taker or none. If it gives no more to the takers that aren't
// stuck, it gives out no more in all.
pub proof fn no_way_gives_out_more(matching: Matching, other: [Size?]) {
  require matching.is_at_rest() and other.size == matching.holders.size
  require every capacity in matching.capacity { capacity == 1 }
  require every resource, pick in other {
    if pick is some(taker) {
      taker < matching.choices.size and matching.choices[taker].has(resource)
    }
  }

  require every taker in 0..matching.choices.size {
    matching.is_stuck(taker) or uses(other, taker) <= share(matching.holders, taker)
  }

  claim number_picked(other) <= matching.holders.sum(takers => takers.size)

  stuck = matching.is_taker_reached
  free = stuck.map(is_stuck => not is_stuck)
  shares = range_list(0, stuck.size).map(taker => share(matching.holders, taker))
  used = range_list(0, stuck.size).map(taker => uses(other, taker))
  stuck_takers_fill(matching, shares)
  marked_picks_fit(other, stuck, matching.is_resource_reached, matching.capacity)
  picks_by_value(other, free, used)
  marked_sum_at_most(free, used, shares)
  holders_by_taker(matching.holders, stuck, shares)
  holders_by_taker(matching.holders, free, shares)
  picks_split(other, stuck, free)
  holders_split(matching.holders, stuck, free)
}

// Any way to serve just the same takers fills the contested resources, and only with stuck takers.
pub proof fn no_way_frees_room(matching: Matching, other: [Size?]) {
  require matching.is_at_rest() and matching.could_be(other)
  require every taker, pick in other { share(matching.holders, taker) == Int(pick is not none) }
  claim every resource, capacity in matching.capacity {
    if matching.contested()[resource] { uses(other, resource) == capacity }
  }

  claim every taker, pick in other {
    if is_marked(matching.contested(), pick) { matching.is_stuck(taker) }
  }

  stuck = matching.is_taker_reached
  resources = matching.is_resource_reached
  shares = other.map(pick => Int(pick is not none))
  used = range_list(0, resources.size).map(resource => uses(other, resource))
  stuck_takers_fill(matching, shares)
  picks_are_marked(stuck, shares, other, resources)
  picks_by_value(other, resources, used)
  marked_sum_at_most(resources, used, matching.capacity)
  prove every resource, capacity in matching.capacity {
    not (resources[resource] and used[resource] < capacity)
  } by {
    if resources[resource] and used[resource] < capacity {
      marked_sum_less(resources, used, matching.capacity, resource)
    }
  }
}

// Two ways use each marked value equally often. If the second does so only where the first does,
// it does so everywhere that the first does.
pub proof fn same_picks_are_marked(first: [Size?], second: [Size?], marks: [Bool]) {
  require first.size == second.size
  require every value, is_set in marks { not is_set or uses(first, value) == uses(second, value) }
  require every at, pick in second { not is_marked(marks, pick) or is_marked(marks, first[at]) }
  claim every at, pick in first { not is_marked(marks, pick) or is_marked(marks, second[at]) }

  first_used = range_list(0, marks.size).map(value => uses(first, value))
  second_used = range_list(0, marks.size).map(value => uses(second, value))
  picks_by_value(first, marks, first_used)
  picks_by_value(second, marks, second_used)

  // One set of places is within the other, and is no smaller.
  fewer_are_marked(second, first, marks)
}

proof fn stuck_takers_get_no_more(
  matching: Matching,
  other: [Size?],
  wanted: [Int],
  shares: [Int],
) {
  require matching.is_at_rest()
    and matching.could_be(other)
    and other.size == wanted.size == shares.size
  require every taker, pick in other {
    wanted[taker] == Int(pick is not none) and shares[taker] == share(matching.holders, taker)
  }

  claim marked_sum(matching.is_taker_reached, wanted)
    <= marked_sum(matching.is_taker_reached, shares)

  resources = matching.is_resource_reached
  used = range_list(0, resources.size).map(resource => uses(other, resource))
  picks_are_marked(matching.is_taker_reached, wanted, other, resources)
  picks_by_value(other, resources, used)
  stuck_takers_fill(matching, shares)
}

proof fn stuck_takers_fill(matching: Matching, shares: [Int]) {
  require matching.is_at_rest() and shares.size == matching.choices.size
  require every taker, amount in shares { amount == share(matching.holders, taker) }
  claim marked_sum(matching.is_resource_reached, matching.capacity)
    <= marked_sum(matching.is_taker_reached, shares)

  holders_by_taker(matching.holders, matching.is_taker_reached, shares)
  marked_holders_fill(
    matching.holders, matching.is_taker_reached, matching.is_resource_reached, matching.capacity,
  )
}

// The rest is arithmetic on lists.

spec fn marked_sum(marks: [Bool], amounts: [Int]) -> Int {
  if marks.size == 0 or amounts.size == 0 { return 0 }
  marked_sum(marks[..marks.size - 1], amounts[..amounts.size - 1])
    + if marks[marks.size - 1] { amounts[amounts.size - 1] } else { 0 }
}

spec fn marked_picks(picks: [Size?], marks: [Bool]) -> Int {
  picks.count(pick => pick is some(at) and marks.get(at) == true)
}

spec fn marked_items(items: [Size], marks: [Bool]) -> Int {
  items.count(at => marks.get(at) == true)
}

spec fn marked_holders(holders: [List<Size>], marks: [Bool]) -> Int {
  holders.sum(takers => marked_items(takers, marks))
}

proof fn marked_sum_at_most(marks: [Bool], few: [Int], many: [Int]) {
  require marks.size == few.size == many.size
  require every at, is_marked in marks { not is_marked or few[at] <= many[at] }
  claim marked_sum(marks, few) <= marked_sum(marks, many)
}

proof fn marked_sum_less(marks: [Bool], few: [Int], many: [Int], less: Int) {
  require marks.size == few.size == many.size and every at, amount in few { amount <= many[at] }
  require 0 <= less < marks.size and marks[less] and few[less] < many[less]
  claim marked_sum(marks, few) < marked_sum(marks, many)

  last = marks.size - 1
  if less < last {
    marked_sum_less(marks[..last], few[..last], many[..last], less)
  }
}

proof fn picks_are_marked(marks: [Bool], wanted: [Int], picks: [Size?], pick_marks: [Bool]) {
  require marks.size == wanted.size == picks.size
  require every at, pick in picks {
    wanted[at] == Int(pick is not none)
      and if marks[at] and pick is some(value) { pick_marks.get(value) == true }
  }

  claim marked_sum(marks, wanted) <= marked_picks(picks, pick_marks)
  claim if marked_sum(marks, wanted) == marked_picks(picks, pick_marks) {
    every at, pick in picks { marks[at] or not is_marked(pick_marks, pick) }
  }
}

proof fn fewer_are_marked(few: [Size?], many: [Size?], marks: [Bool]) {
  require few.size == many.size
  require every at, pick in few { not is_marked(marks, pick) or is_marked(marks, many[at]) }
  claim marked_picks(few, marks) <= marked_picks(many, marks)
  claim if marked_picks(few, marks) == marked_picks(many, marks) {
    every at, pick in many { not is_marked(marks, pick) or is_marked(marks, few[at]) }
  }
}

proof fn unmarked_picks(
  marks: [Bool],
  few: [Size?],
  few_ones: [Int],
  many: [Size?],
  many_ones: [Int],
) {
  require marks.size == few.size == few_ones.size == many.size == many_ones.size
  require every at, is_marked in marks {
    few_ones[at] == Int(few[at] is not none)
      and many_ones[at] == Int(many[at] is not none)
      and (is_marked or few_ones[at] <= many_ones[at])
  }

  claim number_picked(few) - marked_sum(marks, few_ones)
    <= number_picked(many) - marked_sum(marks, many_ones)
}

proof fn marked_picks_fit(picks: [Size?], pick_marks: [Bool], marks: [Bool], ones: [Int]) {
  require marks.size == ones.size == picks.size
  require every at, pick in picks {
    ones[at] == 1 and if pick is some(value) and pick_marks.get(value) == true { marks[at] }
  }

  claim marked_picks(picks, pick_marks) <= marked_sum(marks, ones)
}

proof fn marked_holders_fill(
  holders: [List<Size>],
  taker_marks: [Bool],
  marks: [Bool],
  sizes: [Int],
) {
  require marks.size == sizes.size == holders.size
  require every at, takers in holders {
    if marks[at] {
      takers.size == sizes[at] and every taker in takers { taker_marks.get(taker) == true }
    }
  }

  claim marked_sum(marks, sizes) <= marked_holders(holders, taker_marks)
}

proof fn picks_by_value(picks: [Size?], marks: [Bool], used: [Int]) {
  require marks.size == used.size and every at, count in used { count == uses(picks, at) }
  claim marked_picks(picks, marks) == marked_sum(marks, used)

  if marks.size > 0 {
    last = marks.size - 1
    picks_by_value(picks, marks[..last], used[..last])
  }
}

proof fn holders_by_taker(holders: [List<Size>], marks: [Bool], shares: [Int]) {
  require marks.size == shares.size and every at, count in shares { count == share(holders, at) }
  claim marked_holders(holders, marks) == marked_sum(marks, shares)

  if marks.size > 0 {
    last = marks.size - 1
    holders_by_taker(holders, marks[..last], shares[..last])
    holders_of_last(holders, marks)
  }
}

proof fn holders_of_last(holders: [List<Size>], marks: [Bool]) {
  require marks.size > 0
  claim marked_holders(holders, marks)
    == marked_holders(holders, marks[..marks.size - 1])
      + if marks[marks.size - 1] { share(holders, marks.size - 1) } else { 0 }
}

proof fn picks_split(picks: [Size?], marks: [Bool], others: [Bool]) {
  require every pick in picks {
    if pick is some(at) { marks.get(at) == true or others.get(at) == true }
  }

  claim number_picked(picks) <= marked_picks(picks, marks) + marked_picks(picks, others)
}

proof fn holders_split(holders: [List<Size>], marks: [Bool], others: [Bool]) {
  require marks.size == others.size
    and every at, is_marked in marks { not (is_marked and others[at]) }
  claim marked_holders(holders, marks) + marked_holders(holders, others)
    <= holders.sum(takers => takers.size)
}
