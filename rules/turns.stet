// The queue of what a search for room has still to look at.
//
// Each turn looks at the next item of one list, which is a taker's choices or a resource's holders.
// Its laps are how many times all the searches so far have been through the whole of that list.

// A position in a search's steps or visits.
pub type Turn = step(Size) | visit(Size)

// Turns come out with the fewest laps first, and then in the order that they went in.
pub type Turns { waiting: Heap<Waiting>, next_number: u64 }
  claim @waiting.items().all_distinct(each => each.turn)

type Waiting { turn: Turn, laps: u64, number: u64 }

fn goes_first(one: Waiting, other: Waiting) -> Bool {
  (one.laps, one.number) < (other.laps, other.number)
}

pub spec fn Turns.has(self, turn: Turn) -> Bool {
  any each in @waiting.items() { each.turn == turn }
}

pub fn Turns.new() -> Turns { Turns { waiting: Heap(), next_number: 0 } }

internal fn Turns.push(edit self, turn: Turn, laps: u64) {
  proved require not @has(turn)
  claim every other: Turn { @has(other) == (other == turn or (old self).has(other)) }

  @waiting.push(Waiting { turn, laps, number: @next_number }, goes_first)

  // The numbers only break ties, so wrapping around would do no harm.
  @next_number +%= 1
}

pub fn Turns.pop(edit self) -> Turn? {
  claim every other: Turn {
    if @has(other) { result is some(turn) and turn != other }
  }

  claim every other: Turn { (old self).has(other) == (result == other or @has(other)) }

  @waiting.pop(goes_first)?.turn
}
