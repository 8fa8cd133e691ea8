// Shares out limited resources among takers who can each use only some of them.
//
// Takers are served one at a time. A later one may move an earlier one to another resource, but
// never leaves it with less. So the order of the calls is an order of priority, and once everyone
// has been served, as much has been given out as any sharing could give (Kuhn's algorithm).

part proofs/counting, proofs/search

import ./turns { Turn, Turns }

pub type Matching {
  // For each taker, the resources that it can use, with the ones that it prefers first.
  pub readonly choices: List<List<Size>>,
  // For each resource, how many takers it had room for at first, and how many more it has room for.
  pub readonly capacity: ProofOnly<List<Size>>,
  room: List<Size>,
  // For each resource, the takers that have it.
  pub readonly holders: List<List<Size>>,
  // For each taker, how many of its first choices are known to be full. A full one stays full.
  full_choices: List<Size>,
  // Where the last search left off in each taker's choices and in each resource's holders. Starting
  // from the front would go past the same dead ends every time.
  next_choice: List<Cursor>,
  next_slot: List<Cursor>,
  // What the current search has reached. A search that fails leaves its marks, since no later one
  // could find room there either.
  is_taker_reached: List<Bool>,
  is_resource_reached: List<Bool>,
}
  claim @choices.size == @full_choices.size == @next_choice.size == @is_taker_reached.size
  claim @holders.size
    == @capacity.size
    == @room.size
    == @next_slot.size
    == @is_resource_reached.size
  claim are_all_below(@choices, @holders.size)
  // A resource only goes to takers that can use it, and to no more than it has room for.
  claim every resource, takers in @holders {
    every taker in takers { taker < @choices.size and @choices[taker].has(resource) }
  }
  claim every resource, takers in @holders { takers.size + @room[resource] == @capacity[resource] }
  claim every taker, full in @full_choices {
    full <= @choices[taker].size and every at in 0..full { @room[@choices[taker][at]] == 0 }
  }
  claim every taker, next in @next_choice { next.at == 0 or next.at < @choices[taker].size }
  claim every resource, next in @next_slot { next.at == 0 or next.at < @holders[resource].size }
  claim every method { @choices == old @choices and @capacity == old @capacity }

pub spec fn are_all_below(lists: [List<Size>], limit: Int) -> Bool {
  every list in lists {
    every item in list { item < limit }
  }
}

// How many resources a taker has.
pub spec fn share(holders: [List<Size>], taker: Int) -> Int {
  holders.sum(takers => takers.count(each => each == taker))
}

// How many of a list's items are `some(wanted)`.
pub spec fn uses(picks: [Size?], wanted: Int) -> Int {
  picks.count(each => each is some(at) and at == wanted)
}

pub spec fn number_picked(picks: [Size?]) -> Int { picks.count(pick => pick is not none) }

// Between searches, the marked takers are stuck. All their choices are marked, and the marked
// resources are full of marked takers, so no way of moving those makes room for one more.
pub spec fn Matching.is_at_rest(self) -> Bool {
  (every taker, choices in @choices {
    if @is_taker_reached[taker] {
      every resource in choices { @is_resource_reached[resource] }
    }
  })
    and every resource, takers in @holders {
      if @is_resource_reached[resource] {
        @room[resource] == 0 and every taker in takers { @is_taker_reached[taker] }
      }
    }
}

pub spec fn Matching.is_stuck(self, taker: Int) -> Bool { @is_taker_reached.get(taker) == true }

// The resources that stuck takers compete for.
pub spec fn Matching.contested(self) -> [Bool] { @is_resource_reached }

pub spec fn is_marked(marks: [Bool], pick: Size?) -> Bool {
  pick is some(at) and marks.get(at) == true
}

pub spec fn Matching.keeps_stuck(self, before: Matching) -> Bool {
  every taker in 0..before.choices.size {
    if before.is_stuck(taker) { @is_stuck(taker) }
  }
}

// The takers and the resources that one search has reached, and the marks that it started with.
type Search {
  steps: List<Step> = [],
  visits: List<Visit> = [],
  was_taker_reached: ProofOnly<List<Bool>>,
  was_resource_reached: ProofOnly<List<Bool>>,
}

// A taker that a search has reached, and the place that it would give up to an earlier step's
// taker.
type Step { taker: Size, gives_up: Place?, choices_left: Size }

// A resource that a search has reached, and the step whose taker could use it.
type Visit { resource: Size, by_step: Size, slots_left: Size }

// A position in a list that wraps around. Each time that it passes the end is one lap.
type Cursor { at: Size = 0, laps: u64 = 0 }

type Place { resource: Size, slot: Size, to_step: Size }

// A taker that's served more than once should have only choices with room for one, or it may be
// given the same resource twice.
internal fn Matching.new(take choices: List<List<Size>>, take room: List<Size>) -> Matching {
  proved require are_all_below(choices, room.size)
  claim result.choices == old choices and result.capacity == old room
  claim result.is_at_rest()
  claim every taker in 0..result.choices.size { share(result.holders, taker) == 0 }

  Matching {
    capacity: proof_only(room),
    holders: List.filled(room.size, List<Size>()),
    full_choices: List.filled(choices.size, Size(0)),
    next_choice: List.filled(choices.size, Cursor {}),
    next_slot: List.filled(room.size, Cursor {}),
    is_taker_reached: List.filled(choices.size, false),
    is_resource_reached: List.filled(room.size, false),
    choices,
    room,
  }
}

// Gives a taker one more resource, or returns false if that would cost someone else theirs.
internal fn Matching.serve(edit self, taker: Size) -> Bool {
  proved require @is_at_rest() and taker < @choices.size
  claim never panics
  claim terminates
  claim @is_at_rest() and @keeps_stuck(old self) and (result or @is_stuck(taker))
  claim every other in 0..@choices.size {
    share(@holders, other) == share(old @holders, other) + Int(result and other == taker)
  }

  if @take_free(taker) { return true }
  if @is_taker_reached[taker] { return false }
  search = @find_way(taker) else return false
  @clear_marks(search)
  @pass_places_back(search.steps)
  true
}

// Serves a taker `times` times, or until it can't be served.
internal fn Matching.serve_up_to(edit self, taker: Size, times: Size) {
  proved require @is_at_rest() and taker < @choices.size
  claim @is_at_rest() and @keeps_stuck(old self)
  claim share(@holders, taker) <= share(old @holders, taker) + times
  claim share(@holders, taker) == share(old @holders, taker) + times or @is_stuck(taker)
  claim every other in 0..@choices.size {
    other == taker or share(@holders, other) == share(old @holders, other)
  }

  for done in 0..times {
    invariant every other in 0..@choices.size {
      share(@holders, other) == share(old @holders, other) + if other == taker { done } else { 0 }
    }

    if not @serve(taker) { return }
  }
}

// Searches for a holder that has somewhere else to go, and gives it that place too. The takers and
// resources that it reaches take turns to look at one choice or holder each, so that a short way
// out is found without going through all of a large one.
fn Matching.find_way(edit self, taker: Size) -> Search? {
  proved require @is_at_rest() and taker < @choices.size and not @is_taker_reached[taker]
  proved require @has_no_room_for(taker)
  claim never panics
  claim terminates
  claim if result is some(search) {
    @is_tree(search.steps) and search.steps[0].taker == taker and every other in 0..@choices.size {
      share(@holders, other)
        == share(old @holders, other) + Int(other == search.steps[search.steps.size - 1].taker)
    }
  } else {
    @holders == old @holders
  }

  claim if result is some(search) {
    @has_marked(search) and search.started_from(old self) and @keeps_full(old self)
  } else {
    @is_at_rest() and @keeps_stuck(old self) and @is_stuck(taker)
  }

  var turns = Turns()
  var search = Search {
    was_taker_reached: proof_only(@is_taker_reached),
    was_resource_reached: proof_only(@is_resource_reached),
  }

  search.steps.push(@reach(taker, none))
  @queue(edit turns, search, :step(0))
  while turns.pop() is some(turn) {
    invariant @holders == old @holders and @choices == old @choices and @capacity == old @capacity
    invariant @is_sound(search) and search.steps[0].taker == taker
    invariant @room == old @room and every step in search.steps { @has_no_room_for(step.taker) }
    invariant @is_thorough(search) and @has_marked(search) and search.started_from(old self)
    invariant every other: Turn { turns.has(other) == search.has_more_for(other) }
    decreases (@takers_left(), search.choices_left(), search.slots_left())

    match turn {
      :step(at) => {
        is_new = @try_next_choice(edit search, at)
        @queue(edit turns, search, turn)
        if is_new { @queue(edit turns, search, :visit(search.visits.size - 1)) }
      }
      :visit(at) => {
        reached = @try_next_holder(edit search, at)
        @queue(edit turns, search, turn)
        holder = reached else continue
        if @take_free(holder) { return search }
        @queue(edit turns, search, :step(search.steps.size - 1))
      }
    }
  }

  prove every at in 0..search.steps.size { not search.has_more_for(:step(at)) }
  prove every at in 0..search.visits.size { not search.has_more_for(:visit(at)) }
  none
}

// Queues a step or a visit that has more to look at, behind those whose cursors have done fewer
// laps.
//
// Only a search that fails can mark a dead end for good, and where there's just enough room, none
// fails. Each search would then go through the same dead ends again. But cursors keep their laps
// from one search to the next, so a dead end soon has more laps than a list that no search has got
// to the end of, and waits behind it. The order changes how soon a way is found, and which one, but
// never whether.
fn Matching.queue(self, edit turns: Turns, search: Search, turn: Turn) {
  proved require @is_sound(search) and not turns.has(turn) and match turn {
    :step(at) => at < search.steps.size
    :visit(at) => at < search.visits.size
  }

  claim never panics
  claim every other: Turn {
    turns.has(other) == ((old turns).has(other) or (other == turn and search.has_more_for(turn)))
  }

  (cursor, left) = match turn {
    :step(at) => (@next_choice[search.steps[at].taker], search.steps[at].choices_left)
    :visit(at) => (@next_slot[search.visits[at].resource], search.visits[at].slots_left)
  }

  if left > 0 { turns.push(turn, cursor.laps) }
}

fn Matching.reach(edit self, taker: Size, gives_up: Place?) -> Step {
  @is_taker_reached[taker] = true
  Step { taker, gives_up, choices_left: @choices[taker].size }
}

// Gives a taker the first of its choices that has room.
fn Matching.take_free(edit self, taker: Size) -> Bool {
  proved require taker < @choices.size
  claim never panics
  claim result or (@holders == old @holders and @room == old @room)
  claim result or @has_no_room_for(taker)
  claim @keeps_full(old self)
  claim every resource, takers in old @holders { takers.is_prefix_of(@holders[resource]) }
  claim every other in 0..@choices.size {
    share(@holders, other) == share(old @holders, other) + Int(result and other == taker)
  }

  for at in @full_choices[taker]..@choices[taker].size {
    resource = @choices[taker][at]
    if @room[resource] > 0 {
      @room[resource] -= 1
      @holders[resource].push(taker)
      return true
    }

    @full_choices[taker] = at + 1
  }

  false
}

// Looks at the next choice of a step's taker. If that one is new to the search, it gets a visit,
// and this returns true.
fn Matching.try_next_choice(edit self, edit search: Search, at: Size) -> Bool {
  proved require @is_sound(search) and at < search.steps.size and search.steps[at].choices_left > 0
  proved require @is_thorough(search)
    and @has_marked(search)
    and @has_no_room_for(search.steps[at].taker)
  claim never panics
  claim @is_thorough(search) and @has_marked(search)
  claim @is_sound(search)
  claim search.steps == (old search.steps).with_item_at(at, Step {
    ..old search.steps[at],
    choices_left: old search.steps[at].choices_left - 1,
  })

  claim (old search.visits).is_prefix_of(search.visits)
    and search.visits.size == old search.visits.size + Int(result)
  claim search.choices_left() < (old search).choices_left()

  search.steps[at].choices_left -= 1
  taker = search.steps[at].taker
  resource = @choices[taker][@next_choice[taker].advance(@choices[taker].size)]
  if replace(edit @is_resource_reached[resource], true) { return false }
  search.visits.push(Visit { resource, by_step: at, slots_left: @holders[resource].size })
  true
}

// Looks at the next holder of a visit's resource. If that one is new to the search, it gets a step,
// and is returned.
fn Matching.try_next_holder(edit self, edit search: Search, at: Size) -> Size? {
  proved require @is_sound(search) and at < search.visits.size and search.visits[at].slots_left > 0
  proved require @is_thorough(search) and @has_marked(search)
  claim never panics
  claim @is_thorough(search) and @has_marked(search)
  claim @is_sound(search) and (old search.steps).is_prefix_of(search.steps)
  claim search.visits == (old search.visits).with_item_at(at, Visit {
    ..old search.visits[at],
    slots_left: old search.visits[at].slots_left - 1,
  })

  claim if result is some(holder) {
    search.steps.size == old search.steps.size + 1
      and search.steps[search.steps.size - 1].taker == holder
      and @takers_left() < (old self).takers_left()
  } else {
    search.steps == old search.steps
      and @is_taker_reached == old @is_taker_reached
      and search.slots_left() < (old search).slots_left()
  }

  search.visits[at].slots_left -= 1
  resource = search.visits[at].resource
  slot = @next_slot[resource].advance(@holders[resource].size)
  holder = @holders[resource][slot]
  if @is_taker_reached[holder] { return none }
  search.steps.push(@reach(holder, Place { resource, slot, to_step: search.visits[at].by_step }))
  holder
}

// Returns the position in a circle of `size`, and moves it on by one.
fn Cursor.advance(edit self, size: Size) -> Size {
  next = if @at + 1 < size { @at + 1 } else { 0 }

  // Laps only order the turns, so wrapping around would cost nothing but time.
  if next == 0 { @laps +%= 1 }
  replace(edit @at, next)
}

fn Matching.clear_marks(edit self, search: Search) {
  proved require @has_marked(search)
  claim never panics
  claim search.started_from(self)

  for done, step in search.steps {
    invariant every taker, was_reached in search.was_taker_reached {
      if was_reached {
        @is_taker_reached[taker]
      } else if @is_taker_reached[taker] {
        any at in done..search.steps.size { search.steps[at].taker == taker }
      }
    }

    @is_taker_reached[step.taker] = false
  }

  for done, visit in search.visits {
    invariant every other, was_reached in search.was_resource_reached {
      if was_reached {
        @is_resource_reached[other]
      } else if @is_resource_reached[other] {
        any at in done..search.visits.size { search.visits[at].resource == other }
      }
    }

    @is_resource_reached[visit.resource] = false
  }
}

// Has each taker on the way from the last step to the first give up its place to the one before.
fn Matching.pass_places_back(edit self, steps: [Step]) {
  proved require @is_tree(steps)
  proved require @is_at_rest() and every step in steps { not @is_stuck(step.taker) }
  claim @is_at_rest()
  claim never panics
  claim terminates
  claim every other in 0..@choices.size {
    share(@holders, other) + Int(other == steps[steps.size - 1].taker)
      == share(old @holders, other) + Int(other == steps[0].taker)
  }

  var giver = steps.size - 1
  while steps[giver].gives_up is some(place) {
    invariant 0 <= giver < steps.size and every at in 0..=giver { @can_give_up(steps, at) }
    invariant every other in 0..@choices.size {
      share(@holders, other) + Int(other == steps[steps.size - 1].taker)
        == share(old @holders, other) + Int(other == steps[giver].taker)
    }

    decreases giver

    @hand_over(place, steps[place.to_step].taker)
    giver = place.to_step
  }
}

fn Matching.hand_over(edit self, place: Place, taker: Size) {
  proved require place.resource < @holders.size and place.slot < @holders[place.resource].size
  proved require taker < @choices.size and @choices[taker].has(place.resource)
  claim @holders == (old @holders).with_item_at(
    place.resource,
    (old @holders)[place.resource].with_item_at(place.slot, taker),
  )
  claim every other in 0..@choices.size {
    share(@holders, other) + Int(other == (old @holders)[place.resource][place.slot])
      == share(old @holders, other) + Int(other == taker)
  }

  @holders[place.resource][place.slot] = taker
}
