// What's true of a search while it runs.

part of matching

spec fn Matching.is_sound(self, search: Search) -> Bool {
  @is_tree(search.steps)
    and (every step in search.steps {
      @is_taker_reached[step.taker] and step.choices_left <= @choices[step.taker].size
    })
    and every visit in search.visits {
      visit.resource < @holders.size
        and visit.by_step < search.steps.size
        and @choices[search.steps[visit.by_step].taker].has(visit.resource)
        and visit.slots_left <= @holders[visit.resource].size
    }
}

// The steps have different takers, and each has a way back to the first.
spec fn Matching.is_tree(self, steps: [Step]) -> Bool {
  steps.size > 0
    and steps.all_distinct(step => step.taker)
    and every at in 0..steps.size { @can_give_up(steps, at) }
}

// Unless this step is the first, its taker has a place that an earlier step's taker could use.
spec fn Matching.can_give_up(self, steps: [Step], at: Int) -> Bool {
  require 0 <= at < steps.size

  if steps[at].taker >= @choices.size { return false }
  place = steps[at].gives_up else return at == 0
  place.to_step < at
    and place.resource < @holders.size
    and place.slot < @holders[place.resource].size
    and @holders[place.resource][place.slot] == steps[at].taker
    and steps[place.to_step].taker < @choices.size
    and @choices[steps[place.to_step].taker].has(place.resource)
}

// The search has passed over nothing. Each choice of a step's taker is marked or still ahead of
// that step, and each holder of a marked resource is marked or still ahead of its visit.
spec fn Matching.is_thorough(self, search: Search) -> Bool {
  (every step in search.steps {
    step.taker < @choices.size and every at, resource in @choices[step.taker] {
      @is_resource_reached[resource]
        or is_ahead(at, @next_choice[step.taker].at, step.choices_left, @choices[step.taker].size)
    }
  })
    and every resource, takers in @holders {
      if @is_resource_reached[resource] {
        @room[resource] == 0 and every slot, taker in takers {
          @is_taker_reached[taker] or any visit in search.visits {
            visit.resource == resource
              and is_ahead(slot, @next_slot[resource].at, visit.slots_left, takers.size)
          }
        }
      }
    }
}

// Whether a position in a circle of `size` is among the `left` that start at `next`.
spec fn is_ahead(position: Int, next: Int, left: Int, size: Int) -> Bool {
  (if position >= next { position - next } else { position + size - next }) < left
}

spec fn Search.has_more_for(self, turn: Turn) -> Bool {
  match turn {
    :step(at) => at < @steps.size and @steps[at].choices_left > 0
    :visit(at) => at < @visits.size and @visits[at].slots_left > 0
  }
}

// The marks are those that the search started with, and new ones for what it has listed.
spec fn Matching.has_marked(self, search: Search) -> Bool {
  search.was_taker_reached.size == @choices.size
    and search.was_resource_reached.size == @holders.size
    and (every step in search.steps { search.was_taker_reached.get(step.taker) == false })
    and (every visit in search.visits { search.was_resource_reached.get(visit.resource) == false })
    and (every taker, is_reached in @is_taker_reached {
      is_reached
        == (search.was_taker_reached[taker] or any step in search.steps { step.taker == taker })
    })
    and every resource, is_reached in @is_resource_reached {
      is_reached
        == (search.was_resource_reached[resource]
          or any visit in search.visits { visit.resource == resource })
    }
}

spec fn Search.started_from(self, matching: Matching) -> Bool {
  @was_taker_reached == matching.is_taker_reached
    and @was_resource_reached == matching.is_resource_reached
}

spec fn Matching.has_no_room_for(self, taker: Size) -> Bool {
  taker < @choices.size and every resource in @choices[taker] { @room[resource] == 0 }
}

// A resource that was full has the same holders.
spec fn Matching.keeps_full(self, before: Matching) -> Bool {
  @holders.size == before.holders.size and every resource, room in before.room {
    if room == 0 {
      @room[resource] == 0 and @holders[resource] == before.holders[resource]
    }
  }
}

// A search ends, since each turn lowers one of these.

spec fn Matching.takers_left(self) -> Int {
  claim result >= 0

  @is_taker_reached.count(is_reached => not is_reached)
}

spec fn Search.choices_left(self) -> Int {
  claim result >= 0

  @steps.sum(step => step.choices_left)
}

spec fn Search.slots_left(self) -> Int {
  claim result >= 0

  @visits.sum(visit => visit.slots_left)
}
