// What's true of a search while it runs.

part of matching

spec fn Matching.is_sound(self, search: Search) -> Bool {
  @is_tree(search.steps)
    and (every resource in search.resources { resource < @holders.size })
    and every step in search.steps {
      @is_taker_reached[step.taker]
        and step.choices_left <= @choices[step.taker].size
        and if step.slots_left > 0 {
          step.resource < @holders.size
            and @choices[step.taker].has(step.resource)
            and step.slots_left <= @holders[step.resource].size
        }
    }
}

// The steps have different takers, and each has a way back to the first.
spec fn Matching.is_tree(self, steps: [Step]) -> Bool {
  steps.size > 0
    and steps.all_distinct(step => step.taker)
    and every at in 0..steps.size { @can_give_up(steps, at) }
}

// Unless this step is the first, its taker has a place that an earlier step's taker could use.
spec fn Matching.can_give_up(self, steps: [Step], at: Int) -> Bool {
  require 0 <= at < steps.size

  if steps[at].taker >= @choices.size { return false }
  place = steps[at].gives_up else return at == 0
  place.to_step < at
    and place.resource < @holders.size
    and place.slot < @holders[place.resource].size
    and @holders[place.resource][place.slot] == steps[at].taker
    and steps[place.to_step].taker < @choices.size
    and @choices[steps[place.to_step].taker].has(place.resource)
}

spec fn Search.has_moved_only(self, moved: Int, before: Search) -> Bool {
  @steps.size == before.steps.size and every at, step in @steps {
    step.taker == before.steps[at].taker and (at == moved or step == before.steps[at])
  }
}

// A search ends, since each turn lowers one of these, or else drops a step from the turns.

spec fn Matching.takers_left(self) -> Int {
  claim result >= 0

  @is_taker_reached.count(is_reached => not is_reached)
}

spec fn Search.choices_left(self) -> Int {
  claim result >= 0

  @steps.sum(step => step.choices_left)
}

spec fn Search.slots_left(self) -> Int {
  claim result >= 0

  @steps.sum(step => step.slots_left)
}
