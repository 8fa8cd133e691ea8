// Shares out limited resources among takers who can each use only some of them.
//
// Takers are served one at a time. A later one may move an earlier one to another resource, but
// never leaves it with less. So the order of the calls is an order of priority, and once everyone
// has been served, as much has been given out as any sharing could give (Kuhn's algorithm).

pub type Matching {
  // For each taker, the resources that it can use, with the ones that it prefers first.
  choices: List<List<Size>>,
  // For each resource, how many more takers it has room for.
  room: List<Size>,
  // For each resource, the takers that have it.
  pub readonly holders: List<List<Size>>,
  // For each taker, how many of its first choices are known to be full. A full one stays full.
  full_choices: List<Size>,
  // What the current search has reached. A search that fails leaves its marks, since no later one
  // could find room there either.
  is_taker_reached: List<Bool>,
  is_resource_reached: List<Bool>,
}

// A taker that a search has reached, and the place that it would give up to an earlier step's
// taker.
type Step { taker: Size, gives_up: Place? }

type Place { resource: Size, slot: Size, to_step: Size }

// A taker that's served more than once should have only choices with room for one, or it may be
// given the same resource twice.
pub fn Matching.new(take choices: List<List<Size>>, take room: List<Size>) -> Matching {
  Matching {
    holders: List.filled(room.size, List<Size>()),
    full_choices: List.filled(choices.size, Size(0)),
    is_taker_reached: List.filled(choices.size, false),
    is_resource_reached: List.filled(room.size, false),
    choices,
    room,
  }
}

// Gives a taker one more resource, or returns false if that would cost someone else theirs.
pub fn Matching.serve(edit self, taker: Size) -> Bool {
  if @take_free(taker) { return true }

  // This is a breadth-first search for a holder that has somewhere else to go.
  var steps: List<Step> = [Step { taker, gives_up: none }], resources = List<Size>()
  @is_taker_reached[taker] = true
  for at in 0..@choices.size {
    if at == steps.size { break }
    if @search_from(at, edit steps, edit resources) {
      @pass_places_back(steps)
      for step in steps { @is_taker_reached[step.taker] = false }
      for resource in resources { @is_resource_reached[resource] = false }
      return true
    }
  }

  false
}

// Gives a taker the first of its choices that has room.
fn Matching.take_free(edit self, taker: Size) -> Bool {
  for at in @full_choices[taker]..@choices[taker].size {
    resource = @choices[taker][at]
    if @room[resource] > 0 {
      @room[resource] -= 1
      @holders[resource].push(taker)
      return true
    }

    @full_choices[taker] = at + 1
  }

  false
}

// Adds a step for each holder of what one step's taker could use. It stops and returns true when
// one of them has taken a free resource, and that one is then the last step.
fn Matching.search_from(
  edit self,
  at: Size,
  edit steps: List<Step>,
  edit resources: List<Size>,
) -> Bool {
  taker = steps[at].taker
  for choice in 0..@choices[taker].size {
    resource = @choices[taker][choice]
    if replace(edit @is_resource_reached[resource], true) { continue }
    resources.push(resource)
    for slot in 0..@holders[resource].size {
      holder = @holders[resource][slot]
      if replace(edit @is_taker_reached[holder], true) { continue }
      steps.push(Step { taker: holder, gives_up: Place { resource, slot, to_step: at } })
      if @take_free(holder) { return true }
    }
  }

  false
}

// Has each taker on the way from the last step to the first give up its place to the one before.
fn Matching.pass_places_back(edit self, steps: [Step]) {
  var giver = steps.size - 1
  for at, step in reverse steps {
    if at == giver and step.gives_up is some(place) {
      @holders[place.resource][place.slot] = steps[place.to_step].taker
      giver = place.to_step
    }
  }
}
