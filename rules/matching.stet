// Shares out limited resources among takers who can each use only some of them.
//
// Takers are served one at a time. A later one may move an earlier one to another resource, but
// never leaves it with less. So the order of the calls is an order of priority, and once everyone
// has been served, as much has been given out as any sharing could give (Kuhn's algorithm).

pub type Matching {
  // For each taker, the resources that it can use, with the ones that it prefers first.
  choices: List<List<Size>>,
  // For each resource, how many more takers it has room for.
  room: List<Size>,
  // For each resource, the takers that have it.
  pub readonly holders: List<List<Size>>,
  // For each taker, how many of its first choices are known to be full. A full one stays full.
  full_choices: List<Size>,
  // Where the last search left off in each taker's choices and in each resource's holders. Starting
  // from the front would go past the same dead ends every time.
  next_choice: List<Size>,
  next_slot: List<Size>,
  // What the current search has reached. A search that fails leaves its marks, since no later one
  // could find room there either.
  is_taker_reached: List<Bool>,
  is_resource_reached: List<Bool>,
}

// A taker that a search has reached, and the place that it would give up to an earlier step's
// taker.
type Step {
  taker: Size,
  gives_up: Place?,
  choices_left: Size,
  // The choice whose holders it's going through, and how many of those are left.
  resource: Size = 0,
  slots_left: Size = 0,
}

type Place { resource: Size, slot: Size, to_step: Size }

// A taker that's served more than once should have only choices with room for one, or it may be
// given the same resource twice.
pub fn Matching.new(take choices: List<List<Size>>, take room: List<Size>) -> Matching {
  Matching {
    holders: List.filled(room.size, List<Size>()),
    full_choices: List.filled(choices.size, Size(0)),
    next_choice: List.filled(choices.size, Size(0)),
    next_slot: List.filled(room.size, Size(0)),
    is_taker_reached: List.filled(choices.size, false),
    is_resource_reached: List.filled(room.size, false),
    choices,
    room,
  }
}

// Gives a taker one more resource, or returns false if that would cost someone else theirs.
pub fn Matching.serve(edit self, taker: Size) -> Bool {
  if @take_free(taker) { return true }

  // This searches for a holder that has somewhere else to go. The steps take turns to look at one
  // holder each, so that a short way out is found without going through all of a large resource.
  var steps = List<Step>(), turns = Deque<Size>(), resources = List<Size>()
  steps.push(@reach(taker, none))
  turns.push_back(0)
  while turns.pop_front() is some(at) {
    (resource, slot) = @next_place(edit steps[at], edit resources) else continue
    turns.push_back(at)
    holder = @holders[resource][slot]
    if @is_taker_reached[holder] { continue }
    turns.push_back(steps.size)
    steps.push(@reach(holder, Place { resource, slot, to_step: at }))
    if @take_free(holder) {
      @pass_places_back(steps)
      for step in steps { @is_taker_reached[step.taker] = false }
      for reached in resources { @is_resource_reached[reached] = false }
      return true
    }
  }

  false
}

fn Matching.reach(edit self, taker: Size, gives_up: Place?) -> Step {
  @is_taker_reached[taker] = true
  Step { taker, gives_up, choices_left: @choices[taker].size }
}

// Gives a taker the first of its choices that has room.
fn Matching.take_free(edit self, taker: Size) -> Bool {
  for at in @full_choices[taker]..@choices[taker].size {
    resource = @choices[taker][at]
    if @room[resource] > 0 {
      @room[resource] -= 1
      @holders[resource].push(taker)
      return true
    }

    @full_choices[taker] = at + 1
  }

  false
}

// Returns the next resource and slot that a step's taker could use. A resource is only searched by
// the first step to reach it, which adds it to `resources`.
fn Matching.next_place(edit self, edit step: Step, edit resources: List<Size>) -> (Size, Size)? {
  while step.slots_left == 0 {
    if step.choices_left == 0 { return none }
    step.choices_left -= 1
    choice = advance(edit @next_choice[step.taker], @choices[step.taker].size)
    step.resource = @choices[step.taker][choice]
    if not replace(edit @is_resource_reached[step.resource], true) {
      resources.push(step.resource)
      step.slots_left = @holders[step.resource].size
    }
  }

  step.slots_left -= 1
  (step.resource, advance(edit @next_slot[step.resource], @holders[step.resource].size))
}

// Returns a position in a circle of `size`, and moves it on by one.
fn advance(edit position: Size, size: Size) -> Size {
  next = if position + 1 < size { position + 1 } else { 0 }
  replace(edit position, next)
}

// Has each taker on the way from the last step to the first give up its place to the one before.
fn Matching.pass_places_back(edit self, steps: [Step]) {
  var giver = steps.size - 1
  for at, step in reverse steps {
    if at == giver and step.gives_up is some(place) {
      @holders[place.resource][place.slot] = steps[place.to_step].taker
      giver = place.to_step
    }
  }
}
