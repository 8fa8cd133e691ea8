// Finding codes, named groups of them, and the selectors by which a rule picks some.

pub type Selector = code(Text) | group(Text) | all

Selector is Shown {
  fn text(self) -> Text {
    match self {
      :code(code) => code
      :group(name) => "group {name}"
      :all => "all codes"
    }
  }
}

internal fn Selector.only_code(self) -> Text? {
  if self is :code(code) { code } else { none }
}

// A code may be in any number of groups.
pub data Group { name: Text, codes: List<Text> }

pub type Groups { pub readonly members: Map<Text, Set<Text>> }

// Groups that share a name are merged.
pub fn Groups.new(groups: [Group]) -> Groups {
  claim every name: Text, code: Text {
    has_member(result.members, name, code) == is_listed(groups, name, code)
  }

  claim every name: Text {
    result.members.has(name) == any group in groups { group.name == name }
  }

  var members = Map<Text, Set<Text>>()
  for at, group in groups {
    invariant every name: Text, code: Text {
      has_member(members, name, code) == is_listed(groups[..at], name, code)
    }

    invariant every name: Text {
      members.has(name) == any done in groups[..at] { done.name == name }
    }

    members.get_or_insert(group.name, Set()).extend(group.codes)
  }

  Groups { members }
}

// False for a group that was never declared. A misspelled name would otherwise select nothing.
pub fn Groups.knows(self, selector: Selector) -> Bool {
  :group(name) = selector else return true
  @members.has(name)
}

pub fn Groups.selects(self, selector: Selector, code: Str) -> Bool {
  match selector {
    :code(selected) => selected == code
    :group(name) => @members.get(name) is some(codes) and codes.has(code)
    :all => true
  }
}

pub fn Groups.share_a_code(self, one: Selector, other: Selector) -> Bool {
  claim result == any code: Text { @selects(one, code) and @selects(other, code) }

  if one is :code(code) { return @selects(other, code) }
  if other is :code(code) { return @selects(one, code) }
  if one is :group(name) { return @selects_any_of(other, name) }
  if other is :group(name) { return @selects_any_of(one, name) }
  true
}

fn Groups.selects_any_of(self, selector: Selector, group: Str) -> Bool {
  @members.get(group) is some(codes) and codes.any(code => @selects(selector, code))
}

// A code is narrower than any group, a small group than a large one, and any group than all codes.
pub fn Groups.narrowness(self, selector: Selector) -> Int {
  match selector {
    :code(_) => 1
    :group(name) => -(@members.get(name)?.size else 0)
    :all => Int.min_value()
  }
}

spec fn has_member(members: Map<Text, Set<Text>>, name: Str, code: Str) -> Bool {
  members.get(name) is some(codes) and codes.has(code)
}

spec fn is_listed(groups: [Group], name: Str, code: Str) -> Bool {
  any group in groups { group.name == name and group.codes.has(code) }
}
