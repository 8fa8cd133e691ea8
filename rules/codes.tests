fn sample_groups() -> Groups {
  Groups([
    Group { name: "style", codes: ["tabs", "long-line"] },
    Group { name: "tabs", codes: ["indent"] },
    Group { name: "style", codes: ["tabs", "naming"] },
    Group { name: "empty", codes: [] },
  ])
}

test "groups that share a name are merged" {
  expect sample_groups().selects(:group("style"), each("tabs", "long-line", "naming"))
  expect not sample_groups().selects(:group("style"), each("indent", "style"))
}

test "a code and a group may have the same name" {
  groups = sample_groups()
  expect groups.selects(:code("tabs"), "tabs") and not groups.selects(:code("tabs"), "indent")
  expect groups.selects(:group("tabs"), "indent") and not groups.selects(:group("tabs"), "tabs")
}

test "a group has to be declared, and a code needn't be" {
  groups = sample_groups()
  expect groups.knows(:group("empty")) and groups.knows(:code("new")) and groups.knows(:all)
  expect not groups.knows(:group("stlye"))
  expect groups.selects(:all, "new")
}

test "selectors get narrower from all codes to one" {
  selectors: List<Selector> = [:all, :group("style"), :group("tabs"), :code("indent")]
  ranks = selectors.map(selector => sample_groups().narrowness(selector))
  for i in 1..ranks.size { expect ranks[i - 1] < ranks[i] }
}
