test "only the rules for a finding's folders, line and code are found" {
  rules: List<(Selector, Region)> = [
    (:all, Region.everywhere()),
    (:code("tabs"), Region("é")),
    (:code("naming"), Region("é")),
    (:group("style"), Region.of_lines("é/a.c", 1, 9)),
    (:code("tabs"), Region.of_lines("é/a.c", 5, 5)),
    (:code("tabs"), Region.of_lines("é/a.c", 6, 6)),
    (:all, Region("é/a")),
    (:all, Region("é/a.c/b")),
    (:code("naming"), Region.of_lines("é/a.c", 5, 5)),
    (:all, Region.of_lines("é/a.c", 10, 15)),
    (:all, Region.of_lines("é/a.c", 5, 1 << 56)),
  ]

  var index = Index()
  for at, (codes, region) in rules { index.add(region.path, key_for_rule(codes, region), at) }

  expect index.find("é/a.c", 5, "tabs").sorted() == [0, 1, 3, 4, 10]
  expect index.find("é/a.c", 5, none).sorted() == [0, 3, 10]
}

test "a rule with a message is found only by that message" {
  rules: List<(Selector, Text?)> = [
    (:all, none),
    (:all, "m"),
    (:code("x"), "m"),
    (:code("y"), "m"),
    (:code("x"), ""),
  ]

  var index = Index()
  for at, (codes, message) in rules {
    index.add("a.c", key_for_rule(codes, Region("a.c"), message), at)
  }

  expect index.find("a.c", 5, "x", "m").sorted() == [0, 1, 2]
  expect index.find("a.c", 5, "x", "").sorted() == [0, 4]
  expect index.find("a.c", 5, "x", "M") == [0]
}
