import ./regions { Location }

test "only the rules for a finding's folders, line and code are found" {
  rules: List<(Selector, Region)> = [
    (:all, Region.everywhere()),
    (:code("tabs"), Region("é")),
    (:code("naming"), Region("é")),
    (:group("style"), Region.of_lines("é/a.c", 1, 9)),
    (:code("tabs"), Region.of_lines("é/a.c", 5, 5)),
    (:code("tabs"), Region.of_lines("é/a.c", 6, 6)),
    (:all, Region("é/a")),
    (:all, Region("é/a.c/b")),
  ]

  var index = Index()
  for at, (codes, region) in rules { index.add(region.path, key_for_rule(codes, region), at) }

  finding = Finding { location: Location("é/a.c", 5), code: "tabs" }
  expect index.find("é/a.c", keys_for_finding(finding)).sorted() == [0, 1, 3, 4]
}
