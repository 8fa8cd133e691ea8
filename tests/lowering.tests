import waivers { Cap, Config, Finding, Level, Lowering, Policy, Region, Selector, Setting, Waiver }
import ./helpers { date, finding, notice_lines, severities, style, today, waiver }

fn lowerings(
  settings: List<Setting>,
  waivers: List<Waiver> = [],
  run: [Finding] = [],
) -> List<Lowering> {
  report = Policy(Config { groups: [style()], settings, waivers }).settle(run, today())
  report.notices.filter_map(notice => if notice is :lowering(lowering) { lowering } else { none })
}

fn setting(level: Level, codes: Selector, path: Str) -> Setting {
  Setting { level, codes, region: Region(path) }
}

fn ban() -> Setting { setting(:forbid, :code("tabs"), "src") }

test "a setting inside a ban is reported, even with no finding" {
  codes: Selector = each(:code("tabs"), :group("style"), :all)
  inner = setting(each(:allow, :warn, :deny), codes, "src/a.c")
  expect lowerings([inner, ban()]) == [Lowering { rule: :setting(0), ban: 1 }]
}

test "in a ban's own region, only a setting that's as narrow is reported" {
  expect lowerings([ban(), setting(:allow, :code("tabs"), "src")]).size == 1
  expect lowerings([ban(), setting(:allow, :group("style"), "src")]) == []
}

test "a setting around a ban, beside it or for other codes is no attempt" {
  expect lowerings([ban(), setting(:allow, :code("tabs"), each("", "lib", "src2"))]) == []
  expect lowerings([ban(), setting(:allow, :code("naming"), "src/a.c")]) == []
  expect lowerings([ban(), setting(:forbid, :code("tabs"), "src/a.c")]) == []
}

test "a range that starts in a ban's lines is reported" {
  lines = Setting { ..ban(), region: Region.of_lines("a.c", 10, 20) }
  allow = Setting { level: :allow, codes: :all }
  expect lowerings([lines, Setting { ..allow, region: Region.of_lines("a.c", 20, 30) }]).size == 1
  expect lowerings([lines, Setting { ..allow, region: Region.of_lines("a.c", 21, 30) }]) == []
}

test "a waiver inside a ban is reported once, until it expires" {
  inner = waiver(:code("tabs"), "src/a.c")
  run = List.filled(each(0, 2), finding("tabs", "src/a.c"))
  expect lowerings([ban()], [inner], run) == [Lowering { rule: :waiver(0), ban: 0 }]
  expect lowerings([ban()], [Waiver { ..inner, last_day: date("2027-01-05") }], run) == []
}

test "a waiver around a ban is reported when it meets a forbidden finding" {
  outer = waiver(:code("tabs"), "", :unlimited)
  expect lowerings([ban()], [outer], [finding("tabs", "lib/a.c")]) == []
  expect lowerings([ban()], [outer], [finding("tabs", "src/a.c")])
    == [Lowering { rule: :waiver(0), ban: 0 }]
}

fn in_lines(level: Level, codes: Selector, first: Size, last: Size) -> Setting {
  Setting { level, codes, region: Region.of_lines("a.c", first, last) }
}

test "a range that crosses a ban's is reported, even if it starts first" {
  policy = Policy(Config {
    settings: [
      in_lines(:forbid, :code("x"), 10, 20),
      in_lines(:allow, :code("x"), 9, 12),
      in_lines(:allow, :all, 5, 10),
      in_lines(:allow, :code("x"), 9, 20),
      in_lines(:allow, :code("x"), 1, 9),
    ],
    waivers: [Waiver { ..waiver(:code("x"), "a.c"), region: Region.of_lines("a.c", 9, 12) }],
  })

  expect policy.settle([], today()).notices == [
    :unused_waiver(0),
    :lowering(Lowering { rule: :setting(1), ban: 0 }),
    :lowering(Lowering { rule: :setting(2), ban: 0 }),
    :lowering(Lowering { rule: :waiver(0), ban: 0 }),
  ]
}

// The index files ranges by powers of two, so these lines are also tried around a large one.
test "every range is reported against each ban that it meets but doesn't contain" {
  start = each(Size(0), Size((1 << 40) - 8))
  var ranges = List<(Size, Size)>()
  for first in start..start + 16 {
    for last in first..start + 16 { ranges.push((first, last)) }
  }

  bans = ranges.map(((first, last)) => in_lines(:forbid, :code("tabs"), first, last))
  codes: Selector = each(:code("tabs"), :group("style"), :all)
  for (first, last) in ranges {
    allow = in_lines(:allow, codes, first, last)
    var expected = List<Size>()
    for ban, (ban_first, ban_last) in ranges {
      shared = min(last, ban_last) - max(first, ban_first) + 1
      has_all = shared == ban_last - ban_first + 1
      is_same = (first, last) == (ban_first, ban_last)
      if shared > 0 and (not has_all or (is_same and codes is :code(_))) { expected.push(ban) }
    }

    expect lowerings(bans + [allow], [Waiver { codes, region: allow.region, reason: "old code" }])
      == expected.map(ban => Lowering { rule: :setting(bans.size), ban })
        + expected.map(ban => Lowering { rule: :waiver(0), ban })
  }
}

test "attempts come by settings, waivers and then caps, each in the order of the bans" {
  policy = Policy(Config {
    settings: [
      setting(:forbid, :code("x"), ""),
      setting(:forbid, :code("y"), ""),
      setting(:allow, :all, "lib"),
    ],
    waivers: [waiver(:all, "lib")],
    caps: [Cap { codes: :all, region: Region("lib") }],
    default_severity: :error,
  })

  report = policy.settle([finding("y", "lib/a.c", 1), finding("x", "lib/a.c", 2)], today())
  expect severities(report) == [:error, :error]
  expect notice_lines(policy, report) == [
    "'waive all codes in lib' excuses nothing",
    "'allow all codes in lib' can't lower 'forbid x everywhere'",
    "'allow all codes in lib' can't lower 'forbid y everywhere'",
    "'waive all codes in lib' can't lower 'forbid x everywhere'",
    "'waive all codes in lib' can't lower 'forbid y everywhere'",
    "'cap all codes in lib' can't lower 'forbid x everywhere'",
    "'cap all codes in lib' can't lower 'forbid y everywhere'",
  ]
}

test "inside two bans, a waiver is reported against both, and a cap against the one that decides" {
  policy = Policy(Config {
    settings: [setting(:forbid, :all, ""), setting(:forbid, :code("x"), "src")],
    waivers: [waiver(:code("x"), "src/a.c")],
    caps: [Cap { codes: :code("x"), region: Region("src/a.c") }],
    default_severity: :error,
  })

  report = policy.settle([finding("x", "src/a.c")], today())
  expect policy.explain(report.verdicts[0]) == "src/a.c:1: error: x [set by 'forbid x in src']"
  expect notice_lines(policy, report) == [
    "'waive x in src/a.c' excuses nothing",
    "'waive x in src/a.c' can't lower 'forbid all codes everywhere'",
    "'waive x in src/a.c' can't lower 'forbid x in src'",
    "'cap x in src/a.c' can't lower 'forbid x in src'",
  ]
}
