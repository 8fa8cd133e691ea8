import waivers { Cap, Config, Lowering, Policy, Region, Setting, Shortfall, SpareRoom, Waiver }
import ./helpers {
  date, finding, notice_lines, one_of_each, severities, today, waiver, waivers_used,
}

test "an unchecked waiver excuses as usual, and is reported only if it has expired" {
  policy = Policy(Config { waivers: one_of_each() })
  run = [finding("x", "a.c", 5), finding("x", "d.c", 5)]
  day = date("2027-01-07")
  whole = policy.settle(run, day)
  expect notice_lines(policy, whole) == [
    "'waive x in a.c' allows 50 findings, but excuses only 1",
    "'waive x in b.c' excuses nothing",
    "'waive x in c.c' excuses nothing",
    "'waive x in c.c' expected 2 findings, but got 0",
    "'waive x in e.c' expired after 2027-01-06",
  ]

  partial = policy.settle(run, day, checked: [Region("./a.c")])
  expect waivers_used(partial) == [0, 3] and partial.verdicts == whole.verdicts
  expect partial.notices
    == [:spare_room(SpareRoom { waiver: 0, allowed: 50, excused: 1 }), :expired_waiver(4)]

  nothing = policy.settle(run, day, checked: [])
  expect nothing.verdicts == whole.verdicts and nothing.notices == [:expired_waiver(4)]
}

test "a checked waiver is used before an unchecked one that expects the finding" {
  policy = Policy(Config {
    waivers: [waiver(:code("x"), "src", :exactly(2)), waiver(:code("x"), "src/a.c")],
  })

  run = [finding("x", "src/a.c", 5)]
  partial = policy.settle(run, today(), checked: [Region("src/a.c")])
  expect waivers_used(partial) == [1] and partial.notices == []

  whole = policy.settle(run, today(), checked: [Region(".")])
  expect waivers_used(whole) == [0]
  expect whole.notices
    == [:missing_findings(Shortfall { waiver: 0, expected: 2, found: 1 }), :unused_waiver(1)]
}

test "an unchecked waiver is still reported for an attempt to lower" {
  policy = Policy(Config {
    settings: [Setting { level: :forbid, codes: :code("x"), region: Region("a.c") }],
    waivers: [waiver(:code("x"), "a.c"), waiver(:all, "")],
  })

  expect policy.settle([finding("x", "a.c")], today(), checked: []).notices == [
    :lowering(Lowering { rule: :waiver(0), ban: 0 }),
    :lowering(Lowering { rule: :waiver(1), ban: 0 }),
  ]
}

fn is_checked(region: Region, checked: [Region]) -> Bool {
  policy = Policy(Config { waivers: [Waiver { ..waiver(:all, ""), region }] })
  policy.settle([], today(), checked).notices == [:unused_waiver(0)]
}

test "a waiver is checked only if all of its region is within one entry" {
  lines = Region.of_lines("src/a.c", 3, 9)
  expect is_checked(lines, [Region("b.c"), Region(each("src/a.c", "src/", ".", ".."))])
  expect not is_checked(each(lines, Region(""), Region.everywhere()), [Region("")])
  expect not is_checked(Region.of_lines("", 3, 9), [Region.of_lines("", 1, 9)])
  expect not is_checked(lines, ["src/a", "src/a.c/b", "a.c", "/"].map(path => Region(path)))
  expect not is_checked(Region("src"), [Region("src/a.c"), Region("src/b.c")])
  expect not is_checked(Region.everywhere(), [Region("."), Region(".."), Region("/")])
  expect is_checked(each(lines, Region(""), Region.everywhere()), [Region.everywhere()])

  expect is_checked(lines, [lines])
  expect not is_checked(lines, [Region.of_lines("src/a.c", 1, 8), Region.of_lines("src/a.c", 4, 9)])
  expect not is_checked(Region("src/a.c"), [lines])
}

fn two_files_and_everywhere() -> List<Waiver> {
  [waiver(:code("x"), "a.c", :up_to(2)), waiver(:code("x"), "b.c"), waiver(:code("x"), "")]
}

test "an empty path beside a checked file checks nothing more" {
  waivers = two_files_and_everywhere()
  policy = Policy(Config { waivers, default_severity: :error })
  run = [finding("x", "a.c", 1)]
  checked = "a.c\n".split('\n').map(path => Region(path))
  report = policy.settle(run, today(), checked)
  expect severities(report) == [:silent]
  expect notice_lines(policy, report) == ["'waive x in a.c' allows 2 findings, but excuses only 1"]
  expect policy.tighten(run, today(), checked)
    == waivers.map(each => Waiver { ..each, count: :up_to(1) })
}

test "a list of just an empty path checks nothing, and no list checks everywhere" {
  waivers = two_files_and_everywhere()
  policy = Policy(Config { waivers, default_severity: :error })
  expect policy.settle([], today(), checked: [Region("")]).notices == []
  expect policy.tighten([], today(), checked: [Region("")]) == waivers
  expect policy.settle([], today()).notices
    == [:unused_waiver(0), :unused_waiver(1), :unused_waiver(2)]
  expect policy.tighten([], today()) == []
}

test "beside an empty path, everywhere checks every waiver, and the starting folder only its own" {
  for_everywhere = Waiver { ..waiver(:code("x"), ""), region: Region.everywhere() }
  policy = Policy(Config {
    waivers: [waiver(:code("x"), "b.c"), for_everywhere],
    default_severity: :error,
  })

  expect Region.everywhere() != Region("")
  everywhere = [Region(""), Region.everywhere()]
  expect policy.settle([], today(), everywhere).notices == [:unused_waiver(0), :unused_waiver(1)]
  expect policy.tighten([], today(), everywhere) == []

  folder = [Region(""), Region(".")]
  expect policy.settle([], today(), folder).notices == [:unused_waiver(0)]
  expect policy.tighten([], today(), folder) == [for_everywhere]
}

test "a setting, a cap or a waiver with an empty path is still for everywhere" {
  policy = Policy(Config {
    settings: [Setting { level: :deny, codes: :all, region: Region("") }],
    caps: [Cap { codes: :all, region: Region("") }],
    waivers: [waiver(:all, "")],
  })

  report = policy.settle([finding("x", "../a.c"), finding("x", "/b.c")], today(), [Region("")])
  expect report.verdicts.map(verdict => policy.explain(verdict)) == [
    "../a.c:1: silent: x [excused by 'waive all codes everywhere': old code]",
    "/b.c:1: warning: x [set by 'deny all codes everywhere', capped by 'cap all codes everywhere']",
  ]
}
