import waivers { Config, Lowering, Policy, Region, Setting, Shortfall, Waiver }
import ./helpers { finding, notice_lines, severities, style, today, waiver, waivers_used }

test "a waiver with a message covers only that message, even if it's empty" {
  legacy = Waiver { ..waiver(:code("x"), "a.c", :up_to(2)), message: "old", reason: "legacy" }
  run = [
    finding("x", "a.c", 5, "new"),
    finding("x", "a.c", 10, "old"),
    finding("x", "a.c", 20, "old"),
  ]

  policy = Policy(Config { waivers: [legacy] })
  report = policy.settle(run, today())
  expect severities(report) == [:warning, :silent, :silent] and report.notices == []
  expect policy.explain(report.verdicts[1])
    == `a.c:10: silent: x: old [excused by 'waive x "old" in a.c': legacy]`

  for_empty = Policy(Config { waivers: [Waiver { ..legacy, message: "" }] })
  unexcused = for_empty.settle(run, today())
  expect severities(unexcused) == [:warning, :warning, :warning]
  expect notice_lines(for_empty, unexcused) == [`'waive x "" in a.c' excuses nothing`]
  expect waivers_used(for_empty.settle([finding("x", "a.c")], today())) == [0]
}

test "a message has to match exactly" {
  policy = Policy(Config { waivers: [Waiver { ..waiver(:all, ""), message: "too long" }] })
  seen = finding("x", "a.c", 1, each("Too long", "too long ", "too\tlong", "too", ""))
  expect severities(policy.settle([seen], today())) == [:warning]
}

test "a message counts for less than an inner region, and for more than being listed first" {
  plain = waiver(:code("x"), "a.c")
  waivers: List<Waiver> = [plain, Waiver { ..plain, message: "m" }]
  ranged = Waiver { ..plain, region: Region.of_lines("a.c", 1, 9) }
  run = [finding("x", "a.c", 5, "m")]
  report = Policy(Config { waivers: waivers + [ranged] }).settle(run, today())
  expect waivers_used(report) == [2] and report.notices == [:unused_waiver(0), :unused_waiver(1)]
  expect waivers_used(Policy(Config { waivers }).settle(run, today())) == [1]
}

test "a message doesn't make a waiver as specific as a ban" {
  settings: List<Setting> = [Setting { level: :forbid, codes: :code("x"), region: Region("a.c") }]
  waivers =
    [waiver(:all, "a.c"), waiver(:code("x"), "a.c")].map(plain => Waiver { ..plain, message: "m" })
  expect Policy(Config { settings, waivers }).settle([finding("x", "a.c")], today()).notices
    == [:unused_waiver(0), :unused_waiver(1), :lowering(Lowering { rule: :waiver(1), ban: 0 })]
}

test "a silent finding has appeared only for a waiver with its message" {
  expecting = Waiver { ..waiver(:code("x"), "a.c", :exactly(2)), message: "m" }
  run = [finding("x", "a.c", 1, "m"), finding("x", "a.c", 2, "n")]
  expect Policy(Config { waivers: [expecting], default_severity: :silent })
      .settle(run, today()).notices
    == [:unused_waiver(0), :missing_findings(Shortfall { waiver: 0, expected: 2, found: 1 })]
}

test "a waiver's message is named after its codes, and is safe to print" {
  odd = Waiver { ..waiver(:group("style"), ""), message: "a\nb\u{1b}", source: "waivers.toml:1" }
  policy = Policy(Config { groups: [style()], waivers: [odd] })
  expect notice_lines(policy, policy.settle([], today()))
    == ["'waive group style \"a b\u{fffd}\" everywhere' (waivers.toml:1) excuses nothing"]
}
