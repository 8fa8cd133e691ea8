import waivers { Config, Policy, Setting, Shortfall, Waiver }
import ./helpers { date, finding, today, waiver }

test "a waiver that excuses something isn't reported, even with room to spare" {
  policy = Policy(Config { waivers: [waiver(:all, "", each(:up_to(5), :exactly(1), :unlimited))] })
  expect policy.settle([finding("tabs", "a.c")], today()).notices == []
}

test "a waiver is unused if its finding is gone, allowed or excused by another" {
  policy = Policy(Config {
    settings: [Setting { level: :allow, codes: :code("naming") }],
    waivers: [
      waiver(:code("leak"), "a.c"),
      waiver(:code("naming"), "a.c"),
      waiver(:code("tabs"), ""),
      waiver(:code("tabs"), "a.c"),
      waiver(:code("tabs"), "a.c", :up_to(0)),
    ],
  })

  expect policy.settle([finding("naming", "a.c"), finding("tabs", "a.c")], today()).notices
    == [:unused_waiver(0), :unused_waiver(1), :unused_waiver(2), :unused_waiver(4)]
}

test "expected findings that never appeared are reported" {
  policy = Policy(Config { waivers: [waiver(:code("tabs"), "a.c", :exactly(3))] })
  expect policy.settle([finding("tabs", "a.c"), finding("tabs", "b.c")], today()).notices
    == [:missing_findings(Shortfall { waiver: 0, expected: 3, found: 1 })]

  expect policy.settle([], today()).notices
    == [:unused_waiver(0), :missing_findings(Shortfall { waiver: 0, expected: 3, found: 0 })]
}

test "an expired waiver is reported only as expired" {
  expired = Waiver { ..waiver(:all, "", :exactly(2)), last_day: date("2027-01-05") }
  run = List.filled(each(0, 1), finding("tabs", "a.c"))
  expect Policy(Config { waivers: [expired] }).settle(run, today()).notices == [:expired_waiver(0)]
}
