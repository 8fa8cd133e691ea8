import waivers { Config, Lowering, Policy, Region, Setting }
import ./helpers { finding, severities, today, waiver }

test "a ban on a folder above the starting one can't be lowered below it" {
  (above, below) = each(("..", "src"), ("../..", "../src"))
  settings = [
    Setting { level: :forbid, codes: :all, region: Region(above) },
    Setting { level: :allow, codes: :all, region: Region(below) },
  ]

  report = Policy(Config { settings }).settle([finding("leak", "{below}/a.c")], today())
  expect severities(report) == [:error]
  expect report.notices == [:lowering(Lowering { rule: :setting(1), ban: 0 })]
}

test "a waiver for the starting folder, or the one above, excuses nothing outside it" {
  (folder, outside) = each((".", "../lib/a.c"), (".", "/usr/a.h"), ("..", "../../lib/a.c"))
  policy = Policy(Config { waivers: [waiver(:all, folder)] })
  expect severities(policy.settle([finding("leak", outside)], today())) == [:warning]
}
