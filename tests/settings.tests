import waivers { Config, Policy, Region, Setting }
import ./helpers { finding, severities, style, today }

test "each finding gets the innermost setting's severity, and comes back in order" {
  policy = Policy(Config {
    groups: [style()],
    settings: [
      Setting { level: :deny, codes: :group("style") },
      Setting { level: :allow, codes: :all, region: Region("old") },
      Setting { level: :warn, codes: :code("tabs"), region: Region.of_lines("old/a.c", 5, 9) },
    ],
  })

  run = [finding("tabs", "old/a.c", 10), finding("tabs", "old/a.c", 9), finding("tabs", "new.c")]
  report = policy.settle(run, today())
  expect report.verdicts.map(verdict => verdict.finding) == run.reversed()
  expect severities(report) == [:error, :warning, :silent]
  expect report.verdicts.map(verdict => verdict.setting) == [0, 2, 1]
  expect report.count(:error) == 1
}

test "a default applies only where no setting does" {
  policy = Policy(Config {
    groups: [style()],
    settings: [Setting { level: :warn, codes: :group("style"), region: Region("c.c") }],
    code_defaults: Map.of_pairs([("tabs", :silent)]),
    default_severity: :error,
  })

  run = [finding("tabs", "a.c"), finding("leak", "b.c"), finding("tabs", "c.c")]
  report = policy.settle(run, today())
  expect severities(report) == [:silent, :error, :warning]
  expect report.verdicts.map(verdict => verdict.setting) == [none, none, 0]
}

test "another spelling of a path doesn't escape a ban" {
  ban = Setting { level: :forbid, codes: :code("leak"), region: Region("core/") }
  run = [finding("leak", each("./core/a.c", "lib/../core//a.c"))]
  expect severities(Policy(Config { settings: [ban] }).settle(run, today())) == [:error]
}
