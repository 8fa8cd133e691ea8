import waivers { Config, Group, InvalidRule, Policy, Region, Setting, Verdict, Waiver }
import ./helpers { date, finding, today, waiver }

fn forbid(code: Str) -> Setting { Setting { level: :forbid, codes: :code(code) } }

test "a misspelled code is refused, but only if the tool's codes are listed" {
  config = Config { settings: [forbid("get")] }
  expect Policy(Config { ..config, codes: ["gets", "tabs"] }) fails InvalidRule {
    rule: :setting(0),
    mistake: :unknown_code("get"),
  }

  expect Policy(config) succeeds
  expect Policy(Config { ..config, codes: [] }) succeeds
}

test "a group's name isn't a code, and its codes are checked too" {
  config = Config {
    codes: ["gets", "strcpy"],
    groups: [Group { name: "unsafe", codes: ["gets", "strcpy"] }],
    settings: [forbid("unsafe")],
  }

  expect Policy(config) fails InvalidRule { rule: :setting(0), mistake: :unknown_code("unsafe") }

  misspelled = Config { ..config, groups: [Group { name: "unsafe", codes: ["gets", "strcyp"] }] }
  expect Policy(misspelled) fails InvalidRule { rule: :group(0), mistake: :unknown_code("strcyp") }
}

test "defaults and findings aren't checked against the list" {
  policy = Policy(Config {
    codes: ["gets"],
    code_defaults: Map.of_pairs([("old", :silent)]),
    settings: [Setting { level: :deny, codes: :all }],
  })

  seen = finding("new", "a.c")
  expect policy.settle([seen], today()).verdicts
    == [Verdict { finding: seen, severity: :error, setting: 0 }]
}

test "an empty group is accepted, and so is a rule for it" {
  expect Policy(Config {
    codes: ["gets"],
    groups: [Group { name: "later", codes: [] }],
    settings: [Setting { level: :forbid, codes: :group("later") }],
  }) succeeds
}

test "each mistake is named once those before it are mended" {
  backward = Region.of_lines("a.c", 9, 8)
  var config = Config {
    codes: ["gets"],
    // These two are merged, but each keeps its own position.
    groups: [Group { name: "g", codes: ["gets"] }, Group { name: "g", codes: ["gets", "b", "a"] }],
    settings: [Setting { ..forbid("c"), region: backward }, forbid("d")],
    waivers: [
      Waiver { codes: :code("e"), region: backward, reason: "" },
      Waiver { ..waiver(:code("f"), "a.c"), last_day: date("2020-01-01") },
    ],
  }

  expect Policy(config) fails InvalidRule { rule: :group(1), mistake: :unknown_code("b") }
  config.codes.push("b")
  expect Policy(config) fails InvalidRule { rule: :group(1), mistake: :unknown_code("a") }
  config.codes.push("a")
  expect Policy(config) fails InvalidRule { rule: :setting(0), mistake: :unknown_code("c") }
  config.codes.push("c")
  expect Policy(config) fails InvalidRule { rule: :setting(0), mistake: :backward_lines(_) }
  config.settings[0].region = Region("a.c")
  expect Policy(config) fails InvalidRule { rule: :setting(1), mistake: :unknown_code("d") }
  config.codes.push("d")
  expect Policy(config) fails InvalidRule { rule: :waiver(0), mistake: :unknown_code("e") }
  config.codes.push("e")
  expect Policy(config) fails InvalidRule { rule: :waiver(0), mistake: :backward_lines(_) }
  config.waivers[0].region = Region("a.c")
  expect Policy(config) fails InvalidRule { rule: :waiver(0), mistake: :no_reason }
  config.waivers[0].reason = "old code"
  expect Policy(config) fails InvalidRule { rule: :waiver(1), mistake: :unknown_code("f") }
  config.codes.push("f")
  expect Policy(config) succeeds
}
