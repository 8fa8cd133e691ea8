import waivers { Cap, Config, Group, InvalidRule, Lines, Policy, Region, Setting, Verdict, Waiver }
import ./helpers { date, finding, style, today, waiver }

fn forbid(code: Str) -> Setting { Setting { level: :forbid, codes: :code(code) } }

test "a setting that could cover nothing is refused" {
  misspelled = Setting { level: :forbid, codes: :group("stlye") }
  expect Policy(Config { groups: [style()], settings: [misspelled] }) fails InvalidRule {
    rule: :setting(0),
    mistake: :unknown_group("stlye"),
  }

  backward = Setting { level: :forbid, codes: :all, region: Region.of_lines("a.c", 9, 8) }
  expect Policy(Config {
    settings: [Setting { level: :warn, codes: :all }, backward],
  }) fails InvalidRule { rule: :setting(1), mistake: :backward_lines(Lines { first: 9, last: 8 }) }
}

test "a waiver needs a reason, and a group that exists" {
  expect Policy(Config {
    waivers: [Waiver { ..waiver(:all, ""), reason: each("", " \n") }],
  }) fails InvalidRule { rule: :waiver(0), mistake: :no_reason }

  expect Policy(Config { waivers: [waiver(:group("style"), "")] }) fails InvalidRule {
    rule: :waiver(0),
    mistake: :unknown_group("style"),
  }
}

test "a misspelled code is refused, but only if the tool's codes are listed" {
  config = Config { settings: [forbid("get")] }
  expect Policy(Config { ..config, codes: ["gets", "tabs"] }) fails InvalidRule {
    rule: :setting(0),
    mistake: :unknown_code("get"),
  }

  expect Policy(config) succeeds
  expect Policy(Config { ..config, codes: [] }) succeeds
}

test "a group's name isn't a code, and its codes are checked too" {
  config = Config {
    codes: ["gets", "strcpy"],
    groups: [Group { name: "unsafe", codes: ["gets", "strcpy"] }],
    settings: [forbid("unsafe")],
  }

  expect Policy(config) fails InvalidRule { rule: :setting(0), mistake: :unknown_code("unsafe") }

  misspelled = Config { ..config, groups: [Group { name: "unsafe", codes: ["gets", "strcyp"] }] }
  expect Policy(misspelled) fails InvalidRule { rule: :group(0), mistake: :unknown_code("strcyp") }
}

test "defaults and findings aren't checked against the list" {
  policy = Policy(Config {
    codes: ["gets"],
    code_defaults: Map.of_pairs([("old", :silent)]),
    settings: [Setting { level: :deny, codes: :all }],
  })

  seen = finding("new", "a.c")
  expect policy.settle([seen], today()).verdicts
    == [Verdict { finding: seen, severity: :error, setting: 0 }]
}

test "an empty group is accepted, and so is a rule for it" {
  expect Policy(Config {
    codes: ["gets"],
    groups: [Group { name: "later", codes: [] }],
    settings: [Setting { level: :forbid, codes: :group("later") }],
  }) succeeds
}

test "each mistake is named once those before it are mended" {
  backward = Region.of_lines("a.c", 9, 8)
  var config = Config {
    codes: ["gets"],
    // These two are merged, but each keeps its own position.
    groups: [Group { name: "g", codes: ["gets"] }, Group { name: "g", codes: ["gets", "b", "a"] }],
    settings: [Setting { ..forbid("c"), region: backward }, forbid("d")],
    waivers: [
      Waiver { codes: :code("e"), region: backward, reason: "" },
      Waiver { ..waiver(:code("f"), "a.c"), last_day: date("2020-01-01") },
    ],
    caps: [Cap { codes: :code("h"), region: backward }, Cap { codes: :code("i") }],
  }

  expect Policy(config) fails InvalidRule { rule: :group(1), mistake: :unknown_code("b") }
  config.codes.push("b")
  expect Policy(config) fails InvalidRule { rule: :group(1), mistake: :unknown_code("a") }
  config.codes.push("a")
  expect Policy(config) fails InvalidRule { rule: :setting(0), mistake: :unknown_code("c") }
  config.codes.push("c")
  expect Policy(config) fails InvalidRule { rule: :setting(0), mistake: :backward_lines(_) }
  config.settings[0].region = Region("a.c")
  expect Policy(config) fails InvalidRule { rule: :setting(1), mistake: :unknown_code("d") }
  config.codes.push("d")
  expect Policy(config) fails InvalidRule { rule: :waiver(0), mistake: :unknown_code("e") }
  config.codes.push("e")
  expect Policy(config) fails InvalidRule { rule: :waiver(0), mistake: :backward_lines(_) }
  config.waivers[0].region = Region("a.c")
  expect Policy(config) fails InvalidRule { rule: :waiver(0), mistake: :no_reason }
  config.waivers[0].reason = "old code"
  expect Policy(config) fails InvalidRule { rule: :waiver(1), mistake: :unknown_code("f") }
  config.codes.push("f")
  expect Policy(config) fails InvalidRule { rule: :cap(0), mistake: :unknown_code("h") }
  config.codes.push("h")
  expect Policy(config) fails InvalidRule { rule: :cap(0), mistake: :backward_lines(_) }
  config.caps[0].region = Region("a.c")
  expect Policy(config) fails InvalidRule { rule: :cap(1), mistake: :unknown_code("i") }
  config.codes.push("i")
  expect Policy(config) succeeds
}

fn refusal(config: Config) -> Text? {
  _ = Policy(config) catch e { return "{e}" }
  none
}

test "a cap is refused for the same mistakes as a setting, but after any waiver" {
  (cap, expected) = each(
    (Cap { codes: :code("get") }, `caps[0] names the code "get", which isn't listed`),
    (Cap { codes: :group("nope") }, `caps[0] names the group "nope", which isn't declared`),
    (
      Cap { codes: :all, region: Region.of_lines("a.c", 9, 3) },
      "caps[0] ends on line 3, before it starts on 9",
    ),
  )

  config = Config { codes: ["x"], caps: [cap] }
  expect refusal(config) == expected

  blank = Waiver { ..waiver(:code("x"), "a.c"), reason: " " }
  expect refusal(Config { ..config, waivers: [blank] }) == "waivers[0] gives no reason"
}
