import waivers {
  Cap, Config, Finding, Group, InvalidBaseline, InvalidRule, Lines, Policy, Region, Setting,
  Shortfall, SpareRoom, Waiver,
}
import ./helpers { date, finding, notice_lines, style, today, waiver }

test "a verdict says what's responsible for it" {
  policy = Policy(Config {
    groups: [style()],
    settings: [Setting { level: :deny, codes: :group("style"), source: "lint.toml:2" }],
    waivers: [waiver(:all, "c.c")],
  })

  leak = Finding { ..finding("leak", "a.c", 7), column: 3, message: "buffer isn't freed" }
  report = policy.settle([leak, finding("tabs", "b.c"), finding("tabs", "c.c")], today())
  expect report.verdicts.map(verdict => policy.explain(verdict)) == [
    "a.c:7:3: warning: leak: buffer isn't freed [the default]",
    "b.c:1: error: tabs [set by 'deny group style everywhere' (lint.toml:2)]",
    "c.c:1: silent: tabs [excused by 'waive all codes in c.c': old code]",
  ]
}

test "a notice names the rules that it's about" {
  policy = Policy(Config {
    settings: [
      Setting { level: :forbid, codes: :code("leak"), region: Region("src") },
      Setting { level: :allow, codes: :all, region: Region.of_lines("src/a.c", 4, 9) },
    ],
    waivers: [
      Waiver { ..waiver(:all, "a.c"), last_day: date("2026-12-31"), source: "waivers.toml:1" },
      waiver(:code("tabs"), "b.c", :exactly(1)),
    ],
  })

  expect notice_lines(policy, policy.settle([], today())) == [
    "'waive all codes in a.c' (waivers.toml:1) expired after 2026-12-31",
    "'waive tabs in b.c' excuses nothing",
    "'waive tabs in b.c' expected 1 finding, but got 0",
    "'allow all codes in src/a.c:4-9' can't lower 'forbid leak in src'",
  ]
}

test "a refusal says which rule is wrong, and how" {
  refusals = [
    InvalidRule { rule: :setting(0), mistake: :unknown_group("stlye") },
    InvalidRule { rule: :setting(1), mistake: :backward_lines(Lines { first: 9, last: 8 }) },
    InvalidRule { rule: :waiver(2), mistake: :no_reason },
    InvalidRule { rule: :group(3), mistake: :unknown_code("strcyp") },
  ]

  expect refusals.map(refusal => "{refusal}") == [
    `settings[0] names the group "stlye", which isn't declared`,
    "settings[1] ends on line 8, before it starts on 9",
    "waivers[2] gives no reason",
    `groups[3] names the code "strcyp", which isn't listed`,
  ]
}

test "a baseline's refusal says what's wrong" {
  refusals: List<InvalidBaseline> = [
    :no_reason,
    :past_last_day(date("2027-01-06")),
    :unknown_code("w"),
  ]
  expect refusals.map(refusal => "{refusal}") == [
    "the baseline gives no reason",
    "the baseline's last day, 2027-01-06, has passed",
    `the baseline would name the code "w", which isn't listed`,
  ]
}

test "every number is written in plain digits" (one: Size, other: Size) {
  (few, many) = (min(one, other), max(one, other))
  policy = Policy(Config {
    waivers: [Waiver { ..waiver(:all, ""), region: Region.of_lines("a.c", few, many) }],
  })

  rule = "'waive all codes in a.c:{few}{if few == many { "" } else { "-{many}" }}'"
  expect policy.describe(:spare_room(SpareRoom { waiver: 0, allowed: many, excused: few }))
    == "{rule} allows {many} findings, but excuses only {few}"
  expect policy.describe(:missing_findings(Shortfall { waiver: 0, expected: many, found: few }))
    == "{rule} expected {many} finding{if many == 1 { "" } else { "s" }}, but got {few}"

  verdict =
    policy.settle([Finding { ..finding("x", "a.c", few), column: many }], today()).verdicts[0]
  expect policy.explain(verdict)
    .starts_with(if many == 0 { "a.c:0: " } else { "a.c:{few}:{many}: " })
  expect "{InvalidRule { rule: :cap(many), mistake: :backward_lines(Lines { first: many, last: few }) }}"
    == "caps[{many}] ends on line {few}, before it starts on {many}"
}

test "no text from a finding or a rule can start another line, or steer a terminal" {
  expect_shown_as("x{each("\u{1b}", "\u{2028}", "\u{202e}")}y", "x\u{fffd}y")
  expect_shown_as("x{each("\n", "\r", "\t")}y", "x y")
  expect_shown_as("x\r\ny", "x  y")
}

test "every character shows as itself, as one space or as a mark" {
  var text = "", shown = ""
  for number in 0..=0x10ffff {
    char = Char.of(u32(number)) else continue
    text.push_char(char)
    shown.push_char(match char {
      '\t' | '\n' | '\r' => ' '
      else => if char.is_unsafe_to_print() { '\u{fffd}' } else { char }
    })
  }

  expect_shown_as(text, shown)
}

// Puts `odd` in every text of a finding, a rule and a refusal, and expects `safe` in its place.
fn expect_shown_as(odd: Str, safe: Str) {
  policy = Policy(Config {
    groups: [Group { name: odd, codes: [odd] }],
    waivers: [Waiver { ..waiver(:group(odd), odd, :exactly(2)), reason: odd, source: odd }],
  })

  report = policy.settle([Finding { ..finding(odd, odd), message: odd }], today())
  refusal = InvalidRule { rule: :setting(0), mistake: :unknown_group(odd) }

  expect report.verdicts[0].finding.message == odd
  rule = "'waive group {safe} in {safe}' ({safe})"
  expect policy.explain(report.verdicts[0])
    == "{safe}:1: silent: {safe}: {safe} [excused by {rule}: {safe}]"
  expect policy.describe(report.notices[0]) == "{rule} expected 2 findings, but got 1"
  expect "{refusal}" == "settings[0] names the group \"{safe}\", which isn't declared"

  capped = Policy(Config {
    caps: [Cap { codes: :code(odd), region: Region(odd), source: odd }],
    default_severity: :error,
  })

  expect capped.explain(capped.settle([finding(odd, odd)], today()).verdicts[0])
    == "{safe}:1: warning: {safe} [the default, capped by 'cap {safe} in {safe}' ({safe})]"

  unlisted = InvalidRule { rule: :group(0), mistake: :unknown_code(odd) }
  expect "{unlisted}" == "groups[0] names the code \"{safe}\", which isn't listed"
  expect "{InvalidBaseline.unknown_code(odd)}"
    == "the baseline would name the code \"{safe}\", which isn't listed"
}

test "a reason over two lines reads as one, and a terminal code is still marked" {
  reason = "legacy,\n\tsee 12"
  policy = Policy(Config { waivers: [Waiver { ..waiver(:code("x"), "a.c"), reason }] })
  seen = Finding { ..finding("x", "a.c"), message: "bad\u{1b}[2J" }
  verdict = policy.settle([seen], today()).verdicts[0]
  expect policy.explain(verdict)
    == "a.c:1: silent: x: bad\u{fffd}[2J [excused by 'waive x in a.c': legacy,  see 12]"
  expect verdict.finding == seen
}
