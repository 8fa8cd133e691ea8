// The last step of an imaginary linter for C: it has its findings, and settles and prints them.

import time { Date }
import waivers { Config, Finding, Group, Location, Policy, Region, Setting, Waiver }

fn config() -> Config {
  Config {
    codes: ["gets", "leak", "naming", "tabs"],
    groups: [Group { name: "style", codes: ["tabs", "naming"] }],
    settings: [
      Setting { level: :deny, codes: :group("style"), source: "lint.toml:2" },
      Setting { level: :allow, codes: :all, region: Region("vendor"), source: "lint.toml:5" },
      Setting {
        level: :forbid,
        codes: :code("gets"),
        region: Region("src"),
        source: "lint.toml:8",
      },
      // This one comes from a comment in the source file, and can't succeed.
      Setting { level: :allow, codes: :code("gets"), region: Region.of_lines("src/io.c", 10, 30) },
    ],
    waivers: [
      Waiver {
        codes: :code("tabs"),
        region: Region("src/old.c"),
        count: :up_to(2),
        reason: "to be rewritten",
      },
      Waiver {
        codes: :code("leak"),
        region: Region("test"),
        count: :exactly(2),
        reason: "tests the leak check",
      },
      Waiver { codes: :code("naming"), region: Region("src/io.c"), reason: "public API" },
      Waiver {
        codes: :code("naming"),
        region: Region("src/old.c"),
        message: "too short",
        count: :up_to(3),
        reason: "to be rewritten",
      },
      Waiver {
        codes: :code("leak"),
        region: Region("src/io.c"),
        last_day: Date.of(2026, 12, 31),
        reason: "issue 41",
      },
    ],
  }
}

fn findings() -> List<Finding> {
  [
    Finding { code: "tabs", location: Location("src/old.c", 90) },
    Finding { code: "tabs", location: Location("src/old.c", 3) },
    Finding { code: "tabs", location: Location("src/old.c", 4) },
    Finding { code: "naming", location: Location("src/old.c", 7), message: "too short" },
    Finding { code: "gets", location: Location("src/io.c", 12), message: "may overflow" },
    Finding { code: "leak", location: Location("src/io.c", 50), message: "line isn't freed" },
    Finding { code: "leak", location: Location("test/leaks.c", 8) },
    Finding { code: "naming", location: Location("vendor/zip.c", 1) },
  ]
}

// Returns the linter's exit code.
fn print_report(today: Date) -> u8 {
  policy = Policy(config())
  report = policy.settle(findings(), today)

  // A real tool would leave out the silent ones, unless it was asked for them.
  for verdict in report.verdicts { Console.print(policy.explain(verdict)) }
  for notice in report.notices { Console.print("note: {policy.describe(notice)}") }

  if report.count(:error) > 0 { 1 } else { 0 }
}

fn main() -> u8 { print_report(time.date(Clock.now())) }
