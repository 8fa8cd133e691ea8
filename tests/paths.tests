// Checks that regions nest as the folders on a disk do, however their paths are spelled.

import random
import waivers { Config, Lowering, Policy, Region, Setting }
import ./helpers { finding, severities, today, waiver }

test "a ban on a folder above the starting one can't be lowered below it" {
  (above, below) = each(("..", "src"), ("../..", "../src"))
  settings = [
    Setting { level: :forbid, codes: :all, region: Region(above) },
    Setting { level: :allow, codes: :all, region: Region(below) },
  ]

  report = Policy(Config { settings }).settle([finding("leak", "{below}/a.c")], today())
  expect severities(report) == [:error]
  expect report.notices == [:lowering(Lowering { rule: :setting(1), ban: 0 })]
}

test "a waiver for the starting folder, or the one above, excuses nothing outside it" {
  (folder, outside) = each((".", "../lib/a.c"), (".", "/usr/a.h"), ("..", "../../lib/a.c"))
  policy = Policy(Config { waivers: [waiver(:all, folder)] })
  expect severities(policy.settle([finding("leak", outside)], today())) == [:warning]
}

const most_steps = 4

fn draw_path(edit rng: random.Rng) -> Text {
  steps: List<Text> = ["..", "..", "..", ".", "", "a", "a", "ab", "é", "...", "a.."]
  List.filled_by(1 + rng.below(most_steps), _ => steps[rng.below(steps.size)]).join("/")
}

// Returns the folders from the top of a disk to where a path leads. No path names the starting
// folder or one above it, and absolute paths are on another disk, since the package can't know
// where they meet.
fn walk(path: Str) -> List<Text> {
  var here: List<Text> = if path.starts_with("/") {
    ["other disk"]
  } else {
    List.filled(most_steps + 1, "unknown")
  }

  for step in path.split('/') {
    if step == ".." and here.size > 1 { _ = here.pop() }
    if step is not "" | "." | ".." { here.push(step) }
  }

  here
}

// The same for a region. The empty path is everywhere, which is above both disks.
fn way_to(region: Str) -> List<Text> {
  if region.is_empty() { [] } else { walk(region) }
}

fn leads_on(way: [Text], from: [Text]) -> Bool { way.first_items(from.size) == from }

test "rules apply, win, are checked and contradict a ban by where their paths lead" (seed: u64) {
  var rng = random.new(seed)
  for _ in 0..200 {
    compare_with_disk(draw_path(edit rng), draw_path(edit rng), draw_path(edit rng))
  }
}

fn compare_with_disk(strict: Str, lenient: Str, file: Str) {
  run = [finding("leak", file)]
  is_in_strict = leads_on(walk(file), way_to(strict))
  is_in_lenient = leads_on(walk(file), way_to(lenient))
  is_nested = leads_on(way_to(lenient), way_to(strict))
  allow = Setting { level: :allow, codes: :all, region: Region(lenient) }

  waived = Policy(Config { waivers: [waiver(:all, lenient)] }).settle(run, today())
  expect (waived.verdicts[0].waiver is not none) == is_in_lenient

  partial =
    Policy(Config { waivers: [waiver(:all, lenient)] }).settle([], today(), [Region(strict)])
  expect partial.notices.has(:unused_waiver(0)) == (is_nested and not strict.is_empty())

  deny = Setting { level: :deny, codes: :all, region: Region(strict) }
  denied = Policy(Config { settings: [deny, allow] }).settle(run, today())
  expect denied.verdicts[0].setting
    == if is_in_strict and (not is_in_lenient or way_to(lenient).size <= way_to(strict).size) {
      some(0)
    } else if is_in_lenient {
      some(1)
    } else {
      none
    }

  ban = Setting { ..deny, level: :forbid }
  banned = Policy(Config { settings: [ban, allow] }).settle(run, today())
  expect (severities(banned) == [:error]) == is_in_strict
  expect banned.notices.has(:lowering(Lowering { rule: :setting(1), ban: 0 })) == is_nested
}
