# waivers
A Stet package for any tool that reports problems, such as a linter, a compiler or a scanner. Give it your user's settings and waivers and a run's findings. It gives each finding a final severity with the setting responsible, and reports unused waivers, expected findings that never appeared and attempts to lower a forbidden code. It also writes a baseline of waivers for old code, and tightens it as the code improves. It reads no files and no clock.

Add it with `stet add PATH/TO/THIS/FOLDER local/waivers`, and then:

```stet
import time
import local/waivers { Config, Finding, Group, Location, Policy, Region, Setting, Waiver }

fn main() -> u8 {
  policy = Policy(Config {
    codes: ["tabs", "naming", "gets"],
    groups: [Group { name: "style", codes: ["tabs", "naming"] }],
    settings: [
      Setting { level: :deny, codes: :group("style") },
      Setting { level: :allow, codes: :all, region: Region("vendor") },
    ],
    waivers: [
      Waiver { codes: :code("tabs"), region: Region("old.c"), count: :up_to(1), reason: "legacy" },
      Waiver { codes: :code("naming"), region: Region("api.c"), reason: "public names" },
    ],
  })

  findings = [
    Finding { code: "tabs", location: Location("old.c", 9) },
    Finding { code: "tabs", location: Location("old.c", 3) },
  ]

  report = policy.settle(findings, time.date(Clock.now()))
  for verdict in report.verdicts { Console.print(policy.explain(verdict)) }
  for notice in report.notices { Console.print(policy.describe(notice)) }
  if report.count(:error) > 0 { 1 } else { 0 }
}
```
That prints:
```
old.c:3: silent: tabs [excused by 'waive tabs in old.c': legacy]
old.c:9: error: tabs [set by 'deny group style everywhere']
'waive naming in api.c' excuses nothing
```
demo/main.stet shows every kind of notice. Build it with `stet build demo/main.stet -o tmp/demo`.

## Settings
A setting gives a level to some codes (`:code("tabs")`, `:group("style")` or `:all`) in a region. A region is `Region.everywhere()`, a folder or a file such as `Region("src")`, or `Region.of_lines("src/a.c", 10, 30)`, which includes both ends. For scopes finer than a line, pass byte offsets as the lines of both regions and findings.

| Level | Severity | Can an inner setting or a waiver lower it? |
|-|-|-|
| `:allow` | `:silent` | |
| `:warn` | `:warning` | Yes |
| `:deny` | `:error` | Yes |
| `:forbid` | `:error` | No |

The innermost setting wins, except that nothing lowers `:forbid`. In one region, a code beats a group, a smaller group beats a larger one, any group beats `:all`, and a tie goes to the stricter level. Where no setting applies, the Config's `code_defaults` do, and then its `default_severity`, which starts as `:warning`.

`./src//a.c` and `src/a.c` are the same path, and `..` has `.`, which has `src`. But paths are only text here: case counts, only `/` separates names, `../project/src` isn't known to be `src`, and an absolute path is never in a relative folder, not even `.`. **So write the paths of rules and findings from the same starting folder.** Only `Region.everywhere()`, which is the same as `Region("")`, has every path.

## Caps
To see the problems in vendored code without failing the build, cap its folder:

```stet
policy = Policy(Config {
  settings: [Setting { level: :deny, codes: :code("tabs") }],
  caps: [Cap { codes: :all, region: Region("vendor") }],
})
```
Import `Cap` with the other names. A finding there is then explained as:
```
vendor/a.c:3: warning: tabs [set by 'deny tabs everywhere', capped by 'cap all codes in vendor']
```
A cap has codes, a region and perhaps a `source`, as a setting does, but no level. It turns the errors that it covers into warnings, whether they come from a default or a setting, even one that's further in. Warnings and silent findings stay as they are. **No cap lowers `:forbid`.** Such a finding stays an error, and each cap that covers it is reported as an attempt to lower. A cap gets no other notice, even if it covers nothing.

Caps apply before waivers, so a capped finding competes for a waiver as a warning, and goes into a baseline like any other. Adding a cap can therefore move a waiver from a capped finding to another.

## Waivers
A waiver has codes, a region, a reason, a count and perhaps a `last_day`, on which it still works. The count is `:up_to(n)`, `:unlimited`, or `:exactly(n)`, which also expects n findings. The default is `:up_to(1)`.

A waiver that gives a `message` covers only findings with exactly that message, even if it's empty, and is named as `'waive x "MESSAGE" in a.c'`. **Findings with the same path, code and message can't be told apart, and a reworded message no longer matches.**

Overlapping waivers are shared out to excuse as many findings as possible, with errors before warnings. A finding that's already allowed doesn't use one.

An expected finding has appeared if its waiver excused it, or if it was forbidden or already silent. One that's forbidden or silent counts for every exact waiver that covers it. One that another waiver excused doesn't count, since two expectations need two findings.

## The report
`report.verdicts` has each finding with its `severity`, the `setting` that decided its level, the `cap` that lowered it and the `waiver` that excused it, if any. Those three are positions in the Config's lists. Of several caps, the first listed is named, even if a waiver then excuses the finding. The verdicts are sorted by location, so set a finding's `tag` if you need to get back to a record of your own.

| In `report.notices` | Means |
|-|-|
| `:unused_waiver` | It excused nothing. |
| `:spare_room` | A waiver for `:up_to(n)` excused some findings, but fewer than n. |
| `:expired_waiver` | Its last day has passed. |
| `:missing_findings` | Fewer than n findings appeared for a waiver for `:exactly(n)`. |
| `:lowering` | A setting or a waiver contradicts a `:forbid`, and was overruled. One that's less specific than the ban isn't reported, unless their ranges of lines cross, or it's a waiver that covers a forbidden finding. Two ranges cross if they share a line and neither contains the other. A cap is reported only in a run where it covers a forbidden finding. |

Give a rule a `source`, such as `"lint.toml:4"`, to have `explain` and `describe` mention it. Each of those returns one line that's safe to print: each tab, line feed or carriage return in a path, a message or a reason shows as one space, and a terminal code or any other unsafe character as `�`. A refusal's text is shown the same way. The Report keeps the original.

## Runs that check only some files
List the folders and files that the run checked, as in `policy.settle(findings, today, checked: [Region("src/a.c"), Region("lib")])`. With no list it checked everywhere, and with an empty one nothing. A waiver is *checked* if its whole region lies within one entry, so `Region(".")` doesn't check one for everywhere.

An unchecked waiver excuses findings as usual, but is never reported as unused, as missing findings or as having spare room. Expiry and attempts to lower are still reported, and findings outside the list are settled like any other. The list is only of places, so if a run skipped some codes, their waivers will look unused.

## Baselines
To adopt a tool on old code, `policy.baseline(findings, today, "adopted", last_day)` returns the waivers to add after the Config's own. The last day is optional. It takes the findings that end as warnings or errors, except the forbidden ones. For each path, code and message among them, in that order, it gives one waiver for that whole path, for up to as many as there are. If a forbidden finding has the same three, that waiver is reported as an attempt to lower, and the finding stays an error.

It fails with an `InvalidBaseline` for a blank reason, then for a last day before today, and then for the first waiver that would name an unlisted code.

## Tightening
As findings are fixed, `policy.tighten(findings, today)` returns the Config's waivers in their order, with only these changes:
- Expired waivers go.
- Unused ones go too, unless they have an exact count, since that's an expectation.
- One with spare room has its count lowered to what it excused.

It takes the same `checked` list as `settle`, and leaves an unchecked waiver alone unless it has expired. **Pass the list whenever the run skipped files, and don't tighten by a run that skipped codes,** or their waivers will go as unused.

## Refusals
`Policy(config)` fails with an `InvalidRule` for a code that isn't listed, a group that isn't declared, a range that ends before it starts, or a waiver with a blank reason. Its `rule` is the position of the first group, setting, waiver or cap with a mistake, and it prints as `settings[0] names the code "get", which isn't listed`.

**List your tool's codes in the Config's `codes`.** Then no group, setting, waiver or cap may name another. With no list, or an empty one, any code is accepted, and a `:forbid` for a misspelled one forbids nothing. Findings and `code_defaults` are the tool's own, and aren't checked against the list.

## Speed
A million findings under 100,000 waivers for single codes and 20,000 settings take about a second and a half and 800 MB (test/large.stet). Under 20,000 caps, they take about as long. A baseline for a million findings takes two to five seconds each to write, settle and tighten, whether it has a million waivers or 50,000 for one code in one file (test/baseline.stet).

Rules for other files, other lines or other single codes don't slow a finding down (test/growth.stet), and nor do waivers for other messages. These things do:
- **Many rules that overlap.** Write one waiver for 5,000 findings, and not 5,000 that each cover them all, which take about 700 MB. Twice as many take four times that. 20,000 ranges nested in one another take five seconds for as many findings.
- **Many rules for groups.** Each is tried on every finding in its region, so 500 take 20 seconds on a million findings. Each is also compared with every ban around it, code by code. With groups of 500 codes, 100,000 waivers under 20 bans take 25 seconds.
- **Long chains of waivers,** where each shares a finding with the next. One of 50,000 takes under a second, and one of 200,000 takes 12.

A finding that's already silent is tried only against checked, exact waivers that excused fewer than they expect. Those are slow in the same ways: 500 for groups take 11 seconds on a million silent findings.

## What's proved
These hold for every Config and every run. Most are stated in proved.stet, and the rest on `Policy.new`, `settle`, `baseline` and `tighten`.
- `Policy(config)`, `settle`, `baseline` and `tighten` always end, and never panic. Nor do `explain` and `describe` panic on a policy's own report.
- A Config is refused exactly when it has one of the four mistakes above. So once the tool's codes are listed, no accepted Config has a group, a setting, a waiver or a cap that names another.
- A refusal names the first group or rule that has a mistake, in the order groups, settings, waivers, caps. If that one has an unlisted code, the refusal gives the first.
- Every finding gets exactly one verdict, and the order in which they arrive never changes the report.
- A forbidden finding is an error. No cap lowers it, and no waiver excuses it.
- A verdict names the setting that wins by the rules under Settings, and has its severity unless a cap makes it a warning or a waiver makes it silent. A default applies only where no setting does.
- A finding is capped exactly when it would be an error, isn't forbidden, and has a cap for its own code and place. Its verdict names the first such cap, and it's a warning unless a waiver excuses it. No other verdict names a cap.
- Adding caps, anywhere in the list, never turns a finding into an error, and never changes how many findings are silent.
- A waiver excuses no more than its count, only the codes, the region and any message that it names, and nothing after its last day. A verdict has room for only one waiver, and an allowed finding uses none.
- No way of sharing out the waivers excuses more findings. One is left standing only if excusing it would leave another standing instead: an error where it's a warning, or an earlier one of its own severity.
- Deleting any of the waivers that are reported as unused or expired changes no severity in that run on that day. Nor does reordering the waivers, or changing the list of what was checked.
- A waiver is reported as expired exactly when its last day has passed. Until then, a checked one is reported as unused exactly when it excused nothing, as having spare room exactly when it's for up to n and excused some but fewer, and as missing findings exactly when fewer appeared for it than it expects, with all the numbers right. The number that appeared is of all the findings that it covers and no other waiver excused. An unchecked one gets none of those three notices.
- A setting other than a `:forbid`, or a waiver that hasn't expired, is reported as an attempt to lower exactly when it shares a code and a place with a ban and either is at least as specific or crosses its lines, or when it's a waiver that covers a finding which that ban decides. A cap is reported exactly when it covers such a finding.
- A baseline has exactly one waiver for each path, code and message that's left standing and isn't forbidden, in that order, with their number and the given reason and last day. It's refused exactly for the three mistakes under Baselines, in that order, and names the first unlisted code.
- With its baseline added, a Config is accepted, and in the same run on that day every finding that isn't forbidden is silent.
- Tightening makes just the changes under Tightening, so it never widens a waiver, and the Config is still accepted. On that day it changes no severity in any run that has the same findings in the checked waivers' regions, which includes the run itself.

**Where the proofs stop.** They start from the paths in a `Location` or a `Region`, which have already been cleaned. They say that a report has a notice, but not where or how often. They say which findings are excused, but not by which waiver, where several could be used. They set no limit on time or memory, and they assume that memory doesn't run out and that Stet's standard library works as it says.

**Only tested:**
- Which of several waivers is used, and so which is left unused or short, and that the notices come in order and once each. Small worlds are compared with every possible sharing, and crowded ones with a plain search (tests/model.tests). test/large.stet checks every verdict and notice of seven large runs.
- That reordering the settings or the caps changes no severity, and that listing the codes changes no report, against the same worlds.
- The cleaning of paths, and that a waiver whose path is within an entry of the checked list covers nothing outside that entry. Drawn paths are compared with a walk through a disk's folders (tests/paths.tests). Tightened worlds are also settled with other findings outside the list (tests/model.tests).
- By examples: the wording of messages and that each is one line, which of a rule's other mistakes an `InvalidRule` names, and `Report.count`. Every character is tried in the texts of a verdict, a notice and a refusal (tests/messages.tests).

No rule depends on a check at run time.
