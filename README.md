# waivers
A Stet package for any tool that reports problems, such as a linter, a compiler or a scanner. Give it your user's settings and waivers and a run's findings. It gives each finding a final severity with the setting responsible, and reports unused waivers, expected findings that never appeared and attempts to lower a forbidden code. It also writes a baseline of waivers for old code, and tightens it as the code improves. It reads no files and no clock.

Add it with `stet add PATH/TO/THIS/FOLDER local/waivers`, and then:

```stet
import time
import local/waivers { Config, Finding, Group, Location, Policy, Region, Setting, Waiver }

fn main() -> u8 {
  policy = Policy(Config {
    codes: ["tabs", "naming", "gets"],
    groups: [Group { name: "style", codes: ["tabs", "naming"] }],
    settings: [
      Setting { level: :deny, codes: :group("style") },
      Setting { level: :allow, codes: :all, region: Region("vendor") },
    ],
    waivers: [
      Waiver { codes: :code("tabs"), region: Region("old.c"), count: :up_to(1), reason: "legacy" },
      Waiver { codes: :code("naming"), region: Region("api.c"), reason: "public names" },
    ],
  })

  findings = [
    Finding { code: "tabs", location: Location("old.c", 9) },
    Finding { code: "tabs", location: Location("old.c", 3) },
  ]

  report = policy.settle(findings, time.date(Clock.now()))
  for verdict in report.verdicts { Console.print(policy.explain(verdict)) }
  for notice in report.notices { Console.print(policy.describe(notice)) }
  if report.count(:error) > 0 { 1 } else { 0 }
}
```
That prints:
```
old.c:3: silent: tabs [excused by 'waive tabs in old.c': legacy]
old.c:9: error: tabs [set by 'deny group style everywhere']
'waive naming in api.c' excuses nothing
```
demo/main.stet shows every kind of notice. Build it with `stet build demo/main.stet -o tmp/demo`.

## Settings
A setting gives a level to some codes (`:code("tabs")`, `:group("style")` or `:all`) in a region. A region is `Region.everywhere()`, a folder or a file such as `Region("src")`, or `Region.of_lines("src/a.c", 10, 30)`, which includes both ends. For scopes finer than a line, pass byte offsets as the lines of both regions and findings.

| Level | Severity | Can an inner setting or a waiver lower it? |
|-|-|-|
| `:allow` | `:silent` | |
| `:warn` | `:warning` | Yes |
| `:deny` | `:error` | Yes |
| `:forbid` | `:error` | No |

The innermost setting wins, except that nothing lowers `:forbid`. In one region, a code beats a group, a smaller group beats a larger one, any group beats `:all`, and a tie goes to the stricter level. Where no setting applies, the Config's `code_defaults` do, and then its `default_severity`, which starts as `:warning`.

`./src//a.c` and `src/a.c` are the same path, and `..` has `.`, which has `src`. But paths are only text here: case counts, only `/` separates names, `../project/src` isn't known to be `src`, and an absolute path is never in a relative folder, not even `.`. **So write the paths of rules and findings from the same starting folder.** Only `Region.everywhere()` has every path. In a setting, a cap or a waiver, `Region("")` means the same.

## Caps
To see the problems in vendored code without failing the build, cap its folder:

```stet
policy = Policy(Config {
  settings: [Setting { level: :deny, codes: :code("tabs") }],
  caps: [Cap { codes: :all, region: Region("vendor") }],
})
```
Import `Cap` with the other names. A finding there is then explained as:
```
vendor/a.c:3: warning: tabs [set by 'deny tabs everywhere', capped by 'cap all codes in vendor']
```
A cap has codes, a region and perhaps a `source`, as a setting does, but no level. It turns the errors that it covers into warnings, whether they come from a default or a setting, even one that's further in. Warnings and silent findings stay as they are. **No cap lowers `:forbid`.** Such a finding stays an error, and each cap that covers it is reported as an attempt to lower. A cap gets no other notice, even if it covers nothing.

Caps apply before waivers, so a capped finding competes for a waiver as a warning, and goes into a baseline like any other. Adding a cap can therefore move a waiver from a capped finding to another.

## Waivers
A waiver has codes, a region, a reason, a count and perhaps a `last_day`, on which it still works. The count is `:up_to(n)`, `:unlimited`, or `:exactly(n)`, which also expects n findings. The default is `:up_to(1)`.

A waiver that gives a `message` covers only findings with exactly that message, even if it's empty, and is named as `'waive x "MESSAGE" in a.c'`. **Findings with the same path, code and message can't be told apart, and a reworded message no longer matches.**

Overlapping waivers are shared out to excuse as many findings as possible, with errors before warnings. A finding that's already allowed doesn't use one.

**To renew a waiver,** give it a later `last_day` or none, or add the same waiver again with one. Of waivers that are otherwise equally good, the one that lasts longest is used first, and one with no last day lasts longest of all. So the old one excuses only what the new one has no room for. If that's nothing, it's reported as unused, and tightening drops it. Renew an `:exactly(n)` in place, since a second one would expect n more findings.

**A wider waiver doesn't renew a more specific one.** One for `src/a.c` is used before one for `src` that outlasts it, so tightening can drop the wider one, and the earlier deadline stands. Likewise, a waiver that's checked, has an exact count or gives a message is used before one that only lasts longer.

An expected finding has appeared if its waiver excused it, or if it was forbidden or already silent. One that's forbidden or silent counts for every exact waiver that covers it. One that another waiver excused doesn't count, since two expectations need two findings.

## The report
`report.verdicts` has each finding with its `severity`, the `setting` that decided its level, the `cap` that lowered it and the `waiver` that excused it, if any. Those three are positions in the Config's lists. Of several caps, the first listed is named, even if a waiver then excuses the finding. The verdicts are sorted by location, so set a finding's `tag` if you need to get back to a record of your own.

| In `report.notices` | Means |
|-|-|
| `:unused_waiver` | It excused nothing. |
| `:spare_room` | A waiver for `:up_to(n)` excused some findings, but fewer than n. |
| `:expired_waiver` | Its last day has passed. |
| `:missing_findings` | Fewer than n findings appeared for a waiver for `:exactly(n)`. |
| `:lowering` | A setting or a waiver contradicts a `:forbid`, and was overruled. One that's less specific than the ban isn't reported, unless their ranges of lines cross, or it's a waiver that covers a forbidden finding. Two ranges cross if they share a line and neither contains the other. A cap is reported only in a run where it covers a forbidden finding. |

Give a rule a `source`, such as `"lint.toml:4"`, to have `explain` and `describe` mention it. Each of those returns one line that's safe to print: each tab, line feed or carriage return in a path, a message or a reason shows as one space, and a terminal code or any other unsafe character as `�`. A refusal's text is shown the same way. The Report keeps the original.

## Runs that check only some files
List the folders and files that the run checked, as in `policy.settle(findings, today, checked: [Region("src/a.c"), Region("lib")])`. With no list it checked everywhere, and with an empty one nothing. An empty path in the list, as from a last line feed, checks nothing, unlike `Region.everywhere()`. A waiver is *checked* if its whole region lies within one entry, so `Region(".")` doesn't check one for everywhere.

An unchecked waiver excuses findings as usual, but is never reported as unused, as missing findings or as having spare room. Expiry and attempts to lower are still reported, and findings outside the list are settled like any other. The list is only of places, so if a run skipped some codes, their waivers will look unused.

## Baselines
To adopt a tool on old code, `policy.baseline(findings, today, "adopted", last_day)` returns the waivers to add after the Config's own. The last day is optional. It takes the findings that end as warnings or errors, except the forbidden ones. For each path, code and message among them, in that order, it gives one waiver for that whole path, for up to as many as there are. If a forbidden finding has the same three, that waiver is reported as an attempt to lower, and the finding stays an error.

It fails with an `InvalidBaseline` for a blank reason, then for a last day before today, and then for the first waiver that would name an unlisted code.

## Tightening
As findings are fixed, `policy.tighten(findings, today)` returns the Config's waivers in their order, with only these changes:
- Expired waivers go.
- Unused ones go too, unless they have an exact count, since that's an expectation.
- One with spare room has its count lowered to what it excused.

It takes the same `checked` list as `settle`, and leaves an unchecked waiver alone unless it has expired. **Pass the list whenever the run skipped files, and don't tighten by a run that skipped codes,** or their waivers will go as unused.

## Refusals
`Policy(config)` fails with an `InvalidRule` for a code that isn't listed, a group that isn't declared, a range that ends before it starts, or a waiver with a blank reason. Its `rule` is the position of the first group, setting, waiver or cap with a mistake, and it prints as `settings[0] names the code "get", which isn't listed`.

**List your tool's codes in the Config's `codes`.** Then no group, setting, waiver or cap may name another. With no list, or an empty one, any code is accepted, and a `:forbid` for a misspelled one forbids nothing. Findings and `code_defaults` are the tool's own, and aren't checked against the list.

## Speed
A million findings under 100,000 waivers for single codes and 20,000 settings take about a second and a half and 800 MB (test/large.stet). Under 20,000 caps, they take about as long. A baseline for a million findings takes two to five seconds each to write, settle and tighten, whether it has a million waivers or 50,000 for one code in one file (test/baseline.stet). Waivers that have just enough room, as tightening and baselines leave them, take about as long as others (test/used_up.stet and test/drawn.stet).

Rules for other files, other lines or other single codes don't slow a finding down (test/growth.stet), and nor do waivers for other messages. So make one Policy, and settle each file as it changes, with just that file as `checked`. Rules for other files that get no notice don't slow such a run down: 10,000 runs under a baseline of 50,000 waivers take under a tenth of a second in all (test/one_file.stet). `Policy(config)`, `baseline` and `tighten` still go through every waiver.

These things are slow:
- **Many rules that overlap.** Write one waiver for 5,000 findings, and not 5,000 that each cover them all, which take about 700 MB. Twice as many take four times that. 20,000 ranges nested in one another take five seconds for as many findings.
- **Many rules for groups.** Each is tried on every finding in its region, so 500 take 20 seconds on a million findings. `Policy(config)` also compares each with every ban around it, code by code. With groups of 500 codes, 100,000 waivers under 20 bans take 25 seconds.
- **Long chains of waivers,** where each shares a finding with the next. One of 50,000 takes under a second, and one of 200,000 takes 12.

A finding that's already silent is tried only against checked, exact waivers that excused fewer than they expect. Those are slow in the same ways: 500 for groups take 11 seconds on a million silent findings.

## What's proved
These hold for every Config and every run, within the limits that follow them. Most are stated in proved.stet, and the rest on `Policy.new`, `settle`, `baseline` and `tighten`. Here a *ban* is a `:forbid` setting, and a finding is *left standing* if it ends as a warning or an error.

**Every call**
- `Policy(config)`, `settle`, `baseline` and `tighten` always end, and never panic. `explain` and `describe` never panic on a policy's own report.
- A Config is refused exactly when it has one of the four mistakes under Refusals. So once the tool's codes are listed, an accepted Config has no group or rule that names another.
- A refusal names the first group or rule with a mistake, looking at groups, then settings, waivers and caps. If that one has unlisted codes, it gives the first.
- Every finding gets exactly one verdict. The order in which findings arrive never changes the report.

**Settings and caps**
- A forbidden finding is an error. No cap lowers it, and no waiver excuses it.
- A verdict names the setting that wins by the rules under Settings. Where two ranges of lines cross, the one that starts later counts as the inner one. A default applies only where no setting does.
- A finding has the severity of that setting or default, unless a cap makes it a warning or a waiver makes it silent.
- A finding is capped exactly when it would be an error, isn't forbidden, and has a cap for its own code and place. Its verdict names the first such cap, and no other verdict names one.
- Adding caps never turns a finding into an error, and never changes how many findings are silent. It can change which ones are.

**Waivers**
- A waiver excuses no more than its count, and nothing after its last day. It excuses only findings with its codes, its region and its message, if it has one.
- A finding uses at most one waiver, and one that's already silent uses none.
- The waivers excuse as many findings as they possibly can. Where they can't excuse all, errors go before warnings, and then earlier findings in the report before later ones.
- Deleting waivers that are reported as unused or expired changes no severity in that run on that day.
- Reordering the waivers changes no severity, and nor does changing the list of what was checked.

**Notices**
- A waiver is reported as expired exactly when its last day has passed.
- A waiver gets the next three notices only if it's checked and hasn't expired. Then it gets each exactly when it applies, with the right numbers:
  - Unused: it excused nothing.
  - Spare room: it's for up to n, and excused some findings but fewer than n.
  - Missing findings: it expects n, and covers fewer than n findings that no other waiver excused.
- An attempt to lower a ban is reported in these cases, and no others:
  - A setting or a waiver shares a code and a place with the ban, and either is at least as specific or crosses its lines. Another ban doesn't count, and nor does an expired waiver.
  - A cap, or a waiver that hasn't expired, covers a finding whose verdict names the ban.

**Baselines and tightening**
- A baseline has one waiver for each path, code and message among the findings that are left standing and aren't forbidden, and no others. They come in that order. Each is for up to as many findings as there are, with the given reason and last day.
- A baseline is refused exactly for the three mistakes under Baselines, in that order. Of several unlisted codes, it names the first.
- With its baseline added, a Config is accepted. In the same run on that day, every finding that isn't forbidden is then silent.
- Tightening makes just the changes under Tightening. So it never widens a waiver, and the Config is still accepted.
- If a run lists paths, a waiver that hasn't expired and lies within none of them is never reported as unused or as having spare room, and tightening keeps it as it is. An empty path counts as no place.
- Tightening changes no severity in that run on that day. Nor does it in another run that day, if the checked waivers' regions have the same findings.

**Where the proofs stop**
- They start from paths that are already cleaned. So it's only tested that a rule for `src` applies to `./src//a.c`, even if the rule is a ban.
- They say which findings are excused, but not by which waiver, where several could be used. So they don't say which of those waivers is reported as unused, as having spare room or as missing findings, or which one tightening drops.
- They compare runs on one day only. Deleting or tightening can leave a finding to a waiver that will expire, where it had one that would last.
- They say that a report has a notice, but not where or how often.
- They set no limit on time or memory. They assume that memory doesn't run out, and that Stet's standard library works as it says.

**Only tested**
- Which of several waivers is used, such as a renewed one before the old, and that the notices come in order and once each. Small Configs and runs are compared with every way to share out the waivers, and crowded ones with a plain search (tests/model.tests). test/large.stet checks every verdict and notice of seven large runs.
- That reordering the settings or the caps changes no severity, and that listing the codes changes no report (tests/model.tests).
- The cleaning of paths, and that a checked waiver covers nothing outside the places that the run checked. Drawn paths are compared with a walk through a disk's folders (tests/paths.tests). Tightened Configs are also settled with other findings outside those places (tests/model.tests).
- `Report.count`, the wording of messages, that each is one line, and which mistake a refusal names if it isn't an unlisted code. These are tested by examples, and every character is tried in a verdict, a notice and a refusal (tests/messages.tests).

No rule depends on a check at run time.
