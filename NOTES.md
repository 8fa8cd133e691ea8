# Notes

## Rules that must always hold
1. A forbidden finding is always an error, whatever other settings, caps and waivers say.
2. Otherwise the innermost setting that covers a finding sets its level, and is named as the cause,
   even if a cap then lowers it.
3. A finding is capped only by a cap for its own code and place. Adding a cap never turns a finding
   into an error, and never changes how many findings are silent.
4. A waiver excuses only the codes, the region and any message that it names, no more findings than
   its count, and nothing once it has expired. Each finding uses only one waiver.
5. No finding is left standing if the waivers could have been shared out to excuse it as well.
6. Of two waivers that differ only in their last day, reason and source, the one that ends first
   excuses nothing while the other has room.
7. Every finding gets one verdict, and the order in which they arrive never changes the report.
8. A live, checked waiver is reported as missing findings exactly when fewer appeared for it than it
   expects.
9. The list of what was checked never changes a severity. A live waiver that it leaves unchecked is
   never reported as unused, as missing findings or as having spare room, nor dropped or lowered.
10. Deleting the waivers that are reported as unused or expired changes no severity in that run on
    that day. Nor does tightening, either in that run or in a run over everything that has the same
    findings in the checked places. Tightening never widens a waiver.
11. With its baseline added, a Config is accepted, and in the same run on that day every finding that
    isn't forbidden is silent.
12. When the tool's codes are listed, no accepted Config has a group, a setting, a waiver or a cap
    that names another code.

## Other rules that a user would notice
**Regions**
- A range includes both of its ends. For scopes finer than a line, a tool can pass byte offsets as the
  lines of both regions and findings.
- `..` has `.`, which has `src`. In a setting, a cap or a waiver, `Region("")` means everywhere.
- Two ranges cross if they share a line and neither contains the other. The one that starts later
  then counts as the inner one.

**Groups, settings and caps**
- Groups that share a name are merged. A group may be empty, and groups don't nest.
- Of two settings with the same scope and level, the first is named as the cause. Of several that
  forbid a finding, the innermost is.
- A cap also lowers an error that comes from a default. Of several caps, the first listed is named,
  even if a waiver then excuses the finding. A capped finding competes for waivers as a warning, and
  goes into a baseline like any other.

**Refusals**
- A refusal names a Config's first mistake: groups come first, then settings, then waivers, then caps,
  each in the order listed. Within a group, it's the first unlisted code. Within a rule, an unlisted
  code comes before its other mistakes.
- An empty list of codes is the same as none. Findings and `code_defaults` aren't checked against it.

**Waivers**
- A waiver's count is for one run. Identical findings count separately, and none is merged.
- A waiver with an empty message covers only findings whose message is empty. One with any message is
  named with it, as in `'waive x "MESSAGE" in a.c'`.
- When waivers compete, checked ones are used first, then those with an exact count, then the more
  specific (as for settings), then those with a message, then those that last longest, and then the
  first listed. Two that are apart can compete through a third that covers both. Then the one with the
  longer path counts as the inner one, or else the one whose lines start later. This decides how many
  findings each waiver excuses, and never a severity. Where two findings could swap waivers, no rule
  says which gets which.
- A finding that's forbidden or already silent has appeared for every exact waiver that covers it.
- A waiver for exactly 0 excuses nothing, and is reported as unused.

**Notices and messages**
- The notices about the waivers' use come first, in the order of the waivers. Then come the attempts
  to lower by settings, by waivers and by caps, each in the order of the rules and then of the bans.
- An expired waiver gets no other notice. A live, checked one that excuses nothing is reported as
  unused, even if the findings that it expects appeared. If they didn't, it's then reported as missing
  them too.
- In every run, a setting or a live waiver is an attempt to lower each ban with which it shares a code
  and a place, if it's at least as specific or crosses the ban's lines. `deny` counts, and another ban
  doesn't. A waiver's message makes no difference to how specific it is here.
- A cap or a live waiver that covers a forbidden finding is an attempt to lower the ban that the
  verdict names. A cap gets no other notice, even if it covers nothing.
- In a message or a refusal, each tab, line feed or carriage return shows as one space, and any other
  unsafe character as `�`. The Report keeps the original. Numbers are in plain digits.

**The list of what was checked**
- `Region.everywhere()` in the list checks everywhere, so it isn't equal to `Region("")`.
- An empty list checks nothing. Nor does an entry with an empty path, even if it has lines.
- Expiry and attempts to lower are reported whatever the list has, and tightening drops an expired
  waiver even if it's unchecked.

**Baselines**
- A baseline's waivers are each for a whole path, and come in order of path, code and message.
- A baseline is refused for a blank reason, then for a last day before today, and then for the first
  waiver that would name an unlisted code. The first two apply even if it would be empty.
- If a finding's path is a folder, its baseline waiver is for all of that folder, and if the path is
  empty, for everywhere. It's still limited to the finding's code, message and number.
