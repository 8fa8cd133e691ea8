# Notes

## Rules that must always hold
1. A forbidden finding is always an error, whatever other settings, caps and waivers say.
2. Otherwise the innermost setting that covers a finding sets its level, and is named as the cause,
   even if a cap then lowers it.
3. A finding is capped only by a cap for its own code and place. Adding a cap never turns a finding
   into an error, and never changes how many findings are silent.
4. A waiver excuses only the codes, the region and any message that it names, no more findings than
   its count, and nothing once it has expired. Each finding uses only one waiver.
5. No finding is left standing if the waivers could have been shared out to excuse it as well.
6. Of two waivers that differ only in their last day, reason and source, the one that ends first
   excuses nothing while the other has room.
7. Every finding gets one verdict, and the order in which they arrive never changes the report.
8. A live, checked waiver is reported as missing findings exactly when fewer appeared for it than it
   expects.
9. The list of what was checked never changes a severity. A live waiver that it leaves unchecked is
   never reported as unused, as missing findings or as having spare room, nor dropped or lowered.
10. Deleting the waivers that are reported as unused or expired changes no severity in that run on
    that day. Nor does tightening, either in that run or in a run over everything that has the same
    findings in the checked places. Tightening never widens a waiver.
11. With its baseline added, a Config is accepted, and in the same run on that day every finding that
    isn't forbidden is silent.
12. When the tool's codes are listed, no accepted Config has a group, a setting, a waiver or a cap
    that names another code.

## Other rules that a user would notice
**Groups, settings and refusals**
- Groups that share a name are merged. A group may be empty, and groups don't nest.
- Of two settings with the same scope and level, the first is named as the cause. Of several that
  forbid a finding, the innermost is.
- Within a rule, a refusal names an unlisted code before any other mistake.

**Waivers**
- A waiver's count is for one run. Identical findings count separately, and none is merged.
- When waivers compete, checked ones are used first, then those with an exact count, then the more
  specific (as for settings), then those with a message, then those that last longest, and then the
  first listed. Two that are apart can compete through a third that covers both. Then the one with the
  longer path counts as the inner one, or else the one whose lines start later. This decides how many
  findings each waiver excuses, and never a severity. Where two findings could swap waivers, no rule
  says which gets which.
- A waiver for exactly 0 excuses nothing, and is reported as unused.

**Notices**
- An expired waiver gets no other notice. A live, checked one that excuses nothing is reported as
  unused, even if the findings that it expects appeared. If they didn't, it's then reported as missing
  them too. A notice of spare room stands where the unused one would.
- The notices about the waivers' use come first, in the order of the waivers. Then come the attempts
  to lower by settings, by waivers and by caps, each in the order of the rules and then of the bans.
- An attempt to lower is reported once for each ban that it contradicts, and `deny` inside `forbid` is
  one. A waiver's message makes no difference to whether it's as specific as a ban.

**The list of what was checked**
- `Region.everywhere()` in the list checks everywhere. So it isn't equal to `Region("")`, though a
  rule may use either.
- An entry with an empty path checks nothing, even if it has lines.
- Two entries never add up to check one waiver.

**Baselines**
- A blank reason or a past last day is refused even if the baseline would be empty.
- If a finding's path is a folder, its baseline waiver is for all of that folder, and if the path is
  empty, for everywhere. It's still limited to the finding's code, message and number.
