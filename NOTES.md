# Notes

## Open questions about the spec
- **Is `Region.everywhere()` an empty path, in the list of what was checked?** The ticket has an empty
  path there check nothing, and doesn't mention it. A caller who writes it means everywhere, so it
  still checks everywhere. It's therefore not equal to `Region("")`, though a rule may use either.

## Rules that must always hold
1. A forbidden finding is always an error, whatever other settings, caps and waivers say.
2. Otherwise the innermost setting that covers a finding sets its level, and is named as the cause,
   even if a cap then lowers it.
3. A waiver for three findings excuses at most three, and each finding uses only one waiver.
4. A waiver excuses only the codes, the region and any message that it names, and nothing once it has
   expired.
5. Every finding gets one verdict, and the order in which they arrive never changes the report.
6. Deleting the waivers that are reported as unused or expired changes no finding's severity.
7. No finding is left standing if the waivers could have been shared out to excuse it as well.
8. When the tool's codes are listed, no accepted Config has a group, a setting, a waiver or a cap that
   names another code.
9. A checked waiver is reported as missing findings exactly when fewer appeared for it than it
   expects. An unchecked one is never reported as unused, as missing findings or as having spare room.
10. With its baseline added, a Config is accepted, and in the same run on that day every finding that
    isn't forbidden is silent.
11. Tightening never widens a waiver, and changes no severity on that day: neither in that run, nor in
    a run over everything that has the same findings in the checked places.
12. The list of what was checked never changes a severity.
13. A finding is capped only by a cap for its own code and place.
14. Adding a cap never turns a finding into an error, and never changes how many findings are silent.
15. A run that lists only some folders and files never has a live waiver for another place reported as
    unused, dropped or lowered.
16. Of two waivers that differ only in their last day, reason and source, the one that ends first excuses
    nothing while the other has room.

## Other rules that a user would notice
- Where two ranges of lines cross, the one that starts later counts as the inner one. That decides
  between two settings, but a rule that crosses a ban is an attempt to lower it either way.
- Of two settings with the same scope and level, the first is named as the cause. Of several that
  forbid a finding, the innermost is.
- Groups that share a name are merged. A group may be empty, and groups don't nest.
- A refusal names a Config's first mistake: groups come first, then settings, then waivers, then caps,
  each in the order listed. Within a group, it's the first unlisted code. Within a rule, an unlisted
  code comes before its other mistakes.
- An expected finding is a waiver with an exact count. One for exactly 0 excuses nothing, and is
  reported as unused.
- No waiver excuses a forbidden code, and `deny` inside `forbid` is an attempt to lower it.
- A waiver works on its last day.
- A setting whose region contains a ban's and is larger, or that has the ban's own region and less
  specific codes, isn't an attempt to lower it.
- A waiver's count is for one run. Identical findings count separately, and none is merged.
- Among findings of one severity, waivers go to the first in the report's order that they can.
- When waivers compete, checked ones are used first, then those with an exact count, then the more
  specific (as for settings), then those with a message, then those that last longest, and then the
  first listed. Two that are apart can compete through a third that covers both. Then the one with the
  longer path counts as the inner one, or else the one whose lines start later. This decides how many
  findings each waiver excuses, and never a severity. Where two findings could swap waivers, no rule
  says which gets which.
- An expired waiver gets no other notice. A live, checked one that excuses nothing is reported as
  unused, even if the findings that it expects appeared. If they didn't, it's then reported as missing
  them too. A notice of spare room stands where the unused one would.
- An attempt to lower is reported once for each ban that it contradicts. A waiver that's less specific
  than a ban, and doesn't cross it, is reported only in a run where it covers a finding that the ban
  decides.
- Every cap that covers a forbidden finding is reported, and not just the first. Those notices come
  last, in the order of the caps and then of the bans.
- A waiver's message makes no difference to whether it's as specific as a ban.
- A waiver for everywhere is checked only by a run that checked everywhere, since `.` lacks absolute
  paths and those above it. Two entries of the list never add up to check one waiver.
- An entry of that list with an empty path checks nothing, even if it has lines.
- A blank reason or a past last day is refused even if the baseline would be empty.
- If a finding's path is a folder, its baseline waiver is for all of that folder, and if the path is
  empty, for everywhere. It's still limited to the finding's code, message and number.
