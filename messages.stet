// Puts verdicts, notices and refusals into words. Paths, messages and reasons may be anyone's text,
// so each whole line is made safe to print.

part of waivers

import printf { replace_control_chars }

InvalidRule is Shown {
  fn text(self) -> Text {
    rule = match @rule {
      :group(at) => "groups[{at}]"
      :setting(at) => "settings[{at}]"
      :waiver(at) => "waivers[{at}]"
      :cap(at) => "caps[{at}]"
    }

    line = match @mistake {
      :unknown_code(code) => "{rule} names the code \"{code}\", which isn't listed"
      :unknown_group(name) => "{rule} names the group \"{name}\", which isn't declared"
      :backward_lines(lines) =>
        "{rule} ends on line {lines.last}, before it starts on {lines.first}"
      :no_reason => "{rule} gives no reason"
    }

    printable(line)
  }
}

InvalidBaseline is Shown {
  fn text(self) -> Text {
    line = match self {
      :no_reason => "the baseline gives no reason"
      :past_last_day(day) => "the baseline's last day, {day}, has passed"
      :unknown_code(code) => "the baseline would name the code \"{code}\", which isn't listed"
    }

    printable(line)
  }
}

// Returns a line that gives a finding, its severity and what's responsible for that. The verdict
// has to come from this policy.
pub fn Policy.explain(self, verdict: Verdict) -> Text {
  cause = if verdict.waiver is some(at) {
    "excused by {@name(:waiver(at))}: {@waivers.list[at].reason}"
  } else {
    level = if verdict.setting is some(at) { "set by {@name(:setting(at))}" } else { "the default" }
    if verdict.cap is some(at) { "{level}, capped by {@name(:cap(at))}" } else { level }
  }

  finding = verdict.finding
  column = if finding.column == 0 { "" } else { ":{finding.column}" }
  message = if finding.message.is_empty() { "" } else { ": {finding.message}" }
  line = "{finding.location}{column}: {verdict.severity.name}: {finding.code}{message} [{cause}]"
  printable(line)
}

// Returns a line that says what's wrong with a rule. The notice has to come from this policy.
pub fn Policy.describe(self, notice: Notice) -> Text {
  line = match notice {
    :expired_waiver(at) => {
      day = @waivers.list[at].last_day else panic("only a waiver with a last day expires")
      "{@name(:waiver(at))} expired after {day}"
    }
    :unused_waiver(at) => "{@name(:waiver(at))} excuses nothing"
    :spare_room(spare) => "{@name(:waiver(spare.waiver))} allows {spare.allowed} findings, but excuses only {spare.excused}"
    :missing_findings(short) => {
      noun = if short.expected == 1 { "finding" } else { "findings" }
      "{@name(:waiver(short.waiver))} expected {short.expected} {noun}, but got {short.found}"
    }
    :lowering(attempt) => "{@name(attempt.rule)} can't lower {@name(:setting(attempt.ban))}"
  }

  printable(line)
}

fn Policy.name(self, rule: Rule) -> Text {
  match rule {
    :setting(at) => {
      setting = @settings.list[at]
      rule_text("{setting.level.name} {setting.codes}", setting.region, setting.source)
    }
    :waiver(at) => {
      waiver = @waivers.list[at]
      message = if waiver.message is some(text) { " \"{text}\"" } else { "" }
      rule_text("waive {waiver.codes}{message}", waiver.region, waiver.source)
    }
    :cap(at) => {
      cap = @caps.list[at]
      rule_text("cap {cap.codes}", cap.region, cap.source)
    }
  }
}

fn rule_text(action: Str, region: Region, source: Str) -> Text {
  place = if regions.is_everywhere(region) { "everywhere" } else { "in {region}" }
  origin = if source.is_empty() { "" } else { " ({source})" }
  "'{action} {place}'{origin}"
}

// Tabs and line breaks are common in honest text, so each becomes a space, and not a mark.
fn printable(line: Str) -> Text {
  if line.bytes.all(byte => byte >= ' ') { return replace_control_chars(line) }
  replace_control_chars(line.replace("\t", " ").replace("\n", " ").replace("\r", " "))
}
