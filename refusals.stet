// Checks a Config's groups and rules, and refuses it for the first mistake.

part of waivers

// A group, a setting, a waiver or a cap, by its position in the Config's list.
pub type GroupOrRule = group(Size) | setting(Size) | waiver(Size) | cap(Size)

pub type Mistake = unknown_code(Text) | unknown_group(Text) | backward_lines(Lines) | no_reason

// The first group or rule of a Config that can't mean what its author wanted.
pub data InvalidRule { rule: GroupOrRule, mistake: Mistake }

fn check_config(config: Config, groups: Groups, listed: Set<Text>) fails InvalidRule {
  claim if succeeds {
    every group in config.groups {
      every code in group.codes { is_known(code, listed) }
    }
  }

  claim if succeeds {
    (every setting in config.settings { setting.region.is_in_order() })
      and every waiver in config.waivers { waiver.region.is_in_order() }
  }

  for at, group in config.groups {
    for code in group.codes { check_code(:group(at), code, listed) }
  }

  for at, setting in config.settings {
    check_scope(:setting(at), setting.codes, setting.region, groups, listed)
  }

  for at, waiver in config.waivers {
    check_scope(:waiver(at), waiver.codes, waiver.region, groups, listed)
    if waiver.reason.is_blank() { fail InvalidRule { rule: :waiver(at), mistake: :no_reason } }
  }

  for at, cap in config.caps { check_scope(:cap(at), cap.codes, cap.region, groups, listed) }
}

fn check_code(rule: GroupOrRule, code: Str, listed: Set<Text>) fails InvalidRule {
  if not is_known(code, listed) { fail InvalidRule { rule, mistake: :unknown_code(code) } }
}

fn is_known(code: Str, listed: Set<Text>) -> Bool { listed.is_empty() or listed.has(code) }

// Each mistake would leave a rule that covers nothing, and so a ban that's never enforced.
fn check_scope(
  rule: GroupOrRule,
  selector: Selector,
  region: Region,
  groups: Groups,
  listed: Set<Text>,
) fails InvalidRule {
  if selector is :code(code) { check_code(rule, code, listed) }
  if selector is :group(name) and not groups.knows(selector) {
    fail InvalidRule { rule, mistake: :unknown_group(name) }
  }

  if region.lines is some(lines) and lines.first > lines.last {
    fail InvalidRule { rule, mistake: :backward_lines(lines) }
  }
}
