// Ties the numbers by which the code ranks rules to the words in proved.stet.

part of proved

proof fn group_size(policy: Policy, config: Config, name: Text) {
  require policy.is_of(config)
  claim policy.groups.narrowness(:group(name)) == -codes_of(config, name).size

  listed = codes_of(config, name)
  prove every code in listed { policy.groups.selects(:group(name), code) }
  if policy.groups.members.get(name) is some(members) {
    prove every code in members.keys() { listed.has(code) } by { is_listed(config, name, code) }
    pigeonhole(listed, code => code, members.keys())
    pigeonhole(members.keys(), code => code, listed)
  }
}

proof fn is_listed(config: Config, name: Text, code: Text) {
  require any group in config.groups { group.name == name and group.codes.has(code) }
  claim codes_of(config, name).has(code)
}

proof fn same_narrowness(policy: Policy, config: Config, one: Selector, other: Selector) {
  require policy.is_of(config)
  claim is_narrower(config, one, other)
    == (policy.groups.narrowness(one) > policy.groups.narrowness(other))

  if one is :group(name) { group_size(policy, config, name) }

  // Only two groups are compared by size, so both sizes are needed.
  if other is :group(name) { group_size(policy, config, name) }
}

proof fn same_rank(
  policy: Policy,
  config: Config,
  one: Setting,
  other: Setting,
  location: Location,
) {
  require policy.is_of(config)
    and is_in(location.path, location.line, one.region)
    and is_in(location.path, location.line, other.region)
  claim outranks(config, one, other) == levels.overrides(one, other, policy.groups)

  same_narrowness(policy, config, one.codes, other.codes)
}

proof fn winner_for_config(policy: Policy, config: Config, verdict: Verdict, today: Date) {
  require policy.is_of(config) and policy.is_justified(verdict, today)
  claim names_the_winner(config, verdict)

  if verdict.setting is some(at) {
    chosen = config.settings[at]
    prove every other in config.settings {
      if names(config, other.codes, other.region, verdict.finding) {
        outranks(config, chosen, other) == levels.overrides(chosen, other, policy.groups)
          and outranks(config, other, chosen) == levels.overrides(other, chosen, policy.groups)
      }
    } by {
      same_rank(policy, config, chosen, other, verdict.finding.location)
    }
  }
}

proof fn chosen_names_it(policy: Policy, config: Config, verdict: Verdict, today: Date) {
  require policy.is_of(config) and policy.is_justified(verdict, today)
  claim if verdict.setting is some(at) {
    config.settings.get(at) is some(chosen)
      and names(config, chosen.codes, chosen.region, verdict.finding)
  }
}

proof fn cap_for_config(policy: Policy, config: Config, verdict: Verdict, today: Date) {
  require policy.is_of(config) and policy.is_justified(verdict, today)
  claim has_its_own_cap(config, verdict) and passes_over_no_cap(config, verdict)

  same_excuses(policy, config, verdict, today)
  prove every at, cap in config.caps {
    policy.caps.covers(at, verdict.finding, policy.groups)
      == names(config, cap.codes, cap.region, verdict.finding)
  }
}
