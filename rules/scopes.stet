// What a setting, a cap or a waiver applies to: some codes in a region, perhaps with one message.

import ./codes { Groups, Selector }
import ./findings { Finding }
import ./index { Index, key_for_rule }
import ./regions { Region, lies_within }

pub data Scope { codes: Selector, region: Region, message: Text? = none }

pub fn Scope.covers(self, finding: Finding, groups: Groups) -> Bool {
  @region.has(finding.location)
    and groups.selects(@codes, finding.code)
    and (@message is none or @message == finding.message)
}

// Greater for an inner region, and within one region for fewer codes. A message doesn't count.
pub type Specificity = (Int, Int, Int, Int)

pub fn Scope.specificity(self, groups: Groups) -> Specificity {
  (folder_depth, first_line, negated_last_line) = @region.depth()
  (folder_depth, first_line, negated_last_line, groups.narrowness(@codes))
}

// The scopes of a list of rules, in the same order.
pub type Scopes { pub readonly list: List<Scope>, index: Index }
  claim every at, scope in @list { is_filed(@index, scope, at) }
  claim every at in @index.added { at < @list.size }
  claim @index.added.all_distinct(at => at)

spec fn is_filed(index: Index, scope: Scope, at: Size) -> Bool {
  index.has(scope.region.prefix(), key_for_rule(scope.codes, scope.region, scope.message), at)
}

pub fn Scopes.new(take list: List<Scope>) -> Scopes {
  claim result.list == old list

  var index = Index()
  for at, scope in list {
    index.add(scope.region.prefix(), key_for_rule(scope.codes, scope.region, scope.message), at)
  }

  Scopes { list, index }
}

// Returns the positions of exactly the scopes that cover a finding, once each.
pub fn Scopes.covering(self, finding: Finding, groups: Groups) -> List<Size> {
  claim result.all_distinct(at => at)
  claim every at in result { at < @list.size and @list[at].covers(finding, groups) }
  claim every at, scope in @list {
    if scope.covers(finding, groups) { result.has(at) }
  }

  location = finding.location
  var nearby = @index.find(location.path, location.line, finding.code, finding.message)
  nearby.retain(at => @list[at].covers(finding, groups))
  nearby
}

// Whether all of a region is in that of one scope. Only scopes for all codes and messages count.
pub fn Scopes.enclose(self, region: Region) -> Bool {
  claim if every scope in @list { scope.codes == :all and scope.message is none } {
    if region.is_in_order() {
      result == any scope in @list { lies_within(region, scope.region) }
    }
  }

  nearby = @index.find(region.path, region.lines?.first else 0, none)
  nearby.any(at => lies_within(region, @list[at].region))
}
