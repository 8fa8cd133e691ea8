// Finds the rules that might cover a finding, so that a run needn't try every rule on every one.

import ./codes { Selector }
import ./findings { Finding }
import ./regions { Region, is_boundary, is_spelled_within }

// Under its path, a rule is filed by whatever sets it apart best.
pub type Key = line(Size) | code(Text) | other

pub fn key_for_rule(codes: Selector, region: Region) -> Key {
  if region.lines is some(lines) and lines.first == lines.last { return :line(lines.first) }
  if codes is :code(code) { :code(code) } else { :other }
}

// A rule that covers this finding has one of these keys.
pub fn keys_for_finding(finding: Finding) -> List<Key> {
  [:line(finding.location.line), :code(finding.code), :other]
}

// Holds the rules' positions in a list that the caller keeps.
pub type Index {
  by_path: Map<Text, Map<Key, List<Size>>>,
  pub readonly added: ProofOnly<List<Size>>,
}
  claim every path: Text, key: Key, rule: Size {
    if is_under(@by_path, path, key, rule) { @added.has(rule) }
  }

pub spec fn Index.has(self, path: Str, key: Key, rule: Size) -> Bool {
  is_under(@by_path, path, key, rule)
}

spec fn is_under(
  by_path: Map<Text, Map<Key, List<Size>>>,
  path: Str,
  key: Key,
  rule: Size,
) -> Bool {
  by_path.get(path) is some(by_key) and by_key.get(key) is some(rules) and rules.has(rule)
}

pub fn Index.new() -> Index { Index { by_path: Map(), added: proof_only([]) } }

pub fn Index.add(edit self, path: Str, key: Key, rule: Size) {
  claim @has(path, key, rule) and @added == old @added + [rule]
  claim every other_path: Text, other_key: Key, other: Size {
    if (old self).has(other_path, other_key, other) { @has(other_path, other_key, other) }
  }

  @by_path.get_or_insert(path, Map()).get_or_insert(key, []).push(rule)
  @added = proof_only(@added + [rule])
}

// Returns the rules that have one of these keys, at this path or in a folder above it.
pub fn Index.find(self, path: Str, keys: [Key]) -> List<Size> {
  claim every rule in result { @added.has(rule) }
  claim every outer: Text, rule: Size {
    every key in keys {
      if is_spelled_within(path, outer) and @has(outer, key, rule) { result.has(rule) }
    }
  }

  var found = List<Size>()
  for size in 0..path.size + 1 {
    invariant every outer: Text, rule: Size {
      every key in keys {
        if outer.size < size and is_spelled_within(path, outer) and @has(outer, key, rule) {
          found.has(rule)
        }
      }
    }

    if not is_boundary(path, size) { continue }

    if @by_path.get(path[..size]) is some(by_key) { add_rules(edit found, by_key, keys) }
  }

  found
}

fn add_rules(edit found: List<Size>, by_key: Map<Key, List<Size>>, keys: [Key]) {
  claim every rule in old found { found.has(rule) }
  claim every rule in found {
    (old found).has(rule) or any key in keys { by_key.get(key) is some(rules) and rules.has(rule) }
  }

  claim every key in keys {
    if by_key.get(key) is some(rules) {
      every rule in rules { found.has(rule) }
    }
  }

  for key in keys {
    if by_key.get(key) is some(rules) { found.extend(rules) }
  }
}
