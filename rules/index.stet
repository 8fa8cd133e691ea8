// Finds the rules that might apply to a finding, so that a run needn't try them all.

import ./codes { Selector }
import ./regions { Lines, Region, is_boundary, is_spelled_within }

// The 2^scale lines that start at `number << scale`.
pub data Block { scale: Scale, number: Size }

// One block at the largest scale holds every Size.
pub type Scale = Int where 0 <= it <= 57

fn block_at(line: Size, scale: Scale) -> Block { Block { scale, number: line >> scale } }

// The smallest block that holds a range. The range has the block's middle, so two that don't
// overlap never share a block.
fn block_around(lines: Lines) -> Block {
  claim every line: Size {
    if lines.first <= line <= lines.last { block_at(line, result.scale) == result }
  }

  for scale in 0..57 {
    if lines.first >> scale == lines.last >> scale { return block_at(lines.first, scale) }
  }

  block_at(0, 57)
}

// A rule's code, if it has just one, and its message, if it has one.
pub data Topic { code: Text?, message: Text? }

// Under its path, a rule is filed by its topic, and by its lines if it has any.
pub data Key { topic: Topic, block: Block? }

pub fn key_for_rule(codes: Selector, region: Region, message: Text? = none) -> Key {
  Key {
    topic: Topic { code: codes.only_code(), message },
    block: region.lines.map(lines => block_around(lines)),
  }
}

// Whether a rule with this key could be for this line, code and message.
pub spec fn Key.fits(self, line: Size, code: Text?, message: Str) -> Bool {
  (@topic.code is none or @topic.code == code)
    and (@topic.message is none or @topic.message == message)
    and @fits_line(line)
}

spec fn Key.fits_line(self, line: Size) -> Bool {
  if @block is some(block) { block_at(line, block.scale) == block }
}

// The rules for one path, the scales of their blocks, and whether any of them has a message.
type Shelf {
  by_key: Map<Key, List<Size>> = Map(),
  scales: List<Scale> = [],
  has_messages: Bool = false,
}

spec fn Shelf.has(self, key: Key, rule: Size) -> Bool {
  @by_key.get(key) is some(rules)
    and rules.has(rule)
    and (key.topic.message is none or @has_messages)
    and if key.block is some(block) { @scales.has(block.scale) }
}

spec fn Shelf.has_no_repeats(self) -> Bool {
  @scales.all_distinct(scale => scale)
    and (every key: Key {
      if @by_key.get(key) is some(rules) { rules.all_distinct(rule => rule) }
    })
    and every key: Key, other: Key, rule: Size {
      if is_under(@by_key, key, rule) and is_under(@by_key, other, rule) { key == other }
    }
}

fn Shelf.add(edit self, key: Key, rule: Size) {
  claim every other_key: Key, other: Size {
    if (old self).has(other_key, other) { @has(other_key, other) }
  }

  claim every other_key: Key, other: Size {
    is_under(@by_key, other_key, other)
      == (is_under(old @by_key, other_key, other) or (other_key == key and other == rule))
  }

  claim if (old self).has_no_repeats()
      and every other: Key { not is_under(old @by_key, other, rule) } {
    @has_no_repeats()
  }

  @by_key.get_or_insert(key, []).push(rule)
  if key.block is some(block) { @scales.push_unique(block.scale) }
  if key.topic.message is not none { @has_messages = true }
}

// Holds the rules' positions in a list that the caller keeps.
pub type Index { by_path: Map<Text, Shelf>, pub readonly added: ProofOnly<List<Size>> }
  claim every path: Text, key: Key, rule: Size {
    if @by_path.get(path) is some(shelf) and is_under(shelf.by_key, key, rule) { @added.has(rule) }
  }
  claim if @added.all_distinct(rule => rule) { has_no_repeats(@by_path) }

spec fn has_no_repeats(by_path: Map<Text, Shelf>) -> Bool {
  (every path: Text {
    if by_path.get(path) is some(shelf) { shelf.has_no_repeats() }
  })
    and every path: Text, other: Text, rule: Size {
      if is_at(by_path, path, rule) and is_at(by_path, other, rule) { path == other }
    }
}

spec fn is_at(by_path: Map<Text, Shelf>, path: Str, rule: Size) -> Bool {
  by_path.get(path) is some(shelf) and any key: Key { is_under(shelf.by_key, key, rule) }
}

pub spec fn Index.has(self, path: Str, key: Key, rule: Size) -> Bool {
  @by_path.get(path) is some(shelf) and shelf.has(key, rule)
}

spec fn is_under(by_key: Map<Key, List<Size>>, key: Key, rule: Size) -> Bool {
  by_key.get(key) is some(rules) and rules.has(rule)
}

pub fn Index.new() -> Index { Index { by_path: Map(), added: proof_only([]) } }

pub fn Index.add(edit self, path: Str, key: Key, rule: Size) {
  claim @has(path, key, rule) and @added == old @added + [rule]
  claim every other_path: Text, other_key: Key, other: Size {
    if (old self).has(other_path, other_key, other) { @has(other_path, other_key, other) }
  }

  spec before = @by_path
  @by_path.get_or_insert(path, Shelf {}).add(key, rule)
  prove every other_path: Text, other: Size {
    if is_at(@by_path, other_path, other) {
      is_at(before, other_path, other) or (other_path == path and other == rule)
    }
  }

  prove if (@added + [rule]).all_distinct(each => each) {
    @added.all_distinct(each => each) and not @added.has(rule)
  }

  @added = proof_only(@added + [rule])
}

// Returns the rules whose keys fit this line, code and message, at this path or in a folder above.
pub fn Index.find(self, path: Str, line: Size, code: Text?, message: Str = "") -> List<Size> {
  claim every rule in result { @added.has(rule) }
  claim if @added.all_distinct(rule => rule) { result.all_distinct(rule => rule) }
  claim every outer: Text, key: Key, rule: Size {
    if is_spelled_within(path, outer) and key.fits(line, code, message) and @has(outer, key, rule) {
      result.has(rule)
    }
  }

  var found = List<Size>()
  for size in 0..path.size + 1 {
    invariant every outer: Text, key: Key, rule: Size {
      if outer.size < size
          and is_spelled_within(path, outer)
          and key.fits(line, code, message)
          and @has(outer, key, rule) {
        found.has(rule)
      }
    }

    invariant every rule in found {
      any outer: Text { outer.size < size and is_at(@by_path, outer, rule) }
    }

    invariant if @added.all_distinct(rule => rule) { found.all_distinct(rule => rule) }

    if not is_boundary(path, size) { continue }

    shelf = @by_path.get(path[..size]) else continue
    shelf.find(edit found, line, code, message)
  }

  found
}

// Adds the rules whose keys fit this line, code and message.
fn Shelf.find(self, edit found: List<Size>, line: Size, code: Text?, message: Str) {
  claim every rule in old found { found.has(rule) }
  claim every rule in found {
    (old found).has(rule) or any key: Key { is_under(@by_key, key, rule) }
  }

  spec is_fresh = @has_no_repeats()
    and (old found).all_distinct(rule => rule)
    and every key: Key, rule: Size {
      if is_under(@by_key, key, rule) { not (old found).has(rule) }
    }

  claim if is_fresh { found.all_distinct(rule => rule) }

  claim every key: Key, rule: Size {
    if key.fits(line, code, message) and @has(key, rule) { found.has(rule) }
  }

  @find_topic(edit found, line, Topic { code: none, message: none })
  if code is not none { @find_topic(edit found, line, Topic { code, message: none }) }
  if not @has_messages { return }
  @find_topic(edit found, line, Topic { code: none, message })
  if code is not none { @find_topic(edit found, line, Topic { code, message }) }
}

// Adds the rules that are filed under just this topic, and whose blocks have this line.
fn Shelf.find_topic(self, edit found: List<Size>, line: Size, take topic: Topic) {
  claim every rule in old found { found.has(rule) }
  claim every rule in found {
    (old found).has(rule)
      or any key: Key { key.topic == old topic and is_under(@by_key, key, rule) }
  }

  spec is_fresh = @has_no_repeats()
    and (old found).all_distinct(rule => rule)
    and every key: Key, rule: Size {
      if key.topic == old topic and is_under(@by_key, key, rule) { not (old found).has(rule) }
    }

  claim if is_fresh { found.all_distinct(rule => rule) }

  claim every key: Key, rule: Size {
    if key.topic == old topic and key.fits_line(line) and @has(key, rule) { found.has(rule) }
  }

  var key = Key { topic, block: none }
  if @by_key.get(key) is some(rules) { found.extend(rules) }
  for at, scale in @scales {
    invariant key.topic == old topic and every other: Key, rule: Size {
      if other.topic == key.topic and other.fits_line(line) and @has(other, rule) {
        found.has(rule) or (other.block is some(block) and @scales[at..].has(block.scale))
      }
    }

    invariant every rule in found {
      (old found).has(rule) or any other: Key {
        other.topic == old topic
          and is_under(@by_key, other, rule)
          and if other.block is some(block) { @scales[..at].has(block.scale) }
      }
    }

    invariant if is_fresh { found.all_distinct(rule => rule) }

    key.block = block_at(line, scale)
    if @by_key.get(key) is some(rules) { found.extend(rules) }
  }
}
