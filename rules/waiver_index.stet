// Looks up the waivers that cover a finding, those that have expired and those that a run checked.

import time { Date }
import ./codes { Groups }
import ./findings { Finding }
import ./by_path as paths { ByPath }
import ./regions { Region, is_spelled_within }
import ./scopes { Scope, Scopes }
import ./waiver { Waiver, was_checked }

pub type Waivers {
  pub readonly list: List<Waiver>,
  pub readonly scopes: Scopes,
  by_path: ByPath,
  // The positions of the waivers, with those that end soonest first.
  by_end: List<Size>,
}
  claim @scopes.list == @list.map(waiver => waiver.scope())
  claim @by_path.is_of(@scopes.list)
  claim are_by_end(@by_end, @list)

spec fn are_by_end(order: [Size], list: [Waiver]) -> Bool {
  (every at in order { at < list.size })
    and (every at in 0..list.size { order.has(at) })
    and every later in 0..order.size {
      every earlier in 0..later { list[order[earlier]].end() <= list[order[later]].end() }
    }
}

pub fn Waivers.new(take list: List<Waiver>) -> Waivers {
  claim result.list == old list

  scopes = Scopes(list.map(waiver => waiver.scope()))
  by_path = ByPath(scopes.list)
  var by_end = List.filled_by(list.size, at => Size(at))
  by_end.sort_by_int(at => list[at].end())
  Waivers { list, scopes, by_path, by_end }
}

// Returns the positions of the waivers that have expired.
pub fn Waivers.expired(self, today: Date) -> [Size] {
  claim every at: Size {
    result.has(at) == (at < @list.size and @list[at].has_expired(today))
  }

  @by_end[..@by_end.partition_point(at => @list[at].has_expired(today))]
}

// Returns the positions of the waivers that cover a finding and haven't expired.
pub fn Waivers.covering(self, finding: Finding, groups: Groups, today: Date) -> List<Size> {
  claim every at in result { @is_live_for(at, finding, groups, today) }
  claim every at in 0..@list.size {
    if @is_live_for(at, finding, groups, today) { result.has(at) }
  }

  // A run keeps this list for each finding, so it's a new one, with no room to spare.
  @scopes.covering(finding, groups).filter(at => not @list[at].has_expired(today))
}

pub spec fn Waivers.is_live_for(
  self,
  at: Size,
  finding: Finding,
  groups: Groups,
  today: Date,
) -> Bool {
  at < @list.size
    and @list[at].scope().covers(finding, groups)
    and if @list[at].last_day is some(day) { today <= day }
}

// Returns the positions of the waivers whose whole regions lie within one that a run checked.
pub fn Waivers.checked_by(self, checked: [Region]) -> Set<Size> {
  claim @are_positions(result)
  claim every at, waiver in @list {
    if waiver.region.is_in_order() { result.has(at) == was_checked(waiver, checked) }
  }

  // A tool may list a folder once for each file in it, and every waiver there would find them all.
  entries = Set.of(checked.filter(region => not region.is_blank)).keys()
  prove every region in entries { checked.has(region) and not region.is_blank }
  places = Scopes(entries.map(region => Scope { codes: :all, region }))
  prove every region in checked { region.is_blank or entries.has(region) }
  prove every at, region in entries { places.list[at].region == region }
  nearby = @near(entries)
  var found = Set<Size>()
  for done, at in nearby {
    invariant @are_positions(found) and every other, waiver in @list {
      if waiver.region.is_in_order() {
        found.has(other) == (nearby[..done].has(other) and was_checked(waiver, checked))
      }
    }

    if places.enclose(@list[at].region) { found.add(at) }
  }

  found
}

pub spec fn Waivers.are_positions(self, positions: Set<Size>) -> Bool {
  every at: Size {
    if positions.has(at) { at < @list.size }
  }
}

// Returns the positions of the waivers whose paths could be within one of these regions.
fn Waivers.near(self, regions: [Region]) -> List<Size> {
  claim every at in result { at < @list.size }
  claim every at, waiver in @list {
    every region in regions {
      if is_spelled_within(waiver.region.path, region.prefix()) { result.has(at) }
    }
  }

  outers = Set.of(regions.map(region => Text(region.prefix()))).keys()
  var nearby = List<Size>()
  for done, outer in outers {
    invariant every at, waiver in @list {
      every each in outers[..done] {
        if is_spelled_within(waiver.region.path, each) { nearby.has(at) }
      }
    }

    nearby.append(@by_path.within(outer, @scopes.list))
  }

  nearby
}
