// Says which links are neighbors, without listing the pairs, of which there may be billions.
//
// Links with the same zones have the same neighbors, so they're taken together as a group. Groups
// and zones are numbered afresh in each round, so nothing is left of a zone that's no longer used.

import ./link { Limit, Link }
import ./rules

pub type Layout {
  // The numbers of each group's zones, starting with those that have the most groups.
  pub readonly zones: List<List<Size>>,
  pub readonly zone_count: Size,
}
  claim every zones in @zones {
    zones.all_distinct(zone => zone) and every zone in zones { zone < @zone_count }
  }

// Takes the names of each group's zones.
pub fn Layout.new(groups: [List<Text>]) -> Layout {
  claim result.zones.size == groups.size
  claim every one in 0..groups.size {
    every other in 0..groups.size {
      result.are_near(one, other) == rules.overlap(groups[one], groups[other])
    }
  }

  var numbers = Map<Text, ()>(), zones = List<List<Size>>()
  for at, names in groups {
    invariant zones.size == at
    invariant every group, own in zones { are_numbered(groups[group], own, numbers) }

    zones.push(number_all(names, edit numbers))
  }

  put_largest_first(edit zones, numbers.size)
  Layout { zones, zone_count: numbers.size }
}

// Returns the numbers of these zones, and gives the next ones to those that have none yet.
fn number_all(names: [Text], edit numbers: Map<Text, ()>) -> List<Size> {
  claim are_numbered(names, result, numbers) and numbers.size >= (old numbers).size
  claim every at in 0..(old numbers).size { numbers.key_at(at) == (old numbers).key_at(at) }

  var zones = List<Size>()
  for name in names { zones.push_unique(numbers.position_or_insert(name, ())) }

  zones
}

spec fn are_numbered(names: [Text], zones: [Size], numbers: Map<Text, ()>) -> Bool {
  zones.all_distinct(zone => zone)
    and (every zone in zones { zone < numbers.size and names.has(numbers.key_at(zone)) })
    and every name in names {
      any zone in zones { numbers.key_at(zone) == name }
    }
}

// Groups that share large zones then begin alike, which lets a Tally count those zones just once.
fn put_largest_first(edit groups: List<List<Size>>, zone_count: Size) {
  proved require every zones in groups {
    every zone in zones { zone < zone_count }
  }

  claim groups.size == (old groups).size
  claim every group, zones in groups { is_permutation(zones, (old groups)[group]) }

  var sizes = List.filled(zone_count, 0)
  for zones in groups {
    for zone in zones { sizes[zone] += 1 }
  }

  for edit zones in groups { zones.sort_by(zone => (-sizes[zone], zone)) }
}

// For each group, the highest amount among its neighbors, given each link's in the links' order.
//
// This and `any` take a list because an index in a closure would have to be proved in here, without
// what the caller knows, and `stet add` would reject it.
pub fn Layout.highest(self, links: Map<Text, Link>, amounts: [Limit]) -> List<Limit> {
  proved require @covers(links) and amounts.size == links.size
  claim result.size == @zones.size
  claim every group, highest in result {
    every at, amount in amounts {
      amount <= highest or not @are_near(group, links.value_at(at).group)
    }
  }

  claim every group, highest in result {
    highest == 0 or any at, amount in amounts {
      amount == highest and @are_near(group, links.value_at(at).group)
    }
  }

  var own = List<Limit>.filled(@zones.size, 0), peaks = Peaks.new(self)
  for at, amount in amounts {
    invariant every done in 0..at { amounts[done] <= own[links.value_at(done).group] }
    invariant every group, most in own {
      most == 0 or any done in 0..at {
        links.value_at(done).group == group and amounts[done] == most
      }
    }

    if amount == 0 { continue }
    group = links.value_at(at).group
    own[group] = max(own[group], amount)
  }

  for group, here in own {
    invariant every near in 0..own.size {
      every done in 0..group {
        own[done] <= peaks.at(self, near) or not @are_near(near, done)
      }
    }

    invariant every near in 0..own.size {
      peaks.at(self, near) == 0
        or any done in 0..group { own[done] == peaks.at(self, near) and @are_near(near, done) }
    }

    peaks.note(self, group, here)
  }

  List.filled_by(@zones.size, group => peaks.near(self, group))
}

// For each group, whether any of its neighbors matches, given which links do in their order.
pub fn Layout.any(self, links: Map<Text, Link>, matches: [Bool]) -> List<Bool> {
  proved require @covers(links) and matches.size == links.size
  claim result.size == @zones.size
  claim every group, found in result {
    found == any at, is_match in matches { is_match and @are_near(group, links.value_at(at).group) }
  }

  @highest(links, matches.map(is_match => if is_match { 1 } else { 0 })).map(most => most > 0)
}

// For each link, the highest amount among its neighbors other than itself. Both lists are in the
// links' order.
pub fn Layout.highest_of_others(self, links: Map<Text, Link>, amounts: [Limit]) -> List<Limit> {
  proved require @covers(links) and amounts.size == links.size
  claim result.size == amounts.size
  claim every at, highest in result {
    @is_highest_outside(highest, links.value_at(at).group, links, amounts, at, at + 1)
  }

  var highest = List<Limit>(), earlier = Peaks.new(self), later = Peaks.new(self)
  for at, amount in amounts {
    invariant every group in 0..@zones.size {
      @is_highest_outside(earlier.at(self, group), group, links, amounts, at, amounts.size)
    }

    group = links.value_at(at).group
    highest.push(earlier.near(self, group))
    earlier.note(self, group, amount)
  }

  for at in reverse 0..amounts.size {
    invariant every group in 0..@zones.size {
      @is_highest_outside(later.at(self, group), group, links, amounts, 0, at)
    }

    invariant every each, most in highest {
      end = if each < at { amounts.size } else { each + 1 }
      @is_highest_outside(most, links.value_at(each).group, links, amounts, each, end)
    }

    group = links.value_at(at).group
    highest[at] = max(highest[at], later.near(self, group))
    later.note(self, group, amounts[at])
  }

  highest
}

// That's the highest amount among the group's neighbors, leaving out those from `start` to `end`.
pub spec fn Layout.is_highest_outside(
  self,
  highest: Limit,
  group: Int,
  links: Map<Text, Link>,
  amounts: [Limit],
  start: Int,
  end: Int,
) -> Bool {
  amounts.size == links.size
    and (every at, amount in amounts {
      amount <= highest or start <= at < end or not @are_near(group, links.value_at(at).group)
    })
    and (highest == 0 or any at, amount in amounts {
      amount == highest and not (start <= at < end) and @are_near(group, links.value_at(at).group)
    })
}

pub spec fn Layout.covers(self, links: Map<Text, Link>) -> Bool {
  every _, link in links { link.group < @zones.size }
}

pub fn Layout.is_in_any(self, group: Int, zones: [Size]) -> Bool {
  claim result == @meets(group, zones)

  @zones.get(group) is some(own) and own.any(zone => zones.has(zone))
}

pub spec fn Layout.meets(self, group: Int, zones: [Size]) -> Bool {
  any zone in zones { @is_in(group, zone) }
}

pub spec fn Layout.is_in(self, group: Int, zone: Int) -> Bool {
  @zones.get(group) is some(own) and any each in own { each == zone }
}

pub spec fn Layout.has_no_zones(self, group: Int) -> Bool {
  @zones.get(group) is some(own) and own.is_empty()
}

// Whether the links of one group are neighbors of those of the other.
pub spec fn Layout.are_near(self, one: Int, other: Int) -> Bool {
  opaque

  claim result or one != other or not (0 <= one < @zones.size)

  @zones.get(one) is some(ours)
    and @zones.get(other) is some(theirs)
    and (ours.is_empty() or theirs.is_empty() or any zone in ours { theirs.has(zone) })
}

pub proof fn nearness_is_mutual(layout: Layout, one: Int, other: Int) {
  about layout.are_near(one, other)
  claim layout.are_near(one, other) == layout.are_near(other, one)
}

// Keeps the highest amount that's been noted near each group, or 0 if none has.
pub type Peaks {
  pub readonly by_zone: List<Limit>,

  // The highest of the groups that have no zones, and the highest of all.
  unzoned: Limit = 0,
  overall: Limit = 0,
}

pub fn Peaks.new(layout: Layout) -> Peaks {
  claim result.by_zone.size == layout.zone_count
  claim every group in 0..layout.zones.size { result.at(layout, group) == 0 }

  Peaks { by_zone: List.filled(layout.zone_count, 0) }
}

// Returns whether that changed anything.
pub fn Peaks.note(edit self, layout: Layout, group: Size, amount: Limit) -> ignorable Bool {
  proved require @by_zone.size == layout.zone_count and group < layout.zones.size
  claim @by_zone.size == layout.zone_count
  claim if result { @room() < (old self).room() } else { identical(self, old self) }
  claim result or every zone in layout.zones[group] { @by_zone[zone] >= amount }
  claim every other in 0..layout.zones.size {
    before = (old self).at(layout, other)
    @at(layout, other) == if layout.are_near(other, group) { max(before, amount) } else { before }
  }

  zones = layout.zones[group]
  var has_risen = raise(edit @overall, amount)
  if zones.is_empty() and raise(edit @unzoned, amount) { has_risen = true }
  for at, zone in zones {
    invariant every each, peak in @by_zone {
      peak
        == if zones[..at].has(each) {
          max((old @by_zone)[each], amount)
        } else {
          (old @by_zone)[each]
        }
    }

    if raise(edit @by_zone[zone], amount) { has_risen = true }
  }

  has_risen
}

fn raise(edit peak: Limit, amount: Limit) -> Bool {
  if amount <= peak { return false }
  peak = amount
  true
}

pub fn Peaks.near(self, layout: Layout, group: Size) -> Limit {
  proved require @by_zone.size == layout.zone_count and group < layout.zones.size
  claim result == @at(layout, group)

  zones = layout.zones[group]
  if zones.is_empty() { return @overall }
  var peak = @unzoned
  for zone in zones { peak = max(peak, @by_zone[zone]) }

  peak
}

pub spec fn Peaks.at(self, layout: Layout, group: Int) -> Limit {
  opaque

  zones = layout.zones.get(group) else return 0
  if zones.is_empty() { @overall } else { @highest_in(zones) }
}

spec fn Peaks.highest_in(self, zones: [Size]) -> Limit {
  claim result >= @unzoned and every zone in zones { result >= (@by_zone.get(zone) else 0) }
  claim result == @unzoned or any zone in zones { result == (@by_zone.get(zone) else 0) }

  last = zones.last() else return @unzoned
  max(@highest_in(zones[..zones.size - 1]), @by_zone.get(last) else 0)
}

// How much further the peaks could rise, in all.
pub spec fn Peaks.room(self) -> Int {
  claim result >= 0

  (40_000 - @unzoned - @overall).units + @by_zone.sum(peak => (20_000 - peak).units)
}
