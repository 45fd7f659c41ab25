// Says which links are neighbors, without listing the pairs, of which there may be billions.
//
// Links with the same zones have the same neighbors, so they're taken together as a group. Groups
// and zones are numbered afresh in each round, so nothing is left of a zone that's no longer used.

import ./link { Limit, Link }
import ./rules

pub type Layout {
  // The numbers of each group's zones, starting with those that have the most groups.
  pub readonly zones: List<List<Size>>,
  pub readonly zone_count: Size,
}
  claim every zones in @zones {
    zones.all_distinct(zone => zone) and every zone in zones { zone < @zone_count }
  }

// Takes the names of each group's zones.
pub fn Layout.new(groups: [List<Text>]) -> Layout {
  claim result.zones.size == groups.size
  claim every one in 0..groups.size {
    every other in 0..groups.size {
      result.are_near(one, other) == rules.overlap(groups[one], groups[other])
    }
  }

  var numbers = Map<Text, ()>(), zones = List<List<Size>>()
  for names in groups {
    var own = List<Size>()
    for name in names { own.push_unique(numbers.position_or_insert(name, ())) }
    zones.push(own)
  }

  put_largest_first(edit zones, numbers.size)
  Layout { zones, zone_count: numbers.size }
}

// Groups that share large zones then begin alike, which lets a Tally count those zones just once.
fn put_largest_first(edit groups: List<List<Size>>, zone_count: Size) {
  var sizes = List.filled(zone_count, 0)
  for zones in groups {
    for zone in zones { sizes[zone] += 1 }
  }

  for edit zones in groups { zones.sort_by(zone => (-sizes[zone], zone)) }
}

// For each group, the highest amount among its neighbors.
pub fn Layout.highest(self, links: Map<Text, Link>, amount: fn(Str, Link) -> Limit) -> List<Limit> {
  proved require @covers(links)
  claim result.size == @zones.size
  claim every group, highest in result {
    every name, link in links {
      amount(name, link) <= highest or not @are_near(group, link.group)
    }
  }

  claim every group, highest in result {
    highest == 0 or any name, link in links {
      amount(name, link) == highest and @are_near(group, link.group)
    }
  }

  var own = List<Limit>.filled(@zones.size, 0), peaks = Peaks.new(self)
  for name, link in links {
    here = amount(name, link)
    if here > 0 { own[link.group] = max(own[link.group], here) }
  }

  for group, here in own { peaks.note(self, group, here) }
  List.filled_by(@zones.size, group => peaks.near(self, group))
}

// For each group, whether any of its neighbors matches.
pub fn Layout.any(self, links: Map<Text, Link>, matches: fn(Str, Link) -> Bool) -> List<Bool> {
  proved require @covers(links)
  claim result.size == @zones.size
  claim every group, found in result {
    found == any name, link in links { matches(name, link) and @are_near(group, link.group) }
  }

  @highest(links, (name, link) => if matches(name, link) { 1 } else { 0 }).map(most => most > 0)
}

pub spec fn Layout.covers(self, links: Map<Text, Link>) -> Bool {
  every _, link in links { link.group < @zones.size }
}

pub fn Layout.is_in_any(self, group: Int, zones: [Size]) -> Bool {
  @zones.get(group) is some(own) and own.any(zone => zones.has(zone))
}

pub spec fn Layout.has_no_zones(self, group: Int) -> Bool {
  @zones.get(group) is some(own) and own.is_empty()
}

// Whether the links of one group are neighbors of those of the other.
pub spec fn Layout.are_near(self, one: Int, other: Int) -> Bool {
  opaque

  @zones.get(one) is some(ours)
    and @zones.get(other) is some(theirs)
    and (ours.is_empty() or theirs.is_empty() or any zone in ours { theirs.has(zone) })
}

// Keeps the highest amount that's been noted near each group, or 0 if none has.
pub type Peaks {
  pub readonly by_zone: List<Limit>,

  // The highest of the groups that have no zones, and the highest of all.
  unzoned: Limit = 0,
  overall: Limit = 0,
}

pub fn Peaks.new(layout: Layout) -> Peaks { Peaks { by_zone: List.filled(layout.zone_count, 0) } }

// Returns whether that changed anything.
pub fn Peaks.note(edit self, layout: Layout, group: Size, amount: Limit) -> ignorable Bool {
  proved require @by_zone.size == layout.zone_count and group < layout.zones.size
  claim @by_zone.size == layout.zone_count
  claim if result { @room() < (old self).room() } else { identical(self, old self) }
  claim every other in 0..layout.zones.size {
    before = (old self).at(layout, other)
    @at(layout, other) == if layout.are_near(other, group) { max(before, amount) } else { before }
  }

  zones = layout.zones[group]
  var has_risen = raise(edit @overall, amount)
  if zones.is_empty() and raise(edit @unzoned, amount) { has_risen = true }
  for zone in zones {
    if raise(edit @by_zone[zone], amount) { has_risen = true }
  }

  has_risen
}

fn raise(edit peak: Limit, amount: Limit) -> Bool {
  if amount <= peak { return false }
  peak = amount
  true
}

pub fn Peaks.near(self, layout: Layout, group: Size) -> Limit {
  proved require @by_zone.size == layout.zone_count and group < layout.zones.size
  claim result == @at(layout, group)

  zones = layout.zones[group]
  if zones.is_empty() { return @overall }
  var peak = @unzoned
  for zone in zones { peak = max(peak, @by_zone[zone]) }
  peak
}

pub spec fn Peaks.at(self, layout: Layout, group: Int) -> Limit {
  opaque

  zones = layout.zones.get(group) else return 0
  if zones.is_empty() { @overall } else { @highest_in(zones) }
}

spec fn Peaks.highest_in(self, zones: [Size]) -> Limit {
  claim result >= @unzoned and every zone in zones { result >= (@by_zone.get(zone) else 0) }
  claim result == @unzoned or any zone in zones { result == (@by_zone.get(zone) else 0) }

  last = zones.last() else return @unzoned
  max(@highest_in(zones[..zones.size - 1]), @by_zone.get(last) else 0)
}

// How much further the peaks could rise, in all.
pub spec fn Peaks.room(self) -> Int {
  claim result >= 0

  (20_000 - @unzoned - @overall).units + @by_zone.sum(peak => (10_000 - peak).units)
}
