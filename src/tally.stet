// Counts how many of some links are neighbors of a group. A link that shares several zones with the
// group counts once.

import ./layout { Layout }
import ./positions { Positions }

// About what it costs to look up a list of zones and begin to merge them.
const steps_to_merge = 256

// Of the first `seen` links that were added, `count` are in at least one of some zones.
data UnionCount { seen: Size = 0, count: Size = 0 }

pub type Tally {
  // The group of each link that's been added, and how many of those links have no zones.
  pub readonly groups: List<Size> = [],
  unzoned: Size = 0,

  // Each zone's links are kept in two forms, since neither is quick for zones of every size. A
  // small zone's are looked at one by one, which takes a list of their groups. Large zones are
  // merged 64 links at a time, which takes their positions in `groups` as bits.
  by_zone: List<List<Size>>,
  positions: List<Positions>,

  // The last count for each list of zones that's been merged, so that the next goes on from there.
  unions: Map<List<Size>, UnionCount> = Map(),
}

pub fn Tally.new(layout: Layout) -> Tally {
  claim result.is_for(layout) and result.groups.is_empty()

  Tally {
    by_zone: List.filled(layout.zone_count, []),
    positions: List.filled(layout.zone_count, Positions.new()),
  }
}

pub fn Tally.add(edit self, layout: Layout, group: Size) {
  proved require @is_for(layout) and group < layout.zones.size
  claim @is_for(layout) and @groups == old @groups + [group]

  zones = layout.zones[group]
  @groups.push(group)
  if zones.is_empty() { @unzoned += 1 }
  for at, zone in zones {
    invariant every each, members in @by_zone {
      members
        == if zones[..at].has(each) { (old @by_zone)[each] + [group] } else { (old @by_zone)[each] }
    }

    invariant every each, set in @positions {
      are_positions_of(set, each, if zones[..at].has(each) { @groups } else { old @groups }, layout)
    }

    @by_zone[zone].push(group)
    @positions[zone].push(@groups.size - 1)
  }
}

pub fn Tally.near(edit self, layout: Layout, group: Size) -> Size {
  proved require @is_for(layout) and group < layout.zones.size
  claim @is_for(layout) and @groups == old @groups
  claim result == @groups.count(other => layout.are_near(group, other))

  zones = layout.zones[group]
  if zones.is_empty() { return @groups.size }
  merged = @zones_to_merge(zones)
  var count = @unzoned + @count_in_any(layout, zones[..merged])
  for at in merged..zones.size {
    invariant count == count_reached(@groups, zones[..at], layout)

    proof one_more_zone(@groups, zones[..at], zones[at], layout)
    count += @by_zone[zones[at]].count(other => not layout.is_in_any(other, zones[..at]))
  }

  count
}

// How many of a group's zones to take together, which are its largest. The rest are left out if
// their links are quicker to look at one by one, since more groups then share the count.
fn Tally.zones_to_merge(self, zones: [Size]) -> Size {
  proved require not zones.is_empty()
  proved require every zone in zones { zone < @by_zone.size and zone < @positions.size }
  claim 0 < result <= zones.size

  // A look at a link takes about a step for each zone. A merge takes one for each word of a zone,
  // and a few to go through the whole union.
  steps = steps_to_merge + @positions[zones[0]].word_count() + @groups.size / 512
  var merged = zones.size, looks = steps / zones.size
  while merged > 1 and @by_zone[zones[merged - 1]].size <= looks {
    merged -= 1
    looks -= @by_zone[zones[merged]].size
  }

  merged
}

// Counts the links that are in any of these zones.
fn Tally.count_in_any(edit self, layout: Layout, zones: [Size]) -> Size {
  proved require @is_for(layout) and every zone in zones { zone < layout.zone_count }
  claim @is_for(layout) and @groups == old @groups and @unzoned == old @unzoned
  claim result == @groups.count(group => layout.meets(group, zones))

  if zones is [zone] { return @by_zone[zone].size }
  edit union = @unions.get_or_insert(zones, UnionCount {})
  proof positions_agree(@positions, @groups, zones, layout, union.seen, @groups.size)
  union.count += positions.count_union(@positions, zones, union.seen, @groups.size)
  union.seen = @groups.size
  union.count
}

pub spec fn Tally.is_for(self, layout: Layout) -> Bool {
  opaque

  @by_zone.size == layout.zone_count
    and (every group in @groups { group < layout.zones.size })
    and @unzoned == @groups.count(group => layout.has_no_zones(group))
    and (every zone, members in @by_zone { members == members_of(zone, @groups, layout) })
    and @positions.size == layout.zone_count
    and (every zone, set in @positions { are_positions_of(set, zone, @groups, layout) })
    and every zones, union in @unions {
      union.seen <= @groups.size
        and union.count == @groups[..union.seen].count(group => layout.meets(group, zones))
    }
}

spec fn are_positions_of(set: Positions, zone: Int, groups: [Size], layout: Layout) -> Bool {
  set.is_below(groups.size)
    and every at, group in groups { set.has(at) == layout.is_in(group, zone) }
}

spec fn members_of(zone: Int, groups: [Size], layout: Layout) -> [Size] {
  groups.filter(group => layout.is_in(group, zone))
}

spec fn count_new(groups: [Size], earlier: [Size], layout: Layout) -> Int {
  groups.count(group => not layout.meets(group, earlier))
}

// How many of the groups are in one of these zones, or have none.
spec fn count_reached(groups: [Size], zones: [Size], layout: Layout) -> Int {
  groups.count(group => layout.has_no_zones(group) or layout.meets(group, zones))
}

proof fn positions_agree(
  sets: [Positions],
  groups: [Size],
  zones: [Size],
  layout: Layout,
  start: Int,
  end: Int,
) {
  require 0 <= start <= end <= groups.size, every zone in zones { zone < sets.size }
  require every zone, set in sets { are_positions_of(set, zone, groups, layout) }
  claim groups[..end].count(group => layout.meets(group, zones))
    == groups[..start].count(group => layout.meets(group, zones))
      + positions.count_between(sets, zones, start, end)

  if end > start {
    positions_agree(sets, groups, zones, layout, start, end - 1)

    // The last link is in one of the zones just if its position is in one of their sets.
    prove layout.meets(groups[end - 1], zones) == positions.is_in_any(sets, zones, end - 1)
  }
}

proof fn one_more_zone(groups: [Size], earlier: [Size], zone: Size, layout: Layout) {
  claim count_reached(groups, earlier + [zone], layout)
    == count_reached(groups, earlier, layout)
      + count_new(members_of(zone, groups, layout), earlier, layout)
}
