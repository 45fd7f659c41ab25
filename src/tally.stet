// Counts how many of some links are neighbors of a group. A link that shares several zones with the
// group counts once, in the first of them.

import ./layout { Layout }

// A zone with up to this many links is quicker to count again than to look up.
const few_links = 32

// How many of a zone's links have been looked at, and how many of those counted.
data Progress { seen: Size = 0, count: Size = 0 }

pub type Tally {
  // The group of each link that's been added.
  pub readonly groups: List<Size> = [],

  // The same for the links in each zone, and how many have no zones.
  by_zone: List<List<Size>>,
  unzoned: Size = 0,

  // How far `count_in_last` has got with each list of zones.
  progress: Map<List<Size>, Progress> = Map(),
}

pub fn Tally.new(layout: Layout) -> Tally {
  claim result.is_for(layout) and result.groups.is_empty()

  Tally { by_zone: List.filled(layout.zone_count, []) }
}

pub fn Tally.add(edit self, layout: Layout, group: Size) {
  proved require @is_for(layout) and group < layout.zones.size
  claim @is_for(layout) and @groups == old @groups + [group]

  zones = layout.zones[group]
  @groups.push(group)
  if zones.is_empty() { @unzoned += 1 }
  for at, zone in zones {
    invariant every each, members in @by_zone {
      members
        == if zones[..at].has(each) { (old @by_zone)[each] + [group] } else { (old @by_zone)[each] }
    }

    @by_zone[zone].push(group)
  }
}

pub fn Tally.near(edit self, layout: Layout, group: Size) -> Size {
  proved require @is_for(layout) and group < layout.zones.size
  claim @is_for(layout) and @groups == old @groups
  claim result == @groups.count(other => layout.are_near(group, other))

  zones = layout.zones[group]
  if zones.is_empty() { return @groups.size }
  var count = @unzoned
  for at in 0..zones.size {
    invariant @is_for(layout) and @groups == old @groups
    invariant count == count_reached(@groups, zones[..at], layout)

    proof one_more_zone(@groups, zones[..at], zones[at], layout)
    count += @count_in_last(layout, zones[..=at])
  }

  count
}

// Counts the links that are in the last of these zones, and in none of the others.
fn Tally.count_in_last(edit self, layout: Layout, zones: [Size]) -> Size {
  proved require @is_for(layout)
    and not zones.is_empty()
    and every zone in zones { zone < layout.zone_count }
  claim @is_for(layout) and @groups == old @groups and @unzoned == old @unzoned
  claim result == count_new(@by_zone[zones[zones.size - 1]], zones[..zones.size - 1], layout)

  earlier = zones[..zones.size - 1]
  members = @by_zone[zones[zones.size - 1]]
  if earlier.is_empty() { return members.size }
  if members.size <= few_links {
    return members.count(group => not layout.is_in_any(group, earlier))
  }

  edit progress = @progress.get_or_insert(zones, Progress {})
  progress.count += members[progress.seen..].count(group => not layout.is_in_any(group, earlier))
  progress.seen = members.size
  progress.count
}

pub spec fn Tally.is_for(self, layout: Layout) -> Bool {
  opaque

  @by_zone.size == layout.zone_count
    and (every group in @groups { group < layout.zones.size })
    and @unzoned == @groups.count(group => layout.has_no_zones(group))
    and (every zone, members in @by_zone { members == members_of(zone, @groups, layout) })
    and every zones, progress in @progress {
      zones.last() is some(zone)
        and @by_zone.get(zone) is some(members)
        and progress.seen <= members.size
        and progress.count == count_new(members[..progress.seen], zones[..zones.size - 1], layout)
    }
}

spec fn members_of(zone: Int, groups: [Size], layout: Layout) -> [Size] {
  groups.filter(group => layout.is_in(group, zone))
}

spec fn count_new(groups: [Size], earlier: [Size], layout: Layout) -> Int {
  groups.count(group => not layout.meets(group, earlier))
}

// How many of the groups are in one of these zones, or have none.
spec fn count_reached(groups: [Size], zones: [Size], layout: Layout) -> Int {
  groups.count(group => layout.has_no_zones(group) or layout.meets(group, zones))
}

proof fn one_more_zone(groups: [Size], earlier: [Size], zone: Size, layout: Layout) {
  claim count_reached(groups, earlier + [zone], layout)
    == count_reached(groups, earlier, layout)
      + count_new(members_of(zone, groups, layout), earlier, layout)
}
