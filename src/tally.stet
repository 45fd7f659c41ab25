// Counts how many of some links are neighbors of a group. A link that shares several zones with the
// group counts once, in the first of them.

import ./layout { Layout }

// A zone with up to this many links is quicker to count again than to look up.
const few_links = 32

// How many of a zone's links have been looked at, and how many of those counted.
data Progress { seen: Size = 0, count: Size = 0 }

pub type Tally {
  // The group of each link that's been added.
  pub readonly groups: List<Size> = [],

  // The same for the links in each zone, and how many have no zones.
  by_zone: List<List<Size>>,
  unzoned: Size = 0,

  // How far `count_in_last` has got with each list of zones.
  progress: Map<List<Size>, Progress> = Map(),
}

pub fn Tally.new(layout: Layout) -> Tally {
  claim result.is_for(layout) and result.groups.is_empty()

  Tally { by_zone: List.filled(layout.zone_count, []) }
}

pub fn Tally.add(edit self, layout: Layout, group: Size) {
  proved require @is_for(layout) and group < layout.zones.size
  claim @is_for(layout) and @groups == old @groups + [group]

  zones = layout.zones[group]
  @groups.push(group)
  if zones.is_empty() { @unzoned += 1 }
  for zone in zones { @by_zone[zone].push(group) }
}

pub fn Tally.near(edit self, layout: Layout, group: Size) -> Size {
  proved require @is_for(layout) and group < layout.zones.size
  claim @is_for(layout) and @groups == old @groups
  claim result == @groups.count(other => layout.are_near(group, other))

  zones = layout.zones[group]
  if zones.is_empty() { return @groups.size }
  var count = @unzoned
  for at in 0..zones.size { count += @count_in_last(layout, zones[..=at]) }
  count
}

// Counts the links that are in the last of these zones, and in none of the others.
fn Tally.count_in_last(edit self, layout: Layout, zones: [Size]) -> Size {
  earlier = zones[..zones.size - 1]
  members = @by_zone[zones[zones.size - 1]]
  if members.size <= few_links {
    return members.count(group => not layout.is_in_any(group, earlier))
  }

  edit progress = @progress.get_or_insert(zones, Progress {})
  progress.count += members[progress.seen..].count(group => not layout.is_in_any(group, earlier))
  progress.seen = members.size
  progress.count
}

pub spec fn Tally.is_for(self, layout: Layout) -> Bool {
  opaque

  @by_zone.size == layout.zone_count
    and (every group in @groups { group < layout.zones.size })
    and @unzoned == @groups.count(group => layout.has_no_zones(group))
    and every zone, members in @by_zone {
      members == @groups.filter(group => layout.is_in_any(group, [zone]))
    }
}
