// Keeps the lowest amount that's been noted near each group, by keeping the lowest in each zone.

import ./decibels { Gain, widest_gain }
import ./layout { Layout }

// An amount has a floor, so that the lows can fall only so often.
pub type Amount = Gain where it >= -widest_gain

pub type Lows {
  pub readonly by_zone: List<Amount>,

  // The lowest of the groups that have no zones, and the lowest of all.
  unzoned: Amount,
  overall: Amount,
}

// Every group starts at the ceiling.
pub fn Lows.new(layout: Layout, ceiling: Amount) -> Lows {
  claim result.by_zone.size == layout.zone_count
  claim every group in 0..layout.zones.size { result.at(layout, group) == ceiling }

  Lows { by_zone: List.filled(layout.zone_count, ceiling), unzoned: ceiling, overall: ceiling }
}

// Returns whether that changed anything.
pub fn Lows.note(edit self, layout: Layout, group: Size, amount: Amount) -> ignorable Bool {
  proved require @by_zone.size == layout.zone_count and group < layout.zones.size
  claim @by_zone.size == layout.zone_count
  claim if result { @total_height() < (old self).total_height() } else { identical(self, old self) }
  claim result or every zone in layout.zones[group] { @by_zone[zone] <= amount }
  claim every other in 0..layout.zones.size {
    before = (old self).at(layout, other)
    @at(layout, other) == if layout.are_near(other, group) { min(before, amount) } else { before }
  }

  zones = layout.zones[group]
  var has_fallen = lower(edit @overall, amount)
  if zones.is_empty() and lower(edit @unzoned, amount) { has_fallen = true }
  for at, zone in zones {
    invariant every each, low in @by_zone {
      low
        == if zones[..at].has(each) {
          min((old @by_zone)[each], amount)
        } else {
          (old @by_zone)[each]
        }
    }

    if lower(edit @by_zone[zone], amount) { has_fallen = true }
  }

  has_fallen
}

fn lower(edit low: Amount, amount: Amount) -> Bool {
  if amount >= low { return false }
  low = amount
  true
}

pub fn Lows.near(self, layout: Layout, group: Size) -> Amount {
  proved require @by_zone.size == layout.zone_count and group < layout.zones.size
  claim result == @at(layout, group)

  zones = layout.zones[group]
  if zones.is_empty() { return @overall }
  var low = @unzoned
  for zone in zones { low = min(low, @by_zone[zone]) }

  low
}

pub spec fn Lows.at(self, layout: Layout, group: Int) -> Amount {
  opaque

  zones = layout.zones.get(group) else return @overall
  if zones.is_empty() { @overall } else { @lowest_in(zones) }
}

spec fn Lows.lowest_in(self, zones: [Size]) -> Amount {
  claim result <= @unzoned and every zone in zones { result <= (@by_zone.get(zone) else @unzoned) }
  claim result == @unzoned or any zone in zones { result == (@by_zone.get(zone) else @unzoned) }

  last = zones.last() else return @unzoned
  min(@lowest_in(zones[..zones.size - 1]), @by_zone.get(last) else @unzoned)
}

// How much further the lows could fall, in all.
pub spec fn Lows.total_height(self) -> Int {
  claim result >= 0

  above_floor(@unzoned) + above_floor(@overall) + @by_zone.sum(low => above_floor(low))
}

spec fn above_floor(amount: Amount) -> Int { amount.units + widest_gain.units }
