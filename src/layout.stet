// Says which links are neighbors, without listing the pairs, of which there may be billions.
//
// Links with the same zones have the same neighbors, so they're taken together as a group. Groups
// and zones are numbered afresh in each round, so nothing is left of a zone that's no longer used.

import ./decibels { widest_gain }
import ./link { Limit, Link }
import ./lows { Amount, Lows }
import ./rules

pub type Layout {
  // The numbers of each group's zones, starting with those that have the most groups.
  pub readonly zones: List<List<Size>>,
  pub readonly zone_count: Size,
}
  claim every zones in @zones {
    zones.all_distinct(zone => zone) and every zone in zones { zone < @zone_count }
  }

// Takes the names of each group's zones.
pub fn Layout.new(groups: [List<Text>]) -> Layout {
  claim result.zones.size == groups.size
  claim every one in 0..groups.size {
    every other in 0..groups.size {
      result.are_near(one, other) == rules.overlap(groups[one], groups[other])
    }
  }

  var numbers = Map<Text, ()>(), zones = List<List<Size>>()
  for at, names in groups {
    invariant zones.size == at
    invariant every group, own in zones { are_numbered(groups[group], own, numbers) }

    zones.push(number_all(names, edit numbers))
  }

  put_largest_first(edit zones, numbers.size)
  Layout { zones, zone_count: numbers.size }
}

// Returns the numbers of these zones, and gives the next ones to those that have none yet.
fn number_all(names: [Text], edit numbers: Map<Text, ()>) -> List<Size> {
  claim are_numbered(names, result, numbers) and numbers.size >= (old numbers).size
  claim every at in 0..(old numbers).size { numbers.key_at(at) == (old numbers).key_at(at) }

  var zones = List<Size>()
  for name in names { zones.push_unique(numbers.position_or_insert(name, ())) }

  zones
}

spec fn are_numbered(names: [Text], zones: [Size], numbers: Map<Text, ()>) -> Bool {
  zones.all_distinct(zone => zone)
    and (every zone in zones { zone < numbers.size and names.has(numbers.key_at(zone)) })
    and every name in names {
      any zone in zones { numbers.key_at(zone) == name }
    }
}

// Groups that share large zones then begin alike, which lets a Tally count those zones just once.
fn put_largest_first(edit groups: List<List<Size>>, zone_count: Size) {
  proved require every zones in groups {
    every zone in zones { zone < zone_count }
  }

  claim groups.size == (old groups).size
  claim every group, zones in groups { is_permutation(zones, (old groups)[group]) }

  var sizes = List.filled(zone_count, 0)
  for zones in groups {
    for zone in zones { sizes[zone] += 1 }
  }

  for edit zones in groups { zones.sort_by(zone => (-sizes[zone], zone)) }
}

// For each group, the highest amount among its neighbors, given each link's in the links' order.
//
// This and `any` take a list because an index in a closure would have to be proved in here, without
// what the caller knows, and `stet add` would reject it.
pub fn Layout.highest(self, links: Map<Text, Link>, amounts: [Limit]) -> List<Limit> {
  proved require @covers(links) and amounts.size == links.size
  claim result.size == @zones.size
  claim every group, highest in result {
    every at, amount in amounts {
      amount <= highest or not @are_near(group, links.value_at(at).group)
    }
  }

  claim every group, highest in result {
    highest == 0 or any at, amount in amounts {
      amount == highest and @are_near(group, links.value_at(at).group)
    }
  }

  var own = List<Limit>.filled(@zones.size, 0)
  for at, amount in amounts {
    invariant every done in 0..at { amounts[done] <= own[links.value_at(done).group] }
    invariant every group, most in own {
      most == 0 or any done in 0..at {
        links.value_at(done).group == group and amounts[done] == most
      }
    }

    if amount == 0 { continue }
    group = links.value_at(at).group
    own[group] = max(own[group], amount)
  }

  // The highest of the amounts is the lowest of their negatives.
  var negatives = Lows.new(self, 0)
  for group, here in own {
    invariant every near in 0..own.size {
      every done in 0..group {
        negatives.at(self, near) <= -own[done] or not @are_near(near, done)
      }
    }

    invariant every near in 0..own.size {
      negatives.at(self, near) == 0 or any done in 0..group {
        negatives.at(self, near) == -own[done] and @are_near(near, done)
      }
    }

    if here > 0 { negatives.note(self, group, -here) }
  }

  List.filled_by(@zones.size, group => Limit(-negatives.near(self, group)))
}

// For each group, whether any of its neighbors matches, given which links do in their order.
pub fn Layout.any(self, links: Map<Text, Link>, matches: [Bool]) -> List<Bool> {
  proved require @covers(links) and matches.size == links.size
  claim result.size == @zones.size
  claim every group, found in result {
    found == any at, is_match in matches { is_match and @are_near(group, links.value_at(at).group) }
  }

  @highest(links, matches.map(is_match => if is_match { 1 } else { 0 })).map(most => most > 0)
}

// For each link, the lowest amount among its neighbors other than itself, or `widest_gain` if
// that's lower. Both lists are in the links' order.
pub fn Layout.lowest_of_others(self, links: Map<Text, Link>, amounts: [Amount]) -> List<Amount> {
  proved require @covers(links) and amounts.size == links.size
  claim result.size == amounts.size
  claim every at, lowest in result {
    @is_lowest_outside(lowest, links.value_at(at).group, links, amounts, at, at + 1)
  }

  var lowest = List<Amount>()
  var earlier = Lows.new(self, widest_gain)
  var later = Lows.new(self, widest_gain)
  for at, amount in amounts {
    invariant every group in 0..@zones.size {
      @is_lowest_outside(earlier.at(self, group), group, links, amounts, at, amounts.size)
    }

    group = links.value_at(at).group
    lowest.push(earlier.near(self, group))
    earlier.note(self, group, amount)
  }

  for at in reverse 0..amounts.size {
    invariant every group in 0..@zones.size {
      @is_lowest_outside(later.at(self, group), group, links, amounts, 0, at)
    }

    invariant every each, least in lowest {
      end = if each < at { amounts.size } else { each + 1 }
      @is_lowest_outside(least, links.value_at(each).group, links, amounts, each, end)
    }

    group = links.value_at(at).group
    lowest[at] = min(lowest[at], later.near(self, group))
    later.note(self, group, amounts[at])
  }

  lowest
}

// That's the lowest amount among the group's neighbors, leaving out those from `start` to `end`.
pub spec fn Layout.is_lowest_outside(
  self,
  lowest: Amount,
  group: Int,
  links: Map<Text, Link>,
  amounts: [Amount],
  start: Int,
  end: Int,
) -> Bool {
  amounts.size == links.size
    and (every at, amount in amounts {
      lowest <= amount or start <= at < end or not @are_near(group, links.value_at(at).group)
    })
    and (lowest == widest_gain or any at, amount in amounts {
      amount == lowest and not (start <= at < end) and @are_near(group, links.value_at(at).group)
    })
}

pub spec fn Layout.covers(self, links: Map<Text, Link>) -> Bool {
  every _, link in links { link.group < @zones.size }
}

pub fn Layout.is_in_any(self, group: Int, zones: [Size]) -> Bool {
  claim result == @meets(group, zones)

  @zones.get(group) is some(own) and own.any(zone => zones.has(zone))
}

pub spec fn Layout.meets(self, group: Int, zones: [Size]) -> Bool {
  any zone in zones { @is_in(group, zone) }
}

pub spec fn Layout.is_in(self, group: Int, zone: Int) -> Bool {
  @zones.get(group) is some(own) and any each in own { each == zone }
}

pub spec fn Layout.has_no_zones(self, group: Int) -> Bool {
  @zones.get(group) is some(own) and own.is_empty()
}

// Whether the links of one group are neighbors of those of the other.
pub spec fn Layout.are_near(self, one: Int, other: Int) -> Bool {
  opaque

  claim result or one != other or not (0 <= one < @zones.size)

  @zones.get(one) is some(ours)
    and @zones.get(other) is some(theirs)
    and (ours.is_empty() or theirs.is_empty() or any zone in ours { theirs.has(zone) })
}

pub proof fn nearness_is_mutual(layout: Layout, one: Int, other: Int) {
  about layout.are_near(one, other)
  claim layout.are_near(one, other) == layout.are_near(other, one)
}
