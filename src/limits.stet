// Works out how far each group of links may rise.

import ./decibels { Gain, widest_gain }
import ./layout { Layout }
import ./link { Limit, Link, Plan }
import ./lows { Lows }
import ./settings { Settings }

// For each group, the widest rise that every protected neighbor can bear, unless it's withdrawing.
// A lower limit also holds back the rises by which links keep up, so the limits start at a ceiling
// that holds nobody back, and are lowered until they're consistent.
pub fn safe_limits(
  links: Map<Text, Link>,
  layout: Layout,
  plans: [Plan],
  withdrawing: Set<Text>,
  settings: Settings,
) -> List<Limit> {
  proved require layout.covers(links) and plans.size == layout.zones.size
  claim result.size == plans.size
  claim every name, link in links {
    withdrawing.has(name) or is_protected(link, layout, plans, result, settings)
  }

  claim denials_have_cause(links, layout, plans, withdrawing, result, settings)

  ceiling = widest_move(links, settings)
  var lows = Lows.new(layout, ceiling), lowered_zones = Set<Size>()
  loop {
    decreases lows.total_height()
    invariant are_justified(lows, links, layout, plans, withdrawing, settings, ceiling)

    spec start = lows
    var has_lowered = false
    for position in 0..links.size {
      invariant if has_lowered {
        lows.total_height() < start.total_height()
      } else {
        identical(lows, start)
      }

      invariant has_lowered or every done in 0..position {
        withdrawing.has(links.key_at(done))
          or is_protected(links.value_at(done), layout, plans, limits_in(start, layout), settings)
      }

      if protect(
        links,
        position,
        layout,
        plans,
        withdrawing,
        settings,
        ceiling,
        edit lows,
        edit lowered_zones,
      ) {
        has_lowered = true
      }
    }

    if not has_lowered { break }
    if plans.size > 1 {
      pass_limits_on(
        links,
        layout,
        plans,
        withdrawing,
        settings,
        ceiling,
        edit lows,
        edit lowered_zones,
      )
    }
  }

  limits = List.filled_by(plans.size, group => Limit(lows.near(layout, group)))
  prove limits == limits_in(lows, layout)
  limits
}

// No link would rise by more than this, even if nothing held it back.
fn widest_move(links: Map<Text, Link>, settings: Settings) -> Limit {
  claim result >= settings.margin
  claim every _, link in links { link.ladder.gain_to(link.ladder.nearest_rung()) <= result }

  var widest: Limit = settings.margin
  for _, link in links {
    ladder = link.ladder
    if ladder.is_displaced() { widest = max(widest, ladder.gain_to(ladder.nearest_rung())) }
  }

  widest
}

// One lower limit can lead to another all along a corridor, and a pass over all the links might get
// only one room further. So this goes from zone to zone, and looks only at links with a rise to
// lose.
fn pass_limits_on(
  links: Map<Text, Link>,
  layout: Layout,
  plans: [Plan],
  withdrawing: Set<Text>,
  settings: Settings,
  ceiling: Limit,
  edit lows: Lows,
  edit lowered_zones: Set<Size>,
) {
  proved require layout.covers(links) and plans.size == layout.zones.size
  proved require are_justified(lows, links, layout, plans, withdrawing, settings, ceiling)
  proved require every zone in lowered_zones { zone < layout.zone_count }
  claim are_justified(lows, links, layout, plans, withdrawing, settings, ceiling)
    and lows.total_height() <= (old lows).total_height()
  claim lowered_zones.is_empty()

  rising = rising_by_zone(links, layout, plans, settings, ceiling)
  while not lowered_zones.is_empty() {
    decreases (lows.total_height(), lowered_zones.size)

    spec height = lows.total_height()
    for zone in replace(edit lowered_zones, Set()) {
      invariant every each in lowered_zones { each < layout.zone_count }

      for position in rising[zone] {
        invariant lows.total_height() < height
          or (lows.total_height() == height and lowered_zones.is_empty())

        _ = protect(
          links,
          position,
          layout,
          plans,
          withdrawing,
          settings,
          ceiling,
          edit lows,
          edit lowered_zones,
        )
      }
    }
  }
}

// For each zone, the positions of its links that would rise if nothing held them back.
fn rising_by_zone(
  links: Map<Text, Link>,
  layout: Layout,
  plans: [Plan],
  settings: Settings,
  ceiling: Limit,
) -> List<List<Size>> {
  proved require layout.covers(links) and plans.size == layout.zones.size
  claim result.size == layout.zone_count
  claim every positions in result {
    every position in positions { position < links.size }
  }

  var rising = List<List<Size>>.filled(layout.zone_count, [])
  for position in 0..links.size {
    link = links.value_at(position)
    if link.rise(settings.margin, plans[link.group], ceiling) == 0 { continue }
    for zone in layout.zones[link.group] { rising[zone].push(position) }
  }

  rising
}

// Lowers the limits of one link's neighbors to what it can bear. Returns whether any was higher.
fn protect(
  links: Map<Text, Link>,
  position: Size,
  layout: Layout,
  plans: [Plan],
  withdrawing: Set<Text>,
  settings: Settings,
  ceiling: Limit,
  edit lows: Lows,
  edit lowered_zones: Set<Size>,
) -> Bool {
  proved require layout.covers(links) and plans.size == layout.zones.size and position < links.size
  proved require are_justified(lows, links, layout, plans, withdrawing, settings, ceiling)
  claim are_justified(lows, links, layout, plans, withdrawing, settings, ceiling)
  claim every zone in lowered_zones { (old lowered_zones).has(zone) or zone < layout.zone_count }
  claim if result {
    lows.total_height() < (old lows).total_height()
  } else {
    identical(lows, old lows)
      and lowered_zones.size == (old lowered_zones).size
      and (withdrawing.has(links.key_at(position))
        or is_protected(links.value_at(position), layout, plans, limits_in(lows, layout), settings))
  }

  link = links.value_at(position)
  limit = lows.near(layout, link.group)
  bearable = link.bearable_under(settings, plans[link.group], limit) else return false
  if bearable >= ceiling or withdrawing.has(links.key_at(position)) { return false }

  for zone in layout.zones[link.group] {
    invariant lowered_zones.size == (old lowered_zones).size
      or any each in layout.zones[link.group] { lows.by_zone[each] > bearable }

    if lows.by_zone[zone] > bearable { lowered_zones.add(zone) }
  }

  has_lowered = lows.note(layout, link.group, bearable)
  proof lowering_has_cause(
    links,
    links.key_at(position),
    bearable,
    layout,
    plans,
    withdrawing,
    limits_in(old lows, layout),
    limits_in(lows, layout),
    settings,
  )
  has_lowered
}

spec fn limits_in(lows: Lows, layout: Layout) -> [Limit] {
  opaque

  claim result.size == layout.zones.size
  claim every group, limit in result { limit == as_limit(lows.at(layout, group)) }

  range_list(0, layout.zones.size).map(group => as_limit(lows.at(layout, group)))
}

spec fn as_limit(low: Gain) -> Limit { low.clamp(0, widest_gain) }

spec fn are_justified(
  lows: Lows,
  links: Map<Text, Link>,
  layout: Layout,
  plans: [Plan],
  withdrawing: Set<Text>,
  settings: Settings,
  ceiling: Limit,
) -> Bool {
  lows.by_zone.size == layout.zone_count
    and (every group in 0..layout.zones.size { 0 <= lows.at(layout, group) <= ceiling })
    and denials_have_cause(links, layout, plans, withdrawing, limits_in(lows, layout), settings)
}

// What the link can bear under its group's limit.
pub spec fn bearable_under(
  link: Link,
  plans: [Plan],
  limits: [Limit],
  settings: Settings,
) -> Gain? {
  opaque

  link.bearable_under(settings, try plans.get(link.group), try limits.get(link.group))
}

pub spec fn denied_under(link: Link, plans: [Plan], limits: [Limit], settings: Settings) -> Gain? {
  opaque

  link.denied_rise(settings.margin, try plans.get(link.group), try limits.get(link.group))
}

// No neighbor's limit is more than the link can bear.
pub spec fn is_protected(
  link: Link,
  layout: Layout,
  plans: [Plan],
  limits: [Limit],
  settings: Settings,
) -> Bool {
  opaque

  if bearable_under(link, plans, limits, settings) is some(bearable) {
    every group, limit in limits { limit <= bearable or not layout.are_near(group, link.group) }
  }
}

// A link is held back only if some other neighbor can't bear its next level.
pub spec fn denials_have_cause(
  links: Map<Text, Link>,
  layout: Layout,
  plans: [Plan],
  withdrawing: Set<Text>,
  limits: [Limit],
  settings: Settings,
) -> Bool {
  opaque

  every name, link in links {
    if denied_under(link, plans, limits, settings) is some(denied) {
      not link.is_short() and any other, neighbor in links {
        other != name
          and not withdrawing.has(other)
          and layout.are_near(link.group, neighbor.group)
          and bearable_under(neighbor, plans, limits, settings) is some(bearable)
          and bearable < denied
      }
    }
  }
}

// Whatever the lower limits newly deny is more than the named link can bear, and the link itself
// loses none of its own rise.
proof fn lowering_has_cause(
  links: Map<Text, Link>,
  name: Str,
  bearable: Gain,
  layout: Layout,
  plans: [Plan],
  withdrawing: Set<Text>,
  high: [Limit],
  low: [Limit],
  settings: Settings,
) {
  require layout.covers(links), links.has(name), not withdrawing.has(name)
  require plans.size == layout.zones.size, high.size == plans.size, low.size == plans.size
  require denials_have_cause(links, layout, plans, withdrawing, high, settings)
  require bearable_under(links[name], plans, high, settings) == bearable
  require every group, limit in high {
    low[group]
      == if layout.are_near(group, links[name].group) { min(limit, bearable) } else { limit }
  }

  claim denials_have_cause(links, layout, plans, withdrawing, low, settings)

  prove every _, each in links {
    if bearable_under(each, plans, high, settings) is some(before) {
      bearable_under(each, plans, low, settings) is some(after) and after <= before
    }
  } by {
    // A lower limit only shrinks a link's rise, so a cause stays a cause.
    link.lower_limit(each, settings.margin, plans[each.group], low[each.group], high[each.group])
  }

  prove every other, each in links {
    if denied_under(each, plans, low, settings) is some(denied) {
      not each.is_short()
        and (denied_under(each, plans, high, settings) == denied
          or (other != name
            and layout.are_near(each.group, links[name].group)
            and bearable < denied))
    }
  }
}
