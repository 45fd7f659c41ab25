// Works out how far each group of links may rise.

import ./decibels { Gain }
import ./layout { Layout, Peaks }
import ./link { Limit, Link, Plan }
import ./settings { Settings }

// For each group, the widest rise that every protected neighbor can bear, unless it's withdrawing.
// A lower limit also holds back the rises by which links keep up, so the limits start at a ceiling
// that holds nobody back, and are cut until they're consistent.
pub fn safe_limits(
  links: Map<Text, Link>,
  layout: Layout,
  plans: [Plan],
  withdrawing: Set<Text>,
  settings: Settings,
) -> List<Limit> {
  proved require layout.covers(links) and plans.size == layout.zones.size
  claim result.size == plans.size
  claim every name, link in links {
    withdrawing.has(name) or is_protected(link, layout, plans, result, settings)
  }

  claim deny_with_cause(links, layout, plans, withdrawing, result, settings)

  ceiling = widest_move(links, settings)
  var cuts = Peaks.new(layout), cut_zones = Set<Size>()
  loop {
    decreases cuts.room()
    invariant are_justified(cuts, links, layout, plans, withdrawing, settings, ceiling)

    spec start = cuts
    var has_cut = false
    for position in 0..links.size {
      invariant if has_cut { cuts.room() < start.room() } else { identical(cuts, start) }
      invariant has_cut or every done in 0..position {
        withdrawing.has(links.key_at(done))
          or is_protected(
            links.value_at(done),
            layout,
            plans,
            limits_after(start, layout, ceiling),
            settings,
          )
      }

      if protect(
        links,
        position,
        layout,
        plans,
        withdrawing,
        settings,
        ceiling,
        edit cuts,
        edit cut_zones,
      ) {
        has_cut = true
      }
    }

    if not has_cut { break }
    if plans.size > 1 {
      follow_cuts(links, layout, plans, withdrawing, settings, ceiling, edit cuts, edit cut_zones)
    }
  }

  limits = List.filled_by(plans.size, group => Limit(ceiling - cuts.near(layout, group)))
  prove limits == limits_after(cuts, layout, ceiling)
  limits
}

// No link would rise by more than this, even if nothing held it back.
fn widest_move(links: Map<Text, Link>, settings: Settings) -> Limit {
  claim result >= settings.margin
  claim every _, link in links { link.ladder.gain_to(link.ladder.nearest_rung()) <= result }

  var widest: Limit = settings.margin
  for _, link in links {
    ladder = link.ladder
    if ladder.is_displaced() { widest = max(widest, ladder.gain_to(ladder.nearest_rung())) }
  }

  widest
}

// A cut can travel the length of a corridor, and a pass over all the links might move it on by only
// one room. So this follows it from zone to zone, and looks only at links with a rise to lose.
fn follow_cuts(
  links: Map<Text, Link>,
  layout: Layout,
  plans: [Plan],
  withdrawing: Set<Text>,
  settings: Settings,
  ceiling: Limit,
  edit cuts: Peaks,
  edit cut_zones: Set<Size>,
) {
  proved require layout.covers(links) and plans.size == layout.zones.size
  proved require are_justified(cuts, links, layout, plans, withdrawing, settings, ceiling)
  proved require every zone in cut_zones { zone < layout.zone_count }
  claim are_justified(cuts, links, layout, plans, withdrawing, settings, ceiling)
    and cuts.room() <= (old cuts).room()
  claim cut_zones.is_empty()

  rising = rising_by_zone(links, layout, plans, settings, ceiling)
  while not cut_zones.is_empty() {
    decreases (cuts.room(), cut_zones.size)

    spec room = cuts.room()
    for zone in replace(edit cut_zones, Set()) {
      invariant every each in cut_zones { each < layout.zone_count }

      for position in rising[zone] {
        invariant cuts.room() < room or (cuts.room() == room and cut_zones.is_empty())

        _ = protect(
          links,
          position,
          layout,
          plans,
          withdrawing,
          settings,
          ceiling,
          edit cuts,
          edit cut_zones,
        )
      }
    }
  }
}

// For each zone, the positions of its links that would rise if nothing held them back.
fn rising_by_zone(
  links: Map<Text, Link>,
  layout: Layout,
  plans: [Plan],
  settings: Settings,
  ceiling: Limit,
) -> List<List<Size>> {
  proved require layout.covers(links) and plans.size == layout.zones.size
  claim result.size == layout.zone_count
  claim every positions in result {
    every position in positions { position < links.size }
  }

  var rising = List<List<Size>>.filled(layout.zone_count, [])
  for position in 0..links.size {
    link = links.value_at(position)
    if link.rise(settings.margin, plans[link.group], ceiling) == 0 { continue }
    for zone in layout.zones[link.group] { rising[zone].push(position) }
  }

  rising
}

// Cuts the limits of one link's neighbors to what it can bear. Returns whether that cut anything.
fn protect(
  links: Map<Text, Link>,
  position: Size,
  layout: Layout,
  plans: [Plan],
  withdrawing: Set<Text>,
  settings: Settings,
  ceiling: Limit,
  edit cuts: Peaks,
  edit cut_zones: Set<Size>,
) -> Bool {
  proved require layout.covers(links) and plans.size == layout.zones.size and position < links.size
  proved require are_justified(cuts, links, layout, plans, withdrawing, settings, ceiling)
  claim are_justified(cuts, links, layout, plans, withdrawing, settings, ceiling)
  claim every zone in cut_zones { (old cut_zones).has(zone) or zone < layout.zone_count }
  claim if result {
    cuts.room() < (old cuts).room()
  } else {
    identical(cuts, old cuts)
      and cut_zones.size == (old cut_zones).size
      and (withdrawing.has(links.key_at(position))
        or is_protected(
          links.value_at(position),
          layout,
          plans,
          limits_after(cuts, layout, ceiling),
          settings,
        ))
  }

  link = links.value_at(position)
  limit = ceiling - cuts.near(layout, link.group)
  bearable = link.bearable_rise(settings, plans[link.group], limit) else return false
  if bearable >= ceiling or withdrawing.has(links.key_at(position)) { return false }

  cut = ceiling - bearable
  for zone in layout.zones[link.group] {
    invariant cut_zones.size == (old cut_zones).size
      or any each in layout.zones[link.group] { cuts.by_zone[each] < cut }

    if cuts.by_zone[zone] < cut { cut_zones.add(zone) }
  }

  has_cut = cuts.note(layout, link.group, cut)
  proof cut_has_cause(
    links,
    links.key_at(position),
    bearable,
    layout,
    plans,
    withdrawing,
    limits_after(old cuts, layout, ceiling),
    limits_after(cuts, layout, ceiling),
    settings,
  )
  has_cut
}

spec fn limits_after(cuts: Peaks, layout: Layout, ceiling: Limit) -> [Limit] {
  opaque

  claim result.size == layout.zones.size
  claim every group, limit in result { limit == max(ceiling - cuts.at(layout, group), 0) }

  range_list(0, layout.zones.size).map(group => limit_after(cuts.at(layout, group), ceiling))
}

spec fn limit_after(cut: Limit, ceiling: Limit) -> Limit { max(ceiling - cut, 0) }

spec fn are_justified(
  cuts: Peaks,
  links: Map<Text, Link>,
  layout: Layout,
  plans: [Plan],
  withdrawing: Set<Text>,
  settings: Settings,
  ceiling: Limit,
) -> Bool {
  cuts.by_zone.size == layout.zone_count
    and (every group in 0..layout.zones.size { cuts.at(layout, group) <= ceiling })
    and deny_with_cause(
      links,
      layout,
      plans,
      withdrawing,
      limits_after(cuts, layout, ceiling),
      settings,
    )
}

// What the link can bear under its group's limit.
pub spec fn bearable_under(
  link: Link,
  plans: [Plan],
  limits: [Limit],
  settings: Settings,
) -> Gain? {
  opaque

  link.bearable_rise(settings, try plans.get(link.group), try limits.get(link.group))
}

pub spec fn denied_under(link: Link, plans: [Plan], limits: [Limit], settings: Settings) -> Gain? {
  opaque

  link.denied_rise(settings.margin, try plans.get(link.group), try limits.get(link.group))
}

// No neighbor's limit is more than the link can bear.
pub spec fn is_protected(
  link: Link,
  layout: Layout,
  plans: [Plan],
  limits: [Limit],
  settings: Settings,
) -> Bool {
  opaque

  if bearable_under(link, plans, limits, settings) is some(bearable) {
    every group, limit in limits { limit <= bearable or not layout.are_near(group, link.group) }
  }
}

// A link is held back only if some other neighbor can't bear its next level.
pub spec fn deny_with_cause(
  links: Map<Text, Link>,
  layout: Layout,
  plans: [Plan],
  withdrawing: Set<Text>,
  limits: [Limit],
  settings: Settings,
) -> Bool {
  opaque

  every name, link in links {
    if denied_under(link, plans, limits, settings) is some(denied) {
      not link.is_short() and any other, neighbor in links {
        other != name
          and not withdrawing.has(other)
          and layout.are_near(link.group, neighbor.group)
          and bearable_under(neighbor, plans, limits, settings) is some(bearable)
          and bearable < denied
      }
    }
  }
}

// Whatever a cut newly denies is more than the named link can bear, and the link itself loses none
// of its own rise.
proof fn cut_has_cause(
  links: Map<Text, Link>,
  name: Str,
  bearable: Gain,
  layout: Layout,
  plans: [Plan],
  withdrawing: Set<Text>,
  high: [Limit],
  low: [Limit],
  settings: Settings,
) {
  require layout.covers(links), links.has(name), not withdrawing.has(name)
  require plans.size == layout.zones.size, high.size == plans.size, low.size == plans.size
  require deny_with_cause(links, layout, plans, withdrawing, high, settings)
  require bearable_under(links[name], plans, high, settings) == bearable
  require every group, limit in high {
    low[group]
      == if layout.are_near(group, links[name].group) { min(limit, bearable) } else { limit }
  }

  claim deny_with_cause(links, layout, plans, withdrawing, low, settings)

  prove every _, each in links {
    if bearable_under(each, plans, high, settings) is some(before) {
      bearable_under(each, plans, low, settings) is some(after) and after <= before
    }
  } by {
    // A lower limit only shrinks a link's rise, so a cause stays a cause.
    link.lower_limit(each, settings.margin, plans[each.group], low[each.group], high[each.group])
  }

  prove every other, each in links {
    if denied_under(each, plans, low, settings) is some(denied) {
      not each.is_short()
        and (denied_under(each, plans, high, settings) == denied
          or (other != name
            and layout.are_near(each.group, links[name].group)
            and bearable < denied))
    }
  }
}
