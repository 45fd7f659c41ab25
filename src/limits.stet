// Works out how far each group of links may rise.

import ./layout { Layout, Peaks }
import ./link { Limit, Link, Plan }
import ./settings { Settings }

// For each group, the widest rise that every protected neighbor can bear. A lower limit also holds
// back the rises by which links keep up, so the limits start at the margin, and are cut until
// they're consistent.
pub fn safe_limits(
  links: Map<Text, Link>,
  layout: Layout,
  plans: [Plan],
  settings: Settings,
) -> List<Limit> {
  proved require layout.covers(links) and plans.size == layout.zones.size

  var cuts = Peaks.new(layout), cut_zones = Set<Size>()
  loop {
    decreases cuts.room()

    var has_cut = false
    for _, link in links {
      if protect(link, layout, plans, settings, edit cuts, edit cut_zones) { has_cut = true }
    }

    if not has_cut { break }
    if plans.size > 1 {
      follow_cuts(links, layout, plans, settings, edit cuts, edit cut_zones)
    }
  }

  List.filled_by(plans.size, group => settings.margin - cuts.near(layout, group))
}

// A cut can travel the length of a corridor, and a pass over all the links might move it on by only
// one room. So this follows it from zone to zone, and looks only at links with a rise to lose.
fn follow_cuts(
  links: Map<Text, Link>,
  layout: Layout,
  plans: [Plan],
  settings: Settings,
  edit cuts: Peaks,
  edit cut_zones: Set<Size>,
) {
  var rising = List<List<Size>>.filled(layout.zone_count, [])
  for position in 0..links.size {
    link = links.value_at(position)
    if link.rise(settings.margin, plans[link.group], settings.margin) == 0 { continue }
    for zone in layout.zones[link.group] { rising[zone].push(position) }
  }

  while not cut_zones.is_empty() {
    for zone in replace(edit cut_zones, Set()) {
      for position in rising[zone] {
        _ = protect(links.value_at(position), layout, plans, settings, edit cuts, edit cut_zones)
      }
    }
  }
}

// Cuts the limits of the link's neighbors to what it can bear. Returns whether that cut anything.
fn protect(
  link: Link,
  layout: Layout,
  plans: [Plan],
  settings: Settings,
  edit cuts: Peaks,
  edit cut_zones: Set<Size>,
) -> Bool {
  limit = settings.margin - cuts.near(layout, link.group)
  bearable = link.bearable_rise(settings, plans[link.group], limit) else return false
  if bearable >= settings.margin { return false }

  cut = settings.margin - bearable
  for zone in layout.zones[link.group] {
    if cuts.by_zone[zone] < cut { cut_zones.add(zone) }
  }

  cuts.note(layout, link.group, cut)
}
