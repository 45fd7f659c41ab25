// Works out how far each group of links may rise.

import ./layout { Layout, Peaks }
import ./link { Limit, Link, Plan }
import ./settings { Settings }

// For each group, the widest rise that every protected neighbor can bear. A lower limit also holds
// back the rises by which links keep up, so the limits start at the margin, and are cut until
// they're consistent.
pub fn safe_limits(
  links: Map<Text, Link>,
  layout: Layout,
  plans: [Plan],
  settings: Settings,
) -> List<Limit> {
  proved require layout.covers(links) and plans.size == layout.zones.size

  var cuts = Peaks.new(layout)
  loop {
    decreases cuts.room()

    var has_cut = false
    for _, link in links {
      if protect(link, layout, plans, settings, edit cuts) { has_cut = true }
    }

    if not has_cut { break }
  }

  List.filled_by(plans.size, group => settings.margin - cuts.near(layout, group))
}

// Cuts the limits of the link's neighbors to what it can bear. Returns whether that cut anything.
fn protect(
  link: Link,
  layout: Layout,
  plans: [Plan],
  settings: Settings,
  edit cuts: Peaks,
) -> Bool {
  limit = settings.margin - cuts.near(layout, link.group)
  bearable = link.bearable_rise(settings, plans[link.group], limit) else return false
  bearable < settings.margin and cuts.note(layout, link.group, settings.margin - bearable)
}
