// Decides which links withdraw in a round, and what each group of links goes by.

import ./layout { Layout }
import ./limits
import ./link { Limit, Link, Plan }
import ./settings { Settings }
import ./tally { Tally }

// For each group, whether no neighbor is at risk.
pub fn calm_groups(links: Map<Text, Link>, layout: Layout) -> List<Bool> {
  proved require layout.covers(links)
  claim result.size == layout.zones.size
  claim every group, is_calm in result { is_calm == not is_near_risk(group, links, layout) }

  layout.any(links, (_, link) => link.protection == :at_risk).map(has_risk => not has_risk)
}

// Returns the names of the links that have to withdraw.
pub fn withdrawals(
  links: Map<Text, Link>,
  layout: Layout,
  is_calm: [Bool],
  settings: Settings,
) -> Set<Text> {
  proved require layout.covers(links) and is_calm.size == layout.zones.size
  proved require every group, calm in is_calm { calm == not is_near_risk(group, links, layout) }
  claim every name in result { links.has(name) }
  claim every name, link in links {
    if result.has(name) {
      (link.status == :newcomer and not link.earns_admission(settings, is_calm[link.group]))
        or (link.needs_rescue() and not is_near_newcomer(link.group, links, layout))
    }
  }

  // A link withdraws only if it has stalled, or to make room for an established neighbor.
  claim every name, link in links {
    if link.status == :newcomer and is_near_distress(link.group, links, layout, settings) {
      result.has(name)
    } else {
      link.has_stalled(settings.patience) or not result.has(name)
    }
  }

  // If a link has stalled, some neighbor withdraws. If it's on its last chance, that neighbor is
  // itself, or a newcomer that has to go first.
  claim every name, link in links {
    is_failing = link.needs_rescue()
      or (link.status == :newcomer and not link.earns_admission(settings, is_calm[link.group]))
    if is_failing and link.has_stalled(settings.patience) {
      is_near_one_of(result, link.group, links, layout)
        and (result.has(name)
          or not link.is_on_last_chance()
          or (link.needs_rescue() and is_near_newcomer(link.group, links, layout)))
    }
  }

  patience = settings.patience
  is_crowded = layout.any(links, (_, link) => link.is_in_distress(patience))
  has_newcomer = layout.any(links, (_, link) => link.status == :newcomer)

  var leaving = Set<Text>()
  for name, link in links {
    if link.status == :newcomer and is_crowded[link.group] { leaving.add(name) }
  }

  // The newcomers and the established links here are never neighbors, so one ranking does for both.
  stalled = worst_first(links, link => {
    link.has_stalled(patience)
      and if link.status == :newcomer {
        not link.earns_admission(settings, is_calm[link.group])
      } else {
        link.needs_rescue() and not has_newcomer[link.group]
      }
  })

  choose_among(links, layout, stalled, edit leaving)
  leaving
}

// Takes the stalled links in turn. Each withdraws unless enough of its stalled neighbors already
// do.
fn choose_among(links: Map<Text, Link>, layout: Layout, stalled: [Text], edit leaving: Set<Text>) {
  proved require layout.covers(links), every name in stalled { links.has(name) }
  claim every name in leaving { (old leaving).has(name) or stalled.has(name) }
  claim every name in old leaving { leaving.has(name) }
  claim every name in stalled { leaving.has(name) or not links[name].is_on_last_chance() }
  claim every name in stalled { is_near_one_of(leaving, links[name].group, links, layout) }

  var all = Tally.new(layout), going = Tally.new(layout)
  for name in stalled {
    group = links[name].group
    all.add(layout, group)
    if leaving.has(name) { going.add(layout, group) }
  }

  for name in stalled {
    if leaving.has(name) { continue }
    link = links[name]

    // Established links go one at a time, since that may be enough to save the others. Newcomers
    // may only be in each other's way, so the better half gets another chance. One at a time would
    // be too slow for a crowd, whose first to go would be back before the last had gone.
    enough = if link.status == :newcomer { all.near(layout, link.group).ceil_div(2) } else { 1 }
    if link.is_on_last_chance() or going.near(layout, link.group) < enough {
      leaving.add(name)
      going.add(layout, link.group)
    }
  }
}

// Names the links that match, starting with the furthest below its target. In a tie, the last to
// join comes first.
fn worst_first(links: Map<Text, Link>, matches: fn(Link) -> Bool) -> List<Text> {
  claim every name in result { links.has(name) and matches(links[name]) }
  claim every name, link in links { result.has(name) or not matches(link) }

  var names = List<Text>()
  for name, link in links {
    if matches(link) { names.push(name) }
  }

  names.sort_by(name => links[name].shortfall())
  names.reverse()
  names
}

// Returns a plan for each group.
pub fn plans(
  links: Map<Text, Link>,
  layout: Layout,
  is_calm: [Bool],
  settings: Settings,
  round: Int,
  leaving: Set<Text>,
) -> List<Plan> {
  proved require layout.covers(links) and is_calm.size == layout.zones.size

  has_weak_link = layout.any(links, (_, link) => link.is_out_of_power())
  has_start = layout.any(links, (_, link) => link.starts(is_calm[link.group], round))
  has_newcomer = layout.any(links, (name, link) => {
    link.will_be_newcomer(settings, is_calm[link.group], round) and not leaving.has(name)
  })

  turnover = count_turnover(links, layout, leaving)

  // A target matters more than a margin, so links give way to a neighbor that can't rescue itself.
  // A withdrawal may be enough to save it, so they wait for a round in which no neighbor withdraws.
  drafts = List.filled_by(layout.zones.size, group => Plan {
    round,
    is_calm: is_calm[group],
    aim: if has_weak_link[group] and turnover[group].leaving == 0 { 0 } else { settings.margin },
    limit: 0,
    widest_rise: 0,
    has_start: has_start[group],
    has_newcomer: has_newcomer[group],
    leaving: turnover[group].leaving,
    staying: turnover[group].staying,
  })

  limit = limits.safe_limits(links, layout, drafts, settings)
  widest = layout.highest(
    links,
    (_, link) => link.rise(settings.margin, drafts[link.group], limit[link.group]),
  )
  List.filled_by(drafts.size, group => Plan {
    ..drafts[group],
    limit: limit[group],
    widest_rise: widest[group],
  })
}

data Turnover { leaving: Size, staying: Size }

// For each group, how many neighbors withdraw, and if any do, how many stay on the air.
fn count_turnover(links: Map<Text, Link>, layout: Layout, leaving: Set<Text>) -> List<Turnover> {
  proved require layout.covers(links)

  var going = Tally.new(layout), staying = Tally.new(layout), turnover = List<Turnover>()
  if not leaving.is_empty() {
    for name, link in links {
      if leaving.has(name) {
        going.add(layout, link.group)
      } else if link.is_on_air() {
        staying.add(layout, link.group)
      }
    }
  }

  for group in 0..layout.zones.size {
    count = going.near(layout, group)
    turnover.push(Turnover {
      leaving: count,
      staying: if count > 0 { staying.near(layout, group) } else { 0 },
    })
  }

  turnover
}

pub spec fn is_near_risk(group: Int, links: Map<Text, Link>, layout: Layout) -> Bool {
  any _, link in links {
    link.protection == :at_risk and layout.are_near(group, link.group)
  }
}

pub spec fn is_near_newcomer(group: Int, links: Map<Text, Link>, layout: Layout) -> Bool {
  any _, link in links {
    link.status == :newcomer and layout.are_near(group, link.group)
  }
}

pub spec fn is_near_distress(
  group: Int,
  links: Map<Text, Link>,
  layout: Layout,
  settings: Settings,
) -> Bool {
  any _, link in links {
    link.is_in_distress(settings.patience) and layout.are_near(group, link.group)
  }
}

pub spec fn is_near_one_of(
  names: Set<Text>,
  group: Int,
  links: Map<Text, Link>,
  layout: Layout,
) -> Bool {
  any name, link in links { names.has(name) and layout.are_near(group, link.group) }
}
