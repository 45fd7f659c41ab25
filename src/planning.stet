// Decides which links withdraw in a round, and how far the others may rise.

import ./decibels { Gain, Rise }
import ./layout { Layout }
import ./link { Headroom, Limit, Link, Plan }
import ./rules
import ./settings { Settings }
import ./tally { Tally }

pub fn is_calm_among(links: Map<Text, Link>) -> Bool {
  claim result == every _, link in links { link.protection != :at_risk }

  links.all((_, link) => link.protection != :at_risk)
}

// Returns the names of the links that have to withdraw.
pub fn withdrawals(links: Map<Text, Link>, layout: Layout, settings: Settings) -> Set<Text> {
  proved require layout.covers(links)
  claim every name in result { links.has(name) }
  claim every name, link in links {
    if result.has(name) {
      (link.status == :newcomer and not link.earns_admission(settings, is_calm_among(links)))
        or (link.needs_rescue() and not is_near_newcomer(link.group, links, layout))
    }
  }

  // A link withdraws only if it has stalled, or to make room for an established neighbor.
  claim every name, link in links {
    if link.status == :newcomer and is_near_distress(link.group, links, layout, settings) {
      result.has(name)
    } else {
      link.has_stalled(settings.patience) or not result.has(name)
    }
  }

  // If a link has stalled, some neighbor withdraws. If it's on its last chance, that neighbor is
  // itself, or a newcomer that has to go first.
  claim every name, link in links {
    is_failing = link.needs_rescue()
      or (link.status == :newcomer and not link.earns_admission(settings, is_calm_among(links)))
    if is_failing and link.has_stalled(settings.patience) {
      is_near_one_of(result, link.group, links, layout)
        and (result.has(name)
          or not link.is_on_last_chance()
          or (link.needs_rescue() and is_near_newcomer(link.group, links, layout)))
    }
  }

  patience = settings.patience
  is_calm = is_calm_among(links)
  is_crowded = layout.any(links, (_, link) => link.is_in_distress(patience))
  has_newcomer = layout.any(links, (_, link) => link.status == :newcomer)

  var leaving = Set<Text>()
  for name, link in links {
    if link.status == :newcomer and is_crowded[link.group] { leaving.add(name) }
  }

  // The newcomers and the established links here are never neighbors, so one ranking does for both.
  stalled = worst_first(links, link => {
    link.has_stalled(patience)
      and if link.status == :newcomer {
        not link.earns_admission(settings, is_calm)
      } else {
        link.needs_rescue() and not has_newcomer[link.group]
      }
  })

  choose_among(links, layout, stalled, edit leaving)
  leaving
}

// Takes the stalled links in turn. Each withdraws unless enough of its stalled neighbors already
// do.
fn choose_among(links: Map<Text, Link>, layout: Layout, stalled: [Text], edit leaving: Set<Text>) {
  proved require layout.covers(links), every name in stalled { links.has(name) }
  claim every name in leaving { (old leaving).has(name) or stalled.has(name) }
  claim every name in old leaving { leaving.has(name) }
  claim every name in stalled { leaving.has(name) or not links[name].is_on_last_chance() }
  claim every name in stalled { is_near_one_of(leaving, links[name].group, links, layout) }

  var all = Tally.new(layout), going = Tally.new(layout)
  for name in stalled {
    group = links[name].group
    all.add(layout, group)
    if leaving.has(name) { going.add(layout, group) }
  }

  for name in stalled {
    if leaving.has(name) { continue }
    link = links[name]

    // Established links go one at a time, since that may be enough to save the others. Newcomers
    // may only be in each other's way, so the better half gets another chance. One at a time would
    // be too slow for a crowd, whose first to go would be back before the last had gone.
    enough = if link.status == :newcomer { all.near(layout, link.group).ceil_div(2) } else { 1 }
    if link.is_on_last_chance() or going.near(layout, link.group) < enough {
      leaving.add(name)
      going.add(layout, link.group)
    }
  }
}

// Names the links that match, starting with the furthest below its target. In a tie, the last to
// join comes first.
fn worst_first(links: Map<Text, Link>, matches: fn(Link) -> Bool) -> List<Text> {
  claim every name in result { links.has(name) and matches(links[name]) }
  claim every name, link in links { result.has(name) or not matches(link) }

  var names = List<Text>()
  for name, link in links {
    if matches(link) { names.push(name) }
  }

  names.sort_by(name => links[name].shortfall())
  names.reverse()
  names
}

pub fn plan(
  links: Map<Text, Link>,
  settings: Settings,
  round: Int,
  clear_rounds: Size,
  leaving: Set<Text>,
) -> Plan {
  claim result.round == round and result.clear_rounds == clear_rounds
  claim result.is_calm == is_calm_among(links)
  claim result.leaving == leaving.size and result.limit <= settings.margin
  claim result.aim == rules.aim_among(links, settings, not leaving.is_empty())
  claim is_widest(result.limit, links, settings, result.aim, result.is_calm)
  claim every _, link in links { link.planned_rise(result, settings) <= result.widest_rise }
  claim result.widest_rise == 0
    or any _, link in links { link.planned_rise(result, settings) == result.widest_rise }

  claim every name, link in links {
    if link.is_on_air() and not leaving.has(name) { result.staying > 0 }
  }

  claim every name in leaving {
    if links.has(name) { result.staying < links.size }
  }

  claim result.has_start == any _, link in links { link.starts(result.is_calm, round) }
  claim every _, link in links {
    link.can_bear(result.limit, settings, result.aim, result.is_calm)
  }

  // A target matters more than a margin, so the links give way to one that can't rescue itself. A
  // withdrawal may be enough to save it, so they wait for a round that has none.
  gives_way = leaving.is_empty() and links.any((_, link) => link.is_out_of_power())
  aim: Headroom = if gives_way { 0 } else { settings.margin }

  is_calm = is_calm_among(links)
  limit = safe_limit(links, settings, aim, is_calm)
  widest = if leaving.is_empty() {
    widest_rise(links, settings.margin, aim, is_calm, limit)
  } else {
    0
  }

  has_start = links.any((_, link) => link.starts(is_calm, round))
  staying = links.count((name, link) => link.is_on_air() and not leaving.has(name))
  Plan {
    round,
    clear_rounds,
    is_calm,
    aim,
    limit,
    widest_rise: widest,
    has_start,
    leaving: leaving.size,
    staying,
  }
}

// Returns the widest rise that every protected link can bear. A lower limit also holds back the
// rises by which those links keep up, so it's lowered until it's consistent.
fn safe_limit(links: Map<Text, Link>, settings: Settings, aim: Headroom, is_calm: Bool) -> Limit {
  claim every _, link in links { link.can_bear(result, settings, aim, is_calm) }
  claim is_widest(result, links, settings, aim, is_calm)

  margin = settings.margin
  var limit: Limit = margin
  loop {
    decreases limit.units
    invariant limit <= margin and denies_with_cause(limit, links, settings, aim, is_calm)

    next = bearable_rise(links, settings, aim, is_calm, limit)
    if next >= limit { return limit }
    prove every _, each in links {
      each.rise(margin, aim, is_calm, next) <= each.rise(margin, aim, is_calm, limit)
    }

    prove every name, each in links {
      if each.denied_rise(margin, aim, is_calm, next) is some(denied) {
        not each.needs_rescue() and is_too_much(denied, name, next, links, settings, aim, is_calm)
      }
    } by {
      link.lower_limit(each, margin, aim, is_calm, next, limit)
    }

    limit = next
  }
}

fn widest_rise(
  links: Map<Text, Link>,
  margin: Rise,
  aim: Headroom,
  is_calm: Bool,
  limit: Limit,
) -> Limit {
  claim every _, link in links { link.rise(margin, aim, is_calm, limit) <= result }
  claim result == 0 or any _, link in links { link.rise(margin, aim, is_calm, limit) == result }

  var widest: Limit = 0
  for _, link in links { widest = max(widest, link.rise(margin, aim, is_calm, limit)) }
  widest
}

// How much more interference all the protected links can take, up to the limit, once they've made
// their own rises.
fn bearable_rise(
  links: Map<Text, Link>,
  settings: Settings,
  aim: Headroom,
  is_calm: Bool,
  limit: Limit,
) -> Limit {
  claim every _, link in links {
    if link.headroom(settings, is_calm) is some(headroom) {
      result <= headroom + link.rise(settings.margin, aim, is_calm, limit)
    }
  }

  claim result == limit or any _, link in links {
    link.headroom(settings, is_calm) is some(headroom)
      and result == headroom + link.rise(settings.margin, aim, is_calm, limit)
  }

  var bearable = limit
  for _, link in links {
    headroom = link.headroom(settings, is_calm) else continue
    bearable = min(bearable, headroom + link.rise(settings.margin, aim, is_calm, limit))
  }

  bearable
}

pub spec fn is_near_newcomer(group: Int, links: Map<Text, Link>, layout: Layout) -> Bool {
  any _, link in links {
    link.status == :newcomer and layout.are_near(group, link.group)
  }
}

pub spec fn is_near_distress(
  group: Int,
  links: Map<Text, Link>,
  layout: Layout,
  settings: Settings,
) -> Bool {
  any _, link in links {
    link.is_in_distress(settings.patience) and layout.are_near(group, link.group)
  }
}

pub spec fn is_near_one_of(
  names: Set<Text>,
  group: Int,
  links: Map<Text, Link>,
  layout: Layout,
) -> Bool {
  any name, link in links { names.has(name) and layout.are_near(group, link.group) }
}

// No link is held back without cause.
pub spec fn is_widest(
  limit: Limit,
  links: Map<Text, Link>,
  settings: Settings,
  aim: Headroom,
  is_calm: Bool,
) -> Bool {
  opaque

  limit <= settings.margin and denies_with_cause(limit, links, settings, aim, is_calm)
}

spec fn denies_with_cause(
  limit: Limit,
  links: Map<Text, Link>,
  settings: Settings,
  aim: Headroom,
  is_calm: Bool,
) -> Bool {
  every name, link in links {
    if link.denied_rise(settings.margin, aim, is_calm, limit) is some(denied) {
      not link.needs_rescue() and is_too_much(denied, name, limit, links, settings, aim, is_calm)
    }
  }
}

// Some other link hasn't enough to spare for the named one's rise.
spec fn is_too_much(
  rise: Gain,
  name: Str,
  limit: Limit,
  links: Map<Text, Link>,
  settings: Settings,
  aim: Headroom,
  is_calm: Bool,
) -> Bool {
  any other, link in links {
    other != name
      and link.headroom(settings, is_calm) is some(headroom)
      and headroom + link.rise(settings.margin, aim, is_calm, limit) < rise
  }
}
