// Chooses the links that withdraw in a round.

import ./layout { Layout }
import ./link { Link }
import ./neighbors { is_near_one_of, is_near_risk }
import ./settings { Settings }
import ./tally { Tally }

// Returns the names of the links that have to withdraw.
pub fn choose(
  links: Map<Text, Link>,
  layout: Layout,
  is_calm: [Bool],
  settings: Settings,
) -> Set<Text> {
  proved require layout.covers(links) and is_calm.size == layout.zones.size
  proved require every group, calm in is_calm { calm == not is_near_risk(group, links, layout) }
  claim every name in result { links.has(name) }
  claim all_have_cause(result, links, layout, is_calm, settings)
  claim stalls_are_answered(result, links, layout, is_calm, settings)

  patience = settings.patience
  neighbor_needs_room = layout.any(links, links.map((_, link) => link.needs_room(patience)))
  has_newcomer = layout.any(links, links.map((_, link) => link.status == :newcomer))

  var withdrawing = Set<Text>(), stalled = List<Text>()
  for name, link in links {
    invariant every done in withdrawing { links.has(done) }
    invariant every done, each in links {
      withdrawing.has(done)
        == (not _rest.has(done) and each.status == :newcomer and neighbor_needs_room[each.group])
    }

    invariant every done, each in links {
      stalled.has(done)
        == (not _rest.has(done)
          and each.has_stalled(patience)
          and may_withdraw(each, settings, is_calm[each.group], has_newcomer[each.group]))
    }

    if link.status == :newcomer and neighbor_needs_room[link.group] { withdrawing.add(name) }
    if link.has_stalled(patience)
        and may_withdraw(link, settings, is_calm[link.group], has_newcomer[link.group]) {
      stalled.push(name)
    }
  }

  // The newcomers and the established links here are never neighbors, so one ranking does for both.
  put_worst_first(edit stalled, links)

  prove every _, link in links {
    neighbor_needs_room[link.group] == is_near_need_for_room(link.group, links, layout, settings)
  }

  prove every _, link in links {
    has_newcomer[link.group] == is_near_newcomer(link.group, links, layout)
  }

  prove every _, link in links {
    not (neighbor_needs_room[link.group] and is_calm[link.group])
  }

  prove every name, link in links {
    if is_failing(link, settings, is_calm[link.group])
        and link.has_stalled(patience)
        and not stalled.has(name) {
      link.is_short()
        and is_near_newcomer(link.group, links, layout)
        and is_near_one_of(withdrawing, link.group, links, layout)
    }
  }

  spec sent_away = withdrawing
  choose_among(links, layout, stalled, edit withdrawing)

  // The newcomers that were sent away still withdraw.
  prove every _, link in links {
    if is_near_one_of(sent_away, link.group, links, layout) {
      is_near_one_of(withdrawing, link.group, links, layout)
    }
  }

  prove every name, link in links {
    if stalled.has(name) {
      is_near_one_of(withdrawing, link.group, links, layout)
        and (withdrawing.has(name) or not link.is_on_last_chance())
    }
  }

  withdrawing
}

// A link withdraws only if it has stalled, or to make room for an established neighbor, and an
// established link only if no neighbor is a newcomer.
pub spec fn all_have_cause(
  withdrawing: Set<Text>,
  links: Map<Text, Link>,
  layout: Layout,
  is_calm: [Bool],
  settings: Settings,
) -> Bool {
  opaque

  every name, link in links {
    is_calm.get(link.group) is some(calm)
      and (if withdrawing.has(name) {
        (link.status == :newcomer and not link.earns_admission(settings, calm))
          or (link.is_short() and not is_near_newcomer(link.group, links, layout))
      })
      and if link.status == :newcomer
          and is_near_need_for_room(link.group, links, layout, settings) {
            withdrawing.has(name)
          } else {
            not withdrawing.has(name)
              or (link.has_stalled(settings.patience) and is_failing(link, settings, calm))
          }
  }
}

// If a link has stalled, some neighbor withdraws. If it's on its last chance, that neighbor is
// itself, or a newcomer that has to go first.
pub spec fn stalls_are_answered(
  withdrawing: Set<Text>,
  links: Map<Text, Link>,
  layout: Layout,
  is_calm: [Bool],
  settings: Settings,
) -> Bool {
  opaque

  every name, link in links {
    is_calm.get(link.group) is some(calm)
      and if is_failing(link, settings, calm) and link.has_stalled(settings.patience) {
        is_near_one_of(withdrawing, link.group, links, layout)
          and (withdrawing.has(name)
            or not link.is_on_last_chance()
            or (link.is_short() and is_near_newcomer(link.group, links, layout)))
      }
  }
}

pub spec fn is_near_newcomer(group: Int, links: Map<Text, Link>, layout: Layout) -> Bool {
  any _, link in links {
    link.status == :newcomer and layout.are_near(group, link.group)
  }
}

pub spec fn is_near_need_for_room(
  group: Int,
  links: Map<Text, Link>,
  layout: Layout,
  settings: Settings,
) -> Bool {
  any _, link in links {
    link.needs_room(settings.patience) and layout.are_near(group, link.group)
  }
}

// The link would have to withdraw if it stalled, but for any neighbors that go first.
spec fn is_failing(link: Link, settings: Settings, is_calm: Bool) -> Bool {
  link.is_short()
    or (link.status == :newcomer
      and not link.earns_admission(settings, is_calm)
      and not link.waits_for_report(settings))
}

// Whether a link that has stalled is one of those that may have to withdraw.
fn may_withdraw(link: Link, settings: Settings, is_calm: Bool, has_newcomer: Bool) -> Bool {
  if link.status == :newcomer {
    return not link.earns_admission(settings, is_calm) and not link.waits_for_report(settings)
  }

  link.is_short() and not has_newcomer
}

// Takes the stalled links in turn. Each withdraws unless enough of its stalled neighbors already
// do.
fn choose_among(
  links: Map<Text, Link>,
  layout: Layout,
  stalled: [Text],
  edit withdrawing: Set<Text>,
) {
  proved require layout.covers(links), every name in stalled { links.has(name) }
  claim every name in withdrawing { (old withdrawing).has(name) or stalled.has(name) }
  claim every name in old withdrawing { withdrawing.has(name) }
  claim every name in stalled { withdrawing.has(name) or not links[name].is_on_last_chance() }
  claim every name in stalled {
    is_near_one_of(withdrawing, links[name].group, links, layout)
  }

  var all = Tally.new(layout), going = Tally.new(layout)
  for at, name in stalled {
    invariant all.is_for(layout) and going.is_for(layout)
    invariant all.groups == stalled[..at].map(each => links[each].group)
    invariant are_groups_of(going.groups, withdrawing, links)

    group = links[name].group
    all.add(layout, group)
    if withdrawing.has(name) { going.add(layout, group) }
  }

  for at, name in stalled {
    invariant all.is_for(layout) and going.is_for(layout)
    invariant all.groups == stalled.map(each => links[each].group)
    invariant are_groups_of(going.groups, withdrawing, links)
    invariant every each in withdrawing { (old withdrawing).has(each) or stalled.has(each) }
    invariant every each in old withdrawing { withdrawing.has(each) }
    invariant every each in stalled[..at] {
      withdrawing.has(each) or not links[each].is_on_last_chance()
    }

    invariant every each in stalled[..at] {
      is_near_one_of(withdrawing, links[each].group, links, layout)
    }

    if withdrawing.has(name) { continue }
    link = links[name]

    // Established links go one at a time, since that may be enough to save the others. Newcomers
    // may only be in each other's way, so the better half gets another chance. One at a time would
    // be too slow for a crowd, whose first to go would be back before the last had gone.
    enough = if link.status == :newcomer { all.near(layout, link.group).ceil_div(2) } else { 1 }
    if link.is_on_last_chance() or going.near(layout, link.group) < enough {
      withdrawing.add(name)
      going.add(layout, link.group)
    }
  }
}

spec fn are_groups_of(groups: [Size], names: Set<Text>, links: Map<Text, Link>) -> Bool {
  every group in groups {
    any name, link in links { names.has(name) and link.group == group }
  }
}

// Starts with the link that's furthest below its target. In a tie, the last to join comes first.
fn put_worst_first(edit names: List<Text>, links: Map<Text, Link>) {
  proved require every name in names { links.has(name) }
  claim every name: Text { names.has(name) == (old names).has(name) }

  names.sort_by(name => links[name].shortfall())
  names.reverse()
}
