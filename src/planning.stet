// Decides which links withdraw in a round, and what each group of links goes by.

import ./decibels { Gain }
import ./layout { Layout }
import ./limits
import ./link { Limit, Link, Plan }
import ./settings { Settings }
import ./tally { Tally }

// For each group, whether no neighbor is at risk.
pub fn calm_groups(links: Map<Text, Link>, layout: Layout) -> List<Bool> {
  proved require layout.covers(links)
  claim result.size == layout.zones.size
  claim every group, is_calm in result { is_calm == not is_near_risk(group, links, layout) }

  layout.any(links, links.map((_, link) => link.protection == :at_risk))
    .map(has_risk => not has_risk)
}

// Returns the names of the links that have to withdraw.
pub fn withdrawals(
  links: Map<Text, Link>,
  layout: Layout,
  is_calm: [Bool],
  settings: Settings,
) -> Set<Text> {
  proved require layout.covers(links) and is_calm.size == layout.zones.size
  proved require every group, calm in is_calm { calm == not is_near_risk(group, links, layout) }
  claim every name in result { links.has(name) }
  claim every name, link in links {
    if result.has(name) {
      (link.status == :newcomer and not link.earns_admission(settings, is_calm[link.group]))
        or (link.needs_rescue() and not is_near_newcomer(link.group, links, layout))
    }
  }

  // A link withdraws only if it has stalled, or to make room for an established neighbor.
  claim every name, link in links {
    if link.status == :newcomer and is_near_distress(link.group, links, layout, settings) {
      result.has(name)
    } else {
      not result.has(name)
        or (link.has_stalled(settings.patience) and is_failing(link, settings, is_calm[link.group]))
    }
  }

  // If a link has stalled, some neighbor withdraws. If it's on its last chance, that neighbor is
  // itself, or a newcomer that has to go first.
  claim every name, link in links {
    if is_failing(link, settings, is_calm[link.group]) and link.has_stalled(settings.patience) {
      is_near_one_of(result, link.group, links, layout)
        and (result.has(name)
          or not link.is_on_last_chance()
          or (link.needs_rescue() and is_near_newcomer(link.group, links, layout)))
    }
  }

  patience = settings.patience
  is_crowded = layout.any(links, links.map((_, link) => link.is_in_distress(patience)))
  has_newcomer = layout.any(links, links.map((_, link) => link.status == :newcomer))

  var leaving = Set<Text>(), stalled = List<Text>()
  for name, link in links {
    invariant every done in leaving { links.has(done) }
    invariant every done, each in links {
      leaving.has(done)
        == (not _rest.has(done) and each.status == :newcomer and is_crowded[each.group])
    }

    invariant every done, each in links {
      stalled.has(done)
        == (not _rest.has(done)
          and each.has_stalled(patience)
          and may_go(each, settings, is_calm[each.group], has_newcomer[each.group]))
    }

    if link.status == :newcomer and is_crowded[link.group] { leaving.add(name) }
    if link.has_stalled(patience)
        and may_go(link, settings, is_calm[link.group], has_newcomer[link.group]) {
      stalled.push(name)
    }
  }

  // The newcomers and the established links here are never neighbors, so one ranking does for both.
  put_worst_first(edit stalled, links)

  prove every _, link in links {
    is_crowded[link.group] == is_near_distress(link.group, links, layout, settings)
  }

  prove every _, link in links {
    has_newcomer[link.group] == is_near_newcomer(link.group, links, layout)
  }

  prove every _, link in links { not (is_crowded[link.group] and is_calm[link.group]) }

  prove every name, link in links {
    if is_failing(link, settings, is_calm[link.group])
        and link.has_stalled(patience)
        and not stalled.has(name) {
      link.needs_rescue()
        and is_near_newcomer(link.group, links, layout)
        and is_near_one_of(leaving, link.group, links, layout)
    }
  }

  choose_among(links, layout, stalled, edit leaving)
  leaving
}

spec fn is_failing(link: Link, settings: Settings, is_calm: Bool) -> Bool {
  link.needs_rescue()
    or (link.status == :newcomer
      and not link.earns_admission(settings, is_calm)
      and not link.awaits_report(settings))
}

// Whether a link that has stalled is one of those that may have to withdraw.
fn may_go(link: Link, settings: Settings, is_calm: Bool, has_newcomer: Bool) -> Bool {
  if link.status == :newcomer {
    return not link.earns_admission(settings, is_calm) and not link.awaits_report(settings)
  }

  link.needs_rescue() and not has_newcomer
}

// Takes the stalled links in turn. Each withdraws unless enough of its stalled neighbors already
// do.
fn choose_among(links: Map<Text, Link>, layout: Layout, stalled: [Text], edit leaving: Set<Text>) {
  proved require layout.covers(links), every name in stalled { links.has(name) }
  claim every name in leaving { (old leaving).has(name) or stalled.has(name) }
  claim every name in old leaving { leaving.has(name) }
  claim every name in stalled { leaving.has(name) or not links[name].is_on_last_chance() }
  claim every name in stalled { is_near_one_of(leaving, links[name].group, links, layout) }

  var all = Tally.new(layout), going = Tally.new(layout)
  for at, name in stalled {
    invariant all.is_for(layout) and going.is_for(layout)
    invariant all.groups == stalled[..at].map(each => links[each].group)
    invariant are_groups_of(going.groups, leaving, links)

    group = links[name].group
    all.add(layout, group)
    if leaving.has(name) { going.add(layout, group) }
  }

  for at, name in stalled {
    invariant all.is_for(layout) and going.is_for(layout)
    invariant all.groups == stalled.map(each => links[each].group)
    invariant are_groups_of(going.groups, leaving, links)
    invariant every each in leaving { (old leaving).has(each) or stalled.has(each) }
    invariant every each in old leaving { leaving.has(each) }
    invariant every each in stalled[..at] {
      leaving.has(each) or not links[each].is_on_last_chance()
    }

    invariant every each in stalled[..at] {
      is_near_one_of(leaving, links[each].group, links, layout)
    }

    if leaving.has(name) { continue }
    link = links[name]

    // Established links go one at a time, since that may be enough to save the others. Newcomers
    // may only be in each other's way, so the better half gets another chance. One at a time would
    // be too slow for a crowd, whose first to go would be back before the last had gone.
    enough = if link.status == :newcomer { all.near(layout, link.group).ceil_div(2) } else { 1 }
    if link.is_on_last_chance() or going.near(layout, link.group) < enough {
      leaving.add(name)
      going.add(layout, link.group)
    }
  }
}

spec fn are_groups_of(groups: [Size], names: Set<Text>, links: Map<Text, Link>) -> Bool {
  every group in groups {
    any name, link in links { names.has(name) and link.group == group }
  }
}

// Starts with the link that's furthest below its target. In a tie, the last to join comes first.
fn put_worst_first(edit names: List<Text>, links: Map<Text, Link>) {
  proved require every name in names { links.has(name) }
  claim every name: Text { names.has(name) == (old names).has(name) }

  names.sort_by(name => links[name].shortfall())
  names.reverse()
}

// Returns a plan for each group.
pub fn plans(
  links: Map<Text, Link>,
  layout: Layout,
  is_calm: [Bool],
  settings: Settings,
  round: Int,
  leaving: Set<Text>,
) -> List<Plan> {
  proved require layout.covers(links) and is_calm.size == layout.zones.size
  claim result.size == layout.zones.size
  claim every group, plan in result { plan.round == round and plan.is_calm == is_calm[group] }

  claim count_withdrawals(result, links, layout, leaving)
  claim aim_rightly(result, links, layout, settings)
  claim foresee_starts(result, links, layout, leaving)
  claim foresee_newcomers(result, links, layout, leaving, settings)
  claim foresee_rises(result, links, layout, leaving, settings)
  claim limit_safely(result, links, layout, leaving, settings)
  claim limit_with_cause(result, links, layout, leaving, settings)

  has_weak_link = layout.any(links, links.map((_, link) => link.is_out_of_power()))
  has_start = layout.any(links, links.map((name, link) => {
    link.starts(is_calm[link.group], round) or (link.is_paused and not leaving.has(name))
  }))

  has_newcomer = layout.any(links, links.map((name, link) => {
    link.will_be_newcomer(settings, is_calm[link.group], round) and not leaving.has(name)
  }))

  turnover = count_turnover(links, layout, leaving)

  // A target matters more than a margin, so links give way to a neighbor that can't rescue itself.
  // A withdrawal may be enough to save it, so they wait for a round in which no neighbor withdraws.
  drafts = List.filled_by(layout.zones.size, group => Plan {
    round,
    is_calm: is_calm[group],
    aim: if has_weak_link[group] and turnover[group].leaving == 0 { 0 } else { settings.margin },
    limit: 0,
    widest_rise: 0,
    has_start: has_start[group],
    has_newcomer: has_newcomer[group],
    leaving: turnover[group].leaving,
    staying: turnover[group].staying,
  })

  limit = limits.safe_limits(links, layout, drafts, leaving, settings)
  rises: List<Limit> = links.map((name, link) => {
    rise = link.rise(settings.margin, drafts[link.group], limit[link.group])
    if leaving.has(name) { 0 } else { rise }
  })

  widest = layout.highest(links, rises)
  finished = List.filled_by(drafts.size, group => Plan {
    ..drafts[group],
    limit: limit[group],
    widest_rise: widest[group],
  })

  prove every _, link in links {
    plan = finished[link.group]
    link.planned_rise(plan, settings)
        == link.rise(settings.margin, drafts[link.group], limit[link.group])
      and link.bearable_rise(settings, plan, plan.limit)
        == limits.bearable_under(link, drafts, limit, settings)
      and link.denied_rise(settings.margin, plan, plan.limit)
        == limits.denied_under(link, drafts, limit, settings)
  }

  prove every at, rise in rises {
    link = links.value_at(at)
    rise
      == if leaving.has(links.key_at(at)) {
        0
      } else {
        link.planned_rise(finished[link.group], settings)
      }
  }

  finished
}

// Returns the names of the established links that become newcomers as they pause, since some other
// neighbor couldn't bear the rise to their lowest levels.
pub fn demotions(
  links: Map<Text, Link>,
  layout: Layout,
  plans: [Plan],
  leaving: Set<Text>,
  settings: Settings,
) -> Set<Text> {
  proved require layout.covers(links) and plans.size == layout.zones.size
  claim every name, link in links {
    not result.has(name) or link.deferred_rise(plans[link.group]) is not none
  }

  claim demote_with_cause(result, links, layout, plans, leaving, settings)

  var demoted = Set<Text>()
  if links.all((_, link) => link.deferred_rise(plans[link.group]) is none) { return demoted }

  // What a link can bear is taken from the widest possible rise, so that the least is the highest.
  cuts = layout.highest_of_others(links, links.map((name, link) => {
    if leaving.has(name) { 0 } else { link.cut_after_move(settings, plans[link.group]) }
  }))

  prove every at, cut in cuts {
    link = links.value_at(at)
    if link.deferred_rise(plans[link.group]) is some(rise) {
      (rise > 20_000 - cut) == is_unbearable(
        rise,
        links.key_at(at),
        link.group,
        links,
        layout,
        plans,
        leaving,
        settings,
      )
    }
  }

  for at, cut in cuts {
    invariant every each in 0..links.size {
      link = links.value_at(each)
      demoted.has(links.key_at(each))
        == (each < at
          and link.deferred_rise(plans[link.group]) is some(rise)
          and rise > 20_000 - cuts[each])
    }

    link = links.value_at(at)
    if link.deferred_rise(plans[link.group]) is some(rise) and rise > 20_000 - cut {
      demoted.add(links.key_at(at))
    }
  }

  demoted
}

data Turnover { leaving: Size, staying: Size }

// For each group, how many neighbors withdraw, and if any do, how many stay on the air.
fn count_turnover(links: Map<Text, Link>, layout: Layout, leaving: Set<Text>) -> List<Turnover> {
  proved require layout.covers(links)
  claim result.size == layout.zones.size
  claim every group, each in result {
    each.leaving == leaving_near(group, links, layout, leaving)
      and (each.leaving == 0 or each.staying == staying_near(group, links, layout, leaving))
  }

  var going = Tally.new(layout), staying = Tally.new(layout), turnover = List<Turnover>()
  if not leaving.is_empty() {
    for position in 0..links.size {
      spec done = links.entry_list()[..position]

      invariant going.is_for(layout) and staying.is_for(layout)
      invariant every group in 0..layout.zones.size {
        going.groups.count(other => layout.are_near(group, other))
          == done.count(each => leaving.has(each.key) and layout.are_near(group, each.value.group))
      }

      invariant every group in 0..layout.zones.size {
        staying.groups.count(other => layout.are_near(group, other)) == done.count(
          each => not leaving.has(each.key)
            and each.value.is_active()
            and layout.are_near(group, each.value.group)
        )
      }

      link = links.value_at(position)
      if leaving.has(links.key_at(position)) {
        going.add(layout, link.group)
      } else if link.is_active() {
        staying.add(layout, link.group)
      }
    }
  }

  spec (gone, stayed) = (going.groups, staying.groups)
  prove every group in 0..layout.zones.size {
    gone.count(other => layout.are_near(group, other))
      == leaving_near(group, links, layout, leaving)
  }

  prove leaving.is_empty() or every group in 0..layout.zones.size {
    stayed.count(other => layout.are_near(group, other))
      == staying_near(group, links, layout, leaving)
  }

  for group in 0..layout.zones.size {
    invariant going.is_for(layout)
      and staying.is_for(layout)
      and going.groups == gone
      and staying.groups == stayed
    invariant turnover.size == group and every done, each in turnover {
      each.leaving == leaving_near(done, links, layout, leaving)
        and (each.leaving == 0 or each.staying == staying_near(done, links, layout, leaving))
    }

    count = going.near(layout, group)
    turnover.push(Turnover {
      leaving: count,
      staying: if count > 0 { staying.near(layout, group) } else { 0 },
    })
  }

  turnover
}

pub spec fn is_near_risk(group: Int, links: Map<Text, Link>, layout: Layout) -> Bool {
  any _, link in links {
    link.protection == :at_risk and layout.are_near(group, link.group)
  }
}

pub spec fn is_near_newcomer(group: Int, links: Map<Text, Link>, layout: Layout) -> Bool {
  any _, link in links {
    link.status == :newcomer and layout.are_near(group, link.group)
  }
}

pub spec fn is_near_distress(
  group: Int,
  links: Map<Text, Link>,
  layout: Layout,
  settings: Settings,
) -> Bool {
  any _, link in links {
    link.is_in_distress(settings.patience) and layout.are_near(group, link.group)
  }
}

pub spec fn is_near_one_of(
  names: Set<Text>,
  group: Int,
  links: Map<Text, Link>,
  layout: Layout,
) -> Bool {
  any name, link in links { names.has(name) and layout.are_near(group, link.group) }
}

spec fn leaving_near(
  group: Int,
  links: Map<Text, Link>,
  layout: Layout,
  leaving: Set<Text>,
) -> Int {
  claim (result > 0) == is_near_one_of(leaving, group, links, layout)

  links.count((name, link) => leaving.has(name) and layout.are_near(group, link.group))
}

spec fn staying_near(
  group: Int,
  links: Map<Text, Link>,
  layout: Layout,
  leaving: Set<Text>,
) -> Int {
  claim result + leaving_near(group, links, layout, leaving) <= count_near(group, links, layout)
  claim every name, link in links {
    result > 0
      or leaving.has(name)
      or not link.is_active()
      or not layout.are_near(group, link.group)
  }

  links.count(
    (name, link) => not leaving.has(name)
      and link.is_active()
      and layout.are_near(group, link.group)
  )
}

pub spec fn count_near(group: Int, links: Map<Text, Link>, layout: Layout) -> Int {
  links.count((_, link) => layout.are_near(group, link.group))
}

pub spec fn demote_with_cause(
  demoted: Set<Text>,
  links: Map<Text, Link>,
  layout: Layout,
  plans: [Plan],
  leaving: Set<Text>,
  settings: Settings,
) -> Bool {
  opaque

  every name, link in links {
    demoted.has(name)
      == (plans.get(link.group) is some(own)
        and link.deferred_rise(own) is some(rise)
        and is_unbearable(rise, name, link.group, links, layout, plans, leaving, settings))
  }
}

// Some other neighbor of the named link can't bear that rise, once it has moved itself.
spec fn is_unbearable(
  rise: Gain,
  name: Str,
  group: Int,
  links: Map<Text, Link>,
  layout: Layout,
  plans: [Plan],
  leaving: Set<Text>,
  settings: Settings,
) -> Bool {
  any other, neighbor in links {
    other != name
      and not leaving.has(other)
      and layout.are_near(group, neighbor.group)
      and plans.get(neighbor.group) is some(plan)
      and rise > 20_000 - neighbor.cut_after_move(settings, plan)
  }
}

// The rest are what's claimed of the plans.

pub spec fn count_withdrawals(
  plans: [Plan],
  links: Map<Text, Link>,
  layout: Layout,
  leaving: Set<Text>,
) -> Bool {
  opaque

  every name, link in links {
    plans.get(link.group) is some(plan)
      and (plan.leaving > 0) == is_near_one_of(leaving, link.group, links, layout)
      and if plan.leaving > 0 and link.is_active() and not leaving.has(name) {
        0 < plan.staying < count_near(link.group, links, layout)
      }
  }
}

pub spec fn aim_rightly(
  plans: [Plan],
  links: Map<Text, Link>,
  layout: Layout,
  settings: Settings,
) -> Bool {
  opaque

  every group, plan in plans {
    gives_way = plan.leaving == 0 and any _, link in links {
      link.is_out_of_power() and layout.are_near(group, link.group)
    }

    plan.aim == if gives_way { 0 } else { settings.margin }
  }
}

pub spec fn foresee_starts(
  plans: [Plan],
  links: Map<Text, Link>,
  layout: Layout,
  leaving: Set<Text>,
) -> Bool {
  opaque

  every group, plan in plans {
    plan.has_start == any name, link in links {
      plans.get(link.group) is some(own)
        and (link.starts(own.is_calm, own.round) or (link.is_paused and not leaving.has(name)))
        and layout.are_near(group, link.group)
    }
  }
}

pub spec fn foresee_newcomers(
  plans: [Plan],
  links: Map<Text, Link>,
  layout: Layout,
  leaving: Set<Text>,
  settings: Settings,
) -> Bool {
  opaque

  every group, plan in plans {
    plan.has_newcomer == any name, link in links {
      plans.get(link.group) is some(own)
        and link.will_be_newcomer(settings, own.is_calm, own.round)
        and not leaving.has(name)
        and layout.are_near(group, link.group)
    }
  }
}

// No neighbor rises by more than a plan's widest rise, and some neighbor rises by just that.
pub spec fn foresee_rises(
  plans: [Plan],
  links: Map<Text, Link>,
  layout: Layout,
  leaving: Set<Text>,
  settings: Settings,
) -> Bool {
  opaque

  every group, plan in plans {
    (every name, link in links {
      plans.get(link.group) is some(own)
        and (link.planned_rise(own, settings) <= plan.widest_rise
          or leaving.has(name)
          or not layout.are_near(group, link.group))
    })
      and (plan.widest_rise == 0 or any name, link in links {
        plans.get(link.group) is some(own)
          and link.planned_rise(own, settings) == plan.widest_rise
          and not leaving.has(name)
          and layout.are_near(group, link.group)
      })
  }
}

pub spec fn limit_safely(
  plans: [Plan],
  links: Map<Text, Link>,
  layout: Layout,
  leaving: Set<Text>,
  settings: Settings,
) -> Bool {
  opaque

  every name, link in links {
    if not leaving.has(name)
        and plans.get(link.group) is some(own)
        and link.bearable_rise(settings, own, own.limit) is some(bearable) {
      every group, plan in plans {
        plan.limit <= bearable or not layout.are_near(group, link.group)
      }
    }
  }
}

pub spec fn limit_with_cause(
  plans: [Plan],
  links: Map<Text, Link>,
  layout: Layout,
  leaving: Set<Text>,
  settings: Settings,
) -> Bool {
  opaque

  every name, link in links {
    if plans.get(link.group) is some(own)
        and link.denied_rise(settings.margin, own, own.limit) is some(denied) {
      not link.needs_rescue() and any other, neighbor in links {
        other != name
          and not leaving.has(other)
          and layout.are_near(link.group, neighbor.group)
          and plans.get(neighbor.group) is some(plan)
          and neighbor.bearable_rise(settings, plan, plan.limit) is some(bearable)
          and bearable < denied
      }
    }
  }
}
