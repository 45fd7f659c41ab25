// Decides which links withdraw in a round, and what each group of links goes by.

import ./decibels { Gain, widest_gain }
import ./layout { Layout }
import ./limits
import ./link { Limit, Link, Plan }
import ./settings { Settings }
import ./tally { Tally }

// For each group, whether no neighbor is at risk.
pub fn calm_groups(links: Map<Text, Link>, layout: Layout) -> List<Bool> {
  proved require layout.covers(links)
  claim result.size == layout.zones.size
  claim every group, is_calm in result { is_calm == not is_near_risk(group, links, layout) }

  layout.any(links, links.map((_, link) => link.protection == :at_risk))
    .map(has_risk => not has_risk)
}

// Returns the names of the links that have to withdraw.
pub fn withdrawals(
  links: Map<Text, Link>,
  layout: Layout,
  is_calm: [Bool],
  settings: Settings,
) -> Set<Text> {
  proved require layout.covers(links) and is_calm.size == layout.zones.size
  proved require every group, calm in is_calm { calm == not is_near_risk(group, links, layout) }
  claim every name in result { links.has(name) }
  claim every name, link in links {
    if result.has(name) {
      (link.status == :newcomer and not link.earns_admission(settings, is_calm[link.group]))
        or (link.is_short() and not is_near_newcomer(link.group, links, layout))
    }
  }

  // A link withdraws only if it has stalled, or to make room for an established neighbor.
  claim every name, link in links {
    if link.status == :newcomer and is_near_need_for_room(link.group, links, layout, settings) {
      result.has(name)
    } else {
      not result.has(name)
        or (link.has_stalled(settings.patience) and is_failing(link, settings, is_calm[link.group]))
    }
  }

  // If a link has stalled, some neighbor withdraws. If it's on its last chance, that neighbor is
  // itself, or a newcomer that has to go first.
  claim every name, link in links {
    if is_failing(link, settings, is_calm[link.group]) and link.has_stalled(settings.patience) {
      is_near_one_of(result, link.group, links, layout)
        and (result.has(name)
          or not link.is_on_last_chance()
          or (link.is_short() and is_near_newcomer(link.group, links, layout)))
    }
  }

  patience = settings.patience
  neighbor_needs_room = layout.any(links, links.map((_, link) => link.needs_room(patience)))
  has_newcomer = layout.any(links, links.map((_, link) => link.status == :newcomer))

  var withdrawing = Set<Text>(), stalled = List<Text>()
  for name, link in links {
    invariant every done in withdrawing { links.has(done) }
    invariant every done, each in links {
      withdrawing.has(done)
        == (not _rest.has(done) and each.status == :newcomer and neighbor_needs_room[each.group])
    }

    invariant every done, each in links {
      stalled.has(done)
        == (not _rest.has(done)
          and each.has_stalled(patience)
          and may_withdraw(each, settings, is_calm[each.group], has_newcomer[each.group]))
    }

    if link.status == :newcomer and neighbor_needs_room[link.group] { withdrawing.add(name) }
    if link.has_stalled(patience)
        and may_withdraw(link, settings, is_calm[link.group], has_newcomer[link.group]) {
      stalled.push(name)
    }
  }

  // The newcomers and the established links here are never neighbors, so one ranking does for both.
  put_worst_first(edit stalled, links)

  prove every _, link in links {
    neighbor_needs_room[link.group] == is_near_need_for_room(link.group, links, layout, settings)
  }

  prove every _, link in links {
    has_newcomer[link.group] == is_near_newcomer(link.group, links, layout)
  }

  prove every _, link in links {
    not (neighbor_needs_room[link.group] and is_calm[link.group])
  }

  prove every name, link in links {
    if is_failing(link, settings, is_calm[link.group])
        and link.has_stalled(patience)
        and not stalled.has(name) {
      link.is_short()
        and is_near_newcomer(link.group, links, layout)
        and is_near_one_of(withdrawing, link.group, links, layout)
    }
  }

  choose_among(links, layout, stalled, edit withdrawing)
  withdrawing
}

spec fn is_failing(link: Link, settings: Settings, is_calm: Bool) -> Bool {
  link.is_short()
    or (link.status == :newcomer
      and not link.earns_admission(settings, is_calm)
      and not link.waits_for_report(settings))
}

// Whether a link that has stalled is one of those that may have to withdraw.
fn may_withdraw(link: Link, settings: Settings, is_calm: Bool, has_newcomer: Bool) -> Bool {
  if link.status == :newcomer {
    return not link.earns_admission(settings, is_calm) and not link.waits_for_report(settings)
  }

  link.is_short() and not has_newcomer
}

// Takes the stalled links in turn. Each withdraws unless enough of its stalled neighbors already
// do.
fn choose_among(
  links: Map<Text, Link>,
  layout: Layout,
  stalled: [Text],
  edit withdrawing: Set<Text>,
) {
  proved require layout.covers(links), every name in stalled { links.has(name) }
  claim every name in withdrawing { (old withdrawing).has(name) or stalled.has(name) }
  claim every name in old withdrawing { withdrawing.has(name) }
  claim every name in stalled { withdrawing.has(name) or not links[name].is_on_last_chance() }
  claim every name in stalled {
    is_near_one_of(withdrawing, links[name].group, links, layout)
  }

  var all = Tally.new(layout), going = Tally.new(layout)
  for at, name in stalled {
    invariant all.is_for(layout) and going.is_for(layout)
    invariant all.groups == stalled[..at].map(each => links[each].group)
    invariant are_groups_of(going.groups, withdrawing, links)

    group = links[name].group
    all.add(layout, group)
    if withdrawing.has(name) { going.add(layout, group) }
  }

  for at, name in stalled {
    invariant all.is_for(layout) and going.is_for(layout)
    invariant all.groups == stalled.map(each => links[each].group)
    invariant are_groups_of(going.groups, withdrawing, links)
    invariant every each in withdrawing { (old withdrawing).has(each) or stalled.has(each) }
    invariant every each in old withdrawing { withdrawing.has(each) }
    invariant every each in stalled[..at] {
      withdrawing.has(each) or not links[each].is_on_last_chance()
    }

    invariant every each in stalled[..at] {
      is_near_one_of(withdrawing, links[each].group, links, layout)
    }

    if withdrawing.has(name) { continue }
    link = links[name]

    // Established links go one at a time, since that may be enough to save the others. Newcomers
    // may only be in each other's way, so the better half gets another chance. One at a time would
    // be too slow for a crowd, whose first to go would be back before the last had gone.
    enough = if link.status == :newcomer { all.near(layout, link.group).ceil_div(2) } else { 1 }
    if link.is_on_last_chance() or going.near(layout, link.group) < enough {
      withdrawing.add(name)
      going.add(layout, link.group)
    }
  }
}

spec fn are_groups_of(groups: [Size], names: Set<Text>, links: Map<Text, Link>) -> Bool {
  every group in groups {
    any name, link in links { names.has(name) and link.group == group }
  }
}

// Starts with the link that's furthest below its target. In a tie, the last to join comes first.
fn put_worst_first(edit names: List<Text>, links: Map<Text, Link>) {
  proved require every name in names { links.has(name) }
  claim every name: Text { names.has(name) == (old names).has(name) }

  names.sort_by(name => links[name].shortfall())
  names.reverse()
}

// Returns a plan for each group.
pub fn plans(
  links: Map<Text, Link>,
  layout: Layout,
  is_calm: [Bool],
  settings: Settings,
  round: Int,
  withdrawing: Set<Text>,
) -> List<Plan> {
  proved require layout.covers(links) and is_calm.size == layout.zones.size
  claim result.size == layout.zones.size
  claim every group, plan in result { plan.round == round and plan.is_calm == is_calm[group] }

  claim count_withdrawals(result, links, layout, withdrawing)
  claim aim_rightly(result, links, layout, settings)
  claim foresee_starts(result, links, layout, withdrawing)
  claim foresee_newcomers(result, links, layout, withdrawing, settings)
  claim foresee_rises(result, links, layout, withdrawing, settings)
  claim limit_safely(result, links, layout, withdrawing, settings)
  claim limit_with_cause(result, links, layout, withdrawing, settings)

  has_short_at_top = layout.any(links, links.map((_, link) => link.is_short_at_top()))
  has_start = layout.any(links, links.map((name, link) => {
    link.starts(is_calm[link.group], round) or (link.is_paused and not withdrawing.has(name))
  }))

  has_undemoted_newcomer = layout.any(links, links.map((name, link) => {
    link.will_be_undemoted_newcomer(settings, is_calm[link.group], round)
      and not withdrawing.has(name)
  }))

  turnover = count_turnover(links, layout, withdrawing)

  // A target matters more than a margin, so links give way to a neighbor that can't rescue itself.
  // A withdrawal may be enough to save it, so they wait for a round in which no neighbor withdraws.
  drafts = List.filled_by(layout.zones.size, group => Plan {
    round,
    is_calm: is_calm[group],
    aim: if has_short_at_top[group] and turnover[group].withdrawing == 0 {
      0
    } else {
      settings.margin
    },
    limit: 0,
    widest_rise: 0,
    has_start: has_start[group],
    has_undemoted_newcomer: has_undemoted_newcomer[group],
    withdrawing: turnover[group].withdrawing,
    staying: turnover[group].staying,
  })

  limit = limits.safe_limits(links, layout, drafts, withdrawing, settings)
  rises: List<Limit> = links.map((name, link) => {
    rise = link.rise(settings.margin, drafts[link.group], limit[link.group])
    if withdrawing.has(name) { 0 } else { rise }
  })

  widest = layout.highest(links, rises)
  finished = List.filled_by(drafts.size, group => Plan {
    ..drafts[group],
    limit: limit[group],
    widest_rise: widest[group],
  })

  prove every _, link in links {
    plan = finished[link.group]
    link.planned_rise(plan, settings)
        == link.rise(settings.margin, drafts[link.group], limit[link.group])
      and link.bearable_under(settings, plan, plan.limit)
        == limits.bearable_under(link, drafts, limit, settings)
      and link.denied_rise(settings.margin, plan, plan.limit)
        == limits.denied_under(link, drafts, limit, settings)
  }

  prove every at, rise in rises {
    link = links.value_at(at)
    rise
      == if withdrawing.has(links.key_at(at)) {
        0
      } else {
        link.planned_rise(finished[link.group], settings)
      }
  }

  finished
}

// Returns the names of the established links that become newcomers as they pause, since some other
// neighbor couldn't bear the rise to their lowest levels.
pub fn demotions(
  links: Map<Text, Link>,
  layout: Layout,
  plans: [Plan],
  withdrawing: Set<Text>,
  settings: Settings,
) -> Set<Text> {
  proved require layout.covers(links) and plans.size == layout.zones.size
  claim every name, link in links {
    not result.has(name) or link.deferred_rise(plans[link.group]) is not none
  }

  claim demote_with_cause(result, links, layout, plans, withdrawing, settings)

  var demoted = Set<Text>()
  if links.all((_, link) => link.deferred_rise(plans[link.group]) is none) { return demoted }

  // A link that withdraws or isn't protected can bear any rise.
  bearable = layout.lowest_of_others(links, links.map((name, link) => {
    if withdrawing.has(name) { return widest_gain }
    link.bearable_after_move(settings, plans[link.group]) else widest_gain
  }))

  prove every at, most in bearable {
    link = links.value_at(at)
    if link.deferred_rise(plans[link.group]) is some(rise) {
      (rise > most) == is_unbearable(
        rise,
        links.key_at(at),
        link.group,
        links,
        layout,
        plans,
        withdrawing,
        settings,
      )
    }
  }

  for at, most in bearable {
    invariant every each in 0..links.size {
      link = links.value_at(each)
      demoted.has(links.key_at(each))
        == (each < at
          and link.deferred_rise(plans[link.group]) is some(rise)
          and rise > bearable[each])
    }

    link = links.value_at(at)
    if link.deferred_rise(plans[link.group]) is some(rise) and rise > most {
      demoted.add(links.key_at(at))
    }
  }

  demoted
}

data Turnover { withdrawing: Size, staying: Size }

// For each group, how many neighbors withdraw, and if any do, how many stay active.
fn count_turnover(
  links: Map<Text, Link>,
  layout: Layout,
  withdrawing: Set<Text>,
) -> List<Turnover> {
  proved require layout.covers(links)
  claim result.size == layout.zones.size
  claim every group, each in result {
    each.withdrawing == withdrawing_near(group, links, layout, withdrawing)
      and (each.withdrawing == 0 or each.staying == staying_near(group, links, layout, withdrawing))
  }

  var going = Tally.new(layout), staying = Tally.new(layout), turnover = List<Turnover>()
  if not withdrawing.is_empty() {
    for position in 0..links.size {
      spec done = links.entry_list()[..position]

      invariant going.is_for(layout) and staying.is_for(layout)
      invariant every group in 0..layout.zones.size {
        going.groups.count(other => layout.are_near(group, other)) == done.count(
          each => withdrawing.has(each.key) and layout.are_near(group, each.value.group)
        )
      }

      invariant every group in 0..layout.zones.size {
        staying.groups.count(other => layout.are_near(group, other)) == done.count(
          each => not withdrawing.has(each.key)
            and each.value.is_active()
            and layout.are_near(group, each.value.group)
        )
      }

      link = links.value_at(position)
      if withdrawing.has(links.key_at(position)) {
        going.add(layout, link.group)
      } else if link.is_active() {
        staying.add(layout, link.group)
      }
    }
  }

  spec (gone, stayed) = (going.groups, staying.groups)
  prove every group in 0..layout.zones.size {
    gone.count(other => layout.are_near(group, other))
      == withdrawing_near(group, links, layout, withdrawing)
  }

  prove withdrawing.is_empty() or every group in 0..layout.zones.size {
    stayed.count(other => layout.are_near(group, other))
      == staying_near(group, links, layout, withdrawing)
  }

  for group in 0..layout.zones.size {
    invariant going.is_for(layout)
      and staying.is_for(layout)
      and going.groups == gone
      and staying.groups == stayed
    invariant turnover.size == group and every done, each in turnover {
      each.withdrawing == withdrawing_near(done, links, layout, withdrawing)
        and (each.withdrawing == 0
          or each.staying == staying_near(done, links, layout, withdrawing))
    }

    count = going.near(layout, group)
    turnover.push(Turnover {
      withdrawing: count,
      staying: if count > 0 { staying.near(layout, group) } else { 0 },
    })
  }

  turnover
}

pub spec fn is_near_risk(group: Int, links: Map<Text, Link>, layout: Layout) -> Bool {
  any _, link in links {
    link.protection == :at_risk and layout.are_near(group, link.group)
  }
}

pub spec fn is_near_newcomer(group: Int, links: Map<Text, Link>, layout: Layout) -> Bool {
  any _, link in links {
    link.status == :newcomer and layout.are_near(group, link.group)
  }
}

pub spec fn is_near_need_for_room(
  group: Int,
  links: Map<Text, Link>,
  layout: Layout,
  settings: Settings,
) -> Bool {
  any _, link in links {
    link.needs_room(settings.patience) and layout.are_near(group, link.group)
  }
}

pub spec fn is_near_one_of(
  names: Set<Text>,
  group: Int,
  links: Map<Text, Link>,
  layout: Layout,
) -> Bool {
  any name, link in links { names.has(name) and layout.are_near(group, link.group) }
}

spec fn withdrawing_near(
  group: Int,
  links: Map<Text, Link>,
  layout: Layout,
  withdrawing: Set<Text>,
) -> Int {
  claim (result > 0) == is_near_one_of(withdrawing, group, links, layout)

  links.count((name, link) => withdrawing.has(name) and layout.are_near(group, link.group))
}

spec fn staying_near(
  group: Int,
  links: Map<Text, Link>,
  layout: Layout,
  withdrawing: Set<Text>,
) -> Int {
  claim result + withdrawing_near(group, links, layout, withdrawing)
    <= count_near(group, links, layout)
  claim every name, link in links {
    result > 0
      or withdrawing.has(name)
      or not link.is_active()
      or not layout.are_near(group, link.group)
  }

  links.count(
    (name, link) => not withdrawing.has(name)
      and link.is_active()
      and layout.are_near(group, link.group)
  )
}

pub spec fn count_near(group: Int, links: Map<Text, Link>, layout: Layout) -> Int {
  links.count((_, link) => layout.are_near(group, link.group))
}

pub spec fn demote_with_cause(
  demoted: Set<Text>,
  links: Map<Text, Link>,
  layout: Layout,
  plans: [Plan],
  withdrawing: Set<Text>,
  settings: Settings,
) -> Bool {
  opaque

  every name, link in links {
    demoted.has(name)
      == (plans.get(link.group) is some(own)
        and link.deferred_rise(own) is some(rise)
        and is_unbearable(rise, name, link.group, links, layout, plans, withdrawing, settings))
  }
}

// Some other neighbor of the named link can't bear that rise, once it has moved itself.
spec fn is_unbearable(
  rise: Gain,
  name: Str,
  group: Int,
  links: Map<Text, Link>,
  layout: Layout,
  plans: [Plan],
  withdrawing: Set<Text>,
  settings: Settings,
) -> Bool {
  any other, neighbor in links {
    other != name
      and not withdrawing.has(other)
      and layout.are_near(group, neighbor.group)
      and plans.get(neighbor.group) is some(plan)
      and neighbor.bearable_after_move(settings, plan) is some(bearable)
      and bearable < rise
  }
}

// The rest are what's claimed of the plans.

pub spec fn count_withdrawals(
  plans: [Plan],
  links: Map<Text, Link>,
  layout: Layout,
  withdrawing: Set<Text>,
) -> Bool {
  opaque

  every name, link in links {
    plans.get(link.group) is some(plan)
      and (plan.withdrawing > 0) == is_near_one_of(withdrawing, link.group, links, layout)
      and if plan.withdrawing > 0 and link.is_active() and not withdrawing.has(name) {
        0 < plan.staying < count_near(link.group, links, layout)
      }
  }
}

pub spec fn aim_rightly(
  plans: [Plan],
  links: Map<Text, Link>,
  layout: Layout,
  settings: Settings,
) -> Bool {
  opaque

  every group, plan in plans {
    gives_way = plan.withdrawing == 0 and any _, link in links {
      link.is_short_at_top() and layout.are_near(group, link.group)
    }

    plan.aim == if gives_way { 0 } else { settings.margin }
  }
}

pub spec fn foresee_starts(
  plans: [Plan],
  links: Map<Text, Link>,
  layout: Layout,
  withdrawing: Set<Text>,
) -> Bool {
  opaque

  every group, plan in plans {
    plan.has_start == any name, link in links {
      plans.get(link.group) is some(own)
        and (link.starts(own.is_calm, own.round) or (link.is_paused and not withdrawing.has(name)))
        and layout.are_near(group, link.group)
    }
  }
}

pub spec fn foresee_newcomers(
  plans: [Plan],
  links: Map<Text, Link>,
  layout: Layout,
  withdrawing: Set<Text>,
  settings: Settings,
) -> Bool {
  opaque

  every group, plan in plans {
    plan.has_undemoted_newcomer == any name, link in links {
      plans.get(link.group) is some(own)
        and link.will_be_undemoted_newcomer(settings, own.is_calm, own.round)
        and not withdrawing.has(name)
        and layout.are_near(group, link.group)
    }
  }
}

// No neighbor rises by more than a plan's widest rise, and some neighbor rises by just that.
pub spec fn foresee_rises(
  plans: [Plan],
  links: Map<Text, Link>,
  layout: Layout,
  withdrawing: Set<Text>,
  settings: Settings,
) -> Bool {
  opaque

  every group, plan in plans {
    (every name, link in links {
      plans.get(link.group) is some(own)
        and (link.planned_rise(own, settings) <= plan.widest_rise
          or withdrawing.has(name)
          or not layout.are_near(group, link.group))
    })
      and (plan.widest_rise == 0 or any name, link in links {
        plans.get(link.group) is some(own)
          and link.planned_rise(own, settings) == plan.widest_rise
          and not withdrawing.has(name)
          and layout.are_near(group, link.group)
      })
  }
}

pub spec fn limit_safely(
  plans: [Plan],
  links: Map<Text, Link>,
  layout: Layout,
  withdrawing: Set<Text>,
  settings: Settings,
) -> Bool {
  opaque

  every name, link in links {
    if not withdrawing.has(name)
        and plans.get(link.group) is some(own)
        and link.bearable_under(settings, own, own.limit) is some(bearable) {
      every group, plan in plans {
        plan.limit <= bearable or not layout.are_near(group, link.group)
      }
    }
  }
}

pub spec fn limit_with_cause(
  plans: [Plan],
  links: Map<Text, Link>,
  layout: Layout,
  withdrawing: Set<Text>,
  settings: Settings,
) -> Bool {
  opaque

  every name, link in links {
    if plans.get(link.group) is some(own)
        and link.denied_rise(settings.margin, own, own.limit) is some(denied) {
      not link.is_short() and any other, neighbor in links {
        other != name
          and not withdrawing.has(other)
          and layout.are_near(link.group, neighbor.group)
          and plans.get(neighbor.group) is some(plan)
          and neighbor.bearable_under(settings, plan, plan.limit) is some(bearable)
          and bearable < denied
      }
    }
  }
}
