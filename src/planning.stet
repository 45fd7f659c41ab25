// Makes the plan that each group of links goes by in a round.

import ./layout { Layout }
import ./limits
import ./link { Limit, Link, Plan }
import ./neighbors { count_near, count_turnover, is_near_one_of }
import ./settings { Settings }

// Returns a plan for each group.
pub fn plans(
  links: Map<Text, Link>,
  layout: Layout,
  is_calm: [Bool],
  settings: Settings,
  round: Int,
  withdrawing: Set<Text>,
) -> List<Plan> {
  proved require layout.covers(links) and is_calm.size == layout.zones.size
  claim result.size == layout.zones.size
  claim every group, plan in result { plan.round == round and plan.is_calm == is_calm[group] }

  claim withdrawals_are_counted(result, links, layout, withdrawing)
  claim aims_are_right(result, links, layout, settings)
  claim starts_are_foreseen(result, links, layout, withdrawing)
  claim newcomers_are_foreseen(result, links, layout, withdrawing, settings)
  claim rises_are_foreseen(result, links, layout, withdrawing, settings)
  claim limits_are_safe(result, links, layout, withdrawing, settings)
  claim limits_have_cause(result, links, layout, withdrawing, settings)

  has_short_at_top = layout.any(links, links.map((_, link) => link.is_short_at_top()))
  has_start = layout.any(links, links.map((name, link) => {
    link.starts(is_calm[link.group], round) or (link.is_paused and not withdrawing.has(name))
  }))

  has_undemoted_newcomer = layout.any(links, links.map((name, link) => {
    link.will_be_undemoted_newcomer(settings, is_calm[link.group], round)
      and not withdrawing.has(name)
  }))

  turnover = count_turnover(links, layout, withdrawing)

  // A target matters more than a margin, so links give way to a neighbor that can't rescue itself.
  // A withdrawal may be enough to save it, so they wait for a round in which no neighbor withdraws.
  drafts = List.filled_by(layout.zones.size, group => Plan {
    round,
    is_calm: is_calm[group],
    aim: if has_short_at_top[group] and turnover[group].withdrawing == 0 {
      0
    } else {
      settings.margin
    },
    limit: 0,
    widest_rise: 0,
    has_start: has_start[group],
    has_undemoted_newcomer: has_undemoted_newcomer[group],
    withdrawing: turnover[group].withdrawing,
    staying: turnover[group].staying,
  })

  limit = limits.safe_limits(links, layout, drafts, withdrawing, settings)

  // With `links.map` here, a user's claim that rests on `advance` couldn't be proved, since the
  // library's claim on `map` fails for these types. slow/install.sh checks for that.
  rises = List<Limit>.filled_by(links.size, at => {
    link = links.value_at(at)
    rise = link.rise(settings.margin, drafts[link.group], limit[link.group])
    if withdrawing.has(links.key_at(at)) { 0 } else { rise }
  })

  widest = layout.highest(links, rises)
  finished = List.filled_by(drafts.size, group => Plan {
    ..drafts[group],
    limit: limit[group],
    widest_rise: widest[group],
  })

  proof limits_carry_over(links, layout, drafts, limit, finished, withdrawing, settings)

  // The finished plans keep what was found about newcomers.
  prove every group, plan in finished {
    plan.has_undemoted_newcomer == any name, link in links {
      link.will_be_undemoted_newcomer(settings, is_calm[link.group], round)
        and not withdrawing.has(name)
        and layout.are_near(group, link.group)
    }
  }

  prove every _, link in links {
    link.planned_rise(finished[link.group], settings)
      == link.rise(settings.margin, drafts[link.group], limit[link.group])
  }

  prove every at, rise in rises {
    link = links.value_at(at)
    rise
      == if withdrawing.has(links.key_at(at)) {
        0
      } else {
        link.planned_rise(finished[link.group], settings)
      }
  }

  finished
}

// A plan says whether a neighbor withdraws, and if one does, leaves it out of those that stay.
pub spec fn withdrawals_are_counted(
  plans: [Plan],
  links: Map<Text, Link>,
  layout: Layout,
  withdrawing: Set<Text>,
) -> Bool {
  opaque

  every name, link in links {
    plans.get(link.group) is some(plan)
      and (plan.withdrawing > 0) == is_near_one_of(withdrawing, link.group, links, layout)
      and if plan.withdrawing > 0 and link.is_active() and not withdrawing.has(name) {
        0 < plan.staying < count_near(link.group, links, layout)
      }
  }
}

// Links give way just if a neighbor is short at its highest level, and none withdraws.
pub spec fn aims_are_right(
  plans: [Plan],
  links: Map<Text, Link>,
  layout: Layout,
  settings: Settings,
) -> Bool {
  opaque

  every group, plan in plans {
    gives_way = plan.withdrawing == 0 and any _, link in links {
      link.is_short_at_top() and layout.are_near(group, link.group)
    }

    plan.aim == if gives_way { 0 } else { settings.margin }
  }
}

// A plan says whether a neighbor starts, or comes back from a pause.
pub spec fn starts_are_foreseen(
  plans: [Plan],
  links: Map<Text, Link>,
  layout: Layout,
  withdrawing: Set<Text>,
) -> Bool {
  opaque

  every group, plan in plans {
    plan.has_start == any name, link in links {
      plans.get(link.group) is some(own)
        and (link.starts(own.is_calm, own.round) or (link.is_paused and not withdrawing.has(name)))
        and layout.are_near(group, link.group)
    }
  }
}

// A plan says whether a neighbor starts or carries on as a newcomer.
pub spec fn newcomers_are_foreseen(
  plans: [Plan],
  links: Map<Text, Link>,
  layout: Layout,
  withdrawing: Set<Text>,
  settings: Settings,
) -> Bool {
  opaque

  every group, plan in plans {
    plan.has_undemoted_newcomer == any name, link in links {
      plans.get(link.group) is some(own)
        and link.will_be_undemoted_newcomer(settings, own.is_calm, own.round)
        and not withdrawing.has(name)
        and layout.are_near(group, link.group)
    }
  }
}

// No neighbor rises by more than a plan's widest rise, and some neighbor rises by just that.
pub spec fn rises_are_foreseen(
  plans: [Plan],
  links: Map<Text, Link>,
  layout: Layout,
  withdrawing: Set<Text>,
  settings: Settings,
) -> Bool {
  opaque

  every group, plan in plans {
    (every name, link in links {
      plans.get(link.group) is some(own)
        and (link.planned_rise(own, settings) <= plan.widest_rise
          or withdrawing.has(name)
          or not layout.are_near(group, link.group))
    })
      and (plan.widest_rise == 0 or any name, link in links {
        plans.get(link.group) is some(own)
          and link.planned_rise(own, settings) == plan.widest_rise
          and not withdrawing.has(name)
          and layout.are_near(group, link.group)
      })
  }
}

// No plan's limit is more than a protected neighbor can bear.
pub spec fn limits_are_safe(
  plans: [Plan],
  links: Map<Text, Link>,
  layout: Layout,
  withdrawing: Set<Text>,
  settings: Settings,
) -> Bool {
  opaque

  every name, link in links {
    if not withdrawing.has(name)
        and plans.get(link.group) is some(own)
        and link.bearable_under(settings, own, own.limit) is some(bearable) {
      every group, plan in plans {
        plan.limit <= bearable or not layout.are_near(group, link.group)
      }
    }
  }
}

// A limit denies a rise only if some other neighbor can't bear it, and never denies a rescue.
pub spec fn limits_have_cause(
  plans: [Plan],
  links: Map<Text, Link>,
  layout: Layout,
  withdrawing: Set<Text>,
  settings: Settings,
) -> Bool {
  opaque

  every name, link in links {
    if plans.get(link.group) is some(own)
        and link.denied_rise(settings.margin, own, own.limit) is some(denied) {
      not link.is_short() and any other, neighbor in links {
        other != name
          and not withdrawing.has(other)
          and layout.are_near(link.group, neighbor.group)
          and plans.get(neighbor.group) is some(plan)
          and neighbor.bearable_under(settings, plan, plan.limit) is some(bearable)
          and bearable < denied
      }
    }
  }
}

// What `safe_limits` claims of the drafts and their limits holds of the finished plans.
proof fn limits_carry_over(
  links: Map<Text, Link>,
  layout: Layout,
  drafts: [Plan],
  limit: [Limit],
  plans: [Plan],
  withdrawing: Set<Text>,
  settings: Settings,
) {
  require layout.covers(links), plans.size == layout.zones.size
  require drafts.size == plans.size, limit.size == plans.size
  require every group, plan in plans {
    plan == Plan { ..drafts[group], limit: limit[group], widest_rise: plan.widest_rise }
  }

  require every name, link in links {
    withdrawing.has(name) or limits.is_protected(link, layout, drafts, limit, settings)
  }

  require limits.denials_have_cause(links, layout, drafts, withdrawing, limit, settings)

  claim limits_are_safe(plans, links, layout, withdrawing, settings)
  claim limits_have_cause(plans, links, layout, withdrawing, settings)

  // Neither depends on the widest rise.
  prove every _, link in links {
    plan = plans[link.group]
    link.bearable_under(settings, plan, plan.limit)
        == limits.bearable_under(link, drafts, limit, settings)
      and link.denied_rise(settings.margin, plan, plan.limit)
        == limits.denied_under(link, drafts, limit, settings)
  }
}
