// Lemmas for the claims on `advance`. A round takes each link from `before` to `watched`, where the
// round has been counted toward a stall, and from there to `after`.

part of loudenough

proof fn moves_as_watched(
  before: Link,
  watched: Link,
  after: Link,
  settings: Settings,
  plan: Plan,
) {
  claim if watched.is_watched_from(before, settings) and after.moves_by(plan, watched, settings) {
    rules.moves_toward_aim(before, after, settings, plan.aim)
  }
}

proof fn counters_as_watched(
  before: Link,
  watched: Link,
  after: Link,
  settings: Settings,
  plan: Plan,
) {
  require watched.is_watched_from(before, settings)
  require rules.keeps_protection(watched, after, settings)
  require rules.rests_in_turn(watched, after, settings, plan.round)

  claim rules.keeps_protection(before, after, settings)
  claim rules.rests_in_turn(before, after, settings, plan.round)
}

// Two maps list the same links in the same order, so they give a link as many neighbors.
proof fn counts_agree(
  links: Map<Text, Link>,
  watched: Map<Text, Link>,
  layout: Layout,
  link: Link,
  group: Int,
  size: Int,
) {
  require links.size == watched.size, 0 <= size <= links.size
  require every at in 0..links.size {
    layout.are_near(group, watched.value_at(at).group)
      == rules.are_neighbors(link, links.value_at(at))
  }

  claim watched.entry_list()[..size].count(each => layout.are_near(group, each.value.group))
    == links.entry_list()[..size].count(each => rules.are_neighbors(link, each.value))

  if size > 0 { counts_agree(links, watched, layout, link, group, size - 1) }
}

// All that one call of `advance` worked with.
spec data Trace {
  links: Map<Text, Link>,
  watched: Map<Text, Link>,
  after: Map<Text, Link>,
  layout: Layout,
  is_calm: List<Bool>,
  plans: List<Plan>,
  withdrawing: Set<Text>,
  demoted: Set<Text>,
  settings: Settings,
  round: Round,
}

spec fn Trace.is_surveyed(self) -> Bool {
  (every name: Text {
    @watched.has(name) == @links.has(name) and @after.has(name) == @links.has(name)
  })
    and @layout.covers(@watched)
    and @plans.size == @layout.zones.size
    and (every name, before in @links {
      @watched[name].is_watched_from(before, @settings) and @after[name].follows(@watched[name])
    })
    and every name, before in @links {
      every other, link in @links {
        @layout.are_near(@watched[name].group, @watched[other].group)
          == rules.are_neighbors(before, link)
      }
    }
}

// The links in `withdrawing` fall silent, and each of the others has the status that its plan gives
// it.
spec fn Trace.is_obeyed(self) -> Bool {
  every name, link in @watched {
    @after.has(name)
      and @plans.get(link.group) is some(plan)
      and plan.round == @round.number
      and if @withdrawing.has(name) {
        link.is_active()
          and link.protection is not :assured(_)
          and @after[name].status is :withdrawn(_)
      } else {
        @after[name].obeys(plan, link, @settings)
      }
  }
}

spec fn Trace.is_moved(self) -> Bool {
  every name, link in @watched {
    @after.has(name)
      and @plans.get(link.group) is some(plan)
      and (@withdrawing.has(name) or @after[name].moves_by(plan, link, @settings))
  }
}

// Each link's plan is right about whether a neighbor is at risk, and whether one withdraws.
spec fn Trace.is_informed(self) -> Bool {
  every name, before in @links {
    @watched.has(name)
      and @plans.get(@watched[name].group) is some(plan)
      and plan.is_calm == rules.is_calm(before, @links)
      and (plan.withdrawing > 0) == rules.has_withdrawal(before, @links, @after)
  }
}

spec fn Trace.is_aimed(self) -> Bool {
  every name, before in @links {
    @watched.has(name)
      and @plans.get(@watched[name].group) is some(plan)
      and plan.aim == rules.aim_of(before, @links, @after, @settings)
  }
}

// The plans go by the same calm as the withdrawals.
spec fn Trace.is_planned(self) -> Bool {
  @is_calm.size == @plans.size and every group, plan in @plans {
    plan.round == @round.number and plan.is_calm == @is_calm[group]
  }
}

// Takes apart what `carry_out` claims, so that each lemma below can ask for just what it needs.
proof fn plans_are_carried_out(t: Trace) {
  require t.is_surveyed(), t.is_planned()
  require withdrawals.all_have_cause(t.withdrawing, t.watched, t.layout, t.is_calm, t.settings)
  require every name, link in t.watched {
    if t.withdrawing.has(name) {
      t.after[name].has_withdrawn(link, t.settings, t.round.number)
    } else {
      t.after[name].carries_out(t.plans[link.group], link, t.settings)
    }
  }

  claim t.is_obeyed()
  claim t.is_moved()
  claim every name, link in t.watched {
    t.withdrawing.has(name) or t.after[name].keeps_watch(t.plans[link.group], link)
  }

  claim every name, link in t.watched {
    t.withdrawing.has(name) or t.after[name].keeps_within(t.plans[link.group], link, t.settings)
  }

  claim every name, link in t.watched {
    t.withdrawing.has(name) or t.after[name].is_put_at_risk_by(t.plans[link.group], link)
  }

  claim every name, link in t.watched {
    t.withdrawing.has(name)
      or t.after[name].moves_as_foreseen(t.plans[link.group], link, t.settings)
  }

  claim every name, link in t.watched {
    rules.keeps_protection(link, t.after[name], t.settings)
      and rules.rests_in_turn(link, t.after[name], t.settings, t.round.number)
      and rules.counts_clear_rounds(link, t.after[name], t.plans[link.group].has_undemoted_newcomer)
  }
}

proof fn powers_are_levels(t: Trace) {
  require t.is_surveyed()
  require every name: Text { t.round.powers.has(name) == t.after.has(name) }
  require every name, moved in t.after { t.round.powers[name] == moved.power() }

  claim promises.powers_are_listed(t.links, t.after, t.round)
  claim promises.powers_are_permitted(t.links, t.round)
  claim promises.newcomers_skip_no_level(t.links, t.round)
  claim promises.unmeasured_links_never_rise(t.links, t.round)
  claim promises.only_reports_are_forgotten(t.links, t.after)
  claim promises.only_displaced_links_pause(t.links, t.after)
  claim promises.demotions_are_recorded(t.links, t.after)
}

proof fn calm_and_withdrawals_fit(t: Trace) {
  require t.is_surveyed(), t.is_obeyed()
  require every group, plan in t.plans {
    plan.is_calm == not neighbors.is_near_risk(group, t.watched, t.layout)
  }

  require planning.withdrawals_are_counted(t.plans, t.watched, t.layout, t.withdrawing)

  claim t.is_informed()
  claim every name, before in t.links {
    neighbors.is_near_one_of(t.withdrawing, t.watched[name].group, t.watched, t.layout)
      == rules.has_withdrawal(before, t.links, t.after)
  }

  prove every name, before in t.links {
    t.withdrawing.has(name) == (before.is_active() and not t.after[name].is_active())
  }

  prove every name, before in t.links {
    neighbors.is_near_one_of(t.withdrawing, t.watched[name].group, t.watched, t.layout)
      == rules.has_withdrawal(before, t.links, t.after)
  }

  prove every name, before in t.links {
    neighbors.is_near_risk(t.watched[name].group, t.watched, t.layout)
      == not rules.is_calm(before, t.links)
  }
}

proof fn aims_fit(t: Trace) {
  require t.is_surveyed(), t.is_informed()
  require planning.aims_are_right(t.plans, t.watched, t.layout, t.settings)

  claim t.is_aimed()

  prove every name, before in t.links {
    t.watched[name].is_short_at_top() == rules.is_short_at_top(before)
  }
}

spec fn Trace.knows_needs_and_newcomers(self) -> Bool {
  every name, before in @links {
    @watched.get(name) is some(link)
      and withdrawals.is_near_newcomer(link.group, @watched, @layout)
        == rules.has_newcomer(before, @links)
      and withdrawals.is_near_need_for_room(link.group, @watched, @layout, @settings)
        == rules.neighbor_needs_room(before, @links, @settings)
  }
}

proof fn needs_and_newcomers_fit(t: Trace) {
  require t.is_surveyed(), t.is_obeyed(), t.is_informed()

  claim t.knows_needs_and_newcomers()

  // No neighbor of a link that's at risk starts.
  claim every _, before in t.links {
    if before.protection == :at_risk and not rules.has_newcomer(before, t.links) {
      not rules.has_undemoted_newcomer(before, t.after)
    }
  }

  prove every name, before in t.links {
    t.watched[name].needs_room(t.settings.patience) == rules.needs_room(before, t.settings)
  }

  prove every _, before in t.links {
    every _, other in t.links {
      if before.protection == :at_risk and rules.are_neighbors(before, other) {
        not rules.is_calm(other, t.links)
      }
    }
  }

  // A link that comes on the air as a newcomer does so in calm.
  prove every name, before in t.links {
    if t.after[name].status == :newcomer and not t.after[name].is_demoted {
      before.status == :newcomer or rules.is_calm(before, t.links)
    }
  }

  // It's the same links that are neighbors after the round.
  prove every name, moved in t.after { t.links.has(name) and moved.zones == t.links[name].zones }
}

proof fn withdrawals_have_cause(t: Trace) {
  require t.is_surveyed(), t.is_planned(), t.is_obeyed(), t.is_informed()
  require t.knows_needs_and_newcomers()
  require withdrawals.all_have_cause(t.withdrawing, t.watched, t.layout, t.is_calm, t.settings)
  require withdrawals.stalls_are_answered(t.withdrawing, t.watched, t.layout, t.is_calm, t.settings)
  require every name, before in t.links {
    neighbors.is_near_one_of(t.withdrawing, t.watched[name].group, t.watched, t.layout)
      == rules.has_withdrawal(before, t.links, t.after)
  }

  require every _, before in t.links {
    if before.protection == :at_risk and not rules.has_newcomer(before, t.links) {
      not rules.has_undemoted_newcomer(before, t.after)
    }
  }

  claim promises.newcomers_withdraw_first(t.links, t.after)
  claim promises.withdrawals_have_cause(t.links, t.after, t.settings)
  claim promises.good_newcomers_wait_for_reports(t.links, t.after, t.settings)
  claim promises.stalls_lead_to_withdrawals(t.links, t.after, t.settings)
}

proof fn stalls_are_counted(t: Trace) {
  require t.is_surveyed(), t.is_obeyed(), t.is_informed()
  require planning.withdrawals_are_counted(t.plans, t.watched, t.layout, t.withdrawing)
  require every name, link in t.watched {
    t.withdrawing.has(name) or t.after[name].keeps_watch(t.plans[link.group], link)
  }

  require every name, before in t.links {
    neighbors.count_near(t.watched[name].group, t.watched, t.layout)
      == rules.neighbor_count(before, t.links)
  }

  claim promises.stalls_are_counted(t.links, t.after, t.settings)
}

proof fn counters_are_kept(t: Trace) {
  require t.is_surveyed(), t.is_obeyed()
  require planning.newcomers_are_foreseen(t.plans, t.watched, t.layout, t.withdrawing, t.settings)
  require every name, link in t.watched {
    t.withdrawing.has(name) or t.after[name].keeps_watch(t.plans[link.group], link)
  }

  require every name, link in t.watched {
    rules.keeps_protection(link, t.after[name], t.settings)
      and rules.rests_in_turn(link, t.after[name], t.settings, t.round.number)
      and rules.counts_clear_rounds(link, t.after[name], t.plans[link.group].has_undemoted_newcomer)
  }

  claim promises.only_quiet_links_lose_protection(t.links, t.after, t.settings)
  claim rules.all_count_newcomers(t.after)
  claim every name, before in t.links {
    rules.keeps_protection(before, t.after[name], t.settings)
      and rules.rests_in_turn(before, t.after[name], t.settings, t.round.number)
  }

  prove every name, before in t.links {
    rules.keeps_protection(before, t.after[name], t.settings)
      and rules.rests_in_turn(before, t.after[name], t.settings, t.round.number)
  } by {
    counters_as_watched(
      before,
      t.watched[name],
      t.after[name],
      t.settings,
      t.plans[t.watched[name].group],
    )
  }

  prove every name, link in t.watched {
    (t.after[name].status == :newcomer and not t.after[name].is_demoted)
      == (link.will_be_undemoted_newcomer(t.settings, t.plans[link.group].is_calm, t.round.number)
        and not t.withdrawing.has(name))
  }

  prove every name, before in t.links {
    t.plans[t.watched[name].group].has_undemoted_newcomer
      == rules.has_undemoted_newcomer(before, t.after)
  }

  prove every name, before in t.links {
    rules.has_undemoted_newcomer(t.after[name], t.after)
      == rules.has_undemoted_newcomer(before, t.after)
  }
}

proof fn moves_are_aimed(t: Trace) {
  require t.is_surveyed(), t.is_obeyed(), t.is_moved(), t.is_informed(), t.is_aimed()

  claim promises.links_move_toward_their_aims(t.links, t.after, t.settings)
  claim promises.withdrawals_stop_rises(t.links, t.after)

  prove every name, before in t.links {
    t.withdrawing.has(name)
      or rules.moves_toward_aim(
        before,
        t.after[name],
        t.settings,
        rules.aim_of(before, t.links, t.after, t.settings),
      )
  } by {
    moves_as_watched(
      before,
      t.watched[name],
      t.after[name],
      t.settings,
      t.plans[t.watched[name].group],
    )
  }
}

proof fn newcomers_rise_in_calm(t: Trace) {
  require t.is_surveyed(), t.is_obeyed(), t.is_informed()
  require every name, link in t.watched {
    t.withdrawing.has(name) or t.after[name].keeps_within(t.plans[link.group], link, t.settings)
  }

  claim promises.newcomers_rise_only_in_calm(t.links, t.after)
}

// A plan's widest rise is a real one: some neighbor makes it, and none makes a wider one.
spec fn Trace.has_real_rises(self) -> Bool {
  every name, before in @links {
    @watched.has(name)
      and @plans.get(@watched[name].group) is some(plan)
      and (every other, link in @links {
        @after.has(other)
          and (@after[other].change_from(link) <= plan.widest_rise
            or not rules.are_neighbors(before, link))
      })
      and (plan.widest_rise == 0 or any other, link in @links {
        rules.are_neighbors(before, link)
          and link.is_on_air()
          and @after.has(other)
          and @after[other].change_from(link) == plan.widest_rise
      })
  }
}

spec fn Trace.has_real_starts(self) -> Bool {
  every name, before in @links {
    @watched.has(name)
      and @plans.get(@watched[name].group) is some(plan)
      and plan.has_start == any other, link in @links {
        rules.are_neighbors(before, link)
          and not link.is_on_air()
          and @after.has(other)
          and @after[other].is_on_air()
      }
  }
}

proof fn rises_are_real(t: Trace) {
  require t.is_surveyed(), t.is_obeyed(), t.is_moved()
  require planning.withdrawals_are_counted(t.plans, t.watched, t.layout, t.withdrawing)
  require planning.rises_are_foreseen(t.plans, t.watched, t.layout, t.withdrawing, t.settings)

  claim t.has_real_rises()

  prove every name, link in t.watched {
    t.plans[link.group].withdrawing > 0 or not t.withdrawing.has(name)
  }

  prove every name, before in t.links {
    link = t.watched[name]
    max(t.after[name].change_from(before), 0)
      == if t.withdrawing.has(name) {
        0
      } else {
        link.planned_rise(t.plans[link.group], t.settings)
      }
  }
}

proof fn starts_are_real(t: Trace) {
  require t.is_surveyed(), t.is_obeyed()
  require planning.starts_are_foreseen(t.plans, t.watched, t.layout, t.withdrawing)

  claim t.has_real_starts()

  prove every name, before in t.links {
    link = t.watched[name]
    (link.starts(t.plans[link.group].is_calm, t.round.number)
        or (link.is_paused and not t.withdrawing.has(name)))
      == (not before.is_on_air() and t.after[name].is_on_air())
  }
}

proof fn risks_have_cause(t: Trace) {
  require t.is_surveyed(), t.is_obeyed(), t.has_real_rises(), t.has_real_starts()
  require every name, link in t.watched {
    t.withdrawing.has(name) or t.after[name].is_put_at_risk_by(t.plans[link.group], link)
  }

  claim promises.risks_have_cause(t.links, t.after)
}

// Only a rescue goes past its limit, so a link that can bear its neighbors' limits can bear every
// other rise of theirs.
proof fn rises_are_borne(t: Trace) {
  require t.is_surveyed(), t.is_obeyed(), t.has_real_rises(), t.has_real_starts()
  require every name, link in t.watched {
    t.withdrawing.has(name) or t.after[name].keeps_within(t.plans[link.group], link, t.settings)
  }

  require planning.limits_are_safe(t.plans, t.watched, t.layout, t.withdrawing, t.settings)

  claim promises.only_rescues_are_unbearable(t.links, t.after)
  claim promises.drops_keep_targets(t.links, t.after)
  claim promises.headroom_allows_for_rises(t.links, t.after)

  prove every name, before in t.links {
    rules.is_short(before)
      or t.after[name].change_from(before) <= t.plans[t.watched[name].group].limit
  }

  prove every name, before in t.links {
    plan = t.plans[t.watched[name].group]
    if rules.bearable_rise(before, t.after[name]) is some(bearable) {
      bearable >= 0
        and not t.withdrawing.has(name)
        and (plan.widest_rise <= bearable
          or t.watched[name].bearable_under(t.settings, plan, plan.limit) == bearable)
    }
  }

  prove every name, before in t.links {
    plan = t.plans[t.watched[name].group]
    if t.after[name].protection is :assured(left) {
      not plan.has_start
        and rules.headroom_after_move(before, t.after[name]) is some(headroom)
        and left <= headroom - plan.widest_rise
    }
  }
}

// What each link was taken to be able to bear after its move is what the rules say that it can.
spec fn Trace.knows_what_is_bearable(self) -> Bool {
  every name, before in @links {
    @watched.get(name) is some(link)
      and @after.has(name)
      and @plans.get(link.group) is some(plan)
      and rules.bearable_rise(before, @after[name])
        == if @withdrawing.has(name) { none } else { link.bearable_after_move(@settings, plan) }
  }
}

proof fn bearable_rises_fit(t: Trace) {
  require t.is_surveyed(), t.is_obeyed()
  require every name, link in t.watched {
    t.withdrawing.has(name)
      or t.after[name].moves_as_foreseen(t.plans[link.group], link, t.settings)
  }

  claim t.knows_what_is_bearable()
}

// A link is denied a rise only if some other neighbor can't bear it, and never if it's short.
spec fn Trace.has_cause_for_denials(self) -> Bool {
  every name, before in @links {
    @watched.get(name) is some(watched)
      and @plans.get(watched.group) is some(plan)
      and if watched.denied_rise(@settings.margin, plan, plan.limit) is some(rise) {
        not rules.is_short(before) and any other, link in @links {
          other != name
            and rules.are_neighbors(before, link)
            and @after.has(other)
            and rules.bearable_rise(link, @after[other]) is some(bearable)
            and bearable < rise
        }
      }
  }
}

proof fn denials_have_cause(t: Trace) {
  require t.is_surveyed(), t.knows_what_is_bearable()
  require planning.limits_have_cause(t.plans, t.watched, t.layout, t.withdrawing, t.settings)

  claim t.has_cause_for_denials()

  prove every name, each in t.watched {
    plan = t.plans[each.group]
    if not t.withdrawing.has(name)
        and each.bearable_under(t.settings, plan, plan.limit) is some(planned) {
      rules.bearable_rise(t.links[name], t.after[name]) is some(bearable) and bearable <= planned
    }
  } by {
    link.move_bears_no_more(each, t.settings, t.plans[each.group])
  }
}

// What a link forgoes is down to its limit, and some neighbor can't bear a higher one. What it
// keeps is down to the widest rise.
proof fn moves_are_widest(t: Trace) {
  require t.is_surveyed(), t.is_obeyed(), t.is_moved(), t.is_informed(), t.is_aimed()
  require t.has_real_rises(), t.has_cause_for_denials()

  claim promises.links_rise_as_far_as_they_may(t.links, t.after, t.settings)
  claim promises.links_drop_as_far_as_they_may(t.links, t.after, t.settings)

  prove every name, before in t.links {
    aim = t.plans[t.watched[name].group].aim
    rules.forgone_rise(before, t.after[name], t.settings, aim)
        == rules.forgone_rise(t.watched[name], t.after[name], t.settings, aim)
      and rules.forgone_drop(before, t.after[name], t.settings, aim)
        == rules.forgone_drop(t.watched[name], t.after[name], t.settings, aim)
  }

  prove every name, before in t.links {
    plan = t.plans[t.watched[name].group]
    if not t.withdrawing.has(name)
        and rules.is_free_to_rise(before, plan.is_calm, plan.withdrawing > 0)
        and rules.forgone_rise(before, t.after[name], t.settings, plan.aim) is some(rise) {
      t.watched[name].denied_rise(t.settings.margin, plan, plan.limit) == rise
    }
  }

  // A drop that's forgone would have left less than the widest rise.
  prove every name, before in t.links {
    plan = t.plans[t.watched[name].group]
    if not t.withdrawing.has(name)
        and rules.forgone_drop(before, t.after[name], t.settings, plan.aim) is some(surplus) {
      0 <= surplus < plan.widest_rise
    }
  }
}

proof fn demotions_have_cause(t: Trace) {
  require t.is_surveyed(), t.is_obeyed(), t.knows_what_is_bearable()
  require demotions.are_exact(t.demoted, t.watched, t.layout, t.plans, t.withdrawing, t.settings)
  require every name, link in t.watched {
    t.withdrawing.has(name)
      or (t.after[name].moves_as_foreseen(t.plans[link.group], link, t.settings)
        and t.demoted.has(name) == t.after[name].is_demoted)
  }

  claim promises.demotions_have_cause(t.links, t.after)

  prove every name, before in t.links {
    link = t.watched[name]
    pauses = before.status == :established and t.after[name].is_paused
    t.withdrawing.has(name)
      or link.deferred_rise(t.plans[link.group])
        == if pauses { before.ladder.gain_to(0) } else { none }
  }
}

// A link beside a newcomer has had no clear rounds, and it isn't withdrawn before the newcomer.
proof fn risks_outlast_newcomers(t: Trace) {
  require t.is_surveyed(), t.is_obeyed(), promises.headroom_allows_for_rises(t.links, t.after)
  require every name, before in t.links {
    rules.keeps_protection(before, t.after[name], t.settings)
  }

  require rules.all_count_newcomers(t.links)
  require promises.newcomers_withdraw_first(t.links, t.after)

  claim promises.risks_outlast_newcomers(t.links, t.after)
}

proof fn admissions_are_earned(t: Trace) {
  require t.is_surveyed(), t.is_planned(), t.is_obeyed(), t.is_informed()
  require withdrawals.all_have_cause(t.withdrawing, t.watched, t.layout, t.is_calm, t.settings)
  require rules.all_heed_pauses(t.links)
  require promises.links_move_toward_their_aims(t.links, t.after, t.settings)
  require t.round.admitted.all_distinct(name => name)
  require every name in t.round.admitted { t.after.has(name) }
  require every name, link in t.watched {
    t.round.admitted.has(name)
      == (not t.withdrawing.has(name)
        and link.earns_admission(t.settings, t.plans[link.group].is_calm))
  }

  claim promises.waiting_links_start_in_calm(t.links, t.after)
  claim promises.admissions_are_earned(t.links, t.settings, t.round)
  claim promises.margins_are_needed_only_if_set(t.links, t.settings, t.round)
  claim promises.admissions_are_listed(t.links, t.after, t.round)
  claim promises.pauses_bar_admissions_and_drops(t.links, t.after, t.round)
}

proof fn withdrawals_are_listed(t: Trace) {
  require t.is_surveyed(), t.is_obeyed(), t.is_informed()
  require t.round.withdrawn.all_distinct(each => each.name)
  require every name, _ in t.watched {
    if t.withdrawing.has(name) {
      any each in t.round.withdrawn { each.name == name }
    }
  }

  require every each in t.round.withdrawn {
    t.after.has(each.name)
      and t.withdrawing.has(each.name)
      and each.was_established == (t.watched[each.name].status == :established)
      and t.after[each.name].status == :withdrawn(each.retry_round)
      and t.round.number < each.retry_round <= t.round.number + t.settings.longest_rest
  }

  require every name, before in t.links {
    rules.rests_in_turn(before, t.after[name], t.settings, t.round.number)
  }

  claim promises.withdrawals_are_listed(t.links, t.after, t.round)
  claim promises.rests_grow_within_limits(t.links, t.after, t.settings, t.round)
  claim promises.rests_end_on_time(t.links, t.after, t.round)
}
