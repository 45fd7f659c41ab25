// Lemmas for the claims on `advance`. A round takes each link from `before` to `watched`, where the
// round has been counted toward a stall, and from there to `after`.

part of loudenough

proof fn stall_is_counted(
  before: Link,
  watched: Link,
  after: Link,
  settings: Settings,
  plan: Plan,
  link_count: Size,
) {
  require watched.is_watched_from(before, settings),
    after.keeps_watch(plan, watched),
    after.is_on_air()
  require plan.leaving == 0 or not before.is_on_air() or 0 < plan.staying < link_count

  claim rules.is_counted(before, after, settings, plan.leaving > 0)
  claim rules.spends_chance(before, after, settings, plan.leaving > 0, link_count)
}

proof fn moves_as_watched(
  before: Link,
  watched: Link,
  after: Link,
  settings: Settings,
  plan: Plan,
) {
  claim if watched.is_watched_from(before, settings)
      and after.moves_by(plan, watched, settings)
      and plan.limit <= settings.margin {
    rules.moves_toward_aim(before, after, settings, plan.aim)
  }
}

spec fn is_watched(
  links: Map<Text, Link>,
  watched: Map<Text, Link>,
  after: Map<Text, Link>,
  settings: Settings,
) -> Bool {
  (every name: Text {
    watched.has(name) == links.has(name) and after.has(name) == links.has(name)
  }) and every name, before in links { watched[name].is_watched_from(before, settings) }
}

// Only a rescue goes past the limit, so a link that can bear the limit can bear every other rise.
proof fn rises_are_borne(
  links: Map<Text, Link>,
  watched: Map<Text, Link>,
  after: Map<Text, Link>,
  leaving: Set<Text>,
  plan: Plan,
  settings: Settings,
) {
  require is_watched(links, watched, after, settings)
  require every name, before in watched {
    if leaving.has(name) {
      after[name].status is :withdrawn(_)
        and after[name].change_from(before) <= 0
        and before.protection is not :assured(_)
    } else {
      after[name].obeys(plan, before, settings) and after[name].keeps_within(plan, before, settings)
    }
  }

  require every _, link in watched { plan.has_start or not link.starts(plan.is_calm, plan.round) }
  require every _, link in watched { link.can_bear(plan.limit, settings, plan.aim, plan.is_calm) }
  require plan.leaving == 0 or plan.widest_rise == 0

  claim rules.all_are_spared(links, after)
  claim rules.all_drop_safely(links, after)
  claim rules.all_carry_over_safely(links, after)
}

// What a link forgoes is down to the limit. Some link can't bear a higher one. What it keeps is
// down to the widest rise, which some link makes.
proof fn moves_are_widest(
  links: Map<Text, Link>,
  watched: Map<Text, Link>,
  after: Map<Text, Link>,
  leaving: Set<Text>,
  plan: Plan,
  settings: Settings,
) {
  require is_watched(links, watched, after, settings)
  require every name, before in watched {
    if leaving.has(name) {
      not after[name].is_on_air()
    } else {
      after[name].moves_by(plan, before, settings) and after[name].obeys(plan, before, settings)
    }
  }

  require leaving.is_empty() == (plan.leaving == 0)
  require plan.widest_rise == 0
    or any _, link in watched { link.planned_rise(plan, settings) == plan.widest_rise }
  require planning.is_widest(plan.limit, watched, settings, plan.aim, plan.is_calm)

  claim if leaving.is_empty() {
    rules.all_rise(links, after, settings, plan.aim, plan.is_calm)
  }

  claim rules.all_drop(links, after, settings, plan.aim)

  prove every name, before in links {
    rules.forgone_rise(before, after[name], settings, plan.aim)
        == rules.forgone_rise(watched[name], after[name], settings, plan.aim)
      and rules.forgone_drop(before, after[name], settings, plan.aim)
        == rules.forgone_drop(watched[name], after[name], settings, plan.aim)
  }

  prove every name, link in watched {
    if not leaving.has(name) and link.headroom(settings, plan.is_calm) is some(headroom) {
      rules.bearable_rise(links[name], after[name]) is some(bearable)
        and bearable <= headroom + link.rise(settings.margin, plan.aim, plan.is_calm, plan.limit)
    }
  }

  prove every name, before in links {
    if leaving.is_empty()
        and (plan.is_calm or before.status == :established)
        and rules.forgone_rise(before, after[name], settings, plan.aim) is some(rise) {
      watched[name].denied_rise(settings.margin, plan.aim, plan.is_calm, plan.limit) == rise
    }
  }
}

proof fn counters_as_watched(
  before: Link,
  watched: Link,
  after: Link,
  settings: Settings,
  plan: Plan,
) {
  require watched.is_watched_from(before, settings)
  require rules.keeps_protection(watched, after, settings, plan.clear_rounds)
  require rules.rests_in_turn(watched, after, settings, plan.round)

  claim rules.keeps_protection(before, after, settings, plan.clear_rounds)
  claim rules.rests_in_turn(before, after, settings, plan.round)
}

// A plan's start and its widest rise are both real: some link makes that start, or that rise.
proof fn risks_have_cause(
  links: Map<Text, Link>,
  watched: Map<Text, Link>,
  after: Map<Text, Link>,
  leaving: Set<Text>,
  plan: Plan,
  settings: Settings,
) {
  require is_watched(links, watched, after, settings)
  require every name, before in watched {
    if leaving.has(name) {
      before.is_on_air() and not after[name].is_on_air()
    } else {
      after[name].moves_by(plan, before, settings)
        and after[name].obeys(plan, before, settings)
        and after[name].is_put_at_risk_by(plan, before)
    }
  }

  require leaving.is_empty() == (plan.leaving == 0)
  require plan.widest_rise == 0
    or any _, link in watched { link.planned_rise(plan, settings) == plan.widest_rise }

  require if plan.has_start {
    any _, link in watched { link.starts(plan.is_calm, plan.round) }
  }

  claim rules.all_risks_have_cause(links, after)

  prove if plan.has_start {
    any name, link in links { not link.is_on_air() and after[name].is_on_air() }
  }

  prove if plan.widest_rise > 0 {
    any name, link in links {
      link.is_on_air() and after[name].change_from(link) == plan.widest_rise
    }
  }
}
