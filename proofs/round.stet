// Lemmas for the claims on `advance`. A round takes each link from `before` to `watched`, where the
// round has been counted toward a stall, and from there to `after`.

part of loudenough

proof fn stall_is_counted(
  before: Link,
  watched: Link,
  after: Link,
  settings: Settings,
  plan: Plan,
  link_count: Size,
) {
  require watched.is_watched_from(before, settings),
    after.keeps_watch(plan, watched),
    after.is_on_air()
  require plan.leaving == 0 or not before.is_on_air() or 0 < plan.staying < link_count

  claim rules.is_counted(before, after, settings, plan.leaving > 0)
  claim rules.spends_chance(before, after, settings, plan.leaving > 0, link_count)
}

proof fn moves_as_watched(
  before: Link,
  watched: Link,
  after: Link,
  settings: Settings,
  plan: Plan,
) {
  claim if watched.is_watched_from(before, settings)
      and after.moves_by(plan, watched, settings)
      and plan.limit <= settings.margin {
    rules.moves_toward_aim(before, after, settings, plan.aim)
  }
}

proof fn counters_as_watched(
  before: Link,
  watched: Link,
  after: Link,
  settings: Settings,
  plan: Plan,
) {
  require watched.is_watched_from(before, settings)
  require rules.keeps_protection(watched, after, settings)
  require rules.rests_in_turn(watched, after, settings, plan.round)

  claim rules.keeps_protection(before, after, settings)
  claim rules.rests_in_turn(before, after, settings, plan.round)
}
