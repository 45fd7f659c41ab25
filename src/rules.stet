// The terms that the controller's claims use, and above all those in promises.stet. A `link` or a
// `before` is as `advance` finds it, with its report, and an `after` is as `advance` leaves it.
//
// They're written from README.md and NOTES.md, and are kept apart from the code that decides,
// however alike they look, so that one slip can't change both.

import ./decibels { Decibels, Gain, Rise }
import ./link { Link }
import ./settings { Settings }

// There's a level, and each but the highest has another above it within the margin.
pub spec fn are_usable(levels: [Decibels], margin: Rise) -> Bool {
  not levels.is_empty() and every low in levels {
    (every other in levels { other <= low }) or any high in levels { low < high <= low + margin }
  }
}

// Links with these zones are neighbors: they share a zone, or one of them has none.
pub spec fn overlap(ours: [Text], theirs: [Text]) -> Bool {
  opaque

  ours.is_empty() or theirs.is_empty() or any zone in ours { theirs.has(zone) }
}

pub proof fn overlap_is_mutual(ours: [Text], theirs: [Text]) {
  about overlap(ours, theirs)
  claim overlap(ours, theirs) == overlap(theirs, ours) and overlap(ours, ours)
}

pub spec fn are_neighbors(link: Link, other: Link) -> Bool { overlap(link.zones, other.zones) }

// The link is established, and was just measured below its target.
pub spec fn is_short(link: Link) -> Bool {
  link.status == :established and link.measured is some(ratio) and ratio < link.target
}

// A displaced link may be above its highest level.
pub spec fn is_short_at_top(link: Link) -> Bool {
  is_short(link) and link.ladder.levels.last() is some(top) and link.ladder.power() >= top
}

// No neighbor is at risk.
pub spec fn is_calm(link: Link, links: Map<Text, Link>) -> Bool {
  opaque

  every _, other in links {
    not are_neighbors(link, other) or other.protection != :at_risk
  }
}

// How far above its target a link aims in a round. It gives way, and aims for its bare target, if a
// neighbor is short at its highest level and none of its own neighbors withdraws.
pub spec fn aim_of(
  link: Link,
  links: Map<Text, Link>,
  after: Map<Text, Link>,
  settings: Settings,
) -> Gain {
  opaque

  gives_way = not has_withdrawal(link, links, after)
    and any _, other in links { are_neighbors(link, other) and is_short_at_top(other) }
  if gives_way { 0 } else { settings.margin }
}

// This round counts toward a stall, unless the link makes progress.
pub spec fn is_trying(link: Link) -> Bool { link.status == :newcomer or is_short(link) }

// It's the link's first measurement since it began trying, or beats its mark by enough, or shows a
// fade of more than the margin at a higher power than any of its earlier progress.
pub spec fn makes_progress(link: Link, settings: Settings) -> Bool {
  ratio = link.measured else return false
  mark = link.watch.mark else return true
  ratio - mark >= settings.least_progress
    or (mark - ratio > settings.margin and link.ladder.power() > link.watch.power)
}

// The highest power at which the link has made progress, if it makes some in this round.
pub spec fn peak_power(link: Link) -> Decibels {
  is_peak = link.watch.mark is none or link.ladder.power() > link.watch.power
  if is_peak { link.ladder.power() } else { link.watch.power }
}

pub spec fn is_idle(link: Link, settings: Settings) -> Bool {
  is_trying(link) and not makes_progress(link, settings)
}

// The link has just reported, at a level that it still has, and with no neighbor pausing.
pub spec fn has_sound_report(link: Link) -> Bool {
  link.measured is not none and not link.ladder.is_displaced() and not link.is_measured_in_pause
}

// The ratio that a newcomer may be admitted on: a sound report, while no neighbor is at risk.
pub spec fn admissible_ratio(link: Link, links: Map<Text, Link>) -> Decibels? {
  is_admissible = link.status == :newcomer and has_sound_report(link) and is_calm(link, links)
  if is_admissible { link.measured } else { none }
}

// The link is a newcomer, and its last report since it became one met its target, and with
// `must_have_margin` its margin too.
pub spec fn has_good_report(link: Link, settings: Settings) -> Bool {
  last = link.measured else link.watch.latest
  ratio = last else return false
  link.status == :newcomer
    and ratio >= link.target
    and (ratio >= link.target + settings.margin or not settings.must_have_margin)
}

// A newcomer that waits doesn't count as stalled until it has had twice its patience.
pub spec fn stalls(link: Link, settings: Settings) -> Bool {
  waits_for_report = has_good_report(link, settings) and not has_sound_report(link)
  is_idle(link, settings)
    and link.watch.idle_rounds + 1
      >= if waits_for_report { 2 * settings.patience } else { settings.patience }
}

// The link is established, and has one of the three reasons to send the newcomers near it away.
pub spec fn needs_room(link: Link, settings: Settings) -> Bool {
  if is_short(link) { return is_short_at_top(link) or stalls(link, settings) }

  link.measured is none
    and link.protection == :at_risk
    and link.unmeasured_rounds + 1 >= settings.patience
}

// Some neighbor needs room.
pub spec fn neighbor_needs_room(link: Link, links: Map<Text, Link>, settings: Settings) -> Bool {
  opaque

  any _, other in links { are_neighbors(link, other) and needs_room(other, settings) }
}

// Some neighbor is a newcomer, whether it's on the air or pausing.
pub spec fn has_newcomer(link: Link, links: Map<Text, Link>) -> Bool {
  opaque

  any _, other in links { are_neighbors(link, other) and other.status == :newcomer }
}

// The same, but without those that are demoted, which have been silent since they became newcomers.
pub spec fn has_undemoted_newcomer(link: Link, links: Map<Text, Link>) -> Bool {
  opaque

  claim not result or has_newcomer(link, links)

  any _, other in links {
    are_neighbors(link, other) and other.status == :newcomer and not other.is_demoted
  }
}

// Some neighbor is pausing.
pub spec fn has_pause(link: Link, links: Map<Text, Link>) -> Bool {
  opaque

  any _, other in links { are_neighbors(link, other) and other.is_paused }
}

// Some other protected neighbor can't bear the rise to the named link's lowest level.
pub spec fn is_lowest_level_unbearable(
  name: Str,
  links: Map<Text, Link>,
  after: Map<Text, Link>,
) -> Bool {
  opaque

  before = links.get(name) else return false
  any other, link in links {
    other != name
      and are_neighbors(before, link)
      and after.has(other)
      and bearable_rise(link, after[other]) is some(bearable)
      and bearable < before.ladder.levels[0] - before.ladder.power()
  }
}

// Some neighbor withdraws in this round.
pub spec fn has_withdrawal(link: Link, links: Map<Text, Link>, after: Map<Text, Link>) -> Bool {
  opaque

  any name, other in links {
    are_neighbors(link, other)
      and other.is_active()
      and after.has(name)
      and not after[name].is_active()
  }
}

// How a round changes the mark of a link that's still active, its last report and its count of
// idle rounds. A change of status clears them, and so does an established link's meeting its
// target.
pub spec fn is_counted(
  before: Link,
  after: Link,
  settings: Settings,
  has_withdrawal: Bool,
) -> Bool {
  opaque

  (earlier, watch) = (before.watch, after.watch)
  if after.status != before.status or (before.measured is not none and not is_trying(before)) {
    return watch.mark is none and watch.latest is none and watch.idle_rounds == 0
  }

  if watch.latest != (before.measured else earlier.latest) { return false }

  if makes_progress(before, settings) {
    return watch.mark == before.measured
      and watch.power == peak_power(before)
      and watch.idle_rounds == 0
  }

  idle_rounds = earlier.idle_rounds + if is_trying(before) { 1 } else { 0 }
  watch.mark == earlier.mark
    and watch.power == earlier.power
    and watch.idle_rounds == if has_withdrawal and earlier.rivals != 0 { 0 } else { idle_rounds }
}

// How many neighbors the link has, counting itself.
pub spec fn neighbor_count(link: Link, links: Map<Text, Link>) -> Int {
  links.count((_, other) => are_neighbors(link, other))
}

// Each withdrawal that a link waits for leaves it fewer rivals to wait for. At the first since its
// start, admission or last progress, those are at most its other neighbors that didn't withdraw.
pub spec fn spends_chance(
  before: Link,
  after: Link,
  settings: Settings,
  has_withdrawal: Bool,
  neighbors: Int,
) -> Bool {
  opaque

  if after.status != before.status { return after.watch.rivals is none }
  rivals = if before.measured is none or is_idle(before, settings) {
    before.watch.rivals
  } else {
    none
  }

  if not has_withdrawal or rivals == 0 { return after.watch.rivals == rivals }
  after.watch.rivals is some(left)
    and if rivals is some(earlier) { left < earlier } else { left <= neighbors - 2 }
}

// A rest lasts between half and all of a limit, which is `first_rest` for a link that hasn't
// withdrawn since it joined or was admitted, and otherwise twice its last, up to `longest_rest`.
pub spec fn rests_in_turn(before: Link, after: Link, settings: Settings, round: Int) -> Bool {
  opaque

  if before.is_active() and after.status is :withdrawn(retry_round) {
    wanted = if before.rest_limit is some(last) { last + last } else { settings.first_rest }
    rest = retry_round - round
    return after.rest_limit is some(limit)
      and limit == min(wanted, settings.longest_rest)
      and rest <= limit <= 2 * rest
  }

  is_admitted = before.status == :newcomer and after.status == :established
  after.rest_limit == if is_admitted { none } else { before.rest_limit }
}

// How far a measured link would be above its aim on the given rung, if its
// interference stayed as it was.
spec fn surplus_on(rung: Int, link: Link, aim: Gain) -> Gain? {
  level = try link.ladder.levels.get(rung)
  (try link.measured) + level - link.ladder.power() - link.target - aim
}

// A link moves by at most the margin. It rises only as far as the first level that gives it its
// aim, and only an established link drops, to a level that still gives it, and not on a report that
// was taken during a pause.
pub spec fn moves_toward_aim(before: Link, after: Link, settings: Settings, aim: Gain) -> Bool {
  opaque

  if before.ladder.is_displaced() { return goes_to_nearest(before, after) }
  change = after.change_from(before)
  rung = after.ladder.rung
  -settings.margin <= change <= settings.margin
    and if change > 0 {
      surplus_on(rung - 1, before, aim) is some(surplus) and surplus < 0
    } else if change < 0 {
      before.status == :established
        and not before.is_measured_in_pause
        and surplus_on(rung, before, aim) is some(surplus)
        and surplus >= 0
    }
}

// A displaced link takes its nearest level, or the lower of two. It may forgo a rise, and then
// takes the nearest level below, or pauses if there's none.
spec fn goes_to_nearest(before: Link, after: Link) -> Bool {
  change = after.change_from(before)
  every level in before.ladder.levels {
    other = level - before.ladder.power()
    if after.is_paused {
      other > 0
    } else if change > 0 {
      other >= change or other < -change
    } else {
      other <= change or other > 0
    }
  }
}

// A link waits while a neighbor withdraws, and a newcomer waits for calm, unless it's displaced.
pub spec fn is_free_to_rise(link: Link, is_calm: Bool, has_withdrawal: Bool) -> Bool {
  link.ladder.is_displaced() or (not has_withdrawal and (is_calm or link.status == :established))
}

// The rise that would have taken a link one level further, if it's still short of its aim and
// that rise is one that it's allowed to make in a round.
pub spec fn forgone_rise(before: Link, after: Link, settings: Settings, aim: Gain) -> Gain? {
  opaque

  if before.ladder.is_displaced() { return forgone_displacement(before, after) }
  rung = after.ladder.rung
  rise = (try before.ladder.levels.get(rung + 1)) - before.ladder.power()
  is_allowed =
    rise <= settings.margin and (before.status == :established or rung == before.ladder.rung)
  if is_allowed and (try surplus_on(rung, before, aim)) < 0 { rise } else { none }
}

// The rise to a measured link's nearest level, if it dropped further than that or paused.
spec fn forgone_displacement(before: Link, after: Link) -> Gain? {
  above = if after.is_paused { 0 } else { after.ladder.rung + 1 }
  rise = (try before.ladder.levels.get(above)) - before.ladder.power()
  is_nearer = after.is_paused or rise < -after.change_from(before)
  if before.measured is not none and is_nearer { rise } else { none }
}

// What an established link would have beyond its aim one level lower, if it could have dropped that
// far in a round and still had it.
pub spec fn forgone_drop(before: Link, after: Link, settings: Settings, aim: Gain) -> Gain? {
  opaque

  if not has_sound_report(before) { return none }
  rung = after.ladder.rung - 1
  drop = before.ladder.power() - (try before.ladder.levels.get(rung))
  surplus = try surplus_on(rung, before, aim)
  if before.status == :established and drop <= settings.margin and surplus >= 0 {
    surplus
  } else {
    none
  }
}

// An established link loses its protection when it has gone unmeasured for `patience` rounds in a
// row, and has none until it's measured again. If it's at risk, those rounds also have to be among
// its latest `clear_rounds`, which had no undemoted newcomer as a neighbor.
pub spec fn keeps_protection(before: Link, after: Link, settings: Settings) -> Bool {
  opaque

  unmeasured = if before.measured is none { before.unmeasured_rounds + 1 } else { 0 }
  counted = if before.protection == :at_risk {
    min(unmeasured, before.clear_rounds)
  } else {
    unmeasured
  }

  had_lost_it = before.status == :established and before.protection == :unprotected
  if after.status == :established {
    after.unmeasured_rounds == unmeasured
      and (after.protection == :unprotected) == (had_lost_it or counted >= settings.patience)
  }
}

// An active link counts the rounds in a row that begin with no undemoted newcomer as a neighbor.
pub spec fn counts_clear_rounds(
  before: Link,
  after: Link,
  has_undemoted_newcomer_now: Bool,
) -> Bool {
  not after.is_active()
    or after.clear_rounds == if has_undemoted_newcomer_now { 0 } else { before.clear_rounds + 1 }
}

// No link counts the present round as clear, if a neighbor is an undemoted newcomer.
pub spec fn all_count_newcomers(links: Map<Text, Link>) -> Bool {
  opaque

  every _, link in links {
    not link.is_active() or link.clear_rounds == 0 or not has_undemoted_newcomer(link, links)
  }
}

// A link that has reported beside a pausing neighbor knows it.
pub spec fn all_heed_pauses(links: Map<Text, Link>) -> Bool {
  opaque

  every _, link in links {
    link.measured is none or link.is_measured_in_pause or not has_pause(link, links)
  }
}

// How far above its target a protected link would be after a round, if its interference stayed as
// it was. A link is protected from the round that admits it.
pub spec fn headroom_after_move(before: Link, after: Link) -> Gain? {
  if before.protection is :assured(headroom) { return headroom + after.change_from(before) }
  if before.status == :newcomer
      and after.status == :established
      and before.measured is some(ratio) {
    return ratio - before.target + after.change_from(before)
  }

  none
}

// How far a link's interference may rise in a round. One that's at risk has no headroom, and
// can bear only as much as it rises itself. Nor has one that a displacement takes below its target.
pub spec fn bearable_rise(before: Link, after: Link) -> Gain? {
  if before.protection == :at_risk and not after.is_active() { return none }
  headroom = if before.protection == :at_risk {
    after.change_from(before)
  } else {
    try headroom_after_move(before, after)
  }

  if before.ladder.is_displaced() { max(headroom, 0) } else { headroom }
}
