// Adjusts the power of transmitters that interfere with one another, until each just meets its
// target for the ratio of signal to interference.
//
// It works in rounds. Call `advance`, set the powers that it returns, measure each link at those
// powers, and `report` what you measured. It reads no clock and does no input or output.

pub module

must only panic explicitly

part proofs/round

import random { Rng }
import ./src/decibels
import ./src/demotions
import ./src/ladder { Ladder }
import ./src/layout { Layout }
import ./src/link { Link, Plan }
import ./src/neighbors
import ./src/pauses { Pauses }
import ./src/planning
import ./src/rules
import ./src/settings
import ./src/watch { Watch }
import ./src/withdrawals

pub type Decibels = decibels.Decibels
pub type Gain = decibels.Gain
pub type Rise = decibels.Rise
pub type BadLevels = ladder.BadLevels
pub type Status = link.Status
pub type Rounds = settings.Rounds
pub type Settings = settings.Settings

// Converts a plain ratio of two powers, so that 100.0 is 20 dB. It rounds down, so that a link is
// never taken to be better than it is. Returns none for a NaN or a negative ratio.
pub fn from_ratio(ratio: F64) -> Decibels? { decibels.from_ratio(ratio) }

// Converts a float that's already in decibels, rounding down. Returns none for a NaN, or a finite
// number that's out of range.
pub fn from_float(value: F64) -> Decibels? { decibels.from_float(value) }

pub type Mistake = name_in_use(Text) | unknown_link(Text) | future_round(Int)

Mistake is Shown {
  fn text(self) -> Text {
    match self {
      :name_in_use(name) => "a link called {name} has already joined"
      :unknown_link(name) => "no link is called {name}"
      :future_round(round) => "round {round} hasn't begun"
    }
  }
}

// A link that has to fall silent. It comes back by itself as a newcomer, in `retry_round` or the
// first round after that in which no neighbor is at risk.
pub data Withdrawal { name: Text, was_established: Bool, retry_round: Int }

// What to do until the next call of `advance`.
pub data Round {
  // Pass this to `report` with each measurement that's taken at these powers.
  number: Int,

  // Every link's power, in the order that they joined. A link with none has to be silent.
  powers: Map<Text, Decibels?>,

  // The newcomers that are now established.
  admitted: List<Text>,
  withdrawn: List<Withdrawal>,
}

// Controls the links that share one space, or a site whose spaces overlap.
pub type Controller {
  pub readonly settings: Settings,

  // The number of the latest round, or 0 before the first.
  pub readonly round: Int = 0,

  // Only proved.stet reads this from outside.
  internal readonly links: Map<Text, Link> = Map(),
  pauses: Pauses,
  rng: Rng,
}
  claim rules.all_count_newcomers(@links)
  claim @pauses.is_of(@links) and rules.all_heed_pauses(@links)

pub fn Controller.new(settings: Settings) -> Controller {
  Controller { settings, pauses: Pauses.of(Map()), rng: random.new(settings.seed) }
}

// Adds a link, with the powers that its transmitter permits, in any order, and the ratio that it
// needs. It has to be silent until a round gives it a power.
//
// Links are neighbors if they share a zone, or if either has none. Only neighbors are taken to hear
// each other.
pub fn Controller.join(
  edit self,
  name: Str,
  levels: [Decibels],
  target: Decibels,
  zones: [Str] = [],
) fails Mistake | BadLevels {
  claim @round == old @round and @settings == old @settings
  claim if fails { identical(self, old self) }
  claim if succeeds { @status(name) == :waiting and @links[name].target == target }
  claim if succeeds {
    every level: Decibels { @links[name].ladder.levels.has(level) == levels.has(level) }
  }

  claim if succeeds {
    every zone: Text { @links[name].zones.has(zone) == zones.has(zone) }
  }

  claim fails == ((old @links).has(name) or not rules.are_usable(levels, @settings.margin))
  claim if succeeds { @links[name].rest_limit is none }
  claim others_are_unchanged(old @links, @links, name)

  if @links.has(name) { fail Mistake.name_in_use(name) }
  @links[name] = Link.new(Ladder.new(levels, @settings.margin), target, zones)
}

// Gives a link new levels, in any order, from the next round on. If its present power isn't among
// them, it's displaced, and that round puts it on the nearest. A silent link starts on the lowest.
//
// A displaced link doesn't rise with no fresh measurement, or by more than a neighbor can bear
// unless it's being rescued. It takes the level below, or if there's none, is silent for one round.
// An established link then becomes a newcomer, if a neighbor couldn't bear the rise to its lowest.
pub fn Controller.set_levels(edit self, name: Str, levels: [Decibels]) fails Mistake | BadLevels {
  claim @round == old @round and @settings == old @settings
  claim fails == (not (old @links).has(name) or not rules.are_usable(levels, @settings.margin))
  claim if fails { identical(self, old self) }
  claim if succeeds {
    every level: Decibels { @links[name].ladder.levels.has(level) == levels.has(level) }
  }

  claim if succeeds {
    @links[name].is_same_but_for_levels((old @links)[name])
      and @links[name].ladder.is_displaced()
        == (@links[name].power() is some(power) and not levels.has(power))
  }

  claim @links.keys() == (old @links).keys() and others_are_unchanged(old @links, @links, name)

  // Giving a link the levels that it already has changes nothing.
  claim if succeeds
      and (every level: Decibels {
        (old @links)[name].ladder.levels.has(level) == levels.has(level)
      }) {
    identical(self, old self)
  }

  edit changed = @links.get(name) else fail Mistake.unknown_link(name)
  changed.set_ladder(Ladder.new(levels, @settings.margin))
}

// Forgets a link that has stopped transmitting for good.
pub fn Controller.leave(edit self, name: Str) fails Mistake {
  claim @round == old @round and @settings == old @settings
  claim fails == not (old @links).has(name)
  claim not @links.has(name) and others_are_unchanged(old @links, @links, name)

  was_paused = @links.get(name)?.is_paused else fail Mistake.unknown_link(name)
  @links.retain((other, _) => other != name)
  if was_paused { @pauses = Pauses.of(@links) }
}

// Returns none if no link has that name.
pub fn Controller.status(self, name: Str) -> Status? { @links.get(name)?.status }

// Records a link's ratio of signal to interference and noise, as measured at the powers of the
// given round. Returns false, and records nothing, if that round is over or the link is silent.
//
// A report that's taken while a neighbor is pausing doesn't admit the link or make it drop.
pub fn Controller.report(edit self, name: Str, round: Int, ratio: Decibels) -> Bool fails Mistake {
  claim @round == old @round and @settings == old @settings
  claim fails == (not (old @links).has(name) or round > @round)
  claim if succeeds {
    result == (round == @round and (old @links)[name].power() is not none)
  }

  claim if succeeds and result {
    @links[name].measured == ratio and @links[name].is_same_but_for_reports((old @links)[name])
  } else {
    identical(self, old self)
  }

  claim if succeeds and result {
    @links[name].is_measured_in_pause == rules.has_pause((old @links)[name], old @links)
  }

  claim others_are_unchanged(old @links, @links, name)

  edit reported = @links.get(name) else fail Mistake.unknown_link(name)
  if round > @round { fail Mistake.future_round(round) }
  if round < @round or not reported.is_on_air() { return false }
  reported.record(ratio, @pauses.is_near(reported.zones))
  true
}

// Ends the present round, and decides the next from what was reported in it.
pub fn Controller.advance(edit self) -> Round {
  spec links = old @links

  // The result gives every link's power, and no measurement is used twice.
  claim result.number == @round and @round == old @round + 1 and @settings == old @settings
  claim every name: Text {
    @links.has(name) == links.has(name) and result.powers.has(name) == links.has(name)
  }

  claim every name, before in links {
    after = @links[name]
    result.powers[name] == after.power()
      and after.measured is none
      and after.ladder.levels == before.ladder.levels
      and after.target == before.target
      and after.zones == before.zones
  }

  // Power is always one of the link's permitted levels.
  claim every name, before in links {
    if result.powers[name] is some(power) { before.ladder.levels.has(power) }
  }

  // Only a displaced link pauses, and none is left displaced.
  claim every name, before in links {
    not @links[name].ladder.is_displaced()
      and (before.ladder.is_displaced() or not @links[name].is_paused)
  }

  // A link starts at its lowest level, and a newcomer never skips one.
  claim every name, before in links {
    if (before.status != :established or before.is_paused) and result.powers[name] is some(power) {
      every level in before.ladder.levels {
        level >= power or (before.power() is some(earlier) and level <= earlier)
      }
    }
  }

  // A link with no fresh measurement keeps its power, or falls silent. If it's displaced it may
  // drop, but it still never rises.
  claim every name, before in links {
    if before.power() is some(earlier)
        and before.measured is none
        and result.powers[name] is some(power) {
      power == earlier or (power < earlier and before.ladder.is_displaced())
    }
  }

  // An established link withdraws only if it was just measured below its target, and no neighbor is
  // a newcomer in this round, or an undemoted one in the next.
  claim every name, before in links {
    if before.status == :established and not @links[name].is_active() {
      rules.is_short(before)
        and not rules.has_newcomer(before, links)
        and not rules.has_undemoted_newcomer(before, @links)
    }
  }

  // An established link becomes a newcomer just if it pauses, and some other protected neighbor
  // can't bear the rise to its lowest level.
  claim every name, before in links {
    if before.status == :established {
      (@links[name].status == :newcomer)
        == (@links[name].is_paused and rules.is_lowest_level_unbearable(name, links, @links))
    }
  }

  claim every name, before in links {
    after = @links[name]
    after.is_demoted == (before.status == :established and after.status == :newcomer)
      and (not after.is_demoted or (after.is_paused and after.watch == Watch.new()))
  }

  // While a neighbor is pausing, a link isn't admitted, and drops only if it's displaced.
  claim every name, before in links {
    if rules.has_pause(before, links) {
      not result.admitted.has(name)
        and (@links[name].change_from(before) >= 0 or before.ladder.is_displaced())
    }
  }

  // A newcomer whose last report was good doesn't withdraw for missing one, or for a pause or a
  // displacement, until it has had twice its patience. Nor does it withdraw on a report that it
  // could be admitted on.
  claim every name, before in links {
    if rules.has_good_report(before, @settings) and not @links[name].is_active() {
      rules.neighbor_needs_room(before, links, @settings)
        or if rules.has_sound_report(before) {
          not rules.is_calm(before, links)
        } else {
          before.watch.idle_rounds + 1 >= 2 * @settings.patience
        }
    }
  }

  // A newcomer withdraws only if it has stalled, or an established neighbor needs room, and then it
  // always does. An established link withdraws only if it has stalled.
  claim every name, before in links {
    if before.status == :newcomer and rules.neighbor_needs_room(before, links, @settings) {
      not @links[name].is_active()
    } else if before.is_active() and not @links[name].is_active() {
      rules.stalls(before, @settings)
    }
  }

  // A stall is counted from the link's start, admission or last progress. A withdrawal gives the
  // neighbors that stay their whole patience again, unless they're on their last chance.
  claim every name, before in links {
    if @links[name].is_active() {
      rules.is_counted(before, @links[name], @settings, rules.has_withdrawal(before, links, @links))
    }
  }

  // A link that stalls and isn't admitted stays only if neighbors withdraw in its place, and it has
  // only so many chances. On its last it goes, once no newcomer is left to go first. proved.stet
  // shows what this comes to over many rounds.
  claim every name, before in links {
    if rules.stalls(before, @settings) and @links[name].status == before.status {
      rules.has_withdrawal(before, links, @links)
        and (before.watch.rivals != 0
          or (before.status == :established and rules.has_newcomer(before, links)))
    }
  }

  claim every name, before in links {
    if @links[name].is_active() {
      rules.spends_chance(
        before,
        @links[name],
        @settings,
        rules.has_withdrawal(before, links, @links),
        rules.neighbor_count(before, links),
      )
    }
  }

  // Admission takes a sound report that meets the target, while no neighbor is at risk. A newcomer
  // that has its margin too is never refused.
  claim every name, before in links {
    is_admitted = before.status != :established and @links[name].status == :established
    result.admitted.has(name) == is_admitted
      and if rules.is_calm(before, links)
          and before.status == :newcomer
          and rules.has_sound_report(before)
          and before.measured is some(ratio) {
            (not is_admitted or ratio >= before.target)
              and (is_admitted or ratio < before.target + @settings.margin)
          } else {
            not is_admitted
          }
  }

  // With `must_have_margin`, nothing less will do. Without it, the bare target is enough for a
  // newcomer that's at its highest level.
  claim every name, before in links {
    if rules.is_calm(before, links)
        and before.status == :newcomer
        and rules.has_sound_report(before)
        and before.measured is some(ratio) {
      if @settings.must_have_margin {
        result.admitted.has(name) == (ratio >= before.target + @settings.margin)
      } else if before.power() == before.ladder.levels.last() {
        result.admitted.has(name) == (ratio >= before.target)
      }
    }
  }

  // The lists name no link twice, and none that wasn't active.
  claim result.admitted.all_distinct(name => name)
  claim every name in result.admitted { links.has(name) }
  claim result.withdrawn.all_distinct(each => each.name)
  claim every each in result.withdrawn {
    links.has(each.name)
      and links[each.name].is_active()
      and each.was_established == (links[each.name].status == :established)
  }

  // A link that has joined comes on the air as soon as no neighbor is at risk.
  claim every name, before in links {
    if before.status == :waiting {
      @links[name].status == if rules.is_calm(before, links) { :newcomer } else { :waiting }
    }
  }

  // Every link that withdraws is told when it may retry, and comes back no sooner. After that,
  // only a neighbor that's at risk keeps it waiting.
  claim every name, before in links {
    if before.is_active() and not @links[name].is_active() {
      any each in result.withdrawn { each.name == name }
    }
  }

  claim every each in result.withdrawn {
    @status(each.name) == :withdrawn(each.retry_round)
      and @round < each.retry_round <= @round + @settings.longest_rest
  }

  claim every name, before in links {
    if before.status is :withdrawn(retry_round) {
      @links[name].status
        == if rules.is_calm(before, links) and @round >= retry_round {
          :newcomer
        } else {
          before.status
        }
    }
  }

  // Rests grow with each failure, and start over once the link is admitted.
  claim every name, before in links { rules.rests_in_turn(before, @links[name], @settings, @round) }

  // A link that stays active moves toward its aim, by at most the margin. That's its target and
  // margin, or its bare target if it gives way. A displaced link goes to its nearest level.
  claim every name, before in links {
    if @links[name].is_active() {
      rules.moves_toward_aim(
        before,
        @links[name],
        @settings,
        rules.aim_of(before, links, @links, @settings),
      )
    }
  }

  // A link doesn't rise in a round in which a neighbor withdraws, unless it's displaced.
  claim every name, before in links {
    not rules.has_withdrawal(before, links, @links)
      or @links[name].change_from(before) <= 0
      or before.ladder.is_displaced()
  }

  // Links move as far as they may, unless a neighbor gives them cause not to.
  claim rules.all_rise(links, @links, @settings)
  claim rules.all_drop(links, @links, @settings)

  // Giving up power never costs a link its target, unless it's displaced.
  claim rules.all_drop_safely(links, @links)

  // A newcomer that isn't displaced rises only while no neighbor is at risk, and so never during a
  // neighbor's rescue.
  claim every name, before in links {
    if before.status == :newcomer
        and not before.ladder.is_displaced()
        and @links[name].change_from(before) > 0 {
      rules.is_calm(before, links) and every _, other in links {
        not (rules.are_neighbors(before, other) and rules.is_short(other))
      }
    }
  }

  // Only a link that's being rescued rises by more than a protected neighbor can bear. The headroom
  // that a link carries over, in case it isn't measured, allows for every neighbor's rise.
  claim rules.all_are_spared(links, @links)
  claim rules.all_carry_over_safely(links, @links)

  // A link is at risk only with cause, and loses its protection only by going unmeasured.
  claim rules.all_risks_have_cause(links, @links)
  claim every name, before in links { rules.keeps_protection(before, @links[name], @settings) }
  claim every name, before in links {
    rules.counts_clear_rounds(before, @links[name], rules.has_undemoted_newcomer(before, @links))
  }

  // A link that's at risk may be unheard because of a newcomer, so it never loses its protection
  // while a neighbor is an undemoted one, unless it's demoted itself.
  claim every name, before in links {
    if rules.has_undemoted_newcomer(before, links) and before.protection == :at_risk {
      @links[name].protection == :at_risk or @links[name].is_demoted
    }
  }

  // The helpers' claims start from the watched links and their groups, and the lemmas in
  // proofs/round.stet carry them back to the links as they were found, and their neighbors.
  @round += 1
  layout = survey(edit @links, @settings)
  spec watched = @links
  is_calm = neighbors.calm_groups(@links, layout)
  withdrawing = withdrawals.choose(@links, layout, is_calm, @settings)
  plans = planning.plans(@links, layout, is_calm, @settings, @round, withdrawing)
  demoted = demotions.choose(@links, layout, plans, withdrawing, @settings)
  (admitted, withdrawn) =
    carry_out(edit @links, plans, withdrawing, demoted, @settings, @round, edit @rng)
  @pauses = Pauses.of(@links)

  spec trace = Trace {
    links,
    watched,
    after: @links,
    layout,
    plans,
    withdrawing,
    settings: @settings,
    round: @round,
  }

  proof calm_and_withdrawals_fit(trace)
  proof aims_fit(trace)
  proof withdrawals_have_cause(trace)
  proof stalls_are_counted(trace)
  proof counters_are_kept(trace)
  proof moves_are_aimed(trace)
  proof newcomers_rise_in_calm(trace)
  proof rises_are_real(trace)
  proof starts_are_real(trace)
  proof risks_have_cause(trace)
  proof rises_are_borne(trace)
  proof moves_are_widest(trace)
  proof demotions_have_cause(trace, demoted)
  proof risks_outlast_newcomers(trace)
  Round { number: @round, powers: @powers(), admitted, withdrawn }
}

// Counts the round toward each link's stall, and puts the links with the same zones in one group.
fn survey(edit links: Map<Text, Link>, settings: Settings) -> Layout {
  claim links.size == (old links).size and result.covers(links)
  claim every name: Text { links.has(name) == (old links).has(name) }
  claim every name, before in old links { links[name].is_watched_from(before, settings) }
  claim every _, link in links {
    every _, other in links {
      result.are_near(link.group, other.group) == rules.are_neighbors(link, other)
    }
  }

  claim every name, before in old links {
    neighbors.count_near(links[name].group, links, result)
      == rules.neighbor_count(before, old links)
  }

  var groups = Map<List<Text>, ()>()
  for _, edit each in links {
    // The prover can find this by itself, but only by a long search.
    invariant every name, before in old links {
      links.has(name) and (_rest.has(name) or links[name].is_watched_from(before, settings))
    }

    invariant every name, link in links {
      _rest.has(name) or (link.group < groups.size and groups.key_at(link.group) == link.zones)
    }

    each.watch_progress(settings)
    each.set_group(groups.position_or_insert(each.zones, ()))
  }

  layout = Layout.new(groups.keys())
  prove every _, link in links {
    every _, other in links {
      layout.are_near(link.group, other.group) == rules.are_neighbors(link, other)
    }
  }

  prove every position in 0..links.size { links.key_at(position) == (old links).key_at(position) }
  prove every name, before in old links {
    neighbors.count_near(links[name].group, links, layout)
      == rules.neighbor_count(before, old links)
  } by {
    counts_agree(old links, links, layout, before, links[name].group, links.size)
  }

  layout
}

// Moves every link on to the next round. Returns the admissions and the withdrawals.
fn carry_out(
  edit links: Map<Text, Link>,
  plans: [Plan],
  withdrawing: Set<Text>,
  demoted: Set<Text>,
  settings: Settings,
  round: Int,
  edit rng: Rng,
) -> (List<Text>, List<Withdrawal>) {
  proved require every name, each in links {
    plans.get(each.group) is some(plan)
      and plan.round == round
      and (withdrawing.has(name) or each.planned_rise(plan, settings) <= plan.widest_rise)
      and (not demoted.has(name) or each.deferred_rise(plan) is not none)
  }

  claim every name: Text { links.has(name) == (old links).has(name) }
  claim every name, before in old links {
    links[name].follows(before)
      and rules.keeps_protection(before, links[name], settings)
      and rules.counts_clear_rounds(before, links[name], plans[before.group].has_undemoted_newcomer)
  }

  claim every name, before in old links {
    plan = plans[before.group]
    if withdrawing.has(name) {
      links[name].status is :withdrawn(_) and any each in result.1 { each.name == name }
    } else {
      links[name].obeys(plan, before, settings) and links[name].keeps_within(plan, before, settings)
    }
  }

  claim every name, before in old links {
    plan = plans[before.group]
    withdrawing.has(name)
      or (links[name].keeps_watch(plan, before)
        and links[name].moves_by(plan, before, settings)
        and links[name].is_put_at_risk_by(plan, before))
  }

  claim every name, before in old links {
    withdrawing.has(name)
      or (links[name].moves_as_foreseen(plans[before.group], before, settings)
        and demoted.has(name) == links[name].is_demoted)
  }

  claim every name, before in old links {
    plan = plans[before.group]
    result.0.has(name)
      == (not withdrawing.has(name) and before.earns_admission(settings, plan.is_calm))
  }

  claim every name, before in old links {
    if before.is_active() or not withdrawing.has(name) {
      rules.rests_in_turn(before, links[name], settings, round)
    }
  }

  claim result.0.all_distinct(name => name) and result.1.all_distinct(each => each.name)
  claim every name in result.0 { links.has(name) }
  claim every each in result.1 {
    links.has(each.name)
      and withdrawing.has(each.name)
      and each.was_established == ((old links)[each.name].status == :established)
      and links[each.name].status == :withdrawn(each.retry_round)
      and round < each.retry_round <= round + settings.longest_rest
  }

  var admitted = List<Text>(), withdrawn = List<Withdrawal>()
  for name, edit each in links {
    invariant every done in admitted { not _rest.has(done) }
    invariant every done in withdrawn {
      not _rest.has(done.name)
        and links.has(done.name)
        and links[done.name].status == :withdrawn(done.retry_round)
    }

    if withdrawing.has(name) {
      was_established = each.status == :established
      retry_round = each.withdraw(settings, round, edit rng)
      withdrawn.push(Withdrawal { name, was_established, retry_round })
    } else if demoted.has(name) {
      each.demote(settings, plans[each.group])
    } else {
      plan = plans[each.group]
      if each.earns_admission(settings, plan.is_calm) { admitted.push(name) }
      each.advance(settings, plan)
    }
  }

  (admitted, withdrawn)
}

fn Controller.powers(self) -> Map<Text, Decibels?> {
  claim every name: Text { result.has(name) == @links.has(name) }
  claim every name, each in @links { result[name] == each.power() }

  var powers = Map<Text, Decibels?>()
  powers.reserve(@links.size)
  for name, each in @links { powers[name] = each.power() }
  powers
}

spec fn others_are_unchanged(before: Map<Text, Link>, after: Map<Text, Link>, name: Str) -> Bool {
  every other: Text {
    other == name or identical(after.get(other), before.get(other))
  }
}
