// Adjusts the power of transmitters that interfere with one another, until each just meets its
// target for the ratio of signal to interference.
//
// It works in rounds. Call `advance`, set the powers that it returns, measure each link at those
// powers, and `report` what you measured. It reads no clock and does no input or output.

pub module

must only panic explicitly

part proofs/round

import random { Rng }
import ./src/decibels
import ./src/demotions
import ./src/ladder { Ladder }
import ./src/layout { Layout }
import ./src/link { Link, Plan }
import ./src/neighbors
import ./src/pauses { Pauses }
import ./src/planning
import ./src/promises
import ./src/rules
import ./src/settings
import ./src/withdrawals

pub type Decibels = decibels.Decibels
pub type Gain = decibels.Gain
pub type Rise = decibels.Rise
pub type BadLevels = ladder.BadLevels
pub type Status = link.Status
pub type Rounds = settings.Rounds
pub type Settings = settings.Settings

// Converts a plain ratio of two powers, so that 100.0 is 20 dB. It rounds down, so that a link is
// never taken to be better than it is. Returns none for a NaN or a negative ratio.
pub fn from_ratio(ratio: F64) -> Decibels? { decibels.from_ratio(ratio) }

// Converts a float that's already in decibels, rounding down. Returns none for a NaN, or a finite
// number that's out of range.
pub fn from_float(value: F64) -> Decibels? { decibels.from_float(value) }

pub type Mistake = name_in_use(Text) | unknown_link(Text) | future_round(Int)

Mistake is Shown {
  fn text(self) -> Text {
    match self {
      :name_in_use(name) => "a link called {name} has already joined"
      :unknown_link(name) => "no link is called {name}"
      :future_round(round) => "round {round} hasn't begun"
    }
  }
}

// A link that has to fall silent. It comes back by itself as a newcomer, in `retry_round` or the
// first round after that in which no neighbor is at risk.
pub data Withdrawal { name: Text, was_established: Bool, retry_round: Int }

// What to do until the next call of `advance`.
pub data Round {
  // Pass this to `report` with each measurement that's taken at these powers.
  number: Int,

  // Every link's power, in the order that they joined. A link with none has to be silent.
  powers: Map<Text, Decibels?>,

  // The newcomers that are now established.
  admitted: List<Text>,
  withdrawn: List<Withdrawal>,
}

// Controls the links that share one space, or a site whose spaces overlap.
pub type Controller {
  pub readonly settings: Settings,

  // The number of the latest round, or 0 before the first.
  pub readonly round: Int = 0,

  // Only proved.stet reads this from outside.
  internal readonly links: Map<Text, Link> = Map(),
  pauses: Pauses,
  rng: Rng,
}
  claim rules.all_count_newcomers(@links)
  claim @pauses.is_of(@links) and rules.all_heed_pauses(@links)

pub fn Controller.new(settings: Settings) -> Controller {
  Controller { settings, pauses: Pauses.of(Map()), rng: random.new(settings.seed) }
}

// Adds a link, with the powers that its transmitter permits, in any order, and the ratio that it
// needs. It has to be silent until a round gives it a power.
//
// Links are neighbors if they share a zone, or if either has none. Only neighbors are taken to hear
// each other.
pub fn Controller.join(
  edit self,
  name: Str,
  levels: [Decibels],
  target: Decibels,
  zones: [Str] = [],
) fails Mistake | BadLevels {
  claim @round == old @round and @settings == old @settings
  claim if fails { identical(self, old self) }
  claim if succeeds { @status(name) == :waiting and @links[name].target == target }
  claim if succeeds {
    every level: Decibels { @links[name].ladder.levels.has(level) == levels.has(level) }
  }

  claim if succeeds {
    every zone: Text { @links[name].zones.has(zone) == zones.has(zone) }
  }

  claim fails == ((old @links).has(name) or not rules.are_usable(levels, @settings.margin))
  claim if succeeds { @links[name].rest_limit is none }
  claim others_are_unchanged(old @links, @links, name)

  if @links.has(name) { fail Mistake.name_in_use(name) }
  @links[name] = Link.new(Ladder.new(levels, @settings.margin), target, zones)
}

// Gives a link new levels, in any order, from the next round on. If its present power isn't among
// them, it's displaced, and that round puts it on the nearest. A silent link starts on the lowest.
//
// A displaced link doesn't rise with no fresh measurement, or by more than a neighbor can bear
// unless it's being rescued. It takes the level below, or if there's none, is silent for one round.
// An established link then becomes a newcomer, if a neighbor couldn't bear the rise to its lowest.
pub fn Controller.set_levels(edit self, name: Str, levels: [Decibels]) fails Mistake | BadLevels {
  claim @round == old @round and @settings == old @settings
  claim fails == (not (old @links).has(name) or not rules.are_usable(levels, @settings.margin))
  claim if fails { identical(self, old self) }
  claim if succeeds {
    every level: Decibels { @links[name].ladder.levels.has(level) == levels.has(level) }
  }

  claim if succeeds {
    @links[name].is_same_but_for_levels((old @links)[name])
      and @links[name].ladder.is_displaced()
        == (@links[name].power() is some(power) and not levels.has(power))
  }

  claim @links.keys() == (old @links).keys() and others_are_unchanged(old @links, @links, name)

  // Giving a link the levels that it already has changes nothing.
  claim if succeeds
      and (every level: Decibels {
        (old @links)[name].ladder.levels.has(level) == levels.has(level)
      }) {
    identical(self, old self)
  }

  edit changed = @links.get(name) else fail Mistake.unknown_link(name)
  changed.set_ladder(Ladder.new(levels, @settings.margin))
}

// Forgets a link that has stopped transmitting for good.
pub fn Controller.leave(edit self, name: Str) fails Mistake {
  claim @round == old @round and @settings == old @settings
  claim fails == not (old @links).has(name)
  claim not @links.has(name) and others_are_unchanged(old @links, @links, name)

  was_paused = @links.get(name)?.is_paused else fail Mistake.unknown_link(name)
  @links.retain((other, _) => other != name)
  if was_paused { @pauses = Pauses.of(@links) }
}

// Returns none if no link has that name.
pub fn Controller.status(self, name: Str) -> Status? {
  claim result == if @links.has(name) { @links[name].status } else { none }

  @links.get(name)?.status
}

// Records a link's ratio of signal to interference and noise, as measured at the powers of the
// given round. Returns false, and records nothing, if that round is over or the link is silent.
//
// A report that's taken while a neighbor is pausing doesn't admit the link or make it drop.
pub fn Controller.report(edit self, name: Str, round: Int, ratio: Decibels) -> Bool fails Mistake {
  claim @round == old @round and @settings == old @settings
  claim fails == (not (old @links).has(name) or round > @round)
  claim if succeeds {
    result == (round == @round and (old @links)[name].power() is not none)
  }

  claim if succeeds and result {
    @links[name].measured == ratio and @links[name].is_same_but_for_reports((old @links)[name])
  } else {
    identical(self, old self)
  }

  claim if succeeds and result {
    @links[name].is_measured_in_pause == rules.has_pause((old @links)[name], old @links)
  }

  claim others_are_unchanged(old @links, @links, name)

  edit reported = @links.get(name) else fail Mistake.unknown_link(name)
  if round > @round { fail Mistake.future_round(round) }
  if round < @round or not reported.is_on_air() { return false }
  reported.record(ratio, @pauses.is_near(reported.zones))
  true
}

// Ends the present round, and decides the next from what was reported in it.
pub fn Controller.advance(edit self) -> Round {
  spec links = old @links

  claim result.number == @round and @round == old @round + 1 and @settings == old @settings

  // Powers
  claim promises.powers_are_listed(links, @links, result)
  claim promises.powers_are_permitted(links, result)
  claim promises.newcomers_skip_no_level(links, result)
  claim promises.unmeasured_links_never_rise(links, result)
  claim promises.only_reports_are_forgotten(links, @links)
  claim promises.links_move_toward_their_aims(links, @links, @settings)
  claim promises.withdrawals_stop_rises(links, @links)
  claim promises.links_rise_as_far_as_they_may(links, @links, @settings)
  claim promises.links_drop_as_far_as_they_may(links, @links, @settings)
  claim promises.drops_keep_targets(links, @links)

  // Changing levels
  claim promises.only_displaced_links_pause(links, @links)
  claim promises.demotions_have_cause(links, @links)
  claim promises.demotions_are_recorded(links, @links)
  claim promises.pauses_bar_admissions_and_drops(links, @links, result)

  // Protection
  claim promises.only_rescues_are_unbearable(links, @links)
  claim promises.headroom_allows_for_rises(links, @links)
  claim promises.newcomers_rise_only_in_calm(links, @links)
  claim promises.risks_have_cause(links, @links)
  claim promises.only_quiet_links_lose_protection(links, @links, @settings)
  claim promises.risks_outlast_newcomers(links, @links)

  // Admission
  claim promises.waiting_links_start_in_calm(links, @links)
  claim promises.admissions_are_earned(links, @settings, result)
  claim promises.margins_are_needed_only_if_set(links, @settings, result)
  claim promises.admissions_are_listed(links, @links, result)

  // Withdrawal
  claim promises.newcomers_withdraw_first(links, @links)
  claim promises.withdrawals_have_cause(links, @links, @settings)
  claim promises.good_newcomers_wait_for_reports(links, @links, @settings)
  claim promises.stalls_are_counted(links, @links, @settings)
  claim promises.stalls_lead_to_withdrawals(links, @links, @settings)
  claim promises.withdrawals_are_listed(links, @links, result)

  // Rests
  claim promises.rests_grow_within_limits(links, @links, @settings, result)
  claim promises.rests_end_on_time(links, @links, result)

  @round += 1
  layout = survey(edit @links, @settings)
  spec watched = @links
  is_calm = neighbors.calm_groups(@links, layout)
  withdrawing = withdrawals.choose(@links, layout, is_calm, @settings)
  plans = planning.plans(@links, layout, is_calm, @settings, @round, withdrawing)
  demoted = demotions.choose(@links, layout, plans, withdrawing, @settings)
  (admitted, withdrawn) =
    carry_out(edit @links, plans, withdrawing, demoted, @settings, @round, edit @rng)
  @pauses = Pauses.of(@links)
  round = Round { number: @round, powers: powers_of(@links), admitted, withdrawn }

  // The helpers' claims start from the watched links and their groups, and the lemmas in
  // proofs/round.stet carry them back to the links as they were found, and their neighbors.
  spec trace = Trace {
    links,
    watched,
    after: @links,
    layout,
    is_calm,
    plans,
    withdrawing,
    demoted,
    settings: @settings,
    round,
  }

  proof plans_are_carried_out(trace)
  proof powers_are_levels(trace)
  proof calm_and_withdrawals_fit(trace)
  proof aims_fit(trace)
  proof needs_and_newcomers_fit(trace)
  proof withdrawals_have_cause(trace)
  proof stalls_are_counted(trace)
  proof counters_are_kept(trace)
  proof moves_are_aimed(trace)
  proof newcomers_rise_in_calm(trace)
  proof rises_are_real(trace)
  proof starts_are_real(trace)
  proof risks_have_cause(trace)
  proof rises_are_borne(trace)
  proof bearable_rises_fit(trace)
  proof denials_have_cause(trace)
  proof moves_are_widest(trace)
  proof demotions_have_cause(trace)
  proof risks_outlast_newcomers(trace)
  proof admissions_are_earned(trace)
  proof withdrawals_are_listed(trace)
  round
}

// Counts the round toward each link's stall, and puts the links with the same zones in one group.
fn survey(edit links: Map<Text, Link>, settings: Settings) -> Layout {
  claim links.size == (old links).size and result.covers(links)
  claim every name: Text { links.has(name) == (old links).has(name) }
  claim every name, before in old links { links[name].is_watched_from(before, settings) }
  claim every _, link in links {
    every _, other in links {
      result.are_near(link.group, other.group) == rules.are_neighbors(link, other)
    }
  }

  claim every name, before in old links {
    neighbors.count_near(links[name].group, links, result)
      == rules.neighbor_count(before, old links)
  }

  var groups = Map<List<Text>, ()>()
  for _, edit each in links {
    // The prover can find this by itself, but only by a long search.
    invariant every name, before in old links {
      links.has(name) and (_rest.has(name) or links[name].is_watched_from(before, settings))
    }

    invariant every name, link in links {
      _rest.has(name) or (link.group < groups.size and groups.key_at(link.group) == link.zones)
    }

    each.watch_progress(settings)
    each.set_group(groups.position_or_insert(each.zones, ()))
  }

  layout = Layout.new(groups.keys())
  prove every _, link in links {
    every _, other in links {
      layout.are_near(link.group, other.group) == rules.are_neighbors(link, other)
    }
  }

  prove every position in 0..links.size { links.key_at(position) == (old links).key_at(position) }
  prove every name, before in old links {
    neighbors.count_near(links[name].group, links, layout)
      == rules.neighbor_count(before, old links)
  } by {
    counts_agree(old links, links, layout, before, links[name].group, links.size)
  }

  layout
}

// Moves every link on to the next round. Returns the admissions and the withdrawals.
fn carry_out(
  edit links: Map<Text, Link>,
  plans: [Plan],
  withdrawing: Set<Text>,
  demoted: Set<Text>,
  settings: Settings,
  round: Int,
  edit rng: Rng,
) -> (List<Text>, List<Withdrawal>) {
  proved require every name, each in links {
    plans.get(each.group) is some(plan)
      and plan.round == round
      and (withdrawing.has(name) or each.planned_rise(plan, settings) <= plan.widest_rise)
      and (not demoted.has(name) or each.deferred_rise(plan) is not none)
  }

  claim every name: Text { links.has(name) == (old links).has(name) }
  claim every name, before in old links {
    links[name].follows(before)
      and if withdrawing.has(name) {
        links[name].has_withdrawn(before, settings, round)
      } else {
        links[name].carries_out(plans[before.group], before, settings)
          and links[name].is_demoted == demoted.has(name)
      }
  }

  claim every name, before in old links {
    plan = plans[before.group]
    result.0.has(name)
      == (not withdrawing.has(name) and before.earns_admission(settings, plan.is_calm))
  }

  claim every name, _ in old links {
    if withdrawing.has(name) {
      any each in result.1 { each.name == name }
    }
  }

  claim result.0.all_distinct(name => name) and result.1.all_distinct(each => each.name)
  claim every name in result.0 { links.has(name) }
  claim every each in result.1 {
    links.has(each.name)
      and withdrawing.has(each.name)
      and each.was_established == ((old links)[each.name].status == :established)
      and links[each.name].status == :withdrawn(each.retry_round)
      and round < each.retry_round <= round + settings.longest_rest
  }

  var admitted = List<Text>(), withdrawn = List<Withdrawal>()
  for name, edit each in links {
    invariant every done in admitted { not _rest.has(done) }
    invariant every done in withdrawn {
      not _rest.has(done.name)
        and links.has(done.name)
        and links[done.name].status == :withdrawn(done.retry_round)
    }

    if withdrawing.has(name) {
      was_established = each.status == :established
      retry_round = each.withdraw(settings, round, edit rng)
      withdrawn.push(Withdrawal { name, was_established, retry_round })
    } else if demoted.has(name) {
      each.demote(settings, plans[each.group])
    } else {
      plan = plans[each.group]
      if each.earns_admission(settings, plan.is_calm) { admitted.push(name) }
      each.advance(settings, plan)
    }
  }

  (admitted, withdrawn)
}

fn powers_of(links: Map<Text, Link>) -> Map<Text, Decibels?> {
  claim every name: Text { result.has(name) == links.has(name) }
  claim every name, each in links { result[name] == each.power() }

  var powers = Map<Text, Decibels?>()
  powers.reserve(links.size)
  for name, each in links { powers[name] = each.power() }
  powers
}

spec fn others_are_unchanged(before: Map<Text, Link>, after: Map<Text, Link>, name: Str) -> Bool {
  every other: Text {
    other == name or identical(after.get(other), before.get(other))
  }
}
