// Proves that a link that can't fit doesn't keep trying for ever, and that a dead receiver doesn't
// hold the others back for ever, over any series of calls. This file is only here for its proofs,
// and the package's users can't import it.

import ./loudenough { Controller, Decibels, Gain, Settings }
import ./src/link { Link }
import ./src/rules

// What has happened to a link since its status changed, or since it last met its target as an
// established link.
spec data Attempt {
  // How often it has made progress, and how many rounds it has tried for since it last did.
  progress_count: Int = 0,
  idle_rounds: Int = 0,

  // How often that progress was at a higher power than any before it.
  peak_count: Int = 0,
  has_new_levels: Bool = false,
}

spec data Count { value: Int }

// A controller that may have had any calls at all, and an account of one of its links.
pub type History {
  control: Controller,
  name: Text,
  attempt: ProofOnly<Attempt> = proof_only(Attempt {}),

  // The most neighbors that the link has had in a round, counting itself.
  most_neighbors: ProofOnly<Count> = proof_only(Count { value: 1 }),
}
  // With n neighbors, no link stays active through n times `patience` rounds without progress,
  // however many other links there are, or twice that for a newcomer.
  claim if @control.links.get(@name) is some(link) {
    @attempt.idle_rounds < @most_neighbors.value * longest_stall(link, @control.settings)
  }

  // Nor can progress go on for ever, since a link has only so many levels, and ratios are bounded.
  // However often its levels change, there are only so many powers.
  claim if @control.links.get(@name) is some(link) {
    @attempt.progress_count
      <= ratio_count * if @attempt.has_new_levels { power_count } else { link.ladder.levels.size }
  }

  // This is why those two hold after the next call too.
  claim 0 < @most_neighbors.value
  claim if @control.links.get(@name) is some(link) {
    is_on_course(@attempt, link, @control.settings, @most_neighbors.value)
  } else {
    @attempt == Attempt {}
  }

  // No link is still protected after twice `patience` unmeasured rounds.
  claim if @control.links.get(@name) is some(link) { is_protected_briefly(link, @control.settings) }

pub fn History.new(settings: Settings, name: Str) -> History {
  History { control: Controller.new(settings), name }
}

pub fn History.join(edit self, name: Str, levels: [Decibels], target: Decibels, zones: [Str]) {
  @control.join(name, levels, target, zones)
}

pub fn History.set_levels(edit self, name: Str, levels: [Decibels]) {
  @control.set_levels(name, levels)
  if name == @name {
    @attempt = proof_only(Attempt { ..@attempt, has_new_levels: true })
  }
}

pub fn History.leave(edit self, name: Str) {
  @control.leave(name)
  if name == @name { @attempt = proof_only(Attempt {}) }
}

pub fn History.report(edit self, name: Str, round: Int, ratio: Decibels) {
  _ = @control.report(name, round, ratio)
}

pub fn History.advance(edit self) {
  spec before = @control
  _ = @control.advance()
  if not @control.links.has(@name) { return }

  // An established link can't be withdrawn while a neighbor is a newcomer, so a round in which the
  // last of them go doesn't count against it.
  spec link = before.links[@name]
  spec has_undemoted_newcomer = rules.has_undemoted_newcomer(link, @control.links)
  spec is_excused = link.status == :established
    and rules.has_newcomer(link, before.links)
    and not has_undemoted_newcomer
  spec after = @control.links[@name]
  spec settings = @control.settings
  prove if rules.needs_room(link, settings) { not has_undemoted_newcomer } by {
    prove link.protection == :at_risk

    // The newcomers near it all withdraw, and no neighbor starts while it's at risk.
    prove every _, other in before.links {
      if rules.are_neighbors(link, other) {
        rules.neighbor_needs_room(other, before.links, settings)
          and not rules.is_calm(other, before.links)
      }
    }

    prove every name, other in before.links {
      not rules.are_neighbors(link, other)
        or @control.links[name].status != :newcomer
        or @control.links[name].is_demoted
    }
  }

  spec neighbors = rules.neighbor_count(link, before.links)
  spec most = max(@most_neighbors.value, neighbors)
  proof protection_runs_out(link, after, settings, has_undemoted_newcomer)
  proof stays_on_course(
    @attempt,
    link,
    after,
    settings,
    is_excused,
    rules.has_withdrawal(link, before.links, @control.links),
    rules.aim_of(link, before.links, @control.links, settings),
    neighbors,
    most,
  )
  @most_neighbors = proof_only(Count { value: most })
  @attempt = proof_only(after_round(@attempt, link, after, settings, is_excused))
}

// A round in which an established link isn't measured doesn't count either.
spec fn after_round(
  attempt: Attempt,
  link: Link,
  after: Link,
  settings: Settings,
  is_excused: Bool,
) -> Attempt {
  if after.status != link.status { return Attempt {} }
  if not rules.is_trying(link) {
    return if link.measured is none { attempt } else { Attempt {} }
  }

  if rules.makes_progress(link, settings) {
    is_peak = link.watch.mark is none or link.ladder.power() > link.watch.power
    return Attempt {
      ..attempt,
      idle_rounds: 0,
      progress_count: attempt.progress_count + 1,
      peak_count: attempt.peak_count + if is_peak { 1 } else { 0 },
    }
  }

  if is_excused { attempt } else { Attempt { ..attempt, idle_rounds: attempt.idle_rounds + 1 } }
}

// How many different ratios can be reported, and how many different powers can be permitted.
const ratio_count = 2_000_001
const power_count = 2_000_001

spec fn is_on_course(attempt: Attempt, link: Link, settings: Settings, neighbors: Int) -> Bool {
  attempt.idle_rounds + rounds_left(link, settings, neighbors)
      <= neighbors * longest_stall(link, settings)
    and is_progress_limited(attempt, link)
}

// A newcomer may wait for a report, once its patience has run out.
spec fn longest_stall(link: Link, settings: Settings) -> Int {
  if link.status == :newcomer { 2 * settings.patience } else { settings.patience }
}

// The rest of the link's patience, and all of it again for each rival that it may wait for.
spec fn rounds_left(link: Link, settings: Settings, neighbors: Int) -> Int {
  rivals = if link.watch.rivals is some(count) { count } else { neighbors - 1 }
  patience = longest_stall(link, settings)
  max(patience - link.watch.idle_rounds, 1) + rivals * patience
}

// Each new mark is at a higher power than the last, or else at a higher ratio.
spec fn is_progress_limited(attempt: Attempt, link: Link) -> Bool {
  if link.ladder.is_displaced() and not attempt.has_new_levels { return false }
  mark = link.watch.mark else return attempt.progress_count == 0 and attempt.peak_count == 0
  (peak, power) = (link.watch.power, link.ladder.power())
  attempt.progress_count + (10_000 - mark).units <= attempt.peak_count * ratio_count
    and attempt.peak_count <= (peak + 10_000).units + 1
    and (attempt.has_new_levels
      or (not link.is_paused
        and peak <= power
        and attempt.peak_count <= link.ladder.rung + if peak == power { 1 } else { 0 }))
}

// Its conditions are what `advance` claims of each link.
proof fn stays_on_course(
  attempt: Attempt,
  link: Link,
  after: Link,
  settings: Settings,
  is_excused: Bool,
  has_withdrawal: Bool,
  aim: Gain,
  neighbors: Int,
  most_neighbors: Int,
) {
  require is_on_course(attempt, link, settings, most_neighbors), 0 < neighbors <= most_neighbors
  require after.ladder.levels == link.ladder.levels, aim >= 0
  require not after.ladder.is_displaced(), link.ladder.is_displaced() or not after.is_paused
  require if after.is_active() {
    rules.is_counted(link, after, settings, has_withdrawal)
      and rules.spends_chance(link, after, settings, has_withdrawal, neighbors)
      and rules.moves_toward_aim(link, after, settings, aim)
  }

  require if rules.stalls(link, settings) and after.status == link.status {
    has_withdrawal and (link.watch.rivals != 0 or is_excused)
  }

  claim is_on_course(
    after_round(attempt, link, after, settings, is_excused),
    after,
    settings,
    most_neighbors,
  )
}

// Each unmeasured round after the first `patience` is free of newcomers, and there can be only
// `patience` of those.
spec fn is_protected_briefly(link: Link, settings: Settings) -> Bool {
  link.protection == :unprotected
    or link.unmeasured_rounds < settings.patience + min(link.clear_rounds, settings.patience)
}

proof fn protection_runs_out(
  link: Link,
  after: Link,
  settings: Settings,
  has_undemoted_newcomer: Bool,
) {
  require is_protected_briefly(link, settings)
  require rules.keeps_protection(link, after, settings)
  require rules.counts_clear_rounds(link, after, has_undemoted_newcomer)
  require not has_undemoted_newcomer or not rules.needs_room(link, settings)
  require link.status == :established or after.status != :established or link.measured is not none

  claim is_protected_briefly(after, settings)
}
