// One link's state, and how it moves in a round.
//
// Protection rests on one fact. If none of a link's neighbors rises by more than some limit, then
// nor does its interference, whatever the paths between them. So its ratio changes by at least its
// own change of power, less that limit.

import random { Rng }
import ./decibels { Decibels, Gain, Rise, widest_gain }
import ./ladder { Ladder, levels_and_power_decide }
import ./rules
import ./settings { Rounds, Settings }
import ./watch { Watch }

// A link that's `waiting` has joined, but hasn't been on the air yet. One that's `withdrawn` holds
// the first round in which it may try again.
pub type Status = waiting | newcomer | established | withdrawn(Int)

// How far a link is above its target.
pub type Headroom = Gain where 0 <= it <= widest_gain

// A limit on how far links rise in a round. A displaced link may have the whole range to cross.
pub type Limit = Gain where 0 <= it <= widest_gain

// What's known of an established link. It's `assured` of at least that much headroom, or `at_risk`
// if it may be below its target. A link is `unprotected` if it isn't established, or has gone
// unmeasured for too long.
pub type Protection = assured(Headroom) | at_risk | unprotected

// What the links of one group go by in a round. All that it says is about their neighbors.
pub data Plan {
  // The number of the round that's being decided.
  round: Int,

  // No neighbor is at risk, so newcomers may start, rise and be admitted.
  is_calm: Bool,

  // How far above their targets the links aim. It's the margin, or 0 when they give way.
  aim: Headroom,

  // The most that a link may rise unless it's being rescued, and the most that a neighbor does
  // rise. Only a displaced link can use a limit that's above the margin.
  limit: Limit,
  widest_rise: Limit,

  // A neighbor comes on the air, which adds an amount of interference that nobody can predict.
  has_start: Bool,

  // A neighbor will be a newcomer, whether it starts or carries on. That leaves out one that's
  // being demoted, which can't drown a report until its pause is over.
  has_undemoted_newcomer: Bool,

  // Of the neighbors that were active, how many withdraw and, if any do, how many stay.
  withdrawing: Size,
  staying: Size,
}

pub type Link {
  pub readonly ladder: Ladder,
  pub readonly target: Decibels,

  // The names of its zones, in order, and the number of its group while a round is being decided.
  pub readonly zones: List<Text>,
  pub readonly group: Size = 0,
  pub readonly status: Status = :waiting,

  // It's silent for this round only, since all of its new levels were higher than it could rise.
  pub readonly is_paused: Bool = false,

  // It was established, and became a newcomer as its present pause began. This ends with the pause.
  pub readonly is_demoted: Bool = false,

  // The ratio that was measured at this round's powers, if any was.
  pub readonly measured: Decibels? = none,

  // A neighbor was pausing when it was measured, so the ratio may be too good to last.
  pub readonly is_measured_in_pause: Bool = false,

  pub readonly protection: Protection = :unprotected,
  pub readonly unmeasured_rounds: Size = 0,
  pub readonly watch: Watch = Watch.new(),

  // How many rounds in a row, up to and including the latest, have had no undemoted newcomer as a
  // neighbor. It's counted as a round begins, since a newcomer may drown a report and then leave.
  pub readonly clear_rounds: Size = 0,

  // The most that its last rest could have been, if it has withdrawn since it was last admitted.
  pub readonly rest_limit: Rounds? = none,
}
  claim @is_active() or (not @is_paused and @watch == Watch.new())
  claim not @is_demoted or (@status == :newcomer and @is_paused)
  claim @is_on_air() or (@ladder.rung == 0 and not @ladder.is_displaced() and @measured is none)
  claim @status == :established or @protection == :unprotected
  claim @measured is none or @unmeasured_rounds == 0
  claim if @status == :established and @measured is some(ratio) {
    if ratio < @target {
      @protection == :at_risk
    } else {
      @protection is :assured(headroom) and headroom == ratio - @target
    }
  }

pub fn Link.new(take ladder: Ladder, target: Decibels, zones: [Str]) -> Link {
  require ladder.rung == 0 and not ladder.is_displaced()

  var names = zones.map(zone => Text(zone))
  names.sort()
  names.dedup()
  Link { ladder, target, zones: names }
}

pub fn Link.set_group(edit self, group: Size) { @group = group }

// A link that's on the air keeps its power until the round ends, whatever its new levels are.
pub fn Link.set_ladder(edit self, take ladder: Ladder) {
  require ladder.rung == 0 and not ladder.is_displaced()
  claim @is_same_but_for_levels(old self) and @ladder.levels == (old ladder).levels
  claim @ladder.is_displaced() == (@power() is some(power) and not @ladder.levels.has(power))
  claim if @ladder.has_levels_of(old @ladder) { identical(self, old self) }

  if @power() is some(power) { ladder.carry_on_from(power) }
  proof levels_and_power_decide(@ladder, ladder)
  @ladder = ladder
}

// Whether the link has started, and hasn't withdrawn since. It may be pausing.
pub fn Link.is_active(self) -> Bool { @status is :newcomer | :established }

// Whether the link transmits in this round.
pub fn Link.is_on_air(self) -> Bool { @is_active() and not @is_paused }

pub fn Link.power(self) -> Decibels? {
  claim (result is none) == (@is_paused or @status is :waiting | :withdrawn(_))
  claim if result is some(power) { power == @ladder.power() }

  if @is_on_air() { @ladder.power() } else { none }
}

pub fn Link.record(edit self, ratio: Decibels, is_measured_in_pause: Bool) {
  require @is_on_air()

  @measured = ratio
  @is_measured_in_pause = is_measured_in_pause
  @unmeasured_rounds = 0
  if @status == :established { @protection = protection_with(ratio - @target) }
}

fn protection_with(headroom: Gain) -> Protection {
  require headroom <= widest_gain

  if headroom >= 0 { :assured(headroom) } else { :at_risk }
}

// Whether the link is established, and was just measured below its target. Its rise is a rescue.
pub fn Link.is_short(self) -> Bool {
  @status == :established and @measured is some(ratio) and ratio < @target
}

// Whether the link is short, and has no higher level to be rescued with.
pub fn Link.is_short_at_top(self) -> Bool { @is_short() and @ladder.is_at_top() }

// Counts the round that's ending toward a stall. A newcomer's unmeasured rounds count, since it may
// be too weak to be heard at all. An established link's don't, since it may be working well.
pub fn Link.watch_progress(edit self, settings: Settings) {
  claim @is_watched_from(old self, settings)

  if @status == :newcomer or @is_short() {
    @watch.observe(@measured, @ladder.power(), settings)
  } else if @measured is not none {
    @watch = Watch.new()
  }
}

pub fn Link.has_stalled(self, patience: Rounds) -> Bool { @watch.has_stalled(patience) }

pub fn Link.is_on_last_chance(self) -> Bool { @watch.is_on_last_chance() }

// Whether the link has gone unmeasured for that many rounds, counting the one that's ending.
fn Link.has_gone_quiet(self, patience: Rounds) -> Bool {
  @measured is none and @unmeasured_rounds + 1 >= patience
}

// Whether the link is established, and needs the newcomers to go. Either it can't get back to its
// target by itself, or it's at risk and has gone quiet, which may be because a newcomer has
// drowned it altogether.
pub fn Link.needs_room(self, patience: Rounds) -> Bool {
  if @has_gone_quiet(patience) { return @protection == :at_risk }
  @is_short_at_top() or (@is_short() and @has_stalled(patience))
}

// How far the link is below its target. A link that wasn't measured goes by its earlier progress,
// and one that has never been heard is taken to have no signal.
pub fn Link.shortfall(self) -> Gain { @target - (@measured else @watch.mark else -10_000) }

pub fn Link.starts(self, is_calm: Bool, round: Int) -> Bool {
  match @status {
    :waiting => is_calm
    :withdrawn(retry_round) => is_calm and round >= retry_round
    :newcomer | :established => false
  }
}

// Whether the link will start or carry on as a newcomer in that round, if it doesn't withdraw.
pub fn Link.will_be_undemoted_newcomer(
  self,
  settings: Settings,
  is_calm: Bool,
  round: Int,
) -> Bool {
  if @status == :newcomer {
    not @earns_admission(settings, is_calm)
  } else {
    @starts(is_calm, round)
  }
}

// A newcomer isn't admitted while a neighbor is at risk. It may be the cause, and then it has to
// be the one that withdraws.
pub fn Link.earns_admission(self, settings: Settings, is_calm: Bool) -> Bool {
  is_calm
    and @status == :newcomer
    and @sound_report() is some(ratio)
    and @is_enough(ratio, settings)
}

// The ratio that was just measured, unless a neighbor was pausing or the link has lost that power.
fn Link.sound_report(self) -> Decibels? {
  if @is_measured_in_pause or @ladder.is_displaced() { none } else { @measured }
}

// The bare target is a last resort. Two links with no headroom and unlike steps may be unable to
// rise without endangering each other, and then no newcomer can rise either.
fn Link.is_enough(self, ratio: Decibels, settings: Settings) -> Bool {
  if ratio >= @target + settings.margin { return true }
  is_stuck = @ladder.is_at_top() or @has_stalled(settings.patience)
  is_stuck and @is_good(ratio, settings)
}

// Whether that ratio would do for a newcomer that can get no further.
fn Link.is_good(self, ratio: Decibels, settings: Settings) -> Bool {
  ratio >= @target + if settings.must_have_margin { settings.margin } else { 0 }
}

// Whether a newcomer lacks only a report that it can be admitted on. It doesn't count as stalled
// until it has gone twice its patience without progress.
pub fn Link.waits_for_report(self, settings: Settings) -> Bool {
  @sound_report() is none
    and @watch.latest is some(ratio)
    and @is_good(ratio, settings)
    and @watch.idle_rounds < 2 * settings.patience
}

// Returns the headroom that this round mustn't overspend, or none if the link isn't protected. A
// link that's at risk has no headroom, so it can bear only as much as it rises itself.
pub fn Link.headroom(self, settings: Settings, is_calm: Bool) -> Headroom? {
  if @earns_admission(settings, is_calm) { return (try @measured) - @target }
  match @protection {
    :assured(headroom) => headroom
    :at_risk => 0
    :unprotected => none
  }
}

// Returns the rung that takes the link toward its aim, or its present rung if it shouldn't rise. A
// rescue ignores the limit, or a link with no headroom could keep another below its target.
fn Link.raised_rung(self, margin: Rise, aim: Headroom, is_calm: Bool, limit: Limit) -> Size {
  ratio = @measured else return @ladder.rung
  most = if @is_short() { margin } else { min(limit, margin) }
  rung = @ladder.rung_up(@target + aim - ratio, most)
  match @status {
    :established => rung
    :newcomer if is_calm => min(rung, @ladder.rung + 1)
    :newcomer | :waiting | :withdrawn(_) => @ladder.rung
  }
}

// Returns where a displaced link goes, or none if it has to pause. That's its nearest level, unless
// it would have to rise with no fresh measurement, or past the limit when it isn't short.
fn Link.displaced_rung(self, limit: Limit) -> Size? {
  nearest = @ladder.nearest_rung()
  may_rise = @measured is not none and (@is_short() or @ladder.gain_to(nearest) <= limit)
  if may_rise { nearest } else { @ladder.rung_below() }
}

// How much the link's power would change under this limit, in place of the plan's own. That leaves
// out a drop that it's free not to make. Unless it's displaced, it doesn't rise at all if a
// neighbor withdraws, since the power may no longer be needed.
fn Link.change_under(self, margin: Rise, plan: Plan, limit: Limit) -> Gain {
  if @ladder.is_displaced() { return @ladder.gain_to(@displaced_rung(limit) else return 0) }
  if plan.withdrawing > 0 { return 0 }
  @ladder.gain_to(@raised_rung(margin, plan.aim, plan.is_calm, limit))
}

pub fn Link.rise(self, margin: Rise, plan: Plan, limit: Limit) -> Limit {
  max(@change_under(margin, plan, limit), 0)
}

// A link gives up only the power that it won't need for its aim once the others have risen, or
// two links could trade places for ever. It drops by no more than the margin, so that a single
// measurement that's too good can't cost it its target. Returns none if the link has to pause.
fn Link.next_rung(self, margin: Rise, plan: Plan) -> Size? {
  if @ladder.is_displaced() { return @displaced_rung(plan.limit) }
  if @status == :established and @sound_report() is some(ratio) and ratio >= @target + plan.aim {
    return @ladder.rung_down(min(ratio - @target - plan.aim - plan.widest_rise, margin))
  }

  if plan.withdrawing > 0 {
    @ladder.rung
  } else {
    @raised_rung(margin, plan.aim, plan.is_calm, plan.limit)
  }
}

// How much the link's power changes under its finished plan. A pause doesn't count as a change.
fn Link.next_change(self, margin: Rise, plan: Plan) -> Gain {
  @ladder.gain_to(@next_rung(margin, plan) else return 0)
}

// How much more interference the link can take once it has moved under this limit, or none if it
// isn't protected.
pub fn Link.bearable_under(self, settings: Settings, plan: Plan, limit: Limit) -> Gain? {
  max((try @headroom(settings, plan.is_calm)) + @change_under(settings.margin, plan, limit), 0)
}

// The same under its finished plan, which counts a drop that it chooses.
pub fn Link.bearable_after_move(self, settings: Settings, plan: Plan) -> Gain? {
  max((try @headroom(settings, plan.is_calm)) + @next_change(settings.margin, plan), 0)
}

// If the link is established and has to pause, how much louder it will be when it comes back.
pub fn Link.deferred_rise(self, plan: Plan) -> Gain? {
  pauses = @ladder.is_displaced() and @displaced_rung(plan.limit) is none
  if @status == :established and pauses { @ladder.gain_to(0) } else { none }
}

fn Link.next_protection(self, change: Gain, settings: Settings, plan: Plan) -> Protection {
  require -widest_gain <= change <= plan.widest_rise

  // A newcomer may have been drowning a link that's at risk, so that link needs time to be heard
  // once they've all gone.
  is_owed_time = @protection == :at_risk and @clear_rounds < settings.patience
  if @has_gone_quiet(settings.patience) and not is_owed_time { return :unprotected }

  headroom = @headroom(settings, plan.is_calm) else return @protection
  if plan.has_start or @protection == :at_risk { return :at_risk }
  protection_with(headroom + change - plan.widest_rise)
}

// A link goes on to the next round by one of three calls: `advance`, `demote` or `withdraw`. This
// is the usual one, which moves it as its plan says.
pub fn Link.advance(edit self, settings: Settings, plan: Plan) {
  proved require @planned_rise(plan, settings) <= plan.widest_rise
  claim @follows(old self) and @carries_out(plan, old self, settings) and not @is_demoted

  rung = @next_rung(settings.margin, plan)
  protection = @next_protection(rung.map(to => @ladder.gain_to(to)) else 0, settings, plan)
  is_admitted = @earns_admission(settings, plan.is_calm)
  @begin_round(rung, plan)
  if is_admitted {
    @status = :established
    @watch = Watch.new()
    @rest_limit = none
  } else if @starts(plan.is_calm, plan.round) {
    @status = :newcomer
  } else if plan.withdrawing > 0 and @is_active() {
    @watch.extend_patience(plan.withdrawing, plan.staying)
  }

  @protection = protection
}

// Pauses an established link, and makes it a newcomer that has to be admitted again.
pub fn Link.demote(edit self, settings: Settings, plan: Plan) {
  proved require @deferred_rise(plan) is not none
  claim @follows(old self) and @carries_out(plan, old self, settings) and @is_demoted

  @begin_round(none, plan)
  @status = :newcomer
  @is_demoted = true
  @protection = :unprotected
  @watch = Watch.new()
}

// Moves the link to that rung, or pauses it if there's none, and forgets the last round's report.
fn Link.begin_round(edit self, rung: Size?, plan: Plan) {
  proved require (rung else 0) < @ladder.levels.size and (@is_active() or rung == 0)

  @is_paused = rung is none
  @is_demoted = false
  @ladder.move_to(rung else 0)
  if @measured is none { @unmeasured_rounds += 1 }
  if plan.has_undemoted_newcomer { @clear_rounds = 0 } else { @clear_rounds += 1 }
  @measured = none
  @is_measured_in_pause = false
}

// Silences the link from the given round, and returns the first round in which it may try again.
// The rest is drawn at random, so that links that withdraw together don't come back together.
pub fn Link.withdraw(edit self, settings: Settings, round: Int, edit rng: Rng) -> Int {
  claim @status == :withdrawn(result) and round < result <= round + settings.longest_rest
  claim @follows(old self) and @has_withdrawn(old self, settings, round)

  doubled = if @rest_limit is some(last) { 2 * last } else { settings.first_rest }
  rest_limit = min(doubled, settings.longest_rest)
  rest = rng.between(rest_limit.ceil_div(2), rest_limit)
  retry_round = round.checked_add(rest) else panic("rounds are counted one at a time")

  @ladder.move_to(0)
  self = Link {
    ladder: @ladder,
    target: @target,
    zones: @zones,
    status: :withdrawn(retry_round),
    rest_limit,
  }

  retry_round
}

pub spec fn Link.is_same_but_for_reports(self, other: Link) -> Bool {
  @has_same_place(other) and @watch == other.watch
}

pub spec fn Link.is_same_but_for_levels(self, other: Link) -> Bool {
  @power() == other.power() and identical(self, Link { ..other, ladder: @ladder })
}

spec fn Link.has_same_place(self, other: Link) -> Bool {
  identical(@ladder, other.ladder)
    and @is_paused == other.is_paused
    and @is_demoted == other.is_demoted
    and @target == other.target
    and @zones == other.zones
    and @status == other.status
    and @rest_limit == other.rest_limit
    and @clear_rounds == other.clear_rounds
}

// The round that's ending has been counted toward a stall, and nothing else has changed.
pub spec fn Link.is_watched_from(self, before: Link, settings: Settings) -> Bool {
  @has_same_place(before)
    and @measured == before.measured
    and @is_measured_in_pause == before.is_measured_in_pause
    and @protection == before.protection
    and @unmeasured_rounds == before.unmeasured_rounds
    and (not rules.is_trying(before) or @watch.latest == (@measured else before.watch.latest))
    and if rules.is_idle(before, settings) {
      @watch.is_one_round_after(before.watch)
    } else if rules.is_trying(before) {
      @watch.mark == @measured and @watch.power == rules.peak_power(before) and @watch.is_fresh()
    } else {
      @watch == if @measured is none { before.watch } else { Watch.new() }
    }
}

// A link that hasn't withdrawn keeps its watch, apart from the patience that it gets back when
// others do. A change of status starts a new one.
pub spec fn Link.keeps_watch(self, plan: Plan, before: Link) -> Bool {
  opaque

  if @status != before.status { return @watch == Watch.new() }
  if plan.withdrawing == 0 or before.watch.rivals == 0 or not @is_active() {
    return @watch == before.watch
  }

  @watch.mark == before.watch.mark
    and @watch.power == before.watch.power
    and @watch.latest == before.watch.latest
    and @watch.idle_rounds == 0
    and @watch.rivals is some(left)
    and left < (before.watch.rivals else max(plan.staying, 1))
}

// What holds of every link from one round to the next, whatever the plan.
pub spec fn Link.follows(self, before: Link) -> Bool {
  @ladder.levels == before.ladder.levels
    and @target == before.target
    and @zones == before.zones
    and @measured is none
    and not @ladder.is_displaced()
    and (before.ladder.is_displaced() or not @is_paused)
    and @is_demoted == (before.status == :established and @status == :newcomer)
    and (not @is_demoted or @watch == Watch.new())
    and (before.is_on_air() or @ladder.rung == 0)
    and (before.status != :newcomer
      or @ladder.rung == 0
      or @ladder.levels[@ladder.rung - 1] <= before.ladder.power())
    and (before.measured is not none
      or @change_from(before) == 0
      or (@change_from(before) < 0 and before.ladder.is_displaced()))
}

// What holds of a link that has withdrawn in this round.
pub spec fn Link.has_withdrawn(self, before: Link, settings: Settings, round: Int) -> Bool {
  opaque

  @status is :withdrawn(_)
    and if before.is_active() { rules.rests_in_turn(before, self, settings, round) }
}

// All that holds of a link that hasn't.
pub spec fn Link.carries_out(self, plan: Plan, before: Link, settings: Settings) -> Bool {
  opaque

  @obeys(plan, before, settings)
    and @moves_as_foreseen(plan, before, settings)
    and @keeps_within(plan, before, settings)
    and @keeps_watch(plan, before)
    and @moves_by(plan, before, settings)
    and @is_put_at_risk_by(plan, before)
    and rules.keeps_protection(before, self, settings)
    and rules.counts_clear_rounds(before, self, plan.has_undemoted_newcomer)
    and rules.rests_in_turn(before, self, settings, plan.round)
}

// The link has the status that its plan gives it, unless it's demoted.
pub spec fn Link.obeys(self, plan: Plan, before: Link, settings: Settings) -> Bool {
  if before.earns_admission(settings, plan.is_calm) {
    @status == :established
  } else if before.starts(plan.is_calm, plan.round) {
    @status == :newcomer
  } else {
    @status == before.status or @is_demoted
  }
}

// Starting and falling silent don't count as changes of power.
pub spec fn Link.change_from(self, before: Link) -> Gain {
  if @is_on_air() and before.is_on_air() { @ladder.power() - before.ladder.power() } else { 0 }
}

// The link rises by no more than the plan allows, and by all that it was counted on to. A drop that
// it chooses allows for the widest rise, and so does the headroom that it carries into the next
// round.
pub spec fn Link.keeps_within(self, plan: Plan, before: Link, settings: Settings) -> Bool {
  change = @change_from(before)
  change <= plan.widest_rise
    and (change <= plan.limit or before.is_short())
    and if before.ladder.is_displaced() {
      change == before.change_under(settings.margin, plan, plan.limit)
    } else {
      (before.status != :newcomer or plan.is_calm or change == 0)
        and (change >= 0
          or (before.measured is some(ratio)
            and ratio + change - plan.widest_rise >= before.target))
    }
    and if before.headroom(settings, plan.is_calm) is some(headroom) {
      (before.ladder.is_displaced()
          or (headroom + change >= 0
            and (change == before.planned_rise(plan, settings)
              or plan.widest_rise <= headroom + change)))
        and if @protection is :assured(left) {
          not plan.has_start
            and before.protection != :at_risk
            and left <= headroom + change - plan.widest_rise
        }
    } else {
      @protection is not :assured(_)
    }
}

// The link moves toward its aim, as far as the plan lets it.
pub spec fn Link.moves_by(self, plan: Plan, before: Link, settings: Settings) -> Bool {
  opaque

  margin = settings.margin
  rise = before.planned_rise(plan, settings)
  rules.moves_toward_aim(before, self, settings, plan.aim)
    and max(@change_from(before), 0) == rise
    and (if rules.is_free_to_rise(before, plan.is_calm, plan.withdrawing > 0)
        and rules.forgone_rise(before, self, settings, plan.aim) is some(forgone) {
          before.denied_rise(margin, plan, plan.limit) == forgone
        })
    and if rules.forgone_drop(before, self, settings, plan.aim) is some(surplus) {
      0 <= surplus < plan.widest_rise
    }
}

// If the link wasn't at risk and now is, the plan has a start, or a rise beyond its headroom, or
// else the link was displaced.
pub spec fn Link.is_put_at_risk_by(self, plan: Plan, before: Link) -> Bool {
  opaque

  if @protection == :at_risk and before.protection != :at_risk {
    plan.has_start
      or (rules.headroom_after_move(before, self) is some(headroom)
        and headroom < plan.widest_rise
        and (plan.widest_rise > 0 or before.ladder.is_displaced()))
  }
}

// The link pauses, and can bear a rise, just as was worked out beforehand.
pub spec fn Link.moves_as_foreseen(self, plan: Plan, before: Link, settings: Settings) -> Bool {
  opaque

  pauses = before.status == :established and @is_paused
  before.deferred_rise(plan) == (if pauses { before.ladder.gain_to(0) } else { none })
    and before.bearable_after_move(settings, plan) == rules.bearable_rise(before, self)
}

// How much the link rises under this plan.
pub spec fn Link.planned_rise(self, plan: Plan, settings: Settings) -> Limit {
  @rise(settings.margin, plan, plan.limit)
}

// The next rise that the link would have made, but for this limit.
pub spec fn Link.denied_rise(self, margin: Rise, plan: Plan, limit: Limit) -> Gain? {
  opaque

  if @ladder.is_displaced() {
    wanted = @ladder.gain_to(@ladder.nearest_rung())
    return if @measured is not none and @change_under(margin, plan, limit) < wanted {
      wanted
    } else {
      none
    }
  }

  rung = @raised_rung(margin, plan.aim, plan.is_calm, limit)
  if plan.withdrawing == 0 and rung < @raised_rung(margin, plan.aim, plan.is_calm, margin) {
    @ladder.gain_to(rung + 1)
  } else {
    none
  }
}

// A lower limit never lets a link rise further. What it denies is either what the higher one did,
// or part of what the higher one allowed.
pub proof fn lower_limit(link: Link, margin: Rise, plan: Plan, low: Limit, high: Limit) {
  require low <= high

  claim link.change_under(margin, plan, low) <= link.change_under(margin, plan, high)
  claim link.rise(margin, plan, high) <= high or link.is_short()
  claim if link.denied_rise(margin, plan, low) is some(denied) {
    low < denied
      and not link.is_short()
      and (denied <= link.rise(margin, plan, high)
        or link.denied_rise(margin, plan, high) == denied)
  }
}

// A link can bear no more after its move than was counted on, since it may choose to drop.
pub proof fn move_bears_no_more(link: Link, settings: Settings, plan: Plan) {
  claim if link.bearable_under(settings, plan, plan.limit) is some(planned) {
    link.bearable_after_move(settings, plan) is some(bearable) and bearable <= planned
  }
}
