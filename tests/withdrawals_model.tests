// Checks which links withdraw against a plain model of NOTES.md, which sees only what a user would.

import loudenough { Controller, Decibels, Round, Settings }
import random { Rng }
import ./helpers { any_levels_near, any_zones, are_neighbors, whole_levels, withdrawn_names }

const target: Decibels = 10

// An active link, which is on the air or pausing.
type Account {
  name: Text,
  zones: List<Text>,
  power: Decibels?,
  is_established: Bool = false,
  ratio: Decibels? = none,
  was_last_report_good: Bool = false,

  // Its ratio when it last made progress, its highest power at any, and what has happened since.
  mark: (Decibels, Decibels)? = none,
  idle_rounds: Int = 0,
  withdrawals_left: Int? = none,
}

fn Account.is_trying(self) -> Bool {
  not @is_established or (@ratio is some(ratio) and ratio < target)
}

fn Account.count_round(edit self, settings: Settings) {
  afresh = Account {
    name: @name,
    zones: @zones,
    power: @power,
    is_established: @is_established,
    ratio: @ratio,
  }

  if not @is_trying() {
    if @ratio is not none { self = afresh }
  } else if @ratio is some(ratio)
      and @power is some(power)
      and @is_progress(ratio, power, settings) {
    self = Account { ..afresh, mark: (ratio, max(power, @mark.map(mark => mark.1) else power)) }
  } else {
    @idle_rounds += 1
  }

  if @ratio is some(ratio) {
    @was_last_report_good =
      ratio >= target and (ratio >= target + settings.margin or not settings.must_have_margin)
  }
}

fn Account.is_progress(self, ratio: Decibels, power: Decibels, settings: Settings) -> Bool {
  (best, peak) = @mark else return true
  ratio - best >= settings.least_progress or (best - ratio > settings.margin and power > peak)
}

fn Account.waits(self, levels: [Decibels], accounts: [Account], patience: Int) -> Bool {
  is_displaced = @power is some(power) and not levels.has(power)
  is_barred =
    @ratio is none or is_displaced or @neighbors(accounts).any(other => other.power is none)
  not @is_established and @was_last_report_good and is_barred and @idle_rounds < 2 * patience
}

fn Account.is_on_last_chance(self) -> Bool { @withdrawals_left is some(left) and left <= 0 }

fn Account.standing(self) -> Decibels { @ratio else @mark.map(mark => mark.0) else -10_000 }

fn Account.neighbors(self, accounts: [Account]) -> List<Account> {
  accounts.filter(other => are_neighbors(@zones, other.zones))
}

fn Account.needs_room(self, levels: [Decibels], patience: Int) -> Bool {
  is_at_top = @power is some(power) and levels.all(level => level <= power)
  @is_established and @is_trying() and (is_at_top or @idle_rounds >= patience)
}

// The accounts are in the order that the links joined, and so is the result.
fn expected_withdrawals(
  accounts: [Account],
  levels: Map<Text, List<Decibels>>,
  admitted: [Text],
  patience: Int,
) -> List<Text> {
  var gone = accounts
    .filter(
      each => not each.is_established
        and each.neighbors(accounts).any(other => other.needs_room(levels[other.name], patience))
    )
    .map(each => each.name)

  stalled = accounts.filter(
    each => each.is_trying()
      and each.idle_rounds >= patience
      and not each.waits(levels[each.name], accounts, patience)
      and not admitted.has(each.name)
  )
  worst_first = stalled.reversed().sorted_by(each => each.standing())
  newcomers = worst_first.filter(each => not each.is_established)
  for each in newcomers {
    rivals = each.neighbors(newcomers)
    is_spared = 2 * rivals.count(other => gone.has(other.name)) >= rivals.size
    if not is_spared or each.is_on_last_chance() { gone.push_unique(each.name) }
  }

  for each in worst_first {
    neighbors = each.neighbors(accounts)
    if neighbors.any(other => not other.is_established) { continue }
    is_spared = neighbors.any(other => gone.has(other.name))
    if not is_spared or each.is_on_last_chance() { gone.push(each.name) }
  }

  accounts.map(each => each.name).filter(name => gone.has(name))
}

fn next_accounts(
  accounts: [Account],
  round: Round,
  control: Controller,
  zones: Map<Text, List<Text>>,
) -> List<Account> {
  var next = List<Account>()
  withdrawn = withdrawn_names(round)
  for name, power in round.powers {
    if control.status(name) is not some(:newcomer | :established) { continue }
    is_established = control.status(name) == :established
    before = accounts.first_where(
      each => each.name == name and each.is_established == is_established
    ) else {
      next.push(Account { name, zones: zones[name], power, is_established })
      continue
    }

    var account = Account { ..before, power }
    neighbors = before.neighbors(accounts)
    gone = neighbors.count(other => withdrawn.has(other.name))
    if gone > 0 and not account.is_on_last_chance() {
      account.idle_rounds = 0
      account.withdrawals_left =
        account.withdrawals_left.map(left => left - gone) else (neighbors.size - gone - 1)
    }

    next.push(account)
  }

  next
}

// Ratios mostly hold still, so that links stall, and take few values, so that they tie. Rests are
// short, so that links are back before the others have gone. An established link may miss a report
// as its levels change, and then pause, but it never goes quiet for all of its patience.
test "the links that withdraw are the ones that a plain model names" (seed: Int) {
  var rng = random.new(seed), zones = Map<Text, List<Text>>(), levels = Map<Text, List<Decibels>>()
  (has_zones, has_changes) = (each(false, true), each(false, true))
  rest = rng.between(1, 6)
  settings = Settings {
    margin: 3,
    must_have_margin: rng.chance(0.3),
    patience: rng.between(1, 5),
    first_rest: rest,
    longest_rest: rest,
    seed,
  }

  var control = Controller.new(settings), ratios = Map<Text, Decibels>(), accounts = List<Account>()
  for i in 0..rng.between(2, 8) {
    zones["{i}"] = if has_zones { any_zones(edit rng) } else { [] }
    levels["{i}"] = whole_levels(0, 5)
    control.join("{i}", levels["{i}"], target, zones["{i}"])
    ratios["{i}"] = any_ratio(edit rng)
  }

  report_chance = each(0.9, 0.3)
  for _ in 0..200 {
    for edit each in accounts {
      if rng.chance(0.05) { ratios[each.name] = any_ratio(edit rng) }
      is_changed = has_changes and rng.chance(0.1)
      if is_changed {
        levels[each.name] = any_levels_near(each.power else 0, edit rng)
        control.set_levels(each.name, levels[each.name])
      }

      may_miss =
        not each.is_established or (is_changed and each.ratio is not none and settings.patience > 2)
      is_heard = each.power is not none and (not may_miss or rng.chance(report_chance))
      each.ratio = if is_heard { ratios[each.name] } else { none }
      if each.ratio is some(ratio) { expect control.report(each.name, control.round, ratio) }
      each.count_round(settings)
    }

    round = control.advance()
    expect withdrawn_names(round)
      == expected_withdrawals(accounts, levels, round.admitted, settings.patience)
    accounts = next_accounts(accounts, round, control, zones)
  }
}

fn any_ratio(edit rng: Rng) -> Decibels {
  ratios: [Decibels] = [-5, 0, 0, 0.5, 6, 9, 9.4, 10, 13]
  ratios[rng.below(ratios.size)]
}
