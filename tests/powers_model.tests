// Checks every power against a plain model of the rules, which looks at each pair of links. It
// takes the withdrawals as they come, since withdrawals_model.tests checks those.

import loudenough { Controller, Decibels, Gain, Round, Settings }
import random { Rng }
import ./helpers { any_levels_near, any_zones, are_neighbors, withdrawn_names }

const target: Decibels = 10
const margin: Decibels = 3

type Radio {
  name: Text,
  zones: List<Text>,
  levels: List<Decibels>,

  // One that's paused counts as being at the power that it had.
  power: Decibels? = none,
  is_paused: Bool = false,
  ratio: Decibels? = none,
  retry_round: Int = 0,
  is_established: Bool = false,

  // It became a newcomer as its present pause began.
  is_demoted: Bool = false,

  // How far it's above its target, if it's protected. One that's at risk has less than nothing.
  headroom: Gain? = none,

  // For each round since it was last measured, whether a neighbor was an undemoted newcomer.
  unmeasured: List<Bool> = [],
}

fn Radio.is_newcomer(self) -> Bool { @power is not none and not @is_established }
fn Radio.is_at_risk(self) -> Bool { @headroom is some(headroom) and headroom < 0 }
fn Radio.is_short(self) -> Bool { @is_established and @ratio is some(ratio) and ratio < target }

fn Radio.is_displaced(self) -> Bool {
  not @is_paused and @power is some(power) and not @levels.has(power)
}

fn Radio.is_at_top(self) -> Bool {
  @power is some(power) and @levels.all(level => level <= power)
}

// What a displaced radio falls back on, where 0 is a pause, and then any rise that it would prefer.
fn Radio.displaced_changes(self) -> List<Gain> {
  changes = @levels.map(level => level - (@power else panic("it's on the air")))
  nearest = changes.min_by(change => (change.abs(), change)) else panic("it has a level")
  fallback = changes.last_where(change => change < 0) else 0
  if nearest > 0 and @ratio is not none { [fallback, nearest] } else { [fallback] }
}

// The changes of power that are within the margin, from the lowest up.
fn Radio.changes(self) -> List<Gain> {
  power = @power else return []
  @levels.map(level => level - power).filter(change => -margin <= change <= margin)
}

// What a radio's neighbors are doing in a round.
type View {
  neighbors: List<Int>,
  is_withdrawing: Bool,
  is_calm: Bool,
  has_withdrawal: Bool,
  has_pause: Bool,
  aim: Gain,
}

fn View.of(radio: Radio, radios: [Radio], round: Round) -> View {
  near = radios.filter(other => are_neighbors(radio.zones, other.zones))
  gone = withdrawn_names(round)
  has_withdrawal = near.any(other => gone.has(other.name))
  has_short_at_top = near.any(other => other.is_short() and other.is_at_top())
  View {
    neighbors: List
      .filled_by(radios.size, i => i)
      .filter(i => are_neighbors(radio.zones, radios[i].zones)),
    is_withdrawing: gone.has(radio.name),
    is_calm: not near.any(other => other.is_at_risk()),
    has_withdrawal,
    has_pause: near.any(other => other.is_paused),
    aim: if has_short_at_top and not has_withdrawal { 0 } else { margin },
  }
}

// The rises that a radio would make if its neighbors could bear them, starting with none at all.
fn Radio.wanted_rises(self, view: View) -> List<Gain> {
  if @is_displaced() and not view.is_withdrawing { return @displaced_changes() }
  var rises: List<Gain> = [0]
  ratio = @ratio else return rises
  if view.has_withdrawal or (@is_newcomer() and not view.is_calm) { return rises }
  for change in @changes() {
    if change > 0 and ratio + rises[rises.size - 1] < target + view.aim { rises.push(change) }
  }

  if @is_newcomer() { rises.truncate(2) }
  rises
}

// Every radio starts with all that it wants, and gives up a level at a time while some neighbor
// can't bear it. So the ones that can keep up with each other are left rising together.
fn expected_rises(radios: [Radio], views: [View]) -> List<Gain> {
  var wanted = List.filled_by(radios.size, i => radios[i].wanted_rises(views[i]))
  loop {
    rises = wanted.map(each => each[each.size - 1])
    too_loud = List.filled_by(radios.size, i => i).first_where(i => {
      not radios[i].is_short() and views[i].neighbors.any(other => {
        not views[other].is_withdrawing
          and radios[other].headroom is some(headroom)
          and max(max(headroom, 0) + rises[other], 0) < rises[i]
      })
    }) else return rises

    _ = wanted[too_loud].pop()
  }
}

fn Radio.expected_drop(self, view: View, widest_rise: Gain) -> Gain {
  ratio = @ratio else return 0
  if not @is_established or @is_displaced() or view.has_pause { return 0 }
  @changes().first_where(change => change < 0 and ratio + change - widest_rise >= target + view.aim)
    else 0
}

// Whether a radio is admitted on its bare target depends on its stall, which isn't counted here.
fn Radio.expect_admission(self, view: View, is_admitted: Bool) {
  is_barred = @is_displaced() or view.has_pause or not view.is_calm
  if @is_newcomer() and @ratio is some(ratio) and not is_barred {
    if ratio < target { expect not is_admitted }
    if ratio >= target + margin { expect is_admitted }
  } else {
    expect not is_admitted
  }
}

fn Radio.end_round(edit self, change: Gain, widest_rise: Gain, has_start: Bool, patience: Int) {
  headroom = @headroom else return
  had_its_time = headroom >= 0 or not @unmeasured.last_items(patience).has(true)
  @headroom = if @unmeasured.size >= patience and had_its_time {
    none
  } else if has_start or headroom < 0 {
    -1
  } else {
    headroom + change - widest_rise
  }
}

fn expect_round(edit radios: List<Radio>, round: Round, patience: Int) {
  for edit each in radios {
    if (each.is_established or round.admitted.has(each.name)) and each.ratio is some(ratio) {
      each.headroom = ratio - target
    }
  }

  before = copy radios
  views = before.map(each => View.of(each, before, round))
  rises = expected_rises(before, views)
  starts = List.filled_by(before.size, i => {
    if before[i].is_paused { return not views[i].is_withdrawing }
    before[i].power is none and views[i].is_calm and round.number >= before[i].retry_round
  })

  widest_rises = views.map(view => {
    view.neighbors.map(other => max(rises[other], 0)).max() else panic("it's its own neighbor")
  })

  changes =
    List.filled_by(before.size, i => rises[i] + before[i].expected_drop(views[i], widest_rises[i]))
  for i, edit each in radios {
    each.expect_admission(views[i], round.admitted.has(each.name))
    neighbors = views[i].neighbors
    change = changes[i]
    if round.withdrawn.first_where(gone => gone.name == each.name) is some(gone) {
      each = Radio { name: each.name, zones: each.zones, levels: each.levels }
      each.retry_round = gone.retry_round
    }

    each.is_paused = each.is_displaced() and change == 0
    each.power = if starts[i] { each.levels[0] } else { each.power.map(power => power + change) }
    expect round.powers[each.name] == if each.is_paused { none } else { each.power }

    if each.ratio is not none {
      each.unmeasured.clear()
    } else {
      each.unmeasured.push(
        neighbors.any(other => before[other].is_newcomer() and not before[other].is_demoted)
      )
    }

    each.end_round(change, widest_rises[i], neighbors.any(other => starts[other]), patience)
    if round.admitted.has(each.name) { each.is_established = true }

    each.is_demoted = before[i].is_established and each.is_paused and neighbors.any(other => {
      other != i
        and not views[other].is_withdrawing
        and before[other].headroom is some(headroom)
        and each.power is some(power)
        and each.levels[0] - power > max(max(headroom, 0) + changes[other], 0)
    })

    if each.is_demoted {
      each.is_established = false
      each.headroom = none
    }
  }
}

fn any_levels(edit rng: Rng) -> List<Decibels> {
  step = Gain.units(50 * rng.between(1, 3))
  List.filled_by(if rng.chance(0.2) { 1 } else { 40 }, i => step * i)
}

// Ratios are mostly just above the target, so that links have little headroom.
test "every power is the one that a plain model gives" (seed: Int) {
  var rng = random.new(seed), radios = List<Radio>()
  settings = Settings { margin, patience: rng.between(2, 5), first_rest: 4, longest_rest: 4, seed }
  var control = Controller.new(settings)
  for i in 0..rng.between(2, 8) {
    radio = Radio { name: "{i}", zones: any_zones(edit rng), levels: any_levels(edit rng) }
    control.join(radio.name, radio.levels, target, radio.zones)
    radios.push(radio)
  }

  change_chance = each(0.0, 0.03, 0.3)
  report_chance = 0.5 + 0.5 * rng.float()
  for _ in 0..80 {
    for edit each in radios {
      if rng.chance(change_chance) {
        each.levels = any_levels_near(each.power else 0, edit rng)
        control.set_levels(each.name, each.levels)
      }

      each.ratio = none
      if each.power is none or each.is_paused or not rng.chance(report_chance) { continue }
      ratio = Decibels.units(50 * rng.between(19, if rng.chance(0.3) { 32 } else { 24 }))
      expect control.report(each.name, control.round, ratio)
      each.ratio = ratio
    }

    expect_round(edit radios, control.advance(), settings.patience)
    for each in radios {
      expect (control.status(each.name) == :established) == each.is_established
    }
  }
}
