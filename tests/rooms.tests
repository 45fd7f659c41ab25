// Runs the controller against simulated rooms, and judges it only by what it returns and by the
// true ratios.

import loudenough { Controller, Decibels, Gain, Settings }
import random { Rng }
import ../demo/room { Room }
import ./helpers { any_levels_near, step, whole_levels }
import ./trial { Trial, margin, target }

// Scatters links so closely that often they don't all fit.
fn Trial.scatter(edit self, count: Int, has_even_steps: Bool, edit rng: Rng) {
  side = 25.0 * F64(count).sqrt()
  for i in 0..count {
    levels = if has_even_steps { whole_levels(-40, 10) } else { uneven_levels(edit rng) }
    @add("{i}", side * rng.float(), side * rng.float(), 2.0 + 4.0 * rng.float(), levels)
  }
}

fn uneven_levels(edit rng: Rng) -> List<Decibels> {
  var levels: List<Decibels> = [-40]
  while levels.last() is some(top) and top < 10 {
    levels.push(top + Gain.units(rng.between(50, 300)))
  }

  levels
}

// The lowest powers that give every link its target and margin, if there are any. Raising a link
// only ever hurts the others, so raising whichever falls short can't overshoot them.
fn Trial.least_powers(self) -> Map<Text, Decibels?>? {
  var powers = Map<Text, Decibels?>()
  for name, levels in @levels { powers[name] = levels[0] }
  loop {
    short = @levels.keys().first_where(name => {
      @measure(name, powers) is some(ratio) and ratio < target + margin
    }) else return powers

    present = try powers[short]
    powers[short] = try @levels[short].first_where(level => level > present)
  }
}

test "links that all fit are all admitted, and settle on the lowest powers that will do" {
  has_even_steps = each(true, false)
  var fitting = 0
  for seed in 0..60 {
    var rng = random.new(seed), trial = Trial.new()
    trial.scatter(2 + seed % 4, has_even_steps, edit rng)
    least = trial.least_powers() else continue
    fitting += 1
    expect trial.run(150).is_empty() and trial.established().size == trial.levels.size
    expect trial.last.powers == least
  }

  expect fitting >= 20
}

test "only a start or a rescue takes an established link below its target, even if reports are lost" {
  has_even_steps = each(true, false)
  var protected_rounds = 0, withdrawals = 0
  for seed in 0..12 {
    var rng = random.new(seed), trial = Trial.new(Settings { margin, seed })
    trial.scatter(7, has_even_steps, edit rng)
    for _ in 0..200 {
      on_air = trial.levels.keys().filter(name => trial.ratio(name) is not none)
      was_well = trial.meets_targets(trial.established())
      trial.run_round(on_air.filter(_ => rng.chance(0.8)))
      withdrawals += trial.last.withdrawn.size
      has_start = trial.last.powers.any((name, power) => power is not none and not on_air.has(name))
      if was_well and not has_start {
        expect trial.meets_targets(trial.established())
        protected_rounds += 1
      }
    }
  }

  expect protected_rounds >= 2000 and withdrawals >= 10
}

// Half the links lose their higher levels, so that some can't keep up with their neighbors.
fn Trial.cap_levels(edit self, edit rng: Rng) {
  for name, edit levels in @levels {
    if rng.chance(0.5) { continue }
    top = Decibels(rng.between(-20, 0))
    levels.retain(level => level <= top)
    @control.leave(name)
    @control.join(name, levels, target)
  }
}

test "starts and rescues aside, no round takes an established link below its target or further below" {
  (has_even_steps, fade_chance) = (each(true, false), each(0.0, 0.05))
  var short_rounds = 0
  for seed in 0..16 {
    var rng = random.new(seed), trial = Trial.new(Settings { margin, first_rest: 10, seed })
    trial.scatter(7, has_even_steps, edit rng)
    trial.cap_levels(edit rng)
    _ = trial.run(1)
    for _ in 0..200 {
      // A fade that isn't reported can't be allowed for.
      reporting = trial.levels.keys().filter(_ => rng.chance(0.7))
      for name in reporting {
        if rng.chance(fade_chance) { trial.room.pairs[name].fade = 6.0 * rng.float() }
      }

      before = copy trial
      trial.run_round(reporting)
      for name in trial.established() {
        trial.expect_unharmed(name, before)
        if not before.meets_targets([name]) { short_rounds += 1 }
      }
    }
  }

  expect fade_chance == 0.0 or short_rounds >= 100
}

test "a link's new levels don't take another below its target, starts and rescues aside" {
  var rises = 0, pauses = 0
  for seed in 0..12 {
    var rng = random.new(seed), trial = Trial.new(Settings { margin, first_rest: 10, seed })
    trial.scatter(5, false, edit rng)
    _ = trial.run(60)
    for _ in 0..200 {
      before = copy trial
      changed = "{rng.below(5)}"
      trial.set_levels(changed, any_levels_near(trial.last.powers[changed] else -40, edit rng))
      trial.run_round(trial.levels.keys().filter(_ => rng.chance(0.8)))
      if before.last.powers[changed] is some(earlier)
          and trial.last.powers[changed] is some(power)
          and power > earlier {
        rises += 1
      }

      for name in trial.established() {
        if trial.last.powers[name] is none { pauses += 1 }
        if name != changed and before.ratio(name) is not none {
          trial.expect_unharmed(name, before)
        }
      }
    }
  }

  expect rises >= 100 and pauses >= 20
}

// Gives one link new levels, which may all be higher than its power. Returns that link's name.
fn Trial.change_any_link(edit self, edit rng: Rng) -> Text {
  changed = "{rng.below(@levels.size)}"
  power = @last.powers[changed] else -40
  var levels = any_levels_near(power, edit rng)
  if rng.chance(0.3) { levels = List.filled_by(20, i => power + 0.25 + Gain(i)) }
  @set_levels(changed, levels)
  changed
}

test "a link that's admitted or drops meets its target at its new power, with every pause over" {
  var admissions = 0, drops = 0, pauses = 0
  for seed in 0..40 {
    var rng = random.new(seed), trial = Trial.new(Settings { margin, first_rest: 10, seed })
    trial.scatter(5, false, edit rng)
    _ = trial.run(1)

    // A link that pauses stays here at the power that it had.
    var heard = copy trial.last.powers
    for _ in 0..200 {
      reporting = trial.any_on_air(0.8, edit rng)
      _ = trial.change_any_link(edit rng)
      trial.run_round(reporting)
      for name, earlier in heard {
        var powers = copy heard
        powers[name] = trial.last.powers[name]
        is_well = trial.measure(name, powers) is some(ratio) and ratio >= target
        if trial.last.admitted.has(name) {
          expect is_well
          admissions += 1
        } else if earlier is some(old_power)
            and trial.levels[name].has(old_power)
            and trial.last.powers[name] is some(power)
            and power < old_power
            and reporting.has(name) {
          expect is_well
          drops += 1
        }
      }

      for name, power in trial.last.powers {
        is_paused = power is none and trial.control.status(name) is some(:newcomer | :established)
        if is_paused { pauses += 1 } else { heard[name] = power }
      }
    }
  }

  expect admissions >= 100 and drops >= 100 and pauses >= 100
}

test "a link stays established through a pause only if its return costs no measured link its target" {
  var checked = 0
  for seed in 0..40 {
    var rng = random.new(seed), trial = Trial.new(Settings { margin, first_rest: 10, seed })
    trial.scatter(5, false, edit rng)
    _ = trial.run(60)
    for _ in 0..100 {
      before = copy trial
      reporting = trial.any_on_air(0.8, edit rng)
      changed = trial.change_any_link(edit rng)
      trial.run_round(reporting)
      if trial.last.powers[changed] is not none or not trial.established().has(changed) { continue }
      for name in trial.established() {
        if name == changed or not reporting.has(name) { continue }
        var powers = copy before.last.powers
        powers[changed] = trial.levels[changed][0]
        powers[name] = trial.last.powers[name]
        earlier = before.ratio(name) else panic("it reported")
        expect trial.measure(name, powers) is some(ratio) and ratio >= min(earlier, target)
        checked += 1
      }
    }
  }

  expect checked >= 50
}

// The latest powers, once each link has given up every level that it doesn't need for its target.
fn Trial.powers_without_margins(self) -> Map<Text, Decibels?> {
  var powers = copy @last.powers
  loop {
    before = copy powers
    for name, levels in @levels {
      present = powers[name] else continue
      powers[name] = levels.last_where(level => level < present) else continue
      if @measure(name, powers) is some(ratio) and ratio < target { powers[name] = present }
    }

    if powers == before { return powers }
  }
}

// Forgets every link that isn't established.
fn Trial.keep_established(edit self) {
  kept = @established()
  for name, _ in @levels {
    if not kept.has(name) { @control.leave(name) }
  }

  @levels.retain((name, _) => kept.has(name))
}

test "a link that can't rise rides out any fade that its neighbors' margins can make up for" {
  has_even_steps = each(true, false)
  var saved = 0
  for seed in 0..100 {
    var rng = random.new(seed), trial = Trial.new()
    trial.add("pinned", 20.0, 20.0, 4.0, [-10])
    trial.scatter(2 + seed % 4, has_even_steps, edit rng)
    _ = trial.run(60)
    trial.keep_established()
    _ = trial.run(20)
    if not trial.established().has("pinned") { continue }

    // The fade takes it below its target, but wouldn't if nobody kept a margin.
    ratio = trial.ratio("pinned") else panic("it's established")
    best = trial.measure("pinned", trial.powers_without_margins()) else panic("it's established")
    if best - ratio < 0.5 { continue }
    trial.room.pairs["pinned"].fade =
      F64(ratio - target) + F64(best - ratio) * (0.1 + 0.8 * rng.float())
    expect not trial.meets_targets(["pinned"])
    expect trial.run(30).is_empty() and trial.meets_targets(trial.levels.keys())
    saved += 1
  }

  expect saved >= 20
}

test "a newcomer that can't fit keeps withdrawing, and gets in once there's room" {
  var trial = Trial.new()
  trial.add("old", 0.0, 0.0, 10.0, whole_levels(-40, 10))
  _ = trial.run(60)
  trial.add("new", 0.0, 8.0, 10.0, whole_levels(-40, 10))
  var withdrawn = List<Text>()
  for _ in 0..400 {
    withdrawn.append(trial.run(1))
    expect trial.meets_targets(["old"])
  }

  expect withdrawn.size >= 3 and withdrawn.all(name => name == "new")
  trial.control.leave("old")
  trial.levels.swap_remove("old")
  _ = trial.run(700)
  expect trial.established() == ["new"]
}

test "of two newcomers that jam each other, one gets in" {
  var trial = Trial.new()
  for name in ["a", "b"] { trial.add(name, 0.0, 0.0, 10.0, whole_levels(-40, 10)) }
  _ = trial.run(300)
  expect trial.established() == ["a"] and trial.meets_targets(["a"])
}

test "a newcomer whose lowest level drowns a link goes, and doesn't keep a harmless one out" {
  var trial = Trial.new()
  trial.add("old", 0.0, 0.0, 10.0, whole_levels(-40, 0))
  _ = trial.run(60)
  trial.add("loud", 11.0, 0.0, 100.0, [20])
  trial.add("harmless", 0.0, 900.0, 3.0, whole_levels(-40, 0))
  withdrawn = trial.run(600)
  expect withdrawn.has("loud") and not withdrawn.has("old")
  expect trial.established() == ["old", "harmless"]
}

test "a link rides out a fade that it has the power for, and withdraws from one that it hasn't" {
  var trial = Trial.new()
  trial.add("a", 0.0, 0.0, 3.0, whole_levels(-40, 20))
  trial.add("b", 0.0, 300.0, 3.0, whole_levels(-40, 20))
  _ = trial.run(40)
  trial.room.pairs["a"].fade = 35.0
  expect trial.run(40).is_empty() and trial.meets_targets(["a", "b"])
  trial.room.pairs["a"].fade = 70.0
  expect trial.run(25) == ["a"] and trial.meets_targets(["b"])
  trial.room.pairs["a"].fade = 0.0
  expect trial.run(80).is_empty() and trial.last.powers == trial.least_powers()
}

test "links that take turns to report are all admitted" {
  var trial = Trial.new()
  for i in 0..3 {
    trial.add("{i}", 0.0, 30.0 * F64(i), 4.0, whole_levels(-40, 10))
  }

  for round in 0..200 { trial.run_round(["{round % 3}"]) }
  expect trial.established().size == 3 and trial.meets_targets(trial.established())
}

test "two links that hear only each other don't trade places for ever" {
  var control = Controller.new(Settings { margin })
  for name in ["a", "b"] { control.join(name, whole_levels(0, 30), target) }
  _ = control.advance()
  _ = step(edit control, [("a", 13), ("b", 13)])
  var round = step(edit control, [("a", 13), ("b", 12)])
  for _ in 0..4 {
    lead =
      (round.powers["a"] else panic("on the air")) - (round.powers["b"] else panic("on the air"))
    round = step(edit control, [("a", 13.5 + lead), ("b", 13.5 - lead)])
  }

  expect round.powers["a"] == round.powers["b"]
}

test "a link that the round doesn't name has no ratio" { expect Room {}.measure("", Map()) is none }
