// Runs controllers side by side on the same drawn calls, and compares their answers.

import loudenough { Controller, Decibels, Round, Settings }
import random { Rng }
import ./helpers { any_levels_near, any_zones, whole_levels }

type Call =
  | join(Text, List<Decibels>)
  | set_levels(Text, List<Decibels>)
  | leave(Text)
  | report(Text, Decibels)

// Has one of eight links join, leave or change its levels now and then, and most of them report.
// Ratios mostly hold still, so that links stall.
fn any_calls(
  edit ratios: Map<Text, Decibels>,
  prefix: Str,
  has_changes: Bool,
  edit rng: Rng,
) -> List<Call> {
  var calls = List<Call>()
  name = "{prefix}{rng.below(8)}"
  if not ratios.has(name) {
    calls.push(:join(name, whole_levels(0, rng.below(12))))
    ratios[name] = 13
  } else if rng.chance(0.1) {
    calls.push(:leave(name))
    ratios.swap_remove(name)
  } else if has_changes and rng.chance(0.4) {
    calls.push(:set_levels(name, any_levels_near(5, edit rng)))
  }

  for each, edit ratio in ratios {
    if rng.chance(0.15) { ratio = Decibels.units(50 * rng.between(14, 30)) }
    if rng.chance(0.7) { calls.push(:report(each, ratio)) }
  }

  calls
}

fn make(edit control: Controller, call: Call, zones: [Str]) {
  match call {
    :join(name, levels) => control.join(name, levels, 10, zones)
    :set_levels(name, levels) => control.set_levels(name, levels)
    :leave(name) => control.leave(name)
    :report(name, ratio) => _ = control.report(name, control.round, ratio)
  }
}

test "if all links are neighbors, every answer is as it is with no zones" (seed: Int) {
  var rng = random.new(seed), ratios = Map<Text, Decibels>()
  has_changes = each(false, true)
  settings = Settings { margin: 3, patience: rng.between(1, 4), first_rest: 3, seed }
  var plain = Controller.new(settings), zoned = Controller.new(settings)

  // Any two of these overlap, though no zone is in them all.
  choices: List<List<Text>> = [["x", "y"], ["y", "z"], ["z", "x", "z"], ["z", "y", "x", "w"], []]
  for _ in 0..150 {
    for call in any_calls(edit ratios, "", has_changes, edit rng) {
      make(edit plain, call, [])
      make(edit zoned, call, choices[rng.below(choices.size)])
    }

    expect zoned.advance() == plain.advance()
  }
}

test "a change that's refused, repeats a link's levels or is taken back alters no answer" (
  seed: Int,
) {
  var rng = random.new(seed), ratios = Map<Text, Decibels>(), lists = Map<Text, List<Decibels>>()
  settings = Settings { margin: 3, patience: rng.between(1, 4), first_rest: 3, seed }
  var plain = Controller.new(settings), pestered = Controller.new(settings)
  for _ in 0..80 {
    for call in any_calls(edit ratios, "", true, edit rng) {
      zones = any_zones(edit rng)
      make(edit plain, call, zones)
      make(edit pestered, call, zones)
      if call is :join(given, levels) | :set_levels(given, levels) { lists[given] = levels }

      name = ratios.keys().get(rng.below(8)) else continue
      if rng.chance(0.3) { pestered.set_levels(name, any_levels_near(5, edit rng)) }
      pestered.set_levels(name, lists[name].reversed())
      expect pestered.set_levels(name, [0, 3.01]) fails :step_too_wide(0, 3.01)
    }

    expect pestered.advance() == plain.advance()
  }
}

fn part_of(round: Round, prefix: Str) -> Round {
  Round {
    number: round.number,
    powers: round.powers.filter((name, _) => name.starts_with(prefix)),
    admitted: round.admitted.filter(name => name.starts_with(prefix)),
    withdrawn: round.withdrawn.filter(each => each.name.starts_with(prefix)),
  }
}

// Every rest lasts one round, since the draws would differ.
test "links that no chain of neighbors connects get the answers of separate controllers" (
  seed: Int,
) {
  var rng = random.new(seed)
  has_changes = each(false, true)
  settings = Settings { margin: 3, patience: rng.between(1, 4), first_rest: 1, longest_rest: 1 }
  wings = ["east ", "west "]
  var whole = Controller.new(settings), own = wings.map(_ => Controller.new(settings))
  var ratios = wings.map(_ => Map<Text, Decibels>())
  for _ in 0..150 {
    for i, wing in wings {
      for call in any_calls(edit ratios[i], wing, has_changes, edit rng) {
        drawn = any_zones(edit rng).map(zone => wing + zone)
        zones: List<Text> = if drawn.is_empty() { [wing] } else { drawn }
        make(edit whole, call, zones)
        make(edit own[i], call, zones)
      }
    }

    round = whole.advance()
    for i, wing in wings { expect part_of(round, wing) == own[i].advance() }
  }
}
