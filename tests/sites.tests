// Runs controllers side by side on the same drawn calls, and compares their answers.

import loudenough { Controller, Decibels, Round, Settings }
import random { Rng }
import ./helpers { any_zones, whole_levels }

type Call = join(Text, List<Decibels>) | leave(Text) | report(Text, Decibels)

// Has one of eight links join or leave now and then, and most of them report. Ratios mostly hold
// still, so that links stall.
fn any_calls(edit ratios: Map<Text, Decibels>, prefix: Str, edit rng: Rng) -> List<Call> {
  var calls = List<Call>()
  name = "{prefix}{rng.below(8)}"
  if not ratios.has(name) {
    calls.push(:join(name, whole_levels(0, rng.below(12))))
    ratios[name] = 13
  } else if rng.chance(0.1) {
    calls.push(:leave(name))
    ratios.swap_remove(name)
  }

  for each, edit ratio in ratios {
    if rng.chance(0.15) { ratio = Decibels.units(50 * rng.between(14, 30)) }
    if rng.chance(0.7) { calls.push(:report(each, ratio)) }
  }

  calls
}

fn make(edit control: Controller, call: Call, zones: [Str]) {
  match call {
    :join(name, levels) => control.join(name, levels, 10, zones)
    :leave(name) => control.leave(name)
    :report(name, ratio) => _ = control.report(name, control.round, ratio)
  }
}

test "if all links are neighbors, every answer is as it is with no zones" (seed: Int) {
  var rng = random.new(seed), ratios = Map<Text, Decibels>()
  settings = Settings { margin: 3, patience: rng.between(1, 4), first_rest: 3, seed }
  var plain = Controller.new(settings), zoned = Controller.new(settings)

  // Any two of these overlap, though no zone is in them all.
  choices: List<List<Text>> = [["x", "y"], ["y", "z"], ["z", "x", "z"], ["z", "y", "x", "w"], []]
  for _ in 0..150 {
    for call in any_calls(edit ratios, "", edit rng) {
      make(edit plain, call, [])
      make(edit zoned, call, choices[rng.below(choices.size)])
    }

    expect zoned.advance() == plain.advance()
  }
}

fn part_of(round: Round, prefix: Str) -> Round {
  Round {
    number: round.number,
    powers: round.powers.filter((name, _) => name.starts_with(prefix)),
    admitted: round.admitted.filter(name => name.starts_with(prefix)),
    withdrawn: round.withdrawn.filter(each => each.name.starts_with(prefix)),
  }
}

// Every rest lasts one round, since the draws would differ.
test "links that no chain of neighbors connects get the answers of separate controllers" (
  seed: Int,
) {
  var rng = random.new(seed)
  settings = Settings { margin: 3, patience: rng.between(1, 4), first_rest: 1, longest_rest: 1 }
  wings = ["east ", "west "]
  var whole = Controller.new(settings), own = wings.map(_ => Controller.new(settings))
  var ratios = wings.map(_ => Map<Text, Decibels>())
  for _ in 0..150 {
    for i, wing in wings {
      for call in any_calls(edit ratios[i], wing, edit rng) {
        drawn = any_zones(edit rng).map(zone => wing + zone)
        zones: List<Text> = if drawn.is_empty() { [wing] } else { drawn }
        make(edit whole, call, zones)
        make(edit own[i], call, zones)
      }
    }

    round = whole.advance()
    for i, wing in wings { expect part_of(round, wing) == own[i].advance() }
  }
}
