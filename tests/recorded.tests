// Missed reports and changes of levels have rules of their own, which mustn't alter other answers.

import crc
import loudenough { Controller, Decibels, Settings }
import random
import ./helpers { any_levels_near, any_zones }

// A checksum of every answer in a drawn history. Ratios mostly hold still, so that links stall.
fn checksum_of_history(seed: Int) -> Int {
  var rng = random.new(seed), ratios = Map<Text, Decibels>(), answers = ""
  var control = Controller.new(Settings {
    margin: 3,
    must_have_margin: rng.chance(0.3),
    patience: rng.between(1, 5),
    first_rest: 3,
    longest_rest: 12,
    seed,
  })

  for _ in 0..200 {
    name = "{rng.below(10)}"
    if not ratios.has(name) {
      control.join(name, any_levels_near(0, edit rng), 10, any_zones(edit rng))
      ratios[name] = 13
    } else if rng.chance(0.05) {
      control.leave(name)
      ratios.swap_remove(name)
    }

    for each, edit ratio in ratios {
      if rng.chance(0.1) { ratio = Decibels.units(50 * rng.between(14, 32)) }
      _ = control.report(each, control.round, ratio)
    }

    answers.add("{control.advance()}")
  }

  crc.crc32(0, answers)
}

// The sum was recorded at commit b23a2e8, before those rules were added.
test "if levels never change and every link reports, the answers are the recorded ones" {
  expect List.filled_by(100, seed => checksum_of_history(seed)).sum() == 215_734_497_921
}
