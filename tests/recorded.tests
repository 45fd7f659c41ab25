// Checks every answer in drawn histories against those that earlier versions gave.

import crc
import loudenough { Controller, Decibels, Settings }
import random
import ./helpers { any_levels_near, any_zones }

// A checksum of every answer in a drawn history. Ratios mostly hold still, so that links stall. In
// one that isn't steady, links miss reports and change their levels, and statuses are summed too.
fn checksum_of_history(seed: Int, is_steady: Bool) -> Int {
  var rng = random.new(seed), ratios = Map<Text, Decibels>(), answers = ""
  var control = Controller.new(Settings {
    margin: 3,
    must_have_margin: rng.chance(0.3),
    patience: rng.between(1, 5),
    first_rest: 3,
    longest_rest: 12,
    seed,
  })

  for _ in 0..200 {
    name = "{rng.below(10)}"
    if not ratios.has(name) {
      control.join(name, any_levels_near(0, edit rng), 10, any_zones(edit rng))
      ratios[name] = 13
    } else if rng.chance(0.05) {
      control.leave(name)
      ratios.swap_remove(name)
    }

    for each, edit ratio in ratios {
      if rng.chance(0.1) { ratio = Decibels.units(50 * rng.between(14, 32)) }
      if is_steady or rng.chance(0.8) { _ = control.report(each, control.round, ratio) }
      if not is_steady and rng.chance(0.1) {
        control.set_levels(each, any_levels_near(0, edit rng))
      }
    }

    answers.add("{control.advance()}")
    if not is_steady {
      answers.add("{ratios.filter_map((each, _) => control.status(each))}")
    }
  }

  crc.crc32(0, answers)
}

// The sum was recorded at commit b23a2e8, before newcomers could wait or links be demoted.
test "if levels never change and every link reports, the answers are the recorded ones" {
  expect List.filled_by(100, seed => checksum_of_history(seed, true)).sum() == 215_734_497_921
}

// The sum was recorded at commit 2fe6e1b.
test "if levels change and reports are missed, the answers are the recorded ones" {
  expect List.filled_by(100, seed => checksum_of_history(seed, false)).sum() == 206_998_622_624
}
