// Runs the controller against a simulated row of rooms, each of which hears only the next.

import loudenough { Decibels }
import random
import ./helpers { whole_levels }
import ./trial { Place, Trial }

const room_count = 8

// As README.md advises, there's a zone for each wall, which has the links on both sides of it. The
// first link has a single level, which leaves it almost no headroom.
fn corridor(has_zones: Bool, edit rng: random.Rng) -> Trial {
  var trial = Trial.new()
  for room in 0..room_count {
    zones: List<Text> = if has_zones { ["wall {room}", "wall {room + 1}"] } else { [] }
    for letter in ["a", "b", "c"] {
      name = "{room}{letter}"
      (x, y) = (40.0 * (F64(room) + rng.float()), 40.0 * rng.float())
      levels: List<Decibels> = if name == "0a" { [-24.5] } else { whole_levels(-45, 0) }
      trial.add(name, x, y, 3.0, levels, Place { room_number: room, zones })
    }
  }

  trial
}

// Checks in each round that no established link is harmed. Returns how many end up established.
fn established_count(has_zones: Bool, seed: Int) -> Int {
  var rng = random.new(seed), trial = corridor(has_zones, edit rng)
  trial.run_round([])
  for _ in 0..120 {
    before = copy trial
    trial.run_round(trial.any_on_air(0.9, edit rng))
    for name in trial.established() { trial.expect_unharmed(name, before) }
  }

  trial.established().size
}

test "with a zone for each wall, links are protected, and a weak one doesn't hold back the rest" {
  with_zones = List.filled_by(4, seed => established_count(true, seed)).sum()
  without = List.filled_by(4, seed => established_count(false, seed)).sum()
  expect with_zones >= 70 and with_zones >= without + 15
}
