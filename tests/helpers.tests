import loudenough { Controller, Decibels, Gain, Round, Settings }
import random { Rng }

// Every whole number of decibels from low to high.
pub fn whole_levels(low: Int, high: Int) -> List<Decibels> {
  List.filled_by(high - low + 1, i => Decibels(low + i))
}

// Reports these ratios for the present round, and goes on to the next.
pub fn step(edit control: Controller, ratios: [(Str, Decibels)]) -> Round {
  for (name, ratio) in ratios { expect control.report(name, control.round, ratio) }
  control.advance()
}

// Adds a link with levels from 0 to 30 dB and a target of 10 dB.
pub fn join(edit control: Controller, name: Str) { control.join(name, whole_levels(0, 30), 10) }

// Returns a controller with a margin of 3 dB, whose links were all admitted at a power of 0 dB.
pub fn with_established(names: [Str]) -> Controller {
  var control = Controller.new(Settings { margin: 3 })
  for name in names { join(edit control, name) }
  _ = control.advance()
  _ = step(edit control, names.map(name => (name, Decibels(13))))
  control
}

// Returns a controller with a margin of 3 dB, an established link "old" that has a single level,
// and a newcomer "new" that has just come on the air.
pub fn with_pinned_link_and_newcomer() -> Controller {
  var control = Controller.new(Settings { margin: 3 })
  control.join("old", [0], 10)
  _ = control.advance()
  join(edit control, "new")
  _ = step(edit control, [("old", 13)])
  control
}

// Returns a controller with a margin of 3 dB, whose named links were admitted at the given power.
// "pinned" is established too, and has the single level 0.
pub fn with_pinned_link_and_established(names: [Str], power: Int) -> Controller {
  var control = Controller.new(Settings { margin: 3 })
  control.join("pinned", [0], 10)
  for name in names { join(edit control, name) }
  _ = control.advance()
  for level in 0..=power {
    expect control.report("pinned", control.round, 13)
    _ = step(edit control, names.map(name => (name, Decibels(13 - power + level))))
  }

  control
}

// Reports the same ratios in each round until some link withdraws. Returns how many rounds that
// took, and the last of them.
pub fn until_withdrawal(edit control: Controller, ratios: [(Str, Decibels)]) -> (Int, Round) {
  for count in 1..=100 {
    round = step(edit control, ratios)
    if not round.withdrawn.is_empty() { return (count, round) }
  }

  panic("nobody withdrew")
}

pub fn withdrawn_names(round: Round) -> List<Text> { round.withdrawn.map(each => each.name) }

// Returns a controller with a margin of 3 dB, and newcomers that have just come on the air.
pub fn with_newcomers(established: [Str], newcomers: [Str]) -> Controller {
  var control = with_established(established)
  for name in newcomers { join(edit control, name) }
  _ = control.advance()
  control
}

// Draws one or two zones out of five, which may be the same, or now and then none.
pub fn any_zones(edit rng: Rng) -> List<Text> {
  if rng.chance(0.1) { return [] }
  List.filled_by(rng.between(1, 2), _ => "zone {rng.below(5)}")
}

// Draws a short or a long run of even steps, which starts near the given power or well away from
// it.
pub fn any_levels_near(power: Decibels, edit rng: Rng) -> List<Decibels> {
  step = Gain.units(50 * rng.between(1, 6))
  lowest = power
    + Gain.units(25 * if rng.chance(0.7) { rng.between(-12, 2) } else { rng.between(-40, 24) })
  List.filled_by(if rng.chance(0.4) { rng.between(1, 3) } else { 20 }, i => lowest + step * i)
}

pub fn are_neighbors(ours: [Text], theirs: [Text]) -> Bool {
  ours.is_empty() or theirs.is_empty() or ours.any(zone => theirs.has(zone))
}
