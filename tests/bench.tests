// Runs a controller whose links report what a formula gives them, and keeps every round.

import loudenough { Controller, Decibels, Round, Settings }
import ./helpers { whole_levels, withdrawn_names }

pub type Bench {
  pub control: Controller,

  // What the named link reports in a round in which it has a power, or none if it doesn't report.
  ratio_of: fn(Str, Round) -> Decibels?,
  rounds: List<Round> = [],
}

// The margin is 3 dB and every target is 10 dB. These links join before round 1.
pub fn Bench.new(
  links: [(Str, List<Decibels>)],
  take ratio_of: fn(Str, Round) -> Decibels?,
) -> Bench {
  var control = Controller.new(Settings { margin: 3 })
  for (name, levels) in links { control.join(name, levels, 10) }
  Bench { control, ratio_of }
}

// Reports these ratios in place of the formula's, and goes on to the next round.
pub fn Bench.step(edit self, ratios: [(Str, Decibels)]) -> Round {
  @rounds.push(helpers.step(edit @control, ratios))
  @last()
}

// Has every link that's on the air report, apart from the unheard.
pub fn Bench.report(edit self, unheard: [Str] = []) {
  round = @rounds.last() else return
  for name, power in round.powers {
    if power is none or unheard.has(name) { continue }
    if @ratio_of(name, round) is some(ratio) { expect @control.report(name, round.number, ratio) }
  }
}

// Goes on until that round has been decided.
pub fn Bench.run_to(edit self, last: Int, unheard: [Str] = []) {
  while @control.round < last {
    @report(unheard)
    _ = @step([])
  }
}

pub fn Bench.round(self, number: Int) -> Round { @rounds[number - 1] }

pub fn Bench.last(self) -> Round { @round(@control.round) }

pub fn Bench.power(self, name: Str, round: Int) -> Decibels? { @round(round).powers[name] }

// The numbers of the rounds that admitted the link.
pub fn Bench.admissions(self, name: Str) -> List<Int> {
  @rounds.filter(round => round.admitted.has(name)).map(round => round.number)
}

pub fn Bench.withdrawals(self, name: Str) -> List<Int> {
  @rounds.filter(round => withdrawn_names(round).has(name)).map(round => round.number)
}

// Returns none if the link is silent, or hasn't joined.
pub fn power_in(round: Round, name: Str) -> Decibels? { try round.powers.get(name) }

// A formula for links that don't hear each other. Each has its margin at a power of 10.
pub fn power_plus_3(name: Str, round: Round) -> Decibels? { (try power_in(round, name)) + 3 }

// "radio" is the only interference at "fixed".
pub fn fixed_hears_radio(name: Str, round: Round) -> Decibels? {
  if name == "radio" { power_plus_3(name, round) } else { 21 - (power_in(round, "radio") else 0) }
}

// Returns a bench with `power_plus_3`, whose links have the whole levels from 0 to 30, and have
// climbed together to the given power. At 10 they've just been admitted.
pub fn with_radios(names: [Str] = ["radio"], power: Int = 10) -> Bench {
  var bench = Bench.new(names.map(name => (name, whole_levels(0, 30))), power_plus_3)
  bench.run_to(if power == 10 { 12 } else { power + 1 })
  expect bench.last().powers["radio"] == Decibels(power)
  expect bench.last().admitted.size == if power == 10 { names.size } else { 0 }
  bench
}
