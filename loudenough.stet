// Adjusts the power of transmitters that interfere with one another, until each just meets its
// target for the ratio of signal to interference.
//
// It works in rounds. Call `advance`, set the powers that it returns, measure each link at those
// powers, and `report` what you measured. It reads no clock and does no input or output.

pub module

must only panic explicitly

import random { Rng }
import ./src/decibels
import ./src/ladder { Ladder }
import ./src/link { Link }
import ./src/planning
import ./src/settings

pub type Decibels = decibels.Decibels
pub type Gain = decibels.Gain
pub type Rise = decibels.Rise
pub type BadLevels = ladder.BadLevels
pub type Status = link.Status
pub type Rounds = settings.Rounds
pub type Settings = settings.Settings

// Converts a plain ratio of two powers, so that 100.0 is 20 dB. It rounds down, so that a link is
// never taken to be better than it is. Returns none for a NaN or a negative ratio.
pub fn from_ratio(ratio: F64) -> Decibels? { decibels.from_ratio(ratio) }

// Converts a float that's already in decibels, rounding down. Returns none for a NaN, or a finite
// number that's out of range.
pub fn from_float(value: F64) -> Decibels? { decibels.from_float(value) }

pub type Mistake = name_in_use(Text) | unknown_link(Text) | future_round(Int)

Mistake is Shown {
  fn text(self) -> Text {
    match self {
      :name_in_use(name) => "a link called {name} has already joined"
      :unknown_link(name) => "no link is called {name}"
      :future_round(round) => "round {round} hasn't begun"
    }
  }
}

// A link that has to fall silent. It comes back by itself as a newcomer, in `retry_round` or the
// first round after that in which no established link is at risk.
pub data Withdrawal { name: Text, was_established: Bool, retry_round: Int }

// What to do until the next call of `advance`.
pub data Round {
  // Pass this to `report` with each measurement that's taken at these powers.
  number: Int,

  // Every link's power, in the order that they joined. A link with none has to be silent.
  powers: Map<Text, Decibels?>,

  // The newcomers that are now established.
  admitted: List<Text>,
  withdrawn: List<Withdrawal>,
}

// Controls the links that share one space.
pub type Controller {
  pub readonly settings: Settings,

  // The number of the latest round, or 0 before the first.
  pub readonly round: Int = 0,
  links: Map<Text, Link> = Map(),
  rng: Rng,
}

pub fn Controller.new(settings: Settings) -> Controller {
  Controller { settings, rng: random.new(settings.seed) }
}

// Adds a link, with the powers that its transmitter permits, in any order, and the ratio that it
// needs. It has to be silent until a round gives it a power.
pub fn Controller.join(edit self, name: Str, levels: [Decibels], target: Decibels)
    fails Mistake | BadLevels {
  if @links.has(name) { fail Mistake.name_in_use(name) }
  @links[name] = Link.new(Ladder.new(levels, @settings.margin), target)
}

// Forgets a link that has stopped transmitting for good.
pub fn Controller.leave(edit self, name: Str) fails Mistake {
  if not @links.has(name) { fail Mistake.unknown_link(name) }
  @links.retain((other, _) => other != name)
}

// Returns none if no link has that name.
pub fn Controller.status(self, name: Str) -> Status? { @links.get(name)?.status }

// Records a link's ratio of signal to interference and noise, as measured at the powers of the
// given round. Returns false, and records nothing, if that round is over or the link is silent.
pub fn Controller.report(edit self, name: Str, round: Int, ratio: Decibels) -> Bool fails Mistake {
  edit reported = @links.get(name) else fail Mistake.unknown_link(name)
  if round > @round { fail Mistake.future_round(round) }
  if round < @round or not reported.is_on_air() { return false }
  reported.record(ratio)
  true
}

// Ends the present round, and decides the next from what was reported in it.
pub fn Controller.advance(edit self) -> Round {
  @round += 1
  for _, edit each in @links { each.watch_progress(@settings) }
  leaving = planning.withdrawals(@links, @settings)
  plan = planning.plan(@links, @settings, @round, not leaving.is_empty())

  var admitted = List<Text>(), withdrawn = List<Withdrawal>()
  for name, edit each in @links {
    if leaving.has(name) {
      was_established = each.status == :established
      retry_round = each.withdraw(@settings, @round, edit @rng)
      withdrawn.push(Withdrawal { name, was_established, retry_round })
      continue
    }

    if each.earns_admission(@settings, plan.is_calm) { admitted.push(name) }
    each.advance(@settings, plan)
  }

  Round { number: @round, powers: @powers(), admitted, withdrawn }
}

fn Controller.powers(self) -> Map<Text, Decibels?> {
  var powers = Map<Text, Decibels?>()
  for name, each in @links { powers[name] = each.power() }
  powers
}
