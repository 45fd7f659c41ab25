// Runs a controller against simulated paths, and checks the rules that hold in every round.

import loudenough { Controller, Decibels, Round, Settings }
import random { Rng }
import ../demo/room { Pair, Point, Room }
import ./helpers { are_neighbors, withdrawn_names }

pub const target: Decibels = 10
pub const margin: Decibels = 3

// Which of a row of rooms a link is in, and the zones that it joins with. It hears only the links
// in its own room and those next to it.
pub data Place { room_number: Int = 0, zones: List<Text> = [] }

pub type Trial {
  pub room: Room = Room {},
  pub levels: Map<Text, List<Decibels>> = Map(),
  places: Map<Text, Place> = Map(),
  pub control: Controller,
  pub readonly last: Round,
}

pub fn Trial.new(settings: Settings = Settings { margin }) -> Trial {
  var control = Controller.new(settings)
  last = control.advance()
  Trial { control, last }
}

// Adds a link that points east from x and y.
pub fn Trial.add(
  edit self,
  name: Str,
  x: F64,
  y: F64,
  length: F64,
  levels: [Decibels],
  place: Place = Place {},
) {
  @room.pairs[name] = Pair { transmitter: Point { x, y }, receiver: Point { x: x + length, y } }
  @levels[name] = levels
  @places[name] = place
  @control.join(name, levels, target, place.zones)
}

pub fn Trial.set_levels(edit self, name: Str, levels: [Decibels]) {
  @levels[name] = levels
  @control.set_levels(name, levels)
}

// The link's true ratio at these powers, or none if it's silent.
pub fn Trial.measure(self, name: Str, powers: Map<Text, Decibels?>) -> Decibels? {
  own = @places[name].room_number
  @room.measure(name, powers.filter((other, _) => (@places[other].room_number - own).abs() <= 1))
}

pub fn Trial.ratio(self, name: Str) -> Decibels? { @measure(name, @last.powers) }

pub fn Trial.meets_targets(self, names: [Text]) -> Bool {
  names.all(name => @ratio(name) is some(ratio) and ratio >= target)
}

pub fn Trial.established(self) -> List<Text> {
  @levels.keys().filter(name => @control.status(name) == :established)
}

// Picks each link that's on the air with this chance.
pub fn Trial.any_on_air(self, chance: F64, edit rng: Rng) -> List<Text> {
  @levels.keys().filter(name => @ratio(name) is not none and rng.chance(chance))
}

// Runs a round in which only these links report.
pub fn Trial.run_round(edit self, reporting: [Text]) {
  before = copy self
  for name in reporting {
    if @ratio(name) is some(ratio) { expect @control.report(name, @last.number, ratio) }
  }

  @last = @control.advance()
  for name, levels in @levels {
    power = @last.powers[name] else continue
    rung = levels.find(power) else panic("{power} isn't permitted")
    if before.last.powers.get(name) is some(some(earlier)) {
      if not reporting.has(name) {
        expect if levels.has(earlier) { power == earlier } else { power < earlier }
      }

      if before.control.status(name) == :newcomer {
        expect rung == 0 or levels[rung - 1] <= earlier
      }
    } else {
      expect rung == 0
    }
  }

  for each in @last.withdrawn {
    if not each.was_established { continue }
    expect reporting.has(each.name) and before.ratio(each.name) is some(ratio) and ratio < target
    expect @levels.all((name, _) => {
      before.control.status(name) != :newcomer
        or not are_neighbors(@places[name].zones, @places[each.name].zones)
    })
  }
}

// Runs rounds in which every link reports, and returns the names of those that withdrew.
pub fn Trial.run(edit self, rounds: Int) -> List<Text> {
  var withdrawn = List<Text>()
  for _ in 0..rounds {
    @run_round(@levels.keys())
    withdrawn.append(withdrawn_names(@last))
  }

  withdrawn
}

// Starts and rescues aside, the latest round left the link at its target, or no further below it.
pub fn Trial.expect_unharmed(self, name: Str, before: Trial) {
  earlier = before.ratio(name) else panic("it was on the air")
  powers = @powers_without_starts_or_rescues(before, name)
  expect @measure(name, powers) is some(ratio) and ratio >= min(earlier, target)
}

// The latest powers, as they'd be if no link had started and none but the listener was rescued.
fn Trial.powers_without_starts_or_rescues(
  self,
  before: Trial,
  listener: Str,
) -> Map<Text, Decibels?> {
  var powers = copy @last.powers
  for name, edit power in powers {
    ratio = before.ratio(name)
    is_short =
      before.control.status(name) == :established and ratio is some(known) and known < target
    if ratio is none or (is_short and name != listener) { power = before.last.powers[name] }
  }

  powers
}
