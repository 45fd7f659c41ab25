// Runs the controller against a simulated row of rooms, each of which hears only the next.

import loudenough { Controller, Decibels, Settings }
import random { Rng }
import ../demo/room { Pair, Point, Room }
import ./helpers { whole_levels }

const target: Decibels = 10
const room_count = 8

// A link's name is the number of its room and a letter.
type Corridor { space: Room = Room {}, rooms: Map<Text, Int> = Map(), control: Controller }

// As README.md advises, there's a zone for each wall, which has the links on both sides of it. The
// first link has a single level, which leaves it almost nothing to spare.
fn Corridor.new(has_zones: Bool, edit rng: Rng) -> Corridor {
  var corridor = Corridor { control: Controller.new(Settings { margin: 3 }) }
  for room in 0..room_count {
    zones: List<Text> = if has_zones { ["wall {room}", "wall {room + 1}"] } else { [] }
    for letter in ["a", "b", "c"] {
      name = "{room}{letter}"
      (x, y) = (40.0 * (F64(room) + rng.float()), 40.0 * rng.float())
      corridor.space.pairs[name] = Pair {
        transmitter: Point { x, y },
        receiver: Point { x: x + 3.0, y },
      }

      corridor.rooms[name] = room
      levels: List<Decibels> = if name == "0a" { [-24.5] } else { whole_levels(-45, 0) }
      corridor.control.join(name, levels, target, zones)
    }
  }

  corridor
}

fn Corridor.ratio(self, name: Str, powers: Map<Text, Decibels?>) -> Decibels? {
  heard = powers.filter((other, _) => (@rooms[other] - @rooms[name]).abs() <= 1)
  @space.measure(name, heard)
}

fn Corridor.established(self) -> List<Text> {
  @rooms.keys().filter(name => @control.status(name) == :established)
}

// Checks in each round that, starts and rescues aside, no established link is taken below its
// target or further below. Returns how many links end up established.
fn Corridor.run(edit self, edit rng: Rng) -> Int {
  var last = @control.advance()
  for _ in 0..120 {
    ratios = Map.of(@rooms.keys(), name => (name, @ratio(name, last.powers)))
    for name, measured in ratios {
      if measured is some(ratio) and rng.chance(0.9) {
        expect @control.report(name, last.number, ratio)
      }
    }

    short = @established().filter(name => ratios[name] is some(ratio) and ratio < target)
    round = @control.advance()
    for name in @established() {
      var powers = copy round.powers
      for other, edit power in powers {
        if ratios[other] is none or (short.has(other) and other != name) {
          power = last.powers[other]
        }
      }

      earlier = ratios[name] else panic("it was on the air")
      expect @ratio(name, powers) is some(ratio) and ratio >= min(earlier, target)
    }

    last = round
  }

  @established().size
}

test "with a zone for each wall, links are protected, and a weak one doesn't hold back the rest" {
  var with_zones = 0, without = 0
  for seed in 0..4 {
    var rng = random.new(seed), same = random.new(seed)
    var zoned = Corridor.new(true, edit rng), plain = Corridor.new(false, edit same)
    with_zones += zoned.run(edit rng)
    without += plain.run(edit same)
  }

  expect with_zones >= 70 and with_zones >= without + 15
}
