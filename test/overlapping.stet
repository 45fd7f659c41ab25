// Runs sites whose links are in many zones or large ones through rounds with withdrawals, and
// prints how long the slowest took. The limit is loose enough for a slow machine.

import loudenough { Controller, Decibels, Round, Settings }
import random

const time_limit = 15s

// The first `unheard` links never report, and the others always give this ratio. Returns the first
// five rounds.
fn run(description: Str, zones: [List<Text>], ratio: Decibels, unheard: Int = 0) -> List<Round> {
  var control = Controller.new(Settings { margin: 3, patience: 2 })
  levels = List.filled_by(8, i => Decibels(i))
  for link, own in zones { control.join("{link}", levels, 10, own) }

  var rounds = List<Round>(), slowest = 0s
  for _ in 0..5 {
    for link in unheard..zones.size { _ = control.report("{link}", control.round, ratio) }
    start = Clock.monotonic()
    rounds.push(control.advance())
    slowest = max(slowest, Clock.monotonic() - start)
  }

  Console.print("{description}: {slowest.ms()} ms")
  check(slowest < time_limit, "a round is quick")
  rounds
}

fn check(holds: Bool, what: Str) {
  if not holds { panic("expected that {what}") }
}

fn scatter(link_count: Int, zones_each: Int, zone_count: Int) -> List<List<Text>> {
  var rng = random.new(0)
  List.filled_by(link_count, _ => List.filled_by(zones_each, _ => "{rng.below(zone_count)}"))
}

fn withdrawal_counts(rounds: [Round]) -> List<Int> { rounds.map(round => round.withdrawn.size) }

fn main() {
  hopping = run("100,000 links, each in 8 zones of 79", scatter(100_000, 8, 79), 13, unheard: 1)
  check(hopping[1].admitted.size == 99_999, "every link that reports is admitted")
  check(withdrawal_counts(hopping) == [0, 0, 1, 0, 0], "the other withdraws")

  windows = List.filled_by(1000, link => List.filled_by(400, i => "{link + i}"))
  sliding = run("1,000 links, each in the next 400 zones", windows, 5, unheard: 1)
  check(withdrawal_counts(sliding) == [0, 0, 1, 400, 1], "as many withdraw as always have")

  // However the same number of places in zones is shared out, it's quick even if every link stalls.
  for zones_each in [4, 16, 100, 400] {
    link_count = 400_000 / zones_each
    for zone_size in [10, 200, link_count / 4] {
      zones = scatter(link_count, zones_each, 400_000 / zone_size)
      rounds = run("{link_count} links, each in {zones_each} zones of about {zone_size}", zones, 5)
      check(rounds[3].withdrawn.size >= link_count / 2, "half or more withdraw")
    }
  }
}
