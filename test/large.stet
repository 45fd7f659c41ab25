// Runs sites of 100,000 links through the rounds that cost most, and prints how long the slowest
// took. The limit is loose enough for a slow machine, and still fails work that goes by pairs.

import loudenough { Controller, Decibels, Round, Settings }
import random { Rng }

const link_count = 100_000
const time_limit = 10s

table Shape | description: Str {
  no_zones  | "no zones"
  one_zone  | "one zone"
  corridor  | "a corridor"
  scattered | "four scattered zones of a dozen"
  nested    | "a site, its floors and a zone for each link"
}

fn Shape.zones(self, link: Int, edit rng: Rng) -> List<Text> {
  match self {
    :no_zones => []
    :one_zone => ["hall"]
    :corridor => ["wall {link / 6}", "wall {link / 6 + 1}"]
    :scattered => List.filled_by(4, _ => "room {rng.below(link_count / 3)}")
    :nested => ["desk {link}", "floor {link % 10}", "site"]
  }
}

type Site { control: Controller, slowest: Duration = 0s }

// The last link has a single level.
fn Site.new(shape: Shape) -> Site {
  var control = Controller.new(Settings { margin: 3, patience: 2 }), rng = random.new(0)
  levels = List.filled_by(31, i => Decibels(i))
  for link in 0..link_count {
    count = if link == link_count - 1 { 1 } else { levels.size }
    control.join("{link}", levels[..count], 10, shape.zones(link, edit rng))
  }

  _ = control.advance()
  Site { control }
}

fn Site.step(edit self, ratio: Decibels) -> Round {
  for link in 0..link_count { _ = @control.report("{link}", @control.round, ratio) }
  start = Clock.monotonic()
  round = @control.advance()
  @slowest = max(@slowest, Clock.monotonic() - start)
  round
}

fn check(holds: Bool, what: Str) {
  if not holds { panic("expected that {what}") }
}

// Lets every link stall, and returns how many withdraw.
fn Site.stall(edit self) -> Int {
  for _ in 0..2 { _ = @step(5) }
  @step(5).withdrawn.size
}

// Gives every link but the last this single level.
fn Site.shift(edit self, power: Decibels) {
  for link in 0..link_count - 1 { @control.set_levels("{link}", [power]) }
}

fn main() {
  for shape in Shape.all {
    var site = Site.new(shape)
    var crowd = copy site
    check(link_count / 2 <= crowd.stall() < link_count, "half or more of the newcomers withdraw")
    check(site.step(13).admitted.size == link_count, "every link is admitted")

    // Nobody has anything to spare, so the last link holds back the first, through all the others.
    check(site.step(10).powers["0"] == 0, "the first link is held back")

    // The same goes for a change of levels, so the first link has to pause.
    var shifted = copy site
    shifted.shift(5)
    check(shifted.step(10).powers["0"] is none, "the first link pauses")
    check(shifted.step(13).powers["0"] == 5, "it starts on its new level")
    check(site.stall() > 0, "an established link withdraws")

    slowest = max(max(site.slowest, crowd.slowest), shifted.slowest)
    Console.print("{shape.description}: {slowest.ms()} ms")
    check(slowest < time_limit, "a round is quick")
  }
}
