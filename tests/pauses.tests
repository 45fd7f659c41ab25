// A pause doesn't cost any link its place or its target.

import loudenough { Controller, Decibels, Round, Settings }
import ./helpers { step, whole_levels, with_pinned_link_and_newcomer }

// "old" and "new" can't both fit. "a" is the only interference at "b", and "radio" at "fixed".
fn ratio_of(name: Str, round: Round) -> Decibels? {
  powers = round.powers
  own = try powers[name]
  power_of_new = powers.get("new") else none
  match name {
    "old" => own + (power_of_new.map(new => min(13, 19 - new)) else 13)
    "new" => powers["old"].map(other => own - 1 - other) else (own + 14)
    "a" => 13
    "b" => powers["a"].map(other => own + 3 - other) else (own + 20)
    "third" => if round.number == 1 { 13 } else { 10.1 }
    "radio" => own + 3
    "fixed" => 21 - (powers["radio"] else 0)
    else => panic("no link is called {name}")
  }
}

// The rounds so far, by their numbers.
type Site { control: Controller, rounds: Map<Int, Round> }

// The links join before round 1.
fn Site.new(links: [(Str, List<Decibels>)]) -> Site {
  var control = Controller.new(Settings { margin: 3 })
  for (name, levels) in links { control.join(name, levels, 10) }
  first = control.advance()
  Site { control, rounds: Map.of_pairs([(1, first)]) }
}

// Goes on until that round has been decided. Every link on the air reports, unless it's unheard.
fn Site.run_to(edit self, last: Int, unheard: [Str] = []) {
  for number in @control.round..last {
    round = @rounds[number]
    for name, _ in round.powers {
      ratio = ratio_of(name, round) else continue
      if not unheard.has(name) { expect @control.report(name, number, ratio) }
    }

    @rounds[number + 1] = @control.advance()
  }
}

fn Site.power(self, name: Str, round: Int) -> Decibels? { @rounds[round].powers[name] }

fn Site.admissions(self, name: Str) -> List<Int> {
  @rounds.filter((_, round) => round.admitted.has(name)).keys()
}

fn Site.withdrawals(self, name: Str) -> List<Int> {
  @rounds.filter((_, round) => round.withdrawn.any(each => each.name == name)).keys()
}

test "a newcomer that doesn't fit isn't admitted while a neighbor pauses" {
  var site = Site.new([("old", [0])])
  site.run_to(2)
  site.control.join("new", whole_levels(0, 30), 10)
  site.run_to(4)
  site.control.set_levels("old", [0.25])
  site.run_to(5, unheard: ["old"])
  expect site.power("old", 5) is none and site.control.status("old") == :established

  site.run_to(3000)
  expect site.power("old", 6) == 0.25
  expect site.admissions("old") == [2] and site.withdrawals("old").is_empty()
  expect site.admissions("new").is_empty() and site.withdrawals("new").first() == 24
}

test "a link doesn't drop for what it measured while a neighbor paused" {
  var site = Site.new([("a", [0]), ("b", whole_levels(0, 30))])
  site.run_to(20)
  site.control.set_levels("a", [0.25])
  site.run_to(21, unheard: ["a"])
  expect site.power("a", 21) is none and site.control.status("a") == :established

  site.run_to(22)
  expect site.power("a", 22) == 0.25 and site.power("b", 21) == 10 and site.power("b", 22) == 10
}

test "a link that's refused a rise comes back as a newcomer, and is the one to go" {
  var site = Site.new([("radio", whole_levels(0, 30)), ("fixed", [0])])
  site.run_to(20)
  expect site.power("radio", 20) == 10 and site.control.status("radio") == :established
  site.control.set_levels("radio", whole_levels(15, 30))
  site.run_to(21, unheard: if each(true, false) { [] } else { ["radio"] })
  expect site.power("radio", 21) is none and site.control.status("radio") == :newcomer

  site.run_to(3000)
  expect site.power("radio", 22) == 15 and site.withdrawals("radio").first() == 23
  expect not site.rounds[23].withdrawn[0].was_established and site.withdrawals("fixed").is_empty()
}

test "a link that's refused a rise is admitted again if it fits" {
  var site = Site.new([("old", [0]), ("third", [0])])
  site.run_to(2)
  site.control.join("new", whole_levels(0, 30), 10)
  site.run_to(4)
  site.control.set_levels("old", [0.25])
  site.run_to(5)
  expect site.power("old", 5) is none and site.control.status("old") == :newcomer

  site.run_to(3000)
  expect site.power("old", 6) == 0.25
  expect site.admissions("old") == [2, 7] and site.withdrawals("old").is_empty()
  expect site.admissions("new").is_empty() and site.withdrawals("new").first() == 16
}

// "a" has just begun a pause, in the zone "x". "b" is established at 3, and "new" is a newcomer.
// Those two have the given zone.
fn with_pause(zone: Str) -> Controller {
  var control = Controller.new(Settings { margin: 3 })
  control.join("a", [0], 10, ["x"])
  control.join("b", whole_levels(0, 30), 10, [zone])
  control.join("new", [0], 10, [zone])
  _ = control.advance()
  _ = step(edit control, [("a", 20), ("b", 13)])
  _ = step(edit control, [("a", 20), ("b", 10)])
  control.set_levels("a", [0.25])
  expect step(edit control, [("b", 13)]).powers.values() == [none, 3, 0]
  control
}

test "a pause affects only the reports of its neighbors" {
  (zone, is_held) = each(("x", true), ("y", false))
  var control = with_pause(zone)
  round = step(edit control, [("b", 20), ("new", 20)])
  expect round.admitted.is_empty() == is_held and round.powers["b"] == if is_held { 3 } else { 0 }
}

test "a report that's taken in a pause still makes a link rise" {
  var control = with_pause("x")
  expect step(edit control, [("b", 9)]).powers["b"] == 6
}

test "a pause ends for the reports that follow if the link leaves" {
  var control = with_pause("x")
  expect control.report("b", control.round, 20)
  control.leave("a")
  round = step(edit control, [("new", 20)])
  expect round.admitted == ["new"] and round.powers["b"] == 3
}

test "a stalled newcomer waits out a neighbor's pause" {
  var control = with_pinned_link_and_newcomer()
  for _ in 0..9 { _ = step(edit control, [("old", 10.5), ("new", 12)]) }
  control.set_levels("old", [0.25])
  expect step(edit control, [("new", 12)]).powers["old"] is none
  _ = step(edit control, [("new", 12)])
  expect control.status("new") == :newcomer
  expect step(edit control, [("old", 10.5), ("new", 12)]).admitted == ["new"]
}
