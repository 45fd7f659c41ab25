// Shows the limits that README.md warns of. These are the answers that a user gets, and not the
// ones that would be best.

import loudenough { Decibels, Round }
import ./bench { Bench, fixed_hears_radio, power_in }
import ./helpers { whole_levels }

// "a" and "b" hear only each other, and "a" fades by 6 dB in rounds 10 to 19.
fn fading_pair(name: Str, round: Round) -> Decibels? {
  (a, b) = (try power_in(round, "a"), try power_in(round, "b"))
  fade: Decibels = if 10 <= round.number <= 19 { 6 } else { 0 }
  if name == "a" { 13.5 + a - b - fade } else { 13.5 + b - a }
}

test "after a fade, links that hear only each other can stay at their highest levels" {
  var bench = Bench.new([("a", whole_levels(0, 30)), ("b", whole_levels(0, 30))], fading_pair)
  bench.run_to(5000)
  expect bench.round(9).powers.values() == [0, 0]
  expect bench.round(21).powers.values() == [30, 30] and bench.last().powers.values() == [30, 30]
  expect bench.withdrawals("a").is_empty() and bench.withdrawals("b").is_empty()
}

// Every link loses 0.5 dB in round 10.
fn slight_fade(name: Str, round: Round, take_turns: Bool) -> Decibels? {
  if take_turns and name != ["a", "b", "c"][round.number % 3] { return none }
  (try power_in(round, name)) + if round.number < 10 { 13 } else { 12.5 }
}

test "links that take turns to report can hold each other back for ever" {
  levels = List.filled_by(11, i => Decibels(3 * i))
  links: [(Str, List<Decibels>)] = [("a", levels), ("b", levels), ("c", levels)]
  var in_turn = Bench.new(links, slight_fade(_, _, true))
  in_turn.run_to(1000)
  expect in_turn.last().powers.values() == [0, 3, 0]
  expect ["a", "b", "c"].all(name => in_turn.control.status(name) == :established)

  var together = Bench.new(links, slight_fade(_, _, false))
  together.run_to(11)
  expect together.last().powers.values() == [3, 3, 3]
}

// "hub" falls below its target in round 13. The other links can never fit.
fn hub_and_crowds(name: Str, round: Round) -> Decibels? {
  if name != "hub" { return 5 }
  (try power_in(round, name)) + if round.number < 13 { 13 } else { 9 }
}

test "its neighbors' withdrawals can put off a link's rescue" {
  (crowd_size, rescue) = each((8, 54), (0, 14))
  var bench = Bench.new([("hub", whole_levels(0, 30))], hub_and_crowds)
  for round in 2..=11 {
    bench.run_to(round)
    for i in 0..crowd_size { bench.control.join("{round}/{i}", [0], 10, ["zone {round}"]) }
  }

  bench.run_to(rescue)
  for round in 1..rescue { expect bench.power("hub", round) == 0 }
  expect bench.power("hub", rescue) == 3
  expect bench.admissions("hub") == [2] and bench.control.status("hub") == :established
}

test "levels that a link is given during its pause can cost a neighbor its place" {
  links: [(Str, List<Decibels>)] = [("radio", whole_levels(0, 30)), ("fixed", [0])]
  var bench = Bench.new(links, fixed_hears_radio)
  bench.run_to(20)
  bench.control.set_levels("radio", whole_levels(11, 30))
  bench.run_to(21, unheard: ["radio"])
  expect bench.power("radio", 21) is none and bench.control.status("radio") == :established

  bench.control.set_levels("radio", whole_levels(15, 30))
  bench.run_to(22)
  expect bench.power("radio", 22) == 15 and bench.control.status("radio") == :established
  bench.run_to(33)
  expect bench.withdrawals("fixed") == [33]
}

fn power_less_12(name: Str, round: Round) -> Decibels? { (try power_in(round, name)) - 12 }

test "a newcomer that's displaced downward can stall while it climbs back" {
  var bench = Bench.new([("radio", whole_levels(0, 30))], power_less_12)
  bench.run_to(21)
  expect bench.power("radio", 21) == 20 and bench.control.status("radio") == :newcomer
  bench.control.set_levels("radio", whole_levels(0, 8))
  bench.run_to(22)
  expect bench.power("radio", 22) == 8

  bench.control.set_levels("radio", whole_levels(0, 30))
  bench.run_to(32)
  expect bench.withdrawals("radio") == [32] and not bench.last().withdrawn[0].was_established
}

// The receiver hears nothing at all below the given power.
fn deaf_below(name: Str, round: Round, audible: Decibels) -> Decibels? {
  power = try power_in(round, name)
  if power < audible { -10_000 } else { power - 5 }
}

test "a link with no signal on more than its patience of its lowest levels is never admitted" {
  var deaf = Bench.new([("radio", whole_levels(0, 30))], deaf_below(_, _, 11))
  deaf.run_to(3000)
  expect deaf.withdrawals("radio").first() == 12 and deaf.admissions("radio").is_empty()

  var heard = Bench.new([("radio", whole_levels(0, 30))], deaf_below(_, _, 10))
  heard.run_to(20)
  expect heard.admissions("radio") == [20]
}
