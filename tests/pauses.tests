// A pause doesn't cost any link its place or its target.

import loudenough { Controller, Decibels, Round, Settings }
import ./bench { Bench, power_in, power_plus_3 }
import ./helpers { step, whole_levels, with_pinned_link_and_newcomer }

// "old" and "new" can't both fit. "third" hears neither, and has little headroom.
fn rival_links(name: Str, round: Round) -> Decibels? {
  own = try power_in(round, name)
  match name {
    "old" => own + (power_in(round, "new").map(new => min(13, 19 - new)) else 13)
    "new" => power_in(round, "old").map(other => own - 1 - other) else (own + 14)
    else => if round.number == 1 { 13 } else { 10.1 }
  }
}

// "a" is the only interference at "b".
fn b_hears_a(name: Str, round: Round) -> Decibels? {
  if name == "a" { return 13 }
  own = try power_in(round, name)
  power_in(round, "a").map(other => own + 3 - other) else (own + 20)
}

// "radio" is the only interference at "fixed".
fn fixed_hears_radio(name: Str, round: Round) -> Decibels? {
  if name == "radio" { power_plus_3(name, round) } else { 21 - (power_in(round, "radio") else 0) }
}

test "a newcomer that doesn't fit isn't admitted while a neighbor pauses" {
  var bench = Bench.new([("old", [0])], rival_links)
  bench.run_to(2)
  bench.control.join("new", whole_levels(0, 30), 10)
  bench.run_to(4)
  bench.control.set_levels("old", [0.25])
  bench.run_to(5, unheard: ["old"])
  expect bench.power("old", 5) is none and bench.control.status("old") == :established

  bench.run_to(3000)
  expect bench.power("old", 6) == 0.25
  expect bench.admissions("old") == [2] and bench.withdrawals("old").is_empty()
  expect bench.admissions("new").is_empty() and bench.withdrawals("new").first() == 24
}

test "a link doesn't drop for what it measured while a neighbor paused" {
  var bench = Bench.new([("a", [0]), ("b", whole_levels(0, 30))], b_hears_a)
  bench.run_to(20)
  bench.control.set_levels("a", [0.25])
  bench.run_to(21, unheard: ["a"])
  expect bench.power("a", 21) is none and bench.control.status("a") == :established

  bench.run_to(22)
  expect bench.power("a", 22) == 0.25 and bench.power("b", 21) == 10 and bench.power("b", 22) == 10
}

test "a link that's refused a rise comes back as a newcomer, and is the one to go" {
  var bench = Bench.new([("radio", whole_levels(0, 30)), ("fixed", [0])], fixed_hears_radio)
  bench.run_to(20)
  expect bench.power("radio", 20) == 10 and bench.control.status("radio") == :established
  bench.control.set_levels("radio", whole_levels(15, 30))
  bench.run_to(21, unheard: if each(true, false) { [] } else { ["radio"] })
  expect bench.power("radio", 21) is none and bench.control.status("radio") == :newcomer

  bench.run_to(3000)
  expect bench.power("radio", 22) == 15 and bench.withdrawals("radio").first() == 23
  expect not bench.round(23).withdrawn[0].was_established and bench.withdrawals("fixed").is_empty()
}

test "a link that's refused a rise is admitted again if it fits" {
  var bench = Bench.new([("old", [0]), ("third", [0])], rival_links)
  bench.run_to(2)
  bench.control.join("new", whole_levels(0, 30), 10)
  bench.run_to(4)
  bench.control.set_levels("old", [0.25])
  bench.run_to(5)
  expect bench.power("old", 5) is none and bench.control.status("old") == :newcomer

  bench.run_to(3000)
  expect bench.power("old", 6) == 0.25
  expect bench.admissions("old") == [2, 7] and bench.withdrawals("old").is_empty()
  expect bench.admissions("new").is_empty() and bench.withdrawals("new").first() == 16
}

// "a" has just begun a pause, in the zone "x". "b" is established at 3, and "new" is a newcomer.
// Those two have the given zone.
fn with_pause(zone: Str) -> Controller {
  var control = Controller.new(Settings { margin: 3 })
  control.join("a", [0], 10, ["x"])
  control.join("b", whole_levels(0, 30), 10, [zone])
  control.join("new", [0], 10, [zone])
  _ = control.advance()
  _ = step(edit control, [("a", 20), ("b", 13)])
  _ = step(edit control, [("a", 20), ("b", 10)])
  control.set_levels("a", [0.25])
  expect step(edit control, [("b", 13)]).powers.values() == [none, 3, 0]
  control
}

test "a pause affects only the reports of its neighbors" {
  (zone, is_held) = each(("x", true), ("y", false))
  var control = with_pause(zone)
  round = step(edit control, [("b", 20), ("new", 20)])
  expect round.admitted.is_empty() == is_held and round.powers["b"] == if is_held { 3 } else { 0 }
}

test "a report that's taken in a pause still makes a link rise" {
  var control = with_pause("x")
  expect step(edit control, [("b", 9)]).powers["b"] == 6
}

test "a pause ends for the reports that follow if the link leaves" {
  var control = with_pause("x")
  expect control.report("b", control.round, 20)
  control.leave("a")
  round = step(edit control, [("new", 20)])
  expect round.admitted == ["new"] and round.powers["b"] == 3
}

test "a stalled newcomer waits out a neighbor's pause" {
  var control = with_pinned_link_and_newcomer()
  for _ in 0..9 { _ = step(edit control, [("old", 10.5), ("new", 12)]) }
  control.set_levels("old", [0.25])
  expect step(edit control, [("new", 12)]).powers["old"] is none
  _ = step(edit control, [("new", 12)])
  expect control.status("new") == :newcomer
  expect step(edit control, [("old", 10.5), ("new", 12)]).admitted == ["new"]
}
