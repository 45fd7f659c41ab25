// A link pauses if it can't rise to any of its new levels. That costs no link its place or its
// target.

import loudenough { Controller, Decibels, Round, Settings, Status }
import ./bench { Bench, fixed_hears_radio, power_in, power_plus_3, with_radios }
import ./helpers { join, step, until_withdrawal, whole_levels, with_established }
import ./helpers { with_pinned_link_and_newcomer, withdrawn_names }

test "an unmeasured link whose levels are all higher pauses, and keeps its status" {
  (power, status) = each((10, Status.established), (4, Status.newcomer))
  var bench = with_radios(power: power)
  bench.control.set_levels("radio", whole_levels(20, 30))
  paused = bench.step([])
  expect paused.powers["radio"] is none and paused.withdrawn.is_empty()
  expect bench.control.status("radio") == status
  expect not bench.control.report("radio", paused.number, 13)

  expect bench.step([]).powers["radio"] == 20 and bench.control.status("radio") == status
}

test "a link that's given levels while it pauses starts on the lowest of them" {
  var bench = with_radios()
  bench.control.set_levels("radio", [20])
  expect bench.step([]).powers["radio"] is none
  bench.control.set_levels("radio", whole_levels(7, 30))
  expect bench.step([]).powers["radio"] == 7
}

test "the end of a pause is a start, which the neighbors have to measure before anyone rises" {
  var bench = with_radios(["radio", "other"])
  bench.control.set_levels("radio", [11])
  expect bench.step([("other", 13)]).powers.values() == [none, 10]
  expect bench.step([("other", 13)]).powers.values() == [11, 10]
  bench.control.set_levels("radio", [11, 12])
  expect bench.step([("radio", 12)]).powers.values() == [11, 10]
  expect bench.step([("radio", 12), ("other", 13)]).powers.values() == [12, 10]
}

test "a displaced link pauses if a neighbor can't bear its lowest level, unless it needs a rescue" {
  (own, other, rises) = each((13, 20, true), (13, 19, false), (9, 10, true))
  var bench = with_radios(["radio", "other"])
  bench.control.set_levels("radio", whole_levels(20, 30))
  round = bench.step([("radio", Decibels(own)), ("other", Decibels(other))])
  expect round.powers["radio"] == if rises { 20 } else { none }
  expect round.withdrawn.is_empty()
  expect bench.control.status("radio") == if rises { :established } else { :newcomer }
}

test "an unmeasured link stays established as it pauses if the others can bear its lowest level" {
  (lowest, other, status) = each(
    (13, 13, Status.established),
    (14, 13, Status.newcomer),

    // The other link rises by 1 dB, or drops by 3.
    (13, 12, Status.established),
    (13, 16, Status.established),
    (14, 16, Status.newcomer),
  )
  var bench = with_radios(["radio", "other"])
  bench.control.set_levels("radio", whole_levels(lowest, 30))
  expect bench.step([("other", Decibels(other))]).powers["radio"] is none
  expect bench.control.status("radio") == status
}

test "a link that becomes a newcomer counts toward a stall afresh, from its pause" {
  var bench = with_radios(["radio", "other"])
  for _ in 0..5 { _ = bench.step([("radio", 9), ("other", 13)]) }
  bench.control.set_levels("radio", [50])
  _ = bench.step([("other", 13)])
  (count, round) = until_withdrawal(edit bench.control, [("other", 13)])
  expect count == 10 and withdrawn_names(round) == ["radio"]
}

test "a link that becomes a newcomer doesn't undo a neighbor's withdrawal in that round" {
  var bench = with_radios(["radio", "other", "failing"])
  ratios: [(Str, Decibels)] = [("other", 13), ("failing", 5)]
  for _ in 0..10 { _ = bench.step(ratios + [("radio", 13)]) }
  bench.control.set_levels("radio", [20])
  expect withdrawn_names(bench.step(ratios)) == ["failing"]
  expect bench.control.status("radio") == :newcomer
}

test "links that become newcomers one after another don't keep a dead receiver protected" {
  names: [Str] = ["0", "1", "2", "3"]
  var control = with_established(["dead"] + names)
  _ = step(edit control, [("dead", 9)])
  for count in 1..=21 {
    if count is 9 | 13 | 17 { control.set_levels(names[(count - 9) / 4], [25]) }
    if count == 21 { join(edit control, "new") }
    for name in names { _ = control.report(name, control.round, 13) }
    _ = control.advance()
  }

  expect control.status("0") is :withdrawn(_) and control.status("new") == :newcomer
}

// "old" and "new" can't both fit. "third" hears neither, and has little headroom.
fn rival_links(name: Str, round: Round) -> Decibels? {
  own = try power_in(round, name)
  match name {
    "old" => own + (power_in(round, "new").map(new => min(13, 19 - new)) else 13)
    "new" => power_in(round, "old").map(other => own - 1 - other) else (own + 14)
    else => if round.number == 1 { 13 } else { 10.1 }
  }
}

test "a newcomer that doesn't fit isn't admitted while a neighbor pauses" {
  var bench = Bench.new([("old", [0])], rival_links)
  bench.run_to(2)
  bench.control.join("new", whole_levels(0, 30), 10)
  bench.run_to(4)
  bench.control.set_levels("old", [0.25])
  bench.run_to(5, unheard: ["old"])
  expect bench.power("old", 5) is none and bench.control.status("old") == :established

  bench.run_to(3000)
  expect bench.power("old", 6) == 0.25
  expect bench.admissions("old") == [2] and bench.withdrawals("old").is_empty()
  expect bench.admissions("new").is_empty() and bench.withdrawals("new").first() == 24
}

// "a" is the only interference at "b".
fn b_hears_a(name: Str, round: Round) -> Decibels? {
  if name == "a" { return 13 }
  own = try power_in(round, name)
  power_in(round, "a").map(other => own + 3 - other) else (own + 20)
}

test "a link doesn't drop for what it measured while a neighbor paused" {
  var bench = Bench.new([("a", [0]), ("b", whole_levels(0, 30))], b_hears_a)
  bench.run_to(20)
  bench.control.set_levels("a", [0.25])
  bench.run_to(21, unheard: ["a"])
  expect bench.power("a", 21) is none and bench.control.status("a") == :established

  bench.run_to(22)
  expect bench.power("a", 22) == 0.25 and bench.power("b", 21) == 10 and bench.power("b", 22) == 10
}

test "a link that's refused a rise comes back as a newcomer, and is the one to go" {
  var bench = Bench.new([("radio", whole_levels(0, 30)), ("fixed", [0])], fixed_hears_radio)
  bench.run_to(20)
  expect bench.power("radio", 20) == 10 and bench.control.status("radio") == :established
  bench.control.set_levels("radio", whole_levels(15, 30))
  bench.run_to(21, unheard: if each(true, false) { [] } else { ["radio"] })
  expect bench.power("radio", 21) is none and bench.control.status("radio") == :newcomer

  bench.run_to(3000)
  expect bench.power("radio", 22) == 15 and bench.withdrawals("radio").first() == 23
  expect not bench.round(23).withdrawn[0].was_established and bench.withdrawals("fixed").is_empty()
}

test "a link that's refused a rise is admitted again if it fits" {
  var bench = Bench.new([("old", [0]), ("third", [0])], rival_links)
  bench.run_to(2)
  bench.control.join("new", whole_levels(0, 30), 10)
  bench.run_to(4)
  bench.control.set_levels("old", [0.25])
  bench.run_to(5)
  expect bench.power("old", 5) is none and bench.control.status("old") == :newcomer

  bench.run_to(3000)
  expect bench.power("old", 6) == 0.25
  expect bench.admissions("old") == [2, 7] and bench.withdrawals("old").is_empty()
  expect bench.admissions("new").is_empty() and bench.withdrawals("new").first() == 16
}

// "a" has just begun a pause, in the zone "x". "b" is established at 3, and "new" is a newcomer.
// Those two have the given zone.
fn with_pause(zone: Str) -> Controller {
  var control = Controller.new(Settings { margin: 3 })
  control.join("a", [0], 10, ["x"])
  control.join("b", whole_levels(0, 30), 10, [zone])
  control.join("new", [0], 10, [zone])
  _ = control.advance()
  _ = step(edit control, [("a", 20), ("b", 13)])
  _ = step(edit control, [("a", 20), ("b", 10)])
  control.set_levels("a", [0.25])
  expect step(edit control, [("b", 13)]).powers.values() == [none, 3, 0]
  control
}

test "a pause affects only the reports of its neighbors" {
  (zone, is_held) = each(("x", true), ("y", false))
  var control = with_pause(zone)
  round = step(edit control, [("b", 20), ("new", 20)])
  expect round.admitted.is_empty() == is_held and round.powers["b"] == if is_held { 3 } else { 0 }
}

test "a report that's taken in a pause still makes a link rise" {
  var control = with_pause("x")
  expect step(edit control, [("b", 9)]).powers["b"] == 6
}

test "a pause ends for the reports that follow if the link leaves" {
  var control = with_pause("x")
  expect control.report("b", control.round, 20)
  control.leave("a")
  round = step(edit control, [("new", 20)])
  expect round.admitted == ["new"] and round.powers["b"] == 3
}

test "a stalled newcomer waits out a neighbor's pause" {
  var control = with_pinned_link_and_newcomer()
  for _ in 0..9 { _ = step(edit control, [("old", 10.5), ("new", 12)]) }
  control.set_levels("old", [0.25])
  expect step(edit control, [("new", 12)]).powers["old"] is none
  _ = step(edit control, [("new", 12)])
  expect control.status("new") == :newcomer
  expect step(edit control, [("old", 10.5), ("new", 12)]).admitted == ["new"]
}

// "third" is at risk for round 13 alone, which is the one in which "new" stalls.
fn brief_risk(name: Str, round: Round) -> Decibels? {
  match name {
    "old" => if round.number <= 2 { 13 } else { 10.5 }
    "third" => if round.number == 13 { 9 } else { 13 }
    else => 12
  }
}

test "a stalled newcomer waits out a pause though a neighbor is at risk, but not the risk alone" {
  has_pause = each(false, true)
  var bench = Bench.new([("old", [0]), ("third", whole_levels(0, 30))], brief_risk)
  bench.run_to(2)
  join(edit bench.control, "new")
  bench.run_to(12)
  if has_pause {
    bench.control.set_levels("old", [0.25])
    bench.run_to(13, unheard: ["old"])
    expect bench.power("old", 13) is none
  }

  bench.run_to(15)
  expect bench.withdrawals("new") == if has_pause { [] } else { [14] }
  expect bench.admissions("new") == if has_pause { [15] } else { [] }
}

// "a" and "weak" have their margins, whatever the others do.
fn two_zones(name: Str, round: Round) -> Decibels? {
  if name is "a" | "weak" { 13 } else { power_plus_3(name, round) }
}

test "a report that's taken in a pause makes the neighbors give way, unless they're beside it too" {
  var bench = Bench.new([], two_zones)
  bench.control.join("a", [0], 10, ["x"])
  bench.control.join("weak", [0], 10, ["x", "y"])
  bench.control.join("near", whole_levels(0, 30), 10, ["x"])
  bench.control.join("far", whole_levels(0, 30), 10, ["y"])
  bench.run_to(20)
  expect bench.last().powers.values() == [0, 0, 10, 10]
  expect ["near", "far"].all(name => bench.control.status(name) == :established)

  bench.control.set_levels("a", [0.25])
  bench.run_to(21, unheard: ["a"])
  expect bench.power("a", 21) is none
  bench.report(unheard: ["weak"])
  round = bench.step([("weak", 9)])
  expect round.number == 22 and round.powers["far"] == 7 and round.powers["near"] == 10
}
