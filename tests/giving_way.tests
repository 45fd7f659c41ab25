// Links give up their margins to save one that's below its target at its highest level.

import loudenough { Controller, Decibels, Round }
import ./helpers { join, step, with_pinned_link_and_established, withdrawn_names }

// Runs a round in which "pinned" loses whatever "near" gains, and "new" costs "near" 1.1 dB.
fn step_with_newcomer(edit control: Controller, last: Round) -> Round {
  near = last.powers["near"] else panic("it's never withdrawn")
  is_new_on_air = control.report("new", control.round, 0)
  loss: Decibels = if is_new_on_air { 1.1 } else { 0 }
  step(edit control, [("pinned", 10.5 - near), ("near", 11 + near - loss)])
}

test "a link isn't withdrawn so that a rescued neighbor can keep its margin" {
  var control = with_pinned_link_and_established(["near"], 0)
  join(edit control, "new")
  var round = step(edit control, [("pinned", 10.5), ("near", 11)])
  expect round.powers["new"] == 0 and round.powers["near"] == 0

  round = step_with_newcomer(edit control, round)
  expect round.powers["near"] == 3
  round = step_with_newcomer(edit control, round)
  expect withdrawn_names(round) == ["new"] and round.powers["near"] == 3
  round = step_with_newcomer(edit control, round)
  expect round.powers["near"] == 0

  var retries = 0
  for _ in 0..1000 {
    round = step_with_newcomer(edit control, round)
    expect control.status("pinned") == :established and control.status("near") == :established
    retries += round.withdrawn.size
  }

  expect retries >= 4
}

test "measured links drop toward their bare targets, by at most the margin" {
  var control = with_pinned_link_and_established(["a", "b", "c", "d"], 10)
  round = step(edit control, [("pinned", 9), ("a", 16), ("b", 11.5), ("c", 10.9)])
  expect round.powers.values() == [0, 7, 9, 10, 10]
}

test "a rescue stops at the bare target, and a link that gives way allows for it" {
  var control = with_pinned_link_and_established(["a", "b"], 10)
  round = step(edit control, [("pinned", 9), ("a", 9.5), ("b", 12.5)])
  expect round.powers["a"] == 11 and round.powers["b"] == 9
}

test "a hopeless link goes as soon as it stalls, and the others take their margins back" {
  var control = with_pinned_link_and_established(["a"], 10), power: Decibels = 10
  for count in 1..=11 {
    round = step(edit control, [("pinned", 5), ("a", power + 3)])
    power = round.powers["a"] else panic("it meets its target")
    expect power == 7 and withdrawn_names(round) == if count == 11 { ["pinned"] } else { [] }
  }

  expect step(edit control, [("a", 10)]).powers["a"] == 10
}

test "nobody gives way while there's a newcomer to withdraw" {
  var control = with_pinned_link_and_established(["a"], 10)
  join(edit control, "new")
  _ = step(edit control, [("pinned", 13), ("a", 13)])
  round = step(edit control, [("pinned", 9), ("a", 13), ("new", 0)])
  expect withdrawn_names(round) == ["new"] and round.powers["a"] == 10
  expect step(edit control, [("pinned", 10), ("a", 13)]).powers["a"] == 10
}

test "nobody gives way to a link that can still rise, or on an old measurement" {
  var control = with_pinned_link_and_established(["a", "b"], 10)
  round = step(edit control, [("pinned", 13), ("a", 9.5), ("b", 13)])
  expect round.powers["a"] == 13 and round.powers["b"] == 10

  _ = step(edit control, [("pinned", 9)])
  expect step(edit control, [("a", 13), ("b", 13)]).powers.values() == [0, 13, 10]
}
