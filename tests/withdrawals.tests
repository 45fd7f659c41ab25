import loudenough { Controller, Decibels, Settings }
import ./helpers { join, step, until_withdrawal, with_established, with_newcomers }
import ./helpers { with_pinned_link_and_newcomer, withdrawn_names }

test "a stalled newcomer is silent until its retry round, and then starts from the bottom" {
  var control = with_newcomers([], ["a"])
  (count, round) = until_withdrawal(edit control, [("a", 5)])
  expect count == 11 and round.powers["a"] is none and not round.withdrawn[0].was_established

  retry_round = round.withdrawn[0].retry_round
  expect control.status("a") == :withdrawn(retry_round)
  while control.round < retry_round - 1 { expect control.advance().powers["a"] is none }
  expect control.advance().powers["a"] == 0 and control.status("a") == :newcomer
}

test "slow progress is still progress, but a crawl isn't" {
  var slow = with_newcomers([], ["a"]), crawling = with_newcomers([], ["a"])
  for i in 0..100 {
    expect step(edit slow, [("a", Decibels.units(5 * i))]).withdrawn.is_empty()
  }

  for i in 0..=10 { _ = step(edit crawling, [("a", Decibels.units(4 * i))]) }
  expect crawling.status("a") is :withdrawn(_)
}

test "a newcomer that's never heard withdraws" {
  var control = with_newcomers([], ["a"])
  expect until_withdrawal(edit control, []).0 == 10
}

test "a newcomer that stalls at its bare target is admitted" {
  var control = with_newcomers([], ["a"])
  for _ in 0..10 { _ = step(edit control, [("a", 9.9)]) }
  round = step(edit control, [("a", 10)])
  expect round.admitted == ["a"] and round.withdrawn.is_empty()
}

test "a newcomer that stalls at its bare target is admitted even as another withdraws" {
  var control = with_newcomers([], ["a", "b"])
  round = until_withdrawal(edit control, [("a", 10), ("b", 0)]).1
  expect round.admitted == ["a"] and control.status("a") == :established
  expect withdrawn_names(round) == ["b"]
}

test "the worse half of the stalled newcomers goes, and the rest get more time" {
  var control = with_newcomers([], ["a", "b", "c", "d"])
  first = until_withdrawal(edit control, [("a", 1), ("b", 5), ("c", 4)]).1
  expect withdrawn_names(first) == ["d"]
  (count, second) = until_withdrawal(edit control, [("a", 1), ("b", 5), ("c", 4)])
  expect count == 10 and withdrawn_names(second) == ["a", "c"]
}

test "in a tie, the last to join withdraws" {
  var control = with_newcomers([], ["a", "b"])
  expect withdrawn_names(until_withdrawal(edit control, [("a", 5), ("b", 5)]).1) == ["b"]
}

test "newcomers go at once if an established link is short at its highest level" {
  var control = with_pinned_link_and_newcomer()
  expect withdrawn_names(step(edit control, [("old", 9.99), ("new", 30)])) == ["new"]
}

test "newcomers go first, and then established links go one at a time, the worst first" {
  var control = with_newcomers(["a", "b", "fine"], ["x", "y"])
  short: [(Str, Decibels)] = [("a", 2), ("b", 3), ("fine", 13)]
  first = until_withdrawal(edit control, short + [("x", 20), ("y", 0)]).1
  expect withdrawn_names(first) == ["x", "y"]

  (count, second) = until_withdrawal(edit control, short)
  expect count == 10 and withdrawn_names(second) == ["a"] and second.withdrawn[0].was_established
  expect withdrawn_names(until_withdrawal(edit control, short[1..]).1) == ["b"]
}

test "an established link isn't withdrawn for going unmeasured" {
  var control = with_established(["a"])
  for _ in 0..10 { _ = step(edit control, [("a", 0)]) }
  for _ in 0..100 { expect control.advance().withdrawn.is_empty() }
}

test "a link that's climbing out of a second fade hasn't stalled" {
  var control = with_established(["a"])
  _ = step(edit control, [("a", 9)])
  for ratio in -10..10 {
    expect step(edit control, [("a", Decibels(ratio))]).withdrawn.is_empty()
  }
}

test "a ratio that swings below its target stalls all the same" {
  var control = with_established(["a"])
  for i in 0..25 {
    if control.status("a") != :established { break }
    _ = step(edit control, [("a", if i % 2 == 0 { 8 } else { -8 })])
  }

  expect control.status("a") is :withdrawn(_)
}

// Lets the newcomer "a" stall, waits until it's back, and returns how long it rested.
fn next_rest(edit control: Controller) -> Int {
  withdrawn_in = until_withdrawal(edit control, [("a", 0)]).1.number
  while control.advance().powers["a"] is none {}
  control.round - withdrawn_in
}

test "rests double up to the longest, and start over once a link is admitted" (seed: Int) {
  var control = Controller.new(Settings { margin: 3, first_rest: 8, longest_rest: 50, seed })
  join(edit control, "a")
  _ = control.advance()
  for limit in [8, 16, 32, 50, 50] { expect limit / 2 <= next_rest(edit control) <= limit }
  expect step(edit control, [("a", 13)]).admitted == ["a"]
  expect 4 <= next_rest(edit control) <= 8
}

test "a newcomer that deafens an established link altogether withdraws, and isn't admitted" {
  var control = with_newcomers(["old"], ["new"])
  (count, round) = until_withdrawal(edit control, [("new", 30)])
  expect withdrawn_names(round) == ["new"] and not round.withdrawn[0].was_established
  expect count == 9  // The first of its ten unmeasured rounds was before the newcomer's start.

  // If the link stays unheard, the newcomer wasn't the cause.
  while control.advance().powers["new"] is none {}
  expect step(edit control, [("new", 30)]).admitted == ["new"]
}

test "links that withdraw together don't all come back together" {
  var control = with_newcomers([], ["a", "b", "c", "d", "e", "f"])
  retry_rounds = until_withdrawal(edit control, []).1.withdrawn.map(each => each.retry_round)
  expect retry_rounds.size == 3 and Set.of(retry_rounds).size > 1
}
