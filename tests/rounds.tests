import loudenough { Controller, Settings }
import ./helpers { join, step, with_established }

test "with no links, rounds are empty" {
  var control = Controller.new(Settings { margin: 3 })
  round = control.advance()
  expect round.number == 1 and round.powers.is_empty() and round.admitted.is_empty()
}

test "a newcomer starts at its lowest level, and rises one level at a time until it's admitted" {
  var control = Controller.new(Settings { margin: 3 })
  control.join("a", [-7, -10, -9, -6, -5, -4], 10)
  expect control.status("a") == :waiting
  expect control.advance().powers["a"] == -10 and control.status("a") == :newcomer
  expect step(edit control, [("a", -20)]).powers["a"] == -9
  expect step(edit control, [("a", 12.99)]).powers["a"] == -7 and control.status("a") == :newcomer

  round = step(edit control, [("a", 13)])
  expect round.admitted == ["a"] and round.powers["a"] == -7 and control.status("a") == :established
}

test "a newcomer at its highest level is admitted on its bare target, unless it must have margin" {
  must_have_margin = each(false, true)
  var control = Controller.new(Settings { margin: 3, must_have_margin })
  control.join("a", [0], 10)
  _ = control.advance()
  expect step(edit control, [("a", 9.99)]).admitted.is_empty()
  expect step(edit control, [("a", 10)]).admitted.is_empty() == must_have_margin
}

test "an established link is scaled to the lowest level that gives its target and margin" {
  var control = with_established(["a"])
  expect step(edit control, [("a", 11.5)]).powers["a"] == 2
  expect step(edit control, [("a", 13)]).powers["a"] == 2
  expect step(edit control, [("a", 13.99)]).powers["a"] == 2
  expect step(edit control, [("a", 14)]).powers["a"] == 1
  expect step(edit control, [("a", 16)]).powers["a"] == 0
}

test "a wild measurement moves a power by no more than the margin" {
  var control = with_established(["a"])
  expect step(edit control, [("a", -10_000)]).powers["a"] == 3
  expect step(edit control, [("a", -10_000)]).powers["a"] == 6
  expect step(edit control, [("a", 10_000)]).powers["a"] == 3
}

test "a measurement is used once, and a late one isn't used" {
  var control = with_established(["a"])
  join(edit control, "b")
  expect not control.report("b", control.round, 0)
  _ = control.advance()
  before = step(edit control, [("a", 12), ("b", 0)])
  expect before.powers["a"] == 1 and before.powers["b"] == 1

  expect not control.report("a", before.number - 1, 0)
  expect not control.report("b", before.number - 1, 0)
  expect control.advance().powers == before.powers
}

test "the last of a round's measurements counts" {
  var control = with_established(["a"])
  expect step(edit control, [("a", 5), ("a", 12)]).powers["a"] == 1
}

test "a link that leaves is forgotten, and the others keep their order" {
  var control = with_established(["a", "b", "c"])
  control.leave("a")
  expect control.status("a") is none and control.advance().powers.keys() == ["b", "c"]
  join(edit control, "a")
  expect control.status("a") == :waiting
}

test "a caller's mistakes are refused" {
  var control = with_established(["a"])
  expect control.join("a", [0], 10) fails :name_in_use("a")
  expect control.join("b", [], 10) fails :no_levels
  expect control.join("b", [0, 4], 10) fails :step_too_wide(0, 4)
  expect control.leave("b") fails :unknown_link("b")
  expect control.report("b", control.round, 0) fails :unknown_link("b")
  expect control.report("a", 3, 0) fails :future_round(3)
  expect control.status("a") == :established and control.advance().powers.keys() == ["a"]
}
