import loudenough { Controller, Settings }
import ./helpers { join, step, with_established, with_pinned_link_and_newcomer }

test "a newcomer takes a step only if a link that can't rise could bear it" {
  var control = with_pinned_link_and_newcomer()
  expect step(edit control, [("old", 11), ("new", 0)]).powers["new"] == 1
  expect step(edit control, [("old", 10.99), ("new", 1)]).powers["new"] == 1
}

test "a link that can keep up doesn't hold a newcomer back" {
  var control = with_established(["old"])
  join(edit control, "new")
  _ = control.advance()
  round = step(edit control, [("old", 10), ("new", 0)])
  expect round.powers["old"] == 3 and round.powers["new"] == 1
}

test "links with no headroom rise together" {
  var control = with_established(["a", "b"])
  round = step(edit control, [("a", 10), ("b", 10)])
  expect round.powers["a"] == 3 and round.powers["b"] == 3
}

test "a link keeps up with one that's being rescued" {
  var control = with_established(["a", "b"])
  round = step(edit control, [("a", 8), ("b", 10)])
  expect round.powers["a"] == 3 and round.powers["b"] == 3
}

test "a newcomer's start has to be measured by the others before it rises" {
  var control = with_pinned_link_and_newcomer()
  expect step(edit control, [("new", 0)]).powers["new"] == 0
  expect step(edit control, [("old", 13), ("new", 0)]).powers["new"] == 1
}

test "an unmeasured link's last headroom is spent only once" {
  var control = with_pinned_link_and_newcomer()
  expect step(edit control, [("old", 12), ("new", 0)]).powers["new"] == 1
  expect step(edit control, [("new", 1)]).powers["new"] == 2
  expect step(edit control, [("new", 2)]).powers["new"] == 2
}

test "a link that's never measured stops holding the others back" {
  var control = with_established(["mute", "other"])
  _ = step(edit control, [("mute", 13), ("other", 10)])
  for _ in 0..10 {
    expect step(edit control, [("other", 11)]).powers["other"] == 3
  }

  round = step(edit control, [("other", 11)])
  expect round.powers["other"] == 5 and round.powers["mute"] == 0
}

test "nobody starts, rises or is admitted while an established link is below its target" {
  var control = with_established(["old"])
  join(edit control, "weak")
  join(edit control, "strong")
  _ = control.advance()
  join(edit control, "late")

  round = step(edit control, [("old", 9.99), ("weak", 0), ("strong", 20)])
  expect round.powers["old"] == 3 and round.powers["weak"] == 0 and round.powers["late"] is none
  expect round.admitted.is_empty()

  next = step(edit control, [("old", 13), ("weak", 0), ("strong", 20)])
  expect next.admitted == ["strong"] and next.powers["weak"] == 1 and next.powers["late"] == 0
}

test "one link's margin isn't bought with another's target, but its rescue may be" {
  var control = with_pinned_link_and_newcomer()
  expect step(edit control, [("old", 13), ("new", 13)]).admitted == ["new"]
  expect step(edit control, [("old", 11), ("new", 10)]).powers["new"] == 1
  expect step(edit control, [("old", 10), ("new", 11)]).powers["new"] == 1
  expect step(edit control, [("old", 10), ("new", 9)]).powers["new"] == 4
}

test "a link that's being admitted is already protected" {
  var control = Controller.new(Settings { margin: 3 })
  control.join("first", [0], 10)
  join(edit control, "second")
  _ = control.advance()
  round = step(edit control, [("first", 10.5), ("second", 0)])
  expect round.admitted == ["first"] and round.powers["second"] == 0
}

test "a link keeps its spare power while the others are rising" {
  var control = with_established(["a", "b"])
  _ = step(edit control, [("a", 10), ("b", 13)])
  expect step(edit control, [("a", 15), ("b", 12)]).powers["a"] == 2
}
