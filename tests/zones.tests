// Links that say which zones they're in answer only to their neighbors.

import loudenough { Controller, Decibels, Settings }
import ./helpers { step, until_withdrawal, whole_levels, withdrawn_names }

// Returns a controller with a margin of 3 dB, whose links have the single level 0 and have just
// come on the air.
fn with_fixed_links(links: [(Str, List<Text>)]) -> Controller {
  var control = Controller.new(Settings { margin: 3 })
  for (name, zones) in links { control.join(name, [0], 10, zones) }
  _ = control.advance()
  control
}

test "a stalled established link withdraws unless a neighbor that's worse off does" {
  for (a, b, expected) in [(7, 8, "a c"), (8, 7, "b")] {
    var control = with_fixed_links([("a", ["x"]), ("b", ["x", "y"]), ("c", ["y"])])
    expect step(edit control, [("a", 13), ("b", 13), ("c", 13)]).admitted == ["a", "b", "c"]
    (count, round) =
      until_withdrawal(edit control, [("a", Decibels(a)), ("b", Decibels(b)), ("c", 9)])
    expect count == 11 and withdrawn_names(round).join(" ") == expected
  }
}

test "a stalled newcomer withdraws unless half of its stalled neighbors do" {
  var control =
    with_fixed_links([("a", ["x"]), ("b", ["x"]), ("c", ["x", "y"]), ("d", ["y"]), ("e", ["z"])])
  (count, round) =
    until_withdrawal(edit control, [("a", 1), ("b", 2), ("c", 3), ("d", 4), ("e", 5)])
  expect count == 11 and withdrawn_names(round) == ["a", "b", "d", "e"]
}

test "newcomers that are sent away count toward the half only if they had stalled" {
  for (has_stalled, expected) in [(true, "sent"), (false, "sent other")] {
    var control = with_fixed_links([("old", ["x"])])
    control.join("sent", [0], 10, ["x", "y"])
    control.join("other", [0], 10, ["y"])
    _ = step(edit control, [("old", 13)])
    for _ in 0..10 {
      _ = step(edit control, [("old", 13), ("sent", 5), ("other", 1)])
    }

    sent: Decibels = if has_stalled { 5 } else { 6 }
    round = step(edit control, [("old", 9), ("sent", sent), ("other", 1)])
    expect withdrawn_names(round).join(" ") == expected
  }
}

// Returns a controller with a margin of 3 dB, in which "pinned" is established in zone x, and has
// the single level 0. The other links have every whole level from 0 to 30, and have just started.
fn with_newcomers_in_zones(links: [(Str, List<Text>)]) -> Controller {
  var control = with_fixed_links([("pinned", ["x"])])
  for (name, zones) in links { control.join(name, whole_levels(0, 30), 10, zones) }
  expect step(edit control, [("pinned", 13)]).admitted == ["pinned"]
  control
}

// "a" is in x and y, "b" in y, and "c" in z. All are established at power 10.
fn with_three_rooms() -> Controller {
  var control = with_newcomers_in_zones([("a", ["x", "y"]), ("b", ["y"]), ("c", ["z"])])
  for level in 0..=10 {
    ratio = Decibels(level + 3)
    _ = step(edit control, [("pinned", 13), ("a", ratio), ("b", ratio), ("c", ratio)])
  }

  expect ["a", "b", "c"].all(name => control.status(name) == :established)
  control
}

test "a link with little headroom doesn't hold back a newcomer in another zone" {
  var control = with_newcomers_in_zones([("new", [each("y", "X", "x ", "")])])
  for power in 0..=10 {
    round = step(edit control, [("pinned", 10.5), ("new", Decibels(power + 3))])
    expect round.powers["new"] == Decibels(min(power + 1, 10))
    expect round.admitted.has("new") == (power == 10)
  }
}

test "it does hold back one that shares a zone with it, or has none" {
  choices: List<List<Text>> = [["x"], ["y", "x"], ["x", "y", "x"], []]
  var control = with_newcomers_in_zones([("new", choices[each(0..4)])])
  for count in 1..=11 {
    round = step(edit control, [("pinned", 10.5), ("new", 3)])
    expect round.powers["new"] == if count < 11 { 0 } else { none }
  }
}

test "what a neighbor can bear counts the rise that its own neighbors allow it" {
  var tight = with_three_rooms(), looser = with_three_rooms()
  others: [(Str, Decibels)] = [("a", 11), ("b", 10), ("c", 10)]
  expect step(edit tight, others + [("pinned", 10.5)]).powers.values() == [0, 10, 11, 13]
  expect step(edit looser, others + [("pinned", 11)]).powers.values() == [0, 11, 12, 13]
}

test "only neighbors give way, and a drop allows only for its own neighbors' rises" {
  var steady = with_three_rooms(), rising = with_three_rooms()
  others: [(Str, Decibels)] = [("pinned", 9), ("a", 13), ("c", 10)]
  expect step(edit steady, others + [("b", 13)]).powers.values() == [0, 7, 10, 13]
  expect step(edit rising, others + [("b", 11)]).powers.values() == [0, 9, 12, 13]
}

test "a withdrawal stops only its neighbors from rising" {
  var control = with_newcomers_in_zones([("near", ["x"]), ("far", ["y"]), ("anywhere", [])])
  first = step(edit control, [("pinned", 9), ("near", -15), ("far", -15), ("anywhere", -15)])
  expect withdrawn_names(first) == ["near", "anywhere"] and first.powers["far"] == 0
  for power in 0..10 {
    round = step(edit control, [("pinned", 9), ("far", Decibels(power - 15))])
    expect round.powers["far"] == Decibels(power + 1) and control.status("far") == :newcomer
    expect withdrawn_names(round) == if power == 9 { ["pinned"] } else { [] }
  }
}

test "a newcomer in another zone doesn't keep a dead receiver protected" {
  var control = with_fixed_links([("old", ["x"])]), events = List<Text>()
  expect step(edit control, [("old", 13)]).admitted == ["old"]
  control.join("a", [0], 10, ["x"])
  var round = step(edit control, [("old", 13)])
  expect round.number == 3 and round.powers["a"] == 0
  control.join("b", [0], 10, ["x"])
  control.join("far", whole_levels(0, 30), 10, ["y"])

  while round.number < 33 {
    for name in ["a", "b"] { _ = control.report(name, round.number, 13) }
    if round.powers.get("far") is some(some(power)) {
      expect control.report("far", round.number, power - 15)
    }

    waiting = ["b", "far"].filter(name => control.status(name) == :waiting)
    round = control.advance()
    for each in round.withdrawn { events.push("{round.number}: {each.name} is withdrawn") }
    for name in round.admitted { events.push("{round.number}: {name} is admitted") }
    for name in waiting {
      if round.powers[name] is not none { events.push("{round.number}: {name} starts") }
    }
  }

  expect events == [
    "4: far starts",
    "13: a is withdrawn",
    "24: b starts",
    "25: b is admitted",
    "33: far is admitted",
  ]
}

test "a link keeps its zones when it's withdrawn, and can join with others once it has left" {
  var control = with_newcomers_in_zones([("new", ["y"])])
  expect until_withdrawal(edit control, [("pinned", 10), ("new", 0)]).1.powers["new"] is none
  while step(edit control, [("pinned", 10)]).powers["new"] is none {}
  expect step(edit control, [("pinned", 10), ("new", 0)]).powers["new"] == 1

  control.leave("new")
  control.join("new", whole_levels(0, 30), 10, zones: ["x"])
  _ = step(edit control, [("pinned", 10)])
  expect step(edit control, [("pinned", 10), ("new", 0)]).powers["new"] == 0
}

test "a newcomer can disturb a link beyond its neighbors by way of a neighbor's rescue" {
  var control = with_newcomers_in_zones([("door", ["x", "y"])])
  control.join("new", [0], 10, ["y"])
  expect step(edit control, [("pinned", 10), ("door", 13)]).powers["new"] == 0
  expect step(edit control, [("pinned", 10), ("door", 9), ("new", 13)]).powers["door"] == 3
  expect step(edit control, [("pinned", 7), ("door", 12), ("new", 13)]).admitted == ["new"]
}

test "the links in README.md's zones climb together, and are all admitted on their 11th report" {
  var control = Controller.new(Settings { margin: 3 })
  levels = whole_levels(0, 30)
  control.join("printer", levels, 10, zones: ["office/hall"])
  control.join("door", levels, 10, zones: ["office/hall", "hall/lab"])
  control.join("scale", levels, 10, zones: ["hall/lab"])
  control.join("mower", levels, 10, zones: ["shed"])
  names = control.advance().powers.keys()
  for power in 0..=10 {
    round = step(edit control, names.map(name => (name[..], Decibels(power + 3))))
    expect round.powers.all((_, level) => level == Decibels(min(power + 1, 10)))
    expect round.admitted == if power == 10 { ["printer", "door", "scale", "mower"] } else { [] }
  }
}
