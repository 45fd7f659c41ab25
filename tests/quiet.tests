// A link that goes quiet while it's at risk has time to be heard once the newcomers have gone.

import loudenough { Controller, Settings }
import ./helpers { step }

// "old" is admitted in round 2, "a" starts in round 3, and "b" joins during it. Each newcomer
// deafens "old", which otherwise reports in the rounds that `is_heard` picks. Returns what happens
// in rounds 4 to 25.
fn events_with_two_newcomers(is_heard: fn(Int) -> Bool) -> List<Text> {
  var control = Controller.new(Settings { margin: 3 }), events = List<Text>()
  control.join("old", [0], 10)
  _ = control.advance()
  expect step(edit control, [("old", 13)]).admitted == ["old"]
  control.join("a", [0], 10)
  expect step(edit control, [("old", 13)]).powers["a"] == 0
  control.join("b", [0], 10)

  while control.round < 25 {
    on_air = ["a", "b"].filter(name => control.status(name) == :newcomer)
    for name in on_air { expect control.report(name, control.round, 13) }
    if on_air.is_empty() and is_heard(control.round) {
      expect control.report("old", control.round, 13)
    }

    round = control.advance()
    expect control.status("old") == :established and round.powers["old"] == 0
    for each in round.withdrawn { events.push("{round.number}: {each.name} is withdrawn") }
    for name in round.admitted { events.push("{round.number}: {name} is admitted") }
    if control.status("b") == :newcomer and not on_air.has("b") {
      events.push("{round.number}: b starts")
    }
  }

  events
}

test "one lost report doesn't let a second newcomer drown a link" {
  expect events_with_two_newcomers(round => round != 13)
    == ["13: a is withdrawn", "15: b starts", "25: b is withdrawn"]
}

test "a dead receiver holds newcomers back for twice its patience" {
  expect events_with_two_newcomers(_ => false)
    == ["13: a is withdrawn", "24: b starts", "25: b is admitted"]
}
