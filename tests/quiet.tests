// A link that goes quiet while it's at risk has time to be heard once the newcomers have gone.

import loudenough { Controller, Decibels, Settings }
import random
import ./helpers { step, withdrawn_names }

// "old" is admitted in round 2, "a" starts in round 3, and "b" joins during it. Each newcomer
// deafens "old", which otherwise reports in the rounds that `is_heard` picks. Returns what happens
// in rounds 4 to 25.
fn events_with_two_newcomers(is_heard: fn(Int) -> Bool) -> List<Text> {
  var control = Controller.new(Settings { margin: 3 }), events = List<Text>()
  control.join("old", [0], 10)
  _ = control.advance()
  expect step(edit control, [("old", 13)]).admitted == ["old"]
  control.join("a", [0], 10)
  expect step(edit control, [("old", 13)]).powers["a"] == 0
  control.join("b", [0], 10)

  while control.round < 25 {
    on_air = ["a", "b"].filter(name => control.status(name) == :newcomer)
    for name in on_air { expect control.report(name, control.round, 13) }
    if on_air.is_empty() and is_heard(control.round) {
      expect control.report("old", control.round, 13)
    }

    round = control.advance()
    expect control.status("old") == :established and round.powers["old"] == 0
    for each in round.withdrawn { events.push("{round.number}: {each.name} is withdrawn") }
    for name in round.admitted { events.push("{round.number}: {name} is admitted") }
    if control.status("b") == :newcomer and not on_air.has("b") {
      events.push("{round.number}: b starts")
    }
  }

  events
}

test "one lost report doesn't let a second newcomer drown a link" {
  expect events_with_two_newcomers(round => round != 13)
    == ["13: a is withdrawn", "15: b starts", "25: b is withdrawn"]
}

test "a dead receiver holds newcomers back for twice its patience" {
  expect events_with_two_newcomers(_ => false)
    == ["13: a is withdrawn", "24: b starts", "25: b is admitted"]
}

// A plain model of an established link's protection, for rooms in which nobody rises.
type Listener {
  is_protected: Bool = true,
  is_at_risk: Bool = false,

  // For each round since it was last measured, whether a newcomer was on the air.
  unmeasured: List<Bool> = [],
}

fn Listener.needs_room(self, patience: Int) -> Bool { @is_at_risk and @unmeasured.size >= patience }

fn Listener.end_round(edit self, has_start: Bool, patience: Int) {
  had_its_time = not @is_at_risk or not @unmeasured.last_items(patience).has(true)
  if @unmeasured.size >= patience and had_its_time { @is_protected = false }
  @is_at_risk = @is_protected and (@is_at_risk or has_start)
}

// Newcomers join and leave at any time. They're mostly unheard, so that they linger, and they leave
// once they're admitted or withdrawn, so that "old" is the only link that can be at risk.
test "a quiet link holds newcomers back for just as long as a plain model says" (seed: Int) {
  var rng = random.new(seed), model = Listener {}, others = List<Text>()
  patience = rng.between(1, 5)
  var control = Controller.new(Settings { margin: 3, patience })
  control.join("old", [0], 10)
  _ = control.advance()
  expect step(edit control, [("old", 13)]).admitted == ["old"]

  for number in 0..300 {
    had_newcomer = others.any(name => control.status(name) == :newcomer)
    if rng.chance(0.2) and others.pop() is some(name) { control.leave(name) }
    if rng.chance(0.4) {
      control.join("{number}", [0], 10)
      others.push("{number}")
    }

    if rng.chance(0.15) {
      expect control.report("old", control.round, 13)
      model = Listener {}
    } else {
      model.unmeasured.push(had_newcomer)
    }

    waiting = others.filter(name => control.status(name) == :waiting)
    newcomers = others.filter(name => control.status(name) == :newcomer)
    heard = newcomers.filter(_ => rng.chance(0.3))
    round = step(edit control, heard.map(name => (name, Decibels(13))))
    expect waiting.all(name => (round.powers[name] is none) == model.is_at_risk)
    expect round.admitted == if model.is_at_risk { [] } else { heard }
    if model.needs_room(patience) { expect withdrawn_names(round) == newcomers }
    model.end_round(not waiting.is_empty() and not model.is_at_risk, patience)

    for name in round.admitted + withdrawn_names(round) {
      control.leave(name)
      others.retain(other => other != name)
    }
  }
}
