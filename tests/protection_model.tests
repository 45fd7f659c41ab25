// Checks how long a quiet link stays protected against a plain model.

import loudenough { Controller, Decibels, Settings }
import random
import ./helpers { step, withdrawn_names }

// An established link's protection, in rooms in which nobody rises.
type Listener {
  is_protected: Bool = true,
  is_at_risk: Bool = false,

  // For each round since it was last measured, whether a newcomer was on the air.
  unmeasured: List<Bool> = [],
}

fn Listener.needs_room(self, patience: Int) -> Bool { @is_at_risk and @unmeasured.size >= patience }

fn Listener.end_round(edit self, has_start: Bool, patience: Int) {
  had_its_time = not @is_at_risk or not @unmeasured.last_items(patience).has(true)
  if @unmeasured.size >= patience and had_its_time { @is_protected = false }
  @is_at_risk = @is_protected and (@is_at_risk or has_start)
}

// Newcomers join and leave at any time. They're mostly unheard, so that they linger, and they leave
// once they're admitted or withdrawn, so that "old" is the only link that can be at risk.
test "a quiet link holds newcomers back for just as long as a plain model says" (seed: Int) {
  var rng = random.new(seed), model = Listener {}, others = List<Text>()
  patience = rng.between(1, 5)
  var control = Controller.new(Settings { margin: 3, patience })
  control.join("old", [0], 10)
  _ = control.advance()
  expect step(edit control, [("old", 13)]).admitted == ["old"]

  for number in 0..300 {
    had_newcomer = others.any(name => control.status(name) == :newcomer)
    if rng.chance(0.2) and others.pop() is some(name) { control.leave(name) }
    if rng.chance(0.4) {
      control.join("{number}", [0], 10)
      others.push("{number}")
    }

    if rng.chance(0.15) {
      expect control.report("old", control.round, 13)
      model = Listener {}
    } else {
      model.unmeasured.push(had_newcomer)
    }

    waiting = others.filter(name => control.status(name) == :waiting)
    newcomers = others.filter(name => control.status(name) == :newcomer)
    heard = newcomers.filter(_ => rng.chance(0.3))
    round = step(edit control, heard.map(name => (name, Decibels(13))))
    expect waiting.all(name => (round.powers[name] is none) == model.is_at_risk)
    expect round.admitted == if model.is_at_risk { [] } else { heard }
    if model.needs_room(patience) { expect withdrawn_names(round) == newcomers }
    model.end_round(not waiting.is_empty() and not model.is_at_risk, patience)

    for name in round.admitted + withdrawn_names(round) {
      control.leave(name)
      others.retain(other => other != name)
    }
  }
}
