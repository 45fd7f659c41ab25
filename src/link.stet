// One link's state, and how it moves in a round.

import ./decibels { Decibels, Gain }
import ./ladder { Ladder }
import ./settings { Settings }

// A link that's waiting has joined, but hasn't been on the air yet.
pub type Status = waiting | newcomer | established

pub type Link {
  pub readonly ladder: Ladder,
  pub readonly target: Decibels,
  pub readonly status: Status = :waiting,

  // The ratio that was measured at this round's powers, if any was.
  pub readonly measured: Decibels? = none,
}

pub fn Link.new(take ladder: Ladder, target: Decibels) -> Link { Link { ladder, target } }

pub fn Link.is_on_air(self) -> Bool { @status is :newcomer | :established }

pub fn Link.power(self) -> Decibels? {
  if @is_on_air() { @ladder.power() } else { none }
}

pub fn Link.record(edit self, ratio: Decibels) { @measured = ratio }

pub fn Link.earns_admission(self) -> Bool {
  @status == :newcomer and @measured is some(ratio) and ratio >= @target
}

// Returns the rung that takes the link toward its target and margin, or its present rung if it
// shouldn't rise.
fn Link.raised_rung(self, margin: Gain) -> Size {
  ratio = @measured else return @ladder.rung
  rung = @ladder.rung_up(@target + margin - ratio, margin)
  match @status {
    :established => rung
    :newcomer => min(rung, @ladder.rung + 1)
    :waiting => @ladder.rung
  }
}

// A link gives up only the power that it doesn't need for its margin. It drops by no more than the
// margin, so that a single measurement that's too good can't cost it its target.
fn Link.next_rung(self, margin: Gain) -> Size {
  if @status == :established and @measured is some(ratio) and ratio >= @target + margin {
    return @ladder.rung_down(min(ratio - @target - margin, margin))
  }

  @raised_rung(margin)
}

// Moves the link on to the next round.
pub fn Link.advance(edit self, settings: Settings) {
  @ladder.move_to(@next_rung(settings.margin))
  if @earns_admission() {
    @status = :established
  } else if @status == :waiting {
    @status = :newcomer
  }

  @measured = none
}
