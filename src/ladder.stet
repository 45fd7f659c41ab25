// The power levels that one transmitter permits, and which of them it's on.

import ./decibels { Decibels, Gain, Rise }
import ./rules

// `step_too_wide` holds the adjacent levels that are further apart than the margin.
pub type BadLevels = no_levels | step_too_wide(Decibels, Decibels)

BadLevels is Shown {
  fn text(self) -> Text {
    match self {
      :no_levels => "a link needs at least one power level"
      :step_too_wide(low, high) => "the step from {low} to {high} dB is wider than the margin"
    }
  }
}

// The levels are in rising order, and a rung is a position among them.
pub type Ladder {
  pub readonly levels: List<Decibels>,
  pub readonly rung: Size,

  // The present power, if it isn't one of the levels. The rung is then the highest that's below it,
  // or 0 if none is.
  pub readonly displaced_power: Decibels? = none,
} where rung < levels.size
  claim every high in 0..@levels.size {
    every low in 0..high { @levels[low] < @levels[high] }
  }

  claim if @displaced_power is some(power) {
    (@levels[@rung] < power or (@rung == 0 and power < @levels[0]))
      and (@rung == @levels.size - 1 or power < @levels[@rung + 1])
  }

// Takes the levels in any order, and starts on the lowest. A step that's wider than the margin is
// refused, since taking it could drown a link that has its whole margin.
pub fn Ladder.new(permitted: [Decibels], margin: Rise) -> Ladder fails BadLevels {
  claim succeeds == rules.are_usable(permitted, margin)
  claim if succeeds { result.rung == 0 and not result.is_displaced() }
  claim if succeeds {
    every level in result.levels { permitted.has(level) }
  }

  claim if succeeds {
    every level in permitted { result.levels.has(level) }
  }

  var levels = permitted.sorted()
  levels.dedup()
  if levels.is_empty() { fail :no_levels }
  for rung in 1..levels.size {
    if levels[rung] - levels[rung - 1] > margin {
      fail :step_too_wide(levels[rung - 1], levels[rung])
    }
  }

  proof close_steps_are_usable(permitted, levels, margin)
  Ladder { levels, rung: 0 }
}

pub fn Ladder.power(self) -> Decibels { @displaced_power else @levels[@rung] }

pub fn Ladder.is_displaced(self) -> Bool { @displaced_power is not none }

// Whether no level is above the present power.
pub fn Ladder.is_at_top(self) -> Bool { @power() >= @levels[@levels.size - 1] }

// How much louder the given rung is than the present power.
pub fn Ladder.gain_to(self, rung: Size) -> Gain {
  require rung < @levels.size

  @levels[rung] - @power()
}

pub fn Ladder.move_to(edit self, rung: Size) {
  require rung < @levels.size

  @rung = rung
  @displaced_power = none
}

// Takes on a power that may not be one of the levels.
pub fn Ladder.carry_on_from(edit self, power: Decibels) {
  claim @levels == old @levels and @power() == power and @is_displaced() == not @levels.has(power)

  var rung = 0
  while rung + 1 < @levels.size and @levels[rung + 1] <= power { rung += 1 }
  @rung = rung
  @displaced_power = if @levels[rung] == power { none } else { power }
}

// Returns the rung that's nearest to the present power, or the lower of two.
pub fn Ladder.nearest_rung(self) -> Size {
  above = @rung + 1
  if above < @levels.size and @gain_to(above) < -@gain_to(@rung) { above } else { @rung }
}

// Returns the highest rung that's no louder than the present power, if there is one.
pub fn Ladder.rung_below(self) -> Size? {
  if @gain_to(@rung) <= 0 { @rung } else { none }
}

// Returns the lowest rung that adds the wanted gain, or else the highest that's within the limit.
pub fn Ladder.rung_up(self, wanted: Gain, limit: Gain) -> Size {
  claim @rung <= result < @levels.size
  claim result == @rung or @gain_to(result) <= limit
  claim result == @rung or @gain_to(result - 1) < wanted
  claim @gain_to(result) >= wanted or result == @levels.size - 1 or @gain_to(result + 1) > limit

  var rung = @rung
  while rung + 1 < @levels.size and @gain_to(rung) < wanted and @gain_to(rung + 1) <= limit {
    rung += 1
  }

  rung
}

// Returns the lowest rung that gives up no more than the limit.
pub fn Ladder.rung_down(self, limit: Gain) -> Size {
  claim result <= @rung
  claim result == @rung or -@gain_to(result) <= limit
  claim result == 0 or -@gain_to(result - 1) > limit

  var rung = @rung
  while rung > 0 and -@gain_to(rung - 1) <= limit { rung -= 1 }
  rung
}

pub spec fn Ladder.has_levels_of(self, other: Ladder) -> Bool {
  (every level in @levels { other.levels.has(level) })
    and every level in other.levels { @levels.has(level) }
}

pub proof fn levels_and_power_decide(one: Ladder, other: Ladder) {
  claim if one.has_levels_of(other) {
    one.levels == other.levels and (one.power() != other.power() or identical(one, other))
  }

  if one.has_levels_of(other) {
    same_members_sorted(one.levels, other.levels, (low, high) => low < high)
  }
}

proof fn close_steps_are_usable(permitted: [Decibels], levels: [Decibels], margin: Rise) {
  require not levels.is_empty(), every level in levels { permitted.has(level) }
  require every level in permitted { levels.has(level) }
  require every rung in 1..levels.size { 0 < levels[rung] - levels[rung - 1] <= margin }
  require every level in levels { level <= levels[levels.size - 1] }

  claim rules.are_usable(permitted, margin)

  // The level that's within reach of each is the next one up.
  prove every low in permitted {
    (every other in permitted { other <= low })
      or any high in permitted { low < high <= low + margin }
  }
}
