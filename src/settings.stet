import ./decibels { Rise }

// A count of rounds.
pub type Rounds = Int where 1 <= it <= 1 << 32

pub data Settings {
  // How far above its target an established link aims. It's also the most that any power changes
  // in a round, so it has to be at least the widest step between a link's levels.
  margin: Rise,

  // An established link that goes unmeasured for this long no longer holds the others back.
  patience: Rounds = 10,
}
