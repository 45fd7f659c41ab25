import ./decibels { Rise }

pub data Settings {
  // How far above its target an established link aims. It's also the most that any power changes
  // in a round, so it has to be at least the widest step between a link's levels.
  margin: Rise,
}
