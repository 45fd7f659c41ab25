import ./decibels { Rise }

// A count of rounds.
pub type Rounds = Int where 1 <= it <= 1 << 32

pub data Settings {
  // How far above its target an established link aims. It's also the most that a power changes in a
  // round, unless the link is displaced, so it has to be at least the widest step between levels.
  margin: Rise,

  // A newcomer is admitted when it has its target and margin. One that meets its target and can get
  // no further is admitted too, unless this is set. Set it if measurements are noisy or paths fade,
  // since such a link leaves the others with no margin either.
  must_have_margin: Bool = false,

  // A link has stalled if its ratio hasn't improved by `least_progress` in this many rounds. An
  // established link that goes unmeasured for as long no longer holds the others back. If it's at
  // risk, those rounds have to be free of newcomers among its neighbors. A stalled newcomer whose
  // last report was good waits as long again for one that it can be admitted on.
  patience: Rounds = 10,
  least_progress: Rise = 0.5,

  // A withdrawn link rests for between half and all of `first_rest`. That doubles each time that it
  // fails again, up to `longest_rest`. The seed decides the draws, so a run can be repeated.
  first_rest: Rounds = 40,
  longest_rest: Rounds = 1280,
  seed: Int = 0,
}
