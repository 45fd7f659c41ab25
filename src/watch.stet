// Watches a link that's short of its target, to tell a slow climb from one that has stalled.

import ./decibels { Decibels }
import ./settings { Rounds, Settings }

pub type Watch {
  // The ratio to beat, and the highest power at which the link has set a mark.
  pub readonly mark: Decibels? = none,
  pub readonly power: Decibels = 0,
  pub readonly idle_rounds: Size = 0,

  // The last ratio that was measured, whether or not it was progress.
  pub readonly latest: Decibels? = none,

  // How many more withdrawals the link may wait for, or none if there's been none since its mark.
  pub readonly rivals: Size? = none,
}

pub fn Watch.new() -> Watch { Watch {} }

pub fn Watch.observe(edit self, measured: Decibels?, power: Decibels, settings: Settings) {
  if measured is some(ratio) and @is_new_mark(ratio, power, settings) {
    self = Watch { mark: ratio, power: if @mark is none { power } else { max(power, @power) } }
  } else {
    @idle_rounds += 1
  }

  if measured is not none { @latest = measured }
}

// Progress sets a new mark. So does a fade, or the link would be withdrawn while it climbed back to
// its old one. A fade counts only at a higher power than any earlier mark, so that a ratio that
// swings up and down can't put off a stall for ever, even if the link's levels do too.
fn Watch.is_new_mark(self, ratio: Decibels, power: Decibels, settings: Settings) -> Bool {
  mark = @mark else return true
  ratio >= mark + settings.least_progress or (ratio < mark - settings.margin and power > @power)
}

pub fn Watch.has_stalled(self, patience: Rounds) -> Bool { @idle_rounds >= patience }

pub fn Watch.is_on_last_chance(self) -> Bool { @rivals == 0 }

// Gives a link that stays some time to show whether a withdrawal has helped it. It can wait for
// each of the links that were active with it, and no more, or worse links that kept coming back
// would put off its own withdrawal for ever.
pub fn Watch.extend_patience(edit self, withdrawing: Size, staying: Size) {
  if @is_on_last_chance() { return }
  @idle_rounds = 0
  @rivals = max(if @rivals is some(rivals) { rivals - withdrawing } else { staying - 1 }, 0)
}

pub spec fn Watch.is_fresh(self) -> Bool { @idle_rounds == 0 and @rivals is none }

pub spec fn Watch.is_one_round_after(self, earlier: Watch) -> Bool {
  @mark == earlier.mark
    and @power == earlier.power
    and @rivals == earlier.rivals
    and @idle_rounds == earlier.idle_rounds + 1
}
