// Watches a link that's short of its target, to tell a slow climb from one that has stalled.

import ./decibels { Decibels }
import ./settings { Rounds, Settings }

// The mark is the ratio to beat, and the rung is where the link was when it set that mark.
pub type Watch { pub readonly mark: Decibels?, rung: Size, idle_rounds: Size }

pub fn Watch.new() -> Watch { Watch { mark: none, rung: 0, idle_rounds: 0 } }

pub fn Watch.observe(edit self, measured: Decibels?, rung: Size, settings: Settings) {
  if measured is some(ratio) and @is_new_mark(ratio, rung, settings) {
    self = Watch { mark: ratio, rung, idle_rounds: 0 }
  } else {
    @idle_rounds += 1
  }
}

// Progress sets a new mark. So does a fade, or the link would be withdrawn while it climbed back to
// its old one. A fade counts only if the link has risen since, so that a ratio that swings up and
// down can't put off a stall for ever.
fn Watch.is_new_mark(self, ratio: Decibels, rung: Size, settings: Settings) -> Bool {
  mark = @mark else return true
  ratio >= mark + settings.least_progress or (ratio < mark - settings.margin and rung > @rung)
}

pub fn Watch.has_stalled(self, patience: Rounds) -> Bool { @idle_rounds >= patience }

pub fn Watch.extend_patience(edit self) { @idle_rounds = 0 }
