// The terms that the claims on a round use. Each takes a link as it is when the round ends, with
// its measurement.
//
// They're written from NOTES.md, and are kept apart from the code that decides, however alike they
// look, so that one slip can't change both.

import ./link { Link }
import ./settings { Settings }

// The link is established, and was just measured below its target.
pub spec fn is_short(link: Link) -> Bool {
  link.status == :established and link.measured is some(ratio) and ratio < link.target
}

// This round counts toward a stall, unless the link makes progress.
pub spec fn is_trying(link: Link) -> Bool { link.status == :newcomer or is_short(link) }

// It's the link's first measurement since it began trying, or beats its mark by enough, or shows a
// fade of more than the margin in a link that has risen since its mark.
pub spec fn makes_progress(link: Link, settings: Settings) -> Bool {
  ratio = link.measured else return false
  mark = link.watch.mark else return true
  ratio - mark >= settings.least_progress
    or (mark - ratio > settings.margin and link.ladder.rung > link.watch.rung)
}

pub spec fn is_idle(link: Link, settings: Settings) -> Bool {
  is_trying(link) and not makes_progress(link, settings)
}

pub spec fn stalls(link: Link, settings: Settings) -> Bool {
  is_idle(link, settings) and link.watch.idle_rounds + 1 >= settings.patience
}

// The link is established, and has one of the three reasons to send all the newcomers away.
pub spec fn needs_room(link: Link, settings: Settings) -> Bool {
  if is_short(link) {
    return link.ladder.rung == link.ladder.levels.size - 1 or stalls(link, settings)
  }

  link.measured is none
    and link.protection == :at_risk
    and link.unmeasured_rounds + 1 >= settings.patience
}

// How a round changes the mark of a link that's still on the air, and its count of idle rounds.
// A start or an admission clears them, and so does an established link's meeting its target.
pub spec fn is_counted(
  before: Link,
  after: Link,
  settings: Settings,
  has_withdrawal: Bool,
) -> Bool {
  opaque

  (earlier, watch) = (before.watch, after.watch)
  if after.status != before.status or (before.measured is not none and not is_trying(before)) {
    return watch.mark is none and watch.idle_rounds == 0
  }

  if makes_progress(before, settings) {
    return watch.mark == before.measured
      and watch.rung == before.ladder.rung
      and watch.idle_rounds == 0
  }

  idle_rounds = earlier.idle_rounds + if is_trying(before) { 1 } else { 0 }
  watch.mark == earlier.mark
    and watch.rung == earlier.rung
    and watch.idle_rounds == if has_withdrawal and earlier.rivals != 0 { 0 } else { idle_rounds }
}
