// Decides how far the links may rise in a round.

import ./decibels { Rise }
import ./link { Limit, Link, Plan }

pub fn plan(links: Map<Text, Link>, margin: Rise) -> Plan {
  is_calm = links.all((_, link) => link.protection != :at_risk)
  has_start = links.any((_, link) => link.starts(is_calm))
  Plan { is_calm, limit: safe_limit(links, margin, is_calm), has_start }
}

// Returns the widest rise that every protected link can bear. A lower limit also holds back the
// rises by which those links keep up, so it's lowered until it's consistent. A link that's already
// below its target may rise in any case, or one with no headroom could keep it there.
fn safe_limit(links: Map<Text, Link>, margin: Rise, is_calm: Bool) -> Limit {
  rescue = widest_rescue(links, margin)
  var limit: Limit = margin
  loop {
    decreases limit.units

    bearable = max(bearable_rise(links, margin, is_calm, limit), rescue)
    next = min(widest_rise(links, margin, is_calm, limit), bearable)
    if next >= limit { return limit }
    limit = next
  }
}

fn widest_rescue(links: Map<Text, Link>, margin: Rise) -> Limit {
  var widest: Limit = 0
  for _, link in links {
    if link.needs_rescue() { widest = max(widest, link.rise(margin, false, margin)) }
  }

  widest
}

fn widest_rise(links: Map<Text, Link>, margin: Rise, is_calm: Bool, limit: Limit) -> Limit {
  var widest: Limit = 0
  for _, link in links { widest = max(widest, link.rise(margin, is_calm, limit)) }
  widest
}

// How much more interference all the protected links can take, up to the limit, once they've made
// their own rises.
fn bearable_rise(links: Map<Text, Link>, margin: Rise, is_calm: Bool, limit: Limit) -> Limit {
  var bearable = limit
  for _, link in links {
    headroom = link.headroom(is_calm) else continue
    bearable = min(bearable, headroom + link.rise(margin, is_calm, limit))
  }

  bearable
}
