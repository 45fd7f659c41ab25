// Chooses the established links that are demoted, which means that they become newcomers as they
// pause.

import ./decibels { Gain, widest_gain }
import ./layout { Layout }
import ./link { Link, Plan }
import ./settings { Settings }

// Returns the names of the established links that pause, if some other neighbor couldn't bear the
// rise to their lowest levels.
pub fn choose(
  links: Map<Text, Link>,
  layout: Layout,
  plans: [Plan],
  withdrawing: Set<Text>,
  settings: Settings,
) -> Set<Text> {
  proved require layout.covers(links) and plans.size == layout.zones.size
  claim every name, link in links {
    not result.has(name) or link.deferred_rise(plans[link.group]) is not none
  }

  claim are_exact(result, links, layout, plans, withdrawing, settings)

  var demoted = Set<Text>()
  if links.all((_, link) => link.deferred_rise(plans[link.group]) is none) { return demoted }

  // A link that withdraws or isn't protected can bear any rise.
  bearable = layout.lowest_of_others(links, links.map((name, link) => {
    if withdrawing.has(name) { return widest_gain }
    link.bearable_after_move(settings, plans[link.group]) else widest_gain
  }))

  prove every at, most in bearable {
    link = links.value_at(at)
    if link.deferred_rise(plans[link.group]) is some(rise) {
      (rise > most) == is_unbearable(
        rise,
        links.key_at(at),
        link.group,
        links,
        layout,
        plans,
        withdrawing,
        settings,
      )
    }
  }

  for at, most in bearable {
    invariant every each in 0..links.size {
      link = links.value_at(each)
      demoted.has(links.key_at(each))
        == (each < at
          and link.deferred_rise(plans[link.group]) is some(rise)
          and rise > bearable[each])
    }

    link = links.value_at(at)
    if link.deferred_rise(plans[link.group]) is some(rise) and rise > most {
      demoted.add(links.key_at(at))
    }
  }

  demoted
}

// Those links are demoted, and no others.
pub spec fn are_exact(
  demoted: Set<Text>,
  links: Map<Text, Link>,
  layout: Layout,
  plans: [Plan],
  withdrawing: Set<Text>,
  settings: Settings,
) -> Bool {
  opaque

  every name, link in links {
    demoted.has(name)
      == (plans.get(link.group) is some(own)
        and link.deferred_rise(own) is some(rise)
        and is_unbearable(rise, name, link.group, links, layout, plans, withdrawing, settings))
  }
}

// Some other neighbor of the named link can't bear that rise, once it has moved itself.
spec fn is_unbearable(
  rise: Gain,
  name: Str,
  group: Int,
  links: Map<Text, Link>,
  layout: Layout,
  plans: [Plan],
  withdrawing: Set<Text>,
  settings: Settings,
) -> Bool {
  any other, neighbor in links {
    other != name
      and not withdrawing.has(other)
      and layout.are_near(group, neighbor.group)
      and plans.get(neighbor.group) is some(plan)
      and neighbor.bearable_after_move(settings, plan) is some(bearable)
      and bearable < rise
  }
}
