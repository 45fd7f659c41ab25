// What `Controller.advance` promises of every round, under the headings of README.md's list of
// what's proved. rules.stet defines the terms.
//
// `links` are as `advance` finds them, with their reports, and `after` are as it leaves them. One
// link is `before` in the first and `moved` in the second. `round` is what `advance` returns.

import ../loudenough { Round }
import ./link { Link }
import ./rules
import ./settings { Settings }
import ./watch { Watch }

type Links = Map<Text, Link>

// POWERS

// No link comes or goes, and the round gives the power of each.
pub spec fn powers_are_listed(links: Links, after: Links, round: Round) -> Bool {
  opaque

  (every name: Text {
    after.has(name) == links.has(name) and round.powers.has(name) == links.has(name)
  }) and every name, moved in after { round.powers[name] == moved.power() }
}

// A link's power is always one of its levels, or it's silent.
pub spec fn powers_are_permitted(links: Links, round: Round) -> Bool {
  opaque

  every name, before in links {
    if round.powers.get(name) is some(some(power)) { before.ladder.levels.has(power) }
  }
}

// A link starts at its lowest level, and a newcomer never skips one.
pub spec fn newcomers_skip_no_level(links: Links, round: Round) -> Bool {
  opaque

  every name, before in links {
    if (before.status != :established or before.is_paused)
        and round.powers.get(name) is some(some(power)) {
      every level in before.ladder.levels {
        level >= power or (before.power() is some(earlier) and level <= earlier)
      }
    }
  }
}

// A link with no fresh report keeps its power, or falls silent. If it's displaced it may drop.
pub spec fn unmeasured_links_never_rise(links: Links, round: Round) -> Bool {
  opaque

  every name, before in links {
    if before.power() is some(earlier)
        and before.measured is none
        and round.powers.get(name) is some(some(power)) {
      power == earlier or (power < earlier and before.ladder.is_displaced())
    }
  }
}

// No report is used twice, and a link keeps its levels, target and zones.
pub spec fn only_reports_are_forgotten(links: Links, after: Links) -> Bool {
  opaque

  every name, before in links {
    after.get(name) is some(moved)
      and moved.measured is none
      and moved.ladder.levels == before.ladder.levels
      and moved.target == before.target
      and moved.zones == before.zones
  }
}

// A link that stays active moves toward its aim, by at most the margin. That's its target and
// margin, or its bare target if it gives way. A displaced link goes to its nearest level.
pub spec fn links_move_toward_their_aims(links: Links, after: Links, settings: Settings) -> Bool {
  opaque

  every name, before in links {
    after.get(name) is some(moved)
      and if moved.is_active() {
        aim = rules.aim_of(before, links, after, settings)
        rules.moves_toward_aim(before, moved, settings, aim)
      }
  }
}

// A link doesn't rise in a round in which a neighbor withdraws, unless it's displaced.
pub spec fn withdrawals_stop_rises(links: Links, after: Links) -> Bool {
  opaque

  every name, before in links {
    after.get(name) is some(moved)
      and if rules.has_withdrawal(before, links, after) {
        moved.change_from(before) <= 0 or before.ladder.is_displaced()
      }
  }
}

// Of the links that are free to, an established one that's below its target rises as far as it may.
// So does any other, unless some neighbor can't bear that much.
pub spec fn links_rise_as_far_as_they_may(links: Links, after: Links, settings: Settings) -> Bool {
  opaque

  every name, before in links {
    is_calm = rules.is_calm(before, links)
    aim = rules.aim_of(before, links, after, settings)
    if rules.is_free_to_rise(before, is_calm, rules.has_withdrawal(before, links, after))
        and after.get(name) is some(moved)
        and moved.is_active()
        and rules.forgone_rise(before, moved, settings, aim) is some(rise) {
      not rules.is_short(before) and any other, link in links {
        other != name
          and rules.are_neighbors(before, link)
          and after.has(other)
          and rules.bearable_rise(link, after[other]) is some(bearable)
          and bearable < rise
      }
    }
  }
}

// An established link drops as far as it may, unless a neighbor's rise could use up that power.
pub spec fn links_drop_as_far_as_they_may(links: Links, after: Links, settings: Settings) -> Bool {
  opaque

  every name, before in links {
    aim = rules.aim_of(before, links, after, settings)
    if after.get(name) is some(moved)
        and moved.is_active()
        and rules.forgone_drop(before, moved, settings, aim) is some(surplus) {
      any other, link in links {
        rules.are_neighbors(before, link)
          and after.has(other)
          and after[other].change_from(link) > surplus
      }
    }
  }
}

// A link that chooses to drop still meets its target, even if all of its interference came from
// whichever neighbor rose most, and even if that was a rescue.
pub spec fn drops_keep_targets(links: Links, after: Links) -> Bool {
  opaque

  every name, before in links {
    if after.get(name) is some(moved)
        and not before.ladder.is_displaced()
        and moved.change_from(before) < 0 {
      before.measured is some(ratio) and every other, link in links {
        after.has(other)
          and if rules.are_neighbors(before, link) {
            ratio + moved.change_from(before) - max(after[other].change_from(link), 0)
              >= before.target
          }
      }
    }
  }
}

// CHANGING LEVELS

// Only a displaced link pauses, and none is left displaced.
pub spec fn only_displaced_links_pause(links: Links, after: Links) -> Bool {
  opaque

  every name, before in links {
    after.get(name) is some(moved)
      and not moved.ladder.is_displaced()
      and (before.ladder.is_displaced() or not moved.is_paused)
  }
}

// An established link becomes a newcomer just if it pauses, and some other protected neighbor can't
// bear the rise to its lowest level.
pub spec fn demotions_have_cause(links: Links, after: Links) -> Bool {
  opaque

  every name, before in links {
    after.get(name) is some(moved)
      and if before.status == :established {
        (moved.status == :newcomer)
          == (moved.is_paused and rules.is_lowest_level_unbearable(name, links, after))
      }
  }
}

// Just those links count as demoted, and each starts its count toward a stall afresh.
pub spec fn demotions_are_recorded(links: Links, after: Links) -> Bool {
  opaque

  every name, before in links {
    after.get(name) is some(moved)
      and moved.is_demoted == (before.status == :established and moved.status == :newcomer)
      and if moved.is_demoted { moved.is_paused and moved.watch == Watch.new() }
  }
}

// While a neighbor is pausing, a link isn't admitted, and drops only if it's displaced.
pub spec fn pauses_bar_admissions_and_drops(links: Links, after: Links, round: Round) -> Bool {
  opaque

  every name, before in links {
    after.get(name) is some(moved)
      and if rules.has_pause(before, links) {
        not round.admitted.has(name)
          and (moved.change_from(before) >= 0 or before.ladder.is_displaced())
      }
  }
}

// PROTECTION

// Only a link that's being rescued rises by more than a protected neighbor can bear.
//
// Rescues aside, say that all of a link's interference came from whichever neighbor rose most. If
// it met its target it still would, and if it may not have, it would be no worse off.
pub spec fn only_rescues_are_unbearable(links: Links, after: Links) -> Bool {
  opaque

  every name, before in links {
    after.has(name)
      and if rules.bearable_rise(before, after[name]) is some(bearable) {
        bearable >= 0 and every other, link in links {
          after.has(other)
            and if rules.are_neighbors(before, link) {
              rules.is_short(link) or after[other].change_from(link) <= bearable
            }
        }
      }
  }
}

// The headroom that a link carries over assumes that same worst case, and doesn't outlast a
// neighbor's start.
pub spec fn headroom_allows_for_rises(links: Links, after: Links) -> Bool {
  opaque

  every name, before in links {
    after.has(name)
      and if after[name].protection is :assured(left) {
        rules.headroom_after_move(before, after[name]) is some(headroom)
          and left <= headroom
          and every other, link in links {
            after.has(other)
              and if rules.are_neighbors(before, link) {
                left <= headroom - after[other].change_from(link)
                  and (link.is_on_air() or not after[other].is_on_air())
              }
          }
      }
  }
}

// A newcomer that isn't displaced rises only while no neighbor is at risk, and so never during a
// neighbor's rescue.
pub spec fn newcomers_rise_only_in_calm(links: Links, after: Links) -> Bool {
  opaque

  every name, before in links {
    after.get(name) is some(moved)
      and if before.status == :newcomer
          and not before.ladder.is_displaced()
          and moved.change_from(before) > 0 {
            rules.is_calm(before, links) and every _, other in links {
              not (rules.are_neighbors(before, other) and rules.is_short(other))
            }
          }
  }
}

// A round puts a link at risk only if a neighbor starts, or rises by more than its headroom, or
// if it's displaced and drops by more than that.
pub spec fn risks_have_cause(links: Links, after: Links) -> Bool {
  opaque

  every name, before in links {
    after.has(name)
      and if after[name].protection == :at_risk and before.protection != :at_risk {
        (before.ladder.is_displaced()
            and rules.headroom_after_move(before, after[name]) is some(left)
            and left < 0)
          or any other, link in links {
            rules.are_neighbors(before, link)
              and after.has(other)
              and if link.is_on_air() {
                rules.headroom_after_move(before, after[name]) is some(headroom)
                  and after[other].change_from(link) > headroom
              } else {
                after[other].is_on_air()
              }
          }
      }
  }
}

// A link loses its protection only by going unmeasured. If it's at risk, only the rounds without an
// undemoted newcomer as a neighbor count.
pub spec fn only_quiet_links_lose_protection(
  links: Links,
  after: Links,
  settings: Settings,
) -> Bool {
  opaque

  every name, before in links {
    after.get(name) is some(moved)
      and rules.keeps_protection(before, moved, settings)
      and rules.counts_clear_rounds(before, moved, rules.has_undemoted_newcomer(before, after))
  }
}

// A link that's at risk may be unheard because of a newcomer, so it never loses its protection
// while a neighbor is an undemoted one, unless it's demoted itself.
pub spec fn risks_outlast_newcomers(links: Links, after: Links) -> Bool {
  opaque

  every name, before in links {
    after.get(name) is some(moved)
      and if rules.has_undemoted_newcomer(before, links) and before.protection == :at_risk {
        moved.protection == :at_risk or moved.is_demoted
      }
  }
}

// ADMISSION

// A link that has joined comes on the air as soon as no neighbor is at risk.
pub spec fn waiting_links_start_in_calm(links: Links, after: Links) -> Bool {
  opaque

  every name, before in links {
    after.get(name) is some(moved)
      and if before.status == :waiting {
        moved.status == if rules.is_calm(before, links) { :newcomer } else { :waiting }
      }
  }
}

// Admission takes a sound report that meets the target, while no neighbor is at risk. A newcomer
// that has its margin too is never refused.
pub spec fn admissions_are_earned(links: Links, settings: Settings, round: Round) -> Bool {
  opaque

  every name, before in links {
    is_admitted = round.admitted.has(name)
    if rules.admissible_ratio(before, links) is some(ratio) {
      if is_admitted { ratio >= before.target } else { ratio < before.target + settings.margin }
    } else {
      not is_admitted
    }
  }
}

// With `must_have_margin`, nothing less than the margin will do. Without it, the bare target is
// enough for a newcomer that's at its highest level.
pub spec fn margins_are_needed_only_if_set(links: Links, settings: Settings, round: Round) -> Bool {
  opaque

  every name, before in links {
    if rules.admissible_ratio(before, links) is some(ratio) {
      if settings.must_have_margin {
        round.admitted.has(name) == (ratio >= before.target + settings.margin)
      } else if before.power() == before.ladder.levels.last() {
        round.admitted.has(name) == (ratio >= before.target)
      }
    }
  }
}

// The round lists exactly the links that it admits, each once.
pub spec fn admissions_are_listed(links: Links, after: Links, round: Round) -> Bool {
  opaque

  round.admitted.all_distinct(name => name)
    and (every name in round.admitted { links.has(name) })
    and every name, before in links {
      after.get(name) is some(moved)
        and round.admitted.has(name)
          == (before.status != :established and moved.status == :established)
    }
}

// WITHDRAWAL

// An established link withdraws only if it was just measured below its target, and no neighbor is a
// newcomer in this round, or an undemoted one in the next.
pub spec fn newcomers_withdraw_first(links: Links, after: Links) -> Bool {
  opaque

  every name, before in links {
    after.get(name) is some(moved)
      and if before.status == :established and not moved.is_active() {
        rules.is_short(before)
          and not rules.has_newcomer(before, links)
          and not rules.has_undemoted_newcomer(before, after)
      }
  }
}

// A newcomer withdraws only if it has stalled, or an established neighbor needs room, and then it
// always does. An established link withdraws only if it has stalled.
pub spec fn withdrawals_have_cause(links: Links, after: Links, settings: Settings) -> Bool {
  opaque

  every name, before in links {
    after.get(name) is some(moved)
      and if before.status == :newcomer and rules.neighbor_needs_room(before, links, settings) {
        not moved.is_active()
      } else if before.is_active() and not moved.is_active() {
        rules.stalls(before, settings)
      }
  }
}

// A newcomer whose last report was good doesn't withdraw for missing one, or for a pause or a
// displacement, until it has had twice its patience. Nor does it withdraw on a report that it could
// be admitted on.
pub spec fn good_newcomers_wait_for_reports(
  links: Links,
  after: Links,
  settings: Settings,
) -> Bool {
  opaque

  every name, before in links {
    after.get(name) is some(moved)
      and if rules.has_good_report(before, settings) and not moved.is_active() {
        rules.neighbor_needs_room(before, links, settings)
          or if rules.has_sound_report(before) {
            not rules.is_calm(before, links)
          } else {
            before.watch.idle_rounds + 1 >= 2 * settings.patience
          }
      }
  }
}

// A stall is counted from the link's start, admission or last progress. A withdrawal gives the
// neighbors that stay their whole patience again, but each has only so many chances.
pub spec fn stalls_are_counted(links: Links, after: Links, settings: Settings) -> Bool {
  opaque

  every name, before in links {
    after.get(name) is some(moved)
      and if moved.is_active() {
        has_withdrawal = rules.has_withdrawal(before, links, after)
        neighbors = rules.neighbor_count(before, links)
        rules.is_counted(before, moved, settings, has_withdrawal)
          and rules.spends_chance(before, moved, settings, has_withdrawal, neighbors)
      }
  }
}

// A link that stalls and isn't admitted stays only if neighbors withdraw in its place. On its last
// chance it goes, once no newcomer is left to go first. proved.stet shows what this comes to over
// many rounds.
pub spec fn stalls_lead_to_withdrawals(links: Links, after: Links, settings: Settings) -> Bool {
  opaque

  every name, before in links {
    after.get(name) is some(moved)
      and if rules.stalls(before, settings) and moved.status == before.status {
        rules.has_withdrawal(before, links, after)
          and (before.watch.rivals != 0
            or (before.status == :established and rules.has_newcomer(before, links)))
      }
  }
}

// The round lists exactly the links that it withdraws, each once, and says what each was and when
// it may retry.
pub spec fn withdrawals_are_listed(links: Links, after: Links, round: Round) -> Bool {
  opaque

  round.withdrawn.all_distinct(each => each.name)
    and (every each in round.withdrawn {
      links.get(each.name) is some(before)
        and before.is_active()
        and each.was_established == (before.status == :established)
        and after.get(each.name) is some(moved)
        and moved.status == :withdrawn(each.retry_round)
    })
    and every name, before in links {
      after.get(name) is some(moved)
        and if before.is_active() and not moved.is_active() {
          any each in round.withdrawn { each.name == name }
        }
    }
}

// RESTS

// Rests grow with each failure, up to `longest_rest`, and start over once the link is admitted.
pub spec fn rests_grow_within_limits(
  links: Links,
  after: Links,
  settings: Settings,
  round: Round,
) -> Bool {
  opaque

  (every each in round.withdrawn {
    round.number < each.retry_round <= round.number + settings.longest_rest
  })
    and every name, before in links {
      after.get(name) is some(moved) and rules.rests_in_turn(before, moved, settings, round.number)
    }
}

// A withdrawn link comes back no sooner than its retry round. After that, only a neighbor that's at
// risk keeps it silent.
pub spec fn rests_end_on_time(links: Links, after: Links, round: Round) -> Bool {
  opaque

  every name, before in links {
    after.get(name) is some(moved)
      and if before.status is :withdrawn(retry_round) {
        is_back = rules.is_calm(before, links) and round.number >= retry_round
        moved.status == if is_back { :newcomer } else { before.status }
      }
  }
}
