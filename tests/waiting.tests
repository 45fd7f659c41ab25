// A stalled newcomer whose last report was good waits for its next.

import loudenough { Controller, Decibels, Settings }
import random
import ./helpers { any_zones, join, step, until_withdrawal, whole_levels, with_newcomers }
import ./helpers { with_pinned_link_and_newcomer, withdrawn_names }

// The round in which a newcomer stops being one.
type Fate = admitted(Int) | withdrawn(Int)

// "new" starts in round 3, and makes the given report in each round. It can't rise, since "old" has
// a single level and only 0.5 dB of headroom.
fn fate_of(report_in: fn(Int) -> Decibels?, must_have_margin: Bool = false) -> Fate {
  var control = Controller.new(Settings { margin: 3, must_have_margin })
  control.join("old", [0], 10)
  _ = control.advance()
  _ = step(edit control, [("old", 13)])
  join(edit control, "new")
  _ = step(edit control, [("old", 13)])
  for number in 3..100 {
    if report_in(number) is some(ratio) { expect control.report("new", number, ratio) }
    round = step(edit control, [("old", 10.5)])
    if round.admitted == ["new"] { return :admitted(round.number) }
    if withdrawn_names(round) == ["new"] { return :withdrawn(round.number) }
  }

  panic("it's still a newcomer")
}

// Gives these ratios in rounds 3, 6, 9 and so on.
fn every_third(ratios: [Decibels], round: Int) -> Decibels? {
  if round % 3 == 0 { ratios.get(round / 3 - 1) } else { none }
}

test "a newcomer that stalls at its bare target is admitted on its next report" {
  expect fate_of(round => if round % 3 == 0 { 12 } else { none }) == :admitted(16)
  expect fate_of(round => if round != 13 { 12 } else { none }) == :admitted(15)
  expect fate_of(_ => 12) == :admitted(14)
}

test "a newcomer stops waiting after twice its patience" {
  expect fate_of(round => every_third([12], round)) == :withdrawn(24)
  expect fate_of(round => if round is 3 | 23 { 12 } else { none }) == :admitted(24)
}

test "a newcomer doesn't wait if its last report wasn't good" {
  expect fate_of(round => every_third([12, 12, 12, 12, 9], round)) == :withdrawn(16)
  expect fate_of(round => every_third([12, 12, 12, 9], round)) == :withdrawn(14)
  expect fate_of(round => every_third([12, 12, 12, 12], round), must_have_margin: true)
    == :withdrawn(14)
}

test "a newcomer that waits doesn't count as stalled, and a withdrawal gives it its patience again" {
  var control = with_newcomers([], ["good", "poor", "worse"])
  _ = step(edit control, [("good", 12), ("poor", 5), ("worse", 0)])
  for name in ["worse", "poor"] {
    (count, round) = until_withdrawal(edit control, [])
    expect count == 10 and withdrawn_names(round) == [name]
  }

  expect until_withdrawal(edit control, []).0 == 20
}

test "an established link that needs room sends away a newcomer that waits" {
  var control = with_pinned_link_and_newcomer()
  _ = step(edit control, [("old", 10.5), ("new", 12)])
  for _ in 0..15 {
    expect step(edit control, [("old", 10.5)]).withdrawn.is_empty()
  }

  expect withdrawn_names(step(edit control, [("old", 9)])) == ["new"]
}

test "a stalled newcomer waits while it's displaced, for up to twice its patience" {
  changes = each(19, 20)
  var control = with_newcomers([], ["new"])
  _ = step(edit control, [("new", 12)])
  for count in 1..=changes {
    control.set_levels("new", [Decibels(-count)])
    expect step(edit control, [("new", 12)]).withdrawn.is_empty() == (count < 20)
  }

  if changes == 19 { expect step(edit control, [("new", 12)]).admitted == ["new"] }
}

test "a good report from before a withdrawal isn't waited on" {
  var control = with_newcomers([], ["new"])
  _ = step(edit control, [("new", 12)])
  _ = until_withdrawal(edit control, [])
  while control.advance().powers["new"] is none {}
  expect until_withdrawal(edit control, []).0 == 10
}

// No power changes a ratio, so each newcomer stalls short of its margin. An established link
// reports in every round, so that none needs room.
test "newcomers whose reports are all good get in, however those are spaced within their patience" (
  seed: Int,
) {
  var rng = random.new(seed), due = Map<Text, Int>()
  patience = rng.between(1, 12)
  var control = Controller.new(Settings { margin: 3, patience })
  for i in 0..rng.between(1, 5) {
    control.join("{i}", whole_levels(0, 60), 10, any_zones(edit rng))
    due["{i}"] = rng.between(1, patience)
  }

  ratio = Decibels.units(rng.between(1000, 1299))
  for _ in 0..=3 * patience {
    round = control.advance()
    expect round.withdrawn.is_empty()
    for name, edit next in due {
      if next > round.number and control.status(name) == :newcomer { continue }
      expect control.report(name, round.number, ratio)
      next = round.number + rng.between(1, patience)
    }
  }

  expect due.all((name, _) => control.status(name) == :established)
}
