// A link that can't rise keeps its place, though its neighbor would like more margin.

import loudenough { Controller, Round }
import ./helpers { join, step, with_pinned_link_and_established }

// Runs on in a steady room. "pinned" has 0.5 dB of headroom, and loses whatever "near" gains.
// "near" meets its target but not its margin. No other link affects them.
fn expect_pinned_to_stay(edit control: Controller, first: Round) {
  var round = first
  for _ in 0..30 {
    near = round.powers["near"] else panic("it meets its target")
    round = step(edit control, [("pinned", 10.5 - near), ("near", 11 + near), ("far", 13)])
    expect control.status("pinned") == :established
  }
}

test "a link doesn't lose its place for one lost report after a distant start" {
  var control = with_pinned_link_and_established(["near", "far"], 0)
  join(edit control, "new")
  _ = step(edit control, [("pinned", 10.5), ("near", 11), ("far", 13)])
  round = step(edit control, [("near", 11), ("far", 13)])
  expect_pinned_to_stay(edit control, round)
}

test "a link doesn't lose its place because a distant one is rescued" {
  var control = with_pinned_link_and_established(["near", "far"], 0)
  round = step(edit control, [("pinned", 10.5), ("near", 11), ("far", 9)])
  expect_pinned_to_stay(edit control, round)
}

test "a link doesn't lose its place for dipping below its target once" {
  var control = with_pinned_link_and_established(["near", "far"], 0)
  round = step(edit control, [("pinned", 9.9), ("near", 11), ("far", 13)])
  expect_pinned_to_stay(edit control, round)
}
