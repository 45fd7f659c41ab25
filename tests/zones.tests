// Links that say which zones they're in answer only to their neighbors.

import loudenough { Controller, Decibels, Settings }
import ./helpers { step, until_withdrawal, withdrawn_names }

// Returns a controller with a margin of 3 dB, whose links have the single level 0 and have just
// come on the air.
fn with_fixed_links(links: [(Str, List<Text>)]) -> Controller {
  var control = Controller.new(Settings { margin: 3 })
  for (name, zones) in links { control.join(name, [0], 10, zones) }
  _ = control.advance()
  control
}

test "a stalled established link withdraws unless a neighbor that's worse off does" {
  for (a, b, expected) in [(7, 8, "a c"), (8, 7, "b")] {
    var control = with_fixed_links([("a", ["x"]), ("b", ["x", "y"]), ("c", ["y"])])
    expect step(edit control, [("a", 13), ("b", 13), ("c", 13)]).admitted == ["a", "b", "c"]
    (count, round) =
      until_withdrawal(edit control, [("a", Decibels(a)), ("b", Decibels(b)), ("c", 9)])
    expect count == 11 and withdrawn_names(round).join(" ") == expected
  }
}

test "a stalled newcomer withdraws unless half of its stalled neighbors do" {
  var control =
    with_fixed_links([("a", ["x"]), ("b", ["x"]), ("c", ["x", "y"]), ("d", ["y"]), ("e", ["z"])])
  (count, round) =
    until_withdrawal(edit control, [("a", 1), ("b", 2), ("c", 3), ("d", 4), ("e", 5)])
  expect count == 11 and withdrawn_names(round) == ["a", "b", "d", "e"]
}

test "newcomers that are sent away count toward the half only if they had stalled" {
  for (has_stalled, expected) in [(true, "sent"), (false, "sent other")] {
    var control = with_fixed_links([("old", ["x"])])
    control.join("sent", [0], 10, ["x", "y"])
    control.join("other", [0], 10, ["y"])
    _ = step(edit control, [("old", 13)])
    for _ in 0..10 {
      _ = step(edit control, [("old", 13), ("sent", 5), ("other", 1)])
    }

    sent: Decibels = if has_stalled { 5 } else { 6 }
    round = step(edit control, [("old", 9), ("sent", sent), ("other", 1)])
    expect withdrawn_names(round).join(" ") == expected
  }
}
