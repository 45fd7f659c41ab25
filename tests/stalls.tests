// A link that can't fit doesn't keep trying for ever, whatever the links around it do.

import loudenough { Controller, Decibels, Settings }
import ./helpers { step, until_withdrawal, whole_levels, with_established, withdrawn_names }

// Link "0" reports 9 dB and the others 0 dB, so it's never among the worst. Returns the round in
// which it first withdraws, if it does within 3,000.
fn first_withdrawal_of_best(link_count: Int, rest: Int, seed: Int) -> Int? {
  var control = Controller.new(Settings { margin: 3, first_rest: rest, longest_rest: rest, seed })
  for i in 0..link_count { control.join("{i}", whole_levels(0, 5), 10) }
  for _ in 0..3000 {
    round = control.advance()
    if withdrawn_names(round).has("0") { return round.number }
    for name, _ in round.powers {
      _ = control.report(name, round.number, if name == "0" { 9 } else { 0 })
    }
  }

  none
}

test "the best stalled newcomer withdraws too, though worse ones keep coming back" {
  (link_count, rest) = each((4, 4), (30, 40))
  expect first_withdrawal_of_best(link_count, rest, each(0..5)) is some(round) and round <= 100
}

test "an established link withdraws, though newcomers keep coming back between its reports" {
  var control = Controller.new(Settings { margin: 3, first_rest: 1, longest_rest: 1 })
  control.join("old", [0], 10)
  _ = control.advance()
  expect step(edit control, [("old", 13)]).admitted == ["old"]
  control.join("new", [0], 10)

  // Each burst of reports sends the newcomer away, and is too short for a stall by itself.
  for _ in 0..10 {
    for _ in 0..12 { _ = control.advance() }
    for _ in 0..5 {
      if control.status("old") == :established { _ = step(edit control, [("old", 5)]) }
    }

    if control.status("old") != :established { break }
  }

  expect control.status("old") is :withdrawn(_)
}

test "a stalled link waits for each of its rivals in turn, even if they leave once withdrawn" {
  names = ["a", "b", "c", "d", "e", "f"]
  var control = with_established(names)
  for i, name in names {
    short = List.filled_by(names.size - i, at => (names[i + at], Decibels(i + at)))
    expect withdrawn_names(until_withdrawal(edit control, short).1) == [name]
    control.leave(name)
  }
}
