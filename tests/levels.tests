// A link changes its levels without leaving. The radio's ratio is its power plus 3 dB.

import loudenough { Controller, Decibels, Settings }
import ./bench { Bench, with_radios }
import ./helpers { join, step, whole_levels }

// Gives the radio these levels, before or after this round's reports, and goes on to the next.
fn Bench.change(edit self, levels: [Decibels], is_reported_first: Bool) -> Decibels? {
  if is_reported_first { @report() }
  @control.set_levels("radio", levels)
  if not is_reported_first { @report() }
  @step([]).powers["radio"]
}

// Returns the radio's power in each of the next rounds.
fn Bench.run(edit self, rounds: Int) -> List<Decibels?> {
  var powers = List<Decibels?>()
  for _ in 0..rounds {
    @report()
    powers.push(@step([]).powers["radio"])
  }

  powers
}

fn Bench.is_undisturbed(self) -> Bool {
  @control.status("radio") == :established
    and @last().admitted.is_empty()
    and @last().withdrawn.is_empty()
}

test "a link that loses its top levels and gets them back stays established" {
  is_reported_first = each(false, true)
  var bench = with_radios()
  expect bench.change(whole_levels(0, 8), is_reported_first) == 8 and bench.is_undisturbed()
  for _ in 0..20 { expect bench.run(1) == [8] and bench.is_undisturbed() }
  expect bench.change(whole_levels(0, 30), is_reported_first) == 10 and bench.is_undisturbed()
}

test "a link whose new levels are too low is withdrawn, and comes back on its new lowest" {
  var bench = with_radios()
  bench.control.set_levels("radio", whole_levels(0, 4))
  _ = bench.step([])
  expect bench.last().powers["radio"] == 4 and bench.is_undisturbed()
  for _ in 0..10 { expect bench.run(1) == [4] and bench.is_undisturbed() }

  expect bench.run(1) == [none]
  [withdrawal] = bench.last().withdrawn else panic("just the radio withdraws")
  expect withdrawal.was_established
  bench.control.set_levels("radio", whole_levels(5, 30))
  expect bench.run(withdrawal.retry_round - bench.last().number - 1).all(power => power is none)
  expect bench.run(1) == [5] and bench.last().number == withdrawal.retry_round
}

test "a displaced link goes to its nearest level, and makes no other move in that round" {
  var bench = with_radios()
  expect bench.change([12, 9, 6, 3, 0], each(false, true)) == 9 and bench.run(2) == [12, 12]
}

test "of two levels that are equally near, a displaced link takes the lower" {
  var bench = with_radios()
  expect bench.change([7, 9, 11, 13], each(false, true)) == 9 and bench.run(2) == [11, 11]
}

test "a newcomer whose power is among its new levels carries on up them" {
  var bench = with_radios(power: 4)
  expect bench.change(List.filled_by(16, i => Decibels(2 * i)), each(false, true)) == 6
  expect bench.run(2) == [8, 10] and bench.control.status("radio") == :newcomer
  expect bench.run(1) == [10] and bench.last().admitted == ["radio"]
}

test "a neighbor gives way to a link that's short at its new highest level" {
  var bench = with_radios(["radio", "other"])
  expect bench.change(whole_levels(0, 6), each(false, true)) == 6
  expect bench.last().powers["other"] == 10
  expect bench.run(1) == [6] and bench.last().powers["other"] == 7
}

test "the last list that's accepted in a round counts" {
  var bench = with_radios()
  bench.control.set_levels("radio", whole_levels(0, 4))
  bench.control.set_levels("radio", whole_levels(0, 20))
  expect bench.control.set_levels("radio", []) fails :no_levels
  expect bench.run(2) == [10, 10] and bench.is_undisturbed()
}

test "an unknown name is refused, and so is a list that joining would refuse" {
  var bench = with_radios()
  expect bench.control.set_levels("stranger", [0]) fails :unknown_link("stranger")
  expect bench.control.set_levels("radio", []) fails :no_levels
  expect bench.control.set_levels("radio", [0, 4, 8]) fails :step_too_wide(0, 4)
  expect bench.run(2) == [10, 10] and bench.is_undisturbed()
}

test "a link that hasn't started yet starts on its new lowest level, and keeps its place" {
  var control = Controller.new(Settings { margin: 3 })
  for name in ["a", "b"] { join(edit control, name) }
  control.set_levels("a", [-3, -5, -1, 0])
  round = control.advance()
  expect round.powers.keys() == ["a", "b"] and round.powers.values() == [-5, 0]
}

test "a displaced link's drop comes out of its headroom" {
  (top, rise) = each((8, 1), (7, 0), (4, 0))
  var bench = with_radios(["radio", "other"])
  bench.control.set_levels("radio", whole_levels(0, top))
  expect bench.step([("radio", 13), ("other", 10)]).powers["other"] == Decibels(10 + rise)
}

test "a newcomer above its new highest level isn't admitted on its bare target" {
  var bench = with_radios(power: 8)
  expect bench.change(whole_levels(0, 7), true) == 7 and bench.last().admitted.is_empty()
  expect bench.run(1) == [7] and bench.last().admitted == ["radio"]
}

test "a newcomer isn't admitted on a report from a power that it has lost" {
  is_reported_first = each(false, true)
  var failing = with_radios(power: 9), fitting = with_radios(power: 9)
  expect failing.run(1) == [10] and fitting.run(1) == [10] and failing.last().number == 11

  expect failing.change(whole_levels(0, 4), is_reported_first) == 4
  for _ in 12..22 {
    expect failing.control.status("radio") == :newcomer
    _ = failing.run(1)
  }

  expect failing.last().withdrawn.map(each => each.was_established) == [false]

  expect fitting.change(whole_levels(0, 8), is_reported_first) == 8
  expect fitting.control.status("radio") == :newcomer
  expect fitting.run(1) == [8] and fitting.last().admitted == ["radio"]
}

test "a displaced link rises to its nearest level only if it was measured" {
  var measured = with_radios(), unmeasured = with_radios()
  expect measured.change([8, 10.5], true) == 10.5
  unmeasured.control.set_levels("radio", [8, 10.5])
  expect unmeasured.step([]).powers["radio"] == 8
}

test "a displaced link rises any distance if it has no neighbor to protect" {
  expect with_radios().change([10_000], true) == 10_000
}

test "a displaced link takes the level below if a neighbor can't bear the nearest" {
  (other, power) = each((1100, 11), (1099, 8))
  var bench = with_radios(["radio", "other"])
  bench.control.set_levels("other", [10])
  bench.control.set_levels("radio", [8, 11])
  round = bench.step([("radio", 13), ("other", Decibels.units(other))])
  expect round.powers["radio"] == Decibels(power)
}

test "links with no headroom can be shifted up together" {
  var bench = with_radios(["radio", "other"])
  for name in ["radio", "other"] { bench.control.set_levels(name, [15]) }
  expect bench.step([("radio", 10), ("other", 10)]).powers.values() == [15, 15]
}

test "a neighbor that withdraws doesn't hold a displaced link back" {
  var bench = with_radios(["radio", "other"])
  bench.control.set_levels("other", [10])
  for _ in 0..10 { _ = bench.step([("radio", 10), ("other", 5)]) }
  bench.control.set_levels("radio", [15])
  round = bench.step([("radio", 10), ("other", 5)])
  expect round.withdrawn.size == 1 and round.powers.values() == [15, none]
}

// Each rise would count as a fade, and each drop as a gain.
test "a link that can't fit stalls, though its levels keep changing and its ratio swings" {
  var control = Controller.new(Settings { margin: 3 })
  join(edit control, "radio")
  var round = control.advance()
  for _ in 0..13 {
    is_low = round.powers["radio"] == 0
    control.set_levels("radio", whole_levels(0, if is_low { 1 } else { 0 }))
    round = step(edit control, [("radio", if is_low { 9 } else { 5 })])
  }

  expect round.withdrawn.size == 1
}

test "a change of levels keeps a link's count toward a stall" {
  var bench = with_radios()
  for count in 1..=11 {
    bench.control.set_levels("radio", [Decibels(10 - count)])
    expect bench.step([("radio", 9)]).withdrawn.is_empty() == (count < 11)
  }
}
