test "levels may come in any order, and more than once" {
  ladder = Ladder.new([4, -2, 0, 4, 1.5], 3)
  expect ladder.levels == [-2, 0, 1.5, 4] and ladder.power() == -2
}

test "levels that can't be used safely are refused" {
  expect Ladder.new([], 3) fails :no_levels
  expect Ladder.new([0, 3, 6.01], 3) fails :step_too_wide(3, 6.01)
}

test "a single level is both the bottom and the top" {
  ladder = Ladder.new([7], 1)
  expect ladder.is_at_top() and ladder.rung_up(5, 5) == 0 and ladder.rung_down(5) == 0
}

test "a rise is rounded up to a level, but stays within its limit" {
  ladder = Ladder.new([0, 1, 2, 4], 2)
  expect ladder.rung_up(0, 9) == 0 and ladder.rung_up(1, 9) == 1 and ladder.rung_up(1.01, 9) == 2
  expect ladder.rung_up(3, 4) == 3 and ladder.rung_up(3, 3.99) == 2 and ladder.rung_up(9, 9) == 3
}

test "a drop gives up no more than its limit" {
  var ladder = Ladder.new([0, 1, 2, 4], 2)
  ladder.move_to(3)
  expect ladder.rung_down(1.99) == 3 and ladder.rung_down(2) == 2 and ladder.rung_down(9) == 0
}

test "a power that's carried over needn't be one of the levels" {
  var ladder = Ladder.new([0, 1, 2, 4], 2)
  ladder.carry_on_from(2)
  expect ladder.rung == 2 and not ladder.is_displaced()
  ladder.carry_on_from(2.5)
  expect ladder.power() == 2.5 and ladder.is_displaced() and ladder.gain_to(3) == 1.5
  ladder.move_to(2)
  expect ladder.power() == 2 and not ladder.is_displaced()
}

test "of two rungs that are equally near, the lower is the nearest" {
  (power, nearest) = each((-900, 0), (0, 0), (50, 0), (51, 1), (300, 2), (301, 3), (9000, 3))
  var ladder = Ladder.new([0, 1, 2, 4], 2)
  ladder.carry_on_from(Decibels.units(power))
  expect ladder.nearest_rung() == nearest
}

test "a power above every level is at the top, and one below a single level isn't" {
  var ladder = Ladder.new([7], 1)
  ladder.carry_on_from(7.01)
  expect ladder.is_at_top()
  ladder.carry_on_from(6.99)
  expect not ladder.is_at_top()
}
