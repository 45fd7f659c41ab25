test "levels may come in any order, and more than once" {
  ladder = Ladder.new([4, -2, 0, 4, 1.5], 3)
  expect ladder.levels == [-2, 0, 1.5, 4] and ladder.power() == -2
}

test "levels that can't be used safely are refused" {
  expect Ladder.new([], 3) fails :no_levels
  expect Ladder.new([0, 3, 6.01], 3) fails :step_too_wide(3, 6.01)
}

test "a single level is both the bottom and the top" {
  ladder = Ladder.new([7], 1)
  expect ladder.is_at_top() and ladder.rung_up(5, 5) == 0 and ladder.rung_down(5) == 0
}

test "a rise is rounded up to a level, but stays within its limit" {
  ladder = Ladder.new([0, 1, 2, 4], 2)
  expect ladder.rung_up(0, 9) == 0 and ladder.rung_up(1, 9) == 1 and ladder.rung_up(1.01, 9) == 2
  expect ladder.rung_up(3, 4) == 3 and ladder.rung_up(3, 3.99) == 2 and ladder.rung_up(9, 9) == 3
}

test "a drop gives up no more than its limit" {
  var ladder = Ladder.new([0, 1, 2, 4], 2)
  ladder.move_to(3)
  expect ladder.rung_down(1.99) == 3 and ladder.rung_down(2) == 2 and ladder.rung_down(9) == 0
}
