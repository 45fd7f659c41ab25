test "a low reaches the groups that share a zone or have none, and goes no further" {
  layout = Layout.new([["x"], ["x", "y"], ["y"], ["X"], []])
  var lows = Lows.new(layout, 3)
  lows.note(layout, 0, 1)
  expect List.filled_by(5, group => lows.near(layout, group)) == [1, 1, 3, 3, 1]
  lows.note(layout, 4, 2)
  expect List.filled_by(5, group => lows.near(layout, group)) == [1, 1, 2, 2, 1]
}
