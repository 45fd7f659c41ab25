test "a peak reaches the groups that share a zone or have none, and goes no further" {
  layout = Layout.new([["x"], ["x", "y"], ["y"], ["X"], []])
  var peaks = Peaks.new(layout)
  peaks.note(layout, 0, 2)
  expect List.filled_by(5, group => peaks.near(layout, group)) == [2, 2, 0, 0, 2]
  peaks.note(layout, 4, 1)
  expect List.filled_by(5, group => peaks.near(layout, group)) == [2, 2, 1, 1, 2]
}
