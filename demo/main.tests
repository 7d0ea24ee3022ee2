import flexgrid

test "the demo's plans have the problems that it's meant to show" {
  expect flexgrid.check(metro_link()).map(problem => problem.name)
    == ["off_grid", "bad_width", "overlap"]
  expect core_degrees().map(degree => flexgrid.check(degree).size) == [0, 1]
}
