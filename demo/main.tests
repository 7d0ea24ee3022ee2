import flexgrid

test "the demo's plans have the problems that it's meant to show" {
  expect flexgrid.check(metro_link()).map(problem => problem.name)
    == ["off_grid", "bad_width", "overlap"]

  [:overlap(a, b)] = flexgrid.check(core_node()) else panic("expected one overlap")
  expect [a, b].all(slot => slot.centre.path.starts_with("degrees[1]."))

  [:blank_link(_), :overlap(c, d)] =
    flexgrid.check(regional_mesh()) else panic("expected a blank link and an overlap")
  expect c.links_shared_with(d) == ["B-C"]
}
