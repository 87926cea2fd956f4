import ./examples { small_layout }

test "the code changes if varieties change places or names" {
  original = small_layout()
  var plots = copy original.plots, renamed = copy original.trial
  (plots[0].variety, plots[1].variety) = (plots[1].variety, plots[0].variety)
  renamed.varieties[1].name = "other"
  expect layout_code(layout.accept(original.trial, plots)) != layout_code(original)
  expect layout_code(layout.accept(renamed, original.plots)) != layout_code(original)
}

test "the code changes with the size of the packets" {
  original = small_layout()
  var doubled = Trial { ..original.trial, seeds_per_plot: 2 }
  for edit variety in doubled.varieties { variety.seeds *= 2 }
  expect layout_code(layout.accept(doubled, original.plots)) != layout_code(original)
}
