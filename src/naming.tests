import ./examples { small_layout }
import ./zones

test "the code changes if varieties change places or names" {
  original = small_layout()
  var plots = copy original.plots, renamed = copy original.trial
  (plots[0].variety, plots[1].variety) = (plots[1].variety, plots[0].variety)
  renamed.varieties[1].name = "other"
  expect layout_code(layout.accept(original.trial, plots)) != layout_code(original)
  expect layout_code(layout.accept(renamed, original.plots)) != layout_code(original)
}

test "the code changes with the size of the packets" {
  original = small_layout()
  var doubled = Trial { ..original.trial, seeds_per_plot: 2 }
  for edit variety in doubled.varieties { variety.seeds *= 2 }
  expect layout_code(layout.accept(doubled, original.plots)) != layout_code(original)
}

test "the code changes with a packet's zone, but not with the zone of unsown ground" {
  original = small_layout()
  codes = ["AA.AA/AAAA./AAAAA", "BB.BB/BBBB./BBBBB", "AA.AA/AAAA./CCCCC"].map(watered => {
    drawn = zones.parse("{watered}/PPPPP/PPPPP".replace("/", "\n"), original.trial.field)
    layout_code(layout.accept(Trial { ..original.trial, zones: drawn }, original.plots))
  })

  expect codes[0] != layout_code(original) and codes[0] != codes[1] and codes[0] == codes[2]
}
