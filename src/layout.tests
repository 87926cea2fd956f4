import random
import ./field
import ./varieties { Variety }
import ./zones

// Ten seeds sow a plot. The last variety has the seed for only one.
fn small_trial() -> Trial {
  Trial {
    field: field.parse("WWWWw\nWWWWW\nDDDDD\nDDDDD"),
    buffer: 1,
    varieties: [
      Variety { name: "a", seeds: 49 },
      Variety { name: "b", seeds: 29 },
      Variety { name: "c", seeds: 90 },
      Variety { name: "d", seeds: 19 },
    ],
    seeds_per_plot: 10,
  }
}

// Each treatment has the blocks a b and a c.
fn good_plots() -> List<Plot> {
  var plots = List<Plot>()
  for (row, treatment) in [(0, Treatment.watered), (3, :dry)] {
    for column, variety in [0, 1, 0, 2] {
      plots.push(Plot { at: Position { row, column }, treatment, block: column / 2, variety })
    }
  }

  plots
}

fn accept_changed(change: fn(edit List<Plot>)) {
  var plots = good_plots()
  change(edit plots)
  _ = accept(small_trial(), plots)
}

test "a layout that keeps every rule is accepted" {
  expect accept(small_trial(), good_plots()).plots == good_plots()
}

test "a layout that misuses a variety is refused" {
  expect accept_changed((edit plots) => { plots[3].variety = 4 }) fails :unknown_variety
  expect accept_changed((edit plots) => { plots[2].variety = 1 }) fails :seed
  expect accept_changed((edit plots) => { plots.remove(7) }) fails :treatments
  expect accept_changed((edit plots) => plots.retain(plot => plot.variety != 1)) fails :treatments
  expect accept_changed((edit plots) => { plots[2].variety = 3 }) fails :treatments
  expect accept_changed((edit plots) => { plots[2].block = 0 }) fails :repeat
}

test "a layout that misuses the ground is refused" {
  // These are unusable, in the buffer, on the other treatment's ground and off the field.
  (row, column) = each((0, 4), (1, 0), (3, 4), (0, 5))
  expect accept_changed((edit plots) => { plots[0].at = Position { row, column } }) fails :ground
  expect accept_changed((edit plots) => { plots[0].at = plots[1].at }) fails :repeat
}

test "blocks that are linked only in the other treatment are refused" {
  link = each(2, 6)
  expect accept_changed((edit plots) => { plots.remove(link) }) fails :links
}

// The letters are those of the two rows that are sown.
fn accept_in_zones(watered: Str, dry: Str, is_link_a_reference: Bool) {
  var trial = small_trial()
  trial.zones = zones.parse("{watered}.\nXXXXX\nYYYYY\n{dry}Y", trial.field)
  trial.varieties[0].is_reference = is_link_a_reference
  _ = accept(trial, good_plots())
}

test "a block can't cross into another zone, though a link can" {
  expect accept_in_zones("AABB", "CCDD", false) succeeds
  expect accept_in_zones("AAAB", "CCDD", true) fails :block_zone
  expect accept_in_zones("AABB", "CDDD", true) fails :block_zone
}

test "only a reference is sown twice in a zone" {
  expect accept_in_zones("AAAA", "CCCC", true) succeeds
  expect accept_in_zones("AAAA", "CCDD", false) fails :zone_repeat
  expect accept_in_zones("AABB", "CCCC", false) fails :zone_repeat
}

test "a chain is followed whatever order its plots are in, and a missing link is noticed" (
  seed: u32,
) {
  var plots = List.filled_by(12, column => Plot {
    at: Position { row: 0, column },
    treatment: :dry,
    block: column / 2,
    variety: (column + 1) / 2,
  })

  var rng = random.new(seed)
  rng.shuffle(edit plots)
  expect check_links(plots, :dry)
  for link in 1..11 {
    expect not check_links(plots.filter(plot => plot.at.column != link), :dry)
  }
}

// Gives up these columns of the watered row, which has the blocks a b, a c and b c.
fn without_columns(columns: [Size]) -> Layout {
  var trial = small_trial(), plots = good_plots()
  trial.field = field.parse("WWWWWW\nWWWWWW\nDDDDDD\nDDDDDD")
  trial.varieties[1].seeds = 30
  for (column, variety) in [(4, 1), (5, 2)] {
    plots.push(Plot { at: Position { row: 0, column }, treatment: :watered, block: 2, variety })
  }

  accept(trial, plots).without(Set.of(columns.map(column => Position { row: 0, column })))
}

test "a block may lose some of its plots, or all of them" {
  one = without_columns([0])
  expect one.planned.size == 10 and one.plots == one.planned[1..]
  expect without_columns([4, 5]).plots == good_plots()
}

test "a loss can't take a variety out of a treatment, or cut a block off" {
  expect without_columns([1, 4]) fails :treatments
  expect without_columns([0, 4]) fails :links
}
