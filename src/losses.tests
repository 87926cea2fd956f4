import random
import ./drawn
import ./trial { Plot }

fn place_of(plot: Plot) -> Place {
  Place { row: Integer.from_int(plot.at.row + 1), column: Integer.from_int(plot.at.column + 1) }
}

// Whether every plot can be reached from the first, by steps within a block or a variety.
fn are_joined(plots: [Plot]) -> Bool {
  var reached = copy plots[..1]
  loop {
    next = plots.filter(a => reached.any(b => a.block == b.block or a.variety == b.variety))
    if next.size == reached.size { return next.size == plots.size }
    reached = next
  }
}

test "a loss is refused just if it takes a last plot or a last link" (seed: Int, has_zones: Bool) {
  whole = drawn.any_layout(seed, has_zones)
  var rng = random.new(seed)
  for count in 1..12 {
    lost = List.filled_by(count, _ => whole.plots[rng.below(whole.plots.size)])
    (places, left) = (lost.map(place_of), whole.plots.filter(plot => not lost.has(plot)))
    if lost.any(a => not left.any(b => a.variety == b.variety and a.treatment == b.treatment)) {
      expect give_up(whole, places) fails :last_plot(_, _, _)
    } else if not are_joined(left.filter(plot => plot.treatment == :watered)) {
      expect give_up(whole, places) fails :last_link(:watered)
    } else if not are_joined(left.filter(plot => plot.treatment == :dry)) {
      expect give_up(whole, places) fails :last_link(:dry)
    } else {
      expect give_up(whole, places).plots == left
    }
  }
}
