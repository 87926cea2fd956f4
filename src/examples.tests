// Trials for the other tests to share.

import ./field
import ./trial { Trial }
import ./varieties { Variety }

// A field that's watered at the top and dry at the bottom, with a track between.
pub fn open_field(rows_each: Size, width: Size) -> Text {
  ("W".repeat(width) + "/").repeat(rows_each)
    + ".".repeat(width)
    + ("/" + "D".repeat(width)).repeat(rows_each)
}

// Slashes separate the drawing's rows. A seed sows a plot, and the references come first.
pub fn trial_of(drawing: Str, reference_seeds: [Size], other_seeds: [Size]) -> Trial {
  var varieties = List<Variety>()
  for index, seeds in reference_seeds + other_seeds {
    varieties.push(Variety {
      name: "v{index + 1}",
      seeds,
      is_reference: index < reference_seeds.size,
    })
  }

  Trial { field: field.parse(drawing.replace("/", "\n")), buffer: 1, varieties, seeds_per_plot: 1 }
}
