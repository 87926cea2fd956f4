// Trials for the other tests to share.

import random
import ./field { Position, Treatment }
import ./layout { Layout }
import ./trial { Plot, Trial }
import ./varieties { Variety }
import ./zones

pub fn one_of(choices: [Str], edit rng: random.Rng) -> Text { choices[rng.below(choices.size)] }

// A field that's watered at the top and dry at the bottom, with a track between.
pub fn open_field(rows_each: Size, width: Size) -> Text {
  ("W".repeat(width) + "/").repeat(rows_each)
    + ".".repeat(width)
    + ("/" + "D".repeat(width)).repeat(rows_each)
}

// Slashes separate the drawing's rows. A seed sows a plot, and the references come first.
pub fn trial_of(drawing: Str, reference_seeds: [Size], other_seeds: [Size]) -> Trial {
  var varieties = List<Variety>()
  for index, seeds in reference_seeds + other_seeds {
    varieties.push(Variety {
      name: "v{index + 1}",
      seeds,
      is_reference: index < reference_seeds.size,
    })
  }

  Trial { field: field.parse(drawing.replace("/", "\n")), buffer: 1, varieties, seeds_per_plot: 1 }
}

// A drawing of one row, with zones of these sizes and a track between the treatments.
pub fn row_of_zones(watered: [Size], dry: [Size]) -> Text {
  var drawing = ""
  for index, size in watered { drawing.add("ABCD"[index..][..1].repeat(size)) }
  drawing.add(".")
  for index, size in dry { drawing.add("PQRST"[index..][..1].repeat(size)) }
  drawing
}

// The field for a drawing of zones. Those from A to M are watered, and the rest are dry.
pub fn ground_under(letters: Str) -> Text {
  marks = letters.char_list()
    .map(mark => if mark is '.' | '/' { mark } else if mark <= 'M' { 'W' } else { 'D' })
  Text.from_chars(marks)
}

// The drawing is of the zones.
pub fn zoned_trial_of(drawing: Str, reference_seeds: [Size], other_seeds: [Size]) -> Trial {
  trial = trial_of(ground_under(drawing), reference_seeds, other_seeds)
  Trial { ..trial, zones: zones.parse(drawing.replace("/", "\n"), trial.field) }
}

// A layout that was made by hand, so that the printouts' tests don't depend on the search. The
// reference v1 links the blocks, and v5 has too little seed.
pub fn small_layout() -> Layout {
  trial = trial_of("WWwWW/WWWW./WWWWW/DDDDD/DDDDD", [9], [2, 3, 2, 1])
  plots = [
    (0, 0, Treatment.watered, 0, 1),
    (0, 1, :watered, 0, 0),
    (0, 3, :watered, 0, 2),
    (0, 4, :watered, 1, 3),
    (1, 3, :watered, 1, 0),
    (4, 0, :dry, 0, 0),
    (4, 1, :dry, 0, 3),
    (4, 2, :dry, 1, 2),
    (4, 3, :dry, 1, 1),
    (4, 4, :dry, 1, 0),
  ].map(((row, column, treatment, block, variety)) => {
    Plot { at: Position { row, column }, treatment, block, variety }
  })

  layout.accept(trial, plots)
}
