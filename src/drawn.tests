// Random trials for the other tests to share.

import random
import ./allocation
import ./design { Direction }
import ./examples { one_of }
import ./field
import ./layout { Layout }
import ./trial { Trial, Wishes }
import ./varieties { Variety }
import ./zones

// Bands of watered and dry ground, with rocks, and sometimes a pond or a track. Slashes separate
// the rows.
pub fn rough_field(edit rng: random.Rng) -> Text {
  (height, width) = (rng.between(4, 12), rng.between(4, 16))
  (is_split_across, band_width) = (rng.chance(0.5), rng.between(2, 6))
  (bands, rocks) = (one_of(["WD", "DW"], edit rng), rng.float() * 0.5)

  // These often fall outside the field.
  (pond_row, pond_column, track) = (rng.below(2 * height), rng.below(width), rng.below(3 * width))
  var rows = List<Text>()
  for row in 0..height {
    var marks = ""
    for column in 0..width {
      mark = bands[(if is_split_across { row } else { column }) / band_width % 2..][..1]
      is_pond = 0 <= row - pond_row < 2 and 0 <= column - pond_column < 4
      is_unusable = is_pond or rng.chance(rocks)
      marks.add(if column == track { "." } else if is_unusable { mark.lower_ascii() } else { mark })
    }

    rows.push(marks)
  }

  rows.join("/")
}

// Seed may be scarce or plentiful, and references may be anywhere in the list.
pub fn rough_trial(edit rng: random.Rng) -> Trial {
  (seeds_per_plot, most_packets) = (rng.between(1, 20), rng.between(3, 14))
  var varieties = List<Variety>()
  for index in 0..rng.between(2, 16) {
    is_reference = rng.chance(0.2)
    packets = if is_reference and rng.chance(0.5) { 60 } else { most_packets }
    varieties.push(Variety {
      name: one_of(["PI-", "Añil, early ", "越光"], edit rng) + "{100 + index}",
      seeds: rng.below(packets * seeds_per_plot + 1),
      is_reference,
    })
  }

  Trial {
    field: field.parse(rough_field(edit rng).replace("/", "\n")),
    buffer: if rng.chance(0.15) { 2 } else { 1 },
    varieties,
    seeds_per_plot,
  }
}

// Cuts a rough trial's field into patches, and gives each treatment up to four letters for them.
pub fn rough_zoned_trial(edit rng: random.Rng) -> Trial {
  trial = rough_trial(edit rng)
  (height, width) = (rng.between(1, 6), rng.between(2, 10))
  letters = ["MAZC"[..rng.between(1, 4)], "BXND"[..rng.between(1, 4)]]
  var patches = Map<(Int, Int), Int>(), drawing = ""
  for row, grounds in trial.field.rows {
    for column, ground in grounds {
      own = letters[Int(ground.treatment() else field.Treatment.dry)]
      patch = copy patches.get_or_insert((row / height, column / width), rng.below(12))
      drawing.add(own[patch % own.size..][..1])
    }

    drawing.add("\n")
  }

  Trial { ..trial, zones: zones.parse(drawing, trial.field) }
}

// Each treatment is one row of unequal zones. The ground is often too little for every reference
// and replicate, and each reference has from `least_packets` to four times as many.
pub fn tight_trial(least_packets: Size, edit rng: random.Rng) -> Trial {
  references = List.filled_by(rng.between(1, 5), _ => Size(rng.between(1, 4) * least_packets))
  others = List.filled_by(rng.between(4, 30), _ => Size(rng.between(2, 6)))
  sizes = List.filled_by(2, _ => {
    plots = (references.size + others.size) * rng.between(12, 24) / 10
    weights = List.filled_by(rng.between(2, 4), _ => rng.between(1, 6))
    weights.map(weight => Size((plots * weight).ceil_div(weights.sum())))
  })

  examples.zoned_trial_of(examples.row_of_zones(sizes[0], sizes[1]), references, others)
}

pub fn wishes(edit rng: random.Rng) -> Wishes {
  Wishes {
    block_size: rng.between(2, 9),
    replicates: rng.between(1, 5),
    references_per_block: rng.between(1, 3),
  }
}

// Draws trials until one can be laid out.
pub fn any_layout(seed: Int, has_zones: Bool = false) -> Layout {
  var rng = random.new(seed)
  loop {
    trial = if has_zones { rough_zoned_trial(edit rng) } else { rough_trial(edit rng) }
    direction = Direction.all[rng.below(2)]
    return design.design(trial, wishes(edit rng), direction, seed) catch allocation.Shortage(_) {
      continue
    }
  }
}

// Gives up plots at random, from one to nearly all that the rules allow. Some take their whole
// block with them.
pub fn with_losses(whole: Layout, seed: Int) -> Layout {
  var rng = random.new(seed), left = copy whole
  for _ in 0..rng.between(1, whole.plots.size) {
    (hit, takes_block) = (whole.plots[rng.below(whole.plots.size)], rng.chance(0.3))
    washed_out = whole.plots.filter(plot => {
      plot == hit or (takes_block and plot.treatment == hit.treatment and plot.block == hit.block)
    })

    left = whole.without(left.lost.union(Set.of(washed_out.map(plot => plot.at)))) catch _ {
      continue
    }
  }

  left
}
