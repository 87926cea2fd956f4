import ./drawn
import ./examples { zoned_trial }

const usual = Wishes { block_size: 4, replicates: 2, references_per_block: 1 }

fn allocated(trial: Trial, wishes: Wishes) -> List<List<Allocation>> {
  var rng = random.new(1)
  allocate(trial, trial.zones else panic("it has zones"), wishes, edit rng)
}

// A field of one row, with zones of these sizes.
fn strips(watered: [Size], dry: [Size]) -> Text {
  var drawing = ""
  for zone, size in watered { drawing.add("ABCD"[zone..][..1].repeat(size)) }
  drawing.add(".")
  for zone, size in dry { drawing.add("PQRS"[zone..][..1].repeat(size)) }
  drawing
}

// Returns each zone's reference plots and its others, as in "1+4 1+3 / 2+7".
fn counts(drawing: Str, references: [Size], others: [Size], wishes: Wishes = usual) -> Text {
  first = references.size
  allocated(zoned_trial(drawing, references, others), wishes)
    .map(zones => {
      zones
        .map(zone => "{zone.plot_counts[..first].sum()}+{zone.plot_counts[first..].sum()}")
        .join(" ")
    })
    .join(" / ")
}

test "a variety gets one plot in a zone at most, however many are asked for" {
  wishes = Wishes { ..usual, replicates: 1 << 56 }
  expect counts(strips([9, 9], [9]), [], [99, 99, 99, 1 << 56], wishes) == "0+4 0+4 / 0+4"
}

test "no replicate is dropped to even the zones, and a small zone keeps room for its reference" {
  expect counts(strips([3, 20], [20, 5]), [99], [4, 4, 4, 4, 2, 2]) == "1+2 2+6 / 2+6 1+3"
}

test "two plots that would each be alone in a block share one" {
  wishes = Wishes { ..usual, block_size: 2 }
  expect counts(strips([9, 9, 9], [9, 9, 9]), [], [4, 4, 4, 4], wishes)
    == "0+4 0+2 0+2 / 0+4 0+2 0+2"
  expect counts(strips([9, 9], [9, 9]), [], [4, 4, 4], wishes) == "0+2 0+2 / 0+2 0+2"
}

test "the zones are blamed only if the trial would fit without them" {
  expect counts(strips([9], [9]), [], [4, 4, 4, 4, 4]) fails Shortage.zones
  expect counts(strips([9], [9]), [], [3, 2, 2, 2, 2]) fails :seed(2, 1)
}
