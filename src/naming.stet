// How blocks, varieties and layouts are named, so that every printout agrees.

import codec
import sha256
import ./field { Treatment }
import ./layout { Layout }
import ./trial { Trial }

pub fn block_name(treatment: Treatment, block: Size) -> Text {
  match treatment {
    :watered => "W{block + 1}"
    :dry => "D{block + 1}"
  }
}

// The variety's place in the student's list, with a star if it's a reference.
pub fn variety_number(trial: Trial, variety: Size) -> Text {
  if trial.varieties[variety].is_reference { "{variety + 1}*" } else { "{variety + 1}" }
}

// A short code for what was planned where, so losing a plot doesn't change it. Sheets that were
// printed by separate runs belong together if their codes match.
pub fn layout_code(layout: Layout) -> Text {
  var contents = "{layout.trial.seeds_per_plot}\n"
  for plot in layout.planned {
    contents.add("{plot.at.row} {plot.at.column} {block_name(plot.treatment, plot.block)} ")
    if layout.trial.zone_letter_at(plot.at) is some(letter) { contents.add("{letter} ") }
    contents.add("{plot.variety} {layout.trial.varieties[plot.variety].name}\n")
  }

  // The letter keeps a spreadsheet from reading a code such as 12e45678 as a number.
  "L" + codec.hex(sha256.sha256(contents)[..4])
}
