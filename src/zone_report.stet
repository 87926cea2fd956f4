// What each irrigation zone holds, counted from the finished layout.

import ./layout { Layout }
import ./zones { Zone }

const headings: List<Text> = ["zone", "treatment", "references", "others", "missing", "spare"]

fn row(layout: Layout, zone: Zone) -> List<Text> {
  trial = layout.trial
  sown = layout.plots_in(zone).map(plot => plot.variety)
  references = sown.count(variety => trial.varieties[variety].is_reference)
  missing = trial.included().count(variety => {
    not trial.varieties[variety].is_reference and not sown.has(variety)
  })

  spare = layout.count_spare(at => trial.zone_letter_at(at) == zone.letter)
  [
    "{zone.letter}",
    zone.treatment.name,
    "{references}",
    "{sown.size - references}",
    "{missing}",
    "{spare}",
  ]
}

// Returns the headings, and then a row for each zone.
pub fn rows(layout: Layout) -> List<List<Text>> {
  [headings] + layout.trial.all_zones().map(zone => row(layout, zone))
}

// No cell needs quotes.
pub fn spreadsheet(layout: Layout) -> Text {
  rows(layout).map(cells => cells.join(",") + "\n").join("")
}
