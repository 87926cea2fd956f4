// The plots that the student gives up once her packets are filled, and why one may be refused.

import big { Integer }
import ./field { Position, Treatment }
import ./layout { BrokenRule, Layout }

// A place as she names it, counted from 1. It may be far off the field.
pub type Place { row: Integer, column: Integer }

pub Place is Shown {
  fn text(self) -> Text { "{@row},{@column}" }
}

pub Place is FromText {
  misfit = "must be two whole numbers with a comma between them, such as 2,5"

  fn read(text: Str) -> Place? {
    (row, column) = text.cut(',')
    Place { row: try Integer.parse_decimal(row), column: try Integer.parse_decimal(try column) }
  }
}

fn index_of(number: Integer) -> Size? { Size.of(try number.sub_int(1).to_int()) }

fn Place.position(self) -> Position? {
  Position { row: try index_of(@row), column: try index_of(@column) }
}

pub type Refusal =
  | no_packet(Place)
  | last_plot(at: Position, variety: Text, treatment: Treatment)
  | last_link(Treatment)

const way_out: LogLine = "To keep a full trial, mark the lost plots unusable and lay it out again"

pub Refusal is Shown {
  fn text(self) -> LogLine {
    match self {
      :no_packet(place) => "no packet was meant for row {place.row}, column {place.column}"
      :last_plot(at, variety, treatment) => "without row {at.row + 1}, column {at.column + 1}, {variety} would have no {treatment} plot. {way_out}"
      :last_link(treatment) => "the {treatment} blocks would no longer all be linked. {way_out}"
    }
  }
}

// Says how the loss of these plots breaks the rule.
fn explain(whole: Layout, lost: Set<Position>, rule: BrokenRule) -> Refusal {
  left = whole.planned.filter(plot => not lost.has(plot.at))
  if rule == :links {
    return :last_link(if layout.check_links(left, :watered) { :dry } else { :watered })
  }

  grown = Set.of(left.map(plot => (plot.variety, plot.treatment)))
  last = whole.planned.first_where(plot => not grown.has((plot.variety, plot.treatment)))
    else panic("a loss can only break the rules about links and treatments")
  :last_plot(last.at, whole.trial.varieties[last.variety].name, last.treatment)
}

spec fn Place.names(self, at: Position) -> Bool {
  @row.value() == at.row + 1 and @column.value() == at.column + 1
}

pub fn give_up(whole: Layout, places: [Place]) -> Layout {
  claim if succeeds {
    result.trial == whole.trial and result.planned == whole.planned
  }

  // No plot that she names is kept, and no other is given up.
  claim if succeeds {
    every at: Position {
      result.lost.has(at) == any place in places { place.names(at) }
    }
  }

  planned = Set.of(whole.planned.map(plot => plot.at))
  var lost = Set<Position>()
  for place in places {
    at = place.position() else fail Refusal.no_packet(place)
    if not planned.has(at) { fail Refusal.no_packet(place) }
    lost.add(at)
  }

  whole.without(lost) catch rule { fail explain(whole, lost, rule) }
}
