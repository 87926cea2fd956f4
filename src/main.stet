// drought-layout FIELD VARIETIES --seeds-per-plot N --random-seed N
//
// Reads the files, designs a layout and prints it. Only this module does any input or output.

import cli
import io
import ./design { Direction }
import ./field { Buffer, Field }
import ./field_map
import ./labels
import ./layout { Layout }
import ./losses { Place }
import ./report
import ./trial { BlockSize, Positive, Trial, Wishes }
import ./varieties
import ./zone_report
import ./zones { Zones }

// Randomizes plant varieties into watered and dry field blocks.
data Options {
  field: cli.File,  // a drawing of the plots: W watered, D dry, w or d unusable, . neither zone
  varieties: cli.File,  // a CSV file with the columns variety, seeds and reference
  seeds_per_plot: Positive,  // how many seeds go in each packet
  random_seed: Int,  // any whole number. The same one gives the same layout
  zones: cli.File?,  // a drawing with a letter for each irrigation zone, to make each a replicate
  block_size: BlockSize = 8,  // the most plots in a block
  replicates: Positive = 2,  // plots of each variety per treatment, as seed and ground allow
  references_per_block: Positive = 1,  // reference plots in each block, as seed and ground allow
  buffer: Buffer = 1,  // rows left out on each side of the line between watered and dry ground
  plant_along: Direction = :rows,  // the way that the planter travels
  lost: List<Place>,  // a plot to give up without moving the rest, counted from 1 as on the labels
  // what to print. csv has a row for each packet, and zones for each zone
  print: Part = :everything,
} where print != :zones or zones is not none, "--print zones needs --zones"

type Part = everything | map | labels | report | csv | zones

Options is cli.Cli {
  field as "FIELD",
  varieties as "VARIETIES",
  zones as "--zones FILE",
  plant_along as "--plant-along",
  lost as "--lost ROW,COLUMN",
  print as "--print"
}

fn Options.wishes(self) -> Wishes {
  Wishes {
    block_size: @block_size,
    replicates: @replicates,
    references_per_block: @references_per_block,
  }
}

table Exit    | code: u8 {
  no_layout   | 1
  bad_input   | 2
  lost_output | 3
}

type Failure { exit: Exit, message: LogLine }

fn bad_file(file: cli.File, problem: LogLine) -> Failure {
  Failure { exit: :bad_input, message: "{file}: {problem}" }
}

fn read_text(file: cli.File) -> Text {
  io.read_text(file.path()) catch e { fail bad_file(file, "{e.reason}") }
}

fn read_zones(file: cli.File, ground: Field) -> Zones {
  drawing = read_text(file)
  zones.parse(drawing, ground) catch e { fail bad_file(file, "{e}") }
}

fn read_trial(options: Options) -> Trial {
  drawing = read_text(options.field)
  list = read_text(options.varieties)
  var trial = Trial {
    field: field.parse(drawing) catch e { fail bad_file(options.field, "{e}") },
    buffer: options.buffer,
    varieties: varieties.parse(list) catch e { fail bad_file(options.varieties, "{e}") },
    seeds_per_plot: options.seeds_per_plot,
  }

  if options.zones is some(file) { trial.zones = read_zones(file, trial.field) }
  trial
}

fn warn_of_varieties_left_out(trial: Trial) {
  for index, variety in trial.varieties {
    if not trial.includes(index) {
      Log.line("drought-layout: left out {variety.name}, which has too little seed for two plots")
    }
  }
}

fn give_up(whole: Layout, places: [Place]) -> Layout {
  losses.give_up(whole, places) catch refusal {
    exit: Exit = if refusal is :no_packet(_) { :bad_input } else { :no_layout }
    fail Failure { exit, message: "--lost: {refusal}" }
  }
}

fn printout(layout: Layout, options: Options, part: Part) -> Text {
  match part {
    :everything =>
      [Part.map, :labels, :report].map(each => printout(layout, options, each)).join("\n")
    :map => field_map.draw(layout)
    :labels => labels.sheet(layout)
    :report => report.write(layout, options.wishes(), options.random_seed)
    :csv => labels.spreadsheet(layout)
    :zones => zone_report.spreadsheet(layout)
  }
}

fn run(options: Options) {
  trial = read_trial(options)
  warn_of_varieties_left_out(trial)
  wishes = options.wishes()
  whole = design.design(trial, wishes, options.plant_along, options.random_seed) catch shortage {
    fail Failure { exit: :no_layout, message: "{shortage}" }
  }

  layout = if options.lost.is_empty() { whole } else { give_up(whole, options.lost) }
  io.with_stdout(add => add(printout(layout, options, options.print))) catch e {
    fail Failure { exit: :lost_output, message: "the output is incomplete: {e}" }
  }
}

fn main() -> u8 {
  options = cli.read<Options>("drought-layout") catch e { return cli.report(e) }
  run(options) catch e { return io.report(e.exit.code, "drought-layout: {e.message}") }
  0
}
