// These tests run the real main on a simulated machine.
import csv
import server/scenarios { CommandResult, run_command, write_file }
import ./printouts { cut_out }

const drawing = "WWWWW\nWWwWW\nWWWWW\nDDDDD\nDDDDD\nDDDDD\n"
const list = "variety,seeds,reference\nCheck,500,yes\nAlba,40,\nBruma,25,\nCierzo,99,no\nDuna,60,\n"
const usual = "field.txt list.csv --seeds-per-plot 10 --random-seed 1 --block-size 3"

fn with_tool(scene: fn()) {
  files: [(Str, [u8])] = [("field.txt", drawing), ("list.csv", list)]
  scenarios.run(main, autostart: false, files: files, scene)
}

fn refusal(exit_code: u8, message: Str) -> CommandResult {
  CommandResult { exit_code, stderr: "drought-layout: {message}\n" }
}

test "a run can be repeated, and another random seed gives another map" with scenarios {
  with_tool(() => {
    first = run_command(usual)
    expect first.exit_code == 0 and first.stderr == "" and first.stdout.starts_with("FIELD MAP")
    expect run_command(usual) == first
    expect run_command(usual.replace("--random-seed 1", "--random-seed 2")).stdout != first.stdout
  })
}

test "a variety that's left out is named" with scenarios {
  with_tool(() => {
    write_file("list.csv", list + "Escasa,19,\n")
    run = run_command(usual)
    expect run.exit_code == 0
    expect run.stderr
      == "drought-layout: left out Escasa, which has too little seed for two plots\n"
  })
}

test "a trial that can't be laid out exits with 1, and prints no map" with scenarios {
  with_tool(() => {
    expect run_command("{usual} --buffer 2") == refusal(
      1,
      "the watered ground has room for 5 plots, too few to hold 5 varieties and link their blocks. Try fewer varieties, larger blocks or a narrower buffer",
    )

    write_file("list.csv", "variety,seeds,reference\na,20,\nb,20,\nc,20,\nd,20,\n")
    expect run_command(usual) == refusal(
      1,
      "linking the blocks takes 2 extra plots, and there's seed for 0. Try larger blocks or fewer seeds per plot",
    )
  })
}

test "a bad file exits with 2, and is named with its line" with scenarios {
  with_tool(() => {
    expect run_command(usual.replace("list.csv", "lost.csv"))
      == refusal(2, "lost.csv: no such file or folder")
    write_file("list.csv", list + "alba,5,\n")
    expect run_command(usual) == refusal(2, "list.csv: line 7: this variety is already in the list")
    write_file("field.txt", "WW\nDx\n")
    expect run_command(usual)
      == refusal(2, "field.txt: line 2: expected W, D, w, d or a dot, but found x")
  })
}

test "a bad option exits with 2" with scenarios {
  with_tool(() => {
    for option in ["--buffer 0", "--replicates 0", "--block-size 1", "--plant-along up"] {
      expect run_command("{usual} {option}").exit_code == 2
    }

    expect run_command("field.txt list.csv --seeds-per-plot 0 --random-seed 1").exit_code == 2
    expect run_command("field.txt list.csv --seeds-per-plot 10").exit_code == 2
  })
}

test "the parts that are printed separately are those of a full run" with scenarios {
  with_tool(() => {
    parts = ["map", "labels", "report"].map(part => run_command("{usual} --print {part}").stdout)
    expect run_command(usual) == CommandResult { stdout: parts.join("\n") }
    expect run_command("{usual} --print csv").stdout.starts_with("packet,row,column,")
  })
}

test "each option reaches the design and the report" with scenarios {
  with_tool(() => {
    (large, longer) = ("WWWWWWWWDDDDDDDD\n".repeat(5), list + "Faro,400,yes\n")
    write_file("field.txt", large)
    write_file("list.csv", longer)
    run = run_command(
      "field.txt list.csv --seeds-per-plot 7 --random-seed 9 --block-size 5 --replicates 4 "
        + "--references-per-block 2 --buffer 3 --plant-along columns"
    )

    trial = Trial {
      field: field.parse(large),
      buffer: 3,
      varieties: varieties.parse(longer),
      seeds_per_plot: 7,
    }

    wishes = Wishes { block_size: 5, replicates: 4, references_per_block: 2 }
    made = design.design(trial, wishes, :columns, 9)
    parts = [field_map.draw(made), labels.sheet(made), report.write(made, wishes, 9)]
    expect run == CommandResult { stdout: parts.join("\n") }
  })
}

// Returns what a line of the map has under this column's number.
fn under_column(map: [Str], line: Int, column: Int) -> Str {
  start = map[3].bytes.find_bytes(" {column} ") else map[3].size - "{column}".size - 1
  map[line][start + 1..].cut(' ').0
}

// Returns the name of the block whose line passes over this plot.
fn block_on_map(map: [Str], row: Int, column: Int) -> Str {
  over = under_column(map, 2 * row + 2, column)
  if over.starts_with("-") { block_on_map(map, row, column - 1) } else { over.trim_chars("-") }
}

data Packet { packet: Int, row: Int, column: Int, treatment: Text, block: Text, variety: Text }
Packet is csv.Csv

test "the map, the labels and the report agree on every packet" (random_seed: Int) with scenarios {
  with_tool(() => {
    write_file("field.txt", "WWWWWDDDDDDD\nWwWWWDDDDdDD\n.WWWWDDDDDDD\n")
    command = usual.replace("--random-seed 1", "--random-seed={random_seed}")
    [map, sheet, balance, rows] = ["map", "labels", "report", "csv"].map(
      part => run_command("{command} --print {part}").stdout
    ) else panic("there are four parts")
    packets = csv.decode<Packet>(rows, ',')
    cut = cut_out(sheet)
    expect cut.size == packets.size and packets.size >= 12

    for index, (name, number, seeds) in [
      ("Check", "1*", 500),
      ("Alba", "2", 40),
      ("Bruma", "3", 25),
      ("Cierzo", "4", 99),
      ("Duna", "5", 60),
    ] {
      own = packets.filter(packet => packet.variety == name)
      for packet in own {
        expect under_column(map.lines(), 2 * packet.row + 3, packet.column) == number
        expect block_on_map(map.lines(), packet.row, packet.column) == packet.block
        expect packet.treatment == if packet.column <= 5 { "watered" } else { "dry" }
        expect cut[packet.packet - 1][..5].join("; ")
          == "Packet {packet.packet} of {packets.size}; {name}; variety {number}, 10 seeds; "
            + "row {packet.row}, column {packet.column}; "
            + "{packet.treatment.upper_ascii()}, block {packet.block}"
      }

      (watered, sown) = (own.count(packet => packet.treatment == "watered"), 10 * own.size)
      expect 0 < watered < own.size and sown <= seeds
      expect balance.lines().last_items(5)[index].words().list().join(" ")
        == "{number} {name} {watered} {own.size - watered} {seeds} {sown} {seeds - sown}"
    }
  })
}

// Slashes separate the drawings' rows. The list has a reference if `reference_seeds` isn't 0.
fn print_zones(
  ground: Str,
  letters: Str,
  reference_seeds: Int,
  seeds: [Int],
  options: Str = "",
) -> CommandResult {
  var rows = "variety,seeds,reference\n"
  if reference_seeds > 0 { rows.add("Sahel,{reference_seeds},yes\n") }
  for index, count in seeds { rows.add("PI-{index + 1},{count},\n") }
  write_file("list.csv", rows)
  write_file("field.txt", ground.replace("/", "\n"))
  write_file("zones.txt", letters.replace("/", "\n"))
  run_command(
    "field.txt list.csv --seeds-per-plot 10 --random-seed 7 --zones zones.txt --print zones {options}"
  )
}

fn zone_table(rows: Str) -> CommandResult {
  CommandResult {
    stdout: "zone,treatment,references,others,missing,spare {rows} ".replace(" ", "\n"),
  }
}

test "each zone has every variety, if there's seed and ground" with scenarios {
  with_tool(() => {
    run = print_zones(
      "WWWW.DDDD.WWWW.DDDD/WWWW.DDDD.WWWW.DDDD",
      "AAAA.BBBB.CCCC.DDDD/AAAA.BBBB.CCCC.DDDD",
      500,
      [40, 40, 40, 40, 40, 40],
      "--block-size 4",
    )
    expect run == zone_table("A,watered,2,6,0,0 B,dry,2,6,0,0 C,watered,2,6,0,0 D,dry,2,6,0,0")
  })
}

test "earlier letters take the odd plots, wherever they lie" with scenarios {
  with_tool(() => {
    run = print_zones(
      "WWWWW/WWWWW/WWWWW/DDDDD/DDDDD/DDDDD",
      "# two valves on each side/B B B B B/A A A A A/A A A A A//P P P P P/P P P P P/Q Q Q Q Q",
      500,
      [40, 40, 20, 20, 29],
    )
    expect run == zone_table("A,watered,1,4,1,0 B,watered,1,3,2,1 P,dry,1,4,1,0 Q,dry,1,3,2,1")
  })
}

test "the zones limit the replicates, and the rest stays spare" with scenarios {
  with_tool(() => {
    run = print_zones(
      "WWWWWW/WWWWWW/....../DDDDDD/DDDDDD",
      "AAAAAA/BBBBBB/....../CCCCCC/CCCCCC",
      0,
      [100, 100, 100, 100],
      "--replicates 3",
    )
    expect run == zone_table("A,watered,0,4,0,2 B,watered,0,4,0,2 C,dry,0,4,0,8")
  })
}

test "no replicate is dropped to even the zones" with scenarios {
  with_tool(() => {
    run = print_zones(
      "WWWWWWWW/WWwW..../......../DDDd..../DDDDDDDD",
      "AAAAAAAA/BB.B..../ZZZZZZZZ/CCCA..../DDDDDDDD",
      500,
      [40, 40, 40, 40, 40, 19],
    )
    expect run == CommandResult {
      ..zone_table("A,watered,1,5,0,2 B,watered,1,2,3,0 C,dry,1,2,3,0 D,dry,1,5,0,2"),
      stderr: "drought-layout: left out PI-6, which has too little seed for two plots\n",
    }
  })
}

test "a link may be in another zone" with scenarios {
  with_tool(() => {
    run = print_zones(
      "WWWW/WWWW/..../DDDD/DDDD",
      "AAAA/BBBB/..../CCCC/DDDD",
      0,
      [40, 40, 40, 40, 40],
      "--block-size 3 --replicates 1",
    )
    expect run == zone_table("A,watered,0,3,2,1 B,watered,0,3,2,1 C,dry,0,3,2,1 D,dry,0,3,2,1")
  })
}

test "a trial that fits only without its zones exits with 1, and blames them" with scenarios {
  with_tool(() => {
    run = print_zones(
      "WWWW/WWWW/..../DDDD/DDDD",
      "AAAA/BBBB/..../CCCC/CCCC",
      0,
      [40, 40, 40, 40, 40],
      "--block-size 3",
    )
    expect run.exit_code == 1 and run.stdout == "" and run.stderr.contains("in a zone")
  })
}

test "a bad drawing of the zones exits with 2, and is named" with scenarios {
  with_tool(() => {
    for (letters, problem) in [
      ("AAAA/BBBB/..../CCCC/DDDA", "zone A has both watered and dry plots"),
      ("# valves/AAAA/BB.B/..../CCCC/DDDD", "the plot at row 2, column 3 needs a zone's letter"),
      ("AAAA/BBbB/..../CCCC/DDDD", "line 2: expected a capital from A to Z or a dot, but found b"),
      ("AAAA/BBB/..../CCCC/DDDD", "line 2: this row is 3 wide, but the field is 4 wide"),
      ("AAAA/BBBB/CCCC/DDDD", "the number of rows is 4, but the field has 5"),
      ("AAAA\rBBBB", "line 1: a line has to end in LF or CRLF, and not in CR alone"),
    ] {
      run = print_zones("WWWW/WWWW/..../DDDD/DDDD", letters, 0, [40, 40, 40, 40])
      expect run == refusal(2, "zones.txt: {problem}")
    }

    expect run_command("{usual} --zones lost.txt") == refusal(2, "lost.txt: no such file or folder")
  })
}

test "the zones can't be printed unless they're given" with scenarios {
  with_tool(() => {
    run = run_command("{usual} --print zones")
    expect run.exit_code == 2 and run.stdout == "" and run.stderr.contains("needs --zones")
  })
}
