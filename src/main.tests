// These tests run the real main on a simulated machine. The shared helpers come first, and then the
// tests by subject.
import csv
import server/scenarios { CommandResult, run_command, write_file }
import ./examples { ground_under }
import ./field { Position }
import ./printouts { MapCell, cut_out, read_map }

// What the student gives the command. Slashes separate the drawings' rows.
data Inputs {
  field: Text,
  list: Text,
  zones: Text? = none,
  options: Text = "--seeds-per-plot 10 --random-seed 7",
}

fn Inputs.write_files(self) {
  write_file("field.txt", @field.replace("/", "\n"))
  write_file("list.csv", @list)
  if @zones is some(letters) { write_file("zones.txt", letters.replace("/", "\n")) }
}

fn Inputs.run(self, more_options: Str = "") -> CommandResult {
  @write_files()
  zones_option = if @zones is none { "" } else { "--zones zones.txt" }
  run_command("field.txt list.csv {zones_option} {@options} {more_options}")
}

fn with_tool(scene: fn()) { scenarios.run(main, autostart: false, scene) }

const reference_names: List<Text> = ["Sahel", "Oro", "Kano", "Tana", "Mopti"]

// The references come first, and the others are named PI-1, PI-2 and so on.
fn list_of(reference_seeds: [Int], other_seeds: [Int]) -> Text {
  var rows = "variety,seeds,reference\n"
  for index, seeds in reference_seeds { rows.add("{reference_names[index]},{seeds},yes\n") }
  for index, seeds in other_seeds { rows.add("PI-{index + 1},{seeds},\n") }
  rows
}

// The field is the one that `ground_under` gives for these zones.
fn in_zones(letters: Str, list: Str, options: Str) -> Inputs {
  Inputs { field: ground_under(letters), list, zones: letters, options }
}

// It has buffers, an unusable spot and varieties with unequal seed.
const usual = Inputs {
  field: "WWWWW/WWwWW/WWWWW/DDDDD/DDDDD/DDDDD/",
  list: "variety,seeds,reference\nCheck,500,yes\nAlba,40,\nBruma,25,\nCierzo,99,no\nDuna,60,\n",
  options: "--seeds-per-plot 10 --random-seed 1 --block-size 3",
}

// A trial of 16 packets, in four complete blocks.
const small = Inputs {
  field: "WWWWW/WWWWW/...../DDDDD/DDDDD/",
  list: list_of([200], [45, 40, 60]),
  options: "--seeds-per-plot 10 --random-seed 7 --block-size 4",
}

const small_zones = "AAAAA/BBBBB/...../CCCCC/DDDDD/"

fn refusal(exit_code: u8, message: Str) -> CommandResult {
  CommandResult { exit_code, stderr: "drought-layout: {message}\n" }
}

fn zone_table(rows: Str) -> CommandResult {
  CommandResult {
    stdout: "zone,treatment,references,others,missing,spare {rows} ".replace(" ", "\n"),
  }
}

// ---- Options ----

test "a run can be repeated, and another random seed gives another map" with scenarios {
  with_tool(() => {
    first = usual.run()
    expect first.exit_code == 0 and first.stderr == "" and first.stdout.starts_with("FIELD MAP")
    expect usual.run() == first
    reseeded = Inputs { ..usual, options: usual.options.replace("-seed 1", "-seed 2") }
    expect reseeded.run().stdout != first.stdout
  })
}

test "each option reaches the design and the report" with scenarios {
  with_tool(() => {
    (large, longer) = ("WWWWWWWWDDDDDDDD\n".repeat(5), usual.list + "Faro,400,yes\n")
    options = "--seeds-per-plot 7 --random-seed 9 --block-size 5 --replicates 4 "
      + "--references-per-block 2 --buffer 3 --plant-along columns"
    run = Inputs { field: large, list: longer, options }.run()

    trial = Trial {
      field: field.parse(large),
      buffer: 3,
      varieties: varieties.parse(longer),
      seeds_per_plot: 7,
    }

    wishes = Wishes { block_size: 5, replicates: 4, references_per_block: 2 }
    made = design.design(trial, wishes, :columns, 9)
    parts = [field_map.draw(made), labels.sheet(made), report.write(made, wishes, 9)]
    expect run == CommandResult { stdout: parts.join("\n") }
  })
}

test "a bad option exits with 2" with scenarios {
  with_tool(() => {
    for option in ["--buffer 0", "--replicates 0", "--block-size 1", "--plant-along up"] {
      expect usual.run(option).exit_code == 2
    }

    for options in ["--seeds-per-plot 0 --random-seed 1", "--seeds-per-plot 10"] {
      expect Inputs { ..usual, options }.run().exit_code == 2
    }
  })
}

// ---- The field and the list ----

test "a bad file exits with 2, and is named with its line" with scenarios {
  with_tool(() => {
    usual.write_files()
    expect run_command("field.txt lost.csv {usual.options}")
      == refusal(2, "lost.csv: no such file or folder")
    repeated = Inputs { ..usual, list: usual.list + "alba,5,\n" }
    expect repeated.run() == refusal(2, "list.csv: line 7: this variety is already in the list")
    expect Inputs { ..repeated, field: "WW/Dx/" }.run()
      == refusal(2, "field.txt: line 2: expected W, D, w, d or a dot, but found x")
  })
}

// The small trial's field with another list, where a seed sows a plot.
fn listing(rows: Str) -> Inputs {
  Inputs { ..small, list: rows, options: "--seeds-per-plot 1 --random-seed 1" }
}

test "ditto marks that would swallow a variety exit with 2" with scenarios {
  with_tool(() => {
    run = listing("variety,seeds,reference,notes\nA,4,,from Niger\nB,4,,\"\nC,4,,\"\nD,4,,\n").run()
    expect run.exit_code == 2 and run.stdout == ""
    expect run.stderr.contains("list.csv: line 3: ") and run.stderr.contains("quote mark")
  })
}

test "a note may have a line break or a quote mark, and a dash isn't a space" with scenarios {
  with_tool(() => {
    rows = "variety,seeds,reference,notes\nPI-1,4,,\"from Niger,\nearly, tall\"\n"
      + "PI\u{2010}2,4,,\"12\"\" tall\"\nPI 1,4,,\nPI1,4,,\n"
    expect Inputs { ..listing(rows), zones: small_zones }.run("--print zones")
      == zone_table("A,watered,0,4,0,1 B,watered,0,4,0,1 C,dry,0,4,0,1 D,dry,0,4,0,1")
  })
}

test "a name that's pasted again with another hyphen exits with 2" with scenarios {
  with_tool(() => {
    expect listing("variety,seeds,reference\nPI-1,4,\nB,4,\nPI\u{2010}1,4,\n").run()
      == refusal(2, "list.csv: line 4: this variety is already in the list")
  })
}

test "a spreadsheet's list is read as it's saved, and the CSV is safe to open in one"
    with scenarios {
  with_tool(() => {
    stdout = """
      \u{feff}packet,row,column,treatment,block,number,variety,reference,seeds,layout
      1,1,1,watered,W1,2,"Añil, early",no,10,Ld51d5411
      2,4,1,dry,D1,1,Sahel,yes,10,Ld51d5411
      3,5,2,dry,D2,1,Sahel,yes,10,Ld51d5411
      "4","4","2","dry","D1","3","'=B73","no","10","Ld51d5411"
      5,2,2,watered,W2,1,Sahel,yes,10,Ld51d5411
      6,1,2,watered,W1,1,Sahel,yes,10,Ld51d5411
      "7","1","3","watered","W1","3","'=B73","no","10","Ld51d5411"
      8,2,3,watered,W2,2,"Añil, early",no,10,Ld51d5411
      9,4,3,dry,D1,2,"Añil, early",no,10,Ld51d5411
      10,5,3,dry,D2,2,"Añil, early",no,10,Ld51d5411

      """
    run = Inputs {
      field: "WWW/WWW/.../DDD/DDD/",
      list: "Seeds;origin;Variety;Reference\r\n200;Niger;Sahel;YES\r\n40;Peru;Añil, early;\r\n"
        + ";;;\r\n29;;=B73;no\r\n",
    }.run("--plant-along columns --print csv")

    expect run == CommandResult { stdout }
  })
}

// ---- Too little seed or ground ----

test "a variety that's left out is named" with scenarios {
  with_tool(() => {
    run = Inputs { ..usual, list: usual.list + "Escasa,19,\n" }.run()
    expect run.exit_code == 0
    expect run.stderr
      == "drought-layout: left out Escasa, which has too little seed for two plots\n"
  })
}

test "a trial that can't be laid out exits with 1, and prints no map" with scenarios {
  with_tool(() => {
    expect usual.run("--buffer 2") == refusal(
      1,
      "the watered ground has room for 5 plots, too few to hold 5 varieties and link their blocks. Try fewer varieties, larger blocks or a narrower buffer",
    )

    expect Inputs { ..usual, list: list_of([], [20, 20, 20, 20]) }.run() == refusal(
      1,
      "linking the blocks takes 2 extra plots, and there's seed for 0. Try larger blocks or fewer seeds per plot",
    )
  })
}

test "a refusal gives the room that the buffer leaves, or the seed that's spare" with scenarios {
  with_tool(() => {
    ground = "WWWWW/WWWWW/WWWWW/DDDDD/DDDDD/DDDDD/"
    cramped = Inputs { field: ground, list: list_of([500], [40, 40, 40, 40]) }
    expect cramped.run("--block-size 3 --buffer 2") == refusal(
      1,
      "the watered ground has room for 5 plots, too few to hold 5 varieties and link their blocks. Try fewer varieties, larger blocks or a narrower buffer",
    )

    scarce = Inputs { field: ground, list: list_of([], [39, 20, 20, 20, 20]) }
    expect scarce.run("--block-size 3") == refusal(
      1,
      "linking the blocks takes 2 extra plots, and there's seed for 1. Try larger blocks or fewer seeds per plot",
    )
  })
}

// ---- The printouts ----

test "the parts that are printed separately are those of a full run" with scenarios {
  with_tool(() => {
    parts = ["map", "labels", "report"].map(part => usual.run("--print {part}").stdout)
    expect usual.run() == CommandResult { stdout: parts.join("\n") }
    expect usual.run("--print csv").stdout.starts_with("packet,row,column,")
  })
}

data Packet { packet: Int, row: Int, column: Int, treatment: Text, block: Text, variety: Text }
Packet is csv.Csv

test "the map, the labels and the report agree on every packet" (random_seed: Int) with scenarios {
  with_tool(() => {
    inputs = Inputs {
      field: "WWWWWDDDDDDD/WwWWWDDDDdDD/.WWWWDDDDDDD/",
      list: usual.list,
      options: "--seeds-per-plot 10 --random-seed={random_seed} --block-size 3",
    }

    [map, sheet, balance, rows] = ["map", "labels", "report", "csv"].map(
      part => inputs.run("--print {part}").stdout
    ) else panic("there are four parts")
    packets = csv.decode<Packet>(rows, ',')
    cut = cut_out(sheet)
    expect cut.size == packets.size and packets.size >= 12

    for index, (name, number, seeds) in [
      ("Check", "1*", 500),
      ("Alba", "2", 40),
      ("Bruma", "3", 25),
      ("Cierzo", "4", 99),
      ("Duna", "5", 60),
    ] {
      own = packets.filter(packet => packet.variety == name)
      for packet in own {
        at = Position { row: packet.row - 1, column: packet.column - 1 }
        expect read_map(map.lines(), at) == MapCell { block: packet.block, mark: number }
        expect packet.treatment == if packet.column <= 5 { "watered" } else { "dry" }
        expect cut[packet.packet - 1][..5].join("; ")
          == "Packet {packet.packet} of {packets.size}; {name}; variety {number}, 10 seeds; "
            + "row {packet.row}, column {packet.column}; "
            + "{packet.treatment.upper_ascii()}, block {packet.block}"
      }

      (watered, sown) = (own.count(packet => packet.treatment == "watered"), 10 * own.size)
      expect 0 < watered < own.size and sown <= seeds
      expect balance.lines().last_items(5)[index].words().list().join(" ")
        == "{number} {name} {watered} {own.size - watered} {seeds} {sown} {seeds - sown}"
    }
  })
}

test "a spare row above the first packet takes no pass" with scenarios {
  with_tool(() => {
    stdout = """
      packet,row,column,treatment,block,number,variety,reference,seeds,layout
      1,2,1,watered,W1,2,PI-1,no,10,L07f911c7
      2,2,2,watered,W1,1,Sahel,yes,10,L07f911c7
      3,2,3,watered,W1,3,PI-2,no,10,L07f911c7
      4,2,4,watered,W2,1,Sahel,yes,10,L07f911c7
      5,2,5,watered,W2,4,PI-3,no,10,L07f911c7
      6,4,5,dry,D2,1,Sahel,yes,10,L07f911c7
      7,4,4,dry,D2,3,PI-2,no,10,L07f911c7
      8,4,3,dry,D1,4,PI-3,no,10,L07f911c7
      9,4,2,dry,D1,1,Sahel,yes,10,L07f911c7
      10,4,1,dry,D1,2,PI-1,no,10,L07f911c7

      """
    run = Inputs {
      field: "....WW..../WWWWWWWWWW/........../DDDDDDDDDD/",
      list: list_of([200], [20, 20, 20]),
    }.run("--block-size 4 --print csv")

    expect run == CommandResult { stdout }
  })
}

// ---- Zones ----

test "each zone has every variety, if there's seed and ground" with scenarios {
  with_tool(() => {
    run = Inputs {
      field: "WWWW.DDDD.WWWW.DDDD/WWWW.DDDD.WWWW.DDDD",
      list: list_of([500], [40, 40, 40, 40, 40, 40]),
      zones: "AAAA.BBBB.CCCC.DDDD/AAAA.BBBB.CCCC.DDDD",
    }.run("--block-size 4 --print zones")

    expect run == zone_table("A,watered,2,6,0,0 B,dry,2,6,0,0 C,watered,2,6,0,0 D,dry,2,6,0,0")
  })
}

test "earlier letters take the odd plots, wherever they lie" with scenarios {
  with_tool(() => {
    run = Inputs {
      field: "WWWWW/WWWWW/WWWWW/DDDDD/DDDDD/DDDDD",
      list: list_of([500], [40, 40, 20, 20, 29]),
      zones: "# two valves on each side/B B B B B/A A A A A/A A A A A//P P P P P/P P P P P/Q Q Q Q Q",
    }.run("--print zones")

    expect run == zone_table("A,watered,1,4,1,0 B,watered,1,3,2,1 P,dry,1,4,1,0 Q,dry,1,3,2,1")
  })
}

test "the zones limit the replicates, and the rest stays spare" with scenarios {
  with_tool(() => {
    run = Inputs {
      field: "WWWWWW/WWWWWW/....../DDDDDD/DDDDDD",
      list: list_of([], [100, 100, 100, 100]),
      zones: "AAAAAA/BBBBBB/....../CCCCCC/CCCCCC",
    }.run("--replicates 3 --print zones")

    expect run == zone_table("A,watered,0,4,0,2 B,watered,0,4,0,2 C,dry,0,4,0,8")
  })
}

test "no replicate is dropped to even the zones" with scenarios {
  with_tool(() => {
    run = Inputs {
      field: "WWWWWWWW/WWwW..../......../DDDd..../DDDDDDDD",
      list: list_of([500], [40, 40, 40, 40, 40, 19]),
      zones: "AAAAAAAA/BB.B..../ZZZZZZZZ/CCCA..../DDDDDDDD",
    }.run("--print zones")

    expect run == CommandResult {
      ..zone_table("A,watered,1,5,0,2 B,watered,1,2,3,0 C,dry,1,2,3,0 D,dry,1,5,0,2"),
      stderr: "drought-layout: left out PI-6, which has too little seed for two plots\n",
    }
  })
}

test "a link may be in another zone" with scenarios {
  with_tool(() => {
    run = Inputs {
      field: "WWWW/WWWW/..../DDDD/DDDD",
      list: list_of([], [40, 40, 40, 40, 40]),
      zones: "AAAA/BBBB/..../CCCC/DDDD",
    }.run("--block-size 3 --replicates 1 --print zones")

    expect run == zone_table("A,watered,0,3,2,1 B,watered,0,3,2,1 C,dry,0,3,2,1 D,dry,0,3,2,1")
  })
}

// Zone E is all buffer, and PI-5 has too little seed.
const five_zones = Inputs {
  field: "WWWwWWWW/WWWWWWWW/WWWWWWWW/DDDDDDDD/DDDDDDDD/DDDDDDD./",
  list: list_of([500, 40], [40, 40, 30, 20, 19, 60, 45]),
  zones: "AAA.BBBB/AAAABBBB/EEEEEEEE/CCCCDDDD/CCCCDDDD/CCCCDDD./",
}

const five_zones_warning =
  "drought-layout: left out PI-5, which has too little seed for two plots\n"

test "the map's key gives each zone's blocks, even if it has none" with scenarios {
  with_tool(() => {
    stdout = """
      FIELD MAP, layout L1e219df0

           column
      row  1  2  3  4  5  6  7  8
           W1------    W3---------
        1  5  3  4  x  9  8  4  1*
           W2------ W1 W4---------
        2  8  2* 9  1* 2* 6  1* 3

        3  ~  ~  ~  ~  ~  ~  ~  ~

        4  ~  ~  ~  ~  ~  ~  ~  ~
           D1--------- D3---------
        5  1* 9  6  3  2* 4  3  9
           D2--------- D4------
        6  1* 4  2* 8  5  1* 8  .

      Each plot shows its variety's number, under the name of its block.
      W watered   D dry   * reference   ~ buffer   x unusable   o spare   . outside the zones

      zone A, watered: blocks W1 to W2
      zone B, watered: blocks W3 to W4
      zone C, dry: blocks D1 to D2
      zone D, dry: blocks D3 to D4
      zone E, watered: no blocks

      1*  Sahel  2*  Oro   3  PI-1  4  PI-2
      5   PI-3   6   PI-4  8  PI-6  9  PI-7

      """
    run = five_zones.run("--block-size 4 --print map")
    expect run == CommandResult { stdout, stderr: five_zones_warning }
  })
}

test "the report gives each zone's figures and each variety's zones" with scenarios {
  with_tool(() => {
    stdout = """
      BALANCE REPORT, layout L1e219df0

      Random seed 7, seeds per plot 10, buffer 1
      Asked for: block size 4, replicates 2, references per block 1
      Varieties included: 8 of 9

                                            watered    dry
      Plots sown                                 15     15
      Spare plots                                 0      0
      Buffer plots                                8      8
      Blocks                                      4      4
        of 3 plots                                1      1
        of 4 plots                                3      3
        with 1 reference                          3      3
        with 2 references                         1      1
      Most links needed to join two blocks        2      2
      Varieties other than references             6      6
        with 1 plot                               2      2
        with 2 plots                              4      4
      Pairs of varieties                         28     28
        sharing no block                         10     10
        sharing 1 block                          15     15
        sharing 2 blocks                          3      3
      Efficiency factor (at most 1)           0.755  0.737

      Pairs sharing a block under both treatments: 14

      Plots in each zone, and the varieties that it lacks
      zone  treatment  references  others  missing  spare
      A     watered             2       5        1      0
      B     watered             3       5        1      0
      C     dry                 3       5        1      0
      D     dry                 2       5        1      0
      E     watered             0       0        6      0

      Plots and seed of each variety
      no.  variety  watered  dry  seeds  sown  left  zones
      1*   Sahel          3    3    500    60   440  ABCD
      2*   Oro            2    2     40    40     0  ABCD
      3    PI-1           2    2     40    40     0  ABCD
      4    PI-2           2    2     40    40     0  ABCD
      5    PI-3           1    1     30    20    10  AD
      6    PI-4           1    1     20    20     0  BC
      7    PI-5           0    0     19     0    19  -      left out: too little seed for two plots
      8    PI-6           2    2     60    40    20  ABCD
      9    PI-7           2    2     45    40     5  ABCD

      """
    run = five_zones.run("--block-size 4 --print report")
    expect run == CommandResult { stdout, stderr: five_zones_warning }
  })
}

test "a trial that fits only without its zones exits with 1, and blames them" with scenarios {
  with_tool(() => {
    run = Inputs {
      field: "WWWW/WWWW/..../DDDD/DDDD",
      list: list_of([], [40, 40, 40, 40, 40]),
      zones: "AAAA/BBBB/..../CCCC/CCCC",
    }.run("--block-size 3 --print zones")

    expect run.exit_code == 1 and run.stdout == "" and run.stderr.contains("in a zone")
  })
}

test "a bad drawing of the zones exits with 2, and is named" with scenarios {
  with_tool(() => {
    for (letters, problem) in [
      ("AAAA/BBBB/..../CCCC/DDDA", "zone A has both watered and dry plots"),
      ("# valves/AAAA/BB.B/..../CCCC/DDDD", "the plot at row 2, column 3 needs a zone's letter"),
      ("AAAA/BBbB/..../CCCC/DDDD", "line 2: expected a capital from A to Z or a dot, but found b"),
      ("AAAA/BBB/..../CCCC/DDDD", "line 2: this row is 3 wide, but the field is 4 wide"),
      ("AAAA/BBBB/CCCC/DDDD", "the number of rows is 4, but the field has 5"),
      ("AAAA\rBBBB", "line 1: a line has to end in LF or CRLF, and not in CR alone"),
    ] {
      run = Inputs {
        field: "WWWW/WWWW/..../DDDD/DDDD",
        list: list_of([], [40, 40, 40, 40]),
        zones: letters,
      }.run("--print zones")

      expect run == refusal(2, "zones.txt: {problem}")
    }

    expect usual.run("--zones lost.txt") == refusal(2, "lost.txt: no such file or folder")
  })
}

test "the zones can't be printed unless they're given" with scenarios {
  with_tool(() => {
    run = usual.run("--print zones")
    expect run.exit_code == 2 and run.stdout == "" and run.stderr.contains("needs --zones")
  })
}

// ---- References in zones ----

// Each treatment has this many rows, split into two zones, and each of the others has 400 seeds.
fn side_by_side(
  rows: Size,
  widths: (Size, Size),
  between: Str,
  reference_seeds: [Int],
  others: Size,
) -> Inputs {
  watered = "A".repeat(widths.0) + "B".repeat(widths.1) + "/"
  dry = watered.replace("A", "P").replace("B", "Q")
  letters = watered.repeat(rows) + between + "/" + dry.repeat(rows)
  list = list_of(reference_seeds, List.filled(others, 400))
  in_zones(letters, list, "--seeds-per-plot 20 --random-seed 1")
}

test "replicates give way when a zoned trial's references run out" with scenarios {
  with_tool(() => {
    inputs = Inputs {
      field: "WWDD/WWdD/WWdD/WWDD/WWDD/WWDd/WWDD/WWdD/WWDD",
      list: list_of([4, 4], [4]),
      zones: "AANN/".repeat(3) + "EERR/".repeat(5) + "IIVV",
      options: "--seeds-per-plot 1 --random-seed 1 --replicates 3",
    }

    expect inputs.run().stdout.starts_with("FIELD MAP")
    expect inputs.run("--lost 9,1") == refusal(2, "--lost: no packet was meant for row 9, column 1")
  })
}

test "replicates give way when references run out in blocks of two" with scenarios {
  with_tool(() => {
    letters = "AAAAABCDD/".repeat(3) + "NNNNNOPQQ/".repeat(3)
    inputs = in_zones(letters, list_of([5, 7, 500], [20]), "--seeds-per-plot 1 --random-seed 1")
    run = inputs.run("--block-size 2 --replicates 4 --references-per-block 2")
    expect run.stdout.starts_with("FIELD MAP")
  })
}

test "a smaller zone keeps its references, though the zones could be more even" with scenarios {
  with_tool(() => {
    (track, options) = (".".repeat(24), "--references-per-block 2 --print zones")

    // The second list has just the seed for these plots.
    for seeds in [[2000, 2000, 2000], [160, 140, 140]] {
      expect side_by_side(2, (8, 16), track, seeds, 37).run(options)
        == zone_table("A,watered,3,13,24,0 B,watered,8,24,13,0 P,dry,3,13,24,0 Q,dry,8,24,13,0")
    }

    expect side_by_side(11, (8, 16), track, [20000, 20000, 20000], 199).run(options) == zone_table(
      "A,watered,21,67,132,0 B,watered,44,132,67,0 P,dry,21,67,132,0 Q,dry,44,132,67,0"
    )
  })
}

test "all but one block of each treatment has two references, on ground that's one plot short"
    with scenarios {
  with_tool(() => {
    options = "--references-per-block 2 --print report"
    run = side_by_side(12, (10, 14), "", [20000, 20000, 20000], 197).run(options)
    rows = run.stdout.lines().map(line => line.words().list().join(" "))
    expect rows.filter(row => row.starts_with("with "))
      == ["with 1 reference 1 1", "with 2 references 32 32", "with 1 plot 197 197"]
  })
}

test "a reference's two plots aren't in one zone while another has spare ground" with scenarios {
  with_tool(() => {
    letters = "AAAAA/".repeat(7) + "BBBBB/".repeat(6) + "PPPPP/".repeat(8) + "QQQQQ/".repeat(5)
    list = list_of(List.filled(5, 2000), List.filled(15, 400))
    inputs = in_zones(letters, list, "--seeds-per-plot 20 --random-seed 1 --block-size 6")
    expect inputs.run("--print zones")
      == zone_table("A,watered,5,15,0,15 B,watered,5,15,0,5 P,dry,5,15,0,15 Q,dry,5,15,0,5")
  })
}

test "two references with four packets each are both in all four zones" with scenarios {
  with_tool(() => {
    inputs = side_by_side(4, (16, 16), ".".repeat(32), [80, 80], 40)
    expect inputs.run("--print zones")
      == zone_table("A,watered,2,40,0,22 B,watered,2,40,0,22 P,dry,2,40,0,22 Q,dry,2,40,0,22")
    balance = inputs.run("--print report").stdout
    expect balance.lines().count(line => line.contains("*") and line.ends_with("ABPQ")) == 2
  })
}

// ---- Lost plots ----

test "the CSV leaves out lost plots, in whatever order and however often they're named"
    with scenarios {
  with_tool(() => {
    stdout = """
      packet,row,column,treatment,block,number,variety,reference,seeds,layout
      1,1,1,watered,W1,1,Sahel,yes,10,Lf73d7645
      2,1,2,watered,W1,2,PI-1,no,10,Lf73d7645
      4,1,4,watered,W1,3,PI-2,no,10,Lf73d7645
      5,1,5,watered,W2,2,PI-1,no,10,Lf73d7645
      6,2,5,watered,W2,3,PI-2,no,10,Lf73d7645
      7,2,4,watered,W2,1,Sahel,yes,10,Lf73d7645
      8,2,3,watered,W2,4,PI-3,no,10,Lf73d7645
      9,4,1,dry,D1,3,PI-2,no,10,Lf73d7645
      10,4,2,dry,D1,1,Sahel,yes,10,Lf73d7645
      11,4,3,dry,D1,4,PI-3,no,10,Lf73d7645
      12,4,4,dry,D1,2,PI-1,no,10,Lf73d7645
      13,4,5,dry,D2,2,PI-1,no,10,Lf73d7645
      14,5,5,dry,D2,1,Sahel,yes,10,Lf73d7645
      16,5,3,dry,D2,4,PI-3,no,10,Lf73d7645

      """
    run = small.run("--lost 5,4 --lost 1,3 --lost 5,4 --print csv")
    expect run == CommandResult { stdout }
  })
}

test "the map shows a lost plot as unusable, and keeps its code" with scenarios {
  with_tool(() => {
    stdout = """
      FIELD MAP, layout Lf73d7645

           column
      row  1  2  3  4  5
           W1---    W1 W2
        1  1* 2  x  3  2
                 W2------
        2  o  o  4  1* 3

        3  .  .  .  .  .
           D1--------- D2
        4  3  1* 4  2  2
                 D2------
        5  o  o  4  3  1*

      Each plot shows its variety's number, under the name of its block.
      W watered   D dry   * reference   ~ buffer   x unusable   o spare   . outside the zones

      1*  Sahel  2  PI-1  3  PI-2  4  PI-3

      """
    run = small.run("--lost 1,3 --print map")
    expect run == CommandResult { stdout }
  })
}

test "the labels close up over a lost plot, and keep their numbers" with scenarios {
  with_tool(() => {
    stdout = """
      SEED PACKET LABELS, layout Lf73d7645

      +----------------------+----------------------+----------------------+
      | Packet 1 of 16       | Packet 2 of 16       | Packet 4 of 16       |
      | Sahel                | PI-1                 | PI-2                 |
      | variety 1*, 10 seeds | variety 2, 10 seeds  | variety 3, 10 seeds  |
      | row 1, column 1      | row 1, column 2      | row 1, column 4      |
      | WATERED, block W1    | WATERED, block W1    | WATERED, block W1    |
      | layout Lf73d7645     | layout Lf73d7645     | layout Lf73d7645     |
      +----------------------+----------------------+----------------------+
      | Packet 5 of 16       | Packet 6 of 16       | Packet 7 of 16       |
      | PI-1                 | PI-2                 | Sahel                |
      | variety 2, 10 seeds  | variety 3, 10 seeds  | variety 1*, 10 seeds |
      | row 1, column 5      | row 2, column 5      | row 2, column 4      |
      | WATERED, block W2    | WATERED, block W2    | WATERED, block W2    |
      | layout Lf73d7645     | layout Lf73d7645     | layout Lf73d7645     |
      +----------------------+----------------------+----------------------+
      | Packet 8 of 16       | Packet 9 of 16       | Packet 10 of 16      |
      | PI-3                 | PI-2                 | Sahel                |
      | variety 4, 10 seeds  | variety 3, 10 seeds  | variety 1*, 10 seeds |
      | row 2, column 3      | row 4, column 1      | row 4, column 2      |
      | WATERED, block W2    | DRY, block D1        | DRY, block D1        |
      | layout Lf73d7645     | layout Lf73d7645     | layout Lf73d7645     |
      +----------------------+----------------------+----------------------+
      | Packet 11 of 16      | Packet 12 of 16      | Packet 13 of 16      |
      | PI-3                 | PI-1                 | PI-1                 |
      | variety 4, 10 seeds  | variety 2, 10 seeds  | variety 2, 10 seeds  |
      | row 4, column 3      | row 4, column 4      | row 4, column 5      |
      | DRY, block D1        | DRY, block D1        | DRY, block D2        |
      | layout Lf73d7645     | layout Lf73d7645     | layout Lf73d7645     |
      +----------------------+----------------------+----------------------+
      | Packet 14 of 16      | Packet 15 of 16      | Packet 16 of 16      |
      | Sahel                | PI-2                 | PI-3                 |
      | variety 1*, 10 seeds | variety 3, 10 seeds  | variety 4, 10 seeds  |
      | row 5, column 5      | row 5, column 4      | row 5, column 3      |
      | DRY, block D2        | DRY, block D2        | DRY, block D2        |
      | layout Lf73d7645     | layout Lf73d7645     | layout Lf73d7645     |
      +----------------------+----------------------+----------------------+

      """
    run = small.run("--lost 1,3 --print labels")
    expect run == CommandResult { stdout }
  })
}

test "the report lists the packets withdrawn, and counts the rest" with scenarios {
  with_tool(() => {
    stdout = """
      BALANCE REPORT, layout Lf73d7645

      Random seed 7, seeds per plot 10, buffer 1
      Asked for: block size 4, replicates 2, references per block 1
      Varieties included: 4 of 4
      Packets withdrawn: 3, 15

                                            watered    dry
      Plots sown                                  7      7
      Spare plots                                 2      2
      Buffer plots                                0      0
      Blocks                                      2      2
        of 3 plots                                1      1
        of 4 plots                                1      1
        with 1 reference                          2      2
      Most links needed to join two blocks        1      1
      Varieties other than references             3      3
        with 1 plot                               1      1
        with 2 plots                              2      2
      Pairs of varieties                          6      6
        sharing no block                          0      0
        sharing 1 block                           3      3
        sharing 2 blocks                          3      3
      Efficiency factor (at most 1)           0.955  0.955

      Pairs sharing a block under both treatments: 6

      Plots and seed of each variety
      no.  variety  watered  dry  seeds  sown  left
      1*   Sahel          2    2    200    40   160
      2    PI-1           2    2     45    40     5
      3    PI-2           2    1     40    30    10
      4    PI-3           1    2     60    30    30

      """
    run = small.run("--lost 5,4 --lost 1,3 --print report")
    expect run == CommandResult { stdout }
  })
}

test "a zone's lost plots are neither sown nor spare" with scenarios {
  with_tool(() => {
    stdout = """
      zone,treatment,references,others,missing,spare
      A,watered,1,3,0,1
      B,watered,1,2,1,1
      C,dry,1,3,0,1
      D,dry,0,3,0,1

      """
    run = Inputs { ..small, zones: small_zones }.run("--lost 2,3 --lost 5,1 --print zones")
    expect run == CommandResult { stdout }
  })
}

test "a lost place that had no packet exits with 2, and is named" with scenarios {
  with_tool(() => {
    // These are an unusable spot and a buffer.
    for row in [2, 3] {
      expect usual.run("--lost {row},3")
        == refusal(2, "--lost: no packet was meant for row {row}, column 3")
    }

    // The first two are spare and a track, and the rest are off the field.
    for place in ["2,1", "3,2", "6,1", "1,6", "0,1", "1,0", "-1,3", "1,99999999999999999999"] {
      expect small.run("--lost 1,3 --lost {place}")
        == refusal(2, "--lost: no packet was meant for row {place.replace(",", ", column ")}")
    }
  })
}

test "a lost place that isn't two whole numbers exits with 2" with scenarios {
  with_tool(() => {
    for value in [" 3", "=", " 1,", " ,3", " 1,3,4", " 1,,3", " 1.0,3", " a,b", " 1:3", " 1,３"] {
      run = small.run("--lost{value}")
      expect run.exit_code == 2 and run.stdout == ""
      expect run.stderr.contains("--lost") and run.stderr.contains("two whole numbers")
    }
  })
}

fn refused_loss(reason: Str) -> CommandResult {
  refusal(
    1,
    "--lost: {reason}. To keep a full trial, mark the lost plots unusable and lay it out again",
  )
}

test "losing a variety's last plot under a treatment exits with 1" with scenarios {
  with_tool(() => {
    (watered, dry) = ("--lost 2,3 --lost 1,3", "--lost 4,3 --lost 5,3")
    expect small.run(dry) == refused_loss("without row 4, column 3, PI-3 would have no dry plot")
    for options in [watered, "{dry} {watered}", "{watered} --print csv"] {
      expect small.run(options)
        == refused_loss("without row 1, column 3, PI-3 would have no watered plot")
    }

    expect small.run("--lost 5,4 --lost 4,1")
      == refused_loss("without row 4, column 1, PI-2 would have no dry plot")
    expect small.run("{dry} --lost 2,1").exit_code == 2
  })
}

test "losing the last link between blocks exits with 1" with scenarios {
  with_tool(() => {
    expect small.run("--lost 1,1 --lost 1,2 --lost 2,5 --lost 2,3")
      == refused_loss("the watered blocks would no longer all be linked")
    expect small.run("--lost 1,3 --lost 1,4 --lost 1,5 --lost 2,4")
      == refused_loss("the watered blocks would no longer all be linked")
    expect small.run("--lost 4,1 --lost 4,2 --lost 4,5 --lost 5,3")
      == refused_loss("the dry blocks would no longer all be linked")
  })
}

// ---- README.md ----

const readme: [u8] = embed "../README.md"

const small_example: [(Str, [u8])] = embed "../example/small/"

test "each example in README.md prints what it shows" with scenarios {
  with_tool(() => {
    for (name, contents) in small_example { write_file(name, contents) }

    text = readme.utf8_lossy()
    shown = text.split_text("```console\n$ ").list()[1..]
    expect shown.size == 6
    for example in shown {
      (command, some(stdout)) = example.cut_text("```").0.cut('\n') else panic("it has output")
      match command.strip_prefix("cat ") {
        some(name) => expect scenarios.read_file(name) == stdout
        none => expect run_command(command.trim_prefix("drought-layout "))
          == CommandResult { stdout }
      }
    }
  })
}
