import ./examples { small_layout }

fn renamed(name: Str) -> Layout {
  original = small_layout()
  var trial = copy original.trial
  trial.varieties[1].name = name
  layout.accept(trial, original.plots)
}

test "each plot has a label, and the borders line up whatever the alphabet" {
  made = renamed("越光 Añil")
  code = naming.layout_code(made)
  expect sheet(made).starts_with("""
    SEED PACKET LABELS, layout {code}

    +--------------------+--------------------+--------------------+
    | Packet 1 of 10     | Packet 2 of 10     | Packet 3 of 10     |
    | 越光 Añil          | v1                 | v3                 |
    | variety 2, 1 seed  | variety 1*, 1 seed | variety 3, 1 seed  |
    | row 1, column 1    | row 1, column 2    | row 1, column 4    |
    | WATERED, block W1  | WATERED, block W1  | WATERED, block W1  |
    | layout {code}   | layout {code}   | layout {code}   |
    +--------------------+--------------------+--------------------+
    | Packet 4 of 10     |
    """)
  expect sheet(made).ends_with("""
    +--------------------+--------------------+--------------------+
    | Packet 10 of 10    |
    | v1                 |
    | variety 1*, 1 seed |
    | row 5, column 5    |
    | DRY, block D2      |
    | layout {code}   |
    +--------------------+

    """)
}

test "the spreadsheet has a row for each packet" {
  made = renamed("Añil, early")
  code = naming.layout_code(made)
  lines = spreadsheet(made).lines()
  expect lines.size == 11
  expect lines[0] == "packet,row,column,treatment,block,number,variety,reference,seeds,layout"
  expect lines[1] == "1,1,1,watered,W1,2,\"Añil, early\",no,1,{code}"
  expect lines[10] == "10,5,5,dry,D2,1,v1,yes,1,{code}"
}

test "a spreadsheet is told that a name with an accent is in UTF-8" {
  expect spreadsheet(renamed("Añil")).starts_with("\u{feff}packet,")
}

test "a name can't run as a formula" {
  expect csv.rows(spreadsheet(renamed("=1+1")), ',')[1][6] == "'=1+1"
}
