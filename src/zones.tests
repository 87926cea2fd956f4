fn over_field(drawing: Str) -> Zones {
  parse(drawing.replace("/", "\n"), field.parse("WWW\nWw.\nDdD"))
}

test "a zone's plots may lie apart, and spaces, comments and blank lines aren't plots" {
  found = over_field("\u{feff}# valves\r/Z B Z\r/\r/B..  # the gate\r/A.A")
  expect found.all.map(zone => "{zone.letter} {zone.treatment.name}").join(", ")
    == "A dry, B watered, Z watered"
  expect [Size(0), 1, 2].filter_map(column => found.letter_at(Position { row: 0, column }))
    == ['Z', 'B', 'Z']
  expect found.letter_at(Position { row: 2, column: 2 }) == 'A'
}

test "letters over anything but W or D are ignored" {
  expect over_field("AAA/ABQ/BAB") == over_field("AAA/A../B.B")
}

test "another mark or shape is refused" {
  expect over_field("AAA//A.a/B.B") fails ZonesError.unknown_mark(3, "a")
  expect over_field("AAÑ/A../B.B") fails ZonesError.unknown_mark(1, "Ñ")
  expect over_field("AAAA/A.../B.B.") fails :wrong_width(1, 4, 3)
  expect over_field("AAA/A./B.B") fails :wrong_width(2, 2, 3)
  expect over_field("# nothing") fails :wrong_height(0, 3)
  expect over_field("AAA/A../B.B/...") fails :wrong_height(4, 3)
  expect over_field("AAA # north\rCCC/A../B.B") fails ZonesError.lone_cr(1)
}

test "each plot needs a letter, even in a buffer, and each letter has one treatment" {
  expect over_field("# valves/AAA/A../..B") fails :no_letter(3, 1)
  expect over_field("AAA/A../B.A") fails :both_treatments("A")
}
