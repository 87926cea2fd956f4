import ./field

// Draws the watered blocks, with a letter for each, and a dash where there's none.
fn watered_blocks(drawing: Str, block_size: Size, plot_count: Int) -> Text {
  ground = field.parse(drawing.replace("/", "\n"))
  var rows = ground.rows.map(row => row.map(_ => "-".repeat(1)))
  for index, block in Site(ground, 1, :watered, block_size).blocks(plot_count) {
    for at in block { rows[at.row][at.column] = "abcdefgh"[index..index + 1] }
  }

  rows.map(row => row.join("")).join("/")
}

test watered_blocks {
  "WWWWWW/WWWWWW", 3, 12       => "aaabbb/dddccc"
  "WWWWWW/WWWWWW", 4, 12       => "aaaabb/ccccbb"  // A block turns with the row.
  "WWWWWW/WWWWWW", 4, 9        => "aaabbb/---ccc"  // Sizes are evened out.
  "WWwwWW", 4, 4               => "aa--aa"
  "WWwwwWW", 4, 4              => "aa---bb"
  "WWWDWWW", 4, 4              => "aa---bb"
  "WWWWWW/wwwwww/WWWwww", 6, 9 => "aaaaaa/------/bbb---"
  "WWWWWW...WWWWWW", 3, 6      => "aaa------bbb---"  // Both strips are used.
  "WW...WWWW", 4, 4            => "-----aaaa"        // A scrap of ground is used last.
}

test "a plot that's on its own isn't used" {
  expect Site(field.parse("WWW...W"), 1, :watered, 4).capacity() == 3
}

// README.md gives this as a limit.
test "a strip winds only one way, so a field can hold less than its mirror image" {
  expect Site(field.parse("WWWWW\nwwwwW"), 1, :watered, 6).capacity() == 6
  expect Site(field.parse("WWWWW\nWwwww"), 1, :watered, 6).capacity() == 5
}

type Mark = usable | also_usable | unusable | dry
type Width = Size where 1 <= it <= 12
type BlockSize = Size where 2 <= it <= 9

test "blocks are small, unbroken and on their own plots" (
  marks: [Mark; 48],
  width: Width,
  block_size: BlockSize,
) {
  rows = marks.chunks(width).filter(row => row.size == width)
  ground =
    field.parse(rows.map(row => row.map(mark => "WWwD"[Int(mark)..][..1]).join("")).join("\n"))
  site = Site(ground, 1, :watered, block_size)
  for plot_count in 0..=site.capacity() {
    blocks = site.blocks(plot_count)
    plots = blocks.flat_map(block => block)
    expect plots.size == plot_count and Set.of(plots).size == plot_count
    expect plots.all(at => ground.trial_treatment(at, 1) == :watered)
    expect blocks.map(block => Int(block.size)).sorted() == site.block_sizes(plot_count).sorted()
    for block in blocks {
      expect block.size <= block_size and (block.size >= 2 or plot_count == 2 * blocks.size - 1)
      for index in 1..block.size {
        expect 0 <= block[index].row - block[index - 1].row <= 1
        expect (block[index].column - block[index - 1].column).abs() <= 3
      }
    }
  }
}
