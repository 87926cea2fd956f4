// What the student supplies, and the plots that the command gives back.

import ./field { Buffer, Field, Position, Treatment }
import ./varieties { Variety }
import ./zones { Zone, Zones }

pub type Positive = Int where 1 <= it <= 1 << 56
pub type BlockSize = Int where 2 <= it <= 1 << 56

pub data Trial {
  field: Field,
  buffer: Buffer,
  varieties: List<Variety>,
  seeds_per_plot: Positive,
  zones: Zones? = none,
}

// A plot that's sown. `variety` is an index into the trial's list, and each treatment counts its
// own blocks from 0.
pub data Plot { at: Position, treatment: Treatment, block: Size, variety: Size }

pub fn Trial.zone_letter_at(self, at: Position) -> Char? { (try @zones).letter_at(at) }

// In letter order. There are none unless the student drew them.
pub fn Trial.all_zones(self) -> List<Zone> {
  if @zones is some(drawn) { drawn.all } else { [] }
}

pub fn Trial.count_positions(self, is_counted: fn(Position) -> Bool) -> Int {
  var count = 0
  for row in 0..@field.rows.size {
    for column in 0..@field.width {
      if is_counted(Position { row, column }) { count += 1 }
    }
  }

  count
}

// How many plots the variety's seed can sow. Each plot takes one packet.
pub fn Trial.packets(self, variety: Size) -> Size {
  require variety < @varieties.size

  @varieties[variety].seeds / @seeds_per_plot
}

// A variety is included if it can be sown under both treatments.
pub fn Trial.includes(self, variety: Size) -> Bool {
  require variety < @varieties.size

  @packets(variety) >= 2
}

pub fn Trial.included(self) -> List<Size> {
  List.filled_by(@varieties.size, index => Size(index)).filter(variety => @includes(variety))
}

// The design that the student would like. Unlike the rules of a Layout, these give way when seed
// or ground runs short.
pub data Wishes {
  block_size: BlockSize,
  replicates: Positive,  // plots of each variety under each treatment
  references_per_block: Positive,
}
