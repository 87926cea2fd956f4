// A finished layout, and the rules that it has to keep. The search that proposes one isn't
// trusted: `accept` tests each rule, and is the only way to make a new Layout. After that, it can
// only lose plots, by `without`.

import ./field { Position, Treatment }
import ./trial { Plot, Trial }
import ./zones { Zone }

pub type Layout {
  pub readonly trial: Trial,
  pub readonly planned: List<Plot>,  // one for each packet that was filled, in planting order
  pub readonly lost: Set<Position>,
  pub readonly plots: List<Plot>,  // those that are still sown
}
  claim keeps_every_rule(@trial, @plots)
  claim @plots == still_sown(@planned, @lost)

spec fn still_sown(plots: [Plot], lost: Set<Position>) -> [Plot] {
  plots.filter(plot => not lost.has(plot.at))
}

pub data Packet { number: Int, plot: Plot }

// The packets that are still to be sown, under the numbers that they were first given.
pub fn Layout.packets(self) -> List<Packet> {
  claim result.map(packet => packet.plot) == @plots
  claim every packet in result {
    1 <= packet.number <= @planned.size and @planned[packet.number - 1] == packet.plot
  }

  claim every packet in result { not @lost.has(packet.plot.at) }

  var packets = List<Packet>()
  for index, plot in @planned {
    invariant packets.map(packet => packet.plot) == still_sown(@planned[..index], @lost)

    if not @lost.has(plot.at) { packets.push(Packet { number: index + 1, plot }) }
  }

  packets
}

// The numbers of the lost plots' packets, in rising order.
pub fn Layout.withdrawn(self) -> List<Int> {
  List
    .filled_by(@planned.size, index => index + 1)
    .filter(number => @lost.has(@planned[number - 1].at))
}

pub fn Layout.plots_in(self, zone: Zone) -> List<Plot> {
  @plots.filter(plot => @trial.zone_letter_at(plot.at) == zone.letter)
}

// How many plots in this part of the field the trial could use, but has no packet for. A lost plot
// had one, so it isn't spare.
pub fn Layout.count_spare(self, is_in_part: fn(Position) -> Bool) -> Int {
  room = @trial.count_positions(at => {
    is_in_part(at) and @trial.field.trial_treatment(at, @trial.buffer) is not none
  })

  room - @planned.count(plot => is_in_part(plot.at))
}

spec fn keeps_every_rule(trial: Trial, plots: [Plot]) -> Bool {
  names_real_varieties(trial, plots)
    and has_enough_seed(trial, plots)
    and has_both_treatments(trial, plots)
    and is_on_suitable_ground(trial, plots)
    and has_no_repeats(plots)
    and is_linked(plots, :watered)
    and is_linked(plots, :dry)
    and (trial.zones is none
      or (has_blocks_in_zones(trial, plots) and is_once_in_a_zone(trial, plots)))
}

spec fn names_real_varieties(trial: Trial, plots: [Plot]) -> Bool {
  every plot in plots { plot.variety < trial.varieties.size }
}

spec fn has_enough_seed(trial: Trial, plots: [Plot]) -> Bool {
  every index, variety in trial.varieties {
    plots.count(plot => plot.variety == index) * trial.seeds_per_plot <= variety.seeds
  }
}

spec fn grows(plots: [Plot], variety: Int, treatment: Treatment) -> Bool {
  any plot in plots { plot.variety == variety and plot.treatment == treatment }
}

// A variety with the seed for two plots grows under both treatments, and any other under neither.
spec fn has_both_treatments(trial: Trial, plots: [Plot]) -> Bool {
  every index, variety in trial.varieties {
    grows(plots, index, :watered) == (variety.seeds >= 2 * trial.seeds_per_plot)
      and grows(plots, index, :dry) == (variety.seeds >= 2 * trial.seeds_per_plot)
  }
}

spec fn is_on_suitable_ground(trial: Trial, plots: [Plot]) -> Bool {
  every plot in plots { trial.field.suits(plot.at, plot.treatment, trial.buffer) }
}

// No plot is sown twice, and no block has a variety twice.
spec fn has_no_repeats(plots: [Plot]) -> Bool {
  every index, plot in plots {
    every earlier in plots[..index] {
      earlier.at != plot.at
        and not (earlier.treatment == plot.treatment
          and earlier.block == plot.block
          and earlier.variety == plot.variety)
    }
  }
}

// Every plot has a zone, and every block lies in just one.
spec fn has_blocks_in_zones(trial: Trial, plots: [Plot]) -> Bool {
  every a in plots {
    trial.zone_letter_at(a.at) is not none and every b in plots {
      if a.treatment == b.treatment and a.block == b.block {
        trial.zone_letter_at(a.at) == trial.zone_letter_at(b.at)
      }
    }
  }
}

// One failed valve can't lose two plots of a variety, unless it's a reference.
spec fn is_once_in_a_zone(trial: Trial, plots: [Plot]) -> Bool {
  every index, plot in plots {
    every earlier in plots[..index] {
      if earlier.variety == plot.variety
          and trial.zone_letter_at(earlier.at) == trial.zone_letter_at(plot.at) {
        plot.variety < trial.varieties.size and trial.varieties[plot.variety].is_reference
      }
    }
  }
}

// Whether no variety is in both a block of the group and a block outside it.
spec fn is_isolated(plots: [Plot], treatment: Treatment, group: Set<Size>) -> Bool {
  every a in plots {
    every b in plots {
      if a.treatment == treatment and b.treatment == treatment and a.variety == b.variety {
        group.has(a.block) == group.has(b.block)
      }
    }
  }
}

// However the treatment's blocks are split in two, the two groups share a variety. That's the same
// as saying that a chain of shared varieties leads from any block to any other.
spec fn is_linked(plots: [Plot], treatment: Treatment) -> Bool {
  every group: Set<Size> {
    if is_isolated(plots, treatment, group) {
      every a in plots {
        every b in plots {
          if a.treatment == treatment and b.treatment == treatment {
            group.has(a.block) == group.has(b.block)
          }
        }
      }
    }
  }
}

pub type BrokenRule =
  | unknown_variety
  | seed
  | treatments
  | ground
  | repeat
  | links
  | block_zone
  | zone_repeat

pub fn accept(take trial: Trial, take plots: List<Plot>) -> Layout {
  claim succeeds == keeps_every_rule(old trial, old plots)
  claim if succeeds { result.plots == old plots and result.trial == old trial }
  claim if succeeds { result.planned == old plots and result.lost.is_empty() }

  if plots.any(plot => plot.variety >= trial.varieties.size) { fail BrokenRule.unknown_variety }
  if not check_seed(trial, plots) { fail BrokenRule.seed }
  if not check_treatments(trial, plots) { fail BrokenRule.treatments }
  if not check_ground(trial, plots) { fail BrokenRule.ground }
  if not check_repeats(plots) { fail BrokenRule.repeat }
  if not (check_links(plots, :watered) and check_links(plots, :dry)) { fail BrokenRule.links }
  if trial.zones is not none {
    if not check_block_zones(trial, plots) { fail BrokenRule.block_zone }
    if not check_zone_repeats(trial, plots) { fail BrokenRule.zone_repeat }
  }

  Layout { trial, planned: plots, lost: Set(), plots }
}

// Gives up just these plots, and moves no other. What's left has to keep every rule.
pub fn Layout.without(self, lost: Set<Position>) -> Layout {
  claim succeeds == keeps_every_rule(@trial, still_sown(@planned, lost))
  claim if succeeds {
    result.trial == @trial and result.planned == @planned and result.lost == lost
  }

  left = accept(@trial, @planned.filter(plot => not lost.has(plot.at)))
  Layout { ..left, planned: @planned, lost }
}

fn check_seed(trial: Trial, plots: [Plot]) -> Bool {
  claim result == has_enough_seed(trial, plots)

  for variety in 0..trial.varieties.size {
    if plots.count(plot => plot.variety == variety) > trial.packets(variety) { return false }
  }

  true
}

fn check_treatments(trial: Trial, plots: [Plot]) -> Bool {
  claim result == has_both_treatments(trial, plots)

  for variety in 0..trial.varieties.size {
    is_watered = plots.any(plot => plot.variety == variety and plot.treatment == :watered)
    is_dry = plots.any(plot => plot.variety == variety and plot.treatment == :dry)
    if is_watered != trial.includes(variety) or is_dry != trial.includes(variety) { return false }
  }

  true
}

fn check_ground(trial: Trial, plots: [Plot]) -> Bool {
  claim result == is_on_suitable_ground(trial, plots)

  plots.all(plot => trial.field.trial_treatment(plot.at, trial.buffer) == plot.treatment)
}

fn check_repeats(plots: [Plot]) -> Bool {
  claim result == has_no_repeats(plots)

  var positions = Set<Position>(), entries = Set<(Treatment, Size, Size)>()
  for plot in plots {
    if not positions.add(plot.at) { return false }
    if not entries.add((plot.treatment, plot.block, plot.variety)) { return false }
  }

  true
}

fn check_block_zones(trial: Trial, plots: [Plot]) -> Bool {
  claim result == has_blocks_in_zones(trial, plots)

  plots.all(a => {
    letter = trial.zone_letter_at(a.at)
    letter is not none
      and plots.all(
        b => a.block != b.block
          or a.treatment != b.treatment
          or trial.zone_letter_at(b.at) == letter
      )
  })
}

fn check_zone_repeats(trial: Trial, plots: [Plot]) -> Bool {
  proved require names_real_varieties(trial, plots)
  claim result == is_once_in_a_zone(trial, plots)

  var entries = Set<(Char?, Size)>()
  for plot in plots {
    is_new = entries.add((trial.zone_letter_at(plot.at), plot.variety))
    if not (is_new or trial.varieties[plot.variety].is_reference) { return false }
  }

  true
}

// No isolated group separates the first plot's block from the blocks and varieties reached so far.
spec fn stays_with(first: Plot, plots: [Plot], blocks: Set<Size>, varieties: Set<Size>) -> Bool {
  every group: Set<Size> {
    if is_isolated(plots, first.treatment, group) {
      every plot in plots {
        if plot.treatment == first.treatment
            and (blocks.has(plot.block) or varieties.has(plot.variety)) {
          group.has(plot.block) == group.has(first.block)
        }
      }
    }
  }
}

// Spreads out from one block, through its varieties to their other blocks, and so on.
pub fn check_links(plots: [Plot], treatment: Treatment) -> Bool {
  claim result == is_linked(plots, treatment)

  first = plots.first_where(plot => plot.treatment == treatment) else return true
  var blocks = Set<Size>(), varieties = Set<Size>(), has_spread = true
  blocks.add(first.block)
  while has_spread {
    invariant stays_with(first, plots, blocks, varieties)

    // Once nothing spreads, the blocks that were reached share no variety with any that weren't.
    invariant blocks.has(first.block) and (has_spread or is_isolated(plots, treatment, blocks))

    has_spread = false
    for index, plot in plots {
      invariant has_spread or every seen in plots[..index] {
        if seen.treatment == treatment { blocks.has(seen.block) == varieties.has(seen.variety) }
      }

      if plot.treatment == treatment and blocks.has(plot.block) != varieties.has(plot.variety) {
        blocks.add(plot.block)
        varieties.add(plot.variety)
        has_spread = true
      }
    }
  }

  plots.all(plot => plot.treatment != treatment or blocks.has(plot.block))
}
