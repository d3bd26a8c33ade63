// How much of a list pack can draft in a guessed width, and still keep to README.md's figure.
//
// That figure is the packed size, plus the work on the counts that continue, plus 8 MB. So
// whichever first width turns out to be best, pack may use at least the cost of that width's cells
// and work. If the guess is right, its draft costs just that. But near a tie, a sample can't tell
// which width is best, and a draft in the wrong one can cost more than the figure for the right
// one.
//
// So this finds the least that cells and work cost in any first width that could turn out best, and
// drafts no more than that pays for. The costs are estimates from the sample. The 8 MB covers their
// usual error, but not a list that was made up to mislead it.

part of widths

// While pack works, it needs this much for each count that continues from the first level.
const working_cost = 16 * byte_cost

// Returns the share of a list, from 0 to 1, that can be drafted in its sample's best first width.
pub fn safe_share(sample: Tally) -> F64 {
  widths = best_widths(sample)
  (cells, working) = first_level_costs(sample, widths[0])

  // A width whose cells alone cost more than the whole packed run can't be its first.
  largest = largest_packed_cost(sample, widths, cells)
  var least = cells + working
  for bits in 0..=sample.longest() {
    (other_cells, other_working) = first_level_costs(sample, last_width(bits))
    if other_cells <= largest { least = min(least, other_cells + other_working) }
  }

  // A share of the list takes that share of the cells, but may have all the counts that continue.
  // So it's the one for which share * cells + working is the least.
  if least == cells + working { 1.0 } else { F64(max(least - working, 0)) / F64(cells) }
}

// Estimates the most that the packed run can cost, given the sample's best widths and the cost of
// their first level's cells. best_widths allows half as much again as the compact widths, and those
// cost no more than these.
//
// Every count has a cell in the first level, but the later levels hold only the few that continue,
// and the list may have more of those than the sample does. So they're taken as a quarter larger.
// That's a margin for the sample's error, chosen and not derived, which the tying lists of
// test/peak_memory.sh try out. A larger one would rule out fewer widths, and so be safer, but more
// lists would be read twice.
inline fn largest_packed_cost(sample: Tally, widths: [Width], cells: Int) -> Int {
  memory = memory_cost(sample, widths)
  later_levels = memory - cells
  half_again(memory + later_levels / 4)
}

// Returns the cost of a first level's cells, and that of working on the counts that continue.
fn first_level_costs(tally: Tally, width: Width) -> (Int, Int) {
  claim 0 <= result.0 <= 1000 * max_counts and 0 <= result.1 <= 1000 * max_counts

  continuing = tally.longer_than(width)
  (tally.size * cell_cost(width, continues: continuing > 0), continuing * working_cost)
}
