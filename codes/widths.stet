// Chooses each level's chunk width to suit the counts, by dynamic programming over their lengths.

import ./layout { Width, max_width }
import ./tally { Tally }

// Costs are in quarters of a bit, since a continuation bit and its share of the rank directory take
// a bit and a quarter.
const bit_cost = 4
const continuation_cost = 5

// A count that goes on to another level costs its reader a rank query and a mispredicted branch.
// That's charged as if it were a byte, so that reads aren't made much slower to save a little.
const rank_cost = 8 * bit_cost

// A level's own record, padding and allocations take about 200 bytes.
const level_cost = 200 * 8 * bit_cost

// The cheapest way to store what's left of some counts, and the width of its first level.
type Choice { cost: Int, width: Width }

// Returns the widths that cost the least, lowest level first. They add up to the longest count's,
// unless the last is a whole word. The first may be 0, which leaves just a continuation bit for
// each channel that's empty.
pub fn best_widths(tally: Tally) -> List<Width> {
  longest = tally.longest()

  // A short run takes less room in one level than a second level's own record would.
  only = last_width(longest)
  if tally.size * only * bit_cost <= level_cost { return [only] }

  longer = List.filled_by(longest, bits => tally.longer_than(bits))

  // The choice at each index is for the counts that continue after that many bits.
  var later = List.filled(longest, Choice { cost: 0, width: 0 })
  for shift in reverse 0..longest {
    later[shift] = cheapest(longer, later, shift, longer[shift], 1)
  }

  var widths: List<Width> = [cheapest(longer, later, 0, tally.size, 0).width]
  while widths.sum() < longest { widths.push(later[widths.sum()].width) }
  widths
}

// Tries each width for a level of `size` chunks that starts `shift` bits into its counts.
fn cheapest(longer: [Size], later: [Choice], shift: Size, size: Size, narrowest: Width) -> Choice {
  last = last_width(later.size - shift)
  var best = Choice { cost: level_cost + size * last * bit_cost, width: last }
  for width in reverse narrowest..min(max_width + 1, later.size - shift) {
    cost = level_cost
      + size * (width * bit_cost + continuation_cost)
      + longer[shift + width] * rank_cost
      + later[shift + width].cost
    if cost < best.cost { best = Choice { cost, width } }
  }

  best
}

// Returns the narrowest last level that holds this many bits.
fn last_width(bits: Size) -> Width {
  if bits <= max_width { bits } else { 64 }
}
