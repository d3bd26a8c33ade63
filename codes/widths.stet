// Chooses each level's chunk width to suit the counts, by dynamic programming over their lengths.
// widths/safe_share.stet uses the same costs to keep pack's peak memory down while it's guessing.

part widths/safe_share

import ./coding { Layout, Width, can_hold, max_levels, max_width }
import ./tally { Amount, Tally, max_counts }

// Costs are in quarters of a bit, since a continuation bit and its share of the rank directory take
// a bit and a quarter.
const bit_cost = 4
const continuation_cost = 5
const byte_cost = 8 * bit_cost

// A level's own record, padding and allocations take about 200 bytes.
const level_overhead = 200 * byte_cost

// A count that goes on to another level costs its reader a rank query, a mispredicted branch and
// two more cache misses, which take some twenty times as long as a read that doesn't. So each is
// charged as if it were some bytes. These are the most and the least that it's charged.
const quick_charge = 32
const compact_charge = 1

// The cheapest way to store what's left of some counts, and the width of its first level.
type Choice { cost: Int, width: Width }

// Returns each level's layout, for the best widths.
pub fn best_layouts(tally: Tally) -> List<Layout> {
  claim result.size > 0, can_hold(result, tally.longest())

  layouts_for(tally, best_widths(tally))
}

// The widths have to cover the longest count, and any that are left over aren't used.
pub fn layouts_for(tally: Tally, widths: [Width]) -> List<Layout> {
  proved require 0 < widths.size <= max_levels, widths.sum() >= tally.longest()
  claim can_hold(result, tally.longest())

  var layouts = List<Layout>(), left = Int(tally.longest())
  for k, width in widths {
    invariant layouts.size == k and (k == 0 or left > 0)
    invariant left == tally.longest() - widths[..k].sum()
    invariant layouts.sum(layout => layout.width) == widths[..k].sum()
    invariant every j in 0..k { layouts[j].continues() }

    layouts.push(Layout.new(width, continues: width < left))
    if width >= left { return layouts }
    left -= width
  }

  never
}

// Returns the widths that are quickest to read, of those that take at most half as much memory
// again as the compact ones, lowest level first. They add up to the longest count's, unless the
// last is a whole word. The first may be 0, which leaves just a continuation bit for each empty
// channel.
pub fn best_widths(tally: Tally) -> List<Width> {
  claim result.size > 0 and result.sum() >= tally.longest() and are_few(result)
  claim terminates

  // A short run takes less room in one level than a second level's own record would.
  only = last_width(tally.longest())
  if tally.size * cell_cost(only, continues: false) <= level_overhead { return [only] }

  longer = List.filled_by(tally.longest(), bits => tally.longer_than(bits))
  compact = cheapest_widths(tally.size, longer, compact_charge)
  budget = half_again(memory_cost(tally, compact))
  var charge = quick_charge
  while charge > compact_charge {
    quick = cheapest_widths(tally.size, longer, charge)
    if memory_cost(tally, quick) <= budget { return quick }
    charge /= 2
  }

  compact
}

// Returns the most that quick widths may cost, given what the compact ones do.
inline fn half_again(cost: Int) -> Int { cost + cost / 2 }

fn level_cost(size: Amount, width: Width, continues: Bool) -> Int {
  level_overhead + size * cell_cost(width, continues)
}

fn cell_cost(width: Width, continues: Bool) -> Int {
  width * bit_cost + if continues { continuation_cost } else { 0 }
}

// Only the last level can go past 64 bits. These limits are what keeps a cost from overflowing.
pub spec fn are_few(widths: [Width]) -> Bool { widths.size <= max_levels and widths.sum() < 128 }

fn memory_cost(tally: Tally, widths: [Width]) -> Int {
  proved require are_few(widths)
  claim 0 <= result <= max_levels * level_overhead + 1000 * max_counts

  var cost = 0, size = tally.size, shift = 0
  for k, width in widths {
    invariant shift == widths[..k].sum() and 0 <= size <= max_counts
    invariant 0
      <= cost
      <= k * level_overhead + max_counts * (shift * bit_cost + k * continuation_cost)

    shift += width
    continuing = tally.longer_than(shift)
    cost += level_cost(size, width, continues: continuing > 0)
    size = continuing
  }

  cost
}

// Returns the widths that cost the least if a rank query is charged as this many bytes. Each entry
// of `longer` is how many counts don't fit in that many bits, up to the longest count's.
fn cheapest_widths(size: Amount, longer: [Size], charge: Int) -> List<Width> {
  require longer.size <= 64, compact_charge <= charge <= quick_charge
  proved require every count in longer { count <= max_counts }
  claim result.size > 0 and result.sum() >= longer.size and are_few(result)

  // The choice at each index is for the counts that continue after that many bits, and its cost
  // includes their rank queries.
  var later = List.filled(longer.size, Choice { cost: 0, width: 0 })
  for shift in reverse 0..longer.size {
    invariant are_affordable(later) and every k in shift..later.size { later[k].width > 0 }

    choice = cheapest(later, shift, longer[shift], 1)
    later[shift] = Choice { ..choice, cost: choice.cost + longer[shift] * charge * byte_cost }
  }

  var widths: List<Width> = [cheapest(later, 0, size, 0).width]
  var covered = Int(widths[0])
  for shift, choice in later {
    invariant shift <= covered and covered == widths.sum()

    if shift < covered { continue }
    widths.push(choice.width)
    covered += choice.width
  }

  widths
}

spec fn are_affordable(choices: [Choice]) -> Bool {
  every k in 0..choices.size {
    0 <= choices[k].cost <= level_overhead + max_counts * (64 * bit_cost + quick_charge * byte_cost)
  }
}

// Tries each width for a level of `size` chunks that starts `shift` bits into its counts.
fn cheapest(later: [Choice], shift: Size, size: Amount, least_width: Width) -> Choice {
  require shift <= later.size <= 64
  proved require are_affordable(later)
  claim 0 <= result.cost <= level_overhead + max_counts * 64 * bit_cost
  claim result.width >= min(least_width, later.size - shift)

  last = last_width(later.size - shift)
  var best = Choice { cost: level_cost(size, last, continues: false), width: last }
  for width in reverse least_width..min(max_width + 1, later.size - shift) {
    cost = level_cost(size, width, continues: true) + later[shift + width].cost
    if cost < best.cost { best = Choice { cost, width } }
  }

  best
}

// Returns the smallest last level that holds this many bits.
fn last_width(bits: Size) -> Width {
  if bits <= max_width { bits } else { 64 }
}
