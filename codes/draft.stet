// A run's first level, which is written as the counts arrive, before their best widths are known.
// If its width turns out to be right, as it nearly always does, the counts are only read once.

import ./layout { Layout }
import ./level { Level }
import ./tally { Tally }

pub type Draft {
  pub readonly first: Level,
  pub readonly rest: List<u64>,  // What's left of the counts that continue from the first level.
  pub readonly tally: Tally,
}

// If the layout has no continuation bits, it loses the top of any count that doesn't fit. The tally
// is right either way.
pub fn Draft.of(counts: [u64], layout: Layout) -> Draft {
  var rest = List<u64>(), tally = Tally.new()
  first = Level.of(layout, counts, edit rest, edit tally)
  Draft { first, rest, tally }
}

// Returns the first level and the later ones, given the layouts that the counts need.
pub fn Draft.into_levels(take self, layouts: [Layout]) -> (Level, List<Level>) {
  require layouts.first() == @first.layout

  var later = List<Level>(), rest = take @rest
  for layout in layouts[1..] {
    values = rest.take()
    var level = Level.new(layout, values.size)
    level.extend(values, edit rest)
    later.push(level)
  }

  (take @first, later)
}
