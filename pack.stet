// Makes a run from one list of all its counts.
//
// The best layouts depend on a tally of the whole list, but to tally it and then write it would
// read it twice. So pack guesses the first level's layout, and tallies the counts as it writes them
// in that. The level is called a draft, since it's thrown away if the guess was wrong. Usually the
// whole list is drafted at once and the guess is right, which leaves nothing for steps 2 to 4 to
// read.

part of gammacounts

// Packs counts as one spectrum, with chunk widths that are chosen to suit them.
pub fn pack(counts: [u64]) -> Counts {
  claim result.size == counts.size
  claim result.stored() == counts
  claim result.spectra().size == 1 and result.spectra()[0] == counts
  claim every channel, count in counts { result.get(channel) == count }
  claim terminates

  // 1. Guess from a sample, and draft as much as the memory allows for a guess that may be wrong.
  sample = Tally.of_sample(counts)
  var draft = Draft.new(best_layouts(sample)[0], counts.size)
  draft.add_on_cores(counts[..safe_to_draft(sample, counts.size)])

  // 2. Tally the counts that weren't drafted, which settles the layouts.
  var tally = copy draft.tally
  tally.add_on_cores(counts[draft.first.size..])
  layouts = best_layouts(tally)

  // 3. If the guess was wrong, go back to an empty draft.
  if draft.first.layout != layouts[0] { draft.restart(layouts[0], counts.size) }

  // 4. Draft the remainder, which after a restart is the whole list.
  if draft.first.size < counts.size { draft.add_on_cores(counts[draft.first.size..]) }

  // Without this, a user's proof that pack never panics takes a long search.
  proof tallies_agree(tally, draft.tally)

  // 5. Write the later levels, from what's left of the counts that continue.
  Counts.of(draft, layouts, one_spectrum())
}

// Returns how many counts pack can write before it has tallied them all. That's usually all of
// them, and otherwise it's whole blocks.
fn safe_to_draft(sample: Tally, size: Size) -> Size {
  claim result == size or (result < size and result % block_size == 0)

  if size <= block_size { return size }
  blocks = (safe_share(sample) * F64(size / block_size)).to_int_clamped(0, size / block_size)
  if blocks == size / block_size { size } else { blocks * block_size }
}

// Returns the starts of a run that isn't cut into several spectra.
fn one_spectrum() -> Offsets {
  var starts = Offsets.new()
  starts.push(0)
  starts
}
