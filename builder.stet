// Makes a run one spectrum at a time. The counts go into a draft, which is the run's first level in
// the layout that has suited them so far. That's reviewed as the run grows, and once more at the
// end.

part of gammacounts

// A Builder first chooses a width when its draft is this large, and then whenever that has doubled.
const first_review_bytes = 128 * 1024

// It looks at its draft's size after at most this many counts.
const counts_per_review = first_review_bytes / 8

// Adding to a draft has a fixed cost, so shorter spectra than this are gathered first.
const short_spectrum = 256

// Collects a run one spectrum at a time, for when it's too long to hold at eight bytes a count.
pub type Builder { draft: Draft, gathered: List<u64>, review_bytes: Int, starts: Offsets }
  // Its draft loses nothing. Each count takes some memory there, which limits their number.
  claim @draft.first.is_lossless() and @draft.first.layout.cell_bits > 0
  claim every start in @starts.plain() { start <= @draft.first.size + @gathered.size }

// All the counts that have been added, as a plain list, for claims to use.
pub spec fn Builder.added(self) -> [u64] { @draft.first.values + @gathered }

// The same counts, as a plain list for each spectrum.
pub spec fn Builder.spectra(self) -> [List<u64>] {
  cut(@added(), @starts.plain() + [@added().size])
}

pub fn Builder.new() -> Builder {
  claim result.added().size == 0
  claim result.spectra().size == 0

  Builder {
    draft: Draft.of([], Layout.lossless(64)),
    gathered: [],
    review_bytes: first_review_bytes,
    starts: Offsets.new(),
  }
}

// Adds the next spectrum. For get, its channels are numbered on from those added before it.
pub fn Builder.add(edit self, spectrum: [u64]) {
  claim @added() == (old self).added() + spectrum
  claim @spectra() == (old self).spectra() + [spectrum]
  claim terminates

  proof cut_one_more(@added(), @starts.plain(), spectrum)
  @starts.push(@draft.first.size + @gathered.size)
  if spectrum.size < short_spectrum {
    @gathered.extend(spectrum)
    if @gathered.size >= 4 * short_spectrum { @flush() }
    return
  }

  @flush()
  for start in 0..spectrum.size by counts_per_review {
    invariant @gathered.is_empty() and @draft.first.values == (old self).added() + spectrum[..start]

    @draft.add(spectrum[start..].first_items(counts_per_review))
    @review()
  }
}

// Returns a run of the spectra that have been added, with their counts stored as pack would.
pub fn Builder.finish(take self) -> Counts {
  claim result.size == (old self).added().size
  claim result.stored() == (old self).added()
  claim result.spectra() == (old self).spectra()
  claim terminates

  @flush()
  var draft = take @draft
  layouts = best_layouts(draft.tally)
  draft.change_layout(layouts[0])
  draft.trim()
  Counts.of(draft, layouts, take @starts)
}

fn Builder.flush(edit self) {
  claim @draft.first.values == (old self).added() and @gathered.is_empty()

  @draft.add(@gathered)
  @gathered.clear()
  @review()
}

// Gives the draft the layout that suits its counts so far, if it has grown enough to look again.
// Changing it holds two drafts, so a steady run's has to have its final layout while it's small.
fn Builder.review(edit self) {
  claim @draft.first.values == old @draft.first.values

  if @draft.size_in_bytes() < @review_bytes { return }
  best = best_layouts(@draft.tally)[0]

  // A run whose width is still changing is likely to need continuation bits soon.
  is_settled = best.width == @draft.first.layout.width and best.cell_bits > 0
  layout = if is_settled { best } else { Layout.lossless(best.width) }
  proof if not layout.continues() {
    fit_in_more(@draft.first.values, @draft.tally.longest(), layout.width)
  }

  @draft.change_layout(layout)
  @review_bytes = max(first_review_bytes, 2 * @draft.size_in_bytes())
}
