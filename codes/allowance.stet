// README.md tells users to plan for 8 MB beyond what grows with a run. Each of these working copies
// is paid for out of that, so raising one of their limits could break the promise:
//
//   4.2 MB   the counts that are read back to change a layout (counts_per_rewrite in draft.stet)
//   2.1 MB   a level's bytes, while they're trimmed (below)
//   1.9 MB   the cells that are being spread out (cells_per_spread in level/spreading.stet)
//   1.1 MB   the list of uneven spectra, while it's trimmed (below)
//   0.6 MB   the tallies of one round of blocks (round_size in draft.stet)
//
// They aren't all held at once, but the same 8 MB also has to cover the cores' own memory and any
// error in pack's sample. After changing one, run slow/peak_memory.sh.

// A list can only shrink by being copied, so one of this many bytes or more keeps its spare room.
// That costs nothing, since pages that were never written take no memory.
pub const level_trim_limit = 2 << 20
pub const offsets_trim_limit = 1 << 20
