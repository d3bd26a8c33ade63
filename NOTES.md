# Notes

## Open questions
- **Is "the end" the end of a spectrum, or of the run?** SPEC.md doesn't say that the spectra in a run have the same length. So a run is one sequence of channels, numbered from 0 across all of its spectra, and only a channel beyond the whole run is an error.

## Rules that must always hold
1. Every channel returns exactly the count that I stored, from zero to the largest 64-bit value.
2. A channel beyond the end is an error, never a count or a crash, and no channel that I stored is refused.
3. Rank always agrees with counting the bits one by one.
4. A read never scans: it costs at most one rank query per level.
5. Once my counts are packed, nothing changes them.
6. Tens of millions of mostly tiny counts take little memory, and seconds to pack and to read at random.

## Other rules
- A negative channel is the same error as one beyond the end. An empty run can be packed, and has no channels.
- Chunk widths are chosen for each run, from 0 to 56 bits, or 64 for a last level. They minimize its size plus 32 bytes for each rank query that reading every channel would take, so a run may be larger than it could be, to be faster. That charge is halved until the run is at most 1.5 times as large as a charge of one byte would make it.
- If `get_many` is given several channels that are outside the run, its error names the first, and it returns no counts.
