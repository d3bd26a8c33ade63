# Notes

## Rules that must always hold
1. Every count and every spectrum comes back exactly as I stored it, from zero to the largest 64-bit value, and a read by spectrum never strays into another. A call fails just when a spectrum, span, channel, region or side band doesn't fit, or when a summed spectrum's lengths are unequal. That's always an error, and never a crash, a partial answer, or one that was trimmed or padded to fit. For `get` and `get_many` a channel has to fit the run, and for a read by spectrum it has to fit the spectrum.
2. Every sum is exactly what adding the stored counts one by one gives, and a net area is exactly the region's sum less that of its two side bands. Neither is ever wrapped, capped, rounded, or refused for being large or negative. The bands are just below and just above the region, and together have as many channels as it does. The lower has half of them, rounded down.
3. Rank always agrees with counting the bits one by one.
4. A read never scans: it costs at most one rank query per level. Reading or summing a region or a whole spectrum costs no more than that for each spectrum, and finding a spectrum never walks through the earlier ones.
5. Once my counts are packed, nothing changes them.
6. The counts and the chunk widths don't depend on how I cut the run into spectra.
7. Tens of millions of mostly tiny counts take little memory, and seconds to pack and to read at random.
8. In an optimized build, areas or a summed spectrum over 3,000 whole spectra of 16,384 channels take under a second, without unpacking the whole run.
9. Remembering the spectra costs a packed run at most 1 KB if they all have one length, and otherwise at most 16 more bytes a spectrum. Its reported size includes that.
10. Packing or building a run never takes more memory than README.md tells me to plan for, even where more would be faster.
11. Whichever calls of the package my program makes, I can prove that they never panic.

## Other rules
- Chunk widths are chosen for each run, from 0 to 56 bits, or 64 for a last level. They minimize its size plus 32 bytes for each rank query that reading every channel would take, so a run may be larger than it could be, to be faster. That charge is halved until the run is at most 1.5 times as large as a charge of one byte would make it.
