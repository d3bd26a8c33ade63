# Notes

## Open questions
- **May a Builder be slower for a run whose first count that continues comes late?** It then has to make room for continuation bits, which at the very end of 49 million counts takes 15 to 90 ms more on four cores, and up to 130 ms on one. So it takes 1.2 to 1.9 times as long. The alternative is for every run where no count continues to hold a bit a count more than `size_in_bytes()` says, for as long as it's kept. For now, memory wins.

## Rules that must always hold
1. Every channel returns exactly the count that I stored, from zero to the largest 64-bit value.
2. A channel beyond the end is an error, never a count or a crash, and no channel that I stored is refused. For `get` and `get_many` that's the end of the run, and for a read by spectrum it's the end of the spectrum.
3. Rank always agrees with counting the bits one by one.
4. A read never scans: it costs at most one rank query per level. Reading or summing a region or a whole spectrum costs no more than that for each spectrum, and finding a spectrum never walks through the earlier ones.
5. Once my counts are packed, nothing changes them.
6. Tens of millions of mostly tiny counts take little memory, and seconds to pack and to read at random.
7. Each spectrum comes back exactly as I added it. A read by spectrum never strays into another, and fails only for a spectrum, span, channel, region or side band that doesn't fit, or for unequal lengths in a summed spectrum.
8. Every sum is exactly what adding the stored counts one by one gives. It is never wrapped, capped, rounded, or refused for being large.
9. Nothing is trimmed or padded to fit, and a failed call gives no partial answer.
10. In an optimized build, areas or a summed spectrum over 3,000 whole spectra of 16,384 channels take under a second, without unpacking the whole run.
11. Remembering the spectra costs a packed run at most 1 KB if they all have one length, and otherwise at most 16 more bytes a spectrum. Its reported size includes that.
12. The counts and the chunk widths don't depend on how I cut the run into spectra.
13. A net area is exactly the region's counts less those of its two side bands, however large or negative that is. The bands are just below and just above the region, and together have as many channels as it does. The lower has half of them, rounded down.
14. Whichever calls of the package my program makes, I can prove that they never panic.
15. Packing or building a run never takes more memory than README.md tells me to plan for.

## Other rules
- A negative channel is the same error as one beyond the end. An empty run can be packed, and has no channels.
- Chunk widths are chosen for each run, from 0 to 56 bits, or 64 for a last level. They minimize its size plus 32 bytes for each rank query that reading every channel would take, so a run may be larger than it could be, to be faster. That charge is halved until the run is at most 1.5 times as large as a charge of one byte would make it.
- If `get_many` is given several channels that are outside the run, its error names the first, and it returns no counts.
- Wherever areas fail, net areas fail with the very same error. So side bands are only checked once the region fits every spectrum of the span. Their error gives the region that was asked for, the first spectrum that a band doesn't fit, and its length.
