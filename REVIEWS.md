# Reviews

## 2027-01-07, at commit 6829bfa
One small bug. No wrong count, sum or error was found, and no panic or slow call.

### Bug: a caller of `net_areas` can't prove that it never panics
README.md says that nothing in the package can panic, and tells a user to write `claim never panics` on the function that calls it. Add the package to a new program with `stet add`, and make this its src/main.stet:

```stet
import lab/gammacounts { Counts, Region, Span }

fn peak(run: Counts, region: Region) -> List<i128> {
  claim never panics
  run.net_areas(region, Span(0, 1))
}

fn main() {
  Console.print("{peak(gammacounts.pack([2, 3, 2, 10, 40, 12, 3, 1, 2, 2]), Region(3, 7))}")
}
```

- **The right answer:** the claim is proved and the program is released, since it does what README.md says. The same claim is proved of `areas`, and of each of the package's other calls.
- **What happened:** `stet prove --thorough` and `stet release` both fail, and no release is built. They say "not proved: it may panic. It couldn't prove that `area - lower - upper` doesn't overflow at by_spectrum.stet:313".
- It does prove if `peak` passes the constant `Region(3, 7)`. It still fails with `claim never panics except [Counts.net_areas]`, then at codes/cursor.stet:263.

No net area was seen to overflow. The harm is that such a user has to drop the claim to ship.

### For the owner to decide
- **A peak near either end of a spectrum has no net area.** In [1, 1, 50, 60, 50, 1, 1, 1, 1, 1], region 2 to 5 gives 157, but region 1 to 5 is an error. One spectrum that's too short for a band fails the whole span. The error is clear, and this is NOTES.md's open question. Is an error what you want?
- **That a read never scans (rule 4) isn't proved, though README.md read as if it were.** In a scratch copy, `get` and the reads by spectrum were changed to count continuation bits from the start of the run, with `count_continuing` in place of `rank`. One `get` then took 5.6 ms, and `stet prove` still passed, once a loop invariant's count of rank queries was set to 0. The timed checks in bench/sums.stet and test/full_size.stet did catch it. The committed code doesn't scan. Is testing enough for this rule?
- **Packing can take far more memory than the packed run.** You've accepted README.md's limits on this, and they held. For 49 million counts, a list made up to mislead `pack`'s sample took 796 MB more on the way to 18 MB. A Builder took 97 MB on the way to 18 MB for zeros and then small counts, and 802 MB on the way to 393 MB for a run that brightens to 64 bits.

### What was tried
All of it was from a separate program, in an optimized build.
- 16,000 generated runs against plain lists, on four cores and on one, with one to six levels. They had even, uneven and empty spectra, lengths at the edges of words, batches and blocks, and many ties. Every read and sum was compared, with channels, regions and spans that fit and that don't, out to the least and greatest Int. A Builder was also copied and finished partway.
- Sixteen shapes of 3,000 spectra of 16,384 channels, such as all zeros, all 2^64 - 1, brightening, dimming, and one huge count at the very end. Each sum took under 0.2 s, packing under 0.9 s, and 49 million random reads at most 3.2 s.
- A run of 4.9 billion channels, whose last spectrum was as quick to read as its first, and runs of 20 million tiny spectra.
- Keeping 20 to 2,000 runs at once, which took within 6% of what `size_in_bytes()` reports.
- README.md's example, the demo and the benchmark, which do as it says. The compiler refuses a caller's edits to a run.
- Capping the three kinds of sum at 2^70 in size, in a scratch copy. The prover refused each.
