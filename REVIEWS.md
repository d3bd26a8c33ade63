# Reviews
The bugs in these two reviews have since been fixed, and the owner has answered their questions.

## 2027-01-07, at commit 6829bfa
One small bug. No wrong count, sum or error was found, and no panic or slow call.

### Bug: a caller of `net_areas` can't prove that it never panics
README.md says that nothing in the package can panic, and tells a user to write `claim never panics` on the function that calls it. Add the package to a new program with `stet add`, and make this its src/main.stet:

```stet
import lab/gammacounts { Counts, Region, Span }

fn peak(run: Counts, region: Region) -> List<i128> {
  claim never panics
  run.net_areas(region, Span(0, 1))
}

fn main() {
  Console.print("{peak(gammacounts.pack([2, 3, 2, 10, 40, 12, 3, 1, 2, 2]), Region(3, 7))}")
}
```

- **The right answer:** the claim is proved and the program is released, since it does what README.md says. The same claim is proved of `areas`, and of each of the package's other calls.
- **What happened:** `stet prove --thorough` and `stet release` both fail, and no release is built. They say "not proved: it may panic. It couldn't prove that `area - lower - upper` doesn't overflow at by_spectrum.stet:313".
- It does prove if `peak` passes the constant `Region(3, 7)`. It still fails with `claim never panics except [Counts.net_areas]`, then at codes/cursor.stet:263.

No net area was seen to overflow. The harm is that such a user has to drop the claim to ship.

### For the owner to decide
- **A peak near either end of a spectrum has no net area.** In [1, 1, 50, 60, 50, 1, 1, 1, 1, 1], region 2 to 5 gives 157, but region 1 to 5 is an error. One spectrum that's too short for a band fails the whole span. The error is clear, and this is NOTES.md's open question. Is an error what you want?
- **That a read never scans (rule 4) isn't proved, though README.md read as if it were.** In a scratch copy, `get` and the reads by spectrum were changed to count continuation bits from the start of the run, with `count_continuing` in place of `rank`. One `get` then took 5.6 ms, and `stet prove` still passed, once a loop invariant's count of rank queries was set to 0. The timed checks in bench/sums.stet and test/full_size.stet did catch it. The committed code doesn't scan. Is testing enough for this rule?
- **Packing can take far more memory than the packed run.** You've accepted README.md's limits on this, and they held. For 49 million counts, a list made up to mislead `pack`'s sample took 796 MB more on the way to 18 MB. A Builder took 97 MB on the way to 18 MB for zeros and then small counts, and 802 MB on the way to 393 MB for a run that brightens to 64 bits.

### What was tried
All of it was from a separate program, in an optimized build.
- 16,000 generated runs against plain lists, on four cores and on one, with one to six levels. They had even, uneven and empty spectra, lengths at the edges of words, batches and blocks, and many ties. Every read and sum was compared, with channels, regions and spans that fit and that don't, out to the least and greatest Int. A Builder was also copied and finished partway.
- Sixteen shapes of 3,000 spectra of 16,384 channels, such as all zeros, all 2^64 - 1, brightening, dimming, and one huge count at the very end. Each sum took under 0.2 s, packing under 0.9 s, and 49 million random reads at most 3.2 s.
- A run of 4.9 billion channels, whose last spectrum was as quick to read as its first, and runs of 20 million tiny spectra.
- Keeping 20 to 2,000 runs at once, which took within 6% of what `size_in_bytes()` reports.
- README.md's example, the demo and the benchmark, which do as it says. The compiler refuses a caller's edits to a run.
- Capping the three kinds of sum at 2^70 in size, in a scratch copy. The prover refused each.

## 2027-01-07, a second review, at commit 6b0b947
One small bug, in the memory that `pack` takes. No wrong count, sum or error was found, and no panic. The code hasn't changed since the review above, so its bug and its questions still stand.

### Bug: one enormous count among tiny ones nearly doubles the memory that `pack` takes
README.md says that while it works, `pack` "needs 16 more bytes for each count that continues from the first level". Run this in an optimized build, and read the process's peak memory before and after `pack`, as test/memory.stet does:

```stet
var plain = List.filled_by(49_152_000, i => u64(i % 1000))
plain[1_000_000] = 9_000_000_000
run = gammacounts.pack(plain)
```

- **The right answer:** about 69 MB. That's the packed run, whose widths are [10, 24], and just one count continues.
- **What happened:** the peak rose by 131 MB, on four cores and on one. With `i % 8` it rose by 46 MB for a run of 26 MB.
- These counts weren't made up to mislead the sample, which is the only exception that README.md gives. They're SPEC.md's "mostly tiny, occasionally enormous". It happened with the enormous count at each of seven places, and with 20 or 100 of them scattered among random counts below 8. With none, or with 1,000, the peak was within 3 MB of the packed size.

The counts come back right. The harm is that a user who plans memory by README.md comes up short, by nearly the size of the run.

### For the owner to decide
- **A Builder can take over twice the packed size on a run that never changes.** README.md only warns of a run that "changes partway". For 3,000 spectra of 16,384 random counts with no peaks, it took 51 MB on the way to 18 MB for counts below 8, and 138 MB on the way to 61 MB for counts below 1,024. Is that acceptable?
- **`get_many` is only several times as fast as `get` from about 1,000 channels a call.** For scattered reads of 49 million counts on four cores, it was about as fast as `get` at 32 to 257 channels a call, half as fast at 8, and a tenth as fast at 1. Should README.md say so?
- **Rule 10's "under a second" can be missed in a development build,** such as `stet run` makes. If 45% of the counts go on at each of the widths [2, 20, 20, 20], a sum over 3,000 spectra of 16,384 channels takes 1.1 to 1.6 s there, and 0.25 s in an optimized build. README.md gives the slowdown, but the rule doesn't name a build. Is it only for optimized ones?

### What was tried
All of it was from a separate program.
- Other builds: 1,500 generated runs against plain lists, with 58 different first widths, with AVX-512 and without it. The first 150 also ran as JavaScript and as Wasm, and 40 like them under valgrind. Every build gave the same answers and widths.
- One run read by 400 jobs at once, through `parallel.map`, `cores.map`, tasks and a `Frozen`, with `STET_CORES` at 1, 4 and 32. Also packing inside those parallel loops, packing in a canceled task, and reading a run after a memory limit had stopped another's Builder.
- NOTES.md's rule for chunk widths, against a model written in Python, on 3,000 runs with counts of up to 64 bits. Each run had the cheapest widths, and none was more than 24 bytes larger than a plain list.
- Sixteen full-size runs that were built to make many counts continue, in up to nine levels. In an optimized build each sum took at most 0.35 s, and 49 million random reads at most 11 s.
- The same 49 million counts cut into spectra of 1 to 49 million channels, and packed as separate runs of 8 to 262,144. None took over 3 s to pack or to sum.
- Building and dropping 300 runs, which leaked nothing, and keeping 100 runs of 0.4 to 27 MB each, which took up to 18% more than they report.
- A user's own claims about `stored()`, `added()`, `spectra()`, areas and net areas, which proved, and `stet release` and `stet prove deps` in that user's program. `stet release` of the package passes too.
- The errors' wording for runs of no spectra, one channel and an empty spectrum, and printing, sorting and subtracting net areas beyond 64 bits.
