# gammacounts
Stores a spectrometer's mostly tiny, occasionally enormous counts in little memory, reads any channel without scanning, and sums regions and spectra exactly. A count can be anything from 0 to 2^64 - 1. The demo's spectra take 5.6 bits a count, where a plain list takes 64.

Add it to a Stet program with `stet add PATH/TO/THIS/FOLDER lab/gammacounts`, and then:

```stet
import lab/gammacounts { Region, Span }

fn main() {
  run = gammacounts.pack([3, 0, 1, 9_000_000_000, 2])
  Console.print("{run.get(3)}")  // 9000000000
  Console.print("{run.get_many([4, 0])}")  // [2, 3]
  _ = run.get(5) catch e { Console.print("{e}") }  // there's no channel 5 in a run of 5 channels

  // A long run can be added one spectrum at a time, and then read and summed by its spectra.
  var builder = gammacounts.Builder.new()
  builder.add([1, 0, 2])
  builder.add([0, 70_000, 1])
  spectra = builder.finish()
  Console.print("{spectra.get_in(1, 1)}")  // 70000
  Console.print("{spectra.get(4)}")  // 70000 too, since get numbers the channels straight through
  Console.print("{spectra.areas(Region(1, 3), Span(0, 2))}")  // [2, 70001]
  Console.print("{spectra.summed_spectrum(Span(0, 2))}")  // [1, 70000, 3]

  // A net area takes off the continuum, which is measured here in channels 1, 2, 7 and 8.
  peak = gammacounts.pack([2, 3, 2, 10, 40, 12, 3, 1, 2, 2])
  Console.print("{peak.net_areas(Region(3, 7), Span(0, 1))}")  // [57], where the area is 65
}
```

| Call | What it does |
|-|-|
| `pack(counts)` | Returns a `Counts`, which can only be read. It has one spectrum, even if the list is empty. |
| `Builder.new()`, `add(spectrum)`, `finish()` | The same, with one spectrum for each `add`, and without holding the whole run in a list. Until `finish`, a count that doesn't fit in the first level takes eight more bytes. |
| `get(channel)` | Returns a channel's count, numbered straight through the run, or fails with `NoSuchChannel`. |
| `get_many(channels)` | Returns many counts. For channels scattered over a large run, it pays from about 100 a call, and is slower than `get` for a few. |
| `size`, `size_in_bytes()`, `chunk_widths()` | The number of channels, the memory that the run takes, and each level's width in bits. |

`pack` and `get_many` share large jobs among the cores, and so does a Builder if it has to write its first level again. Set `STET_CORES=1` to keep a program to one.

demo/main.stet packs made-up spectra and reads their peaks. Build it with `stet build demo/main.stet -o tmp/demo`, and run `tmp/demo`.

## Reading and summing by spectrum
Spectra are numbered from 0, and here so are the channels within each. Their lengths may differ, and an empty one still has its number. A `Region(start, end)` is a stretch of channels, and a `Span(start, end)` is a stretch of spectra. Each includes its start and excludes its end. It fits if 0 ≤ start ≤ end ≤ the number of channels or spectra, so it may be empty.

| Call | What it returns |
|-|-|
| `spectrum_count()`, `spectrum_length(spectrum)` | The number of spectra, and the number of channels in one. |
| `get_in(spectrum, channel)` | One count. |
| `get_spectrum(spectrum)`, `get_region(spectrum, region)` | A list of counts, in order. |
| `areas(region, span)` | The sum of the region's counts in each spectrum of the span. An empty region's area is 0. An empty span gives no areas, whatever the region. |
| `net_areas(region, span)` | The same, less the sum of the counts in the region's two side bands. |
| `summed_spectrum(span)` | Each channel's sum over the span's spectra, which must all have one length. An empty span gives no channels. |

Sums are `i128`s, which hold any sum of a run's counts exactly.

The side bands are the channels just below the region and just above it. Together they have as many channels as the region. The lower band has half of that number, rounded down, and the upper band has the rest. So `Region(100, 105)` has the bands 98 to 100 and 105 to 108: channels 98 and 99, and 105, 106 and 107. Where there's no peak, a net area is often negative, and is given as it is.

Nothing is trimmed or padded to fit, and a call that fails gives no partial answer. Each error prints as a sentence. The spectrum or the span is checked first.

| Error | Its fields |
|-|-|
| `NoSuchSpectrum`, `SpanDoesNotFit` | The `spectrum` or `span` that was asked for, and the run's `spectrum_count`. |
| `ChannelDoesNotFit`, `RegionDoesNotFit` | The `channel` or `region` that was asked for, the first `spectrum` that it doesn't fit, and that one's `length`. |
| `UnequalLengths` | The first `spectrum` whose `length` differs from the span's `first_length`. |

`net_areas` fails wherever `areas` does, with the same error. Its side bands have to fit too, so a region that's too near either end of a spectrum has no net area. That's also a `RegionDoesNotFit`, with the `region` that was asked for and the first `spectrum` that a band doesn't fit.

## How it works
The counts are stored as directly addressable codes. Each is split into chunks, lowest first, with one chunk in each level that it reaches. A continuation bit says whether another follows, and the rank of that bit is its place in the next level. The top of gammacounts.stet has a worked example. A chunk and its bit are stored side by side (codes/coding.stet), so a small count takes one load. The rank directory adds a quarter of a bit to each continuation bit (codes/level.stet).

The widths are chosen for each run, to be quick to read first and small second (codes/widths.stet). The first level is written in a width that's guessed from a random sample, or from the spectra so far, and is written again if the guess was wrong (codes/draft.stet). A Builder leaves out its continuation bits until a count needs one, and then makes room for them in place.

Chunks are in the order of their counts in every level. So reading a region takes one rank query in each level to find its start, and none after that (codes/cursor.stet). A sum unpacks 256 counts at a time. Where the spectra start is kept as one step for as long as they have one length, and is listed from there on (codes/offsets.stet).

## Speed and memory
These are median times from bench/main.stet, on a busy virtual Xeon server where they vary by a factor of two or more. It has 3,000 spectra of 16,384 channels, with twenty peaks in each. Those 49 million counts take 36.6 MB in place of 393 MB.

| Job | Four cores | One core |
|-|-:|-:|
| `pack` | 0.04 s | 0.1 s |
| A Builder | 0.09 s | 0.1 s |
| 49 million random reads by `get` | 0.8 s | 0.8 s |
| The same by `get_many`, 4,096 at a time | 0.23 s | 0.56 s |
| Every channel in order, by `get` | 0.1 s | 0.1 s |
| `areas`, `net_areas` or `summed_spectrum` of the whole run | 0.06 s | 0.06 s |

For scattered channels, `get_many` is over ten times as slow as `get` with one channel a call, about three times as slow with 8, and about level with 32 to 64. On four cores it's up to twice as fast at 1,000 a call, and two or three times as fast from about 4,000. On one core it gains at most about half.

Remembering the spectra takes 16 bytes, and 8 more for each from the first of another length on. A sum uses one core, and takes up to about 0.2 s on a run of this size where many counts are large. In a development build, such as `stet run` makes, it takes about five times as long.

Plan for this much memory while a run is made, beyond your own list or spectrum. A count *continues* if it doesn't fit in the first of `chunk_widths()`.

| Job | The most that it needs |
|-|-|
| `pack` | The packed size, 16 bytes for each count that continues, and 8 MB. |
| A Builder, while the best first width stays the same as the run grows | The same, and two more bits for each count. |
| A Builder, if that width changes | Three times the line above, for the run or for any start of it, whichever is most. |

The best first width is the one that `pack` would choose for the counts so far. When it changes, a Builder holds two drafts for a while. One count that's a bit longer than all the others can do that, and so can a tie between two widths. The one exception for `pack` is a list that was made up to mislead its sample, whose seed is fixed. That can cost 16 bytes for every count, though the packed run is the same.

Most runs take much less than that. These are for about 49 million counts:

| Run | Packed size | A Builder's peak |
|-|-:|-:|
| The benchmark's | 37 MB | 52 MB |
| Random counts below 8 | 18 MB | 22 MB |
| 25 million zeros, and then as many counts below 8 | 19 MB | 98 MB |

Counts that are all large gain nothing: as many random 64-bit values take 393 MB, and 1.1 s to read by `get`. `pack` can take up to half as long again where two first widths nearly tie, since it then tallies some or all of the list before writing it. A Builder takes up to twice as long if its first count that continues comes at the very end. It's slowest on a run that keeps brightening, since it changes its width again and again, and takes 0.8 s on the benchmark's.

## What's proved
These hold for all counts and channels, whichever widths are chosen.
- **Every channel returns the count that was stored,** by `get` or by `get_many`. A run from `pack` has just the counts that it was given, and a Builder's has just those that were added, in order, however they were cut into spectra (proved.stet).
- **`get` and `get_many` fail exactly when a channel is negative or beyond the end of the run.** The error has that channel and the run's size. For `get_many`, it's the first such channel.
- **Each spectrum comes back as it was added,** with its number and its length, whether it's read whole, by region or by channel. A run from `pack` has one spectrum, and a Builder's has one for each `add` (proved.stet).
- **Every area, and every channel of a summed spectrum, is exactly what adding the stored counts one by one gives.** No sum is refused for being large.
- **Every net area is exactly the region's counts less those of its two side bands,** however large or negative that is. In a flat spectrum it's 0 (proved.stet).
- **A read or a sum by spectrum fails exactly when one of the errors above applies,** and the error has the numbers that are given there. A bad spectrum or span is reported before anything else, and a side band after everything else.
- **Rank agrees with counting the continuation bits one by one,** at each position of each level that has them (`ranks_are_counts` in codes/level.stet).
- **A read makes at most one rank query for each level after the first.** That's the limit for a call of `get`, `get_in`, `get_region`, `get_spectrum` or `summed_spectrum`, however many channels it reads. `areas` and `net_areas` may make that many for each spectrum. `get_many` may make that many for each channel, which is proved of each of its batches, and only tested of the whole call.
- **A rank query is short, however long the run is.** It makes at most 64 loads of chunks and their bits.
- **`get` doesn't allocate memory.**
- **Nothing in the package can panic,** and `pack`, `add`, `finish` and each call that reads or sums counts always end.

Your own claims can use these. `run.stored()` and `builder.added()` give the counts as a plain list, which only exists in proofs, and `spectra()` on either gives such a list for each spectrum. The proofs' lemmas are in codes/proofs/ and codes/bits.stet.

### Where the proofs stop
- They assume that memory doesn't run out, that std keeps its claims, and that work on several cores gives what a plain loop would.
- They don't show that a read never scans. They limit its rank queries, and the loads that those make in the usual way (by `load` in codes/level.stet), but not all of its other work. So a read that counted its way from the start of the run would still pass them.
- They're about the source, and not the machine code. They don't cover demo/, bench/ or test/.
- A few dozen indexes, sums and other checks are proved never to fail, but are still tested at run time. So a program that says `must not panic` is told that this package may. Write `claim never panics` on the function that calls it instead.
- The first `stet add` on a machine takes two or three minutes, since it proves again that nothing can panic.

## What's only tested
- That a separate program can prove that each of its calls never panics, and be released. slow/release_caller.sh tries every call. It takes a few minutes, so run it by hand after a change.
- The limit on rank queries for a whole call of `get_many`, since a proof can't count a parallel loop's calls. It's checked on each call in gammacounts.tests, including some that have no query to spare.
- That a Builder chooses the same widths as `pack`, however its run is cut into spectra, and that those are the cheapest by the costs in codes/widths.stet.
- What `size_in_bytes()` and `chunk_widths()` return, including what the spectra add to the size, and the errors' wording.
- That a built program, with threads and vectors, gives a plain list's answers. The scripts in test/ compare them on runs of unusual shapes, and on 50 million counts. Only the shell scripts use an optimized build, and so vectors.
- That `pack`'s sample sees each part of a spectrum about as often.
- That a read never scans, and that finding a spectrum doesn't walk through the earlier ones. test/full_size.stet and test/sums.sh time them on long runs.
- That a sum over 3,000 spectra of 16,384 channels takes under a second in an optimized build, without unpacking the run. test/sums.sh measures its time and memory.
- The memory to plan for. test/peak_memory.sh measures the peaks of `pack` and a Builder on runs of drawn shapes, in an optimized build on Linux, and slow/peak_memory.sh tries more and longer ones. The figures rely on a large list growing without being copied, as it does there.
- Other memory and speed.

No claim or test says that a packed run never changes. That holds because no method edits a `Counts`, and the compiler doesn't let other code write its fields.
