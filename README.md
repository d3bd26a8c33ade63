# gammacounts
This package keeps a long run of gamma-ray spectra in little memory, for analysis programs that are written in Stet. Most of a spectrum's channels hold a handful of counts, while a few peaks hold billions, so it gives each count only about as many bits as it needs. The demo's spectra take 5.6 bits a count, where a plain list takes 64. You can still read any channel without scanning, and sum regions and spectra exactly.

## Following a peak through a run
Add the package to your program with `stet add PATH/TO/THIS/FOLDER lab/gammacounts`. The first time on a machine, that takes two or three minutes, since it proves again that nothing can panic. This program then builds a run from three spectra, reads it, and follows a peak as it fades:

```stet
import lab/gammacounts { Builder, Region, Span }

fn main() {
  // Add the spectra one at a time. Once the run is finished, it can only be read.
  var builder = Builder.new()
  builder.add([2, 3, 2, 10, 40, 12, 3, 1, 2, 2])
  builder.add([1, 1, 2, 5, 20, 6, 2, 2, 1, 0])
  builder.add([4, 5, 6, 3, 2, 4, 5, 6, 4, 3])
  run = builder.finish()

  // Spectra and their channels are numbered from 0.
  Console.print("spectrum 1: {run.get_spectrum(1)}")
  Console.print("its channel 4: {run.get_in(1, 4)}")

  // The peak is in channels 3 to 6. Its net area takes off the continuum under it, which is
  // measured in the side bands: channels 1 and 2, and 7 and 8.
  peak = Region(3, 7)
  whole_run = Span(0, run.spectrum_count())
  Console.print("areas: {run.areas(peak, whole_run)}")
  Console.print("net areas: {run.net_areas(peak, whole_run)}")

  // Whatever doesn't fit is an error.
  _ = run.net_areas(Region(0, 4), whole_run) catch error { Console.print("{error}") }
}
```

It prints:

```text
spectrum 1: [1, 1, 2, 5, 20, 6, 2, 2, 1, 0]
its channel 4: 20
areas: [65, 33, 14]
net areas: [57, 27, -7]
region 0 to 4 with its side bands doesn't fit spectrum 0, which has 10 channels
```

demo/main.stet does the building and reading with larger, made-up spectra. Run it with `stet run demo/main.stet`.

## The calls
A run is a `Counts`. There are two ways to make one.

| Call | What it does |
|-|-|
| `Builder.new()`, `add(spectrum)`, `finish()` | They make a run with one spectrum for each `add`, without holding all its counts in a list. The spectra may have different lengths, and an empty one still has its number. |
| `pack(counts)` | It makes a run with one spectrum from one list, even if the list is empty. |

A `Region(start, end)` is a stretch of a spectrum's channels, and a `Span(start, end)` is a stretch of a run's spectra. Each includes its start and excludes its end. It fits if 0 ≤ start ≤ end ≤ the number of channels or spectra, so it may be empty.

| Call | What it returns |
|-|-|
| `spectrum_count()`, `spectrum_length(spectrum)` | The number of spectra, and the number of channels in one. |
| `get_in(spectrum, channel)` | One count. |
| `get_spectrum(spectrum)`, `get_region(spectrum, region)` | A list of counts, in order. |
| `areas(region, span)` | The sum of the region's counts in each spectrum of the span. An empty region's area is 0. An empty span gives no areas, whatever the region. |
| `net_areas(region, span)` | The same, less the sum of the counts in the region's two side bands. |
| `summed_spectrum(span)` | Each channel's sum over the span's spectra. An empty span gives no channels. |
| `get(channel)`, `get_many(channels)` | One count, or a list of them. These two number the channels straight through the run, from one spectrum into the next. |
| `size`, `size_in_bytes()`, `chunk_widths()` | The number of channels in the whole run, the memory that it takes, and the widths in bits of the chunks that its counts are split into. |

The side bands are the channels just below the region and just above it. Together they have as many channels as the region. The lower band has half of that number, rounded down, and the upper band has the rest. So the bands of `Region(100, 105)` are channels 98 and 99, and 105, 106 and 107. Where there's no peak, a net area is often negative, and is given as it is.

### Errors
Nothing is trimmed or padded to fit, and a call that fails gives no partial answer. Each error prints as a sentence. The spectrum or the span is checked first.

| Error | Its fields |
|-|-|
| `NoSuchSpectrum`, `SpanDoesNotFit` | The `spectrum` or `span` that was asked for, and the run's `spectrum_count`. |
| `ChannelDoesNotFit`, `RegionDoesNotFit` | The `channel` or `region` that was asked for, the first `spectrum` that it doesn't fit, and that one's `length`. |
| `UnequalLengths` | The first `spectrum` whose `length` differs from the span's `first_length`. |
| `NoSuchChannel` | The first `channel` given to `get` or `get_many` that's negative or beyond the end, and the run's `size`. |

`net_areas` fails wherever `areas` does, with the same error, so it only checks the side bands once the region fits every spectrum of the span. A band that doesn't fit is also a `RegionDoesNotFit`, with the `region` that was asked for, the first `spectrum` that a band doesn't fit, and that one's `length`.

## Limits
- A count can be anything from 0 to 2^64 - 1. Sums are `i128`s, which hold any sum of a run's counts exactly.
- A region that's too near either end of a spectrum has no net area, since its side bands have to fit too.
- The spectra of a summed spectrum must all have one length.
- Counts that are all large gain nothing. Random 64-bit values take as much memory as a plain list.
- `pack` and `get_many` share large jobs among the cores, and at times so does a Builder. Set `STET_CORES=1` to keep a program to one. A sum always uses one.
- To prove that your own program never panics, write `claim never panics` on each function that calls this package. A program that says `must not panic` is told that the package may, since a few dozen checks that are proved never to fail are still made at run time.

## Memory to plan for
A finished run takes its packed size, which is what `size_in_bytes()` returns. That includes 16 bytes to remember the spectra, and 8 more for each from the first of another length on.

Plan for this much while a run is made, beyond your own list or spectrum. The *first width* is the first of `chunk_widths()`, and a count *continues* if it doesn't fit in that many bits. A MB is 1,000,000 bytes.

| Job | The most that it needs |
|-|-|
| `pack` | The packed size, 16 bytes for each count that continues, and 8 MB. |
| A Builder, while the best first width stays the same as the run grows | The same, and two more bits for each count. |
| A Builder, if that width changes | Three times the line above, for the run or for any start of it, whichever is most. |

The best first width is the one that `pack` would choose for the counts so far. When it changes, a Builder writes its counts again, and holds both copies for a while. One count that's a bit longer than all the others can cause that, and so can a tie between two widths.

`pack` guesses the first width from a sample, whose seed is fixed. A list that was made up to mislead that sample is the one exception to its figure. It can cost 16 bytes for every count, though the packed run is the same.

Most runs take much less than the figures above. These have about 49 million counts, which would take 393 MB as a plain list:

| Run | Packed size | A Builder's peak |
|-|-:|-:|
| 3,000 spectra of 16,384 channels, with twenty peaks in each | 37 MB | 52 MB |
| Random counts below 8 | 18 MB | 22 MB |
| 25 million zeros, and then as many counts below 8 | 19 MB | 98 MB |

## Speed
These are median times from bench/main.stet for the first of those runs, in an optimized build such as `stet build` makes. They were taken on a busy virtual Xeon server, where they vary by a factor of two or more.

| Job | Four cores | One core |
|-|-:|-:|
| `pack` | 0.04 s | 0.1 s |
| A Builder | 0.09 s | 0.1 s |
| 49 million random reads by `get` | 0.8 s | 0.8 s |
| The same by `get_many`, 4,096 at a time | 0.23 s | 0.56 s |
| Every channel in order, by `get` | 0.1 s | 0.1 s |
| `areas`, `net_areas` or `summed_spectrum` of the whole run | 0.06 s | 0.06 s |

- **Making a run** is slower when its first width is hard to settle. `pack` takes up to half as long again where two widths nearly tie. A Builder takes up to twice as long if its first count that continues comes at the very end, and 0.8 s on a run of this size that keeps brightening.
- **`get_many`** pays from about 100 scattered channels a call, and is over ten times as slow as `get` for just one. On four cores it's two or three times as fast from about 4,000 a call, and on one core it gains at most about half.
- **A sum** takes up to about 0.2 s where many counts are large. It takes about five times as long in a development build, such as `stet run` makes.

## How it works
The counts are stored as directly addressable codes. Each is split into chunks, lowest first, with one chunk in each *level* that it reaches. A continuation bit says whether another chunk follows. A *rank query* counts the continuation bits that are set before that one, which gives the chunk's place in the next level. The top of gammacounts.stet has a worked example.

A chunk and its bit are stored side by side (codes/coding.stet), so a small count takes one load. A directory that adds a quarter of a bit to each continuation bit keeps a rank query short (codes/level.stet). The chunks' widths are chosen for each run, to be quick to read first and small second (codes/widths.stet). Since they aren't known until every count has been seen, the first level is written in a guessed width, and written again if the guess was wrong (pack.stet and builder.stet).

Chunks are in the order of their counts in every level. So reading a region takes one rank query in each level to find its start, and none after that (codes/cursor.stet).

## What's proved
The compiler proves that these hold for all counts and channels, whichever widths are chosen.
- **Every channel returns the count that was stored,** by `get` or by `get_many`. A run from `pack` has just the counts that it was given, and a Builder's has just those that were added, in order, however they were cut into spectra (proved.stet).
- **`get` and `get_many` fail exactly when a channel is negative or beyond the end of the run.** The error has that channel and the run's size. For `get_many`, it's the first such channel.
- **Each spectrum comes back as it was added,** with its number and its length, whether it's read whole, by region or by channel. A run from `pack` has one spectrum, and a Builder's has one for each `add` (proved.stet).
- **Every area, and every channel of a summed spectrum, is exactly what adding the stored counts one by one gives.** No sum is refused for being large.
- **Every net area is exactly the region's counts less those of its two side bands,** however large or negative that is. In a flat spectrum it's 0 (proved.stet).
- **A read or a sum by spectrum fails exactly when one of the errors above applies,** and the error has the numbers that are given there. A bad spectrum or span is reported before anything else, and a side band after everything else.
- **Rank agrees with counting the continuation bits one by one,** at each position of each level that has them (`ranks_are_counts` in codes/level.stet).
- **A read makes at most one rank query for each level after the first.** That's the limit for a call of `get`, `get_in`, `get_region`, `get_spectrum` or `summed_spectrum`, however many channels it reads. `areas` and `net_areas` may make that many for each spectrum. `get_many` may make that many for each channel, which is proved of each of its batches, and only tested of the whole call.
- **A rank query is short, however long the run is.** It makes at most 64 loads of chunks and their bits.
- **`get` doesn't allocate memory.**
- **Nothing in the package can panic,** and `pack`, `add`, `finish` and each call that reads or sums counts always end.

Your own claims can use these. `run.stored()` and `builder.added()` give the counts as a plain list, which only exists in proofs, and `spectra()` on either gives such a list for each spectrum. The proofs' lemmas are in codes/proofs/ and codes/bits.stet.

### Where the proofs stop
- They assume that memory doesn't run out, that std keeps its claims, and that work on several cores gives what a plain loop would.
- They don't show that a read never scans. They limit its rank queries, and the loads that those make in the usual way (by `load` in codes/level.stet), but not all of its other work. So a read that counted its way from the start of the run would still pass them.
- They're about the source, and not the machine code. They don't cover the demo, the benchmark or the tests.

## What's only tested
These are checked on chosen or generated inputs, and aren't proved. `stet test --scripts` runs all but the scripts in slow/, which take a few minutes each, so run those by hand after a change.
- A separate program can prove that each of its calls never panics, and be released. slow/release_caller.sh tries every call.
- A whole call of `get_many` keeps to its limit on rank queries. A proof can't count a parallel loop's calls, so that's checked on each call in gammacounts.tests, including some that have no query to spare.
- A Builder chooses the same widths as `pack`, however its run is cut into spectra, and those are the cheapest by the costs in codes/widths.stet.
- `size_in_bytes()` and `chunk_widths()` return the right numbers, including what the spectra add to the size, and the errors are worded rightly.
- A built program, with threads and vectors, gives a plain list's answers. The scripts in test/ compare them on runs of unusual shapes, and on 50 million counts. Only the shell scripts use an optimized build, and so vectors.
- `pack`'s sample sees each part of a spectrum about as often.
- A read never scans, and finding a spectrum doesn't walk through the earlier ones. test/full_size.stet and test/sums.sh time them on long runs.
- A sum over 3,000 spectra of 16,384 channels takes under a second in an optimized build, without unpacking the run. test/sums.sh measures its time and memory.
- Making a run keeps within the memory to plan for. test/peak_memory.sh measures the peaks of `pack` and a Builder on runs of many shapes, in an optimized build on Linux, and slow/peak_memory.sh tries more and longer ones. The figures rely on a large list growing without being copied, as it does there.
- The example above prints what's shown (test/readme.sh).

The other figures for memory and speed were measured by hand.

No claim says that a packed run never changes. That holds because no method edits a `Counts`, and the compiler doesn't let other code write its fields. A test shows that editing the list that a run was packed from, or one that it returned, leaves it as it was.
