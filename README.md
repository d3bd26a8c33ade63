# gammacounts
Stores a spectrometer's mostly tiny, occasionally enormous counts in little memory, and reads any channel without scanning. A count can be anything from 0 to 2^64 - 1. The demo's spectra take 5.6 bits a count, where a plain list takes 64.

Add it to a Stet program with `stet add PATH/TO/THIS/FOLDER lab/gammacounts`, and then:

```stet
import lab/gammacounts

fn main() {
  run = gammacounts.pack([3, 0, 1, 9_000_000_000, 2])
  Console.print("{run.get(3)}")  // 9000000000
  Console.print("{run.get_many([4, 0])}")  // [2, 3]
  _ = run.get(5) catch e { Console.print("{e}") }  // there's no channel 5 in a run of 5 channels

  // A long run can be added one spectrum at a time. Its channels are numbered straight through.
  var builder = gammacounts.Builder.new()
  builder.add([1, 0, 2])
  builder.add([0, 70_000, 1])
  Console.print("{builder.finish().get(4)}")  // 70000
}
```

| Call | What it does |
|-|-|
| `pack(counts)` | Returns a `Counts`, which can only be read. |
| `Builder.new()`, `add(spectrum)`, `finish()` | The same, without holding the whole run in a list. Until `finish`, a count that doesn't fit in the first level takes eight more bytes. |
| `get(channel)` | Returns a channel's count, or fails with `NoSuchChannel`. |
| `get_many(channels)` | Returns many counts, several times as fast if they're scattered over a large run. |
| `size`, `size_in_bytes()`, `chunk_widths()` | The number of channels, the memory that they take, and each level's width in bits. |

`pack` and `get_many` share large jobs among the cores, and so does a Builder if it has to change its width. Set `STET_CORES=1` to keep a program to one.

demo/main.stet packs made-up spectra and reads their peaks. Build it with `stet build demo/main.stet -o tmp/demo`, and run `tmp/demo`.

## How it works
The counts are stored as directly addressable codes. Each is split into chunks, lowest first, with one chunk in each level that it reaches. A continuation bit says whether another follows, and the rank of that bit is its place in the next level. The top of gammacounts.stet has a worked example. A chunk and its bit are stored side by side (codes/layout.stet), so a small count takes one load. The rank directory adds a quarter of a bit to each continuation bit (codes/level.stet).

The widths are chosen for each run, to be quick to read first and small second (codes/widths.stet). The first level is written in a width that's guessed from a random sample, or from the spectra so far, and is written again if the guess was wrong (codes/draft.stet).

## Speed and memory
These are median times from bench/main.stet, on a busy virtual Xeon server where they vary by a factor of two or more. It has 3,000 spectra of 16,384 channels, with twenty peaks in each. Those 49 million counts take 36.6 MB in place of 393 MB.

| Job | Four cores | One core |
|-|-:|-:|
| `pack` | 0.04 s | 0.1 s |
| A Builder | 0.09 s | 0.1 s |
| 49 million random reads by `get` | 0.8 s | 0.8 s |
| The same by `get_many`, 4,096 at a time | 0.23 s | 0.56 s |
| Every channel in order, by `get` | 0.1 s | 0.1 s |

While it works, `pack` needs 16 more bytes for each count that continues from the first level, which is about 20 MB here. A program that only uses a Builder peaks at about 52 MB. It takes more if the run changes partway, since a Builder holds two drafts while it changes its width: 25 million zeros and then as many counts below 8 take about 90 MB on the way to 18 MB.

Counts that are all large gain nothing: as many random 64-bit values take 393 MB, and 1.1 s to read by `get`. A Builder is slowest on a run that keeps brightening, since it changes its width again and again, and takes 0.8 s on the benchmark's.

## What's proved
These hold for all counts and channels, whichever widths are chosen.
- **Every channel returns the count that was stored,** by `get` or by `get_many`. A run from `pack` has just the counts that it was given, and a Builder's has just those that were added, in order, however they were cut into spectra (proved.stet).
- **A read fails exactly when a channel is negative or beyond the end.** The error has that channel and the run's size. For `get_many`, it's the first such channel.
- **Rank agrees with counting the continuation bits one by one,** at each position of each level that has them (`ranks_are_counts` in codes/level.stet).
- **`get` makes no more rank queries than there are levels after the first,** and reads no more cells than there are levels. A rank query makes at most 64 loads of cells, and none from before its own group of 64. The compiler also checks that `get` doesn't allocate.
- **Each of `get_many`'s batches makes no more rank queries, and reads no more cells, than those limits add up to for its channels.** It does neither outside the batches. That it reads each batch just once is only tested.
- **Nothing in the package can panic,** and `pack`, `add`, `finish`, `get` and `get_many` always end.

Your own claims can use these. `run.stored()` and `builder.added()` give the counts as a plain list, which only exists in proofs. Each level has such a list, and claims that its bytes and its directory encode it. The lemmas are in codes/proofs/ and codes/bits.stet.

### Where the proofs stop
- They assume that memory doesn't run out, that std keeps its claims, and that work on several cores gives what a plain loop would.
- The limits on a read count its calls of `rank`, `cell`, `narrow_cell` and `load` in codes/level.stet. They wouldn't see new code there that read a level's bytes in another way.
- They're about the source, and not the machine code. They don't cover demo/, bench/ or test/.
- A few dozen indexes, sums and other checks are proved never to fail, but are still tested at run time. So a program that says `must not panic` is told that this package may. Write `claim never panics` on the function that calls it instead.
- The first `stet add` on a machine takes about two minutes, since it proves again that nothing can panic.

## What's only tested
- The limit on rank queries for a whole call of `get_many`, since a proof can't count a parallel loop's calls. It's checked on each call in gammacounts.tests, including some that have no query to spare.
- That a Builder chooses the same widths as `pack`, and that those are the cheapest by the costs in codes/widths.stet.
- What `size_in_bytes()` and `chunk_widths()` return, and the error's wording.
- That a built program, with threads and vectors, gives a plain list's answers. The scripts in test/ compare them on runs of unusual shapes, and on 50 million counts.
- That `pack`'s sample sees each part of a spectrum about as often. Its seed is fixed, so counts that were made up to mislead it could still cost `pack` 16 bytes each while it works. The packed run would be the same.
- Memory and speed. test/memory.stet measures `pack`'s peak. A Builder's draft is tested, but its peak is only measured by hand.

No claim or test says that a packed run never changes. That holds because no method edits a `Counts`, and the compiler doesn't let other code write its fields.
