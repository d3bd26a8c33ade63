# gammacounts
Stores a spectrometer's mostly tiny, occasionally enormous counts in little memory, and reads any channel without scanning. A count can be anything from 0 to 2^64 - 1. The demo's spectra take 4.6 bits a count, where a plain list takes 64.

Add it to a Stet program with `stet add PATH/TO/THIS/FOLDER lab/gammacounts`, and then:

```stet
import lab/gammacounts

fn main() {
  run = gammacounts.pack([3, 0, 1, 9_000_000_000, 2])
  Console.print("{run.get(3)}")  // 9000000000
  Console.print("{run.get_many([4, 0])}")  // [2, 3]
  _ = run.get(5) catch e { Console.print("{e}") }  // there's no channel 5 in a run of 5 channels

  // A long run can be added one spectrum at a time. Its channels are numbered straight through.
  var builder = gammacounts.Builder.new()
  builder.add([1, 0, 2])
  builder.add([0, 70_000, 1])
  Console.print("{builder.finish().get(4)}")  // 70000
}
```

| Call | What it does |
|-|-|
| `pack(counts)` | Returns a `Counts`, which can only be read. |
| `Builder.new()`, `add(spectrum)`, `finish()` | The same, without holding the whole run in a list. Until `finish`, a count below 255 takes one byte, and any other takes nine. |
| `get(channel)` | Returns a channel's count, or fails with `NoSuchChannel`. |
| `get_many(channels)` | Returns many counts, nearly twice as fast if they're scattered over a large run. |
| `size`, `size_in_bytes()`, `chunk_widths()` | The number of channels, the memory that they take, and each level's width in bits. |

demo/main.stet packs made-up spectra and reads their peaks. Build it with `stet build demo/main.stet -o tmp/demo`, and run `tmp/demo`.

## How it works
The counts are stored as directly addressable codes. Each is split into chunks, lowest first, with one chunk in each level that it reaches. A continuation bit says whether another follows, and the rank of that bit is its place in the next level. The top of gammacounts.stet has a worked example. The widths are chosen for each run (codes/widths.stet), and the rank directory adds a quarter of a bit to each continuation bit (codes/ranked_bits.stet).

These times are from test/full_size.stet, on one core of a virtual Xeon server. Its 50 million counts take 29 MB in place of 400 MB.

| Job | Time | For each count |
|-|-:|-:|
| `pack`, or a Builder | 0.4 s | 8 ns |
| 50 million random reads by `get` | 3.5 s | 70 ns |
| The same by `get_many` | 2 s | 40 ns |
| The same from a plain list | 1 s | 20 ns |

Counts that are all large gain nothing: 50 million random 64-bit values take 408 MB, and about 200 ns a read.

## What's proved
These hold for every call that doesn't panic.
- Rank equals the number of set bits before a position, counted one by one.
- `get` and `get_many` fail exactly when a channel is negative or beyond the end, and `pack` gives as many channels as it was given counts.
- `get` ends, and makes at most one rank query per level. The compiler also checks that it doesn't allocate.

## What's only tested
- **That every channel returns the count that was stored,** which includes setting the right continuation bits. It's compared with a plain list on generated counts and widths, at every power of two, at the edges of words and blocks, and on 50 million counts.
- That a Builder gives the same run as `pack`, and that the widths are the cheapest by the costs in codes/widths.stet.
- Memory and speed.
- That nothing panics. Indexes and arithmetic that aren't proved safe are checked at run time.
