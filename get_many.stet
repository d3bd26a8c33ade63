// Reads many channels in one call. They're cut into batches, which the cores share, and the reads
// of a batch go through each step together.

part of gammacounts

// get_many gives a core this many channels at a time, and starts to load each this many reads
// early.
const reads_per_batch = 256
const reads_ahead = 32

// Says that each of the channels is in the run, and has the count at its index.
pub spec fn Counts.has_counts(self, channels: [Int], counts: [u64]) -> Bool {
  counts.size == channels.size and every k in 0..channels.size {
    0 <= channels[k] < @size and counts[k] == @stored()[channels[k]]
  }
}

// Says that an error names the first of the channels that's outside the run.
pub spec fn Counts.is_first_error(self, error: NoSuchChannel, channels: [Int]) -> Bool {
  error.size == @size
    and channels.find_where(channel => not (0 <= channel < @size)) is some(k)
    and channels[k] == error.channel
}

// Returns the counts of some channels, in the order given, or fails with the first that's missing.
// For a hundred or more on a large run it's faster than calling get for each, since the reads wait
// for memory together.
pub fn Counts.get_many(self, channels: [Int]) -> List<u64> fails NoSuchChannel {
  claim fails == channels.any(channel => not (0 <= channel < @size))
  claim if succeeds { result.size == channels.size }
  claim if succeeds { @has_counts(channels, result) }
  claim if fails error { @is_first_error(error, channels) }
  claim terminates

  // A proof can't count the calls that a parallel loop makes, so each pass has its own limit.
  claim never uses Level.rank except [Counts.read_batch]
  claim never uses Level.cell except [Counts.read_batch]
  claim never uses Level.narrow_cell except [Counts.read_batch]
  tested claim Level.rank.calls.size <= channels.size * @later.size

  var counts = List.filled(channels.size, u64(0))
  errors = @read_batches(channels, edit counts)
  for k, error in errors {
    // No earlier batch has a bad channel, so this one's first is the first of all.
    invariant every i in 0..min(k * reads_per_batch, channels.size) { 0 <= channels[i] < @size }

    if error is some(first) { fail first }
  }

  counts
}

// Reads each batch on any core, and returns its error, if it has one. The passes don't fail
// themselves, since a proof can't follow a parallel loop that does.
inline fn Counts.read_batches(self, channels: [Int], edit counts: [u64]) -> List<NoSuchChannel?> {
  require counts.size == channels.size
  claim result.size == channels.size.ceil_div(reads_per_batch)
  claim @are_read(channels, counts, result, result.size)

  var errors = List<NoSuchChannel?>.filled(channels.size.ceil_div(reads_per_batch), none)
  parallel.each_index(errors.size, k => {
    // The passes are proved as if they ran in order, since that gives the same result.
    invariant @are_read(channels, counts, errors, k)
    invariant every j in k..errors.size { errors[j] is none }

    batch = channels.chunk_up_to(k, reads_per_batch)
    @read_batch(batch, edit counts.chunk_up_to(k, reads_per_batch)) catch error {
      errors[k] = error
    }
  })

  errors
}

// Says that each of the first batches has either its first error or all of its counts.
spec fn Counts.are_read(
  self,
  channels: [Int],
  counts: [u64],
  errors: [NoSuchChannel?],
  batches: Int,
) -> Bool {
  counts.size == channels.size
    and batches <= errors.size
    and errors.size == channels.size.ceil_div(reads_per_batch)
    and (every k in 0..batches {
      if errors[k] is some(error) {
        @is_first_error(
          error,
          channels[k * reads_per_batch..min((k + 1) * reads_per_batch, channels.size)],
        )
      }
    })
    and every i in 0..min(batches * reads_per_batch, channels.size) {
      if errors[i / reads_per_batch] is none {
        0 <= channels[i] < @size and counts[i] == @stored()[channels[i]]
      }
    }
}

// A read that continues: where its latest chunk is, and which of the results it's filling in.
type Read { place: Size, slot: Size }

// Each step starts loading what a later step needs, so that the reads wait for memory together.
simd fn Counts.read_batch(self, channels: [Int], edit counts: [u64]) {
  require counts.size == channels.size
  claim fails == channels.any(channel => not (0 <= channel < @size))
  claim if succeeds { @has_counts(channels, counts) }
  claim if fails error { @is_first_error(error, channels) }
  claim Level.rank.calls.size <= channels.size * @later.size
  claim Level.cell.calls.size + Level.narrow_cell.calls.size
    <= channels.size + channels.size * @later.size

  var reads = @start_reads(channels, edit counts)
  spec (started, chunks) = (reads, counts)
  prove reads.size * @later.size <= channels.size * @later.size
  for k in 0..reads.size {
    invariant Level.rank.calls.size == k
    invariant Level.cell.calls.size + Level.narrow_cell.calls.size <= channels.size
    invariant reads.size == started.size and every j in k..reads.size { reads[j] == started[j] }
    invariant every j in 0..k {
      reads[j].slot == started[j].slot
        and @continues_at(reads[j].place, @stored()[started[j].place])
    }

    edit pending = reads[k]
    proof coding.one_step(@first.layout, @stored(), pending.place)
    pending.place = @first.rank(pending.place)
    @later[0].prefetch(pending.place)
  }

  for k, pending in reads {
    invariant Level.rank.calls.size <= reads.size - k + k * @later.size
    invariant Level.cell.calls.size + Level.narrow_cell.calls.size
      <= channels.size + k * @later.size
    invariant every j in 0..k { counts[started[j].slot] == @stored()[started[j].place] }
    invariant every slot in 0..counts.size {
      counts[slot] == chunks[slot] or counts[slot] == @stored()[channels[slot]]
    }

    proof all_chunks(@stored()[started[k].place], @first.layout.width)
    counts[pending.slot] |= @later_chunks(pending.place, proof_only(@stored()[started[k].place]))
    prove counts[pending.slot] == @stored()[started[k].place]
  }
}

// Fills in each count's lowest chunk, and returns the reads that continue.
inline fn Counts.start_reads(self, channels: [Int], edit counts: [u64]) -> List<Read> {
  require counts.size == channels.size
  claim fails == channels.any(channel => not (0 <= channel < @size))
  claim if succeeds { @are_started(channels, counts, result, channels.size) }
  claim if fails error { @is_first_error(error, channels) }
  claim Level.cell.calls.size + Level.narrow_cell.calls.size <= channels.size

  for channel in channels.first_items(reads_ahead) { @first.prefetch(channel) }
  var reads = List<Read>()
  for slot, channel in channels {
    // Each slot so far has its whole count, or a read that will finish it.
    invariant @are_started(channels, counts, reads, slot)
    invariant Level.cell.calls.size + Level.narrow_cell.calls.size <= slot

    if channels.get(slot + reads_ahead) is some(coming) { @first.prefetch(coming) }
    cell = @first_cell(channel)
    proof coding.one_step(@first.layout, @stored(), channel)
    counts[slot] = cell & @first.layout.largest
    if cell > @first.layout.largest {
      @first.prefetch_rank(channel)
      reads.push(Read { place: channel, slot })
    }
  }

  reads
}

// Says that the first slots have their lowest chunks, and that just those which lack more have
// reads.
spec fn Counts.are_started(
  self,
  channels: [Int],
  counts: [u64],
  reads: [Read],
  slots: Int,
) -> Bool {
  reads.size <= slots <= min(channels.size, counts.size)
    and (every slot in 0..slots {
      0 <= channels[slot] < @size
        and counts[slot] == @stored()[channels[slot]] & @first.layout.largest
        and (counts[slot] == @stored()[channels[slot]]
          or any pending in reads { pending.slot == slot })
    })
    and every pending in reads {
      pending.slot < slots
        and pending.place == channels[pending.slot]
        and @first.layout.goes_on(@stored()[pending.place])
    }
}
