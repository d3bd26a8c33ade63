// Makes room for continuation bits in a level that was written without them. A Builder leaves them
// out until a count needs one, and by then the level may be too large to hold twice.

part of level

// Continuation bits are added to this many cells at a time. Their copy is part of README.md's 8 MB
// (allowance.stet).
const cells_per_spread = 4 * block_size

// Gives each cell of a last level a continuation bit, which is clear. It grows the bytes and
// spreads the cells out within them, from the end back, so that it only holds one stretch of them
// twice.
pub fn Level.add_continuation_bits(edit self) {
  proved require not @layout.continues(), @layout.width <= max_width, @is_lossless()
  proved require @size <= max_counts
  claim @values == old @values and @layout.width == old @layout.width and @layout.continues()
  claim @rest() == (old self).rest()

  (bare, marked) = (@layout, Layout.new(@layout.width, true))
  var end = @size, bare_end = @bytes.size
  @bytes.grow_to(marked.bytes_for(@size), 0)
  var marked_end = @bytes.size
  for stretch in reverse 0..@size / cells_per_spread + 1 {
    invariant end == min(stretch * cells_per_spread, @size)
      and 0 <= bare_end <= marked_end <= @bytes.size
    invariant if stretch * cells_per_spread <= @size {
      8 * marked_end == end * marked.cell_bits
    } else {
      marked_end == @bytes.size
    }

    // The cells before the end are still bare, and those from there on have their bits.
    invariant bare.encodes(@bytes[..bare_end], @values[..end])
      and marked.encodes(@bytes[marked_end..], @values[end..])

    start = stretch * cells_per_spread
    (bare_start, marked_start) = (start / 8 * bare.cell_bits, start / 8 * marked.cell_bits)
    proof coding.encoding_splits(bare, @bytes[..bare_end], bare_start, @values[..end], start)
    cells = Level.of_cells(
      bare,
      end - start,
      @bytes[bare_start..bare_end],
      proof_only(@values[start..end]),
    )
    cells.write_on_cores(marked, edit @bytes[marked_start..marked_end])
    proof coding.encodings_join(
      marked,
      @bytes[marked_start..],
      marked_end - marked_start,
      @values[start..],
      end - start,
    )
    (end, bare_end, marked_end) = (start, bare_start, marked_start)
  }

  @layout = marked
  @group_ranks = List.filled(@size / group_size + 1, u16(0))
  @block_ranks = List<Size>.filled(@size / block_size + 1, 0)
  proof ranks_are_zero(marked, @group_ranks, @block_ranks, @values)
}

// Returns a last level that has a copy of some cells.
fn Level.of_cells(layout: Layout, size: Size, cells: [u8], values: ProofOnly<List<u64>>) -> Level {
  proved require not layout.continues(), values.size == size, layout.encodes(cells, values)
  claim result.values == values and result.layout == layout

  var bytes = List<u8>()
  bytes.reserve_exact(layout.bytes_for(size))
  bytes.extend(cells)
  bytes.grow_to(layout.bytes_for(size), 0)
  proof coding.zeros_were_added(layout, cells, bytes, values)
  Level { layout, size, bytes, group_ranks: [], block_ranks: [], values }
}

// Overwrites some bytes with a last level's values, in another layout.
fn Level.write_on_cores(self, layout: Layout, edit bytes: [u8]) {
  proved require not @layout.continues(), @is_lossless(), layout.has_room(bytes.size, @size)
  claim layout.encodes(bytes, @values)

  bytes.fill(0)
  (blocks, byte_count) = (@size / block_size, block_bytes(layout))
  parallel.each_index(blocks, k => {
    spec was = bytes
    @write_part(layout, k * block_size, block_size, edit bytes.chunk(k, byte_count))
    proof block_has_cells(
      layout,
      @values,
      k,
      was,
      bytes,
      k * byte_count,
      k * byte_count + byte_count,
    )
  })

  (done, first_byte) = (blocks * block_size, blocks * byte_count)
  spec whole = bytes
  proof coding.slice_encodes(layout, whole, first_byte, whole.size, @values[..done], [])
  @write_part(layout, done, @size - done, edit bytes[first_byte..])
  proof coding.slice_was_extended(
    layout,
    whole,
    bytes,
    first_byte,
    whole.size,
    @values[..done],
    [],
    @values[done..],
  )
}

simd fn Level.write_part(self, layout: Layout, start: Size, count: Size, edit bytes: [u8]) {
  require start + count <= @size
  proved require not @layout.continues(), @is_lossless(), layout.has_room(bytes.size, count)
  spec was_empty = layout.encodes(old bytes, [])
  claim if was_empty { layout.encodes(bytes, @values[start..start + count]) }
  claim never panics
  claim terminates

  var group = [u64(0); group_size], done: Size = 0
  while done < count {
    size = min(group_size, count - done)
    @read_cells(start + done, edit group[..size])
    prove every k in 0..size { group[k] == @values[start + done + k] } by {
      coding.cell_parts(@layout, @values[start + done + k])
    }

    _ = layout.write(group[..size], edit bytes, done, proof_only(@values[start..start + done]))
    done += size
  }
}
