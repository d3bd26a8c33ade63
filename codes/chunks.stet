// A sequence of numbers that all have the same width in bits, packed lowest bit first with no gaps.

// A chunk can start 7 bits into a byte, and still has to fit in one 64-bit load.
pub const max_width = 56

pub type Width = Int where 0 <= it <= max_width

pub type Chunks {
  pub readonly width: Width,
  pub readonly largest: u64,  // The largest chunk, which is also the mask for one.
  pub readonly size: Size,
  bytes: List<u8>,
}

// Returns an empty sequence that has room for `capacity` chunks.
pub fn Chunks.new(width: Width, capacity: Size) -> Chunks {
  // With eight spare bytes, even the last chunk can be read and written as a whole word.
  bytes = List.filled(capacity * width / 8 + 8, u8(0))
  Chunks { width, largest: (u64(1) << width) - 1, size: 0, bytes }
}

// Appends the lowest chunk of each value. There has to be room for them.
pub fn Chunks.extend(edit self, values: [u64]) {
  require (@size + values.size) * @width / 8 + 8 <= @bytes.size

  // The unfinished byte is stored on every pass, which is faster than branching on a full word.
  var offset = @size * @width / 8, pending_bits = @size * @width % 8
  var pending = u64(@bytes[offset])
  for value in values {
    pending |= (value & @largest) << pending_bits
    @bytes.store_le64(offset, pending)
    filled = pending_bits + @width
    offset += filled >> 3
    pending >>= filled & ~7
    pending_bits = filled & 7
  }

  @size += values.size
}

pub fn Chunks.get(self, position: Size) -> u64 {
  require position < @size

  first_bit = position * @width
  (@bytes.load_le64(first_bit >> 3) >> (first_bit & 7)) & @largest
}

// Starts loading a chunk into the cache.
pub fn Chunks.prefetch(self, position: Size) { @bytes.prefetch((position * @width) >> 3) }

pub fn Chunks.size_in_bytes(self) -> Int { @bytes.size }
