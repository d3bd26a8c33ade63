// A sequence of bits that can say, in constant time, how many of them are set before a position.
//
// The rank directory has two tiers. Each block of 65,536 bits has the rank of its first bit, and
// each 64-bit word has the rank of its first bit within its block, which fits in 16 bits. So a rank
// is two lookups and a population count, and the directory adds a quarter to the size of the bits.

const word_bits = 64
const block_words = 1024

// There's always a word for the next bit, even if it's empty, so rank works at the very end too.
pub type RankedBits {
  pub readonly size: Size,
  words: List<u64>,
  word_ranks: List<u16>,
  block_ranks: List<Size>,
}

// Returns an empty sequence that can grow to `capacity` bits with no memory to spare.
pub fn RankedBits.new(capacity: Size) -> RankedBits {
  var bits = RankedBits { size: 0, words: [], word_ranks: [], block_ranks: [] }
  last_word = capacity / word_bits
  bits.words.reserve_exact(last_word + 1)
  bits.word_ranks.reserve_exact(last_word + 1)
  bits.block_ranks.reserve_exact(last_word / block_words + 1)
  bits.start_word(0)
  bits
}

// Appends a bit for each value, which is set if the value is above the limit.
pub fn RankedBits.mark_above(edit self, values: [u64], limit: u64) {
  var done: Size = 0
  while done < values.size {
    used = @size % word_bits
    count = min(word_bits - used, values.size - done)
    var marks = u64(0)
    for i in 0..count { marks |= u64(Int(values[done + i] > limit)) << i }

    last = @size / word_bits
    @words[last] |= marks << used
    @size += count
    done += count
    if used + count == word_bits { @start_word(@rank_of_word(last) + @words[last].count_ones()) }
  }
}

pub fn RankedBits.is_set(self, position: Size) -> Bool {
  require position < @size

  (@words[position / word_bits] >> (position % word_bits)) & 1 == 1
}

// Returns how many bits are set before a position, which may be the end.
pub fn RankedBits.rank(self, position: Size) -> Size {
  require position <= @size

  word = position / word_bits
  earlier_bits = (u64(1) << (position % word_bits)) - 1
  @rank_of_word(word) + (@words[word] & earlier_bits).count_ones()
}

// Starts loading a bit into the cache.
pub fn RankedBits.prefetch(self, position: Size) { @words.prefetch(position / word_bits) }

pub fn RankedBits.size_in_bytes(self) -> Int {
  8 * @words.size + 2 * @word_ranks.size + 8 * @block_ranks.size
}

fn RankedBits.rank_of_word(self, word: Size) -> Size {
  @block_ranks[word / block_words] + @word_ranks[word]
}

// Adds an empty word, which has `rank` set bits before it.
fn RankedBits.start_word(edit self, rank: Size) {
  if @words.size % block_words == 0 { @block_ranks.push(rank) }
  @word_ranks.push(u16(rank - @block_ranks[@words.size / block_words]))
  @words.push(0)
}
