// A sequence of bits that can say, in constant time, how many of them are set before a position.
//
// The rank directory has two tiers. Each block of 65,536 bits has the rank of its first bit, and
// each 64-bit word has the rank of its first bit within its block, which fits in 16 bits. So a rank
// is two lookups and a population count, and the directory adds a quarter to the size of the bits.

const word_bits = 64
const block_words = 1024

// There's always a word for the next bit, even if it's empty, so rank works at the very end too.
pub type RankedBits { pub readonly size: Size, words: List<u64>, directory: Directory }
  claim @words.size == @size / word_bits + 1 and @directory.word_ranks.size == @words.size
  claim @directory.entry(0) == 0
  claim every word in 1..@words.size {
    @directory.entry(word) == @directory.entry(word - 1) + @words[word - 1].count_ones()
  }

// Returns an empty sequence that can grow to `capacity` bits with no memory to spare.
pub fn RankedBits.new(capacity: Size) -> RankedBits {
  claim result.size == 0

  word_count = capacity / word_bits + 1
  var words = List<u64>(), directory = Directory.new(word_count)
  words.reserve_exact(word_count)
  words.push(0)
  directory.push(0)
  RankedBits { size: 0, words, directory }
}

// Appends a bit for each value, which is set if the value is above the limit.
pub fn RankedBits.mark_above(edit self, values: [u64], limit: u64) {
  var done: Size = 0
  while done < values.size {
    count = min(word_bits - @size % word_bits, values.size - done)
    var marks = u64(0)
    for i in 0..count { marks |= u64(Int(values[done + i] > limit)) << i }
    @append(marks, count)
    done += count
  }
}

// Appends bits that fit in the last word, and starts another if they fill it.
fn RankedBits.append(edit self, bits: u64, count: Size) {
  require @size % word_bits + count <= word_bits

  last = @size / word_bits
  @words[last] |= bits << (@size % word_bits)
  @size += count
  if @size / word_bits > last {
    @directory.push(@directory.get(last) + @words[last].count_ones())
    @words.push(0)
  }
}

pub fn RankedBits.is_set(self, position: Size) -> Bool {
  require position < @size
  claim result == bit_at(@words, position)

  (@words[position / word_bits] >> (position % word_bits)) & 1 == 1
}

// Returns how many bits are set before a position, which may be the end.
pub fn RankedBits.rank(self, position: Size) -> Size {
  require position <= @size
  claim result == count_one_by_one(@words, position)

  proof rank_is_count(self, position)
  word = position / word_bits
  @directory.get(word) + ones_below(@words[word], position % word_bits)
}

// Starts loading a bit into the cache.
pub fn RankedBits.prefetch(self, position: Size) { @words.prefetch(position / word_bits) }

pub fn RankedBits.size_in_bytes(self) -> Int {
  8 * @words.size + 2 * @directory.word_ranks.size + 8 * @directory.block_ranks.size
}

type Bit = Int where 0 <= it < word_bits

fn ones_below(word: u64, bit: Bit) -> Int { (word & ((u64(1) << bit) - 1)).count_ones() }

// The rank of each word's first bit.
type Directory { word_ranks: List<u16>, block_ranks: List<Size> }
  claim @block_ranks.size == @word_ranks.size.ceil_div(block_words)

fn Directory.new(capacity: Size) -> Directory {
  var directory = Directory { word_ranks: [], block_ranks: [] }
  directory.word_ranks.reserve_exact(capacity)
  directory.block_ranks.reserve_exact(capacity.ceil_div(block_words))
  directory
}

fn Directory.get(self, word: Size) -> Int { @block_ranks[word / block_words] + @word_ranks[word] }

fn Directory.push(edit self, rank: Size) {
  word = @word_ranks.size
  if word % block_words == 0 { @block_ranks.push(rank) }
  @word_ranks.push(u16(rank - @block_ranks[word / block_words]))
}

// The rest of this file is only for the proof of rank.

spec fn Directory.entry(self, word: Int) -> Int {
  if 0 <= word < @word_ranks.size {
    @block_ranks[word / block_words] + @word_ranks[word]
  } else {
    0
  }
}

spec fn bit_at(words: [u64], position: Int) -> Bool {
  0 <= position < 64 * words.size and (words[position / 64] >> (position % 64)) & 1 == 1
}

spec fn count_one_by_one(words: [u64], end: Int) -> Int {
  if end <= 0 {
    0
  } else {
    count_one_by_one(words, end - 1) + Int(bit_at(words, end - 1))
  }
}

// By induction: moving on by one position adds the bit that's passed, even into the next word.
proof fn rank_is_count(bits: RankedBits, position: Size) {
  require position <= bits.size
  decreases position
  claim count_one_by_one(bits.words, position)
    == bits.directory.entry(position / 64) + ones_below(bits.words[position / 64], position % 64)

  if position > 0 {
    rank_is_count(bits, position - 1)
    one_more_bit(bits.words[(position - 1) / 64], (position - 1) % 64)
  }
}

proof fn one_more_bit(word: u64, bit: Bit) {
  claim ones_below(word, bit) + Int((word >> bit) & 1 == 1)
    == if bit < 63 { ones_below(word, bit + 1) } else { word.count_ones() } by bits
}
