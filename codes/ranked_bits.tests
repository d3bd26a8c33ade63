import random

// Appends the bits in pieces of the given size, and compares every position with a running count.
fn expect_plain_ranks(plain: [Bool], piece_size: Int) {
  var bits = RankedBits.new(plain.size)
  for piece in plain.chunks(piece_size) { bits.mark_above(piece.map(bit => u64(Int(bit))), 0) }
  expect bits.size == plain.size

  var ones = 0
  for position, bit in plain {
    expect bits.is_set(position) == bit and bits.rank(position) == ones
    ones += Int(bit)
  }

  expect bits.rank(plain.size) == ones
}

test "rank counts the set bits before a position, and not the one at it" {
  var bits = RankedBits.new(4)
  bits.mark_above([8, 7, 0, u64.max_value()], 7)
  expect [0, 1, 2, 3, 4].map(position => bits.rank(position)) == [0, 1, 1, 1, 2]
}

test "rank agrees with counting one by one" (plain: List<Bool>, piece_size: u8) {
  expect_plain_ranks(plain, Int(piece_size) + 1)
}

// A block of ones gives the largest rank that the 16-bit tier has to hold.
test "rank agrees with counting at the edges of words and blocks" {
  size = each(0, 1, 63, 64, 65, 128, 65_535, 65_536, 65_537, 2 * 65_536 + 100)
  density = each(0.0, 0.5, 1.0)
  var rng = random.new(size)
  expect_plain_ranks(List.filled_by(size, _ => rng.chance(density)), 1000)
}
