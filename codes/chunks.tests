import random

fn expect_low_bits(values: [u64], width: Width, piece_size: Int) {
  var chunks = Chunks.new(width, values.size)
  for piece in values.chunks(piece_size) { chunks.extend(piece) }
  expect chunks.size == values.size
  for position, value in values { expect chunks.get(position) == value % u64(2).pow(width) }
}

test "the layout, worked by hand" {
  var chunks = Chunks.new(3, 3)
  chunks.extend([0b110, 0b1_001, 0b100])
  expect chunks.bytes[..2] == [0b00_001_110, 0b1]
}

test "each chunk is the low bits of its value" (values: List<u64>, width: Width, piece_size: u8) {
  expect_low_bits(values, width, Int(piece_size) + 1)
}

test "every width, starting at every bit of a byte" {
  var rng = random.new(1)
  for width in 0..=max_width {
    expect_low_bits(List.filled_by(17, _ => rng.next()), width, 3)
    expect_low_bits(List.filled_by(17, i => if i % 3 == 0 { 0 } else { u64.max_value() }), width, 1)
  }
}
