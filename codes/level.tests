import random
import ./coding { Width }

fn level_of(values: [u64], layout: Layout, piece_size: Int) -> (Level, List<u64>) {
  var level = Level.new(layout, values.size), rest = List<u64>()
  for piece in values.chunks(piece_size) { level.extend(piece, edit rest) }
  (level, rest)
}

// Appends the values in pieces of the given size, and compares every cell with plain division, and
// every rank with a running count.
fn expect_plain_level(values: [u64], width: Width, piece_size: Int) {
  (last, nothing) = level_of(values, Layout.new(width, false), piece_size)
  expect last.size == values.size and nothing.is_empty()
  if width == 64 {
    for position, value in values { expect last.cell(position) == value }
    return
  }

  base = u64(2).pow(width)
  (level, rest) = level_of(values, Layout.new(width, true), piece_size)
  expect level.size == values.size
  expect rest == values.filter(value => value >= base).map(value => value / base)

  var ones = 0
  for position, value in values {
    expect last.cell(position) == value % base
    expect level.cell(position) == value % base + if value >= base { base } else { 0 }
    expect level.rank(position) == ones
    if position < level.narrow_size() { expect level.narrow_cell(position) == level.cell(position) }
    if position < last.narrow_size() { expect last.narrow_cell(position) == last.cell(position) }
    ones += Int(value >= base)
  }

  expect level.rank(values.size) == ones
}

test "the layout, worked by hand" {
  (last, _) = level_of([0b110, 0b1_001, 0b100], Layout.new(3, false), 3)
  expect last.bytes[..2] == [0b00_001_110, 0b1]
  (level, rest) = level_of([0b110, 0b10_001, 0b100], Layout.new(3, true), 3)
  expect level.bytes[..2] == [0b1001_0110, 0b0100] and rest == [0b10]
}

test "rank counts the cells that continue before a position, and not the one at it" {
  (level, _) = level_of([8, 7, 0, u64.max_value()], Layout.new(3, true), 4)
  expect [0, 1, 2, 3, 4].map(position => level.rank(position)) == [0, 1, 1, 1, 2]
}

test "cells and ranks agree with plain ones" (values: List<u64>, width: Width, piece_size: u8) {
  expect_plain_level(values, width, Int(piece_size) + 1)
}

test "rank agrees with counting one by one" (plain: List<Bool>, piece_size: u8) {
  expect_plain_level(plain.map(bit => u64(Int(bit))), 0, Int(piece_size) + 1)
}

test "every width, starting at every bit of a word" {
  var rng = random.new(1)
  for width in 0..=64 {
    if max_width < width < 64 { continue }
    values = List.filled_by(200, _ => rng.next() >> rng.below(64))
    expect_plain_level(values, width, 3)
    expect_plain_level(values, width, 200)
    expect_plain_level(
      List.filled_by(70, i => if i % 3 == 0 { 0 } else { u64.max_value() }),
      width,
      1,
    )
  }
}

test "cells are read and counted in a row as they are one by one, at every width" {
  var rng = random.new(1)
  for width in 0..=max_width {
    values = List.filled_by(130, _ => rng.next() >> if rng.chance(0.5) { 0 } else { 63 })
    (level, _) = level_of(values, Layout.new(width, true), values.size)
    for (start, end) in [
      (0, 0),
      (0, 130),
      (1, 4),
      (3, 7),
      (7, 64),
      (7, 65),
      (126, 130),
      (130, 130),
    ] {
      plain = List.filled_by(end - start, k => level.cell(start + k))
      var cells = List.filled(plain.size, u64.max_value())
      level.read_cells(start, edit cells)
      expect cells == plain
      expect level.count_continuing(start, end) == plain.count(cell => cell >= u64(2).pow(width))
    }
  }
}

// A block that all continues gives the largest rank that the 16-bit tier has to hold.
test "rank agrees with counting at the edges of groups and blocks" {
  size = each(0, 1, 63, 64, 65, 128, 65_535, 65_536, 65_537, 2 * 65_536 + 100)
  density = each(0.0, 0.5, 1.0)
  var rng = random.new(size)
  expect_plain_level(List.filled_by(size, _ => u64(Int(rng.chance(density)))), 0, 1000)
}

test "writing the blocks on all cores gives the same level" {
  layout =
    each(Layout.new(4, true), Layout.new(4, false), Layout.new(0, false), Layout.new(20, true))
  size = each(100, block_size, 2 * block_size + 100)
  var rng = random.new(size), rest = List<u64>(), tally = Tally.new()
  values = List.filled_by(size, _ => rng.next() >> if rng.chance(0.1) { 30 } else { 60 })
  var level = Level.new(layout, 0)
  for part in values.chunks(each(block_size, size)) {
    level.extend_on_cores(part, edit rest, edit tally)
  }

  expect (level, rest) == level_of(values, layout, 1000)
  expect tally == Tally.of(values)
}

fn expect_plain_bits_added(values: [u64], width: Width) {
  var level = level_of(values, Layout.new(width, false), 1000).0
  level.add_continuation_bits()
  expect level == level_of(values, Layout.new(width, true), 1000).0
}

test "a level that gains continuation bits is the one that would have been written with them" (
  values: List<u64>,
  width: Width,
) {
  if width > max_width { return }
  expect_plain_bits_added(values.map(value => value % u64(2).pow(width)), width)
}

test "continuation bits are added a stretch at a time" {
  (size, width) =
    each((block_size - 1, 56), (cells_per_spread, 0), (cells_per_spread + block_size + 100, 3))
  var rng = random.new(size)
  expect_plain_bits_added(List.filled_by(size, _ => rng.next() % u64(2).pow(width)), width)
}
