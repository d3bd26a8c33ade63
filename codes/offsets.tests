fn offsets_of(plain: [Size]) -> Offsets {
  var offsets = Offsets.new()
  for offset in plain { offsets.push(offset) }
  offsets
}

fn Offsets.read_all(self) -> List<Size> { List.filled_by(@count(), index => @at(index)) }

test "any rising offsets come back" (unsorted: List<Size>) {
  expect offsets_of(unsorted.sorted()).read_all() == unsorted.sorted()
}

test "offsets come back when they leave their spacing, and when they return to it" {
  var plain = List<Size>(), offset = 0
  for _ in 0..5 {
    offset += each(0, 1, 2)
    plain.push(offset)
  }

  expect offsets_of(plain).read_all() == plain
}

test "only the offsets from the first uneven one on take room" {
  expect offsets_of([0, 0, 0, 0, 0]).size_in_bytes() == 16
  expect offsets_of([0, 3, 6, 9, 12]).size_in_bytes() == 16
  expect offsets_of([0, 3, 6, 8, 12]).size_in_bytes() == 16 + 2 * 8
}

test "an offset is listed when no more can be counted" {
  var offsets = Offsets { step: 0, evenly_spaced: max_evenly_spaced, listed: [] }
  offsets.push(0)
  expect offsets.count() == max_evenly_spaced + 1
  expect offsets.at(max_evenly_spaced) == 0
}
