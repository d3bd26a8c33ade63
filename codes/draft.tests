import ./coding { Width, max_width }

test "a draft in a new layout is the one that would have been written in it" (
  counts: List<u64>,
  from: Width,
  to: Width,
  continues: Bool,
) {
  var draft = Draft.of([], Layout.new(from, from <= max_width))
  draft.add(counts)
  layout = Layout.new(to, continues and to <= max_width)
  draft.change_layout(layout)
  expect draft == Draft.of(counts, layout)
}

test "a layout is changed a stretch at a time" {
  counts = List.filled_by(counts_per_rewrite + 2000, i => u64(if i % 77 == 0 { i } else { i % 5 }))
  var draft = Draft.of(counts, Layout.new(2, true))
  draft.change_layout(Layout.new(3, true))
  expect draft == Draft.of(counts, Layout.new(3, true))
}

test "a draft gains continuation bits just if a count doesn't fit" (
  first: List<u64>,
  second: List<u64>,
  width: Width,
) {
  var draft = Draft.of([], Layout.new(width, false))
  fitting = first.map(count => if width == 64 { count } else { count % u64(2).pow(width) })
  draft.add(fitting)
  draft.add(second)
  continues = second.any(count => count.bit_width() > width)
  expect draft == Draft.of(fitting + second, Layout.new(width, continues))
}
