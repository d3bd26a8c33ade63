import ./layout { Width, max_width }

test "a draft in a new layout is the one that would have been written in it" (
  counts: List<u64>,
  from: Width,
  to: Width,
  continues: Bool,
) {
  var draft = Draft.of([], Layout.new(from, from <= max_width))
  draft.add(counts)
  layout = Layout.new(to, continues and to <= max_width)
  draft.change_layout(layout)
  expect draft == Draft.of(counts, layout)
}
