test "merging keeps every span, in order of start" (starts: List<List<u8>>) {
  lists =
    List.filled_by(starts.size, n => starting_at(starts[n].sorted().map(at => u32(at)), u32(n)))
  merged = merge_all(lists)
  expect merged.is_sorted_by(span => span.start)
  expect merged.sorted_by(span => span.end - span.start) == lists.flatten()
}
