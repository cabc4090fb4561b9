// Some parts have no matches, and the last has far more than the others led one to expect.
fn made_up_matches(part: Span, count: Int) -> List<Match> {
  size = if part.end == count { 500 } else { Int(part.start % 3) }
  List.filled_by(size, n => Match { recipe: 3 * part.start + n, highlights: [] })
}

test "every part's matches are gathered, in order" {
  count = each(1, 2, smallest_round, smallest_round + 1, 100)
  parts = List.filled_by(count, n => Span { start: u32(n), end: u32(n + 1) })
  expect gather(parts, part => made_up_matches(part, count))
    == parts.flat_map(part => made_up_matches(part, count))
}
