// These are a, ｷﾞ, a line break, two flags and a joined emoji.
const sample = "aｷﾞ\r\n🇯🇵🇫🇷👩\u{200d}🍳"
const edges: List<Size> = [0, 1, 7, 9, 17, 25, 36]

test "only whole characters fit" {
  room = each(0..40)
  expect fitting_size(sample, room) == edges.last_where(edge => edge <= room)
  expect fitting_size("", room) == 0
}

test "a place inside a character moves on to its end" {
  at = each(-2..40)
  expect edge_from(sample, at) == (edges.first_where(edge => edge >= at) else sample.size)
  expect edge_from("", at) == 0
}

test "an edge is told from any earlier one" {
  known = edges[each(0..edges.size)]
  for at in known..40 { expect is_edge(sample[known..], at - known) == edges.has(at) }
}
