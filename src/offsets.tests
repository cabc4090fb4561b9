import random

fn Offsets.add_sizes(edit self, sizes: [Size]) {
  @extend(sizes.map(size => u8(min(size, long))), sizes.filter(size => size >= long))
}

test "a position inside a character maps to that character's edges" {
  var offsets = Offsets.new()
  offsets.add_sizes([1, 3, 0, 0, 25, 6])
  expect List.filled_by(6, at => Int(offsets.character_start(at))) == [0, 1, 1, 1, 4, 29]
  expect List.filled_by(6, at => Int(offsets.bytes_before(at))) == [0, 1, 4, 4, 4, 29]
}

test "offsets agree with a running total" (seed: u32) {
  var rng = random.new(seed), offsets = Offsets.new()
  sizes = List.filled_by(300, at => Size(if at == 0 { 3 } else { rng.below(10) }))
  for part in sizes.chunks(1 + rng.below(150)) { offsets.add_sizes(part) }

  var total = 0, start = 0
  for position, size in sizes {
    if size > 0 { start = total }
    expect offsets.bytes_before(position) == total
    expect offsets.character_start(position) == start
    total += size
  }
}

test "a character may span several stretches" {
  lead = each(0, 1, 63, 64)
  var offsets = Offsets.new()
  offsets.add_sizes(List.filled(lead, Size(3)) + [500] + List.filled(200, Size(0)) + [3])
  for position in lead..=lead + 200 { expect offsets.character_start(position) == 3 * lead }
  expect offsets.character_start(lead + 201) == 3 * lead + 500
}
