import random
import ./tails { home_of, reach }

fn Shard.positions(self, pair: Pair) -> List<u32> {
  var positions = List<u32>()
  if @postings(pair) is some(list) { list.append_to(edit positions, 0, 1 << 32) }
  positions
}

test "each pair keeps its own positions, as the table grows and blocks fill" (seed: u32) {
  var rng = random.new(seed), shard = Shard.new(), expected = Map<Pair, List<u32>>()
  pairs = List.filled_by(1200, _ => pair_of(7, u32(rng.below(1 << rng.below(8)))))
  for at, pair in pairs { expected.get_or_insert(pair, []).push(u32(5 + at)) }

  entries = List.filled_by(pairs.size, at => entry_of(pairs[at], at))
  for part in entries.chunks(1 + rng.below(200)) { shard.add(part, 5) }
  for pair, positions in expected { expect shard.positions(pair) == positions }
  expect shard.seconds_of(7).size == expected.size
  expect shard.postings(pair_of(8, 0)) is none
}

test "pairs that all have the same home are kept apart" {
  var pairs = List<Pair>(), shard = Shard.new()
  for second in 0..100_000 {
    pair = pair_of(7, u32(second))
    if home_of(pair, 1000) == 0 { pairs.push(pair) }
  }

  entries = List.filled_by(pairs.size - 1, at => entry_of(pairs[at + 1], at))
  shard.add(entries, 0)
  shard.add(entries, 1000)
  expect shard.tails.displaced.size == entries.size - reach
  for at, pair in pairs[1..] { expect shard.positions(pair) == [u32(at), u32(1000 + at)] }
  expect shard.postings(pairs[0]) is none
}
