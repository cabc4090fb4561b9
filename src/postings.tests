import random

type Packed {
  words: Words = Words.new(),
  skips: List<Skip> = [],
  tail: List<u32> = [],
  all: ProofOnly<List<u32>> = proof_only([]),
}

fn packed_of(positions: [u32]) -> Packed {
  var packed = Packed {}
  for part in positions.chunks(block_size) {
    packed.all = proof_only(packed.all + part)
    if part.size == block_size {
      packed.words.pack(part, edit packed.skips, packed.all)
    } else {
      packed.tail = part
    }
  }

  packed
}

fn Packed.postings(self) -> Postings { @words.postings(@skips, @tail, @all) }

fn Postings.list(self) -> List<u32> {
  var positions = List<u32>()
  @append_to(edit positions, 0, 1 << 32)
  positions
}

// Up to a few blocks of rising positions, with gaps of up to `widest`.
fn rising(edit rng: random.Rng, widest: Int) -> List<u32> {
  var position = -1
  List.filled_by(rng.below(600), _ => {
    position += 1 + rng.below(widest)
    u32(position)
  })
}

test "positions read back, at the edges of a block" {
  positions = List.filled_by(each(0, 1, 127, 128, 129, 256, 300), i => u32(i * i))
  packed = packed_of(positions)
  postings = packed.postings()
  expect postings.count() == positions.size
  expect postings.list() == positions
}

test "a gap of each width reads back, in each row" {
  for width in 2..=32 {
    for row in 0..rows {
      jump = 1 << (width - 1)
      positions = List.filled_by(256, i => u32(if i > row * lanes + 2 { i + jump } else { i }))
      packed = packed_of(positions)
      postings = packed.postings()
      expect postings.skips[0].width == width
      expect postings.list() == positions
    }
  }
}

test "close positions take less than a byte each" {
  packed = packed_of(List.filled_by(1280, i => u32(i * 5)))
  postings = packed.postings()
  expect postings.words.size * 4 == 512
}

test "the greatest position is found, and nothing past it wraps around" {
  top = u32.max_value()
  count = each(127, 130)
  packed = packed_of([u32(0)].list() + List.filled_by(count, i => top - u32(count - 1 - i)))
  postings = packed.postings()
  var starts: List<u32> = [5, top - 1, top]
  postings.intersect(edit starts, 1)
  expect starts == [top - 1]
}

test "intersecting agrees with a filter" (seed: u32, offset: u8) {
  var rng = random.new(seed)
  positions = rising(edit rng, 1 << rng.below(10))
  packed = packed_of(positions)
  postings = packed.postings()
  expect postings.list() == positions

  var starts = rising(edit rng, 1 << rng.below(10))
  expected = starts.filter(start => positions.has(start + offset))
  postings.intersect(edit starts, offset)
  expect starts == expected
}

test "a skip lands on the right block from any distance" {
  packed = packed_of(List.filled_by(40 * block_size + 9, i => u32(2 * i)))
  postings = packed.postings()
  for block in 1..=40 {
    edge = u32(2 * block * block_size)
    var starts: List<u32> = [0, edge - 2, edge - 1, edge]
    postings.intersect(edit starts, 0)
    expect starts == [0, edge - 2, edge]
  }
}

test "part of a list agrees with a filter" (seed: u32) {
  var rng = random.new(seed)
  positions = rising(edit rng, 3)
  (from, to) = (rng.below(700), rng.below(1300))
  var part: List<u32> = [9999]
  packed_of(positions).postings().append_to(edit part, from, to)
  expect part == [u32(9999)].list() + positions.filter(position => from <= position < to)
}
