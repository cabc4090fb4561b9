// Why the blocks that a search skips have nothing that it wants.
part of postings

proof fn more_are_read(list: [u32], done: Int, next: Int, from: Int, to: Int) {
  require 0 <= done <= next <= list.size, rise(list)
  claim those_in(list[..next], from, to)
    == those_in(list[..done], from, to) + those_in(list[done..next], from, to)
  claim rise(list[done..next])
}

proof fn those_in_are_a_run(list: [u32], start: Int, end: Int, from: Int, to: Int) {
  require rise(list), 0 <= start <= end <= list.size
  require start == 0 or list[start - 1] < from,
    start == end or (from <= list[start] and list[end - 1] < to)
  require end == list.size or to <= list[end]
  claim those_in(list, from, to) == list[start..end]

  more_are_read(list, start, end, from, to)
}

proof fn earlier_blocks_have_none(list: Postings, first: Int, from: Int, to: Int) {
  require 0 <= first <= list.skips.size, first == 0 or list.skips[first - 1].last < from
  claim those_in(list.positions[..block_size * first], from, to) == []
}

proof fn inner_block_has_all(
  list: Postings,
  first: Int,
  block: Int,
  last: Int,
  from: Int,
  to: Int,
) {
  require 0 <= first < block < last <= list.skips.size
  require list.skips[first].last >= from, list.skips[last - 1].last < to

  spec own = list.positions[block_size * block..block_size * (block + 1)]
  claim those_in(own, from, to) == own
}

// Whether the wanted position comes after all of the first `count` blocks.
spec fn Postings.is_past(self, count: Int, wanted: Int) -> Bool {
  count == 0 or previous(@positions, block_size * count) < wanted
}

spec fn Postings.is_visit(self, visit: Visit, starts: [u32], offset: Int, first: Int) -> Bool {
  visit.block < @skips.size
    and 0 <= first <= visit.end <= starts.size
    and every at in first..visit.end {
      @is_past(visit.block, starts[at] + offset)
        and not @is_past(visit.block + 1, starts[at] + offset)
    }
}

spec fn end_of(visits: [Visit], count: Int) -> Size {
  if 0 < count <= visits.size { visits[count - 1].end } else { 0 }
}

// Whether the first `kept` starts are what's left of the first `next` of them all.
spec fn Postings.has_sifted(
  self,
  all: [u32],
  starts: [u32],
  offset: Int,
  next: Int,
  kept: Int,
) -> Bool {
  opaque

  claim if result { 0 <= kept <= next <= all.size and starts.size == all.size }

  0 <= kept <= next <= all.size
    and starts.size == all.size
    and starts[..kept] == all[..next].filter(start => @has_position(start + offset))
    and every at in next..all.size { starts[at] == all[at] }
}

proof fn one_more_is_sifted(
  list: Postings,
  all: [u32],
  starts: [u32],
  offset: Int,
  next: Int,
  kept: Int,
) {
  require list.has_sifted(all, starts, offset, next, kept), next < all.size

  spec moved = starts.with_item_at(kept, all[next])
  claim starts[next] == all[next] and list.has_sifted(all, moved, offset, next, kept)
  claim list.has_sifted(
    all,
    moved,
    offset,
    next + 1,
    kept + Int(list.has_position(all[next] + offset)),
  )

  unfold list.has_sifted(all, starts, offset, next, kept)
}

proof fn rest_are_absent(
  list: Postings,
  all: [u32],
  starts: [u32],
  offset: Int,
  next: Int,
  kept: Int,
) {
  require list.has_sifted(all, starts, offset, next, kept), rise(all)
  require next == all.size
    or list.positions.size == 0
    or list.positions[list.positions.size - 1] < all[next] + offset
  claim starts[..kept] == all.filter(start => list.has_position(start + offset))

  unfold list.has_sifted(all, starts, offset, next, kept)
  prove all == all[..next] + all[next..]
}

proof fn ones_come_first(mask: u32) {
  require every k in 1..32 { has_bit(mask, k - 1) or not has_bit(mask, k) }
  claim every k in 0..32 { has_bit(mask, k) == (k < mask.count_ones()) } by bits
}

proof fn passed_rows_come_first(positions: Block, lasts: [u32; rows], wanted: u32, passed: u32) {
  require rise(positions), wanted <= positions[block_size - 1]
  require every row in 0..rows { lasts[row] == positions[row * lanes + lanes - 1] }
  require every row in 0..32 { has_bit(passed, row) == (row < rows and lasts[row] < wanted) }

  spec row = passed.count_ones()
  claim row < rows
    and wanted <= positions[row * lanes + lanes - 1]
    and (row == 0 or positions[row * lanes - 1] < wanted)
}
