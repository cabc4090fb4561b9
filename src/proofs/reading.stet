// Why the blocks that a search skips have nothing that it wants.
part of postings

proof fn skips_end_blocks(list: Postings) {
  claim every block, skip in list.skips {
    skip.last == list.positions[block_size * block + block_size - 1]
  } by {
    block_is_there(list, block)
  }
}

proof fn more_are_read(list: [u32], done: Int, next: Int, from: Int, to: Int) {
  require 0 <= done <= next <= list.size, rise(list)
  claim those_in(list[..next], from, to)
    == those_in(list[..done], from, to) + those_in(list[done..next], from, to)
  claim rise(list[done..next])

  prove list[..next] == list[..done] + list[done..next]

  filter_join(list[..done], list[done..next], position => from <= position < to)
}

proof fn all_or_none(list: [u32], from: Int, to: Int) {
  claim if every position in list { from <= position < to } { those_in(list, from, to) == list }
  claim if every position in list { not from <= position < to } { those_in(list, from, to) == [] }
}

proof fn those_in_are_a_run(list: [u32], start: Int, end: Int, from: Int, to: Int) {
  require rise(list), 0 <= start <= end <= list.size
  require start == 0 or list[start - 1] < from,
    start == end or (from <= list[start] and list[end - 1] < to)
  require end == list.size or to <= list[end]
  claim those_in(list, from, to) == list[start..end]

  more_are_read(list, start, end, from, to)
  more_are_read(list, end, list.size, from, to)
  all_or_none(list[..start], from, to)
  all_or_none(list[start..end], from, to)
  all_or_none(list[end..], from, to)
}

proof fn earlier_blocks_have_none(list: Postings, first: Int, from: Int, to: Int) {
  require 0 <= first <= list.skips.size, first == 0 or list.skips[first - 1].last < from
  claim those_in(list.positions[..block_size * first], from, to) == []

  skips_end_blocks(list)
  all_or_none(list.positions[..block_size * first], from, to)
}

proof fn later_blocks_have_none(list: Postings, last: Int, from: Int, to: Int) {
  require 0 <= last < list.skips.size, list.skips[last].last >= to
  claim those_in(list.positions[block_size * (last + 1)..], from, to) == []

  skips_end_blocks(list)
  all_or_none(list.positions[block_size * (last + 1)..], from, to)
}

proof fn inner_block_has_all(
  list: Postings,
  first: Int,
  block: Int,
  last: Int,
  from: Int,
  to: Int,
) {
  require 0 <= first < block < last <= list.skips.size
  require list.skips[first].last >= from, list.skips[last - 1].last < to

  spec own = list.positions[block_size * block..block_size * (block + 1)]
  claim those_in(own, from, to) == own

  skips_end_blocks(list)
  all_or_none(own, from, to)
}

// Whether the wanted position comes after all of the first `count` blocks.
spec fn Postings.is_past(self, count: Int, wanted: Int) -> Bool {
  count == 0 or previous(@positions, block_size * count) < wanted
}

spec fn Postings.is_visit(self, visit: Visit, starts: [u32], offset: Int, first: Int) -> Bool {
  visit.block < @skips.size
    and 0 <= first <= visit.end <= starts.size
    and every at in first..visit.end {
      @is_past(visit.block, starts[at] + offset)
        and not @is_past(visit.block + 1, starts[at] + offset)
    }
}

spec fn end_of(visits: [Visit], count: Int) -> Size {
  if 0 < count <= visits.size { visits[count - 1].end } else { 0 }
}

// Whether the first `kept` starts are what's left of the first `next` of them all.
spec fn Postings.has_sifted(
  self,
  all: [u32],
  starts: [u32],
  offset: Int,
  next: Int,
  kept: Int,
) -> Bool {
  opaque

  claim if result { 0 <= kept <= next <= all.size and starts.size == all.size }

  0 <= kept <= next <= all.size
    and starts.size == all.size
    and starts[..kept] == all[..next].filter(start => @has_position(start + offset))
    and every at in next..all.size { starts[at] == all[at] }
}

proof fn none_are_sifted(list: Postings, all: [u32], offset: Int) {
  claim list.has_sifted(all, all, offset, 0, 0)
}

proof fn one_more_is_sifted(
  list: Postings,
  all: [u32],
  starts: [u32],
  offset: Int,
  next: Int,
  kept: Int,
) {
  require list.has_sifted(all, starts, offset, next, kept), next < all.size

  spec moved = starts.with_item_at(kept, all[next])
  claim starts[next] == all[next] and list.has_sifted(all, moved, offset, next, kept)
  claim list.has_sifted(
    all,
    moved,
    offset,
    next + 1,
    kept + Int(list.has_position(all[next] + offset)),
  )

  unfold list.has_sifted(all, starts, offset, next, kept)
  prove moved[..kept] == starts[..kept] and moved[..kept + 1] == starts[..kept] + [all[next]]
  prove all[..next + 1] == all[..next] + [all[next]]
}

proof fn rest_are_absent(
  list: Postings,
  all: [u32],
  starts: [u32],
  offset: Int,
  next: Int,
  kept: Int,
) {
  require list.has_sifted(all, starts, offset, next, kept), rise(all)
  require next == all.size
    or list.positions.size == 0
    or list.positions[list.positions.size - 1] < all[next] + offset
  claim starts[..kept] == all.filter(start => list.has_position(start + offset))

  unfold list.has_sifted(all, starts, offset, next, kept)
  prove all == all[..next] + all[next..]
  filter_none(all[next..], start => list.has_position(start + offset))
  filter_join(all[..next], all[next..], start => list.has_position(start + offset))
}

proof fn only_the_next_is_it(list: Postings, at: Int, wanted: Int) {
  require 0 <= at < list.positions.size, wanted <= list.positions[at]
  require at == 0 or list.positions[at - 1] < wanted
  claim list.has_position(wanted) == (wanted == list.positions[at])
}

proof fn only_its_block_has_it(list: Postings, block: Int, wanted: Int) {
  require 0 <= block < list.skips.size,
    list.is_past(block, wanted),
    not list.is_past(block + 1, wanted)

  spec own = list.positions[block_size * block..block_size * block + block_size]
  claim list.has_position(wanted) == any position in own { position == wanted }
  claim wanted <= own[block_size - 1]

  prove every at, position in list.positions {
    position != wanted or own.get(at - block_size * block) == position
  }
}

proof fn ones_come_first(mask: u32) {
  require every k in 1..32 { has_bit(mask, k - 1) or not has_bit(mask, k) }
  claim every k in 0..32 { has_bit(mask, k) == (k < mask.count_ones()) } by bits
}

proof fn one_bit_is_set(mask: u32, bit: Lane32) {
  claim every k in 0..32 {
    has_bit(mask | (u32(1) <<% bit), k) == (k == bit or has_bit(mask, k))
  }
}

proof fn passed_rows_come_first(positions: Block, lasts: [u32; rows], wanted: u32, passed: u32) {
  require rise(positions), wanted <= positions[block_size - 1]
  require every row in 0..rows { lasts[row] == positions[row * lanes + lanes - 1] }
  require every row in 0..32 { has_bit(passed, row) == (row < rows and lasts[row] < wanted) }

  spec row = passed.count_ones()
  claim row < rows
    and wanted <= positions[row * lanes + lanes - 1]
    and (row == 0 or positions[row * lanes - 1] < wanted)

  ones_come_first(passed)
  prove not has_bit(passed, rows - 1)
  prove row < rows and not has_bit(passed, row) and (row == 0 or has_bit(passed, row - 1))
}

proof fn only_its_row_has_it(positions: Block, first: Int, wanted: u32, equal: u16) {
  require rise(positions), 0 <= first <= block_size - lanes
  require wanted <= positions[first + lanes - 1], first == 0 or positions[first - 1] < wanted
  require every k in 0..lanes { has_bit(equal, k) == (positions[first + k] == wanted) }
  claim (equal != 0) == any position in positions { position == wanted }

  prove (equal != 0) == any k in 0..16 { has_bit(equal, k) } by bits
  prove every at, position in positions {
    position != wanted or (0 <= at - first < lanes and has_bit(equal, at - first))
  }
}
