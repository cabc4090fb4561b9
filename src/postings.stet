// A rising list of positions, gap-coded in blocks, with a skip entry for each block.
//
// A block holds 128 positions, as 8 rows of 16 lanes. Each is stored as its gap from the one
// before, and every gap in a block takes as many bits as the widest. Each lane packs its gaps into
// 32-bit words of its own, lowest bit first, and the lanes' words are interleaved. So a whole row
// is unpacked and added up by a few vector instructions.
part proofs/packing, proofs/reading

import masks { Lane32, bitmask_x16, bitmask_x32 }
import ./folded { rise }
import ./gallop { gallop }

const lanes = 16
const rows = 8
pub const block_size = lanes * rows
const words_per_cache_line = 16

// How many blocks ahead an intersection fetches from memory.
const lookahead = 8

type Block = [u32; block_size]
type Width = u8 where 1 <= it <= 32

// Says where a block ends and how to unpack it, so that a search can pass it by unread. Its gaps
// start `rows * start` bits into each lane.
pub type Skip { last: u32, start: u32, width: Width }

// The blocks of any number of lists, in the order that they filled up, with no room between them.
pub type Words { words: List<u32>, pub readonly total_width: u32 }
  claim @words.size == (rows * @total_width + 31) / 32 * lanes
  claim is_clear_from(@words, rows * @total_width)

pub fn Words.new() -> Words { Words { words: [], total_width: 0 } }

// Whether these skips, and then the tail, stand for the list.
pub spec fn Words.has_list(self, skips: [Skip], tail: [u32], list: [u32]) -> Bool {
  opaque

  claim if result {
    list.size == block_size * skips.size + tail.size and rise(list)
  }

  is_packed(@words, skips, tail, list)
    and every skip in skips { skip.start + skip.width <= @total_width }
}

pub spec fn Words.extends(self, earlier: Words) -> Bool {
  opaque

  earlier.total_width <= @total_width
    and agree_below(@words, earlier.words, rows * earlier.total_width)
}

// Adds a block to the list that has these skips. With the block, that list is `all`.
pub simd fn Words.pack(
  edit self,
  positions: [u32],
  edit skips: List<Skip>,
  all: ProofOnly<List<u32>>,
) {
  require positions.size == block_size
  proved require @has_list(skips, positions, all) and @total_width + 32 <= u32.max_value()
  claim @total_width <= old @total_width + 32
  claim @has_list(skips, [], all) and @extends(old self)

  gaps = gaps_of(positions, base_of(skips, skips.size))

  skip = Skip { last: positions[block_size - 1], start: @total_width, width: width_of(gaps) }
  skips.push(skip)
  append_block(edit @words, gaps, skip)
  @total_width += skip.width
  proof block_is_added(old self, self, old skips, skip, positions, gaps, all)
}

inline fn gaps_of(positions: [u32], base: u32) -> Block {
  require positions.size == block_size
  proved require base <= positions[0] and rise(positions)
  claim every i in 0..block_size {
    result[i] == positions[i] - if i == 0 { base } else { positions[i - 1] }
  }

  var gaps = [u32(0); block_size]
  gaps[0] = positions[0] - base
  for i in 1..block_size { gaps[i] = positions[i] - positions[i - 1] }
  gaps
}

inline fn width_of(gaps: Block) -> Width {
  claim every gap in gaps { fits(gap, result) }

  var all_bits = u32(1)
  for gap in gaps { all_bits |= gap }

  u8(all_bits.bit_width())
}

inline fn append_block(edit words: List<u32>, gaps: Block, skip: Skip) {
  spec start = rows * skip.start
  spec end = start + rows * skip.width
  proved require words.size == (start + 31) / 32 * lanes and is_clear_from(words, start)
  proved require every gap in gaps { fits(gap, skip.width) }
  claim words.size == (end + 31) / 32 * lanes and is_clear_from(words, end)
  claim agree_below(words, old words, start) and has_rows(words, start, skip.width, gaps, rows)

  // The block before may have left part of each lane's last word free.
  var packed = [u32(0); block_size + 2 * lanes]
  if skip.first_bit() > 0 { packed[..lanes].copy_from(words[skip.first_word()..]) }
  words.truncate(skip.first_word())

  spec resumed = packed
  proof resuming_is_clear(old words, packed, skip)
  var bit = skip.first_bit()
  for row in 0..rows {
    spec earlier = packed
    put_row(edit packed, bit, gaps, row)
    proof one_more_row(earlier, packed, resumed, skip.first_bit(), skip.width, gaps, row, bit)
    bit += skip.width
  }

  words.extend(packed[..skip.word_count()])
  proof packed_is_appended(old words, words, resumed, packed, skip, gaps)
}

inline fn put_row(edit packed: [u32; block_size + 2 * lanes], bit: Int, gaps: Block, row: Int) {
  proved require 0 <= row < rows and 0 <= bit < 32 * rows
  claim puts_row(old packed, packed, bit, gaps, row)

  at = bit / 32 * lanes
  shift = bit % 32
  for k in 0..lanes { packed[at + k] |= gaps[row * lanes + k] <<% shift }
  for k in 0..lanes {
    packed[at + lanes + k] = (gaps[row * lanes + k] >> 1) >> (31 - shift)
  }
}

fn Skip.first_word(self) -> Int { Int(@start) * rows / 32 * lanes }
fn Skip.first_bit(self) -> Int { Int(@start) * rows % 32 }
fn Skip.word_count(self) -> Int { (@first_bit() + rows * Int(@width) + 31) / 32 * lanes }

// The position that a block's first gap is measured from.
fn base_of(skips: [Skip], block: Int) -> u32 {
  proved require 0 <= block <= skips.size

  if block == 0 { 0 } else { skips[block - 1].last }
}

// One list: its blocks, and then the positions that haven't filled a block yet.
pub type Postings {
  words: [u32],
  skips: [Skip],
  tail: [u32],
  pub readonly positions: ProofOnly<List<u32>>,
}
  claim is_packed(@words, @skips, @tail, @positions)

pub fn Words.postings(
  self,
  skips: [Skip],
  tail: [u32],
  positions: ProofOnly<List<u32>>,
) -> Postings {
  proved require @has_list(skips, tail, positions)
  claim result.positions == positions

  Postings { words: @words, skips, tail, positions }
}

pub fn Postings.count(self) -> Int { @skips.size * block_size + @tail.size }

inline fn Postings.unpack(self, block: Int, edit positions: Block) {
  proved require 0 <= block < @skips.size
  spec first = block_size * block
  claim first + block_size <= @positions.size and positions == @positions[first..first + block_size]

  skip = @skips[block]
  words = @words[skip.first_word()..][..skip.word_count()]
  var carried = [base_of(@skips, block); lanes], sums = [u32(0); lanes]
  for row in 0..rows {
    invariant every k in 0..lanes { carried[k] == previous(@positions, first + row * lanes) }

    read_row(words, skip.first_bit() + row * Int(skip.width), skip.width, edit sums)
    proof row_reads_back(self, block, row, sums)
    add_up(edit sums, proof_only(@positions), proof_only(first + row * lanes))

    // No sum is greater than a position that was packed, so none wraps.
    prove every k in 0..lanes { carried[k] + sums[k] == @positions[first + row * lanes + k] }
    for k in 0..lanes { positions[row * lanes + k] = carried[k] +% sums[k] }
    for k in 0..lanes { carried[k] = carried[k] +% sums[lanes - 1] }
  }
}

inline fn read_row(words: [u32], bit: Int, width: Width, edit gaps: [u32; lanes]) {
  proved require bit >= 0 and (bit + width + 31) / 32 * lanes <= words.size
  claim every k in 0..lanes { gaps[k] == field_at(words, k, bit, width) }

  low = words[bit / 32 * lanes..][..lanes]
  high = words[(bit + width - 1) / 32 * lanes..][..lanes]
  for k in 0..lanes { gaps[k] = field(low[k], high[k], bit % 32, width) }
}

// A gap lies in one word or two. If it's one, that's read twice, and the mask drops the repeat.
inline fn field(low: u32, high: u32, shift: Lane32, width: Width) -> u32 {
  ((low >> shift) | ((high <<% 1) <<% (31 - shift))) & (u32.max_value() >> (32 - width))
}

// Turns the gaps of a list, from `first` on, into their running totals.
inline fn add_up(edit sums: [u32; lanes], list: ProofOnly<List<u32>>, first: ProofOnly<Int>) {
  proved require rise(list) and 0 <= first <= list.size - lanes and are_sums(sums, list, first, 1)
  claim every k in 0..lanes { sums[k] == list[first + k] - previous(list, first) }

  add_earlier(edit sums, 1)
  spec twos = sums
  add_earlier(edit sums, 2)
  spec fours = sums
  add_earlier(edit sums, 4)
  add_earlier(edit sums, 8)

  proof { sums_double(twos, fours, list, first, 2) }
}

inline fn add_earlier(edit sums: [u32; lanes], distance: Int) {
  proved require 0 < distance < lanes
  claim adds_earlier(old sums, sums, distance)

  var earlier = [u32(0); lanes]
  for k in 0..lanes {
    earlier[k] = if k >= distance { sums[(k + lanes - distance) % lanes] } else { 0 }
  }

  for k in 0..lanes { sums[k] = sums[k] +% earlier[k] }
}

// Appends the positions from `from` up to `to`, in order.
pub simd fn Postings.append_to(self, edit out: List<u32>, from: Int, to: Int) {
  claim out == old out + those_in(@positions, from, to)

  first = @skips.partition_point(skip => skip.last < from)
  last = gallop(@skips, first, skip => skip.last < to)
  end = min(last + 1, @skips.size)
  out.reserve((last + 1 - first) * block_size)

  var positions = [u32(0); block_size]
  for block in first..min(first + lookahead, end) { @prefetch(block) }
  proof earlier_blocks_have_none(self, first, from, to)
  for block in first..end {
    invariant out == old out + those_in(@positions[..block_size * block], from, to)

    if block + lookahead < end { @prefetch(block + lookahead) }
    @unpack(block, edit positions)
    if first < block < last {
      proof inner_block_has_all(self, first, block, last, from, to)
      out.extend(positions)
    } else {
      out.extend(between(positions, from, to))
    }
  }

  proof more_are_read(@positions, block_size * end, @positions.size, from, to)
  if last == @skips.size { out.extend(between(@tail, from, to)) }
}

pub spec fn those_in(positions: [u32], from: Int, to: Int) -> [u32] {
  opaque

  positions.filter(position => from <= position < to)
}

fn between(positions: [u32], from: Int, to: Int) -> [u32] {
  proved require rise(positions)
  claim result == those_in(positions, from, to)

  start = positions.partition_point(position => position < from)
  end = start + positions[start..].partition_point(position => position < to)
  proof those_in_are_a_run(positions, start, end, from, to)
  positions[start..end]
}

// Intersects in place: keeps each start for which this list has `start + offset`. Only the blocks
// that could hold one are unpacked.
pub simd fn Postings.intersect(self, edit starts: List<u32>, offset: Size) {
  proved require rise(starts)
  claim starts == (old starts).filter(start => @has_position(start + offset))

  var positions = [u32(0); block_size], lasts = [u32(0); rows]
  var next: Size = 0, kept: Size = 0
  visits = @visits_for(starts, offset)
  for visit in visits.first_items(lookahead) { @prefetch(visit.block) }

  for turn, visit in visits {
    invariant next == end_of(visits, turn) and @has_sifted(old starts, starts, offset, next, kept)

    if visits.get(turn + lookahead) is some(later) { @prefetch(later.block) }
    @unpack(visit.block, edit positions)
    for row in 0..rows { lasts[row] = positions[row * lanes + lanes - 1] }

    for at in next..visit.end {
      invariant @has_sifted(old starts, starts, offset, at, kept)

      proof one_more_is_sifted(self, old starts, starts, offset, at, kept)
      start = starts[at]
      starts[kept] = start
      kept += Int(has(positions, lasts, u32(start + offset)))
    }

    next = visit.end
  }

  kept = @sift_by_tail(edit starts, offset, next, kept, proof_only(old starts))
  starts.truncate(kept)
}

pub spec fn Postings.has_position(self, wanted: Int) -> Bool {
  opaque

  any position in @positions { position == wanted }
}

// Finishes an intersection whose other starts are past the last block, and returns how many it
// kept.
inline fn Postings.sift_by_tail(
  self,
  edit starts: [u32],
  offset: Size,
  first: Size,
  kept_before: Size,
  all: ProofOnly<List<u32>>,
) -> Size {
  proved require rise(all) and @has_sifted(all, starts, offset, first, kept_before)
  proved require every at in first..all.size { @is_past(@skips.size, all[at] + offset) }
  claim result <= starts.size
    and starts[..result] == all.filter(start => @has_position(start + offset))

  spec packed = block_size * @skips.size
  var next = first, kept = kept_before, at: Size = 0
  while next < starts.size and at < @tail.size {
    invariant at <= @tail.size and @has_sifted(all, starts, offset, next, kept)
    invariant next == all.size
      or packed + at == 0
      or @positions[packed + at - 1] < all[next] + offset
    decreases starts.size - next + @tail.size - at

    start = starts[next]
    position = @tail[at]
    starts[kept] = start
    kept += Int(start + offset == position)
    next += Int(start + offset <= position)
    at += Int(start + offset >= position)
  }

  proof rest_are_absent(self, all, starts, offset, next, kept)
  kept
}

// A block in which `start + offset` would lie for some of the starts, and where those starts end.
type Visit { block: Size, end: Size }

inline fn Postings.visits_for(self, starts: [u32], offset: Size) -> List<Visit> {
  proved require rise(starts)
  claim every turn, visit in result { @is_visit(visit, starts, offset, end_of(result, turn)) }
  claim every at in end_of(result, result.size)..starts.size {
    @is_past(@skips.size, starts[at] + offset)
  }

  var visits = List<Visit>(), block: Size = 0, next: Size = 0
  while next < starts.size {
    invariant block <= @skips.size and next == end_of(visits, visits.size)
    invariant next >= starts.size or @is_past(block, starts[next] + offset)
    decreases @skips.size - block

    wanted = starts[next] + offset
    block = gallop(@skips, block, skip => skip.last < wanted)
    if block == @skips.size { break }

    visit = Visit { block, end: end_up_to(starts, next, u32(@skips[block].last - offset)) }
    visits.push(visit)
    next = visit.end
    block += 1
  }

  visits
}

// Returns where the numbers from `from` on first pass the limit.
inline fn end_up_to(numbers: [u32], from: Size, limit: u32) -> Size {
  proved require rise(numbers) and from <= numbers.size
  claim from <= result <= numbers.size
  claim result == from or numbers[result - 1] <= limit
  claim result == numbers.size or numbers[result] > limit

  var end = from
  while end + 32 <= numbers.size {
    invariant from <= end <= numbers.size and (end == from or numbers[end - 1] <= limit)

    row = numbers[end..][..32]
    within = bitmask_x32(k => row[k] <= limit)
    proof ones_come_first(within)
    if within.count_ones() < 32 { return end + within.count_ones() }
    end += 32
  }

  end + numbers[end..].partition_point(number => number <= limit)
}

inline fn Postings.prefetch(self, block: Size) {
  skip = @skips[block]
  for word in 0..skip.word_count() by words_per_cache_line {
    @words.prefetch(skip.first_word() + word)
  }
}

// One vector comparison chooses a row by its last position, and another looks in it.
inline fn has(positions: Block, lasts: [u32; rows], wanted: u32) -> Bool {
  proved require rise(positions) and wanted <= positions[block_size - 1]
  proved require every row in 0..rows { lasts[row] == positions[row * lanes + lanes - 1] }
  claim result == any position in positions { position == wanted }

  var passed = u32(0)
  for k in 0..rows {
    passed |= if lasts[k] < wanted { u32(1) << k } else { 0 }
  }

  proof passed_rows_come_first(positions, lasts, wanted, passed)
  row = positions[passed.count_ones() * lanes..][..lanes]
  equal = bitmask_x16(k => row[k] == wanted)
  equal != 0
}
