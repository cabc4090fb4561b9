// Why unpacking a block gives the positions that were packed, whatever is packed after them.
part of postings

spec fn word_at(words: [u32], lane: Int, number: Int) -> u32 {
  words.get(number * lanes + lane) else 0
}

// Each lane is a string of bits.
spec fn lane_bit(words: [u32], lane: Int, bit: Int) -> Bool {
  opaque

  bit >= 0 and has_bit(word_at(words, lane, bit / 32), bit % 32)
}

spec fn is_clear_from(words: [u32], first: Int) -> Bool {
  opaque

  every lane in 0..lanes {
    every bit: Size { bit < first or not lane_bit(words, lane, bit) }
  }
}

spec fn agree_below(a: [u32], b: [u32], end: Int) -> Bool {
  opaque

  every lane in 0..lanes {
    every bit in 0..end { lane_bit(a, lane, bit) == lane_bit(b, lane, bit) }
  }
}

spec fn fits(gap: u32, width: Width) -> Bool { u64(gap) >> width == 0 }

spec fn has_gap(words: [u32], lane: Int, first: Int, width: Width, gap: u32) -> Bool {
  opaque

  fits(gap, width) and every bit in first..first + width {
    lane_bit(words, lane, bit) == has_bit(gap, bit - first)
  }
}

spec fn has_rows(words: [u32], first: Int, width: Width, gaps: Block, count: Int) -> Bool {
  every i in 0..min(count, rows) * lanes {
    has_gap(words, i % lanes, row_start(first, width, i / lanes), width, gaps[i])
  }
}

spec fn row_start(first: Int, width: Width, row: Int) -> Int {
  opaque

  claim if 0 <= row < rows { first <= result <= first + (rows - 1) * width }

  first + row * width
}

spec fn previous(list: [u32], at: Int) -> u32 { list.get(at - 1) else 0 }
spec fn gap_at(list: [u32], at: Int) -> u32 { previous(list, at + 1) -% previous(list, at) }

spec fn has_block(words: [u32], skip: Skip, list: [u32], block: Int) -> Bool {
  opaque

  first = block_size * block
  skip.last == previous(list, first + block_size)
    and skip.first_word() + skip.word_count() <= words.size
    and every i in 0..block_size {
      has_gap(
        words,
        i % lanes,
        row_start(rows * skip.start, skip.width, i / lanes),
        skip.width,
        gap_at(list, first + i),
      )
    }
}

spec fn is_packed(words: [u32], skips: [Skip], tail: [u32], list: [u32]) -> Bool {
  rise(list)
    and block_size * skips.size <= list.size
    and tail == list[block_size * skips.size..]
    and every block, skip in skips { has_block(words, skip, list, block) }
}

pub proof fn empty_list_is_packed(words: Words) { claim words.has_list([], [], []) }

pub proof fn tail_grows(words: Words, skips: [Skip], tail: [u32], list: [u32], position: u32) {
  require words.has_list(skips, tail, list), every earlier in list { earlier < position }
  claim words.has_list(skips, tail + [position], list + [position])
}

pub proof fn lists_stay_packed(
  earlier: Words,
  words: Words,
  skips: [Skip],
  tail: [u32],
  list: [u32],
) {
  require earlier.has_list(skips, tail, list), words.extends(earlier)
  claim words.has_list(skips, tail, list)

  prove every block, skip in skips { has_block(words.words, skip, list, block) } by {
    prove every i in 0..block_size {
      has_gap(
        words.words,
        i % lanes,
        row_start(rows * skip.start, skip.width, i / lanes),
        skip.width,
        gap_at(list, block_size * block + i),
      )
    } by {
      start = row_start(rows * skip.start, skip.width, i / lanes)
      gap = gap_at(list, block_size * block + i)
      gap_stays(
        earlier.words,
        words.words,
        rows * earlier.total_width,
        i % lanes,
        start,
        skip.width,
        gap,
      )
    }
  }
}

proof fn gap_stays(
  was: [u32],
  now: [u32],
  end: Int,
  lane: Int,
  first: Int,
  width: Width,
  gap: u32,
) {
  require has_gap(was, lane, first, width, gap), agree_below(now, was, end)
  require 0 <= lane < lanes, 0 <= first <= end - width
  claim has_gap(now, lane, first, width, gap)
}

spec fn puts_row(was: [u32], now: [u32], bit: Int, gaps: Block, row: Int) -> Bool {
  at = bit / 32 * lanes
  0 <= row < rows
    and bit >= 0
    and at + 2 * lanes <= was.size
    and now.size == was.size
    and every i, word in now {
      word
        == if at <= i < at + lanes {
          was[i] | (gaps[row * lanes + i - at] <<% (bit % 32))
        } else if at + lanes <= i < at + 2 * lanes {
          (gaps[row * lanes + i - at - lanes] >> 1) >> (31 - bit % 32)
        } else {
          was[i]
        }
    }
}

proof fn row_is_written(
  was: [u32],
  now: [u32],
  first: Size,
  gaps: Block,
  row: Int,
  lane: Int,
  bit: Size,
) {
  require puts_row(was, now, first, gaps, row), is_clear_from(was, first), 0 <= lane < lanes

  spec gap = gaps[row * lanes + lane]
  claim lane_bit(now, lane, bit)
    == if bit < first { lane_bit(was, lane, bit) } else { has_bit(gap, bit - first) }

  prove bit < first or not lane_bit(was, lane, bit)
}

proof fn one_more_row(
  was: [u32],
  now: [u32],
  resumed: [u32],
  first: Lane32,
  width: Width,
  gaps: Block,
  row: Int,
  start: Size,
) {
  require puts_row(was, now, start, gaps, row), start == first + row * width
  require is_clear_from(was, start), agree_below(was, resumed, first)
  require has_rows(was, first, width, gaps, row), every gap in gaps { fits(gap, width) }
  claim is_clear_from(now, start + width) and agree_below(now, resumed, first)
  claim has_rows(now, first, width, gaps, row + 1)

  prove every lane in 0..lanes {
    every bit: Size { bit < start + width or not lane_bit(now, lane, bit) }
  }

  prove every lane in 0..lanes {
    every bit in 0..start { lane_bit(now, lane, bit) == lane_bit(was, lane, bit) }
  }

  prove every i in 0..(row + 1) * lanes {
    has_gap(now, i % lanes, row_start(first, width, i / lanes), width, gaps[i])
  } by {
    if i / lanes >= row {
      prove every bit in start..start + width {
        lane_bit(now, i % lanes, bit) == has_bit(gaps[i], bit - start)
      } by {
        row_is_written(was, now, start, gaps, row, i % lanes, bit)
      }
    }
  }
}

// Whether `packed` has the words from the block's first on, and then zeros.
spec fn resumes(words: [u32], packed: [u32], skip: Skip) -> Bool {
  packed.size == block_size + 2 * lanes
    and words.size <= skip.first_word() + lanes
    and every i, word in packed { word == (words.get(skip.first_word() + i) else 0) }
}

spec fn Skip.bits_before_word(self) -> Int { rows * Int(@start) / 32 * 32 }

proof fn resumed_bit(words: [u32], packed: [u32], skip: Skip, lane: Int, bit: Size) {
  require resumes(words, packed, skip), 0 <= lane < lanes
  claim lane_bit(packed, lane, bit) == lane_bit(words, lane, skip.bits_before_word() + bit)
}

proof fn resuming_is_clear(words: [u32], packed: [u32], skip: Skip) {
  require resumes(words, packed, skip), is_clear_from(words, rows * skip.start)
  claim is_clear_from(packed, skip.first_bit())

  prove every lane in 0..lanes {
    every bit: Size { bit < skip.first_bit() or not lane_bit(packed, lane, bit) }
  } by {
    if bit < 1024 { resumed_bit(words, packed, skip, lane, bit) }
  }
}

spec fn appends(was: [u32], now: [u32], packed: [u32], skip: Skip) -> Bool {
  skip.first_word() <= was.size
    and skip.word_count() <= packed.size
    and now == was[..skip.first_word()] + packed[..skip.word_count()]
}

proof fn appended_bit(was: [u32], now: [u32], packed: [u32], skip: Skip, lane: Int, bit: Size) {
  require appends(was, now, packed, skip), 0 <= lane < lanes

  spec own = bit - skip.bits_before_word()
  claim lane_bit(now, lane, bit)
    == if own < 0 {
      lane_bit(was, lane, bit)
    } else {
      own / 32 * lanes < skip.word_count() and lane_bit(packed, lane, own)
    }
}

proof fn packed_is_appended(
  was: [u32],
  now: [u32],
  resumed: [u32],
  packed: [u32],
  skip: Skip,
  gaps: Block,
) {
  spec start = rows * skip.start
  spec width = skip.width

  require resumes(was, resumed, skip), appends(was, now, packed, skip)
  require agree_below(packed, resumed, skip.first_bit()),
    is_clear_from(packed, skip.first_bit() + rows * width)
  require has_rows(packed, skip.first_bit(), width, gaps, rows)

  claim is_clear_from(now, start + rows * width) and agree_below(now, was, start)
  claim has_rows(now, start, width, gaps, rows)

  prove every lane in 0..lanes {
    every bit: Size { bit < start + rows * width or not lane_bit(now, lane, bit) }
  } by {
    appended_bit(was, now, packed, skip, lane, bit)
  }

  prove every lane in 0..lanes {
    every bit in 0..start { lane_bit(now, lane, bit) == lane_bit(was, lane, bit) }
  } by {
    appended_bit(was, now, packed, skip, lane, bit)
  }

  prove every i in 0..block_size {
    has_gap(now, i % lanes, row_start(start, width, i / lanes), width, gaps[i])
  } by {
    first = row_start(start, width, i / lanes)
    prove every bit in first..first + width {
      lane_bit(now, i % lanes, bit) == has_bit(gaps[i], bit - first)
    } by {
      appended_bit(was, now, packed, skip, i % lanes, bit)
    }
  }
}

proof fn block_is_added(
  was: Words,
  now: Words,
  skips: [Skip],
  skip: Skip,
  tail: [u32],
  gaps: Block,
  list: [u32],
) {
  require was.has_list(skips, tail, list), now.extends(was), tail.size == block_size
  require skip.start + skip.width == now.total_width, skip.last == list[list.size - 1]
  require has_rows(now.words, rows * skip.start, skip.width, gaps, rows)
  require every i in 0..block_size { gaps[i] == gap_at(list, block_size * skips.size + i) }
  claim now.has_list(skips + [skip], [], list)

  lists_stay_packed(was, now, skips, tail, list)
}

spec fn field_at(words: [u32], lane: Int, bit: Int, width: Width) -> u32 {
  field(
    word_at(words, lane, bit / 32),
    word_at(words, lane, (bit + width - 1) / 32),
    max(bit, 0) % 32,
    width,
  )
}

proof fn same_bits(a: u32, b: u32) {
  require every k in 0..32 { has_bit(a, k) == has_bit(b, k) }
  claim a == b by bits
}

proof fn gap_reads_back(words: [u32], lane: Int, first: Size, width: Width, gap: u32) {
  require has_gap(words, lane, first, width, gap)
  claim field_at(words, lane, first, width) == gap

  same_bits(field_at(words, lane, first, width), gap)
}

// Whether each lane has the total of up to `count` gaps that end with its own.
spec fn are_sums(sums: [u32; lanes], list: [u32], first: Int, count: Int) -> Bool {
  every k in 0..lanes {
    sums[k] == previous(list, first + k + 1) - previous(list, first + max(k + 1 - count, 0))
  }
}

proof fn row_reads_back(list: Postings, block: Int, row: Int, gaps: [u32; lanes]) {
  require 0 <= block < list.skips.size, 0 <= row < rows

  spec skip = list.skips[block]

  require skip.first_word() + skip.word_count() <= list.words.size

  spec words = list.words[skip.first_word()..][..skip.word_count()]
  spec bit = skip.first_bit() + row * skip.width

  require every k in 0..lanes { gaps[k] == field_at(words, k, bit, skip.width) }

  claim are_sums(gaps, list.positions, block_size * block + row * lanes, 1)

  first = row_start(rows * skip.start, skip.width, row)
  prove every k in 0..lanes {
    gaps[k] == gap_at(list.positions, block_size * block + row * lanes + k)
  } by {
    i = row * lanes + k
    gap = gap_at(list.positions, block_size * block + i)
    gap_reads_back(list.words, k, first, skip.width, gap)
  }
}

spec fn adds_earlier(was: [u32; lanes], now: [u32; lanes], distance: Int) -> Bool {
  distance > 0 and every k in 0..lanes {
    now[k] == if k >= distance { was[k] +% was[k - distance] } else { was[k] }
  }
}

proof fn sums_double(was: [u32; lanes], now: [u32; lanes], list: [u32], first: Int, count: Int) {
  require are_sums(was, list, first, count), adds_earlier(was, now, count)
  claim are_sums(now, list, first, 2 * count)
}
