// A rising list of positions, gap-coded in blocks, with a skip entry for each block.
//
// A block holds 128 positions, as 16 rows of 8 lanes. Each is stored as its gap from the position
// above it in its lane, and those of the first row as their gaps from the previous block's last.
// Every gap in a block takes as many bits as the widest. Each lane packs its gaps into 32-bit words
// of its own, lowest bit first, and the lanes' words are interleaved. So a whole row is unpacked
// and added up by a few vector instructions.
import ./gallop { gallop }

const lanes = 8
const rows = 16
const block_size = lanes * rows
const words_per_cache_line = 16

// How many blocks ahead an intersection fetches from memory.
const lookahead = 8

type Block = [u32; block_size]
type Width = u8 where 1 <= it <= 32

// Says where a block ends and how to unpack it, so that a search can pass it by unread.
type Skip { last: u32, first_word: u32, width: Width }

pub type Postings {
  skips: List<Skip>,
  words: List<u32>,
  tail: List<u32>,  // The newest positions wait here, as they are, until they fill a block.
}

pub fn Postings.new() -> Postings { Postings { skips: [], words: [], tail: [] } }

pub fn Postings.count(self) -> Int { @skips.size * block_size + @tail.size }

// Adds a position, which has to be greater than all that came before it.
pub inline fn Postings.push(edit self, position: u32) {
  @tail.push(position)
  if @tail.size == block_size { @pack_tail() }
}

simd fn Postings.pack_tail(edit self) {
  require @tail.size == block_size

  base = @base_of(@skips.size)
  var gaps = [u32(0); block_size], all_bits = u32(1)
  for i in 0..lanes { gaps[i] = @tail[i] - base }
  for i in lanes..block_size { gaps[i] = @tail[i] - @tail[i - lanes] }
  for gap in gaps { all_bits |= gap }

  width = all_bits.bit_width()
  @skips.push(Skip { last: @tail[block_size - 1], first_word: u32(@words.size), width: u8(width) })
  @tail.clear()

  var packed = [u32(0); block_size + lanes]
  for row in 0..rows {
    at = row * width / 32 * lanes
    shift = row * width % 32
    for k in 0..lanes { packed[at + k] |= gaps[row * lanes + k] <<% shift }
    for k in 0..lanes {
      packed[at + lanes + k] = (gaps[row * lanes + k] >> 1) >> (31 - shift)
    }
  }

  @words.extend(packed[..word_count(width)])
}

fn word_count(width: Int) -> Int { (rows * width + 31) / 32 * lanes }

// The position that the gaps in a block's first row are measured from.
fn Postings.base_of(self, block: Int) -> u32 {
  if block == 0 { 0 } else { @skips[block - 1].last }
}

inline fn Postings.unpack(self, block: Int, edit positions: Block) {
  skip = @skips[block]
  width = Int(skip.width)
  words = @words[skip.first_word..][..word_count(width)]
  mask = u32.max_value() >> (32 - width)
  var sums = [@base_of(block); lanes]
  for row in 0..rows {
    // A gap lies in one word or two. If it's one, that's read twice, and the mask drops the repeat.
    first_bit = row * width
    low = words[first_bit / 32 * lanes..][..lanes]
    high = words[(first_bit + width - 1) / 32 * lanes..][..lanes]
    shift = first_bit % 32

    // Each sum is a position that was pushed, so it never wraps.
    for k in 0..lanes {
      sums[k] = sums[k] +% (((low[k] >> shift) | ((high[k] <<% 1) <<% (31 - shift))) & mask)
    }

    for k in 0..lanes { positions[row * lanes + k] = sums[k] }
  }
}

// Appends all of the positions, in order.
pub simd fn Postings.append_to(self, edit out: List<u32>) {
  out.reserve(@count())
  var positions = [u32(0); block_size]
  for block in 0..@skips.size {
    @unpack(block, edit positions)
    out.extend(positions)
  }

  out.extend(@tail)
}

// Intersects in place: keeps each start for which this list has `start + offset`. The starts have
// to be in order. Only the blocks that could hold one are unpacked.
pub simd fn Postings.intersect(self, edit starts: List<u32>, offset: Size) {
  var positions = [u32(0); block_size]
  var next = 0, kept = 0
  blocks = @blocks_for(starts, offset)
  for turn, block in blocks {
    if blocks.get(turn + lookahead) is some(later) { @prefetch(later) }
    @unpack(block, edit positions)
    last = @skips[block].last
    while next < starts.size and starts[next] + offset <= last {
      start = starts[next]
      starts[kept] = start
      kept += Int(has(positions, u32(start + offset)))
      next += 1
    }
  }

  var at = 0
  while next < starts.size and at < @tail.size {
    start = starts[next]
    position = @tail[at]
    starts[kept] = start
    kept += Int(start + offset == position)
    next += Int(start + offset <= position)
    at += Int(start + offset >= position)
  }

  starts.truncate(kept)
}

// Returns, in order, the blocks in which `start + offset` would lie for any of the starts.
fn Postings.blocks_for(self, starts: [u32], offset: Size) -> List<Size> {
  var blocks = List<Size>(), block: Size = 0, reach = -1
  for start in starts {
    if start + offset <= reach { continue }
    block = gallop(@skips, block, skip => skip.last < start + offset)
    if block == @skips.size { break }
    blocks.push(block)
    reach = @skips[block].last
  }

  blocks
}

inline fn Postings.prefetch(self, block: Size) {
  skip = @skips[block]
  for word in 0..=word_count(skip.width) by words_per_cache_line {
    @words.prefetch(skip.first_word + word)
  }
}

// Comparing the whole block takes no branches, which makes it quicker than a search.
inline fn has(positions: Block, wanted: u32) -> Bool {
  var matches = u32(0)
  for position in positions {
    matches |= if position == wanted { 1 } else { 0 }
  }

  matches != 0
}
