// The lists of some of the pairs. Shards share nothing, so each can be filled by a different core.
import ./folded { Code, code_bits }
import ./postings { Postings, Skip, Words, block_size }

// Two adjacent codes.
pub type Pair = u64

pub inline fn pair_of(first: Code, second: Code) -> Pair { (u64(first) << code_bits) | second }

// A pair in the high bits, and in the low ones, its offset from some position.
pub type Entry = u64
pub const offset_bits = 64 - 2 * code_bits

pub inline fn entry_of(pair: Pair, offset: Size) -> Entry { (pair << offset_bits) | u64(offset) }

// The top bits of a pair's hash choose its shard, and the next ones its slot.
const shard_bits = 5
pub const shard_count = 1 << shard_bits

inline fn hash_of(pair: Pair) -> u64 { pair *% 0x9e37_79b9_7f4a_7c15 }

pub inline fn shard_of(pair: Pair) -> Int { Int(hash_of(pair) >> (64 - shard_bits)) }

inline fn home_of(pair: Pair, home_count: Size) -> Int {
  Int((hash_of(pair) <<% shard_bits).mul_high(u64(home_count)))
}

// A pair's newest positions wait in `tail`, as they are, until they fill a block.
type Slot { pair: Pair = vacant, tail: List<u32> = [] }

const vacant = u64.max_value()

// A pair's slot is one of this many from its home on. If all are taken, it goes after the others.
// So a recipe that's written to make pairs collide can't make the table slow.
const reach = 32

// `slots` is a hash table that, unlike a Map, can be fetched from memory ahead of its use.
pub type Shard {
  slots: List<Slot> = List.filled(reach, Slot {}),
  home_count: Size = 0,
  displaced: Map<Pair, Size> = Map(),  // The slots that are out of reach of their homes.
  pair_count: Size = 0,
  skips: Map<Pair, List<Skip>> = Map(),
  words: Words = Words.new(),
  seconds: Map<Code, List<Code>> = Map(),  // The codes that follow each code.
}

pub fn Shard.new() -> Shard { Shard {} }

// How many entries ahead their tails are fetched from memory. Slots are fetched twice as far ahead.
const lookahead = 16

// Adds entries whose offsets are from `start`. Their positions have to rise, from call to call too.
pub simd fn Shard.add(edit self, entries: [Entry], start: u32) {
  for entry in entries.first_items(2 * lookahead) { @slots.prefetch(@home_for(entry)) }

  for at, entry in entries {
    if entries.get(at + 2 * lookahead) is some(later) { @slots.prefetch(@home_for(later)) }
    if entries.get(at + lookahead) is some(sooner) {
      likely = @slots[@home_for(sooner)].tail
      likely.prefetch(likely.size)
    }

    pair = entry >> offset_bits
    var slot = @home_for(entry)
    if @slots[slot].pair != pair {
      slot = @slot_of(pair) else { @add_pair(pair) }
    }

    @slots[slot].tail.push(start + u32(entry & ((1 << offset_bits) - 1)))
    if @slots[slot].tail.size == block_size { @pack(slot) }
  }
}

inline fn Shard.home_for(self, entry: Entry) -> Int { home_of(entry >> offset_bits, @home_count) }

fn Shard.pack(edit self, slot: Size) {
  edit full = @slots[slot]
  @words.pack(full.tail, edit @skips.get_or_insert(full.pair, []), proof_only([]))
  full.tail.clear()
}

inline fn Shard.slot_of(self, pair: Pair) -> Size? {
  home = home_of(pair, @home_count)
  for slot in home..home + reach {
    if @slots[slot].pair == pair { return slot }
    if @slots[slot].pair == vacant { return none }
  }

  try @displaced.get(pair)
}

fn Shard.add_pair(edit self, pair: Pair) -> Size {
  @seconds.get_or_insert(u32(pair >> code_bits), []).push(u32(pair & ((1 << code_bits) - 1)))
  @pair_count += 1
  if 3 * @pair_count > 2 * @home_count { @grow() }
  @settle(Slot { pair })
}

fn Shard.grow(edit self) {
  @home_count = 5 * @pair_count / 2
  @displaced.clear()
  earlier = replace(edit @slots, List.filled(@home_count + reach, Slot {}))
  for slot in take earlier {
    if slot.pair != vacant { _ = @settle(slot) }
  }
}

// Puts a slot in the table, and returns where.
fn Shard.settle(edit self, take slot: Slot) -> Size {
  home = home_of(slot.pair, @home_count)
  if @slots[home..home + reach].find_where(other => other.pair == vacant) is some(distance) {
    @slots[home + distance] = slot
    return home + distance
  }

  @displaced[slot.pair] = @slots.size
  @slots.push(slot)
  @slots.size - 1
}

pub fn Shard.postings(self, pair: Pair) -> Postings? {
  tail = @slots[try @slot_of(pair)].tail
  skips = @skips.get(pair) else return @words.postings([], tail, proof_only([]))
  @words.postings(skips, tail, proof_only([]))
}

// Returns the list of each pair that begins with the code.
pub fn Shard.postings_from(self, first: Code) -> List<Postings> {
  seconds = @seconds.get(first) else return []
  for second in seconds {
    @slots.prefetch(home_of(pair_of(first, second), @home_count))
  }

  seconds.map(second => @postings(pair_of(first, second)) else panic("the pair was added"))
}
