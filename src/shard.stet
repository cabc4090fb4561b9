// The lists of some of the pairs. Shards share nothing, so each can be filled by a different core.
part proofs/shard

import ./folded { Code, code_bits }
import ./postings {
  Postings, Skip, Words, block_size, empty_list_is_packed, lists_stay_packed, tail_grows,
}
import ./tails { Pair, Tails, first_of, pair_of, second_of }

// A pair in the high bits, and in the low ones, its offset from some position.
pub type Entry = u64
pub const offset_bits = 64 - 2 * code_bits
pub type Offset = Int where 0 <= it < 1 << offset_bits

pub inline fn entry_of(pair: Pair, offset: Offset) -> Entry { (pair << offset_bits) | u64(offset) }
pub inline fn pair_in(entry: Entry) -> Pair { entry >> offset_bits }
pub inline fn offset_in(entry: Entry) -> u32 { u32(entry & ((1 << offset_bits) - 1)) }

pub type Shard {
  tails: Tails = Tails.new(),
  skips: Map<Pair, List<Skip>> = Map(),
  words: Words = Words.new(),
  seconds: Map<Code, List<Code>> = Map(),  // The codes that follow each code.
  lists: ProofOnly<Lists> = proof_only(Lists()),
  pub readonly end: ProofOnly<Size> = proof_only(0),  // This is past every position.
}
  claim are_packed(@lists, @end, @words, @skips, @tails) and are_seconds(@seconds, @tails)
  claim @tails.pair_count <= @end and position_count(@lists) <= @end
  claim @words.total_width <= 32 * block_count(@lists)

pub fn Shard.new() -> Shard {
  claim result.end == 0 and every pair: Pair { result.list_of(pair) == [] }

  words = Words.new()
  Shard { words }
}

pub spec fn Shard.list_of(self, pair: Pair) -> [u32] { @lists.get(pair) else [] }

pub spec fn entries_rise(entries: [Entry]) -> Bool {
  every j in 0..entries.size {
    every i in 0..j { offset_in(entries[i]) < offset_in(entries[j]) }
  }
}

// How many entries ahead their tails are fetched from memory. Slots are fetched twice as far ahead.
const lookahead = 16

// Adds entries whose offsets are from `start`.
pub simd fn Shard.add(edit self, entries: [Entry], start: u32) {
  proved require entries_rise(entries)
  proved require every entry in entries { @end <= start + offset_in(entry) < u32.max_value() }
  claim @adds(old self, entries, entries.size, start)

  for entry in entries.first_items(2 * lookahead) { @tails.prefetch_slot(pair_in(entry)) }

  for at, entry in entries {
    invariant @adds(old self, entries, at, start)

    if entries.get(at + 2 * lookahead) is some(later) { @tails.prefetch_slot(pair_in(later)) }
    if entries.get(at + lookahead) is some(sooner) { @tails.prefetch_tail(pair_in(sooner)) }
    @push(pair_in(entry), start + offset_in(entry))
  }
}

// Whether this has the earlier positions, and those of the first `count` entries.
pub spec fn Shard.adds(self, earlier: Shard, entries: [Entry], count: Int, start: Int) -> Bool {
  0 <= count <= entries.size
    and @end == (if count == 0 { earlier.end } else { start + offset_in(entries[count - 1]) + 1 })
    and every pair: Pair {
      every position: u32 {
        @list_of(pair).has(position)
          == (earlier.list_of(pair).has(position) or any at in 0..count {
            pair_in(entries[at]) == pair and start + offset_in(entries[at]) == position
          })
      }
    }
}

inline fn Shard.push(edit self, pair: Pair, position: u32) {
  proved require @end <= position
  claim @end == position + 1 and @list_of(pair) == (old self).list_of(pair) + [position]
  claim every other: Pair {
    other == pair or @list_of(other) == (old self).list_of(other)
  }

  spec list = @list_of(pair) + [position]
  prove is_packed(pair, @lists, @end, @words, @skips, @tails)
  slot = @tails.slot_of(pair) else { add_pair(edit @tails, edit @seconds, pair) }
  spec added = @tails
  @tails.push(slot, position, proof_only(pair))
  proof position_is_pushed(@lists, @end, @words, @skips, old @tails, @tails, pair, position)
  proof counts_grow(@lists, pair, position)
  @lists = proof_only(@lists.with_entry(pair, list))
  @end = proof_only(position + 1)

  if @tails.at(slot, proof_only(pair)).size == block_size {
    pack(edit @words, edit @skips, edit @tails, pair, slot, @lists, @end)
  }

  proof same_pairs_have_same_seconds(@seconds, added, @tails)
}

fn pack(
  edit words: Words,
  edit skips: Map<Pair, List<Skip>>,
  edit tails: Tails,
  pair: Pair,
  slot: Size,
  lists: ProofOnly<Lists>,
  end: ProofOnly<Size>,
) {
  proved require tails.place_of(pair) == slot and (tails.tail_of(pair) else []).size == block_size
  proved require are_packed(lists, end, words, skips, tails)
    and words.total_width + 32 <= u32.max_value()
  claim words.total_width <= old words.total_width + 32 and tails.pair_count == old tails.pair_count
  claim are_packed(lists, end, words, skips, tails) and tails.replaces(old tails, pair, [])

  words.pack(
    tails.at(slot, proof_only(pair)),
    edit skips.get_or_insert(pair, []),
    proof_only(lists.get(pair) else []),
  )
  tails.clear(slot, proof_only(pair))

  prove every other: Pair { is_packed(other, lists, end, words, skips, tails) } by {
    lists_stay_packed(
      old words,
      words,
      (old skips).get(other) else [],
      (old tails).tail_of(other) else [],
      lists.get(other) else [],
    )
  }
}

fn add_pair(edit tails: Tails, edit seconds: Map<Code, List<Code>>, pair: Pair) -> Size {
  proved require tails.place_of(pair) is none and are_seconds(seconds, tails)
  proved require tails.pair_count <= u32.max_value()
  claim tails.replaces(old tails, pair, []) and tails.place_of(pair) == result
  claim are_seconds(seconds, tails) and tails.pair_count == old tails.pair_count + 1

  seconds.get_or_insert(first_of(pair), []).push(second_of(pair))
  slot = tails.add(pair)
  proof second_is_added(old seconds, seconds, old tails, tails, pair)
  slot
}

pub fn Shard.postings(self, pair: Pair) -> Postings? {
  claim @list_of(pair) == if result is some(list) { list.positions } else { [] }

  tail = @tails.at(try @tails.slot_of(pair), proof_only(pair))
  skips = @skips.get(pair) else return @words.postings([], tail, proof_only(@list_of(pair)))
  @words.postings(skips, tail, proof_only(@list_of(pair)))
}

// Returns the codes that follow this one in some pair, once each.
pub fn Shard.seconds_of(self, first: Code) -> [Code] {
  claim are_different(result)
  claim every second: Code { result.has(second) or @list_of(pair_of(first, second)) == [] }

  seconds = @seconds.get(first) else return []
  for second in seconds { @tails.prefetch_slot(pair_of(first, second)) }
  seconds
}

pub spec fn are_different(codes: [Code]) -> Bool {
  every j in 0..codes.size {
    every i in 0..j { codes[i] != codes[j] }
  }
}
