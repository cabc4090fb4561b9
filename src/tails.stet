// Each pair's newest positions, which wait as they are until they fill a block. This is a hash
// table that, unlike a Map, can be fetched from memory ahead of its use.
import ./folded { Code, code_bits }

// Two adjacent codes.
pub type Pair = u64 where it < 1 << (2 * code_bits)

pub inline fn pair_of(first: Code, second: Code) -> Pair {
  claim first_of(result) == first and second_of(result) == second

  (u64(first) << code_bits) | second
}

pub inline fn first_of(pair: Pair) -> Code { u32(pair >> code_bits) }
pub inline fn second_of(pair: Pair) -> Code { u32(pair & ((1 << code_bits) - 1)) }

// The top bits of a pair's hash choose its shard, and the next ones its slot.
const shard_bits = 5
pub const shard_count = 1 << shard_bits

inline fn hash_of(pair: u64) -> u64 { pair *% 0x9e37_79b9_7f4a_7c15 }

pub inline fn shard_of(pair: Pair) -> Int { Int(hash_of(pair) >> (64 - shard_bits)) }

pub inline fn home_of(pair: u64, home_count: Size) -> Int {
  claim 0 <= result <= home_count

  Int((hash_of(pair) <<% shard_bits).mul_high(u64(home_count)))
}

type Slot { pair: u64 = vacant, tail: List<u32> = [] }

const vacant = u64.max_value()

// A pair's slot is one of this many from its home on. If all are taken, it goes after the others.
// So a recipe that's written to make pairs collide can't make the table slow.
pub const reach = 32

pub type Tails {
  slots: List<Slot> = List.filled(reach, Slot {}),
  home_count: Size = 0,
  // The slots that are out of reach of their homes.
  pub readonly displaced: Map<u64, Size> = Map(),
  pub readonly pair_count: Size = 0,
  places: ProofOnly<SpecMap<u64, Size>> = proof_only(SpecMap<u64, Size>()),  // Each pair's slot.
} where slots.size >= home_count + reach
  claim every at, slot in @slots { slot.pair == vacant or @places.get(slot.pair) == at }
  claim every pair: u64 {
    not @displaced.has(pair) or @places.get(pair) == @displaced.get(pair)
  }
  claim every pair: u64 {
    if @places.get(pair) is some(at) {
      pair != vacant
        and at < @slots.size
        and @slots[at].pair == pair
        and can_reach(@slots, home_for(pair, @home_count), at, @displaced.has(pair))
    }
  }

spec fn home_for(pair: u64, home_count: Size) -> Int {
  opaque

  claim 0 <= result <= home_count

  home_of(pair, home_count)
}

// Whether a search from this home meets no vacant slot on its way to the one at `at`.
spec fn can_reach(slots: [Slot], home: Int, at: Int, is_displaced: Bool) -> Bool {
  end = if is_displaced { home + reach } else { at }
  (is_displaced or home <= at < home + reach)
    and every passed in home..end { slots.get(passed) is some(slot) and slot.pair != vacant }
}

pub fn Tails.new() -> Tails {
  claim result.pair_count == 0 and every pair: u64 { result.tail_of(pair) is none }

  Tails {}
}

pub spec fn Tails.place_of(self, pair: u64) -> Size? { @places.get(pair) }

pub spec fn Tails.tail_of(self, pair: u64) -> [u32]? {
  opaque

  claim (result is none) == (@place_of(pair) is none)

  @slots[try @places.get(pair)].tail
}

pub inline fn Tails.prefetch_slot(self, pair: Pair) { @slots.prefetch(home_of(pair, @home_count)) }

// This fetches the end of the tail that's most likely to be the pair's.
pub inline fn Tails.prefetch_tail(self, pair: Pair) {
  likely = @slots[home_of(pair, @home_count)].tail
  likely.prefetch(likely.size)
}

pub inline fn Tails.slot_of(self, pair: Pair) -> Size? {
  claim result == @place_of(pair)

  home = home_of(pair, @home_count)
  if @slots[home].pair == pair { return home }
  for slot in home..home + reach {
    if @slots[slot].pair == pair { return slot }
    if @slots[slot].pair == vacant { return none }
  }

  try @displaced.get(pair)
}

pub inline fn Tails.at(self, slot: Size, pair: ProofOnly<Pair>) -> [u32] {
  proved require @place_of(pair) == slot
  claim @tail_of(pair) == result

  @slots[slot].tail
}

pub inline fn Tails.push(edit self, slot: Size, position: u32, pair: ProofOnly<Pair>) {
  proved require @place_of(pair) == slot
  claim @replaces(old self, pair, ((old self).tail_of(pair) else []) + [position])
  claim @place_of(pair) == slot and @pair_count == old @pair_count

  @slots[slot].tail.push(position)
}

pub fn Tails.clear(edit self, slot: Size, pair: ProofOnly<Pair>) {
  proved require @place_of(pair) == slot
  claim @replaces(old self, pair, []) and @pair_count == old @pair_count

  @slots[slot].tail.clear()
}

// Whether the pair now has this tail, and every other pair is as it was.
pub spec fn Tails.replaces(self, earlier: Tails, pair: u64, tail: [u32]) -> Bool {
  @tail_of(pair) == tail
    and every other: u64 { other == pair or @tail_of(other) == earlier.tail_of(other) }
}

// Gives a new pair an empty tail, and returns its slot.
pub fn Tails.add(edit self, pair: Pair) -> Size {
  proved require @place_of(pair) is none and @pair_count <= u32.max_value()
  claim @replaces(old self, pair, []) and @place_of(pair) == result
  claim @pair_count == old @pair_count + 1

  if 3 * (@pair_count + 1) > 2 * @home_count { @grow(5 * (@pair_count + 1) / 2) }
  slot = @settle(Slot { pair })
  @pair_count += 1
  slot
}

fn Tails.grow(edit self, home_count: Size) {
  claim @pair_count == old @pair_count
    and every pair: u64 { @tail_of(pair) == (old self).tail_of(pair) }

  slots = List.filled(home_count + reach, Slot {})
  earlier = replace(edit self, Tails { slots, home_count, pair_count: @pair_count })
  for at, slot in take earlier.slots {
    invariant @pair_count == old @pair_count
    invariant every pair: u64 {
      @tail_of(pair)
        == if (old self).place_of(pair) is some(place) and place < at {
          (old self).tail_of(pair)
        } else {
          none
        }
    }

    if slot.pair != vacant {
      prove (old self).place_of(slot.pair) == at
        and (old self).tail_of(slot.pair) == slot.tail
        and @tail_of(slot.pair) is none
      _ = @settle(slot)
    }
  }
}

// Puts a slot in the table, and returns where.
fn Tails.settle(edit self, take slot: Slot) -> Size {
  proved require slot.pair != vacant and @place_of(slot.pair) is none
  claim @replaces(old self, slot.pair, slot.tail) and @place_of(slot.pair) == result
  claim @pair_count == old @pair_count

  home = home_of(slot.pair, @home_count)
  prove home == home_for(slot.pair, @home_count)
  for at in home..home + reach {
    invariant identical(self, old self)
      and every passed in home..at { @slots[passed].pair != vacant }

    if @slots[at].pair != vacant { continue }
    @places = proof_only(@places.with_entry(slot.pair, at))
    @slots[at] = slot
    return at
  }

  @places = proof_only(@places.with_entry(slot.pair, @slots.size))
  @displaced[slot.pair] = @slots.size
  @slots.push(slot)
  @slots.size - 1
}
