// Why each pair's list has just the positions at which the text has that pair.
part of pairs

// Whether the pair is at this position, and belongs to this shard.
spec fn has_own_pair(text: [Code], position: Int, pair: Pair, own: Int) -> Bool {
  text.get(position) == first_of(pair)
    and text.get(position + 1) == second_of(pair)
    and first_of(pair) != end_mark
    and owner_of(pair) == own
}

spec fn owner_of(pair: Pair) -> Int {
  opaque

  claim 0 <= result < shard_count

  shard_of(pair)
}

// Whether the shard has just its own pairs, of those that start before `end`.
spec fn has_share(shard: Shard, own: Int, text: [Code], end: Int) -> Bool {
  opaque

  claim if result { shard.end <= end }

  shard.end <= end and every pair: Pair {
    every position: u32 {
      shard.list_of(pair).has(position)
        == (position < end and has_own_pair(text, position, pair, own))
    }
  }
}

// Whether the hand has just a shard's own pairs, of the `count` from `first` on.
spec fn is_hand(hand: [Entry], own: Int, text: [Code], first: Int, count: Int) -> Bool {
  opaque

  entries_rise(hand) and every entry: Entry {
    hand.has(entry)
      == (offset_in(entry) < count
        and has_own_pair(text, first + offset_in(entry), pair_in(entry), own))
  }
}

spec fn is_deal(hands: [List<Entry>], text: [Code], first: Int, count: Int) -> Bool {
  hands.size == shard_count and every own, hand in hands { is_hand(hand, own, text, first, count) }
}

spec fn are_deals(deals: [Deal], text: [Code]) -> Bool {
  opaque

  deals.size == text.size.ceil_div(deal_size)
    and every number, hands in deals { is_deal(hands, text, number * deal_size, deal_size) }
}

spec fn have_shares(shards: [Shard], text: [Code], end: Int) -> Bool {
  end <= text.size <= max_positions
    and shards.size == shard_count
    and every own, shard in shards { has_share(shard, own, text, end) }
}

proof fn entry_is_its_parts(entry: Entry, pair: Pair, offset: Offset) {
  claim (entry == entry_of(pair, offset)) == (pair_in(entry) == pair and offset_in(entry) == offset)
}

proof fn one_more_is_dealt(
  earlier: [Entry],
  hand: [Entry],
  own: Int,
  text: [Code],
  first: Size,
  at: Offset,
) {
  require is_hand(earlier, own, text, first, at), first + at + 1 < text.size

  spec pair = pair_of(text[first + at], text[first + at + 1])

  require hand
    == if text[first + at] != end_mark and owner_of(pair) == own {
      earlier + [entry_of(pair, at)]
    } else {
      earlier
    }

  claim is_hand(hand, own, text, first, at + 1)
}

proof fn hand_is_in_text(hand: [Entry], own: Int, text: [Code], start: Size, first: Size) {
  require start <= text.size, is_hand(hand, own, text[start..], first, deal_size)
  claim is_hand(hand, own, text, start + first, deal_size)
  claim entries_rise(hand) and every entry in hand { start + first + offset_in(entry) < text.size }
}

proof fn hand_is_added(
  earlier: Shard,
  shard: Shard,
  own: Int,
  hand: [Entry],
  text: [Code],
  first: u32,
) {
  require has_share(earlier, own, text, first), is_hand(hand, own, text, first, deal_size)
  require shard.adds(earlier, hand, hand.size, first), first <= text.size

  spec end = min(first + deal_size, text.size)
  claim has_share(shard, own, text, end)

  prove every entry in hand {
    offset_in(entry) < deal_size
      and has_own_pair(text, first + offset_in(entry), pair_in(entry), own)
  }

  prove every pair: Pair {
    every position: u32 {
      shard.list_of(pair).has(position)
        == (position < end and has_own_pair(text, position, pair, own))
    }
  } by {
    if first <= position < end and has_own_pair(text, position, pair, own) {
      entry = entry_of(pair, position - first)
      entry_is_its_parts(entry, pair, position - first)
    }
  }
}

proof fn list_has_pair(shard: Shard, text: [Code], first: Code, second: Code) {
  spec pair = pair_of(first, second)

  require has_share(shard, owner_of(pair), text, text.size),
    first != end_mark,
    text.size <= max_positions

  claim every position: Int {
    (any other in shard.list_of(pair) { other == position })
      == (text.get(position) == first and text.get(position + 1) == second)
  }
}

spec fn next_code(text: [Code], position: Int) -> Code { text.get(position + 1) else 0 }

// Whether these are the lists of the pairs from `first` that are in earlier shards, or are in this
// one and have one of the seconds.
spec fn lists_some(
  lists: [Postings],
  text: [Code],
  first: Code,
  own: Int,
  seconds: [Code],
) -> Bool {
  opaque

  every position: u32 {
    times_listed(lists, position) == Int(is_listed(text, position, first, own, seconds))
  }
}

spec fn is_listed(text: [Code], position: Int, first: Code, own: Int, seconds: [Code]) -> Bool {
  owner = owner_of(pair_of(first, next_code(text, position)))
  text.get(position) == first
    and position + 1 < text.size
    and (owner < own or (owner == own and seconds.has(next_code(text, position))))
}

proof fn one_more_is_listed(
  earlier: [Postings],
  lists: [Postings],
  text: [Code],
  first: Code,
  shard: Shard,
  own: Int,
  seconds: [Code],
  second: Code,
) {
  spec list = shard.list_of(pair_of(first, second))

  require lists_some(earlier, text, first, own, seconds), not seconds.has(second)
  require has_share(shard, own, text, text.size), first != end_mark
  require every position: u32 {
    times_listed(lists, position) == times_listed(earlier, position) + Int(list.has(position))
  }

  claim lists_some(lists, text, first, own, seconds + [second])
}

proof fn shard_is_listed(
  lists: [Postings],
  text: [Code],
  first: Code,
  shard: Shard,
  own: Int,
  seconds: [Code],
) {
  require lists_some(lists, text, first, own, seconds),
    has_share(shard, own, text, text.size),
    first != end_mark
  require every second: Code {
    seconds.has(second) or shard.list_of(pair_of(first, second)) == []
  }

  claim lists_some(lists, text, first, own + 1, [])
}

// This is why a search for one character finds it even at the end of a recipe.
proof fn every_code_begins_a_pair(lists: [Postings], text: [Code], first: Code) {
  require lists_some(lists, text, first, shard_count, []),
    is_between_recipes(text, text.size),
    first != end_mark
  claim every position: u32 {
    times_listed(lists, position) == Int(text.get(position) == first)
  }
}
