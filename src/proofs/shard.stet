// How a shard's blocks and tails stand for a plain list for each pair.
part of shard

type Lists = SpecMap<Pair, List<u32>>

spec fn is_packed(
  pair: Pair,
  lists: Lists,
  end: Int,
  words: Words,
  skips: Map<Pair, List<Skip>>,
  tails: Tails,
) -> Bool {
  list = lists.get(pair) else []
  words.has_list(skips.get(pair) else [], tails.tail_of(pair) else [], list)
    and (list.size == 0 or tails.tail_of(pair) is not none)
    and list.size <= end
    and every position in list { position < end }
}

spec fn are_packed(
  lists: Lists,
  end: Int,
  words: Words,
  skips: Map<Pair, List<Skip>>,
  tails: Tails,
) -> Bool {
  opaque

  every pair: Pair { is_packed(pair, lists, end, words, skips, tails) }
}

spec fn are_seconds(seconds: Map<Code, List<Code>>, tails: Tails) -> Bool {
  opaque

  (every first: Code { are_different(seconds.get(first) else []) }) and every pair: Pair {
    (seconds.get(first_of(pair)) else []).has(second_of(pair)) == (tails.tail_of(pair) is not none)
  }
}

proof fn position_is_pushed(
  lists: Lists,
  end: Int,
  words: Words,
  skips: Map<Pair, List<Skip>>,
  was: Tails,
  now: Tails,
  pair: Pair,
  position: u32,
) {
  spec list = lists.get(pair) else []

  require are_packed(lists, end, words, skips, was), list.size <= end <= position
  require now.replaces(was, pair, (was.tail_of(pair) else []) + [position])

  spec longer = lists.with_entry(pair, list + [position])
  claim are_packed(longer, position + 1, words, skips, now)

  tail_grows(words, skips.get(pair) else [], was.tail_of(pair) else [], list, position)
}

proof fn same_pairs_have_same_seconds(seconds: Map<Code, List<Code>>, was: Tails, now: Tails) {
  require are_seconds(seconds, was),
    every pair: Pair { (now.tail_of(pair) is none) == (was.tail_of(pair) is none) }
  claim are_seconds(seconds, now)
}

proof fn second_is_added(
  earlier: Map<Code, List<Code>>,
  seconds: Map<Code, List<Code>>,
  was: Tails,
  now: Tails,
  pair: Pair,
) {
  require are_seconds(earlier, was), was.tail_of(pair) is none, now.replaces(was, pair, [])
  require every first: Code {
    (seconds.get(first) else [])
      == (earlier.get(first) else []) + if first == first_of(pair) { [second_of(pair)] } else { [] }
  }

  claim are_seconds(seconds, now)
}

spec fn position_count(lists: Lists) -> Int {
  opaque

  lists.entry_list().sum(entry => entry.value.size)
}

spec fn block_count(lists: Lists) -> Int {
  opaque

  claim block_size * result <= position_count(lists)

  lists.entry_list().sum(entry => entry.value.size / block_size)
}

proof fn counts_grow(lists: Lists, pair: Pair, position: u32) {
  spec list = (lists.get(pair) else []) + [position]

  require list.size <= Size.max_items()

  claim position_count(lists.with_entry(pair, list)) == position_count(lists) + 1
  claim block_count(lists.with_entry(pair, list))
    == block_count(lists) + Int(list.size % block_size == 0)
}
