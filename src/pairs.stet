// The positions of every pair of adjacent characters in a series of texts.
//
// The texts share one run of positions. Each is followed by an end mark, which takes a position of
// its own. So every character begins a pair, even the last, and no word runs into the next text.
part proofs/pairs

import parallel
import ./cover { covers, rarest_cover }
import ./folded { Code, end_mark, is_between_recipes, is_word, occurs_at }
import ./lookup { Lists, Lookup, Probe, is_list_of, is_probed, times_listed }
import ./postings { Postings }
import ./shard { Entry, Offset, Shard, entries_rise, entry_of, offset_in, pair_in }
import ./tails { Pair, first_of, pair_of, second_of, shard_count, shard_of }

pub const max_positions = (1 << 32) - 1

pub type PairIndex { shards: List<Shard>, pub readonly text: ProofOnly<List<Code>> }
  claim have_shares(@shards, @text, @text.size) and is_between_recipes(@text, @text.size)

pub fn PairIndex.new() -> PairIndex {
  claim result.text == []

  PairIndex { shards: List.filled(shard_count, Shard.new()), text: proof_only([]) }
}

// A core deals this many positions out to the shards at a time.
const deal_size = 1 << 15

// Fewer positions than this aren't worth waking other cores for.
const fewest_to_share = 2048

// The entries that belong to each shard.
type Deal = List<List<Entry>>

// Adds texts, each with its end mark. The first is at `start`, where the earlier ones ended.
pub fn PairIndex.add(edit self, texts: [Code], start: u32) {
  proved require start == @text.size and start + texts.size <= max_positions
  proved require is_between_recipes(texts, texts.size)
  claim @text == old @text + texts

  all: ProofOnly<List<Code>> = proof_only(@text + texts)

  deals = deal_all(texts)
  if texts.size < fewest_to_share {
    fill_in_turn(edit @shards, deals, start, all)
  } else {
    fill_together(edit @shards, deals, start, all)
  }

  @text = all
}

fn deal_all(texts: [Code]) -> List<Deal> {
  claim are_deals(result, texts)

  if 0 < texts.size <= deal_size { return [deal(texts, 0)] }
  parallel.filled_by(texts.size.ceil_div(deal_size), number => deal(texts, number))
}

fn fill_in_turn(edit shards: [Shard], deals: [Deal], start: u32, text: ProofOnly<List<Code>>) {
  proved require have_shares(shards, text, start) and are_deals(deals, text[start..])
  claim have_shares(shards, text, text.size)

  for own in 0..shards.size { add_hands(edit shards[own], own, deals, start, text) }
}

fn fill_together(edit shards: [Shard], deals: [Deal], start: u32, text: ProofOnly<List<Code>>) {
  proved require have_shares(shards, text, start) and are_deals(deals, text[start..])
  claim have_shares(shards, text, text.size)

  shards.parallel_each((own, edit shard) => add_hands(edit shard, own, deals, start, text))
}

fn add_hands(edit shard: Shard, own: Size, deals: [Deal], start: u32, text: ProofOnly<List<Code>>) {
  proved require own < shard_count and start <= text.size <= max_positions
  proved require has_share(shard, own, text, start) and are_deals(deals, text[start..])
  claim has_share(shard, own, text, text.size)

  for number, hands in deals {
    spec earlier = shard
    first = start + u32(number * deal_size)
    proof hand_is_in_text(hands[own], own, text, start, number * deal_size)
    shard.add(hands[own], first)
    proof hand_is_added(earlier, shard, own, hands[own], text, first)
  }
}

// Deals out one core's share of the positions.
simd fn deal(texts: [Code], number: Size) -> Deal {
  proved require number * deal_size < texts.size
  claim is_deal(result, texts, number * deal_size, deal_size)

  spec first = number * deal_size
  codes = texts[number * deal_size..].first_items(deal_size + 1)
  var hands = List.filled(shard_count, List<Entry>())
  for edit hand in hands { hand.reserve_exact(2 * codes.size / shard_count) }

  for at in 0..codes.size - 1 {
    invariant is_deal(hands, texts, first, at)

    spec earlier = hands
    if codes[at] != end_mark {
      pair = pair_of(codes[at], codes[at + 1])
      hands[shard_of(pair)].push(entry_of(pair, at))
    }

    prove every own, hand in hands { is_hand(hand, own, texts, first, at + 1) } by {
      one_more_is_dealt(earlier[own], hand, own, texts, first, at)
    }
  }

  hands
}

pub fn PairIndex.look_up(self, word: [Code]) -> Lookup {
  from self
  require word.size > 0
  proved require is_word(word)
  claim result.word == word and result.text == @text

  Lookup.new(
    if word is [only] { :character(@lists_from(only)) } else { @lists_for(word) },
    @text,
    proof_only(word),
  )
}

// Returns the list of each pair that begins with the code.
fn PairIndex.lists_from(self, first: Code) -> List<Postings> {
  proved require first != end_mark
  claim every position: u32 {
    times_listed(result, position) == Int(@text.get(position) == first)
  }

  var lists = List<Postings>()
  for own, shard in @shards {
    invariant lists_some(lists, @text, first, own, [])

    seconds = shard.seconds_of(first)
    for at, second in seconds {
      invariant lists_some(lists, @text, first, own, seconds[..at])

      spec earlier = lists
      if shard.postings(pair_of(first, second)) is some(list) { lists.push(list) }
      prove seconds[..at + 1] == seconds[..at] + [second] and not seconds[..at].has(second)
      proof one_more_is_listed(earlier, lists, @text, first, shard, own, seconds[..at], second)
    }

    proof shard_is_listed(lists, @text, first, shard, own, seconds)
  }

  proof every_code_begins_a_pair(lists, @text, first)
  lists
}

fn PairIndex.lists_for(self, word: [Code]) -> Lists {
  from self
  proved require is_word(word) and word.size > 1
  claim result.find(word, @text)

  var lists = List<Postings>()
  for at in 0..word.size - 1 {
    invariant lists.size == at
      and every i, list in lists { is_list_of(list, word[i], word[i + 1], @text) }

    list = @list_of(word[at], word[at + 1]) else return :absent

    lists.push(list)
  }

  cover = rarest_cover(lists.map(list => list.count()))
  probes = cover.map(offset => Probe { list: lists[offset], offset })
  :word(probes)
}

fn PairIndex.list_of(self, first: Code, second: Code) -> Postings? {
  proved require first != end_mark
  claim if result is some(list) {
    is_list_of(list, first, second, @text)
  } else {
    every position: Int {
      @text.get(position) != first or @text.get(position + 1) != second
    }
  }

  pair = pair_of(first, second)
  proof list_has_pair(@shards[shard_of(pair)], @text, first, second)
  @shards[shard_of(pair)].postings(pair)
}
