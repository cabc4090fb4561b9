// The positions of every pair of adjacent characters in a series of texts.
//
// The texts share one run of positions. Each is followed by an end mark, which takes a position of
// its own. So every character begins a pair, even the last, and no word runs into the next text.
import parallel
import ./cover { rarest_cover }
import ./folded { Code, end_mark }
import ./lookup { Lookup, Probe }
import ./postings { Postings }
import ./shard { Entry, Shard, entry_of }
import ./tails { pair_of, shard_count, shard_of }

pub const max_positions = (1 << 32) - 1

pub type PairIndex { shards: List<Shard> }

pub fn PairIndex.new() -> PairIndex { PairIndex { shards: List.filled(shard_count, Shard.new()) } }

// A core deals this many positions out to the shards at a time.
const deal_size = 1 << 15

// Fewer positions than this aren't worth waking other cores for.
const fewest_to_share = 2048

// Adds texts, each with its end mark. The first is at `start`, which is past all earlier ones.
pub fn PairIndex.add(edit self, texts: [Code], start: u32) {
  if texts.size < fewest_to_share {
    for own, hand in deal(texts) { @shards[own].add(hand, start) }
    return
  }

  deals = parallel.filled_by(texts.size.ceil_div(deal_size), number => {
    deal(texts[number * deal_size..].first_items(deal_size + 1))
  })

  @shards.parallel_each((own, edit shard) => {
    for number, hands in deals { shard.add(hands[own], start + u32(number * deal_size)) }
  })
}

// Returns the pairs that belong to each shard.
simd fn deal(codes: [Code]) -> List<List<Entry>> {
  var hands = List.filled(shard_count, List<Entry>())
  for edit hand in hands { hand.reserve_exact(2 * codes.size / shard_count) }
  for at in 0..codes.size - 1 {
    if codes[at] == end_mark { continue }
    pair = pair_of(codes[at], codes[at + 1])
    hands[shard_of(pair)].push(entry_of(pair, at))
  }

  hands
}

pub fn PairIndex.look_up(self, word: [Code]) -> Lookup {
  require word.size > 0

  if word is [only] {
    return :character(
      @shards.flat_map(
        shard => shard.seconds_of(only).filter_map(second => shard.postings(pair_of(only, second)))
      )
    )
  }

  var lists = List<Postings>()
  for at in 1..word.size {
    pair = pair_of(word[at - 1], word[at])
    lists.push(@shards[shard_of(pair)].postings(pair) else return :absent)
  }

  cover = rarest_cover(lists.map(list => list.count()))
  :word(cover.map(offset => Probe { list: lists[offset], offset }))
}
