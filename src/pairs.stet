// The positions of every pair of adjacent characters in a series of texts.
//
// The texts share one run of positions. Each is followed by an end mark, which takes a position of
// its own. So every character begins a pair, even the last, and no word runs into the next text.
import parallel
import sorted/numbers { sort_u32s }
import ./cover { rarest_cover }
import ./folded { Code, end_mark }
import ./postings { Postings }
import ./shard { Entry, Shard, entry_of, pair_of, shard_count, shard_of }

pub const max_positions = (1 << 32) - 1

pub type PairIndex { shards: List<Shard> }

pub fn PairIndex.new() -> PairIndex { PairIndex { shards: List.filled(shard_count, Shard.new()) } }

// A core deals this many positions out to the shards at a time.
const deal_size = 1 << 15

// Adds texts, each with its end mark. The first is at `start`, which is past all earlier ones.
pub fn PairIndex.add(edit self, texts: [Code], start: u32) {
  deals = parallel.filled_by(texts.size.ceil_div(deal_size), number => {
    deal(texts[number * deal_size..].first_items(deal_size + 1))
  })

  @shards.parallel_each((own, edit shard) => {
    for number, hands in deals { shard.add(hands[own], start + u32(number * deal_size)) }
  })
}

// Returns the pairs that belong to each shard.
simd fn deal(codes: [Code]) -> List<List<Entry>> {
  var hands = List.filled(shard_count, List<Entry>())
  for edit hand in hands { hand.reserve_exact(2 * codes.size / shard_count) }
  for at in 0..codes.size - 1 {
    if codes[at] == end_mark { continue }
    pair = pair_of(codes[at], codes[at + 1])
    hands[shard_of(pair)].push(entry_of(pair, at))
  }

  hands
}

// Returns every position at which the word starts, in order. Occurrences may overlap.
pub fn PairIndex.find(self, word: [Code]) -> List<u32> {
  require word.size > 0

  if word.size == 1 { return @find_char(word[0]) }

  var lists = List<Postings>()
  for at in 1..word.size {
    pair = pair_of(word[at - 1], word[at])
    lists.push(@shards[shard_of(pair)].postings(pair) else return [])
  }

  cover = rarest_cover(lists.map(list => list.count()))
  var starts = starts_before(lists[cover[0]], cover[0])
  for offset in cover[1..] { lists[offset].intersect(edit starts, offset) }
  starts
}

// Returns where a word would start if it had this list's pair at `offset`.
fn starts_before(list: Postings, offset: Size) -> List<u32> {
  var starts = List<u32>()
  list.append_to(edit starts)
  starts.remove_range(0, starts.partition_point(position => position < offset))
  for edit start in starts { start = u32(start - offset) }
  starts
}

fn PairIndex.find_char(self, char: Code) -> List<u32> {
  var positions = List<u32>()
  for shard in @shards {
    for list in shard.postings_from(char) { list.append_to(edit positions) }
  }

  sort_u32s(edit positions)
  positions
}
