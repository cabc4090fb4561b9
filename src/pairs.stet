// The positions of every pair of adjacent characters in a series of texts.
//
// The texts share one run of positions. Each is followed by an end mark, which takes a position of
// its own. So every character begins a pair, even the last, and no word runs into the next text.
import sorted/numbers { sort_u32s }
import ./cover { rarest_cover }
import ./folded { Code, end_mark }
import ./postings { Postings }

pub const max_positions = (1 << 32) - 1

pub type PairIndex {
  lists: Map<u64, Postings>,
  lists_by_first: Map<Code, List<Int>>,  // Where in `lists` each character's pairs are.
}

pub fn PairIndex.new() -> PairIndex { PairIndex { lists: Map(), lists_by_first: Map() } }

fn key_of(first: Code, second: u32) -> u64 { (u64(first) << 32) | second }

// Adds texts, each with its end mark. The first is at `start`, which is past all earlier ones.
pub fn PairIndex.add(edit self, texts: [Code], start: u32) {
  for at, first in texts {
    if first == end_mark { continue }
    key = key_of(first, texts[at + 1])
    list = @lists.position(key) else { @add_list(first, key) }
    @lists.value_at(list).push(start + u32(at))
  }
}

fn PairIndex.add_list(edit self, first: Code, key: u64) -> Int {
  list = @lists.position_or_insert(key, Postings.new())
  @lists_by_first.get_or_insert(first, []).push(list)
  list
}

// Returns every position at which the word starts, in order. Occurrences may overlap.
pub fn PairIndex.find(self, word: [Code]) -> List<u32> {
  require word.size > 0

  if word.size == 1 { return @find_char(word[0]) }

  var lists = List<Int>()
  for at in 1..word.size {
    list = @lists.position(key_of(word[at - 1], word[at])) else return []
    lists.push(list)
  }

  cover = rarest_cover(lists.map(list => @lists.value_at(list).count()))
  var starts = starts_before(@lists.value_at(lists[cover[0]]), cover[0])
  for offset in cover[1..] {
    @lists.value_at(lists[offset]).intersect(edit starts, offset)
  }

  starts
}

// Returns where a word would start if it had this list's pair at `offset`.
fn starts_before(list: Postings, offset: Size) -> List<u32> {
  var starts = List<u32>()
  list.append_to(edit starts)
  starts.remove_range(0, starts.partition_point(position => position < offset))
  for edit start in starts { start = u32(start - offset) }
  starts
}

fn PairIndex.find_char(self, char: Code) -> List<u32> {
  lists = @lists_by_first.get(char) else return []
  var positions = List<u32>()
  for list in lists { @lists.value_at(list).append_to(edit positions) }
  sort_u32s(edit positions)
  positions
}
