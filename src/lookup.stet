// The lists that one word is found in. They're chosen once, and then read for each part of a
// search.
part proofs/lookup

import sorted/numbers { sort_u32s }
import ./folded { Code, are_starts, end_mark, is_between_recipes, is_word, occurs_at, rise }
import ./postings { Postings, those_in }
import ./spans { Span }

// The list of a pair, and where in the word that pair is.
pub data Probe { list: Postings, offset: Size }

pub type Lists =
  | character(List<Postings>)  // The lists of all the pairs that it begins.
  | word(List<Probe>)          // Its rarest pair comes first.
  | absent

pub type Lookup {
  lists: Lists,
  pub readonly text: ProofOnly<List<Code>>,
  pub readonly word: ProofOnly<List<Code>>,
}
  claim is_word(@word) and @lists.find(@word, @text)

pub fn Lookup.new(
  take lists: Lists,
  text: ProofOnly<List<Code>>,
  word: ProofOnly<List<Code>>,
) -> Lookup {
  proved require is_word(word) and lists.find(word, text)
  claim result.text == text and result.word == word

  Lookup { lists, text, word }
}

// Whether these lists are enough to find the word in the text.
pub spec fn Lists.find(self, word: [Code], text: [Code]) -> Bool {
  match self {
    :character(lists) => every start: u32 {
      times_listed(lists, start) == Int(occurs_at(text, word, start))
    }
    :word(probes) => probes.size > 0
      and (every probe in probes { probe.is_for(word, text) })
      and every at in 0..word.size { is_probed(probes, at) }
    :absent => every start: u32 { not occurs_at(text, word, start) }
  }
}

pub spec fn times_listed(lists: [Postings], position: u32) -> Int {
  lists.count(list => list.positions.has(position))
}

pub spec fn is_probed(probes: [Probe], at: Int) -> Bool {
  any probe in probes { probe.offset <= at <= probe.offset + 1 }
}

pub spec fn Probe.is_for(self, word: [Code], text: [Code]) -> Bool {
  @offset + 1 < word.size and is_list_of(@list, word[@offset], word[@offset + 1], text)
}

pub spec fn is_list_of(list: Postings, first: Code, second: Code, text: [Code]) -> Bool {
  opaque

  every position: Int {
    list.has_position(position)
      == (text.get(position) == first and text.get(position + 1) == second)
  }
}

// How many positions the word could start at. This only affects speed.
pub fn Lookup.candidate_count(self) -> Int {
  match @lists {
    :character(lists) => {
      var count = 0
      for list in lists { count = count.saturating_add(list.count()) }
      count
    }
    :word(probes) => probes[0].list.count()
    :absent => 0
  }
}

pub fn Lookup.list_count(self) -> Int {
  match @lists {
    :character(lists) => lists.size
    :word(probes) => probes.size
    :absent => 0
  }
}

// Returns every position at which the word starts, in order, within a run of whole texts.
// Occurrences may overlap.
pub simd fn Lookup.starts_in(self, part: Span) -> List<u32> {
  proved require is_between_recipes(@text, part.end)
  claim are_starts(result, @text, @word, part.start, part.end)

  match @lists {
    :character(lists) => union_in(lists, part)
    :word(probes) => {
      proof probes_find_word(probes, @word, @text, part)
      intersection_in(probes, part)
    }
    :absent => []
  }
}

inline fn union_in(lists: [Postings], part: Span) -> List<u32> {
  proved require every start: u32 { times_listed(lists, start) <= 1 }
  claim rise(result)
  claim every start: u32 {
    result.has(start) == (part.start <= start < part.end and times_listed(lists, start) > 0)
  }

  var starts = List<u32>()
  for at, list in lists {
    invariant every start: u32 {
      starts.count_of(start)
        == if part.start <= start < part.end { times_listed(lists[..at], start) } else { 0 }
    }

    proof each_is_there_once(list.positions, part.start, part.end)
    list.append_to(edit starts, part.start, part.end)
  }

  spec unsorted = starts
  sort_u32s(edit starts)
  proof sorted_ones_rise(unsorted, starts)
  starts
}

inline fn intersection_in(probes: [Probe], part: Span) -> List<u32> {
  proved require probes.size > 0
  claim rise(result) and every start: u32 {
    result.has(start) == passes(probes, probes.size, part, start)
  }

  var starts = List<u32>()
  rarest = probes[0]
  rarest.list.append_to(edit starts, part.start + rarest.offset, part.end)

  for at in 0..starts.size { starts[at] = u32(starts[at] - rarest.offset) }

  for turn in 1..probes.size {
    invariant rise(starts)
      and every start: u32 { starts.has(start) == passes(probes, turn, part, start) }

    probe = probes[turn]
    probe.list.intersect(edit starts, probe.offset)
  }

  starts
}
