// The lists that one word is found in. They're chosen once, and then read for each part of a
// search.
import sorted/numbers { sort_u32s }
import ./postings { Postings }
import ./spans { Span }

// The list of a pair, and where in the word that pair is.
pub data Probe { list: Postings, offset: Size }

pub type Lookup =
  | character(List<Postings>)  // The lists of all the pairs that it begins.
  | word(List<Probe>)          // Its rarest pair comes first.
  | absent

// How many positions the word could start at.
pub fn Lookup.candidate_count(self) -> Int {
  match self {
    :character(lists) => lists.sum(list => list.count())
    :word(probes) => probes[0].list.count()
    :absent => 0
  }
}

pub fn Lookup.list_count(self) -> Int {
  match self {
    :character(lists) => lists.size
    :word(probes) => probes.size
    :absent => 0
  }
}

// Returns every position at which the word starts, in order, within a run of whole texts.
// Occurrences may overlap.
pub simd fn Lookup.starts_in(self, part: Span) -> List<u32> {
  var starts = List<u32>()
  match self {
    :character(lists) => {
      for list in lists { list.append_to(edit starts, part.start, part.end) }
      sort_u32s(edit starts)
    }
    :word(probes) => {
      rarest = probes[0]
      rarest.list.append_to(edit starts, part.start + rarest.offset, part.end)
      for edit start in starts { start = u32(start - rarest.offset) }
      for probe in probes[1..] { probe.list.intersect(edit starts, probe.offset) }
    }
    :absent => {}
  }

  starts
}
