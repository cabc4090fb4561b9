// A query in all of its spellings.
import ./folded { Code }
import ./spans { Span }
import ./vocabulary { Spelling, Vocabulary, append_each }

// Spellings multiply with each word in a query. Where there would be more than this, the query is
// cut into pieces that are looked up apart. It only affects speed.
const spellings_per_piece = 16

// `spellings` has those of each piece in turn, and `piece_ends` says where each piece's end.
pub type Query { pub readonly spellings: List<Spelling>, piece_ends: List<Size> }
  where piece_ends.size > 0

pub fn Query.new(text: [Code], words: Vocabulary) -> Query {
  require text.size > 0

  var spellings = List<Spelling>(), piece_ends = List<Size>(), piece: List<Spelling> = [[]]
  for part in words.split(text) {
    if piece.size > 1 and part.size > 1 and piece.size * part.size > spellings_per_piece {
      spellings.append(replace(edit piece, [[]]))
      piece_ends.push(spellings.size)
    }

    append_each(edit piece, part)
  }

  spellings.append(piece)
  piece_ends.push(spellings.size)
  Query { spellings, piece_ends }
}

// Returns every occurrence of the query, in order of start. `starts_of` says where the spelling
// with a given number occurs.
pub fn Query.find(self, starts_of: fn(Size) -> List<u32>) -> List<Span> {
  var hits = @find_any(0, @piece_ends[0], starts_of)
  for piece in 1..@piece_ends.size {
    if hits.is_empty() { break }
    hits = spans.join(hits, @find_any(@piece_ends[piece - 1], @piece_ends[piece], starts_of))
  }

  hits
}

// Returns every occurrence of some of the spellings, in order of start.
fn Query.find_any(self, first: Size, end: Size, starts_of: fn(Size) -> List<u32>) -> List<Span> {
  var found = List<List<Span>>()
  for number in first..end {
    starts = starts_of(number)
    if not starts.is_empty() {
      found.push(spans.starting_at(starts, u32(@spellings[number].size)))
    }
  }

  spans.merge_all(found)
}
