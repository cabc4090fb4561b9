// A query in all of its spellings.
import ./folded { Code }
import ./spans { Span }
import ./vocabulary { Spelling, Vocabulary, append_each }

// Spellings multiply with each word in a query. Where there would be more than this, the query is
// cut into pieces that are looked up apart. It only affects speed.
const spellings_per_piece = 16

// Each piece is a list of its spellings.
pub type Query { pieces: List<List<Spelling>> } where pieces.size > 0

pub fn Query.new(text: [Code], words: Vocabulary) -> Query {
  require text.size > 0

  var pieces = List<List<Spelling>>(), piece: List<Spelling> = [[]]
  for part in words.split(text) {
    if piece.size > 1 and part.size > 1 and piece.size * part.size > spellings_per_piece {
      pieces.push(replace(edit piece, [[]]))
    }

    append_each(edit piece, part)
  }

  pieces.push(piece)
  Query { pieces }
}

// Returns every occurrence of every spelling, in order of start, given where each one starts.
pub fn Query.find(self, starts_of: fn([Code]) -> List<u32>) -> List<Span> {
  var hits = find_all(@pieces[0], starts_of)
  for piece in @pieces[1..] {
    if hits.is_empty() { break }
    hits = spans.join(hits, find_all(piece, starts_of))
  }

  hits
}

// Returns every occurrence of each of the words, in order of start.
fn find_all(words: [Spelling], starts_of: fn([Code]) -> List<u32>) -> List<Span> {
  var found = List<Span>()
  for word in words {
    found.append(starts_of(word).map(start => Span { start, end: u32(start + word.size) }))
  }

  if words.size > 1 { found.sort_by_int(span => span.start) }
  found
}
