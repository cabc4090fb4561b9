// A query in all of its spellings.
part proofs/query

import ./batch { Batch, found_in_whole }
import ./folded { Code, are_starts, end_mark, is_between_recipes, is_word, occurs_at }
import ./lookup { Lookup }
import ./spans { Span, are_in_order, continues, is_in_any }
import ./vocabulary {
  Spelling, append_each, are_words, empty_part_adds_nothing, has_one_of, last_part_grows,
  one_more_part, spell_alike, spelled_has_no_end_mark, spells,
}

// Spellings multiply with each word in a query. Where there would be more than this, the query is
// cut into pieces that are looked up apart. It only affects speed.
const spellings_per_piece = 16

// This has the spellings of each piece.
pub type Query { pub readonly pieces: List<List<Spelling>> } where pieces.size > 0
  claim every piece in @pieces { are_words(piece) }

// `parts` has the spellings of each of the query's words.
pub fn Query.new(parts: [List<Spelling>]) -> Query {
  proved require parts.size > 0 and every part in parts { are_words(part) }
  claim spell_alike(result.pieces, parts)

  var pieces = List<List<Spelling>>(), piece: List<Spelling> = [[]]
  proof empty_part_adds_nothing([], [])
  for at, part in parts {
    invariant (every done in pieces { are_words(done) })
      and if at == 0 { piece == [[]] } else { are_words(piece) }

    if piece.size > 1 and part.size > 1 and piece.size > spellings_per_piece / part.size {
      pieces.push(replace(edit piece, [[]]))
    }

    spec heads = piece
    append_each(edit piece, part)
    proof last_part_grows(pieces, heads, piece, parts[..at], part)
  }

  pieces.push(piece)
  Query { pieces }
}

// A run of whole recipes to look in.
pub type Source =
  | indexed([List<Lookup>], Span)  // There's a lookup for each spelling of each piece.
  | waiting(read Batch)

pub spec fn Source.is_for(self, query: Query, text: [Code], part: Span) -> Bool {
  text.size <= u32.max_value() and is_between_recipes(text, part.end) and match self {
    :indexed(lookups, span) => span == part and are_lookups(lookups, query, text, part.end)
    :waiting(batch) => batch.start == part.start
      and part.start <= part.end
      and part.end == text.size
      and batch.codes == text[batch.start..]
  }
}

pub spec fn are_lookups(lookups: [List<Lookup>], query: Query, text: [Code], end: Int) -> Bool {
  lookups.size == query.pieces.size and every piece, spellings in query.pieces {
    lookups[piece].size == spellings.size and every at, lookup in lookups[piece] {
      lookup.word == spellings[at] and lookup.text.is_prefix_of(text) and end <= lookup.text.size
    }
  }
}

// Whether these are, in order of start, just the spans that start in the part and are spelled so.
pub spec fn are_hits(hits: [Span], pieces: [List<Spelling>], text: [Code], part: Span) -> Bool {
  opaque

  are_in_order(hits) and every hit: Span {
    hits.has(hit)
      == (part.start <= hit.start < part.end and spells(pieces, text, hit.start, hit.end))
  }
}

// Returns every occurrence of the query in the source, which is this part of the text.
pub fn Query.find(
  self,
  source: Source,
  text: ProofOnly<List<Code>>,
  part: ProofOnly<Span>,
) -> List<Span> {
  proved require source.is_for(self, text, part)
  claim are_hits(result, @pieces, text, part)

  var hits = @find_piece(0, source, text, part)
  for piece in 1..@pieces.size {
    spec firsts = hits
    if not hits.is_empty() {
      seconds = @find_piece(piece, source, text, part)
      hits = spans.join(hits, seconds)
      proof hits_go_on(firsts, seconds, hits, @pieces[..piece], @pieces[piece], text, part)
    }
  }

  hits
}

fn Query.find_piece(
  self,
  piece: Size,
  source: Source,
  text: ProofOnly<List<Code>>,
  part: ProofOnly<Span>,
) -> List<Span> {
  proved require piece < @pieces.size and source.is_for(self, text, part)
  claim are_hits(result, [@pieces[piece]], text, part)

  var found = List<List<Span>>()
  for at, spelling in @pieces[piece] {
    starts = @starts_of(piece, at, source, text, part)
    spec earlier = found
    if not starts.is_empty() { found.push(spans.starting_at(starts, u32(spelling.size))) }
    proof one_more_spelling(earlier, found, starts, @pieces[piece][..at], spelling, text, part)
  }

  proof one_piece_spells(@pieces[piece], text)
  spans.merge_all(found)
}

fn Query.starts_of(
  self,
  piece: Size,
  at: Size,
  source: Source,
  text: ProofOnly<List<Code>>,
  part: ProofOnly<Span>,
) -> List<u32> {
  proved require piece < @pieces.size
    and at < @pieces[piece].size
    and source.is_for(self, text, part)
  spec word = @pieces[piece][at]
  claim are_starts(result, text, word, part.start, part.end)

  match source {
    :indexed(lookups, span) => lookups[piece][at].starts_in(span)
    :waiting(batch) => batch.find(@pieces[piece][at])
  }
}
