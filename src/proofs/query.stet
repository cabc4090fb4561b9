// Why joining the hits of a query's pieces gives those of the whole query.
part of query

spec fn have_all_of(lists: [List<Span>], spellings: [Spelling], text: [Code], part: Span) -> Bool {
  (every list in lists { are_in_order(list) }) and every hit: Span {
    is_in_any(lists, hit)
      == (part.start <= hit.start < part.end and has_one_of(spellings, text, hit.start, hit.end))
  }
}

proof fn one_more_spelling(
  earlier: [List<Span>],
  lists: [List<Span>],
  starts: [u32],
  spellings: [Spelling],
  word: Spelling,
  text: [Code],
  part: Span,
) {
  require have_all_of(earlier, spellings, text, part),
    are_starts(starts, text, word, part.start, part.end)

  spec added = if starts.size == 0 { [] } else { lists.last() else [] }

  require lists == if starts.size == 0 { earlier } else { earlier + [added] }
  require added.size == starts.size,
    every at, span in added {
      span.start == starts[at] and span.end == starts[at] + word.size
    }

  claim have_all_of(lists, spellings + [word], text, part)
}

proof fn one_piece_spells(piece: List<Spelling>, text: [Code]) {
  claim every hit: Span {
    spells([piece], text, hit.start, hit.end) == has_one_of(piece, text, hit.start, hit.end)
  }
}

proof fn hits_go_on(
  firsts: [Span],
  seconds: [Span],
  hits: [Span],
  pieces: [List<Spelling>],
  last: List<Spelling>,
  text: [Code],
  part: Span,
) {
  require are_hits(firsts, pieces, text, part), are_hits(seconds, [last], text, part)
  require is_between_recipes(text, part.end), every piece in pieces { are_words(piece) }
  require are_in_order(hits),
    every hit: Span {
      hits.has(hit) == any first in firsts { continues(first, seconds, hit) }
    }

  claim are_hits(hits, pieces + [last], text, part)

  one_piece_spells(last, text)
  prove every hit: Span {
    hits.has(hit)
      == (part.start <= hit.start < part.end and spells(pieces + [last], text, hit.start, hit.end))
  } by {
    prove every middle in Int(hit.start)..=Int(hit.end) {
      if part.start <= hit.start < part.end
          and spells(pieces, text, hit.start, middle)
          and has_one_of(last, text, middle, hit.end) {
        hits.has(hit)
      }
    } by {
      // The first pieces can't reach the end mark that ends the part, so the last starts in it too.
      spelled_has_no_end_mark(pieces, text, hit.start, middle)
    }
  }
}
