// What a search has to return, with no index. Only claims use this.
//
// A query is given as the spellings of each of its parts in turn.
import ./corpus { Corpus }
import ./spans { Span }
import ./vocabulary { Spelling, spells }

pub spec fn is_hit(span: Span, query: [List<Spelling>], corpus: Corpus) -> Bool {
  spells(query, corpus.text, span.start, span.end)
}
