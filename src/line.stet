// Finds the recipes that have all of a line's wanted terms and none of its unwanted ones.
import ./corpus { Corpus }
import ./finder { Workload, is_indexed_run }
import ./kinds { Kinds }
import ./matches { Match }
import ./phrases { phrases_for }
import ./query { Query }
import ./search { Search }
import ./sieve { Sieve }
import ./spans { Span }
import ./vocabulary { Spelling, Vocabulary }

pub type LineSearch {
  pub readonly corpus: read Corpus,
  searches: List<Search>,  // There's one for each phrase that the line stands for.
  sieve: Sieve,
}

// The terms have been folded.
pub fn LineSearch.new(
  corpus: Corpus,
  vocabulary: Vocabulary,
  kinds: Kinds,
  wanted: [Spelling],
  unwanted: [Spelling],
) -> LineSearch {
  phrases = phrases_for(wanted.map(term => [term]) + [unwanted.list()], kinds, vocabulary)
  LineSearch {
    corpus,
    searches: phrases.map(phrase => Search.new(corpus, Query.new(phrase.parts))),
    sieve: Sieve.new(wanted.size, phrases.map(phrase => phrase.terms)),
  }
}

pub fn LineSearch.matches_in(self, part: Span) -> List<Match> {
  @sieve.sift(@searches.map(search => search.matches_in(part)), @corpus.layout.cells)
}

pub fn LineSearch.waiting_matches(self) -> List<Match> {
  @sieve.sift(@searches.map(search => search.waiting_matches()), @corpus.layout.cells)
}

pub fn LineSearch.add_work(self, edit total: Workload) {
  for search in @searches { search.add_work(edit total) }
}
