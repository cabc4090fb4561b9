// Finds the recipes that have all of a line's wanted terms and none of its unwanted ones.
import ./corpus { Corpus }
import ./finder { Workload, is_indexed_run }
import ./kinds { Kinds }
import ./matches { Match }
import ./query { Query }
import ./search { Search }
import ./sieve { Sieve }
import ./spans { Span }
import ./vocabulary { Spelling, Vocabulary }

pub type LineSearch {
  pub readonly corpus: read Corpus,
  searches: List<Search>,  // There's one for each phrase that the line stands for.
  sieve: Sieve,
}

// The terms have been folded.
pub fn LineSearch.new(
  corpus: Corpus,
  vocabulary: Vocabulary,
  kinds: Kinds,
  wanted: [Spelling],
  unwanted: [Spelling],
) -> LineSearch {
  // Any one unwanted term rules a recipe out, so together they make one last term.
  var terms_by_name = Map<Spelling, List<Size>>()
  for term in 0..wanted.size + 1 {
    for name in kinds.expand(if term < wanted.size { wanted[term..][..1] } else { unwanted }) {
      terms_by_name.get_or_insert(name, []).push(term)
    }
  }

  // Two names that are read alike, such as 卵 and 玉子, are one phrase.
  var terms_by_phrase = Map<List<List<Spelling>>, List<Size>>()
  for name, terms in terms_by_name {
    terms_by_phrase.get_or_insert(vocabulary.split(name), []).extend(terms)
  }

  LineSearch {
    corpus,
    searches: terms_by_phrase.map((phrase, _) => Search.new(corpus, Query.new(phrase))),
    sieve: Sieve { wanted_count: wanted.size, terms_by_phrase: terms_by_phrase.values() },
  }
}

pub fn LineSearch.matches_in(self, part: Span) -> List<Match> {
  @sieve.sift(@searches.map(search => search.matches_in(part)))
}

pub fn LineSearch.waiting_matches(self) -> List<Match> {
  @sieve.sift(@searches.map(search => search.waiting_matches()))
}

pub fn LineSearch.add_work(self, edit total: Workload) {
  for search in @searches { search.add_work(edit total) }
}
