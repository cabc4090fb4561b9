// Works out what to look up for a line, so that no search is made twice.
import ./kinds { Kinds }
import ./vocabulary { Spelling, Vocabulary }

// The spellings of each part of a query, and the terms that a recipe has if it has that query.
pub data Phrase { parts: List<List<Spelling>>, terms: List<Size> }

// Each term is given as the names that it stands for, apart from their kinds.
pub fn phrases_for(terms: [List<Spelling>], kinds: Kinds, vocabulary: Vocabulary) -> List<Phrase> {
  var terms_by_name = Map<Spelling, List<Size>>()
  for term, names in terms {
    for name in kinds.expand(names) { terms_by_name.get_or_insert(name, []).push(term) }
  }

  // Names that are read alike, such as 卵 and 玉子, are one query.
  var terms_by_query = Map<List<List<Spelling>>, List<Size>>()
  for name, numbers in terms_by_name {
    terms_by_query.get_or_insert(vocabulary.split(name), []).extend(numbers)
  }

  pooled(terms_by_query)
}

// Makes one phrase of the words that count for the same terms, as an ingredient's kinds do. That
// gives one match for each recipe, and not one for each kind in it.
fn pooled(terms_by_query: Map<List<List<Spelling>>, List<Size>>) -> List<Phrase> {
  var phrases = List<Phrase>(), pools = Map<List<Size>, Set<Spelling>>()
  for parts, terms in terms_by_query {
    if parts is [spellings] {
      pools.get_or_insert(terms, Set()).extend(spellings)
    } else {
      phrases.push(Phrase { parts, terms })
    }
  }

  for terms, spellings in pools { phrases.push(Phrase { parts: [spellings.keys()], terms }) }
  phrases
}
