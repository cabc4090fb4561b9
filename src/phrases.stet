// Works out what to look up for a line, so that no search is made twice.
part proofs/phrases

import ./folded { Code, is_word }
import ./kinds { Kinds }
import ./spans { Span }
import ./vocabulary { Spelling, Vocabulary, are_words, has_one_of, spells }

// The spellings of each part of a query, and the terms that a recipe has if it has that query.
pub data Phrase { parts: List<List<Spelling>>, terms: List<Size> }

pub spec fn is_sound(parts: [List<Spelling>], terms: [Size], term_count: Int) -> Bool {
  parts.size > 0
    and (every part in parts { are_words(part) })
    and terms.size > 0
    and every term in terms { term < term_count }
}

// Whether the span spells a phrase that counts for the term.
pub spec fn count_hit(phrases: [Phrase], term: Size, text: [Code], hit: Span) -> Bool {
  opaque

  any phrase in phrases {
    phrase.terms.has(term) and spells(phrase.parts, text, hit.start, hit.end)
  }
}

// Whether the span spells one of the names, or one of their kinds.
pub spec fn spells_any(
  names: [Spelling],
  kinds: Kinds,
  vocabulary: Vocabulary,
  text: [Code],
  hit: Span,
) -> Bool {
  opaque

  any name: Spelling {
    is_word(name)
      and kinds.any_stands_for(names, name)
      and vocabulary.split(name) returns _
      and spells(vocabulary.split(name), text, hit.start, hit.end)
  }
}

// Each term is given as the names that it stands for, apart from their kinds.
pub fn phrases_for(
  terms: [List<Spelling>],
  kinds: Kinds,
  vocabulary: Vocabulary,
  text: ProofOnly<List<Code>>,
) -> List<Phrase> {
  proved require every names in terms { are_words(names) }
  claim every phrase in result { is_sound(phrase.parts, phrase.terms, terms.size) }
  claim every term, names in terms {
    every hit: Span {
      count_hit(result, term, text, hit) == spells_any(names, kinds, vocabulary, text, hit)
    }
  }

  terms_by_query = by_query(by_name(terms, kinds), vocabulary, proof_only(terms.size), text)
  pooled(terms_by_query, proof_only(terms.size), text)
}

type TermsByName = Map<Spelling, List<Size>>
type TermsByQuery = Map<List<List<Spelling>>, List<Size>>

fn by_name(terms: [List<Spelling>], kinds: Kinds) -> TermsByName {
  proved require every names in terms { are_words(names) }
  claim every name, numbers in result { is_word(name) and numbers.size > 0 }
  claim every name: Spelling {
    every term: Size {
      lists(result, name, term) == (term < terms.size and kinds.any_stands_for(terms[term], name))
    }
  }

  var terms_by_name = TermsByName()
  for term, names in terms {
    invariant every name, numbers in terms_by_name { is_word(name) and numbers.size > 0 }
    invariant every name: Spelling {
      every done: Size {
        lists(terms_by_name, name, done)
          == (done < term and kinds.any_stands_for(terms[done], name))
      }
    }

    spec earlier = terms_by_name
    reached = kinds.expand(names)
    for name in reached {
      invariant every other, numbers in terms_by_name { is_word(other) and numbers.size > 0 }
      invariant every other: Spelling {
        every done: Size {
          lists(terms_by_name, other, done)
            == (lists(earlier, other, done)
              or (done == term and reached.has(other) and not _rest.has(other)))
        }
      }

      terms_by_name.get_or_insert(name, []).push(term)
    }
  }

  terms_by_name
}

// Names that are read alike, such as 卵 and 玉子, are one query.
fn by_query(
  terms_by_name: TermsByName,
  vocabulary: Vocabulary,
  term_count: ProofOnly<Size>,
  text: ProofOnly<List<Code>>,
) -> TermsByQuery {
  proved require every name, terms in terms_by_name {
    is_word(name) and terms.size > 0 and every term in terms { term < term_count }
  }

  claim every parts, terms in result { is_sound(parts, terms, term_count) }
  claim every term: Size {
    every hit: Span {
      has_query_for(result, term, text, hit) == any name: Spelling {
        is_word(name)
          and lists(terms_by_name, name, term)
          and vocabulary.split(name) returns _
          and spells(vocabulary.split(name), text, hit.start, hit.end)
      }
    }
  }

  var terms_by_query = TermsByQuery()
  for name, terms in terms_by_name {
    invariant every parts, numbers in terms_by_query { is_sound(parts, numbers, term_count) }
    invariant every term: Size {
      every hit: Span {
        has_query_for(terms_by_query, term, text, hit) == any done: Spelling {
          is_word(done)
            and not _rest.has(done)
            and lists(terms_by_name, done, term)
            and vocabulary.split(done) returns _
            and spells(vocabulary.split(done), text, hit.start, hit.end)
        }
      }
    }

    terms_by_query.get_or_insert(vocabulary.split(name), []).extend(terms)
  }

  terms_by_query
}

// Makes one phrase of the words that count for the same terms, as an ingredient's kinds do. That
// gives one match for each recipe, and not one for each kind in it.
fn pooled(
  terms_by_query: TermsByQuery,
  term_count: ProofOnly<Size>,
  text: ProofOnly<List<Code>>,
) -> List<Phrase> {
  proved require every parts, terms in terms_by_query { is_sound(parts, terms, term_count) }
  claim every phrase in result { is_sound(phrase.parts, phrase.terms, term_count) }
  claim every term: Size {
    every hit: Span {
      count_hit(result, term, text, hit) == has_query_for(terms_by_query, term, text, hit)
    }
  }

  var phrases = List<Phrase>(), pools = Map<List<Size>, Set<Spelling>>()
  for parts, terms in terms_by_query {
    invariant every phrase in phrases { is_sound(phrase.parts, phrase.terms, term_count) }
    invariant every numbers, pool in pools { is_sound([pool.keys()], numbers, term_count) }
    invariant every term: Size {
      every hit: Span {
        (count_hit(phrases, term, text, hit) or has_pool_for(pools, term, text, hit))
          == any done, numbers in terms_by_query {
            not _rest.has(done) and numbers.has(term) and spells(done, text, hit.start, hit.end)
          }
      }
    }

    if parts is [spellings] {
      pools.get_or_insert(terms, Set()).extend(spellings)
    } else {
      phrases.push(Phrase { parts, terms })
    }
  }

  phrases + pools.map((terms, spellings) => Phrase { parts: [spellings.keys()], terms })
}
