// Finds the recipes that have all of a line's wanted terms and none of its unwanted ones.
part proofs/line

import ./cells { Byte, recipe_of, touches }
import ./corpus { Corpus }
import ./finder { Finder, Workload, is_indexed_run }
import ./folded { is_between_recipes }
import ./kinds { Kinds }
import ./matches { Match, are_tidy, is_highlighted }
import ./phrases { Phrase, count_hit, is_sound, phrases_for, spells_any }
import ./query { Query }
import ./search { Search, is_kept }
import ./sieve { Sieve, any_highlights }
import ./spans { Span }
import ./vocabulary { Spelling, Vocabulary, are_words, spell_alike, spells }

pub type LineSearch {
  pub readonly corpus: read Corpus,
  searches: List<Search>,  // There's one for each of the sieve's phrases.
  pub readonly sieve: Sieve,
}
  claim @searches.size == @sieve.terms_by_phrase.size
  claim every search in @searches { identical(search.corpus, @corpus) }
  claim every terms in @sieve.terms_by_phrase { terms.size > 0 }

// The terms have been folded.
pub fn LineSearch.new(
  corpus: Corpus,
  vocabulary: Vocabulary,
  kinds: Kinds,
  wanted: [Spelling],
  unwanted: [Spelling],
) -> LineSearch {
  proved require are_words(wanted) and are_words(unwanted)
  claim identical(result.corpus, corpus) and result.sieve.wanted_count == wanted.size
  claim result.is_for(wanted, unwanted, kinds, vocabulary)

  // Any one unwanted term rules a recipe out, so together they make one last term.
  var terms: List<List<Spelling>> = wanted.map(term => [term])
  terms.push(unwanted.list())
  phrases = phrases_for(terms, kinds, vocabulary, corpus.text)

  var searches = List<Search>()
  for at, phrase in phrases {
    invariant searches.size == at and every done, search in searches {
      identical(search.corpus, corpus) and spell_alike(search.query.pieces, phrases[done].parts)
    }

    searches.push(Search.new(corpus, Query.new(phrase.parts)))
  }

  sieve = Sieve.new(wanted.size, phrases.map(phrase => phrase.terms))
  line = LineSearch { corpus, searches, sieve }
  proof searches_find_the_phrases(line, phrases)
  line
}

// Whether the span is a hit that counts for the term with this number, unless a name hides it.
pub spec fn LineSearch.counts(self, term: Size, hit: Span) -> Bool {
  opaque

  any at, search in @searches {
    @sieve.terms_by_phrase[at].has(term)
      and spells(search.query.pieces, @corpus.text, hit.start, hit.end)
  }
}

pub spec fn LineSearch.is_for(
  self,
  wanted: [Spelling],
  unwanted: [Spelling],
  kinds: Kinds,
  vocabulary: Vocabulary,
) -> Bool {
  every hit: Span {
    (every term, name in wanted {
      @counts(term, hit) == spells_any([name], kinds, vocabulary, @corpus.text, hit)
    })
      and @counts(@sieve.wanted_count, hit)
        == spells_any(unwanted, kinds, vocabulary, @corpus.text, hit)
  }
}

pub spec fn LineSearch.shows(self, term: Size, byte: Byte) -> Bool {
  opaque

  any hit: Span {
    @counts(term, hit)
      and not @corpus.ingredients.hides(@corpus.text, 0, hit)
      and touches(@corpus.layout.cells, hit, byte)
  }
}

pub spec fn LineSearch.has_term(self, recipe: Int, term: Size) -> Bool {
  any byte: Byte { byte.recipe == recipe and @shows(term, byte) }
}

// Whether the recipe has every wanted term and no unwanted one.
pub spec fn LineSearch.passes(self, recipe: Int) -> Bool {
  opaque

  every term in 0..=@sieve.wanted_count { @has_term(recipe, term) == (term < @sieve.wanted_count) }
}

pub spec fn LineSearch.keeps(self, hit: Span) -> Bool {
  @passes(recipe_of(@corpus.layout.cells, hit.start))
    and any search in @searches { is_kept(hit, search.query.pieces, @corpus) }
}

pub fn LineSearch.matches_in(self, part: Span) -> List<Match> {
  claim never panics
  claim terminates
  proved require is_indexed_run(part, @corpus)
  claim Finder.line(self).answers(result, part.start, part.end)

  var found = List<List<Match>>()
  for at, search in @searches {
    invariant found.size == at and @have_answered(found, part.start, part.end)

    found.push(search.matches_in(part))
  }

  @sifted(found, proof_only(part))
}

pub fn LineSearch.waiting_matches(self) -> List<Match> {
  claim Finder.line(self).answers(result, @corpus.waiting.start, @corpus.text.size)

  spec part = Span { start: @corpus.waiting.start, end: @corpus.waiting.end() }
  var found = List<List<Match>>()
  for at, search in @searches {
    invariant found.size == at and @have_answered(found, part.start, part.end)

    found.push(search.waiting_matches())
  }

  @sifted(found, proof_only(part))
}

fn LineSearch.sifted(self, take found: List<List<Match>>, part: ProofOnly<Span>) -> List<Match> {
  proved require found.size == @searches.size and @have_answered(found, part.start, part.end)
  proved require is_between_recipes(@corpus.text, part.start)
    and is_between_recipes(@corpus.text, part.end)
  claim Finder.line(self).answers(result, part.start, part.end)

  spec lists = found
  matches = @sieve.sift(found, @corpus.layout.cells)
  proof sifted_matches_answer(self, lists, matches, part)
  matches
}

pub fn LineSearch.add_work(self, edit total: Workload) {
  for search in @searches { search.add_work(edit total) }
}
