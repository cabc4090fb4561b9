// What the search for a line has to return, with no index. Only claims use this.
//
// The terms here have been folded.
import ./cells { Byte, touches }
import ./corpus { Corpus }
import ./folded { is_word }
import ./kinds { Kinds }
import ./matches { Match, is_highlighted }
import ./rules { is_dropped, is_hit }
import ./spans { Span }
import ./vocabulary { Spelling, Vocabulary }

pub spec data Site { corpus: Corpus, vocabulary: Vocabulary, kinds: Kinds }

// Whether the phrase search for this query highlights the byte, as in `show_just_the_hits`.
pub spec fn Site.query_shows(self, query: [List<Spelling>], byte: Byte) -> Bool {
  opaque

  any hit: Span {
    is_hit(hit, query, @corpus)
      and not is_dropped(hit, query, @corpus)
      and touches(@corpus.layout.cells, hit, byte)
  }
}

pub spec fn Site.phrase_shows(self, name: Spelling, byte: Byte) -> Bool {
  is_word(name)
    and @vocabulary.split(name) returns _
    and @query_shows(@vocabulary.split(name), byte)
}

// Whether the phrase search for the term, or for any of its kinds, highlights the byte.
pub spec fn Site.term_shows(self, term: Spelling, byte: Byte) -> Bool {
  opaque

  any name: Spelling { @kinds.stands_for(term, name) and @phrase_shows(name, byte) }
}

pub spec fn Site.has_term(self, recipe: Int, term: Spelling) -> Bool {
  opaque

  any byte: Byte { byte.recipe == recipe and @term_shows(term, byte) }
}

pub spec fn Site.suits(self, recipe: Int, wanted: [Spelling], unwanted: [Spelling]) -> Bool {
  opaque

  wanted.size > 0
    and (every term in wanted { @has_term(recipe, term) })
    and every term in unwanted { not @has_term(recipe, term) }
}

// Whether the matches are for the recipes that have every wanted term and no unwanted one.
pub spec fn Site.are_the_recipes(
  self,
  matches: [Match],
  wanted: [Spelling],
  unwanted: [Spelling],
) -> Bool {
  opaque

  every recipe: Size {
    (any found in matches { found.recipe == recipe }) == @suits(recipe, wanted, unwanted)
  }
}

// Whether they highlight all that the wanted terms do in those recipes, and nothing else.
pub spec fn Site.are_the_highlights(
  self,
  matches: [Match],
  wanted: [Spelling],
  unwanted: [Spelling],
) -> Bool {
  opaque

  every byte: Byte {
    is_highlighted(matches, byte)
      == (@suits(byte.recipe, wanted, unwanted) and any term in wanted { @term_shows(term, byte) })
  }
}

// A further term, wanted or unwanted, splits a line's recipes in two.
pub proof fn term_splits_the_recipes(
  site: Site,
  recipe: Int,
  wanted: [Spelling],
  unwanted: [Spelling],
  term: Spelling,
) {
  require wanted.size > 0

  spec is_with = site.suits(recipe, wanted + [term], unwanted)
  spec is_without = site.suits(recipe, wanted, unwanted + [term])
  claim site.suits(recipe, wanted, unwanted) == (is_with or is_without)
  claim not (is_with and is_without)
}

// A term finds all that its kinds find, so leaving it out leaves them all out.
pub proof fn term_finds_its_kinds(site: Site, recipe: Int, term: Spelling, kind: Spelling) {
  require site.kinds.stands_for(term, kind), site.has_term(recipe, kind)
  claim site.has_term(recipe, term)

  prove every name: Spelling {
    if site.kinds.stands_for(kind, name) { site.kinds.stands_for(term, name) }
  } by {
    kinds.kinds_of_kinds_count(site.kinds, term, kind, name)
  }
}
