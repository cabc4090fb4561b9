// Searches Japanese recipes, which have no spaces between their words.

pub module

must only panic explicitly

import ./src/cells { cells_of, is_in_one_recipe }
import ./src/common
import ./src/corpus { Corpus }
import ./src/finder { Finder }
import ./src/folded { end_mark }
import ./src/folding { Folding }
import ./src/highlights
import ./src/ingredients { Ingredients }
import ./src/kinds { Kinds }
import ./src/lexicon { Lexicon }
import ./src/line { LineSearch }
import ./src/line_rules { Site }
import ./src/matches { are_tidy }
import ./src/pairs
import ./src/previews { check_highlights, preview_of }
import ./src/proofs/dropping { exact_hits_are_shown, search_keeps_the_rule, tidy_matches_fit }
import ./src/proofs/suiting { line_keeps_the_rules }
import ./src/query { Query }
import ./src/rules { fit_recipes, is_hit, show_each_exact_hit, show_just_the_hits }
import ./src/search { Search }
import ./src/spans { Span }
import ./src/tables
import ./src/terms { terms_of }
import ./src/trie { too_many_names }
import ./src/vocabulary { Spelling, Vocabulary, are_words }

pub type Tables = tables.Tables
pub type BadTable = tables.BadTable
pub type KindsRow = tables.KindsRow
pub type BadKinds = tables.BadKinds
pub type Match = matches.Match
pub type Range = highlights.Range
pub type Preview = previews.Preview
pub type BadMatch = previews.BadMatch

// Returns rows for `Tables.characters` that a site can start from. They fold katakana to hiragana,
// half-width katakana, full-width ASCII, combining voicing marks, A to Z, and units such as ㌘.
pub fn common_characters() -> List<(Text, Text)> { common.characters() }

// An index has 2^32 - 1 positions. A recipe takes one for each code point it folds to, plus one.
pub data Full {}

Full is Shown {
  fn text(self) -> Text { "the index has no room for this recipe" }
}

pub type Index {
  folding: Folding,
  vocabulary: Vocabulary,
  kinds: Kinds,
  corpus: Corpus,
  max_positions: u32 = pairs.max_positions,  // Only tests lower this.
}

pub fn Index.new(site: Tables) -> Index fails BadTable {
  claim if succeeds { result.corpus.recipes == [] and result.corpus.text == [] }
  claim if succeeds { result.max_positions == 4_294_967_295 }
  claim never panics except [too_many_names]
  claim terminates

  empty_index(Lexicon.new(site), Kinds.empty())
}

// Makes an index whose `search_line` also finds each ingredient's kinds. Those aren't a field of
// Tables, since a program that takes a Tables apart would stop building.
pub fn Index.with_kinds(site: Tables, rows: [KindsRow]) -> Index fails BadTable | BadKinds {
  claim if succeeds { result.corpus.recipes == [] and result.corpus.text == [] }
  claim if succeeds { result.max_positions == 4_294_967_295 }

  lexicon = Lexicon.new(site)
  kinds = Kinds.new(rows, lexicon)
  empty_index(lexicon, kinds)
}

fn empty_index(take lexicon: Lexicon, take kinds: Kinds) -> Index {
  proved require lexicon.names_are_words()
  claim result.corpus.recipes == [] and result.corpus.text == []
  claim result.max_positions == pairs.max_positions

  Lexicon { folding, names, vocabulary } = take lexicon
  Index { folding, vocabulary, kinds, corpus: Corpus.new(Ingredients.new(names)) }
}

pub fn Index.recipe_count(self) -> Size {
  claim result == @corpus.recipes.size

  @corpus.count
}

// Adds a recipe, and returns its number. Numbers count up from 0. The index doesn't keep the text.
pub fn Index.add(edit self, text: Str) -> Size fails Full {
  spec added = (old @folding).fold(text)
  claim fails == (old @corpus.text.size + added.codes.size + 1 > @max_positions)
  claim if fails { identical(self, old self) }

  // The recipe goes after the others, which stay as they were, and so do the tables.
  claim if succeeds {
    result == old @corpus.recipes.size
      and @corpus.recipes == old @corpus.recipes + [text]
      and @corpus.text == old @corpus.text + added.codes + [end_mark]
      and @corpus.layout.cells == old @corpus.layout.cells + cells_of(added.sizes, added.long_sizes)
  }

  claim identical(self, Index { ..old self, corpus: @corpus })
  claim identical(@corpus.ingredients, old @corpus.ingredients)
  claim never panics
  claim terminates

  recipe = @folding.fold(text)
  if recipe.codes.size >= Int(@max_positions) - @corpus.waiting.end() { fail Full {} }
  @corpus.add(recipe, proof_only(text))
  @corpus.count - 1
}

// Returns the recipes that have the query, other than inside a different ingredient's name, in the
// order they were added. An empty query finds none.
pub fn Index.search(self, typed: Str) -> List<Match> {
  spec codes = @folding.fold(typed).codes
  spec spellings = @vocabulary.split(codes)
  claim if typed.is_empty() { result == [] }

  // Each hit is found, in any spelling, unless a different ingredient covers it. Nothing else is.
  claim typed.is_empty() or show_just_the_hits(result, spellings, @corpus)

  // However it's split into words, I find what I typed outside longer names, even one character.
  claim typed.is_empty() or show_each_exact_hit(result, codes, @corpus)

  // No hit runs into the next recipe.
  claim typed.is_empty() or every hit: Span {
    if is_hit(hit, spellings, @corpus) { is_in_one_recipe(@corpus.layout.cells, hit) }
  }

  // Matches and highlights are in order, and none splits what folding took for one character.
  claim are_tidy(result, @corpus.layout.cells)

  // A caller who cuts a highlight out of its recipe is never out of range, or inside a code point.
  claim fit_recipes(result, @corpus.recipes)

  claim never panics
  claim terminates

  if typed.is_empty() { return [] }
  wanted = @folding.fold(typed).codes
  parts = @vocabulary.split(wanted)
  prepared = Search.new(@corpus, Query.new(parts))
  found = Finder.phrase(prepared).matches()

  proof {
    search_keeps_the_rule(prepared, found, parts)
    exact_hits_are_shown(found, wanted, @vocabulary, parts, @corpus)
    tidy_matches_fit(found, @corpus)
  }

  found
}

// Answers the line from a search box, such as `豚肉 なす -卵`. Returns the recipes that have every
// wanted term and no unwanted one, in the order they were added. A recipe has a term if `search`
// finds it for that term or any of its kinds. A line with no wanted term finds none.
pub fn Index.search_line(self, line: Str) -> List<Match> {
  spec site = Site { corpus: @corpus, vocabulary: @vocabulary, kinds: @kinds }
  spec wanted_terms = fold_terms(terms_of(line, @folding, @corpus.ingredients).wanted, @folding)
  spec unwanted_terms = fold_terms(terms_of(line, @folding, @corpus.ingredients).unwanted, @folding)

  // I get a recipe when, and only when, it has every wanted term and no unwanted one.
  claim site.are_the_recipes(result, wanted_terms, unwanted_terms)

  // Its highlights are those of the phrase searches for the wanted terms and their kinds.
  claim site.are_the_highlights(result, wanted_terms, unwanted_terms)

  // These two are as for `search`.
  claim are_tidy(result, @corpus.layout.cells)
  claim fit_recipes(result, @corpus.recipes)

  claim never panics
  claim terminates

  terms = terms_of(line, @folding, @corpus.ingredients)
  wanted = fold_terms(terms.wanted, @folding)
  if wanted.is_empty() { return [] }
  unwanted = fold_terms(terms.unwanted, @folding)
  prepared = LineSearch.new(@corpus, @vocabulary, @kinds, wanted, unwanted)
  found = Finder.line(prepared).matches()

  proof {
    line_keeps_the_rules(site, prepared, found, wanted, unwanted)
    tidy_matches_fit(found, @corpus)
  }

  found
}

// Returns each term once.
fn fold_terms(terms: [Str], characters: Folding) -> List<Spelling> {
  proved require every term in terms { term.size > 0 }
  claim are_words(result)
  claim every name: Spelling {
    result.has(name) == any term in terms { characters.fold(term).codes == name }
  }

  Set.of(Set.of(terms).map(term => characters.fold(term).codes)).keys()
}

// Returns at most `size` bytes of a recipe, around its match's first highlight, and the highlights
// to show there. It never splits a character. It fails if the match can't have come from this text.
pub fn preview(text: Str, found: Match, size: Size) -> Preview fails BadMatch {
  // A match is refused if it reaches past the text, and isn't blamed for that otherwise.
  claim (fails BadMatch.past_the_end(_)) == any range in found.highlights { range.end > text.size }

  // A preview is never longer than the size that I gave.
  claim if succeeds { result.end - result.start <= size }

  // It shows all of the first highlight whenever that fits.
  claim if succeeds
      and found.highlights.first() is some(first)
      and first.end - first.start <= size {
    result.start <= first.start and first.end <= result.end and result.highlights.first() == first
  }

  // A recipe that fits is shown whole, and a match with no highlights gets the opening.
  claim if succeeds and text.size <= size { result.start == 0 and result.end == text.size }
  claim if found.highlights.is_empty() { succeeds and result.start == 0 }

  // It has the highlights that begin in it, in order, and cut short at its end.
  claim if succeeds { result.has_its_part_of(found.highlights) }

  // A caller who cuts out the preview or a highlight is never out of range, or inside a code point.
  claim if succeeds { result.fits(text) }

  claim never panics
  claim terminates

  check_highlights(text, found.highlights)
  preview_of(text, found.highlights, size)
}
