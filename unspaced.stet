// Searches Japanese recipes, which have no spaces between their words.

pub module

import parallel
import ./src/batch { Batch }
import ./src/common
import ./src/folding { Folding }
import ./src/highlights
import ./src/ingredients { Ingredients }
import ./src/layout { Layout }
import ./src/lookup { Lookup }
import ./src/matches { gather, matches_for }
import ./src/pairs { PairIndex }
import ./src/query { Query }
import ./src/spans { Span }
import ./src/tables
import ./src/vocabulary { Spelling, Vocabulary }

pub type Tables = tables.Tables
pub type BadTable = tables.BadTable
pub type Match = matches.Match
pub type Range = highlights.Range

// Returns rows for `Tables.characters` that a site can start from. They fold katakana to hiragana,
// half-width and full-width forms, separate voicing marks, A to Z, and units such as ㌘ and ㎖.
pub fn common_characters() -> List<(Text, Text)> { common.characters() }

// An index has 2^32 - 1 positions. A recipe takes one for each code point it folds to, plus one.
pub data Full {}

Full is Shown {
  fn text(self) -> Text { "the index has no room for this recipe" }
}

pub type Index {
  folding: Folding,
  vocabulary: Vocabulary,
  ingredients: Ingredients,
  pairs: PairIndex,
  layout: Layout,
  waiting: Batch,  // These recipes are in `layout`, but their pairs and names aren't indexed yet.
  batch_starts: List<u32> = [0],  // The last is that of `waiting`.
  count: Size = 0,
  max_positions: Size = pairs.max_positions,  // Only tests lower this.
}

pub fn Index.new(site: Tables) -> Index fails BadTable {
  characters = Folding.new(site.characters)
  words = site.words.map(row => fold_row(row, characters))

  // Only words are respelled inside a name. If ingredients were, 酢 (す) would turn なす into な酢.
  inside_names = Vocabulary.new(words)
  names = site.ingredients.map(row => {
    fold_row(row, characters).flat_map(name => inside_names.spellings(name))
  })

  Index {
    folding: characters,
    vocabulary: Vocabulary.new(words + names),
    ingredients: Ingredients.new(names),
    pairs: PairIndex.new(),
    layout: Layout.new(),
    waiting: Batch.new(),
  }
}

fn fold_row(row: [Text], characters: Folding) -> List<Spelling> {
  if row.has("") { fail BadTable.empty_spelling(row.list()) }
  row.map(spelling => characters.fold(spelling).codes)
}

pub fn Index.recipe_count(self) -> Size { @count }

// Adds a recipe, and returns its number. Numbers count up from 0. The index doesn't keep the text.
pub fn Index.add(edit self, text: Str) -> Size fails Full {
  claim if fails { identical(self, old self) }

  folded = @folding.fold(text)
  if folded.codes.size >= @max_positions - @waiting.end() { fail Full {} }

  @layout.add(folded.sizes, folded.long_sizes)
  @waiting.add(folded.codes)
  if @waiting.is_ready() { @index_waiting() }
  @count += 1
  @count - 1
}

fn Index.index_waiting(edit self) {
  @pairs.add(@waiting.codes, @waiting.start)
  found =
    parallel.map(@waiting.runs(), run => @ingredients.find_in(@waiting.codes_of(run), run.start))
  for names in found { @layout.mark_names(names) }
  @waiting.advance()
  @batch_starts.push(@waiting.start)
}

// Returns the recipes that have the query, other than inside a different ingredient's name, in the
// order they were added. An empty query finds none.
pub fn Index.search(self, typed: Str) -> List<Match> {
  if typed.is_empty() { return [] }
  wanted = Query.new(@vocabulary.split(@folding.fold(typed).codes))
  lookups = wanted.pieces.map(piece => piece.map(spelling => @pairs.look_up(spelling)))
  parts = @parts_for(lookups)
  if parts is [only] {
    return @matches_in(only, wanted, lookups) + @waiting_matches(wanted)
  }

  (indexed, newest) = parallel.both_complete(
    () => gather(parts, part => @matches_in(part, wanted, lookups)),
    () => @waiting_matches(wanted),
  )

  indexed + newest
}

fn Index.matches_in(self, part: Span, wanted: Query, lookups: [List<Lookup>]) -> List<Match> {
  matches_for(wanted.find(:indexed(lookups, part), @pairs.text, proof_only(part)), @layout)
}

fn Index.waiting_matches(self, wanted: Query) -> List<Match> {
  hits = wanted.find(
    :waiting(@waiting),
    proof_only(@pairs.text + @waiting.codes),
    proof_only(Span { start: @waiting.start, end: @waiting.end() }),
  )
  matches_for(@waiting.outside_names(hits, @ingredients), @layout)
}

// A part of a search is small enough to stay in a core's cache, but large enough to be worth
// finding its place in each list.
const candidates_per_part = 8192
const candidates_per_list = 64

// Cuts the indexed positions into runs of whole batches, which can be searched apart.
fn Index.parts_for(self, lookups: [List<Lookup>]) -> List<Span> {
  candidates = lookups.sum(piece => piece.sum(lookup => lookup.candidate_count()))
  lists = lookups.sum(piece => piece.sum(lookup => lookup.list_count()))
  worthwhile = candidates / (candidates_per_part + candidates_per_list * lists)
  count = worthwhile.clamp(1, @batch_starts.size)
  cuts = List.filled_by(count + 1, number => {
    ideal = Int(@waiting.start) * number / count
    @batch_starts[@batch_starts.partition_point(start => start < ideal)]
  })

  List.filled_by(count, number => Span { start: cuts[number], end: cuts[number + 1] })
}
