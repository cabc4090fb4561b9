// What has to look inside an Index: the harness for tests/examples/, and two tests.
import ./tests/examples/sites { kana }
import ./tests/helpers { long_recipe, marked }

// A site and its recipes. Its searches return the recipes that match, with highlights in brackets.
pub data Cookbook { tables: Tables, recipes: List<Text>, kinds: List<KindsRow> }

pub fn Cookbook.new(
  take tables: Tables,
  take recipes: List<Text>,
  take kinds: List<KindsRow> = [],
) -> Cookbook {
  Cookbook { tables, recipes, kinds }
}

pub fn Cookbook.search(self, query: Str) -> List<Text> fails BadTable | BadKinds | Full {
  @found_by(index => index.search(query))
}

pub fn Cookbook.search_line(self, line: Str) -> List<Text> fails BadTable | BadKinds | Full {
  @found_by(index => index.search_line(line))
}

fn Cookbook.found_by(self, run_search: fn(Index) -> List<Match>) -> List<Text> {
  index = @index_of(@recipes)
  matches = run_search(index)

  // After a long recipe, all of these wait in a batch, where they have to be found just the same.
  positions = index.corpus.waiting.end()
  later = @index_of([long_recipe(positions)] + @recipes)
  expect later.corpus.waiting.codes.size == positions
  expect run_search(later) == matches.map(found => Match { ..found, recipe: found.recipe + 1 })

  matches.map(found => {
    text = @recipes[found.recipe]
    marked(text, found.highlights, 0, text.size)
  })
}

fn Cookbook.index_of(self, recipes: [Text]) -> Index {
  var index = if @kinds.is_empty() { Index.new(@tables) } else { Index.with_kinds(@tables, @kinds) }
  for recipe in recipes { _ = index.add(recipe) }
  index
}

test "a recipe that doesn't fit is refused, and a shorter one can still be added" {
  var index = Index.new(kana)
  index.max_positions = 7
  expect index.add("葱") == 0
  expect index.add("葱葱") fails Full {}
  expect index.add("青葱") == 1
  expect index.add("") fails Full {}
  expect index.recipe_count() == 2
  expect index.search("青ねぎ") == [Match { recipe: 1, highlights: [Range { start: 0, end: 6 }] }]
}

// A search copies a row once for each time that the row has the query.
test "a row keeps each spelling once, however often it's listed or respelled" {
  row: List<Text> = ["ねぎ", "ネギ", "ねぶか", "根深"]
  index = Index.new(Tables { ..kana, words: [row], ingredients: [row] })
  expect index.vocabulary.rows.map(kept => kept.size) == [3, 3]
}
