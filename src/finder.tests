import ./folded { codes_of }
import ./folding { Folding }
import ./highlights { Range }
import ./ingredients { Ingredients }
import ./query { Query }

fn corpus_of(recipes: [Text]) -> Corpus {
  folding = Folding.new([])
  var corpus = Corpus.new(Ingredients.new([]))
  for recipe in recipes { corpus.add(folding.fold(recipe), proof_only(recipe)) }
  corpus
}

test "a word is found at the very start and end of each part of a search" {
  query = each("ね", "ねぎ", "ねぎを", "をねぎ", "ねぎを切る")
  corpus = corpus_of(List.filled(100, "{query}、ねぎ、{query}"))
  prepared = Search.new(corpus, Query.new([[codes_of(query)]]))
  search = Finder.phrase(prepared)

  // These are the smallest parts that a search could be cut into.
  cuts = corpus.batch_starts
  parts = List.filled_by(cuts.size - 1, n => Span { start: cuts[n], end: cuts[n + 1] })
  matches = search.gather(parts) + search.waiting_matches()

  last = "{query}、ねぎ、".size
  expect matches.map(one => Int(one.recipe)) == List.filled_by(100, n => Int(n))
  for one in matches {
    expect one.highlights.first() == Range { start: 0, end: query.size }
    expect one.highlights.last() == Range { start: last, end: last + query.size }
  }
}

test "every part's matches are gathered, in order" {
  // Some parts have no matches, and the last have far more than the others led one to expect.
  recipes = List.filled_by(600, n => if n >= 100 or n % 7 == 0 { "塩" } else { "水".repeat(60) })
  corpus = corpus_of(recipes)
  prepared = Search.new(corpus, Query.new([[codes_of("塩")]]))
  search = Finder.phrase(prepared)
  expected = List
    .filled_by(recipes.size, n => Match { recipe: n, highlights: [Range { start: 0, end: 3 }] })
    .filter(one => recipes[one.recipe] == "塩")

  for count in [1, 2, smallest_round, smallest_round + 1, 100, 1000] {
    expect search.gather(search.parts(count)) + search.waiting_matches() == expected
  }
}
