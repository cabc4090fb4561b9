// The names of a site's ingredients. They have a pair index of their own, so a query finds the
// names that it's part of just as it finds recipes.
import ./pairs { PairIndex }
import ./query { Query }
import ./vocabulary { Spelling }

// A name's text in `index` has the same number as its place in `names`.
pub type Ingredients { names: List<Spelling>, index: PairIndex }

pub fn Ingredients.new(rows: [List<Spelling>]) -> Ingredients {
  names = Set.of(rows.flatten()).keys()
  var index = PairIndex.new()
  for name in names { index.add(name) }
  Ingredients { names, index }
}

// Returns the names that have the query inside them, apart from those that are spellings of it.
pub fn Ingredients.others_containing(self, wanted: Query) -> List<Spelling> {
  var containing = Set<Size>(), same = Set<Size>()
  for hit in wanted.find_in(@index) {
    name = @index.text_at(hit.start)
    containing.add(name)
    if hit.end - hit.start == @names[name].size { same.add(name) }
  }

  containing.difference(same).map(name => @names[name])
}
