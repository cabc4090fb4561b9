// The phrase search, as a plain scan that has no index.
import unspaced { Match, Range, Tables }
import ./folding { Plain, Replacements, folded, plain_of }
import ./names { all_names, spellings_of }

// A site's tables and recipes, all folded.
pub data Scan {
  characters: Replacements,
  words: List<List<Text>>,
  ingredients: List<List<Text>>,  // All the names of each, and not just the listed ones.
  recipes: List<Plain> = [],
}

pub fn Scan.new(site: Tables, recipes: [Text] = []) -> Scan {
  characters = Map.of_pairs(site.characters)
  words = site.words.map(row => row.map(word => folded(word, characters)))
  listed = site.ingredients.map(row => row.map(name => folded(name, characters)))

  var scan = Scan { characters, words, ingredients: all_names(listed, words) }
  for recipe in recipes { scan.add(recipe) }
  scan
}

pub fn Scan.add(edit self, recipe: Str) { @recipes.push(plain_of(recipe, @characters)) }

pub fn Scan.fold(self, text: Str) -> Text { folded(text, @characters) }

// Whether the text, as it's written, folds to a name of an ingredient.
pub fn Scan.is_name(self, text: Str) -> Bool {
  name = @fold(text)
  @ingredients.any(row => row.has(name))
}

pub fn Scan.search(self, query: Str) -> List<Match> {
  wanted = spellings_of(@fold(query), @words + @ingredients, ending => {
    @recipes.any(plain => plain.text.contains(ending))
  })

  different = @ingredients.flatten().filter(name => not wanted.has(name))

  var matches = List<Match>()
  for recipe, plain in @recipes {
    covers = occurrences(plain.text, different)
    var highlights = List<Range>()
    for (first, last) in occurrences(plain.text, wanted) {
      if covers.any(cover => cover.0 <= first and last <= cover.1) { continue }
      var start = plain.sources[first].start, end = plain.sources[last].end
      for other in highlights.filter(range => range.start < end and start < range.end) {
        highlights.retain(range => range != other)
        start = min(start, other.start)
        end = max(end, other.end)
      }

      highlights.push(Range { start, end })
    }

    if not highlights.is_empty() { matches.push(Match { recipe, highlights }) }
  }

  matches
}

// The first and last folded byte of each occurrence, in order.
pub fn occurrences(text: [u8], words: [Text]) -> List<(Int, Int)> {
  var all = List<(Int, Int)>()
  for word in words {
    var from = 0
    while text[from..].find_bytes(word) is some(ahead) {
      all.push((from + ahead, from + ahead + word.size - 1))
      from += ahead + 1
    }
  }

  all.sorted()
}
