// Compares the package with a plain scan that has no index, on generated tables and recipes.
import random
import unicode
import unspaced { Index, Match, Range, Tables }

// The replacements need no further folding.
const characters: List<(Text, Text)> = [("カ", "か"), ("ｶ", "か"), ("ｶﾞ", "が"), ("鴨", "かも")]

// There are few, and they're unevenly likely, so that words often meet and overlap.
const letters: List<Char> = "かかかかもももも肉肉カｶﾞが鴨a𩸽\u{e0100}".char_list()

// Folded text, and for each of its bytes, the character of the original that it came from.
data Plain { text: Text = "", sources: List<Range> = [] }

fn replacement_of(written: Str) -> Text? { characters.first_where(row => row.0 == written)?.1 }

fn plain_of(original: Str) -> Plain {
  var plain = Plain {}, start: Size = 0
  for character in unicode.graphemes(original) {
    replacement = replacement_of(character) else {
      character.char_list().map(char => replacement_of("{char}") else "{char}").join("")
    }

    plain.text.add(replacement)
    plain.sources.grow_to(plain.text.size, Range { start, end: start + character.size })
    start += character.size
  }

  plain
}

fn folded(text: Str) -> Text { plain_of(text).text }

// Every way to write the text, taking the longest listed word first.
fn spellings_of(text: Str, rows: [List<Text>]) -> List<Text> {
  if text.is_empty() { return [""] }
  listed = rows.flatten().filter(word => text.starts_with(word))
  head: Text = listed.max_by(word => word.size) else text.first_chars(1)
  heads = Set.of(rows.filter(row => row.has(head)).flatten() + [head])
  tails = spellings_of(text[head.size..], rows)
  heads.keys().flat_map(first => tails.map(tail => first + tail))
}

// The first and last folded byte of each occurrence, in order.
fn occurrences(text: [u8], words: [Text]) -> List<(Int, Int)> {
  var all = List<(Int, Int)>()
  for word in words {
    var from = 0
    while text[from..].find_bytes(word) is some(ahead) {
      all.push((from + ahead, from + ahead + word.size - 1))
      from += ahead + 1
    }
  }

  all.sorted()
}

fn scan(site: Tables, recipes: [Plain], query: Str) -> List<Match> {
  words = site.words.map(row => row.map(word => folded(word)))
  ingredients = site.ingredients.map(row => row.flat_map(name => spellings_of(folded(name), words)))
  wanted = spellings_of(folded(query), words + ingredients)
  different = ingredients.flatten().filter(name => not wanted.has(name))

  var matches = List<Match>()
  for recipe, plain in recipes {
    covers = occurrences(plain.text, different)
    var highlights = List<Range>()
    for (first, last) in occurrences(plain.text, wanted) {
      if covers.any(cover => cover.0 <= first and last <= cover.1) { continue }
      var start = plain.sources[first].start, end = plain.sources[last].end
      for other in highlights.filter(range => range.start < end and start < range.end) {
        highlights.retain(range => range != other)
        start = min(start, other.start)
        end = max(end, other.end)
      }

      highlights.push(Range { start, end })
    }

    if not highlights.is_empty() { matches.push(Match { recipe, highlights }) }
  }

  matches
}

fn random_text(edit rng: random.Rng, size: Int) -> Text {
  var text = ""
  for _ in 0..size { text.push_char(letters[rng.below(letters.size)]) }
  text
}

fn random_rows(edit rng: random.Rng, count: Int, longest: Int) -> List<List<Text>> {
  List.filled_by(count, _ => {
    List.filled_by(1 + rng.below(3), _ => random_text(edit rng, 1 + rng.below(longest)))
  })
}

test "a search agrees with a plain scan" (seed: u32) {
  set_time_limit(120s)
  var rng = random.new(seed)
  site = Tables {
    characters,
    words: random_rows(edit rng, rng.below(3), 2),
    ingredients: random_rows(edit rng, rng.below(6), 4),
  }

  recipes = List.filled_by(rng.below(80), _ => random_text(edit rng, rng.below(50)))
  var index = Index.new(site)
  for recipe in recipes { _ = index.add(recipe) }

  texts = recipes.map(recipe => plain_of(recipe))
  for size in 1..=6 {
    query = random_text(edit rng, size)
    expect index.search(query) == scan(site, texts, query)
  }
}

// This doesn't use the scan, so it would catch a mistake that the scan shares with the package.
test "each character of any text is found by a search for it, and none is split" (
  seed: u32,
  other: Text,
) {
  var rng = random.new(seed)
  words = random_rows(edit rng, 3, 3)
  var index = Index.new(Tables { characters: unspaced.common_characters() + characters, words })
  text = random_text(edit rng, 10) + other + random_text(edit rng, rng.below(10))
  _ = index.add(text)

  var start = 0
  for character in unicode.graphemes(text) {
    end = start + character.size
    highlights = index.search(character)[0].highlights
    expect highlights.any(range => range.start <= start and end <= range.end)
    for range in highlights {
      expect unicode.grapheme_start(text, range.start) == range.start
      expect unicode.grapheme_start(text, range.end) == range.end
    }

    start = end
  }
}
