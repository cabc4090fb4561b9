// Compares the package with a plain scan that has no index, on generated tables and recipes.
import random
import unicode
import unspaced { Index, Match, Range, Tables }

const characters: List<(Text, Text)> = [("カ", "か"), ("ｶ", "か"), ("ｶﾞ", "が"), ("鴨", "かも")]

const common: List<(Text, Text)> = unspaced.common_characters()

// There are few, and they're unevenly likely, so that words often meet and overlap.
const letters: List<Char> = "かかかかもももも肉肉カｶﾞが鴨a𩸽\u{e0100}".char_list()

// Folded text, and for each of its bytes, the character of the original that it came from.
data Plain { text: Text = "", sources: List<Range> = [] }

// A table of characters, in which a later row has overridden an earlier one.
type Replacements = Map<Text, Text>

fn is_replaced(piece: Str, rows: Replacements) -> Bool {
  rows.get(piece) is some(other) and other != piece
}

// Cuts a character into the longest pieces that have rows, and single code points between them.
fn pieces_of(character: Str, rows: Replacements) -> List<Text> {
  if character.is_empty() { return [] }
  starts = List.filled_by(character.char_count(), n => "{character.first_chars(n + 1)}")
  head = starts.last_where(start => is_replaced(start, rows)) else starts[0]
  [head].list() + pieces_of(character[head.size..], rows)
}

fn replacement_of(character: Str, rows: Replacements) -> Text {
  pieces_of(character, rows)
    .map(piece => if is_replaced(piece, rows) { folded(rows[piece], rows) } else { piece })
    .join("")
}

fn plain_of(original: Str, rows: Replacements = Map.of_pairs(characters)) -> Plain {
  var plain = Plain {}, start: Size = 0
  for character in unicode.graphemes(original) {
    plain.text.add(replacement_of(character, rows))
    plain.sources.grow_to(plain.text.size, Range { start, end: start + character.size })
    start += character.size
  }

  plain
}

fn folded(text: Str, rows: Replacements) -> Text { plain_of(text, rows).text }

// Every way to write the text, taking the longest listed word first. There can be billions, so
// those with an ending that isn't `worth_trying` are left out.
fn spellings_of(text: Str, rows: [List<Text>], worth_trying: fn(Str) -> Bool) -> List<Text> {
  if text.is_empty() { return [""] }
  listed = rows.flatten().filter(word => text.starts_with(word))
  head: Text = listed.max_by(word => word.size) else text.first_chars(1)
  heads = Set.of(rows.filter(row => row.has(head)).flatten() + [head])
  tails = spellings_of(text[head.size..], rows, worth_trying).filter(tail => worth_trying(tail))
  heads.keys().flat_map(first => tails.map(tail => first + tail))
}

// An ingredient's names in all their spellings, but for a name that's a vaguer form of another.
fn names_of(row: [Text], words: [List<Text>]) -> List<Text> {
  respelled = row.map(name => spellings_of(name, words, _ => true))
  var names = row.list()
  for at, own in respelled {
    is_vaguer = respelled.any(other => {
      other.has(row[at]) and other.all(one => own.has(one)) and own.any(one => not other.has(one))
    })

    if not is_vaguer { names.extend(own) }
  }

  names
}

// The first and last folded byte of each occurrence, in order.
fn occurrences(text: [u8], words: [Text]) -> List<(Int, Int)> {
  var all = List<(Int, Int)>()
  for word in words {
    var from = 0
    while text[from..].find_bytes(word) is some(ahead) {
      all.push((from + ahead, from + ahead + word.size - 1))
      from += ahead + 1
    }
  }

  all.sorted()
}

fn scan(site: Tables, recipes: [Plain], query: Str) -> List<Match> {
  rows = Map.of_pairs(site.characters)
  words = site.words.map(row => row.map(word => folded(word, rows)))
  ingredients = site.ingredients.map(row => names_of(row.map(name => folded(name, rows)), words))
  wanted = spellings_of(folded(query, rows), words + ingredients, ending => {
    recipes.any(plain => plain.text.contains(ending))
  })

  different = ingredients.flatten().filter(name => not wanted.has(name))

  var matches = List<Match>()
  for recipe, plain in recipes {
    covers = occurrences(plain.text, different)
    var highlights = List<Range>()
    for (first, last) in occurrences(plain.text, wanted) {
      if covers.any(cover => cover.0 <= first and last <= cover.1) { continue }
      var start = plain.sources[first].start, end = plain.sources[last].end
      for other in highlights.filter(range => range.start < end and start < range.end) {
        highlights.retain(range => range != other)
        start = min(start, other.start)
        end = max(end, other.end)
      }

      highlights.push(Range { start, end })
    }

    if not highlights.is_empty() { matches.push(Match { recipe, highlights }) }
  }

  matches
}

fn random_text(edit rng: random.Rng, size: Int) -> Text {
  var text = ""
  for _ in 0..size { text.push_char(letters[rng.below(letters.size)]) }
  text
}

fn random_rows(edit rng: random.Rng, count: Int, longest: Int) -> List<List<Text>> {
  List.filled_by(count, _ => {
    List.filled_by(1 + rng.below(3), _ => random_text(edit rng, 1 + rng.below(longest)))
  })
}

test "a search agrees with a plain scan" (seed: u32) {
  set_time_limit(120s)
  var rng = random.new(seed)
  site = Tables {
    characters,
    words: random_rows(edit rng, rng.below(3), 2),
    ingredients: random_rows(edit rng, rng.below(6), 4),
  }

  recipes = List.filled_by(rng.below(80), _ => random_text(edit rng, rng.below(50)))
  var index = Index.new(site)
  for recipe in recipes { _ = index.add(recipe) }

  texts = recipes.map(recipe => plain_of(recipe))
  for size in 1..=6 {
    query = random_text(edit rng, size)
    expect index.search(query) == scan(site, texts, query)
  }
}

// This doesn't use the scan, so it would catch a mistake that the scan shares with the package.
test "listing a name in more of its spellings changes no search, even if other words share them" (
  seed: u32,
) {
  var rng = random.new(seed)
  shared: List<Text> = ["さけ", "かき", "こい"]
  words = ["鮭", "酒", "柿", "蛎", "鯉"].map(own => {
    ["{own}"].list() + List.filled_by(rng.below(3), _ => shared[rng.below(shared.size)])
  })

  // Each name is first written in the spellings that its words don't share.
  var exact = List<List<Text>>(), fuller = List<List<Text>>()
  for _ in 0..=rng.below(3) {
    var names = List<Text>(), others = List<Text>()
    for _ in 0..=rng.below(2) {
      parts = List.filled_by(1 + rng.below(2), _ => words[rng.below(words.size)])
      lead = "塩".repeat(rng.below(2))
      names.push(lead + parts.map(row => row[0]).join(""))
      for _ in 0..rng.below(3) {
        others.push(lead + parts.map(row => row[rng.below(row.size)]).join(""))
      }
    }

    others.extend(names)
    rng.shuffle(edit others)
    exact.push(names)
    fuller.push(others)
  }

  var plain = Index.new(Tables { words, ingredients: exact })
  var wordy = Index.new(Tables { words, ingredients: fuller })
  spellings = Set.of(words.flatten()).keys()
  for first in spellings {
    recipe = spellings.map(second => "{first}{second}、塩{first}{second}、").join("")
    expect plain.add(recipe) == wordy.add(recipe)
  }

  for query in spellings + fuller.flatten() { expect wordy.search(query) == plain.search(query) }
}

// These are outside `letters`, so they make a name long without multiplying its spellings.
const fillers: List<Char> = "オオおｵイいルるンーｰバﾊﾟは\u{3099}㌘Ａ1½ \r\n🍳\u{200d}".char_list()

fn random_name(edit rng: random.Rng) -> Text {
  var name = random_text(edit rng, rng.below(2))
  for _ in 0..=rng.below(1 << rng.below(8)) { name.push_char(fillers[rng.below(fillers.size)]) }
  name + random_text(edit rng, rng.below(2))
}

// Returns all of a text or some of it, which often reaches one of its ends.
fn random_piece(edit rng: random.Rng, text: Str) -> Text {
  chars = text.char_list()
  start = if rng.chance(0.5) { 0 } else { rng.below(chars.size) }
  end = if rng.chance(0.5) { chars.size } else { rng.between(start + 1, chars.size) }
  chars[start..end].map(char => "{char}").join("")
}

test "a search between adds agrees with a plain scan, with long names and the common table" (
  seed: u32,
) {
  set_time_limit(120s)
  var rng = random.new(seed), names = List.filled_by(3, _ => random_name(edit rng))
  for _ in 0..3 {
    names.push(random_piece(edit rng, names[rng.below(names.size)]))
  }

  rng.shuffle(edit names)
  site = Tables {
    characters: common + characters,
    words: random_rows(edit rng, rng.below(2), 2),
    ingredients: names.chunks(1 + rng.below(2)).map(row => row.list()),
  }

  // The longer the first recipe is, the more of the later ones wait in each batch.
  rows = Map.of_pairs(site.characters)
  var index = Index.new(site), texts: List<Plain> = [Plain {}]
  _ = index.add("#".repeat(rng.below(3) * rng.below(8000)))

  for _ in 0..8 {
    var recipe = ""
    for _ in 0..rng.below(1 << rng.below(5)) {
      recipe.add(random_piece(edit rng, names[rng.below(names.size)]))
      recipe.add(random_text(edit rng, rng.below(3)))
    }

    expect index.add(recipe) == texts.size
    texts.push(plain_of(recipe, rows))

    source = if recipe.is_empty() or rng.chance(0.5) {
      names[rng.below(names.size)]
    } else {
      recipe
    }

    query: Text = random_piece(edit rng, source).last_bytes(4 << rng.below(4))
    expect index.search(query) == scan(site, texts, query)
  }

  for name in names[..2] { expect index.search(name) == scan(site, texts, name) }
}

// Whether folding the text takes no more than this many rows, one after another.
fn folds_within(text: Str, rows: Replacements, depth: Int) -> Bool {
  unicode.graphemes(text).all(character => {
    pieces_of(character, rows).all(piece => {
      not is_replaced(piece, rows) or (depth > 0 and folds_within(rows[piece], rows, depth - 1))
    })
  })
}

// Whether folding a row's replacement comes back to that row.
fn is_in_circle(written: Str, rows: Replacements) -> Bool {
  var reached = Set<Text>()
  for _ in 0..rows.size {
    for other, replacement in rows {
      if other != written and not reached.has(other) { continue }
      pieces = unicode.graphemes(replacement).list().flat_map(whole => pieces_of(whole, rows))
      reached.extend(pieces.filter(piece => is_replaced(piece, rows)))
    }
  }

  reached.has(written)
}

// Some of these join their neighbors, and some are parts of others.
const oddities: List<Text> = [
  "a",
  "×",
  "か",
  "カ",
  "ｶ",
  "ﾞ",
  "ｶﾞ",
  "葱",
  "𩸽",
  "\r",
  "\n",
  "\r\n",
  "♥",
  "\u{200d}",
  "\u{600}",
  "🇯",
]

fn random_oddities(edit rng: random.Rng, count: Int) -> Text {
  List.filled_by(count, _ => oddities[rng.below(oddities.size)]).join("")
}

test "any table of characters folds as in the plain scan, unless it goes round in a circle" (
  seed: u32,
) {
  var rng = random.new(seed)
  site = Tables {
    characters: List.filled_by(rng.below(9), _ => {
      (random_oddities(edit rng, 1), random_oddities(edit rng, 1 + rng.below(2)))
    }),
  }

  rows = Map.of_pairs(site.characters)
  if not rows.all((written, _) => folds_within(written, rows, rows.size)) {
    expect Index.new(site) fails :endless_replacement(_)
    _ = Index.new(site) catch :endless_replacement(blamed) { expect is_in_circle(blamed, rows) }
    return
  }

  // The runs of one character are long enough to be folded a window at a time.
  recipes = List.filled_by(4, _ => {
    run = random_oddities(edit rng, 1).repeat(rng.below(70))
    random_oddities(edit rng, rng.below(8)) + run + random_oddities(edit rng, rng.below(8))
  })

  var index = Index.new(site)
  for recipe in recipes { _ = index.add(recipe) }

  texts = recipes.map(recipe => plain_of(recipe, rows))
  for size in [1, 1, 1, 2] {
    query = random_oddities(edit rng, size)
    expect index.search(query) == scan(site, texts, query)
  }
}

// Each of these makes one character with its neighbor, and no table here lists it.
const stray_before: List<Text> = ["", "\u{601}"]
const stray_after: List<Text> = ["", "\u{fe0f}", "\u{200c}", "\u{301}\u{e0101}", "🏽"]

// This doesn't use the scan, so it would catch a mistake that the scan shares with the package.
test "marks that a table doesn't list never change which searches find a character" (seed: u32) {
  var rng = random.new(seed)
  rows = List.filled_by(6, n => {
    written = if rng.chance(0.5) {
      common[rng.below(common.size)].0
    } else {
      unicode.first_graphemes(random_oddities(edit rng, 3), 1)
    }

    ("{written}", "代{n}")
  })

  var index = Index.new(Tables { characters: common + rows[..rng.below(rows.size)] })
  queries = rows.flat_map(row => [row.0, row.1] + row.0.char_list().map(char => "{char}"))
  for (written, _) in rows {
    before = stray_before[rng.below(stray_before.size)]
    after = stray_after[rng.below(stray_after.size)]
    bare = index.add(written)
    marked = index.add("{before}{written}{after}")
    expect index.search(written).any(found => found.recipe == marked)
    for query in queries {
      recipes = index.search(query).map(found => found.recipe)
      expect recipes.has(marked) == recipes.has(bare)
    }
  }
}

test "a search agrees with a plain scan when it's large enough to be cut into parts" {
  set_time_limit(120s)
  var rng = random.new(1)
  site = Tables { characters, words: [["肉", "もか"]], ingredients: [["かかも"], ["も肉", "aか"]] }
  recipes = List.filled_by(20, _ => random_text(edit rng, rng.below(200)))
  repeats = 100

  var index = Index.new(site)
  for recipe in recipes.repeat(repeats) { _ = index.add(recipe) }

  texts = recipes.map(recipe => plain_of(recipe))
  for query in ["か", "鴨", "肉", "かかも"] {
    once = scan(site, texts, query)
    expect index.search(query)
      == List
        .filled_by(repeats, turn => {
          once.map(found => Match { ..found, recipe: turn * recipes.size + found.recipe })
        })
        .flatten()
  }
}

const real_recipes: List<Text> = [
  "親子丼\n鶏もも肉 200g\n玉ねぎ 1/2個\n卵 3個\n醤油 大さじ2\n玉葱と鶏ももを煮て、溶いた玉子でとじ、葱を散らす。",
  "鴨南蛮🦆\r\n鴨もも肉 １５０ｇ\r\n長ねぎ ½本\r\nごま油で鴨肉と長葱を焼き、しょうゆを加えてｶﾞｽ火で煮る♪",
  "油揚げのねぎ味噌焼き\n油揚げ 2枚\nねぎ 適量\nごま油揚げ玉をのせ、醤油を少したらして、ｶﾘｯとするまで焼きます。",
]

test "a search for any few characters of a real recipe agrees with a plain scan" {
  set_time_limit(120s)
  site = Tables {
    characters,
    words: [["ねぎ", "葱"], ["卵", "玉子"]],
    ingredients: [
      ["玉ねぎ"],
      ["ねぎ", "長ねぎ"],
      ["鶏もも"],
      ["もも肉"],
      ["鴨肉"],
      ["醤油", "しょうゆ"],
      ["ごま油"],
      ["油揚げ"],
      ["揚げ玉"],
    ],
  }

  var index = Index.new(site)
  for recipe in real_recipes { _ = index.add(recipe) }

  texts = real_recipes.map(recipe => plain_of(recipe))
  for recipe in real_recipes {
    for (at, _) in unicode.char_indices(recipe) {
      for size in [1, 2, 3, 15] {
        query = recipe[at..].first_chars(size)
        expect index.search(query) == scan(site, texts, query)
      }
    }
  }
}

// This doesn't use the scan, so it would catch a mistake that the scan shares with the package.
test "each character of any text is found by a search for it, and none is split" (
  seed: u32,
  other: Text,
) {
  var rng = random.new(seed)
  words = random_rows(edit rng, 3, 3)
  var index = Index.new(Tables { characters: common + characters, words })
  text = random_text(edit rng, 10) + other + random_text(edit rng, rng.below(10))
  _ = index.add(text)

  var start = 0
  for character in unicode.graphemes(text) {
    end = start + character.size
    highlights = index.search(character)[0].highlights
    expect highlights.any(range => range.start <= start and end <= range.end)
    for range in highlights {
      expect unicode.grapheme_start(text, range.start) == range.start
      expect unicode.grapheme_start(text, range.end) == range.end
    }

    start = end
  }
}
