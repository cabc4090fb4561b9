// What holds of characters and names, whatever is drawn. This folder uses no plain model, so it
// would catch a mistake that one shares with the package.
import random
import unicode
import unspaced { Index, Match, Range, Tables }
import ../drawn/texts {
  characters, common, pick, random_oddities, random_piece, random_rows, random_text,
}

test "each character of any text is found by a search for it, and none is split" (
  seed: u32,
  other: Text,
) {
  var rng = random.new(seed)
  words = random_rows(edit rng, 3, 3)
  var index = Index.new(Tables { characters: common + characters, words })
  text = random_text(edit rng, 10) + other + random_text(edit rng, rng.below(10))
  _ = index.add(text)

  var start = 0
  for character in unicode.graphemes(text) {
    end = start + character.size
    highlights = index.search(character)[0].highlights
    expect highlights.any(range => range.start <= start and end <= range.end)
    for range in highlights {
      expect unicode.grapheme_start(text, range.start) == range.start
      expect unicode.grapheme_start(text, range.end) == range.end
    }

    start = end
  }
}

// Each of these makes one character with its neighbor, and no table here lists it.
const stray_before: List<Text> = ["", "\u{601}"]
const stray_after: List<Text> = ["", "\u{fe0f}", "\u{200c}", "\u{301}\u{e0101}", "🏽"]

test "marks that a table doesn't list never change which searches find a character" (seed: u32) {
  var rng = random.new(seed)
  rows = List.filled_by(6, n => {
    written = if rng.chance(0.5) {
      pick(edit rng, common).0
    } else {
      unicode.first_graphemes(random_oddities(edit rng, 3), 1)
    }

    ("{written}", "代{n}")
  })

  var index = Index.new(Tables { characters: common + rows[..rng.below(rows.size)] })
  queries = rows.flat_map(row => [row.0, row.1] + row.0.char_list().map(char => "{char}"))
  for (written, _) in rows {
    before = pick(edit rng, stray_before)
    after = pick(edit rng, stray_after)
    bare = index.add(written)
    marked = index.add("{before}{written}{after}")
    expect index.search(written).any(found => found.recipe == marked)
    for query in queries {
      recipes = index.search(query).map(found => found.recipe)
      expect recipes.has(marked) == recipes.has(bare)
    }
  }
}

test "listing a name in more of its spellings changes no search, even if other words share them" (
  seed: u32,
) {
  var rng = random.new(seed)
  shared: List<Text> = ["さけ", "かき", "こい"]
  words = ["鮭", "酒", "柿", "蛎", "鯉"].map(own => {
    ["{own}"].list() + List.filled_by(rng.below(3), _ => pick(edit rng, shared))
  })

  // Each name is first written in the spellings that its words don't share.
  var exact = List<List<Text>>(), fuller = List<List<Text>>()
  for _ in 0..=rng.below(3) {
    var names = List<Text>(), others = List<Text>()
    for _ in 0..=rng.below(2) {
      parts = List.filled_by(1 + rng.below(2), _ => pick(edit rng, words))
      lead = "塩".repeat(rng.below(2))
      names.push(lead + parts.map(row => row[0]).join(""))
      for _ in 0..rng.below(3) {
        others.push(lead + parts.map(row => pick(edit rng, row)).join(""))
      }
    }

    others.extend(names)
    rng.shuffle(edit others)
    exact.push(names)
    fuller.push(others)
  }

  // A further spelling could be swapped into a longer name, but not if its row is listed twice.
  var plain = Index.new(Tables { words, ingredients: exact + exact })
  var wordy = Index.new(Tables { words, ingredients: fuller + fuller })
  spellings = Set.of(words.flatten()).keys()
  for first in spellings {
    recipe = spellings.map(second => "{first}{second}、塩{first}{second}、").join("")
    expect plain.add(recipe) == wordy.add(recipe)
  }

  for query in spellings + fuller.flatten() { expect wordy.search(query) == plain.search(query) }
}

test "a name is found, and left out, in any spelling of its parts, whatever else is listed in it" (
  seed: u32,
) {
  var rng = random.new(seed)
  var parts: List<List<Text>> = [
    ["ごま", "胡麻"],
    ["油", "おいる", "あぶら"],
    ["ねぎ", "葱"],
    ["卵", "玉子"],
    ["鶏", "とり"],
  ]
  rng.shuffle(edit parts)
  word_count = rng.below(parts.size + 1)
  var words = parts[..word_count].list(), ingredients = parts[word_count..].list()

  chosen = List.filled_by(1 + rng.below(4), _ => pick(edit rng, parts))
  name = "黒" + chosen.map(row => pick(edit rng, row)).join("")
  written = "黒" + chosen.map(row => pick(edit rng, row)).join("")
  ingredients.insert(rng.below(ingredients.size + 1), [name])

  // These words take in parts of the name, or cut across them.
  for number in 0..rng.below(4) {
    other = random_piece(edit rng, name)
    if not parts.flatten().has(other) { words.push([other, "別{number}"]) }
  }

  var index = Index.new(Tables { words, ingredients })
  _ = index.add("{written}と塩")
  whole = Match { recipe: 0, highlights: [Range { start: 0, end: written.size }] }
  expect index.search(name) == [whole] and index.search_line(name) == [whole]
  expect index.search_line("塩 -{name}") == []
}
