// Compares the package with a plain scan that has no index, on generated tables and recipes.
import random
import unicode
import unspaced { BadKinds, Index, KindsRow, Match, Range, Tables }
import ./drawn/sites { random_kinds_row, random_matches, random_site, random_spaced_site }
import ./drawn/texts {
  characters, common, pick, random_name, random_oddities, random_piece, random_recipe, random_rows,
  random_separator, random_spaced, random_text,
}
import ./plain/folding { Replacements, folded, folds_within, is_in_circle }
import ./plain/kinds { PlainKinds }
import ./plain/lines { scan_line }
import ./plain/previews { plain_preview }
import ./plain/scan { Scan, occurrences }
import ./text { commas, edges_of, gaps, signs }

test "a search agrees with a plain scan" (seed: u32) {
  set_time_limit(120s)
  var rng = random.new(seed)
  site = Tables {
    characters,
    words: random_rows(edit rng, rng.below(3), 2),
    ingredients: random_rows(edit rng, rng.below(6), 4),
  }

  recipes = List.filled_by(rng.below(80), _ => random_text(edit rng, rng.below(50)))
  var index = Index.new(site)
  for recipe in recipes { _ = index.add(recipe) }

  scan = Scan.new(site, recipes)
  for size in 1..=6 {
    query = random_text(edit rng, size)
    expect index.search(query) == scan.search(query)
  }
}

// This doesn't use the scan, so it would catch a mistake that the scan shares with the package.
test "listing a name in more of its spellings changes no search, even if other words share them" (
  seed: u32,
) {
  var rng = random.new(seed)
  shared: List<Text> = ["さけ", "かき", "こい"]
  words = ["鮭", "酒", "柿", "蛎", "鯉"].map(own => {
    ["{own}"].list() + List.filled_by(rng.below(3), _ => pick(edit rng, shared))
  })

  // Each name is first written in the spellings that its words don't share.
  var exact = List<List<Text>>(), fuller = List<List<Text>>()
  for _ in 0..=rng.below(3) {
    var names = List<Text>(), others = List<Text>()
    for _ in 0..=rng.below(2) {
      parts = List.filled_by(1 + rng.below(2), _ => pick(edit rng, words))
      lead = "塩".repeat(rng.below(2))
      names.push(lead + parts.map(row => row[0]).join(""))
      for _ in 0..rng.below(3) {
        others.push(lead + parts.map(row => pick(edit rng, row)).join(""))
      }
    }

    others.extend(names)
    rng.shuffle(edit others)
    exact.push(names)
    fuller.push(others)
  }

  // A further spelling could be swapped into a longer name, but not if its row is listed twice.
  var plain = Index.new(Tables { words, ingredients: exact + exact })
  var wordy = Index.new(Tables { words, ingredients: fuller + fuller })
  spellings = Set.of(words.flatten()).keys()
  for first in spellings {
    recipe = spellings.map(second => "{first}{second}、塩{first}{second}、").join("")
    expect plain.add(recipe) == wordy.add(recipe)
  }

  for query in spellings + fuller.flatten() { expect wordy.search(query) == plain.search(query) }
}

// This doesn't use the scan, so it would catch a mistake that the scan shares with the package.
test "a name is found, and left out, in any spelling of its parts, whatever else is listed in it" (
  seed: u32,
) {
  var rng = random.new(seed)
  var parts: List<List<Text>> = [
    ["ごま", "胡麻"],
    ["油", "おいる", "あぶら"],
    ["ねぎ", "葱"],
    ["卵", "玉子"],
    ["鶏", "とり"],
  ]
  rng.shuffle(edit parts)
  word_count = rng.below(parts.size + 1)
  var words = parts[..word_count].list(), ingredients = parts[word_count..].list()

  chosen = List.filled_by(1 + rng.below(4), _ => pick(edit rng, parts))
  name = "黒" + chosen.map(row => pick(edit rng, row)).join("")
  written = "黒" + chosen.map(row => pick(edit rng, row)).join("")
  ingredients.insert(rng.below(ingredients.size + 1), [name])

  // These words take in parts of the name, or cut across them.
  for number in 0..rng.below(4) {
    other = random_piece(edit rng, name)
    if not parts.flatten().has(other) { words.push([other, "別{number}"]) }
  }

  var index = Index.new(Tables { words, ingredients })
  _ = index.add("{written}と塩")
  whole = Match { recipe: 0, highlights: [Range { start: 0, end: written.size }] }
  expect index.search(name) == [whole] and index.search_line(name) == [whole]
  expect index.search_line("塩 -{name}") == []
}

// A name's spellings double with each place where another can be swapped. So a row that's often
// inside one name is listed twice, which stops it from being swapped.
fn with_few_swaps(ingredients: [List<Text>], rows: Replacements) -> List<List<Text>> {
  names = ingredients.flatten().map(name => folded(name, rows))
  ingredients + ingredients.filter(row => {
    names.any(name => occurrences(name, row.map(part => folded(part, rows))).size > 3)
  })
}

test "a search between adds agrees with a plain scan, with long names and the common table" (
  seed: u32,
) {
  set_time_limit(120s)
  var rng = random.new(seed), names = List.filled_by(3, _ => random_name(edit rng))
  for _ in 0..3 { names.push(random_piece(edit rng, pick(edit rng, names))) }

  rng.shuffle(edit names)
  rows = Map.of_pairs(common + characters)
  site = Tables {
    characters: common + characters,
    words: random_rows(edit rng, rng.below(2), 2),
    ingredients: with_few_swaps(names.chunks(1 + rng.below(2)).map(row => row.list()), rows),
  }

  // The longer the first recipe is, the more of the later ones wait in each batch.
  var index = Index.new(site), scan = Scan.new(site, [""])
  _ = index.add("#".repeat(rng.below(3) * rng.below(8000)))

  for _ in 0..8 {
    var recipe = ""
    for _ in 0..rng.below(1 << rng.below(5)) {
      recipe.add(random_piece(edit rng, pick(edit rng, names)))
      recipe.add(random_text(edit rng, rng.below(3)))
    }

    expect index.add(recipe) == scan.recipes.size
    scan.add(recipe)

    source = if recipe.is_empty() or rng.chance(0.5) { pick(edit rng, names) } else { recipe }

    query: Text = random_piece(edit rng, source).last_bytes(4 << rng.below(4))
    expect index.search(query) == scan.search(query)
  }

  for name in names[..2] { expect index.search(name) == scan.search(name) }
}

test "any table of characters folds as in the plain scan, unless it goes round in a circle" (
  seed: u32,
) {
  var rng = random.new(seed)
  site = Tables {
    characters: List.filled_by(rng.below(9), _ => {
      (random_oddities(edit rng, 1), random_oddities(edit rng, 1 + rng.below(2)))
    }),
  }

  rows = Map.of_pairs(site.characters)
  if not rows.all((written, _) => folds_within(written, rows, rows.size)) {
    expect Index.new(site) fails :endless_replacement(_)
    _ = Index.new(site) catch :endless_replacement(blamed) { expect is_in_circle(blamed, rows) }
    return
  }

  // The runs of one character are long enough to be folded a window at a time.
  recipes = List.filled_by(4, _ => {
    run = random_oddities(edit rng, 1).repeat(rng.below(70))
    random_oddities(edit rng, rng.below(8)) + run + random_oddities(edit rng, rng.below(8))
  })

  var index = Index.new(site)
  for recipe in recipes { _ = index.add(recipe) }

  scan = Scan.new(site, recipes)
  for size in [1, 1, 1, 2] {
    query = random_oddities(edit rng, size)
    expect index.search(query) == scan.search(query)
  }
}

// Each of these makes one character with its neighbor, and no table here lists it.
const stray_before: List<Text> = ["", "\u{601}"]
const stray_after: List<Text> = ["", "\u{fe0f}", "\u{200c}", "\u{301}\u{e0101}", "🏽"]

// This doesn't use the scan, so it would catch a mistake that the scan shares with the package.
test "marks that a table doesn't list never change which searches find a character" (seed: u32) {
  var rng = random.new(seed)
  rows = List.filled_by(6, n => {
    written = if rng.chance(0.5) {
      pick(edit rng, common).0
    } else {
      unicode.first_graphemes(random_oddities(edit rng, 3), 1)
    }

    ("{written}", "代{n}")
  })

  var index = Index.new(Tables { characters: common + rows[..rng.below(rows.size)] })
  queries = rows.flat_map(row => [row.0, row.1] + row.0.char_list().map(char => "{char}"))
  for (written, _) in rows {
    before = pick(edit rng, stray_before)
    after = pick(edit rng, stray_after)
    bare = index.add(written)
    marked = index.add("{before}{written}{after}")
    expect index.search(written).any(found => found.recipe == marked)
    for query in queries {
      recipes = index.search(query).map(found => found.recipe)
      expect recipes.has(marked) == recipes.has(bare)
    }
  }
}

test "a search agrees with a plain scan when it's large enough to be cut into parts" {
  set_time_limit(120s)
  var rng = random.new(1)
  site = Tables { characters, words: [["肉", "もか"]], ingredients: [["かかも"], ["も肉", "aか"]] }
  recipes = List.filled_by(20, _ => random_text(edit rng, rng.below(200)))
  repeats = 100

  var index = Index.new(site)
  for recipe in recipes.repeat(repeats) { _ = index.add(recipe) }

  scan = Scan.new(site, recipes)
  for query in ["か", "鴨", "肉", "かかも"] {
    once = scan.search(query)
    expect index.search(query)
      == List
        .filled_by(repeats, turn => {
          once.map(found => Match { ..found, recipe: turn * recipes.size + found.recipe })
        })
        .flatten()
  }
}

const real_recipes: List<Text> = [
  "親子丼\n鶏もも肉 200g\n玉ねぎ 1/2個\n卵 3個\n醤油 大さじ2\n玉葱と鶏ももを煮て、溶いた玉子でとじ、葱を散らす。",
  "鴨南蛮🦆\r\n鴨もも肉 １５０ｇ\r\n長ねぎ ½本\r\nごま油で鴨肉と長葱を焼き、しょうゆを加えてｶﾞｽ火で煮る♪",
  "油揚げのねぎ味噌焼き\n油揚げ 2枚\nねぎ 適量\nごま油揚げ玉をのせ、醤油を少したらして、ｶﾘｯとするまで焼きます。",
]

test "a search for any few characters of a real recipe agrees with a plain scan" {
  set_time_limit(120s)
  site = Tables {
    characters,
    words: [["ねぎ", "葱"], ["卵", "玉子"]],
    ingredients: [
      ["玉ねぎ"],
      ["ねぎ", "長ねぎ"],
      ["鶏もも"],
      ["もも肉"],
      ["鴨肉"],
      ["醤油", "しょうゆ"],
      ["ごま油"],
      ["油揚げ"],
      ["揚げ玉"],
    ],
  }

  var index = Index.new(site)
  for recipe in real_recipes { _ = index.add(recipe) }

  scan = Scan.new(site, real_recipes)
  for recipe in real_recipes {
    for (at, _) in unicode.char_indices(recipe) {
      for size in [1, 2, 3, 15] {
        query = recipe[at..].first_chars(size)
        expect index.search(query) == scan.search(query)
      }
    }
  }
}

// This doesn't use the scan, so it would catch a mistake that the scan shares with the package.
test "each character of any text is found by a search for it, and none is split" (
  seed: u32,
  other: Text,
) {
  var rng = random.new(seed)
  words = random_rows(edit rng, 3, 3)
  var index = Index.new(Tables { characters: common + characters, words })
  text = random_text(edit rng, 10) + other + random_text(edit rng, rng.below(10))
  _ = index.add(text)

  var start = 0
  for character in unicode.graphemes(text) {
    end = start + character.size
    highlights = index.search(character)[0].highlights
    expect highlights.any(range => range.start <= start and end <= range.end)
    for range in highlights {
      expect unicode.grapheme_start(text, range.start) == range.start
      expect unicode.grapheme_start(text, range.end) == range.end
    }

    start = end
  }
}

test "a table of kinds is refused just when a plain check finds a fault, and for one of those" (
  seed: u32,
) {
  var rng = random.new(seed)
  drawn = random_site(edit rng)
  var rows = drawn.random_kinds(edit rng)
  scan = Scan.new(drawn.site)
  expect PlainKinds.new(scan, rows).faults() == []

  for _ in 0..=rng.below(2) {
    rows.insert(rng.below(rows.size + 1), random_kinds_row(edit rng, drawn.names))
  }

  faults = PlainKinds.new(scan, rows).faults()
  _ = Index.with_kinds(drawn.site, rows) catch BadKinds(fault) {
    expect faults.has(fault)
    return
  }

  expect faults == []
}

test "a search for a line agrees with a plain scan" (seed: u32) {
  set_time_limit(120s)
  var rng = random.new(seed)
  drawn = random_site(edit rng)
  rows = drawn.random_kinds(edit rng)
  index = drawn.index(edit rng, rows)

  scan = Scan.new(drawn.site, [""] + drawn.recipes)
  for _ in 0..4 {
    line = drawn.random_line(edit rng)
    expect index.search_line(line) == scan_line(scan, rows, line)
  }

  term = drawn.random_term(edit rng)
  expect index.search(term) == scan.search(term)
}

test "a search for a line agrees with a plain scan when it's large enough to be cut into parts" {
  set_time_limit(120s)
  var rng = random.new(1)
  site = Tables { characters, ingredients: [["か"], ["かも", "𩸽"], ["肉肉"], ["aか"], ["が"]] }
  rows: List<KindsRow> = [("か", ["かも", "肉肉"]), ("𩸽", ["aか"]), ("が", ["肉肉"])]
  recipes = List.filled_by(20, _ => random_text(edit rng, rng.below(100)))
  repeats = 150

  var index = Index.with_kinds(site, rows)
  for recipe in recipes.repeat(repeats) { _ = index.add(recipe) }

  scan = Scan.new(site, recipes)
  for line in ["か", "か も -aか", "が 鴨 もも カ -aa -𩸽𩸽"] {
    once = scan_line(scan, rows, line)
    expect 0 < once.size
    expect index.search_line(line)
      == List
        .filled_by(repeats, turn => {
          once.map(found => Match { ..found, recipe: turn * recipes.size + found.recipe })
        })
        .flatten()
  }
}

fn recipes_for(index: Index, line: Str) -> List<Size> {
  index.search_line(line).map(found => found.recipe)
}

// This doesn't use the scan, so it would catch a mistake that the scan shares with the package.
test "a further term splits a line's recipes in two, and an ingredient finds all that its kinds do" (
  seed: u32,
) {
  var rng = random.new(seed)
  drawn = random_site(edit rng)
  rows = drawn.random_kinds(edit rng)
  index = drawn.index(edit rng, rows)

  line = "も {drawn.random_line(edit rng)}"
  term = drawn.random_term(edit rng)
  halves = recipes_for(index, "{line} {term}") + recipes_for(index, "{line} -{term}")
  expect halves.sorted() == recipes_for(index, line)

  for (general, kinds) in rows {
    for kind in kinds { expect recipes_for(index, "{kind} -{general}") == [] }
  }
}

// This doesn't use the scan, so it would catch a mistake that the scan shares with the package.
test "a line gives just the recipes that I meant, whichever commas and signs I list terms with" (
  seed: u32,
) {
  var rng = random.new(seed), foods: List<Text> = ["塩", "卵", "乳", "そば", "えび", "かに"]
  rng.shuffle(edit foods)

  // A recipe's number has a bit for each food that it has.
  var index = Index.new(Tables { characters: common })
  for number in 0..64 {
    _ = index.add(List.filled_by(6, bit => foods[bit].repeat((number >> bit) & 1)).join("と"))
  }

  // Each group lists some wanted foods and then some unwanted ones, of which the first has a sign.
  var line = "", wanted = 0, unwanted = 0, has_sign = false
  for bit in 0..=rng.below(6) {
    starts_group = rng.chance(0.3)
    var gap =
      List.filled_by(rng.below(2) + Int(bit > 0 and not starts_group), _ => pick(edit rng, commas))
    if starts_group {
      gap.insert(rng.below(gap.size + 1), pick(edit rng, gaps))
      has_sign = false
    }

    line.add(gap.join(""))
    if rng.chance(0.3) {
      line.add(pick(edit rng, signs))
      has_sign = true
    }

    line.add(foods[bit])
    if has_sign { unwanted += 1 << bit } else { wanted += 1 << bit }
  }

  if rng.chance(0.5) { line.add(random_separator(edit rng)) }
  meant = List.filled_by(64, number => number).filter(number => {
    wanted != 0 and (number & wanted) == wanted and (number & unwanted) == 0
  })

  expect recipes_for(index, line).map(number => Int(number)) == meant
}

test "a search for a line agrees with a plain scan when names have spaces, commas and signs" (
  seed: u32,
) {
  set_time_limit(120s)
  var rng = random.new(seed)
  drawn = random_spaced_site(edit rng)
  rows = drawn.random_kinds(edit rng)
  index = drawn.index(edit rng, rows)

  scan = Scan.new(drawn.site, [""] + drawn.recipes)
  for line in [drawn.random_line(edit rng), random_spaced(edit rng, 2 + rng.below(4))] {
    expect index.search_line(line) == scan_line(scan, rows, line)
  }
}

// This doesn't use the scan, so it would catch a mistake that the scan shares with the package.
test "any name with a space or a comma inside it finds as a line what it does as a phrase" (
  seed: u32,
) {
  var rng = random.new(seed)
  ends: List<Text> = ["", "", "", " ", "、", "-", "\u{600}"]
  names = List.filled_by(1 + rng.below(6), _ => {
    words = [random_spaced(edit rng, 1 + rng.below(2)), random_name(edit rng).first_chars(4) + "肉"]
    pick(edit rng, ends) + words.join(random_separator(edit rng)) + pick(edit rng, ends)
  })

  // Pieces of the names are names too, so that a line could be read in other ways.
  pieces = names.map(name => random_piece(edit rng, name))
  var index =
    Index.new(Tables { characters: common, ingredients: (names + pieces).map(name => [name]) })
  for name in names + pieces { _ = index.add("塩{name}卵") }
  for name in names {
    expect index.search(name) != [] and index.search_line(name) == index.search(name)
  }
}

test "a preview of any size agrees with a plain one" (seed: u32) {
  set_time_limit(120s)
  var rng = random.new(seed)
  recipe = random_recipe(edit rng)
  for found in random_matches(edit rng, recipe) {
    for size in 0..=recipe.size + 1 {
      expect unspaced.preview(recipe, found, size) == plain_preview(recipe, found.highlights, size)
    }
  }
}

test "a match with another text is refused just when a highlight doesn't fit its characters" (
  seed: u32,
) {
  var rng = random.new(seed)
  recipe = random_recipe(edit rng)
  for found in random_matches(edit rng, recipe) {
    kept = recipe.first_bytes(rng.below(2 * recipe.size))
    other = "{kept}{random_recipe(edit rng).first_bytes(rng.below(40))}"
    edges = edges_of(other)
    size = rng.below(other.size + 2)
    if found.highlights.any(range => range.end > other.size) {
      expect unspaced.preview(other, found, size) fails :past_the_end(_)
    } else if found.highlights.any(
      range => not edges.has(range.start) or not edges.has(range.end)
    ) {
      expect unspaced.preview(other, found, size) fails :splits_a_character(_)
    } else {
      expect unspaced.preview(other, found, size) == plain_preview(other, found.highlights, size)
    }
  }
}

// This doesn't use the plain preview, so it would catch a mistake that it shares with the package.
test "a preview of any text keeps to its size, shows the first highlight, and splits nothing" (
  seed: u32,
  other: Text,
) {
  var rng = random.new(seed)
  recipe = other + random_recipe(edit rng)
  edges = edges_of(recipe)
  for found in random_matches(edit rng, recipe) {
    size = rng.below(recipe.size + 2)
    shown = unspaced.preview(recipe, found, size)
    expect recipe[shown.start..shown.end].size <= size
    expect edges.has(shown.start) and edges.has(shown.end)
    for range in shown.highlights {
      expect shown.start <= range.start and range.end <= shown.end
      expect edges.has(range.start) and edges.has(range.end)
    }

    if found.highlights.first() is some(first) and first.end - first.start <= size {
      expect shown.highlights.first() == first
    }
  }
}
