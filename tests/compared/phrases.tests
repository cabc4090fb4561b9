// Compares the phrase search with the plain scan.
import random
import unicode
import unspaced { Index, Tables }
import ../drawn/texts {
  characters, common, pick, random_name, random_oddities, random_piece, random_rows, random_text,
}
import ../helpers { random_long_recipe }
import ../plain/folding { Replacements, folded, folds_within, is_in_circle }
import ../plain/scan { Scan, occurrences }

test "a search agrees with a plain scan" (seed: u32) {
  set_time_limit(120s)
  var rng = random.new(seed)
  site = Tables {
    characters,
    words: random_rows(edit rng, rng.below(3), 2),
    ingredients: random_rows(edit rng, rng.below(6), 4),
  }

  recipes = List.filled_by(rng.below(80), _ => random_text(edit rng, rng.below(50)))
  var index = Index.new(site)
  for recipe in recipes { _ = index.add(recipe) }

  scan = Scan.new(site, recipes)
  for size in 1..=6 {
    query = random_text(edit rng, size)
    expect index.search(query) == scan.search(query)
  }
}

// A name's spellings double with each place where another can be swapped. So a row that's often
// inside one name is listed twice, which stops it from being swapped.
fn with_few_swaps(ingredients: [List<Text>], rows: Replacements) -> List<List<Text>> {
  names = ingredients.flatten().map(name => folded(name, rows))
  ingredients + ingredients.filter(row => {
    names.any(name => occurrences(name, row.map(part => folded(part, rows))).size > 3)
  })
}

test "a search between adds agrees with a plain scan, with long names and the common table" (
  seed: u32,
) {
  set_time_limit(120s)
  var rng = random.new(seed), names = List.filled_by(3, _ => random_name(edit rng))
  for _ in 0..3 { names.push(random_piece(edit rng, pick(edit rng, names))) }

  rng.shuffle(edit names)
  rows = Map.of_pairs(common + characters)
  site = Tables {
    characters: common + characters,
    words: random_rows(edit rng, rng.below(2), 2),
    ingredients: with_few_swaps(names.chunks(1 + rng.below(2)).map(row => row.list()), rows),
  }

  // Often a name or two can wait in a batch. No query is in the first recipe, so the scan skips it.
  var index = Index.new(site), scan = Scan.new(site, [""])
  _ = index.add(random_long_recipe(edit rng, 250))

  for _ in 0..8 {
    var recipe = ""
    for _ in 0..rng.below(1 << rng.below(5)) {
      recipe.add(random_piece(edit rng, pick(edit rng, names)))
      recipe.add(random_text(edit rng, rng.below(3)))
    }

    expect index.add(recipe) == scan.recipes.size
    scan.add(recipe)

    source = if recipe.is_empty() or rng.chance(0.5) { pick(edit rng, names) } else { recipe }

    query: Text = random_piece(edit rng, source).last_bytes(4 << rng.below(4))
    expect index.search(query) == scan.search(query)
  }

  for name in names[..2] { expect index.search(name) == scan.search(name) }
}

test "any table of characters folds as in the plain scan, unless it goes round in a circle" (
  seed: u32,
) {
  var rng = random.new(seed)
  site = Tables {
    characters: List.filled_by(rng.below(9), _ => {
      (random_oddities(edit rng, 1), random_oddities(edit rng, 1 + rng.below(2)))
    }),
  }

  rows = Map.of_pairs(site.characters)
  if not rows.all((written, _) => folds_within(written, rows, rows.size)) {
    expect Index.new(site) fails :endless_replacement(_)
    _ = Index.new(site) catch :endless_replacement(blamed) { expect is_in_circle(blamed, rows) }
    return
  }

  // The runs of one character are long enough to be folded a window at a time.
  recipes = List.filled_by(4, _ => {
    run = random_oddities(edit rng, 1).repeat(rng.below(70))
    random_oddities(edit rng, rng.below(8)) + run + random_oddities(edit rng, rng.below(8))
  })

  var index = Index.new(site)
  for recipe in recipes { _ = index.add(recipe) }

  scan = Scan.new(site, recipes)
  for size in [1, 1, 1, 2] {
    query = random_oddities(edit rng, size)
    expect index.search(query) == scan.search(query)
  }
}

const real_recipes: List<Text> = [
  "親子丼\n鶏もも肉 200g\n玉ねぎ 1/2個\n卵 3個\n醤油 大さじ2\n玉葱と鶏ももを煮て、溶いた玉子でとじ、葱を散らす。",
  "鴨南蛮🦆\r\n鴨もも肉 １５０ｇ\r\n長ねぎ ½本\r\nごま油で鴨肉と長葱を焼き、しょうゆを加えてｶﾞｽ火で煮る♪",
  "油揚げのねぎ味噌焼き\n油揚げ 2枚\nねぎ 適量\nごま油揚げ玉をのせ、醤油を少したらして、ｶﾘｯとするまで焼きます。",
]

test "a search for any few characters of a real recipe agrees with a plain scan" {
  set_time_limit(120s)
  site = Tables {
    characters,
    words: [["ねぎ", "葱"], ["卵", "玉子"]],
    ingredients: [
      ["玉ねぎ"],
      ["ねぎ", "長ねぎ"],
      ["鶏もも"],
      ["もも肉"],
      ["鴨肉"],
      ["醤油", "しょうゆ"],
      ["ごま油"],
      ["油揚げ"],
      ["揚げ玉"],
    ],
  }

  var index = Index.new(site)
  for recipe in real_recipes { _ = index.add(recipe) }

  scan = Scan.new(site, real_recipes)
  for recipe in real_recipes {
    for (at, _) in unicode.char_indices(recipe) {
      for size in [1, 2, 3, 15] {
        query = recipe[at..].first_chars(size)
        expect index.search(query) == scan.search(query)
      }
    }
  }
}
