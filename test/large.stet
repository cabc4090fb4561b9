// Large and hostile inputs. Any of these would take hours if its cost were quadratic.
import random
import unspaced { BadKinds, Index, KindsRow, Match, Preview, Range, Tables }

fn check(what: Str, holds: fn() -> Bool) {
  start = Clock.monotonic()
  if not holds() { panic("wrong answer") }
  Console.print("{what}: {Clock.monotonic() - start}")
}

fn index_of(recipes: [Text], take ingredients: List<List<Text>> = []) -> Index {
  site = Tables { characters: unspaced.common_characters(), words: [["卵", "玉子"]], ingredients }
  var index = Index.new(site) catch _ { panic("the tables are sound") }
  for recipe in recipes {
    _ = index.add(recipe) catch _ { panic("the recipes fit") }
  }

  index
}

fn whole_of(recipe: Str) -> List<Match> {
  [Match { recipe: 0, highlights: [Range { start: 0, end: recipe.size }] }]
}

fn name_of(number: Int) -> Text { "第{number}肉" }

// Each name is an ingredient and a recipe.
fn index_with(count: Size, rows: [KindsRow]) -> Index {
  names = List.filled_by(count, name_of)
  var index = Index.with_kinds(Tables { ingredients: names.map(name => [name]) }, rows)
  for name in names { _ = index.add(name) }
  index
}

fn count_found(count: Size, rows: [KindsRow], line: Str) -> Int {
  index_with(count, rows).search_line(line).size catch _ { panic("the tables are sound") }
}

fn check_lines() {
  chain: List<KindsRow> = List.filled_by(50_000, n => (name_of(n), [name_of(n + 1)]))
  check("kinds that go 50,000 deep", () => {
    count_found(50_001, chain, "{name_of(0)} -{name_of(40_000)}") == 40_000
  })

  check("a circle of two rows, under 50,000 that lead into it", () => {
    back: KindsRow = (name_of(50_000), [name_of(49_999)])
    _ = index_with(50_001, chain + [back]) catch fault {
      return fault is BadKinds(:kind_of_itself(row)) and (row == back or row == chain[49_999])
    }

    false
  })

  check("a kind that's reached in 2^1000 ways", () => {
    rows: List<KindsRow> =
      List.filled_by(2000, n => (name_of(n), [name_of(n / 2 * 2 + 2), name_of(n / 2 * 2 + 3)]))
    count_found(2002, rows, name_of(0)) == 2001
  })

  check("an ingredient with 20,000 rows, which is a kind of 20,000 others", () => {
    above: List<KindsRow> = List.filled_by(20_000, n => (name_of(n + 1), [name_of(0)]))
    below: List<KindsRow> = List.filled_by(20_000, n => (name_of(0), [name_of(n + 20_001)]))
    count_found(40_001, above + below, name_of(1)) == 20_002
  })

  check("a term with 1,000 kinds that's typed 500,000 times", () => {
    count_found(1001, chain[..1000], "{name_of(0)} -{name_of(900)} ".repeat(500_000)) == 900
  })

  check("100,000 different unwanted terms", () => {
    line = List.filled_by(100_000, n => " -{name_of(n + 10)}").join("")
    count_found(1001, chain[..1000], name_of(0) + line) == 10
  })

  check("50,000 different wanted terms that one recipe has", () => {
    names = List.filled_by(50_000, name_of)
    matches = index_of([names.join("")] + names).search_line(names.join(" "))
    matches is [only] and only.recipe == 0 and only.highlights.size == names.size
  })

  oils = index_of(["オリーブ オイル", "オリーブとオイル", "卵と乳"], [["オリーブ オイル"]])
  check("a name with a space that's typed 500,000 times", () => {
    oils.search_line("ｵﾘｰﾌﾞ ｵｲﾙ、".repeat(500_000)) == whole_of("オリーブ オイル")
  })

  check("a sign that holds past a million commas, and a million terms", () => {
    oils.search_line("と -塩{"、".repeat(1_000_000)}{"酒,".repeat(1_000_000)}乳")
        .map(found => found.recipe)
      == [1]
  })

  check("500,000 terms that each begin a name of 20 words", () => {
    name = "も ".repeat(19) + "肉"
    matches = index_of(["{name}とも", name], [[name]]).search_line("も ".repeat(500_000) + "肉")
    matches is [only] and only.recipe == 0 and only.highlights.size == 2
  })
}

fn preview_for(line: Str, recipe: Text, size: Size) -> Preview {
  found = index_of([recipe]).search_line(line)[0]
  unspaced.preview(recipe, found, size) catch _ { panic("the match is the recipe's own") }
}

// In each of these runs, finding where one character starts can mean reading back over them all.
fn check_previews() {
  for character in ["🇯🇵", "ｶﾞ", "👩\u{200d}🍳"] {
    step = character.size
    run = character.repeat(500_000)
    check("a preview with half of 500,000 highlights of {character}", () => {
      preview_for(character, run, run.size / 2 + step - 1) == Preview {
        start: 0,
        end: run.size / 2,
        highlights: List.filled_by(250_000, n => Range { start: n * step, end: (n + 1) * step }),
      }
    })

    check("a preview that begins and ends deep in runs of {character}", () => {
      shown = preview_for("塩", "{run}塩{run}", 400_000 * step + 4)
      shown.start == 400_000 * step and shown.end == 800_000 * step + "塩".size
    })
  }

  check("a preview between two characters with three million marks", () => {
    marked = "塩" + "\u{301}".repeat(3_000_000)
    egg = Range { start: marked.size, end: marked.size + "卵".size }
    preview_for("卵", "{marked}卵{marked}", 4_000_000)
      == Preview { start: egg.start, end: egg.end, highlights: [egg] }
  })
}

fn main() {
  check_lines()
  check_previews()

  check("200,000 recipes", () => {
    recipes =
      List.filled_by(200_000, n => if n % 1000 == 0 { "{n}玉ねぎとﾈｷﾞ" } else { "{n}玉ねぎ" })
    matches = index_of(recipes, [["玉ねぎ"]]).search("ねぎ")
    matches == List.filled_by(200, n => {
      end = recipes[n * 1000].size
      Match { recipe: n * 1000, highlights: [Range { start: end - "ﾈｷﾞ".size, end }] }
    })
  })

  check("200,000 longer recipes that all match", () => {
    lead = "たまねぎを薄く切って炒める。".repeat(4)
    recipes = List.filled_by(200_000, n => "{lead}{n}ネギ")
    index_of(recipes, [["たまねぎ"]]).search("ねぎ") == List.filled_by(recipes.size, n => {
      end = recipes[n].size
      Match { recipe: n, highlights: [Range { start: end - "ネギ".size, end }] }
    })
  })

  check("100,000 recipes that start or end with the query, wherever a search is cut", () => {
    recipe = "ねぎを切る"
    index = index_of(List.filled(100_000, "{recipe}"))
    ["ね", "ねぎ", "ねぎを", recipe, "切る", "る"].all(query => {
      start = recipe.find_bytes(query) else panic("the recipe has each query")
      highlight = Range { start, end: start + query.size }
      index.search(query)
        == List.filled_by(100_000, n => Match { recipe: n, highlights: [highlight] })
    })
  })

  check("20,000 ingredients that have the query in them", () => {
    names = List.filled_by(20_000, n => "第{n}肉")
    matches = index_of(names + ["肉"], names.map(name => [name])).search("肉")
    matches.map(found => found.recipe) == [20_000]
  })

  check("an ingredient with 8,192 spellings", () => {
    name = "厚" + "卵".repeat(13)
    index_of([name.replace("卵", "玉子")], [[name]]).search("卵").is_empty()
  })

  check("an ingredient that gains 8,191 names from another", () => {
    name = "黒" + "ごま".repeat(13)
    recipe = name.replace("ごま", "胡麻")
    index_of([recipe], [["ごま", "胡麻"], [name]]).search(name) == whole_of(recipe)
  })

  check("a name of 90,000 characters that ends with another", () => {
    lead = List.filled_by(15_000, name_of).join("").first_chars(90_000)
    index = index_of(["{lead}胡麻"], [["ごま", "胡麻"], ["{lead}ごま"]])
    index.search("ごま").is_empty()
  })

  check("a word with 1,000 spellings that are an ingredient's names too", () => {
    row = List.filled_by(1000, n => "第{n}肉")
    var index = Index.new(Tables { words: [row], ingredients: [row] }) catch _ { return false }
    _ = index.add(row[999]) catch _ { return false }
    index.search(row[0]) == whole_of(row[999])
  })

  check("a name of 300 characters that starts at each of 100,000 positions", () => {
    index = index_of(["も".repeat(100_000)], [["も".repeat(300)]])
    index.search("も".repeat(299)).is_empty() and index.search("も".repeat(300)).size == 1
  })

  check("a query of 2,000 words that each have two spellings", () => {
    var rng = random.new(1)
    recipe = List.filled_by(2000, _ => if rng.chance(0.5) { "卵" } else { "玉子" }).join("")
    index_of([recipe]).search("卵".repeat(2000)) == whole_of(recipe)
  })

  check("a recipe of 5 MB that takes no shortcut", () => {
    index_of(["ｶﾞ🇯🇵𩸽".repeat(300_000)]).search("が").first()?.highlights.size == 300_000
  })

  check("one character with three million marks", () => {
    recipe = "塩" + "\u{301}".repeat(3_000_000)
    index_of([recipe]).search("\u{301}") == whole_of(recipe)
  })
}
