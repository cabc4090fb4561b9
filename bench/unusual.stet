// Times sites that are small, or unlike the one in main.stet, since tuning for that can hurt them.
import random { Rng }
import unspaced { Index, Tables }
import ./site { Site }

fn report(what: Str, tables: Tables, recipes: [Text], queries: [Text]) {
  start = Clock.monotonic()
  var index = Index.new(tables)
  ready = Clock.monotonic()
  for recipe in recipes { _ = index.add(recipe) }
  added = Clock.monotonic()

  var checksum = 0
  for query in queries {
    for found in index.search(query) {
      for range in found.highlights {
        checksum = checksum *% 31 +% (found.recipe +% range.start *% 1009 +% range.end)
      }
    }
  }

  times = "tables {ready - start}, adding {added - ready}, searching {Clock.monotonic() - added}"
  Console.print("{what}: {times}, checksum {checksum}")
}

fn random_text(edit rng: Rng, first: Int, kinds: Int, size: Int) -> Text {
  var text = ""
  for _ in 0..size {
    text.push_char(
      Char.of(u32(first + rng.below(kinds))) else panic("none of these is a surrogate")
    )
  }

  text
}

fn report_random(what: Str, edit rng: Rng, first: Char, kinds: Int, count: Int) {
  recipes = List.filled_by(count, _ => random_text(edit rng, Int(first), kinds, 400))
  queries = List.filled_by(300, n => random_text(edit rng, Int(first), kinds, 1 + n % 3))
  report(what, Tables {}, recipes, queries)
}

fn main() {
  var rng = random.new(1)
  report("two recipes", Tables { ingredients: [["玉ねぎ"]] }, ["玉ねぎ", "ねぎと塩"], ["ねぎ"])

  site = Site.new(edit rng)
  tables = site.tables()
  recipes = List.filled_by(50_000, _ => site.recipe(edit rng))
  queries = List.filled_by(1000, _ => site.query(edit rng).1)
  for count in [10, 300, 5000] { report("{count} recipes", tables, recipes[..count], queries) }

  report("CR LF", tables, recipes.map(recipe => recipe.replace("\n", "\r\n")), queries)
  report("titles", tables, recipes.map(recipe => "{recipe.cut('\n').0}"), queries)
  report_random("4 million kinds of pair", edit rng, '一', 2000, 200_000)
  report_random("ASCII", edit rng, 'a', 26, 20_000)
  report_random("emoji", edit rng, '🍅', 60, 20_000)
}
