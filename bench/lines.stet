// Times lines against the phrase searches that they stand for, on main.stet's site.
import random { Rng }
import unspaced { Index, KindsRow, Tables }
import ./site { Site }

// A line, and the terms and kinds that it stands for.
data Case { line: Text, phrases: List<Text> }

const kind_count = 200

// Returns the first name of each ingredient, most popular first.
fn names_in(tables: Tables) -> List<Text> { tables.ingredients.map(row => row[0]) }

fn meats(names: [Text]) -> List<Text> {
  names.filter(name => name.ends_with("肉") and name != "肉")[..kind_count]
}

// Each of these rare ingredients has the most popular ones as its kinds.
fn generals(names: [Text]) -> List<Text> {
  names.filter(name => name.char_count() > 4 and not name.ends_with("肉")).last_items(100)
}

pub fn kinds_for(tables: Tables) -> List<KindsRow> {
  names = names_in(tables)
  rows: List<KindsRow> = generals(names).map(general => (general, names[..kind_count].list()))
  rows + [("肉", meats(names))]
}

pub fn timed(work: fn()) -> Duration {
  start = Clock.monotonic()
  work()
  Clock.monotonic() - start
}

// Both times include freeing the results, and are the best of three.
fn report(what: Str, index: Index, cases: [Case]) {
  var lines = 24h, phrases = 24h, recipes = 0
  for _ in 0..3 {
    recipes = 0
    lines = min(lines, timed(() => {
      for case in cases { recipes += index.search_line(case.line).size }
    }))

    phrases = min(phrases, timed(() => {
      for case in cases {
        for phrase in Set.of(case.phrases) { _ = index.search(phrase) }
      }
    }))
  }

  Console.print("  {what}: {lines} for {recipes.with_commas()} recipes, against {phrases}")
}

fn random_case(edit rng: Rng, site: Site, rows: [KindsRow]) -> Case {
  terms = List.filled_by(rng.between(1, 4), _ => site.ingredient(edit rng))
  line = List.filled_by(terms.size, at => {
    if at > 0 and rng.chance(0.3) { "-{terms[at]}" } else { terms[at] }
  })

  kinds = rows.filter(row => terms.has(row.0)).flat_map(row => row.1)
  Case { line: line.join(" "), phrases: terms + kinds }
}

pub fn compare(index: Index, site: Site) {
  names = names_in(site.tables())
  meat = meats(names) + ["肉"]
  general = generals(names)
  popular = names[..kind_count] + meat
  rare = names[3000]
  cases: List<(Text, Text, List<Text>)> = [
    ("one common term", "塩", ["塩"]),
    ("one rare term", rare, [rare]),
    ("a common term without a rare one", "塩 -{rare}", ["塩", rare]),
    ("two common terms", "塩 砂糖", ["塩", "砂糖"]),
    ("豚肉 なす -卵", "豚肉 なす -卵", ["豚肉", "なす", "卵"]),
    ("肉, which has 200 kinds", "肉", meat),
    ("肉, typed 1,000 times", "肉 ".repeat(1000), meat),
    ("なす -肉", "なす -肉", meat + ["なす"]),
    ("the 200 most popular as kinds", general[0], popular + general[..1]),
    ("10 terms that share those", general[..10].join(" "), popular + general[..10]),
    ("100 terms that share those", general.join(" "), popular + general),
  ]

  Console.print("lines, against their phrase searches:")
  for (what, line, phrases) in cases { report(what, index, [Case { line, phrases }]) }

  var rng = random.new(3)
  rows = kinds_for(site.tables())
  report("200 mixed lines", index, List.filled_by(200, _ => random_case(edit rng, site, rows)))
}
