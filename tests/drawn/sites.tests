// Draws sites, with their tables of kinds, their lines and their matches.
import random
import unspaced { BadKinds, Index, KindsRow, Match, Tables }
import ../helpers { random_long_recipe }
import ../text { signs }
import ./texts { characters, pick, random_piece, random_separator, random_spaced, random_text }

// A site whose names often share a spelling, or lie inside each other.
pub data Drawn { site: Tables, names: List<Text>, recipes: List<Text> }

pub fn random_site(edit rng: random.Rng) -> Drawn {
  pieces: List<Text> = ["鮭", "酒", "さけ", "卵", "玉子", "か", "ｶ", "鴨", "も", "肉", "aー"]
  ingredients = List.filled_by(3 + rng.below(8), _ => {
    List.filled_by(1 + rng.below(2), _ => {
      List.filled_by(1 + rng.below(2), _ => pick(edit rng, pieces)).join("")
    })
  })

  words: List<List<Text>> = [["鮭", "さけ"], ["酒", "さけ"], ["卵", "玉子"]]
  names = ingredients.flatten().map(name => {
    row = pick(edit rng, words)
    name.replace(pick(edit rng, row), pick(edit rng, row))
  })

  recipes = List.filled_by(rng.below(16), _ => {
    List
      .filled_by(rng.below(10), _ => pick(edit rng, names) + random_text(edit rng, rng.below(2)))
      .join("")
  })

  Drawn { site: Tables { characters, words, ingredients }, names, recipes }
}

pub fn random_spaced_site(edit rng: random.Rng) -> Drawn {
  ingredients = List.filled_by(2 + rng.below(6), _ => {
    List.filled_by(1 + rng.below(2), _ => random_spaced(edit rng, 1 + rng.below(3)))
  })

  names = ingredients.flatten()
  recipes = List.filled_by(8, _ => {
    List
      .filled_by(rng.below(6), _ => pick(edit rng, names) + random_text(edit rng, rng.below(3)))
      .join("")
  })

  Drawn { site: Tables { characters, ingredients }, names, recipes }
}

pub fn random_kinds_row(edit rng: random.Rng, names: [Text]) -> KindsRow {
  (pick(edit rng, names), List.filled_by(rng.below(4), _ => pick(edit rng, names)))
}

// Draws rows, and keeps those that the package accepts.
pub fn Drawn.random_kinds(self, edit rng: random.Rng) -> List<KindsRow> {
  var rows = List<KindsRow>()
  for _ in 0..rng.below(12) {
    rows.push(random_kinds_row(edit rng, @names))
    _ = Index.with_kinds(@site, rows) catch BadKinds(_) { rows.truncate(rows.size - 1) }
  }

  rng.shuffle(edit rows)
  rows
}

// Recipe 0 is a long one that has no term, so that a few of the others at a time wait in a batch.
pub fn Drawn.index(self, edit rng: random.Rng, rows: [KindsRow]) -> Index {
  var index = Index.with_kinds(@site, rows)
  _ = index.add(random_long_recipe(edit rng, 125))
  for recipe in @recipes { _ = index.add(recipe) }
  index
}

pub fn Drawn.random_term(self, edit rng: random.Rng) -> Text {
  if rng.chance(0.7) { pick(edit rng, @names) } else { random_text(edit rng, 1 + rng.below(2)) }
}

pub fn Drawn.random_line(self, edit rng: random.Rng) -> Text {
  var line = ""
  for _ in 0..=rng.below(4) {
    while rng.chance(0.25) { line.add(pick(edit rng, signs)) }
    if rng.chance(0.95) { line.add(@random_term(edit rng)) }
    for _ in 0..=rng.below(2) { line.add(random_separator(edit rng)) }
  }

  if rng.chance(0.5) { line } else { line.trim() }
}

// Returns what both searches find for some pieces of the recipe, and a match with no highlights.
pub fn random_matches(edit rng: random.Rng, recipe: Str) -> List<Match> {
  var index = Index.new(Tables { characters })
  _ = index.add(recipe)
  terms = List.filled_by(3, _ => "{random_piece(edit rng, recipe).last_bytes(4 << rng.below(4))}")
  index.search(terms[0])
    + index.search_line(terms.join(" "))
    + index.search_line(terms[1])
    + [Match { recipe: 0, highlights: [] }]
}
