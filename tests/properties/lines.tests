// What holds of a line, whatever is drawn. This folder uses no plain model, so it
// would catch a mistake that one shares with the package.
import random
import unspaced { Index, Tables }
import ../drawn/sites { random_site }
import ../drawn/texts { common, pick, random_name, random_piece, random_separator, random_spaced }
import ../text { commas, gaps, signs }

fn recipes_for(index: Index, line: Str) -> List<Size> {
  index.search_line(line).map(found => found.recipe)
}

test "a further term splits a line's recipes in two, and an ingredient finds all that its kinds do" (
  seed: u32,
) {
  var rng = random.new(seed)
  drawn = random_site(edit rng)
  rows = drawn.random_kinds(edit rng)
  index = drawn.index(edit rng, rows)

  line = "も {drawn.random_line(edit rng)}"
  term = drawn.random_term(edit rng)
  halves = recipes_for(index, "{line} {term}") + recipes_for(index, "{line} -{term}")
  expect halves.sorted() == recipes_for(index, line)

  for (general, kinds) in rows {
    for kind in kinds { expect recipes_for(index, "{kind} -{general}") == [] }
  }
}

test "a line gives just the recipes that I meant, whichever commas and signs I list terms with" (
  seed: u32,
) {
  var rng = random.new(seed), foods: List<Text> = ["塩", "卵", "乳", "そば", "えび", "かに"]
  rng.shuffle(edit foods)

  // A recipe's number has a bit for each food that it has.
  var index = Index.new(Tables { characters: common })
  for number in 0..64 {
    _ = index.add(List.filled_by(6, bit => foods[bit].repeat((number >> bit) & 1)).join("と"))
  }

  // Each group lists some wanted foods and then some unwanted ones, of which the first has a sign.
  var line = "", wanted = 0, unwanted = 0, has_sign = false
  for bit in 0..=rng.below(6) {
    starts_group = rng.chance(0.3)
    var gap =
      List.filled_by(rng.below(2) + Int(bit > 0 and not starts_group), _ => pick(edit rng, commas))
    if starts_group {
      gap.insert(rng.below(gap.size + 1), pick(edit rng, gaps))
      has_sign = false
    }

    line.add(gap.join(""))
    if rng.chance(0.3) {
      line.add(pick(edit rng, signs))
      has_sign = true
    }

    line.add(foods[bit])
    if has_sign { unwanted += 1 << bit } else { wanted += 1 << bit }
  }

  if rng.chance(0.5) { line.add(random_separator(edit rng)) }
  meant = List.filled_by(64, number => number).filter(number => {
    wanted != 0 and (number & wanted) == wanted and (number & unwanted) == 0
  })

  expect recipes_for(index, line).map(number => Int(number)) == meant
}

test "any name with a space or a comma inside it finds as a line what it does as a phrase" (
  seed: u32,
) {
  var rng = random.new(seed)
  ends: List<Text> = ["", "", "", " ", "、", "-", "\u{600}"]
  names = List.filled_by(1 + rng.below(6), _ => {
    words = [random_spaced(edit rng, 1 + rng.below(2)), random_name(edit rng).first_chars(4) + "肉"]
    pick(edit rng, ends) + words.join(random_separator(edit rng)) + pick(edit rng, ends)
  })

  // Pieces of the names are names too, so that a line could be read in other ways.
  pieces = names.map(name => random_piece(edit rng, name))
  var index =
    Index.new(Tables { characters: common, ingredients: (names + pieces).map(name => [name]) })
  for name in names + pieces { _ = index.add("塩{name}卵") }
  for name in names {
    expect index.search(name) != [] and index.search_line(name) == index.search(name)
  }
}
