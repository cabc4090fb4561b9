// Compares searches with the plain scan on sites that are large enough to be cut into parts.
import random
import unspaced { Index, KindsRow, Match, Tables }
import ../drawn/texts { characters, random_text }
import ../plain/lines { scan_line }
import ../plain/scan { Scan }

// The scan would be slow on so many recipes. So the index has the same few in each of many turns,
// and the scan has them once.
data Repeated { index: Index, scan: Scan, turns: Size }

fn Repeated.new(site: Tables, rows: [KindsRow], longest: Size, turns: Size) -> Repeated {
  var rng = random.new(1), index = Index.with_kinds(site, rows)
  recipes = List.filled_by(20, _ => random_text(edit rng, rng.below(longest)))
  for recipe in recipes.repeat(turns) { _ = index.add(recipe) }
  Repeated { index, scan: Scan.new(site, recipes), turns }
}

// Returns what the index should find, given what the scan did.
fn Repeated.in_each_turn(self, once: [Match]) -> List<Match> {
  by_turn = List.filled_by(@turns, turn => {
    once.map(found => Match { ..found, recipe: turn * @scan.recipes.size + found.recipe })
  })

  by_turn.flatten()
}

test "a search agrees with a plain scan when it's large enough to be cut into parts" {
  set_time_limit(120s)
  site = Tables { characters, words: [["肉", "もか"]], ingredients: [["かかも"], ["も肉", "aか"]] }
  large = Repeated.new(site, [], longest: 200, turns: 100)
  for query in ["か", "鴨", "肉", "かかも"] {
    expect large.index.search(query) == large.in_each_turn(large.scan.search(query))
  }
}

test "a search for a line agrees with a plain scan when it's large enough to be cut into parts" {
  set_time_limit(120s)
  site = Tables { characters, ingredients: [["か"], ["かも", "𩸽"], ["肉肉"], ["aか"], ["が"]] }
  rows: List<KindsRow> = [("か", ["かも", "肉肉"]), ("𩸽", ["aか"]), ("が", ["肉肉"])]
  large = Repeated.new(site, rows, longest: 100, turns: 150)
  for line in ["か", "か も -aか", "が 鴨 もも カ -aa -𩸽𩸽"] {
    once = scan_line(large.scan, rows, line)
    expect 0 < once.size
    expect large.index.search_line(line) == large.in_each_turn(once)
  }
}
