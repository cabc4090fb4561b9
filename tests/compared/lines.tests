// Compares tables of kinds, and the search for a line, with their plain models.
import random
import unspaced { BadKinds, Index }
import ../drawn/sites { Drawn, random_kinds_row, random_site, random_spaced_site }
import ../drawn/texts { random_spaced }
import ../plain/kinds { PlainKinds }
import ../plain/lines { scan_line }
import ../plain/scan { Scan }

test "a table of kinds is refused just when a plain check finds a fault, and for one of those" (
  seed: u32,
) {
  var rng = random.new(seed)
  drawn = random_site(edit rng)
  var rows = drawn.random_kinds(edit rng)
  scan = Scan.new(drawn.site)
  expect PlainKinds.new(scan, rows).faults() == []

  for _ in 0..=rng.below(2) {
    rows.insert(rng.below(rows.size + 1), random_kinds_row(edit rng, drawn.names))
  }

  faults = PlainKinds.new(scan, rows).faults()
  _ = Index.with_kinds(drawn.site, rows) catch BadKinds(fault) {
    expect faults.has(fault)
    return
  }

  expect faults == []
}

// An empty recipe stands in for the long one that the index begins with.
fn scan_of(drawn: Drawn) -> Scan { Scan.new(drawn.site, [""] + drawn.recipes) }

test "a search for a line agrees with a plain scan" (seed: u32) {
  set_time_limit(120s)
  var rng = random.new(seed)
  drawn = random_site(edit rng)
  rows = drawn.random_kinds(edit rng)
  index = drawn.index(edit rng, rows)

  scan = scan_of(drawn)
  for _ in 0..4 {
    line = drawn.random_line(edit rng)
    expect index.search_line(line) == scan_line(scan, rows, line)
  }

  term = drawn.random_term(edit rng)
  expect index.search(term) == scan.search(term)
}

test "a search for a line agrees with a plain scan when names have spaces, commas and signs" (
  seed: u32,
) {
  set_time_limit(120s)
  var rng = random.new(seed)
  drawn = random_spaced_site(edit rng)
  rows = drawn.random_kinds(edit rng)
  index = drawn.index(edit rng, rows)

  scan = scan_of(drawn)
  for line in [drawn.random_line(edit rng), random_spaced(edit rng, 2 + rng.below(4))] {
    expect index.search_line(line) == scan_line(scan, rows, line)
  }
}
