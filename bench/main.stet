// Times a large site's start-up and traffic: a million recipes, or as many as the argument says,
// then 2,000 phrase searches, and then some lines. Two builds that print the same checksum gave the
// same answers to the phrase searches.
import parallel
import random
import unix { Process }
import unspaced { Index, Match }
import ./lines { timed }
import ./site { Kind, Site }

const search_count = 2000

// Recipes are made a page at a time, as if read from a database, so that memory is the index's.
const page_size = 5000

data Tally { searches: Int = 0, recipes: Int = 0, highlights: Int = 0, time: Duration = 0s }

fn peak_memory() -> Text {
  :ok(_, _, bytes) = Process.resource_usage() else return "unknown"
  "{bytes / 1_000_000} MB"
}

fn start_up(site: Site, count: Size) -> Index {
  tables = site.tables()
  kinds = lines.kinds_for(tables)
  start = Clock.monotonic()
  var index = Index.with_kinds(tables, kinds)
  Console.print("tables: {Clock.monotonic() - start}")

  var adding = 0s, bytes = 0
  for first in 0..count by page_size {
    page = parallel.filled_by(min(page_size, count - first), n => {
      var rng = random.stream(2, first + n)
      site.recipe(edit rng)
    })

    bytes += page.sum(recipe => recipe.size)
    adding += timed(() => {
      for recipe in page {
        _ = index.add(recipe) catch _ { panic("the index is full") }
      }
    })
  }

  Console.print("adding {bytes / 1_000_000} MB: {adding}, peak memory {peak_memory()}")
  index
}

// Reads every highlight, and returns a checksum of them.
fn Tally.count(edit self, matches: [Match]) -> Int {
  var sum = 0, highlights = 0
  for found in matches {
    highlights += found.highlights.size
    for range in found.highlights {
      sum = sum *% 31 +% (found.recipe +% range.start *% range.end)
    }
  }

  @searches += 1
  @recipes += matches.size
  @highlights += highlights
  sum
}

fn answer(index: Index, queries: [(Kind, Text)]) {
  var tallies = Map.of(Kind.all, kind => (kind, Tally {})), checksum = 0, total = 0s
  var total_freeing = 0s
  for (kind, query) in queries {
    edit tally = tallies[kind]
    var matches = List<Match>()
    finding = timed(() => { matches = index.search(query) })
    checksum = checksum *% 33 +% tally.count(matches)
    freeing = timed(() => { matches = [] })
    total_freeing += freeing
    took = finding + freeing
    tally.time += took
    total += took
  }

  for kind, tally in tallies {
    found = "{tally.recipes.with_commas()} recipes, {tally.highlights.with_commas()} highlights"
    Console.print("  {tally.searches} {kind.name}: {tally.time} for {found}")
  }

  Console.print("searching: {total}, of which {total_freeing} is freeing the results")
  Console.print("peak memory {peak_memory()}, checksum {checksum}")
}

fn main() -> u8 {
  wanted = if Env.args() is [argument] { argument.to_int() } else { 1_000_000 }
  count = Size.of(wanted else -1) else {
    Log.line("the argument has to be a number of recipes")
    return 2
  }

  var rng = random.new(1)
  site = Site.new(edit rng)
  index = start_up(site, count)
  answer(index, List.filled_by(search_count, _ => site.query(edit rng)))
  lines.compare(index, site)
  0
}
