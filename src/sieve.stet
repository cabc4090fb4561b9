// Makes a line's matches out of those of its phrases.
import ./highlights { Range, add_highlight }
import ./matches { Match }

// The wanted terms are numbered from 0, and the next number stands for all the unwanted ones.
pub data Sieve {
  wanted_count: Size,
  terms_by_phrase: List<List<Size>>,  // The terms that a recipe has if it has each phrase.
}

// One phrase in one recipe.
data Sighting { phrase: Size, recipe: Size, highlights: List<Range> }

// `found` has the matches of each phrase in the same run of recipes.
pub fn Sieve.sift(self, take found: List<List<Match>>) -> List<Match> {
  sightings = by_recipe(found)
  var matches = List<Match>()

  // This has the latest recipe with each term, so it needn't be cleared between recipes.
  var latest = List.filled(@wanted_count + 1, -1)
  for run in sightings.chunks_by(sighting => sighting.recipe) {
    recipe = run[0].recipe
    for sighting in run {
      for term in @terms_by_phrase[sighting.phrase] { latest[term] = recipe }
    }

    if latest[@wanted_count] != recipe and latest[..@wanted_count].all(other => other == recipe) {
      matches.push(Match { recipe, highlights: joined_highlights(run) })
    }
  }

  matches
}

fn by_recipe(take found: List<List<Match>>) -> List<Sighting> {
  var sightings = List<Sighting>()
  for phrase, matches in take found {
    for one in take matches {
      sightings.push(Sighting { phrase, recipe: one.recipe, highlights: one.highlights })
    }
  }

  sightings.sort_by_int(sighting => sighting.recipe)
  sightings
}

fn joined_highlights(sightings: [Sighting]) -> List<Range> {
  if sightings is [only] { return only.highlights }
  var ranges = sightings.flat_map(sighting => sighting.highlights)
  ranges.sort_by(range => range.start)

  var joined = List<Range>()
  for range in ranges { add_highlight(edit joined, range) }
  joined
}
