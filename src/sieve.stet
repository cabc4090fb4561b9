// Makes a line's matches out of those of its phrases.
import ./highlights { Range, add_highlight }
import ./matches { Match }

// The wanted terms are numbered from 0, and the next number stands for all the unwanted ones.
pub data Sieve {
  wanted_count: Size,
  terms_by_phrase: List<List<Size>>,  // The terms that a recipe has if it has each phrase.
}

// One phrase in one recipe.
data Sighting { phrase: Size, recipe: Size, highlights: List<Range> }

// `found` has the matches of each phrase in the same run of recipes.
pub fn Sieve.sift(self, take found: List<List<Match>>) -> List<Match> {
  var sightings = by_recipe(found), matches = List<Match>(), start: Size = 0
  var latest = List.filled(@wanted_count + 1, -1), scratch = List<Range>()
  matches.reserve_exact(sightings.size)
  while start < sightings.size {
    recipe = sightings[start].recipe
    end = end_of_recipe(sightings, start)
    if @admits(sightings[start..end], recipe, edit latest) {
      highlights = if end == start + 1 {
        sightings[start].highlights.take()
      } else {
        joined_highlights(sightings[start..end], edit scratch)
      }

      matches.push(Match { recipe, highlights })
    }

    start = end
  }

  matches
}

fn by_recipe(take found: List<List<Match>>) -> List<Sighting> {
  var sightings = List<Sighting>()
  sightings.reserve_exact(found.sum(matches => matches.size))
  for phrase, matches in take found {
    for one in take matches {
      sightings.push(Sighting { phrase, recipe: one.recipe, highlights: one.highlights })
    }
  }

  sightings.sort_by_int(sighting => sighting.recipe)
  sightings
}

fn end_of_recipe(sightings: [Sighting], start: Size) -> Size {
  var end = start + 1
  while end < sightings.size and sightings[end].recipe == sightings[start].recipe { end += 1 }
  end
}

// `latest` has the last recipe that had each term, so it needn't be cleared between recipes.
fn Sieve.admits(self, sightings: [Sighting], recipe: Size, edit latest: [Int]) -> Bool {
  for sighting in sightings {
    for term in @terms_by_phrase[sighting.phrase] { latest[term] = recipe }
  }

  latest[@wanted_count] != recipe and latest[..@wanted_count].all(other => other == recipe)
}

fn joined_highlights(sightings: [Sighting], edit scratch: List<Range>) -> List<Range> {
  scratch.clear()
  for sighting in sightings { scratch.extend(sighting.highlights) }
  scratch.sort_by(range => range.start)

  var joined = List<Range>()
  joined.reserve_exact(scratch.size)
  for range in scratch { add_highlight(edit joined, range) }
  joined
}
