// Makes a line's matches out of those of its phrases.
part proofs/sieve

import ./cells { Byte, Cell, is_cell_edge }
import ./highlights { Range, add_highlight, are_apart, is_lit }
import ./matches { Match, are_tidy, are_whole, is_highlighted, matches_join }

// The wanted terms are numbered from 0, and the next number stands for all the unwanted ones.
pub type Sieve {
  pub readonly wanted_count: Size,

  // The terms that a recipe has if it has each phrase.
  pub readonly terms_by_phrase: List<List<Size>>,
}
  claim @wanted_count < Size.max_items() and every terms in @terms_by_phrase {
    every term in terms { term <= @wanted_count }
  }

pub fn Sieve.new(wanted_count: Size, take terms_by_phrase: List<List<Size>>) -> Sieve {
  proved require wanted_count < Size.max_items() and every terms in terms_by_phrase {
    every term in terms { term <= wanted_count }
  }

  claim result.wanted_count == wanted_count and result.terms_by_phrase == terms_by_phrase

  Sieve { wanted_count, terms_by_phrase }
}

pub spec fn Sieve.has_term(self, found: [List<Match>], recipe: Int, term: Size) -> Bool {
  opaque

  any phrase, terms in @terms_by_phrase {
    terms.has(term) and any byte: Byte {
      byte.recipe == recipe and is_highlighted(found.get(phrase) else [], byte)
    }
  }
}

// Whether the recipe has every wanted term and no unwanted one.
pub spec fn Sieve.passes(self, found: [List<Match>], recipe: Int) -> Bool {
  opaque

  every term in 0..=@wanted_count { @has_term(found, recipe, term) == (term < @wanted_count) }
}

pub spec fn any_highlights(found: [List<Match>], byte: Byte) -> Bool {
  any matches in found { is_highlighted(matches, byte) }
}

// One phrase's match.
data Sighting { phrase: Size, found: Match }

// `found` has the matches of each phrase in the same run of recipes.
pub fn Sieve.sift(
  self,
  take found: List<List<Match>>,
  cells: ProofOnly<List<Cell>>,
) -> List<Match> {
  proved require found.size == @terms_by_phrase.size
    and every matches in found { are_tidy(matches, cells) }
  claim are_tidy(result, cells)
  claim every byte: Byte {
    is_highlighted(result, byte)
      == (@passes(old found, byte.recipe) and any_highlights(old found, byte))
  }

  spec lists = found
  var sightings = by_recipe(found), matches = List<Match>(), start: Size = 0
  var latest = List.filled(@wanted_count + 1, -1), scratch = List<Range>()
  spec all = sightings
  matches.reserve_exact(sightings.size)
  while start < sightings.size {
    invariant every at in start..all.size { sightings[at] == all[at] }
    invariant start == all.size or every other in latest { other < all[start].found.recipe }
    invariant @has_sifted(matches, all, start, lists, cells)
    decreases sightings.size - start

    recipe = sightings[start].found.recipe
    end = end_of_recipe(sightings, start)
    proof run_has_the_terms(self, all, start, end, lists, cells)
    if @admits(sightings[start..end], recipe, edit latest) {
      highlights = if end == start + 1 {
        sightings[start].found.highlights.take()
      } else {
        joined_highlights(sightings[start..end], edit scratch, proof_only(recipe), cells)
      }

      proof run_is_added(self, matches, Match { recipe, highlights }, all, start, end, lists, cells)
      matches.push(Match { recipe, highlights })
    }

    start = end
  }

  matches
}

fn by_recipe(take found: List<List<Match>>) -> List<Sighting> {
  claim are_sightings(result, old found)

  spec lists = found
  var sightings = List<Sighting>(), count = 0
  for matches in found { count = count.saturating_add(matches.size) }
  sightings.reserve_exact(count)
  for phrase, matches in take found {
    invariant every sighting: Sighting {
      sightings.has(sighting) == (sighting.phrase < phrase and is_from(sighting, lists))
    }

    spec earlier = sightings
    spec list = matches
    for at, one in take matches {
      invariant every sighting: Sighting {
        sightings.has(sighting)
          == (earlier.has(sighting)
            or (sighting.phrase == phrase and list[..at].has(sighting.found)))
      }

      sightings.push(Sighting { phrase, found: one })
    }
  }

  sightings.sort_by_int(sighting => sighting.found.recipe)
  sightings
}

fn end_of_recipe(sightings: [Sighting], start: Size) -> Size {
  proved require start < sightings.size
  spec recipe = sightings[start].found.recipe
  claim start < result <= sightings.size
  claim every at in start..result { sightings[at].found.recipe == recipe }
  claim result == sightings.size or sightings[result].found.recipe != recipe

  var end = start + 1
  while end < sightings.size and sightings[end].found.recipe == sightings[start].found.recipe {
    end += 1
  }

  end
}

// `latest` has the last recipe that had each term, so it needn't be cleared between recipes.
fn Sieve.admits(self, sightings: [Sighting], recipe: Size, edit latest: [Int]) -> Bool {
  proved require latest.size == @wanted_count + 1 and every other in latest { other < recipe }
  proved require every sighting in sightings { sighting.phrase < @terms_by_phrase.size }
  claim result == @are_enough(sightings)
  claim every other in latest { other <= recipe }

  for at, sighting in sightings {
    invariant every term, other in latest {
      other <= recipe and (other == recipe) == @counts_for(sightings[..at], term)
    }

    spec earlier = latest
    terms = @terms_by_phrase[sighting.phrase]
    for turn, term in terms {
      invariant every other in 0..latest.size {
        latest[other] == if terms[..turn].has(other) { Int(recipe) } else { earlier[other] }
      }

      latest[term] = recipe
    }
  }

  latest[@wanted_count] != recipe and latest[..@wanted_count].all(other => other == recipe)
}

fn joined_highlights(
  sightings: [Sighting],
  edit scratch: List<Range>,
  recipe: ProofOnly<Size>,
  cells: ProofOnly<List<Cell>>,
) -> List<Range> {
  proved require every sighting in sightings { are_whole(sighting.found.highlights, recipe, cells) }
  claim are_whole(result, recipe, cells)
  claim every offset: Int { is_lit(result, offset) == light(sightings, offset) }

  scratch.clear()
  for at, sighting in sightings {
    invariant have_edges(scratch, recipe, cells)
    invariant every offset: Int { is_lit(scratch, offset) == light(sightings[..at], offset) }

    scratch.extend(sighting.found.highlights)
  }

  scratch.sort_by(range => range.start)

  var joined = List<Range>()
  joined.reserve_exact(scratch.size)
  for at, range in scratch {
    invariant every offset: Int { is_lit(joined, offset) == is_lit(scratch[..at], offset) }

    add_highlight(edit joined, range)
  }

  joined
}
