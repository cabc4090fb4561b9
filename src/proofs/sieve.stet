// Why sifting a recipe at a time keeps just those that pass, with all their phrases' highlights.
part of sieve

spec fn is_from(sighting: Sighting, found: [List<Match>]) -> Bool {
  sighting.phrase < found.size and found[sighting.phrase].has(sighting.found)
}

spec fn are_by_recipe(all: [Sighting]) -> Bool {
  every j in 0..all.size {
    every i in 0..j { all[i].found.recipe <= all[j].found.recipe }
  }
}

spec fn are_sightings(all: [Sighting], found: [List<Match>]) -> Bool {
  opaque

  claim if result { are_by_recipe(all) }

  are_by_recipe(all) and every sighting: Sighting { all.has(sighting) == is_from(sighting, found) }
}

spec fn are_sound(all: [Sighting], found: [List<Match>], cells: [Cell]) -> Bool {
  every sighting in all {
    sighting.phrase < found.size
      and sighting.found.highlights.size > 0
      and are_whole(sighting.found.highlights, sighting.found.recipe, cells)
  }
}

spec fn have_edges(ranges: [Range], recipe: Int, cells: [Cell]) -> Bool {
  every range in ranges {
    is_cell_edge(cells, recipe, range.start) and is_cell_edge(cells, recipe, range.end)
  }
}

spec fn light(sightings: [Sighting], offset: Int) -> Bool {
  any sighting in sightings { is_lit(sighting.found.highlights, offset) }
}

spec fn Sighting.shows(self, byte: Byte) -> Bool {
  @found.recipe == byte.recipe and is_lit(@found.highlights, byte.offset)
}

spec fn Sieve.counts_for(self, sightings: [Sighting], term: Size) -> Bool {
  any sighting in sightings { (@terms_by_phrase.get(sighting.phrase) else []).has(term) }
}

spec fn Sieve.are_enough(self, sightings: [Sighting]) -> Bool {
  opaque

  every term in 0..=@wanted_count { @counts_for(sightings, term) == (term < @wanted_count) }
}

// Whether the first `count` sightings are whole recipes' worth, and these are their matches.
spec fn Sieve.has_sifted(
  self,
  matches: [Match],
  all: [Sighting],
  count: Int,
  found: [List<Match>],
  cells: [Cell],
) -> Bool {
  opaque

  claim if result { is_cut(all, count) and are_tidy(matches, cells) }

  is_cut(all, count)
    and are_tidy(matches, cells)
    and (count == all.size or every one in matches { one.recipe < all[count].found.recipe })
    and every byte: Byte {
      is_highlighted(matches, byte)
        == (@passes(found, byte.recipe) and any at in 0..count { all[at].shows(byte) })
    }
}

spec fn is_cut(all: [Sighting], at: Int) -> Bool {
  at == 0
    or at == all.size
    or (0 < at < all.size and all[at - 1].found.recipe < all[at].found.recipe)
}

// Whether these are all of one recipe's sightings.
spec fn is_run(all: [Sighting], start: Int, end: Int) -> Bool {
  0 <= start < end <= all.size and is_cut(all, end) and every at, sighting in all {
    (start <= at < end) == (sighting.found.recipe == all[start].found.recipe)
  }
}

proof fn phrase_has_its_sightings(all: [Sighting], found: [List<Match>], phrase: Size, byte: Byte) {
  require are_sightings(all, found), phrase < found.size
  claim is_highlighted(found[phrase], byte)
    == any sighting in all { sighting.phrase == phrase and sighting.shows(byte) }

  prove every one in found[phrase] { all.has(Sighting { phrase, found: one }) }
}

proof fn run_has_the_terms(
  sieve: Sieve,
  all: [Sighting],
  start: Size,
  end: Size,
  found: [List<Match>],
  cells: [Cell],
) {
  require are_sightings(all, found), are_sound(all, found, cells), is_run(all, start, end)
  require found.size == sieve.terms_by_phrase.size

  spec recipe = all[start].found.recipe
  spec run = all[start..end]
  claim sieve.are_enough(run) == sieve.passes(found, recipe)

  prove every term: Size {
    if sieve.counts_for(run, term) { sieve.has_term(found, recipe, term) }
  } by {
    prove every sighting in run {
      is_highlighted(found[sighting.phrase], Byte {
        recipe,
        offset: sighting.found.highlights[0].start,
      })
    }
  }

  prove every phrase in 0..found.size {
    every byte: Byte {
      if byte.recipe == recipe and is_highlighted(found[phrase], byte) {
        any sighting in run { sighting.phrase == phrase }
      }
    }
  } by {
    phrase_has_its_sightings(all, found, phrase, byte)
  }
}

proof fn run_is_added(
  sieve: Sieve,
  matches: [Match],
  added: Match,
  all: [Sighting],
  start: Size,
  end: Size,
  found: [List<Match>],
  cells: [Cell],
) {
  require sieve.has_sifted(matches, all, start, found, cells), is_run(all, start, end)
  require added.recipe == all[start].found.recipe, sieve.passes(found, added.recipe)
  require are_whole(added.highlights, added.recipe, cells), are_sound(all, found, cells)
  require every offset: Int {
    is_lit(added.highlights, offset) == light(all[start..end], offset)
  }

  claim sieve.has_sifted(matches + [added], all, end, found, cells)

  prove is_lit(added.highlights, all[start].found.highlights[0].start)
}
