// Why a line can be answered a part at a time: all of a recipe's hits are in the same part.
part of line

spec fn LineSearch.have_answered(self, found: [List<Match>], from: Int, to: Int) -> Bool {
  found.size <= @searches.size
    and every at, matches in found { @searches[at].answers(matches, from, to) }
}

proof fn searches_find_the_phrases(line: LineSearch, phrases: [Phrase]) {
  require line.searches.size == phrases.size,
    every at, phrase in phrases {
      spell_alike(line.searches[at].query.pieces, phrase.parts)
        and line.sieve.terms_by_phrase[at] == phrase.terms
        and phrase.parts.size > 0
    }

  claim every term: Size {
    every hit: Span {
      line.counts(term, hit) == count_hit(phrases, term, line.corpus.text, hit)
    }
  }
}

spec fn LineSearch.phrase_shows(self, at: Int, byte: Byte) -> Bool {
  0 <= at < @searches.size and any hit: Span {
    is_kept(hit, @searches[at].query.pieces, @corpus) and touches(@corpus.layout.cells, hit, byte)
  }
}

proof fn phrases_show_the_terms(line: LineSearch, byte: Byte) {
  claim every term: Size {
    line.shows(term, byte) == any at, terms in line.sieve.terms_by_phrase {
      terms.has(term) and line.phrase_shows(at, byte)
    }
  }

  claim if line.passes(byte.recipe) {
    (any at in 0..line.searches.size { line.phrase_shows(at, byte) })
      == any term in 0..line.sieve.wanted_count { line.shows(term, byte) }
  } by {
    prove every at in 0..line.searches.size {
      if line.phrase_shows(at, byte) { line.shows(line.sieve.terms_by_phrase[at][0], byte) }
    }
  }
}

proof fn recipe_is_in_one_part(corpus: Corpus, part: Span, inside: Int, other: Int) {
  require is_between_recipes(corpus.text, part.start), is_between_recipes(corpus.text, part.end)
  require part.start <= inside < part.end, other >= 0
  require recipe_of(corpus.layout.cells, other) == recipe_of(corpus.layout.cells, inside)
  claim part.start <= other < part.end

  if other < part.start {
    finder.recipes_differ_across(corpus, other, part.start, inside)
  }

  if other >= part.end {
    finder.recipes_differ_across(corpus, inside, part.end, other)
  }
}

proof fn part_decides_its_recipes(line: LineSearch, found: [List<Match>], part: Span, inside: Int) {
  spec cells = line.corpus.layout.cells
  spec recipe = recipe_of(cells, inside)

  require found.size == line.searches.size, line.have_answered(found, part.start, part.end)
  require is_between_recipes(line.corpus.text, part.start),
    is_between_recipes(line.corpus.text, part.end)
  require part.start <= inside < part.end

  claim line.sieve.passes(found, recipe) == line.passes(recipe)

  prove every hit: Span {
    if recipe_of(cells, hit.start) == recipe { part.start <= hit.start < part.end }
  } by {
    recipe_is_in_one_part(line.corpus, part, inside, hit.start)
  }

  prove every at, matches in found {
    every byte: Byte {
      if byte.recipe == recipe { is_highlighted(matches, byte) == line.phrase_shows(at, byte) }
    }
  } by {
    unfold Finder.phrase(line.searches[at]).answers(matches, part.start, part.end)
  }

  prove every byte: Byte {
    every term: Size {
      line.shows(term, byte) == any at, terms in line.sieve.terms_by_phrase {
        terms.has(term) and line.phrase_shows(at, byte)
      }
    }
  }

  prove every term: Size {
    line.sieve.has_term(found, recipe, term) == line.has_term(recipe, term)
  }
}

proof fn sifted_matches_answer(
  line: LineSearch,
  found: [List<Match>],
  matches: [Match],
  part: Span,
) {
  spec cells = line.corpus.layout.cells

  require found.size == line.searches.size, line.have_answered(found, part.start, part.end)
  require is_between_recipes(line.corpus.text, part.start),
    is_between_recipes(line.corpus.text, part.end)
  require are_tidy(matches, cells),
    every byte: Byte {
      is_highlighted(matches, byte)
        == (line.sieve.passes(found, byte.recipe) and any_highlights(found, byte))
    }

  claim Finder.line(line).answers(matches, part.start, part.end)

  prove every hit: Span {
    if part.start <= hit.start < part.end {
      line.sieve.passes(found, recipe_of(cells, hit.start))
        == line.passes(recipe_of(cells, hit.start))
    }
  } by {
    part_decides_its_recipes(line, found, part, hit.start)
  }

  prove every at, list in found {
    every byte: Byte {
      is_highlighted(list, byte) == any hit: Span {
        part.start <= hit.start < part.end
          and is_kept(hit, line.searches[at].query.pieces, line.corpus)
          and touches(cells, hit, byte)
      }
    }
  } by {
    unfold Finder.phrase(line.searches[at]).answers(list, part.start, part.end)
  }
}

pub proof fn answer_shows_the_terms(line: LineSearch, matches: [Match]) {
  require Finder.line(line).answers(matches, 0, line.corpus.text.size)
  claim are_tidy(matches, line.corpus.layout.cells)
  claim every byte: Byte {
    is_highlighted(matches, byte)
      == (line.passes(byte.recipe)
        and any term in 0..line.sieve.wanted_count { line.shows(term, byte) })
  } by {
    phrases_show_the_terms(line, byte)
  }
}
