// Why what a line's search does gives what the rules ask for.
import ../cells { Byte, touches }
import ../finder { Finder }
import ../folded { is_word }
import ../line { LineSearch, answer_shows_the_terms }
import ../line_rules { Site }
import ../matches { Match, are_tidy, is_highlighted }
import ../phrases { spells_any }
import ../rules { is_dropped, is_hit }
import ../search { is_kept }
import ../spans { Span }
import ../vocabulary { Spelling }
import ./dropping { is_query, outermost_hit_is_kept }

proof fn query_shows_what_is_kept(site: Site, query: [List<Spelling>], byte: Byte) {
  require is_query(query)

  spec cells = site.corpus.layout.cells
  spec is_shown = any hit: Span {
    is_kept(hit, query, site.corpus) and touches(cells, hit, byte)
  }

  claim site.query_shows(query, byte) == is_shown

  prove every hit: Span {
    if is_hit(hit, query, site.corpus)
        and not is_dropped(hit, query, site.corpus)
        and touches(cells, hit, byte) {
      is_shown
    }
  } by {
    outermost_hit_is_kept(hit, byte, query, site.corpus)
  }
}

proof fn number_shows_its_names(
  site: Site,
  line: LineSearch,
  number: Size,
  names: [Spelling],
  byte: Byte,
) {
  require identical(line.corpus, site.corpus),
    every hit: Span {
      line.counts(number, hit)
        == spells_any(names, site.kinds, site.vocabulary, site.corpus.text, hit)
    }

  claim line.shows(number, byte) == any term in names { site.term_shows(term, byte) }

  prove every name: Spelling {
    if is_word(name) and site.vocabulary.split(name) returns query {
      site.query_shows(query, byte) == any hit: Span {
        is_kept(hit, query, site.corpus) and touches(site.corpus.layout.cells, hit, byte)
      }
    }
  } by {
    query_shows_what_is_kept(site, site.vocabulary.split(name), byte)
  }

  prove line.shows(number, byte) == any name: Spelling {
    site.kinds.any_stands_for(names, name) and site.phrase_shows(name, byte)
  }
}

proof fn highlights_give_the_recipes(
  site: Site,
  matches: [Match],
  wanted: [Spelling],
  unwanted: [Spelling],
) {
  require are_tidy(matches, site.corpus.layout.cells),
    site.are_the_highlights(matches, wanted, unwanted)
  claim site.are_the_recipes(matches, wanted, unwanted)

  prove every found in matches { site.suits(found.recipe, wanted, unwanted) } by {
    prove is_highlighted(matches, Byte { recipe: found.recipe, offset: found.highlights[0].start })
  }

  prove every recipe: Size {
    if site.suits(recipe, wanted, unwanted) {
      any found in matches { found.recipe == recipe }
    }
  } by {
    prove site.has_term(recipe, wanted[0])
  }
}

pub proof fn line_keeps_the_rules(
  site: Site,
  line: LineSearch,
  matches: [Match],
  wanted: [Spelling],
  unwanted: [Spelling],
) {
  require identical(line.corpus, site.corpus),
    line.sieve.wanted_count == wanted.size,
    wanted.size > 0
  require line.is_for(wanted, unwanted, site.kinds, site.vocabulary)
  require Finder.line(line).answers(matches, 0, site.corpus.text.size)
  claim are_tidy(matches, site.corpus.layout.cells)
  claim site.are_the_highlights(matches, wanted, unwanted)
    and site.are_the_recipes(matches, wanted, unwanted)

  prove every number, term in wanted {
    every byte: Byte { line.shows(number, byte) == site.term_shows(term, byte) }
  } by {
    number_shows_its_names(site, line, number, [term], byte)
  }

  prove every byte: Byte {
    line.shows(line.sieve.wanted_count, byte)
      == any term in unwanted { site.term_shows(term, byte) }
  } by {
    number_shows_its_names(site, line, line.sieve.wanted_count, unwanted, byte)
  }

  prove every recipe: Int { line.passes(recipe) == site.suits(recipe, wanted, unwanted) } by {
    prove every number, term in wanted {
      line.has_term(recipe, number) == site.has_term(recipe, term)
    }

    prove line.has_term(recipe, line.sieve.wanted_count)
      == any term in unwanted { site.has_term(recipe, term) }
  }

  answer_shows_the_terms(line, matches)
  highlights_give_the_recipes(site, matches, wanted, unwanted)
}
