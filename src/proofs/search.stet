// Why each part's matches are right, and so are they all together.
part of search

spec fn look_for(lookups: [Lookup], spellings: [Spelling], corpus: Corpus) -> Bool {
  lookups.size == spellings.size and every at, lookup in lookups {
    lookup.word == spellings[at] and lookup.text == corpus.pairs.text
  }
}

pub proof fn hit_is_in_one_recipe(hit: Span, query: [List<Spelling>], corpus: Corpus) {
  require query.size > 0, every part in query { are_words(part) }, is_hit(hit, query, corpus)
  claim is_in_one_recipe(corpus.layout.cells, hit)

  spelled_has_no_end_mark(query, corpus.text, hit.start, hit.end)
}

proof fn hits_can_be_placed(search: Search, hits: [Span], part: Span) {
  require are_hits(hits, search.query.pieces, search.corpus.text, part)
  claim are_in_order(hits)
  claim every hit in hits {
    part.start <= hit.start and is_in_one_recipe(search.corpus.layout.cells, hit)
  } by {
    hit_is_in_one_recipe(hit, search.query.pieces, search.corpus)
  }
}

// The names that are marked hide all that any name does, in the recipes that are indexed.
proof fn marked_names_are_enough(corpus: Corpus, hit: Span) {
  require hit.start < hit.end

  spec cut = corpus.waiting.start
  spec ingredients = corpus.ingredients
  claim is_inside_longer(hit, corpus.layout.names)
    == (hit.start < cut and ingredients.hides(corpus.text, 0, hit))

  prove every name: Span {
    ingredients.is_name(corpus.pairs.text, name.start, name.end)
        == (name.start < cut and ingredients.is_name(corpus.text, name.start, name.end))
      and not (name.start < cut <= name.end
        and ingredients.is_name(corpus.text, name.start, name.end))
  }
}

proof fn batch_has_its_own_names(corpus: Corpus, hit: Span) {
  spec cut = corpus.waiting.start
  spec ingredients = corpus.ingredients

  require cut <= hit.start < hit.end

  claim ingredients.hides(corpus.waiting.codes, cut, hit) == ingredients.hides(corpus.text, 0, hit)
}

proof fn indexed_matches_answer(search: Search, hits: [Span], matches: [Match], part: Span) {
  spec corpus = search.corpus

  require are_hits(hits, search.query.pieces, corpus.text, part), part.end <= corpus.waiting.start
  require are_matches_for(matches, hits, corpus)

  claim search.answers(matches, part.start, part.end)

  hits_can_be_placed(search, hits, part)
  prove every hit: Span { search.settles(hit, hits, part) } by {
    if hits.has(hit) { marked_names_are_enough(corpus, hit) }
  }
}

proof fn waiting_matches_answer(
  search: Search,
  hits: [Span],
  kept: [Span],
  matches: [Match],
  part: Span,
) {
  spec corpus = search.corpus

  require are_hits(hits, search.query.pieces, corpus.text, part), part.start == corpus.waiting.start
  require every hit: Span {
    kept.has(hit)
      == (hits.has(hit) and not corpus.ingredients.hides(corpus.waiting.codes, part.start, hit))
  }

  require are_matches_for(matches, kept, corpus)

  claim search.answers(matches, part.start, part.end)

  hits_can_be_placed(search, hits, part)
  prove every hit: Span { search.settles(hit, kept, part) } by {
    if hits.has(hit) { batch_has_its_own_names(corpus, hit) }
  }

  settled_hits_answer(search, kept, matches, part)
}

spec fn are_matches_for(matches: [Match], hits: [Span], corpus: Corpus) -> Bool {
  are_tidy(matches, corpus.layout.cells) and every byte: Byte {
    is_highlighted(matches, byte) == any hit in hits { shows(corpus.layout, hit, byte) }
  }
}

spec fn Search.settles(self, hit: Span, hits: [Span], part: Span) -> Bool {
  (hits.has(hit) and not is_inside_longer(hit, @corpus.layout.names))
    == (part.start <= hit.start < part.end and is_kept(hit, @query.pieces, @corpus))
}

proof fn settled_hits_answer(search: Search, hits: [Span], matches: [Match], part: Span) {
  require are_matches_for(matches, hits, search.corpus),
    every hit: Span { search.settles(hit, hits, part) }
  claim search.answers(matches, part.start, part.end)
}

proof fn match_has_a_hit(search: Search, matches: [Match], at: Int, from: Int, to: Int) {
  require search.answers(matches, from, to), 0 <= at < matches.size
  claim any hit: Span {
    from <= hit.start < to
      and matches[at].recipe == recipe_of(search.corpus.layout.cells, hit.start)
  }

  found = matches[at]
  prove is_highlighted(matches, Byte { recipe: found.recipe, offset: found.highlights[0].start })
}

proof fn recipes_differ_across(corpus: Corpus, earlier: Int, cut: Int, later: Int) {
  require 0 <= earlier < cut <= later, is_between_recipes(corpus.text, cut)
  claim recipe_of(corpus.layout.cells, earlier) < recipe_of(corpus.layout.cells, later)

  counts_rise(corpus.layout.cells, earlier, cut - 1)
}

proof fn answers_join(search: Search, a: [Match], b: [Match], from: Int, cut: Int, to: Int) {
  require search.answers(a, from, cut), search.answers(b, cut, to)
  require from <= cut <= to, is_between_recipes(search.corpus.text, cut)
  claim search.answers(a + b, from, to)

  cells = search.corpus.layout.cells
  prove if a.size > 0 and b.size > 0 { a[a.size - 1].recipe < b[0].recipe } by {
    match_has_a_hit(search, a, a.size - 1, from, cut)
    match_has_a_hit(search, b, 0, cut, to)
    prove every earlier in 0..cut {
      every later in cut..to { recipe_of(cells, earlier) < recipe_of(cells, later) }
    } by {
      recipes_differ_across(search.corpus, earlier, cut, later)
    }
  }
}

proof fn nothing_answers_nothing(search: Search) { claim search.answers([], 0, 0) }

// Whether `all`, and then each of `found`, has the matches in the first `done` parts.
spec fn Search.have_gathered(
  self,
  all: [Match],
  found: [List<Match>],
  parts: [Span],
  done: Int,
) -> Bool {
  first = done - found.size
  0 <= first
    and done <= parts.size
    and @answers(all, 0, end_before(parts, first, 0))
    and every at, matches in found {
      @answers(matches, parts[first + at].start, parts[first + at].end)
    }
}

proof fn gathered_ones_join(
  search: Search,
  all: [Match],
  found: [List<Match>],
  parts: [Span],
  done: Int,
) {
  require search.are_parts(parts), search.have_gathered(all, found, parts, done)
  decreases found.size
  claim search.answers(all + found.flat_map(part => part), 0, end_before(parts, done, 0))

  if found.last() is some(last) {
    earlier = found[..found.size - 1]
    gathered_ones_join(search, all, earlier, parts, done - 1)
    answers_join(
      search,
      all + earlier.flat_map(part => part),
      last,
      0,
      parts[done - 1].start,
      parts[done - 1].end,
    )
  }
}
