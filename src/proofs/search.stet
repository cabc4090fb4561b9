// Why each part's matches are right.
part of search

spec fn look_for(lookups: [Lookup], spellings: [Spelling], corpus: Corpus) -> Bool {
  lookups.size == spellings.size and every at, lookup in lookups {
    lookup.word == spellings[at] and lookup.text == corpus.pairs.text
  }
}

pub proof fn hit_is_in_one_recipe(hit: Span, query: [List<Spelling>], corpus: Corpus) {
  require query.size > 0, every part in query { are_words(part) }, is_hit(hit, query, corpus)
  claim is_in_one_recipe(corpus.layout.cells, hit)

  spelled_has_no_end_mark(query, corpus.text, hit.start, hit.end)
}

proof fn hits_can_be_placed(search: Search, hits: [Span], part: Span) {
  require are_hits(hits, search.query.pieces, search.corpus.text, part)
  claim are_in_order(hits)
  claim every hit in hits {
    part.start <= hit.start and is_in_one_recipe(search.corpus.layout.cells, hit)
  } by {
    hit_is_in_one_recipe(hit, search.query.pieces, search.corpus)
  }
}

// The names that are marked hide all that any name does, in the recipes that are indexed.
proof fn marked_names_are_enough(corpus: Corpus, hit: Span) {
  require hit.start < hit.end

  spec cut = corpus.waiting.start
  spec ingredients = corpus.ingredients
  claim is_inside_longer(hit, corpus.layout.names)
    == (hit.start < cut and ingredients.hides(corpus.text, 0, hit))

  prove every name: Span {
    ingredients.is_name(corpus.pairs.text, name.start, name.end)
        == (name.start < cut and ingredients.is_name(corpus.text, name.start, name.end))
      and not (name.start < cut <= name.end
        and ingredients.is_name(corpus.text, name.start, name.end))
  }
}

proof fn indexed_matches_answer(search: Search, hits: [Span], matches: [Match], part: Span) {
  spec corpus = search.corpus

  require are_hits(hits, search.query.pieces, corpus.text, part), part.end <= corpus.waiting.start
  require are_matches_for(matches, hits, corpus)

  claim search.answers(matches, part.start, part.end)

  hits_can_be_placed(search, hits, part)
  prove every hit: Span { search.settles(hit, hits, part) } by {
    if hits.has(hit) { marked_names_are_enough(corpus, hit) }
  }
}

proof fn waiting_matches_answer(
  search: Search,
  hits: [Span],
  kept: [Span],
  matches: [Match],
  part: Span,
) {
  spec corpus = search.corpus

  require are_hits(hits, search.query.pieces, corpus.text, part), part.start == corpus.waiting.start
  require every hit: Span {
    kept.has(hit)
      == (hits.has(hit) and not corpus.ingredients.hides(corpus.waiting.codes, part.start, hit))
  }

  require are_matches_for(matches, kept, corpus)

  claim search.answers(matches, part.start, part.end)

  hits_can_be_placed(search, hits, part)
  prove every hit: Span { search.settles(hit, kept, part) }

  settled_hits_answer(search, kept, matches, part)
}

spec fn are_matches_for(matches: [Match], hits: [Span], corpus: Corpus) -> Bool {
  are_tidy(matches, corpus.layout.cells) and every byte: Byte {
    is_highlighted(matches, byte) == any hit in hits { shows(corpus.layout, hit, byte) }
  }
}

spec fn Search.settles(self, hit: Span, hits: [Span], part: Span) -> Bool {
  (hits.has(hit) and not is_inside_longer(hit, @corpus.layout.names))
    == (part.start <= hit.start < part.end and is_kept(hit, @query.pieces, @corpus))
}

proof fn settled_hits_answer(search: Search, hits: [Span], matches: [Match], part: Span) {
  require are_matches_for(matches, hits, search.corpus),
    every hit: Span { search.settles(hit, hits, part) }
  claim search.answers(matches, part.start, part.end)
}
