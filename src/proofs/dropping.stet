// Why what a search does gives what the rules ask for.
//
// A search drops each hit that lies inside a longer name, and doesn't ask whose name that is. If
// it's one of the query's own spellings, then it's a hit too. So either its highlight takes in the
// shorter hit's, or it lies inside a still longer name, which covers them both.
import ../cells { Byte, is_cell_edge, is_in_one_recipe, offset_of, recipe_of, touches }
import ../characters { can_cut }
import ../corpus { Corpus, are_cells_of }
import ../finder { Finder }
import ../folded { Code, occurs_at }
import ../matches { Match, are_tidy, are_whole, is_highlighted }
import ../rules {
  fit_recipes, is_dropped, is_hit, is_name, show_each_exact_hit, show_just_the_hits,
}
import ../search { Search, hit_is_in_one_recipe, is_kept }
import ../spans { Span }
import ../vocabulary {
  Spelling, Vocabulary, are_words, spell_alike, spelled_has_no_end_mark, text_spells_itself,
}
import ./offsets { offsets_rise }

pub spec fn is_query(query: [List<Spelling>]) -> Bool {
  query.size > 0 and every part in query { are_words(part) }
}

proof fn longer_hit_touches_more(hit: Span, longer: Span, byte: Byte, corpus: Corpus) {
  spec cells = corpus.layout.cells

  require is_in_one_recipe(cells, longer),
    longer.covers(hit),
    hit.start < hit.end,
    touches(cells, hit, byte)

  claim touches(cells, longer, byte)

  prove every position in Int(longer.start)..Int(longer.end) + 1 {
    recipe_of(cells, position) == recipe_of(cells, longer.start)
  }

  offsets_rise(cells, longer.start, hit.start)
  offsets_rise(cells, hit.end, longer.end)
}

pub proof fn outermost_hit_is_kept(hit: Span, byte: Byte, query: [List<Spelling>], corpus: Corpus) {
  spec cells = corpus.layout.cells

  require is_query(query),
    is_hit(hit, query, corpus),
    not is_dropped(hit, query, corpus),
    touches(cells, hit, byte)
  decreases Int(hit.start) + u32.max_value() - hit.end

  spec is_shown = any kept: Span { is_kept(kept, query, corpus) and touches(cells, kept, byte) }
  claim is_shown

  hit_is_in_one_recipe(hit, query, corpus)
  prove every name: Span {
    if is_name(name, corpus) and name.covers(hit) and name != hit { is_shown }
  } by {
    // The hit isn't dropped, so a name that covers it is a hit too, and that isn't dropped either.
    prove is_hit(name, query, corpus) and not is_dropped(name, query, corpus)
    longer_hit_touches_more(hit, name, byte, corpus)
    outermost_hit_is_kept(name, byte, query, corpus)
  }
}

pub proof fn search_keeps_the_rule(search: Search, matches: [Match], query: [List<Spelling>]) {
  spec corpus = search.corpus
  spec cells = corpus.layout.cells

  require search.answers(matches, 0, corpus.text.size),
    is_query(query),
    spell_alike(search.query.pieces, query)

  claim show_just_the_hits(matches, query, corpus) and are_tidy(matches, cells)
  claim every hit: Span {
    if is_hit(hit, query, corpus) { is_in_one_recipe(cells, hit) }
  }

  unfold Finder.phrase(search).answers(matches, 0, corpus.text.size)
  prove every hit: Span {
    if is_hit(hit, query, corpus) { is_in_one_recipe(cells, hit) }
  } by {
    hit_is_in_one_recipe(hit, query, corpus)
  }

  prove every byte: Byte {
    every hit: Span {
      if is_hit(hit, query, corpus)
          and not is_dropped(hit, query, corpus)
          and touches(cells, hit, byte) {
        is_highlighted(matches, byte)
      }
    }
  } by {
    outermost_hit_is_kept(hit, byte, query, corpus)
  }
}

pub proof fn exact_hits_are_shown(
  matches: [Match],
  typed: [Code],
  words: Vocabulary,
  query: [List<Spelling>],
  corpus: Corpus,
) {
  require show_just_the_hits(matches, query, corpus), words.are_parts(query, typed, typed.size)
  claim show_each_exact_hit(matches, typed, corpus)

  prove every hit: Span {
    if occurs_at(corpus.text, typed, hit.start) and hit.end == hit.start + typed.size {
      is_hit(hit, query, corpus)
    }
  } by {
    text_spells_itself(words, query, typed, typed.size, corpus.text, hit.start)
  }
}

pub proof fn tidy_matches_fit(matches: [Match], corpus: Corpus) {
  require are_tidy(matches, corpus.layout.cells)
  claim fit_recipes(matches, corpus.recipes)

  prove every found in matches {
    found.highlights.size > 0 and every range in found.highlights {
      corpus.recipes.get(found.recipe) is some(recipe)
        and can_cut(recipe, range.start)
        and can_cut(recipe, range.end)
    }
  } by {
    prove found.highlights.size > 0
      and are_whole(found.highlights, found.recipe, corpus.layout.cells)
  }
}
