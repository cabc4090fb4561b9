// What a search has to return, with no index. Only claims use this.
//
// A query is given as the spellings of each of its parts in turn.
import ./cells { Byte, touches }
import ./characters { can_cut }
import ./corpus { Corpus }
import ./folded { Code, occurs_at }
import ./matches { Match, is_highlighted }
import ./spans { Span }
import ./vocabulary { Spelling, spells }

pub spec fn is_hit(span: Span, query: [List<Spelling>], corpus: Corpus) -> Bool {
  spells(query, corpus.text, span.start, span.end)
}

pub spec fn is_name(span: Span, corpus: Corpus) -> Bool {
  corpus.ingredients.is_name(corpus.text, span.start, span.end)
}

// Whether a listed name covers this very hit, and isn't one of the query's own spellings.
pub spec fn is_dropped(hit: Span, query: [List<Spelling>], corpus: Corpus) -> Bool {
  opaque

  any name: Span {
    is_name(name, corpus) and name.covers(hit) and not is_hit(name, query, corpus)
  }
}

// Whether the matches highlight every character of each hit that isn't dropped, and nothing else.
pub spec fn show_just_the_hits(matches: [Match], query: [List<Spelling>], corpus: Corpus) -> Bool {
  opaque

  every byte: Byte {
    is_highlighted(matches, byte) == any hit: Span {
      is_hit(hit, query, corpus)
        and not is_dropped(hit, query, corpus)
        and touches(corpus.layout.cells, hit, byte)
    }
  }
}

// Whether the matches highlight these very codes wherever they stand outside longer names.
pub spec fn show_each_exact_hit(matches: [Match], codes: [Code], corpus: Corpus) -> Bool {
  opaque

  every hit: Span {
    is_there = occurs_at(corpus.text, codes, hit.start) and hit.end == hit.start + codes.size
    if is_there and not corpus.ingredients.hides(corpus.text, 0, hit) {
      every byte: Byte {
        if touches(corpus.layout.cells, hit, byte) { is_highlighted(matches, byte) }
      }
    }
  }
}

// Whether each highlight can be cut out of its recipe, as that was written.
pub spec fn fit_recipes(matches: [Match], recipes: [Text]) -> Bool {
  opaque

  every found in matches {
    recipes.get(found.recipe) is some(recipe) and every range in found.highlights {
      can_cut(recipe, range.start) and can_cut(recipe, range.end)
    }
  }
}
