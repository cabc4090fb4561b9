// Why the parts' matches add up to the whole answer.
part of finder

proof fn match_has_a_hit(search: Finder, matches: [Match], at: Int, from: Int, to: Int) {
  require search.answers(matches, from, to), 0 <= at < matches.size
  claim any hit: Span {
    from <= hit.start < to
      and matches[at].recipe == recipe_of(search.corpus().layout.cells, hit.start)
  }

  found = matches[at]
  prove is_highlighted(matches, Byte { recipe: found.recipe, offset: found.highlights[0].start })
}

pub proof fn recipes_differ_across(corpus: Corpus, earlier: Int, cut: Int, later: Int) {
  require 0 <= earlier < cut <= later, is_between_recipes(corpus.text, cut)
  claim recipe_of(corpus.layout.cells, earlier) < recipe_of(corpus.layout.cells, later)
}

proof fn answers_join(search: Finder, a: [Match], b: [Match], from: Int, cut: Int, to: Int) {
  require search.answers(a, from, cut), search.answers(b, cut, to)
  require from <= cut <= to, is_between_recipes(search.corpus().text, cut)
  claim search.answers(a + b, from, to)

  cells = search.corpus().layout.cells
  prove if a.size > 0 and b.size > 0 { a[a.size - 1].recipe < b[0].recipe } by {
    match_has_a_hit(search, a, a.size - 1, from, cut)
    match_has_a_hit(search, b, 0, cut, to)
    prove every earlier in 0..cut {
      every later in cut..to { recipe_of(cells, earlier) < recipe_of(cells, later) }
    } by {
      recipes_differ_across(search.corpus(), earlier, cut, later)
    }
  }
}

// Whether `all`, and then each of `found`, has the matches in the first `done` parts.
spec fn Finder.have_gathered(
  self,
  all: [Match],
  found: [List<Match>],
  parts: [Span],
  done: Int,
) -> Bool {
  first = done - found.size
  0 <= first
    and done <= parts.size
    and @answers(all, 0, end_before(parts, first, 0))
    and every at, matches in found {
      @answers(matches, parts[first + at].start, parts[first + at].end)
    }
}

proof fn gathered_ones_join(
  search: Finder,
  all: [Match],
  found: [List<Match>],
  parts: [Span],
  done: Int,
) {
  require search.are_parts(parts), search.have_gathered(all, found, parts, done)
  decreases found.size
  claim search.answers(all + found.flat_map(part => part), 0, end_before(parts, done, 0))

  if found.last() is some(last) {
    earlier = found[..found.size - 1]
    gathered_ones_join(search, all, earlier, parts, done - 1)
    answers_join(
      search,
      all + earlier.flat_map(part => part),
      last,
      0,
      parts[done - 1].start,
      parts[done - 1].end,
    )
  }
}
