// Turns hits into a search's results.
part proofs/matches

import masks { clear_first_set_bit, first_set_bit }
import ./cells {
  Byte, Cell, are_whole_recipes, is_cell_edge, is_in_one_recipe, recipe_of, start_of, touches,
}
import ./highlights { Range, add_highlight, are_apart, is_lit }
import ./layout { Layout }
import ./proofs/offsets { hit_has_whole_characters, offsets_rise }
import ./row { Place, Row, row_size }
import ./spans { Span, are_in_order, is_inside_longer }

// A recipe that matched. It has at least one highlight, and they're in order and don't overlap.
pub data Match { recipe: Size, highlights: List<Range> }

pub spec fn is_highlighted(matches: [Match], byte: Byte) -> Bool {
  opaque

  any found in matches {
    found.recipe == byte.recipe and is_lit(found.highlights, byte.offset)
  }
}

// Whether the recipes rise, and each has highlights that are in order, apart, and whole characters.
pub spec fn are_tidy(matches: [Match], cells: [Cell]) -> Bool {
  opaque

  (every i in 1..matches.size { matches[i - 1].recipe < matches[i].recipe })
    and every found in matches {
      found.highlights.size > 0 and are_whole(found.highlights, found.recipe, cells)
    }
}

pub spec fn are_whole(highlights: [Range], recipe: Int, cells: [Cell]) -> Bool {
  opaque

  are_apart(highlights) and every range in highlights {
    is_cell_edge(cells, recipe, range.start) and is_cell_edge(cells, recipe, range.end)
  }
}

// Groups the hits that no name covers by recipe.
pub simd fn matches_for(hits: [Span], layout: Layout) -> List<Match> {
  proved require are_in_order(hits) and every hit in hits { is_in_one_recipe(layout.cells, hit) }
  claim are_tidy(result, layout.cells)
  claim every byte: Byte {
    is_highlighted(result, byte) == any hit in hits { shows(layout, hit, byte) }
  }

  if hits.is_empty() { return [] }
  spanned = layout.place(hits[hits.size - 1]).recipe - layout.place(hits[0]).recipe + 1

  var grouping = Grouping {}, row = Row.new(), at: Size = 0
  grouping.matches.reserve_exact(min(hits.size, spanned))
  for hit in hits.first_items(row_size) { layout.prefetch(hit) }

  while at < hits.size { at = grouping.add_row(hits, at, layout, edit row) }

  grouping.finish_recipe()
  grouping.matches
}

// Whether the hit is kept, and highlights this byte.
pub spec fn shows(layout: Layout, hit: Span, byte: Byte) -> Bool {
  opaque

  not is_inside_longer(hit, layout.names) and touches(layout.cells, hit, byte)
}

// The matches so far, and then the recipe that may still get more highlights.
type Grouping { matches: List<Match> = [], recipe: Size = 0, highlights: List<Range> = [] }

// Adds a row of hits from `at` on, and returns where it ends.
inline fn Grouping.add_row(
  edit self,
  hits: [Span],
  at: Size,
  layout: Layout,
  edit row: Row,
) -> Size {
  proved require are_in_order(hits) and every hit in hits { is_in_one_recipe(layout.cells, hit) }
  proved require at < hits.size and @has_first(at, hits, layout)
  claim result == min(at + row_size, hits.size)
  claim @has_first(result, hits, layout)

  var kept = layout.place_row(hits[at..], edit row)
  end = min(at + row_size, hits.size)
  spec var done = at
  while kept != 0 {
    invariant at <= done <= end and @has_first(done, hits, layout)
    invariant every k in 0..64 {
      has_bit(kept, k)
        == (done <= at + k < end and not is_inside_longer(hits[at + k], layout.names))
    }

    k = first_set_bit(kept)

    kept = clear_first_set_bit(kept)
    proof dropped_hits_add_nothing(self, done, at + k, hits, layout)
    proof place_comes_next(self, at + k, hits, layout, row.place(k))
    spec earlier = self
    @add(row.place(k), layout.cells)
    proof one_more_is_grouped(earlier, self, at + k, hits, layout, row.place(k))
    spec done = at + k + 1
  }

  end
}

inline fn Grouping.add(edit self, place: Place, cells: ProofOnly<List<Cell>>) {
  proved require @can_add(place, cells)
  claim @adds(old self, place, cells)

  if place.recipe != @recipe {
    @finish_recipe()
    @recipe = place.recipe
  }

  add_highlight(edit @highlights, Range { start: place.start, end: place.end })
}

// The highlights are copied, so that each match takes one allocation of just the right size.
inline fn Grouping.finish_recipe(edit self) {
  claim (old self).finishes_as(@matches) and @highlights == []

  if @highlights.is_empty() { return }
  @matches.push(Match { recipe: @recipe, highlights: copy @highlights[..] })
  @highlights.clear()
}
