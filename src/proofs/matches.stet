// Why grouping hits one at a time gives tidy matches that show just the ones that are kept.
part of matches

spec fn Grouping.has_byte(self, byte: Byte) -> Bool {
  is_highlighted(@matches, byte) or (byte.recipe == @recipe and is_lit(@highlights, byte.offset))
}

spec fn Grouping.is_tidy(self, cells: [Cell]) -> Bool {
  are_tidy(@matches, cells)
    and are_whole(@highlights, @recipe, cells)
    and (@matches.size == 0 or @matches[@matches.size - 1].recipe < @recipe)
}

spec fn Grouping.is_up_to(self, recipe: Int, start: Int) -> Bool {
  @recipe < recipe
    or (@recipe == recipe
      and (@highlights.size == 0 or @highlights[@highlights.size - 1].start <= start))
}

spec fn Grouping.has_first(self, count: Int, hits: [Span], layout: Layout) -> Bool {
  opaque

  cells = layout.cells
  0 <= count <= hits.size
    and @is_tidy(cells)
    and (every i in count..hits.size {
      @is_up_to(recipe_of(cells, hits[i].start), start_of(cells, hits[i].start))
    })
    and every byte: Byte {
      @has_byte(byte) == any i in 0..count { shows(layout, hits[i], byte) }
    }
}

spec fn Grouping.can_add(self, place: Place, cells: [Cell]) -> Bool {
  @is_tidy(cells)
    and @is_up_to(place.recipe, place.start)
    and place.start < place.end
    and is_cell_edge(cells, place.recipe, place.start)
    and is_cell_edge(cells, place.recipe, place.end)
}

spec fn Grouping.adds(self, earlier: Grouping, place: Place, cells: [Cell]) -> Bool {
  @is_tidy(cells) and @is_up_to(place.recipe, place.start) and every byte: Byte {
    @has_byte(byte)
      == (earlier.has_byte(byte)
        or (byte.recipe == place.recipe and place.start <= byte.offset < place.end))
  }
}

spec fn Grouping.finishes_as(self, matches: [Match]) -> Bool {
  if @highlights.size == 0 { return matches == @matches }
  matches == @matches + [Match { recipe: @recipe, highlights: @highlights }]
}

pub proof fn matches_join(a: [Match], b: [Match], cells: [Cell]) {
  require are_tidy(a, cells), are_tidy(b, cells)
  require a.size == 0 or b.size == 0 or a[a.size - 1].recipe < b[0].recipe
  claim are_tidy(a + b, cells)
  claim every byte: Byte {
    is_highlighted(a + b, byte) == (is_highlighted(a, byte) or is_highlighted(b, byte))
  }
}

proof fn dropped_hits_add_nothing(
  grouping: Grouping,
  from: Int,
  to: Int,
  hits: [Span],
  layout: Layout,
) {
  require grouping.has_first(from, hits, layout), 0 <= from <= to <= hits.size
  require every i in from..to { is_inside_longer(hits[i], layout.names) }
  claim grouping.has_first(to, hits, layout)
}

proof fn place_comes_next(grouping: Grouping, at: Int, hits: [Span], layout: Layout, place: Place) {
  require grouping.has_first(at, hits, layout), 0 <= at < hits.size
  require is_in_one_recipe(layout.cells, hits[at]), place.is_of(hits[at], layout.cells)
  claim grouping.can_add(place, layout.cells)

  hit_has_whole_characters(layout.cells, hits[at])
}

proof fn one_more_is_grouped(
  earlier: Grouping,
  grouping: Grouping,
  at: Int,
  hits: [Span],
  layout: Layout,
  place: Place,
) {
  spec cells = layout.cells

  require earlier.has_first(at, hits, layout), 0 <= at < hits.size
  require are_in_order(hits), every hit in hits { is_in_one_recipe(cells, hit) }
  require not is_inside_longer(hits[at], layout.names), place.is_of(hits[at], cells)
  require grouping.adds(earlier, place, cells)

  claim grouping.has_first(at + 1, hits, layout)

  prove every i in at + 1..hits.size {
    grouping.is_up_to(recipe_of(cells, hits[i].start), start_of(cells, hits[i].start))
  } by {
    offsets_rise(cells, hits[at].start, hits[i].start)
  }
}
