// Facts about cells that a layout's proofs need.
import ../cells {
  Cell, are_whole_recipes, cell_at, cells_of, is_cell_edge, is_in_one_recipe, offset_of, recipe_of,
  start_of,
}
import ../folded { ShortSize, long, long_count, sizes_agree }
import ../spans { Span }

// How many of the sizes before the position are `long`.
pub spec fn longs_of(cells: [Cell], position: Int) -> Int {
  claim 0 <= result <= max(position, 0)

  if position <= 0 { return 0 }
  longs_of(cells, position - 1) + Int(cell_at(cells, position - 1).size >= long)
}

pub spec fn lists_longs(long_sizes: [Size], cells: [Cell]) -> Bool {
  opaque

  long_sizes.size == longs_of(cells, cells.size) and every position, cell in cells {
    cell.size < long or long_sizes.get(longs_of(cells, position)) == cell.size
  }
}

pub proof fn counts_rise(cells: [Cell], earlier: Int, later: Int) {
  require 0 <= earlier <= later
  decreases later
  claim longs_of(cells, earlier) <= longs_of(cells, later)
  claim recipe_of(cells, earlier) <= recipe_of(cells, later)

  if earlier < later { counts_rise(cells, earlier, later - 1) }
}

pub proof fn later_cells_change_nothing(cells: [Cell], later: [Cell], position: Int) {
  require 0 <= position <= cells.size
  decreases position
  claim recipe_of(cells + later, position) == recipe_of(cells, position)
  claim offset_of(cells + later, position) == offset_of(cells, position)
  claim start_of(cells + later, position - 1) == start_of(cells, position - 1)
  claim longs_of(cells + later, position) == longs_of(cells, position)

  if position > 0 { later_cells_change_nothing(cells, later, position - 1) }
}

pub proof fn recipe_lists_longs(
  cells: [Cell],
  earlier: [Size],
  sizes: [ShortSize],
  long_sizes: [Size],
) {
  require lists_longs(earlier, cells), sizes_agree(sizes, long_sizes)

  spec all = cells + cells_of(sizes, long_sizes)
  claim lists_longs(earlier + long_sizes, all)
  claim every at in 0..sizes.size { is_short_for(sizes[at], cell_at(all, cells.size + at)) }

  counts_longs(all, cells.size, sizes, sizes.size)
  prove every position, cell in all {
    cell.size < long or (earlier + long_sizes).get(longs_of(all, position)) == cell.size
  } by {
    if position >= cells.size { counts_longs(all, cells.size, sizes, position - cells.size) }
  }
}

pub spec fn is_short_for(size: ShortSize, cell: Cell) -> Bool {
  size == min(cell.size, long) and not cell.ends_recipe
}

proof fn counts_longs(cells: [Cell], origin: Int, sizes: [ShortSize], count: Int) {
  require origin >= 0, 0 <= count <= sizes.size
  require every at in 0..sizes.size { is_short_for(sizes[at], cell_at(cells, origin + at)) }
  decreases count
  claim longs_of(cells, origin + count) == longs_of(cells, origin) + long_count(sizes[..count])

  if count > 0 { counts_longs(cells, origin, sizes, count - 1) }
}

pub proof fn recipes_stay_whole(cells: [Cell], sizes: [ShortSize], long_sizes: [Size]) {
  require are_whole_recipes(cells), sizes_agree(sizes, long_sizes)
  claim are_whole_recipes(cells + cells_of(sizes, long_sizes))
}

proof fn position_is_in_character(cells: [Cell], position: Int) {
  require are_whole_recipes(cells), 0 <= position < cells.size, not cells[position].ends_recipe
  decreases position
  claim start_of(cells, position) <= offset_of(cells, position)
  claim start_of(cells, position) < offset_of(cells, position + 1)
  claim is_cell_edge(cells, recipe_of(cells, position), start_of(cells, position))

  if cells[position].size == 0 { position_is_in_character(cells, position - 1) }
}

pub proof fn offsets_rise(cells: [Cell], earlier: Int, later: Int) {
  require are_whole_recipes(cells), 0 <= earlier <= later <= cells.size
  decreases later
  claim recipe_of(cells, earlier) <= recipe_of(cells, later)
  claim if recipe_of(cells, earlier) == recipe_of(cells, later) {
    offset_of(cells, earlier) <= offset_of(cells, later)
      and start_of(cells, earlier) <= start_of(cells, later)
  }

  if earlier < later {
    offsets_rise(cells, earlier, later - 1)
    if not cells[later - 1].ends_recipe { position_is_in_character(cells, later - 1) }
  }
}

pub proof fn hit_has_whole_characters(cells: [Cell], hit: Span) {
  require are_whole_recipes(cells), is_in_one_recipe(cells, hit)

  spec recipe = recipe_of(cells, hit.start)
  claim start_of(cells, hit.start) < offset_of(cells, hit.end)
  claim is_cell_edge(cells, recipe, start_of(cells, hit.start))
  claim is_cell_edge(cells, recipe, offset_of(cells, hit.end))

  position_is_in_character(cells, hit.start)
}
