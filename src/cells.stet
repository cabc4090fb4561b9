// Says plainly which recipe and bytes a position stands for. Only claims use this.
import ./folded { ShortSize, real_size }
import ./spans { Span }

// One position. Its size is that of the character that starts there, in the original, or else 0.
pub data Cell { size: Size = 0, ends_recipe: Bool = false }

pub spec fn cell_at(cells: [Cell], position: Int) -> Cell { cells.get(position) else Cell {} }

pub spec fn recipe_of(cells: [Cell], position: Int) -> Int {
  claim 0 <= result <= max(position, 0)

  if position <= 0 { return 0 }
  recipe_of(cells, position - 1) + Int(cell_at(cells, position - 1).ends_recipe)
}

// The total size of the recipe's characters that start before the position. So this is always an
// edge of a character.
pub spec fn offset_of(cells: [Cell], position: Int) -> Int {
  claim result >= 0

  if position <= 0 or cell_at(cells, position - 1).ends_recipe { return 0 }
  offset_of(cells, position - 1) + cell_at(cells, position - 1).size
}

// The offset at which the position's character starts.
pub spec fn start_of(cells: [Cell], position: Int) -> Int {
  claim result >= 0

  if position < 0 { return 0 }
  if cell_at(cells, position).size > 0 { return offset_of(cells, position) }
  start_of(cells, position - 1)
}

pub spec fn is_in_one_recipe(cells: [Cell], hit: Span) -> Bool {
  hit.start < hit.end <= cells.size
    and every position in Int(hit.start)..Int(hit.end) { not cells[position].ends_recipe }
}

// The cells of a recipe whose sizes are as in `Folded`, and then that of its end mark.
pub spec fn cells_of(sizes: [ShortSize], long_sizes: [Size]) -> [Cell] {
  opaque

  claim result.size == sizes.size + 1 and result[sizes.size] == Cell { ends_recipe: true }
  claim every at in 0..sizes.size {
    result[at] == Cell { size: real_size(sizes, long_sizes, at) }
  }

  range_list(0, sizes.size).map(at => Cell { size: real_size(sizes, long_sizes, at) })
    + [Cell { ends_recipe: true }]
}

// A byte of a recipe, as it was written.
pub data Byte { recipe: Int, offset: Int }

// Whether the byte is in a character that the hit has all or part of.
pub spec fn touches(cells: [Cell], hit: Span, byte: Byte) -> Bool {
  byte.recipe == recipe_of(cells, hit.start)
    and start_of(cells, hit.start) <= byte.offset < offset_of(cells, hit.end)
}

// Whether one of the recipe's characters starts or ends at this offset.
pub spec fn is_cell_edge(cells: [Cell], recipe: Int, offset: Int) -> Bool {
  opaque

  any position in 0..=cells.size {
    recipe_of(cells, position) == recipe and offset_of(cells, position) == offset
  }
}

// Whether each recipe starts with a character, unless it's empty, and the last one has ended.
pub spec fn are_whole_recipes(cells: [Cell]) -> Bool {
  opaque

  (cells.size == 0 or cells[cells.size - 1].ends_recipe) and every position, cell in cells {
    cell.size > 0 or cell.ends_recipe or (position > 0 and not cells[position - 1].ends_recipe)
  }
}

pub spec fn fit_index(cells: [Cell]) -> Bool {
  opaque

  claim if result { cells.size <= u32.max_value() }

  cells.size <= u32.max_value()
    and every position in 0..=cells.size { offset_of(cells, position) <= Size.max_items() }
}
