// Why a corpus's parts still stand for its text when a recipe is added, or a batch is indexed.
part of corpus

proof fn cells_follow_sizes(cells: [Cell], folded: Folded, at: Size) {
  require cells.size == 0 or cells[cells.size - 1].ends_recipe, at <= folded.sizes.size

  spec all = cells + cells_of(folded.sizes, folded.long_sizes)

  decreases at

  claim offset_of(all, cells.size + at) == folded.size_of_first(at)
  claim recipe_of(all, cells.size + at) == recipe_of(all, cells.size)

  if at > 0 { cells_follow_sizes(cells, folded, at - 1) }
}

proof fn recipe_has_its_cells(
  cells: [Cell],
  text: [Code],
  recipes: [Text],
  folded: Folded,
  written: Text,
) {
  require are_cells_of(cells, text, recipes),
    is_between_recipes(text, text.size),
    folded.is_from(written, written.size)

  spec added = cells_of(folded.sizes, folded.long_sizes)
  spec longer = text + folded.codes + [end_mark]
  claim are_cells_of(cells + added, longer, recipes + [written])

  all = cells + added
  prove every position, cell in all {
    cell.ends_recipe == (longer[position] == end_mark)
      and (recipes + [written]).get(recipe_of(all, position)) is some(recipe)
      and can_cut(recipe, offset_of(all, position))
  } by {
    if position >= cells.size { cells_follow_sizes(cells, folded, position - cells.size) }
  }
}

// A name has no end mark, so it lies in one recipe.
pub proof fn name_stops_at_cut(
  ingredients: Ingredients,
  text: [Code],
  start: Int,
  end: Int,
  cut: Int,
) {
  require is_between_recipes(text, cut)
  claim not (start < cut <= end and ingredients.is_name(text, start, end))
}

proof fn outermost_names_join(
  ingredients: Ingredients,
  earlier: [Span],
  later: [Span],
  text: [Code],
  cut: Int,
  end: Int,
) {
  require 0 <= cut <= end <= text.size, is_between_recipes(text, cut)
  require ingredients.are_outermost(earlier, text[..cut], 0, cut)
  require ingredients.are_outermost(later, text[cut..end], cut, end - cut)
  claim ingredients.are_outermost(earlier + later, text[..end], 0, end)
  claim are_staggered(earlier + later) and every name in later { name.end <= end }
}
