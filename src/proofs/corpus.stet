// Why a corpus's parts still stand for its text when a recipe is added, or a batch is indexed.
part of corpus

proof fn cells_follow_sizes(cells: [Cell], folded: Folded, at: Size) {
  require cells.size == 0 or cells[cells.size - 1].ends_recipe, at <= folded.sizes.size

  spec all = cells + cells_of(folded.sizes, folded.long_sizes)

  decreases at

  claim offset_of(all, cells.size + at) == folded.size_of_first(at)
  claim recipe_of(all, cells.size + at) == recipe_of(all, cells.size)

  if at > 0 {
    cells_follow_sizes(cells, folded, at - 1)
    prove all[cells.size + at - 1] == cells_of(folded.sizes, folded.long_sizes)[at - 1]
  }
}

proof fn recipe_has_its_cells(
  cells: [Cell],
  text: [Code],
  recipes: [Text],
  folded: Folded,
  written: Text,
) {
  require are_cells_of(cells, text, recipes),
    is_between_recipes(text, text.size),
    folded.is_from(written, written.size)

  spec added = cells_of(folded.sizes, folded.long_sizes)
  spec longer = text + folded.codes + [end_mark]
  claim are_cells_of(cells + added, longer, recipes + [written])

  unfold are_cells_of(cells, text, recipes)
  unfold folded.is_from(written, written.size)
  all = cells + added
  later_cells_change_nothing(cells, added, cells.size)
  cells_follow_sizes(cells, folded, folded.sizes.size)
  prove recipe_of(all, all.size) == recipes.size + 1
  prove every position, cell in all {
    cell.ends_recipe == (longer[position] == end_mark)
      and (recipes + [written]).get(recipe_of(all, position)) is some(recipe)
      and can_cut(recipe, offset_of(all, position))
  } by {
    if position < cells.size {
      later_cells_change_nothing(cells, added, position)
      prove cell == cells[position]
    } else {
      cells_follow_sizes(cells, folded, position - cells.size)
      prove cell == added[position - cells.size]
    }
  }
}

proof fn cells_fit(cells: [Cell], text: [Code], recipes: [Text]) {
  require are_cells_of(cells, text, recipes),
    is_between_recipes(text, text.size),
    text.size <= max_positions
  require every recipe in recipes { recipe.size <= Size.max_items() }
  claim fit_index(cells)

  unfold are_cells_of(cells, text, recipes)
  prove offset_of(cells, cells.size) == 0
  prove every position, _ in cells { offset_of(cells, position) <= Size.max_items() }
}

// A name has no end mark, so it lies in one recipe.
pub proof fn name_stops_at_cut(
  ingredients: Ingredients,
  text: [Code],
  start: Int,
  end: Int,
  cut: Int,
) {
  require is_between_recipes(text, cut)
  claim not (start < cut <= end and ingredients.is_name(text, start, end))

  if start < cut <= end and ingredients.is_name(text, start, end) {
    prove has_no_end_mark(text[start..end])
    prove text[start..end][cut - 1 - start] == end_mark
  }
}

proof fn outermost_names_join(
  ingredients: Ingredients,
  earlier: [Span],
  later: [Span],
  text: [Code],
  cut: Int,
  end: Int,
) {
  require 0 <= cut <= end <= text.size, is_between_recipes(text, cut)
  require ingredients.are_outermost(earlier, text[..cut], 0, cut)
  require ingredients.are_outermost(later, text[cut..end], cut, end - cut)
  claim ingredients.are_outermost(earlier + later, text[..end], 0, end)
  claim are_staggered(earlier + later) and every name in later { name.end <= end }

  unfold ingredients.are_outermost(earlier, text[..cut], 0, cut)
  unfold ingredients.are_outermost(later, text[cut..end], cut, end - cut)
  prove every name: Span {
    ingredients.is_name(text[..end], name.start, name.end)
      == (ingredients.is_name(text[..cut], name.start, name.end)
        or ingredients.is_name(text[cut..end], name.start - cut, name.end - cut))
  } by {
    name_stops_at_cut(ingredients, text, name.start, name.end, cut)
    name_in_part(ingredients, text, 0, end, name.start, name.end)
    name_in_part(ingredients, text, 0, cut, name.start, name.end)
    name_in_part(ingredients, text, cut, end, name.start, name.end)
  }

  prove (every name in earlier { name.end <= cut }) and every name in later { cut <= name.start }
  prove are_staggered(earlier + later)
  prove every name: Span {
    is_covered(name, earlier + later) == (is_covered(name, earlier) or is_covered(name, later))
  }
}
