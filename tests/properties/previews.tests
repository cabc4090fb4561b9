// What holds of a preview, whatever is drawn. This folder uses no plain model, so it
// would catch a mistake that one shares with the package.
import random
import unspaced
import ../drawn/sites { random_matches }
import ../drawn/texts { random_recipe }
import ../text { edges_of }

test "a preview of any text keeps to its size, shows the first highlight, and splits nothing" (
  seed: u32,
  other: Text,
) {
  var rng = random.new(seed)
  recipe = other + random_recipe(edit rng)
  edges = edges_of(recipe)
  for found in random_matches(edit rng, recipe) {
    size = rng.below(recipe.size + 2)
    shown = unspaced.preview(recipe, found, size)
    expect recipe[shown.start..shown.end].size <= size
    expect edges.has(shown.start) and edges.has(shown.end)
    for range in shown.highlights {
      expect shown.start <= range.start and range.end <= shown.end
      expect edges.has(range.start) and edges.has(range.end)
    }

    if found.highlights.first() is some(first) and first.end - first.start <= size {
      expect shown.highlights.first() == first
    }
  }
}
