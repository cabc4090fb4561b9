// Compares previews with the plain one.
import random
import unspaced
import ../drawn/sites { random_matches }
import ../drawn/texts { random_recipe }
import ../plain/previews { plain_preview }
import ../text { edges_of }

test "a preview of any size agrees with a plain one" (seed: u32) {
  set_time_limit(120s)
  var rng = random.new(seed)
  recipe = random_recipe(edit rng)
  for found in random_matches(edit rng, recipe) {
    for size in 0..=recipe.size + 1 {
      expect unspaced.preview(recipe, found, size) == plain_preview(recipe, found.highlights, size)
    }
  }
}

test "a match with another text is refused just when a highlight doesn't fit its characters" (
  seed: u32,
) {
  var rng = random.new(seed)
  recipe = random_recipe(edit rng)
  for found in random_matches(edit rng, recipe) {
    kept = recipe.first_bytes(rng.below(2 * recipe.size))
    other = "{kept}{random_recipe(edit rng).first_bytes(rng.below(40))}"
    edges = edges_of(other)
    size = rng.below(other.size + 2)
    if found.highlights.any(range => range.end > other.size) {
      expect unspaced.preview(other, found, size) fails :past_the_end(_)
    } else if found.highlights.any(
      range => not edges.has(range.start) or not edges.has(range.end)
    ) {
      expect unspaced.preview(other, found, size) fails :splits_a_character(_)
    } else {
      expect unspaced.preview(other, found, size) == plain_preview(other, found.highlights, size)
    }
  }
}
