#!/bin/sh
# A program that imports this package proves much of it again, by stricter rules than ours and
# without our saved proofs. This checks that README.md's examples can, and that they then run.
set -eu

package=$PWD
scratch=$(mktemp -d)
trap 'rm -rf "$scratch"' EXIT

stet new "$scratch/site" tool empty
cd "$scratch/site"
stet add "$package" kitchen/unspaced

# Prints the example with this number, counting from 1.
example() {
  awk -v wanted="$1" '/^```/ { inside = !inside; count += inside; next } inside && count == wanted' \
    "$package/README.md"
}

example 1 > src/main.stet
stet prove --time-limit none
test "$(stet run src/main.stet)" = "1: 鶏もも肉
1: ﾈｷﾞ"

example 2 > src/main.stet
stet prove --time-limit none
test "$(stet run src/main.stet)" = "すと[ねぎ]を加え、"

# This was README.md's example before there were lines and kinds, and it has to work unchanged.
cat > src/main.stet <<'END'
import kitchen/unspaced { Index, Tables }

fn main() {
  var index = Index.new(Tables {
    characters: unspaced.common_characters(),
    words: [["ねぎ", "葱"]],
    ingredients: [["玉ねぎ", "たまねぎ"]],
  })

  recipes = ["玉葱を炒める", "タマネギを煮て、ﾈｷﾞを散らす"]
  for recipe in recipes { _ = index.add(recipe) }

  for found in index.search("ねぎ") {
    for range in found.highlights {
      Console.print("{found.recipe}: {recipes[found.recipe][range.start..range.end]}")  // 1: ﾈｷﾞ
    }
  }
}
END

stet prove --time-limit none
test "$(stet run src/main.stet)" = "1: ﾈｷﾞ"
