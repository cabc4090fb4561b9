#!/bin/sh
# A program that imports this package proves much of it again, by stricter rules than ours and
# without our saved proofs. This checks that README.md's example can, and that it then runs.
set -eu

package=$PWD
scratch=$(mktemp -d)
trap 'rm -rf "$scratch"' EXIT

stet new "$scratch/site" tool empty
cd "$scratch/site"
stet add "$package" kitchen/unspaced
sed -n '/^import kitchen/,/^}/p' "$package/README.md" > src/main.stet

stet prove --time-limit none
test "$(stet run src/main.stet)" = "1: 鶏もも肉
1: ﾈｷﾞ"

# This was README.md's example before there were lines and kinds, and it has to work unchanged.
cat > src/main.stet <<'END'
import kitchen/unspaced { Index, Tables }

fn main() {
  var index = Index.new(Tables {
    characters: unspaced.common_characters(),
    words: [["ねぎ", "葱"]],
    ingredients: [["玉ねぎ", "たまねぎ"]],
  })

  recipes = ["玉葱を炒める", "タマネギを煮て、ﾈｷﾞを散らす"]
  for recipe in recipes { _ = index.add(recipe) }

  for found in index.search("ねぎ") {
    for range in found.highlights {
      Console.print("{found.recipe}: {recipes[found.recipe][range.start..range.end]}")  // 1: ﾈｷﾞ
    }
  }
}
END

stet prove --time-limit none
test "$(stet run src/main.stet)" = "1: ﾈｷﾞ"
