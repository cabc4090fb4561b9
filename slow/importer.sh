#!/bin/sh
# A program that imports this package proves much of it again, by stricter rules than ours and
# without our saved proofs. This checks that README.md's example can, and that it then runs.
set -eu

package=$PWD
scratch=$(mktemp -d)
trap 'rm -rf "$scratch"' EXIT

stet new "$scratch/site" tool empty
cd "$scratch/site"
stet add "$package" kitchen/unspaced
sed -n '/^import kitchen/,/^}/p' "$package/README.md" > src/main.stet

stet prove --time-limit none
test "$(stet run src/main.stet)" = "1: ﾈｷﾞ"
