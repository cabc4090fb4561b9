# unspaced

Searches Japanese recipes, which have no spaces between their words. A search for ねぎ (scallion)
finds ネギ, ﾈｷﾞ and 葱, but not the ねぎ inside 玉ねぎ (onion). A recipe that uses both is still found,
with only its scallions highlighted.

Add the package with `stet add DIR kitchen/unspaced`, where DIR is this folder. It needs no
permissions.

```stet
import kitchen/unspaced { Index, Tables }

fn main() {
  var index = Index.new(Tables {
    characters: unspaced.common_characters(),
    words: [["ねぎ", "葱"]],
    ingredients: [["玉ねぎ", "たまねぎ"]],
  })

  recipes = ["玉葱を炒める", "タマネギを煮て、ﾈｷﾞを散らす"]
  for recipe in recipes { _ = index.add(recipe) }

  for found in index.search("ねぎ") {
    for range in found.highlights {
      Console.print("{found.recipe}: {recipes[found.recipe][range.start..range.end]}")  // 1: ﾈｷﾞ
    }
  }
}
```

demo/main.stet is a longer example. Build it with `stet build demo/main.stet -o tmp/demo`, and try
`tmp/demo ねぎ 油`.

| Call | What it does |
|-|-|
| `Index.new(tables)` | Makes an empty index, or fails with a `BadTable` that names the row at fault. |
| `index.add(text)` | Adds a recipe and returns its number, counting from 0. It can be found at once. Fails with `Full` at about 4 billion characters in all. |
| `index.search(query)` | Returns a `Match` for each recipe that has the query, in the order they were added. Its `highlights` are ranges of bytes in the text that you added. |
| `index.recipe_count()` | Returns how many recipes have been added. |

The index lives in memory, and doesn't keep your texts. To remove a recipe or change a table, build a
new one.

## Your tables
Nothing is folded or dropped unless your tables say so.

- **`characters`** replaces single characters everywhere: in recipes, in queries and in the other
  two tables. `common_characters()` covers katakana and its half-width forms, full-width ASCII,
  combining voicing marks, A to Z, and units such as ㌘. Add your own rows after it, such as
  `("醬", "醤")`, `("￥", "¥")` or one for a kanji with a variation selector. A later row overrides an
  earlier one. キ゛, whose mark takes a space of its own, is two characters, so it goes in `words`.
- **`words`** has a row for each word with several spellings. With `["卵", "玉子"]`, a search for 卵焼き
  finds 玉子焼き. Words count inside the names of ingredients too, which is how the example knows 玉葱.
  So beware of short spellings: with `["酢", "す"]`, the な酢 in 好きな酢 is taken for a listed なす.
- **`ingredients`** has a row of names for each ingredient. A search for one name finds them all, and
  any other search drops the hits that lie wholly inside one. So if ねぎ should find 長ねぎ, put the two
  in one row, or leave 長ねぎ out. If two words share a spelling, put an unshared one in the row:
  `["鮭", "さけ"]` is salmon, but `["さけ"]` alone is both 鮭 and 酒, which then find each other.

## How it works
The position of every pair of adjacent characters goes in that pair's list (src/pairs.stet). A list
is gap-coded in blocks of 128, each with a skip entry (src/postings.stet). A query is covered by its
rarest pairs (src/cover.stet). The rarest gives the candidates, and the others narrow them in place,
unpacking only the blocks that they land in. A single character is found by merging the lists of the
pairs that it begins, and a recipe's last character is paired with an end mark.

Ingredients' names are found once, when a recipe is indexed (src/ingredients.stet). One record for
every 48 positions then tells a hit its recipe, its bytes in the original, and whether a longer name
covers it (src/layout.stet).

Recipes are indexed in batches, and a search scans the newest few that are still waiting
(src/batch.stet). Those are never more than a 64th of the text. Batches and large searches run on
all cores, and give the same answers on any number. Inside a server's request, Stet keeps them on one.

src/corpus.stet holds these parts, and claims how each stands for the recipes' text. src/search.stet
runs a query over them. The lemmas are in src/proofs/, and `stet doc FILE --code` prints a module
without its proofs.

## Speed
bench/main.stet makes up a large site with 5,000 ingredients. It adds a million recipes (994 MB), and
answers 2,000 searches, which return 357 million matches with 961 million highlights. Build it with
`stet build bench/main.stet`. These times are from a shared machine, whose speed varies:

| | On four cores | On one |
|-|-:|-:|
| Adding the recipes | 3.4 to 6.4 s | 9 s |
| All the searches | 13 to 22 s | 58 s |
| Memory after adding | 1.05 GB | 1.04 GB |
| Peak memory, with the largest answer | 1.28 GB | 1.27 GB |

On four cores, about 30% of the searches' time goes to freeing their results. bench/unusual.stet
times small sites and odd text. Recipes whose lines end in CR LF take about twice as long as with LF.

A search's time grows with its length as well as its hits, so a public site should limit how long a
query can be. It grows with the square of that length if one spelling repeats another, as in
`["ー", "ーー"]`, and a recipe has a long run of it.

`Index.new` writes out every spelling of every name, and those multiply with each listed word in it.
A name with 20 words of two spellings each takes 2 s and 1 GB, and each further word doubles that. So
don't take tables from people you don't trust.

## What's proved
These are claims of `Index.search` itself, for any recipes, whether they're indexed or waiting, and
however the search is cut into parts. They're about the recipes and the query **as those were
folded**, and the ingredients' names **as those were folded and respelled**. src/rules.stet defines
their words.
- A search highlights every occurrence of the query, in each of its spellings, and nothing else. It
  leaves one out when, and only when, a listed different ingredient covers that very occurrence.
- However a query is split into words, what you typed is found wherever it stands outside a longer
  ingredient's name, in any of that name's spellings. That includes a single character at the end of
  a recipe.
- No hit runs into the next recipe.
- Each recipe is returned once, in order, with highlights that are in order and don't overlap.
- A highlight lies inside the text that you added, and never splits a code point, so
  `text[range.start..range.end]` is safe. Nor does it split what folding took for one character.

It's also proved that:
- A query is read from the left, longest listed word or name first, and each one's spellings are
  just those that share a row with it.
- `add` gives a recipe the next number, and leaves the earlier ones as they were. It refuses a recipe
  only if that doesn't fit, and then changes nothing.
- `Index.new`, `add` and `search` always end, and never panic while there's memory. The one exception
  is `Index.new` with ingredients whose names would take over 32 GB.

The proofs assume the claims of Stet's own libraries, and that parallel work gives a plain loop's
result. They say nothing about time or memory.

`stet add` still counts 2 guards, 3 calls of `panic` and 7 loops, since it doesn't read these claims.
One `panic` is that exception. The others are in building two fixed tables, which take no input.

A program that imports the package proves part of it again. That takes a few minutes the first
time, and is then cached.

## What's only tested
- **Folding.** That a character folds to what your table says, and that what folding takes for one
  character is what a reader sees as one, such as ｶﾞ or a joined emoji.
- **Reading your tables.** That `Index.new` accepts good tables and refuses bad ones, and that the
  words and names which it hands to a search are your rows, folded and respelled.
- **`common_characters()`,** and what its rows are.
- **Highlights that only touch stay separate.** That's proved of adding one highlight, but not of a
  whole search.

tests/model.tests compares whole searches with a plain scan that shares no code with the package. It
draws tables of characters, words and long names, uses the common table, and searches between adds.
Three other tests there don't use the scan. They check that no character of a generated text is
missed or split, that unlisted marks don't change what finds a character, and that listing a name in
more of its spellings changes no search.

test/large.stet tries large and hostile inputs, and slow/importer.sh proves and runs the example
above as a program of its own. `stet test` doesn't run that one.
