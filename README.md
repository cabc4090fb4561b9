# unspaced

This Stet package searches Japanese recipes, for a site that has a search box.

Japanese has no spaces between its words, so a search for one ingredient can land inside the name of
another, much as egg sits inside eggplant. You list your site's spellings and ingredients, and the
package tells them apart. A search for ねぎ (scallion) then finds ネギ, ﾈｷﾞ and 葱, but not the ねぎ inside
玉ねぎ (onion). A recipe that uses both is still found, with only its scallions highlighted.

## Getting started
In your own project, run `stet add DIR kitchen/unspaced`, where DIR is this folder. The package needs
no permissions. Put this program in src/main.stet, and run it with `stet run`.

It makes an index from a site's tables, adds three recipes, and searches for `鶏肉 ねぎ -卵`. That line
asks for any kind of chicken, and scallions, and no egg.

```stet
import kitchen/unspaced { Index, Tables }

fn main() {
  tables = Tables {
    characters: unspaced.common_characters(),
    words: [["ねぎ", "葱"], ["卵", "玉子"]],
    ingredients: [["玉ねぎ", "たまねぎ"], ["鶏肉", "とり肉"], ["鶏もも肉"]],
  }

  var index = Index.with_kinds(tables, [("鶏肉", ["鶏もも肉"])])
  recipes = ["鶏肉と玉葱を炒める", "鶏もも肉を煮て、ﾈｷﾞを散らす", "とり肉と葱を玉子でとじる"]
  for recipe in recipes { _ = index.add(recipe) }

  // This prints "1: 鶏もも肉" and "1: ﾈｷﾞ".
  for found in index.search_line("鶏肉 ねぎ -卵") {
    for range in found.highlights {
      Console.print("{found.recipe}: {recipes[found.recipe][range.start..range.end]}")
    }
  }
}
```

Only recipe 1 is found, since recipe 0 has onion and no scallion, and recipe 2 has egg.

demo/main.stet is a longer example. In this folder, build it with
`stet build demo/main.stet -o tmp/demo`, and try `tmp/demo '肉 たまねぎ -卵' 油`.

| Call | What it does |
|-|-|
| `Index.new(tables)` | Makes an empty index, or fails with a `BadTable` that names the row at fault. |
| `Index.with_kinds(tables, kinds)` | Does the same, with a table of kinds. It can also fail with a `BadKinds`, which names the row at fault. |
| `index.add(text)` | Adds a recipe and returns its number, counting from 0. It can be found at once. Fails with `Full` if the index has no room. |
| `index.search_line(line)` | Answers a search box. Returns a `Match` for each recipe that has every wanted term and no unwanted one. |
| `index.search(query)` | Returns a `Match` for each recipe that has the query as one phrase. This *phrase search* ignores kinds, and takes spaces and signs as ordinary characters. An empty query finds nothing. |
| `index.recipe_count()` | Returns how many recipes have been added. |
| `unspaced.preview(text, found, size)` | Returns a `Preview` of at most `size` bytes of a recipe, for its match from either search. Fails with a `BadMatch` if the match can't have come from that text. |

Both searches return recipes in the order they were added. A `Match` has the recipe's number and its
`highlights`, which are ranges of bytes in the text that you added. Highlights that overlap are joined,
and those that only touch stay separate.

## Your tables
The package treats two spellings as one, or drops a hit, only if one of these four tables says so.

**`characters`** says which characters count as the same. Each row replaces one character everywhere: in
recipes, in queries and in the other tables. This is called *folding*. Start from `common_characters()`,
which covers katakana and its half-width forms, full-width ASCII, combining voicing marks, A to Z, and
units such as ㌘. Add your own rows after it, such as `("醬", "醤")`, `("￥", "¥")` or one for a kanji with
a variation selector. A later row overrides an earlier one. キ゛, whose mark takes a space of its own, is
two characters, so it goes in `words`.

**`words`** has a row for each word that has several spellings. With `["卵", "玉子"]`, a search for 卵焼き
finds 玉子焼き. A query is read from the left, taking the longest listed word or name first.

**`ingredients`** has a row of names for each ingredient. A search for one name finds them all, and any
other search drops the hits that lie wholly inside one. So if ねぎ should find 長ねぎ, make 長ねぎ a kind
of it, put the two in one row, or leave 長ねぎ out.

If two words share a spelling, put an unshared one in the ingredient's row. `["鮭", "さけ"]` is salmon,
but `["さけ"]` alone is both 鮭 (salmon) and 酒 (sake), which then find each other.

**The table of kinds** is optional, and only `search_line` uses it. A row is an ingredient and its
kinds, such as `("鶏肉", ["鶏もも肉", "鶏むね肉"])`, so that chicken finds chicken thigh and breast.
- It works one way, so 鶏もも肉 doesn't find 鶏肉.
- Kinds of kinds count. An ingredient may have several rows, or be a kind of several others.
- A row applies to each spelling of its first name, but only as a whole term. So トリ肉 can have kinds,
  and 鶏肉炒め has none.
- Each name has to be a spelling of one of your `ingredients`, and none may be a kind of itself.

## What a visitor can type
A line is split into terms at spaces, full-width spaces, tabs, line breaks, and the commas `、`, `､`, `，`
and `,`. Nothing else splits it.

A term that begins with a minus sign is unwanted, and that one sign is taken off. The signs are `-`, `－`,
`−`, `ー`, `ｰ` and the dashes from U+2010 to U+2015. One that stands alone, or later in a term, is an
ordinary character. A sign also holds for the terms after it, until a space, tab or line break lies
between two of them. So `-卵、乳` leaves out both egg and milk, and so does `-卵、-乳`.

A recipe has a term if the phrase search finds it for that term or any of its kinds. The highlights are
those of the wanted terms and their kinds. A line with no wanted term finds nothing.

### Leaving out is no guarantee for an allergy
Leaving out goes only by the text and your tables. `-卵` keeps a recipe that has マヨネーズ, or spells
egg in a way that you haven't listed. It even keeps one with うずらの卵, if you list that as an
ingredient but not as a kind of 卵.

A listed name can also be formed by accident, and then it hides a real ingredient. With 玉ねぎ listed,
`塩 -ねぎ` keeps 温玉ねぎ丼と塩, a bowl of soft egg (温玉) and scallion. The text can't settle that. A
[name inside a name](#names-inside-names) can do it too: with なす and `["酢", "す"]` listed, `塩 -酢`
keeps 好きな酢と塩.

A slip in typing lets an ingredient through too, with no warning:
- `-卵-乳` leaves out only the text 卵-乳, and `--卵` only the text -卵.
- `- 卵` and `-、卵` ask for 卵, and for a `-`.
- `-卵、 乳` asks for 乳, since the space ends the sign.

## A preview
`preview` picks the part of a recipe to show on a page of results. A `Preview` has a `start`, an `end`
and `highlights`, which all count bytes from the start of the recipe. Nothing is added, not even "…".

```stet
import kitchen/unspaced { Index, Tables }

fn main() {
  recipes = ["豚肉を炒めて、なすとねぎを加え、味噌で味をつけて、ねぎを散らす"]
  var index = Index.new(Tables { characters: unspaced.common_characters() })
  for recipe in recipes { _ = index.add(recipe) }

  // This prints "すと[ねぎ]を加え、".
  for found in index.search_line("ネギ") {
    text = recipes[found.recipe]
    preview = unspaced.preview(text, found, 24)

    var line = "", done = preview.start
    for range in preview.highlights {
      line.add("{text[done..range.start]}[{text[range.start..range.end]}]")
      done = range.end
    }

    Console.print(line + text[done..preview.end])
  }
}
```

- A recipe that fits is shown whole, and a match with no highlights gets the recipe's opening.
- Otherwise the preview begins up to a quarter of the size before the first highlight, and runs as far
  as it can. It begins later to show all of that highlight, but never after its start. It begins
  earlier if it would reach the recipe's end with room to spare.
- A highlight that runs past the preview's end is cut short there, and later ones are left out.
- It never splits a character, even one like ｷﾞ, so it can be shorter than the size. It's empty if the
  character that it would begin with doesn't fit, as with a size of 0.
- It fails if a highlight reaches past the end of the text, or splits one of its characters. That
  doesn't catch every wrong recipe.

## More about names
### Names inside names
You needn't list every spelling of a long name, since an ingredient gains names from the parts of its
listed ones. With `["ごま", "胡麻"]` in `words` or in `ingredients`, the ingredient ごま油 gains the name
胡麻油. That's also how the first example knows that 玉葱 is 玉ねぎ.

Any listed word in a listed name, or any shorter name of another ingredient, may be swapped for another
spelling in its row. Several may be swapped at once, if they don't overlap. There are three exceptions:
- A spelling that's in two rows of a table isn't swapped out by that table.
- No ingredient gains a name that another already has.
- What's swapped in isn't respelled again. With the words `["ねぎ", "葱"]` and `["玉ねぎ", "たまねぎ"]`, the
  ingredient 玉ねぎ is also 玉葱 and たまねぎ. It's only たま葱 if you list that or たまねぎ in its row.

Beware of short spellings, since even one character is swapped. With `["酢", "す"]` in either table, a
listed なす gains the name な酢, and so is found in 好きな酢.

### Names with spaces or commas
Neighboring terms of a line are one term if they spell a name of a listed ingredient, with just what was
typed between them, as in `オリーブ オイル` or `塩、こしょう`. The longest such name is taken, from the left,
and a sign before it applies to all of it. If such a name itself begins with a sign, like `-196 レモン`,
that sign is just part of it.

NOTES.md has the finer points of these and the other rules.

## Limits
- **The index lives in memory,** and doesn't keep your texts. To remove a recipe or change a table, build
  a new one. It holds about 4 billion characters in all.
- **A public site should limit how long a query or a line can be,** since a search's time grows with its
  length as well as its hits. It grows with the square of that length if one spelling repeats another, as
  in `["ー", "ーー"]`, and a recipe has a long run of it.
- **Some tables make long lines cost more.** A kind that several terms reach is searched for once, but
  each of them lists it, so a thousand different terms that share a thousand kinds make a million
  entries. Each term is also read on for as long as the next ones could complete a name, so a name of 50
  words can make a long line take six times as long to read.
- **Don't take tables from people you don't trust.** `Index.new` writes out every spelling of every name,
  and those multiply with each listed word or shorter name in it. A name with 20 of those, of two
  spellings each, takes 4 s and 1 GB, and each further one doubles that.
- **A program that imports the package proves part of it again.** That takes a few minutes the first
  time, and is then cached.

## What's proved
The searches' proofs begin after some steps that are only tested: reading your tables and kinds,
splitting a line into terms, and folding text by your table of characters. So the rules below hold as
long as those steps are right. Where a highlight lands in the original depends on them too, since
folding records which bytes each character came from.

**The phrase search,** for any recipes and any query (src/rules.stet):
- It highlights every occurrence of the query, in each of its spellings, and nothing else. It leaves
  one out when, and only when, a listed different ingredient covers that very occurrence.
- It reads a query from the left, taking the longest listed word or name first. It looks for each in
  just the spellings that share a row with it.
- Whatever words you list, it finds the very text that was typed, except inside a longer ingredient's
  name. That includes a single character at the end of a recipe.
- No hit runs into the next recipe.

**The search for a line** (src/line_rules.stet):
- You get a recipe when, and only when, it has every wanted term and no unwanted one. A line with no
  wanted term finds nothing. So one more term, wanted or unwanted, splits any other line's recipes in
  two, as long as the other terms are still read the same way.
- A recipe has a term just when the phrase search finds it for that term, or for one of its kinds at
  any depth. So a term finds all that its kinds find.
- In the recipes that you get, it highlights just what the phrase search does for the wanted terms and
  their kinds.

**Both searches:**
- Each recipe is returned once, in order, with highlights that are in order and don't overlap.
- A highlight lies inside the text that you added, and never splits a code point, so
  `text[range.start..range.end]` is safe. That it keeps a character like ｷﾞ whole depends on folding.

**A preview,** for any text, match and size:
- It's never longer than the size, and shows all of the first highlight whenever that fits.
- A recipe that fits is shown whole, and with no highlights the preview begins at 0.
- Its highlights are just those of the match that begin in it, in order, and cut short at its end.
- It and its highlights lie inside the text and never split a code point, so it's safe to cut them out.
- The call fails with `past_the_end` when, and only when, a highlight reaches past the text. It isn't
  proved that a good match always gets a preview, so the points above are about one that's returned.

**Swapping parts of names** takes no name from an ingredient, and gives it none that another already
has. Which names it does gain is only tested.

**Adding a recipe** gives it the next number, and leaves the earlier ones as they were. A recipe is
refused only if it doesn't fit, and then nothing changes.

**No crashes.** `Index.new`, `add`, `search`, `search_line` and `preview` always end, and never panic
while there's memory. The proof leaves out one deliberate panic in `Index.new`, which is there for
ingredients whose names would take over 32 GB. It doesn't cover `Index.with_kinds`.

The proofs assume the claims of Stet's own libraries, and that parallel work gives a plain loop's
result. They say nothing about time or memory.

`stet add` still counts 2 guards, 7 calls of `panic` and 10 loops, since it doesn't read these claims.
One `panic` is that deliberate one, and two are in building fixed tables, which take no input. The
other four are in looking for a circle of kinds, with Stet's `graph` library.

## What's only tested
- **Folding** is tested to turn a character into what your table says, and to trace it back to the
  right bytes of the original. Tests also check that what a reader sees as one character, such as ｶﾞ
  or a joined emoji, is treated as one.
- **Reading your tables** is tested to accept good ones and refuse bad ones, and to give searches just
  the words and ingredients that you listed, with each name in all its spellings.
- **Reading your kinds** is tested to apply each row to the right spellings, to accept good tables, to
  name a row at fault in bad ones, and to end without a panic.
- **Splitting a line** into wanted and unwanted terms is only tested. That covers commas, how far a sign
  holds, and that a name with a space or a comma in it is one term.
- **Just where a preview begins and ends** is only tested. That covers the quarter before the first
  highlight, running as far as it can, and not splitting what a reader sees as one character.
- **A preview's refusal** of a match that splits a character is only tested, and so is its accepting
  every match that a search gave for that text.
- **The rows of `common_characters()`** are only tested.
- **Highlights that only touch stay separate.** That's proved of adding one highlight, but only tested
  of a whole search.

The tests compare searches, kinds and previews with plain, slow models that share no code with the
package, on tables and recipes that are drawn at random. Others use no model, in case a model shares
a mistake with the package.

## Speed
bench/main.stet makes up a large site with 5,000 ingredients. It adds a million recipes (994 MB), and
answers 2,000 phrase searches, which return 357 million matches with 961 million highlights. Build it with
`stet build bench/main.stet`. These times are from a shared machine, whose speed varies:

| | On four cores | On one |
|-|-:|-:|
| Adding the recipes | 3.4 to 6.4 s | 9 s |
| All the searches | 13 to 22 s | 58 s |
| Memory after adding | 1.05 GB | 1.04 GB |
| Peak memory, with the largest answer | 1.28 GB | 1.27 GB |

On four cores, about 30% of the searches' time goes to freeing their results. bench/unusual.stet
times small sites and odd text. Recipes whose lines end in CR LF take about twice as long as with LF.

bench/main.stet also times lines (bench/lines.stet). Beside each is the time of the phrase searches
that it stands for, counting each once. Both include freeing the results.

| Line | Recipes found | On four cores | Its phrases | On one | Its phrases |
|-|-:|-:|-:|-:|-:|
| `塩` | 704,955 | 39 ms | 34 ms | 91 ms | 88 ms |
| `塩 砂糖` | 310,266 | 63 ms | 52 ms | 179 ms | 120 ms |
| `豚肉 なす -卵` | 2,720 | 14 ms | 15 ms | 35 ms | 31 ms |
| `肉`, which has 200 kinds | 479,486 | 63 ms | 66 ms | 141 ms | 91 ms |
| `肉`, typed 1,000 times | 479,486 | 56 ms | 70 ms | 149 ms | 89 ms |
| `なす -肉` | 23,533 | 52 ms | 70 ms | 174 ms | 89 ms |
| A term whose kinds are the 200 most popular ingredients, and theirs | 999,907 | 407 ms | 436 ms | 1.4 s | 0.9 s |
| 100 terms that all have those kinds | 999,907 | 480 ms | 459 ms | 1.7 s | 1.1 s |
| 200 lines of one to four terms, in all | 14,981,973 | 4.2 s | 5.0 s | 16 s | 12 s |

So a line takes about as long as its phrase searches on four cores, and up to twice as long on one,
where merging their hits shows.

## How it works
The position of every pair of adjacent characters goes in that pair's list (src/pairs.stet). A list
is gap-coded in blocks of 128, each with a skip entry (src/postings.stet). A query is covered by its
rarest pairs (src/cover.stet). The rarest gives the candidates, and the others narrow them in place,
unpacking only the blocks that they land in. A single character is found by merging the lists of the
pairs that it begins, and a recipe's last character is paired with an end mark.

The tables are read, and all of each ingredient's names are written out, when the index is made
(src/lexicon.stet). The names are found once, when a recipe is indexed (src/ingredients.stet). One
record for every 48 positions then tells a hit its recipe, its bytes in the original, and whether a
longer name covers it (src/layout.stet).

Recipes are indexed in batches, and a search scans the newest few that are still waiting
(src/batch.stet). Those are never more than a 64th of the text. Batches and large searches run on
all cores, and give the same answers on any number. Inside a server's request, Stet keeps them on one.

src/corpus.stet holds these parts, and claims how each stands for the recipes' text. src/search.stet
finds a query in a run of recipes, and src/finder.stet shares the runs among cores. The lemmas are in
src/proofs/, and `stet doc FILE --code` prints a module without its proofs.

A line's terms (src/terms.stet) and their kinds (src/kinds.stet) become a list of phrases, with no
repeats, in which the kinds that count for the same terms are one phrase (src/phrases.stet). Each run
of recipes is searched for all of those (src/line.stet), and their matches are sifted a recipe at a
time (src/sieve.stet).

A preview (src/previews.stet) doesn't use the index. It finds the edges of characters in the text that
you pass (src/characters.stet).

## Working on the package
After a change, run `stet prove --thorough` and `stet test --thorough --scripts`.

| Where | What it holds |
|-|-|
| tests/examples/ | Worked examples, in a file for each subject. Their harness is in unspaced.tests. |
| tests/plain/ | The plain models. |
| tests/compared/ | Tests that compare the package with those models. |
| tests/properties/ | Tests of rules that hold for any input, which use no model. |
| tests/drawn/ | What draws the inputs for both of those. |
| src/*.tests | Tests of single modules. |
| test/large.stet | Large and hostile inputs. |
| slow/importer.sh | A script that proves and runs each example above, and an older one, as a program that imports the package. `stet test` doesn't run it, so run it from this folder after you change a proof. |
