# Reviews

## 2027-01-08, of b6f5a7a
**No bug found.**

### What I tried
All of it went through a caller of the built package, which isn't committed.
- About 45,000 phrases and lines, and 1.5 million previews, on drawn sites. They agreed with a plain
  scan in JavaScript, which has its own rules for characters. The text had marks, flags, joined emoji,
  Hangul, Devanagari, NUL and CR LF, and the tables had shared spellings and circles of kinds. Sites of
  15,000 recipes agreed too, on one core and on four.
- Each code point up to U+20000, the variation selectors and a sample of the rest, next to a hit. No
  highlight or preview split a character.
- A nearly full index (4,294,966,676 positions), a recipe of 100 MB, 10 million tiny or empty recipes,
  500,000 ingredients, 50,000 kinds, 40,000 rows of characters, and runs of a million marks or flags.
  Filling the index took a minute, and each of the others a few seconds at most.
- Empty rows, names and lines, rows that cancel others, the demo, and slow/importer.sh.

### For the owner to decide
Each of these follows the rules as they're written, but could hurt a user. The worst come first.
1. **A slip in an unwanted term silently keeps the recipes that have it.** `塩 -卵、`, `塩 -卵-乳` and
   `塩 --卵` all return 塩と卵. In `塩 - 卵` and `塩 ｰ卵` (half-width), egg is wanted, so they return
   `塩 1-2g と卵` and 塩とカレー卵. A site can't ask how a line was read, to show the visitor. README.md's
   warning about allergies speaks only of the text and the tables.
2. **A listed name with a space in it can't be typed in a line.** With the ingredient [olive oil], the
   line `olive oil` finds nothing in "olive oil and salt", since each term is dropped inside the name.
   The phrase search finds it. `salt -olive -oil` keeps that recipe. Neither README.md nor NOTES.md
   mentions this.
3. **A shortened name finds nothing, and leaves nothing out.** With 鶏もも肉 and 豚肉 listed, `鶏もも`,
   `もも肉` and `豚` miss them, and `塩 -豚` returns 豚肉と塩. For a single character you've settled this,
   though SPEC.md still says that such searches miss nothing.
4. **Listing a longer word loses a name's spellings.** With the word [ねぎ, 葱] and the ingredient
   [玉ねぎ], add the word [玉ねぎ, たまねぎ]. Now `玉ねぎ` misses 玉葱, and `ねぎ` finds it. NOTES.md has the
   rule, but README.md says only that words count inside names.
5. **Other settled rules also let an unwanted ingredient through.** `塩 -卵` keeps a listed うずらの卵
   that isn't a kind. `塩 -葛粉` keeps a 葛粉 with a variation selector, and `塩 -ねぎ` keeps ネキ゛. With the
   word [酢, す] and なす listed, `塩 -酢` keeps 好きな酢と塩.
6. **A shared spelling in a row of kinds joins two ingredients.** With the ingredients [鮭, さけ] and
   [酒, さけ], the row (魚: さけ) makes `魚` find 酒, and (さけ: 紅鮭) makes `酒` find 紅鮭.
7. **A preview can accept the wrong recipe,** and easily, since most Japanese characters take three
   bytes. The match for ねぎ in 豚肉とねぎ, passed with 鶏肉と卵焼き, highlights 卵焼.
8. **Two costs that README.md warns of are large.** With the word [ー, ーー] and just ten recipes of
   1,000 ー, a query of 1,000 ー takes 34 s, and one of 100 takes 0.5 s. A name with 22 words of two
   spellings takes 9 s to index.

## 2027-01-08, a second review, of 399478f
**No bug found.**

### What I tried
I looked where the review above didn't, through callers that aren't committed.
- **Other builds.** Sites of up to 90,000 recipes with planted hits gave the known answers in the usual
  build, without AVX-512, with `--dev` and `--min`, as JavaScript and as Wasm. So did a copy of an index
  that was put back and then added to. valgrind found no bad access on the smaller sites. A program that
  imports the package can be released, and runs.
- **A server** that shares 200,000 recipes among four cores, with four callers adding while four search.
  No recipe was lost, and each answer was right for the recipes added by then. It kept working after a
  search was stopped for its CPU time.
- **Characters.** Every run of up to four from 25 code points, which stand for Unicode's classes. The 1.3
  million matches and 5.3 million previews agreed with JavaScript's `Intl.Segmenter`.
- **20,000 drawn tables of characters,** with chains, marks, overrides, repeats and circles. Searches and
  refusals agreed with a recursive model.
- **Heavy lines on the million-recipe site:** 5,000 kinds, 5,000 terms, 30 common kana and 200 pasted
  recipes. None took much over twice as long as its phrase searches, and the slowest took 3.4 s on four
  cores and 12 s on one. Each of 200 whole recipes, as a phrase, found itself.
- **Ordinary Japanese** that resembles a name, and tables that a site might well write.

### For the owner to decide
These are further to the eight above. Each follows the rules as they're written. The worst come first.
1. **An ingredient's other names don't count inside a longer one.** With the ingredients [ごま, 胡麻] and
   [ごま油], `ごま油` misses 胡麻油, though `胡麻油` finds both. `塩 -ごま油` keeps 胡麻油と塩, and `油` finds
   it. The site has to list [ごま, 胡麻] as a word too.
2. **A name that's formed by accident hides a real ingredient.** With 玉ねぎ listed, `ねぎ` misses
   温玉ねぎ丼 (soft egg and scallion), and `塩 -ねぎ` keeps 温玉ねぎ丼と塩, even if 温玉 is listed too. With
   すいか listed, `塩 -いか` keeps 酢で蒸すいかと塩. README.md warns of this only for respelled names.
3. **Adding a spelling to a row can lose another.** Take the words [卵, 玉子] and [卵, たまご], as two rows.
   With the ingredient [ゆで卵], `ゆで卵` finds ゆでたまご. With [ゆで卵, ゆで玉子] it doesn't, and
   `塩 -ゆで卵` keeps ゆでたまごと塩. NOTES.md has the rule. But README.md says a test checks "that listing a
   name in more of its spellings changes no search", which is true only of that test's tables.
4. **One more character in a query brings back the wrong ingredient.** With 玉ねぎ listed, `ねぎ炒め` finds
   玉ねぎ炒め. The phrase search for ねぎ with a space after it finds `玉ねぎ 1個`.
5. **Short names are found in everyday words.** With the common table, `ラム` finds 塩5グラム and 塩5㌘, `タラ`
   finds 煮たら, and `塩 -パン` leaves out a recipe for using a フライパン. Listing グラム and フライパン as
   ingredients cures those two, but README.md doesn't suggest it.
6. **README.md's cure for キ゛ fails inside a listed word.** With the word [ぎ, キ゛], `ねぎ` finds ネキ゛, but
   not once [ねぎ, 葱] is a word too. Nor does the common table take a dash for ー, so `塩 -バター` keeps
   塩とバタ－ and 塩とﾊﾞﾀ-.
7. **A short line can outlast a server's request.** A search can't be asked for just its first results. On
   200,000 recipes that were full of those characters, `を 加 え て 中 火 で` got a 500 at the default limit of
   250 ms. README.md advises only a limit on a line's length.
