# Reviews

## 2027-01-08, of b6f5a7a
**No bug found.**

### What I tried
All of it went through a caller of the built package, which isn't committed.
- About 45,000 phrases and lines, and 1.5 million previews, on drawn sites. They agreed with a plain
  scan in JavaScript, which has its own rules for characters. The text had marks, flags, joined emoji,
  Hangul, Devanagari, NUL and CR LF, and the tables had shared spellings and circles of kinds. Sites of
  15,000 recipes agreed too, on one core and on four.
- Each code point up to U+20000, the variation selectors and a sample of the rest, next to a hit. No
  highlight or preview split a character.
- A nearly full index (4,294,966,676 positions), a recipe of 100 MB, 10 million tiny or empty recipes,
  500,000 ingredients, 50,000 kinds, 40,000 rows of characters, and runs of a million marks or flags.
  Filling the index took a minute, and each of the others a few seconds at most.
- Empty rows, names and lines, rows that cancel others, the demo, and slow/importer.sh.

### For the owner to decide
Each of these follows the rules as they're written, but could hurt a user. The worst come first.
1. **A slip in an unwanted term silently keeps the recipes that have it.** `塩 -卵、`, `塩 -卵-乳` and
   `塩 --卵` all return 塩と卵. In `塩 - 卵` and `塩 ｰ卵` (half-width), egg is wanted, so they return
   `塩 1-2g と卵` and 塩とカレー卵. A site can't ask how a line was read, to show the visitor. README.md's
   warning about allergies speaks only of the text and the tables.
2. **A listed name with a space in it can't be typed in a line.** With the ingredient [olive oil], the
   line `olive oil` finds nothing in "olive oil and salt", since each term is dropped inside the name.
   The phrase search finds it. `salt -olive -oil` keeps that recipe. Neither README.md nor NOTES.md
   mentions this.
3. **A shortened name finds nothing, and leaves nothing out.** With 鶏もも肉 and 豚肉 listed, `鶏もも`,
   `もも肉` and `豚` miss them, and `塩 -豚` returns 豚肉と塩. For a single character you've settled this,
   though SPEC.md still says that such searches miss nothing.
4. **Listing a longer word loses a name's spellings.** With the word [ねぎ, 葱] and the ingredient
   [玉ねぎ], add the word [玉ねぎ, たまねぎ]. Now `玉ねぎ` misses 玉葱, and `ねぎ` finds it. NOTES.md has the
   rule, but README.md says only that words count inside names.
5. **Other settled rules also let an unwanted ingredient through.** `塩 -卵` keeps a listed うずらの卵
   that isn't a kind. `塩 -葛粉` keeps a 葛粉 with a variation selector, and `塩 -ねぎ` keeps ネキ゛. With the
   word [酢, す] and なす listed, `塩 -酢` keeps 好きな酢と塩.
6. **A shared spelling in a row of kinds joins two ingredients.** With the ingredients [鮭, さけ] and
   [酒, さけ], the row (魚: さけ) makes `魚` find 酒, and (さけ: 紅鮭) makes `酒` find 紅鮭.
7. **A preview can accept the wrong recipe,** and easily, since most Japanese characters take three
   bytes. The match for ねぎ in 豚肉とねぎ, passed with 鶏肉と卵焼き, highlights 卵焼.
8. **Two costs that README.md warns of are large.** With the word [ー, ーー] and just ten recipes of
   1,000 ー, a query of 1,000 ー takes 34 s, and one of 100 takes 0.5 s. A name with 22 words of two
   spellings takes 9 s to index.
