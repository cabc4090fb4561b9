# Notes

## Open question
- Does rule 11 cover a name that's one character with a space inside it, such as U+0600, a space and ﾞ?
  If a row of `characters` folds just that to one code point, the phrase search finds it and a line
  doesn't. No real name is like that, so it's left as it is.

## Rules that must always hold
Of the phrase search, and so of each term and kind in a line:
1. If a recipe has what I typed, in any spelling that the site lists, I find it, and I find nothing
   else.
2. A hit is dropped when, and only when, a listed different ingredient covers that very occurrence.
   A recipe that uses both is still found.
3. Highlights refer to the text as it was written, and never split a character. Nor do a line's or
   a preview's.
4. A search for a single character misses nothing that rule 2 doesn't drop, even at the very end of a
   recipe or inside a word that has other spellings.
5. A hit never runs from one recipe into the next.

Of the search for a line:

6. I get a recipe when, and only when, it has every wanted term and no unwanted one. So adding `卵` or
   `-卵` to a line that has a wanted term splits its recipes in two, with none lost and none in both,
   unless that changes which name the line's last terms spell. A line with no wanted term finds nothing.
7. A term finds all that its kinds find, at any depth, and nothing through a more general ingredient.

Of a preview:

8. It's never longer than the size that I gave.
9. It shows all of the first highlight whenever that highlight fits in the size.

Of an ingredient's names:

10. Swapping parts of names takes no name from an ingredient, and gives it none that another has
    without swaps. Rows that share a spelling aren't merged: さけ can find both 鮭 and 酒, and 鮭 still
    doesn't find 酒.
11. A listed name with a space or a comma inside it, typed as a line, finds all that the phrase search
    finds for it.

## Other rules
These are the ones that neither SPEC.md nor README.md gives.

### Characters
- A character is what a reader sees as one (a grapheme), so ｶﾞ, a kanji with a variation selector and
  a joined emoji are each highlighted whole, even if only part of one matched.
- A character that has no row of its own is folded in pieces from the left, taking the longest listed
  one first, or else one code point. So ｷﾞ is still ぎ when a stray mark follows it.
- No character can be folded to nothing, since a search for it would then miss it.
- A search doesn't see past marks that a reader ignores, unless the site lists each case. 葛粉 misses a
  葛粉 whose 葛 has a variation selector, and ねぎ misses ネキ゛.

### Words and names
- Only characters are folded in a recipe. Whole words aren't rewritten there, so 玉 finds 玉子.
- Nothing is respelled inside a listed word or name of a query. With the ingredient [醤油, しょうゆ],
  薄口醤油 finds 薄口しょうゆ, but not once 薄口醤油 is listed as a word. Listed as an ingredient, it
  still does, since it gains that name.
- An ingredient's names come from its listed ones in two steps, with no limit on how many, and all
  count alike. A spelling is shared if two rows of one table have it after folding, even rows that are
  alike.
  1. Each listed name is read like a query, but for words alone. A shared spelling stands for each of
     its words, unless the row also has that name in a form with only some of its spellings. So
     [鮭, さけ] doesn't take in 酒, but [さけ] does.
  2. Parts of each listed name are swapped, as README.md says. A shared spelling can be swapped in,
     though not out, so 甘鮭 and 甘酒 can both gain 甘さけ.
- A name belongs to a different ingredient unless it's one of the query's own spellings.
- A single character is dropped like any other hit: 油 inside a listed 醤油, and 鶏 inside a listed 鶏肉.
  A site that doesn't want that lists the longer one as a word.

### Lines
- Separators and signs are found before any folding, so a character that only folds to one is
  ordinary. The line breaks are Unicode's: LF, VT, FF, CR, U+0085, U+2028 and U+2029.
- Terms may overlap in a recipe. Their order, repeats and extra separators change nothing, except in
  how far a sign holds and which terms spell a name.
- Terms spell a name if they fold to it, and a space inside that name doesn't end a sign. A name can't
  take in the spaces or commas at its own ends, unless it's the whole line and has one inside it too.
- A sign that begins a name with a space or a comma inside it is part of that name, unless taking it
  off gives a name that reaches further. So if `-196 レモン` and `196 レモン` are both listed, the second
  can't be left out with `-`.

### Tables and kinds
- If several tables are bad, the fault that's named is in the first of `characters`, `words`,
  `ingredients` and the kinds. An empty row of words or ingredients is allowed, and changes nothing.
- A row of kinds applies to each spelling that the phrase search looks for when given the row's first
  name. So さけ has the kinds of both 鮭 and 酒.
- A row may have no kinds. It's in a circle if it applies to one of its own kinds, at any depth, and
  the row that's named for a circle is part of it.

### Previews
- Both ends of a preview move inward to whole characters, so what leads up to the first highlight can
  fall short of a quarter of the size.
- An empty preview stands at the first highlight's start, or at 0 if there's none.
- Any bad highlight gets a match refused, whatever the size, even one that the preview wouldn't show.
- The highlights of a match that a site made itself are taken in the order given, and aren't sorted or
  joined.
