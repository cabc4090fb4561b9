# Notes

## Open questions
- **Does "a single character misses nothing" outrank dropping?** We took it that it doesn't: 油 (oil)
  is dropped inside a listed 醤油 (soy sauce), like any other hit. So listing 鶏肉 as an ingredient
  also hides it from a search for 鶏. A site that doesn't want that lists it as a word.
- **Should whole words be rewritten in the indexed text?** We decided not to. Rewriting 玉子 as 卵
  would make a search for 玉 miss it. So only characters are folded in the text, and a query is
  looked up in each listed spelling of its words.

## Rules that must always hold
1. If a recipe has what I typed, in any spelling that the site lists, I find it, and I find nothing
   else.
2. A hit is dropped when, and only when, a listed different ingredient covers that very occurrence.
   A recipe that uses both is still found.
3. Highlights refer to the text as it was written, and never split a character.
4. A search for a single character misses nothing, even at the very end of a recipe or inside a word
   that has other spellings.
5. A hit never runs from one recipe into the next.

## Other rules
- A character is what a reader sees as one (a grapheme), so ｶﾞ, a kanji with a variation selector and
  a joined emoji are each highlighted whole, even if only part of one matched.
- A character that has no row of its own is folded in pieces from the left, taking the longest listed
  one first, or else one code point. So ｷﾞ is still ぎ when a stray mark follows it.
- No character can be folded to nothing, since a search for it would then miss it.
- A query is one phrase. Its spaces are characters like any other, and an empty one finds nothing.
- Highlights that overlap are joined. Those that only touch stay separate.
- A query is read from the left, taking the longest listed word or name first. An ingredient's name is
  read the same way, but for words alone. Nothing is respelled inside a word.
- Rows that share a spelling aren't merged: さけ can find both 鮭 and 酒, and 鮭 still doesn't find 酒.
- In an ingredient's name, a shared spelling stands for each of its words, unless the row also has
  that name in a form with only some of its spellings. So the row [鮭, さけ] doesn't take in 酒.
- A name belongs to a different ingredient unless it's one of the query's own spellings.
