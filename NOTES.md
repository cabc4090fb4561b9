# Notes

## Open questions
- **Does "a single character misses nothing" outrank dropping?** We took it that it doesn't: 油 (oil)
  is dropped inside a listed 醤油 (soy sauce), like any other hit. So listing 鶏肉 as an ingredient
  also hides it from a search for 鶏. A site that doesn't want that lists it as a word.
- **Should whole words be rewritten in the indexed text?** We decided not to. Rewriting 玉子 as 卵
  would make a search for 玉 miss it. So only characters are folded in the text, and a query is
  looked up in each listed spelling of its words.
- **Should the table of words make names that the site never listed?** It does, so that 玉ねぎ covers
  玉葱. But with the word [酢, す], なす also covers the な酢 in 好きな酢, and hides its 酢. With the words
  [柿, かき] and [牡蠣, かき], an ingredient listed only as かき makes 柿 find 牡蠣. And a name's spellings
  multiply without limit. The alternative is to have a site list every spelling of each name.
- **Should a query be read in every way, and not just longest first?** It isn't, so a longer row can
  lose hits. With the ingredient [醤油, しょうゆ], 薄口醤油 finds 薄口しょうゆ only until 薄口醤油 is listed too.
  Reading every way would find those, but also 好きな酢 for なす, given the ingredient [酢, す].
- **Should a search see past marks that a reader ignores?** It doesn't unless the site lists each
  case. 葛粉 misses a 葛粉 whose 葛 has a variation selector, and ねぎ misses ネキ゛. The alternative is to
  let a table drop a mark, or join it to the character before, and then a search for it would miss.

## Rules that must always hold
1. If a recipe has what I typed, in any spelling that the site lists, I find it, and I find nothing
   else.
2. A hit is dropped when, and only when, a listed different ingredient covers that very occurrence.
   A recipe that uses both is still found.
3. Highlights refer to the text as it was written, and never split a character.
4. A search for a single character misses nothing that rule 2 doesn't drop, even at the very end of a
   recipe or inside a word that has other spellings.
5. A hit never runs from one recipe into the next.

## Other rules
- A character is what a reader sees as one (a grapheme), so ｶﾞ, a kanji with a variation selector and
  a joined emoji are each highlighted whole, even if only part of one matched.
- A character that has no row of its own is folded in pieces from the left, taking the longest listed
  one first, or else one code point. So ｷﾞ is still ぎ when a stray mark follows it.
- No character can be folded to nothing, since a search for it would then miss it.
- A query is one phrase. Its spaces are characters like any other, and an empty one finds nothing.
- Highlights that overlap are joined. Those that only touch stay separate.
- A query is read from the left, taking the longest listed word or name first. An ingredient's name is
  read the same way, but for words alone. Nothing is respelled inside a word.
- Rows that share a spelling aren't merged: さけ can find both 鮭 and 酒, and 鮭 still doesn't find 酒.
- In an ingredient's name, a shared spelling stands for each of its words, unless the row also has
  that name in a form with only some of its spellings. So [鮭, さけ] doesn't take in 酒, but [さけ] does.
- A name belongs to a different ingredient unless it's one of the query's own spellings.
