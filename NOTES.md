# Notes

## Open questions
- Should a listed name that begins with a sign, like `-196 レモン`, be read as a name? A sign is taken off
  first, but then the name couldn't be typed, which rule 11 requires. So the sign stays, on just those
  names that run past a space or a comma. If `196 レモン` is listed too, it can't be left out with `-`.
- Should a name of one character be swapped inside another? It is, as the ticket says. So with the
  ingredients [酢, す] and [なす], `なす` finds 好きな酢, and `塩 -酢` keeps 好きな酢と塩.

## Rules that must always hold
Of the phrase search, and so of each term and kind in a line:
1. If a recipe has what I typed, in any spelling that the site lists, I find it, and I find nothing
   else.
2. A hit is dropped when, and only when, a listed different ingredient covers that very occurrence.
   A recipe that uses both is still found.
3. Highlights refer to the text as it was written, and never split a character. Nor do a line's or
   a preview's.
4. A search for a single character misses nothing that rule 2 doesn't drop, even at the very end of a
   recipe or inside a word that has other spellings.
5. A hit never runs from one recipe into the next.

Of the search for a line:

6. I get a recipe when, and only when, it has every wanted term and no unwanted one. So adding `卵` or
   `-卵` to a line that has a wanted term splits its recipes in two, with none lost and none in both,
   unless that changes which name the line's last terms spell. A line with no wanted term finds nothing.
7. A term finds all that its kinds find, at any depth, and nothing through a more general ingredient.

Of a preview:

8. It's never longer than the size that I gave.
9. It shows all of the first highlight whenever that highlight fits in the size.

Of an ingredient's names:

10. Swapping parts of names takes no name from an ingredient, and gives it none that another has
    without swaps. Rows that share a spelling aren't merged: さけ can find both 鮭 and 酒, and 鮭 still
    doesn't find 酒.
11. A listed name with a space or a comma inside it, typed as a line, finds all that the phrase search
    finds for it.

## Other rules
### Characters, words and names
- A character is what a reader sees as one (a grapheme), so ｶﾞ, a kanji with a variation selector and
  a joined emoji are each highlighted whole, even if only part of one matched.
- A character that has no row of its own is folded in pieces from the left, taking the longest listed
  one first, or else one code point. So ｷﾞ is still ぎ when a stray mark follows it.
- No character can be folded to nothing, since a search for it would then miss it.
- A search doesn't see past marks that a reader ignores, unless the site lists each case. 葛粉 misses a
  葛粉 whose 葛 has a variation selector, and ねぎ misses ネキ゛.
- Only characters are folded in a recipe. Whole words aren't rewritten there, so 玉 finds 玉子, and a
  query is looked up in each listed spelling of its words.
- The phrase search takes its query as one phrase, and ignores kinds. Its spaces are characters like
  any other, and an empty one finds nothing.
- Highlights that overlap are joined. Those that only touch stay separate.
- A query is read from the left, taking the longest listed word or name first, and in no other way. So
  with the ingredient [醤油, しょうゆ], 薄口醤油 finds 薄口しょうゆ only until 薄口醤油 is listed too.
  Nothing is respelled inside a word of a query.
- An ingredient has each spelling that comes from reading a listed name of its own in that way, but for
  words alone. There a shared spelling stands for each of its words, unless the row also has that name
  in a form with only some of its spellings. So [鮭, さけ] doesn't take in 酒, but [さけ] does.
- It then gains names by swaps. In a listed name, any listed word, or any shorter name listed for
  another ingredient, may be swapped for another spelling listed in that row. Several may be swapped at
  once if they don't overlap, and what's swapped in isn't respelled. A gained name counts like any other.
- A spelling that's in two rows of one table, after folding, isn't swapped out by that table, even if
  the rows are alike. It can be swapped in, so 甘鮭 and 甘酒 can both gain 甘さけ.
- So the tables make names that the site never listed, with no limit on how many. 玉ねぎ covers 玉葱, and
  with [酢, す] in either table, なす covers the な酢 in 好きな酢.
- A name belongs to a different ingredient unless it's one of the query's own spellings.
- A single character is dropped like any other hit: 油 inside a listed 醤油, and 鶏 inside a listed 鶏肉.
  A site that doesn't want that lists the longer one as a word.

### Lines and kinds
- A line is split into terms before any folding, at spaces, full-width spaces, tabs, line breaks, and
  the commas `、`, `､`, `，` and `,`. The line breaks are Unicode's: LF, VT, FF, CR, U+0085, U+2028 and
  U+2029. Nothing else splits it, and empty terms are ignored.
- A term that begins with `-`, `－`, `−`, `ー`, `ｰ` or one of U+2010 to U+2015 is unwanted, and that one
  sign is taken off. So are the terms after it, with or without signs of their own, until a space, tab
  or line break lies between two terms.
- A sign that's later in a term is an ordinary character, and so is one that only folds to a sign. So is
  one that's alone, even before a comma: `-、卵` asks for `-` and 卵, as `- 卵` does.
- Neighboring terms are one term if, with just what was typed between them, they fold to a name of a
  listed ingredient. That goes from the left, and takes the longest such name. A sign before it is taken
  off first and applies to all of it, and a space inside it doesn't end a sign.
- A sign isn't taken off if it's the first character of such a name, unless taking it off gives a name
  that reaches further.
- A name can't take in the spaces or commas at its own ends, unless it's the whole line and has one
  inside it too.
- A recipe has a term, wanted or not, if the phrase search finds it for that term or any of its kinds.
  Terms may overlap in the text. Their order, repeats and extra spaces change nothing, except in how
  far a sign holds and which terms spell a name.
- A line gives each recipe once, in the order added, with all that the phrase search highlights for
  the wanted terms and their kinds.
- A row of kinds applies to a term or kind that, as a whole, is one of the spellings that the phrase
  search looks for when given the row's first name. So さけ has the kinds of both 鮭 and 酒.
- A table of kinds is refused if a name in it is no spelling of a listed ingredient, or if a row
  applies to one of its own kinds, at any depth. The row named for a circle is part of it. A row may
  have no kinds.

### Previews
- A preview begins and ends between characters, so it can fall short of its size, and what leads up to
  the first highlight can fall short of a quarter. Both ends move inward.
- If the character that a preview would begin with doesn't fit, the preview is empty. It then stands
  at the first highlight's start, or at 0 if there's none.
- A match is refused if any of its highlights reaches past the end of the text, or begins or ends
  inside one of its characters, whatever the size. A wrong recipe that shows neither sign is accepted.
- The highlights of a match that a site made itself are taken in the order given, and aren't sorted or
  joined.
