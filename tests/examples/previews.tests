// Where a preview begins and ends, and which matches are refused.
import unspaced { BadMatch, Index, Match, Preview, Range, preview }
import ../helpers { marked }
import ./sites { listing }

const stir_fry = "豚肉を炒めて、なすとねぎを加え、味噌で味をつけて、ねぎを散らす"

const unlit = Match { recipe: 0, highlights: [] }

fn index_of(recipe: Str) -> Index {
  var index = Index.new(listing([]))
  _ = index.add(recipe)
  index
}

fn match_for(line: Str, recipe: Str = stir_fry) -> Match { index_of(recipe).search_line(line)[0] }

// Returns the preview's bytes, and then its text with the highlights in brackets.
fn described(recipe: Str, shown: Preview) -> Text {
  "{shown.start}..{shown.end} {marked(recipe, shown.highlights, shown.start, shown.end)}"
}

fn previewed(line: Str, size: Size, recipe: Str = stir_fry) -> Text {
  described(recipe, preview(recipe, match_for(line, recipe), size))
}

test "a preview begins a quarter of its size before the first highlight, from either search" {
  expected = Preview { start: 24, end: 48, highlights: [Range { start: 30, end: 36 }] }
  expect preview(stir_fry, match_for("ねぎ"), 24) == expected
  expect preview(stir_fry, index_of(stir_fry).search("ねぎ")[0], 24) == expected
  expect previewed("ねぎ", 24) == "24..48 すと[ねぎ]を加え、"
}

test "a recipe that fits is shown whole" {
  highlights: List<Range> = [Range { start: 30, end: 36 }, Range { start: 75, end: 81 }]
  expect preview(stir_fry, match_for("ねぎ"), each(93, 1000))
    == Preview { start: 0, end: 93, highlights }
}

test "a preview at either end of a recipe still fills its size" {
  expect previewed("豚肉", 24) == "0..24 [豚肉]を炒めて、な"
  expect previewed("散らす", 24) == "69..93 て、ねぎを[散らす]"
}

test "a later highlight is cut short at the preview's end, or left out if it begins there" {
  expect previewed("なす を加え", 24) == "15..39 て、[なす]とねぎ[を]"
  expect previewed("なす 加え", 24) == "15..39 て、[なす]とねぎを"
}

test "a preview begins later to show a long first highlight, but never after its start" {
  expect previewed("なすとねぎを加", 24) == "18..42 、[なすとねぎを加]"
  expect previewed("なすとねぎを加え", 24) == "21..45 [なすとねぎを加え]"
  expect previewed("なすとねぎを加え", 12) == "21..33 [なすとね]"
}

test "the quarter is rounded down" {
  expect previewed("oil", 9, "Mix salt and oil well") == "11..20 d [oil] wel"
  expect previewed("salt", 11, "Mix salt and oil well") == "2..13 x [salt] and "
}

test "a size of 0 gives an empty preview" {
  expect preview(stir_fry, match_for("ねぎ"), 0) == Preview { start: 30, end: 30, highlights: [] }
  expect preview(stir_fry, unlit, 0) == Preview { start: 0, end: 0, highlights: [] }
}

test "a match with no highlights gets the recipe's opening" {
  expect described(stir_fry, preview(stir_fry, unlit, each(12..15))) == "0..12 豚肉を炒"
  expect preview("", unlit, 12) == Preview { start: 0, end: 0, highlights: [] }
}

test "both ends of a preview move inward to whole characters" {
  expect previewed("ねぎ", 20) == "27..45 と[ねぎ]を加え"
  expect previewed("ねぎ", 8) == "30..36 [ねぎ]"
  expect previewed("散らす", 26) == "69..93 て、ねぎを[散らす]"
  expect previewed("塩", 16, "ﾈｷﾞ塩と葛\u{e0100}ｶﾞｽ") == "9..22 [塩]と葛\u{e0100}"
}

test "a highlight is only cut between characters, and is left out if none of it fits" {
  expect previewed("ねぎ", each(3..9), "長ﾈｷﾞ") == "3..6 [ﾈ]"
  expect previewed("塩 が", each(6..12), "塩とｶﾞ") == "0..6 [塩]と"
  expect previewed("🍳", each(0..11), "a👩\u{200d}🍳b") == "1..1 "
}

test "a name with a space is one highlight, which is shown whole or cut like any other" {
  recipe = "フライパンにｵﾘｰﾌﾞ ｵｲﾙを熱して、卵を焼く"
  var index = Index.new(listing([["オリーブオイル", "オリーブ オイル"]]))
  _ = index.add(recipe)

  found = Match {
    recipe: 0,
    highlights: [Range { start: 18, end: 43 }, Range { start: 58, end: 61 }],
  }

  expect index.search_line("卵 オリーブ オイル") == [found]
  expect described(recipe, preview(recipe, found, 48)) == "6..52 イパンに[ｵﾘｰﾌﾞ ｵｲﾙ]を熱し"
  expect described(recipe, preview(recipe, found, 21)) == "18..37 [ｵﾘｰﾌﾞ ｵ]"
}

test "highlights that touch stay separate" {
  expect previewed("ねぎ", 9, "ねぎねぎねぎ") == "0..9 [ねぎ][ね]"
}

test "a match is refused if any highlight reaches past the text's end, whatever the size" {
  size = each(0, 24, 1000)
  expect preview(each("豚肉", ""), match_for("ねぎ"), size) fails :past_the_end(Range {
    start: 30,
    end: 36,
  })

  expect preview(stir_fry[..78], match_for("ねぎ"), size) fails :past_the_end(Range {
    start: 75,
    end: 81,
  })
}

test "a match is refused if any highlight splits a character of the text, whatever the size" {
  size = each(0, 24, 1000)
  expect preview("a{stir_fry}", match_for("ねぎ"), size) fails :splits_a_character(Range {
    start: 30,
    end: 36,
  })

  expect preview(
    each("塩とｶﾞ", "塩ｶﾞ"),
    match_for("塩 と", "塩塩と"),
    size,
  ) fails :splits_a_character(_)
}

test "a refusal says which highlight is at fault" {
  range = Range { start: 3, end: 6 }
  expect "{BadMatch.past_the_end(range)}" == "the highlight 3..6 ends after the recipe"
  expect "{BadMatch.splits_a_character(range)}" == "the highlight 3..6 splits a character"
}

test "highlights that are out of order are taken as they come" {
  var found = match_for("ねぎ なす 豚肉")
  found.highlights.swap(0, 2)
  expect preview(stir_fry, found, 40).highlights
    == [Range { start: 30, end: 36 }, Range { start: 21, end: 27 }]
}
