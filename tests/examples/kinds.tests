// What a term finds through its kinds.
import unspaced { BadKinds, Cookbook, Index, KindsRow }
import ./sites { dinners, grocery_kinds, listing }

test "a term finds its kinds, in any of its spellings and at any depth" {
  expect dinners.search_line("トリ肉")
    == ["[鶏もも肉]と玉ねぎと玉子", "[鶏むね肉]と長葱", "[とり肉]のトマトケチャップ炒め"]
  expect dinners.search_line("トマト") == ["鮭と[ミニトマト]とバター"]

  meat: List<Text> = [
    "[鶏もも肉]と玉ねぎと玉子", "[鶏むね肉]と長葱", "[豚肉]とﾅｽと料理酒",
    "[豚肉]と茄子とうずらの卵", "[とり肉]のトマトケチャップ炒め",
  ]
  expect dinners.search_line("肉") == meat
  expect Cookbook { ..dinners, kinds: grocery_kinds + [("肉", ["鶏もも肉"])] }.search_line("肉")
    == meat
}

test "kinds work one way, and only for a whole term" {
  expect dinners.search_line("鶏もも肉") == ["[鶏もも肉]と玉ねぎと玉子"]
  expect dinners.search_line("鶏肉と") == []
}

test "an unwanted term's hits are dropped, and its kinds found, as a wanted one's are" {
  expect dinners.search_line(each("鶏肉 -ねぎ", "鶏肉 -鶏むね肉"))
    == ["[鶏もも肉]と玉ねぎと玉子", "[とり肉]のトマトケチャップ炒め"]
  expect dinners.search_line("鶏むね肉 -鶏肉") == []
}

test "a shared spelling has the kinds of each of its words, which stay different" {
  expect dinners.search_line("魚") == ["[鮭]とミニトマトとバター"]
  expect dinners.search_line("さけ") == ["豚肉とﾅｽと[料理酒]", "[鮭]とミニトマトとバター"]
  expect dinners.search_line("豚肉 -鮭") == ["[豚肉]とﾅｽと料理酒", "[豚肉]と茄子とうずらの卵"]
}

test "a gained name counts in the table of kinds" {
  site = listing([["ごま", "胡麻"], ["ごま油"], ["油"], ["ラー油"]])
  kinds: List<KindsRow> = [("油", ["胡麻油"]), (each("ごま油", "胡麻油"), ["ラー油"])]
  book = Cookbook(site, ["ごま油", "胡麻油", "ラー油", "胡麻"], kinds)
  expect book.search_line(each("油", "ごま油", "胡麻油")) == ["[ごま油]", "[胡麻油]", "[ラー油]"]
}

test "empty rows of ingredients hide none from the table of kinds, and let no word in" {
  site = listing([["肉"], [], ["鶏肉"], []], words: [["卵", "玉子"]])
  expect Cookbook(site, ["鶏肉と玉子"], [("肉", ["鶏肉"])]).search_line("肉 卵")
    == ["[鶏肉]と[玉子]"]
  expect Index.with_kinds(site, [("肉", ["卵"])]) fails BadKinds.unlisted_name("卵", ("肉", ["卵"]))
}

test "a line needs no table of kinds" {
  book = Cookbook { ..dinners, kinds: [] }
  expect book.search_line("豚肉 -卵") == book.search("豚肉")
  expect book.search_line("トマト") == []
}
