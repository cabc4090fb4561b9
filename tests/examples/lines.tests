// Which recipes a line finds, how its signs and commas are read, and names that have spaces.
import unspaced { Cookbook }
import ./sites { dinners, listing }

test "a line finds the recipes that have all its terms, whatever their order, repeats and spaces" {
  line = each("豚肉 なす", "\u{3000}なす\t豚肉  ナス\n")
  expect dinners.search_line(line) == ["[豚肉]と[ﾅｽ]と料理酒", "[豚肉]と[茄子]とうずらの卵"]
}

test "a line leaves out the recipes that have an unwanted term or one of its kinds" {
  expect dinners.search_line("豚肉 なす {each("-卵", "－玉子", "−卵", "ー卵")}")
    == ["[豚肉]と[ﾅｽ]と料理酒"]
  expect dinners.search_line("肉 -卵 -酒 -トマトケチャップ") == ["[鶏むね肉]と長葱"]
}

test "a line finds nothing if it has no wanted term, or doesn't want one that it wants" {
  expect dinners.search_line(each("", "  \u{3000}", "-卵", "卵 -卵")) == []
}

test "one hit can count for several terms" {
  expect dinners.search_line("肉 鶏肉 とり肉 鶏もも肉") == ["[鶏もも肉]と玉ねぎと玉子"]
}

test "the highlights of a line's terms are joined if they overlap, but not if they only touch" {
  expect dinners.search_line("豚肉 肉と") == ["[豚肉と]ﾅｽと料理酒", "[豚肉と]茄子とうずらの卵"]
  expect dinners.search_line("豚肉 と -卵") == ["[豚肉][と]ﾅｽ[と]料理酒"]
}

test "only the first sign of a longer term makes it unwanted" {
  expect dinners.search_line("ー") == ["鮭とミニトマトとバタ[ー]"]
  expect dinners.search_line("鮭 --バター") == ["[鮭]とミニトマトとバター"]
}

const salted: List<Text> = ["塩と卵", "塩と乳", "塩だけ"]

test "a comma splits a line, but not a phrase" {
  book = Cookbook(listing([]), salted)
  expect book.search_line("塩、卵") == ["[塩]と[卵]"]
  expect book.search_line(each("-卵、塩", "、")) == []
  expect book.search("塩、卵") == []
}

test "a sign holds for the terms after a comma" {
  line = each("塩 -卵、乳", "塩、-卵,-乳", "塩 -卵，，乳", "塩 -卵､乳")
  expect Cookbook(listing([]), salted).search_line(line) == ["[塩]だけ"]
}

test "a stray comma or another kind of dash still leaves out, and a space ends that" {
  line = each("塩 -卵、", "塩 ｰ卵", "塩 —卵", "-卵、 塩")
  expect Cookbook(listing([]), salted + ["カレー卵と塩"]).search_line(line)
    == ["[塩]と乳", "[塩]だけ"]
}

test "other slips leave nothing out" {
  expect Cookbook(listing([]), salted).search_line(each("塩 -卵-乳", "塩 --卵"))
    == ["[塩]と卵", "[塩]と乳", "[塩]だけ"]
  expect Cookbook(listing([]), salted + ["塩1-2gと卵"]).search_line(each("塩 - 卵", "塩 -、卵"))
    == ["[塩]1[-]2gと[卵]"]
}

const oils = Cookbook(
  listing([["オリーブオイル", "オリーブ オイル"], ["塩こしょう", "塩、こしょう"]]),
  ["オリーブ オイルと卵", "オリーブオイルと卵", "オイルとオリーブと卵", "卵に塩、こしょう"],
)

test "terms that spell a listed name, with just what's between them, are one term" {
  expect oils.search_line(each("オリーブ オイル", "ｵﾘｰﾌﾞ\u{3000}ｵｲﾙ"))
    == ["[オリーブ オイル]と卵", "[オリーブオイル]と卵"]
  expect oils.search_line(each("オイル オリーブ", "オリーブ  オイル"))
    == ["[オイル]と[オリーブ]と卵"]
  expect oils.search_line("塩、こしょう") == ["卵に[塩、こしょう]"]
}

test "a sign applies to all of such a name, and holds past the spaces in it" {
  expect oils.search_line("卵 -オリーブ オイル") == ["オイルとオリーブと[卵]", "[卵]に塩、こしょう"]
  expect oils.search_line("卵 -オリーブ オイル、塩、こしょう") == ["オイルとオリーブと[卵]"]
}

test "the longest such name is taken, from the left" {
  site = listing([["olive oil"], ["olive oil spray"], ["oil spray"]])
  book = Cookbook(site, ["olive oil spray", "olive oil and spray"])
  expect book.search_line("olive oil spray") == ["[olive oil spray]"]
  expect book.search_line("spray olive oil") == ["[olive oil] and [spray]"]
}

test "such a name can be a gained one, and have kinds" {
  site = listing([["ごま", "胡麻"], ["ごま オイル"], ["ラー油"]])
  book = Cookbook(site, ["ごま オイル", "ラー油", "胡麻とオイル"], [("ごま オイル", ["ラー油"])])
  expect book.search_line("胡麻 オイル") == ["[ごま オイル]", "[ラー油]"]
}

test "such a gained name can be left out, with its kinds and the terms after a comma" {
  site = listing([["ごま", "胡麻"], ["ごま オイル"], ["ラー油"]])
  recipes: List<Text> = ["塩とラー油", "塩とごま オイル", "塩と胡麻", "塩と卵"]
  book = Cookbook(site, recipes, [("ごま オイル", ["ラー油"])])
  expect book.search_line("塩 -胡麻 オイル、卵") == ["[塩]と胡麻"]
}

test "such a name can be typed even if it begins with a sign, or ends with a space" {
  site = listing([["-196 レモン"], ["ポン 酢 "]])
  book = Cookbook(site, ["-196 レモンと氷", "レモンと氷", "ポン 酢 少々"])
  expect book.search_line("-196 レモン") == ["[-196 レモン]と氷"]
  expect book.search_line("氷 -196 レモン") == ["[-196 レモン]と[氷]"]
  expect book.search_line("氷 --196 レモン") == ["レモンと[氷]"]
  expect book.search_line("ポン 酢 ") == ["[ポン 酢 ]少々"]
}

test "a name that ends with a space is only read as a whole line" {
  book = Cookbook(listing([["ポン 酢 "]]), ["ポン 酢 と塩", "酢とポンと塩"])
  expect book.search_line("ポン 酢 ") == ["[ポン 酢 ]と塩"]
  expect book.search_line("ポン 酢") == ["[酢]と[ポン]と塩"]
  expect book.search_line("ポン 酢 塩") == ["[酢]と[ポン]と[塩]"]
}
