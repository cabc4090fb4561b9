// Which names an ingredient gains by swaps.
import unspaced { Cookbook, Tables }
import ./sites { listing, pantry }

test "an ingredient's other names count inside a longer one" {
  site = listing([["ごま", "胡麻"], ["ごま油"]])
  book = Cookbook(site, ["ごま油と塩", "胡麻油と塩", "胡麻と塩"])
  name = each("ごま油", "胡麻油")
  expect book.search(name) == ["[ごま油]と塩", "[胡麻油]と塩"]
  expect book.search_line(name) == ["[ごま油]と塩", "[胡麻油]と塩"]
  expect book.search_line("ごま") == ["[胡麻]と塩"]
  expect book.search_line("油") == []
  expect book.search_line("塩 -{name}") == ["胡麻と[塩]"]
}

test "a longer name is respelled whether or not it's an ingredient, but not once it's a word" {
  soy: List<Text> = ["醤油", "しょうゆ"]
  unlisted = Cookbook(listing([soy]), ["薄口しょうゆと塩"])
  expect unlisted.search("薄口醤油") == ["[薄口しょうゆ]と塩"]
  expect unlisted.search("醤油") == ["薄口[しょうゆ]と塩"]

  as_ingredient = Cookbook { ..unlisted, tables: listing([soy, ["薄口醤油"]]) }
  expect as_ingredient.search("薄口醤油") == ["[薄口しょうゆ]と塩"]
  expect as_ingredient.search("醤油") == []

  as_word = Cookbook { ..unlisted, tables: listing([soy], words: [["薄口醤油"]]) }
  expect as_word.search("薄口醤油") == []
  expect as_word.search("醤油") == ["薄口[しょうゆ]と塩"]
}

test "several parts of a name can be swapped at once" {
  site = listing([["ごま", "胡麻"], ["ごま油"], ["黒ごま油"], ["油", "オイル"]])
  book = Cookbook(site, ["黒胡麻オイル"])
  expect book.search_line("黒ごま油") == ["[黒胡麻オイル]"]
  expect book.search_line("ごま油") == []
}

test "even a name of one character is swapped inside another, unless two rows have it" {
  expect Cookbook(pantry, ["好きな酢と茄子"]).search("なす") == ["好き[な酢]と[茄子]"]
  expect Cookbook(pantry, ["好きな酢となす"]).search("酢") == []

  site = Tables { ..pantry, ingredients: pantry.ingredients + [["す"]] }
  expect Cookbook(site, ["好きな酢と茄子"]).search("なす") == ["好きな酢と[茄子]"]
  expect Cookbook(site, ["好きな酢となす"]).search("酢") == ["好きな[酢]となす"]
}

test "a word counts in a name even inside a longer word, but not in what's swapped in" {
  row: List<Text> = if each(true, false) { ["玉ねぎ"] } else { ["玉ねぎ", "玉葱"] }
  site = listing([row], words: [["ねぎ", "葱"], ["玉ねぎ", "たまねぎ"]])
  book = Cookbook(site, ["玉葱と塩", "たまねぎと塩", "たま葱と塩"])
  expect book.search_line(each("玉ねぎ", "たまねぎ")) == ["[玉葱]と塩", "[たまねぎ]と塩"]
  expect book.search_line("ねぎ") == ["たま[葱]と塩"]
}

test "a name isn't swapped inside another of its own ingredient's" {
  expect Cookbook(listing([["ねぎ", "長ねぎ"]]), ["長長ねぎ"]).search("ねぎ") == ["長[長ねぎ]"]
}

test "a spelling that's in a row of each table is swapped by both" {
  site = listing([["ごま", "セサミ"], ["ごま油"]], words: [["ごま", "胡麻"]])
  expect Cookbook(site, ["胡麻油", "セサミ油"]).search("ごま油") == ["[胡麻油]", "[セサミ油]"]
}

test "a spelling that two rows share is swapped in, but not out" {
  site = listing([["鮭", "さけ"], ["酒", "さけ"], ["塩鮭"], ["さけ缶"]])
  book = Cookbook(site, ["塩さけ", "塩酒", "鮭缶"])
  expect book.search_line("塩鮭") == ["[塩さけ]"]
  expect book.search_line("酒") == ["塩[酒]"]
  expect book.search_line("さけ缶") == []
}

test "a spelling that two rows share only after folding isn't swapped out either" {
  book = Cookbook(listing([["ごま", "胡麻"], ["ゴマ"], ["ごま油"]]), ["胡麻油と塩"])
  expect book.search_line("ごま油") == []
  expect book.search_line("油") == ["胡麻[油]と塩"]
}

test "an ingredient doesn't gain another's name" {
  site = listing([["かき", "牡蠣"], ["干しかき"], ["干し牡蠣"]])
  name = each("干しかき", "干し牡蠣")
  expect Cookbook(site, ["干しかき", "干し牡蠣"]).search_line(name) == ["[{name}]"]
}

test "two ingredients that gain the same name stay different" {
  site = listing([["鮭", "さけ"], ["酒", "さけ"], ["甘鮭"], ["甘酒"]])
  book = Cookbook(site, ["甘鮭と甘酒と甘さけ"])
  expect book.search("甘酒") == ["甘鮭と[甘酒]と[甘さけ]"]
  expect book.search("甘さけ") == ["[甘鮭]と[甘酒]と[甘さけ]"]
}
