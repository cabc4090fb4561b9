// Words that have several spellings.
import unspaced { Cookbook, Tables }

const eggs = Tables {
  characters: [("タ", "た"), ("マ", "ま"), ("ゴ", "ご")],
  words: [["卵", "玉子", "タマゴ"], ["焼き", "焼", "やき"]],
}

test "each word of a query is found in each of its spellings" {
  query = each("卵焼き", "玉子やき", "たまご焼")
  expect Cookbook(eggs, ["卵焼き", "甘い玉子焼", "タマゴやき器", "卵を焼く"]).search(query)
    == ["[卵焼き]", "甘い[玉子焼]", "[タマゴやき]器"]
}

test "a word's other spellings neither hide its characters nor add any" {
  expect Cookbook(eggs, ["玉子", "卵"]).search("玉") == ["[玉]子"]
  expect Cookbook(eggs, ["またまごま", "卵まぜ"]).search("ごま") == ["またま[ごま]"]
}

test "two words that share a spelling stay different" {
  site = Tables { words: [["鮭", "さけ"], ["酒", "さけ"]] }
  book = Cookbook(site, ["鮭と酒とさけ"])
  expect book.search("鮭") == ["[鮭]と酒と[さけ]"]
  expect book.search("さけ") == ["[鮭]と[酒]と[さけ]"]
}

test "two words that share a spelling stay different when they're ingredients too" {
  site = Tables {
    words: [["鮭", "さけ"], ["酒", "さけ"]],
    ingredients: [["さけ", "鮭", "サーモン"], ["酒", "さけ", "日本酒"], ["塩鮭", "塩さけ"]],
  }

  recipes: List<Text> = ["鮭", "サーモン", "さけ", "酒", "日本酒", "塩酒"]
  book = Cookbook(site, recipes)
  expect book.search(each("鮭", "サーモン")) == ["[鮭]", "[サーモン]", "[さけ]"]
  expect book.search(each("酒", "日本酒")) == ["[さけ]", "[酒]", "[日本酒]", "塩[酒]"]
  expect book.search("さけ").size == recipes.size
}

test "a query with 3^60 spellings is answered" {
  recipe = "卵玉子タマゴ".repeat(20)
  expect Cookbook(eggs, [recipe, "卵".repeat(59)]).search("卵".repeat(60)) == ["[{recipe}]"]
}
