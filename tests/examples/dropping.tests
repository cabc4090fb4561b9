// Which hits are dropped, for lying inside a different ingredient's name.
import unspaced { Cookbook, Tables }
import ./sites { listing, pantry }

test "a hit inside a different ingredient is dropped, however either is spelled" {
  expect Cookbook(pantry, ["玉ねぎ", "新玉葱", "たまネギを切る"]).search(each("ねぎ", "葱")) == []
}

test "a recipe that uses both is still found" {
  expect Cookbook(pantry, ["玉ねぎとねぎ", "ねぎ玉ねぎねぎ"]).search("ねぎ")
    == ["玉ねぎと[ねぎ]", "[ねぎ]玉ねぎ[ねぎ]"]
  expect Cookbook(pantry, ["醤油", "油揚げと醤油とごま油"]).search("油")
    == ["油揚げと醤油とごま[油]"]
}

test "an ingredient doesn't hide itself, under any of its names" {
  expect Cookbook(pantry, ["長ねぎ", "長葱"]).search("ねぎ") == ["[長ねぎ]", "[長葱]"]
  expect Cookbook(pantry, ["玉葱", "オニオン", "ねぎ"]).search("たまねぎ")
    == ["[玉葱]", "[オニオン]"]
}

test "a name that isn't listed, or isn't all there, hides nothing" {
  expect Cookbook(pantry, ["青ねぎ", "ごまねぎ", "白玉", "ねぎ"]).search("ねぎ")
    == ["青[ねぎ]", "ごま[ねぎ]", "[ねぎ]"]
  expect Cookbook(pantry, ["油揚", "げ"]).search("油") == ["[油]揚"]
}

test "a hit that an ingredient only overlaps is kept" {
  expect Cookbook(pantry, ["すももも"]).search("もも") == ["すも[もも]"]
  expect Cookbook(pantry, ["玉ねぎ炒め"]).search("ねぎ炒め") == ["玉[ねぎ炒め]"]
}

test "a name hides every hit inside it" {
  expect Cookbook(pantry, ["バナナナッツ"]).search("ナ") == ["バナナ[ナ]ッツ"]
}

const olive_oil = "エクストラバージンオリーブオイル"

test "a long name hides a hit at either end, or in its middle" {
  site = Tables { ingredients: [[olive_oil], ["ごま油"]] }
  query = each("エ", "エクストラ", "ジン", "オイル", "ル")
  expect Cookbook(site, [olive_oil, "{olive_oil}と{query}"]).search(query)
    == ["{olive_oil}と[{query}]"]
}

test "a name of any size hides its last character in a recipe that's waiting" {
  size = each(2, 9, 33, 49, 65, 257, 513)
  name = "辛".repeat(size - 1) + "油"
  expect Cookbook(Tables { ingredients: [[name]] }, ["{name}油"]).search("油") == ["{name}[油]"]
}

test "a name that's formed by accident hides an ingredient, since the text can't settle that" {
  site = listing([["玉ねぎ"]])
  book = Cookbook(site, ["温玉ねぎ丼と塩"])
  expect book.search_line("ねぎ") == []
  expect book.search_line("塩 -ねぎ") == ["温玉ねぎ丼と[塩]"]
}
