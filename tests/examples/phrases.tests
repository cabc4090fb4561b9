// What a phrase finds, and what's highlighted.
import unspaced { Cookbook, Tables }
import ./sites { dinners, kana }

test "a word is found in any spelling, and highlighted as it was written" {
  query = each("ねぎ", "ネギ", "ﾈｷﾞ", "葱")
  expect Cookbook(kana, ["1本のねぎ", "塩", "ﾈｷﾞとネギ", "", "青葱"]).search(query)
    == ["1本の[ねぎ]", "[ﾈｷﾞ]と[ネギ]", "青[葱]"]
}

test "a single character is found wherever it stands" {
  expect Cookbook(kana, ["塩", "塩と塩と塩", "𩸽の塩"]).search("塩")
    == ["[塩]", "[塩]と[塩]と[塩]", "𩸽の[塩]"]
}

test "a hit doesn't run into the next recipe" {
  expect Cookbook(kana, ["きつね", "ぎんなん"]).search(each("ねぎ", "つねぎん")) == []
}

test "an empty query or index finds nothing" {
  expect Cookbook(kana, ["", "塩"]).search("") == []
  expect Cookbook(kana, []).search("塩") == []
}

test "the phrase search ignores spaces, signs and kinds" {
  expect dinners.search(each("豚肉 なす", "豚肉 -卵", "トマト", "肉")) == []
}

test "a highlight is widened to whole characters" {
  expect Cookbook(kana, ["青葱を"]).search("ぎを") == ["青[葱を]"]
  expect Cookbook(kana, ["青葱を"]).search("青ね") == ["[青葱]を"]
  expect Cookbook(kana, ["本葛\u{e0100}粉"]).search("葛") == ["本[葛\u{e0100}]粉"]
  expect Cookbook(kana, ["a👩\u{200d}🍳b🍳"]).search("🍳") == ["a[👩\u{200d}🍳]b[🍳]"]
}

test "overlapping hits are joined, and touching ones aren't" {
  expect Cookbook(kana, ["すももも"]).search("もも") == ["す[ももも]"]
  expect Cookbook(kana, ["ねぎねぎ"]).search("ねぎ") == ["[ねぎ][ねぎ]"]
  expect Cookbook(Tables { characters: [("桃", "もも")] }, ["白桃"]).search("も") == ["白[桃]"]
}
