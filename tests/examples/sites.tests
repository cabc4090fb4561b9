// The sites that examples in several files use.
import unspaced { Cookbook, KindsRow, Tables }

// A site with the common table of characters.
pub fn listing(take ingredients: List<List<Text>>, take words: List<List<Text>> = []) -> Tables {
  Tables { characters: unspaced.common_characters(), words, ingredients }
}

pub const kana = Tables {
  characters: [("ネ", "ね"), ("ギ", "ぎ"), ("ﾈ", "ネ"), ("ｷ", "き"), ("ｷﾞ", "ギ"), ("葱", "ねぎ")],
}

pub const pantry = Tables {
  characters: [("ネ", "ね"), ("ギ", "ぎ")],
  words: [["ねぎ", "葱"]],
  ingredients: [
    ["玉ネギ", "たまねぎ", "オニオン"],
    ["ねぎ", "長ねぎ"],
    ["醤油"],
    ["油揚げ"],
    ["すもも"],
    ["なす", "茄子"],
    ["酢", "す"],
    ["バナナ"],
  ],
}

const grocery_names = """
  鶏肉,とり肉 なす,茄子 肉 豚肉 鶏もも肉 鶏むね肉 ねぎ 玉ねぎ 長ねぎ トマト ミニトマト トマトケチャップ
  卵 うずらの卵 魚 鮭 酒 料理酒
  """

pub const grocery = Tables {
  characters: unspaced.common_characters(),
  words: [["ねぎ", "葱"], ["卵", "玉子"], ["鮭", "さけ"], ["酒", "さけ"]],
  ingredients: grocery_names.words().map(row => row.split(',').map(name => "{name}")),
}

pub const grocery_kinds: List<KindsRow> = [
  ("肉", ["鶏肉", "豚肉"]),
  ("鶏肉", ["鶏もも肉", "鶏むね肉"]),
  ("ねぎ", ["長ねぎ"]),
  ("トマト", ["ミニトマト"]),
  ("卵", ["うずらの卵"]),
  ("魚", ["鮭"]),
  ("酒", ["料理酒"]),
]

pub const dinners = Cookbook(
  grocery,
  [
    "鶏もも肉と玉ねぎと玉子",
    "鶏むね肉と長葱",
    "豚肉とﾅｽと料理酒",
    "豚肉と茄子とうずらの卵",
    "とり肉のトマトケチャップ炒め",
    "鮭とミニトマトとバター",
  ],
  grocery_kinds,
)
