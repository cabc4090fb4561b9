// Answers each argument as the line from a search box, or some sample lines if there are none.
import unspaced { Index, KindsRow, Range, Tables }

const recipes: List<Text> = [
  "肉じゃが：牛肉とじゃがいもと玉ねぎを醤油で煮る",
  "親子丼：鶏肉と玉葱を玉子でとじて、ﾈｷﾞを散らす",
  "チャーハン：ごま油で長ねぎと卵とご飯を炒める",
  "味噌汁：タマネギと油揚げを煮て、仕上げに葱",
]

const sample_lines: List<Text> = ["ねぎ", "ねぎ タマゴ", "肉 たまねぎ -卵", "油"]

const kinds: List<KindsRow> = [("肉", ["牛肉", "鶏肉"]), ("ねぎ", ["長ねぎ"])]

fn site_tables() -> Tables {
  Tables {
    characters: unspaced.common_characters() + [("醬", "醤")],
    words: [["ねぎ", "葱"], ["卵", "玉子", "たまご"]],
    ingredients: [
      ["玉ねぎ", "たまねぎ"],
      ["ねぎ"],
      ["長ねぎ"],
      ["醤油", "しょうゆ"],
      ["油揚げ"],
      ["肉"],
      ["牛肉"],
      ["鶏肉"],
    ],
  }
}

fn highlighted(text: Str, highlights: [Range]) -> Text {
  var marked = "", done: Size = 0
  for range in highlights {
    marked.add("{text[done..range.start]}【{text[range.start..range.end]}】")
    done = range.end
  }

  marked + text[done..]
}

fn main() {
  var index = Index.with_kinds(site_tables(), kinds)
  for recipe in recipes { _ = index.add(recipe) }

  arguments = Env.args().map(argument => "{argument}")
  lines = if arguments.is_empty() { sample_lines } else { arguments }
  for line in lines {
    matches = index.search_line(line)
    Console.print("{line}: {matches.size.with_noun("recipe", "recipes")}")
    for found in matches {
      Console.print("  {highlighted(recipes[found.recipe], found.highlights)}")
    }
  }
}
