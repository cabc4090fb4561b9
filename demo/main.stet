// Searches a few recipes for each argument, or for some sample queries if there are none.
import unspaced { Index, Range, Tables }

const recipes: List<Text> = [
  "肉じゃが：牛肉とじゃがいもと玉ねぎを醤油で煮る",
  "親子丼：鶏肉と玉葱を玉子でとじて、ﾈｷﾞを散らす",
  "チャーハン：ごま油で長ねぎと卵とご飯を炒める",
  "味噌汁：タマネギと油揚げを煮て、仕上げに葱",
]

const sample_queries: List<Text> = ["ねぎ", "たまねぎ", "タマゴ", "油"]

fn site_tables() -> Tables {
  Tables {
    characters: unspaced.common_characters() + [("醬", "醤")],
    words: [["ねぎ", "葱"], ["卵", "玉子", "たまご"]],
    ingredients: [["玉ねぎ", "たまねぎ"], ["ねぎ", "長ねぎ"], ["醤油", "しょうゆ"], ["油揚げ"]],
  }
}

fn highlighted(text: Str, highlights: [Range]) -> Text {
  var marked = "", done: Size = 0
  for range in highlights {
    marked.add("{text[done..range.start]}【{text[range.start..range.end]}】")
    done = range.end
  }

  marked + text[done..]
}

fn main() {
  var index = Index.new(site_tables())
  for recipe in recipes { _ = index.add(recipe) }

  arguments = Env.args().map(argument => "{argument}")
  queries = if arguments.is_empty() { sample_queries } else { arguments }
  for query in queries {
    matches = index.search(query)
    Console.print("{query}: {matches.size.with_noun("recipe", "recipes")}")
    for found in matches {
      Console.print("  {highlighted(recipes[found.recipe], found.highlights)}")
    }
  }
}
