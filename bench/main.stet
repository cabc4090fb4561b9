// Times the index on generated recipes: 100,000 of them, or as many as the argument says.
import random
import unspaced { Index, Tables }

const pantry = """
  塩 砂糖 醤油,しょうゆ 油 玉ねぎ,たまねぎ,玉葱 卵,玉子,タマゴ 酒 みりん ごま油 にんじん,人参 バター
  ねぎ,葱,長ねぎ 豚肉 鶏もも肉 じゃがいも 牛乳 ニンニク しょうが,生姜 ごま,胡麻 トマト ミニトマト 小麦粉
  ｷｬﾍﾞﾂ 豆腐 油揚げ なす,茄子 チーズ クリームチーズ 味噌,みそ 塩昆布 いか すいか もも,桃 すもも 𩸽
  """

const actions = """
  をみじん切りにします。 を加えて中火で5分ほど炒めます。 は食べやすい大きさに切っておく。
  を入れてよく混ぜ合わせます♪ をフライパンで焼き色がつくまで焼く。 をお好みで散らして完成です！
  """

const queries: List<Text> = [
  "すもも", "クリームチーズを加えて", "玉子をフライパンで焼き色がつくまで", "たまねぎ", "ねぎ",
  "𩸽", "油", "を",
]

// Low numbers are much likelier, as common words are.
fn skewed(edit rng: random.Rng, count: Int) -> Int { rng.below(1 + rng.below(count)) }

fn random_recipe(edit rng: random.Rng, ingredients: [List<Text>], steps: [Str]) -> Text {
  // A title of random kanji gives the long tail of rare pairs that real text has.
  var text = ""
  for _ in 0..6 {
    text.push_char(Char.of(u32(0x4e00 + skewed(edit rng, 700))) else panic("a kanji is a Char"))
  }

  for _ in 0..6 + rng.below(10) {
    names = ingredients[skewed(edit rng, ingredients.size)]
    name = names[rng.below(names.size)]
    text.add("\n{name} {rng.below(30) * 10}g\n{name}{steps[rng.below(steps.size)]}")
  }

  text
}

// Returns the count that the work gives, and its best time in five tries.
fn timed(work: fn() -> Int) -> (Int, Duration) {
  var count = 0, best = 1h
  for _ in 0..5 {
    start = Clock.monotonic()
    count = work()
    best = min(best, Clock.monotonic() - start)
  }

  (count, best)
}

fn main() -> u8 {
  wanted = if Env.args() is [argument] { argument.to_int() } else { 100_000 }
  count = Size.of(wanted else -1) else {
    Log.line("the argument has to be a number of recipes")
    return 2
  }

  ingredients = pantry.words().map(row => row.split(',').map(name => "{name}"))
  steps = actions.words().list()
  var rng = random.new(1)
  recipes = List.filled_by(count, _ => random_recipe(edit rng, ingredients, steps))

  start = Clock.monotonic()
  var index = Index.new(Tables { characters: unspaced.common_characters(), ingredients })
  for recipe in recipes { _ = index.add(recipe) }
  took = Clock.monotonic() - start
  Console.print("indexed {recipes.sum(recipe => recipe.size) / 1_000_000} MB in {took}")

  for query in queries {
    (found, best) = timed(() => index.search(query).size)
    Console.print("{query}: {found} recipes in {best}")
  }

  (found, best) = timed(() => recipes.count(recipe => recipe.contains(queries[0])))
  Console.print("{queries[0]}, by scanning unfolded text: {found} recipes in {best}")
  0
}
