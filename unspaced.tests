import unicode
import ./tests/helpers { long_recipe, marked }

// A site and its recipes. Its searches return the recipes that match, with highlights in brackets.
data Cookbook { tables: Tables, recipes: List<Text>, kinds: List<KindsRow> }

fn Cookbook.new(
  take tables: Tables,
  take recipes: List<Text>,
  take kinds: List<KindsRow> = [],
) -> Cookbook {
  Cookbook { tables, recipes, kinds }
}

fn Cookbook.search(self, query: Str) -> List<Text> { @found_by(index => index.search(query)) }

fn Cookbook.search_line(self, line: Str) -> List<Text> {
  @found_by(index => index.search_line(line))
}

fn Cookbook.found_by(self, run_search: fn(Index) -> List<Match>) -> List<Text> {
  index = @index_of(@recipes)
  matches = run_search(index)

  // After a long recipe, all of these wait in a batch, where they have to be found just the same.
  positions = index.corpus.waiting.end()
  later = @index_of([long_recipe(positions)] + @recipes)
  expect later.corpus.waiting.codes.size == positions
  expect run_search(later) == matches.map(found => Match { ..found, recipe: found.recipe + 1 })

  matches.map(found => {
    text = @recipes[found.recipe]
    marked(text, found.highlights, 0, text.size)
  })
}

fn Cookbook.index_of(self, recipes: [Text]) -> Index {
  var index = if @kinds.is_empty() { Index.new(@tables) } else { Index.with_kinds(@tables, @kinds) }
  for recipe in recipes { _ = index.add(recipe) }
  index
}

const kana = Tables {
  characters: [("ネ", "ね"), ("ギ", "ぎ"), ("ﾈ", "ネ"), ("ｷ", "き"), ("ｷﾞ", "ギ"), ("葱", "ねぎ")],
}

test "a word is found in any spelling, and highlighted as it was written" {
  query = each("ねぎ", "ネギ", "ﾈｷﾞ", "葱")
  expect Cookbook(kana, ["1本のねぎ", "塩", "ﾈｷﾞとネギ", "", "青葱"]).search(query)
    == ["1本の[ねぎ]", "[ﾈｷﾞ]と[ネギ]", "青[葱]"]
}

test "a highlight is widened to whole characters" {
  expect Cookbook(kana, ["青葱を"]).search("ぎを") == ["青[葱を]"]
  expect Cookbook(kana, ["青葱を"]).search("青ね") == ["[青葱]を"]
  expect Cookbook(kana, ["本葛\u{e0100}粉"]).search("葛") == ["本[葛\u{e0100}]粉"]
  expect Cookbook(kana, ["a👩\u{200d}🍳b🍳"]).search("🍳") == ["a[👩\u{200d}🍳]b[🍳]"]
}

test "a voiced kana that the table lists isn't its plain one" {
  expect Cookbook(kana, ["ﾈｷﾞ", "ｶｷ"]).search("き") == ["ｶ[ｷ]"]
}

test "overlapping hits are joined, and touching ones aren't" {
  expect Cookbook(kana, ["すももも"]).search("もも") == ["す[ももも]"]
  expect Cookbook(kana, ["ねぎねぎ"]).search("ねぎ") == ["[ねぎ][ねぎ]"]
  expect Cookbook(Tables { characters: [("桃", "もも")] }, ["白桃"]).search("も") == ["白[桃]"]
}

test "a single character is found wherever it stands" {
  expect Cookbook(kana, ["塩", "塩と塩と塩", "𩸽の塩"]).search("塩")
    == ["[塩]", "[塩]と[塩]と[塩]", "𩸽の[塩]"]
}

test "a hit doesn't run into the next recipe" {
  expect Cookbook(kana, ["きつね", "ぎんなん"]).search(each("ねぎ", "つねぎん")) == []
}

test "an empty query or index finds nothing" {
  expect Cookbook(kana, ["", "塩"]).search("") == []
  expect Cookbook(kana, []).search("塩") == []
}

test "a recipe that doesn't fit is refused, and a shorter one can still be added" {
  var index = Index.new(kana)
  index.max_positions = 7
  expect index.add("葱") == 0
  expect index.add("葱葱") fails Full {}
  expect index.add("青葱") == 1
  expect index.add("") fails Full {}
  expect index.recipe_count() == 2
  expect index.search("青ねぎ") == [Match { recipe: 1, highlights: [Range { start: 0, end: 6 }] }]
}

const eggs = Tables {
  characters: [("タ", "た"), ("マ", "ま"), ("ゴ", "ご")],
  words: [["卵", "玉子", "タマゴ"], ["焼き", "焼", "やき"]],
}

test "each word of a query is found in each of its spellings" {
  query = each("卵焼き", "玉子やき", "たまご焼")
  expect Cookbook(eggs, ["卵焼き", "甘い玉子焼", "タマゴやき器", "卵を焼く"]).search(query)
    == ["[卵焼き]", "甘い[玉子焼]", "[タマゴやき]器"]
}

test "a word's other spellings neither hide its characters nor add any" {
  expect Cookbook(eggs, ["玉子", "卵"]).search("玉") == ["[玉]子"]
  expect Cookbook(eggs, ["またまごま", "卵まぜ"]).search("ごま") == ["またま[ごま]"]
}

test "two words that share a spelling stay different" {
  site = Tables { words: [["鮭", "さけ"], ["酒", "さけ"]] }
  book = Cookbook(site, ["鮭と酒とさけ"])
  expect book.search("鮭") == ["[鮭]と酒と[さけ]"]
  expect book.search("さけ") == ["[鮭]と[酒]と[さけ]"]
}

test "two words that share a spelling stay different when they're ingredients too" {
  site = Tables {
    words: [["鮭", "さけ"], ["酒", "さけ"]],
    ingredients: [["さけ", "鮭", "サーモン"], ["酒", "さけ", "日本酒"], ["塩鮭", "塩さけ"]],
  }

  recipes: List<Text> = ["鮭", "サーモン", "さけ", "酒", "日本酒", "塩酒"]
  book = Cookbook(site, recipes)
  expect book.search(each("鮭", "サーモン")) == ["[鮭]", "[サーモン]", "[さけ]"]
  expect book.search(each("酒", "日本酒")) == ["[さけ]", "[酒]", "[日本酒]", "塩[酒]"]
  expect book.search("さけ").size == recipes.size
}

test "a query with 3^60 spellings is answered" {
  recipe = "卵玉子タマゴ".repeat(20)
  expect Cookbook(eggs, [recipe, "卵".repeat(59)]).search("卵".repeat(60)) == ["[{recipe}]"]
}

test "an empty spelling is refused" {
  expect Index.new(Tables { words: [["卵", ""]] }) fails :empty_spelling(["卵", ""])
}

const pantry = Tables {
  characters: [("ネ", "ね"), ("ギ", "ぎ")],
  words: [["ねぎ", "葱"]],
  ingredients: [
    ["玉ネギ", "たまねぎ", "オニオン"],
    ["ねぎ", "長ねぎ"],
    ["醤油"],
    ["油揚げ"],
    ["すもも"],
    ["なす", "茄子"],
    ["酢", "す"],
    ["バナナ"],
  ],
}

test "a hit inside a different ingredient is dropped, however either is spelled" {
  expect Cookbook(pantry, ["玉ねぎ", "新玉葱", "たまネギを切る"]).search(each("ねぎ", "葱")) == []
}

test "a recipe that uses both is still found" {
  expect Cookbook(pantry, ["玉ねぎとねぎ", "ねぎ玉ねぎねぎ"]).search("ねぎ")
    == ["玉ねぎと[ねぎ]", "[ねぎ]玉ねぎ[ねぎ]"]
  expect Cookbook(pantry, ["醤油", "油揚げと醤油とごま油"]).search("油")
    == ["油揚げと醤油とごま[油]"]
}

test "an ingredient doesn't hide itself, under any of its names" {
  expect Cookbook(pantry, ["長ねぎ", "長葱"]).search("ねぎ") == ["[長ねぎ]", "[長葱]"]
  expect Cookbook(pantry, ["玉葱", "オニオン", "ねぎ"]).search("たまねぎ")
    == ["[玉葱]", "[オニオン]"]
}

test "a name that isn't listed, or isn't all there, hides nothing" {
  expect Cookbook(pantry, ["青ねぎ", "ごまねぎ", "白玉", "ねぎ"]).search("ねぎ")
    == ["青[ねぎ]", "ごま[ねぎ]", "[ねぎ]"]
  expect Cookbook(pantry, ["油揚", "げ"]).search("油") == ["[油]揚"]
}

test "a hit that an ingredient only overlaps is kept" {
  expect Cookbook(pantry, ["すももも"]).search("もも") == ["すも[もも]"]
  expect Cookbook(pantry, ["玉ねぎ炒め"]).search("ねぎ炒め") == ["玉[ねぎ炒め]"]
}

test "a name hides every hit inside it" {
  expect Cookbook(pantry, ["バナナナッツ"]).search("ナ") == ["バナナ[ナ]ッツ"]
}

test "even a name of one character is swapped inside another, unless two rows have it" {
  expect Cookbook(pantry, ["好きな酢と茄子"]).search("なす") == ["好き[な酢]と[茄子]"]
  expect Cookbook(pantry, ["好きな酢となす"]).search("酢") == []

  site = Tables { ..pantry, ingredients: pantry.ingredients + [["す"]] }
  expect Cookbook(site, ["好きな酢と茄子"]).search("なす") == ["好きな酢と[茄子]"]
  expect Cookbook(site, ["好きな酢となす"]).search("酢") == ["好きな[酢]となす"]
}

// A search copies a row once for each time that the row has the query.
test "a row keeps each spelling once, however often it's listed or respelled" {
  row: List<Text> = ["ねぎ", "ネギ", "ねぶか", "根深"]
  index = Index.new(Tables { ..kana, words: [row], ingredients: [row] })
  expect index.vocabulary.rows.map(kept => kept.size) == [3, 3]
}

test "the common table folds kana, widths, voicing marks, capitals and units" {
  site = Tables { characters: common_characters() }
  expect Cookbook(site, ["パン", "ﾊﾟﾝ", "ハ\u{309a}ン", "は\u{309a}ん", "ハン", "ﾊﾞﾝ"])
      .search("ぱん")
    == ["[パン]", "[ﾊﾟﾝ]", "[ハ\u{309a}ン]", "[は\u{309a}ん]"]
  expect Cookbook(site, ["ﾊﾞﾀｰ１０㌘"]).search("バター10グラム") == ["[ﾊﾞﾀｰ１０㌘]"]
  expect Cookbook(site, ["水　１～２㎖", "水 1〜2ＭＬ"]).search("水 1~2mL")
    == ["[水　１～２㎖]", "[水 1〜2ＭＬ]"]
}

test "with the common table, each kana finds itself in every form, and no other kana" {
  hiragana =
    "あいうえおかきくけこさしすせそたちつてとなにぬねのはひふへほまみむめもやゆよらりるれろわをん"
      + "ぁぃぅぇぉゃゅょっゔがぎぐげござじずぜぞだぢづでどばびぶべぼぱぴぷぺぽ"
  half_width = "ｱｲｳｴｵｶｷｸｹｺｻｼｽｾｿﾀﾁﾂﾃﾄﾅﾆﾇﾈﾉﾊﾋﾌﾍﾎﾏﾐﾑﾒﾓﾔﾕﾖﾗﾘﾙﾚﾛﾜｦﾝ"
    + "ｧｨｩｪｫｬｭｮｯｳﾞｶﾞｷﾞｸﾞｹﾞｺﾞｻﾞｼﾞｽﾞｾﾞｿﾞﾀﾞﾁﾞﾂﾞﾃﾞﾄﾞﾊﾞﾋﾞﾌﾞﾍﾞﾎﾞﾊﾟﾋﾟﾌﾟﾍﾟﾎﾟ"
  katakana = unicode.nfkc(half_width)
  forms = [hiragana, katakana, half_width, unicode.nfd(hiragana), unicode.nfd(katakana)]

  var index = Index.new(Tables { characters: common_characters() })
  for form in forms { _ = index.add(form) }

  kana_of_each = forms.map(form => unicode.graphemes(form).map(one => "{one}"))
  for at, query in kana_of_each[0] {
    highlighted = index.search(query).flat_map(each_match => {
      each_match.highlights.map(range => "{forms[each_match.recipe][range.start..range.end]}")
    })

    expect highlighted == kana_of_each.map(all => all[at])
  }
}

test "a voiced kana is still itself when a stray mark follows it" {
  site = Tables { characters: common_characters() }
  recipes: List<Text> = ["ネギ\u{fe0f}", "ﾈｷﾞ\u{fe0f}", "ねき\u{3099}\u{200d}", "ﾈｷﾞﾞ"]
  book = Cookbook(site, recipes)
  expect book.search(each("ねぎ", "ﾈｷﾞ")) == recipes.map(recipe => "[{recipe}]")
  expect book.search("ｷﾞ").size == recipes.size
  expect book.search("き") == []
}

const olive_oil = "エクストラバージンオリーブオイル"

test "a long name hides a hit at either end, or in its middle" {
  site = Tables { ingredients: [[olive_oil], ["ごま油"]] }
  query = each("エ", "エクストラ", "ジン", "オイル", "ル")
  expect Cookbook(site, [olive_oil, "{olive_oil}と{query}"]).search(query)
    == ["{olive_oil}と[{query}]"]
}

test "a name of any size hides its last character in a recipe that's waiting" {
  size = each(2, 9, 33, 49, 65, 257, 513)
  name = "辛".repeat(size - 1) + "油"
  expect Cookbook(Tables { ingredients: [[name]] }, ["{name}油"]).search("油") == ["{name}[油]"]
}

const grocery_names = """
  鶏肉,とり肉 なす,茄子 肉 豚肉 鶏もも肉 鶏むね肉 ねぎ 玉ねぎ 長ねぎ トマト ミニトマト トマトケチャップ
  卵 うずらの卵 魚 鮭 酒 料理酒
  """

const grocery = Tables {
  characters: common_characters(),
  words: [["ねぎ", "葱"], ["卵", "玉子"], ["鮭", "さけ"], ["酒", "さけ"]],
  ingredients: grocery_names.words().map(row => row.split(',').map(name => "{name}")),
}

const grocery_kinds: List<KindsRow> = [
  ("肉", ["鶏肉", "豚肉"]),
  ("鶏肉", ["鶏もも肉", "鶏むね肉"]),
  ("ねぎ", ["長ねぎ"]),
  ("トマト", ["ミニトマト"]),
  ("卵", ["うずらの卵"]),
  ("魚", ["鮭"]),
  ("酒", ["料理酒"]),
]

// Returns why the grocery's kinds are refused with this further row, if they are.
fn fault_with(row: KindsRow) -> BadKinds? {
  _ = Index.with_kinds(grocery, grocery_kinds + [row]) catch BadKinds(fault) { return fault }
  none
}

test "a row of kinds may use any spelling of an ingredient, repeat a kind, or have none" {
  expect fault_with(("トリ肉", ["ﾅｽ", "玉葱", "玉子"])) is none
  expect fault_with(("肉", ["鶏もも肉", "鶏もも肉"])) is none
  expect fault_with(("肉", [])) is none
  expect fault_with(("鮭", ["酒"])) is none
}

test "a row of kinds is refused if a name in it isn't an ingredient's" {
  name: Text = each("牛肉", "鶏肉炒め", "鶏", "")
  row: KindsRow = if each(true, false) { ("肉", ["豚肉", name]) } else { (name, []) }
  expect fault_with(row) == :unlisted_name(name, row)
}

test "a word can't be a kind, even if it shares a spelling with an ingredient" {
  site = Tables { words: [["鮭", "さけ"], ["酒", "さけ"]], ingredients: [["魚"], ["鮭"]] }
  expect Index.with_kinds(site, [("魚", ["酒"])]) fails BadKinds.unlisted_name("酒", _)
}

test "a circle of kinds is refused, by a row that's part of it" {
  expect fault_with(("ねぎ", ["葱"])) == :kind_of_itself(("ねぎ", ["葱"]))
  expect fault_with(("料理酒", ["さけ"])) is :kind_of_itself(("料理酒" | "酒", _))
  expect fault_with(("鶏もも肉", ["とり肉"])) is :kind_of_itself(("鶏もも肉" | "鶏肉", _))
}

test "a refused table of kinds says which row is at fault" {
  expect fault_with(("肉", ["牛肉"])).map(fault => "{fault}")
    == `"牛肉" in the row ("肉", ["牛肉"]) isn't a listed ingredient`
  expect fault_with(("ねぎ", ["葱"])).map(fault => "{fault}")
    == `the row ("ねぎ", ["葱"]) makes an ingredient a kind of itself`
}

// This stops building if Tables gains a field, BadTable a case, or Index.new a failure.
test "a program from before kinds can still name all of Tables and BadTable" {
  Tables { characters, words, ingredients } = Tables { words: [[""]] }
  var is_refused = false
  _ = Index.new(Tables { characters, words, ingredients }) catch fault {
    is_refused = match fault {
      :not_one_character(_) | :empty_replacement(_) | :endless_replacement(_) => false
      :empty_spelling(_) => true
    }
  }

  expect is_refused
}

const dinners = Cookbook(
  grocery,
  [
    "鶏もも肉と玉ねぎと玉子",
    "鶏むね肉と長葱",
    "豚肉とﾅｽと料理酒",
    "豚肉と茄子とうずらの卵",
    "とり肉のトマトケチャップ炒め",
    "鮭とミニトマトとバター",
  ],
  grocery_kinds,
)

test "a line finds the recipes that have all its terms, whatever their order, repeats and spaces" {
  line = each("豚肉 なす", "\u{3000}なす\t豚肉  ナス\n")
  expect dinners.search_line(line) == ["[豚肉]と[ﾅｽ]と料理酒", "[豚肉]と[茄子]とうずらの卵"]
}

test "a line leaves out the recipes that have an unwanted term or one of its kinds" {
  expect dinners.search_line("豚肉 なす {each("-卵", "－玉子", "−卵", "ー卵")}")
    == ["[豚肉]と[ﾅｽ]と料理酒"]
  expect dinners.search_line("肉 -卵 -酒 -トマトケチャップ") == ["[鶏むね肉]と長葱"]
}

test "a term finds its kinds, in any of its spellings and at any depth" {
  expect dinners.search_line("トリ肉")
    == ["[鶏もも肉]と玉ねぎと玉子", "[鶏むね肉]と長葱", "[とり肉]のトマトケチャップ炒め"]
  expect dinners.search_line("トマト") == ["鮭と[ミニトマト]とバター"]

  meat: List<Text> = [
    "[鶏もも肉]と玉ねぎと玉子", "[鶏むね肉]と長葱", "[豚肉]とﾅｽと料理酒",
    "[豚肉]と茄子とうずらの卵", "[とり肉]のトマトケチャップ炒め",
  ]
  expect dinners.search_line("肉") == meat
  expect Cookbook { ..dinners, kinds: grocery_kinds + [("肉", ["鶏もも肉"])] }.search_line("肉")
    == meat
}

test "kinds work one way, and only for a whole term" {
  expect dinners.search_line("鶏もも肉") == ["[鶏もも肉]と玉ねぎと玉子"]
  expect dinners.search_line("鶏肉と") == []
}

test "the phrase search ignores spaces, signs and kinds" {
  expect dinners.search(each("豚肉 なす", "豚肉 -卵", "トマト", "肉")) == []
}

test "a line needs no table of kinds" {
  book = Cookbook { ..dinners, kinds: [] }
  expect book.search_line("豚肉 -卵") == book.search("豚肉")
  expect book.search_line("トマト") == []
}

test "an unwanted term's hits are dropped, and its kinds found, as a wanted one's are" {
  expect dinners.search_line(each("鶏肉 -ねぎ", "鶏肉 -鶏むね肉"))
    == ["[鶏もも肉]と玉ねぎと玉子", "[とり肉]のトマトケチャップ炒め"]
  expect dinners.search_line("鶏むね肉 -鶏肉") == []
}

test "a shared spelling has the kinds of each of its words, which stay different" {
  expect dinners.search_line("魚") == ["[鮭]とミニトマトとバター"]
  expect dinners.search_line("さけ") == ["豚肉とﾅｽと[料理酒]", "[鮭]とミニトマトとバター"]
  expect dinners.search_line("豚肉 -鮭") == ["[豚肉]とﾅｽと料理酒", "[豚肉]と茄子とうずらの卵"]
}

test "one hit can count for several terms" {
  expect dinners.search_line("肉 鶏肉 とり肉 鶏もも肉") == ["[鶏もも肉]と玉ねぎと玉子"]
}

test "the highlights of a line's terms are joined if they overlap, but not if they only touch" {
  expect dinners.search_line("豚肉 肉と") == ["[豚肉と]ﾅｽと料理酒", "[豚肉と]茄子とうずらの卵"]
  expect dinners.search_line("豚肉 と -卵") == ["[豚肉][と]ﾅｽ[と]料理酒"]
}

test "a line finds nothing if it has no wanted term, or doesn't want one that it wants" {
  expect dinners.search_line(each("", "  \u{3000}", "-卵", "卵 -卵")) == []
}

test "only the first sign of a longer term makes it unwanted" {
  expect dinners.search_line("ー") == ["鮭とミニトマトとバタ[ー]"]
  expect dinners.search_line("鮭 --バター") == ["[鮭]とミニトマトとバター"]
}

fn listing(take ingredients: List<List<Text>>, take words: List<List<Text>> = []) -> Tables {
  Tables { characters: common_characters(), words, ingredients }
}

test "an ingredient's other names count inside a longer one" {
  site = listing([["ごま", "胡麻"], ["ごま油"]])
  book = Cookbook(site, ["ごま油と塩", "胡麻油と塩", "胡麻と塩"])
  name = each("ごま油", "胡麻油")
  expect book.search(name) == ["[ごま油]と塩", "[胡麻油]と塩"]
  expect book.search_line(name) == ["[ごま油]と塩", "[胡麻油]と塩"]
  expect book.search_line("ごま") == ["[胡麻]と塩"]
  expect book.search_line("油") == []
  expect book.search_line("塩 -{name}") == ["胡麻と[塩]"]
}

test "several parts of a name can be swapped at once" {
  site = listing([["ごま", "胡麻"], ["ごま油"], ["黒ごま油"], ["油", "オイル"]])
  book = Cookbook(site, ["黒胡麻オイル"])
  expect book.search_line("黒ごま油") == ["[黒胡麻オイル]"]
  expect book.search_line("ごま油") == []
}

test "a word counts in a name even inside a longer word, but not in what's swapped in" {
  row: List<Text> = if each(true, false) { ["玉ねぎ"] } else { ["玉ねぎ", "玉葱"] }
  site = listing([row], words: [["ねぎ", "葱"], ["玉ねぎ", "たまねぎ"]])
  book = Cookbook(site, ["玉葱と塩", "たまねぎと塩", "たま葱と塩"])
  expect book.search_line(each("玉ねぎ", "たまねぎ")) == ["[玉葱]と塩", "[たまねぎ]と塩"]
  expect book.search_line("ねぎ") == ["たま[葱]と塩"]
}

test "a spelling that two rows share is swapped in, but not out" {
  site = listing([["鮭", "さけ"], ["酒", "さけ"], ["塩鮭"], ["さけ缶"]])
  book = Cookbook(site, ["塩さけ", "塩酒", "鮭缶"])
  expect book.search_line("塩鮭") == ["[塩さけ]"]
  expect book.search_line("酒") == ["塩[酒]"]
  expect book.search_line("さけ缶") == []
}

test "an ingredient doesn't gain another's name" {
  site = listing([["かき", "牡蠣"], ["干しかき"], ["干し牡蠣"]])
  name = each("干しかき", "干し牡蠣")
  expect Cookbook(site, ["干しかき", "干し牡蠣"]).search_line(name) == ["[{name}]"]
}

test "a gained name counts in the table of kinds" {
  site = listing([["ごま", "胡麻"], ["ごま油"], ["油"], ["ラー油"]])
  kinds: List<KindsRow> = [("油", ["胡麻油"]), (each("ごま油", "胡麻油"), ["ラー油"])]
  book = Cookbook(site, ["ごま油", "胡麻油", "ラー油", "胡麻"], kinds)
  expect book.search_line(each("油", "ごま油", "胡麻油")) == ["[ごま油]", "[胡麻油]", "[ラー油]"]
}

test "a name isn't swapped inside another of its own ingredient's" {
  expect Cookbook(listing([["ねぎ", "長ねぎ"]]), ["長長ねぎ"]).search("ねぎ") == ["長[長ねぎ]"]
}

test "a spelling that's in a row of each table is swapped by both" {
  site = listing([["ごま", "セサミ"], ["ごま油"]], words: [["ごま", "胡麻"]])
  expect Cookbook(site, ["胡麻油", "セサミ油"]).search("ごま油") == ["[胡麻油]", "[セサミ油]"]
}

test "two ingredients that gain the same name stay different" {
  site = listing([["鮭", "さけ"], ["酒", "さけ"], ["甘鮭"], ["甘酒"]])
  book = Cookbook(site, ["甘鮭と甘酒と甘さけ"])
  expect book.search("甘酒") == ["甘鮭と[甘酒]と[甘さけ]"]
  expect book.search("甘さけ") == ["[甘鮭]と[甘酒]と[甘さけ]"]
}

const salted: List<Text> = ["塩と卵", "塩と乳", "塩だけ"]

test "a sign holds for the terms after a comma" {
  line = each("塩 -卵、乳", "塩、-卵,-乳", "塩 -卵，，乳", "塩 -卵､乳")
  expect Cookbook(listing([]), salted).search_line(line) == ["[塩]だけ"]
}

test "a stray comma or another kind of dash still leaves out, and a space ends that" {
  line = each("塩 -卵、", "塩 ｰ卵", "塩 —卵", "-卵、 塩")
  expect Cookbook(listing([]), salted + ["カレー卵と塩"]).search_line(line)
    == ["[塩]と乳", "[塩]だけ"]
}

test "a comma splits a line, but not a phrase" {
  book = Cookbook(listing([]), salted)
  expect book.search_line("塩、卵") == ["[塩]と[卵]"]
  expect book.search_line(each("-卵、塩", "、")) == []
  expect book.search("塩、卵") == []
}

test "other slips leave nothing out" {
  expect Cookbook(listing([]), salted).search_line(each("塩 -卵-乳", "塩 --卵"))
    == ["[塩]と卵", "[塩]と乳", "[塩]だけ"]
  expect Cookbook(listing([]), salted + ["塩1-2gと卵"]).search_line(each("塩 - 卵", "塩 -、卵"))
    == ["[塩]1[-]2gと[卵]"]
}

const oils = Cookbook(
  listing([["オリーブオイル", "オリーブ オイル"], ["塩こしょう", "塩、こしょう"]]),
  ["オリーブ オイルと卵", "オリーブオイルと卵", "オイルとオリーブと卵", "卵に塩、こしょう"],
)

test "terms that spell a listed name, with just what's between them, are one term" {
  expect oils.search_line(each("オリーブ オイル", "ｵﾘｰﾌﾞ\u{3000}ｵｲﾙ"))
    == ["[オリーブ オイル]と卵", "[オリーブオイル]と卵"]
  expect oils.search_line(each("オイル オリーブ", "オリーブ  オイル"))
    == ["[オイル]と[オリーブ]と卵"]
  expect oils.search_line("塩、こしょう") == ["卵に[塩、こしょう]"]
}

test "a sign applies to all of such a name, and holds past the spaces in it" {
  expect oils.search_line("卵 -オリーブ オイル") == ["オイルとオリーブと[卵]", "[卵]に塩、こしょう"]
  expect oils.search_line("卵 -オリーブ オイル、塩、こしょう") == ["オイルとオリーブと[卵]"]
}

test "the longest such name is taken, from the left" {
  site = listing([["olive oil"], ["olive oil spray"], ["oil spray"]])
  book = Cookbook(site, ["olive oil spray", "olive oil and spray"])
  expect book.search_line("olive oil spray") == ["[olive oil spray]"]
  expect book.search_line("spray olive oil") == ["[olive oil] and [spray]"]
}

test "such a name can be a gained one, and have kinds" {
  site = listing([["ごま", "胡麻"], ["ごま オイル"], ["ラー油"]])
  book = Cookbook(site, ["ごま オイル", "ラー油", "胡麻とオイル"], [("ごま オイル", ["ラー油"])])
  expect book.search_line("胡麻 オイル") == ["[ごま オイル]", "[ラー油]"]
}

test "such a name can be typed even if it begins with a sign, or ends with a space" {
  site = listing([["-196 レモン"], ["ポン 酢 "]])
  book = Cookbook(site, ["-196 レモンと氷", "レモンと氷", "ポン 酢 少々"])
  expect book.search_line("-196 レモン") == ["[-196 レモン]と氷"]
  expect book.search_line("氷 -196 レモン") == ["[-196 レモン]と[氷]"]
  expect book.search_line("氷 --196 レモン") == ["レモンと[氷]"]
  expect book.search_line("ポン 酢 ") == ["[ポン 酢 ]少々"]
}

test "a name that's formed by accident hides an ingredient, since the text can't settle that" {
  site = listing([["玉ねぎ"]])
  book = Cookbook(site, ["温玉ねぎ丼と塩"])
  expect book.search_line("ねぎ") == []
  expect book.search_line("塩 -ねぎ") == ["温玉ねぎ丼と[塩]"]
}
