import unicode

fn found(site: Tables, recipes: [Str], query: Str) -> List<Text> {
  found_by(site, recipes, index => index.search(query))
}

fn found_by_line(site: Tables, recipes: [Str], line: Str) -> List<Text> {
  found_by(site, recipes, index => index.search_line(line))
}

// Searches the recipes, and returns those that match, with their highlights in brackets.
fn found_by(site: Tables, recipes: [Str], run_search: fn(Index) -> List<Match>) -> List<Text> {
  var index = Index.new(site)
  for recipe in recipes { _ = index.add(recipe) }

  // After a long recipe, short ones wait in a batch, where they have to be found just the same.
  var later = Index.new(site)
  _ = later.add("#".repeat(64 * min(100, recipes.sum(recipe => recipe.size + 1))))
  for recipe in recipes { _ = later.add(recipe) }
  matches = run_search(index)
  expect run_search(later) == matches.map(first => Match { ..first, recipe: first.recipe + 1 })

  matches.map(each_match => {
    text = recipes[each_match.recipe]
    var marked = "", done: Size = 0
    for range in each_match.highlights {
      marked.add("{text[done..range.start]}[{text[range.start..range.end]}]")
      done = range.end
    }

    marked + text[done..]
  })
}

const kana = Tables {
  characters: [("ネ", "ね"), ("ギ", "ぎ"), ("ﾈ", "ネ"), ("ｷ", "き"), ("ｷﾞ", "ギ"), ("葱", "ねぎ")],
}

test "a word is found in any spelling, and highlighted as it was written" {
  query = each("ねぎ", "ネギ", "ﾈｷﾞ", "葱")
  expect found(kana, ["1本のねぎ", "塩", "ﾈｷﾞとネギ", "", "青葱"], query)
    == ["1本の[ねぎ]", "[ﾈｷﾞ]と[ネギ]", "青[葱]"]
}

test "a highlight is widened to whole characters" {
  expect found(kana, ["青葱を"], "ぎを") == ["青[葱を]"]
  expect found(kana, ["青葱を"], "青ね") == ["[青葱]を"]
  expect found(kana, ["本葛\u{e0100}粉"], "葛") == ["本[葛\u{e0100}]粉"]
  expect found(kana, ["a👩\u{200d}🍳b🍳"], "🍳") == ["a[👩\u{200d}🍳]b[🍳]"]
}

test "a voiced kana that the table lists isn't its plain one" {
  expect found(kana, ["ﾈｷﾞ", "ｶｷ"], "き") == ["ｶ[ｷ]"]
}

test "overlapping hits are joined, and touching ones aren't" {
  expect found(kana, ["すももも"], "もも") == ["す[ももも]"]
  expect found(kana, ["ねぎねぎ"], "ねぎ") == ["[ねぎ][ねぎ]"]
  expect found(Tables { characters: [("桃", "もも")] }, ["白桃"], "も") == ["白[桃]"]
}

test "a single character is found wherever it stands" {
  expect found(kana, ["塩", "塩と塩と塩", "𩸽の塩"], "塩")
    == ["[塩]", "[塩]と[塩]と[塩]", "𩸽の[塩]"]
}

test "a hit doesn't run into the next recipe" {
  expect found(kana, ["きつね", "ぎんなん"], each("ねぎ", "つねぎん")) == []
}

test "an empty query or index finds nothing" {
  expect found(kana, ["", "塩"], "") == []
  expect found(kana, [], "塩") == []
}

test "a recipe that doesn't fit is refused, and a shorter one can still be added" {
  var index = Index.new(kana)
  index.max_positions = 7
  expect index.add("葱") == 0
  expect index.add("葱葱") fails Full {}
  expect index.add("青葱") == 1
  expect index.add("") fails Full {}
  expect index.recipe_count() == 2
  expect index.search("青ねぎ") == [Match { recipe: 1, highlights: [Range { start: 0, end: 6 }] }]
}

const eggs = Tables {
  characters: [("タ", "た"), ("マ", "ま"), ("ゴ", "ご")],
  words: [["卵", "玉子", "タマゴ"], ["焼き", "焼", "やき"]],
}

test "each word of a query is found in each of its spellings" {
  query = each("卵焼き", "玉子やき", "たまご焼")
  expect found(eggs, ["卵焼き", "甘い玉子焼", "タマゴやき器", "卵を焼く"], query)
    == ["[卵焼き]", "甘い[玉子焼]", "[タマゴやき]器"]
}

test "a word's other spellings neither hide its characters nor add any" {
  expect found(eggs, ["玉子", "卵"], "玉") == ["[玉]子"]
  expect found(eggs, ["またまごま", "卵まぜ"], "ごま") == ["またま[ごま]"]
}

test "two words that share a spelling stay different" {
  site = Tables { words: [["鮭", "さけ"], ["酒", "さけ"]] }
  expect found(site, ["鮭と酒とさけ"], "鮭") == ["[鮭]と酒と[さけ]"]
  expect found(site, ["鮭と酒とさけ"], "さけ") == ["[鮭]と[酒]と[さけ]"]
}

test "two words that share a spelling stay different when they're ingredients too" {
  site = Tables {
    words: [["鮭", "さけ"], ["酒", "さけ"]],
    ingredients: [["さけ", "鮭", "サーモン"], ["酒", "さけ", "日本酒"], ["塩鮭", "塩さけ"]],
  }

  recipes: List<Str> = ["鮭", "サーモン", "さけ", "酒", "日本酒", "塩酒"]
  expect found(site, recipes, each("鮭", "サーモン")) == ["[鮭]", "[サーモン]", "[さけ]"]
  expect found(site, recipes, each("酒", "日本酒")) == ["[さけ]", "[酒]", "[日本酒]", "塩[酒]"]
  expect found(site, recipes, "さけ").size == recipes.size
}

test "a query with 3^60 spellings is answered" {
  recipe = "卵玉子タマゴ".repeat(20)
  expect found(eggs, [recipe, "卵".repeat(59)], "卵".repeat(60)) == ["[{recipe}]"]
}

test "an empty spelling is refused" {
  expect Index.new(Tables { words: [["卵", ""]] }) fails :empty_spelling(["卵", ""])
}

const pantry = Tables {
  characters: [("ネ", "ね"), ("ギ", "ぎ")],
  words: [["ねぎ", "葱"]],
  ingredients: [
    ["玉ネギ", "たまねぎ", "オニオン"],
    ["ねぎ", "長ねぎ"],
    ["醤油"],
    ["油揚げ"],
    ["すもも"],
    ["なす", "茄子"],
    ["酢", "す"],
    ["バナナ"],
  ],
}

test "a hit inside a different ingredient is dropped, however either is spelled" {
  expect found(pantry, ["玉ねぎ", "新玉葱", "たまネギを切る"], each("ねぎ", "葱")) == []
}

test "a recipe that uses both is still found" {
  expect found(pantry, ["玉ねぎとねぎ", "ねぎ玉ねぎねぎ"], "ねぎ")
    == ["玉ねぎと[ねぎ]", "[ねぎ]玉ねぎ[ねぎ]"]
  expect found(pantry, ["醤油", "油揚げと醤油とごま油"], "油") == ["油揚げと醤油とごま[油]"]
}

test "an ingredient doesn't hide itself, under any of its names" {
  expect found(pantry, ["長ねぎ", "長葱"], "ねぎ") == ["[長ねぎ]", "[長葱]"]
  expect found(pantry, ["玉葱", "オニオン", "ねぎ"], "たまねぎ") == ["[玉葱]", "[オニオン]"]
}

test "a name that isn't listed, or isn't all there, hides nothing" {
  expect found(pantry, ["青ねぎ", "ごまねぎ", "白玉", "ねぎ"], "ねぎ")
    == ["青[ねぎ]", "ごま[ねぎ]", "[ねぎ]"]
  expect found(pantry, ["油揚", "げ"], "油") == ["[油]揚"]
}

test "a hit that an ingredient only overlaps is kept" {
  expect found(pantry, ["すももも"], "もも") == ["すも[もも]"]
  expect found(pantry, ["玉ねぎ炒め"], "ねぎ炒め") == ["玉[ねぎ炒め]"]
}

test "a name hides every hit inside it" {
  expect found(pantry, ["バナナナッツ"], "ナ") == ["バナナ[ナ]ッツ"]
}

test "even a name of one character is swapped inside another, unless two rows have it" {
  expect found(pantry, ["好きな酢と茄子"], "なす") == ["好き[な酢]と[茄子]"]
  expect found(pantry, ["好きな酢となす"], "酢") == []

  site = Tables { ..pantry, ingredients: pantry.ingredients + [["す"]] }
  expect found(site, ["好きな酢と茄子"], "なす") == ["好きな酢と[茄子]"]
  expect found(site, ["好きな酢となす"], "酢") == ["好きな[酢]となす"]
}

// A search copies a row once for each time that the row has the query.
test "a row keeps each spelling once, however often it's listed or respelled" {
  row: List<Text> = ["ねぎ", "ネギ", "ねぶか", "根深"]
  index = Index.new(Tables { ..kana, words: [row], ingredients: [row] })
  expect index.vocabulary.rows.map(kept => kept.size) == [3, 3]
}

test "the common table folds kana, widths, voicing marks, capitals and units" {
  site = Tables { characters: common_characters() }
  expect found(site, ["パン", "ﾊﾟﾝ", "ハ\u{309a}ン", "は\u{309a}ん", "ハン", "ﾊﾞﾝ"], "ぱん")
    == ["[パン]", "[ﾊﾟﾝ]", "[ハ\u{309a}ン]", "[は\u{309a}ん]"]
  expect found(site, ["ﾊﾞﾀｰ１０㌘"], "バター10グラム") == ["[ﾊﾞﾀｰ１０㌘]"]
  expect found(site, ["水　１～２㎖", "水 1〜2ＭＬ"], "水 1~2mL")
    == ["[水　１～２㎖]", "[水 1〜2ＭＬ]"]
}

test "with the common table, each kana finds itself in every form, and no other kana" {
  hiragana =
    "あいうえおかきくけこさしすせそたちつてとなにぬねのはひふへほまみむめもやゆよらりるれろわをん"
      + "ぁぃぅぇぉゃゅょっゔがぎぐげござじずぜぞだぢづでどばびぶべぼぱぴぷぺぽ"
  half_width = "ｱｲｳｴｵｶｷｸｹｺｻｼｽｾｿﾀﾁﾂﾃﾄﾅﾆﾇﾈﾉﾊﾋﾌﾍﾎﾏﾐﾑﾒﾓﾔﾕﾖﾗﾘﾙﾚﾛﾜｦﾝ"
    + "ｧｨｩｪｫｬｭｮｯｳﾞｶﾞｷﾞｸﾞｹﾞｺﾞｻﾞｼﾞｽﾞｾﾞｿﾞﾀﾞﾁﾞﾂﾞﾃﾞﾄﾞﾊﾞﾋﾞﾌﾞﾍﾞﾎﾞﾊﾟﾋﾟﾌﾟﾍﾟﾎﾟ"
  katakana = unicode.nfkc(half_width)
  forms = [hiragana, katakana, half_width, unicode.nfd(hiragana), unicode.nfd(katakana)]

  var index = Index.new(Tables { characters: common_characters() })
  for form in forms { _ = index.add(form) }

  kana_of_each = forms.map(form => unicode.graphemes(form).map(one => "{one}"))
  for at, query in kana_of_each[0] {
    highlighted = index.search(query).flat_map(each_match => {
      each_match.highlights.map(range => "{forms[each_match.recipe][range.start..range.end]}")
    })

    expect highlighted == kana_of_each.map(all => all[at])
  }
}

test "a voiced kana is still itself when a stray mark follows it" {
  site = Tables { characters: common_characters() }
  recipes: List<Str> = ["ネギ\u{fe0f}", "ﾈｷﾞ\u{fe0f}", "ねき\u{3099}\u{200d}", "ﾈｷﾞﾞ"]
  expect found(site, recipes, each("ねぎ", "ﾈｷﾞ")) == recipes.map(recipe => "[{recipe}]")
  expect found(site, recipes, "ｷﾞ").size == recipes.size
  expect found(site, recipes, "き") == []
}

const olive_oil = "エクストラバージンオリーブオイル"

test "a long name hides a hit at either end, or in its middle" {
  site = Tables { ingredients: [[olive_oil], ["ごま油"]] }
  query = each("エ", "エクストラ", "ジン", "オイル", "ル")
  expect found(site, [olive_oil, "{olive_oil}と{query}"], query) == ["{olive_oil}と[{query}]"]
}

test "a name of any size hides its last character in a recipe that's waiting" {
  size = each(2, 9, 33, 49, 65, 257, 513)
  name = "辛".repeat(size - 1) + "油"
  var index = Index.new(Tables { ingredients: [[name]] })
  _ = index.add("#".repeat(64 * (size + 4)))
  _ = index.add("{name}油")
  expect index.corpus.waiting.codes.size == size + 2
  expect index.search("油")
    == [Match { recipe: 1, highlights: [Range { start: name.size, end: name.size + 3 }] }]
}

const grocery_names = """
  鶏肉,とり肉 なす,茄子 肉 豚肉 鶏もも肉 鶏むね肉 ねぎ 玉ねぎ 長ねぎ トマト ミニトマト トマトケチャップ
  卵 うずらの卵 魚 鮭 酒 料理酒
  """

const grocery = Tables {
  characters: common_characters(),
  words: [["ねぎ", "葱"], ["卵", "玉子"], ["鮭", "さけ"], ["酒", "さけ"]],
  ingredients: grocery_names.words().map(row => row.split(',').map(name => "{name}")),
}

const grocery_kinds: List<KindsRow> = [
  ("肉", ["鶏肉", "豚肉"]),
  ("鶏肉", ["鶏もも肉", "鶏むね肉"]),
  ("ねぎ", ["長ねぎ"]),
  ("トマト", ["ミニトマト"]),
  ("卵", ["うずらの卵"]),
  ("魚", ["鮭"]),
  ("酒", ["料理酒"]),
]

// Returns why the grocery's kinds are refused with this further row, if they are.
fn fault_with(row: KindsRow) -> BadKinds? {
  _ = Index.with_kinds(grocery, grocery_kinds + [row]) catch BadKinds(fault) { return fault }
  none
}

test "a row of kinds may use any spelling of an ingredient, repeat a kind, or have none" {
  expect fault_with(("トリ肉", ["ﾅｽ", "玉葱", "玉子"])) is none
  expect fault_with(("肉", ["鶏もも肉", "鶏もも肉"])) is none
  expect fault_with(("肉", [])) is none
  expect fault_with(("鮭", ["酒"])) is none
}

test "a row of kinds is refused if a name in it isn't an ingredient's" {
  name: Text = each("牛肉", "鶏肉炒め", "鶏", "")
  row: KindsRow = if each(true, false) { ("肉", ["豚肉", name]) } else { (name, []) }
  expect fault_with(row) == :unlisted_name(name, row)
}

test "a word can't be a kind, even if it shares a spelling with an ingredient" {
  site = Tables { words: [["鮭", "さけ"], ["酒", "さけ"]], ingredients: [["魚"], ["鮭"]] }
  expect Index.with_kinds(site, [("魚", ["酒"])]) fails BadKinds.unlisted_name("酒", _)
}

test "a circle of kinds is refused, by a row that's part of it" {
  expect fault_with(("ねぎ", ["葱"])) == :kind_of_itself(("ねぎ", ["葱"]))
  expect fault_with(("料理酒", ["さけ"])) is :kind_of_itself(("料理酒" | "酒", _))
  expect fault_with(("鶏もも肉", ["とり肉"])) is :kind_of_itself(("鶏もも肉" | "鶏肉", _))
}

test "a refused table of kinds says which row is at fault" {
  expect fault_with(("肉", ["牛肉"])).map(fault => "{fault}")
    == `"牛肉" in the row ("肉", ["牛肉"]) isn't a listed ingredient`
  expect fault_with(("ねぎ", ["葱"])).map(fault => "{fault}")
    == `the row ("ねぎ", ["葱"]) makes an ingredient a kind of itself`
}

// This stops building if Tables gains a field, BadTable a case, or Index.new a failure.
test "a program from before kinds can still name all of Tables and BadTable" {
  Tables { characters, words, ingredients } = Tables { words: [[""]] }
  var is_refused = false
  _ = Index.new(Tables { characters, words, ingredients }) catch fault {
    is_refused = match fault {
      :not_one_character(_) | :empty_replacement(_) | :endless_replacement(_) => false
      :empty_spelling(_) => true
    }
  }

  expect is_refused
}

const dinners: List<Text> = [
  "鶏もも肉と玉ねぎと玉子",
  "鶏むね肉と長葱",
  "豚肉とﾅｽと料理酒",
  "豚肉と茄子とうずらの卵",
  "とり肉のトマトケチャップ炒め",
  "鮭とミニトマトとバター",
]

fn dinner_index(kinds: [KindsRow] = grocery_kinds) -> Index {
  var index = Index.with_kinds(grocery, kinds)
  for recipe in dinners { _ = index.add(recipe) }
  index
}

// Returns the number of each dinner that the line finds, and then its highlights in brackets.
fn answer(line: Str, kinds: [KindsRow] = grocery_kinds) -> List<Text> {
  matches = dinner_index(kinds).search_line(line)

  // After a long recipe, the dinners wait in a batch, where they have to be found just the same.
  var later = Index.with_kinds(grocery, kinds)
  _ = later.add("#".repeat(6400))
  for recipe in dinners { _ = later.add(recipe) }
  expect later.corpus.waiting.start == 6401
  expect later.search_line(line) == matches.map(one => Match { ..one, recipe: one.recipe + 1 })

  matches.map(one => {
    marked = one.highlights.map(range => " [{dinners[one.recipe][range.start..range.end]}]")
    "{one.recipe}{marked.join("")}"
  })
}

fn bytes_of(line: Str) -> List<Text> {
  dinner_index().search_line(line).map(one => {
    one.highlights.map(range => "{range.start}..{range.end}").join(" ")
  })
}

test "a line finds the recipes that have all its terms, whatever their order, repeats and spaces" {
  line = each("豚肉 なす", "\u{3000}なす\t豚肉  ナス\n")
  expect answer(line) == ["2 [豚肉] [ﾅｽ]", "3 [豚肉] [茄子]"]
  expect bytes_of(line) == ["0..6 9..15", "0..6 9..15"]
}

test "a line leaves out the recipes that have an unwanted term or one of its kinds" {
  expect answer("豚肉 なす {each("-卵", "－玉子", "−卵", "ー卵")}") == ["2 [豚肉] [ﾅｽ]"]
  expect answer("肉 -卵 -酒 -トマトケチャップ") == ["1 [鶏むね肉]"]
}

test "a term finds its kinds, in any of its spellings and at any depth" {
  expect answer("トリ肉") == ["0 [鶏もも肉]", "1 [鶏むね肉]", "4 [とり肉]"]
  expect answer("トマト") == ["5 [ミニトマト]"]
  expect bytes_of("トマト") == ["6..21"]

  meat: List<Text> = ["0 [鶏もも肉]", "1 [鶏むね肉]", "2 [豚肉]", "3 [豚肉]", "4 [とり肉]"]
  expect answer("肉") == meat
  expect answer("肉", grocery_kinds + [("肉", ["鶏もも肉"])]) == meat
}

test "kinds work one way, and only for a whole term" {
  expect answer("鶏もも肉") == ["0 [鶏もも肉]"]
  expect answer("鶏肉と") == []
}

test "the phrase search ignores spaces, signs and kinds" {
  expect dinner_index().search(each("豚肉 なす", "豚肉 -卵", "トマト", "肉")) == []
}

test "a line needs no table of kinds" {
  var index = Index.new(grocery)
  for recipe in dinners { _ = index.add(recipe) }
  expect index.search_line("豚肉 -卵") == index.search("豚肉")
  expect index.search_line("トマト") == []
}

test "an unwanted term's hits are dropped, and its kinds found, as a wanted one's are" {
  expect answer(each("鶏肉 -ねぎ", "鶏肉 -鶏むね肉")) == ["0 [鶏もも肉]", "4 [とり肉]"]
  expect answer("鶏むね肉 -鶏肉") == []
}

test "a shared spelling has the kinds of each of its words, which stay different" {
  expect answer("魚") == ["5 [鮭]"]
  expect answer("さけ") == ["2 [料理酒]", "5 [鮭]"]
  expect answer("豚肉 -鮭") == ["2 [豚肉]", "3 [豚肉]"]
}

test "one hit can count for several terms" {
  expect answer("肉 鶏肉 とり肉 鶏もも肉") == ["0 [鶏もも肉]"]
}

test "the highlights of a line's terms are joined if they overlap, but not if they only touch" {
  expect answer("豚肉 肉と") == ["2 [豚肉と]", "3 [豚肉と]"]
  expect bytes_of("豚肉 肉と") == ["0..9", "0..9"]
  expect answer("豚肉 と -卵") == ["2 [豚肉] [と] [と]"]
  expect bytes_of("豚肉 と -卵") == ["0..6 6..9 15..18"]
}

test "a line finds nothing if it has no wanted term, or doesn't want one that it wants" {
  expect answer(each("", "  \u{3000}", "-卵", "卵 -卵")) == []
}

test "only the first sign of a longer term makes it unwanted" {
  expect answer("ー") == ["5 [ー]"]
  expect bytes_of("ー") == ["30..33"]
  expect answer("鮭 --バター") == ["5 [鮭]"]
}

fn listing(take ingredients: List<List<Text>>, take words: List<List<Text>> = []) -> Tables {
  Tables { characters: common_characters(), words, ingredients }
}

test "an ingredient's other names count inside a longer one" {
  site = listing([["ごま", "胡麻"], ["ごま油"]])
  recipes: List<Str> = ["ごま油と塩", "胡麻油と塩", "胡麻と塩"]
  name = each("ごま油", "胡麻油")
  expect found(site, recipes, name) == ["[ごま油]と塩", "[胡麻油]と塩"]
  expect found_by_line(site, recipes, name) == ["[ごま油]と塩", "[胡麻油]と塩"]
  expect found_by_line(site, recipes, "ごま") == ["[胡麻]と塩"]
  expect found_by_line(site, recipes, "油") == []
  expect found_by_line(site, recipes, "塩 -{name}") == ["胡麻と[塩]"]
}

test "several parts of a name can be swapped at once" {
  site = listing([["ごま", "胡麻"], ["ごま油"], ["黒ごま油"], ["油", "オイル"]])
  expect found_by_line(site, ["黒胡麻オイル"], "黒ごま油") == ["[黒胡麻オイル]"]
  expect found_by_line(site, ["黒胡麻オイル"], "ごま油") == []
}

test "a word counts in a name even inside a longer word, but not in what's swapped in" {
  row: List<Text> = if each(true, false) { ["玉ねぎ"] } else { ["玉ねぎ", "玉葱"] }
  site = listing([row], words: [["ねぎ", "葱"], ["玉ねぎ", "たまねぎ"]])
  recipes: List<Str> = ["玉葱と塩", "たまねぎと塩", "たま葱と塩"]
  expect found_by_line(site, recipes, each("玉ねぎ", "たまねぎ"))
    == ["[玉葱]と塩", "[たまねぎ]と塩"]
  expect found_by_line(site, recipes, "ねぎ") == ["たま[葱]と塩"]
}

test "a spelling that two rows share is swapped in, but not out" {
  site = listing([["鮭", "さけ"], ["酒", "さけ"], ["塩鮭"], ["さけ缶"]])
  recipes: List<Str> = ["塩さけ", "塩酒", "鮭缶"]
  expect found_by_line(site, recipes, "塩鮭") == ["[塩さけ]"]
  expect found_by_line(site, recipes, "酒") == ["塩[酒]"]
  expect found_by_line(site, recipes, "さけ缶") == []
}

test "an ingredient doesn't gain another's name" {
  site = listing([["かき", "牡蠣"], ["干しかき"], ["干し牡蠣"]])
  name = each("干しかき", "干し牡蠣")
  expect found_by_line(site, ["干しかき", "干し牡蠣"], name) == ["[{name}]"]
}

test "a gained name counts in the table of kinds" {
  site = listing([["ごま", "胡麻"], ["ごま油"], ["油"], ["ラー油"]])
  var index = Index.with_kinds(site, [("油", ["胡麻油"]), (each("ごま油", "胡麻油"), ["ラー油"])])
  for recipe in ["ごま油", "胡麻油", "ラー油", "胡麻"] { _ = index.add(recipe) }
  expect index.search_line(each("油", "ごま油", "胡麻油")).map(one => one.recipe) == [0, 1, 2]
}

test "a name isn't swapped inside another of its own ingredient's" {
  expect found(listing([["ねぎ", "長ねぎ"]]), ["長長ねぎ"], "ねぎ") == ["長[長ねぎ]"]
}

test "a spelling that's in a row of each table is swapped by both" {
  site = listing([["ごま", "セサミ"], ["ごま油"]], words: [["ごま", "胡麻"]])
  expect found(site, ["胡麻油", "セサミ油"], "ごま油") == ["[胡麻油]", "[セサミ油]"]
}

test "two ingredients that gain the same name stay different" {
  site = listing([["鮭", "さけ"], ["酒", "さけ"], ["甘鮭"], ["甘酒"]])
  expect found(site, ["甘鮭と甘酒と甘さけ"], "甘酒") == ["甘鮭と[甘酒]と[甘さけ]"]
  expect found(site, ["甘鮭と甘酒と甘さけ"], "甘さけ") == ["[甘鮭]と[甘酒]と[甘さけ]"]
}

const salted: List<Str> = ["塩と卵", "塩と乳", "塩だけ"]

test "a sign holds for the terms after a comma" {
  line = each("塩 -卵、乳", "塩、-卵,-乳", "塩 -卵，，乳", "塩 -卵､乳")
  expect found_by_line(listing([]), salted, line) == ["[塩]だけ"]
}

test "a stray comma or another kind of dash still leaves out, and a space ends that" {
  line = each("塩 -卵、", "塩 ｰ卵", "塩 —卵", "-卵、 塩")
  expect found_by_line(listing([]), salted + ["カレー卵と塩"], line) == ["[塩]と乳", "[塩]だけ"]
}

test "a comma splits a line, but not a phrase" {
  expect found_by_line(listing([]), salted, "塩、卵") == ["[塩]と[卵]"]
  expect found_by_line(listing([]), salted, each("-卵、塩", "、")) == []
  expect found(listing([]), salted, "塩、卵") == []
}

test "other slips leave nothing out" {
  expect found_by_line(listing([]), salted, each("塩 -卵-乳", "塩 --卵"))
    == ["[塩]と卵", "[塩]と乳", "[塩]だけ"]
  expect found_by_line(listing([]), salted + ["塩1-2gと卵"], each("塩 - 卵", "塩 -、卵"))
    == ["[塩]1[-]2gと[卵]"]
}

fn oily(line: Str) -> List<Text> {
  site = listing([["オリーブオイル", "オリーブ オイル"], ["塩こしょう", "塩、こしょう"]])
  recipes: List<Str> = [
    "オリーブ オイルと卵",
    "オリーブオイルと卵",
    "オイルとオリーブと卵",
    "卵に塩、こしょう",
  ]
  found_by_line(site, recipes, line)
}

test "terms that spell a listed name, with just what's between them, are one term" {
  expect oily(each("オリーブ オイル", "ｵﾘｰﾌﾞ\u{3000}ｵｲﾙ"))
    == ["[オリーブ オイル]と卵", "[オリーブオイル]と卵"]
  expect oily(each("オイル オリーブ", "オリーブ  オイル")) == ["[オイル]と[オリーブ]と卵"]
  expect oily("塩、こしょう") == ["卵に[塩、こしょう]"]
}

test "a sign applies to all of such a name, and holds past the spaces in it" {
  expect oily("卵 -オリーブ オイル") == ["オイルとオリーブと[卵]", "[卵]に塩、こしょう"]
  expect oily("卵 -オリーブ オイル、塩、こしょう") == ["オイルとオリーブと[卵]"]
}

test "the longest such name is taken, from the left" {
  site = listing([["olive oil"], ["olive oil spray"], ["oil spray"]])
  recipes: List<Str> = ["olive oil spray", "olive oil and spray"]
  expect found_by_line(site, recipes, "olive oil spray") == ["[olive oil spray]"]
  expect found_by_line(site, recipes, "spray olive oil") == ["[olive oil] and [spray]"]
}

test "such a name can be a gained one, and have kinds" {
  site = listing([["ごま", "胡麻"], ["ごま オイル"], ["ラー油"]])
  var index = Index.with_kinds(site, [("ごま オイル", ["ラー油"])])
  for recipe in ["ごま オイル", "ラー油", "胡麻とオイル"] { _ = index.add(recipe) }
  expect index.search_line("胡麻 オイル").map(one => one.recipe) == [0, 1]
}

test "such a name can be typed even if it begins with a sign, or ends with a space" {
  site = listing([["-196 レモン"], ["ポン 酢 "]])
  recipes: List<Str> = ["-196 レモンと氷", "レモンと氷", "ポン 酢 少々"]
  expect found_by_line(site, recipes, "-196 レモン") == ["[-196 レモン]と氷"]
  expect found_by_line(site, recipes, "氷 -196 レモン") == ["[-196 レモン]と[氷]"]
  expect found_by_line(site, recipes, "氷 --196 レモン") == ["レモンと[氷]"]
  expect found_by_line(site, recipes, "ポン 酢 ") == ["[ポン 酢 ]少々"]
}

test "a name that's formed by accident hides an ingredient, since the text can't settle that" {
  site = listing([["玉ねぎ"]])
  expect found_by_line(site, ["温玉ねぎ丼と塩"], "ねぎ") == []
  expect found_by_line(site, ["温玉ねぎ丼と塩"], "塩 -ねぎ") == ["温玉ねぎ丼と[塩]"]
}
