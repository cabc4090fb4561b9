// Folding by a table of characters.
import unicode
import unspaced { Cookbook, Index, Tables }
import ./sites { kana }

test "a voiced kana that the table lists isn't its plain one" {
  expect Cookbook(kana, ["ﾈｷﾞ", "ｶｷ"]).search("き") == ["ｶ[ｷ]"]
}

test "the common table folds kana, widths, voicing marks, capitals and units" {
  site = Tables { characters: unspaced.common_characters() }
  expect Cookbook(site, ["パン", "ﾊﾟﾝ", "ハ\u{309a}ン", "は\u{309a}ん", "ハン", "ﾊﾞﾝ"])
      .search("ぱん")
    == ["[パン]", "[ﾊﾟﾝ]", "[ハ\u{309a}ン]", "[は\u{309a}ん]"]
  expect Cookbook(site, ["ﾊﾞﾀｰ１０㌘"]).search("バター10グラム") == ["[ﾊﾞﾀｰ１０㌘]"]
  expect Cookbook(site, ["水　１～２㎖", "水 1〜2ＭＬ"]).search("水 1~2mL")
    == ["[水　１～２㎖]", "[水 1〜2ＭＬ]"]
}

test "with the common table, each kana finds itself in every form, and no other kana" {
  hiragana =
    "あいうえおかきくけこさしすせそたちつてとなにぬねのはひふへほまみむめもやゆよらりるれろわをん"
      + "ぁぃぅぇぉゃゅょっゔがぎぐげござじずぜぞだぢづでどばびぶべぼぱぴぷぺぽ"
  half_width = "ｱｲｳｴｵｶｷｸｹｺｻｼｽｾｿﾀﾁﾂﾃﾄﾅﾆﾇﾈﾉﾊﾋﾌﾍﾎﾏﾐﾑﾒﾓﾔﾕﾖﾗﾘﾙﾚﾛﾜｦﾝ"
    + "ｧｨｩｪｫｬｭｮｯｳﾞｶﾞｷﾞｸﾞｹﾞｺﾞｻﾞｼﾞｽﾞｾﾞｿﾞﾀﾞﾁﾞﾂﾞﾃﾞﾄﾞﾊﾞﾋﾞﾌﾞﾍﾞﾎﾞﾊﾟﾋﾟﾌﾟﾍﾟﾎﾟ"
  katakana = unicode.nfkc(half_width)
  forms = [hiragana, katakana, half_width, unicode.nfd(hiragana), unicode.nfd(katakana)]

  var index = Index.new(Tables { characters: unspaced.common_characters() })
  for form in forms { _ = index.add(form) }

  kana_of_each = forms.map(form => unicode.graphemes(form).map(one => "{one}"))
  for at, query in kana_of_each[0] {
    highlighted = index.search(query).flat_map(each_match => {
      each_match.highlights.map(range => "{forms[each_match.recipe][range.start..range.end]}")
    })

    expect highlighted == kana_of_each.map(all => all[at])
  }
}

test "a voiced kana is still itself when a stray mark follows it" {
  site = Tables { characters: unspaced.common_characters() }
  recipes: List<Text> = ["ネギ\u{fe0f}", "ﾈｷﾞ\u{fe0f}", "ねき\u{3099}\u{200d}", "ﾈｷﾞﾞ"]
  book = Cookbook(site, recipes)
  expect book.search(each("ねぎ", "ﾈｷﾞ")) == recipes.map(recipe => "[{recipe}]")
  expect book.search("ｷﾞ").size == recipes.size
  expect book.search("き") == []
}
