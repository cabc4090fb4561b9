test "a line is split at spaces, tabs and line breaks, however many there are" {
  gap = each(" ", "\u{3000}", "\t", "\n", "\r\n", "\r", "\u{b}\u{c}\u{85}\u{2028}\u{2029}", "  \t")
  expect terms_of("豚肉{gap}なす") == Terms { wanted: ["豚肉", "なす"] }
  expect terms_of("{gap}-卵{gap}なす{gap}") == Terms { wanted: ["なす"], unwanted: ["卵"] }
  expect terms_of(gap) == Terms {}
}

test "a line is split at commas, and a sign holds until there's a space between two terms" {
  comma = each("、", "､", "，", ",", ",、")
  expect terms_of("{comma}塩{comma}-卵{comma}乳{comma}-酒{comma}-{comma}")
    == Terms { wanted: ["塩"], unwanted: ["卵", "乳", "酒", "-"] }

  gap = each("{comma} ", "\t{comma}", "{comma}\n{comma}")
  expect terms_of("-卵{gap}乳{comma}塩") == Terms { wanted: ["乳", "塩"], unwanted: ["卵"] }
}

test "no other space or punctuation splits a line" {
  line = "豚肉{each("\u{a0}", "\u{2003}", "\u{200b}", "。", "・", "\u{fe50}")}なす"
  expect terms_of(line) == Terms { wanted: [line] }
}

const signs: List<Char> = "-－−ーｰ\u{2010}\u{2011}\u{2012}\u{2013}\u{2014}\u{2015}".char_list()

test "one sign is taken off the start of an unwanted term" {
  sign = "{each(signs)}"
  expect terms_of("{sign}卵 {sign}{sign}卵 {sign}{sign}")
    == Terms { unwanted: ["卵", "{sign}卵", sign] }
}

test "a sign that's alone or later in a term is an ordinary character, and so are other dashes" {
  sign = "{each(signs)}"
  expect terms_of("{sign} バタ{sign} ─卵 ﹣卵 {sign}、卵")
    == Terms { wanted: [sign, "バタ{sign}", "─卵", "﹣卵", sign, "卵"] }
}
