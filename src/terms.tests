test "a line is split at spaces, tabs and line breaks, however many there are" {
  gap = each(" ", "\u{3000}", "\t", "\n", "\r\n", "\r", "\u{b}\u{c}\u{85}\u{2028}\u{2029}", "  \t")
  expect terms_of("豚肉{gap}なす") == Terms { wanted: ["豚肉", "なす"] }
  expect terms_of("{gap}-卵{gap}なす{gap}") == Terms { wanted: ["なす"], unwanted: ["卵"] }
  expect terms_of(gap) == Terms {}
}

test "no other space splits a line" {
  line = "豚肉{each("\u{a0}", "\u{2003}", "\u{200b}", "、")}なす"
  expect terms_of(line) == Terms { wanted: [line] }
}

test "one sign is taken off the start of an unwanted term" {
  sign = each("-", "－", "−", "ー")
  expect terms_of("{sign}卵 {sign}{sign}卵 {sign}{sign}")
    == Terms { unwanted: ["卵", "{sign}卵", sign] }
}

test "a sign that's alone or later in a term is an ordinary character, and so are other dashes" {
  sign = each("-", "－", "−", "ー")
  expect terms_of("{sign} バタ{sign} ｰ卵 ‐卵")
    == Terms { wanted: [sign, "バタ{sign}", "ｰ卵", "‐卵"] }
}
