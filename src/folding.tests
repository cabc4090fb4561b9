import ./folded { ShortSize, codes_of, long }

fn folded_text(rows: [(Text, Text)], text: Str) -> Text {
  Folding.new(rows)
    .fold(text).codes
    .map(code => "{Char.of(code) else panic("not a code point")}")
    .join("")
}

test "only what the table lists is folded" {
  expect folded_text([], "ネギＡｶﾞ") == "ネギＡｶﾞ"
  expect folded_text([("ネ", "ね"), ("ギ", "ぎ")], "玉ネギとニラ") == "玉ねぎとニラ"
}

test "a character keeps its original size, whether it shrinks or grows" {
  folded = Folding.new([("ｶﾞ", "が"), ("葱", "ねぎ")]).fold("aｶﾞ葱𩸽\r\n")
  expect folded.codes == codes_of("aがねぎ𩸽\r\n")
  expect folded.sizes == [1, 6, 3, 0, 4, 2, 0]
}

test "a row for a whole character comes before those for its code points" {
  expect folded_text([("ｶ", "か"), ("ｶﾞ", "が")], "ｶｶﾞｶﾟ") == "かがかﾟ"
}

test "the longest listed piece of a character comes first, in a replacement too" {
  rows: List<(Text, Text)> = [("蛾", "ｶﾞﾟ"), ("ｶ", "か"), ("ｶﾞ", "が"), ("ﾟ", "。")]
  expect folded_text(rows, "ｶﾞﾟ蛾ｶﾟﾞ") == "が。が。か。ﾞ"
  expect Folding.new([("ｶﾞ", "ｶﾞﾟ")]) fails :endless_replacement("ｶﾞ")
}

test "a replacement is folded too, in whatever order the rows come" {
  expect folded_text([("葱", "ネギ"), ("ネ", "ね"), ("ギ", "ぎ")], "葱") == "ねぎ"
  expect folded_text([("ケ", "け"), ("ヶ", "ケ")], "ヶ") == "け"
}

test "a later row overrides or cancels an earlier one" {
  expect folded_text([("a", "b"), ("a", "c")], "a") == "c"
  expect folded_text([("a", "b"), ("a", "a")], "a") == "a"
}

test "a bad row is refused" {
  expect Folding.new([("玉子", "卵")]) fails :not_one_character("玉子")
  expect Folding.new([("", "卵")]) fails :not_one_character("")
  expect Folding.new([("・", "")]) fails :empty_replacement("・")
  expect Folding.new([("a", "b"), ("b", "a")]) fails :endless_replacement("a")
  expect Folding.new([("x", "y"), ("a", "aa")]) fails :endless_replacement("a")
}

test "a row that only leads into a circle isn't blamed for it" {
  expect Folding.new([("G", "g"), ("g", "kg")]) fails :endless_replacement("g")
}

const awkward = "aカｶﾞ葱\r\n\u{3099}\u{200d}\u{600}\u{fe0f}\u{e0100}♥👩🇯🇵"

test "the shortcuts change nothing" (picks: List<u8>) {
  chars = awkward.char_list()
  text = picks.map(pick => "{chars[pick % chars.size]}").join("")
  folding = Folding.new([("カ", "か"), ("ｶ", "カ"), ("ｶﾞ", "が"), ("葱", "ねぎ"), ("\r", "a")])
  expect folding.fold(text) == Folding { ..folding, shortcuts: Shortcuts.empty() }.fold(text)

  folded = folding.fold(text)
  sizes = unicode.graphemes(text).map(character => character.size)
  expect folded.sizes.filter(size => size > 0) == sizes.map(size => ShortSize(min(size, long)))
  expect folded.long_sizes == sizes.filter(size => size >= long)
}
