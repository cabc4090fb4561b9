import ./common
import ./folded { codes_of }

const kana = Folding.new(common.characters() + [("\r\n", " ")])

fn read_with(names: [Str], line: Str) -> Terms {
  from line

  terms_of(line, kana, Ingredients.new([names.map(name => codes_of(name))]))
}

test "a line is split at spaces, tabs and line breaks, however many there are" {
  gap = each(" ", "\u{3000}", "\t", "\n", "\r\n", "\r", "\u{b}\u{c}\u{85}\u{2028}\u{2029}", "  \t")
  expect read_with([], "豚肉{gap}なす") == Terms { wanted: ["豚肉", "なす"] }
  expect read_with([], "{gap}-卵{gap}なす{gap}") == Terms { wanted: ["なす"], unwanted: ["卵"] }
  expect read_with([], gap) == Terms {}
}

test "a line is split at commas, and a sign holds until there's a space between two terms" {
  comma = each("、", "､", "，", ",", ",、")
  expect read_with([], "{comma}塩{comma}-卵{comma}乳{comma}-酒{comma}-{comma}")
    == Terms { wanted: ["塩"], unwanted: ["卵", "乳", "酒", "-"] }

  gap = each("{comma} ", "\t{comma}", "{comma}\n{comma}")
  expect read_with([], "-卵{gap}乳{comma}塩") == Terms { wanted: ["乳", "塩"], unwanted: ["卵"] }
}

test "no other space or punctuation splits a line" {
  line = "豚肉{each("\u{a0}", "\u{2003}", "\u{200b}", "。", "・", "\u{fe50}")}なす"
  expect read_with([], line) == Terms { wanted: [line] }
}

const signs: List<Char> = "-－−ーｰ\u{2010}\u{2011}\u{2012}\u{2013}\u{2014}\u{2015}".char_list()

test "one sign is taken off the start of an unwanted term" {
  sign = "{each(signs)}"
  expect read_with([], "{sign}卵 {sign}{sign}卵 {sign}{sign}")
    == Terms { unwanted: ["卵", "{sign}卵", sign] }
}

test "a sign that's alone or later in a term is an ordinary character, and so are other dashes" {
  sign = "{each(signs)}"
  expect read_with([], "{sign} バタ{sign} ─卵 ﹣卵 {sign}、卵")
    == Terms { wanted: [sign, "バタ{sign}", "─卵", "﹣卵", sign, "卵"] }
}

test "terms are joined if they fold to a whole name, with what's between them" {
  line = each("a b", "Ａ\u{3000}B", "a\r\nb", "a､b", "a，-b")
  expect read_with(["a b", "a、b", "a,-b"], "x {line} y") == Terms { wanted: ["x", line, "y"] }

  expect read_with(["a b"], each("a\tb", "a  b", "a,b")) == Terms { wanted: ["a", "b"] }
  expect read_with(["a b"], "xa b a bx a -b")
    == Terms { wanted: ["xa", "b", "a", "bx", "a"], unwanted: ["b"] }
}

test "the longest name is taken from the left, even if a longer one was begun or overlaps it" {
  expect read_with(["a b", "a b c d", "b c x"], "a b c x") == Terms { wanted: ["a b", "c", "x"] }
  expect read_with(["a a b"], "a a a b") == Terms { wanted: ["a", "a a b"] }
}

test "a sign is kept only as the start of a name that reaches as far as any without it" {
  expect read_with(["-a b", "a b"], "x -a b") == Terms { wanted: ["x", "-a b"] }
  expect read_with(["-a b", "a b c"], "x -a b c") == Terms { wanted: ["x"], unwanted: ["a b c"] }
  expect read_with(["-a b", "-a"], "-a c") == Terms { wanted: ["c"], unwanted: ["a"] }
}
