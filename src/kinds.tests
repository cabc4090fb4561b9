import ./folded { codes_of }
import ./tables { Tables }

// Each name here is one letter, and a row is an ingredient and then its kinds.
fn expanded(rows: [Str], terms: Str) -> List<Spelling> {
  table_rows = rows.map(row => ("{row[..1]}", row[1..].char_list().map(kind => "{kind}")))
  lexicon = Lexicon.new(Tables { ingredients: [["a"], ["b"], ["c"], ["d"], ["e"]] })
  kinds = Kinds.new(table_rows, lexicon)
  kinds.expand(letters(terms)).keys().sorted()
}

fn letters(text: Str) -> List<Spelling> { codes_of(text).map(code => [code]) }

test "a term has its kinds at any depth, once each, and nothing more general" {
  rows: List<Str> = ["cd", "ab", "bd", "ac", "de"]
  expect expanded(rows, "a") == letters("abcde")
  expect expanded(rows, "b") == letters("bde")
  expect expanded(rows, "ecx") == letters("cdex")
}
