import ./folded { codes_of }
import ./lexicon { Lexicon }
import ./tables { Tables }

fn names(text: Str) -> List<Spelling> { text.words().map(name => codes_of(name)) }

test "each name is looked up once, together with those that count for the same terms" {
  lexicon = Lexicon.new(Tables { ingredients: [["a"], ["b", "B"], ["c"], ["d"], ["e"]] })
  rows: List<(Text, List<Text>)> = [("a", ["b", "c"]), ("b", ["d", "e"]), ("c", ["e"])]
  kinds = Kinds.new(rows, lexicon)
  terms = [names("a"), names("B"), names("xy")]
  expect phrases_for(terms, kinds, lexicon.vocabulary, proof_only([])) == [
    Phrase { parts: [names("x"), names("y")], terms: [2] },
    Phrase { parts: [names("a c")], terms: [0] },
    Phrase { parts: [names("b B d e")], terms: [0, 1] },
  ]
}
