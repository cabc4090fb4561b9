import ./folded { codes_of }
import ./folding { Folding }

fn names(text: Str) -> List<Spelling> { text.words().map(name => codes_of(name)) }

test "each name is looked up once, together with those that count for the same terms" {
  vocabulary = Vocabulary.new([names("b B")])
  rows: List<(Text, List<Text>)> = [("a", ["b", "c"]), ("b", ["d", "e"]), ("c", ["e"])]
  kinds = Kinds.new(rows, Set.of(names("a b B c d e")), Folding.new([]), vocabulary)
  expect phrases_for([names("a"), names("B"), names("xy")], kinds, vocabulary, proof_only([])) == [
    Phrase { parts: [names("x"), names("y")], terms: [2] },
    Phrase { parts: [names("a c")], terms: [0] },
    Phrase { parts: [names("b B d e")], terms: [0, 1] },
  ]
}
