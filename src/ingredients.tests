import random
import ./folded { codes_of }

fn names_in(names: [Str], text: Str) -> List<(Int, Int)> {
  ingredients = Ingredients.new([names.map(name => codes_of(name))])
  ingredients.find_in(codes_of(text) + [end_mark], 0).map(span => (Int(span.start), Int(span.end)))
}

test names_in {
  ["ねぎ", "玉ねぎ"], "玉ねぎとねぎ"         => [(0, 3), (4, 6)]
  ["鶏もも", "もも肉"], "鶏もも肉"           => [(0, 3), (1, 4)]
  ["ごま", "ごま", "ごま油揚げ"], "ごま油揚" => [(0, 2)]
  ["油", "𩸽\u{10ffff}"], "油𩸽\u{10ffff}"   => [(1, 3)]
  [], "ねぎ"                                 => []
  ["ねぎ"], ""                               => []
}

fn random_text(edit rng: random.Rng, size: Int) -> List<Code> {
  letters = codes_of("\u{0}\u{1}aaaabbcあ")
  List.filled_by(size, _ => letters[rng.below(letters.size)])
}

test "finding names agrees with a scan" (seed: u32) {
  var rng = random.new(seed)
  names = List.filled_by(rng.below(12), _ => random_text(edit rng, 2 + rng.below(4)))
  text = random_text(edit rng, round_size - 3 + rng.below(10)) + [end_mark]

  var all = List<Span>()
  for at in 0..text.size {
    for name in names {
      if text[at..].starts_with(name) {
        all.push_unique(Span { start: u32(9 + at), end: u32(9 + at + name.size) })
      }
    }
  }

  outermost = all.filter(span => {
    all.count(other => other.start <= span.start and span.end <= other.end) == 1
  })

  expect Ingredients.new([names]).find_in(text, 9) == outermost
}
