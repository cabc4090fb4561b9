import random
import ./folded { codes_of }

fn random_text(edit rng: random.Rng, size: Int) -> List<Code> {
  List.filled_by(size, _ => Code(rng.below(1 + rng.below(3))))
}

test "a word is found wherever it starts" (seed: u32) {
  var rng = random.new(seed), batch = Batch.new()
  batch.add(random_text(edit rng, 4))
  batch.advance()
  for _ in 0..rng.below(4) { batch.add(random_text(edit rng, rng.below(80))) }

  word = random_text(edit rng, 1 + rng.below(7))
  starts =
    List.filled_by(batch.codes.size, at => at).filter(at => batch.codes[at..].starts_with(word))
  expect batch.find(word) == starts.map(at => u32(5 + at))
}

test "a name hides the hits inside it, but not itself" {
  var batch = Batch.new()
  batch.add(codes_of("玉ねぎとねぎ"))
  ingredients = Ingredients.new([[codes_of("玉ねぎ")], [codes_of("ねぎ")]])
  hits = [(0, 2), (0, 3), (1, 3), (2, 4), (4, 6), (5, 6)].map(((start, end)) => Span {
    start: u32(start),
    end: u32(end),
  })

  expect batch.outside_names(hits, ingredients) == [hits[1], hits[3], hits[4]]
}
