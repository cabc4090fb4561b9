import random
import ./folded { codes_of }

fn index_of(texts: [Str]) -> PairIndex {
  var index = PairIndex.new()
  for text in texts { index.add(codes_of(text)) }
  index
}

// Each occurrence, as its text's number and its offset there.
fn PairIndex.places(self, word: [Code]) -> List<(Int, Int)> {
  @find(word).map(position => {
    text = @text_at(position)
    (Int(text), Int(position - @start_of(text)))
  })
}

fn places(texts: [Str], word: Str) -> List<(Int, Int)> { index_of(texts).places(codes_of(word)) }

test places {
  ["ねぎと玉ねぎ", "", "長ねぎ"], "ねぎ" => [(0, 0), (0, 4), (2, 1)]
  ["ねぎと玉ねぎ"], "と玉ねぎ"           => [(0, 2)]
  ["すもももも"], "ももも"               => [(0, 1), (0, 2)]
  ["ねぎ"], "ねぎま"                     => []
  [], "塩"                               => []
}

test "a single character is found at the end of a text, and as a whole text" {
  expect places(["塩と塩", "塩", "岩塩"], "塩") == [(0, 0), (0, 2), (1, 0), (2, 1)]
}

test "a word doesn't run into the next text, even if the pair across them isn't looked up" {
  expect places(["あい", "うえ", "いういういう"], "あいうえ") == []
}

test "the rarest pair may come too early for the word to fit before it" {
  expect places(["いうあいあいあいう"], "あいう") == [(0, 6)]
}

// The letters are unevenly likely, so that some lists fill many blocks and others none.
fn random_text(edit rng: random.Rng, size: Int) -> List<Code> {
  letters = codes_of("ああああああいいいう\u{10ffff}")
  List.filled_by(size, _ => letters[rng.below(letters.size)])
}

test "finding agrees with a scan" (seed: u32) {
  var rng = random.new(seed), index = PairIndex.new()
  texts = List.filled_by(rng.below(60), _ => random_text(edit rng, rng.below(80)))
  for text in texts { index.add(text) }

  for size in 1..=7 {
    word = random_text(edit rng, size)
    var expected = List<(Int, Int)>()
    for number, text in texts {
      for at in 0..text.size {
        if text[at..].starts_with(word) { expected.push((number, at)) }
      }
    }

    expect index.places(word) == expected
  }
}
