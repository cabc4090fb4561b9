import random
import ./folded { codes_of }
import ./spans { Span }

type Indexed { pairs: PairIndex = PairIndex.new(), starts: List<u32> = [0] }

fn Indexed.add(edit self, text: [Code]) {
  start = @starts[@starts.size - 1]
  @pairs.add(text.list() + [end_mark], start)
  @starts.push(start + u32(text.size + 1))
}

// Each occurrence, as its text's number and its offset there.
fn Indexed.places(self, word: [Code]) -> List<(Int, Int)> {
  whole = Span { start: 0, end: @starts[@starts.size - 1] }
  @pairs.look_up(word).starts_in(whole).map(position => {
    text = @starts.partition_point(start => start <= position) - 1
    (text, Int(position - @starts[text]))
  })
}

fn places(texts: [Str], word: Str) -> List<(Int, Int)> {
  var index = Indexed {}
  for text in texts { index.add(codes_of(text)) }
  index.places(codes_of(word))
}

test places {
  ["ねぎと玉ねぎ", "", "長ねぎ"], "ねぎ" => [(0, 0), (0, 4), (2, 1)]
  ["ねぎと玉ねぎ"], "と玉ねぎ"           => [(0, 2)]
  ["すもももも"], "ももも"               => [(0, 1), (0, 2)]
  ["ねぎ"], "ねぎま"                     => []
  [], "塩"                               => []
}

test "a single character is found at the end of a text, and as a whole text" {
  expect places(["塩と塩", "塩", "岩塩"], "塩") == [(0, 0), (0, 2), (1, 0), (2, 1)]
}

test "a word doesn't run into the next text, even if the pair across them isn't looked up" {
  expect places(["あい", "うえ", "いういういう"], "あいうえ") == []
}

test "the rarest pair may come too early for the word to fit before it" {
  expect places(["いうあいあいあいう"], "あいう") == [(0, 6)]
}

// The letters are unevenly likely, so that some lists fill many blocks and others none.
fn random_text(edit rng: random.Rng, size: Int) -> List<Code> {
  letters = codes_of("ああああああいいいう\u{10ffff}")
  List.filled_by(size, _ => letters[rng.below(letters.size)])
}

test "finding agrees with a scan" (seed: u32) {
  var rng = random.new(seed), index = Indexed {}
  texts = List.filled_by(rng.below(60), _ => random_text(edit rng, rng.below(80)))
  for text in texts { index.add(text) }

  for size in 1..=7 {
    word = random_text(edit rng, size)
    var expected = List<(Int, Int)>()
    for number, text in texts {
      for at in 0..text.size {
        if text[at..].starts_with(word) { expected.push((number, at)) }
      }
    }

    expect index.places(word) == expected
  }
}

test "no pair is lost where one core's share of a text ends" {
  var index = Indexed {}
  size = deal_size + each(-1, 0, 1, 2)
  index.add(codes_of("あ".repeat(size)))
  expect index.places(codes_of("あ")) == List.filled_by(size, at => (0, at))
}
