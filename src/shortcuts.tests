import unicode
import ./folded { codes_of }

fn standalone_chars() -> List<Char> {
  List
    .filled_by(entry_count, code => code)
    .filter_map(code => Char.of(u32(code)))
    .filter(char => is_standalone(char))
}

test "no standalone code point joins a neighbor" {
  set_time_limit(120s)
  for char in standalone_chars() { expect unicode.grapheme_count("あ{char}{char}\n") == 4 }
}

test "every standalone code point is decoded, with its size" {
  chars = standalone_chars()
  text = chars.map(char => "{char}").join("")
  var folded = Folded {}
  expect Shortcuts.new(Map()).fold_run(text, edit folded) == text.size
  expect folded
    == Folded { codes: codes_of(text), sizes: chars.map(char => ShortSize(char.utf8_size())) }
}

test "a run ends at the first code point that has no shortcut, wherever that is in a window" {
  shortcuts = Shortcuts.new(Map())
  unit = each("a", "×", "塩", "a塩")
  ending = each("", "\u{0}a", "ﾞa", "𩸽a", "\u{10ffff}")
  for count in 0..70 {
    run = unit.repeat(count)
    var folded = Folded {}
    expect shortcuts.fold_run(run + ending, edit folded) == run.size
    expect folded.codes == codes_of(run)
  }
}
