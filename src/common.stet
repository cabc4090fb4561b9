// A table of characters that suits most Japanese text.
import unicode

const voicing_marks = "\u{3099}\u{309a}\u{ff9e}\u{ff9f}"
const katakana_above_hiragana = 0x60

pub fn characters() -> List<(Text, Text)> {
  hiragana = between('ぁ', 'ゖ') + between('ゝ', 'ゞ')
  katakana = between('ァ', 'ヶ') + between('ヽ', 'ヾ')
  half_width = between('｡', 'ﾟ')
  full_width = between('！', '～')
  units = between('㌀', '㍗') + between('㎀', '㏟')

  var rows: List<(Text, Text)> = [("\u{3000}", " "), ("〜", "~")]
  for char in between('A', 'Z') { rows.push(("{char}", "{char.lower_ascii()}")) }
  for char in katakana {
    rows.push(("{char}", "{char_at(Int(char) - katakana_above_hiragana)}"))
  }

  for char in half_width + full_width + units { rows.push(("{char}", unicode.nfkc("{char}"))) }

  for kana in hiragana + katakana + half_width {
    for mark in voicing_marks.chars {
      voiced = unicode.nfkc("{kana}{mark}")
      if voiced.char_count() == 1 { rows.push(("{kana}{mark}", voiced)) }
    }
  }

  rows
}

fn between(first: Char, last: Char) -> List<Char> {
  proved require first <= last
  claim every char in result { char >= first }

  List.filled_by(Int(last) - Int(first) + 1, step => char_at(Int(first) + step))
}

fn char_at(code: Int) -> Char {
  proved require 0 <= code <= u32.max_value()
  claim Int(result) == code

  Char.of(u32(code)) else panic("these ranges have no surrogates")
}
