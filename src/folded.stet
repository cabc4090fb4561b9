// Text that has been folded.
part proofs/folded

import ./characters { can_cut }

pub const code_bits = 21

// A code point. It's a plain number, so that vector instructions can work on it.
pub type Code = u32 where it < 1 << code_bits

// This follows each recipe. It's past the last code point, so no text can contain it.
pub const end_mark: Code = 0x11_0000

pub spec fn has_no_end_mark(codes: [Code]) -> Bool {
  every code in codes { code != end_mark }
}

pub spec fn is_word(codes: [Code]) -> Bool { codes.size > 0 and has_no_end_mark(codes) }

pub spec fn occurs_at(text: [Code], word: [Code], start: Int) -> Bool {
  opaque

  claim if result { 0 <= start <= text.size - word.size }

  0 <= start <= text.size - word.size and every k, code in word { text[start + k] == code }
}

pub spec fn rise(positions: [u32]) -> Bool {
  every j in 0..positions.size {
    every i in 0..j { positions[i] < positions[j] }
  }
}

// Whether these are, in order, all the places from `from` up to `to` at which the word starts.
pub spec fn are_starts(starts: [u32], text: [Code], word: [Code], from: Int, to: Int) -> Bool {
  opaque

  rise(starts) and every start: u32 {
    starts.has(start) == (from <= start < to and occurs_at(text, word, start))
  }
}

pub spec fn is_between_recipes(text: [Code], position: Int) -> Bool {
  position == 0 or text.get(position - 1) == end_mark
}

// `Folded.sizes` holds this for any size from here up.
pub const long = 7

pub type ShortSize = u8 where it <= long

pub data Folded {
  codes: List<Code> = [],

  // Beside the first code point that a character folded to is its size in the original, in bytes.
  // Beside the others is 0.
  sizes: List<ShortSize> = [],

  long_sizes: List<Size> = [],  // The real size of each `long` one, in order.
}

// Says that the code points that have no size yet came from one character of this many bytes.
pub fn Folded.end_character(edit self, size: Size) {
  proved require @sizes.size < @codes.size
  claim @ends_character(old self, size) and @codes == old @codes

  @sizes.push(u8(min(size, long)))
  @sizes.grow_to(@codes.size, 0)
  if size >= long { @long_sizes.push(size) }
}

pub fn code_of(char: Char) -> Code { u32(Int(char)) }

pub fn codes_of(text: Str) -> List<Code> { text.char_list().map(char => code_of(char)) }

pub spec fn real_size(sizes: [ShortSize], long_sizes: [Size], at: Int) -> Size {
  size = sizes.get(at) else return 0
  if size < long { Int(size) } else { long_sizes.get(long_count(sizes[..at])) else long }
}

pub spec fn long_count(sizes: [ShortSize]) -> Int { sizes.count(size => size == long) }

// Whether these could be the two lists of sizes in a `Folded`.
pub spec fn sizes_agree(sizes: [ShortSize], long_sizes: [Size]) -> Bool {
  long_count(sizes) == long_sizes.size
    and (every size in long_sizes { size >= long })
    and (sizes.size == 0 or sizes[0] > 0)
}

// The total size, in the original, of the characters that start among the first `count` codes.
pub spec fn Folded.size_of_first(self, count: Int) -> Int {
  claim result >= 0

  if count <= 0 {
    0
  } else {
    @size_of_first(count - 1) + real_size(@sizes, @long_sizes, count - 1)
  }
}

// Whether the sizes cut the text's first `done` bytes into pieces, and never inside a code point.
pub spec fn Folded.is_from(self, text: Str, done: Int) -> Bool {
  opaque

  claim if result {
    @sizes.size == @codes.size and has_no_end_mark(@codes) and sizes_agree(@sizes, @long_sizes)
  }

  claim if result { can_cut(text, done) and (done == 0 or @codes.size > 0) }

  @sizes.size == @codes.size
    and has_no_end_mark(@codes)
    and sizes_agree(@sizes, @long_sizes)
    and @size_of_first(@sizes.size) == done
    and every count in 0..=@sizes.size { can_cut(text, @size_of_first(count)) }
}
