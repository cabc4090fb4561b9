// Folds runs of ordinary text quickly, without asking where its characters end.
import masks { bitmask_x32, bitmask_x64, clear_first_set_bit }
import ./folded { Code, Folded, ShortSize, code_bits }

// Between two code points from these ranges, a character always ends. They hold nearly all that a
// recipe is written in.
const standalone_ranges = [
  (0x0009, 0x000a),  // Tab and line feed
  (0x0020, 0x00ff),  // Latin
  (0x2010, 0x2027),  // Dashes, quotation marks and dots
  (0x2030, 0x205e),  // ※ and other punctuation
  (0x2100, 0x27bf),  // ℃, fractions, arrows, circled numbers, shapes and stars
  (0x3000, 0x3029),  // Japanese punctuation
  (0x3041, 0x3096),  // Hiragana
  (0x309b, 0x30ff),  // Katakana
  (0x3400, 0x9fff),  // Kanji
  (0xff01, 0xff9d),  // Full-width and half-width forms
]

// An entry has what a code point folds to in its low bits, and its size in UTF-8 in its top three.
// It's 0 unless the code point is standalone and folds to just one.
const size_shift = 29
const entry_count = 1 << 16

pub type Shortcuts { entries: List<u32> } where entries.size == entry_count

const unchanged: List<u32> = unchanged_entries()

fn unchanged_entries() -> List<u32> {
  var entries = List.filled(entry_count, u32(0))
  for (first, last) in standalone_ranges {
    for code in first..=last {
      char = Char.of(u32(code)) else panic("these ranges have no surrogates")
      entries[code] = entry_for(char, u32(code))
    }
  }

  entries
}

fn entry_for(char: Char, replacement: Code) -> u32 {
  (u32(char.utf8_size()) << size_shift) | replacement
}

// With these, nothing takes a shortcut.
pub fn Shortcuts.empty() -> Shortcuts { Shortcuts { entries: List.filled(entry_count, u32(0)) } }

pub fn Shortcuts.new(replacements: Map<Text, List<Code>>) -> Shortcuts {
  var entries = unchanged
  for written, replacement in replacements {
    [char] = written.char_list() else continue
    if not is_standalone(char) { continue }
    entries[Int(char)] = if replacement is [only] { entry_for(char, only) } else { 0 }
  }

  Shortcuts { entries }
}

pub fn is_standalone(char: Char) -> Bool { unchanged.get(Int(char)) is some(entry) and entry != 0 }

// Whether the text's first code point has a shortcut.
pub fn Shortcuts.can_start(self, text: Str) -> Bool {
  (char, _) = text.bytes.decode_char(0) else return false
  @entries.get(Int(char)) is some(entry) and entry != 0
}

// One step folds up to 32 of the code points that start in a window of 64 bytes.
const window_size = 64
pub const step_size = 32
const read_size = window_size + 2

// How many bytes ahead the text is fetched from memory.
const lookahead = 8 * window_size

// Folds code points until one has no shortcut, and returns their size in bytes.
pub simd fn Shortcuts.fold_run(self, text: Str, edit folded: Folded) -> Size {
  var window = [u16(0); 2 * window_size], entries = [u32(0); step_size]
  for at in 0..lookahead by window_size { text.bytes.prefetch(at) }

  var done: Size = 0
  while done < text.size {
    rest = text.bytes[done..]
    rest.prefetch(lookahead)
    starts = if rest.size >= read_size {
      decode(rest, edit window)
    } else {
      var padded = [u8(0); read_size]  // A zero has no shortcut, so it ends the run.
      padded[..rest.size].copy_from(rest)
      decode(padded, edit window)
    }

    // Once the starts run out, this reads a zero from the window's unused half.
    var unread = starts
    for k in 0..step_size {
      entries[k] = @entries[window[unread.trailing_zeros()]]
      unread = clear_first_set_bit(unread)
    }

    count = min(starts.count_ones(), step_size)
    usable = bitmask_x32(k => entries[k] == 0).trailing_zeros()
    if usable < count {
      append(edit folded, entries, usable)
      var size = starts.trailing_zeros()
      for k in 0..step_size {
        size += if k < usable { Int(entries[k] >> size_shift) } else { 0 }
      }

      return done + size
    }

    append(edit folded, entries, count)
    done += unread.trailing_zeros()
  }

  text.size
}

// Decodes a code point at every byte, or 0 for one of four bytes. Returns a bit for each byte at
// which one really starts.
inline fn decode(bytes: [u8], edit window: [u16; 2 * window_size]) -> u64 {
  require bytes.size >= read_size

  for k in 0..window_size {
    first = u16(bytes[k])
    two = ((first & 0x1f) << 6) | (u16(bytes[k + 1]) & 0x3f)
    three = (two <<% 6) | (u16(bytes[k + 2]) & 0x3f)
    window[k] = if first < 0x80 {
      first
    } else if first < 0xe0 {
      two
    } else if first < 0xf0 {
      three
    } else {
      0
    }
  }

  bitmask_x64(k => (bytes[k] & 0xc0) != 0x80)
}

// Appending them all and dropping the rest takes no branches.
inline fn append(edit folded: Folded, entries: [u32; step_size], count: Size) {
  var codes = [Code(0); step_size], sizes = [ShortSize(0); step_size]
  for k in 0..step_size { codes[k] = entries[k] & ((1 << code_bits) - 1) }
  for k in 0..step_size { sizes[k] = u8(entries[k] >> size_shift) }

  kept = folded.codes.size + count
  folded.codes.extend(codes)
  folded.codes.truncate(kept)
  folded.sizes.extend(sizes)
  folded.sizes.truncate(kept)
}
