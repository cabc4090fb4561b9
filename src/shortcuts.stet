// Folds runs of ordinary text quickly, without asking where its characters end.
part proofs/shortcuts

import masks { bitmask_x32, bitmask_x64, clear_first_set_bit, first_set_bit }
import ./characters { can_cut, code_point_starts_at_cut }
import ./folded {
  Code, Folded, ShortSize, code_bits, end_mark, has_no_end_mark, is_word, long,
  short_ones_are_added,
}

// Between two code points from these ranges, a character always ends. They hold nearly all that a
// recipe is written in.
const standalone_ranges = [
  (0x0009, 0x000a),  // Tab and line feed
  (0x0020, 0x00ff),  // Latin
  (0x2010, 0x2027),  // Dashes, quotation marks and dots
  (0x2030, 0x205e),  // ※ and other punctuation
  (0x2100, 0x27bf),  // ℃, fractions, arrows, circled numbers, shapes and stars
  (0x3000, 0x3029),  // Japanese punctuation
  (0x3041, 0x3096),  // Hiragana
  (0x309b, 0x30ff),  // Katakana
  (0x3400, 0x9fff),  // Kanji
  (0xff01, 0xff9d),  // Full-width and half-width forms
]

// An entry has what a code point folds to in its low bits, and its size in UTF-8 in its top three.
// It's 0 unless the code point is standalone and folds to just one.
const size_shift = 29
const entry_count = 1 << 16

pub type Shortcuts { entries: List<u32> } where entries.size == entry_count
  claim every code, entry in @entries { is_entry_for(code, entry) }

fn is_entry_for(code: Int, entry: u32) -> Bool {
  entry == 0
    or (code > 0
      and size_in(entry) == 1 + Int(code >= 0x80) + Int(code >= 0x800)
      and code_in(entry) != end_mark)
}

inline fn code_in(entry: u32) -> Code { entry & ((1 << code_bits) - 1) }
inline fn size_in(entry: u32) -> ShortSize { u8(entry >> size_shift) }

const unchanged: List<u32> = unchanged_entries()

fn unchanged_entries() -> List<u32> {
  claim result.size == entry_count and every code, entry in result { is_entry_for(code, entry) }

  var entries = List.filled(entry_count, u32(0))
  for (first, last) in standalone_ranges {
    for code in first..=last {
      char = Char.of(u32(code)) else panic("these ranges have no surrogates")
      entries[code] = entry_for(char, u32(code))
    }
  }

  entries
}

fn entry_for(char: Char, replacement: Code) -> u32 {
  claim if 0 < Int(char) < entry_count and replacement != end_mark {
    is_entry_for(Int(char), result)
  }

  (u32(char.utf8_size()) << size_shift) | replacement
}

// With these, nothing takes a shortcut.
pub fn Shortcuts.empty() -> Shortcuts { Shortcuts { entries: List.filled(entry_count, u32(0)) } }

pub fn Shortcuts.new(replacements: Map<Text, List<Code>>) -> Shortcuts {
  proved require every _, replacement in replacements { is_word(replacement) }

  var entries = unchanged
  for written, replacement in replacements {
    [char] = written.char_list() else continue
    if not is_standalone(char) { continue }
    entries[Int(char)] = if replacement is [only] { entry_for(char, only) } else { 0 }
  }

  Shortcuts { entries }
}

pub fn is_standalone(char: Char) -> Bool { unchanged.get(Int(char)) is some(entry) and entry != 0 }

// Whether the text's first code point has a shortcut.
pub fn Shortcuts.can_start(self, text: Str) -> Bool {
  (char, _) = text.bytes.decode_char(0) else return false
  @entries.get(Int(char)) is some(entry) and entry != 0
}

// One step folds up to 32 of the code points that start in a window of 64 bytes.
const window_size = 64
pub const step_size = 32
const read_size = window_size + 2

type Window = [u16; 2 * window_size]
type Step = [u32; step_size]

// How many bytes ahead the text is fetched from memory.
const lookahead = 8 * window_size

// Folds code points from `from` on until one has no shortcut, and returns where they end.
pub simd fn Shortcuts.fold_run(self, text: Str, edit folded: Folded, from: Size = 0) -> Size {
  proved require folded.is_from(text, from)
  claim is_run(folded, text, from, result)

  var window = [u16(0); 2 * window_size], entries = [u32(0); step_size]
  for ahead in 0..lookahead by window_size { text.bytes.prefetch(from + ahead) }

  // A window may start inside a code point that has been folded already, which ends at `next`.
  var done = from
  spec var next = Int(from)
  while done < text.size {
    invariant is_run(folded, text, from, next)
      and is_next_start(text, done, next)
      and window[window_size] == 0
    decreases text.size - done

    starts = decode_at(text, done, edit window)
    unread = @look_up(window, starts, edit entries)
    count = min(starts.count_ones(), step_size)
    zeros = bitmask_x32(k => entries[k] == 0)
    usable = min(zeros.trailing_zeros(), count)

    proof none_before_lowest(zeros)
    proof entries_follow_text(self, text, done, next, window, starts, entries, usable)
    spec earlier = folded
    append(edit folded, entries, usable)
    proof run_goes_on(earlier, folded, text, from, next, entries, usable)
    if usable < count {
      return done + first_set_bit(starts) + total_size(entries, usable)
    }

    proof step_ends(starts, count)
    done += first_set_bit(unread)
    spec next = next + size_of_first(entries, usable)
  }

  text.size
}

// Whether the text is folded as far as `end`, and the last character since `from` is a short one.
pub spec fn is_run(folded: Folded, text: Str, from: Int, end: Int) -> Bool {
  folded.is_from(text, end)
    and (end == from
      or (folded.sizes.last() is some(size) and 0 < size < long and from + size <= end))
}

// Looks up the code points at the first starts, and returns the starts that are left.
inline fn Shortcuts.look_up(self, window: Window, starts: u64, edit entries: Step) -> u64 {
  claim result == after_first(starts, step_size)
  claim every k in 0..step_size { entries[k] == @entries[window[nth_bit(starts, k)]] }

  // Once the starts run out, this reads a zero from the window's unused half.
  var unread = starts
  for k in 0..step_size {
    invariant unread == after_first(starts, k)

    entries[k] = @entries[window[first_set_bit(unread)]]
    unread = clear_first_set_bit(unread)
  }

  unread
}

inline fn total_size(entries: Step, count: Size) -> Int {
  proved require count <= step_size
  claim result == size_of_first(entries, count)

  var size = 0
  for k in 0..step_size {
    invariant size == size_of_first(entries, min(k, count))

    size += if k < count { Int(size_in(entries[k])) } else { 0 }
  }

  size
}

inline fn decode_at(text: Str, done: Size, edit window: Window) -> u64 {
  proved require done <= text.size
  claim is_decoded(text, done, window, result) and window[window_size] == old window[window_size]

  rest = text.bytes[done..]
  rest.prefetch(lookahead)
  if rest.size >= read_size { return decode(rest, edit window) }

  var padded = [u8(0); read_size]  // A zero has no shortcut, so it ends the run.
  padded[..rest.size].copy_from(rest)
  decode(padded, edit window)
}

// Decodes a code point at every byte, or 0 for one of four bytes. Returns a bit for each byte at
// which one really starts.
inline fn decode(bytes: [u8], edit window: Window) -> u64 {
  require bytes.size >= read_size
  claim is_decoded(bytes, 0, window, result) and window[window_size] == old window[window_size]

  for k in 0..window_size { window[k] = code_point(bytes[k], bytes[k + 1], bytes[k + 2]) }
  bitmask_x64(k => (bytes[k] & 0xc0) != 0x80)
}

inline fn code_point(first: u16, second: u16, third: u16) -> u16 {
  two = ((first & 0x1f) << 6) | (second & 0x3f)
  three = (two <<% 6) | (third & 0x3f)
  if first < 0x80 { first } else if first < 0xe0 { two } else if first < 0xf0 { three } else { 0 }
}

// Appending them all and dropping the rest takes no branches.
inline fn append(edit folded: Folded, entries: Step, count: Size) {
  proved require count <= step_size and folded.sizes.size == folded.codes.size
  claim appends(old folded, folded, entries, count)

  var codes = [Code(0); step_size], sizes = [ShortSize(0); step_size]
  for k in 0..step_size { codes[k] = code_in(entries[k]) }
  for k in 0..step_size { sizes[k] = size_in(entries[k]) }

  kept = folded.codes.size + count
  folded.codes.extend(codes)
  folded.codes.truncate(kept)
  folded.sizes.extend(sizes)
  folded.sizes.truncate(kept)
}
