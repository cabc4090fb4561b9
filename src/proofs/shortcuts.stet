// Why the sizes that a run stores are those of the code points that it passes.
part of shortcuts

// The mask without its lowest `count` bits that are set.
spec fn after_first(mask: u64, count: Int) -> u64 {
  if count <= 0 { mask } else { clear_first_set_bit(after_first(mask, count - 1)) }
}

spec fn nth_bit(mask: u64, number: Int) -> Int {
  claim 0 <= result <= 64

  first_set_bit(after_first(mask, number))
}

spec fn size_of_first(entries: Step, count: Int) -> Int {
  claim 0 <= result <= long * max(count, 0)

  if count <= 0 or count > step_size {
    0
  } else {
    size_of_first(entries, count - 1) + size_in(entries[count - 1])
  }
}

spec fn byte_at(text: [u8], at: Int) -> u8 { text.get(at) else 0 }

spec fn code_point_at(text: [u8], at: Int) -> u16 {
  opaque

  code_point(byte_at(text, at), byte_at(text, at + 1), byte_at(text, at + 2))
}

spec fn is_decoded(text: [u8], done: Int, window: Window, starts: u64) -> Bool {
  every k in 0..window_size {
    window[k] == code_point_at(text, done + k)
      and has_bit(starts, k) == not is_continuation_byte(text, done + k)
  }
}

spec fn is_next_start(text: [u8], at: Int, next: Int) -> Bool {
  can_cut(text, next)
    and at <= next <= at + 3
    and every inside in at..next { is_continuation_byte(text, inside) }
}

spec fn appends(was: Folded, now: Folded, entries: Step, count: Int) -> Bool {
  0 <= count <= step_size
    and now.codes == was.codes + entries[..count].map(entry => code_in(entry))
    and now.sizes == was.sizes + entries[..count].map(entry => size_in(entry))
    and now.long_sizes == was.long_sizes
}

spec fn follow_text(entries: Step, count: Int, text: [u8], next: Int) -> Bool {
  every k in 0..min(count, step_size) {
    0 < size_in(entries[k]) < long
      and code_in(entries[k]) != end_mark
      and can_cut(text, next + size_of_first(entries, k + 1))
  }
}

proof fn none_before_lowest(mask: u32) {
  claim every k in 0..32 { k >= mask.trailing_zeros() or not has_bit(mask, k) }
}

proof fn one_less_is_set(mask: u64) {
  claim clear_first_set_bit(mask).count_ones() == max(mask.count_ones() - 1, 0) by bits
  claim (mask.count_ones() == 0) == (mask == 0)
}

proof fn later_bits_are_left(mask: u64, count: Size) {
  spec left = after_first(mask, count)

  decreases count

  claim left.count_ones() == max(mask.count_ones() - count, 0)
    and (nth_bit(mask, count) < 64) == (count < mask.count_ones())
  claim every k in 0..64 {
    has_bit(left, k) == (has_bit(mask, k) and k >= nth_bit(mask, count))
  }

  one_less_is_set(left)
  if count > 0 {
    later_bits_are_left(mask, count - 1)
    one_less_is_set(after_first(mask, count - 1))
  }
}

proof fn next_bit_is(mask: u64, number: Size, bit: Int) {
  require nth_bit(mask, number) < min(bit, 64), bit >= 64 or has_bit(mask, bit)
  require every k in nth_bit(mask, number) + 1..min(bit, 64) { not has_bit(mask, k) }
  claim nth_bit(mask, number + 1) == min(bit, 64)

  later_bits_are_left(mask, number)
  prove every k in 0..64 {
    has_bit(after_first(mask, number + 1), k) == (has_bit(mask, k) and k >= bit)
  }

  prove bit >= 64 or has_bit(after_first(mask, number + 1), bit)
}

proof fn step_ends(starts: u64, count: Size) {
  require count == min(starts.count_ones(), step_size)
  claim nth_bit(starts, step_size) == nth_bit(starts, count)

  later_bits_are_left(starts, count)
  later_bits_are_left(starts, step_size)
}

proof fn entry_has_its_size(text: Str, at: Int, entry: u32) {
  require can_cut(text, at), entry != 0, is_entry_for(code_point_at(text, at), entry)
  claim is_next_start(text, at + 1, at + size_in(entry))

  code_point_starts_at_cut(text, at)
}

proof fn entry_leads_to_next(
  table: Shortcuts,
  text: Str,
  done: Size,
  window: Window,
  starts: u64,
  number: Size,
  entry: u32,
) {
  spec bit = nth_bit(starts, number)

  require is_decoded(text, done, window, starts), bit < 64, can_cut(text, done + bit)
  require entry != 0, entry == table.entries[window[bit]]

  claim 0 < size_in(entry) < long and code_in(entry) != end_mark
  claim is_next_start(text, done + bit + 1, done + bit + size_in(entry))
  claim nth_bit(starts, number + 1) == min(bit + size_in(entry), 64)

  entry_has_its_size(text, done + bit, entry)
  next_bit_is(starts, number, bit + size_in(entry))
}

proof fn entries_follow_text(
  table: Shortcuts,
  text: Str,
  done: Size,
  next: Int,
  window: Window,
  starts: u64,
  entries: Step,
  count: Size,
) {
  require is_next_start(text, done, next), is_decoded(text, done, window, starts)
  require count <= step_size, count <= starts.count_ones()
  require every k in 0..count {
    entries[k] != 0 and entries[k] == table.entries[window[nth_bit(starts, k)]]
  }

  spec end = next + size_of_first(entries, count)

  decreases count

  claim follow_text(entries, count, text, next) and done + first_set_bit(starts) == next
  claim nth_bit(starts, count) == min(end - done, 64)
    and is_next_start(text, done + nth_bit(starts, count), end)
  claim end >= next + count and starts.count_ones() > 0

  if count > 0 {
    entries_follow_text(table, text, done, next, window, starts, entries, count - 1)
    later_bits_are_left(starts, count - 1)
    entry = entries[count - 1]
    entry_leads_to_next(table, text, done, window, starts, count - 1, entry)
  }
}

proof fn run_goes_on(
  was: Folded,
  now: Folded,
  text: Str,
  from: Int,
  next: Int,
  entries: Step,
  count: Size,
) {
  require is_run(was, text, from, next),
    appends(was, now, entries, count),
    follow_text(entries, count, text, next)
  claim is_run(now, text, from, next + size_of_first(entries, count))

  sizes = entries[..count].map(entry => size_in(entry))
  prove every k in 0..count + 1 { sizes[..k].sum() == size_of_first(entries, k) }

  short_ones_are_added(was, now, text, next, sizes)
}
