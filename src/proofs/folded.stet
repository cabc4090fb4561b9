// Why folded text keeps accounting for the original's bytes, as characters are added or taken back.
part of folded

pub spec fn Folded.ends_character(self, was: Folded, size: Size) -> Bool {
  was.sizes.size < @sizes.size
    and @sizes.size == @codes.size
    and @sizes[..was.sizes.size] == was.sizes
    and @sizes[was.sizes.size] == min(size, long)
    and (every at in was.sizes.size + 1..@sizes.size { @sizes[at] == 0 })
    and @long_sizes == if size >= long { was.long_sizes + [size] } else { was.long_sizes }
}

proof fn later_sizes_change_nothing(short: Folded, longer: Folded, count: Int) {
  require short.sizes.is_prefix_of(longer.sizes), short.long_sizes.is_prefix_of(longer.long_sizes)
  require long_count(short.sizes) == short.long_sizes.size, 0 <= count <= short.sizes.size
  decreases count
  claim longer.size_of_first(count) == short.size_of_first(count)

  if count > 0 {
    later_sizes_change_nothing(short, longer, count - 1)
    prove longer.sizes[..count - 1] == short.sizes[..count - 1]
    prove long_count(short.sizes[..count]) <= long_count(short.sizes)
    prove real_size(longer.sizes, longer.long_sizes, count - 1)
      == real_size(short.sizes, short.long_sizes, count - 1)
  }
}

pub proof fn character_is_added(was: Folded, now: Folded, text: Str, done: Int, size: Size) {
  require was.is_from(text, done), now.ends_character(was, size), has_no_end_mark(now.codes)
  require size > 0, can_cut(text, done + size)
  claim now.is_from(text, done + size)

  unfold was.is_from(text, done)
  first = was.sizes.size
  prove every count in 0..=first { now.size_of_first(count) == was.size_of_first(count) } by {
    later_sizes_change_nothing(was, now, count)
  }

  prove real_size(now.sizes, now.long_sizes, first) == size
  prove every count in first + 1..now.sizes.size + 1 { now.size_of_first(count) == done + size }
  prove every count in first + 1..now.sizes.size + 1 {
    long_count(now.sizes[..count]) == now.long_sizes.size
  }

  prove now.sizes[..now.sizes.size] == now.sizes and sizes_agree(now.sizes, now.long_sizes)
}

pub proof fn short_ones_are_added(
  was: Folded,
  now: Folded,
  text: Str,
  done: Int,
  sizes: [ShortSize],
) {
  require was.is_from(text, done), now.sizes == was.sizes + sizes, now.long_sizes == was.long_sizes
  require now.codes.size == now.sizes.size, has_no_end_mark(now.codes)
  require every size in sizes { 0 < size < long }
  require every count in 0..=sizes.size { can_cut(text, done + sizes[..count].sum()) }
  claim now.is_from(text, done + sizes.sum())

  unfold was.is_from(text, done)
  first = was.sizes.size
  prove every count in 0..=first { now.size_of_first(count) == was.size_of_first(count) } by {
    later_sizes_change_nothing(was, now, count)
  }

  prove every count in first..now.sizes.size + 1 {
    now.size_of_first(count) == done + sizes[..count - first].sum()
  }

  prove long_count(sizes) == 0 and sizes_agree(now.sizes, now.long_sizes)
}

pub proof fn last_is_taken_back(was: Folded, now: Folded, text: Str, done: Int) {
  spec last = was.sizes.size - 1

  require was.is_from(text, done), last >= 0, was.sizes[last] < long
  require now.codes == was.codes[..last],
    now.sizes == was.sizes[..last],
    now.long_sizes == was.long_sizes

  claim now.is_from(text, done - was.sizes[last])

  unfold was.is_from(text, done)
  prove sizes_agree(now.sizes, now.long_sizes)
  prove every count in 0..=last { now.size_of_first(count) == was.size_of_first(count) } by {
    later_sizes_change_nothing(now, was, count)
  }
}

pub proof fn code_point_starts_at_cut(text: Str, at: Int) {
  require can_cut(text, at), at < text.size
  claim utf8_whole(text, at) and can_cut(text, at + utf8_width(text[at]))

  utf8_chars_cut(text, at)
  utf8_rest(text.bytes[at..])
}
