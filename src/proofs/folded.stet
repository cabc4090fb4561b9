// Why folded text keeps accounting for the original's bytes, as characters are added or taken back.
part of folded

pub spec fn Folded.ends_character(self, was: Folded, size: Size) -> Bool {
  was.sizes.size < @sizes.size
    and @sizes.size == @codes.size
    and @sizes[..was.sizes.size] == was.sizes
    and @sizes[was.sizes.size] == min(size, long)
    and (every at in was.sizes.size + 1..@sizes.size { @sizes[at] == 0 })
    and @long_sizes == if size >= long { was.long_sizes + [size] } else { was.long_sizes }
}

pub proof fn character_is_added(was: Folded, now: Folded, text: Str, done: Int, size: Size) {
  require was.is_from(text, done), now.ends_character(was, size), has_no_end_mark(now.codes)
  require size > 0, can_cut(text, done + size)
  claim now.is_from(text, done + size)

  first = was.sizes.size
  prove every count in 0..=first { now.size_of_first(count) == was.size_of_first(count) }
}

pub proof fn short_ones_are_added(
  was: Folded,
  now: Folded,
  text: Str,
  done: Int,
  sizes: [ShortSize],
) {
  require was.is_from(text, done), now.sizes == was.sizes + sizes, now.long_sizes == was.long_sizes
  require now.codes.size == now.sizes.size, has_no_end_mark(now.codes)
  require every size in sizes { 0 < size < long }
  require every count in 0..=sizes.size { can_cut(text, done + sizes[..count].sum()) }
  claim now.is_from(text, done + sizes.sum())

  unfold was.is_from(text, done)
  first = was.sizes.size

  prove every count in first..now.sizes.size + 1 {
    now.size_of_first(count) == done + sizes[..count - first].sum()
  }
}

pub proof fn last_is_taken_back(was: Folded, now: Folded, text: Str, done: Int) {
  spec last = was.sizes.size - 1

  require was.is_from(text, done), last >= 0, was.sizes[last] < long
  require now.codes == was.codes[..last],
    now.sizes == was.sizes[..last],
    now.long_sizes == was.long_sizes

  claim now.is_from(text, done - was.sizes[last])

  prove sizes_agree(now.sizes, now.long_sizes)
}
