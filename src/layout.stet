// Says which recipe each position is in, at which byte of the original, and inside which names.
import masks { bitmask_x64, clear_first_set_bit }
import ./detail { Bit, Detail, bits_below, stretch_size }
import ./folded { ShortSize, long }
import ./row { Place, Row, row_size }
import ./spans { Span }
import ./stretch { Stretch, is_covered, many }

// The last stretch is still being filled, and it has this detail.
const open = 0

pub type Layout {
  stretches: List<Stretch> = [Stretch {}],
  details: List<Detail> = [Detail {}],
  long_sizes: List<Size> = [],
  more_open_names: Map<Int, Int> = Map(),  // By stretch, how many more than `many` it has.
  filled: Bit = 0,                         // How many positions the last stretch has.
}

pub fn Layout.new() -> Layout { Layout {} }

// Adds a recipe, whose sizes are as in `Folded`. It takes a position for each, and an end mark.
pub simd fn Layout.add(edit self, sizes: [ShortSize], long_sizes: [Size]) {
  require sizes.count(size => size == long) == long_sizes.size

  @long_sizes.extend(long_sizes)
  var detail = @details[open], filled = @filled, rest = sizes
  loop {
    count = min(stretch_size - filled, rest.size)
    planes = planes_of(rest)
    for plane in 0..3 {
      detail.planes[plane] |= (planes[plane] & bits_below(count)) << filled
    }

    rest = rest[count..]
    filled += count

    is_done = filled < stretch_size
    if is_done {
      detail.end_marks |= u64(1) << filled
      filled += 1
    }

    if filled == stretch_size {
      @close_stretch(detail)
      detail = detail.next(@long_sizes)
      filled = 0
    }

    if is_done { break }
  }

  @details[open] = detail
  @filled = filled
}

// Returns the three bits of each of the first 64 sizes.
inline fn planes_of(sizes: [ShortSize]) -> [u64; 3] {
  var row = [ShortSize(0); 64], planes = [u64(0); 3]
  if sizes.size >= 64 { row.copy_from(sizes[..64]) } else { row[..sizes.size].copy_from(sizes) }
  for plane in 0..3 {
    planes[plane] = bitmask_x64(k => (row[k] & (u8(1) << plane)) != 0)
  }

  planes
}

inline fn Layout.close_stretch(edit self, detail: Detail) {
  edit stretch = @stretches[@stretches.size - 1]
  if not stretch.try_to_hold(detail) {
    stretch.set_number(u32(@details.size))
    @details.push(detail)
  }

  @stretches.push(Stretch {})
}

// Records where ingredients' names are. None may lie inside another.
pub fn Layout.mark_names(edit self, names: [Span]) {
  for name in names {
    first = Int(name.start)
    last = Int(name.end - 1)
    @stretches[first / stretch_size].name_starts |= u64(1) << (first % stretch_size)
    @stretches[last / stretch_size].name_ends |= u64(1) << (last % stretch_size)

    for number in first / stretch_size + 1..=last / stretch_size {
      if not @stretches[number].add_open_name() { @more_open_names.increment(number) }
    }
  }
}

// Visits the place of each hit that isn't inside a longer name, in turn.
pub inline fn Layout.each_place(self, hits: [Span], visit: fn(Place)) {
  var row = Row.new()
  for hit in hits.first_items(row_size) { @prefetch(hit) }

  for at in 0..hits.size by row_size {
    own = hits[at..].first_items(row_size)
    for k, hit in own {
      if hits.get(at + k + row_size) is some(later) { @prefetch(later) }
      row.load(k, hit, @stretches[hit.start / stretch_size])
    }

    verdicts = row.place_all(own.size)

    if verdicts.hard.count_ones() > row_size / 4 {
      for hit in own { @prefetch_detail(hit) }
    }

    var kept = verdicts.kept, hard = verdicts.hard
    while hard != 0 {
      k = hard.trailing_zeros()
      hard = clear_first_set_bit(hard)
      row.set_place(k, @place(own[k]))
      kept |= u64(Int(not @is_inside_name(own[k]))) << k
    }

    while kept != 0 {
      visit(row.place(kept.trailing_zeros()))
      kept = clear_first_set_bit(kept)
    }
  }
}

inline fn Layout.prefetch(self, hit: Span) { @stretches.prefetch(hit.start / stretch_size) }

inline fn Layout.prefetch_detail(self, hit: Span) {
  stretch = @stretches[hit.start / stretch_size]
  @details.prefetch(if stretch.is_usual() { open } else { Int(stretch.number()) })
}

inline fn Layout.is_inside_name(self, hit: Span) -> Bool {
  number = Int(hit.start / stretch_size)
  crossed = @stretches[number..=(hit.end - 1) / stretch_size]
  head = crossed[0]
  tail = crossed[crossed.size - 1]
  first = hit.start % stretch_size
  last = (hit.end - 1) % stretch_size

  var around = head.names_started(first) - tail.names_ended(last)
  for stretch in crossed[..crossed.size - 1] { around -= stretch.names_ended(stretch_size) }
  if head.open_names() == many and @more_open_names.get(number) is some(more) { around += more }
  is_covered(around, head, first, tail, last)
}

pub inline fn Layout.place(self, hit: Span) -> Place {
  end = @character_end(hit.end - 1)
  stretch = @stretches[hit.start / stretch_size]
  bit = hit.start % stretch_size
  if stretch.is_usual() {
    return Place { recipe: u32(stretch.recipe_at(bit)), start: stretch.bytes_before(bit), end }
  }

  detail = @details[Int(stretch.number())]
  Place { recipe: detail.recipe_at(bit), start: detail.character_start(bit, @long_sizes), end }
}

inline fn Layout.character_end(self, position: u32) -> Size {
  stretch = @stretches[position / stretch_size]
  next = position % stretch_size + 1
  if stretch.is_usual() { return stretch.bytes_before(next) }
  @details[Int(stretch.number())].bytes_before(next, @long_sizes)
}
