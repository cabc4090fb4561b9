// Says which recipe each position is in, at which byte of the original, and inside which names.
part proofs/layout_cells, proofs/layout_names

import masks { Lane32, bitmask_x64, clear_first_set_bit, first_set_bit }
import ./cells {
  Cell, are_whole_recipes, cell_at, cells_of, fit_index, is_in_one_recipe, offset_of, recipe_of,
  start_of,
}
import ./detail {
  Bit, Detail, Within, bits_below, detail_can_be_read, detail_is_right, detail_stays_right,
  end_mark_extends, has_size, next_describes, size_in, sizes_extend, stretch_size,
}
import ./folded { ShortSize, long, sizes_agree }
import ./proofs/counting { all_are_counted, ended, names_are_few, one_more_name, started }
import ./proofs/offsets { is_short_for, lists_longs, recipe_lists_longs, recipes_stay_whole }
import ./row { Lane, Place, Row, lane_for, lane_places_hit, lane_settles_hit, row_size }
import ./spans { Span, are_staggered, is_inside_longer }
import ./stretch {
  Stretch, counts_names, holding_describes, is_hidden, many, same_marks, same_places, settles_hit,
  stretch_is_right, stretch_stays_right,
}

// The last stretch is still being filled, and it has this detail.
const open = 0

pub type Layout {
  stretches: List<Stretch> = [Stretch {}],
  details: List<Detail> = [Detail {}],
  long_sizes: List<Size> = [],
  more_open_names: Map<Int, Int> = Map(),  // By stretch, how many more than `many` it has.
  filled: Bit = 0,  // How many positions the last stretch has.
  pub readonly cells: ProofOnly<List<Cell>> = proof_only([]),  // One for each position.
  pub readonly names: ProofOnly<List<Span>> = proof_only([]),  // All that have been marked.
}
  claim hold_cells(@stretches, @details, @cells) and lists_longs(@long_sizes, @cells)
  claim @filled < stretch_size and @cells.size == stretch_size * (@stretches.size - 1) + @filled
  claim @details[open].describes(@cells.size - @filled, @filled, @cells)
  claim are_whole_recipes(@cells)
    and fit_index(@cells)
    and every size in @long_sizes { size >= long }
  claim are_staggered(@names)
  claim every name in @names { name.end <= stretch_size * @stretches.size }
  claim hold_names(@stretches, @more_open_names, @names)
  claim every n: Int { n < @stretches.size or more_in(@more_open_names, n) == 0 }

pub fn Layout.new() -> Layout {
  claim result.cells == [] and result.names == []

  Layout {}
}

// Adds a recipe, whose sizes are as in `Folded`. It takes a position for each, and an end mark.
pub simd fn Layout.add(edit self, sizes: [ShortSize], long_sizes: [Size]) {
  proved require sizes_agree(sizes, long_sizes) and fit_index(@cells + cells_of(sizes, long_sizes))
  spec all = old @cells + cells_of(sizes, long_sizes)
  claim @cells == all and @names == old @names

  proof {
    recipes_stay_whole(@cells, sizes, long_sizes)
    recipe_lists_longs(@cells, @long_sizes, sizes, long_sizes)
    still_hold_cells(@stretches, @details, @cells, cells_of(sizes, long_sizes))
    detail_stays_right(
      @details[open],
      @cells.size - @filled,
      @filled,
      @cells,
      cells_of(sizes, long_sizes),
    )
  }

  @long_sizes.extend(long_sizes)
  var detail = @details[open], filled = @filled, done: Size = 0
  loop {
    invariant @stretches.size >= old @stretches.size
      and done <= sizes.size
      and filled < stretch_size
    invariant @cells.size + done == stretch_size * (@stretches.size - 1) + filled
    invariant hold_names(@stretches, @more_open_names, @names)
    invariant hold_cells(@stretches, @details, all)
    invariant detail.describes(stretch_size * (@stretches.size - 1), filled, all)
    decreases sizes.size - done

    spec origin = stretch_size * (@stretches.size - 1)
    spec shorter = detail
    count = min(stretch_size - filled, sizes.size - done)
    planes = planes_of(sizes[done..])
    detail.add_sizes(filled, planes, count)
    prove every k in 0..count { has_size(planes, k, cell_at(all, origin + filled + k)) } by {
      prove is_short_for(sizes[done + k], cell_at(all, @cells.size + done + k))
      prove size_in(planes, k) == sizes[done..][k]
    }

    proof sizes_extend(shorter, detail, origin, filled, planes, count, all)
    done += count
    filled += count

    is_done = filled < stretch_size
    if is_done {
      proof end_mark_extends(detail, origin, filled, all)
      detail.end_marks |= u64(1) << filled
      filled += 1
    }

    prove detail.describes(origin, filled, all)
    if filled == stretch_size {
      spec (stretches, details, full) = (@stretches, @details, detail)
      prove detail.is_blank_from(stretch_size)
      proof detail_can_be_read(detail, origin, stretch_size, all, @long_sizes)
      close_stretch(edit @stretches, edit @details, detail)
      detail = detail.next(@long_sizes)
      filled = 0

      proof {
        closing_keeps_names(stretches, @stretches, @more_open_names, @names)
        closing_keeps_cells(stretches, details, @stretches, @details, full, all)
        next_describes(full, detail, origin, all, @long_sizes)
      }
    }

    if is_done { break }
  }

  proof open_detail_is_apart(@stretches, @details, detail, all)
  @details[open] = detail
  @filled = filled
  @cells = proof_only(all)
}

// Returns the three bits of each of the first 64 sizes.
inline fn planes_of(sizes: [ShortSize]) -> [u64; 3] {
  claim every k in 0..min(sizes.size, 64) { size_in(result, k) == sizes[k] }

  var row = [ShortSize(0); 64], planes = [u64(0); 3]
  if sizes.size >= 64 { row.copy_from(sizes[..64]) } else { row[..sizes.size].copy_from(sizes) }
  for plane in 0..3 {
    planes[plane] = bitmask_x64(k => (row[k] & (u8(1) << plane)) != 0)
  }

  // Without these steps, the proof takes a long search, so put them back if `--prune` drops them.
  prove every k in 0..64 { size_in(planes, k) == row[k] } by {
    prove has_bit(planes[0], k) == (row[k] & 1 != 0)
    prove has_bit(planes[1], k) == (row[k] & 2 != 0)
    prove has_bit(planes[2], k) == (row[k] & 4 != 0)
  }

  planes
}

inline fn close_stretch(edit stretches: List<Stretch>, edit details: List<Detail>, detail: Detail) {
  proved require stretches.size > 0 and stretches[stretches.size - 1].is_unfinished()
  proved require detail.is_blank_from(stretch_size) and details.size <= u32.max_value()
  claim is_closing(old stretches, stretches)
  claim keeps_detail(stretches[stretches.size - 2], detail, old details, details)

  edit stretch = stretches[stretches.size - 1]
  if not stretch.try_to_hold(detail) {
    stretch.set_number(u32(details.size))
    details.push(detail)
  }

  stretches.push(Stretch {})
}

// Records where ingredients' names are. None may lie inside another.
pub fn Layout.mark_names(edit self, names: [Span]) {
  proved require are_staggered(@names + names)
  proved require every name in names { name.end <= @cells.size }
  claim @names == old @names + names and @cells == old @cells

  for name in names { @mark_name(name) }
}

inline fn Layout.mark_name(edit self, name: Span) {
  proved require are_staggered(@names + [name]) and name.end <= @cells.size
  claim @names == old @names + [name] and @cells == old @cells

  mark_ends(edit @stretches, name)
  spec marked = @stretches
  count_as_open(edit @stretches, edit @more_open_names, name)

  prove every n, stretch in @stretches {
    stretch.has_names(stretch_size * n, @names + [name], more_in(@more_open_names, n))
  } by {
    marks_one_more((old @stretches)[n], marked[n], stretch_size * n, @names, name)
    same_marks(marked[n], stretch, stretch_size * n, @names + [name])
    one_more_name(@names, name, stretch_size * n)
    names_are_few(@names)
  }

  proof names_move_no_cells(old @stretches, @stretches, @details, @cells)
  @names = proof_only(@names + [name])
}

inline fn mark_ends(edit stretches: [Stretch], name: Span) {
  proved require name.start < name.end <= stretch_size * stretches.size
  claim every n, stretch in stretches {
    adds_ends((old stretches)[n], stretch, stretch_size * n, name)
  }

  first = Int(name.start)
  last = Int(name.end - 1)
  stretches[first / stretch_size].start_name(first % stretch_size)
  stretches[last / stretch_size].end_name(last % stretch_size)
}

// Counts the name in each stretch that it runs into.
inline fn count_as_open(edit stretches: [Stretch], edit more: Map<Int, Int>, name: Span) {
  proved require name.start < name.end <= stretch_size * stretches.size
  claim every n, stretch in stretches {
    adds_open(
      (old stretches)[n],
      more_in(old more, n),
      stretch,
      more_in(more, n),
      name.start < stretch_size * n < name.end,
    )
  }

  claim every n: Int {
    n < stretches.size or more_in(more, n) == more_in(old more, n)
  }

  for number in Int(name.start) / stretch_size + 1..Int(name.end - 1) / stretch_size + 1 {
    invariant every n, stretch in stretches {
      adds_open(
        (old stretches)[n],
        more_in(old more, n),
        stretch,
        more_in(more, n),
        name.start < stretch_size * n and n < number,
      )
    }

    if not stretches[number].add_open_name() { more.increment(number) }
  }
}

// Puts the places of the first hits in the row, and returns a bit for each of them that isn't
// inside a longer name. It fetches the next row's stretches from memory meanwhile.
pub inline fn Layout.place_row(self, hits: [Span], edit row: Row) -> u64 {
  proved require every hit in hits { is_in_one_recipe(@cells, hit) }
  spec count = min(hits.size, row_size)
  claim every k in 0..64 {
    has_bit(result, k) == (k < count and not is_inside_longer(hits[k], @names))
  }

  claim every k in 0..count { row.place(k).is_of(hits[k], @cells) }

  own = hits.first_items(row_size)
  for k, hit in own {
    if hits.get(k + row_size) is some(later) { @prefetch(later) }
    row.load(k, hit, @stretches[hit.start / stretch_size])
  }

  verdicts = row.place_all(own.size)
  prove every k in 0..count {
    has_bit(verdicts.hard, k) or @settles(hits[k], row.place(k), has_bit(verdicts.kept, k))
  } by {
    lane_is_right(self, hits[k], row.place(k))
  }

  if verdicts.hard.count_ones() > row_size / 4 {
    for hit in own { @prefetch_detail(hit) }
  }

  var kept = verdicts.kept, hard = verdicts.hard
  while hard != 0 {
    invariant every k in count..64 { not has_bit(hard, k) and not has_bit(kept, k) }
    invariant every k in 0..count {
      if has_bit(hard, k) {
        not has_bit(kept, k)
      } else {
        @settles(hits[k], row.place(k), has_bit(kept, k))
      }
    }

    k = first_set_bit(hard)
    hard = clear_first_set_bit(hard)
    row.set_place(k, @place(own[k]))
    kept = with_bit(kept, k, not @is_inside_name(own[k]))
  }

  kept
}

inline fn with_bit(mask: u64, bit: Lane32, is_set: Bool) -> u64 {
  claim every k in 0..64 {
    has_bit(result, k) == (has_bit(mask, k) or (is_set and k == bit))
  }

  mask | (u64(Int(is_set)) << bit)
}

pub inline fn Layout.prefetch(self, hit: Span) { @stretches.prefetch(hit.start / stretch_size) }

inline fn Layout.prefetch_detail(self, hit: Span) {
  stretch = @stretches[hit.start / stretch_size]
  @details.prefetch(if stretch.is_usual() { open } else { Int(stretch.number()) })
}

inline fn Layout.is_inside_name(self, hit: Span) -> Bool {
  proved require hit.start < hit.end <= @cells.size
  claim result == is_inside_longer(hit, @names)

  number = Int(hit.start / stretch_size)
  crossed = @stretches[number..=(hit.end - 1) / stretch_size]
  head = crossed[0]
  tail = crossed[crossed.size - 1]
  first = hit.start % stretch_size
  last = (hit.end - 1) % stretch_size

  proof {
    names_are_few(@names)
    stretch_counts(self, number, first)
    stretch_counts(self, number + crossed.size - 1, last)
  }

  var around = head.names_started(first) - tail.names_ended(last)
  spec total = around + ended(@names, stretch_size * number)
  for passed, stretch in crossed[..crossed.size - 1] {
    invariant around == total - ended(@names, stretch_size * (number + passed))

    proof stretch_counts(self, number + passed, stretch_size)
    around -= stretch.names_ended(stretch_size)
  }

  if head.open_names() == many and @more_open_names.get(number) is some(more) { around += more }
  proof settles_hit(head, tail, hit, @names, around)
  is_hidden(around, head, first, tail, last)
}

pub inline fn Layout.place(self, hit: Span) -> Place {
  proved require is_in_one_recipe(@cells, hit)
  claim result.is_of(hit, @cells)

  proof position_is_right(self, hit.start)
  end = @character_end(hit.end - 1)
  stretch = @stretches[hit.start / stretch_size]
  bit = hit.start % stretch_size
  if stretch.is_usual() {
    return Place { recipe: u32(stretch.recipe_at(bit)), start: stretch.bytes_before(bit), end }
  }

  detail = @details[Int(stretch.number())]
  Place { recipe: detail.recipe_at(bit), start: detail.character_start(bit, @long_sizes), end }
}

inline fn Layout.character_end(self, position: u32) -> Size {
  proved require position < @cells.size
  claim result == offset_of(@cells, position + 1)

  proof position_is_right(self, position)
  stretch = @stretches[position / stretch_size]
  next = position % stretch_size + 1
  if stretch.is_usual() { return stretch.bytes_before(next) }
  @details[Int(stretch.number())].bytes_before(next, @long_sizes)
}
