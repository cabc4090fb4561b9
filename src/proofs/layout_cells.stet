// How a layout's stretches and details stand for its list of cells.
part of layout

spec fn hold_cells(stretches: [Stretch], details: [Detail], cells: [Cell]) -> Bool {
  stretches.size > 0
    and 0 < details.size <= stretches.size
    and stretches[stretches.size - 1].is_unfinished()
    and every n in 0..stretches.size - 1 { maps(stretches[n], details, stretch_size * n, cells) }
}

// Whether a finished stretch, or else its detail, is right.
spec fn maps(stretch: Stretch, details: [Detail], origin: Int, cells: [Cell]) -> Bool {
  opaque

  if stretch.is_usual() { return stretch.describes(origin, cells) }
  number = Int(stretch.number())
  open < number < details.size and details[number].describes(origin, stretch_size, cells)
}

proof fn still_hold_cells(stretches: [Stretch], details: [Detail], cells: [Cell], later: [Cell]) {
  require hold_cells(stretches, details, cells)
  claim hold_cells(stretches, details, cells + later)

  prove every n in 0..stretches.size - 1 {
    maps(stretches[n], details, stretch_size * n, cells + later)
  } by {
    if not stretches[n].is_usual() {
      detail_stays_right(
        details[Int(stretches[n].number())],
        stretch_size * n,
        stretch_size,
        cells,
        later,
      )
    }
  }
}

spec fn keeps_detail(stretch: Stretch, detail: Detail, was: [Detail], now: [Detail]) -> Bool {
  if stretch.is_usual() { return stretch.holds(detail) and now == was }
  stretch.number() == was.size and now == was + [detail]
}

proof fn closing_keeps_cells(
  was: [Stretch],
  details_were: [Detail],
  now: [Stretch],
  details: [Detail],
  full: Detail,
  cells: [Cell],
) {
  spec last = was.size - 1

  require hold_cells(was, details_were, cells), is_closing(was, now)
  require keeps_detail(now[last], full, details_were, details)
  require full.describes(stretch_size * last, stretch_size, cells)

  claim hold_cells(now, details, cells)

  if now[last].is_usual() {
    holding_describes(now[last], full, stretch_size * last, cells)
  }
}

proof fn open_detail_is_apart(
  stretches: [Stretch],
  details: [Detail],
  detail: Detail,
  cells: [Cell],
) {
  require hold_cells(stretches, details, cells)
  claim hold_cells(stretches, details.with_item_at(open, detail), cells)
}

proof fn names_move_no_cells(was: [Stretch], now: [Stretch], details: [Detail], cells: [Cell]) {
  require hold_cells(was, details, cells), now.size == was.size
  require every n, stretch in now { stretch.has_same_places(was[n]) }
  claim hold_cells(now, details, cells)

  prove every n in 0..now.size - 1 { maps(now[n], details, stretch_size * n, cells) } by {
    unfold maps(was[n], details, stretch_size * n, cells)
  }
}

proof fn position_is_right(layout: Layout, position: Int) {
  require 0 <= position < layout.cells.size

  spec cells = layout.cells
  spec stretch = layout.stretches[position / stretch_size]
  spec bit = position % stretch_size
  spec origin = stretch_size * (position / stretch_size)
  claim if stretch.is_usual() {
    stretch.describes(origin, cells)
      and stretch.recipe_at(bit) == recipe_of(cells, position)
      and (cells[position].ends_recipe or stretch.bytes_before(bit) == start_of(cells, position))
      and stretch.bytes_before(bit + 1) == offset_of(cells, position + 1)
  } else {
    layout.details.get(Int(stretch.number())) is some(detail)
      and detail.can_read(bit + 1, layout.long_sizes)
      and detail.exact_recipe(bit) == recipe_of(cells, position)
      and detail.exact_start(bit + 1, layout.long_sizes) == start_of(cells, position)
      and detail.exact_offset(bit + 1, layout.long_sizes) == offset_of(cells, position + 1)
  }

  is_open = position / stretch_size == layout.stretches.size - 1

  if stretch.is_usual() {
    stretch_is_right(stretch, origin, cells, bit)
    stretch_is_right(stretch, origin, cells, bit + 1)
  } else {
    detail = layout.details[Int(stretch.number())]
    count = if is_open { layout.filled } else { stretch_size }
    detail_can_be_read(detail, origin, count, cells, layout.long_sizes)
    detail_is_right(detail, origin, count, cells, layout.long_sizes, bit)
    detail_is_right(detail, origin, count, cells, layout.long_sizes, bit + 1)
  }
}

spec fn Layout.lane_of(self, hit: Span) -> Lane {
  lane_for(hit, @stretches.get(hit.start / stretch_size) else Stretch {})
}

spec fn Layout.settles(self, hit: Span, place: Place, is_kept: Bool) -> Bool {
  place.is_of(hit, @cells) and is_kept == not is_inside_longer(hit, @names)
}

proof fn lane_is_right(layout: Layout, hit: Span, place: Place) {
  spec lane = layout.lane_of(hit)

  require is_in_one_recipe(layout.cells, hit), lane.has_place(place)

  claim lane.is_hard() or layout.settles(hit, place, lane.is_kept())

  number = Int(hit.start) / stretch_size
  if not lane.is_hard() {
    lane_settles_hit(hit, lane.stretch, layout.names, more_in(layout.more_open_names, number))
    lane_places_hit(hit, lane.stretch, layout.cells, place)
  }
}
