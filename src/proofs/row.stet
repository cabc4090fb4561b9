// What one lane of a row works out, and why that's right unless its hit is a hard one.
part of row

pub spec data Lane { first: Within, last: Int, stretch: Stretch }

pub spec fn Row.lane(self, k: Lane32) -> Lane {
  stretch = Stretch {
    plus_two: @stretches[0][k],
    plus_three: @stretches[1][k],
    name_starts: @stretches[2][k],
    name_ends: @stretches[3][k],
  }

  Lane { first: @firsts[k], last: @lasts[k], stretch }
}

pub spec fn lane_for(hit: Span, stretch: Stretch) -> Lane {
  first = Int(hit.start) % stretch_size
  Lane { first, last: first + Int(hit.end) - 1 - hit.start, stretch }
}

pub spec fn Lane.is_hard(self) -> Bool { @last >= stretch_size or not @stretch.is_usual() }

spec fn Lane.last_within(self) -> Within { max(0, min(@last, stretch_size - 1)) }

pub spec fn Lane.is_kept(self) -> Bool {
  opaque

  around = @stretch.names_started(@first) - @stretch.names_ended(@last_within())
  not is_hidden(around, @stretch, @first, @stretch, @last_within())
}

pub spec fn Lane.has_place(self, place: Place) -> Bool {
  opaque

  place.recipe == @stretch.recipe_at(@first)
    and place.start == @stretch.bytes_before(@first)
    and place.end
      == place.start + @stretch.bytes_in(bits_below(@last_within() + 1) & ~bits_below(@first))
}

pub proof fn lane_settles_hit(hit: Span, stretch: Stretch, names: [Span], more: Int) {
  spec lane = lane_for(hit, stretch)
  spec origin = hit.start - lane.first

  require hit.start < hit.end, not lane.is_hard(), are_staggered(names)
  require stretch.has_names(origin, names, more)

  claim lane.is_kept() == not is_inside_longer(hit, names)

  around = stretch.names_started(lane.first) - stretch.names_ended(lane.last)
  names_are_few(names)
  counts_names(stretch, origin, names, more, lane.first)
  counts_names(stretch, origin, names, more, lane.last)
  settles_hit(stretch, stretch, hit, names, around + more)
}

pub proof fn lane_places_hit(hit: Span, stretch: Stretch, cells: [Cell], place: Place) {
  spec lane = lane_for(hit, stretch)
  spec origin = hit.start - lane.first

  require is_in_one_recipe(cells, hit), not lane.is_hard(), lane.has_place(place)
  require stretch.describes(origin, cells)

  claim place.is_of(hit, cells)

  stretch_is_right(stretch, origin, cells, lane.first)
  bytes_are_right(stretch, origin, cells, lane.first, lane.last + 1)
  bytes_in_range(stretch, lane.first, lane.last + 1)
}
