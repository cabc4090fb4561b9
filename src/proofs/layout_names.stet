// How a layout's stretches stand for its list of names.
part of layout

spec fn more_in(more: Map<Int, Int>, number: Int) -> Int { more.get(number) else 0 }

spec fn hold_names(stretches: [Stretch], more: Map<Int, Int>, names: [Span]) -> Bool {
  opaque

  every n, stretch in stretches { stretch.has_names(stretch_size * n, names, more_in(more, n)) }
}

proof fn stretch_counts(layout: Layout, number: Int, bit: Bit) {
  require 0 <= number < layout.stretches.size

  spec stretch = layout.stretches[number]
  spec origin = stretch_size * number
  spec more = more_in(layout.more_open_names, number)
  spec names = layout.names
  claim stretch.has_names(origin, names, more)
  claim stretch.names_started(bit) + more == started(names, origin + bit) - ended(names, origin)
  claim stretch.names_ended(bit) == ended(names, origin + bit) - ended(names, origin)

  counts_names(stretch, origin, names, more, bit)
}

spec fn is_closing(was: [Stretch], now: [Stretch]) -> Bool {
  last = was.size - 1
  last >= 0
    and now.size == was.size + 1
    and (every n in 0..last { now[n] == was[n] })
    and now[last].has_same_marks(was[last])
    and now[last].open_names() == was[last].open_names()
    and now[last + 1] == Stretch {}
}

proof fn new_stretch_has_no_names(origin: Int, names: [Span]) {
  require every name in names { name.start < name.end <= origin }
  claim Stretch {}.has_names(origin, names, 0)
}

proof fn closing_keeps_names(was: [Stretch], now: [Stretch], more: Map<Int, Int>, names: [Span]) {
  require is_closing(was, now), hold_names(was, more, names), more_in(more, was.size) == 0
  require every name in names { name.start < name.end <= stretch_size * was.size }
  claim hold_names(now, more, names)

  last = was.size - 1
  same_marks(was[last], now[last], stretch_size * last, names)
  new_stretch_has_no_names(stretch_size * was.size, names)
}

spec fn adds_ends(was: Stretch, now: Stretch, origin: Int, name: Span) -> Bool {
  now.has_same_places(was)
    and now.open_names() == was.open_names()
    and every bit in 0..stretch_size {
      has_bit(now.name_starts, bit) == (origin + bit == name.start or has_bit(was.name_starts, bit))
        and has_bit(now.name_ends, bit)
          == (origin + bit + 1 == name.end or has_bit(was.name_ends, bit))
    }
}

spec fn adds_open(was: Stretch, more_was: Int, now: Stretch, more_now: Int, is_open: Bool) -> Bool {
  if not is_open { return now == was and more_now == more_was }
  now.has_same_places(was)
    and now.has_same_marks(was)
    and if was.open_names() == many {
      now.open_names() == many and more_now == min(more_was + 1, Int.max_value())
    } else {
      now.open_names() == was.open_names() + 1 and more_now == more_was
    }
}

proof fn marks_one_more(was: Stretch, now: Stretch, origin: Int, names: [Span], name: Span) {
  require was.marks_all(origin, names), adds_ends(was, now, origin, name)
  require every other in names { other.start < name.start and other.end < name.end }
  claim now.marks_all(origin, names + [name])

  prove every bit in 0..stretch_size { now.marks(bit, origin + bit, names + [name]) } by {
    one_more_name(names, name, origin + bit)
    one_more_name(names, name, origin + bit + 1)
    all_are_counted(names, origin + bit)
  }
}
